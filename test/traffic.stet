// A caller whose loads, saves and turns take time, by a simulated clock that counts milliseconds.
// It takes every order after each step. Both the tests and the scripts use it.
import sleepers { Directory, Load, Options, Outcome, Save, Turn }

// A turn at the address works for this long. Then it calls the next stop of its route, or finishes.
pub data Stop { address: Int, work: Int = 1 }

pub data Trip { route: List<Stop>, sent_at: Int }

pub type Report = loaded(Load<Int>) | saved(Save<Int>) | worked(Turn<Int>, List<Stop>)

pub data Traffic {
  // A message is the number of a trip.
  directory: Directory<Int, Int>,
  trips: List<Trip> = [],
  load_time: Int = 1,
  save_time: Int = 1,
  outcome: Outcome = :changed,
  // Each turn at one of these sends it another message, so that it always has mail.
  busy: Set<Int> = Set(),
  // Each of these is unpinned whenever it has run all its mail.
  pinned_briefly: Set<Int> = Set(),
  now: Int = 0,
  // By the time that they're due.
  reports: Map<Int, Deque<Report>> = Map(),
  // For each entity that has any, how many of its messages have yet to be finished or handed back.
  unfinished: Map<Int, Int> = Map(),
  // For each entity that has run a message, the longest that one waited.
  longest_wait: Map<Int, Int> = Map(),
  loads: Int = 0,
  saves: Int = 0,
  unloads: Int = 0,
  hand_backs: Int = 0,
}

pub fn Traffic.new(loaded_limit: Int) -> Traffic {
  Traffic { directory: Directory.new(Options { loaded_limit }) }
}

pub fn Traffic.send(edit self, address: Int) { @send_along([Stop { address }]) }

pub fn Traffic.send_along(edit self, take route: List<Stop>) {
  @post(route)
  @take_orders()
}

pub fn Traffic.pin(edit self, address: Int) {
  @directory.pin(address)
  @take_orders()
}

pub fn Traffic.unpin(edit self, address: Int) {
  @directory.unpin(address)
  @take_orders()
}

pub fn Traffic.pass(edit self, time: Int) {
  @make_reports()
  for _ in 0..time {
    @now += 1
    @take_orders()
    @make_reports()
  }
}

pub fn Traffic.run_all_mail(edit self) {
  while not @unfinished.is_empty() { @pass(1) }
}

fn Traffic.clock(self) -> MonotonicTime { MonotonicTime.distant_past() + 1ms * @now }

// Returns the address of the first stop, and the message for it.
fn Traffic.start_trip(edit self, take route: List<Stop>) -> (Int, Int) {
  to = route[0].address
  @unfinished.increment(to)
  @trips.push(Trip { route, sent_at: @now })
  (to, @trips.size - 1)
}

fn Traffic.post(edit self, take route: List<Stop>) {
  (to, message) = @start_trip(route)
  @directory.send(to, message)
}

fn Traffic.take_orders(edit self) {
  while @directory.next_order(@clock()) is some(order) {
    match order {
      :load(load) => {
        @loads += 1
        @report_in(@load_time, :loaded(load))
      }
      :run(turn, message) => {
        trip = copy @trips[message]
        edit longest = @longest_wait.get_or_insert(turn.address, 0)
        longest = max(longest, @now - trip.sent_at)
        @report_in(trip.route[0].work, :worked(turn, copy trip.route[1..]))
      }
      :resume(turn, _) => @report_in(0, :worked(turn, []))
      :save(save) => {
        @saves += 1
        @report_in(@save_time, :saved(save))
      }
      :unload(_) => @unloads += 1
      :hand_back(mail) => {
        @hand_backs += 1
        @count_as_finished(mail.to)
      }
    }
  }
}

fn Traffic.report_in(edit self, time: Int, take report: Report) {
  @reports.get_or_insert(@now + time, Deque()).push_back(report)
}

fn Traffic.make_reports(edit self) {
  while edit @reports.get(@now) is some(due) and due.pop_front() is some(report) {
    match report {
      :loaded(load) => @directory.loaded(load)
      :saved(save) => @directory.saved(save)
      :worked(turn, route) => if route.is_empty() { @finish(turn) } else { @call(turn, route) }
    }

    @take_orders()
  }

  _ = @reports.swap_remove(@now)
}

fn Traffic.call(edit self, turn: Turn<Int>, take route: List<Stop>) {
  (to, message) = @start_trip(route)
  @directory.call(turn, to, message)
}

fn Traffic.finish(edit self, turn: Turn<Int>) {
  if @busy.has(turn.address) { @post([Stop { address: turn.address }]) }
  @directory.finish(turn, @outcome, @clock())
  @take_orders()
  @count_as_finished(turn.address)
}

fn Traffic.count_as_finished(edit self, address: Int) {
  @unfinished[address] -= 1
  if @unfinished[address] > 0 { return }
  _ = @unfinished.swap_remove(address)
  if @pinned_briefly.has(address) { @directory.unpin(address) }
}
