// A server whose loads, saves and turns take time, by a simulated clock that counts milliseconds.
// It takes every order after each step.
import sleepers { Order, Outcome, Turn }
import ./server { Server }

// A turn at the address works for this long. Then it calls the next stop of its route, or finishes.
pub data Stop { address: Int, work: Int = 1 }

pub data Trip { route: List<Stop>, sent_at: Int }

pub data Traffic {
  // A message is the number of a trip.
  server: Server,
  trips: List<Trip> = [],
  load_time: Int = 1,
  save_time: Int = 1,
  // Each turn at one of these sends it another message, so that it always has mail.
  busy: Set<Int> = Set(),
  // Each of these is unpinned whenever it has run all its mail.
  pinned_briefly: Set<Int> = Set(),
  now: Int = 0,
  // By the time that their reports are due.
  under_way: Map<Int, Deque<Order<Int, Int>>> = Map(),
  // For each entity that has any, how many of its messages have yet to be finished or handed back.
  unfinished: Map<Int, Int> = Map(),
  // For each entity that has run a message, the longest that one waited.
  longest_wait: Map<Int, Int> = Map(),
  hand_backs: Int = 0,
}

pub fn Traffic.new(loaded_limit: Int, outcome: Outcome = :changed) -> Traffic {
  Traffic { server: Server { ..Server.with_limit(loaded_limit), outcome } }
}

pub fn Traffic.send(edit self, address: Int) { @send_along([Stop { address }]) }

pub fn Traffic.send_along(edit self, take route: List<Stop>) {
  @post(route)
  @take_orders()
}

pub fn Traffic.pin(edit self, address: Int) {
  @server.directory.pin(address)
  @take_orders()
}

pub fn Traffic.unpin(edit self, address: Int) {
  @server.directory.unpin(address)
  @take_orders()
}

pub fn Traffic.pass(edit self, time: Int) {
  @make_reports()
  for _ in 0..time {
    @now += 1
    @server.now += 1ms
    @take_orders()
    @make_reports()
  }
}

pub fn Traffic.run_all_mail(edit self) {
  while not @unfinished.is_empty() { @pass(1) }
}

// Returns the address of the first stop, and the message for it.
fn Traffic.start_trip(edit self, take route: List<Stop>) -> (Int, Int) {
  to = route[0].address
  @unfinished.increment(to)
  @trips.push(Trip { route, sent_at: @now })
  (to, @trips.size - 1)
}

fn Traffic.post(edit self, take route: List<Stop>) {
  (to, message) = @start_trip(route)
  @server.directory.send(to, message)
}

fn Traffic.take_orders(edit self) {
  @server.take_orders(is_left_pending: _ => true)
  while @server.pending.pop_front() is some(order) {
    if order is :run(turn, message) {
      edit longest = @longest_wait.get_or_insert(turn.address, 0)
      longest = max(longest, @now - @trips[message].sent_at)
    }

    if order is :hand_back(mail) {
      @hand_backs += 1
      @count_as_finished(mail.to)
    }

    if @time_for(order) is some(time) {
      @under_way.get_or_insert(@now + time, Deque()).push_back(order)
    }
  }
}

// How long it is until the order is reported on, if it needs a report.
fn Traffic.time_for(self, order: Order<Int, Int>) -> Int? {
  match order {
    :load(_) => @load_time
    :run(_, message) => @trips[message].route[0].work
    :resume(_, _) => 0
    :save(_) => @save_time
    :unload(_) | :hand_back(_) => none
  }
}

fn Traffic.make_reports(edit self) {
  while edit @under_way.get(@now) is some(due) and due.pop_front() is some(order) {
    match order {
      :run(turn, message) if @trips[message].route.size > 1 => {
        @call(turn, copy @trips[message].route[1..])
      }
      :run(turn, _) | :resume(turn, _) => @finish(turn)
      else => @server.carry_out(order)
    }

    @take_orders()
  }

  _ = @under_way.swap_remove(@now)
}

fn Traffic.call(edit self, turn: Turn<Int>, take route: List<Stop>) {
  (to, message) = @start_trip(route)
  @server.directory.call(turn, to, message)
}

fn Traffic.finish(edit self, turn: Turn<Int>) {
  if @busy.has(turn.address) { @post([Stop { address: turn.address }]) }
  @server.finish(turn)
  @take_orders()
  @count_as_finished(turn.address)
}

fn Traffic.count_as_finished(edit self, address: Int) {
  @unfinished[address] -= 1
  if @unfinished[address] > 0 { return }
  _ = @unfinished.swap_remove(address)
  if @pinned_briefly.has(address) { @server.directory.unpin(address) }
}
