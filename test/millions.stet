// Runs the directory at its real size, checks the totals, and prints how long each part took.
import sleepers { Directory, Options, Order, StaleTicket, Turn }

// A message with a number above 0 makes its entity call the next one, with that number less one.
pub data Server {
  directory: Directory<Int, Int> = Directory.new(Options { idle_after: 10s }),
  now: MonotonicTime = MonotonicTime.distant_past(),
  // Where mail that's handed back goes, if any is expected.
  dead_letters: Int? = none,
  turns: Int = 0,
  saves: Int = 0,
  peak_size: Int = 0,
}

pub fn Server.with_limit(loaded_limit: Int) -> Server {
  Server { directory: Directory.new(Options { loaded_limit }) }
}

pub fn Server.carry_out_orders(edit self) {
  while @directory.next_order(@now) is some(order) {
    @peak_size = max(@peak_size, @directory.size())
    match order {
      :load(load) => @directory.loaded(load)
      :run(turn, calls_left) if calls_left > 0 => {
        @directory.call(turn, turn.address + 1, calls_left - 1)
      }
      :run(turn, _) | :resume(turn, _) => {
        @turns += 1
        @directory.finish(turn, :changed, @now)
      }
      :save(save) => {
        @saves += 1
        @directory.saved(save)
      }
      :unload(_) => {}
      :hand_back(mail) => {
        to = @dead_letters else panic("mail for {mail.to} was handed back")
        @directory.send(to, mail.message)
      }
    }
  }
}

pub fn Server.start_turn(edit self, address: Int) -> Turn<Int> {
  @directory.send(address, 0)
  some(:load(load)) = @directory.next_order(@now) else panic("expected a load")
  @directory.loaded(load)
  @next_turn()
}

fn Server.next_turn(edit self) -> Turn<Int> {
  match @directory.next_order(@now) else panic("expected an order") {
    :run(turn, _) | :resume(turn, _) => turn
    else => panic("expected a turn")
  }
}

pub fn Server.stop(edit self) {
  @directory.shut_down()
  @carry_out_orders()
  check(@directory.is_empty(), "every entity is unloaded")
}

pub fn check(is_true: Bool, what: Str) {
  if not is_true { panic("expected that {what}") }
}

fn passing_through(count: Int) {
  var server = Server {}
  for address in 0..count {
    server.now += 1ms
    server.directory.send(address, 0)
    server.carry_out_orders()
  }

  server.stop()
  check(server.turns == count and server.saves == count, "each entity ran and was saved once")
  check(server.peak_size <= 10_001, "only those of the last ten seconds were in memory")
}

fn all_awake(count: Int) {
  var server = Server {}
  for message in 0..3 * count {
    server.now += 1us
    server.directory.send(message * 7919 % count, 0)
    server.carry_out_orders()
  }

  server.stop()
  check(server.turns == 3 * count and server.saves == count, "all mail ran before any save")
  check(server.peak_size == count, "all were awake together")
}

fn one_mailbox(count: Int) {
  var server = Server {}
  for _ in 0..count { server.directory.send(0, 0) }
  server.stop()
  check(server.turns == count and server.saves == 1, "all mail ran on one instance")
}

// The load fails, and the caller sends each message that's handed back to an entity that works.
fn one_failed_load(count: Int) {
  var server = Server { dead_letters: 1 }
  for _ in 0..count { server.directory.send(0, 0) }
  some(:load(load)) = server.directory.next_order(server.now) else panic("expected a load")
  server.directory.load_failed(load)
  server.stop()
  check(server.turns == count and server.saves == 1, "all mail was handed back and then ran")
}

fn one_chain(count: Int) {
  var server = Server {}
  server.directory.send(0, count - 1)
  server.stop()
  check(server.turns == count and server.peak_size == count, "the whole chain unwound")
}

// Every entity is running, and then each calls the one before it, so that all wait in one line.
fn one_line(count: Int) {
  var server = Server {}
  turns = List.filled_by(count, address => server.start_turn(address))
  for turn in turns[1..] { server.directory.call(turn, turn.address - 1, 0) }
  server.directory.finish(turns[0], :changed, server.now)
  server.stop()
  check(server.turns == 2 * (count - 1), "every call in the line was answered")
}

// A line of 100,000 chains that moves: as the one at its head finishes, another joins its tail.
fn moving_line(count: Int) {
  var server = Server {}, head = server.start_turn(0)
  for address in 1..count {
    server.directory.call(server.start_turn(address), address - 1, 0)
    if address < 100_000 { continue }

    server.directory.finish(head, :unchanged, server.now)
    server.directory.finish(server.next_turn(), :unchanged, server.now)
    head = server.next_turn()
  }

  check(head.address == count - 100_000, "the line moved in order")
}

// All the mail comes at once, and a report is pending for each place.
fn burst(count: Int) {
  var directory = Directory<Int, Int>.new(Options { loaded_limit: 1000 })
  var pending = Deque<Order<Int, Int>>(), steps = List.filled(count, 0), loads = 0, unloads = 0
  now = MonotonicTime.distant_past()
  for address in 0..count { directory.send(address, 0) }
  directory.shut_down()

  while not directory.is_empty() {
    while directory.next_order(now) is some(order) {
      (address, step) = match order {
        :load(load) => (load.address, 0)
        :run(turn, _) => (turn.address, 1)
        :save(save) => (save.address, 2)
        :unload(unloaded) => (unloaded, 3)
        :resume(_, _) | :hand_back(_) => panic("expected no call or hand-back")
      }

      check(steps[address] == step, "each entity is loaded, run, saved and unloaded, once")
      steps[address] += 1
      if order is :load(_) {
        check(address == loads, "the loads are in the order of the sends")
        loads += 1
      }

      if order is :unload(_) { unloads += 1 } else { pending.push_back(order) }
      check(directory.places_held() == loads - unloads <= 1000, "the limit is kept")
    }

    match pending.pop_front() {
      some(:load(load)) => directory.loaded(load)
      some(:run(turn, _)) => directory.finish(turn, :changed, now)
      some(:save(save)) => directory.saved(save)
      else => check(directory.is_empty(), "a report is pending")
    }
  }

  check(unloads == count, "all were unloaded")
}

// The idle entities have had their turns in a scattered order, when as many others come at once.
fn all_replaced(count: Int) {
  var server = Server.with_limit(count)
  for message in 0..2 * count {
    server.directory.send(message * (if message < count { 1 } else { 7919 }) % count, 0)
    server.carry_out_orders()
  }

  for address in count..2 * count { server.directory.send(address, 0) }
  server.carry_out_orders()
  check(server.turns == 3 * count and server.saves == count, "each newcomer took one place")
  check(server.directory.size() == count, "only the newcomers are left")
}

// Every place but one has a turn that calls a sleeping entity, with the youngest chain calling
// first.
fn all_calling(count: Int) {
  var server = Server.with_limit(count + 1)
  turns = List.filled_by(count, address => server.start_turn(address))
  for turn in reverse turns { server.directory.call(turn, count + turn.address, 0) }
  server.carry_out_orders()
  check(server.turns == 2 * count, "every call was answered")
}

pub fn timed(what: Str, count: Int, work: fn(Int) fails StaleTicket) {
  start = Clock.monotonic()
  work(count)
  Console.print("{count.with_commas()} {what}: {(Clock.monotonic() - start).ms()} ms")
}

fn main() {
  timed("entities that wake and sleep", 5_000_000, passing_through)
  timed("entities awake at once, with three messages each", 1_000_000, all_awake)
  timed("messages in one mailbox", 1_000_000, one_mailbox)
  timed("messages handed back by one failed load", 1_000_000, one_failed_load)
  timed("calls in one chain", 1_000_000, one_chain)
  timed("chains waiting in one line", 1_000_000, one_line)
  timed("chains passing through a line", 1_000_000, moving_line)
  timed("entities passing through 1,000 places", 1_000_000, burst)
  timed("idle entities making room for as many others", 1_000_000, all_replaced)
  timed("calls waiting for a place", 1_000_000, all_calling)
}
