// Runs the directory at its real size, checks the totals, and prints how long each part took.
import sleepers { Directory, Options, StaleTicket, Turn }

// A message with a number above 0 makes its entity call the next one, with that number less one.
type Server {
  directory: Directory<Int, Int> = Directory.new(Options { idle_after: 10s }),
  now: MonotonicTime = MonotonicTime.distant_past(),
  // Where mail that's handed back goes, if any is expected.
  dead_letters: Int? = none,
  turns: Int = 0,
  saves: Int = 0,
  peak_size: Int = 0,
}

fn Server.carry_out_orders(edit self) {
  while @directory.next_order(@now) is some(order) {
    @peak_size = max(@peak_size, @directory.size())
    match order {
      :load(load) => @directory.loaded(load)
      :run(turn, calls_left) if calls_left > 0 => {
        @directory.call(turn, turn.address + 1, calls_left - 1)
      }
      :run(turn, _) | :resume(turn, _) => {
        @turns += 1
        @directory.finish(turn, :changed, @now)
      }
      :save(save) => {
        @saves += 1
        @directory.saved(save)
      }
      :unload(_) => {}
      :hand_back(mail) => {
        to = @dead_letters else panic("mail for {mail.to} was handed back")
        @directory.send(to, mail.message)
      }
    }
  }
}

fn Server.start_turn(edit self, address: Int) -> Turn<Int> {
  @directory.send(address, 0)
  some(:load(load)) = @directory.next_order(@now) else panic("expected a load")
  @directory.loaded(load)
  @next_turn()
}

fn Server.next_turn(edit self) -> Turn<Int> {
  match @directory.next_order(@now) else panic("expected an order") {
    :run(turn, _) | :resume(turn, _) => turn
    else => panic("expected a turn")
  }
}

fn Server.stop(edit self) {
  @directory.shut_down()
  @carry_out_orders()
  check(@directory.is_empty(), "every entity is unloaded")
}

fn check(is_true: Bool, what: Str) {
  if not is_true { panic("expected that {what}") }
}

fn passing_through(count: Int) {
  var server = Server {}
  for address in 0..count {
    server.now += 1ms
    server.directory.send(address, 0)
    server.carry_out_orders()
  }

  server.stop()
  check(server.turns == count and server.saves == count, "each entity ran and was saved once")
  check(server.peak_size <= 10_001, "only those of the last ten seconds were in memory")
}

fn all_awake(count: Int) {
  var server = Server {}
  for message in 0..3 * count {
    server.now += 1us
    server.directory.send(message * 7919 % count, 0)
    server.carry_out_orders()
  }

  server.stop()
  check(server.turns == 3 * count and server.saves == count, "all mail ran before any save")
  check(server.peak_size == count, "all were awake together")
}

fn one_mailbox(count: Int) {
  var server = Server {}
  for _ in 0..count { server.directory.send(0, 0) }
  server.stop()
  check(server.turns == count and server.saves == 1, "all mail ran on one instance")
}

// The load fails, and the caller sends each message that's handed back to an entity that works.
fn one_failed_load(count: Int) {
  var server = Server { dead_letters: 1 }
  for _ in 0..count { server.directory.send(0, 0) }
  some(:load(load)) = server.directory.next_order(server.now) else panic("expected a load")
  server.directory.load_failed(load)
  server.stop()
  check(server.turns == count and server.saves == 1, "all mail was handed back and then ran")
}

fn one_chain(count: Int) {
  var server = Server {}
  server.directory.send(0, count - 1)
  server.stop()
  check(server.turns == count and server.peak_size == count, "the whole chain unwound")
}

// Every entity is running, and then each calls the one before it, so that all wait in one line.
fn one_line(count: Int) {
  var server = Server {}
  turns = List.filled_by(count, address => server.start_turn(address))
  for turn in turns[1..] { server.directory.call(turn, turn.address - 1, 0) }
  server.directory.finish(turns[0], :changed, server.now)
  server.stop()
  check(server.turns == 2 * (count - 1), "every call in the line was answered")
}

// A line of 100,000 chains that moves: as the one at its head finishes, another joins its tail.
fn moving_line(count: Int) {
  var server = Server {}, head = server.start_turn(0)
  for address in 1..count {
    server.directory.call(server.start_turn(address), address - 1, 0)
    if address < 100_000 { continue }

    server.directory.finish(head, :unchanged, server.now)
    server.directory.finish(server.next_turn(), :unchanged, server.now)
    head = server.next_turn()
  }

  check(head.address == count - 100_000, "the line moved in order")
}

fn timed(what: Str, count: Int, work: fn(Int) fails StaleTicket) {
  start = Clock.monotonic()
  work(count)
  Console.print("{count.with_commas()} {what}: {(Clock.monotonic() - start).ms()} ms")
}

fn main() {
  timed("entities that wake and sleep", 5_000_000, passing_through)
  timed("entities awake at once, with three messages each", 1_000_000, all_awake)
  timed("messages in one mailbox", 1_000_000, one_mailbox)
  timed("messages handed back by one failed load", 1_000_000, one_failed_load)
  timed("calls in one chain", 1_000_000, one_chain)
  timed("chains waiting in one line", 1_000_000, one_line)
  timed("chains passing through a line", 1_000_000, moving_line)
}
