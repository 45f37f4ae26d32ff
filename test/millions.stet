// Runs a directory with no limit at its real size, checks the totals, and prints how long each part
// took.
import sleepers { Options }
import ./helpers/checks { check, timed }
import ./helpers/server { Server }

const options = Options { idle_after: 10s }

fn passing_through(count: Int) {
  var server = Server.new(options)
  for address in 0..count {
    server.now += 1ms
    server.directory.send(address, 0)
    server.carry_out_orders()
  }

  server.stop()
  check(server.turns == count and server.saves == count, "each entity ran and was saved once")
  check(server.peak_size <= 10_001, "only those of the last ten seconds were in memory")
}

fn all_awake(count: Int) {
  var server = Server.new(options)
  for message in 0..3 * count {
    server.now += 1us
    server.directory.send(message * 7919 % count, 0)
    server.carry_out_orders()
  }

  server.stop()
  check(server.turns == 3 * count and server.saves == count, "all mail ran before any save")
  check(server.peak_size == count, "all were awake together")
}

fn one_mailbox(count: Int) {
  var server = Server.new(options)
  for _ in 0..count { server.directory.send(0, 0) }
  server.stop()
  check(server.turns == count and server.saves == 1, "all mail ran on one instance")
}

// The load fails, and the caller sends each message that's handed back to an entity that works.
fn one_failed_load(count: Int) {
  var server = Server { ..Server.new(options), hand_backs: :sent_to(1) }
  for _ in 0..count { server.directory.send(0, 0) }
  some(:load(load)) = server.next_order() else panic("expected a load")
  server.directory.load_failed(load)
  server.stop()
  check(server.turns == count and server.saves == 1, "all mail was handed back and then ran")
}

fn one_chain(count: Int) {
  var server = Server.new(options)
  server.directory.send(0, count - 1)
  server.stop()
  check(server.turns == count and server.peak_size == count, "the whole chain unwound")
}

// Every entity is running, and then each calls the one before it, so that all wait in one line.
fn one_line(count: Int) {
  var server = Server.new(options)
  turns = List.filled_by(count, address => server.start_turn(address))
  for turn in turns[1..] { server.directory.call(turn, turn.address - 1, 0) }
  server.directory.finish(turns[0], :changed, server.now)
  server.stop()
  check(server.turns == 2 * (count - 1), "every call in the line was answered")
}

// A line of 100,000 chains that moves: as the one at its head finishes, another joins its tail.
fn moving_line(count: Int) {
  var server = Server.new(options), head = server.start_turn(0)
  for address in 1..count {
    server.directory.call(server.start_turn(address), address - 1, 0)
    if address < 100_000 { continue }

    server.directory.finish(head, :unchanged, server.now)
    server.directory.finish(server.next_turn(), :unchanged, server.now)
    head = server.next_turn()
  }

  check(head.address == count - 100_000, "the line moved in order")
}

fn main() {
  timed("entities that wake and sleep", 5_000_000, passing_through)
  timed("entities awake at once, with three messages each", 1_000_000, all_awake)
  timed("messages in one mailbox", 1_000_000, one_mailbox)
  timed("messages handed back by one failed load", 1_000_000, one_failed_load)
  timed("calls in one chain", 1_000_000, one_chain)
  timed("chains waiting in one line", 1_000_000, one_line)
  timed("chains passing through a line", 1_000_000, moving_line)
}
