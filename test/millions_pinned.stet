// Runs pins at the real size, as millions.stet does the rest.
import ./millions { Server, check, timed }

// Every place is pinned, and so is each of as many others that then need one.
fn all_pinned(count: Int) {
  var server = Server.with_limit(count)
  for address in 0..2 * count {
    server.directory.pin(address)
    server.directory.send(address, 0)
    server.carry_out_orders()
  }

  check(server.turns == 2 * count and server.saves == count, "each newcomer took one place")
  server.stop()
}

// Every unpinned place has a turn whose call needs a place, but for the first, which is waiting on
// a pinned entity. So the pins have to hold, while another pinned entity runs as many messages.
fn all_but_one_stuck(count: Int) {
  var server = Server.with_limit(count + 2)
  (slow, busy) = (-1, -2)
  for address in [slow, busy] { server.directory.pin(address) }
  server.directory.finish(server.start_turn(busy), :changed, server.now)
  slow_turn = server.start_turn(slow)
  turns = List.filled_by(count, address => server.start_turn(address))
  server.directory.call(turns[0], slow, 0)
  for turn in turns[1..] { server.directory.call(turn, count + turn.address, 0) }
  for _ in 0..count {
    server.directory.send(busy, 0)
    server.carry_out_orders()
  }

  check(server.turns == count and server.saves == 0, "the busy entity never gave way")
  server.directory.finish(slow_turn, :changed, server.now)
  server.carry_out_orders()
  check(server.turns == 3 * count, "every call was answered")
}

fn main() {
  timed("pinned entities giving way to as many others", 1_000_000, all_pinned)
  timed("stuck calls beside a busy pinned entity", 1_000_000, all_but_one_stuck)
}
