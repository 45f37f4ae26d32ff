// Runs a directory with pins at its real size, as millions.stet does one with none.
import ./helpers/checks { check, timed }
import ./helpers/crowds { fill_with_calls, replace_pinned }
import ./helpers/server { Server }

// Every place is pinned, and so is each of as many others that then need one.
fn all_pinned(count: Int) {
  var server = Server.with_limit(count)
  replace_pinned(edit server, count)
  server.stop()
}

// Every unpinned place has a turn whose call needs a place, but for the first, which is waiting on
// a pinned entity. So the pins have to hold, while another pinned entity runs as many messages.
fn all_but_one_stuck(count: Int) {
  var server = Server.with_limit(count + 2)
  (slow, busy) = (-1, -2)
  for address in [slow, busy] { server.directory.pin(address) }
  server.directory.finish(server.start_turn(busy), :changed, server.now)
  slow_turn = server.start_turn(slow)
  fill_with_calls(edit server, count, room: slow)
  for _ in 0..count {
    server.directory.send(busy, 0)
    server.carry_out_orders()
  }

  check(server.turns == count and server.saves == 0, "the busy entity never gave way")
  server.directory.finish(slow_turn, :changed, server.now)
  server.carry_out_orders()
  check(server.turns == 3 * count, "every call was answered")
}

fn main() {
  timed("pinned entities giving way to as many others", 1_000_000, all_pinned)
  timed("stuck calls beside a busy pinned entity", 1_000_000, all_but_one_stuck)
}
