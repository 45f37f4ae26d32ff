// The runs that pins once made quadratic. Each checks its totals, and that its time grows in step.
import sleepers { StaleTicket }
import ./helpers/checks { check }
import ./helpers/crowds { fill_with_calls, replace_pinned }
import ./helpers/server { Server }
import ./helpers/traffic { Stop, Traffic }

// Half the carts wait for a slow room, while the other room's calls need one place after another.
fn two_rooms(count: Int) {
  var traffic = Traffic.new(count)
  (slow, calling) = (-1, -2)
  for room in [slow, calling] {
    traffic.pin(room)
    traffic.send(room)
  }

  traffic.run_all_mail()
  carts = count + count / 2
  for cart in 0..carts {
    traffic.send_along(
      if cart < count / 2 {
        [Stop { address: cart }, Stop { address: slow, work: 20 }]
      } else {
        [Stop { address: cart }, Stop { address: calling, work: 4 }, Stop { address: carts + cart }]
      }
    )
  }

  traffic.run_all_mail()
  check(traffic.longest_wait.size == 2 + carts + count, "every cart ran, and every call")
}

// Pinned entities give way to as many others, while one has a call open.
fn one_open_call(count: Int) {
  var server = Server.with_limit(count + 2)
  (caller, called) = (-1, -2)
  for address in [caller, called] { server.directory.pin(address) }
  server.directory.call(server.start_turn(caller), called, 0)
  some(:load(load)) = server.next_order() else panic("expected a load")
  server.directory.loaded(load)
  check(server.next_order() is some(:run(_, _)), "the call is running")
  replace_pinned(edit server, count)
}

// Every cart but the first needs a place for its call, and the pins are of no entity's.
fn idle_unpins(count: Int) {
  var server = Server.with_limit(count + 1)
  room = -1
  server.directory.pin(room)
  _ = server.start_turn(room)
  fill_with_calls(edit server, count, room)

  for address in 2 * count..3 * count {
    server.directory.pin(address)
    server.directory.unpin(address)
    check(server.next_order() is none, "there's no order")
  }
}

// Ten times the size would take a hundred times as long if the time were quadratic.
fn check_growth(what: Str, work: fn(Int) fails StaleTicket) {
  start = Clock.monotonic()
  work(10_000)
  middle = Clock.monotonic()
  work(100_000)
  (small, large) = (middle - start, Clock.monotonic() - middle)
  Console.print("{what}: {small.ms()} ms with 10,000 places, and {large.ms()} ms with 100,000")
  check(large < small * 30 + 5s, "the time grows in step with the work")
}

fn main() {
  check_growth("two pinned rooms and a burst of carts", two_rooms)
  check_growth("pinned entities giving way beside an open call", one_open_call)
  check_growth("unpins of addresses that have had no mail", idle_unpins)
}
