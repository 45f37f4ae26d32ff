// A pinned entity that has no place gets one soon, but can't keep others from theirs.
import random
import sleepers { Outcome }
import /test/helpers/traffic { Stop, Traffic }
import ./host { Host }

test "a pinned entity that's asleep waits for a place, ahead of the others" {
  var host = Host.new(2)
  host.pin("P")
  expect host.send_each("A B") == "load A, run a, load B, run b" and host.send_each("C P") == ""
  expect host.finish("A") == "unload A, load P, run p"
  expect host.finish("B") == "unload B, load C, run c"
  expect host.finish("P") == "" and host.send_each("D") == ""
}

test "a pinned entity that gave way is loaded ahead of those that no call is waiting for" {
  var host = Host.new(2)
  host.pin("P")
  host.send_each("P")
  host.finish("P")
  expect host.send_each("B C D") == "load B, run b"
  expect host.call("B", "X") == "unload P, load X, run B to X"
  expect host.send_each("P") == ""
  expect host.finish("X") == "unload X, resume B answered, load P, run p"
  expect host.finish("P") == ""
  expect host.finish("B") == "unload B, load C, run c"
  expect host.finish("C") == "unload C, load D, run d"
}

test "pinned rooms answer soon during a burst of carts that make calls" {
  var traffic = Traffic.new(100)
  for room in -10..0 { traffic.pin(room) }
  while traffic.now < 2000 {
    for room in -10..0 { traffic.send(room) }
    if traffic.now == 500 {
      for cart in 0..10_000 {
        traffic.send_along([Stop { address: cart }, Stop { address: 10_000 + cart }])
      }
    }

    traffic.pass(10)
  }

  traffic.run_all_mail()
  for room in -10..0 { expect traffic.longest_wait[room] <= 200 }
  for cart in 0..10_000 { expect traffic.longest_wait.has(cart) }
}

test "pinned entities that always have mail don't shut others out" {
  var traffic = Traffic { ..Traffic.new(2, :unchanged), busy: Set.of([-1, -2]) }
  for room in [-1, -2] {
    traffic.pin(room)
    traffic.send(room)
  }

  traffic.pass(10)
  for cart in [0, 1] { traffic.send(cart) }
  traffic.pass(100)
  expect traffic.longest_wait.has(0) and traffic.longest_wait.has(1)
}

// There may be more pins than places, and the burst lasts far longer than a room may wait.
test "pinned entities never wait out a burst, and never hold it up for good" (seed: u64) {
  var rng = random.new(seed)
  limit = 1 + rng.below(6)
  (rooms, calls, period) = (1 + rng.below(limit + 1), rng.below(3), 5 + rng.below(30))
  var traffic = Traffic.new(limit, Outcome.all[rng.below(2)])
  for room in -rooms..0 {
    traffic.pin(room)
    if rng.below(2) == 0 { traffic.send(room) }
    if rng.below(4) == 0 { traffic.busy.add(room) }
  }

  traffic.pass(50)
  carts = 500
  for cart in 0..carts {
    traffic.send_along(List.filled_by(calls + 1, depth => Stop { address: cart + depth * carts }))
  }

  while not traffic.longest_wait.has(carts - 1) {
    expect traffic.now < 200 * carts
    for room in -rooms..0 {
      if not traffic.unfinished.has(room) { traffic.send(room) }
    }

    traffic.pass(period)
  }

  traffic.busy.clear()
  traffic.run_all_mail()
  for room in -rooms..0 { expect traffic.longest_wait[room] <= 200 }
}

test "pinned entities take turns with those that have waited longer" {
  var host = Host.new(1)
  host.send_each("A B C P Q R")
  for address in ["P", "Q", "R"] { host.pin(address) }
  host.unpin("Q")

  var last = "A"
  for next in ["P", "B", "R", "C", "Q"] {
    expect host.finish(last) == "unload {last}, load {next}, run {next.lower_ascii()}"
    last = next
  }
}

test "calls that never let up don't make a pinned entity wait behind the others" {
  var host = Host.new(2)
  host.send_each("A B C D P")
  host.pin("P")
  host.call("A", "X")
  expect host.finish("B") == "unload B, load X, run A to X"

  // A makes its next call before the free place is given. The third place in a row isn't for a
  // call.
  for (answering, called, loaded) in [("X", "Y", "Y"), ("Y", "Z", "P")] {
    host.rooms.finish(host.turns[answering], :unchanged, host.now)
    some(:unload(_)) = host.rooms.next_order(host.now) else panic("expected an unload")
    some(:resume(turn, _)) = host.rooms.next_order(host.now) else panic("expected a resume")
    host.rooms.call(turn, called, "ask")
    expect host.take_orders().starts_with("load {loaded}")
  }
}
