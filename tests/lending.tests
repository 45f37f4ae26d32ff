// Making room for a few entities unloads only a few, however many are busy.
import random
import sleepers { Outcome }
import /test/helpers/traffic { Stop, Traffic }
import ./host { Host }

// Every place is held by a room that has run a message. The rooms have negative addresses.
fn full_of_rooms(limit: Int, load_time: Int = 20) -> Traffic {
  var traffic = Traffic { ..Traffic.new(limit, :unchanged), load_time, save_time: 20 }
  for room in -limit..0 { traffic.send(room) }
  traffic.run_all_mail()
  traffic
}

// It leaves out the rooms' first loads.
fn extra_loads(traffic: Traffic) -> Int {
  traffic.server.loads - (traffic.server.limit else panic("traffic has a limit"))
}

test "one message to a sleeping entity unloads only one of many busy rooms" {
  var traffic = full_of_rooms(1000)
  for room in -1000..0 {
    for _ in 0..200 { traffic.send(room) }
  }

  traffic.send(0)
  traffic.run_all_mail()
  expect traffic.longest_wait[0] <= 100
  expect (traffic.server.unloads, extra_loads(traffic)) == (2, 2)
}

test "many newcomers are let in together" {
  var traffic = full_of_rooms(100)
  for room in -100..0 {
    traffic.busy.add(room)
    traffic.send(room)
  }

  for newcomer in 0..50 { traffic.send(newcomer) }
  traffic.pass(100)
  for newcomer in 0..50 { expect traffic.longest_wait[newcomer] <= 21 }
}

// The newcomers may be slow, make a call, come one by one, and be pinned along with every room.
test "each sleeping entity that's needed costs a few loads in a busy directory" (seed: u64) {
  set_time_limit(120s)
  var rng = random.new(seed)
  limit = 60
  var traffic = full_of_rooms(limit, load_time: [0, 1, 20][rng.below(3)])
  traffic.server.outcome = Outcome.all[rng.below(2)]
  has_pins = rng.below(3) == 0
  for room in -limit..0 {
    if has_pins { traffic.pin(room) }
    traffic.busy.add(room)
    traffic.send_along([Stop { address: room, work: 1 + rng.below(5) }])
  }

  var needed = 0
  for _ in 0..1 + rng.below(6) {
    var route = List<Stop>()
    for _ in 0..1 + rng.below(2) {
      route.push(Stop { address: needed, work: 1 + rng.below(50) })
      if has_pins and rng.below(2) == 0 { traffic.pin(needed) }
      needed += 1
    }

    if rng.below(3) == 0 { route.push(Stop { address: -1 - rng.below(limit) }) }
    traffic.send_along(route)
    traffic.pass(rng.below(20))
  }

  deadline = traffic.now + 1000
  while traffic.unfinished.size > limit or traffic.server.directory.waiting_for_place() > 0 {
    expect traffic.now < deadline
    traffic.pass(1)
  }

  // The newcomers are done and all the rooms are back, and it has to stay so.
  traffic.pass(30)
  expect traffic.unfinished.size == limit and traffic.server.directory.waiting_for_place() == 0
  expect extra_loads(traffic) <= 5 * needed and traffic.server.unloads == extra_loads(traffic)
}

// A has made room for C with mail left, and B has more mail too. B and C are running.
fn with_loan() -> Host {
  var host = Host.new(2)
  host.send_each("A B")
  for address in ["A", "B"] { host.send(address, "more") }
  host.send_each("C")
  expect host.finish("A") == "unload A, load C, run c"
  host
}

test "no busy entity makes room for one that was displaced, until the newcomer has run its mail" {
  var host = with_loan()
  expect host.finish("B") == "run more" and host.send("C", "2") == ""
  expect host.finish("C") == "unload C, load A, run more"
}

test "an idle entity makes room for one that was displaced, which ends the loan" {
  var host = with_loan()
  host.finish("B")
  expect host.finish("B") == "unload B, load A, run more"
  expect host.send("A", "2") == "" and host.send_each("D") == ""
  expect host.finish("A") == "unload A, load D, run d"
}

test "a call doesn't wait for a loan to end" {
  var host = with_loan()
  called = each("A", "X")
  expect host.call("C", called) == ""
  expect host.finish("B").starts_with("unload B, load {called}")
}

test "a slow newcomer that got an idle entity's place doesn't set the rooms taking turns" {
  var traffic = full_of_rooms(10, load_time: 0)
  for room in -10..0 {
    traffic.busy.add(room)
    traffic.send(room)
  }

  traffic.send_along([Stop { address: 0, work: 19 }])
  traffic.pass(each(15..25))
  traffic.send_along([Stop { address: 1, work: 500 }])
  traffic.pass(1000)
  expect extra_loads(traffic) <= 6 and traffic.server.directory.waiting_for_place() == 0
}

test "one message unloads only a few busy rooms, though a call is waiting at each" {
  var traffic = full_of_rooms(1000)
  for room in -500..0 {
    for _ in 0..200 { traffic.send(room) }
    traffic.send_along([Stop { address: room - 500 }, Stop { address: room }])
  }

  traffic.pass(5)
  traffic.send(0)
  traffic.run_all_mail()
  expect extra_loads(traffic) <= 3 and traffic.longest_wait[0] <= 250
}

test "calls that are waiting at busy rooms don't add to what a newcomer costs" (seed: u64) {
  var rng = random.new(seed)
  (rooms, callers) = (20 + rng.below(20), 1 + rng.below(2))
  limit = rooms + rooms * callers
  var traffic = full_of_rooms(limit, load_time: [0, 1, 20][rng.below(3)])
  traffic.server.outcome = Outcome.all[rng.below(2)]
  if rng.below(3) == 0 {
    for address in -limit..0 { traffic.pin(address) }
  }

  for room in -rooms..0 {
    for _ in 0..20 + rng.below(40) { traffic.send(room) }
    for caller in 1..=callers {
      traffic.send_along([Stop { address: room - rooms * caller }, Stop { address: room }])
    }
  }

  traffic.pass(2 + rng.below(5))
  traffic.send(0)
  traffic.run_all_mail()
  expect extra_loads(traffic) <= 5
}

test "an entity stays for the calls that it has when another leaves with one, and no longer" {
  var host = Host.new(4)
  host.send_each("A B C D E")
  host.rooms.call(host.turns["D"], "D", "back")
  host.rooms.call(host.turns["B"], "D", "B to D")
  expect host.take_orders() == "run back" and host.finish("D") == "resume D answered"
  expect host.send("D", "later") == "" and host.call("A", "C") == ""
  expect host.finish("C") == "unload C, load C, run A to C"
  expect host.finish("D") == "run B to D"
  expect host.finish("D").starts_with("unload D")
}

test "a lent place comes back if the borrower's load fails" {
  var host = Host.new(2)
  host.send_each("A B")
  for address in ["A", "B"] { host.send(address, "more") }
  host.slow.add("C")
  expect host.send_each("C") == ""
  expect host.finish("A") == "unload A, load C"
  expect host.finish("B") == "run more"
  expect host.fail_load("C") == "load A, hand back c load_failed, run more"
}
