// Making room for a few entities unloads only a few, however many are busy.
import random
import sleepers { Outcome }
import /test/traffic { Stop, Traffic }

// Every place is held by a room that has run a message. The rooms have negative addresses.
fn full_of_rooms(limit: Int, load_time: Int = 20) -> Traffic {
  var traffic = Traffic { ..Traffic.new(limit), load_time, save_time: 20, outcome: :unchanged }
  for room in -limit..0 { traffic.send(room) }
  traffic.run_all_mail()
  traffic.loads = 0
  traffic
}

test "case 8: one message to a sleeping entity unloads one of a thousand busy rooms" {
  var traffic = full_of_rooms(1000)
  for room in -1000..0 {
    for _ in 0..200 { traffic.send(room) }
  }

  traffic.send(0)
  traffic.run_all_mail()
  expect traffic.longest_wait[0] <= 100
  expect (traffic.unloads, traffic.loads) == (2, 2)
}

test "case 8: many newcomers are let in together" {
  var traffic = full_of_rooms(100)
  for room in -100..0 {
    traffic.busy.add(room)
    traffic.send(room)
  }

  for newcomer in 0..50 { traffic.send(newcomer) }
  traffic.pass(100)
  for newcomer in 0..50 { expect traffic.longest_wait[newcomer] <= 21 }
}

// The newcomers may be slow, make a call, come one by one, and be pinned along with every room.
test "each sleeping entity that's needed costs a few loads in a busy directory" (seed: u64) {
  var rng = random.new(seed)
  limit = 60
  var traffic = full_of_rooms(limit, load_time: [0, 1, 20][rng.below(3)])
  traffic.outcome = Outcome.all[rng.below(2)]
  has_pins = rng.below(3) == 0
  for room in -limit..0 {
    if has_pins { traffic.pin(room) }
    traffic.busy.add(room)
    traffic.send_along([Stop { address: room, work: 1 + rng.below(5) }])
  }

  var needed = 0
  for _ in 0..1 + rng.below(6) {
    var route = List<Stop>()
    for _ in 0..1 + rng.below(2) {
      route.push(Stop { address: needed, work: 1 + rng.below(50) })
      if has_pins and rng.below(2) == 0 { traffic.pin(needed) }
      needed += 1
    }

    if rng.below(3) == 0 { route.push(Stop { address: -1 - rng.below(limit) }) }
    traffic.send_along(route)
    traffic.pass(rng.below(20))
  }

  // By then the newcomers are done, and all the rooms are back.
  traffic.pass(1000)
  expect traffic.unfinished.size == limit and traffic.directory.waiting_for_place() == 0
  expect traffic.loads <= 5 * needed and traffic.unloads == traffic.loads
}
