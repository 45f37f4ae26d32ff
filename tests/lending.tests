// Making room for a few entities unloads only a few, however many are busy.
import /test/traffic { Traffic }

// Every place is held by a room that has run a message. The rooms have negative addresses.
fn full_of_rooms(limit: Int, load_time: Int = 20) -> Traffic {
  var traffic = Traffic { ..Traffic.new(limit), load_time, save_time: 20, outcome: :unchanged }
  for room in -limit..0 { traffic.send(room) }
  traffic.run_all_mail()
  traffic.loads = 0
  traffic
}

test "case 8: one message to a sleeping entity unloads one of a thousand busy rooms" {
  var traffic = full_of_rooms(1000)
  for room in -1000..0 {
    for _ in 0..200 { traffic.send(room) }
  }

  traffic.send(0)
  traffic.run_all_mail()
  expect traffic.longest_wait[0] <= 100
  expect (traffic.unloads, traffic.loads) == (2, 2)
}

test "case 8: many newcomers are let in together" {
  var traffic = full_of_rooms(100)
  for room in -100..0 {
    traffic.busy.add(room)
    traffic.send(room)
  }

  for newcomer in 0..50 { traffic.send(newcomer) }
  traffic.pass(100)
  for newcomer in 0..50 { expect traffic.longest_wait[newcomer] <= 21 }
}
