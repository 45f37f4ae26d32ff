import sleepers { Options }
import ./helpers {
  Rooms, call_and_wake, expect_hand_back, expect_nothing, expect_resume, expect_run, now, wake,
}

test "a full mailbox hands back the newest message, until there's room again" {
  var rooms = Rooms.new(Options { mailbox_limit: 2 })
  turn = wake(edit rooms, "hall", "running")
  for message in ["first", "second", "third"] { rooms.send("hall", message) }
  expect rooms.wait_time(now()) == 0s
  expect_hand_back(edit rooms, "hall", "third", :mailbox_full)

  rooms.finish(turn, :unchanged, now())
  _ = expect_run(edit rooms, "hall", "first")
  rooms.send("hall", "fourth")
  expect_nothing(edit rooms)
}

test "a full mailbox turns away another chain's call, but not one that loops back" {
  var rooms = Rooms.new(Options { mailbox_limit: 1 })
  attic = call_and_wake(edit rooms, wake(edit rooms, "hall", "start"), "attic", "ask")
  rooms.send("hall", "waiting")

  porch = wake(edit rooms, "porch", "start")
  rooms.call(porch, "hall", "knock")
  expect_hand_back(edit rooms, "hall", "knock", :mailbox_full)
  expect_resume(edit rooms, porch, :undelivered(:mailbox_full))

  rooms.call(attic, "hall", "loop")
  _ = expect_run(edit rooms, "hall", "loop")
}

test "a caller that sends on what's handed back gets all of its mail delivered" {
  var rooms = Rooms.new(Options { mailbox_limit: 1 }), delivered = List<Text>()
  second_choice = each("hall", "dead letters")
  for message in ["a", "b", "c"] { rooms.send("hall", message) }

  for _ in 0..100 {
    match rooms.next_order(now()) else break {
      :load(load) => rooms.loaded(load)
      :run(turn, message) => {
        delivered.push(message)
        rooms.finish(turn, :unchanged, now())
      }
      :hand_back(mail) => rooms.send(second_choice, mail.message)
      else => panic("no turn here makes a call or a change")
    }
  }

  expect delivered.sorted() == ["a", "b", "c"]
  expect_nothing(edit rooms)
}
