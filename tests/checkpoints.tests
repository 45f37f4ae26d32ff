import sleepers { Options }
import ./helpers { Rooms, expect_nothing, expect_run, expect_save, now, pass, wake }

test "an entity is saved before it goes idle, and stays loaded" {
  var rooms = Rooms.new(Options { idle_after: 60s, save_after: 10s })
  rooms.finish(wake(edit rooms, "hall", "paint"), :changed, now())
  expect rooms.wait_time(now()) == 10s

  pass(10s)
  rooms.saved(expect_save(edit rooms, "hall"))
  expect_nothing(edit rooms)
  expect rooms.wait_time(now()) == 50s
}

test "an entity whose mailbox never empties is still saved" {
  var rooms = Rooms.new(Options { save_after: 10s })
  var turn = wake(edit rooms, "hall", "paint")
  for _ in 0..100 { rooms.send("hall", "paint") }
  for _ in 0..10 {
    rooms.finish(turn, :changed, now())
    turn = expect_run(edit rooms, "hall", "paint")
    pass(1s)
  }

  // The save is due, but has to wait for the turn.
  expect_nothing(edit rooms)
  rooms.finish(turn, :changed, now())
  rooms.saved(expect_save(edit rooms, "hall"))
  _ = expect_run(edit rooms, "hall", "paint")
}

test "with no delay, each change is saved before the next turn" {
  var rooms = Rooms.new(Options { save_after: 0s })
  turn = wake(edit rooms, "hall", "paint")
  for message in ["look", "leave"] { rooms.send("hall", message) }
  rooms.finish(turn, :changed, now())
  rooms.saved(expect_save(edit rooms, "hall"))
  rooms.finish(expect_run(edit rooms, "hall", "look"), :unchanged, now())
  _ = expect_run(edit rooms, "hall", "leave")
}

// The caller read the clock before a slow turn, and reports the save's failure with that reading.
test "a failed save makes way for mail, even if it's reported with an older time than the turn" {
  var rooms = Rooms.new(Options { save_after: 0s, retry_after: 5s })
  start = now()
  turn = wake(edit rooms, "hall", "paint")
  rooms.send("hall", "look")
  pass(6s)
  rooms.finish(turn, :changed, now())
  rooms.save_failed(expect_save(edit rooms, "hall"), start)
  _ = expect_run(edit rooms, "hall", "look")
}
