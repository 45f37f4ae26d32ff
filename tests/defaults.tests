// The defaults that README.md gives, as a caller who passes no options would see them.
import sleepers { Options }
import ./helpers { Rooms, expect_nothing, expect_run, expect_save, expect_unload, now, pass, wake }

test "by default, an entity is unloaded five minutes after its last turn" {
  var rooms = Rooms.new()
  rooms.finish(wake(edit rooms, "hall", "look"), :unchanged, now())
  expect rooms.next_order(now() + 5m - 1us) is none
  pass(5m)
  expect_unload(edit rooms, "hall")
}

test "by default, a change is saved after a minute, and a failed save is retried after 5s" {
  var rooms = Rooms.new()
  rooms.finish(wake(edit rooms, "hall", "paint"), :changed, now())
  expect rooms.next_order(now() + 1m - 1us) is none
  pass(1m)
  rooms.save_failed(expect_save(edit rooms, "hall"), now())

  expect rooms.next_order(now() + 5s - 1us) is none
  pass(5s)
  _ = expect_save(edit rooms, "hall")
}

test "by default, a mailbox has no limit" {
  expect Options {}.mailbox_limit is none

  var rooms = Rooms.new()
  turn = wake(edit rooms, "hall", "first")
  for _ in 0..2000 { rooms.send("hall", "more") }
  expect_nothing(edit rooms)
  rooms.finish(turn, :unchanged, now())
  _ = expect_run(edit rooms, "hall", "more")
}

test "by default, any number of entities may be loaded" {
  expect Options {}.loaded_limit is none

  var rooms = Rooms.new()
  for i in 0..2000 { _ = wake(edit rooms, "room {i}", "look") }
  expect rooms.places_held() == 2000
}
