import sleepers { Options, StaleTicket }
import ./helpers {
  Rooms, expect_load, expect_nothing, expect_run, expect_save, expect_unload, now, pass, wake,
}

const options = Options { idle_after: 60s, save_after: 1h, retry_after: 5s }

// Returns a directory whose hall has unsaved changes, and has just gone idle.
fn with_idle_hall() -> Rooms {
  var rooms = Rooms.new(options)
  rooms.finish(wake(edit rooms, "hall", "paint"), :changed, now())
  pass(60s)
  rooms
}

test "an unchanged entity is unloaded without a save, when it has been idle for long enough" {
  var rooms = Rooms.new(options)
  rooms.finish(wake(edit rooms, "hall", "look"), :unchanged, now())
  expect rooms.wait_time(now()) == 60s
  expect rooms.next_order(now() + 60s - 1us) is none

  pass(60s)
  expect_unload(edit rooms, "hall")
  expect rooms.size() == 0 and rooms.wait_time(now()) is none
}

test "idle time counts from the end of the last turn, however long that took" {
  var rooms = Rooms.new(options)
  rooms.finish(wake(edit rooms, "hall", "look"), :unchanged, now())
  rooms.send("hall", "linger")
  turn = expect_run(edit rooms, "hall", "linger")
  pass(1h)
  expect_nothing(edit rooms)
  rooms.finish(turn, :unchanged, now())
  expect rooms.wait_time(now()) == 60s
}

test "a changed entity is unloaded once it's saved, and new mail loads it again" {
  var rooms = with_idle_hall()
  save = expect_save(edit rooms, "hall")
  expect_nothing(edit rooms)
  rooms.saved(save)
  expect_unload(edit rooms, "hall")

  rooms.send("hall", "look")
  _ = expect_load(edit rooms, "hall")
}

test "a turn that changes nothing doesn't hide an earlier change" {
  var rooms = with_idle_hall()
  rooms.send("hall", "look")
  rooms.finish(expect_run(edit rooms, "hall", "look"), :unchanged, now())
  pass(60s)
  _ = expect_save(edit rooms, "hall")
}

test "mail that arrives during a save runs after it, on the same instance" {
  var rooms = with_idle_hall()
  save = expect_save(edit rooms, "hall")
  rooms.send("hall", "late")
  expect_nothing(edit rooms)
  if each(true, false) { rooms.saved(save) } else { rooms.save_failed(save, now()) }
  _ = expect_run(edit rooms, "hall", "late")
}

test "mail that arrives between a save and the unload keeps the entity loaded" {
  var rooms = with_idle_hall()
  rooms.saved(expect_save(edit rooms, "hall"))
  rooms.send("hall", "late")
  _ = expect_run(edit rooms, "hall", "late")
  expect_nothing(edit rooms)
}

test "a failed save is retried, and its ticket can't vouch for the next one" {
  var rooms = with_idle_hall()
  failed = expect_save(edit rooms, "hall")
  rooms.save_failed(failed, now())
  expect_nothing(edit rooms)
  expect rooms.wait_time(now()) == 5s

  pass(5s)
  retry = expect_save(edit rooms, "hall")
  expect rooms.saved(failed) fails StaleTicket {}
  expect rooms.save_failed(failed, now()) fails StaleTicket {}
  rooms.saved(retry)
  expect_unload(edit rooms, "hall")
}

test "a store that stays down doesn't stop the mail, even if the caller is slow" {
  var rooms = with_idle_hall()
  var save = expect_save(edit rooms, "hall")
  for message in ["first", "second", "third"] { rooms.send("hall", message) }
  for message in ["first", "second"] {
    rooms.save_failed(save, now())
    pass(1m)
    rooms.finish(expect_run(edit rooms, "hall", message), :changed, now())
    save = expect_save(edit rooms, "hall")
  }
}

test "retiring and mail take turns, so neither holds up the other" {
  var rooms = Rooms.new(options)
  for address in ["a", "b"] {
    rooms.finish(wake(edit rooms, address, "look"), :unchanged, now())
  }

  pass(60s)
  for address in ["c", "d"] { rooms.send(address, "look") }

  expect_unload(edit rooms, "a")
  _ = expect_load(edit rooms, "c")
  expect_unload(edit rooms, "b")
  _ = expect_load(edit rooms, "d")
}

test "a huge idle time doesn't wrap around to the past" {
  var rooms = Rooms.new(Options { idle_after: Duration.from_ms(Int.max_value()) })
  rooms.finish(wake(edit rooms, "hall", "look"), :unchanged, now())
  expect rooms.next_order(now() + 24h * 365_000) is none
}
