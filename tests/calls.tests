import sleepers { Options, StaleTicket }
import ./helpers {
  Rooms, call_and_wake, expect_hand_back, expect_load, expect_nothing, expect_resume, expect_run,
  now, pass, wake,
}

test "a caller waits for its call, and its other mail waits for the caller" {
  var rooms = Rooms.new()
  hall = wake(edit rooms, "hall", "start")
  rooms.send("hall", "next")
  attic = call_and_wake(edit rooms, hall, "attic", "ask")
  expect_nothing(edit rooms)

  expect rooms.finish(attic, :unchanged, now())?.id == hall.id
  resumed = expect_resume(edit rooms, hall, :answered)
  expect_nothing(edit rooms)
  expect rooms.finish(resumed, :unchanged, now()) is none
  _ = expect_run(edit rooms, "hall", "next")
}

test "a chain that loops back reenters ahead of the waiting mail, and unwinds in order" {
  var rooms = Rooms.new()
  hall = wake(edit rooms, "hall", "start")
  rooms.send("hall", "next")
  attic = call_and_wake(edit rooms, hall, "attic", "ask")
  cellar = call_and_wake(edit rooms, attic, "cellar", "ask")
  rooms.call(cellar, "hall", "loop")
  var turn = expect_run(edit rooms, "hall", "loop")

  for caller in [cellar, attic, hall] {
    rooms.finish(turn, :unchanged, now())
    turn = expect_resume(edit rooms, caller, :answered)
    expect_nothing(edit rooms)
  }

  rooms.finish(turn, :unchanged, now())
  _ = expect_run(edit rooms, "hall", "next")
}

test "an entity can call itself" {
  var rooms = Rooms.new()
  outer = wake(edit rooms, "hall", "start")
  rooms.call(outer, "hall", "again")
  rooms.finish(expect_run(edit rooms, "hall", "again"), :unchanged, now())
  expect_resume(edit rooms, outer, :answered)
}

test "neither another chain's call nor a one-way message reenters" {
  var rooms = Rooms.new()
  hall = wake(edit rooms, "hall", "start")
  attic = call_and_wake(edit rooms, hall, "attic", "ask")
  rooms.call(wake(edit rooms, "porch", "start"), "hall", "knock")
  rooms.send("hall", "note from the attic")
  expect_nothing(edit rooms)

  rooms.finish(attic, :unchanged, now())
  rooms.finish(expect_resume(edit rooms, hall, :answered), :unchanged, now())
  _ = expect_run(edit rooms, "hall", "knock")
}

test "an entity with an open call is neither saved nor unloaded" {
  var rooms = Rooms.new(Options { idle_after: 1s, save_after: 0s })
  hall = wake(edit rooms, "hall", "start")
  attic = call_and_wake(edit rooms, hall, "attic", "ask")
  rooms.call(attic, "hall", "paint")
  rooms.finish(expect_run(edit rooms, "hall", "paint"), :changed, now())
  expect_resume(edit rooms, attic, :answered)

  pass(1h)
  expect_nothing(edit rooms)
  expect rooms.wait_time(now()) is none
}

test "a call to an entity that can't be loaded is handed back, and the caller goes on" {
  var rooms = Rooms.new()
  hall = wake(edit rooms, "hall", "start")
  rooms.call(hall, "attic", "ask")
  rooms.load_failed(expect_load(edit rooms, "attic"))
  expect_hand_back(edit rooms, "attic", "ask", :load_failed)
  expect_resume(edit rooms, hall, :undelivered(:load_failed))
}

test "a turn can't finish or call again until it has been resumed" {
  var rooms = Rooms.new()
  hall = wake(edit rooms, "hall", "start")
  attic = call_and_wake(edit rooms, hall, "attic", "ask")
  expect rooms.call(hall, "cellar", "ask") fails StaleTicket {}
  rooms.finish(attic, :unchanged, now())
  expect rooms.finish(hall, :unchanged, now()) fails StaleTicket {}
  expect_resume(edit rooms, hall, :answered)
  expect_nothing(edit rooms)
}

test "the ticket that made a call stays stale after its turn has been resumed" {
  var rooms = Rooms.new()
  hall = wake(edit rooms, "hall", "start")
  rooms.finish(call_and_wake(edit rooms, hall, "attic", "ask"), :unchanged, now())
  resumed = expect_resume(edit rooms, hall, :answered)

  expect rooms.call(hall, "attic", "ask") fails StaleTicket {}
  expect rooms.finish(hall, :unchanged, now()) fails StaleTicket {}
  expect_nothing(edit rooms)

  rooms.call(resumed, "attic", "ask again")
  _ = expect_run(edit rooms, "attic", "ask again")
}

test "another directory's ticket can't put a call in the wrong chain" {
  var rooms = Rooms.new(), others = Rooms.new()
  _ = call_and_wake(edit rooms, wake(edit rooms, "hall", "start"), "attic", "ask")

  // This has the same address and number as the attic's turn above, but begins a chain.
  _ = wake(edit others, "hall", "start")
  foreign = wake(edit others, "attic", "start")

  expect rooms.call(foreign, "hall", "loop") fails StaleTicket {}
  expect_nothing(edit rooms)
}
