import ./helpers {
  Rooms, call_and_wake, expect_hand_back, expect_load, expect_nothing, expect_resume, expect_run,
  now, wake,
}

test "the call that would close a circle of chains is handed back, and the others finish" {
  var rooms = Rooms.new()
  size = each(2..6)
  turns = List.filled_by(size, i => wake(edit rooms, "room {i}", "start"))
  for i in 0..size - 1 { rooms.call(turns[i], "room {i + 1}", "ask") }
  expect_nothing(edit rooms)

  rooms.call(turns[size - 1], "room 0", "ask")
  expect_hand_back(edit rooms, "room 0", "ask", :deadlock)
  var turn = expect_resume(edit rooms, turns[size - 1], :undelivered(:deadlock))

  for i in reverse 1..size {
    rooms.finish(turn, :unchanged, now())
    rooms.finish(expect_run(edit rooms, "room {i}", "ask"), :unchanged, now())
    turn = expect_resume(edit rooms, turns[i - 1], :answered)
  }
}

test "a circle is found through the entities that a chain holds further up" {
  var rooms = Rooms.new()
  attic = call_and_wake(edit rooms, wake(edit rooms, "hall", "start"), "attic", "ask")
  shed = call_and_wake(edit rooms, wake(edit rooms, "yard", "start"), "shed", "ask")
  rooms.call(attic, "yard", "cross")
  rooms.call(shed, "hall", "cross")
  expect_hand_back(edit rooms, "hall", "cross", :deadlock)
}

test "a circle is found through a call that was queued while its entity loaded" {
  var rooms = Rooms.new()
  hall = wake(edit rooms, "hall", "start")
  rooms.send("attic", "start")
  load = expect_load(edit rooms, "attic")
  rooms.call(hall, "attic", "ask")
  rooms.loaded(load)
  rooms.call(expect_run(edit rooms, "attic", "start"), "hall", "ask")
  expect_hand_back(edit rooms, "hall", "ask", :deadlock)
}

test "a call that has ended isn't mistaken for part of a circle" {
  var rooms = Rooms.new()
  hall = wake(edit rooms, "hall", "start")
  if each(true, false) {
    rooms.finish(call_and_wake(edit rooms, hall, "attic", "ask"), :unchanged, now())
    expect_resume(edit rooms, hall, :answered)
    rooms.send("attic", "start")
  } else {
    rooms.call(hall, "attic", "ask")
    rooms.load_failed(expect_load(edit rooms, "attic"))
    expect_hand_back(edit rooms, "attic", "ask", :load_failed)
    expect_resume(edit rooms, hall, :undelivered(:load_failed))
    rooms.send("attic", "start")
    rooms.loaded(expect_load(edit rooms, "attic"))
  }

  rooms.call(expect_run(edit rooms, "attic", "start"), "hall", "ask")
  expect_nothing(edit rooms)
}
