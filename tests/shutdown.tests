import ./helpers {
  Rooms, expect_hand_back, expect_load, expect_nothing, expect_run, expect_save, expect_unload, now,
  pass, wake,
}
import ./host { Host }

test "a shutdown retires idle entities at once, and busy ones when their mail is done" {
  var rooms = Rooms.new()
  rooms.finish(wake(edit rooms, "attic", "look"), :unchanged, now())
  hall = wake(edit rooms, "hall", "paint")
  rooms.send("hall", "look")
  rooms.shut_down()
  expect_unload(edit rooms, "attic")
  expect_nothing(edit rooms)

  rooms.finish(hall, :changed, now())
  rooms.finish(expect_run(edit rooms, "hall", "look"), :unchanged, now())
  rooms.saved(expect_save(edit rooms, "hall"))
  expect not rooms.is_empty()
  expect_unload(edit rooms, "hall")
  expect rooms.is_empty()
}

test "a shutdown waits out a failed save" {
  var rooms = Rooms.new()
  rooms.finish(wake(edit rooms, "hall", "paint"), :changed, now())
  rooms.shut_down()
  rooms.save_failed(expect_save(edit rooms, "hall"), now())
  expect_nothing(edit rooms)
  expect not rooms.is_empty()

  pass(5s)
  rooms.saved(expect_save(edit rooms, "hall"))
  expect_unload(edit rooms, "hall")
}

test "mail still wakes an entity during a shutdown" {
  var rooms = Rooms.new()
  rooms.shut_down()
  rooms.finish(wake(edit rooms, "hall", "look"), :unchanged, now())
  expect_unload(edit rooms, "hall")
}

test "a directory isn't empty while it has mail to hand back" {
  var rooms = Rooms.new()
  rooms.send("hall", "look")
  rooms.load_failed(expect_load(edit rooms, "hall"))
  expect not rooms.is_empty()
  expect_hand_back(edit rooms, "hall", "look", :load_failed)
  expect rooms.is_empty()
}

test "a shutdown retires a called entity between the calls of a long job" {
  var host = Host.new(none)
  host.send_each("J")
  expect host.shut_down() == ""
  for _ in 0..2 {
    expect host.call("J", "L") == "load L, run J to L"
    expect host.finish("L", :changed) == "save L, resume J answered, unload L"
  }
}

test "a shutdown keeps to the limit, and delivers all mail" {
  var host = Host.new(1)
  host.send_each("A B")
  host.send("A", "1")
  host.rooms.shut_down()
  expect host.finish("A", :changed) == "save A, unload A, load B, run b"
  expect host.finish("B") == "unload B, load A, run 1"
  expect host.finish("A") == "unload A"
  expect host.rooms.is_empty()
}

test "a shutdown retires pinned entities, even if they're pinned after it begins" {
  var host = Host.new(none)
  host.pin("A")
  host.send_each("A B")
  host.finish("A")
  expect host.shut_down() == "unload A"

  for address in ["B", "C"] { host.pin(address) }
  expect host.finish("B", :changed) == "save B, unload B"
  host.send_each("C")
  expect host.finish("C") == "unload C"
  expect host.rooms.is_empty()
}

test "in a shutdown, pinned entities make room by their rank" {
  var host = Host.new(3)
  for address in ["A", "B"] { host.pin(address) }
  host.send_each("A B C D")
  for address in ["A", "B"] { host.rooms.send(address, "more") }
  for address in ["B", "A"] { host.rooms.finish(host.turns[address], :unchanged, host.now) }
  host.rooms.shut_down()
  expect host.rooms.next_order(host.now) == :unload("B")
}
