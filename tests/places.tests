import ./helpers { Rooms, expect_load, expect_run, expect_unload, now, pass }

fn counts(rooms: Rooms) -> (Int, Int) { (rooms.places_held(), rooms.waiting_for_place()) }

test "a place is held from a load order until the unload order, or until the load fails" {
  var rooms = Rooms.new()
  for address in ["A", "B"] { rooms.send(address, "look") }
  expect counts(rooms) == (0, 2)

  a = expect_load(edit rooms, "A")
  expect counts(rooms) == (1, 1)
  b = expect_load(edit rooms, "B")
  rooms.loaded(a)
  rooms.finish(expect_run(edit rooms, "A", "look"), :unchanged, now())
  expect counts(rooms) == (2, 0)

  pass(5m)
  expect_unload(edit rooms, "A")
  expect counts(rooms) == (1, 0)
  rooms.load_failed(b)
  expect counts(rooms) == (0, 0)
}
