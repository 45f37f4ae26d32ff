import sleepers { Directory, StaleTicket }
import ./helpers { Rooms, expect_hand_back, expect_load, expect_nothing, expect_run, now, wake }

test "mail waits for one load, and then runs in order, a turn at a time" {
  var rooms = Rooms.new()
  rooms.send("hall", "first")
  load = expect_load(edit rooms, "hall")
  rooms.send("hall", "second")
  expect_nothing(edit rooms)

  rooms.loaded(load)
  first = expect_run(edit rooms, "hall", "first")
  expect_nothing(edit rooms)
  rooms.finish(first, :unchanged, now())
  rooms.finish(expect_run(edit rooms, "hall", "second"), :unchanged, now())
  expect_nothing(edit rooms)
}

test "entities run side by side, and a long mailbox doesn't hold up the others" {
  var rooms = Rooms.new()
  hall = wake(edit rooms, "hall", "h1")
  attic = wake(edit rooms, "attic", "a1")
  for message in ["h2", "h3"] { rooms.send("hall", message) }
  rooms.send("attic", "a2")
  rooms.finish(hall, :unchanged, now())
  rooms.finish(attic, :unchanged, now())

  rooms.finish(expect_run(edit rooms, "hall", "h2"), :unchanged, now())
  _ = expect_run(edit rooms, "attic", "a2")
  _ = expect_run(edit rooms, "hall", "h3")
}

test "a failed load hands back its mail, and later mail gets a load of its own" {
  var rooms = Rooms.new()
  rooms.send("hall", "first")
  load = expect_load(edit rooms, "hall")
  rooms.send("hall", "second")
  rooms.load_failed(load)
  expect rooms.size() == 0
  rooms.send("hall", "third")

  expect_hand_back(edit rooms, "hall", "first", :load_failed)
  expect_hand_back(edit rooms, "hall", "second", :load_failed)
  rooms.loaded(expect_load(edit rooms, "hall"))
  _ = expect_run(edit rooms, "hall", "third")
}

test "a late answer to an abandoned load isn't taken for the answer to the next" {
  var rooms = Rooms.new()
  rooms.send("hall", "first")
  abandoned = expect_load(edit rooms, "hall")
  rooms.load_failed(abandoned)
  expect_hand_back(edit rooms, "hall", "first", :load_failed)
  expect rooms.loaded(abandoned) fails StaleTicket {}

  rooms.send("hall", "second")
  _ = expect_load(edit rooms, "hall")
  expect rooms.loaded(abandoned) fails StaleTicket {}
  expect rooms.load_failed(abandoned) fails StaleTicket {}
  expect_nothing(edit rooms)
}

test "finishing a turn twice doesn't end the next one" {
  var rooms = Rooms.new()
  first = wake(edit rooms, "hall", "first")
  for message in ["second", "third"] { rooms.send("hall", message) }
  rooms.finish(first, :unchanged, now())
  _ = expect_run(edit rooms, "hall", "second")
  expect rooms.finish(first, :unchanged, now()) fails StaleTicket {}
  expect_nothing(edit rooms)
}

unique type Parcel { grams: Int }

test "an address can be any key, and a message needn't be one that can be copied" {
  var lockers = Directory<(Text, Int), Parcel>.new()
  lockers.send(("north", 7), Parcel { grams: 250 })
  some(:load(load)) = lockers.next_order(now()) else panic("expected a load")
  lockers.loaded(load)
  expect lockers.next_order(now()) is some(:run(turn, parcel))
    and turn.address == ("north", 7)
    and parcel.grams == 250
}
