// How long an entity holds a place, and who gets the next one.
import sleepers { Load, Options }
import ./helpers {
  Rooms, expect_hand_back, expect_load, expect_nothing, expect_run, expect_unload, now, pass, wake,
}
import ./host { Host }

fn counts(rooms: Rooms) -> (Int, Int) { (rooms.places_held(), rooms.waiting_for_place()) }

test "a place is held from a load order until the unload order, or until the load fails" {
  var rooms = Rooms.new()
  for address in ["A", "B"] { rooms.send(address, "look") }
  expect counts(rooms) == (0, 2)

  a = expect_load(edit rooms, "A")
  expect counts(rooms) == (1, 1)
  b = expect_load(edit rooms, "B")
  rooms.loaded(a)
  rooms.finish(expect_run(edit rooms, "A", "look"), :unchanged, now())
  expect counts(rooms) == (2, 0)

  pass(5m)
  expect_unload(edit rooms, "A")
  expect counts(rooms) == (1, 0)
  rooms.load_failed(b)
  expect counts(rooms) == (0, 0)
}

test "while every place is held, entities wait in the order that their mail began to" {
  var rooms = Rooms.new(Options { loaded_limit: 1 })
  for address in ["A", "B", "C", "B"] { rooms.send(address, "look") }
  load = expect_load(edit rooms, "A")
  expect_nothing(edit rooms)
  expect counts(rooms) == (1, 2) and rooms.wait_time(now()) is none

  rooms.load_failed(load)
  _ = expect_load(edit rooms, "B")
  expect_hand_back(edit rooms, "A", "look", :load_failed)
  expect_nothing(edit rooms)
}

test "an entity that waits for a place is held to the mailbox limit" {
  var rooms = Rooms.new(Options { loaded_limit: 1, mailbox_limit: 2 })
  _ = wake(edit rooms, "A", "look")
  for message in ["1", "2", "3"] { rooms.send("B", message) }
  expect_hand_back(edit rooms, "B", "3", :mailbox_full)
  expect_nothing(edit rooms)
}

test "endless loads don't put off a turn or a save" {
  var rooms = Rooms.new(Options { loaded_limit: 100 })
  rooms.finish(wake(edit rooms, "A", "paint"), :changed, now())
  turn = wake(edit rooms, "B", "look")
  rooms.send("B", "look")
  rooms.finish(turn, :unchanged, now())
  pass(1m)

  var kinds = Set<Text>()
  for i in 0..4 {
    rooms.send("room {i}", "look")
    kinds.add(match rooms.next_order(now()) {
      some(:load(_)) => "load"
      some(:run(_, _)) => "run"
      some(:save(_)) => "save"
      else => "other"
    })
  }

  expect kinds == Set.of(["load", "run", "save"])
}

test "many saves that fall due together don't put off a load" {
  var rooms = Rooms.new(Options { loaded_limit: 100 })
  for i in 0..50 {
    rooms.finish(wake(edit rooms, "room {i}", "paint"), :changed, now())
  }

  pass(1m)
  rooms.send("A", "look")
  orders = List.filled_by(2, _ => rooms.next_order(now()))
  expect orders.any(order => order is some(:load(_)))
}

// Returns whom the next few places go to. Each load fails, so that its place is free again.
fn next_loads(edit rooms: Rooms, count: Int) -> List<Text> {
  var addresses = List<Text>()
  while addresses.size < count {
    order = rooms.next_order(now()) else panic("expected a load")
    if order is :load(load) {
      addresses.push(load.address)
      rooms.load_failed(load)
    }
  }

  addresses
}

test "places go to calls first, and to the chain that began to run earliest" {
  var rooms = Rooms.new(Options { loaded_limit: 4 })
  turns = ["A", "B", "C"].map(address => wake(edit rooms, address, "start"))
  for address in ["D", "Y", "E"] { rooms.send(address, "look") }
  (first, last) = each((2, 0), (0, 2))
  rooms.call(turns[first], "X", "ask")
  rooms.call(turns[1], "Y", "ask")
  rooms.call(turns[last], "X", "ask")
  rooms.send("X", "look")
  expect next_loads(edit rooms, 4) == ["X", "Y", "D", "E"]
}

test "places go to the calls of the oldest chains" {
  var host = Host.new(3)
  host.send_each("A B C D")
  host.slow.add_all(Set.of(["X", "Y"]))
  expect host.call("B", "Y") == "" and host.call("A", "X") == ""
  expect host.finish("C") == "unload C, load X"
  expect host.fail_load("X")
    == "load Y, hand back A to X load_failed, resume A undelivered(load_failed)"
}

test "an entity that's unloaded with a call in its mailbox waits as a called one" {
  var host = Host.new(2)
  host.send_each("A B C")
  host.send("B", "1")
  host.call("A", "B")
  expect host.finish("B") == "unload B, load B, run 1"
  expect host.finish("B") == "run A to B"
}

// Takes orders until there are none, and returns the one load. A turn that's resumed calls again.
fn keep_calling(edit rooms: Rooms) -> Load<Text> {
  var loads = List<Load<Text>>()
  while rooms.next_order(now()) is some(order) {
    if order is :load(load) { loads.push(load) }
    if order is :resume(turn, _) { rooms.call(turn, "called by {turn.address}", "ask") }
  }

  expect loads.size == 1
  loads[0]
}

// Two chains share the last place, and every load fails, so a call is always waiting.
test "calls get only as many places in a row as the limit, counting from when others wait" {
  var rooms = Rooms.new(Options { loaded_limit: 3 })
  for turn in ["A", "B"].map(address => wake(edit rooms, address, "start")) {
    rooms.call(turn, "called by {turn.address}", "ask")
  }

  for _ in 0..each(0..5) { rooms.load_failed(keep_calling(edit rooms)) }
  for address in ["C", "D"] { rooms.send(address, "look") }

  var places = ""
  for _ in 0..10 {
    load = keep_calling(edit rooms)
    places.add(if load.address.starts_with("called") { "-" } else { load.address[..] })
    rooms.load_failed(load)
  }

  expect places == "---C---D--"
}
