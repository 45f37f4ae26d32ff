// A pinned entity isn't retired for being idle, and is saved like any other.
import sleepers { Options }
import ./helpers { Rooms }
import ./host { Host }

test "a pinned entity is saved as usual, and stays loaded" {
  var host = Host.new(none)
  expect host.pin("A") == ""
  expect host.rooms.size() == 0 and host.rooms.is_empty()

  expect host.send_each("A B") == "load A, load B, run a, run b"
  for address in ["A", "B"] { host.finish(address, :changed) }
  expect host.wait(1m - 1us) == ""
  expect host.wait(1us) == "save A, save B"
  expect host.wait(4m) == "unload B"
  expect host.rooms.wait_time(host.now) is none
  expect host.wait(1h) == ""
  expect host.send("A", "1") == "run 1"
}

test "pins aren't counted, and idle time goes by the last turn" {
  var host = Host.new(none)
  expect host.pin("A") == "" and host.pin("A") == "" and host.unpin("Z") == ""
  host.send_each("A")
  host.finish("A")
  if each(false, true) {
    expect host.wait(2m) == "" and host.unpin("A") == ""
    expect host.wait(3m - 1us) == ""
    expect host.wait(1us) == "unload A"
  } else {
    expect host.wait(10m) == ""
    expect host.unpin("A") == "unload A"
  }

  expect host.rooms.is_empty()
}

test "a pin outlasts a failed load" {
  var host = Host.new(none)
  host.pin("A")
  host.slow.add("A")
  expect host.send("A", "1") == "load A"
  expect host.fail_load("A") == "hand back 1 load_failed"
  expect host.rooms.is_empty()

  host.slow.clear()
  expect host.send("A", "2") == "load A, run 2"
  expect host.finish("A") == "" and host.wait(1h) == ""
  expect host.rooms.places_held() == 1
}

test "a pinned entity is saved when it goes idle, if that's sooner, and retried as usual" {
  var host = Host { rooms: Rooms.new(Options { idle_after: 10s }) }
  host.pin("A")
  host.send_each("A")
  host.finish("A", :changed)
  host.slow.add("A")
  expect host.wait(10s - 1us) == ""
  expect host.wait(1us) == "save A"
  expect host.fail_save("A") == "" and host.wait(5s - 1us) == ""
  expect host.wait(1us) == "save A"
  expect host.end_save("A") == "" and host.wait(1h) == ""
}

test "a save that's due keeps its turn when its entity is pinned or unpinned" {
  var host = Host.new(none)
  host.send_each("A B")
  for address in ["A", "B"] { host.finish(address, :changed) }
  host.now += 1m
  host.rooms.pin("A")
  if each(false, true) { host.rooms.unpin("A") }
  expect host.take_orders() == "save A, save B"
}

test "a pin keeps in an idle entity whose unload is due and hasn't been ordered" {
  var host = Host.new(none)
  host.send_each("A B")
  for address in ["A", "B"] { host.finish(address) }
  host.now += 5m
  expect host.pin("A") == "unload B"
}

test "a pin holds even if entities are retired as soon as they're idle" {
  var host = Host { rooms: Rooms.new(Options { idle_after: 0s }) }
  host.pin("A")
  host.send_each("A")
  expect host.finish("A", :changed) == "save A"
}
