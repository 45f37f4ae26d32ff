// The cases of the ticket on pins, and others like them.
import sleepers { Options }
import ./helpers { Rooms }
import ./host { Host }

test "case 1: a pinned entity is saved as usual, and stays loaded" {
  var host = Host.new(none)
  expect host.pin("A") == ""
  expect host.rooms.size() == 0 and host.rooms.is_empty()

  expect host.send_each("A B") == "load A, load B, run a, run b"
  for address in ["A", "B"] { host.finish(address, :changed) }
  expect host.wait(1m - 1us) == ""
  expect host.wait(1us) == "save A, save B"
  expect host.wait(4m) == "unload B"
  expect host.rooms.wait_time(host.now) is none
  expect host.wait(1h) == ""
  expect host.send("A", "1") == "run 1"
}

test "case 4: pins aren't counted, and idle time goes by the last turn" {
  var host = Host.new(none)
  expect host.pin("A") == "" and host.pin("A") == "" and host.unpin("Z") == ""
  host.send_each("A")
  host.finish("A")
  if each(false, true) {
    expect host.wait(2m) == "" and host.unpin("A") == ""
    expect host.wait(3m - 1us) == ""
    expect host.wait(1us) == "unload A"
  } else {
    expect host.wait(10m) == ""
    expect host.unpin("A") == "unload A"
  }

  expect host.rooms.is_empty()
}

test "case 5: a pin outlasts a failed load" {
  var host = Host.new(none)
  host.pin("A")
  host.slow.add("A")
  expect host.send("A", "1") == "load A"
  expect host.fail_load("A") == "hand back 1 load_failed"
  expect host.rooms.is_empty()

  host.slow.clear()
  expect host.send("A", "2") == "load A, run 2"
  expect host.finish("A") == "" and host.wait(1h) == ""
  expect host.rooms.places_held() == 1
}

test "a pinned entity is saved when it goes idle, if that's sooner, and retried as usual" {
  var host = Host { rooms: Rooms.new(Options { idle_after: 10s }) }
  host.pin("A")
  host.send_each("A")
  host.finish("A", :changed)
  host.slow.add("A")
  expect host.wait(10s - 1us) == ""
  expect host.wait(1us) == "save A"
  expect host.fail_save("A") == "" and host.wait(5s - 1us) == ""
  expect host.wait(1us) == "save A"
  expect host.end_save("A") == "" and host.wait(1h) == ""
}

test "a save that's due keeps its turn when its entity is pinned or unpinned" {
  var host = Host.new(none)
  host.send_each("A B")
  for address in ["A", "B"] { host.finish(address, :changed) }
  host.now += 1m
  host.rooms.pin("A")
  if each(false, true) { host.rooms.unpin("A") }
  expect host.take_orders() == "save A, save B"
}

test "a pin keeps in an idle entity whose unload is due and hasn't been ordered" {
  var host = Host.new(none)
  host.send_each("A B")
  for address in ["A", "B"] { host.finish(address) }
  host.now += 5m
  expect host.pin("A") == "unload B"
}

test "a shutdown retires pinned entities, even if they're pinned after it begins" {
  var host = Host.new(none)
  host.pin("A")
  host.send_each("A B")
  host.finish("A")
  expect host.shut_down() == "unload A"

  for address in ["B", "C"] { host.pin(address) }
  expect host.finish("B", :changed) == "save B, unload B"
  host.send_each("C")
  expect host.finish("C") == "unload C"
  expect host.rooms.is_empty()
}

test "a pin holds even if entities are retired as soon as they're idle" {
  var host = Host { rooms: Rooms.new(Options { idle_after: 0s }) }
  host.pin("A")
  host.send_each("A")
  expect host.finish("A", :changed) == "save A"
}

test "case 2: a pinned entity isn't chosen to make room, and keeps its rank" {
  var host = Host.new(3)
  host.send_each("A B C")
  for address in ["A", "B", "C"] { host.finish(address) }
  host.pin("A")
  expect host.send_each("D") == "unload B, load D, run d"
  expect host.finish("D") == "" and host.unpin("A") == ""
  expect host.send_each("E") == "unload A, load E, run e"
}

test "case 3: if an entity is pinned while it's making room, another is chosen" {
  var host = Host.new(2)
  host.send_each("A B")
  for address in ["A", "B"] { host.finish(address, :changed) }
  host.slow.add("A")
  expect host.send_each("C") == "save A"
  expect host.pin("A") == "save B, unload B, load C, run c"
  expect host.end_save("A") == ""
  expect host.send("A", "1") == "run 1"
}

test "case 6: a pinned entity answers at once during a burst" {
  var host = Host.new(2)
  host.pin("A")
  host.send_each("A")
  host.finish("A", :changed)
  for cart in 0..1000 { host.rooms.send("{cart}", "buy") }
  expect host.take_orders() == "load 0, run buy"

  for cart in 0..1000 {
    expect host.finish("{cart}", :changed)
      == if cart < 999 { "save {cart}, unload {cart}, load {cart + 1}, run buy" } else { "" }
    expect host.send("A", "look") == "run look" and host.finish("A", :changed) == ""
  }

  expect host.shut_down() == "save A, save 999, unload A, unload 999"
  expect host.rooms.is_empty()
}

test "a pin keeps in an entity that has been chosen, at any step before its unload is ordered" {
  var host = Host.new(2)
  host.send_each("A B")
  host.finish("A", :changed)
  host.rooms.send("C", "c")
  has_mail = each(false, true)
  if has_mail { host.rooms.send("A", "1") }
  if each(false, true) {
    some(:save(save)) = host.rooms.next_order(host.now) else panic("expected a save of A")
    host.rooms.saved(save)
  }

  expect host.pin("A") == if has_mail { "run 1" } else { "" }
  expect host.finish("B") == "unload B, load C, run c"
}

test "a pinned entity that's asleep waits for a place, ahead of the others" {
  var host = Host.new(2)
  host.pin("P")
  expect host.send_each("A B") == "load A, run a, load B, run b" and host.send_each("C P") == ""
  expect host.finish("A") == "unload A, load P, run p"
  expect host.finish("B") == "unload B, load C, run c"
  expect host.finish("P") == "" and host.send_each("D") == ""
}

test "an entity that's unpinned makes room at once if another is waiting" {
  var host = Host.new(2)
  host.pin("A")
  host.send_each("A B C")
  expect host.finish("A") == ""
  expect host.unpin("A") == "unload A, load C, run c"
}

test "unpinning an entity that isn't pinned doesn't stop it from making room" {
  var host = Host.new(2)
  host.send_each("A B")
  for address in ["A", "B"] { host.finish(address, :changed) }
  host.slow.add("A")
  expect host.send_each("C") == "save A"
  expect host.send("A", "1") == "" and host.unpin("A") == ""
  expect host.end_save("A") == "unload A, save B, unload B, load C, run c, load A"
}

test "in a shutdown, pinned entities make room by their rank" {
  var host = Host.new(3)
  for address in ["A", "B"] { host.pin(address) }
  host.send_each("A B C D")
  for address in ["A", "B"] { host.rooms.send(address, "more") }
  for address in ["B", "A"] { host.rooms.finish(host.turns[address], :unchanged, host.now) }
  host.rooms.shut_down()
  expect host.rooms.next_order(host.now) == :unload("B")
}
