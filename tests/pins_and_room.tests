// An entity whose pin holds isn't chosen to make room.
import ./host { Host }

test "a pinned entity isn't chosen to make room, and keeps its rank" {
  var host = Host.new(3)
  host.send_each("A B C")
  for address in ["A", "B", "C"] { host.finish(address) }
  host.pin("A")
  expect host.send_each("D") == "unload B, load D, run d"
  expect host.finish("D") == "" and host.unpin("A") == ""
  expect host.send_each("E") == "unload A, load E, run e"
}

test "if an entity is pinned while it's making room, another is chosen" {
  var host = Host.new(2)
  host.send_each("A B")
  for address in ["A", "B"] { host.finish(address, :changed) }
  host.slow.add("A")
  expect host.send_each("C") == "save A"
  expect host.pin("A") == "save B, unload B, load C, run c"
  expect host.end_save("A") == ""
  expect host.send("A", "1") == "run 1"
}

test "a pinned entity answers at once during a burst" {
  var host = Host.new(2)
  host.pin("A")
  host.send_each("A")
  host.finish("A", :changed)
  for cart in 0..1000 { host.rooms.send("{cart}", "buy") }
  expect host.take_orders() == "load 0, run buy"

  for cart in 0..1000 {
    expect host.finish("{cart}", :changed)
      == if cart < 999 { "save {cart}, unload {cart}, load {cart + 1}, run buy" } else { "" }
    expect host.send("A", "look") == "run look" and host.finish("A", :changed) == ""
  }

  expect host.shut_down() == "save A, save 999, unload A, unload 999"
  expect host.rooms.is_empty()
}

test "a pin keeps in an entity that has been chosen, at any step before its unload is ordered" {
  var host = Host.new(2)
  host.send_each("A B")
  host.finish("A", :changed)
  host.rooms.send("C", "c")
  has_mail = each(false, true)
  if has_mail { host.rooms.send("A", "1") }
  if each(false, true) {
    some(:save(save)) = host.rooms.next_order(host.now) else panic("expected a save of A")
    host.rooms.saved(save)
  }

  expect host.pin("A") == if has_mail { "run 1" } else { "" }
  expect host.finish("B") == "unload B, load C, run c"
}

test "an entity that's unpinned makes room at once if another is waiting" {
  var host = Host.new(2)
  host.pin("A")
  host.send_each("A B C")
  expect host.finish("A") == ""
  expect host.unpin("A") == "unload A, load C, run c"
}

test "unpinning an entity that isn't pinned doesn't stop it from making room" {
  var host = Host.new(2)
  host.send_each("A B")
  for address in ["A", "B"] { host.finish(address, :changed) }
  host.slow.add("A")
  expect host.send_each("C") == "save A"
  expect host.send("A", "1") == "" and host.unpin("A") == ""
  expect host.end_save("A") == "unload A, save B, unload B, load C, run c, load A"
}
