// No mail may wait for a place forever, so a pinned entity gives way when no other ever could.
import ./host { Host }

// The entities are pinned, and have each run one message, in that order.
fn with_pins(limit: Int, addresses: Str) -> Host {
  var host = Host.new(limit)
  for address in addresses.words() {
    host.pin(address)
    host.send_each(address)
    host.finish(address, :changed)
  }

  host
}

test "if every place is pinned, only the one that's idle longest gives way, and keeps its pin" {
  var host = with_pins(2, "P Q")
  expect host.send_each("A B") == "save P, unload P, load A, run a"
  expect host.finish("A") == "unload A, load B, run b"
  expect host.finish("B") == ""
  expect host.send_each("P") == "unload B, load P, run p"
  expect host.finish("P") == "" and host.wait(1h) == "save Q"
}

test "a pinned entity with endless mail gives way between turns" {
  var host = with_pins(1, "P")
  expect host.send("P", "1") == "run 1" and host.send("P", "2") == "" and host.send_each("A") == ""
  expect host.finish("P") == "save P, unload P, load A, run a"
  expect host.finish("A") == "unload A, load P, run 2"
}

test "a pin doesn't keep in the only entity that could make room" {
  var host = Host.new(1)
  host.send_each("A")
  host.finish("A", :changed)
  host.slow.add("A")
  expect host.send_each("B") == "save A" and host.pin("A") == ""
  expect host.end_save("A") == "unload A, load B, run b"
}

test "a pinned entity gives way to a call that nothing else could make room for" {
  var host = with_pins(3, "P Q")
  host.send_each("A")
  if each(false, true) { expect host.send("Q", "1") == "run 1" }
  expect host.call("A", "X") == "save P, unload P, load X, run A to X"
}

test "pins hold while an unpinned entity waits on a call that can end" {
  var host = with_pins(5, "P Q R")
  host.send_each("A B")
  expect host.call("B", "Q") == "run B to Q" and host.call("Q", "R") == "run Q to R"
  expect host.call("A", "X") == ""
  expect host.finish("R") == "resume Q answered" and host.finish("Q") == "resume B answered"
  expect host.finish("B") == "unload B, load X, run A to X"
}

test "pins hold while a call waits for a pinned entity's save" {
  var host = with_pins(3, "P Q")
  host.slow.add("Q")
  expect host.wait(1m) == "save P, save Q"
  host.send_each("A B")
  expect host.call("A", "Q") == ""
  expect host.end_save("Q") == "run A to Q"
}

test "a pinned entity gives way if the others wait behind a turn that needs a place" {
  var host = with_pins(4, "P Q R")
  host.send_each("A Q R")
  expect host.call("A", "Q") == ""
  expect host.call("Q", "X") == "save P, unload P, load X, run Q to X"
}

test "pins hold while an unpinned entity's save is failing" {
  var host = with_pins(2, "P")
  host.send_each("A")
  host.finish("A", :changed)
  host.slow.add("A")
  expect host.send_each("B") == "save A" and host.fail_save("A") == ""
  expect host.wait(5s) == "save A"
  expect host.end_save("A") == "unload A, load B, run b"
}

test "mail doesn't change which pinned entity gives way, but a failed save does" {
  var host = with_pins(2, "P Q")
  host.slow.add("P")
  expect host.send_each("A") == "save P" and host.send("P", "1") == ""
  expect host.fail_save("P") == "save Q, run 1, unload Q, load A, run a"
}

test "a pinned entity stays after all if another is unpinned" {
  var host = with_pins(2, "P Q")
  host.slow.add("P")
  expect host.send_each("A") == "save P"
  expect host.unpin("Q") == "save Q, unload Q, load A, run a"
  expect host.end_save("P") == ""
}

test "a pinned entity stays after all if a failed load frees a place" {
  var host = with_pins(2, "P")
  host.pin("Q")
  host.slow.add_all(Set.of(["P", "Q"]))
  expect host.send_each("Q A B") == "load Q, save P"
  expect host.fail_load("Q") == "load A, hand back q load_failed, run a"
  expect host.end_save("P") == ""
}

test "pins hold until the call ends of an entity that was pinned during it, unless all are pinned" {
  var host = with_pins(4, "P Q")
  host.send_each("A B")
  expect host.call("A", "Q") == "run A to Q" and host.call("B", "X") == "" and host.pin("A") == ""
  if each(false, true) {
    expect host.pin("B") == "save P, unload P, load X, run B to X"
  } else {
    expect host.finish("Q") == "save P, resume A answered, unload P, load X, run B to X"
  }
}

test "pins hold for a call that can end, however its entity came to be unpinned" {
  var host = Host.new(3)
  was_pinned = each(false, true)
  if was_pinned { host.pin("A") }
  host.send_each("P Q A")
  host.finish("P")
  host.call("A", "Q")
  for address in ["P", "Q"] { host.pin(address) }
  if was_pinned { host.unpin("A") }
  expect host.send_each("B") == ""
}

test "pins hold while a pinned entity loads for an unpinned one's call" {
  var host = with_pins(4, "P Q R")
  host.send_each("R A B")
  host.pin("X")
  host.slow.add("X")
  expect host.call("A", "X") == "save P, unload P, load X"
}

test "after a failed load has freed a place, the pinned entity that gives way is chosen afresh" {
  var host = with_pins(3, "P Q")
  for address in ["R", "S"] { host.pin(address) }
  host.slow.add_all(Set.of(["P", "R"]))
  expect host.send_each("R") == "load R" and host.send_each("S") == "save P"
  expect host.send_each("A") == "" and host.send_each("P") == ""
  expect host.fail_load("R")
    == "load S, hand back r load_failed, save Q, run s, unload Q, load A, run a"
  expect host.end_save("P") == "run p"
}
