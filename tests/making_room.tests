// The cases of the ticket on `loaded_limit`, and others like them.
import ./host { Host }

test "case 1: a burst of mail is served two entities at a time" {
  var host = Host.new(2)
  expect host.send_each("A B C D") == "load A, run a, load B, run b"
  expect (host.rooms.places_held(), host.rooms.waiting_for_place(), host.rooms.size()) == (2, 2, 4)
  expect host.finish("B", :changed) == "save B, unload B, load C, run c"
  expect host.finish("A") == "unload A, load D, run d"
  expect host.finish("C") == "" and host.finish("D") == ""
  expect host.wait(5m - 1us) == ""
  expect host.wait(1us) == "unload C, unload D"
}

test "case 2: the idle entity whose turn finished first makes room" {
  var host = Host.new(3)
  host.send_each("A B C")
  for address in ["B", "A", "C"] { host.finish(address) }
  expect host.send_each("D") == "unload B, load D, run d"
}

test "case 3: mail that lands during the save doesn't keep an entity in" {
  var host = Host.new(1)
  host.send_each("A")
  host.finish("A", :changed)
  host.slow.add("A")
  expect host.send_each("B") == "save A"
  expect host.send("A", "1") == "" and host.send("A", "2") == ""

  host.slow.clear()
  expect host.end_save("A") == "unload A, load B, run b"
  expect host.finish("B") == "unload B, load A, run 1"
  expect host.finish("A") == "run 2"
}

test "case 4: if the save fails, another entity is chosen" {
  var host = Host.new(2)
  host.send_each("A B")
  for address in ["A", "B"] { host.finish(address, :changed) }
  host.slow.add("A")
  expect host.send_each("C") == "save A"
  expect host.fail_save("A") == "save B, unload B, load C, run c"
  expect host.wait(5s - 1us) == ""
  expect host.wait(1us) == "save A"
  expect host.end_save("A") == ""
}

test "case 4: with no other to choose, mail waits for the retry" {
  var host = Host.new(1)
  host.send_each("A")
  host.finish("A", :changed)
  host.slow.add("A")
  expect host.send_each("C") == "save A"
  expect host.fail_save("A") == ""
  expect host.wait(5s - 1us) == ""
  expect host.wait(1us) == "save A"
  expect host.end_save("A") == "unload A, load C, run c"
}

test "case 5: an entity runs the mail that it was loaded for, and then gives way" {
  var host = Host.new(1)
  for message in ["1", "2"] { host.rooms.send("A", message) }
  expect host.take_orders() == "load A, run 1"
  expect host.send("A", "3") == "" and host.send("B", "4") == ""
  expect host.finish("A") == "run 2"
  expect host.finish("A") == "unload A, load B, run 4"
  expect host.finish("B") == "unload B, load A, run 3"
}

test "case 6: the last chain that can go on isn't allowed to wait" {
  var host = Host.new(2)
  host.send_each("A B C")
  expect host.call("A", "X") == ""
  expect host.call("B", "Y") == "hand back B to Y no_room, resume B undelivered(no_room)"
  expect host.call("B", "A") == "hand back B to A no_room, resume B undelivered(no_room)"
  expect host.call("B", "B") == "run B to B"
  expect host.finish("B") == "resume B answered"
  expect host.finish("B") == "unload B, load X, run A to X"
}

test "case 7: places go to the calls of the oldest chains" {
  var host = Host.new(3)
  host.send_each("A B C D")
  host.slow.add_all(Set.of(["X", "Y"]))
  expect host.call("B", "Y") == "" and host.call("A", "X") == ""
  expect host.finish("C") == "unload C, load X"
  expect host.fail_load("X")
    == "load Y, hand back A to X load_failed, resume A undelivered(load_failed)"
}

test "the order of the reports says who is idle longest, and not their times" {
  var host = Host.new(2)
  host.send_each("A B")
  host.rooms.finish(host.turns["A"], :unchanged, host.now + 1m)
  host.finish("B")
  expect host.send_each("C") == "unload A, load C, run c"
}

test "an entity that has been saved and is no longer needed stays" {
  var host = Host.new(2)
  host.send_each("A")
  host.finish("A", :changed)
  host.slow.add_all(Set.of(["A", "B"]))
  expect host.send_each("B C") == "save A, load B"
  expect host.fail_load("B") == "load C, hand back b load_failed, run c"
  has_mail = each(false, true)
  if has_mail { host.send("A", "1") }
  expect host.end_save("A") == if has_mail { "run 1" } else { "" }
}

test "if two are being saved and one place is needed, the first to be saved gives it" {
  var host = Host.new(3)
  host.send_each("A B")
  for address in ["A", "B"] { host.finish(address, :changed) }
  host.slow.add_all(Set.of(["A", "B", "C"]))
  expect host.send_each("C D E") == "save A, save B, load C"
  host.fail_load("C")

  (first, second) = each(("A", "B"), ("B", "A"))
  expect host.end_save(first) == "unload {first}, load E, run e"
  expect host.end_save(second) == ""
}

test "an ordinary save that's under way serves to make room" {
  var host = Host.new(2)
  host.send_each("A B")
  host.finish("A", :changed)
  host.finish("B")
  host.slow.add("A")
  expect host.wait(1m) == "save A"
  expect host.send_each("C") == ""
  expect host.end_save("A") == "unload A, load C, run c"
}

test "an entity whose save has failed serves its mail, and stays until a retry succeeds" {
  var host = Host.new(1)
  host.send_each("A")
  host.finish("A", :changed)
  host.slow.add("A")
  host.send_each("B")
  for message in ["1", "2", "3"] { host.send("A", message) }
  expect host.fail_save("A") == "run 1"
  expect host.finish("A") == "run 2"

  host.now += 5s
  expect host.finish("A") == "save A"
  expect host.end_save("A") == "unload A, load B, run b"
}

test "an entity that's unloaded with a call in its mailbox waits as a called one" {
  var host = Host.new(2)
  host.send_each("A B C")
  host.send("B", "1")
  host.call("A", "B")
  expect host.finish("B") == "unload B, load B, run 1"
  expect host.finish("B") == "run A to B"
}

test "a shutdown keeps to the limit, and delivers all mail" {
  var host = Host.new(1)
  host.send_each("A B")
  host.send("A", "1")
  host.rooms.shut_down()
  expect host.finish("A", :changed) == "save A, unload A, load B, run b"
  expect host.finish("B") == "unload B, load A, run 1"
  expect host.finish("A") == "unload A"
  expect host.rooms.is_empty()
}

test "no other entity is chosen while a slow save is making room" {
  var host = Host.new(2)
  host.send_each("A")
  host.finish("A", :changed)
  host.send_each("B")
  host.finish("B")
  host.slow.add("A")
  expect host.send_each("C") == "save A"
  expect host.wait(5m - 1us) == ""
  expect host.wait(1us) == "unload B, load C, run c"
}
