// Which entity is retired early when places are short, and when it stays after all.
import ./host { Host }

test "a burst of mail is served two entities at a time" {
  var host = Host.new(2)
  expect host.send_each("A B C D") == "load A, run a, load B, run b"
  expect (host.rooms.places_held(), host.rooms.waiting_for_place(), host.rooms.size()) == (2, 2, 4)
  expect host.finish("B", :changed) == "save B, unload B, load C, run c"
  expect host.finish("A") == "unload A, load D, run d"
  expect host.finish("C") == "" and host.finish("D") == ""
  expect host.wait(5m - 1us) == ""
  expect host.wait(1us) == "unload C, unload D"
}

test "the idle entity whose turn finished first makes room" {
  var host = Host.new(3)
  host.send_each("A B C")
  for address in ["B", "A", "C"] { host.finish(address) }
  expect host.send_each("D") == "unload B, load D, run d"
}

test "mail that lands during the save doesn't keep an entity in" {
  var host = Host.new(1)
  host.send_each("A")
  host.finish("A", :changed)
  host.slow.add("A")
  expect host.send_each("B") == "save A"
  expect host.send("A", "1") == "" and host.send("A", "2") == ""

  host.slow.clear()
  expect host.end_save("A") == "unload A, load B, run b"
  expect host.finish("B") == "unload B, load A, run 1"
  expect host.finish("A") == "run 2"
}

test "if a save to make room fails, another entity is chosen" {
  var host = Host.new(2)
  host.send_each("A B")
  for address in ["A", "B"] { host.finish(address, :changed) }
  host.slow.add("A")
  expect host.send_each("C") == "save A"
  expect host.fail_save("A") == "save B, unload B, load C, run c"
  expect host.wait(5s - 1us) == ""
  expect host.wait(1us) == "save A"
  expect host.end_save("A") == ""
}

test "if a save to make room fails and no other entity can leave, mail waits for the retry" {
  var host = Host.new(1)
  host.send_each("A")
  host.finish("A", :changed)
  host.slow.add("A")
  expect host.send_each("C") == "save A"
  expect host.fail_save("A") == ""
  expect host.wait(5s - 1us) == ""
  expect host.wait(1us) == "save A"
  expect host.end_save("A") == "unload A, load C, run c"
}

test "an entity runs the mail that it was loaded for, and then makes room" {
  var host = Host.new(1)
  for message in ["1", "2"] { host.rooms.send("A", message) }
  expect host.take_orders() == "load A, run 1"
  expect host.send("A", "3") == "" and host.send("B", "4") == ""
  expect host.finish("A") == "run 2"
  expect host.finish("A") == "unload A, load B, run 4"
  expect host.finish("B") == "unload B, load A, run 3"
}

test "the order of the reports says who is idle longest, and not their times" {
  var host = Host.new(2)
  host.send_each("A B")
  host.rooms.finish(host.turns["A"], :unchanged, host.now + 1m)
  host.finish("B")
  expect host.send_each("C") == "unload A, load C, run c"
}

test "an entity that has been saved and is no longer needed stays" {
  var host = Host.new(2)
  host.send_each("A")
  host.finish("A", :changed)
  host.slow.add_all(Set.of(["A", "B"]))
  expect host.send_each("B C") == "save A, load B"
  expect host.fail_load("B") == "load C, hand back b load_failed, run c"
  has_mail = each(false, true)
  if has_mail { host.send("A", "1") }
  expect host.end_save("A") == if has_mail { "run 1" } else { "" }
}

test "if two are being saved and one place is needed, the first to be saved gives it" {
  var host = Host.new(3)
  host.send_each("A B")
  for address in ["A", "B"] { host.finish(address, :changed) }
  host.slow.add_all(Set.of(["A", "B", "C"]))
  expect host.send_each("C D E") == "save A, save B, load C"
  host.fail_load("C")

  (first, second) = each(("A", "B"), ("B", "A"))
  expect host.end_save(first) == "unload {first}, load E, run e"
  expect host.end_save(second) == ""
}

test "an ordinary save that's under way serves to make room" {
  var host = Host.new(2)
  host.send_each("A B")
  host.finish("A", :changed)
  host.finish("B")
  host.slow.add("A")
  expect host.wait(1m) == "save A"
  expect host.send_each("C") == ""
  expect host.end_save("A") == "unload A, load C, run c"
}

test "an entity whose save has failed serves its mail, and stays until a retry succeeds" {
  var host = Host.new(1)
  host.send_each("A")
  host.finish("A", :changed)
  host.slow.add("A")
  host.send_each("B")
  for message in ["1", "2", "3"] { host.send("A", message) }
  expect host.fail_save("A") == "run 1"
  expect host.finish("A") == "run 2"

  host.now += 5s
  expect host.finish("A") == "save A"
  expect host.end_save("A") == "unload A, load B, run b"
}

test "no other entity is chosen while a slow save is making room" {
  var host = Host.new(2)
  host.send_each("A")
  host.finish("A", :changed)
  host.send_each("B")
  host.finish("B")
  host.slow.add("A")
  expect host.send_each("C") == "save A"
  expect host.wait(5m - 1us) == ""
  expect host.wait(1us) == "unload B, load C, run c"
}
