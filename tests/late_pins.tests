// Pins that come and go can't keep mail waiting for a place.
import /test/helpers/traffic { Traffic }
import ./host { Host }

test "mail gets a place though each entity is pinned while it's being saved" {
  var host = Host.new(2)
  host.send_each("A B")
  for address in ["A", "B"] { host.finish(address, :changed) }
  host.slow.add_all(Set.of(["A", "B"]))
  expect host.send_each("C") == "save A"

  for round in 0..10 {
    address = if round % 2 == 0 { "A" } else { "B" }
    host.wait(10ms)
    host.pin(address)
    host.send(address, "report")
    if host.end_save(address).contains("run c") { break }
    host.finish(address, :changed)
    host.unpin(address)
  }

  expect host.turns.has("C")
}

test "mail gets a place though each entity is pinned whenever it's between turns" {
  var host = Host.new(2)
  host.send_each("A B C")
  for round in 0..10 {
    address = if round % 2 == 0 { "A" } else { "B" }
    host.send(address, "report")
    host.pin(address)
    if host.finish(address).contains("run c") { break }
    host.unpin(address)
  }

  expect host.turns.has("C")
}

test "a newcomer runs among devices that are pinned for each report" {
  set_time_limit(120s)
  var traffic = Traffic { ..Traffic.new(100), save_time: 20 }
  newcomer = 100
  for report in 0..60_000 {
    if traffic.now == 5000 { traffic.send(newcomer) }
    device = report % 100
    traffic.pinned_briefly.add(device)
    traffic.pin(device)
    traffic.send(device)
    traffic.pass(10)
  }

  traffic.run_all_mail()
  expect traffic.longest_wait[newcomer] <= 3000
  expect traffic.hand_backs == 0 and traffic.server.saves < 2000
}

// A and B are running, and C is waiting for a place. A has been unpinned meanwhile, and pinned
// again.
fn with_late_pin() -> Host {
  var host = Host.new(2)
  host.pin("A")
  host.send_each("A B C")
  expect host.unpin("A") == "" and host.pin("A") == ""
  host
}

test "a pin comes too late after an unpin while places are short, and holds from the next load" {
  var host = with_late_pin()
  expect host.finish("A") == "unload A, load C, run c"
  expect host.send_each("A D") == ""
  expect host.finish("C") == "unload C, load A, run a"
  expect host.finish("A") == ""
}

test "a pin that came too late holds once places are no longer short" {
  var host = with_late_pin()
  expect host.finish("B") == "unload B, load C, run c"
  expect host.send_each("D") == "" and host.finish("A") == ""
}

test "a pin that came too late neither calls off nor repeats a save to make room" {
  var host = with_late_pin()
  host.slow.add("A")
  expect host.finish("A", :changed) == "save A" and host.finish("B") == ""
  expect host.send("A", "1") == "" and host.unpin("A") == "" and host.pin("A") == ""
  expect host.end_save("A").starts_with("unload A")
}

test "a pin isn't too late after an unpin while there was room, or one that did nothing" {
  var host = Host.new(2)
  host.send_each("A B")
  host.pin("A")
  host.unpin("A")
  host.send_each("C")
  host.unpin("A")
  expect host.pin("A") == "" and host.finish("A") == ""
}

test "an entity whose pin came too late isn't retired for being idle" {
  var host = with_late_pin()
  host.slow.add("B")
  expect host.finish("B", :changed) == "save B"
  expect host.finish("A") == "" and host.wait(1h) == ""
  expect host.end_save("B") == "unload B, load C, run c"
}
