// Pins that come and go can't keep mail waiting for a place.
import /test/traffic { Traffic }
import ./host { Host }

test "case 1: mail gets a place though each entity is pinned while it's being saved" {
  var host = Host.new(2)
  host.send_each("A B")
  for address in ["A", "B"] { host.finish(address, :changed) }
  host.slow.add_all(Set.of(["A", "B"]))
  expect host.send_each("C") == "save A"

  for round in 0..10 {
    address = if round % 2 == 0 { "A" } else { "B" }
    host.wait(10ms)
    host.pin(address)
    host.send(address, "report")
    if host.end_save(address).contains("run c") { return }
    host.finish(address, :changed)
    host.unpin(address)
  }

  panic("C never ran")
}

test "case 2: mail gets a place though each entity is pinned whenever it's between turns" {
  var host = Host.new(2)
  host.send_each("A B C")
  for round in 0..10 {
    address = if round % 2 == 0 { "A" } else { "B" }
    host.send(address, "report")
    host.pin(address)
    if host.finish(address).contains("run c") { return }
    host.unpin(address)
  }

  panic("C never ran")
}

test "case 3: a newcomer runs among devices that are pinned for each report" {
  set_time_limit(120s)
  var traffic = Traffic { ..Traffic.new(100), save_time: 20 }
  newcomer = 100
  for report in 0..60_000 {
    if traffic.now == 5000 { traffic.send(newcomer) }
    device = report % 100
    traffic.pinned_briefly.add(device)
    traffic.pin(device)
    traffic.send(device)
    traffic.pass(10)
  }

  traffic.run_all_mail()
  expect traffic.longest_wait[newcomer] <= 3000
  expect traffic.hand_backs == 0 and traffic.saves < 2000
}
