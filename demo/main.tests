import system { FakeLog, FakeStdout }

test "the warehouse gets the tea from the waiting cart, and the late jam isn't lost" {
  var stdout = FakeStdout.new()
  code = with Console = edit stdout, Log = FakeLog.new() { main() }
  expect code == 0
  expect stdout.out.utf8_lossy() == """
    -- Ann fills her cart and checks out.
    ann: load
    ann: run add("tea")
    ann: run check_out
    warehouse: load
    warehouse: run pack_for("ann")
    ann: run hand_over_items
    warehouse: resume pack_for("ann"), answered
    ann: resume check_out, answered
    -- All goes quiet, but she comes back while her cart is being saved.
    warehouse: save ["tea"]
    ann: save []
    warehouse: unload
    ann: run add("jam")
    -- The shop closes.
    ann: save ["jam"]
    ann: unload
    In storage: Map \{ "warehouse": ["tea"], "ann": ["jam"] }

    """
}
