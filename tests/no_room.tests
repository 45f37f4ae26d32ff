// When a call is handed back for lack of room, and which limit is enough to avoid that.
import sleepers { Options }
import /test/helpers/server { Server }
import ./helpers {
  Rooms, call_and_wake, expect_hand_back, expect_load, expect_nothing, expect_resume, expect_run,
  now, wake,
}
import ./host { Host }

test "a chain can't hold more entities than the limit, but can always loop back" {
  limit = each(1..4)
  var rooms = Rooms.new(Options { loaded_limit: limit }), turn = wake(edit rooms, "room 0", "start")
  for i in 1..limit { turn = call_and_wake(edit rooms, turn, "room {i}", "ask") }

  rooms.call(turn, "one more", "ask")
  expect_hand_back(edit rooms, "one more", "ask", :no_room)
  expect rooms.size() == limit

  rooms.call(expect_resume(edit rooms, turn, :undelivered(:no_room)), "room 0", "back")
  _ = expect_run(edit rooms, "room 0", "back")
}

test "the last chain that can go on isn't allowed to wait" {
  var host = Host.new(2)
  host.send_each("A B C")
  expect host.call("A", "X") == ""
  expect host.call("B", "Y") == "hand back B to Y no_room, resume B undelivered(no_room)"
  expect host.call("B", "A") == "hand back B to A no_room, resume B undelivered(no_room)"
  expect host.call("B", "B") == "run B to B"
  expect host.finish("B") == "resume B answered"
  expect host.finish("B") == "unload B, load X, run A to X"
}

test "a sent message is never handed back for room" {
  var rooms = Rooms.new(Options { loaded_limit: 1 })
  _ = wake(edit rooms, "A", "start")
  rooms.send("B", "look")
  expect_nothing(edit rooms)
  expect rooms.waiting_for_place() == 1
}

test "a call is accepted while some place has no open turn" {
  var rooms = Rooms.new(Options { loaded_limit: 2 })
  a = wake(edit rooms, "A", "start")
  rooms.send("B", "start")
  _ = expect_load(edit rooms, "B")
  rooms.call(a, "X", "ask")
  expect_nothing(edit rooms)
}

test "a chain that's about to be resumed or to loop back can go on" {
  var rooms = Rooms.new(Options { loaded_limit: 2 })
  a = wake(edit rooms, "A", "start")
  b = wake(edit rooms, "B", "start")
  rooms.call(a, "A", "back")
  if each(false, true) {
    rooms.finish(expect_run(edit rooms, "A", "back"), :unchanged, now())
  }

  rooms.call(b, "X", "ask")
  expect rooms.next_order(now()) is some(:run(_, _) | :resume(_, _))
  expect_nothing(edit rooms)
}

test "deadlock and a full mailbox come before no room" {
  var rooms = Rooms.new(Options { loaded_limit: 2, mailbox_limit: 1 })
  a = wake(edit rooms, "A", "start")
  var b = wake(edit rooms, "B", "start")
  rooms.send("X", "look")
  rooms.call(a, "B", "ask")

  rooms.call(b, "A", "ask")
  expect_hand_back(edit rooms, "A", "ask", :deadlock)
  b = expect_resume(edit rooms, b, :undelivered(:deadlock))
  rooms.call(b, "X", "ask")
  expect_hand_back(edit rooms, "X", "ask", :mailbox_full)
}

// Runs chains that each go through `depth` entities of their own, a turn at a time from each.
// Pinned entities, which have negative addresses, are loaded first.
fn is_short_of_room(chains: Int, depth: Int, limit: Int, pins: Int = 0) -> Bool {
  var server = Server { ..Server.with_limit(limit), outcome: :unchanged, hand_backs: :dropped }
  for address in -pins..0 {
    server.directory.pin(address)
    server.directory.send(address, 0)
  }

  for chain in 0..chains { server.directory.send(chain * depth, depth - 1) }
  var is_short = false
  loop {
    server.take_orders(is_left_pending: order => {
      if order is :hand_back(_) or (order is :unload(address) and address < 0) { is_short = true }
      order is :run(_, _) | :resume(_, _)
    })

    oldest = server.pending.pop_front() else return is_short
    server.carry_out(oldest)
  }
}

test "README.md's limit for a number of chains and a depth is enough, and one less may not be" {
  chains = each(1..5)
  depth = each(2..5)
  expect not is_short_of_room(chains, depth, chains * (depth - 1) + 1)
  expect is_short_of_room(chains, depth, chains * (depth - 1))
}

test "with a place more for each pin, none gives way, and with one less, one may" {
  (chains, depth, pins) = (each(1..5), each(1..5), each(1..4))
  expect not is_short_of_room(chains, depth, pins + chains * (depth - 1) + 1, pins)
  expect is_short_of_room(chains, depth, pins + chains * (depth - 1), pins)
}
