// Ways to fill a directory, which the scripts on pins share. Their addresses start at 0.
import ./checks { check }
import ./server { Server }

// Pinned entities fill the `count` free places, and then give way to as many other pinned ones.
pub fn replace_pinned(edit server: Server, count: Int) {
  for address in 0..2 * count {
    server.directory.pin(address)
    server.directory.send(address, 0)
    server.carry_out_orders()
  }

  check(server.turns == 2 * count and server.saves == count, "each newcomer took one place")
}

// Turns fill the `count` free places. The first calls the room, and each of the others calls a
// sleeping entity of its own.
pub fn fill_with_calls(edit server: Server, count: Int, room: Int) {
  turns = List.filled_by(count, address => server.start_turn(address))
  server.directory.call(turns[0], room, 0)
  for turn in turns[1..] { server.directory.call(turn, count + turn.address, 0) }
}
