// What each entity that holds a place is doing.

internal type Stage =
  | loading
  // It has an open turn, and one is running here or is about to be.
  | going
  // It has an open turn, which can't go on until something happens at another entity.
  | blocked
  | between_turns

type Seat { stage: Stage = :loading }

internal type Seats<Address: Key + Copy + Owned> {
  seats: Map<Address, Seat> = Map(),
  internal readonly blocked: Int = 0,
}

internal fn Seats.new() -> Seats<Address> { Seats {} }

internal fn Seats.add(edit self, address: Address) { @put(address, Seat {}) }
internal fn Seats.remove(edit self, address: Address) { @put(address, none) }
internal fn Seats.note(edit self, address: Address, stage: Stage) { @put(address, Seat { stage }) }

fn Seats.put(edit self, address: Address, seat: Seat?) {
  was = if seat is some(now) { @seats.put(address, now) } else { @seats.swap_remove(address) }
  @blocked += Int(seat?.stage == :blocked) - Int(was?.stage == :blocked)
}
