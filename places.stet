// Keeps the entities that are in memory within the limit, if there is one.
import ./options { LoadedLimit }
import ./orders { Chain }
import ./seats { Seats, Stage }
import ./waiters { Waiters }

// An entity holds a place from its load order until its unload order, or until its load fails.
// With no limit, the places are only counted.
internal type Places<Address: Key + Copy + Owned> {
  internal readonly limit: LoadedLimit?,
  internal readonly held: Int = 0,
  waiters: Waiters<Address> = Waiters.new(),
  seats: Seats<Address> = Seats.new(),
}

internal fn Places.new(limit: LoadedLimit?) -> Places<Address> { Places { limit } }

// The entity that can be given a place now, if any.
internal fn Places.next(self) -> Address? {
  limit = try @limit
  if @held < limit { @waiters.first(limit) } else { none }
}

// Whether every place is held by an entity whose turn can't go on, so that none could ever be
// freed.
internal fn Places.is_jammed(self) -> Bool { @limit == @seats.blocked }

// The entity has mail and no place. `caller` is a chain whose call is part of that mail.
internal fn Places.wait(edit self, address: Address, caller: Chain?) {
  if @limit is not none { @waiters.add(address, caller) }
}

internal fn Places.admit(edit self, address: Address) {
  @held += 1
  if @limit is none { return }
  @waiters.remove(address)
  @seats.add(address)
}

// Has to follow any change to an entity that holds a place.
internal fn Places.note(edit self, address: Address, stage: Stage) {
  if @limit is not none { @seats.note(address, stage) }
}

internal fn Places.release(edit self, address: Address) {
  @held -= 1
  if @limit is not none { @seats.remove(address) }
}
