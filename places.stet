// Keeps the entities that are in memory within the limit, if there is one.
import ./options { LoadedLimit }
import ./orders { Chain }
import ./seats { Seats, Stage }
import ./waiters { Waiters }

// An entity holds a place from its load order until its unload order, or until its load fails.
// With no limit, the places are only counted.
internal type Places<Address: Key + Copy + Owned> {
  internal readonly limit: LoadedLimit?,
  internal readonly held: Int = 0,
  waiters: Waiters<Address> = Waiters.new(),
  seats: Seats<Address> = Seats.new(),
}

internal fn Places.new(limit: LoadedLimit?) -> Places<Address> { Places { limit } }

// An entity whose order is due for the sake of a place: it's leaving, or can be given one.
internal fn Places.next(self) -> Address? {
  limit = try @limit
  @seats.next_to_leave() else if @held < limit { @waiters.first(limit) } else { none }
}

// Whether the entity is being retired early, so that it mustn't start another turn.
internal fn Places.is_leaving(self, address: Address) -> Bool {
  @limit is not none and @seats.is_leaving(address)
}

// Whether every place is held by an entity whose turn can't go on, so that none could ever be
// freed.
internal fn Places.is_jammed(self) -> Bool { @limit == @seats.blocked }

// The entity has mail and no place. `caller` is a chain whose call is part of that mail.
internal fn Places.wait(edit self, address: Address, caller: Chain?) {
  limit = @limit else return
  @waiters.add(address, caller)
  @seats.make_room(shortage(@waiters, @seats, limit))
}

internal fn Places.admit(edit self, address: Address) {
  @held += 1
  if @limit is none { return }
  @waiters.remove(address)
  @seats.add(address)
}

// Has to follow any change to an entity that holds a place.
internal fn Places.note(edit self, address: Address, stage: Stage, mail: Size) {
  limit = @limit else return
  @seats.note(address, stage, mail)
  @seats.make_room(shortage(@waiters, @seats, limit))
}

internal fn Places.release(edit self, address: Address) {
  @held -= 1
  limit = @limit else return
  @seats.remove(address)
  @seats.make_room(shortage(@waiters, @seats, limit))
}

// How many more entities are waiting than there are free places.
fn shortage<Address: Key + Copy + Owned>(
  waiters: Waiters<Address>,
  seats: Seats<Address>,
  limit: LoadedLimit,
) -> Int {
  waiters.size() + seats.size() - limit
}
