// Keeps the entities that are in memory within the limit, if there is one.
import ./options { LoadedLimit }
import ./queue { Queue }

// An entity holds a place from its load order until its unload order, or until its load fails.
// With no limit, the places are only counted.
internal type Places<Address: Key + Copy + Owned> {
  internal readonly limit: LoadedLimit?,
  internal readonly held: Int = 0,
  waiters: Queue<Address> = Queue.new(),
}

internal fn Places.new(limit: LoadedLimit?) -> Places<Address> { Places { limit } }

// The entity that can be given a place now, if any.
internal fn Places.next(self) -> Address? {
  if @held < try @limit { @waiters.first() } else { none }
}

// The entity has mail and no place.
internal fn Places.wait(edit self, address: Address) {
  if @limit is not none { @waiters.set(address, 0) }
}

internal fn Places.admit(edit self, address: Address) {
  @held += 1
  if @limit is not none { @waiters.set(address, none) }
}

internal fn Places.release(edit self) { @held -= 1 }
