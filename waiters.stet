// The entities that have mail and no place, and which of them gets the next one.
import ./counters { next_number }
import ./options { LoadedLimit }
import ./orders { Chain }
import ./queue { Queue }

internal type Waiters<Address: Key + Copy + Owned> {
  // Each has the rank of its earliest calling chain. Chains are numbered as they begin to run.
  called: Queue<Address> = Queue.new(),
  others: Queue<Address> = Queue.new(),
  // How many places in a row have gone to calls while others waited.
  streak: Int = 0,
  // Those of the others that are pinned, which keep their positions among the others too.
  pinned: Queue<Address> = Queue.new(),
  // Whether the last of the others to get a place went ahead of one that had waited longer.
  has_pin_overtaken: Bool = false,
  // A pinned entity that has let go of a place since one was last given.
  just_left: Address? = none,
}
  claim every address: Address {
    @called.rank(address) is none or @others.rank(address) is none
  }
  claim every address: Address {
    @pinned.rank(address) is none or @others.rank(address) is not none
  }

internal fn Waiters.new() -> Waiters<Address> {
  claim result.size() == 0 and every address: Address { not result.has(address) }

  Waiters {}
}

internal fn Waiters.size(self) -> Int { @called.size() + @others.size() }

// How many of them no call is waiting for.
internal fn Waiters.uncalled(self) -> Size { @others.size() }

internal fn Waiters.is_called(self, address: Address) -> Bool { @called.rank(address) is not none }

// `caller` is a chain whose call is waiting for the entity. One that's here already can only move
// forward.
internal fn Waiters.add(edit self, address: Address, caller: Chain?, is_pinned: Bool) {
  claim every each: Address { @has(each) == (each == address or (old self).has(each)) }
  claim @size() == (old self).size() + Int(not (old self).has(address))

  earlier = @called.rank(address)
  if caller is some(chain) {
    @others.set(address, none)
    @pinned.set(address, none)
    @called.set(address, min(chain, earlier else chain))
  } else if earlier is none {
    @others.set(address, 0)
    if is_pinned { @pinned.set(address, 0) }
  }
}

// It does nothing if the entity isn't waiting.
internal fn Waiters.set_pinned(edit self, address: Address, is_pinned: Bool) {
  claim @has_same_as(old self)

  @pinned.set(address, if is_pinned { @others.rank(address) } else { none })
}

internal fn Waiters.note_pinned_left(edit self, address: Address) {
  claim @has_same_as(old self)

  @just_left = address
}

// Calls go first, since each keeps a place or more from being used. But they can't shut others out.
internal fn Waiters.first(self, limit: LoadedLimit) -> Address? {
  claim if result is some(first) {
    @has(first)
  } else {
    every address: Address { not @has(address) }
  }

  if @streak >= limit {
    @next_other() else @called.first()
  } else {
    @called.first() else @next_other()
  }
}

// A pinned entity goes ahead, but two in a row can't, so the line always moves. If one could take
// back the place that it has just given up, it would have left for nothing.
fn Waiters.next_other(self) -> Address? {
  pinned = @pinned.first() else return @others.first()
  if @has_pin_overtaken or @just_left == pinned { @others.first() } else { pinned }
}

// The entity has been given a place.
internal fn Waiters.remove(edit self, address: Address) {
  claim every each: Address { @has(each) == (each != address and (old self).has(each)) }
  claim @size() == (old self).size() - Int((old self).has(address))

  is_called = @is_called(address)
  @streak = if is_called and @others.size() > 0 { next_number(@streak) } else { 0 }
  if not is_called {
    @has_pin_overtaken = @pinned.size() > 0 and @others.first() != address
  }

  @just_left = none
  @called.set(address, none)
  @others.set(address, none)
  @pinned.set(address, none)
}

internal spec fn Waiters.has(self, address: Address) -> Bool {
  opaque

  claim not result or @size() > 0

  @called.rank(address) is not none or @others.rank(address) is not none
}

internal spec fn Waiters.has_same_as(self, other: Waiters<Address>) -> Bool {
  @size() == other.size() and every address: Address { @has(address) == other.has(address) }
}
