// The entities that have mail and no place, and which of them gets the next one.
import ./counters { next_number }
import ./options { LoadedLimit }
import ./orders { Chain }
import ./queue { Queue }

internal type Waiters<Address: Key + Copy + Owned> {
  // Each has the rank of its earliest calling chain. Chains are numbered as they begin to run.
  called: Queue<Address> = Queue.new(),
  others: Queue<Address> = Queue.new(),
  // How many places in a row have gone to calls while others waited.
  streak: Int = 0,
}
  claim every address: Address {
    @called.rank(address) is none or @others.rank(address) is none
  }

internal fn Waiters.new() -> Waiters<Address> {
  claim result.size() == 0 and every address: Address { not result.has(address) }

  Waiters {}
}

internal fn Waiters.size(self) -> Int { @called.size() + @others.size() }

internal fn Waiters.is_called(self, address: Address) -> Bool { @called.rank(address) is not none }

// `caller` is a chain whose call is waiting for the entity. One that's here already can only move
// forward.
internal fn Waiters.add(edit self, address: Address, caller: Chain?) {
  claim every each: Address { @has(each) == (each == address or (old self).has(each)) }
  claim @size() == (old self).size() + Int(not (old self).has(address))

  earlier = @called.rank(address)
  if caller is some(chain) {
    @others.set(address, none)
    @called.set(address, min(chain, earlier else chain))
  } else if earlier is none {
    @others.set(address, 0)
  }
}

// Calls go first, since each keeps a place or more from being used. But they can't shut others out.
internal fn Waiters.first(self, limit: LoadedLimit) -> Address? {
  claim if result is some(first) {
    @has(first)
  } else {
    every address: Address { not @has(address) }
  }

  if @streak >= limit {
    @others.first() else @called.first()
  } else {
    @called.first() else @others.first()
  }
}

// The entity has been given a place.
internal fn Waiters.remove(edit self, address: Address) {
  claim every each: Address { @has(each) == (each != address and (old self).has(each)) }
  claim @size() == (old self).size() - Int((old self).has(address))

  has_overtaken = @is_called(address) and @others.size() > 0
  @streak = if has_overtaken { next_number(@streak) } else { 0 }
  @called.set(address, none)
  @others.set(address, none)
}

internal spec fn Waiters.has(self, address: Address) -> Bool {
  opaque

  claim not result or @size() > 0

  @called.rank(address) is not none or @others.rank(address) is not none
}
