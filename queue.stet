// Entities in order of a rank, any of which can be moved or taken out without a search.
import sorted { SortedMap }
import ./counters { next_number, out_of_numbers }

// A rank, and a number that puts those of the same rank in the order that they were given it.
type Position = (Int, Int)

internal type Queue<Address: Key + Copy + Owned> {
  positions: Map<Address, Position> = Map(),
  in_order: SortedMap<Position, Address> = SortedMap.new(),
  ranks_given: Int = 0,
}
  claim @in_order.is_valid() and @in_order.size == @positions.size
  claim every address, position in @positions { @in_order.get(position) == address }
  claim every entry in @in_order.entries() {
    @positions.get(entry.value) == entry.key and entry.key.1 <= @ranks_given
  }

internal fn Queue.new() -> Queue<Address> {
  claim result.size() == 0 and every address: Address { result.rank(address) is none }

  Queue {}
}

internal fn Queue.size(self) -> Size { @positions.size }
internal fn Queue.rank(self, address: Address) -> Int? { @positions.get(address)?.0 }

// The entity with the lowest rank.
internal fn Queue.first(self) -> Address? {
  claim (result is none) == (@size() == 0)
  claim if result is some(first) { @rank(first) is not none }
  claim every address: Address {
    if @rank(address) is some(rank) {
      result is some(first) and @rank(first) is some(lowest) and lowest <= rank
    }
  }

  @in_order.first()?.value
}

// A rank of none takes the entity out. One whose rank doesn't change keeps its position.
internal fn Queue.set(edit self, address: Address, rank: Int?) {
  require @in_order.size < 1 << 32  // It's the size of a Map.
  claim never panics except [out_of_numbers]
  claim every each: Address {
    @rank(each) == if each == address { rank } else { (old self).rank(each) }
  }

  claim @size() - Int(rank is not none)
    == (old self).size() - Int((old self).rank(address) is not none)

  if @rank(address) == rank { return }
  if @positions.swap_remove(address) is some(position) { _ = @in_order.remove(position) }
  if rank is some(new_rank) {
    @ranks_given = next_number(@ranks_given)
    @positions[address] = (new_rank, @ranks_given)
    _ = @in_order.put((new_rank, @ranks_given), address)
  }
}
