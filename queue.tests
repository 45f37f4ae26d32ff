type Small = Int where 0 <= it < 5

test "a queue agrees with a list that's searched from the start" (changes: List<(Small, Small?)>) {
  var queue = Queue<Int>.new(), plain = List<(Int, Int)>()
  for (address, rank) in changes {
    queue.set(address, rank.map(small => Int(small)))
    plain.retain(entry => entry.0 != address or entry.1 == rank)
    if rank is some(new_rank) { plain.push_unique((address, new_rank)) }

    expect queue.size() == plain.size
    expect queue.first() == plain.min_by(entry => entry.1)?.0
  }
}
