import random

// Follows the line a chain at a time.
fn plain_head(holders: Map<Int, Chain>, queued: Map<Chain, Int>, address: Int) -> Chain? {
  holder = try holders.get(address)
  next = queued.get(holder) else return holder
  plain_head(holders, queued, next)
}

// A chain that isn't queued calls an entity or lets one go, and a queued one gets its entity when
// that's free. So lines grow, break up and form again, and leave old shortcuts behind.
test "shortcuts never change who is at the head of a line" (seed: u64) {
  var rng = random.new(seed), lines = Lines<Int>.new()
  var holders = Map<Int, Chain>(), queued = Map<Chain, Int>()
  for _ in 0..3000 {
    chain = rng.below(12)
    address = rng.below(16)
    head = lines.head(address, held => holders.get(held))
    expect head == plain_head(holders, queued, address)

    if queued.get(chain) is some(wanted) {
      if holders.has(wanted) { continue }
      holders[wanted] = chain
      queued.swap_remove(chain)
      lines.leave(chain)
    } else if holders.get(address) == chain {
      holders.swap_remove(address)
    } else if head != chain and rng.below(4) == 0 {
      queued[chain] = address
      lines.join(chain, address)
    }
  }
}
