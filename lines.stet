// Tracks which chains wait for which, so that a call that would close a circle can be refused.
//
// A chain is queued while its latest call sits in a mailbox. It's then in line behind the chain
// that holds that entity, which may be queued too. Only a call can close a circle, since a chain
// that's granted an entity isn't queued anywhere.
import ./orders { Chain }

internal type Lines<Address: Owned> {
  calls: Map<Chain, QueuedCall<Address>> = Map(),
  calls_queued: Int = 0,
}

// The number tells it from the same chain's other calls.
type QueuedCall<Address: Owned> { to: Address, number: Int, shortcut: Shortcut? = none }

// A call that's further ahead in the same line. While it's still queued its chain can't let go of
// anything, so nothing between it and the shortcut's owner can have moved.
type Shortcut { chain: Chain, number: Int }

internal fn Lines.new() -> Lines<Address> { Lines {} }

internal fn Lines.join(edit self, chain: Chain, take to: Address) {
  @calls_queued += 1
  @calls[chain] = QueuedCall { to, number: @calls_queued }
}

// Does nothing if the chain isn't queued.
internal fn Lines.leave(edit self, chain: Chain) { _ = @calls.swap_remove(chain) }

// Returns the chain that has to move before the entity can be free: its holder, or the one that the
// holder is queued behind, and so on. None if that line ends at an entity that nobody holds.
//
// It leaves shortcuts that halve the way for the next search, as a union-find does. Without them,
// entities that each call their neighbor would take quadratic time.
internal fn Lines.head(edit self, address: Address, holder_of: fn(Address) -> Chain?) -> Chain? {
  var chain = try holder_of(address), one_back: Chain? = none, two_back: Chain? = none
  for _ in 0..=@calls.size {
    number = @calls.get(chain)?.number else return chain
    if two_back is some(behind) { @calls[behind].shortcut = Shortcut { chain, number } }
    two_back = one_back
    one_back = chain

    call = @calls[chain]
    chain = @shortcut_from(call) else try holder_of(call.to)
  }

  panic("chains never wait in a circle")
}

fn Lines.shortcut_from(self, call: QueuedCall<Address>) -> Chain? {
  shortcut = try call.shortcut
  if @calls.get(shortcut.chain)?.number == shortcut.number { shortcut.chain } else { none }
}
