// Tracks which chains wait for which, so that a call that would close a circle can be refused.
//
// A chain is queued while its latest call sits in a mailbox. It's then in line behind the chain
// that holds that entity, which may be queued too. Only a call can close a circle, since a chain
// that's granted an entity isn't queued anywhere.
//
// blocked_lines.stet follows these lines too, and says why it can't use `head`.
import ./counters { next_number }
import ./orders { Chain }

part proofs/lines

internal type Lines<Address: Key + Owned> {
  calls: Map<Chain, QueuedCall<Address>> = Map(),
  calls_queued: Int = 0,
  holders: ProofOnly<SpecMap<Address, Chain>> = proof_only(SpecMap<Address, Chain>()),
  ahead: ProofOnly<Ahead> = proof_only(Ahead.nobody()),
}
  // Every line has an end, so no chains wait in a circle.
  claim every chain: Chain { @ahead.of(chain) == @line_from(@blocker(chain)) }
  claim every chain: Chain { @has_sound_call(chain) }

// The number tells it from the same chain's other calls.
type QueuedCall<Address: Owned> { to: Address, number: Int, shortcut: Shortcut? = none }

// A call that's further ahead in the same line. While it's still queued its chain can't let go of
// anything, so nothing between it and the shortcut's owner can have moved.
type Shortcut { chain: Chain, number: Int }

internal fn Lines.new() -> Lines<Address> {
  claim every chain: Chain { result.queued_at(chain) is none }
  claim every address: Address { result.holder(address) is none }

  Lines {}
}

internal fn Lines.join(edit self, chain: Chain, take to: Address) {
  proved require @queued_at(chain) is none and @head_of(to) != chain
  claim @queued_at(chain) == to and @keeps_calls_of(old self, chain)
  claim @has_holders_of(old self)

  @ahead = proof_only(@ahead_after_join(chain, to))
  @calls_queued = next_number(@calls_queued)
  @calls[chain] = QueuedCall { to, number: @calls_queued }
  prove every each: Chain { @ahead.of(each) == @line_from(@blocker(each)) }
}

// Does nothing if the chain isn't queued.
internal fn Lines.leave(edit self, chain: Chain) {
  proved require @blocker(chain) is none
  claim @queued_at(chain) is none and @keeps_calls_of(old self, chain)
  claim @has_holders_of(old self)

  @ahead = proof_only(@ahead_after_leave(chain))
  _ = @calls.swap_remove(chain)
}

// Tells the proofs who holds an entity now. A queued chain can't take or let go of one.
internal fn Lines.note_holder(edit self, address: ProofOnly<Address>, holder: ProofOnly<Chain?>) {
  proved require not @is_queued(@holder(address)) and not @is_queued(holder)
  claim @holder(address) == holder
  claim every other: Address {
    other == address or @holder(other) == (old self).holder(other)
  }

  claim @keeps_calls_of(old self, none)

  @holders = proof_only(
    if holder is some(chain) {
      @holders.with_entry(address, chain)
    } else {
      @holders.without(address)
    }
  )
}

// Returns the chain that has to move before the entity can be free: its holder, or the one that the
// holder is queued behind, and so on. None if that line ends at an entity that nobody holds.
//
// It leaves shortcuts that halve the way for the next search, as a union-find does. Without them,
// entities that each call their neighbor would take quadratic time.
internal fn Lines.head(edit self, address: Address, holder_of: fn(Address) -> Chain?) -> Chain? {
  proved require every each: Address { holder_of(each) == @holder(each) }
  claim result == @head_of(address) and result == (old self).head_of(address)
  claim @keeps_calls_of(old self, none) and @has_holders_of(old self)

  var chain = try holder_of(address), one_back: Chain? = none, two_back: Chain? = none
  proof line_fits(self, chain)
  for _steps in 0..=@calls.size {
    invariant @calls.size == old @calls.size and @keeps_calls_of(old self, none)
    invariant @head_from(chain) == (old self).head_of(address)
    invariant _steps + @line_from(chain).size <= @calls.size
    invariant @is_behind(one_back, chain) and @is_behind(two_back, chain)

    number = @calls.get(chain)?.number else return chain
    if two_back is some(behind) { @calls[behind].shortcut = Shortcut { chain, number } }
    two_back = one_back
    one_back = chain

    call = @calls[chain]
    proof line_goes_on(self, chain)
    chain = @shortcut_from(call) else try holder_of(call.to)
  }

  panic("chains never wait in a circle")
}

// The entity that the chain's call is waiting for, if it's queued.
internal fn Lines.callee<Address: Key + Copy + Owned>(self, chain: Chain) -> Address? {
  claim result == @queued_at(chain)

  @calls.get(chain)?.to
}

fn Lines.shortcut_from(self, call: QueuedCall<Address>) -> Chain? {
  shortcut = try call.shortcut
  if @calls.get(shortcut.chain)?.number == shortcut.number { shortcut.chain } else { none }
}

// The claims are written in these terms, which are never compiled.

internal spec fn Lines.holder(self, address: Address) -> Chain? { @holders.get(address) }
internal spec fn Lines.queued_at(self, chain: Chain) -> Address? { @calls.get(chain)?.to }

spec fn Lines.is_queued(self, chain: Chain?) -> Bool {
  chain is some(some_chain) and @calls.has(some_chain)
}

// The chain that this one is queued behind.
internal spec fn Lines.blocker(self, chain: Chain) -> Chain? { @holder(try @queued_at(chain)) }

// Whether the chain can leave its line, if it's in one, and then hold the entity.
internal spec fn Lines.can_grant(self, address: Address, chain: Chain) -> Bool {
  @blocker(chain) is none and (@holder(address) is none or @holder(address) == chain)
}

internal spec fn Lines.is_after_grant(
  self,
  was: Lines<Address>,
  granted: Address,
  chain: Chain,
) -> Bool {
  @queued_at(chain) is none and @keeps_calls_of(was, chain) and every address: Address {
    @holder(address) == if address == granted { some(chain) } else { was.holder(address) }
  }
}

// The chain and all that it waits for, nearest first, as far as they're queued.
spec fn Lines.line_from(self, start: Chain?) -> [Chain] {
  if start is some(chain) and @calls.has(chain) { [chain] + @ahead.of(chain) } else { [] }
}

// How many queued chains there are from this one to the end of its line.
internal spec fn Lines.length_from(self, start: Chain?) -> Int { @line_from(start).size }

spec fn Lines.head_from(self, chain: Chain) -> Chain? {
  if @calls.has(chain) { @blocker(@ahead.front(chain)) } else { chain }
}

// What a search without shortcuts would find.
internal spec fn Lines.head_of(self, address: Address) -> Chain? {
  @head_from(try @holder(address))
}

internal spec fn Lines.keeps_calls_of(self, other: Lines<Address>, except: Chain?) -> Bool {
  every chain: Chain {
    except == chain or @queued_at(chain) == other.queued_at(chain)
  }
}

internal spec fn Lines.has_holders_of(self, other: Lines<Address>) -> Bool {
  identical(@holders, other.holders)
}
