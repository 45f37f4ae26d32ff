// What the proofs know of each call chain. None of this is compiled.
//
// The directory keeps no list of chains: each is spread over the entities that it has passed
// through. The directory's claims say that those shares always add up to a Stack.
import ./entity { OpenTurn, Share }
import ./orders { Caller, Chain, Turn }

// A chain is a stack of turns that each wait for the next, with one thing going on at the top.
internal spec data Stack<Address: Key + Copy + Owned> {
  waiting: List<Frame<Address>> = [],
  top: Top<Address> = :nothing,
}

internal spec data Frame<Address: Key + Copy + Owned> {
  ticket: Turn<Address>,
  caller: Caller<Address>?,
}

internal spec type Top<Address: Key + Copy + Owned> =
  // The chain hasn't begun, or it's over.
  | nothing
  | running(Frame<Address>)
  // The last turn's call is being dealt with. No `pub` method leaves a chain like this.
  | in_hand
  // That call is in this entity's mailbox.
  | posted(Address)
  // That call is over, and the turn has yet to be resumed.
  | call_ended

// Each turn was called by the one below it.
internal spec fn Stack.is_linked(self, chain: Chain) -> Bool {
  (every at, frame in @waiting { frame.is_above(@waiting[..at], chain) }) and match @top {
    :nothing => @waiting.is_empty()
    :running(frame) => frame.is_above(@waiting, chain)
    :in_hand | :posted(_) | :call_ended => not @waiting.is_empty()
  }
}

spec fn Frame.is_above(self, below: [Frame<Address>], chain: Chain) -> Bool {
  @ticket.chain == chain
    and @turn().chain() == chain
    and @caller == below.last()?.ticket.as_caller()
}

spec fn Frame.turn(self) -> OpenTurn<Address> {
  OpenTurn { id: @ticket.id, number: @ticket.number, caller: @caller }
}

// The turn that made the chain's latest open call.
internal spec fn Stack.last_caller(self) -> Caller<Address>? { @waiting.last()?.ticket.as_caller() }

internal spec fn Stack.waiting_at(self, address: Address) -> [OpenTurn<Address>] {
  @waiting.filter(frame => frame.ticket.address == address).map(frame => frame.turn())
}

// Where the chain is in line, if it is. A call that loops back doesn't have to queue.
internal spec fn Stack.queued_at(self) -> Address? {
  if @top is :posted(to) and @waiting_at(to).is_empty() { to } else { none }
}

// What the entity has to hold of this chain.
internal spec fn Stack.share_at(self, address: Address) -> Share<Address> {
  is_posted = @top is :posted(to) and to == address
  Share {
    waiting: @waiting_at(address),
    running: if @top is :running(frame) and frame.ticket.address == address {
      frame.turn()
    } else {
      none
    },
    callers: if is_posted { [@last_caller()] } else { [] },
    is_reentry_next: is_posted and not @waiting_at(address).is_empty(),
    has_call_end: @top is :call_ended and @last_caller()?.address == address,
  }
}

internal spec type Chains<Address: Key + Copy + Owned> {
  stacks: SpecMap<Chain, ProofOnly<Stack<Address>>>,
}

internal spec fn Chains.new() -> Chains<Address> {
  claim every chain: Chain { result.stack(chain) == Stack {} }

  Chains { stacks: SpecMap<Chain, ProofOnly<Stack<Address>>>() }
}

internal spec fn Chains.stack(self, chain: Chain) -> Stack<Address> {
  opaque
  if @stacks.get(chain) is some(stack) { stack } else { Stack {} }
}

spec fn Chains.with_stack(self, chain: Chain, stack: Stack<Address>) -> Chains<Address> {
  opaque

  claim result.stack(chain) == stack
  claim every other: Chain { other == chain or result.stack(other) == @stack(other) }

  Chains { stacks: @stacks.with_entry(chain, stack) }
}

// Whether the caller's call, if there is one, is neither in a mailbox, nor running, nor over.
internal spec fn Chains.has_in_hand(self, caller: Caller<Address>?) -> Bool {
  chain = caller?.chain else return true
  stack = @stack(chain)
  stack.top is :in_hand and stack.last_caller() == caller
}

internal spec fn Chains.has_no_more_in_hand_than(self, other: Chains<Address>) -> Bool {
  every chain: Chain {
    @stack(chain).top is not :in_hand or other.stack(chain).top is :in_hand
  }
}

// The caller's call has moved on. Mail that has no caller belongs to no chain.
internal spec fn Chains.with_call(
  self,
  caller: Caller<Address>?,
  top: Top<Address>,
) -> Chains<Address> {
  chain = caller?.chain else return self
  @with_stack(chain, Stack { ..@stack(chain), top })
}

// The chain's running turn has made a call.
internal spec fn Chains.after_call(self, chain: Chain) -> Chains<Address> {
  @with_stack(chain, @stack(chain).after_call())
}

spec fn Stack.after_call(self) -> Stack<Address> {
  :running(frame) = @top else return self
  Stack { waiting: @waiting + [frame], top: :in_hand }
}

// The chain's running turn has ended.
internal spec fn Chains.after_finish(self, chain: Chain) -> Chains<Address> {
  waiting = @stack(chain).waiting
  @with_stack(chain, Stack { waiting, top: if waiting.is_empty() { :nothing } else { :in_hand } })
}

// A turn has begun, or the chain's last one has been resumed.
internal spec fn Chains.after_grant(self, ticket: Turn<Address>) -> Chains<Address> {
  @with_stack(ticket.chain, @stack(ticket.chain).after_grant(ticket))
}

spec fn Stack.after_grant(self, ticket: Turn<Address>) -> Stack<Address> {
  Stack { waiting, top } = self
  below = if top is :call_ended { waiting[..max(waiting.size - 1, 0)] } else { waiting }
  frame = Frame { ticket, caller: below.last()?.ticket.as_caller() }
  Stack { waiting: below, top: :running(frame) }
}

// Whether the turn can be the chain's next, and leave its entity with this share.
internal spec fn Stack.can_grant(self, ticket: Turn<Address>, now: Share<Address>) -> Bool {
  was = @share_at(ticket.address)
  @is_linked(ticket.chain)
    and (ticket.chain != ticket.number or @top is :nothing)
    and (now.is_after_run(was, ticket) or now.is_after_resume(was, ticket))
}

// Whether the entity that's granted the turn ends up with this share, and no other's share changes.
internal spec fn Stack.keeps_shares_in_grant(
  self,
  ticket: Turn<Address>,
  now: Share<Address>,
) -> Bool {
  after = @after_grant(ticket)
  after.is_linked(ticket.chain) and after.share_at(ticket.address) == now and every other: Address {
    other == ticket.address or after.share_at(other) == @share_at(other)
  }
}

internal proof fn grant_keeps_shares<Address: Key + Copy + Owned>(
  stack: Stack<Address>,
  ticket: Turn<Address>,
  now: Share<Address>,
) {
  require stack.can_grant(ticket, now)
  claim stack.keeps_shares_in_grant(ticket, now)
}

// A call only changes the share of the entity that makes it.
internal proof fn call_keeps_shares<Address: Key + Copy + Owned>(
  stack: Stack<Address>,
  caller: Address,
) {
  claim if stack.share_at(caller).running is some(turn) {
    every address: Address {
      stack.after_call().share_at(address)
        == if address == caller {
          Share { waiting: stack.waiting_at(caller) + [turn] }
        } else {
          stack.share_at(address)
        }
    }
  }
}
