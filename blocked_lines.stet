// Finds out whether the calls that unpinned entities are waiting on all need a place.
//
// Each line is followed a link at a time, and lines that meet are followed as one. A link stays
// true until the line moves up to it, so it's only followed once, however many wait behind it.
//
// Lines follows the same chains, but for another question: where one line ends, when a call joins
// it. That takes a search each time. This question is about all the lines at once, and may be asked
// after every step, so a search of each would take quadratic time. The answer is kept up instead,
// which costs more for each call, so only a directory that has a limit and has had a pin does it.
import ./counters { next_number }
import ./orders { Chain }

// An entity waits for the chain that holds it, or for a place. A chain waits for the entity where
// its call is queued.
internal type Node<Address> = entity(Address) | chain(Chain) | place

internal type BlockedLines<Address: Key + Copy + Owned> {
  // The entities whose lines matter.
  starts: Set<Address> = Set(),
  // Each entity and chain in those lines is linked to what it waits for, or is a loose end.
  links: Map<Node<Address>, Node<Address>> = Map(),
  loose_ends: Set<Node<Address>> = Set(),
  // How many links lead to each node that has any.
  links_to: Map<Node<Address>, Int> = Map(),
}
  claim every node: Node<Address> { not @links.has(node) or not @loose_ends.has(node) }

internal fn BlockedLines.new() -> BlockedLines<Address> { BlockedLines {} }

// The entity is waiting on a call. Its line matters from now until `go_on`.
internal fn BlockedLines.add(edit self, address: Address) {
  @starts.add(address)
  @reach(:entity(address))
}

// The entity isn't waiting for anything now, and nor is any chain that holds it.
internal fn BlockedLines.go_on(edit self, address: Address, holder: Chain?) {
  if @starts.is_empty() { return }
  if holder is some(chain) { @unlink(:chain(chain)) }
  @unlink(:entity(address))
  if @starts.swap_remove(address) { @forget_if_unused(:entity(address)) }
}

// `waits_for` returns none for a node that can go on.
internal fn BlockedLines.all_need_a_place(
  edit self,
  waits_for: fn(Node<Address>) -> Node<Address>?,
) -> Bool {
  claim result == @all_end_at_a_place()
  claim terminates

  while not @loose_ends.is_empty() {
    decreases (1 << 32) - @links.size  // A Map holds fewer than this.

    node = copy @loose_ends.key_at(@loose_ends.size - 1)
    next = waits_for(node) else return false
    @loose_ends.swap_remove(node)
    @links[node] = next
    @links_to[next] = next_number(@links_to.get(next) else 0)
    @reach(next)
  }

  true
}

fn BlockedLines.reach(edit self, node: Node<Address>) {
  if node is not :place and not @links.has(node) { @loose_ends.add(node) }
}

fn BlockedLines.unlink(edit self, node: Node<Address>) {
  next = @links.swap_remove(node) else return
  @loose_ends.add(node)
  if @links_to.get(next) is some(count) and count > 1 {
    @links_to[next] = count - 1
  } else {
    @links_to.swap_remove(next)
    @forget_if_unused(next)
  }
}

// Lines only move at their heads, so the node has no link of its own to remove.
fn BlockedLines.forget_if_unused(edit self, node: Node<Address>) {
  is_start = node is :entity(address) and @starts.has(address)
  if not is_start and not @links_to.has(node) { @loose_ends.swap_remove(node) }
}

// This is only for claims.
internal spec fn BlockedLines.all_end_at_a_place(self) -> Bool { @loose_ends.is_empty() }
