// When a pinned entity gives way, and which. No mail may wait for a place forever, so one has to if
// no other entity could ever free a place. Here an entity is only called pinned if its pin holds.
import ./blocked_lines { BlockedLines }
import ./lines { Lines }
import ./loans { Loans }
import ./options { LoadedLimit }
import ./orders { Chain }
import ./queue { Queue }
import ./seat { Seat }
import ./seats { Seats }
import ./waiters { Waiters }

internal type GivingWay<Address: Key + Copy + Owned> {
  // The pinned entities that could leave, in the order that they'd be chosen.
  candidates: Queue<Address> = Queue.new(),
  last_chosen: Address? = none,
  // It starts from each blocked entity that has been unpinned at any time since it was blocked. If
  // a pin took one out, a long line might have to be followed again for every pin and unpin.
  blocked_lines: BlockedLines<Address> = BlockedLines.new(),
  // Until then, calls don't pay for the blocked lines.
  has_had_pins: Bool = false,
}
  claim every method except [note, rank] { identical(@candidates, old @candidates) }

internal fn GivingWay.new() -> GivingWay<Address> {
  claim every address: Address { result.rank_of(address) is none }

  GivingWay {}
}

// Decides whether an entity has to give way now, and if so which.
internal fn GivingWay.review(
  edit self,
  seats: Seats<Address>,
  waiters: Waiters<Address>,
  loans: Loans<Address>,
  limit: LoadedLimit,
  lines: Lines<Address>,
  holder_of: fn(Address) -> Chain?,
) {
  proved require @agrees_with(seats)

  // If nothing else could free a place, one is chosen, unless none can leave or a loan spares it.
  claim if is_full_of_pinned_or_blocked(seats, waiters, limit)
      and (seats.are_still()
        or (waiters.size() > loans.coming_back(free: 0)
          and (seats.are_all_pinned() or @blocked_lines.all_end_at_a_place()))) {
    not @overlooks_candidates()
  }

  // Pins hold while an unpinned entity's call can end with no sleeping entity getting a place.
  // There's no need to follow the calls if all are pinned, or if none is at work that could answer.
  is_needed = is_full_of_pinned_or_blocked(seats, waiters, limit)
    and (seats.are_all_pinned()
      or seats.are_still()
      or @blocked_lines.all_need_a_place(node => match node {
        :entity(address) if not waiters.is_called(address) => :chain(try holder_of(address))
        :chain(chain) => :entity(try lines.callee(chain))
        else => :place
      }))

  // The entity that was chosen keeps to it, unless it can no longer leave.
  @last_chosen = if is_needed { @still_chosen() else @choose(seats, waiters, loans) } else { none }
}

// The entity that's giving way. The last review has found the need, but it's tested again so that
// the proof that pinned entities stay doesn't depend on when that was.
internal fn GivingWay.chosen(
  self,
  seats: Seats<Address>,
  waiters: Waiters<Address>,
  limit: LoadedLimit,
) -> Address? {
  claim if result is some(chosen) { @rank_of(chosen) is not none }

  address = try @still_chosen()
  if is_full_of_pinned_or_blocked(seats, waiters, limit) { address } else { none }
}

// Whether an entity is waiting, and every place is held by one that's pinned or blocked.
internal fn is_full_of_pinned_or_blocked<Address: Key + Copy + Owned>(
  seats: Seats<Address>,
  waiters: Waiters<Address>,
  limit: LoadedLimit,
) -> Bool {
  seats.are_pinned_or_blocked() and seats.size() == limit and waiters.size() > 0
}

fn GivingWay.still_chosen(self) -> Address? {
  address = try @last_chosen
  if @candidates.rank(address) is none { none } else { address }
}

fn GivingWay.choose(
  self,
  seats: Seats<Address>,
  waiters: Waiters<Address>,
  loans: Loans<Address>,
) -> Address? {
  proved require @agrees_with(seats)

  address = try @candidates.first()
  if loans.spare(seats.at(address), needed: waiters.size(), free: 0) { none } else { address }
}

// Has to follow any change to what an entity is doing. `holder` has a turn open there.
internal fn GivingWay.note(edit self, address: Address, seat: Seat, holder: Chain?) {
  proved require seat.pin_holds or @rank_of(address) is none
  claim @has_ranked(old self, address, seat)

  if seat.pin_holds { @rank(address, seat) }
  if seat.stage is not :blocked {
    @blocked_lines.go_on(address, holder)
  } else if @has_had_pins and not seat.pin_holds {
    @blocked_lines.add(address)
  }
}

// Has to follow any other change to a seat, which is none if the entity has let go of its place.
internal fn GivingWay.rank(edit self, address: Address, seat: Seat?) {
  claim @has_ranked(old self, address, seat)

  @candidates.set(address, rank_if_pinned(seat))
}

// Has to follow each pin, though only the first has anything to do.
internal fn GivingWay.note_pin(edit self, seats: Seats<Address>) {
  if replace(edit @has_had_pins, true) { return }
  for blocked in seats.all_blocked() { @blocked_lines.add(blocked) }
}

internal fn GivingWay.note_unpin(edit self, address: Address, seat: Seat?) {
  if seat?.stage == :blocked { @blocked_lines.add(address) }
}

fn rank_if_pinned(seat: Seat?) -> Int? {
  claim if result is not none {
    seat is some(ranked) and ranked.pin_holds and ranked.stage is :saving | :ready | :resting
  }

  if seat is some(held) and held.pin_holds { held.rank() } else { none }
}

// The claims are written in these terms, which are never compiled.

internal spec fn GivingWay.rank_of(self, address: Address) -> Int? { @candidates.rank(address) }

internal spec fn GivingWay.agrees_with(self, seats: Seats<Address>) -> Bool {
  every address: Address { @rank_of(address) == rank_if_pinned(seats.get(address)) }
}

// Whether the two have the same ranks, apart from the one for the seat that's given.
spec fn GivingWay.has_ranked(
  self,
  other: GivingWay<Address>,
  changed: Address,
  seat: Seat?,
) -> Bool {
  every address: Address {
    @rank_of(address)
      == if address == changed { rank_if_pinned(seat) } else { other.rank_of(address) }
  }
}

// Whether a pinned entity could give way, and none is doing so.
internal spec fn GivingWay.overlooks_candidates(self) -> Bool {
  claim result
    or @still_chosen() is not none
    or every address: Address { @rank_of(address) is none }

  @still_chosen() is none and @candidates.size() > 0
}
