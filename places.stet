// Keeps the entities that are in memory within the limit, if there is one.
import ./options { LoadedLimit }
import ./orders { Chain }
import ./seats { Seats, Stage }
import ./waiters { Waiters }

// An entity holds a place from its load order until its unload order, or until its load fails.
// With no limit, the places are only counted.
internal type Places<Address: Key + Copy + Owned> {
  internal readonly limit: LoadedLimit?,
  internal readonly held: Int = 0,
  // A pin belongs to the address, whether or not its entity has a place.
  internal readonly pins: Set<Address> = Set(),
  waiters: Waiters<Address> = Waiters.new(),
  seats: Seats<Address> = Seats.new(),
}
  claim if @limit is some(limit) { @held == @seats.size() <= limit }
  claim if @limit is some(limit) { @seats.has_made_room(shortage(@waiters, @seats, limit)) }
  claim every address: Address { @seats.stage(address) is none or not @waiters.has(address) }
  claim every method { @limit == old @limit }

internal fn Places.new(limit: LoadedLimit?) -> Places<Address> {
  claim result.limit == limit and result.held == 0 and not result.is_jammed()
  claim result.waiting() == 0
  claim every address: Address { result.standing(address) is :absent }

  Places { limit }
}

// An entity whose order is due for the sake of a place: it's leaving, or can be given one.
internal fn Places.next(self) -> Address? {
  claim if result is some(address) {
    @limit is some(limit) and match @standing(address) {
      :absent => false
      :waiting => @held < limit and not @is_leaving(address)
      :holding(stage) => stage is :resting and @is_leaving(address)
    }
  } else {
    @limit is none
      or @limit == @held
      or every address: Address { @standing(address) is not :waiting }
  }

  limit = try @limit
  if @giving_way() is some(pinned) and @seats.is_resting(pinned) { return pinned }
  @seats.next_to_leave() else if @held < limit { @waiters.first(limit) } else { none }
}

// It's inline, so that a directory with no pins doesn't hash the address.
internal inline fn Places.is_pinned(self, address: Address) -> Bool {
  not @pins.is_empty() and @pins.has(address)
}

// Whether the entity is being retired early, so that it mustn't start another turn.
internal fn Places.is_leaving(self, address: Address) -> Bool {
  claim if result {
    @limit is some(limit) and @standing(address) is :holding(stage) and match stage {
      :ready | :resting => @waiting() > limit - @held
      else => stage is :saving
    }
  }

  @limit is not none and (@seats.is_leaving(address) or @giving_way() == address)
}

// Whether every place is held by an entity whose turn can't go on, so that none could ever be
// freed.
internal fn Places.is_jammed(self) -> Bool {
  claim result
    == (@limit == @held and every address: Address {
      @standing(address) is :absent | :waiting | :holding(:blocked)
    })

  @limit == @seats.blocked
}

// The entity has mail and no place. `caller` is a chain whose call is part of that mail.
internal fn Places.wait(edit self, address: Address, caller: Chain?) {
  proved require @limit is none or @standing(address) is not :holding(_)
  claim @has_standings_of(old self, address, :waiting) and @held == old @held
  claim @is_jammed() == (old self).is_jammed()

  limit = @limit else return
  @waiters.add(address, caller)
  @seats.make_room(shortage(@waiters, @seats, limit))
}

internal fn Places.admit(edit self, address: Address) {
  proved require @can_admit(address)
  claim @has_standings_of(old self, address, :holding(:loading)) and @held == old @held + 1
  claim not @is_jammed()

  @held += 1
  if @limit is none { return }
  @waiters.remove(address)
  @seats.add(address, @is_pinned(address))
}

// Has to follow any change to an entity that holds a place.
internal fn Places.note(edit self, address: Address, stage: Stage, mail: Size) {
  proved require @limit is none or @standing(address) is :holding(_)
  claim @has_standings_of(old self, address, :holding(stage)) and @held == old @held
  claim if stage is :blocked { @is_jammed() == (old self).is_jammed_but_for(address) }
  claim if @is_jammed() {
    stage is :blocked
      and ((old self).is_jammed() or (old self).standing(address) != :holding(:blocked))
  }

  limit = @limit else return
  @seats.note(address, stage, mail)
  @seats.make_room(shortage(@waiters, @seats, limit))
}

internal fn Places.release(edit self, address: Address) {
  proved require @can_release(address)
  claim @has_standings_of(old self, address, :absent) and @held == old @held - 1
  claim not @is_jammed()

  @held -= 1
  limit = @limit else return
  @seats.remove(address)
  @seats.make_room(shortage(@waiters, @seats, limit))
}

internal fn Places.set_pinned(edit self, address: Address, is_pinned: Bool) {
  if is_pinned { @pins.add(address) } else { @pins.swap_remove(address) }
  limit = @limit else return
  @seats.set_pinned(address, is_pinned)
  @seats.make_room(shortage(@waiters, @seats, limit))
}

// Room is only made at the end, so that it goes by rank and not by the order of the pins.
internal fn Places.unpin_all(edit self) {
  for address in @pins { @seats.set_pinned(address, false) }
  @pins.clear()
  if @limit is some(limit) { @seats.make_room(shortage(@waiters, @seats, limit)) }
}

// No mail may wait for a place forever, so a pinned entity gives way if no other ever could.
// `end_of_line` returns the entity that a blocked one is waiting for in the end, if nobody holds
// it.
internal fn Places.review_pins(edit self, end_of_line: fn(Address) -> Address?) {
  is_needed = @may_need_pinned_place()
    and @seats.are_pinned_or_stuck(
      address => end_of_line(address) is some(end) and @waiters.is_called(end)
    )

  @seats.choose_reserve(is_needed)
}

// Whether an entity is waiting, and every place is held by one that's pinned or blocked.
fn Places.may_need_pinned_place(self) -> Bool {
  @seats.are_pinned_or_blocked() and @limit == @held and @waiters.size() > 0
}

fn Places.giving_way(self) -> Address? {
  if @may_need_pinned_place() { @seats.giving_way() } else { none }
}

// How many more entities are waiting than there are free places.
fn shortage<Address: Key + Copy + Owned>(
  waiters: Waiters<Address>,
  seats: Seats<Address>,
  limit: LoadedLimit,
) -> Int {
  waiters.size() + seats.size() - limit
}

// The claims are written in these terms, which are never compiled.

internal spec type Standing = absent | waiting | holding(Stage)

// This only means something under a limit.
internal spec fn Places.standing(self, address: Address) -> Standing {
  opaque
  if @seats.stage(address) is some(stage) { return :holding(stage) }
  if @waiters.has(address) { :waiting } else { :absent }
}

// With no limit, there are still fewer places held than a Map has room for.
internal spec fn Places.can_admit(self, address: Address) -> Bool {
  limit = @limit else return @held < 1 << 32
  @held < limit and @standing(address) is :waiting
}

internal spec fn Places.can_release(self, address: Address) -> Bool {
  @held > 0 and (@limit is none or @standing(address) is :holding(_))
}

// Whether it would be jammed if this entity were blocked too.
internal spec fn Places.is_jammed_but_for(self, last: Address) -> Bool {
  opaque
  @limit == @held and every address: Address {
    address == last or @standing(address) is :absent | :waiting | :holding(:blocked)
  }
}

internal spec fn Places.waiting(self) -> Int { @waiters.size() }

// Whether the two have the same standings, apart from the one that's given.
internal spec fn Places.has_standings_of(
  self,
  other: Places<Address>,
  changed: Address,
  standing: Standing,
) -> Bool {
  @limit is none
    or (@waiting() - Int(standing is :waiting)
        == other.waiting() - Int(other.standing(changed) is :waiting)
      and every address: Address {
        @standing(address) == if address == changed { standing } else { other.standing(address) }
      })
}
