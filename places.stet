// Keeps the entities that are in memory within the limit, if there is one.
//
// It passes each change on to the modules that decide: waiters.stet who gets a place,
// making_room.stet who leaves to free one, giving_way.stet when a pinned entity has to, and
// pins.stet whose pin holds. They go by what seats.stet knows of each entity that has a place.
import ./giving_way { GivingWay, is_full_of_pinned_or_blocked }
import ./lines { Lines }
import ./loans { Loans }
import ./making_room { MakingRoom }
import ./options { LoadedLimit }
import ./orders { Chain }
import ./pins { Pins }
import ./seat { Activity, Seat, Stage }
import ./seats { Seats }
import ./waiters { Waiters }

// An entity holds a place from its load order until its unload order, or until its load fails.
// With no limit, the places are only counted.
internal type Places<Address: Key + Copy + Owned> {
  internal readonly limit: LoadedLimit?,
  internal readonly held: Int = 0,
  internal readonly pins: Pins<Address> = Pins.new(),
  waiters: Waiters<Address> = Waiters.new(),
  seats: Seats<Address> = Seats.new(),
  loans: Loans<Address> = Loans.new(),
  making_room: MakingRoom<Address> = MakingRoom.new(),
  giving_way: GivingWay<Address> = GivingWay.new(),
}
  claim if @limit is some(limit) { @held == @seats.size() <= limit }
  claim if @limit is some(limit) { @making_room.has_made_room(@seats, @waiters, @loans, limit) }
  claim every address: Address { @seats.stage(address) is none or not @waiters.has(address) }
  claim @pins.agree_with(@seats)
  claim @pins.too_late.is_empty() or (@limit is some(limit) and @waiters.size() > limit - @held)
  claim @making_room.agrees_with(@seats) and @giving_way.agrees_with(@seats)
  claim @limit is not none or @seats.size() == 0
  claim every method { @limit == old @limit }
  claim every method except [set_pinned] { @has_no_more_late_than(old self, none) }

internal fn Places.new(limit: LoadedLimit?) -> Places<Address> {
  claim result.limit == limit and result.held == 0 and not result.is_jammed()
  claim result.waiting() == 0 and result.pins.is_empty()
  claim every address: Address { result.standing(address) is :absent }

  Places { limit }
}

// An entity whose order is due for the sake of a place: it's leaving, or can be given one.
internal fn Places.next(self) -> Address? {
  claim if result is some(address) {
    @limit is some(limit) and match @standing(address) {
      :absent => false
      :waiting => @held < limit and not @is_leaving(address)
      :holding(stage) => stage is :resting and @is_leaving(address)
    }
  } else {
    @limit is none
      or @limit == @held
      or every address: Address { @standing(address) is not :waiting }
  }

  limit = try @limit
  if @giving_way.chosen(@seats, @waiters, limit) is some(pinned)
      and @seats.stage(pinned) == :resting {
    return pinned
  }

  @making_room.next_to_leave(@seats) else if @held < limit { @waiters.first(limit) } else { none }
}

// Whether the entity is being retired early, so that it mustn't start another turn.
internal fn Places.is_leaving(self, address: Address) -> Bool {
  claim if result {
    @limit is some(limit) and @standing(address) is :holding(stage) and match stage {
      :ready | :resting => @waiting() > limit - @held
      else => stage is :saving
    }
  }

  claim if result and @pins.has(address) {
    @is_too_late_to_pin(address) or @is_full_of_pinned_or_blocked()
  }

  limit = @limit else return false
  @making_room.is_leaving(address) or @giving_way.chosen(@seats, @waiters, limit) == address
}

// Whether every place is held by an entity whose turn can't go on, so that none could ever be
// freed.
internal fn Places.is_jammed(self) -> Bool {
  claim result
    == (@limit == @held and every address: Address {
      @standing(address) is :absent | :waiting | :holding(:blocked)
    })

  @limit == @seats.blocked()
}

// The entity has mail and no place. `caller` is a chain whose call is part of that mail.
internal fn Places.wait(
  edit self,
  address: Address,
  caller: Chain?,
  was_just_unloaded: Bool = false,
) {
  proved require @limit is none or @standing(address) is not :holding(_)
  claim @has_standings_of(old self, address, :waiting) and @held == old @held
  claim @is_jammed() == (old self).is_jammed()

  limit = @limit else return

  // An entity that's unloaded with mail mustn't set off one unload after another. If it has a call,
  // it will take the next place, as would any other that left with one.
  if was_just_unloaded and caller is none { @loans.add() }
  if was_just_unloaded and caller is not none {
    stay_for_calls(edit @seats, edit @making_room, edit @giving_way)
  }

  @waiters.add(address, caller, @pins.has(address))
  @making_room.review(@seats, @waiters, edit @loans, limit)
}

internal fn Places.admit(edit self, address: Address) {
  proved require @can_admit(address)
  claim @has_standings_of(old self, address, :holding(:loading)) and @held == old @held + 1
  claim not @is_jammed()

  @held += 1
  limit = @limit else return
  @waiters.remove(address)
  seat = Seat { pin_holds: @pins.has(address) }
  @seats.put(address, seat)
  @giving_way.note(address, seat, holder: none)
  @loans.admit(address)
  @making_room.review(@seats, @waiters, edit @loans, limit)
}

// Has to follow any change to an entity that holds a place.
internal fn Places.note(edit self, address: Address, activity: Activity) {
  spec stage = activity.stage

  proved require @limit is none or @standing(address) is :holding(_)
  proved require stage is not :resting or activity.turns_to_go == 0
  claim @has_standings_of(old self, address, :holding(stage)) and @held == old @held
  claim if stage is :blocked { @is_jammed() == (old self).is_jammed_but_for(address) }
  claim if @is_jammed() {
    stage is :blocked
      and ((old self).is_jammed() or (old self).standing(address) != :holding(:blocked))
  }

  limit = @limit else return
  seat = @seats.note(address, activity)
  @making_room.rank(address, seat)
  @giving_way.note(address, seat, activity.holder)
  if not seat.has_to_stay() { @loans.remove_borrower(address) }
  @making_room.review(@seats, @waiters, edit @loans, limit)
}

internal fn Places.release(edit self, address: Address) {
  proved require @can_release(address)
  claim @has_standings_of(old self, address, :absent) and @held == old @held - 1
  claim not @is_jammed()

  @held -= 1
  limit = @limit else return
  if @pins.has(address) {
    @waiters.note_pinned_left(address)
    @giving_way.rank(address, none)
  }

  @seats.put(address, none)
  @making_room.rank(address, none)
  @loans.remove_borrower(address)
  @pins.end_lateness(address)

  // Nothing else can end a shortage.
  if not @pins.too_late.is_empty() and @waiters.size() <= limit - @held {
    let_late_pins_hold(edit @pins, edit @seats, edit @making_room, edit @giving_way)
  }

  @making_room.review(@seats, @waiters, edit @loans, limit)
}

internal fn Places.set_pinned(edit self, address: Address, is_pinned: Bool) {
  claim @has_same_standings_as(old self)
  claim @has_no_more_late_than(old self, if is_pinned { none } else { address })
  claim every each: Address {
    @pins.has(each) == if each == address { is_pinned } else { (old @pins).has(each) }
  }

  was = @seats.get(address)
  if is_pinned {
    @pins.add(address)
  } else {
    @pins.remove(address, has_place_in_shortage: was is not none and @are_short())
  }

  limit = @limit else return
  if is_pinned { @giving_way.note_pin(@seats) } else { @giving_way.note_unpin(address, was) }
  @waiters.set_pinned(address, is_pinned)
  if was is some(held) {
    seat = Seat { ..held, pin_holds: @pins.holds(address) }
    replace_seat(edit @seats, edit @making_room, edit @giving_way, address, seat)
  }

  @making_room.review(@seats, @waiters, edit @loans, limit)
}

// Room is only made at the end, so that it goes by rank and not by the order of the pins.
internal fn Places.unpin_all(edit self) {
  claim @has_same_standings_as(old self) and @pins.is_empty()

  for address in @pins.addresses {
    invariant @seats.has_same_stages_as(old @seats) and @waiters.has_same_as(old @waiters)
    invariant every each: Address { not @seats.pin_holds(each) or _rest.has(each) }

    @waiters.set_pinned(address, false)
    if @seats.get(address) is some(was) {
      seat = Seat { ..was, pin_holds: false }
      replace_seat(edit @seats, edit @making_room, edit @giving_way, address, seat)
    }
  }

  @pins = Pins.new()
  if @limit is some(limit) { @making_room.review(@seats, @waiters, edit @loans, limit) }
}

internal fn Places.review_giving_way(
  edit self,
  lines: Lines<Address>,
  holder_of: fn(Address) -> Chain?,
) {
  claim @has_same_standings_as(old self) and not @overlooks_pins()

  @giving_way.review(@seats, @waiters, @loans, @limit else return, lines, holder_of)
}

// Whether more entities are waiting than there are free places.
fn Places.are_short(self) -> Bool { @limit is some(limit) and @waiters.size() > limit - @held }

// The rest are parts of a change, so they're given fields. A method would need the claims to hold.

// Changes the seat of an entity whose stage is as it was.
fn replace_seat<Address: Key + Copy + Owned>(
  edit seats: Seats<Address>,
  edit making_room: MakingRoom<Address>,
  edit giving_way: GivingWay<Address>,
  address: Address,
  seat: Seat,
) {
  proved require making_room.agrees_with(seats) and giving_way.agrees_with(seats)
  proved require seats.stage(address) == seat.stage and seat.is_sound()
  claim making_room.agrees_with(seats) and giving_way.agrees_with(seats)
  claim seats.has_same_stages_as(old seats) and seats.keeps_pins_of(old seats, address)
  claim seats.pin_holds(address) == seat.pin_holds

  seats.put(address, seat)
  making_room.rank(address, seat)
  giving_way.rank(address, seat)
}

fn let_late_pins_hold<Address: Key + Copy + Owned>(
  edit pins: Pins<Address>,
  edit seats: Seats<Address>,
  edit making_room: MakingRoom<Address>,
  edit giving_way: GivingWay<Address>,
) {
  proved require making_room.agrees_with(seats) and giving_way.agrees_with(seats)
  proved require pins.agree_with(seats)
  claim making_room.agrees_with(seats) and giving_way.agrees_with(seats) and pins.agree_with(seats)
  claim seats.has_same_stages_as(old seats) and identical(pins.addresses, old pins.addresses)
  claim pins.too_late.is_empty()
  claim terminates

  while not pins.too_late.is_empty() {
    decreases pins.too_late.size
    invariant making_room.agrees_with(seats) and giving_way.agrees_with(seats)
    invariant pins.agree_with(seats) and identical(pins.addresses, old pins.addresses)
    invariant seats.has_same_stages_as(old seats)

    address = copy pins.too_late.key_at(0)
    pins.end_lateness(address)
    seat = Seat { ..seats.at(address), pin_holds: pins.has(address) }
    replace_seat(edit seats, edit making_room, edit giving_way, address, seat)
  }
}

// Each entity now stays until it has run the calls in its mailbox. One that's already making room
// is passed over, and won't stay for those calls later, even if that's called off.
fn stay_for_calls<Address: Key + Copy + Owned>(
  edit seats: Seats<Address>,
  edit making_room: MakingRoom<Address>,
  edit giving_way: GivingWay<Address>,
) {
  proved require making_room.agrees_with(seats) and giving_way.agrees_with(seats)
  claim making_room.agrees_with(seats) and giving_way.agrees_with(seats)
  claim seats.has_same_stages_as(old seats) and seats.keeps_pins_of(old seats, none)

  for address in seats.take_newly_called() {
    invariant making_room.agrees_with(seats) and giving_way.agrees_with(seats)
    invariant seats.has_same_stages_as(old seats) and seats.keeps_pins_of(old seats, none)

    if seats.get(address) is some(was) and not making_room.is_leaving(address) {
      replace_seat(edit seats, edit making_room, edit giving_way, address, was.staying_for_calls())
    }
  }
}

// The claims are written in these terms, which are never compiled.

internal spec type Standing = absent | waiting | holding(Stage)

// This only means something under a limit.
internal spec fn Places.standing(self, address: Address) -> Standing {
  opaque
  if @seats.stage(address) is some(stage) { return :holding(stage) }
  if @waiters.has(address) { :waiting } else { :absent }
}

// With no limit, there are still fewer places held than a Map has room for.
internal spec fn Places.can_admit(self, address: Address) -> Bool {
  limit = @limit else return @held < 1 << 32
  @held < limit and @standing(address) is :waiting
}

internal spec fn Places.can_release(self, address: Address) -> Bool {
  @held > 0 and (@limit is none or @standing(address) is :holding(_))
}

// Whether it would be jammed if this entity were blocked too.
internal spec fn Places.is_jammed_but_for(self, last: Address) -> Bool {
  opaque
  @limit == @held and every address: Address {
    address == last or @standing(address) is :absent | :waiting | :holding(:blocked)
  }
}

// Whether an entity is waiting, and every place is held by one that's pinned or blocked.
internal spec fn Places.is_full_of_pinned_or_blocked(self) -> Bool {
  opaque
  @limit == @held and @waiting() > 0 and every address: Address {
    @standing(address) is :absent | :waiting | :holding(:blocked) or @pins.has(address)
  }
}

// Whether only a pinned entity could free a place for one that's waiting, and none has been chosen.
internal spec fn Places.overlooks_pins(self) -> Bool {
  opaque

  claim if result { @limit is not none and not @pins.is_empty() }

  not @pins.is_empty()
    and @limit is some(limit)
    and is_full_of_pinned_or_blocked(@seats, @waiters, limit)
    and @seats.are_still()
    and @giving_way.overlooks_candidates()
}

// If nothing is at work and no order is due for a place, then pins aren't what's in the way.
internal proof fn pins_never_jam<Address: Key + Copy + Owned>(
  places: Places<Address>,
  waiter: Address,
) {
  require places.limit is not none and places.next() is none and not places.overlooks_pins()
  require every address: Address {
    places.standing(address) is :absent | :waiting | :holding(:blocked)
      or (places.standing(address) is :holding(:resting) and places.pins.has(address))
  }

  claim places.standing(waiter) is not :waiting or places.is_jammed()
}

internal spec fn Places.has_same_standings_as(self, other: Places<Address>) -> Bool {
  @held == other.held
    and @waiting() == other.waiting()
    and @is_jammed() == other.is_jammed()
    and every address: Address { @standing(address) == other.standing(address) }
}

// Whether a pin would come too late for the entity.
internal spec fn Places.is_too_late_to_pin(self, address: Address) -> Bool {
  opaque

  claim if result {
    @limit is some(limit) and @waiting() > limit - @held and @standing(address) is :holding(_)
  }

  @pins.too_late.has(address)
}

internal spec fn Places.has_no_more_late_than(
  self,
  other: Places<Address>,
  except: Address?,
) -> Bool {
  every address: Address {
    except == address or not @is_too_late_to_pin(address) or other.is_too_late_to_pin(address)
  }
}

internal spec fn Places.waiting(self) -> Int { @waiters.size() }

// Whether the two have the same standings, apart from the one that's given.
internal spec fn Places.has_standings_of(
  self,
  other: Places<Address>,
  changed: Address,
  standing: Standing,
) -> Bool {
  @limit is none
    or (@waiting() - Int(standing is :waiting)
        == other.waiting() - Int(other.standing(changed) is :waiting)
      and every address: Address {
        @standing(address) == if address == changed { standing } else { other.standing(address) }
      })
}
