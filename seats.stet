// What each entity that holds a place is doing.
import ./seat { Activity, Seat, Stage, TurnNumber }

internal type Seats<Address: Key + Copy + Owned> {
  seats: Map<Address, Seat> = Map(),
  turns_ended: TurnNumber = 0,
  // These two only save searches of all the seats.
  tally: Tally = Tally {},
  newly_called: Set<Address> = Set(),
}
  claim every _, seat in @seats { seat.is_sound() }
  claim @tally.blocked == @seats.entry_list().count(entry => entry.value.stage is :blocked)
  claim @tally.pinned == @seats.entry_list().count(entry => entry.value.pin_holds)
  claim @tally.pinned_unblocked == @seats.entry_list()
    .count(entry => entry.value.pin_holds and entry.value.stage is not :blocked)
  claim @tally.pinned_resting
    == @seats.entry_list().count(entry => entry.value.pin_holds and entry.value.stage is :resting)

// An entity is only counted as pinned if its pin holds.
type Tally { blocked: Int = 0, pinned: Int = 0, pinned_unblocked: Int = 0, pinned_resting: Int = 0 }

inline fn Tally.add(edit self, seat: Seat, count: Int) {
  if seat.stage is :blocked { @blocked += count }
  if not seat.pin_holds { return }
  @pinned += count
  if seat.stage is not :blocked { @pinned_unblocked += count }
  if seat.stage is :resting { @pinned_resting += count }
}

internal fn Seats.new() -> Seats<Address> {
  claim result.size() == 0 and result.blocked() == 0
  claim every address: Address { result.get(address) is none }

  Seats {}
}

internal fn Seats.size(self) -> Size { @seats.size }
internal fn Seats.has(self, address: Address) -> Bool { @seats.has(address) }
internal fn Seats.get(self, address: Address) -> Seat? { @seats.get(address) }
internal fn Seats.stage(self, address: Address) -> Stage? { @seats.get(address)?.stage }

internal fn Seats.at(self, address: Address) -> Seat {
  proved require @has(address)

  @seats[address]
}

// A seat of none takes the entity out.
internal fn Seats.put(edit self, address: Address, seat: Seat?) {
  proved require if seat is some(now) { now.is_sound() }
  claim @has_seats_of(old self, address, seat)

  was = if seat is some(now) { @seats.put(address, now) } else { @seats.swap_remove(address) }
  if was is some(before) { @tally.add(before, -1) }
  if seat is some(now) { @tally.add(now, 1) } else { @newly_called.swap_remove(address) }
}

// Returns the seat as it is now.
internal fn Seats.note(edit self, address: Address, activity: Activity) -> Seat {
  proved require @has(address) and (activity.stage is not :resting or activity.turns_to_go == 0)
  claim @has_seats_of(old self, address, result)
  claim result.stage == activity.stage and result.pin_holds == (old self).pin_holds(address)

  edit seat = @seats[address]
  had_call = seat.turns_to_last_call > 0
  @tally.add(seat, -1)
  is_newly_called = seat.note(activity, edit @turns_ended)
  @tally.add(seat, 1)
  if is_newly_called { @newly_called.add(address) }
  if had_call and seat.turns_to_last_call == 0 { @newly_called.swap_remove(address) }
  seat
}

// Returns those that have yet to run a call that came after this was last asked.
internal fn Seats.take_newly_called(edit self) -> Set<Address> {
  claim identical(self, Seats { ..old self, newly_called: @newly_called })

  replace(edit @newly_called, Set())
}

internal fn Seats.blocked(self) -> Int { @tally.blocked }

internal fn Seats.all_blocked(self) -> List<Address> {
  @seats.filter_map((address, seat) => if seat.stage is :blocked { address } else { none })
}

internal fn Seats.are_all_pinned(self) -> Bool { @tally.pinned == @seats.size }

internal fn Seats.are_pinned_or_blocked(self) -> Bool {
  claim result == every address: Address {
    @stage(address) is none | some(:blocked) or @pin_holds(address)
  }

  @tally.blocked + @tally.pinned_unblocked == @seats.size
}

// Whether every entity is blocked, or is pinned and has nothing to do.
internal fn Seats.are_still(self) -> Bool {
  claim result == every address: Address {
    @stage(address) is none | some(:blocked)
      or (@stage(address) == :resting and @pin_holds(address))
  }

  @tally.blocked + @tally.pinned_resting == @seats.size
}

// The claims are written in these terms, which are never compiled.

internal spec fn Seats.pin_holds(self, address: Address) -> Bool {
  @seats.get(address) is some(seat) and seat.pin_holds
}

// Whether the two have the same seats, apart from the one that's given.
internal spec fn Seats.has_seats_of(
  self,
  other: Seats<Address>,
  changed: Address,
  seat: Seat?,
) -> Bool {
  was = other.stage(changed)
  @size() - Int(seat is not none) == other.size() - Int(was is not none)
    and @blocked() - Int(seat?.stage == :blocked) == other.blocked() - Int(was == :blocked)
    and every address: Address {
      @get(address) == if address == changed { seat } else { other.get(address) }
    }
}

internal spec fn Seats.has_same_stages_as(self, other: Seats<Address>) -> Bool {
  @size() == other.size()
    and @blocked() == other.blocked()
    and every address: Address { @stage(address) == other.stage(address) }
}

internal spec fn Seats.keeps_pins_of(self, other: Seats<Address>, except: Address?) -> Bool {
  every address: Address {
    except == address or @pin_holds(address) == other.pin_holds(address)
  }
}
