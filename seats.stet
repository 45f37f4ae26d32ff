// What each entity that holds a place is doing, and which of them have to leave to make room.
import ./queue { Queue }
import ./seat { Activity, Seat, Stage, TurnNumber }

internal type Seats<Address: Key + Copy + Owned> {
  seats: Map<Address, Seat> = Map(),
  // Those that could be retired early, in the order that they'd be chosen.
  candidates: Queue<Address> = Queue.new(),
  // Those that have been chosen, whose places are being freed.
  leaving: Queue<Address> = Queue.new(),
  // It saves a search of all the seats for those that have calls to stay for.
  newly_called: Set<Address> = Set(),
  internal readonly blocked: Int = 0,
  pinned: Int = 0,
  pinned_unblocked: Int = 0,
  pinned_resting: Int = 0,
  turns_ended: TurnNumber = 0,
}
  claim every address: Address {
    @candidates.rank(address) == @seats.get(address)?.candidate_rank()
  }
  claim every address: Address {
    @leaving.rank(address) == @seats.get(address)?.leaving_rank()
  }
  claim every _, seat in @seats { seat.is_sound() }
  claim @blocked == @seats.entry_list().count(entry => entry.value.stage is :blocked)
  claim @pinned == @seats.entry_list().count(entry => entry.value.pin_holds)
  claim @pinned_unblocked == @seats.entry_list()
    .count(entry => entry.value.pin_holds and entry.value.stage is not :blocked)
  claim @pinned_resting
    == @seats.entry_list().count(entry => entry.value.pin_holds and entry.value.stage is :resting)
  claim every method except [remove, put] { @keeps_pins_of(old self, none) }

internal fn Seats.new() -> Seats<Address> {
  claim result.size() == 0 and result.blocked == 0
  claim every address: Address { result.stage(address) is none }
  claim every shortage: Int { result.has_made_room(shortage, lent: 0) }

  Seats {}
}

internal fn Seats.size(self) -> Size { @seats.size }
internal fn Seats.has(self, address: Address) -> Bool { @seats.has(address) }
internal fn Seats.get(self, address: Address) -> Seat? { @seats.get(address) }

internal fn Seats.at(self, address: Address) -> Seat {
  proved require @has(address)

  @seats[address]
}

internal fn Seats.is_leaving(self, address: Address) -> Bool {
  claim if result {
    @stage(address) is some(:saving | :ready | :resting) and not @pin_holds(address)
  }

  @leaving.rank(address) is not none
}

// An entity that's leaving, and would otherwise wait for its alarm.
internal fn Seats.next_to_leave(self) -> Address? {
  claim if result is some(address) { @is_leaving(address) and @stage(address) == :resting }

  address = try @leaving.first()
  if @is_resting(address) { address } else { none }
}

// Whether it has a pin that holds.
internal fn Seats.pin_holds(self, address: Address) -> Bool {
  @seats.get(address) is some(seat) and seat.pin_holds
}

internal fn Seats.all_blocked(self) -> List<Address> {
  @seats.filter_map((address, seat) => if seat.stage is :blocked { address } else { none })
}

internal fn Seats.is_resting(self, address: Address) -> Bool {
  @seats.get(address)?.stage == :resting
}

internal fn Seats.remove(edit self, address: Address) {
  claim @has_stages_of(old self, address, none) and @keeps_pins_of(old self, address)

  @newly_called.swap_remove(address)
  @put(address, none)
}

// Returns those that have yet to run a call that came after this was last asked.
internal fn Seats.take_newly_called(edit self) -> Set<Address> {
  claim identical(self, Seats { ..old self, newly_called: @newly_called })

  replace(edit @newly_called, Set())
}

internal fn Seats.note(edit self, address: Address, activity: Activity) -> Seat {
  proved require @has(address) and (activity.stage is not :resting or activity.turns_to_go == 0)
  claim @has_stages_of(old self, address, activity.stage)

  var seat = @at(address)
  had_call = seat.turns_to_last_call > 0
  if seat.note(activity, edit @turns_ended) { @newly_called.add(address) }
  if had_call and seat.turns_to_last_call == 0 { @newly_called.swap_remove(address) }
  seat.is_leaving = seat.is_leaving and seat.can_leave()
  @put(address, seat)
  seat
}

internal fn Seats.are_all_pinned(self) -> Bool { @pinned == @seats.size }

internal fn Seats.are_pinned_or_blocked(self) -> Bool {
  claim result == every address: Address {
    @stage(address) is none | some(:blocked) or @pin_holds(address)
  }

  @blocked + @pinned_unblocked == @seats.size
}

// Whether every entity is blocked, or is pinned and has nothing to do.
internal fn Seats.are_still(self) -> Bool {
  claim result == every address: Address {
    @stage(address) is none | some(:blocked)
      or (@stage(address) == :resting and @pin_holds(address))
  }

  @blocked + @pinned_resting == @seats.size
}

// `shortage` is how many more entities are waiting than there are free places. If there's none,
// everyone stays, though for one that's being saved that's decided when
// the save ends. For each of the `lent` places, one fewer entity with mail is chosen.
internal fn Seats.make_room(edit self, shortage: Int, lent: Int) {
  proved require lent >= 0
  claim @has_made_room(shortage, lent) and @has_same_stages_as(old self)
  claim terminates

  while shortage <= 0 and @leaving.first() is some(address) and @at(address).stage is not :saving {
    decreases @leaving.size()
    invariant @has_same_stages_as(old self) and @keeps_pins_of(old self, none)

    @put(address, Seat { ..@at(address), is_leaving: false })
  }

  while @leaving.size() < shortage
      and @candidates.first() is some(address)
      and (not @at(address).has_mail() or @leaving.size() < shortage - lent) {
    decreases @candidates.size()
    invariant @has_same_stages_as(old self) and @only_leave_for(shortage)
    invariant @keeps_pins_of(old self, none)

    @put(address, Seat { ..@at(address), is_leaving: true })
  }
}

internal fn Seats.put(edit self, address: Address, seat: Seat?) {
  proved require if seat is some(now) { now.is_sound() }

  was = if seat is some(now) { @seats.put(address, now) } else { @seats.swap_remove(address) }
  @blocked += Int(seat?.stage == :blocked) - Int(was?.stage == :blocked)
  @candidates.set(address, seat?.candidate_rank())
  @leaving.set(address, seat?.leaving_rank())

  if was is some(before) and before.pin_holds {
    @pinned -= 1
    @pinned_unblocked -= Int(before.stage is not :blocked)
    @pinned_resting -= Int(before.stage is :resting)
  }

  if seat is some(now) and now.pin_holds {
    @pinned += 1
    @pinned_unblocked += Int(now.stage is not :blocked)
    @pinned_resting += Int(now.stage is :resting)
  }
}

// The claims are written in these terms, which are never compiled.

internal spec fn Seats.stage(self, address: Address) -> Stage? { @seats.get(address)?.stage }

internal spec fn Seats.keeps_pins_of(self, other: Seats<Address>, except: Address?) -> Bool {
  every address: Address {
    except == address or @pin_holds(address) == other.pin_holds(address)
  }
}

// Whether the two have the same stages, apart from the one that's given.
internal spec fn Seats.has_stages_of(
  self,
  other: Seats<Address>,
  changed: Address,
  stage: Stage?,
) -> Bool {
  was = other.stage(changed)
  @size() - Int(stage is not none) == other.size() - Int(was is not none)
    and @blocked - Int(stage == :blocked) == other.blocked - Int(was == :blocked)
    and every address: Address {
      @stage(address) == if address == changed { stage } else { other.stage(address) }
    }
}

internal spec fn Seats.has_same_stages_as(self, other: Seats<Address>) -> Bool {
  @size() == other.size()
    and @blocked == other.blocked
    and every address: Address { @stage(address) == other.stage(address) }
}

// Whether enough entities are leaving, or else all that can. Lent places only spare those with
// mail.
internal spec fn Seats.has_made_room(self, shortage: Int, lent: Int) -> Bool {
  @only_leave_for(shortage)
    and (@leaving.size() >= shortage
      or @candidates.size() == 0
      or (@leaving.size() + lent >= shortage
        and @candidates.first() is some(next)
        and @seats.get(next)?.has_mail() == true))
}

spec fn Seats.only_leave_for(self, shortage: Int) -> Bool {
  shortage > 0 or every address: Address { not @is_leaving(address) or @stage(address) == :saving }
}
