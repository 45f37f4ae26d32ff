// Chooses the entities that are retired early when places are short. None has a pin that holds.
import ./loans { Loans }
import ./options { LoadedLimit }
import ./queue { Queue }
import ./seat { Seat, Stage }
import ./seats { Seats }
import ./waiters { Waiters }

internal type MakingRoom<Address: Key + Copy + Owned> {
  // Those that could leave, in the order that they'd be chosen.
  candidates: Queue<Address> = Queue.new(),
  // Those that have been chosen, whose places are being freed.
  leaving: Queue<Address> = Queue.new(),
}

internal fn MakingRoom.new() -> MakingRoom<Address> {
  claim every address: Address { result.is_right_about(address, none) }

  MakingRoom {}
}

// Chooses as many entities as have to leave. If places aren't short, everyone stays, though for one
// that's being saved that's decided when the save ends.
internal fn MakingRoom.review(
  edit self,
  seats: Seats<Address>,
  waiters: Waiters<Address>,
  edit loans: Loans<Address>,
  limit: LoadedLimit,
) {
  proved require @agrees_with(seats) and seats.size() <= limit
  claim @agrees_with(seats) and @has_made_room(seats, waiters, loans, limit)
  claim terminates

  free = limit - seats.size()
  shortage = waiters.size() - free

  // A call never waits for a loan to end, since the borrower may be waiting for that call.
  loans.keep_at_most(min(max(shortage, 0), waiters.uncalled()))

  while shortage <= 0
      and @leaving.first() is some(address)
      and seats.at(address).stage is not :saving {
    decreases @leaving.size()
    invariant @agrees_with(seats)

    @leaving.set(address, none)
    @candidates.set(address, seats.at(address).rank())
  }

  while @leaving.size() < shortage and @candidates.first() is some(address) {
    decreases @candidates.size()
    invariant @agrees_with(seats) and (shortage > 0 or @only_saving_leave(seats))

    seat = seats.at(address)
    if loans.spare(seat, needed: shortage - @leaving.size(), free) { break }
    @candidates.set(address, none)
    @leaving.set(address, leaving_rank(seat.stage))
  }
}

// Has to follow any change to a seat, which is none if the entity has let go of its place. One that
// was chosen keeps to it, unless it can no longer leave.
internal fn MakingRoom.rank(edit self, address: Address, seat: Seat?) {
  proved require not @is_leaving(address) or not @is_candidate(address)
  claim @is_right_about(address, seat) and @keeps_ranks_of(old self, address)

  rank = rank_if_unpinned(seat)
  if not @is_leaving(address) {
    @candidates.set(address, rank)
  } else if seat is some(held) and rank is not none {
    @leaving.set(address, leaving_rank(held.stage))
  } else {
    @leaving.set(address, none)
  }
}

internal fn MakingRoom.is_leaving(self, address: Address) -> Bool {
  @leaving.rank(address) is not none
}

// An entity that's leaving, and would otherwise wait for its alarm.
internal fn MakingRoom.next_to_leave(self, seats: Seats<Address>) -> Address? {
  claim if result is some(address) { @is_leaving(address) and seats.stage(address) == :resting }

  address = try @leaving.first()
  if seats.stage(address) == :resting { address } else { none }
}

fn rank_if_unpinned(seat: Seat?) -> Int? {
  claim if result is not none {
    seat is some(ranked) and not ranked.pin_holds and ranked.stage is :saving | :ready | :resting
  }

  if seat is some(held) and not held.pin_holds { held.rank() } else { none }
}

// First come those whose order the agenda won't give, and last those that can't be called off.
table leaving_rank(stage: Stage) -> Int {
  :resting => 0
  :saving  => 2
  else     => 1
}

// The claims are written in these terms, which are never compiled.

internal spec fn MakingRoom.is_candidate(self, address: Address) -> Bool {
  @candidates.rank(address) is not none
}

// An entity that could leave is in one of the two queues, and any other is in neither.
internal spec fn MakingRoom.is_right_about(self, address: Address, seat: Seat?) -> Bool {
  if not @is_leaving(address) { return @candidates.rank(address) == rank_if_unpinned(seat) }
  seat is some(held)
    and rank_if_unpinned(seat) is not none
    and @leaving.rank(address) == leaving_rank(held.stage)
    and not @is_candidate(address)
}

internal spec fn MakingRoom.agrees_with(self, seats: Seats<Address>) -> Bool {
  every address: Address { @is_right_about(address, seats.get(address)) }
}

spec fn MakingRoom.keeps_ranks_of(self, other: MakingRoom<Address>, except: Address) -> Bool {
  every address: Address {
    address == except
      or (@candidates.rank(address) == other.candidates.rank(address)
        and @leaving.rank(address) == other.leaving.rank(address))
  }
}

// Whether enough entities are leaving, or else all that can. Lent places only spare those with
// mail.
internal spec fn MakingRoom.has_made_room(
  self,
  seats: Seats<Address>,
  waiters: Waiters<Address>,
  loans: Loans<Address>,
  limit: LoadedLimit,
) -> Bool {
  free = max(limit - seats.size(), 0)
  shortage = waiters.size() - free
  if shortage <= 0 { return @only_saving_leave(seats) }
  @leaving.size() >= shortage
    or @candidates.size() == 0
    or (@leaving.size() + loans.coming_back(free) >= shortage
      and @candidates.first() is some(next)
      and seats.get(next)?.has_mail() == true)
}

spec fn MakingRoom.only_saving_leave(self, seats: Seats<Address>) -> Bool {
  every address: Address { not @is_leaving(address) or seats.stage(address) == :saving }
}
