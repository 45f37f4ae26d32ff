// A slow, plain directory, written from the rules and not from the code. It has no chain numbers,
// agenda or mailboxes, and works out what's owed by searching flat lists.
import sleepers { CallEnd, Options, Outcome, Reason }

// A message is its own id. `caller` is the message whose turn made the call.
pub data Letter { id: Int, to: Int, caller: Int? }

pub type Owed = load | run(Int) | resume(Int, CallEnd) | save | unload

type VisitState = running | waiting | called_back(CallEnd)
type Visit { letter: Letter, state: VisitState }
type Stage = asleep | loading | awake | saving

type Body {
  stage: Stage = :asleep,
  used_at: MonotonicTime = MonotonicTime.distant_past(),
  changed_at: MonotonicTime? = none,
  failed_at: MonotonicTime? = none,
  // The messages that it had when its load was reported, and the calls that it's staying for.
  first_mail: List<Int> = [],
  // Whether it has been chosen to make room.
  is_leaving: Bool = false,
  // Whether it has been unpinned, and places have been short ever since.
  is_too_late_to_pin: Bool = false,
  // Whether it's waiting on a call, and has been without a pin that holds since it last ran.
  has_waited_unpinned: Bool = false,
}

pub type Model {
  options: Options,
  bodies: List<Body>,
  letters: List<Letter> = [],
  visits: List<Visit> = [],
  // The sleeping entities that have mail, in the order that they began to wait.
  waiters: List<Int> = [],
  // For each place that has been given, whether it went to a call while others waited.
  overtakings: List<Bool> = [],
  // Those that are pinned and waiting, in the order that they came to be both.
  pinned_waiters: List<Int> = [],
  // For each place that has gone to one of the others, whether that had waited longest.
  went_in_turn: List<Bool> = [],
  // The last entity to let go of a place while it was pinned, if none has been given since.
  just_left: Int? = none,
  loans: Int = 0,
  // Those that have been loaded since the last load that found no loan.
  borrowers: Set<Int> = Set(),
  // Every message that has begun to run, in that order.
  begun: List<Int> = [],
  // The entity of each turn that has finished, in the order of the reports.
  finishes: List<Int> = [],
  pins: Set<Int> = Set(),
  is_shutting_down: Bool = false,
  pub returns: List<(Letter, Reason)> = [],
}

pub fn Model.new(options: Options, entities: Size) -> Model {
  Model { options, bodies: List.filled(entities, Body {}) }
}

// The entity's next order, and the time from which it's owed.
pub fn Model.owed(self, address: Int) -> (Owed, MonotonicTime)? {
  already = MonotonicTime.distant_past()
  body = @bodies[address]
  letters = @letters.filter(letter => letter.to == address)
  if @waiters.has(address) and @may_load(address) { return (:load, already) }
  if body.stage is not :awake { return none }
  if body.is_leaving {
    return (if body.changed_at is none { :unload } else { :save }, already)
  }

  if @visits_at(address).last() is some(visit) {
    return match visit.state {
      :running => none
      :called_back(end) => (:resume(visit.letter.id, end), already)
      :waiting => (:run(try letters.first_where(letter => @loops_back(letter))?.id), already)
    }
  }

  save_at = body.failed_at.map(time => time + @options.retry_after)
    else body.changed_at.map(time => time + @options.save_after)

  if letters.first() is some(letter) {
    is_overdue = save_at is some(time) and time <= body.used_at
    return (if is_overdue { :save } else { :run(letter.id) }, already)
  }

  idle_at = body.used_at + if @is_shutting_down { 0s } else { @options.idle_after }
  if save_at is none and @is_pinned(address) { return none }
  time = save_at else return (:unload, idle_at)
  (:save, if body.failed_at is none { min(time, idle_at) } else { time })
}

pub fn Model.give(edit self, address: Int, owed: Owed) {
  match owed {
    :load => {
      @overtakings.push(@is_called(address) and not @waiters.all(other => @is_called(other)))
      if not @is_called(address) { @went_in_turn.push(@others()[0] == address) }
      @just_left = none
      if @loans > 0 { @borrowers.add(address) } else { @borrowers.clear() }
      @waiters.retain(other => other != address)
      @bodies[address].stage = :loading
    }
    :save => @bodies[address].stage = :saving
    :unload => {
      @let_go(address)
      @make_room()
      if @has_mail(address) { @waiters.push(address) }
      if @has_mail(address) and not @is_called(address) { @loans += 1 }
      if @is_called(address) { @stay_for_calls() }
    }
    :resume(id, _) => @visit(id).state = :running
    :run(id) => {
      at = @letters.find_where(letter => letter.id == id) else panic("no such letter")
      @begun.push(id)
      @visits.push(Visit { letter: @letters.remove(at), state: :running })
    }
  }

  @make_room()
}

pub fn Model.post(edit self, letter: Letter) {
  if letter.caller is some(caller) { @visit(caller).state = :waiting }
  waiting = @letters.count(other => other.to == letter.to)
  if @loops_back(letter) {
    @letters.push(letter)
  } else if letter.caller is some(caller) and @depends_on(letter.to, caller) {
    @refuse(letter, :deadlock)
  } else if @options.mailbox_limit is some(limit) and waiting >= limit {
    @refuse(letter, :mailbox_full)
  } else if letter.caller is not none and @is_full_of_open_turns() and not @can_any_go_on() {
    @refuse(letter, :no_room)
  } else {
    @letters.push(letter)
    if @bodies[letter.to].stage is :asleep { @waiters.push_unique(letter.to) }
  }

  @make_room()
}

pub fn Model.end_load(edit self, address: Int, is_ok: Bool) {
  @bodies[address].stage = if is_ok { :awake } else { :asleep }
  letters = @letters.filter(letter => letter.to == address)
  if is_ok {
    @bodies[address].first_mail = letters.map(letter => letter.id)
  } else {
    @let_go(address)
    for letter in letters { @refuse(letter, :load_failed) }
    @letters.retain(letter => letter.to != address)
  }

  @make_room()
}

pub fn Model.end_save(edit self, address: Int, is_ok: Bool, now: MonotonicTime) {
  edit body = @bodies[address]
  body.stage = :awake
  body.failed_at = if is_ok { none } else { now }
  if is_ok { body.changed_at = none } else { body.is_leaving = false }
  @make_room()
}

// Returns the message whose turn was waiting for this one.
pub fn Model.finish(edit self, id: Int, outcome: Outcome, now: MonotonicTime) -> Int? {
  letter = copy @visit(id).letter
  @visits.retain(visit => visit.letter.id != id)
  edit body = @bodies[letter.to]
  body.used_at = now
  if outcome is :changed { body.changed_at = body.changed_at else now }
  if letter.caller is some(caller) { @visit(caller).state = :called_back(:answered) }
  @finishes.push(letter.to)
  @make_room()
  letter.caller
}

pub fn Model.pin(edit self, address: Int) {
  pin_held = @pin_holds(address)
  @pins.add(address)
  if @pin_holds(address) and not pin_held { @bodies[address].is_leaving = false }
  @make_room()
}

pub fn Model.unpin(edit self, address: Int) {
  if @pin_holds(address) { @bodies[address].is_leaving = false }
  if @is_pinned(address) and @bodies[address].stage is not :asleep {
    @bodies[address].is_too_late_to_pin = true
  }

  @pins.swap_remove(address)
  @make_room()
}

pub fn Model.shut_down(edit self) {
  @call_off_giving_way()
  @is_shutting_down = true
  @make_room()
}

pub fn Model.is_pinned(self, address: Int) -> Bool { @pins.has(address) and not @is_shutting_down }

// Whether it has a pin that didn't come too late.
pub fn Model.pin_holds(self, address: Int) -> Bool {
  @is_pinned(address) and not @bodies[address].is_too_late_to_pin
}

pub fn Model.size(self) -> Int {
  var size = 0
  for address, body in @bodies {
    if body.stage is not :asleep or @has_mail(address) { size += 1 }
  }

  size
}

pub fn Model.places_held(self) -> Int { @bodies.count(body => body.stage is not :asleep) }

pub fn Model.has_mail(self, address: Int) -> Bool { @letters.any(letter => letter.to == address) }

fn Model.stay_for_calls(edit self) {
  for call in @letters.filter(letter => letter.caller is not none and not @loops_back(letter)) {
    edit body = @bodies[call.to]
    if body.stage is not :asleep and not body.is_leaving { body.first_mail.push(call.id) }
  }
}

fn Model.let_go(edit self, address: Int) {
  @bodies[address] = Body {}
  if @is_pinned(address) { @just_left = address }
}

fn Model.make_room(edit self) {
  pinned = @waiters.filter(waiter => @is_pinned(waiter))
  @pinned_waiters.retain(waiter => pinned.has(waiter))
  for waiter in pinned { @pinned_waiters.push_unique(waiter) }

  free = (@options.loaded_limit else return) - @places_held()
  for address in 0..@bodies.size {
    @bodies[address].has_waited_unpinned =
      @is_blocked(address) and (@bodies[address].has_waited_unpinned or not @pin_holds(address))
  }

  for edit body in @bodies {
    if @waiters.size <= free { body.is_too_late_to_pin = false }
    if @waiters.size <= free and body.stage is not :saving { body.is_leaving = false }
  }

  @loans = min(@loans, min(max(@waiters.size - free, 0), @others().size))
  @borrowers = @borrowers.filter(borrower => @is_new(borrower))
  coming_back = min(@loans, free + @borrowers.size)

  is_last_resort = @would_mail_wait_forever()
  if not is_last_resort { @call_off_giving_way() }
  loop {
    leaving = @bodies.count(body => body.is_leaving)
    if @waiters.size <= free + leaving or (is_last_resort and leaving > 0) { return }
    address = @choose_to_leave(pin_holds: is_last_resort) else return
    if @has_mail(address) and @waiters.size <= free + leaving + coming_back { return }
    @bodies[address].is_leaving = true
  }
}

// Whether it's loading, or has yet to finish the mail that it was loaded for.
fn Model.is_new(self, address: Int) -> Bool {
  body = @bodies[address]
  body.stage is :loading
    or body.first_mail.any(id => not @begun.has(id) or @visits.any(visit => visit.letter.id == id))
}

fn Model.call_off_giving_way(edit self) {
  for address in 0..@bodies.size {
    if @pin_holds(address) { @bodies[address].is_leaving = false }
  }
}

// Whether it would if every pinned entity stayed.
fn Model.would_mail_wait_forever(self) -> Bool {
  loaded = List
    .filled_by(@bodies.size, address => address)
    .filter(address => @bodies[address].stage is not :asleep)
  is_loose = loaded.any(
    address => (not @pin_holds(address) or @bodies[address].has_waited_unpinned)
      and not @needs_place(address)
  )

  if is_loose and not loaded.all(address => @pin_holds(address)) { return false }
  not @waiters.is_empty() and @options.loaded_limit == @places_held()
}

fn Model.is_blocked(self, address: Int) -> Bool {
  @visits_at(address).last()?.state == :waiting
    and not @letters.any(letter => letter.to == address and @loops_back(letter))
}

// Whether the entity can't be free until one that's asleep has run a call.
fn Model.needs_place(self, address: Int) -> Bool {
  @letters.any(
    letter => letter.caller is some(caller)
      and @waiters.has(letter.to)
      and @depends_on(address, caller)
  )
}

// If none is idle, the rules allow any. This takes the same one as the package, to stay in step.
fn Model.choose_to_leave(self, pin_holds: Bool) -> Int? {
  able = List
    .filled_by(@bodies.size, address => address)
    .filter(address => @can_leave(address) and @pin_holds(address) == pin_holds)
  idle = able.filter(address => not @has_mail(address))
  choices = if idle.is_empty() { able } else { idle }
  choices.min_by(address => @finishes.find_last_where(finished => finished == address) else -1)
}

fn Model.can_leave(self, address: Int) -> Bool {
  body = @bodies[address]
  body.stage is :awake | :saving
    and not body.is_leaving
    and body.failed_at is none
    and @visits_at(address).is_empty()
    and body.first_mail.all(id => @begun.has(id))
}

fn Model.may_load(self, address: Int) -> Bool {
  limit = @options.loaded_limit else return true
  if @places_held() >= limit { return false }
  first_other = @next_other()
  if first_other is not none and @overtakings.last_items(limit).count(it_did => it_did) == limit {
    return address == first_other
  }

  calls = @letters.filter(letter => letter.caller is not none and @waiters.has(letter.to))
  address == (calls.min_by(call => @when_chain_began(call))?.to else first_other)
}

// Those that no call is waiting for.
fn Model.others(self) -> List<Int> { @waiters.filter(waiter => not @is_called(waiter)) }

fn Model.next_other(self) -> Int? {
  pinned = @pinned_waiters.filter(waiter => not @is_called(waiter))
  may_go_ahead = not pinned.is_empty() and @went_in_turn.last() != false and @just_left != pinned[0]
  if may_go_ahead { pinned[0] } else if @others().is_empty() { none } else { @others()[0] }
}

fn Model.is_called(self, address: Int) -> Bool {
  @letters.any(letter => letter.to == address and letter.caller is not none)
}

fn Model.when_chain_began(self, letter: Letter) -> Int {
  if letter.caller is some(id) { return @when_chain_began(@visit(id).letter) }
  @begun.find(letter.id) else panic("{letter.id} hasn't run")
}

fn Model.is_full_of_open_turns(self) -> Bool {
  @options.loaded_limit == Set.of(@visits.map(visit => visit.letter.to)).size
}

fn Model.can_any_go_on(self) -> Bool {
  @visits.any(visit => visit.state is not :waiting) or @letters.any(letter => @loops_back(letter))
}

fn Model.refuse(edit self, letter: Letter, reason: Reason) {
  @returns.push((letter, reason))
  if letter.caller is some(caller) { @visit(caller).state = :called_back(:undelivered(reason)) }
}

fn Model.visit(self, id: Int) -> edit Visit {
  @visits.first_where(visit => visit.letter.id == id) else panic("no turn for {id}")
}

fn Model.visits_at(self, address: Int) -> List<Visit> {
  @visits.filter(visit => visit.letter.to == address)
}

// Whether its caller, or its caller's caller and so on, is a turn of the entity that it's for.
fn Model.loops_back(self, letter: Letter) -> Bool {
  id = letter.caller else return false
  before = @visit(id).letter
  before.to == letter.to or @loops_back(Letter { ..letter, caller: before.caller })
}

// Whether the entity can't be free until the given turn has ended.
fn Model.depends_on(self, address: Int, turn: Int) -> Bool {
  @visits_at(address).any(visit => @waits_for(visit.letter.id, turn))
}

fn Model.waits_for(self, waiter: Int, turn: Int) -> Bool {
  waiter == turn
    or @visits.any(visit => visit.letter.caller == waiter and @waits_for(visit.letter.id, turn))
    or @letters.any(
      letter => letter.caller == waiter and not @loops_back(letter) and @depends_on(letter.to, turn)
    )
}
