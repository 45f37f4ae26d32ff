// The life of one entity. It knows nothing of the others.
import ./agenda { Due }
import ./options { Options }
import ./orders {
  CallEnd, Caller, Chain, Load, Order, Outcome, Reason, Save, StaleTicket, Turn, TurnId,
}
import ./seat { Activity, Stage }

// A number is that of the ticket whose report the entity is waiting for.
internal type Phase = asleep | loading(Int) | awake | saving(Int)

// How the instance compares with what's in storage. Each time is when the next save is due, and
// the save is overdue once a turn has ended at or after that time.
type Changes = saved | unsaved(MonotonicTime) | save_failed(MonotonicTime) | overdue | retry_overdue

// `caller` is the turn that waits for the message to be handled, if it was sent by `call`.
internal data Mail<Address: Owned, Message: Owned> { message: Message, caller: Caller<Address>? }

// The number is that of its latest ticket.
internal data OpenTurn<Address: Owned> { id: TurnId, number: Int, caller: Caller<Address>? }

// A turn that wasn't called begins a chain. This isn't stored, since every resident would grow.
internal fn OpenTurn.chain(self) -> Chain { @caller?.chain else @id.first_ticket }

internal type Entity<Address: Owned, Message: Owned> {
  phase: Phase = :asleep,
  mailbox: Deque<Mail<Address, Message>> = Deque(),
  running: OpenTurn<Address>? = none,
  // The turns that wait on a call, outermost first. Each later one has reentered the one before.
  waiting: List<OpenTurn<Address>> = [],
  // How the innermost of those calls ended, until its turn is resumed.
  call_end: CallEnd? = none,
  changes: Changes = :saved,
  last_turn_ended: MonotonicTime = MonotonicTime.distant_past(),
  // Whether it has been given a message since it was last told to save.
  has_run_since_save: ProofOnly<Bool> = proof_only(false),
}
  claim @phase is :awake or (@running is none and @waiting.is_empty())
  claim @phase is :awake | :saving(_) or @changes is :saved
  claim @phase is not :saving(_) or @changes is not :saved
  claim every turn in @waiting { @holder() == turn.chain() }
  claim @call_end is none or (@running is none and not @waiting.is_empty())
  claim @has_run_since_save or @holder() is none
  claim @has_run_since_save or @changes is :saved | :save_failed(_) or @phase is :saving(_)
  claim every method except [give_order] { @has_run_since_save == old @has_run_since_save }

internal fn Entity.new() -> Entity<Address, Message> { Entity {} }

internal fn Entity.is_asleep(self) -> Bool { @phase is :asleep }
internal fn Entity.mailbox_size(self) -> Size { @mailbox.size }

// Of the chains that have a call in the mailbox, the one that began to run first.
internal fn Entity.earliest_caller(self) -> Chain? {
  @mailbox.filter_map(mail => mail.caller?.chain).min()
}

internal fn Entity.is_full(self, options: Options) -> Bool {
  options.mailbox_limit is some(limit) and @mailbox.size >= limit
}

// The chain that has a turn open here, if any. Until that ends, mail from all others has to wait.
internal fn Entity.holder(self) -> Chain? { @running?.chain() else @waiting.last()?.chain() }

// Whether the mail is a call from the chain that this entity is waiting on.
internal fn Entity.is_reentry(self, mail: Mail<Address, Message>) -> Bool {
  mail.caller is some(caller) and @holder() == caller.chain
}

// A call that loops back goes ahead of the other mail, which can't run until it has.
internal fn Entity.post(edit self, take mail: Mail<Address, Message>) {
  claim @has_one_more_than(old self, mail.message, mail.location())
  claim if (old self).is_reentry(mail) { @stage() == :going }
  claim if @stage() == :blocked { (old self).stage() == :blocked }
  claim every chain: Chain {
    was = (old self).share_of(chain)
    if mail.caller?.chain != chain {
      @share_of(chain) == was
    } else if was.callers.is_empty() {
      @share_of(chain)
        == Share { ..was, callers: [mail.caller], is_reentry_next: @holder() == chain }
    }
  }

  if @is_reentry(mail) { @mailbox.push_front(mail) } else { @mailbox.push_back(mail) }
}

// Under a limit, it's for the places to say when an entity is loaded. One that's pinned is saved
// like any other, even for being idle, and only the unload is left out.
internal fn Entity.due(self, options: Options, is_pinned: Bool) -> Due {
  if @next_step() is none { return :after_report }
  if @is_asleep() and options.loaded_limit is not none { return :after_report }
  if not @mailbox.is_empty() or not @waiting.is_empty() { return :now }
  idle_at = @last_turn_ended + options.idle_after
  match @changes {
    :saved => if is_pinned { :after_report } else { :at(idle_at) }
    :unsaved(save_at) => :at(min(save_at, idle_at))
    :save_failed(retry_at) => :at(retry_at)
    :overdue | :retry_overdue => :now
  }
}

// What it's doing with its place, or none if it has none.
internal fn Entity.activity(self) -> Activity? {
  claim result?.stage == @stage()
  claim if result is some(activity) and activity.stage is :resting { activity.turns_to_go == 0 }

  holder = @holder()
  is_reentry_next = not @waiting.is_empty() and @mailbox.first() is some(mail) and @is_reentry(mail)
  Activity {
    stage: try @stage(),
    holder,
    turns_to_go: @mailbox.size + Int(holder is not none) - Int(is_reentry_next),
    is_last_mail_a_call: @mailbox.last() is some(last) and last.caller is not none,
  }
}

internal fn Entity.stage(self) -> Stage? {
  claim (result is none) == @is_asleep() and (result == :blocked) == @is_blocked()
  claim result != :resting or @mailbox.is_empty()

  match @phase {
    :asleep => none
    :loading(_) => :loading
    :awake if @running is not none => :going
    :awake if not @waiting.is_empty() => if @next_step_in_call() is none {
      :blocked
    } else {
      :going
    }
    _ if @changes is :save_failed(_) | :retry_overdue => :retrying
    :saving(_) => :saving
    :awake => if @mailbox.is_empty() and @changes is not :overdue { :resting } else { :ready }
  }
}

type Step = load | run | resume | save | unload

// What the entity will do when it's due, or none if it's waiting for a report.
fn Entity.next_step(self) -> Step? {
  match @phase {
    :asleep => :load
    :loading(_) | :saving(_) => none
    :awake if @running is not none => none
    :awake if not @waiting.is_empty() => @next_step_in_call()
    :awake if @is_save_next() => :save
    :awake => if @mailbox.is_empty() { :unload } else { :run }
  }
}

fn Entity.next_step_in_call(self) -> Step? {
  if @call_end is not none { return :resume }
  if @mailbox.first() is some(mail) and @is_reentry(mail) { :run } else { none }
}

// A save that's overdue goes ahead of the mail, or a busy entity would never be saved. Only the end
// of a turn makes it so, so that some mail runs between any two attempts.
fn Entity.is_save_next(self) -> Bool {
  match @changes {
    :saved => false
    :unsaved(_) | :save_failed(_) => @mailbox.is_empty()
    :overdue | :retry_overdue => true
  }
}

fn Entity.step_to_leave(self) -> Step {
  if @changes is :saved { :unload } else { :save }
}

// Gives the order that's due. Its ticket gets the number, which has to be new. An entity that's
// leaving to make room is saved and unloaded whatever mail it has.
internal fn Entity.give_order(
  edit self,
  take address: Address,
  number: Int,
  is_leaving: Bool,
) -> Order<Address, Message> {
  proved require @next_step() is not none
  proved require not is_leaving or @stage() is some(:ready | :resting)
  claim (old self).status().allows(result) and @status() == (old self).status().after_order(result)
  claim result.is_for(address) and result is not :hand_back(_)
  claim every chain: Chain {
    was = (old self).share_of(chain)
    now = @share_of(chain)
    match result {
      :run(turn, _) if turn.chain == chain => now.is_after_run(was, turn)
      :resume(turn, _) if turn.chain == chain => now.is_after_resume(was, turn)
      :unload(_) if @mailbox.is_empty() => was == Share {}
      :unload(_) => now == was and was == Share { callers: was.callers }
      else => now == was
    }
  }

  claim if result is :run(turn, _) | :resume(turn, _) {
    turn.address == address and turn.number == number
  }

  claim @holder() == if result is :run(turn, _) { some(turn.chain) } else { (old self).holder() }
  claim if result is :run(_, message) {
    @running is some(turn)
      and (old self).has_one_more_than(self, message, :mailbox(turn.caller?.chain))
  } else {
    identical(@mailbox, old @mailbox)
  }

  claim (result is :load(_)) == (old self).is_asleep() and (result is :unload(_)) == @is_asleep()
  claim @stage() != :blocked and (result is :load(_)) == (@stage() == :loading)
  claim if result is :unload(_) { is_leaving or @mailbox.is_empty() }

  // Saves can't keep mail waiting, whatever times are reported: a message runs between any two.
  claim if result is :save(_) and not @mailbox.is_empty() { old @has_run_since_save }
  claim @has_run_since_save == match result {
    :run(_, _) => true
    :save(_) => false
    else => old @has_run_since_save
  }

  step = @next_step() else panic("an entity that's waiting for a report isn't due")
  match if is_leaving { @step_to_leave() } else { step } {
    :load => {
      @phase = :loading(number)
      :load(Load.new(address, number))
    }
    :run => {
      mail = @mailbox.pop_front() else panic("an entity that's due to run has mail")
      Mail { message, caller } = take mail
      chain = caller?.chain else number
      id = TurnId.new(number)
      @has_run_since_save = proof_only(true)
      @running = OpenTurn { id, number, caller }
      :run(Turn.new(address, id, number, chain), message)
    }
    :resume => {
      turn = @waiting.pop() else panic("an entity that's due to resume has a waiting turn")
      end = @call_end.take() else panic("a turn is resumed when its call has ended")
      chain = turn.chain()
      OpenTurn { id, caller, .. } = take turn
      @running = OpenTurn { id, number, caller }
      :resume(Turn.new(address, id, number, chain), end)
    }
    :save => {
      @phase = :saving(number)
      @has_run_since_save = proof_only(false)
      :save(Save.new(address, number))
    }
    :unload => {
      @phase = :asleep
      :unload(address)
    }
  }
}

internal fn Entity.loaded(edit self, number: Int) fails StaleTicket {
  if @phase != :loading(number) { fail StaleTicket {} }
  @phase = :awake
}

// Takes out the next message that was waiting for a load which has failed.
internal fn Entity.pop_stranded(edit self, number: Int) -> Mail<Address, Message>?
    fails StaleTicket {
  claim if succeeds and result is none { @holds_nothing() }
  claim if succeeds and result is some(mail) {
    (old self).has_one_more_than(self, mail.message, mail.location())
  }

  claim every chain: Chain {
    was = (old self).share_of(chain)
    now = @share_of(chain)
    if succeeds and result?.caller is some(caller) and caller.chain == chain {
      was == Share { callers: [some(caller)] + now.callers }
        and now == Share { callers: now.callers }
    } else {
      now == was
    }
  }

  if @phase != :loading(number) { fail StaleTicket {} }
  @mailbox.pop_front()
}

// Makes the running turn wait on a call.
internal fn Entity.suspend(edit self, ticket: Turn<Address>) fails StaleTicket {
  claim succeeds == (old self).status().is_running(ticket)
  claim @status()
    == if succeeds { (old self).status().after_call(ticket.id) } else { (old self).status() }
  claim if succeeds and not (old self).share_of(ticket.chain).is_reentry_next { @is_blocked() }
  claim every chain: Chain {
    was = (old self).share_of(chain)
    @share_of(chain)
      == if succeeds and chain == ticket.chain and was.running is some(turn) {
        Share { ..was, waiting: was.waiting + [turn], running: none }
      } else {
        was
      }
  }

  @waiting.push(@take_running(ticket))
}

// Lets the innermost waiting turn go on. No other's call can end, since calls are nested.
internal fn Entity.end_call(edit self, turn: TurnId, end: CallEnd) {
  require @waiting.last()?.id == turn and @running is none and @call_end is none

  @call_end = end
}

// Ends the running turn, and returns the turn that called it, if any.
internal fn Entity.finish(
  edit self,
  ticket: Turn<Address>,
  outcome: Outcome,
  now: MonotonicTime,
  options: Options,
) -> Caller<Address>? fails StaleTicket {
  claim succeeds == (old self).status().is_running(ticket)
  claim @status()
    == if succeeds { (old self).status().after_finish(outcome) } else { (old self).status() }
  claim identical(@mailbox, old @mailbox) and (succeeds or identical(self, old self))

  turn = @take_running(ticket)
  @last_turn_ended = now
  if outcome is :changed and @changes is :saved { @changes = :unsaved(now + options.save_after) }
  if @changes is :unsaved(save_at) and save_at <= now { @changes = :overdue }
  if @changes is :save_failed(retry_at) and retry_at <= now { @changes = :retry_overdue }
  turn.caller
}

// It compares the whole ticket, since one from another directory could have the right number, and
// would then put a call in the wrong chain.
fn Entity.take_running(edit self, ticket: Turn<Address>) -> OpenTurn<Address> fails StaleTicket {
  is_current = @running is some(turn)
    and (turn.id, turn.number, turn.chain()) == (ticket.id, ticket.number, ticket.chain)

  if not is_current { fail StaleTicket {} }
  @running.take() else panic("it was just found")
}

// No turn runs during a save, so one that succeeds has covered every change.
internal fn Entity.saved(edit self, number: Int) fails StaleTicket {
  if @phase != :saving(number) { fail StaleTicket {} }
  @phase = :awake
  @changes = :saved
}

internal fn Entity.save_failed(edit self, number: Int, retry_at: MonotonicTime) fails StaleTicket {
  if @phase != :saving(number) { fail StaleTicket {} }
  @phase = :awake
  @changes = :save_failed(retry_at)
}

// The claims are written in these terms, which are never compiled.

// All that the rules about instances and turns depend on.
internal spec data Status {
  phase: Phase = :asleep,
  has_unsaved_changes: Bool = false,
  // The running turn, and the number of its ticket.
  running: (TurnId, Int)? = none,
  waiting: List<TurnId> = [],
  holder: Chain? = none,
}

// Whether it's loading, being saved or in the middle of a turn.
internal spec fn Status.is_busy(self) -> Bool {
  @phase is :loading(_) | :saving(_) or @running is not none or not @waiting.is_empty()
}

// The number of the ticket that the caller has yet to report on, if any.
internal spec fn Status.awaited(self) -> Int? {
  match @phase {
    :loading(number) | :saving(number) => number
    :asleep | :awake => @running?.1
  }
}

internal spec fn Status.is_running<Address>(self, ticket: Turn<Address>) -> Bool {
  @running == (ticket.id, ticket.number) and @holder == ticket.chain
}

// Whether the order is safe to carry out, and isn't a needless save.
internal spec fn Status.allows<Address, Message>(self, order: Order<Address, Message>) -> Bool {
  is_free = @phase is :awake and @running is none
  match order {
    :load(_) => @phase is :asleep
    :run(turn, _) => is_free and (@waiting.is_empty() or @holder == turn.chain)
    :resume(turn, _) => is_free and @waiting.last() == turn.id and @holder == turn.chain
    :save(_) => is_free and @waiting.is_empty() and @has_unsaved_changes
    :unload(_) => is_free and @waiting.is_empty() and not @has_unsaved_changes
    :hand_back(_) => true
  }
}

internal spec fn Status.after_order<Address, Message>(
  self,
  order: Order<Address, Message>,
) -> Status {
  match order {
    :load(load) => Status { ..self, phase: :loading(load.number) }
    :run(turn, _) => Status { ..self, running: (turn.id, turn.number), holder: turn.chain }
    :resume(turn, _) => Status {
      ..self,
      running: (turn.id, turn.number),
      waiting: @waiting[..max(@waiting.size - 1, 0)],
    }
    :save(save) => Status { ..self, phase: :saving(save.number) }
    :unload(_) => Status { ..self, phase: :asleep }
    :hand_back(_) => self
  }
}

internal spec fn Status.after_call(self, turn: TurnId) -> Status {
  Status { ..self, running: none, waiting: @waiting + [turn] }
}

internal spec fn Status.after_finish(self, outcome: Outcome) -> Status {
  Status {
    ..self,
    running: none,
    holder: if @waiting.is_empty() { none } else { @holder },
    has_unsaved_changes: @has_unsaved_changes or outcome is :changed,
  }
}

internal spec fn Entity.status(self) -> Status {
  Status {
    phase: @phase,
    has_unsaved_changes: @changes is not :saved,
    running: @running.map(turn => (turn.id, turn.number)),
    waiting: @waiting.map(turn => turn.id),
    holder: @holder(),
  }
}

// All that an entity holds of one chain.
internal spec data Share<Address: Owned> {
  waiting: List<OpenTurn<Address>> = [],
  running: OpenTurn<Address>? = none,
  // The `caller` of each of the chain's calls in the mailbox.
  callers: List<Caller<Address>?> = [],
  is_reentry_next: Bool = false,
  has_call_end: Bool = false,
}

// A sent message begins a chain that's named after its ticket, and a call goes on with its
// caller's.
internal spec fn Share.is_after_run(self, was: Share<Address>, ticket: Turn<Address>) -> Bool {
  turn = @running else return false
  turn.has_ticket(ticket)
    and was.running is none
    and @waiting == was.waiting
    and not @has_call_end
    and (not @is_reentry_next or not @callers.is_empty())
    and if turn.caller is none {
      ticket.chain == ticket.number and @callers == was.callers
    } else {
      was.callers == [turn.caller] + @callers
    }
}

internal spec fn Share.is_after_resume(self, was: Share<Address>, ticket: Turn<Address>) -> Bool {
  last = was.waiting.last() else return false
  turn = OpenTurn { ..last, number: ticket.number }
  was.has_call_end
    and turn.has_ticket(ticket)
    and self == Share {
      ..was,
      waiting: was.waiting[..was.waiting.size - 1],
      running: turn,
      has_call_end: false,
    }
}

spec fn OpenTurn.has_ticket(self, ticket: Turn<Address>) -> Bool {
  (@id, @number, @chain()) == (ticket.id, ticket.number, ticket.chain)
}

internal spec fn Entity.share_of(self, chain: Chain) -> Share<Address> {
  is_holder = @holder() == chain
  Share {
    waiting: if is_holder { @waiting } else { [] },
    running: if is_holder { @running } else { none },
    callers: @mailbox.items().map(mail => mail.caller).filter(caller => caller?.chain == chain),
    is_reentry_next: is_holder and @mailbox.first()?.caller?.chain == chain,
    has_call_end: is_holder and @call_end is not none,
  }
}

internal spec fn Entity.holds_nothing(self) -> Bool {
  @holder() is none
    and (every chain: Chain { @share_of(chain) == Share {} })
    and every message: Message {
      every location: Location { @copies_of(message, location) == 0 }
    }
}

// Whether the turn is the innermost one, and its call has yet to end.
internal spec fn Entity.is_waiting_in(self, turn: TurnId) -> Bool {
  @waiting.last()?.id == turn and @running is none and @call_end is none
}

// Whether it has an open turn, and nothing here can run until its call gets further.
internal spec fn Entity.is_blocked(self) -> Bool {
  chain = @holder() else return false
  @running is none and @call_end is none and @mailbox.first()?.caller?.chain != chain
}

// Where a message is in the directory. One in a mailbox has its caller's chain, if it's a call.
internal spec type Location = anywhere | mailbox(Chain?) | handed_back(Reason)

internal spec fn Location.covers(self, location: Location) -> Bool {
  self is :anywhere or self == location
}

internal spec fn Mail.location(self) -> Location { :mailbox(@caller?.chain) }

// The chain that called the turn, going by its first ticket, or none if it began a chain.
internal spec fn calling_chain<Address>(ticket: Turn<Address>) -> Chain? {
  if ticket.chain == ticket.number { none } else { ticket.chain }
}

internal spec fn Entity.copies_of(self, message: Message, location: Location) -> Int {
  @mailbox.items()
    .count(mail => identical(mail.message, message) and location.covers(mail.location()))
}

internal spec fn Entity.has_one_more_than(
  self,
  other: Entity<Address, Message>,
  added: Message,
  at: Location,
) -> Bool {
  every message: Message {
    every location: Location {
      @copies_of(message, location)
        == other.copies_of(message, location)
          + Int(identical(added, message) and location.covers(at))
    }
  }
}
