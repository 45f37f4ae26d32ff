// The life of one entity. It knows nothing of the others.
import ./agenda { Due }
import ./options { Options }
import ./orders { Load, Order, Outcome, Save, StaleTicket, Turn }

// A number is that of the ticket whose report the entity is waiting for.
internal type Phase = asleep | loading(Int) | awake | saving(Int)

// How the instance compares with what's in storage. Each time is when the next save is due.
type Changes = saved | unsaved(MonotonicTime) | save_failed(MonotonicTime)

internal type Entity<Address: Owned, Message: Owned> {
  phase: Phase = :asleep,
  mailbox: Deque<Message> = Deque(),
  running: Int? = none,
  changes: Changes = :saved,
  last_turn_ended: MonotonicTime = MonotonicTime.distant_past(),
}

internal fn Entity.new() -> Entity<Address, Message> { Entity {} }

internal fn Entity.post(edit self, take message: Message) { @mailbox.push_back(message) }

internal fn Entity.due(self, options: Options) -> Due {
  if @next_step() is none { return :after_report }
  if not @mailbox.is_empty() { return :now }
  idle_at = @last_turn_ended + options.idle_after
  match @changes {
    :saved => :at(idle_at)
    :unsaved(save_at) => :at(min(save_at, idle_at))
    :save_failed(retry_at) => :at(retry_at)
  }
}

type Step = load | run | save | unload

// What the entity will do when it's due, or none if it's waiting for a report.
fn Entity.next_step(self) -> Step? {
  match @phase {
    :asleep => :load
    :loading(_) | :saving(_) => none
    :awake if @running is not none => none
    :awake if @is_save_next() => :save
    :awake => if @mailbox.is_empty() { :unload } else { :run }
  }
}

// A save that's overdue goes ahead of the mail, or a busy entity would never be saved. It's judged
// by the last turn and not by the clock, so that some mail runs between any two attempts.
fn Entity.is_save_next(self) -> Bool {
  match @changes {
    :saved => false
    :unsaved(save_at) | :save_failed(save_at) => @mailbox.is_empty() or save_at <= @last_turn_ended
  }
}

// Gives the order that's due. Its ticket gets the number, which has to be new.
internal fn Entity.give_order(
  edit self,
  take address: Address,
  number: Int,
) -> Order<Address, Message> {
  step = @next_step() else panic("an entity that's waiting for a report isn't due")
  match step {
    :load => {
      @phase = :loading(number)
      :load(Load.new(address, number))
    }
    :run => {
      message = @mailbox.pop_front() else panic("an entity that's due to run has mail")
      @running = number
      :run(Turn.new(address, number), message)
    }
    :save => {
      @phase = :saving(number)
      :save(Save.new(address, number))
    }
    :unload => {
      @phase = :asleep
      :unload(address)
    }
  }
}

internal fn Entity.loaded(edit self, number: Int) fails StaleTicket {
  if @phase != :loading(number) { fail StaleTicket {} }
  @phase = :awake
}

// Returns the mail that was waiting for the load.
internal fn Entity.load_failed(edit self, number: Int) -> List<Message> fails StaleTicket {
  if @phase != :loading(number) { fail StaleTicket {} }
  @phase = :asleep
  replace(edit @mailbox, Deque()).into_list()
}

internal fn Entity.finish(
  edit self,
  number: Int,
  outcome: Outcome,
  now: MonotonicTime,
  options: Options,
) fails StaleTicket {
  if @running != number { fail StaleTicket {} }
  @running = none
  @last_turn_ended = now
  if outcome is :changed and @changes is :saved { @changes = :unsaved(now + options.save_after) }
}

// No turn runs during a save, so one that succeeds has covered every change.
internal fn Entity.saved(edit self, number: Int) fails StaleTicket {
  if @phase != :saving(number) { fail StaleTicket {} }
  @phase = :awake
  @changes = :saved
}

internal fn Entity.save_failed(edit self, number: Int, retry_at: MonotonicTime) fails StaleTicket {
  if @phase != :saving(number) { fail StaleTicket {} }
  @phase = :awake
  @changes = :save_failed(retry_at)
}
