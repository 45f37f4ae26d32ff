// Keeps only the busy ones of many addressable entities in memory, such as carts, rooms or devices.
//
// A Directory does no I/O and holds no instances. Its caller reports what has happened, and then
// carries out what `next_order` returns until that's none.

pub module

import ./agenda { Agenda, Booking, Entry, booked_for }
import ./chains { Chains, call_keeps_shares, grant_keeps_shares }
import ./counters { next_number }
import ./entity { Entity, Mail, Location, Share, Status, calling_chain }
import ./lines { Lines }
import ./options as settings
import ./orders { Chain }
import ./places { Places, Standing, pins_never_jam }

part proofs/sleepers

pub type Options = settings.Options
pub type Delay = settings.Delay
pub type RetryDelay = settings.RetryDelay
pub type MailboxLimit = settings.MailboxLimit
pub type LoadedLimit = settings.LoadedLimit
pub type Order<Address, Message> = orders.Order<Address, Message>
pub type Load<Address> = orders.Load<Address>
pub type Save<Address> = orders.Save<Address>
pub type Turn<Address> = orders.Turn<Address>
pub type TurnId = orders.TurnId
pub type Caller<Address> = orders.Caller<Address>
pub type Outcome = orders.Outcome
pub type CallEnd = orders.CallEnd
pub type Undelivered<Address, Message> = orders.Undelivered<Address, Message>
pub type Reason = orders.Reason
pub type StaleTicket = orders.StaleTicket

pub type Directory<Address: Key + Copy + Owned, Message: Owned> {
  internal readonly options: Options,
  // An entity that's asleep and has no mail isn't here, so it costs nothing but any pin.
  residents: Map<Address, Resident<Address, Message>> = Map(),
  agenda: Agenda<Address> = Agenda.new(),
  undelivered: Deque<Undelivered<Address, Message>> = Deque(),
  lines: Lines<Address> = Lines.new(),
  places: Places<Address>,
  internal readonly is_shutting_down: Bool = false,
  internal readonly tickets_given: Int = 0,
  chains: ProofOnly<Chains<Address>> = proof_only(Chains.new()),
}
  // What the entities hold of each chain adds up to one stack of calls.
  claim every chain: Chain { @chains.stack(chain).is_linked(chain) }
  claim every chain: Chain {
    chain <= @tickets_given or @chains.stack(chain).top is :nothing
  }
  claim every address: Address {
    every chain: Chain {
      share_of(@residents, address, chain) == @chains.stack(chain).share_at(address)
    }
  }
  // The lines show who really holds each entity, and whose calls are really queued.
  claim every address: Address { @lines.holder(address) == holder_of(@residents, address) }
  claim every chain: Chain {
    @chains.stack(chain).top is :in_hand
      or @lines.queued_at(chain) == @chains.stack(chain).queued_at()
  }
  // Each entity is in the agenda for just when it will have an order to give.
  claim every address: Address {
    @agenda.has_booking(address, @residents.get(address)?.booking else :unbooked)
  }
  claim every address: Address {
    is_booked_on_time(@residents, address, @options, @places.pins.addresses)
  }
  // So is each message that has to be handed back.
  claim @agenda.hand_back_count() == @undelivered.size
  // A sleeping entity is only here for its mail.
  claim every address: Address {
    not @residents.has(address)
      or @status(address).phase is not :asleep
      or @mailbox_size(address) > 0
  }
  // So the alarms fit in their SortedMap, which would panic at 2^48.
  claim @agenda.alarm_count() == alarms_booked(@residents)
  // The places show what each entity is really doing.
  claim @places.limit == @options.loaded_limit and @places.held == places_taken(@residents)
  claim @places.limit is none or @places.waiting() == @residents.size - @places.held
  claim every address: Address {
    @places.limit is none or @places.standing(address) == standing_of(@residents, address)
  }
  claim not @is_shutting_down or @places.pins.is_empty()
  claim every pub method except [pin, unpin, shut_down] {
    identical(@places.pins.addresses, old @places.pins.addresses)
  }
  claim every method except [pin, unpin, set_pinned, shut_down] {
    @places.has_no_more_late_than(old @places, none)
  }
  claim every pub method except [shut_down] { @is_shutting_down == old @is_shutting_down }
  claim every pub method { not @overlooks_pins() or (old self).overlooks_pins() }
  claim every pub method { @options.mailbox_limit == old @options.mailbox_limit }
  claim every pub method { @options.loaded_limit == old @options.loaded_limit }
  claim every method except [next_order, load_failed] { @places_held() == (old self).places_held() }
  claim every method except [suspend] { not @is_jammed() or (old self).is_jammed() }
  claim every pub method { @tickets_given >= old @tickets_given }
  claim every method except [next_order] { @agenda.keeps_line_of(old @agenda) }
  claim every pub method { @chains.has_no_more_in_hand_than(old @chains) }

type Resident<Address: Owned, Message: Owned> {
  entity: Entity<Address, Message> = Entity.new(),
  booking: Booking = :unbooked,
}

pub fn Directory.new(options: Options = Options {}) -> Directory<Address, Message> {
  Directory { options, places: Places.new(options.loaded_limit) }
}

// Accepts a message, which a later order either delivers or hands back. It starts a new call chain,
// even if a turn sends it, so it never reenters an entity.
pub fn Directory.send(edit self, to: Address, take message: Message) {
  claim every address: Address { @status(address) == (old self).status(address) }
  claim @has_one_more_than(old self, to, message, (old self).location_for(to, none))

  mail = Mail<Address, Message> { message, caller: none }
  if @is_full(to) { @hand_back(to, mail, :mailbox_full) } else { @post(to, mail) }
  @review_giving_way()
}

// Accepts a message from a running turn, which then waits until an order resumes it with a new
// ticket. Meanwhile its entity runs only calls that this one leads to. If it fails, the message
// hasn't been accepted.
pub fn Directory.call(edit self, turn: Turn<Address>, to: Address, take message: Message)
    fails StaleTicket {
  spec was = (old self).status(turn.address)

  claim succeeds == was.is_running(turn)
  claim @has_statuses_of(
    old self,
    turn.address,
    if succeeds { was.after_call(turn.id) } else { was },
  )
  claim if succeeds {
    @has_one_more_than(old self, to, message, (old self).location_for(to, turn.as_caller()))
  } else {
    @has_same_mail_as(old self)
  }

  @suspend(turn)
  mail = Mail { message, caller: turn.as_caller() }
  if holder_of(@residents, to) == turn.chain {
    @post(to, mail)
  } else if @lines.head(to, address => holder_of(@residents, address)) == turn.chain {
    @hand_back(to, mail, :deadlock)
  } else if @is_full(to) {
    @hand_back(to, mail, :mailbox_full)
  } else if @places.is_jammed() {
    @hand_back(to, mail, :no_room)
  } else {
    @lines.join(turn.chain, to)
    @post(to, mail)
  }

  @review_giving_way()
}

// Returns the next thing to do, or none if there's nothing for now.
pub fn Directory.next_order(edit self, now: MonotonicTime) -> Order<Address, Message>? {
  claim (result is not none) == ((old self).wait_time(now) == 0s)
  claim every address: Address {
    was = (old self).status(address)
    if result is some(order) and order.is_for(address) {
      was.allows(order) and @status(address) == was.after_order(order)
    } else {
      @status(address) == was
    }
  }

  claim match result {
    some(:run(turn, message)) =>
      (old self).has_one_more_than(self, turn.address, message, :mailbox(calling_chain(turn)))
    some(:hand_back(mail)) =>
      (old self).has_one_more_than(self, mail.to, mail.message, :handed_back(mail.reason))
    else => @has_same_mail_as(old self)
  }

  // An entity doesn't go round being loaded and unloaded for nothing.
  claim if result is some(:load(load)) { (old self).mailbox_size(load.address) > 0 }
  claim if result is some(:unload(address)) {
    (old self).mailbox_size(address) == 0 or (old self).is_short_of_places()
  }

  claim if result is some(:unload(address)) and (old self).is_pinned(address) {
    (old self).is_too_late_to_pin(address) or (old self).is_full_of_pinned_or_blocked()
  }

  claim @places_held()
    == (old self).places_held() + Int(result is some(:load(_))) - Int(result is some(:unload(_)))

  // No two tickets have the same number, so a stale one can't pass for a later one.
  claim match result {
    some(:load(load)) => old @tickets_given < load.number <= @tickets_given
    some(:save(save)) => old @tickets_given < save.number <= @tickets_given
    some(:run(turn, _) | :resume(turn, _)) => old @tickets_given < turn.number <= @tickets_given
    else => true
  }

  // A chain is named after the ticket that began it, so a new one has a name that's never been
  // used.
  claim if result is some(:run(turn, _) | :resume(turn, _)) { turn.chain <= turn.number }

  // Nobody is overtaken: each order brings every other entity that's in line nearer to its own.
  claim every address: Address {
    if (old self).orders_ahead_of(address) is some(ahead) {
      result is some(order)
        and (order.is_for(address)
          or (@orders_ahead_of(address) is some(fewer) and 0 <= fewer < ahead))
    }
  }

  // Under a limit, the places order loads and early retirements, in turns with the agenda.
  for_place: Address? = if @places.next() is some(next) and @agenda.lets_places_go_next(now) {
    next
  } else {
    none
  }

  entry: Entry<Address> = if for_place is some(next) { :entity(next) } else { try @agenda.pop(now) }
  :entity(address) = take entry
    else return :hand_back(@undelivered.pop_front() else panic("each hand-back has its message"))

  prove @residents.has(address)
  prove @status(address).phase is not :asleep or @places.held < @residents.size
  prove if @status(address).phase is :asleep {
    @places.can_admit(address)
  } else {
    @places.can_release(address)
  }

  prove if @is_pinned(address) and @places.is_leaving(address) {
    (old self).is_too_late_to_pin(address) or (old self).is_full_of_pinned_or_blocked()
  }

  prove if @is_pinned_with_nothing_to_do(address) { @places.is_leaving(address) }
  prove if @places.is_leaving(address) and @status(address).phase is :awake {
    (old self).is_short_of_places()
  }

  spec other_alarms = alarms_booked(@residents) - Int(@residents[address].booking is :alarm(_))
  spec other_places = @places.held - Int(not @residents[address].entity.is_asleep())

  edit resident = @residents.get(address) else panic("only residents are given orders")

  // An entity that's retired early still has its alarm.
  if for_place is not none { @agenda.book(address, edit resident.booking, :after_report) }
  resident.booking = :unbooked
  prove @agenda.alarm_count() == other_alarms
  @tickets_given = next_number(@tickets_given)
  order = resident.entity.give_order(address, @tickets_given, @places.is_leaving(address))
  prove if order is :unload(_) and @places.pins.has(address) { @places.is_leaving(address) }
  if order is :run(turn, _) {
    @lines.leave(turn.chain)
    @lines.note_holder(proof_only(address), proof_only(turn.chain))
  }

  if order is :run(turn, _) | :resume(turn, _) {
    proof grant_keeps_shares(@chains.stack(turn.chain), turn, resident.entity.share_of(turn.chain))
    @chains = proof_only(@chains.after_grant(turn))
  }

  note_order(edit @places, address, resident.entity, order)
  is_gone = order is :unload(_) and resident.entity.mailbox_size() == 0
  prove @residents[address].entity.is_asleep() == (order is :unload(_))
  prove @places.held == other_places + Int(order is not :unload(_))
  prove @places.held == places_taken(@residents)
  if is_gone { _ = @residents.swap_remove(address) }

  prove alarms_booked(@residents) == other_alarms
  prove @places.held == places_taken(@residents)
  @review_giving_way()
  order
}

// How long the caller can sleep before `next_order` has something to return. None means that only a
// message or a report can bring another order.
pub fn Directory.wait_time(self, now: MonotonicTime) -> Duration? {
  // Mail only waits for an entity that's busy or can't have a place, so what lands during a save
  // gets an order after it.
  claim every to: Address {
    every message: Message {
      @copies_of(to, message, :anywhere) == 0
        or @status(to).is_busy()
        or result == 0s
        or (@status(to).phase is :asleep and @options.loaded_limit == @places_held())
    }
  }

  // An idle entity is never forgotten in memory, and nor are the changes of one that's pinned.
  claim every address: Address {
    @status(address).phase is :asleep
      or @status(address).is_busy()
      or result is not none
      or @is_pinned_with_nothing_to_do(address)
  }

  if @places.next() is none { @agenda.wait_time(now) } else { 0s }
}

// Reports that the entity's instance is ready to run.
pub fn Directory.loaded(edit self, load: Load<Address>) fails StaleTicket {
  spec was = (old self).status(load.address)

  claim succeeds == (was.phase == :loading(load.number))
  claim @has_statuses_of(
    old self,
    load.address,
    if succeeds { Status { ..was, phase: :awake } } else { was },
  )
  claim @has_same_mail_as(old self)

  edit resident = @residents.get(load.address) else fail StaleTicket {}
  resident.entity.loaded(load.number)
  rebook(edit @agenda, edit @places, load.address, edit resident, @options)
  @review_giving_way()
}

// Reports that no instance was made. The entity's mail is handed back, and its next message starts
// a new load.
pub fn Directory.load_failed(edit self, load: Load<Address>) fails StaleTicket {
  spec was = (old self).status(load.address)

  claim succeeds == (was.phase == :loading(load.number))
  claim @has_statuses_of(old self, load.address, if succeeds { Status {} } else { was })
  claim if succeeds {
    @has_stranded_mail_of(old self, load.address)
  } else {
    @has_same_mail_as(old self)
  }

  claim @places_held() == (old self).places_held() - Int(succeeds)

  while @pop_stranded(load) is some(mail) {
    decreases @mailbox_size(load.address)
    invariant every address: Address { @status(address) == (old self).status(address) }
    invariant @has_stranded_mail_of(old self, load.address) and @options == old @options
    invariant was.phase == :loading(load.number) or @has_same_mail_as(old self)
    invariant @chains.has_no_more_in_hand_than(old @chains)
    invariant was.phase == :loading(load.number) or identical(@places, old @places)
    invariant identical(@places.pins.addresses, old @places.pins.addresses)
    invariant @places.has_no_more_late_than(old @places, none)
    invariant @agenda.keeps_line_of(old @agenda)
    invariant @places.held == old @places.held and (not @is_jammed() or (old self).is_jammed())

    @hand_back(load.address, mail, :load_failed)
  }

  prove @has_stranded_mail_of(old self, load.address)
  @places.release(load.address)
  _ = @residents.swap_remove(load.address)
  @review_giving_way()
}

// Reports that a turn has ended. `outcome` covers all of it, including what it did before its
// calls.
//
// If a call started the turn, this returns the turn that made the call, which a later order
// resumes. Leave a reply under its `id`.
pub fn Directory.finish(
  edit self,
  turn: Turn<Address>,
  outcome: Outcome,
  now: MonotonicTime,
) -> ignorable Caller<Address>? fails StaleTicket {
  spec was = (old self).status(turn.address)

  claim succeeds == was.is_running(turn)
  claim @has_statuses_of(
    old self,
    turn.address,
    if succeeds { was.after_finish(outcome) } else { was },
  )
  claim @has_same_mail_as(old self)
  claim if succeeds { result == (old @chains).stack(turn.chain).last_caller() }

  edit resident = @residents.get(turn.address) else fail StaleTicket {}
  caller = resident.entity.finish(turn, outcome, now, @options)
  prove share_of(old @residents, turn.address, turn.chain).running is some(ended)
    and ended.caller == caller
  prove caller == @chains.stack(turn.chain).last_caller()
  rebook(edit @agenda, edit @places, turn.address, edit resident, @options)
  @chains = proof_only(@chains.after_finish(turn.chain))
  @lines.note_holder(proof_only(turn.address), proof_only(resident.entity.holder()))
  prove not @places.is_jammed() or caller is not none
  prove @has_statuses_of(old self, turn.address, was.after_finish(outcome))
  prove @has_same_mail_as(old self)
  if caller is some(waiting) { @end_call(waiting, :answered) }
  @review_giving_way()
  caller
}

// Reports that the entity's state is in storage. If mail arrived meanwhile, the same instance runs
// it.
pub fn Directory.saved(edit self, save: Save<Address>) fails StaleTicket {
  spec was = (old self).status(save.address)

  claim succeeds == (was.phase == :saving(save.number))
  claim @has_statuses_of(
    old self,
    save.address,
    if succeeds { Status { ..was, phase: :awake, has_unsaved_changes: false } } else { was },
  )
  claim @has_same_mail_as(old self)

  edit resident = @residents.get(save.address) else fail StaleTicket {}
  resident.entity.saved(save.number)
  rebook(edit @agenda, edit @places, save.address, edit resident, @options)
  @review_giving_way()
}

// Reports that the state may not be in storage. The entity stays loaded and goes on with its mail,
// and the save is ordered again after `retry_after`.
pub fn Directory.save_failed(edit self, save: Save<Address>, now: MonotonicTime) fails StaleTicket {
  spec was = (old self).status(save.address)

  claim succeeds == (was.phase == :saving(save.number))
  claim @has_statuses_of(
    old self,
    save.address,
    if succeeds { Status { ..was, phase: :awake } } else { was },
  )
  claim @has_same_mail_as(old self)

  edit resident = @residents.get(save.address) else fail StaleTicket {}
  resident.entity.save_failed(save.number, now + @options.retry_after)
  rebook(edit @agenda, edit @places, save.address, edit resident, @options)
  @review_giving_way()
}

// Keeps the entity in memory from whenever it's next loaded, or from now if it is. It's still saved
// as usual. This loads nothing, and does nothing once a shutdown has begun.
//
// Under a limit, a pinned entity does give way if mail would otherwise wait for a place forever.
// And if it was unpinned while places were short, a new pin doesn't stop it from making room until
// they no longer are, or it has been unloaded.
pub fn Directory.pin(edit self, address: Address) {
  claim @has_pin_set(old self, address, not @is_shutting_down)

  if not @is_shutting_down { @set_pinned(address, true) }
}

// Lets the entity be retired again, going by its last turn. One call undoes any number of pins.
pub fn Directory.unpin(edit self, address: Address) {
  claim @has_pin_set(old self, address, false)

  @set_pinned(address, false)
}

// From now on, retires each entity as soon as it has no mail, even if it's pinned. Mail is still
// accepted, so that what entities send each other isn't lost. Stop taking work from outside, and go
// on until `is_empty`.
pub fn Directory.shut_down(edit self) {
  claim every address: Address { @status(address) == (old self).status(address) }
  claim @has_same_mail_as(old self) and @is_shutting_down

  @is_shutting_down = true
  @places.unpin_all()
  @options.idle_after = 0s
  for address, edit resident in @residents {
    invariant @agenda.alarm_count() == alarms_booked(@residents)
    invariant @agenda.keeps_line_of(old @agenda)
    invariant every each: Address {
      @agenda.has_booking(each, @residents.get(each)?.booking else :unbooked)
    }

    invariant every each: Address {
      if _rest.has(each) {
        is_booked_on_time(@residents, each, old @options, old @places.pins.addresses)
      } else {
        is_booked_on_time(@residents, each, @options, @places.pins.addresses)
      }
    }

    @agenda.book(address, edit resident.booking, resident.entity.due(@options, is_pinned: false))
  }
}

// Whether every entity is asleep and all mail has been dealt with, so that stopping loses nothing.
pub fn Directory.is_empty(self) -> Bool {
  claim if result {
    every address: Address { @status(address) == Status {} }
  }

  @residents.is_empty() and @undelivered.is_empty()
}

// The number of entities that are loaded or have mail.
pub fn Directory.size(self) -> Size { @residents.size }

// The number of entities that are loaded or being loaded.
pub fn Directory.places_held(self) -> Int { @places.held }

// The number of entities that have mail, and whose load has yet to be ordered.
pub fn Directory.waiting_for_place(self) -> Int { @residents.size - @places.held }

fn Directory.is_full(self, address: Address) -> Bool {
  @residents.get(address) is some(resident) and resident.entity.is_full(@options)
}

fn Directory.set_pinned(edit self, address: Address, is_pinned: Bool) {
  proved require not is_pinned or not @is_shutting_down
  claim @has_pin_set(old self, address, is_pinned)
  claim not @overlooks_pins() or (old self).overlooks_pins()

  if @places.pins.has(address) == is_pinned { return }
  @places.set_pinned(address, is_pinned)
  if edit @residents.get(address) is some(resident) {
    // An alarm that's set again goes behind the others for its time, which would put off a save.
    due = resident.entity.due(@options, is_pinned)
    if due != resident.entity.due(@options, not is_pinned) {
      @agenda.book(address, edit resident.booking, due)
    }
  }

  @review_giving_way()
}

// Has to end any call that changes the directory, since it goes by what every entity is doing.
fn Directory.review_giving_way(edit self) {
  claim not @overlooks_pins() and identical(@places.pins.addresses, old @places.pins.addresses)
  claim every address: Address { @status(address) == (old self).status(address) }
  claim @has_same_mail_as(old self)

  if @places.limit is not none and not @places.pins.is_empty() {
    @places.review_giving_way(@lines, address => holder_of(@residents, address))
  }
}

// Makes the running turn wait on a call, which then has to be posted or handed back.
fn Directory.suspend(edit self, turn: Turn<Address>) fails StaleTicket {
  spec was = (old self).status(turn.address)

  claim succeeds == was.is_running(turn)
  claim @has_statuses_of(
    old self,
    turn.address,
    if succeeds { was.after_call(turn.id) } else { was },
  )
  claim @has_same_mail_as(old self)
  claim every address: Address { @mailbox_size(address) == (old self).mailbox_size(address) }
  claim identical(
    @chains,
    if succeeds { (old @chains).after_call(turn.chain) } else { old @chains },
  )
  claim if succeeds {
    @chains.has_in_hand(turn.as_caller()) and @lines.queued_at(turn.chain) is none
  }

  claim @is_jammed()
    == if succeeds { (old self).would_jam(turn.address) } else { (old self).is_jammed() }

  claim succeeds or identical(@places, old @places)

  prove @would_jam(turn.address) == @places.is_jammed_but_for(turn.address)
  prove not was.is_running(turn)
    or not share_of(@residents, turn.address, turn.chain).is_reentry_next
  edit resident = @residents.get(turn.address) else fail StaleTicket {}
  resident.entity.suspend(turn)
  prove resident.entity.stage() == :blocked
  note_stage(edit @places, turn.address, resident.entity)
  proof call_keeps_shares(@chains.stack(turn.chain), turn.address)
  @chains = proof_only(@chains.after_call(turn.chain))
}

// Takes out the next message that was waiting for the load.
fn Directory.pop_stranded(edit self, load: Load<Address>) -> Mail<Address, Message>?
    fails StaleTicket {
  claim succeeds == ((old self).status(load.address).phase == :loading(load.number))
  claim every address: Address { @status(address) == (old self).status(address) }
  claim if succeeds and result is some(mail) {
    (old self).has_one_more_than(self, load.address, mail.message, mail.location())
      and identical(@chains, (old @chains).with_call(mail.caller, :in_hand))
      and @chains.has_in_hand(mail.caller)
      and @mailbox_size(load.address) < (old self).mailbox_size(load.address)
      and (mail.caller is none
        or (mail.caller is some(caller) and @lines.blocker(caller.chain) is none))
  } else {
    @has_same_mail_as(old self) and identical(@chains, old @chains)
  }

  claim if succeeds and result is none {
    @residents.get(load.address) is some(resident) and resident.entity.holds_nothing()
  }

  edit resident = @residents.get(load.address) else fail StaleTicket {}
  mail = try resident.entity.pop_stranded(load.number)
  prove if mail.caller is some(caller) { @chains.stack(caller.chain).top == :posted(load.address) }
  @chains = proof_only(@chains.with_call(mail.caller, :in_hand))
  mail
}

fn Directory.post(edit self, to: Address, take mail: Mail<Address, Message>) {
  proved require @chains.has_in_hand(mail.caller)
  proved require if mail.caller is some(caller) {
    @lines.queued_at(caller.chain)
      == if holder_of(@residents, to) == caller.chain { none } else { some(to) }
  }

  claim identical(@chains, (old @chains).with_call(mail.caller, :posted(to)))
  claim every address: Address { @status(address) == (old self).status(address) }
  claim @has_one_more_than(old self, to, mail.message, mail.location())
  claim if mail.caller is some(caller) and holder_of(old @residents, to) == caller.chain {
    not @is_jammed()
  }

  edit resident = @residents.get_or_insert_by(to, () => Resident {})
  @chains = proof_only(@chains.with_call(mail.caller, :posted(to)))
  if resident.entity.is_asleep() { @places.wait(to, mail.caller?.chain) }
  resident.entity.post(mail)
  rebook(edit @agenda, edit @places, to, edit resident, @options)
  prove @places.limit is none or @places.standing(to) == standing_of(@residents, to)
  prove every other: Address {
    other == to or standing_of(@residents, other) == standing_of(old @residents, other)
  }
}

fn Directory.hand_back(edit self, to: Address, take mail: Mail<Address, Message>, reason: Reason) {
  proved require @chains.has_in_hand(mail.caller)
  proved require if mail.caller is some(caller) { @lines.blocker(caller.chain) is none }
  claim identical(@chains, (old @chains).with_call(mail.caller, :call_ended))
  claim @mailbox_size(to) == (old self).mailbox_size(to)
  claim every address: Address { @status(address) == (old self).status(address) }
  claim @has_one_more_than(old self, to, mail.message, :handed_back(reason))
  claim mail.caller is none or not @is_jammed()

  Mail { message: returned, caller } = take mail
  @undelivered.push_back(Undelivered { to, message: returned, reason })
  @agenda.book_hand_back()  // This comes first, so that it's ahead of the caller's resume.
  if caller is some(waiting) {
    @lines.leave(waiting.chain)
    @end_call(waiting, :undelivered(reason))
  }
}

fn Directory.end_call(edit self, caller: Caller<Address>, end: CallEnd) {
  proved require @chains.has_in_hand(caller) and @lines.queued_at(caller.chain) is none
  claim identical(@chains, (old @chains).with_call(caller, :call_ended))
  claim every address: Address { @status(address) == (old self).status(address) }
  claim @has_same_mail_as(old self)
  claim not @is_jammed()

  prove @chains.stack(caller.chain).waiting_at(caller.address).last()?.id == caller.id
  prove share_of(@residents, caller.address, caller.chain).waiting.last()?.id == caller.id
  prove @residents.get(caller.address) is some(found) and found.entity.is_waiting_in(caller.id)
  edit resident = @residents.get(caller.address) else panic("an entity with an open call is loaded")
  resident.entity.end_call(caller.id, end)
  @chains = proof_only(@chains.with_call(caller, :call_ended))
  rebook(edit @agenda, edit @places, caller.address, edit resident, @options)
}

// Has to follow any change that may give an entity an order, or that order would never be given.
fn rebook<Address: Key + Copy + Owned, Message: Owned>(
  edit agenda: Agenda<Address>,
  edit places: Places<Address>,
  address: Address,
  edit resident: Resident<Address, Message>,
  options: Options,
) {
  proved require agenda.has_booking(address, resident.booking)
  proved require resident.booking is not :ready
    or resident.entity.due(options, places.pins.has(address)) is :now
  proved require agenda.alarm_count() < 1 << 32
  proved require places.limit is none
    or resident.entity.is_asleep()
    or places.standing(address) is :holding(_)

  claim identical(resident.entity, old resident.entity)
    and identical(places.pins.addresses, old places.pins.addresses)
  claim agenda.has_booking(address, resident.booking)
    and agenda.keeps_bookings_of(old agenda, address)
  claim agenda.keeps_line_of(old agenda)
    and agenda.hand_back_count() == (old agenda).hand_back_count()
  claim booked_for(resident.booking) == resident.entity.due(options, places.pins.has(address))
  claim agenda.alarm_count() - Int(resident.booking is :alarm(_))
    == (old agenda).alarm_count() - Int(old resident.booking is :alarm(_))

  agenda.book(
    address,
    edit resident.booking,
    resident.entity.due(options, places.pins.has(address)),
  )
  note_stage(edit places, address, resident.entity)
}

// The entity has just been given the order. If that unloads it, any mail waits for a place again.
fn note_order<Address: Key + Copy + Owned, Message: Owned>(
  edit places: Places<Address>,
  address: Address,
  entity: Entity<Address, Message>,
  order: Order<Address, Message>,
) {
  proved require (order is :unload(_)) == entity.is_asleep() and entity.stage() != :blocked
  proved require if order is :load(_) {
    entity.stage() == :loading and places.can_admit(address)
  } else {
    places.can_release(address)
  }

  claim places.has_standings_of(
    old places,
    address,
    if entity.stage() is some(stage) {
      :holding(stage)
    } else if entity.mailbox_size() > 0 {
      :waiting
    } else {
      :absent
    },
  )
  claim places.held == old places.held + Int(order is :load(_)) - Int(order is :unload(_))
  claim places.limit == old places.limit and not places.is_jammed()
  claim places.has_no_more_late_than(old places, none)

  match order {
    :load(_) => places.admit(address)
    :unload(_) => {
      places.release(address)
      if entity.mailbox_size() > 0 {
        places.wait(address, entity.earliest_caller(), was_just_unloaded: true)
      }
    }
    else => note_stage(edit places, address, entity)
  }
}

// It's inline, so that a directory with no limit pays for just the one test.
inline fn note_stage<Address: Key + Copy + Owned, Message: Owned>(
  edit places: Places<Address>,
  address: Address,
  entity: Entity<Address, Message>,
) {
  if places.limit is not none and entity.activity() is some(activity) {
    places.note(address, activity)
  }
}

fn holder_of<Address: Key + Owned, Message: Owned>(
  residents: Map<Address, Resident<Address, Message>>,
  address: Address,
) -> Chain? {
  (try residents.get(address)).entity.holder()
}

// The claims are written in these terms, which are never compiled.

internal spec fn Directory.status(self, address: Address) -> Status {
  if @residents.get(address) is some(resident) { resident.entity.status() } else { Status {} }
}

// Whether the two have the same statuses, apart from the one that's given.
spec fn Directory.has_statuses_of(
  self,
  other: Directory<Address, Message>,
  changed: Address,
  status: Status,
) -> Bool {
  every address: Address {
    @status(address) == if address == changed { status } else { other.status(address) }
  }
}

spec fn alarms_booked<Address: Key + Owned, Message: Owned>(
  residents: Map<Address, Resident<Address, Message>>,
) -> Int {
  residents.entry_list().count(entry => entry.value.booking is :alarm(_))
}

spec fn places_taken<Address: Key + Owned, Message: Owned>(
  residents: Map<Address, Resident<Address, Message>>,
) -> Int {
  residents.entry_list().count(entry => not entry.value.entity.is_asleep())
}

spec fn standing_of<Address: Key + Owned, Message: Owned>(
  residents: Map<Address, Resident<Address, Message>>,
  address: Address,
) -> Standing {
  resident = residents.get(address) else return :absent
  if resident.entity.stage() is some(stage) { :holding(stage) } else { :waiting }
}

spec fn is_booked_on_time<Address: Key + Owned, Message: Owned>(
  residents: Map<Address, Resident<Address, Message>>,
  address: Address,
  options: Options,
  pins: Set<Address>,
) -> Bool {
  resident = residents.get(address) else return true
  booked_for(resident.booking) == resident.entity.due(options, pins.has(address))
}

spec fn share_of<Address: Key + Owned, Message: Owned>(
  residents: Map<Address, Resident<Address, Message>>,
  address: Address,
  chain: Chain,
) -> Share<Address> {
  if residents.get(address) is some(resident) { resident.entity.share_of(chain) } else { Share {} }
}

internal spec fn Directory.mailbox_size(self, address: Address) -> Int {
  if @residents.get(address) is some(resident) { resident.entity.mailbox_size() } else { 0 }
}

internal spec fn Directory.orders_ahead_of(self, address: Address) -> Int? {
  @agenda.orders_ahead_of(address)
}

// How many entities are ready for an order, and how many messages are waiting to be handed back.
internal spec fn Directory.backlog(self) -> Int { @agenda.line_size() }

internal spec fn Directory.has_no_call_in_hand(self) -> Bool {
  every chain: Chain { @chains.stack(chain).top is not :in_hand }
}

// How many such messages the directory holds, to deliver or to hand back.
internal spec fn Directory.copies_of(
  self,
  to: Address,
  message: Message,
  location: Location,
) -> Int {
  handed_back = @undelivered.items().count(
    mail => mail.to == to
      and identical(mail.message, message)
      and location.covers(:handed_back(mail.reason))
  )

  handed_back
    + if @residents.get(to) is some(resident) {
      resident.entity.copies_of(message, location)
    } else {
      0
    }
}

internal spec fn Directory.has_one_more_than(
  self,
  other: Directory<Address, Message>,
  to: Address,
  added: Message,
  at: Location,
) -> Bool {
  every address: Address {
    every message: Message {
      every location: Location {
        @copies_of(address, message, location)
          == other.copies_of(address, message, location)
            + Int(address == to and identical(added, message) and location.covers(at))
      }
    }
  }
}

spec fn Directory.has_same_mail_as(self, other: Directory<Address, Message>) -> Bool {
  every to: Address {
    every message: Message {
      every location: Location {
        @copies_of(to, message, location) == other.copies_of(to, message, location)
      }
    }
  }
}

// Whether the two have the same mail, though some that was waiting for a load is now handed back.
spec fn Directory.has_stranded_mail_of(
  self,
  other: Directory<Address, Message>,
  loading: Address,
) -> Bool {
  every to: Address {
    every message: Message {
      every location: Location {
        gained = @copies_of(to, message, location) - other.copies_of(to, message, location)
        match location {
          :mailbox(_) if to == loading => gained <= 0
          :handed_back(:load_failed) if to == loading => gained >= 0
          else => gained == 0
        }
      }
    }
  }
}

// Whether another chain holds the entity, and can't let go of it until this one has moved.
internal spec fn Directory.would_deadlock(self, to: Address, chain: Chain?) -> Bool {
  chain is not none and @status(to).holder != chain and @lines.head_of(to) == chain
}

// Whether every place is held by an entity with an open turn, and only the caller's can go on.
internal spec fn Directory.would_jam(self, caller: Address) -> Bool {
  opaque
  @options.loaded_limit == @places_held() and every address: Address {
    if address != caller and @residents.get(address) is some(resident) {
      resident.entity.is_asleep() or resident.entity.is_blocked()
    }
  }
}

internal spec fn Directory.is_jammed(self) -> Bool { @places.is_jammed() }

internal spec fn Directory.overlooks_pins(self) -> Bool { @places.overlooks_pins() }
internal spec fn Directory.is_pinned(self, address: Address) -> Bool { @places.pins.has(address) }

// Whether a pin would come too late for the entity.
internal spec fn Directory.is_too_late_to_pin(self, address: Address) -> Bool {
  claim if result {
    @is_short_of_places() and @status(address).phase is not :asleep
  }

  @places.is_too_late_to_pin(address)
}

// Whether the two differ only in that one pin. If its entity has a change to save, then every order
// is due just when it was.
spec fn Directory.has_pin_set(
  self,
  other: Directory<Address, Message>,
  changed: Address,
  is_pinned: Bool,
) -> Bool {
  @has_same_mail_as(other)
    and @places.has_no_more_late_than(
      other.places,
      if is_pinned or not other.is_pinned(changed) { none } else { changed },
    )
    and (not other.status(changed).has_unsaved_changes or identical(@agenda, other.agenda))
    and every address: Address {
      @status(address) == other.status(address)
        and @is_pinned(address)
          == if address == changed { is_pinned } else { other.is_pinned(address) }
    }
}

// Whether it's pinned and loaded, and has no mail, no open turn and nothing to save.
internal spec fn Directory.is_pinned_with_nothing_to_do(self, address: Address) -> Bool {
  @is_pinned(address)
    and @status(address) == Status { phase: :awake }
    and @mailbox_size(address) == 0
}

// Whether the directory would be empty but for its pins.
internal spec fn Directory.is_done(self) -> Bool {
  @undelivered.is_empty() and every address: Address {
    not @residents.has(address) or @is_pinned_with_nothing_to_do(address)
  }
}

// Whether an entity is waiting for a place, and each is held by one that's pinned or can't go on.
internal spec fn Directory.is_full_of_pinned_or_blocked(self) -> Bool {
  opaque

  claim result == @places.is_full_of_pinned_or_blocked()

  @options.loaded_limit == @places_held() and @waiting_for_place() > 0 and every address: Address {
    if @residents.get(address) is some(resident) {
      resident.entity.is_asleep() or resident.entity.is_blocked() or @is_pinned(address)
    }
  }
}

// Whether more entities are waiting for a place than there are free ones.
internal spec fn Directory.is_short_of_places(self) -> Bool {
  @options.loaded_limit is some(limit) and @waiting_for_place() > limit - @places_held()
}

// Where new mail goes.
internal spec fn Directory.location_for(self, to: Address, caller: Caller<Address>?) -> Location {
  chain = caller?.chain
  if chain is not none and @status(to).holder == chain { return :mailbox(chain) }
  if @would_deadlock(to, chain) { return :handed_back(:deadlock) }
  if @options.mailbox_limit is some(limit) and @mailbox_size(to) >= limit {
    return :handed_back(:mailbox_full)
  }

  if caller is some(turn) and @would_jam(turn.address) {
    :handed_back(:no_room)
  } else {
    :mailbox(chain)
  }
}
