// Keeps only the busy ones of many addressable entities in memory, such as carts, rooms or devices.
//
// A Directory does no I/O and holds no instances. Its caller reports what has happened, and then
// carries out what `next_order` returns until that's none.
//
// This file has all that a user can call. The type's fields and helpers are in directory.stet.

pub module

import ./agenda { Agenda, Booking, Entry, booked_for }
import ./chains { Chains, call_keeps_shares, grant_keeps_shares }
import ./counters { next_number }
import ./entity { Entity, Mail, Location, Share, Status, calling_chain }
import ./lines { Lines }
import ./options as settings
import ./orders { Chain }
import ./places { Places, Standing, pins_never_jam }

part directory, terms, proofs/sleepers

pub type Options = settings.Options
pub type Delay = settings.Delay
pub type RetryDelay = settings.RetryDelay
pub type MailboxLimit = settings.MailboxLimit
pub type LoadedLimit = settings.LoadedLimit
pub type Order<Address, Message> = orders.Order<Address, Message>
pub type Load<Address> = orders.Load<Address>
pub type Save<Address> = orders.Save<Address>
pub type Turn<Address> = orders.Turn<Address>
pub type TurnId = orders.TurnId
pub type Caller<Address> = orders.Caller<Address>
pub type Outcome = orders.Outcome
pub type CallEnd = orders.CallEnd
pub type Undelivered<Address, Message> = orders.Undelivered<Address, Message>
pub type Reason = orders.Reason
pub type StaleTicket = orders.StaleTicket

pub fn Directory.new(options: Options = Options {}) -> Directory<Address, Message> {
  Directory { options, places: Places.new(options.loaded_limit) }
}

// Accepts a message, which a later order either delivers or hands back. It starts a new call chain,
// even if a turn sends it, so it never reenters an entity.
pub fn Directory.send(edit self, to: Address, take message: Message) {
  claim every address: Address { @status(address) == (old self).status(address) }
  claim @has_one_more_than(old self, to, message, (old self).location_for(to, none))

  mail = Mail<Address, Message> { message, caller: none }
  if @is_full(to) { @hand_back(to, mail, :mailbox_full) } else { @post(to, mail) }
  @review_giving_way()
}

// Accepts a message from a running turn, which then waits until an order resumes it with a new
// ticket. Meanwhile its entity runs only calls that this one leads to. If it fails, the message
// hasn't been accepted.
pub fn Directory.call(edit self, turn: Turn<Address>, to: Address, take message: Message)
    fails StaleTicket {
  spec was = (old self).status(turn.address)

  claim succeeds == was.is_running(turn)
  claim @has_statuses_of(
    old self,
    turn.address,
    if succeeds { was.after_call(turn.id) } else { was },
  )
  claim if succeeds {
    @has_one_more_than(old self, to, message, (old self).location_for(to, turn.as_caller()))
  } else {
    @has_same_mail_as(old self)
  }

  @suspend(turn)
  mail = Mail { message, caller: turn.as_caller() }
  if holder_of(@residents, to) == turn.chain {
    @post(to, mail)
  } else if @lines.head(to, address => holder_of(@residents, address)) == turn.chain {
    @hand_back(to, mail, :deadlock)
  } else if @is_full(to) {
    @hand_back(to, mail, :mailbox_full)
  } else if @places.is_jammed() {
    @hand_back(to, mail, :no_room)
  } else {
    @lines.join(turn.chain, to)
    @post(to, mail)
  }

  @review_giving_way()
}

// Returns the next thing to do, or none if there's nothing for now.
pub fn Directory.next_order(edit self, now: MonotonicTime) -> Order<Address, Message>? {
  claim (result is not none) == ((old self).wait_time(now) == 0s)
  claim every address: Address {
    was = (old self).status(address)
    if result is some(order) and order.is_for(address) {
      was.allows(order) and @status(address) == was.after_order(order)
    } else {
      @status(address) == was
    }
  }

  claim match result {
    some(:run(turn, message)) =>
      (old self).has_one_more_than(self, turn.address, message, :mailbox(calling_chain(turn)))
    some(:hand_back(mail)) =>
      (old self).has_one_more_than(self, mail.to, mail.message, :handed_back(mail.reason))
    else => @has_same_mail_as(old self)
  }

  // An entity doesn't go round being loaded and unloaded for nothing.
  claim if result is some(:load(load)) { (old self).mailbox_size(load.address) > 0 }
  claim if result is some(:unload(address)) {
    (old self).mailbox_size(address) == 0 or (old self).is_short_of_places()
  }

  claim if result is some(:unload(address)) and (old self).is_pinned(address) {
    (old self).is_too_late_to_pin(address) or (old self).is_full_of_pinned_or_blocked()
  }

  claim @places_held()
    == (old self).places_held() + Int(result is some(:load(_))) - Int(result is some(:unload(_)))

  // No two tickets have the same number, so a stale one can't pass for a later one.
  claim match result {
    some(:load(load)) => old @tickets_given < load.number <= @tickets_given
    some(:save(save)) => old @tickets_given < save.number <= @tickets_given
    some(:run(turn, _) | :resume(turn, _)) => old @tickets_given < turn.number <= @tickets_given
    else => true
  }

  // A chain is named after the ticket that began it, so a new one has a name that's never been
  // used.
  claim if result is some(:run(turn, _) | :resume(turn, _)) { turn.chain <= turn.number }

  // Nobody is overtaken: each order brings every other entity that's in line nearer to its own.
  claim every address: Address {
    if (old self).orders_ahead_of(address) is some(ahead) {
      result is some(order)
        and (order.is_for(address)
          or (@orders_ahead_of(address) is some(fewer) and 0 <= fewer < ahead))
    }
  }

  entry = try choose_next(edit @agenda, @places, @residents, now)
  :entity(address) = take entry
    else return :hand_back(@undelivered.pop_front() else panic("each hand-back has its message"))

  proof places_allow_order(old self, address)
  edit resident = @residents.get(address) else panic("only residents are given orders")
  prove resident.entity.stage() is none | some(:resting)
    or resident.entity.due(@options, @places.pins.has(address)) is not :after_report
  resident.booking = :unbooked
  @tickets_given = next_number(@tickets_given)
  order = resident.entity.give_order(address, @tickets_given, @places.is_leaving(address))
  prove if order is :unload(_) and @places.pins.has(address) { @places.is_leaving(address) }

  note_turn(edit @lines, edit @chains, resident.entity, order)
  note_order(edit @places, address, resident.entity, order)
  is_gone = order is :unload(_) and resident.entity.mailbox_size() == 0
  prove @places.held == places_taken(@residents)
    and @agenda.alarm_count() == alarms_booked(@residents)
  if is_gone { _ = @residents.swap_remove(address) }
  @review_giving_way()
  order
}

// How long the caller can sleep before `next_order` has something to return. None means that only a
// message or a report can bring another order.
pub fn Directory.wait_time(self, now: MonotonicTime) -> Duration? {
  // Mail only waits for an entity that's busy or can't have a place, so what lands during a save
  // gets an order after it.
  claim every to: Address {
    every message: Message {
      @copies_of(to, message, :anywhere) == 0
        or @status(to).is_busy()
        or result == 0s
        or (@status(to).phase is :asleep and @options.loaded_limit == @places_held())
    }
  }

  // An idle entity is never forgotten in memory, and nor are the changes of one that's pinned.
  claim every address: Address {
    @status(address).phase is :asleep
      or @status(address).is_busy()
      or result is not none
      or @is_pinned_with_nothing_to_do(address)
  }

  if @places.next() is none { @agenda.wait_time(now) } else { 0s }
}

// Reports that the entity's instance is ready to run.
pub fn Directory.loaded(edit self, load: Load<Address>) fails StaleTicket {
  spec was = (old self).status(load.address)

  claim succeeds == (was.phase == :loading(load.number))
  claim @has_statuses_of(
    old self,
    load.address,
    if succeeds { Status { ..was, phase: :awake } } else { was },
  )
  claim @has_same_mail_as(old self)

  edit resident = @residents.get(load.address) else fail StaleTicket {}
  resident.entity.loaded(load.number)
  rebook(edit @agenda, edit @places, load.address, edit resident, @options)
  @review_giving_way()
}

// Reports that no instance was made. The entity's mail is handed back, and its next message starts
// a new load.
pub fn Directory.load_failed(edit self, load: Load<Address>) fails StaleTicket {
  spec was = (old self).status(load.address)

  claim succeeds == (was.phase == :loading(load.number))
  claim @has_statuses_of(old self, load.address, if succeeds { Status {} } else { was })
  claim if succeeds {
    @has_stranded_mail_of(old self, load.address)
  } else {
    @has_same_mail_as(old self)
  }

  claim @places_held() == (old self).places_held() - Int(succeeds)

  while @pop_stranded(load) is some(mail) {
    decreases @mailbox_size(load.address)
    invariant every address: Address { @status(address) == (old self).status(address) }
    invariant @has_stranded_mail_of(old self, load.address) and @options == old @options
    invariant was.phase == :loading(load.number) or @has_same_mail_as(old self)
    invariant @chains.has_no_more_in_hand_than(old @chains)
    invariant was.phase == :loading(load.number) or identical(@places, old @places)
    invariant identical(@places.pins.addresses, old @places.pins.addresses)
    invariant @places.has_no_more_late_than(old @places, none)
    invariant @agenda.keeps_line_of(old @agenda)
    invariant @places.held == old @places.held and (not @is_jammed() or (old self).is_jammed())

    @hand_back(load.address, mail, :load_failed)
  }

  prove @has_stranded_mail_of(old self, load.address)
  prove @residents.get(load.address) is some(loading) and not loading.entity.is_asleep()
  prove places_taken(@residents) > 0
  @places.release(load.address)
  _ = @residents.swap_remove(load.address)
  @review_giving_way()
}

// Reports that a turn has ended. `outcome` covers all of it, including what it did before its
// calls.
//
// If a call started the turn, this returns the turn that made the call, which a later order
// resumes. Leave a reply under its `id`.
pub fn Directory.finish(
  edit self,
  turn: Turn<Address>,
  outcome: Outcome,
  now: MonotonicTime,
) -> ignorable Caller<Address>? fails StaleTicket {
  spec was = (old self).status(turn.address)

  claim succeeds == was.is_running(turn)
  claim @has_statuses_of(
    old self,
    turn.address,
    if succeeds { was.after_finish(outcome) } else { was },
  )
  claim @has_same_mail_as(old self)
  claim if succeeds { result == (old @chains).stack(turn.chain).last_caller() }

  edit resident = @residents.get(turn.address) else fail StaleTicket {}
  caller = resident.entity.finish(turn, outcome, now, @options)
  prove share_of(old @residents, turn.address, turn.chain).running is some(ended)
    and ended.caller == caller
  prove caller == @chains.stack(turn.chain).last_caller()
  rebook(edit @agenda, edit @places, turn.address, edit resident, @options)
  @chains = proof_only(@chains.after_finish(turn.chain))
  @lines.note_holder(proof_only(turn.address), proof_only(resident.entity.holder()))
  prove not @places.is_jammed() or caller is not none
  prove @has_statuses_of(old self, turn.address, was.after_finish(outcome))
  prove @has_same_mail_as(old self)
  if caller is some(waiting) { @end_call(waiting, :answered) }
  @review_giving_way()
  caller
}

// Reports that the entity's state is in storage. If mail arrived meanwhile, the same instance runs
// it.
pub fn Directory.saved(edit self, save: Save<Address>) fails StaleTicket {
  spec was = (old self).status(save.address)

  claim succeeds == (was.phase == :saving(save.number))
  claim @has_statuses_of(
    old self,
    save.address,
    if succeeds { Status { ..was, phase: :awake, has_unsaved_changes: false } } else { was },
  )
  claim @has_same_mail_as(old self)

  edit resident = @residents.get(save.address) else fail StaleTicket {}
  resident.entity.saved(save.number)
  rebook(edit @agenda, edit @places, save.address, edit resident, @options)
  @review_giving_way()
}

// Reports that the state may not be in storage. The entity stays loaded and goes on with its mail,
// and the save is ordered again after `retry_after`.
pub fn Directory.save_failed(edit self, save: Save<Address>, now: MonotonicTime) fails StaleTicket {
  spec was = (old self).status(save.address)

  claim succeeds == (was.phase == :saving(save.number))
  claim @has_statuses_of(
    old self,
    save.address,
    if succeeds { Status { ..was, phase: :awake } } else { was },
  )
  claim @has_same_mail_as(old self)

  edit resident = @residents.get(save.address) else fail StaleTicket {}
  resident.entity.save_failed(save.number, now + @options.retry_after)
  rebook(edit @agenda, edit @places, save.address, edit resident, @options)
  @review_giving_way()
}

// Keeps the entity in memory from whenever it's next loaded, or from now if it is. It's still saved
// as usual. This loads nothing, and does nothing once a shutdown has begun.
//
// Under a limit, a pinned entity does give way if mail would otherwise wait for a place forever.
// And if it was unpinned while places were short, a new pin doesn't stop it from making room until
// they no longer are, or it has been unloaded.
pub fn Directory.pin(edit self, address: Address) {
  claim @has_pin_set(old self, address, not @is_shutting_down)

  if not @is_shutting_down { @set_pinned(address, true) }
}

// Lets the entity be retired again, going by its last turn. One call undoes any number of pins.
pub fn Directory.unpin(edit self, address: Address) {
  claim @has_pin_set(old self, address, false)

  @set_pinned(address, false)
}

// From now on, retires each entity as soon as it has no mail, even if it's pinned. Mail is still
// accepted, so that what entities send each other isn't lost. Stop taking work from outside, and go
// on until `is_empty`.
pub fn Directory.shut_down(edit self) {
  claim every address: Address { @status(address) == (old self).status(address) }
  claim @has_same_mail_as(old self) and @is_shutting_down

  @is_shutting_down = true
  @places.unpin_all()
  @options.idle_after = 0s
  for address, edit resident in @residents {
    invariant @agenda.alarm_count() == alarms_booked(@residents)
    invariant @agenda.keeps_line_of(old @agenda)
    invariant every each: Address {
      @agenda.has_booking(each, @residents.get(each)?.booking else :unbooked)
    }

    invariant every each: Address {
      if _rest.has(each) {
        is_booked_on_time(@residents, each, old @options, old @places.pins.addresses)
      } else {
        is_booked_on_time(@residents, each, @options, @places.pins.addresses)
      }
    }

    @agenda.book(address, edit resident.booking, resident.entity.due(@options, is_pinned: false))
  }
}

// Whether every entity is asleep and all mail has been dealt with, so that stopping loses nothing.
pub fn Directory.is_empty(self) -> Bool {
  claim if result {
    every address: Address { @status(address) == Status {} }
  }

  @residents.is_empty() and @undelivered.is_empty()
}

// The number of entities that are loaded or have mail.
pub fn Directory.size(self) -> Size { @residents.size }

// The number of entities that are loaded or being loaded.
pub fn Directory.places_held(self) -> Int { @places.held }

// The number of entities that have mail, and whose load has yet to be ordered.
pub fn Directory.waiting_for_place(self) -> Int { @residents.size - @places.held }
