// What a directory holds, what's always true of that, and the bookkeeping that keeps it so.
part of sleepers

pub type Directory<Address: Key + Copy + Owned, Message: Owned> {
  internal readonly options: Options,
  // An entity that's asleep and has no mail isn't here, so it costs nothing but any pin.
  residents: Map<Address, Resident<Address, Message>> = Map(),
  agenda: Agenda<Address> = Agenda.new(),
  undelivered: Deque<Undelivered<Address, Message>> = Deque(),
  lines: Lines<Address> = Lines.new(),
  places: Places<Address>,
  internal readonly is_shutting_down: Bool = false,
  internal readonly tickets_given: Int = 0,
  chains: ProofOnly<Chains<Address>> = proof_only(Chains.new()),
}
  // What the entities hold of each chain adds up to one stack of calls.
  claim every chain: Chain { @chains.stack(chain).is_linked(chain) }
  claim every chain: Chain {
    chain <= @tickets_given or @chains.stack(chain).top is :nothing
  }
  claim every address: Address {
    every chain: Chain {
      share_of(@residents, address, chain) == @chains.stack(chain).share_at(address)
    }
  }
  // The lines show who really holds each entity, and whose calls are really queued.
  claim every address: Address { @lines.holder(address) == holder_of(@residents, address) }
  claim every chain: Chain {
    @chains.stack(chain).top is :in_hand
      or @lines.queued_at(chain) == @chains.stack(chain).queued_at()
  }
  // Each entity is in the agenda for just when it will have an order to give.
  claim every address: Address {
    @agenda.has_booking(address, @residents.get(address)?.booking else :unbooked)
  }
  claim every address: Address {
    is_booked_on_time(@residents, address, @options, @places.pins.addresses)
  }
  // So is each message that has to be handed back.
  claim @agenda.hand_back_count() == @undelivered.size
  // A sleeping entity is only here for its mail.
  claim every address: Address {
    not @residents.has(address)
      or @status(address).phase is not :asleep
      or @mailbox_size(address) > 0
  }
  // So the alarms fit in their SortedMap, which would panic at 2^48.
  claim @agenda.alarm_count() == alarms_booked(@residents)
  // The places show what each entity is really doing.
  claim @places.limit == @options.loaded_limit and @places.held == places_taken(@residents)
  claim @places.limit is none or @places.waiting() == @residents.size - @places.held
  claim every address: Address {
    @places.limit is none or @places.standing(address) == standing_of(@residents, address)
  }
  claim not @is_shutting_down or @places.pins.is_empty()
  claim every pub method except [pin, unpin, shut_down] {
    identical(@places.pins.addresses, old @places.pins.addresses)
  }
  claim every method except [pin, unpin, set_pinned, shut_down] {
    @places.has_no_more_late_than(old @places, none)
  }
  claim every pub method except [shut_down] { @is_shutting_down == old @is_shutting_down }
  claim every pub method { not @overlooks_pins() or (old self).overlooks_pins() }
  claim every pub method { @options.mailbox_limit == old @options.mailbox_limit }
  claim every pub method { @options.loaded_limit == old @options.loaded_limit }
  claim every method except [next_order, load_failed] { @places_held() == (old self).places_held() }
  claim every method except [suspend] { not @is_jammed() or (old self).is_jammed() }
  claim every pub method { @tickets_given >= old @tickets_given }
  claim every method except [next_order] { @agenda.keeps_line_of(old @agenda) }
  claim every pub method { @chains.has_no_more_in_hand_than(old @chains) }

type Resident<Address: Owned, Message: Owned> {
  entity: Entity<Address, Message> = Entity.new(),
  booking: Booking = :unbooked,
}

fn Directory.is_full(self, address: Address) -> Bool {
  @residents.get(address) is some(resident) and resident.entity.is_full(@options)
}

fn Directory.set_pinned(edit self, address: Address, is_pinned: Bool) {
  proved require not is_pinned or not @is_shutting_down
  claim @has_pin_set(old self, address, is_pinned)
  claim not @overlooks_pins() or (old self).overlooks_pins()

  if @places.pins.has(address) == is_pinned { return }
  @places.set_pinned(address, is_pinned)
  if edit @residents.get(address) is some(resident) {
    // An alarm that's set again goes behind the others for its time, which would put off a save.
    due = resident.entity.due(@options, is_pinned)
    if due != resident.entity.due(@options, not is_pinned) {
      @agenda.book(address, edit resident.booking, due)
    }
  }

  @review_giving_way()
}

// Has to end any call that changes the directory, since it goes by what every entity is doing.
fn Directory.review_giving_way(edit self) {
  claim not @overlooks_pins() and identical(@places.pins.addresses, old @places.pins.addresses)
  claim every address: Address { @status(address) == (old self).status(address) }
  claim @has_same_mail_as(old self)

  if @places.limit is not none and not @places.pins.is_empty() {
    @places.review_giving_way(@lines, address => holder_of(@residents, address))
  }
}

// Makes the running turn wait on a call, which then has to be posted or handed back.
fn Directory.suspend(edit self, turn: Turn<Address>) fails StaleTicket {
  spec was = (old self).status(turn.address)

  claim succeeds == was.is_running(turn)
  claim @has_statuses_of(
    old self,
    turn.address,
    if succeeds { was.after_call(turn.id) } else { was },
  )
  claim @has_same_mail_as(old self)
  claim every address: Address { @mailbox_size(address) == (old self).mailbox_size(address) }
  claim identical(
    @chains,
    if succeeds { (old @chains).after_call(turn.chain) } else { old @chains },
  )
  claim if succeeds {
    @chains.has_in_hand(turn.as_caller()) and @lines.queued_at(turn.chain) is none
  }

  claim @is_jammed()
    == if succeeds { (old self).would_jam(turn.address) } else { (old self).is_jammed() }

  claim succeeds or identical(@places, old @places)

  prove @would_jam(turn.address) == @places.is_jammed_but_for(turn.address)
  prove not was.is_running(turn)
    or not share_of(@residents, turn.address, turn.chain).is_reentry_next
  edit resident = @residents.get(turn.address) else fail StaleTicket {}
  resident.entity.suspend(turn)
  prove resident.entity.stage() == :blocked
  note_stage(edit @places, turn.address, resident.entity)
  proof call_keeps_shares(@chains.stack(turn.chain), turn.address)
  @chains = proof_only(@chains.after_call(turn.chain))
}

// Takes out the next message that was waiting for the load.
fn Directory.pop_stranded(edit self, load: Load<Address>) -> Mail<Address, Message>?
    fails StaleTicket {
  claim succeeds == ((old self).status(load.address).phase == :loading(load.number))
  claim every address: Address { @status(address) == (old self).status(address) }
  claim if succeeds and result is some(mail) {
    (old self).has_one_more_than(self, load.address, mail.message, mail.location())
      and identical(@chains, (old @chains).with_call(mail.caller, :in_hand))
      and @chains.has_in_hand(mail.caller)
      and @mailbox_size(load.address) < (old self).mailbox_size(load.address)
      and (mail.caller is none
        or (mail.caller is some(caller) and @lines.blocker(caller.chain) is none))
  } else {
    @has_same_mail_as(old self) and identical(@chains, old @chains)
  }

  claim if succeeds and result is none {
    @residents.get(load.address) is some(resident) and resident.entity.holds_nothing()
  }

  edit resident = @residents.get(load.address) else fail StaleTicket {}
  mail = try resident.entity.pop_stranded(load.number)
  prove if mail.caller is some(caller) { @chains.stack(caller.chain).top == :posted(load.address) }
  @chains = proof_only(@chains.with_call(mail.caller, :in_hand))
  mail
}

fn Directory.post(edit self, to: Address, take mail: Mail<Address, Message>) {
  proved require @chains.has_in_hand(mail.caller)
  proved require if mail.caller is some(caller) {
    @lines.queued_at(caller.chain)
      == if holder_of(@residents, to) == caller.chain { none } else { some(to) }
  }

  claim identical(@chains, (old @chains).with_call(mail.caller, :posted(to)))
  claim every address: Address { @status(address) == (old self).status(address) }
  claim @has_one_more_than(old self, to, mail.message, mail.location())
  claim if mail.caller is some(caller) and holder_of(old @residents, to) == caller.chain {
    not @is_jammed()
  }

  edit resident = @residents.get_or_insert_by(to, () => Resident {})
  @chains = proof_only(@chains.with_call(mail.caller, :posted(to)))
  if resident.entity.is_asleep() { @places.wait(to, mail.caller?.chain) }
  resident.entity.post(mail)
  rebook(edit @agenda, edit @places, to, edit resident, @options)
  prove @places.limit is none or @places.standing(to) == standing_of(@residents, to)
  prove every other: Address {
    other == to or standing_of(@residents, other) == standing_of(old @residents, other)
  }
}

fn Directory.hand_back(edit self, to: Address, take mail: Mail<Address, Message>, reason: Reason) {
  proved require @chains.has_in_hand(mail.caller)
  proved require if mail.caller is some(caller) { @lines.blocker(caller.chain) is none }
  claim identical(@chains, (old @chains).with_call(mail.caller, :call_ended))
  claim @mailbox_size(to) == (old self).mailbox_size(to)
  claim every address: Address { @status(address) == (old self).status(address) }
  claim @has_one_more_than(old self, to, mail.message, :handed_back(reason))
  claim mail.caller is none or not @is_jammed()

  Mail { message: returned, caller } = take mail
  @undelivered.push_back(Undelivered { to, message: returned, reason })
  @agenda.book_hand_back()  // This comes first, so that it's ahead of the caller's resume.
  if caller is some(waiting) {
    @lines.leave(waiting.chain)
    @end_call(waiting, :undelivered(reason))
  }
}

fn Directory.end_call(edit self, caller: Caller<Address>, end: CallEnd) {
  proved require @chains.has_in_hand(caller) and @lines.queued_at(caller.chain) is none
  claim identical(@chains, (old @chains).with_call(caller, :call_ended))
  claim every address: Address { @status(address) == (old self).status(address) }
  claim @has_same_mail_as(old self)
  claim not @is_jammed()

  prove @chains.stack(caller.chain).waiting_at(caller.address).last()?.id == caller.id
  prove share_of(@residents, caller.address, caller.chain).waiting.last()?.id == caller.id
  prove @residents.get(caller.address) is some(found) and found.entity.is_waiting_in(caller.id)
  edit resident = @residents.get(caller.address) else panic("an entity with an open call is loaded")
  resident.entity.end_call(caller.id, end)
  @chains = proof_only(@chains.with_call(caller, :call_ended))
  rebook(edit @agenda, edit @places, caller.address, edit resident, @options)
}

// Has to follow any change that may give an entity an order, or that order would never be given.
fn rebook<Address: Key + Copy + Owned, Message: Owned>(
  edit agenda: Agenda<Address>,
  edit places: Places<Address>,
  address: Address,
  edit resident: Resident<Address, Message>,
  options: Options,
) {
  proved require agenda.has_booking(address, resident.booking)
  proved require resident.booking is not :ready
    or resident.entity.due(options, places.pins.has(address)) is :now
  proved require agenda.alarm_count() < 1 << 32
  proved require places.limit is none
    or resident.entity.is_asleep()
    or places.standing(address) is :holding(_)

  claim identical(resident.entity, old resident.entity)
    and identical(places.pins.addresses, old places.pins.addresses)
  claim agenda.has_booking(address, resident.booking)
    and agenda.keeps_bookings_of(old agenda, address)
  claim agenda.keeps_line_of(old agenda)
    and agenda.hand_back_count() == (old agenda).hand_back_count()
  claim booked_for(resident.booking) == resident.entity.due(options, places.pins.has(address))
  claim agenda.alarm_count() - Int(resident.booking is :alarm(_))
    == (old agenda).alarm_count() - Int(old resident.booking is :alarm(_))

  agenda.book(
    address,
    edit resident.booking,
    resident.entity.due(options, places.pins.has(address)),
  )
  note_stage(edit places, address, resident.entity)
}

// Says whose order is next. Under a limit, the places order loads and early retirements, in turns
// with the agenda. Either way an entity is taken out of the agenda, so its booking has to be reset.
inline fn choose_next<Address: Key + Copy + Owned, Message: Owned>(
  edit agenda: Agenda<Address>,
  places: Places<Address>,
  residents: Map<Address, Resident<Address, Message>>,
  now: MonotonicTime,
) -> Entry<Address>? {
  proved require every address: Address {
    agenda.has_booking(address, residents.get(address)?.booking else :unbooked)
  }

  proved require if places.next() is some(address) {
    residents.get(address) is some(resident) and resident.booking is not :ready
  }

  proved require agenda.alarm_count() < 1 << 32
  claim (result is not none) == (places.next() is not none or (old agenda).wait_time(now) == 0s)
  claim agenda.has_moved_up_from(old agenda, result)
  claim 0
    <= agenda.hand_back_count()
    == (old agenda).hand_back_count() - Int(result is some(:hand_back))
  claim if result is some(:entity(address)) {
    residents.get(address) is some(resident)
      and (places.next() == address or resident.booking is not :unbooked)
      and agenda.has_booking(address, :unbooked)
      and agenda.keeps_bookings_of(old agenda, address)
      and agenda.alarm_count() == (old agenda).alarm_count() - Int(resident.booking is :alarm(_))
  }

  if places.next() is some(address) and agenda.lets_places_go_next(now) {
    var booking = residents[address].booking
    agenda.book(address, edit booking, :after_report)
    return :entity(address)
  }

  agenda.pop(now)
}

// The entity has just been given the order. If that's a turn, its chain is no longer queued.
inline fn note_turn<Address: Key + Copy + Owned, Message: Owned>(
  edit lines: Lines<Address>,
  edit chains: ProofOnly<Chains<Address>>,
  entity: Entity<Address, Message>,
  order: Order<Address, Message>,
) {
  proved require if order is :run(turn, _) { lines.can_grant(turn.address, turn.chain) }
  proved require if order is :run(turn, _) | :resume(turn, _) {
    chains.stack(turn.chain).can_grant(turn, entity.share_of(turn.chain))
  }

  claim if order is :run(turn, _) | :resume(turn, _) {
    identical(chains, (old chains).after_grant(turn))
      and (old chains).stack(turn.chain).keeps_shares_in_grant(turn, entity.share_of(turn.chain))
  } else {
    identical(chains, old chains)
  }

  claim if order is :run(turn, _) {
    lines.is_after_grant(old lines, turn.address, turn.chain)
  } else {
    identical(lines, old lines)
  }

  if order is :run(turn, _) {
    lines.leave(turn.chain)
    lines.note_holder(proof_only(turn.address), proof_only(turn.chain))
  }

  if order is :run(turn, _) | :resume(turn, _) {
    proof grant_keeps_shares(chains.stack(turn.chain), turn, entity.share_of(turn.chain))
    chains = proof_only(chains.after_grant(turn))
  }
}

// The entity has just been given the order. If that unloads it, any mail waits for a place again.
fn note_order<Address: Key + Copy + Owned, Message: Owned>(
  edit places: Places<Address>,
  address: Address,
  entity: Entity<Address, Message>,
  order: Order<Address, Message>,
) {
  proved require (order is :unload(_)) == entity.is_asleep() and entity.stage() != :blocked
  proved require if order is :load(_) {
    entity.stage() == :loading and places.can_admit(address)
  } else {
    places.can_release(address)
  }

  claim places.has_standings_of(
    old places,
    address,
    if entity.stage() is some(stage) {
      :holding(stage)
    } else if entity.mailbox_size() > 0 {
      :waiting
    } else {
      :absent
    },
  )
  claim places.held == old places.held + Int(order is :load(_)) - Int(order is :unload(_))
  claim places.limit == old places.limit and not places.is_jammed()
  claim places.has_no_more_late_than(old places, none)

  match order {
    :load(_) => places.admit(address)
    :unload(_) => {
      places.release(address)
      if entity.mailbox_size() > 0 {
        places.wait(address, entity.earliest_caller(), was_just_unloaded: true)
      }
    }
    else => note_stage(edit places, address, entity)
  }
}

// It's inline, so that a directory with no limit pays for just the one test.
inline fn note_stage<Address: Key + Copy + Owned, Message: Owned>(
  edit places: Places<Address>,
  address: Address,
  entity: Entity<Address, Message>,
) {
  if places.limit is not none and entity.activity() is some(activity) {
    places.note(address, activity)
  }
}

fn holder_of<Address: Key + Owned, Message: Owned>(
  residents: Map<Address, Resident<Address, Message>>,
  address: Address,
) -> Chain? {
  (try residents.get(address)).entity.holder()
}
