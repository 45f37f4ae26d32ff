// The claims about a directory are written in these terms, which are never compiled.
part of sleepers

internal spec fn Directory.status(self, address: Address) -> Status {
  if @residents.get(address) is some(resident) { resident.entity.status() } else { Status {} }
}

// Whether the two have the same statuses, apart from the one that's given.
spec fn Directory.has_statuses_of(
  self,
  other: Directory<Address, Message>,
  changed: Address,
  status: Status,
) -> Bool {
  every address: Address {
    @status(address) == if address == changed { status } else { other.status(address) }
  }
}

spec fn alarms_booked<Address: Key + Owned, Message: Owned>(
  residents: Map<Address, Resident<Address, Message>>,
) -> Int {
  residents.entry_list().count(entry => entry.value.booking is :alarm(_))
}

spec fn places_taken<Address: Key + Owned, Message: Owned>(
  residents: Map<Address, Resident<Address, Message>>,
) -> Int {
  residents.entry_list().count(entry => not entry.value.entity.is_asleep())
}

spec fn standing_of<Address: Key + Owned, Message: Owned>(
  residents: Map<Address, Resident<Address, Message>>,
  address: Address,
) -> Standing {
  resident = residents.get(address) else return :absent
  if resident.entity.stage() is some(stage) { :holding(stage) } else { :waiting }
}

spec fn is_booked_on_time<Address: Key + Owned, Message: Owned>(
  residents: Map<Address, Resident<Address, Message>>,
  address: Address,
  options: Options,
  pins: Set<Address>,
) -> Bool {
  resident = residents.get(address) else return true
  booked_for(resident.booking) == resident.entity.due(options, pins.has(address))
}

spec fn share_of<Address: Key + Owned, Message: Owned>(
  residents: Map<Address, Resident<Address, Message>>,
  address: Address,
  chain: Chain,
) -> Share<Address> {
  if residents.get(address) is some(resident) { resident.entity.share_of(chain) } else { Share {} }
}

internal spec fn Directory.mailbox_size(self, address: Address) -> Int {
  if @residents.get(address) is some(resident) { resident.entity.mailbox_size() } else { 0 }
}

internal spec fn Directory.orders_ahead_of(self, address: Address) -> Int? {
  @agenda.orders_ahead_of(address)
}

// How many entities are ready for an order, and how many messages are waiting to be handed back.
internal spec fn Directory.backlog(self) -> Int { @agenda.line_size() }

internal spec fn Directory.has_no_call_in_hand(self) -> Bool {
  every chain: Chain { @chains.stack(chain).top is not :in_hand }
}

// How many such messages the directory holds, to deliver or to hand back.
internal spec fn Directory.copies_of(
  self,
  to: Address,
  message: Message,
  location: Location,
) -> Int {
  handed_back = @undelivered.items().count(
    mail => mail.to == to
      and identical(mail.message, message)
      and location.covers(:handed_back(mail.reason))
  )

  handed_back
    + if @residents.get(to) is some(resident) {
      resident.entity.copies_of(message, location)
    } else {
      0
    }
}

internal spec fn Directory.has_one_more_than(
  self,
  other: Directory<Address, Message>,
  to: Address,
  added: Message,
  at: Location,
) -> Bool {
  every address: Address {
    every message: Message {
      every location: Location {
        @copies_of(address, message, location)
          == other.copies_of(address, message, location)
            + Int(address == to and identical(added, message) and location.covers(at))
      }
    }
  }
}

spec fn Directory.has_same_mail_as(self, other: Directory<Address, Message>) -> Bool {
  every to: Address {
    every message: Message {
      every location: Location {
        @copies_of(to, message, location) == other.copies_of(to, message, location)
      }
    }
  }
}

// Whether the two have the same mail, though some that was waiting for a load is now handed back.
spec fn Directory.has_stranded_mail_of(
  self,
  other: Directory<Address, Message>,
  loading: Address,
) -> Bool {
  every to: Address {
    every message: Message {
      every location: Location {
        gained = @copies_of(to, message, location) - other.copies_of(to, message, location)
        match location {
          :mailbox(_) if to == loading => gained <= 0
          :handed_back(:load_failed) if to == loading => gained >= 0
          else => gained == 0
        }
      }
    }
  }
}

// Whether another chain holds the entity, and can't let go of it until this one has moved.
internal spec fn Directory.would_deadlock(self, to: Address, chain: Chain?) -> Bool {
  chain is not none and @status(to).holder != chain and @lines.head_of(to) == chain
}

// Whether every place is held by an entity with an open turn, and only the caller's can go on.
internal spec fn Directory.would_jam(self, caller: Address) -> Bool {
  opaque
  @options.loaded_limit == @places_held() and every address: Address {
    if address != caller and @residents.get(address) is some(resident) {
      resident.entity.is_asleep() or resident.entity.is_blocked()
    }
  }
}

internal spec fn Directory.is_jammed(self) -> Bool { @places.is_jammed() }

internal spec fn Directory.overlooks_pins(self) -> Bool { @places.overlooks_pins() }
internal spec fn Directory.is_pinned(self, address: Address) -> Bool { @places.pins.has(address) }

// Whether a pin would come too late for the entity.
internal spec fn Directory.is_too_late_to_pin(self, address: Address) -> Bool {
  claim if result {
    @is_short_of_places() and @status(address).phase is not :asleep
  }

  @places.is_too_late_to_pin(address)
}

// Whether the two differ only in that one pin. If its entity has a change to save, then every order
// is due just when it was.
spec fn Directory.has_pin_set(
  self,
  other: Directory<Address, Message>,
  changed: Address,
  is_pinned: Bool,
) -> Bool {
  @has_same_mail_as(other)
    and @places.has_no_more_late_than(
      other.places,
      if is_pinned or not other.is_pinned(changed) { none } else { changed },
    )
    and (not other.status(changed).has_unsaved_changes or identical(@agenda, other.agenda))
    and every address: Address {
      @status(address) == other.status(address)
        and @is_pinned(address)
          == if address == changed { is_pinned } else { other.is_pinned(address) }
    }
}

// Whether it's pinned and loaded, and has no mail, no open turn and nothing to save.
internal spec fn Directory.is_pinned_with_nothing_to_do(self, address: Address) -> Bool {
  @is_pinned(address)
    and @status(address) == Status { phase: :awake }
    and @mailbox_size(address) == 0
}

// Whether the directory would be empty but for its pins.
internal spec fn Directory.is_done(self) -> Bool {
  @undelivered.is_empty() and every address: Address {
    not @residents.has(address) or @is_pinned_with_nothing_to_do(address)
  }
}

// Whether an entity is waiting for a place, and each is held by one that's pinned or can't go on.
internal spec fn Directory.is_full_of_pinned_or_blocked(self) -> Bool {
  opaque

  claim result == @places.is_full_of_pinned_or_blocked()

  @options.loaded_limit == @places_held() and @waiting_for_place() > 0 and every address: Address {
    if @residents.get(address) is some(resident) {
      resident.entity.is_asleep() or resident.entity.is_blocked() or @is_pinned(address)
    }
  }
}

// Whether more entities are waiting for a place than there are free ones.
internal spec fn Directory.is_short_of_places(self) -> Bool {
  @options.loaded_limit is some(limit) and @waiting_for_place() > limit - @places_held()
}

// Where new mail goes.
internal spec fn Directory.location_for(self, to: Address, caller: Caller<Address>?) -> Location {
  chain = caller?.chain
  if chain is not none and @status(to).holder == chain { return :mailbox(chain) }
  if @would_deadlock(to, chain) { return :handed_back(:deadlock) }
  if @options.mailbox_limit is some(limit) and @mailbox_size(to) >= limit {
    return :handed_back(:mailbox_full)
  }

  if caller is some(turn) and @would_jam(turn.address) {
    :handed_back(:no_room)
  } else {
    :mailbox(chain)
  }
}
