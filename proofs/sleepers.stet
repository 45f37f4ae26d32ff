// Lemmas for the directory and the laws in proved.stet. Most are about why a directory is never
// stuck.
part of sleepers

// What the places know of an entity that's about to be given an order.
proof fn places_allow_order<Address: Key + Copy + Owned, Message: Owned>(
  directory: Directory<Address, Message>,
  address: Address,
) {
  spec places = directory.places
  spec phase = directory.status(address).phase

  require directory.residents.has(address)
  require phase is not :asleep or places.limit is none or places.next() == address

  claim if phase is :asleep { places.can_admit(address) } else { places.can_release(address) }
  claim if places.is_leaving(address) and phase is :awake { directory.is_short_of_places() }
  claim if places.is_leaving(address) and directory.is_pinned(address) {
    directory.is_too_late_to_pin(address) or directory.is_full_of_pinned_or_blocked()
  }
}

// The directory has no order to give at any time, and the caller has no report to make.
internal spec fn Directory.is_at_rest(self, now: MonotonicTime) -> Bool {
  @wait_time(now) is none and every address: Address { @status(address).awaited() is none }
}

// Unless a pin keeps it, an entity at rest could only be waiting on a call that's queued at another
// one, and so on without end. But every line has an end.
internal proof fn nobody_is_awake_at_rest<Address: Key + Copy + Owned, Message: Owned>(
  directory: Directory<Address, Message>,
  now: MonotonicTime,
  address: Address,
) {
  require directory.has_no_call_in_hand() and directory.is_at_rest(now)
  require not directory.is_jammed() and not directory.overlooks_pins()
  decreases directory.lines.length_from(holder_of(directory.residents, address))
  claim not directory.residents.has(address) or directory.is_pinned_with_nothing_to_do(address)

  if directory.residents.has(address) and not directory.is_pinned_with_nothing_to_do(address) {
    waits_in_line_at_rest(directory, now, address)
    if holder_of(directory.residents, address) is some(chain)
        and directory.lines.queued_at(chain) is some(to) {
      nobody_is_awake_at_rest(directory, now, to)
    }
  }
}

proof fn waits_in_line_at_rest<Address: Key + Copy + Owned, Message: Owned>(
  directory: Directory<Address, Message>,
  now: MonotonicTime,
  address: Address,
) {
  require directory.has_no_call_in_hand() and directory.is_at_rest(now)
  require not directory.is_jammed() and not directory.overlooks_pins()
  require directory.residents.has(address) and not directory.is_pinned_with_nothing_to_do(address)
  claim holder_of(directory.residents, address) is some(chain)
    and directory.lines.queued_at(chain) is some(to)
    and directory.residents.has(to)
    and not directory.is_pinned_with_nothing_to_do(to)

  prove every each: Address {
    if directory.residents.get(each) is some(resident) {
      resident.entity.due(directory.options, directory.places.pins.has(each)) is :after_report
        and directory.status(each).awaited() is none
    }
  }

  // An entity could only be waiting for a place if every place were held, by a turn that's blocked.
  prove every each: Address {
    standing_of(directory.residents, each) is :absent | :waiting | :holding(:blocked)
      or (standing_of(directory.residents, each) is :holding(:resting)
        and directory.is_pinned(each))
  }

  if directory.options.loaded_limit is not none { pins_never_jam(directory.places, address) }

  prove standing_of(directory.residents, address) is not :waiting
  prove holder_of(directory.residents, address) is not none

  if holder_of(directory.residents, address) is some(chain) {
    stack = directory.chains.stack(chain)
    prove not share_of(directory.residents, address, chain).waiting.is_empty()
    prove stack.top is not :nothing
    if stack.top is :running(frame) {
      prove share_of(directory.residents, frame.ticket.address, chain).running is none
    }

    if stack.last_caller() is some(caller) {
      prove not share_of(directory.residents, caller.address, chain).has_call_end
    }

    if stack.top is :posted(to) {
      prove not share_of(directory.residents, to, chain).is_reentry_next
    }
  }
}

internal proof fn is_done_at_rest<Address: Key + Copy + Owned, Message: Owned>(
  directory: Directory<Address, Message>,
  now: MonotonicTime,
) {
  require directory.has_no_call_in_hand() and not directory.is_jammed()
  require not directory.overlooks_pins()
  claim if directory.is_at_rest(now) { directory.is_done() }
  claim if directory.is_at_rest(now)
      and every address: Address { not directory.is_pinned(address) } {
    directory.is_empty()
  }

  if directory.is_at_rest(now) {
    prove every address: Address {
      not directory.residents.has(address) or directory.is_pinned_with_nothing_to_do(address)
    } by {
      nobody_is_awake_at_rest(directory, now, address)
    }
  }
}

internal proof fn anywhere_counts_all<Address: Key + Copy + Owned, Message: Owned>(
  directory: Directory<Address, Message>,
  to: Address,
  message: Message,
  location: Location,
) {
  claim 0
    <= directory.copies_of(to, message, location)
    <= directory.copies_of(to, message, :anywhere)
}

internal proof fn mail_is_in_line<Address: Key + Copy + Owned, Message: Owned>(
  directory: Directory<Address, Message>,
  address: Address,
) {
  require directory.mailbox_size(address) > 0 and not directory.status(address).is_busy()
  require directory.options.loaded_limit is none or directory.status(address).phase is :awake
  claim directory.orders_ahead_of(address) is some(ahead) and 0 <= ahead < 2 * directory.backlog()
}
