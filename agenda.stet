// Says where the next order comes from, without looking at entities that have nothing to do.
import sorted { SortedMap }
import ./counters { next_number, out_of_numbers }

// When an entity will have an order to give, if nothing else happens to it.
internal type Due = now | at(MonotonicTime) | after_report

// Where an entity stands in the agenda. It's kept beside the entity, which saves a lookup.
internal type Booking = unbooked | ready | alarm(Alarm)

// A time, and a number that tells apart the alarms that are set for it.
internal type Alarm = (MonotonicTime, Int)

// One order to come: an entity's next, or the return of the oldest undelivered message.
internal type Entry<Address> = entity(Address) | hand_back

internal type Agenda<Address: Key + Owned> {
  ready: Deque<Entry<Address>> = Deque(),
  alarms: SortedMap<Alarm, Address> = SortedMap.new(),
  alarms_set: Int = 0,
  was_last_out_of_line: Bool = false,
  have_places_just_gone: Bool = false,
}
  claim @alarms.is_valid()
  claim every alarm in @alarms.entries() { alarm.key.1 <= @alarms_set }

internal fn Agenda.new() -> Agenda<Address> {
  claim every address: Address { result.has_booking(address, :unbooked) }
  claim result.hand_back_count() == 0

  Agenda {}
}

// Replaces an entity's booking. One that's ready keeps its position in line, since nothing but
// giving its order can make it stop being ready.
internal fn Agenda.book<Address: Key + Owned + Copy>(
  edit self,
  address: Address,
  edit booking: Booking,
  due: Due,
) {
  proved require @has_booking(address, booking)
  proved require booking is not :ready or due is :now
  require @alarms.size < 1 << 32  // An entity has one at most, and a Map holds fewer than this.
  claim never panics except [out_of_numbers]
  claim @has_booking(address, booking) and booked_for(booking) == due
  claim @keeps_bookings_of(old self, address)
  claim @hand_back_count() == (old self).hand_back_count()
  claim @keeps_line_of(old self)
  claim @alarm_count() - Int(booking is :alarm(_))
    == (old self).alarm_count() - Int(old booking is :alarm(_))

  match booking {
    :ready => return
    :alarm(alarm) => _ = @alarms.remove(alarm)
    :unbooked => {}
  }

  match due {
    :now => {
      @ready.push_back(:entity(address))
      booking = :ready
    }
    :at(time) => {
      @alarms_set = next_number(@alarms_set)
      _ = @alarms.put((time, @alarms_set), address)
      booking = :alarm((time, @alarms_set))
    }
    :after_report => booking = :unbooked
  }
}

// A hand-back waits in line like any other order. If it went first, a caller that answers each one
// with more mail for a full mailbox would never be given the turn that makes room.
internal fn Agenda.book_hand_back(edit self) {
  claim @hand_back_count() == (old self).hand_back_count() + 1
  claim @keeps_bookings_of(old self, none) and @alarm_count() == (old self).alarm_count()
  claim @keeps_line_of(old self)

  @ready.push_back(:hand_back)
}

// Takes out an entry that's due. If it's an entity's, the caller has to reset its booking.
//
// The line and the alarms take turns, so that endless mail can't put off saves, and a million
// entities that go idle together can't hold up the mail.
internal fn Agenda.pop(edit self, now: MonotonicTime) -> Entry<Address>? {
  claim (result is not none) == ((old self).wait_time(now) == 0s)
  claim @hand_back_count() == (old self).hand_back_count() - Int(result is some(:hand_back))
  claim if result is some(:entity(address)) {
    @keeps_bookings_of(old self, address)
  } else {
    @keeps_bookings_of(old self, none) and @alarm_count() == (old self).alarm_count()
  }

  claim if result is some(:entity(address)) {
    every booking: Booking {
      if (old self).has_booking(address, booking) {
        wait_for(booked_for(booking), now) == 0s
          and @has_booking(address, :unbooked)
          and @alarm_count() == (old self).alarm_count() - Int(booking is :alarm(_))
      }
    }
  }

  claim @has_moved_up_from(old self, result)

  @was_last_out_of_line = @is_alarm_due(now) and (@ready.is_empty() or not @was_last_out_of_line)
  if not @was_last_out_of_line { return @ready.pop_front() }
  alarm = try @alarms.pop_first()
  :entity(alarm.value)
}

// Says whether an order of the places, which isn't in the agenda, may go next. If not, `pop` has an
// entry.
//
// Such orders share the alarms' turns, so they don't slow the line, and nothing shuts them out.
internal fn Agenda.lets_places_go_next(edit self, now: MonotonicTime) -> Bool {
  claim @wait_time(now) == (old self).wait_time(now) and (result or @wait_time(now) == 0s)
  claim @keeps_bookings_of(old self, none) and @alarm_count() == (old self).alarm_count()
  claim @hand_back_count() == (old self).hand_back_count()
  claim if result { @has_moved_up_from(old self, none) } else { @keeps_line_of(old self) }

  if @was_last_out_of_line and not @ready.is_empty() { return false }
  @have_places_just_gone = not (@have_places_just_gone and @is_alarm_due(now))
  if @have_places_just_gone { @was_last_out_of_line = true }
  @have_places_just_gone
}

// How long it is until `pop` has something to return, or none if the agenda is empty.
internal fn Agenda.wait_time(self, now: MonotonicTime) -> Duration? {
  claim every address: Address {
    every booking: Booking {
      if @has_booking(address, booking) and wait_for(booked_for(booking), now) is some(wait) {
        result is some(shortest) and 0s <= shortest <= wait
      }
    }
  }

  claim @hand_back_count() == 0 or result == 0s

  if @ready.is_empty() { max(try @next_alarm() - now, 0s) } else { 0s }
}

fn Agenda.is_alarm_due(self, now: MonotonicTime) -> Bool {
  @next_alarm() is some(time) and time <= now
}

fn Agenda.next_alarm(self) -> MonotonicTime? { @alarms.first()?.key.0 }

// The claims are written in these terms, which are never compiled.

// Whether the entity is in the agenda just where its booking says, and nowhere else.
internal spec fn Agenda.has_booking(self, address: Address, booking: Booking) -> Bool {
  opaque
  @ready.items().count(entry => entry == :entity(address))
      == (if booking is :ready { 1 } else { 0 })
    and (if booking is :alarm(alarm) { @alarms.get(alarm) == address } else { true })
    and every alarm in @alarms.entries() { alarm.value != address or booking == :alarm(alarm.key) }
}

internal spec fn Agenda.keeps_bookings_of(self, other: Agenda<Address>, except: Address?) -> Bool {
  every address: Address {
    every booking: Booking {
      if except != address and other.has_booking(address, booking) {
        @has_booking(address, booking)
      }
    }
  }
}

// The most orders that can come before the entity's, if it's in line.
internal spec fn Agenda.orders_ahead_of(self, address: Address) -> Int? {
  opaque
  2 * (try @ready.items().find(:entity(address))) + Int(not @was_last_out_of_line)
}

internal spec fn Agenda.keeps_line_of(self, other: Agenda<Address>) -> Bool {
  every address: Address {
    if other.orders_ahead_of(address) is some(ahead) { @orders_ahead_of(address) == ahead }
  }
}

// Whether each entity that was in line is nearer to its order, apart from one that was taken out.
internal spec fn Agenda.has_moved_up_from(
  self,
  other: Agenda<Address>,
  taken: Entry<Address>?,
) -> Bool {
  every address: Address {
    if other.orders_ahead_of(address) is some(ahead) and taken != :entity(address) {
      @orders_ahead_of(address) is some(fewer) and 0 <= fewer < ahead
    }
  }
}

internal spec fn Agenda.line_size(self) -> Int { @ready.size }
internal spec fn Agenda.alarm_count(self) -> Int { @alarms.size }

internal spec fn Agenda.hand_back_count(self) -> Int {
  @ready.items().count(entry => entry is :hand_back)
}

internal spec fn booked_for(booking: Booking) -> Due {
  match booking {
    :ready => :now
    :alarm((time, _)) => :at(time)
    :unbooked => :after_report
  }
}

internal spec fn wait_for(due: Due, now: MonotonicTime) -> Duration? {
  match due {
    :now => 0s
    :at(time) => max(time - now, 0s)
    :after_report => none
  }
}
