// Says which entity gives the next order, without looking at those that have nothing to do.
import sorted { SortedMap }

// When an entity will have an order to give, if nothing else happens to it.
internal type Due = now | at(MonotonicTime) | after_report

// Where an entity stands in the agenda. It's kept beside the entity, which saves a lookup.
internal type Booking = unbooked | ready | alarm(Alarm)

// A time, and a number that tells apart the alarms that are set for it.
internal type Alarm = (MonotonicTime, Int)

internal type Agenda<Address: Owned> {
  ready: Deque<Address> = Deque(),
  alarms: SortedMap<Alarm, Address> = SortedMap.new(),
  alarms_set: Int = 0,
  was_last_an_alarm: Bool = false,
}

internal fn Agenda.new() -> Agenda<Address> { Agenda {} }

// Replaces an entity's booking. One that's ready keeps its place in line, since nothing but giving
// its order can make it stop being ready.
internal fn Agenda.book<Address: Owned + Copy>(
  edit self,
  address: Address,
  edit booking: Booking,
  due: Due,
) {
  match booking {
    :ready => return
    :alarm(alarm) => _ = @alarms.remove(alarm)
    :unbooked => {}
  }

  match due {
    :now => {
      @ready.push_back(address)
      booking = :ready
    }
    :at(time) => {
      @alarms_set += 1
      _ = @alarms.put((time, @alarms_set), address)
      booking = :alarm((time, @alarms_set))
    }
    :after_report => booking = :unbooked
  }
}

// Takes an entity that's due out of the agenda. The caller has to reset its booking.
//
// The line and the alarms take turns, so that endless mail can't put off saves, and a million
// entities that go idle together can't hold up the mail.
internal fn Agenda.pop(edit self, now: MonotonicTime) -> Address? {
  is_alarm_due = @next_alarm() is some(time) and time <= now
  @was_last_an_alarm = is_alarm_due and (@ready.is_empty() or not @was_last_an_alarm)
  if not @was_last_an_alarm { return @ready.pop_front() }
  alarm = try @alarms.pop_first()
  alarm.value
}

// How long it is until `pop` has something to return, or none if the agenda is empty.
internal fn Agenda.wait_time(self, now: MonotonicTime) -> Duration? {
  if @ready.is_empty() { max(try @next_alarm() - now, 0s) } else { 0s }
}

fn Agenda.next_alarm(self) -> MonotonicTime? { @alarms.first()?.key.0 }
