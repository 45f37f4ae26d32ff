// Says which entity gives the next order, without looking at those that have nothing to do.

// Where an entity stands in the agenda. It's kept beside the entity, which saves a lookup.
internal type Booking = unbooked | ready

internal type Agenda<Address: Owned> { ready: Deque<Address> = Deque() }

internal fn Agenda.new() -> Agenda<Address> { Agenda {} }

// Puts an entity in line, unless it's there already.
internal fn Agenda.book<Address: Owned + Copy>(edit self, address: Address, edit booking: Booking) {
  if booking is :ready { return }
  @ready.push_back(address)
  booking = :ready
}

// Takes the next entity out of the agenda. The caller has to reset its booking.
internal fn Agenda.pop(edit self) -> Address? { @ready.pop_front() }
