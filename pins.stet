// Which addresses are pinned, and which of those pins came too late to hold.
//
// If every pin held, entities that were pinned by turns could keep every place forever. So once an
// entity that has a place is unpinned while places are short, it's too late to pin it again, until
// they no longer are or it has let go of its place.
import ./seats { Seats }

internal type Pins<Address: Key + Copy + Owned> {
  // A pin belongs to the address, whether or not its entity has a place.
  internal readonly addresses: Set<Address> = Set(),
  // Those that it's too late to pin, whether or not they have been pinned again.
  internal readonly too_late: Set<Address> = Set(),
}

internal fn Pins.new() -> Pins<Address> { Pins {} }

internal fn Pins.is_empty(self) -> Bool { @addresses.is_empty() }

// A directory with no pins doesn't hash the address.
internal fn Pins.has(self, address: Address) -> Bool {
  claim result == @addresses.has(address)

  not @is_empty() and @addresses.has(address)
}

internal fn Pins.holds(self, address: Address) -> Bool {
  @has(address) and not @too_late.has(address)
}

internal fn Pins.add(edit self, address: Address) { @addresses.add(address) }

internal fn Pins.remove(edit self, address: Address, has_place_in_shortage: Bool) {
  @addresses.swap_remove(address)
  if has_place_in_shortage { @too_late.add(address) }
}

// The entity has let go of its place, or places are no longer short.
internal fn Pins.end_lateness(edit self, address: Address) { @too_late.swap_remove(address) }

// Whether each seat is right about its pin, and only those with a seat are too late. This is only
// for claims.
internal spec fn Pins.agree_with(self, seats: Seats<Address>) -> Bool {
  every address: Address {
    if seats.has(address) {
      seats.pin_holds(address) == @holds(address)
    } else {
      not @too_late.has(address)
    }
  }
}
