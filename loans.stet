// The places that busy entities have given up, and want back.
//
// An entity that's unloaded with mail begins to wait. If another busy one made room for it, that
// one would wait too, and so on through the whole directory. So the place is only lent, and counts
// as being freed while a borrower runs the mail that it was loaded for.
import ./counters { next_number }
import ./seat { Seat }

internal type Loans<Address: Key + Copy + Owned> {
  count: Int = 0,
  // Any of them stands for any loan, since a lent place may go to an earlier lender.
  borrowers: Set<Address> = Set(),
}
  claim @count >= 0

internal fn Loans.new() -> Loans<Address> { Loans {} }

// How many places count as being freed. One that's `free` is about to have a borrower.
internal fn Loans.coming_back(self, free: Int) -> Int {
  proved require free >= 0
  claim result == min(@count, free + @borrowers.size)

  free + min(@count - free, @borrowers.size)
}

// Whether the entity needn't be chosen to leave: it has mail, and a lent place is coming back for
// each of the places that are still `needed`.
internal fn Loans.spare(self, seat: Seat, needed: Int, free: Int) -> Bool {
  proved require free >= 0

  seat.has_mail() and needed <= @coming_back(free)
}

internal fn Loans.add(edit self) { @count = next_number(@count) }

internal fn Loans.keep_at_most(edit self, most: Size) { @count = min(@count, most) }

// The entity has been given a place.
internal fn Loans.admit(edit self, address: Address) {
  if @count > 0 { @borrowers.add(address) } else { @borrowers = Set() }
}

internal fn Loans.remove_borrower(edit self, address: Address) { @borrowers.swap_remove(address) }
