// Adds one to any number or count that the proofs have no bound for, such as a ticket's number or
// the count of loans. None may wrap, and this leaves them all a single place to panic.

internal fn next_number(last: Int) -> Int { last.checked_add(1) else out_of_numbers() }

// The only panic that the proofs leave. At a billion a second, it would take 292 years to reach.
internal fn out_of_numbers() -> never { panic("the directory has used 2^63 numbers") }
