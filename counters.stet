// The numbers on tickets, alarms and queued calls. None may be used twice, so they can't wrap.

internal fn next_number(last: Int) -> Int { last.checked_add(1) else out_of_numbers() }

// The only panic that the proofs leave. At a billion a second, it would take 292 years to reach.
internal fn out_of_numbers() -> never { panic("the directory has used 2^63 numbers") }
