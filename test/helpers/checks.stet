// What a script uses in place of a test's `expect`.
import sleepers { StaleTicket }

pub fn check(is_true: Bool, what: Str) {
  if not is_true { panic("expected that {what}") }
}

pub fn timed(what: Str, count: Int, work: fn(Int) fails StaleTicket) {
  start = Clock.monotonic()
  work(count)
  Console.print("{count.with_commas()} {what}: {(Clock.monotonic() - start).ms()} ms")
}
