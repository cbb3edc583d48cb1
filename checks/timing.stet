// How the checks time their work.

pub data TooSlow { what: Text, time: Duration }

pub fn time_of<E>(work: fn() fails E) -> Duration {
  start = Clock.monotonic()
  work()
  Clock.monotonic() - start
}

// Fails if the work takes longer than the limit, and otherwise prints its time.
pub fn check_time<E>(what: Str, limit: Duration, work: fn() fails E) {
  time = time_of(work)
  if time > limit { fail TooSlow { what, time } }
  Console.print("{what}: {time.ms()} ms")
}
