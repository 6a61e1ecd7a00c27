// Times the jobs of the scripts in test/.

pub data WrongAnswer { job: Text }
pub data TooSlow { job: Text, took: Duration, limit: Duration }

// Tries a job several times and returns its best time, since other work on the machine can only add
// time. It stops early once a try takes less than `good_enough`.
pub fn best_of<E>(
  tries: Int,
  job: Str,
  is_right: fn() -> Bool fails E,
  good_enough: Duration = 0s,
) -> Duration {
  var best = 1h
  for _ in 0..tries {
    started = Clock.monotonic()
    if not is_right() { fail WrongAnswer { job } }
    best = min(best, Clock.monotonic() - started)
    if best < good_enough { break }
  }

  best
}

pub fn print_time(job: Str, took: Duration) { Console.print("{took.ms()} ms: {job}") }

pub fn check_limit(job: Str, took: Duration, limit: Duration) {
  if took >= limit { fail TooSlow { job, took, limit } }
}
