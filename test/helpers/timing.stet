// Holds a job, or a million rounds of one, to a time limit.

const rounds = 1_000_000

data TooSlow { job: Text, took: Duration }

// The limit is for all of the rounds together. This gives up as soon as the time has run out.
pub fn repeat_within<E>(limit: Duration, job: Str, round: fn() fails E) {
  start = Clock.monotonic()
  for _ in 0..rounds {
    round()
    took = Clock.monotonic() - start
    if took >= limit { fail TooSlow { job, took } }
  }

  Log.line("{job} took {Clock.monotonic() - start}")
}

pub fn run_within<E>(limit: Duration, job: Str, work: fn() fails E) {
  start = Clock.monotonic()
  work()
  took = Clock.monotonic() - start
  if took >= limit { fail TooSlow { job, took } }
  Log.line("{job} took {took}")
}
