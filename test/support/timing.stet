// How the scripts time the package.

pub fn time_of<E>(work: fn() fails E) -> Duration fails E {
  start = Clock.monotonic()
  work()
  Clock.monotonic() - start
}

// The time of what's being tested, and of what it's compared with.
pub data Times { taken: Duration, usual: Duration }

// Whether one time is less than `factor` times the other. `measure` is given the number of the
// round, and the best of each time counts, since other programs may interrupt some rounds.
pub fn is_within<E>(factor: Int, name: Str, rounds: Int, measure: fn(Int) -> Times fails E) -> Bool
    fails E {
  var taken = 1h, usual = 1h
  for round in 0..rounds {
    times = measure(round)
    taken = min(taken, times.taken)
    usual = min(usual, times.usual)
  }

  Console.print("{name}: {taken}, against {usual}")
  taken < usual * factor
}
