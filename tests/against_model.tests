// Makes the same random calls on a pool and on the model, and compares what they give.

import ./draws { Drawn }
import ./jobs { Jobs }
import ./parcels { Parcels }
import ./trial { Trial, room }

test "a pool with 1-byte links agrees with the model" (seed: u64) {
  var trial = Trial<Jobs>.new(seed)
  trial.run(calls: 300)
}

test "a pool with 2-byte links agrees with the model" (seed: u64) {
  var trial = Trial<Jobs>.new(seed, filler_count: 250)
  trial.run(calls: 300)
}

test "a pool with 3-byte links agrees with the model" {
  var trial = Trial<Jobs>.new(seed: 1, filler_count: 65_530)
  trial.run(calls: 3000)
}

test "parcels with 1-byte links agree with the model" (seed: u64) {
  var trial = Trial<Parcels>.new(seed)
  trial.run(calls: 300)
}

test "parcels with wider links agree with the model" {
  var trial = Trial<Parcels>.new(seed: 1, filler_count: each(250, 65_530))
  trial.run(calls: 3000)
}

test "ranges of a crowded pool of jobs agree with the model" (seed: u64) {
  run_crowded_ranges(Trial<Jobs>.new(seed))
}

test "ranges of a crowded pool of parcels agree with the model" (seed: u64) {
  run_crowded_ranges(Trial<Parcels>.new(seed))
}

// Other trials' ranges are short. This fills the collections first, and then looks at where every
// cursor has ended up.
fn run_crowded_ranges<L: Drawn>(take trial: Trial<L>) {
  for _ in 0..40 {
    for _ in 0..4 {
      trial.add()
      for _ in 0..3 { trial.join() }
      trial.step_cursor()
    }

    trial.reopen_cursor()
    trial.any_range_call()
    trial.compare()
    trial.compare_steps()
  }
}

test "batches of jobs agree with the model" (seed: u64) { run_batches(Trial<Jobs>.new(seed)) }
test "batches of parcels agree with the model" (seed: u64) { run_batches(Trial<Parcels>.new(seed)) }

test "batches with wider links agree with the model" {
  run_batches(Trial<Parcels>.new(seed: 1, filler_count: each(250, 65_530)))
}

// Empties the pool between batches of random calls. Cursors and old ids are kept for the next one.
fn run_batches<L: Drawn>(take trial: Trial<L>) {
  for _ in 0..6 {
    for _ in 0..trial.rng.below(4 * room) { trial.add() }
    trial.compare_steps()
    for _ in 0..trial.cursor_count { trial.reopen_cursor() }
    trial.run(calls: trial.rng.below(50))
    trial.clear()
  }
}

// In other trials, cursors seldom share a list or tree, and a closed one's place is soon taken.
test "cursors keep their places while many others come and go" (seed: u64) {
  var trial = Trial<Jobs>.new(seed, cursor_count: 30)
  for _ in 0..3 {
    for _ in 0..12 {
      for _ in 0..3 { trial.add() }
      for _ in 0..trial.rng.below(20) { trial.reopen_cursor() }
      for _ in 0..trial.rng.below(20) { trial.close_cursor(trial.rng.below(trial.cursor_count)) }
      for _ in 0..trial.rng.below(20) { trial.restart_cursor() }
      trial.run(calls: 4)
      trial.compare_steps()
    }

    trial.clear()
  }
}
