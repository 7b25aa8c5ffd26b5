#!/bin/sh
# Checks that emptying a pool takes time by its last batch, and not by its capacity or an earlier
# batch. If it went through a million slots each time, the small batches would take minutes.
. test/support/scratch.sh

build_and_run <<'END'
import intrusive { Id, Pool }
import /test/support/jobs { Job, Jobs }
import /test/support/timing { Times, is_within, time_of }

const capacity = 1_000_000
const batch_count = 100_000

fn add_batch(edit pool: Pool<Jobs>, size: Int) {
  for number in 0..size {
    job = Job { number, owner: number % 2, deadline: number }
    _ = pool.add(job, [:sleeping, :owned, :by_number])
  }
}

fn time_to_empty(full: Pool<Jobs>, empty: fn(edit Pool<Jobs>)) -> Duration {
  var pool = copy full
  taken = time_of(() => empty(edit pool))
  if pool.size() != 0 { panic("the pool has been emptied") }
  taken
}

fn is_quicker_than_removing(full: Pool<Jobs>) -> Bool {
  ids: List<Id<Jobs>> = full.ids().list()
  is_within(1, "emptying {ids.size}, and removing each", rounds: 5, _ => Times {
    taken: time_to_empty(full, (edit pool) => _ = pool.clear()),
    usual: time_to_empty(full, (edit pool) => { for id in ids { _ = pool.remove(id) } }),
  })
}

fn is_quick_for_small_batches(take pool: Pool<Jobs>) -> Bool {
  if pool.clear() != capacity { panic("the pool was full") }
  taken = time_of(() => {
    for _ in 0..batch_count {
      add_batch(edit pool, 10)
      if pool.clear() != 10 { panic("the batch has ten jobs") }
    }
  })

  Console.print("adding and emptying {batch_count} batches of ten: {taken}")
  taken < 10s
}

fn main() -> u8 {
  var pool = Pool<Jobs>.new(capacity)
  add_batch(edit pool, capacity)
  u8(not (is_quicker_than_removing(pool) and is_quick_for_small_batches(pool)))
}
END
