#!/bin/sh
# Checks that emptying a pool takes time by its last batch, and not by its capacity or an earlier
# batch. If it went through a million slots each time, the small batches would take minutes.
set -eu

folder=tmp/many_batches
mkdir -p $folder
trap 'rm -r $folder' EXIT

cat > $folder/main.stet <<'END'
import intrusive { Id, Kind, Layout, Pool }

const capacity = 1_000_000
const rounds = 100_000

data Job { number: Int, owner: u8, deadline: Int }
type Jobs = ready | sleeping | owned | numbered

Jobs is Layout {
  Record = Job
  exclusive = [[:ready, :sleeping]]

  fn kind(self) -> Kind {
    match self {
      :ready => :list
      :sleeping => :tree
      :owned => :lists(2)
      :numbered => :unique_tree
    }
  }

  fn key(self, job: Job) -> Int { if self == :numbered { job.number } else { job.deadline } }
  fn group(self, job: Job) -> Int { job.owner }
}

fn add_batch(edit pool: Pool<Jobs>, size: Int) {
  for number in 0..size {
    job = Job { number, owner: u8(number % 2), deadline: number }
    _ = pool.add(job, [:sleeping, :owned, :numbered])
  }
}

// The best of a few rounds, since other programs may interrupt some.
fn best_time(full: Pool<Jobs>, empty: fn(edit Pool<Jobs>)) -> Duration {
  var best = 1h
  for _ in 0..5 {
    var pool = copy full
    start = Clock.monotonic()
    empty(edit pool)
    best = min(best, Clock.monotonic() - start)
    if pool.size() != 0 { panic("the pool has been emptied") }
  }

  best
}

fn is_quicker_than_removing(full: Pool<Jobs>) -> Bool {
  ids: List<Id<Jobs>> = full.ids().list()
  singly = best_time(full, (edit pool) => { for id in ids { _ = pool.remove(id) } })
  together = best_time(full, (edit pool) => _ = pool.clear())
  Console.print("emptying {ids.size}: {together}, against {singly} for single calls")
  together < singly
}

fn is_quick_for_small_batches(take pool: Pool<Jobs>) -> Bool {
  if pool.clear() != capacity { panic("the pool was full") }
  start = Clock.monotonic()
  for _ in 0..rounds {
    add_batch(edit pool, 10)
    if pool.clear() != 10 { panic("the batch has ten jobs") }
  }

  taken = Clock.monotonic() - start
  Console.print("adding and emptying {rounds} batches of ten: {taken}")
  taken < 10s
}

fn main() -> u8 {
  var pool = Pool<Jobs>.new(capacity)
  add_batch(edit pool, capacity)
  u8(not (is_quicker_than_removing(pool) and is_quick_for_small_batches(pool)))
}
END

stet build $folder/main.stet -o $folder/main
$folder/main
