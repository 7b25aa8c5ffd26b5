#!/bin/sh
# Checks that a range call's time goes by its range and not by the pool. One that went through all
# of a million records would be thousands of times slower than ten single calls, so a limit of 10
# times leaves room for a busy machine. It then makes each call on the whole million.
. test/support/scratch.sh

build_and_run <<'END'
import intrusive { Id, Pool, Range, Refusal }
import /test/support/jobs { Job, Jobs }
import /test/support/timing { Times, is_within, time_of }

const size = 1_000_000

type Call = count | wake | book | postpone | remove

// The ids are in the order of their deadlines, which is unlike that of their slots and numbers.
fn full_pool() -> (Pool<Jobs>, List<Id<Jobs>>) {
  var pool = Pool<Jobs>.new(size)
  for i in 0..size {
    job = Job { number: i * 2, owner: i % 2, deadline: i * 618_033 % size * 2 }
    _ = pool.add(job, [:sleeping, :owned, :by_number])
  }

  ids = pool.members(:sleeping).map(((id, _)) => id)
  (pool, ids)
}

// This moves the job in each collection that it's in.
fn postpone(edit job: Job) {
  job.number += 1
  job.owner = 1 - job.owner
  job.deadline += 1
}

fn on_range(edit pool: Pool<Jobs>, call: Call, range: Range<Jobs>) -> Int fails Refusal {
  match call {
    :count => pool.count_in(range)
    :wake => pool.move_range(range, :ready)
    :book => pool.move_range(range, :booked)
    :postpone => pool.update_range(range, postpone)
    :remove => pool.remove_range(range)
  }
}

fn on_one(edit pool: Pool<Jobs>, call: Call, id: Id<Jobs>, rank: Int) fails Refusal {
  match call {
    :count => if pool.find(:sleeping, rank * 2) != id { panic("that's its deadline") }
    :wake => pool.move(id, :sleeping, :ready)
    :book => pool.move(id, :sleeping, :booked)
    :postpone => pool.update(id, postpone)
    :remove => _ = pool.remove(id)
  }
}

// Each of a round's 200 calls gets ten ranks of its own, from the one that it's given.
fn time_round(round: Int, offset: Int, call: fn(Int) fails Refusal) -> Duration {
  time_of(() => {
    for i in 0..200 { call(i * 5000 + round * 200 + offset) }
  })
}

fn is_quick_for_ten(take pool: Pool<Jobs>, ids: [Id<Jobs>], call: Call) -> Bool {
  is_within(10, "{call} ranges of ten, and single jobs", rounds: 20, round => {
    usual = time_round(round, 0, first => {
      for rank in first..first + 10 { on_one(edit pool, call, ids[rank], rank) }
    })

    taken = time_round(round, 100, first => {
      (low, high) = (first * 2, first * 2 + 20)
      range = Range<Jobs> { tree: :sleeping, lower: :included(low), upper: :excluded(high) }
      if on_range(edit pool, call, range) != 10 { panic("the range has ten jobs") }
    })

    Times { taken, usual }
  })
}

fn is_quick_for_all(take pool: Pool<Jobs>, call: Call) -> Bool {
  var count = 0
  taken = time_of(() => count = on_range(edit pool, call, Range { tree: :sleeping }))
  Console.print("{call} {count}: {taken}")
  count == size and taken <= 30s
}

fn main() -> u8 {
  (pool, ids) = full_pool()
  results = Call.all.map(call => {
    is_quick_for_ten(copy pool, ids, call) and is_quick_for_all(copy pool, call)
  })

  u8(results.has(false))
}
END
