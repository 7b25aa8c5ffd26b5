#!/bin/sh
# Checks that a closed cursor slows nothing. A call that goes through 20,000 of them is hundreds of
# times slower, so a limit of 10 times leaves room for a busy machine. other_cursors.sh does the same
# for cursors that are still open, in other lists and trees.
. test/support/scratch.sh

build_and_run <<'END'
import intrusive { Kind, Layout, Pool }
import /test/support/timing { Times, is_within, time_of }

const many = 20_000

type Numbers = queue

Numbers is Layout {
  Record = Int
  fn kind(self) -> Kind { :list }
}

// A pool that has had this many cursors at once, and still has one of them.
fn pool_after(count: Int, kept: Int) -> Pool<Numbers> {
  var pool = Pool<Numbers>.new(9)
  _ = pool.add(0, [:queue])
  cursors = List.filled_by(count, _ => pool.open_cursor(:queue))
  for i, cursor in take cursors {
    if i != kept { pool.close_cursor(cursor) }
  }

  pool
}

fn time_calls(edit pool: Pool<Numbers>, call: fn(edit Pool<Numbers>)) -> Duration {
  time_of(() => {
    for _ in 0..4000 { call(edit pool) }
  })
}

fn is_quick(name: Str, take pool: Pool<Numbers>, call: fn(edit Pool<Numbers>)) -> Bool {
  var plain = pool_after(1, 0)
  is_within(10, "{name}, and if there was only ever one", rounds: 20, _ => {
    Times { taken: time_calls(edit pool, call), usual: time_calls(edit plain, call) }
  })
}

fn change(edit pool: Pool<Numbers>) {
  id = pool.add(1, [:queue]) catch _ { panic("the pool has room") }
  _ = pool.remove(id)
}

// This opens a cursor, steps it and closes it.
fn walk(edit pool: Pool<Numbers>) { pool.walk(:queue, (edit _, _) => {}) }

fn empty(edit pool: Pool<Numbers>) { pool.clear() }

fn main() -> u8 {
  var results = List<Bool>()
  for kept in [0, many / 2, many - 1] {
    pool = pool_after(many, kept)
    results.push(is_quick("a change with cursor {kept} left", pool, change))
    results.push(is_quick("a walk with cursor {kept} left", pool, walk))
    results.push(is_quick("emptying with cursor {kept} left", pool, empty))
  }

  u8(results.has(false))
}
END
