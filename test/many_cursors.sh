#!/bin/sh
# Checks that a closed cursor slows nothing. A call that goes through 20,000 of them is hundreds of
# times slower, so a limit of 10 times leaves room for a busy machine.
set -eu

folder=tmp/many_cursors
mkdir -p $folder
trap 'rm -r $folder' EXIT

cat > $folder/main.stet <<'END'
import intrusive { Kind, Layout, Pool }

const many = 20_000

type Numbers = queue

Numbers is Layout {
  Record = Int
  fn kind(self) -> Kind { :list }
}

// A pool that has had this many cursors at once, and still has one of them.
fn pool_after(count: Int, kept: Int) -> Pool<Numbers> {
  var pool = Pool<Numbers>.new(9)
  _ = pool.add(0, [:queue])
  cursors = List.filled_by(count, _ => pool.open_cursor(:queue))
  for i, cursor in take cursors {
    if i != kept { pool.close_cursor(cursor) }
  }

  pool
}

// The best of many short rounds, since other programs may interrupt some.
fn best_time(take pool: Pool<Numbers>, call: fn(edit Pool<Numbers>)) -> Duration {
  var best = 1h
  for _ in 0..20 {
    start = Clock.monotonic()
    for _ in 0..4000 { call(edit pool) }
    best = min(best, Clock.monotonic() - start)
  }

  best
}

fn is_quick(name: Str, take pool: Pool<Numbers>, call: fn(edit Pool<Numbers>)) -> Bool {
  (usual, taken) = (best_time(pool_after(1, 0), call), best_time(pool, call))
  Console.print("{name}: {taken}, against {usual} if there was only ever one cursor")
  taken <= usual * 10
}

fn change(edit pool: Pool<Numbers>) {
  id = pool.add(1, [:queue]) catch _ { panic("the pool has room") }
  _ = pool.remove(id)
}

// This opens a cursor, steps it and closes it.
fn walk(edit pool: Pool<Numbers>) { pool.walk(:queue, (edit _, _) => {}) }

fn empty(edit pool: Pool<Numbers>) { pool.clear() }

fn main() -> u8 {
  var results = List<Bool>()
  for kept in [0, many / 2, many - 1] {
    pool = pool_after(many, kept)
    results.push(is_quick("a change with cursor {kept} left", pool, change))
    results.push(is_quick("a walk with cursor {kept} left", pool, walk))
    results.push(is_quick("emptying with cursor {kept} left", pool, empty))
  }

  u8(results.has(false))
}
END

stet build $folder/main.stet -o $folder/main
$folder/main
