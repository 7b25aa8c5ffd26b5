#!/bin/sh
# Checks that a call isn't slowed by the cursors of a list or tree that it doesn't change, and that
# opening or closing a cursor isn't slowed by any.
set -eu

folder=tmp/other_cursors
mkdir -p $folder
trap 'rm -r $folder' EXIT

cat > $folder/main.stet <<'END'
import intrusive { Kind, Layout, Pool, Range, Refusal }

const owner_count = 10_000

data Job { number: Int, owner: Int = 0, deadline: Int = 0 }
type Jobs = ready | blocked | sleeping | owned | numbered

Jobs is Layout {
  Record = Job
  exclusive = [[:ready, :blocked, :sleeping]]

  fn kind(self) -> Kind {
    match self {
      :ready | :blocked => :list
      :sleeping => :tree
      :owned => :lists(owner_count)
      :numbered => :unique_tree
    }
  }

  fn key(self, job: Job) -> Int { if self == :numbered { job.number } else { job.deadline } }
  fn group(self, job: Job) -> Int { job.owner }
}

type Work = fn(edit Pool<Jobs>) fails Refusal

fn time_of(pool: Pool<Jobs>, work: Work) -> Duration {
  var scratch = copy pool
  start = Clock.monotonic()
  work(edit scratch)
  Clock.monotonic() - start
}

// Compares the best of several rounds, since other programs may interrupt some.
fn is_within(factor: Int, name: Str, bare: Pool<Jobs>, watched: Pool<Jobs>, work: Work) -> Bool {
  var usual = 1h, taken = 1h
  for _ in 0..7 {
    usual = min(usual, time_of(bare, work))
    taken = min(taken, time_of(watched, work))
  }

  Console.print("{name}: {taken}, against {usual} with no cursors")
  taken <= usual * factor
}

fn is_quick_with_a_cursor_for_each_owner() -> Bool {
  var bare = Pool<Jobs>.new(10 * owner_count + 1)
  for number in 0..10 * owner_count {
    _ = bare.add(Job { number, owner: number % owner_count }, [:owned])
  }

  var watched = copy bare
  for owner in 0..owner_count { _ = watched.step_forward(watched.open_cursor(:owned, owner)) }
  is_within(5, "adding and removing 100,000 jobs", bare, watched, (edit pool) => {
    for number in 0..100_000 {
      _ = pool.remove(pool.add(Job { number, owner: number % owner_count }, [:owned]))
    }
  })
}

fn is_quick_to_remove_a_million() -> Bool {
  var bare = Pool<Jobs>.new(1_000_000)
  for number in 0..1_000_000 { _ = bare.add(Job { number, deadline: number }, [:sleeping]) }
  var watched = copy bare
  for _ in 0..10_000 { _ = watched.open_cursor(:ready) }
  is_within(3, "removing a range of a million", bare, watched, (edit pool) => {
    if pool.remove_range(Range { tree: :sleeping }) != 1_000_000 { panic("that's all the jobs") }
  })
}

type Closing = oldest_first | newest_first

fn is_quick_to_open_and_close(closing: Closing) -> Bool {
  taken = time_of(Pool.new(9), (edit pool) => {
    var cursors = List.filled_by(100_000, _ => pool.open_cursor(:ready))
    if closing == :newest_first { cursors.reverse() }
    for cursor in take cursors { pool.close_cursor(cursor) }
  })

  Console.print("opening 100,000 cursors and closing them, {closing}: {taken}")
  taken < 1s
}

fn main() -> u8 {
  var results: List<Bool> = [is_quick_with_a_cursor_for_each_owner(), is_quick_to_remove_a_million()]
  for closing in Closing.all { results.push(is_quick_to_open_and_close(closing)) }
  u8(results.has(false))
}
END

stet build $folder/main.stet -o $folder/main
$folder/main
