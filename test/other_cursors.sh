#!/bin/sh
# Checks that a call isn't slowed by the cursors of a list or tree that it doesn't change, and that
# opening, restarting or closing a cursor isn't slowed by any.
. test/support/scratch.sh

build_and_run <<'END'
import intrusive { Id, Pool, Range, Refusal }
import random
import /test/support/jobs { Job, Jobs, owner_count }
import /test/support/timing { Times, is_within, time_of }

type Work = fn(edit Pool<Jobs>) fails Refusal

fn time_on_copy(pool: Pool<Jobs>, work: Work) -> Duration {
  var scratch = copy pool

  // A copy has no room to spare, so its next cursor has to move all the others.
  scratch.close_cursor(scratch.open_cursor(:ready))
  time_of(() => work(edit scratch))
}

fn is_unslowed(factor: Int, name: Str, bare: Pool<Jobs>, watched: Pool<Jobs>, work: Work) -> Bool {
  is_within(factor, "{name}, with cursors and without", rounds: 7, _ => {
    Times { taken: time_on_copy(watched, work), usual: time_on_copy(bare, work) }
  })
}

fn is_quick_with_a_cursor_for_each_owner() -> Bool {
  var bare = Pool<Jobs>.new(10 * owner_count + 1)
  for number in 0..10 * owner_count {
    _ = bare.add(Job { number, owner: number % owner_count }, [:owned])
  }

  var watched = copy bare
  for owner in 0..owner_count { _ = watched.step_forward(watched.open_cursor(:owned, owner)) }
  is_unslowed(5, "adding and removing 100,000 jobs", bare, watched, (edit pool) => {
    for number in 0..100_000 {
      _ = pool.remove(pool.add(Job { number, owner: number % owner_count }, [:owned]))
    }
  })
}

fn is_quick_to_remove_a_million() -> Bool {
  var bare = Pool<Jobs>.new(1_000_000)
  for number in 0..1_000_000 { _ = bare.add(Job { number, deadline: number }, [:sleeping]) }
  var watched = copy bare
  for _ in 0..10_000 { _ = watched.open_cursor(:ready) }
  is_unslowed(3, "removing a range of a million", bare, watched, (edit pool) => {
    if pool.remove_range(Range { tree: :sleeping }) != 1_000_000 { panic("that's all the jobs") }
  })
}

type Closing = oldest_first | newest_first | shuffled

fn is_quick_to_open_and_close(closing: Closing) -> Bool {
  var rng = random.new(1)
  taken = time_on_copy(Pool.new(9), (edit pool) => {
    var cursors = List.filled_by(100_000, _ => pool.open_cursor(:ready))
    match closing {
      :oldest_first => {}
      :newest_first => cursors.reverse()
      :shuffled => rng.shuffle(edit cursors)
    }

    for cursor in take cursors { pool.close_cursor(cursor) }
  })

  Console.print("opening 100,000 cursors and closing them, {closing}: {taken}")
  taken < 1s
}

// A list or a tree.
type Row = (Jobs, Int?)

const rows: List<Row> = [
  (:ready, none),
  (:blocked, none),
  (:sleeping, none),
  (:owned, 0),
  (:owned, 1),
  (:by_number, none),
]

// Each kind of call, with the only rows whose cursors may slow it.
table Call       | changes: List<Row> {
  add_and_remove | [(:blocked, none), (:owned, 1)]
  leave_and_join | [(:owned, 0)]
  move           | [(:sleeping, none), (:blocked, none)]
  change_key     | [(:sleeping, none)]
  change_group   | [(:owned, 0), (:owned, 1)]
  remove_range   | [(:by_number, none)]
  move_range     | [(:sleeping, none), (:ready, none)]
  rejoin_range   | [(:by_number, none)]
  update_range   | [(:sleeping, none)]
  walk           | []
  restart        | []
}

// The job is in sleeping, owned and by_number, before and after.
fn make(call: Call, edit pool: Pool<Jobs>, id: Id<Jobs>) fails Refusal {
  match call {
    :add_and_remove => _ = pool.remove(pool.add(Job { number: 2, owner: 1 }, [:blocked, :owned]))
    :leave_and_join => {
      pool.leave(id, :owned)
      pool.join(id, :owned)
    }
    :move => {
      pool.move(id, :sleeping, :blocked)
      pool.move(id, :blocked, :sleeping)
    }
    :change_key => pool.update(id, (edit job) => job.deadline += 1)
    :change_group => pool.update(id, (edit job) => job.owner = 1 - job.owner)
    :remove_range => {
      _ = pool.add(Job { number: 2 }, [:by_number])
      pool.remove_range(Range { tree: :by_number, lower: :included(2) })
    }
    :move_range => {
      pool.move_range(Range { tree: :sleeping }, :ready)
      pool.move(id, :ready, :sleeping)
    }
    :rejoin_range => pool.move_range(Range { tree: :by_number }, :by_number)
    :update_range => pool.update_range(Range { tree: :by_number }, (edit job) => job.deadline += 1)
    :walk => pool.walk(:sleeping, (edit _, _) => {})
    :restart => {
      cursor = pool.open_cursor(:ready)
      pool.restart_cursor(cursor, :owned, 1)
      _ = pool.restart_cursor_at(cursor, id, :by_number)
      pool.restart_cursor_at_key(cursor, :sleeping, 0)
      pool.close_cursor(cursor)
    }
  }
}

// A call that went through one row's cursors would be a hundred times slower or more, so a limit of
// 10 times leaves room for a busy machine.
fn is_quick_beside_cursors(call: Call) -> Bool {
  var bare = Pool<Jobs>.new(9)
  id = bare.add(Job { number: 1 }, [:sleeping, :owned, :by_number])
  var watched = copy bare
  for (collection, group) in rows {
    if call.changes.has((collection, group)) { continue }
    for i in 0..10_000 {
      cursor = watched.open_cursor(collection, group)
      if i % 2 == 0 { _ = watched.step_forward(cursor) }
    }
  }

  is_unslowed(10, "{call}", bare, watched, (edit pool) => {
    for _ in 0..10_000 { make(call, edit pool, id) }
  })
}

fn main() -> u8 {
  var results = List<Bool>()
  for call in Call.all { results.push(is_quick_beside_cursors(call)) }
  for closing in Closing.all { results.push(is_quick_to_open_and_close(closing)) }
  results.push(is_quick_with_a_cursor_for_each_owner())
  results.push(is_quick_to_remove_a_million())
  u8(results.has(false))
}
END
