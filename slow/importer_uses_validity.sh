#!/bin/sh
# Checks that a program which imports the package can use its rules, in a function that's given a
# pool. Its first two functions are the README's. Run it from the package's folder. It takes a few
# minutes.
. test/support/importer.sh

extend_example 'fn block(' <<'END'
// Each call that changes a pool has to leave it valid for the user's next one, even if it fails.
fn change_one(edit pool: Pool<Jobs>, job: Job) {
  claim if (old pool).is_valid() { pool.is_valid() }

  id = pool.add(job, [:sleeping])
  pool.join(id, :by_number)
  pool.move(id, :sleeping, :ready)
  pool.set(id, job)
  pool.update(id, (edit values) => values.owner = 1)
  pool.leave(id, :ready)
  _ = pool.remove(id)
}

fn change_many(edit pool: Pool<Jobs>, range: intrusive.Range<Jobs>, to: Jobs) {
  claim if (old pool).is_valid() { pool.is_valid() }

  pool.update_range(range, (edit job) => job.owner = 1)
  pool.move_range(range, to)
  pool.move_range_without_allocating(range, to)
  pool.remove_range(range)
  pool.clear()
}

// Cursors leave what's known of the records alone, too.
fn use_cursors(edit pool: Pool<Jobs>, id: Id<Jobs>) {
  spec was = old pool
  claim if was.is_valid() { pool.is_valid() and pool.is_in(id, :ready) == was.is_in(id, :ready) }

  cursor = pool.open_cursor(:ready)
  _ = (pool.open_cursor_at(id, :ready), pool.open_cursor_at_key(:sleeping, 0))
  _ = (pool.step_forward(cursor), pool.step_backward(cursor))
  pool.restart_cursor(cursor, :owned, 0)
  _ = pool.restart_cursor_at(cursor, id, :ready)
  pool.restart_cursor_at_key(cursor, :sleeping, 0)
  pool.close_cursor(cursor)
}

fn drain(edit pool: Pool<Jobs>, cursor: intrusive.Cursor<Jobs>) {
  spec was = old pool
  claim if was.is_valid() { pool.is_valid() }

  while pool.step_forward(cursor) is some(id) {
    invariant if was.is_valid() { pool.is_valid() }

    _ = pool.remove(id)
  }
}

fn drain_by_walking(edit pool: Pool<Jobs>) {
  spec was = old pool
  claim if was.is_valid() { pool.is_valid() }

  pool.walk(:ready, (edit jobs, id) => _ = jobs.remove(id))
}

fn main() {
  var pool = Pool<Jobs>.new(9)
  job = Job { number: 1, owner: 0, deadline: 10 }
  change_one(edit pool, job)
  change_many(edit pool, intrusive.Range { tree: :sleeping }, :ready)
  use_cursors(edit pool, pool.add(job))
  drain(edit pool, pool.open_cursor(:ready))
  drain_by_walking(edit pool)
  Console.print("{starts_blocked(job)}")
}
END

stet prove --thorough
