#!/bin/sh
# Checks that each call which README.md says never allocates passes the compiler's check for that,
# in a program that imports the package. It begins with the README's `wake`.
. test/support/importer.sh

extend_example 'claim never allocates' <<'END'
fn move_numbers(edit pool: Pool<Jobs>, low: Int, high: Int, to: Jobs) -> Int {
  claim never allocates

  range = Range<Jobs> { tree: :by_number, lower: :included(low), upper: :included(high) }
  pool.move_range_without_allocating(range, to)
}

fn change_one(edit pool: Pool<Jobs>) {
  claim never allocates

  job = Job { number: 9, owner: 0, deadline: 50 }
  id = pool.add(job, [:sleeping, :by_number])
  pool.join(id, :owned, :front)
  pool.move(id, :sleeping, :blocked)
  pool.set(id, job)
  pool.update(id, (edit values) => values.owner = 1)
  pool.leave(id, :owned)
  _ = pool.remove(id)
}

fn read_and_remove(edit pool: Pool<Jobs>, range: Range<Jobs>) -> Int {
  claim never allocates

  var count = pool.count_in(range)
  for _ in pool.members_in(range) { count += 1 }
  for _ in pool.reversed_members_in(range) { count += 1 }
  count + pool.remove_range(range) + pool.clear()
}

fn use_and_close(edit pool: Pool<Jobs>, take cursor: intrusive.Cursor<Jobs>) {
  claim never allocates

  pool.restart_cursor_at_key(cursor, :sleeping, 25)
  if pool.step_forward(cursor) is some(id) { _ = pool.restart_cursor_at(cursor, id, :owned) }
  _ = (pool.step_backward(cursor), pool.current(cursor))
  pool.close_cursor(cursor)
}

fn drain(edit pool: Pool<Jobs>, cursor: intrusive.Cursor<Jobs>, collection: Jobs) -> Int {
  claim never allocates

  pool.restart_cursor(cursor, collection)
  var count = 0
  while pool.step_forward(cursor) is some(id) {
    _ = pool.remove(id)
    count += 1
  }

  count
}

fn five_jobs() -> Pool<Jobs> {
  var pool = Pool<Jobs>.new(9)
  for i, deadline in [10, 20, 20, 30, 40] {
    job = Job { number: u32(i + 1), owner: u8(i % 2), deadline }
    _ = pool.add(job, [:sleeping, :owned, :by_number])
  }

  pool
}

fn numbers(pool: Pool<Jobs>, collection: Jobs) -> List<u32> {
  pool.members(collection).map(((_, job)) => job.number)
}

fn try_an_excluded_move() {
  var pool = five_jobs()
  for number in [1, 2] {
    pool.leave(pool.find(:by_number, number) else panic("it was added"), :sleeping)
  }

  _ = move_numbers(edit pool, 1, 3, :ready) catch :excluded_by(rival) {
    Console.print("in {Jobs.all[rival]}: {numbers(pool, :ready)}, {numbers(pool, :by_number)}")
  }
}

fn drain_the_next_batch() {
  var pool = five_jobs()
  cursor = pool.open_cursor(:sleeping)
  _ = pool.step_backward(cursor)
  pool.clear()
  for i, deadline in [5, 40, 45] {
    _ = pool.add(Job { number: u32(i + 6), owner: 0, deadline }, [:sleeping])
  }

  Console.print("drained {drain(edit pool, cursor, :sleeping)}, leaving {pool.size()}")
}

// Only the code that's built is checked, so this has to call each function.
fn main() {
  var pool = five_jobs()
  Console.print("woke {wake(edit pool, 20)}: {numbers(pool, :ready)}, {numbers(pool, :sleeping)}")
  try_an_excluded_move()
  drain_the_next_batch()

  put_off(edit pool, start: 30, end: 40, delay: 5)
  change_one(edit pool)
  use_and_close(edit pool, pool.open_cursor(:ready))
  _ = read_and_remove(edit pool, Range { tree: :sleeping })
}
END

stet prove
stet run src/main.stet > printed
diff - printed <<'END'
woke 3: [1, 2, 3], [4, 5]
in sleeping: [], [1, 2, 3, 4, 5]
drained 3, leaving 0
END
