// The calls that README.md and NOTES.md say will panic.

import intrusive { Cursor, Kind, Layout, Pool, Position, Range, Refusal }
import runtime
import sim
import tasks
import ./jobs { Job, Jobs, owner_count }

// Makes a call on a copy of the pool. Returns the message that it panicked with, if it did.
fn panic_of<L: Layout>(pool: Pool<L>, call: concurrent fn(edit Pool<L>) fails Refusal) -> Text? {
  sim.allow_panics(1)
  tasks.isolated(() => {
    var scratch = copy pool
    call(edit scratch)
  }) catch tasks.StopReport { reason: :panic, .. } {
    return runtime.last_stop()?.message
  }

  none
}

test "a tree can't be given a position" {
  var pool = Pool<Jobs>.new(9)
  tree = each(Jobs.by_deadline, Jobs.by_number)
  member = pool.add(Job { number: 1 }, [tree])
  id = pool.add(Job { number: 2 }, [:ready])
  at = each(Position<Jobs>.front, :before(member), :after(member))
  message = "a tree can't be given a position"
  expect panic_of(pool, (edit jobs) => jobs.join(id, tree, at)) == message
  expect panic_of(pool, (edit jobs) => jobs.move(id, :ready, tree, at)) == message
}

test "a list can't be searched by key, even if it's empty" {
  pool = Pool<Jobs>.new(9)
  list = each(Jobs.ready, Jobs.owned)
  message = "only a tree can be searched by key"
  expect panic_of(pool, (edit jobs) => _ = jobs.find(list, 0)) == message
  expect panic_of(pool, (edit jobs) => _ = jobs.first_at_least(list, 0)) == message
  expect panic_of(pool, (edit jobs) => _ = jobs.last_at_most(list, 0)) == message
  expect panic_of(pool, (edit jobs) => _ = jobs.open_cursor_at_key(list, 0)) == message
  expect panic_of(
    pool,
    (edit jobs) => jobs.restart_cursor_at_key(jobs.open_cursor(:sleeping), list, 0),
  ) == message
}

test "a list has no ranges, not even unbounded or empty ones" {
  pool = Pool<Jobs>.new(9)
  tree = each(Jobs.ready, Jobs.owned)
  range = each(Range { tree }, Range { tree, lower: :included(1), upper: :included(0) })
  message = "only a tree can be searched by key"
  expect panic_of(pool, (edit jobs) => _ = jobs.members_in(range)) == message
  expect panic_of(pool, (edit jobs) => _ = jobs.reversed_members_in(range)) == message
  expect panic_of(pool, (edit jobs) => _ = jobs.count_in(range)) == message
  expect panic_of(pool, (edit jobs) => _ = jobs.remove_range(range)) == message
  expect panic_of(pool, (edit jobs) => _ = jobs.update_range(range, (edit _) => {})) == message
  to = each(tree, Jobs.sleeping)
  expect panic_of(pool, (edit jobs) => _ = jobs.move_range(range, to)) == message
  expect panic_of(pool, (edit jobs) => _ = jobs.move_range_without_allocating(range, to)) == message
}

test "a range can't go into a unique tree without allocating, even if it's empty or there already" {
  var pool = Pool<Jobs>.new(9)
  range = Range { tree: each(Jobs.sleeping, Jobs.by_number) }
  if each(false, true) { _ = pool.add(Job { number: 1 }, [range.tree]) }
  expect panic_of(pool, (edit jobs) => _ = jobs.move_range_without_allocating(range, :by_number))
    == "only move_range can move a range into a unique tree"
}

test "a call needs a group that the collection has, and no group if it has none" {
  pool = Pool<Jobs>.new(9)
  cases: List<(Jobs, Int?, Text?)> = [
    (:ready, 0, "only a collection whose kind is lists(n) has groups"),
    (:by_number, 0, "only a collection whose kind is lists(n) has groups"),
    (:owned, none, "a collection whose kind is lists(n) needs a group"),
    (:owned, -1, "the collection doesn't have this group"),
    (:owned, owner_count, "the collection doesn't have this group"),
    (:owned, owner_count - 1, none),
  ]
  (collection, group, message) = each(cases)
  expect panic_of(pool, (edit jobs) => _ = jobs.count(collection, group)) == message
  expect panic_of(pool, (edit jobs) => _ = jobs.first(collection, group)) == message
  expect panic_of(pool, (edit jobs) => _ = jobs.last(collection, group)) == message
  expect panic_of(pool, (edit jobs) => _ = jobs.members(collection, group)) == message
  expect panic_of(pool, (edit jobs) => _ = jobs.open_cursor(collection, group)) == message
  expect panic_of(
    pool,
    (edit jobs) => jobs.restart_cursor(jobs.open_cursor(:sleeping), collection, group),
  ) == message
  expect panic_of(pool, (edit jobs) => jobs.walk(collection, group, (edit _, _) => {})) == message
}

// Opens a cursor on a copy of the pool. With `in_a_gap`, the pool has a later cursor of its own.
fn foreign_cursor(edit pool: Pool<Jobs>, in_a_gap: Bool) -> Cursor<Jobs> {
  var other = copy pool
  if in_a_gap {
    first = pool.open_cursor(:ready)
    _ = pool.open_cursor(:ready)
    pool.close_cursor(first)
  }

  other.open_cursor(:ready)
}

test "a cursor that the pool doesn't have can't be used, restarted or closed" {
  var pool = Pool<Jobs>.new(9)
  id = pool.add(Job { number: 1 }, [:ready])
  (in_a_gap, call) = (each(false, true), each(0..8))
  message = panic_of(pool, (edit jobs) => {
    cursor = foreign_cursor(edit jobs, in_a_gap)
    match call {
      0 => _ = jobs.current(cursor)
      1 => _ = jobs.step_forward(cursor)
      2 => _ = jobs.step_backward(cursor)
      3 => jobs.restart_cursor(cursor, :ready)
      4 => _ = jobs.restart_cursor_at(cursor, id, :ready)
      5 => _ = jobs.restart_cursor_at(cursor, id, :blocked)
      6 => jobs.restart_cursor_at_key(cursor, :sleeping, 0)
      else => jobs.close_cursor(cursor)
    }
  })

  expect message == "the cursor was opened by another pool"
}

test "a walk's visitor can't put another pool in its pool's place" {
  var pool = Pool<Jobs>.new(9)
  _ = pool.add(Job { number: 1 }, [:ready])
  expect panic_of(pool, (edit jobs) => jobs.walk(:ready, (edit walked, _) => walked = Pool.new(9)))
    == "the cursor was opened by another pool"
}

type Unfinished = sorted | unique | grouped

Unfinished is Layout {
  Record = Int

  fn kind(self) -> Kind {
    match self {
      :sorted => :tree
      :unique => :unique_tree
      :grouped => :lists(2)
    }
  }
}

test "a layout that lacks `key` or `group` panics when the first record joins" {
  var pool = Pool<Unfinished>.new(9)
  id = pool.add(1)
  (collection, message) = each(
    (Unfinished.sorted, "a layout that has a tree has to define `key`"),
    (Unfinished.unique, "a layout that has a tree has to define `key`"),
    (Unfinished.grouped, "a layout that has `lists(n)` has to define `group`"),
  )
  expect panic_of(pool, (edit numbers) => numbers.join(id, collection)) == message
  expect panic_of(pool, (edit numbers) => _ = numbers.add(2, [collection])) == message
}
