import intrusive { Cursor, Pool }
import ./jobs { Job, Jobs, cursor_on, five_jobs }

// Steps a cursor to the end, and returns the numbers of the jobs that it met.
fn numbers_ahead(edit pool: Pool<Jobs>, cursor: Cursor<Jobs>) -> List<Int> {
  var met = List<Int>()
  while pool.step_forward(cursor) is some(id) {
    met.push((pool.get(id) else panic("it's in the pool")).number)
  }

  met
}

test "a cursor that was kept over emptying sees the whole next batch once it's restarted" {
  var (pool, ids) = five_jobs()
  cursor = cursor_on(edit pool, ids[5], :sleeping)
  pool.clear()
  for i, deadline in [5, 40, 45] { _ = pool.add(Job { number: i + 6, deadline }, [:sleeping]) }
  expect numbers_ahead(edit pool, cursor) == [7, 8]
  pool.restart_cursor(cursor, :sleeping)
  expect pool.current(cursor) is none and numbers_ahead(edit pool, cursor) == [6, 7, 8]
}

test "a restarted cursor follows its new collection, and no other cursor moves" {
  var (pool, ids) = five_jobs()
  first = cursor_on(edit pool, ids[2], :sleeping)
  second = cursor_on(edit pool, ids[2], :sleeping)
  expect pool.restart_cursor_at(first, ids[3], :owned) and pool.current(first) == ids[3]
  for number in [3, 2] { _ = pool.remove(ids[number]) }
  expect pool.current(first) is none and pool.current(second) is none
  expect pool.step_forward(first) == ids[5] and pool.step_forward(second) == ids[4]
  pool.restart_cursor_at_key(first, :sleeping, 25)
  expect pool.step_backward(first) == ids[1] and pool.current(second) == ids[4]
}

test "a cursor stays as it was if the record isn't in the collection" {
  var (pool, ids) = five_jobs()
  cursor = cursor_on(edit pool, ids[2], :sleeping)
  _ = pool.remove(ids[5])
  (id, collection) = each((ids[2], Jobs.ready), (ids[5], Jobs.sleeping))
  expect not pool.restart_cursor_at(cursor, id, collection)
  expect pool.current(cursor) == ids[2] and pool.step_forward(cursor) == ids[3]
}

test "a cursor can be restarted in any group" {
  var (pool, ids) = five_jobs()
  cursor = cursor_on(edit pool, ids[2], :sleeping)
  groups: List<List<Int>> = [[1, 3, 5], [2, 4], []]
  for group, numbers in groups {
    pool.restart_cursor(cursor, :owned, group)
    expect numbers_ahead(edit pool, cursor) == numbers
  }
}
