import intrusive { Id, Pool }
import ./jobs { Job, Jobs, numbers }

// Jobs 0 to 4, with the deadlines 0, 10, 20, 30 and 40.
fn five_jobs() -> (Pool<Jobs>, List<Id<Jobs>>) {
  var pool = Pool<Jobs>.new(9)
  ids = List.filled_by(5, number => pool.add(Job { number, deadline: number * 10 }, [
    :ready,
    :by_deadline,
  ]))
  (pool, ids)
}

test "cursors survive the removal of their record and both of its neighbors" {
  var (pool, ids) = five_jobs()
  collection = each(Jobs.ready, Jobs.by_deadline)
  ahead = pool.open_cursor_at(ids[2], collection) else panic("it's a member")
  back = pool.open_cursor_at(ids[2], collection) else panic("it's a member")
  expect pool.current(ahead) == ids[2]
  for number in [2, 1, 3] { _ = pool.remove(ids[number]) }

  // These take the three slots that were just vacated.
  for number in 5..8 { _ = pool.add(Job { number }, [:blocked]) }
  expect pool.current(ahead) is none
  expect pool.step_forward(ahead) == ids[4] and pool.step_backward(back) == ids[0]
}

test "in a tree, a cursor keeps its place by the key that its record had" {
  var (pool, ids) = five_jobs()
  ahead = pool.open_cursor_at(ids[2], :by_deadline) else panic("it's a member")
  back = pool.open_cursor_at(ids[2], :by_deadline) else panic("it's a member")
  pool.update(ids[2], (edit job) => job.deadline = 99)
  earlier = pool.add(Job { number: 5, deadline: 19 }, [:by_deadline])
  equal = pool.add(Job { number: 6, deadline: 20 }, [:by_deadline])
  expect pool.step_forward(ahead) == equal and pool.step_backward(back) == earlier
}

test "a cursor that has run out finds what's added later" {
  var pool = Pool<Jobs>.new(9)
  cursor = pool.open_cursor(:ready)
  for number in 0..3 {
    expect pool.step_forward(cursor) is none
    id = pool.add(Job { number }, [:ready])
    expect pool.step_forward(cursor) == id
    _ = pool.remove(id)
  }
}

test "a walk can move each record to a collection that shares its links" {
  var (pool, ids) = five_jobs(), visited = List<Id<Jobs>>()
  pool.walk(:ready, (edit jobs, id) => {
    visited.push(id)
    jobs.move(id, :ready, :sleeping)
  })

  expect visited == ids and numbers(pool, :sleeping) == [0, 1, 2, 3, 4] and pool.count(:ready) == 0
}

test "no cursor is left behind by closing them in any order, or by a walk that fails" {
  var (pool, _) = five_jobs()
  before = pool
  first = pool.open_cursor(:ready)
  second = pool.open_cursor(:owned, 1)
  pool.close_cursor(first)
  expect pool.walk(:ready, (edit jobs, id) => jobs.join(id, :blocked)) fails :excluded_by(
    Int(Jobs.ready)
  )
  pool.close_cursor(second)
  expect pool == before
}

test "a walk that ends leaves no cursor behind" {
  var (pool, _) = five_jobs()
  before = pool
  pool.walk(:ready, (edit _, _) => {})
  expect pool == before
}

test "any number of cursors survive the removal of one record" {
  var (pool, ids) = five_jobs()
  cursors =
    List.filled_by(300, _ => pool.open_cursor_at(ids[2], :ready) else panic("it's a member"))
  _ = pool.remove(ids[2])
  _ = pool.add(Job { number: 5 }, [:blocked])
  for cursor in cursors {
    expect pool.current(cursor) is none and pool.step_forward(cursor) == ids[3]
  }
}
