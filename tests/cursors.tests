import intrusive { Id, Pool }
import ./jobs { Job, Jobs, cursor_on, five_jobs, numbers }

const queued: List<Jobs> = [:ready, :by_deadline]

test "cursors survive the removal of their record and both of its neighbors" {
  var (pool, ids) = five_jobs(queued)
  collection = each(Jobs.ready, Jobs.by_deadline)
  ahead = cursor_on(edit pool, ids[3], collection)
  back = cursor_on(edit pool, ids[3], collection)
  expect pool.current(ahead) == ids[3]
  for number in [3, 2, 4] { _ = pool.remove(ids[number]) }

  // These take the three slots that were just vacated.
  for number in 6..9 { _ = pool.add(Job { number }, [:blocked]) }
  expect pool.current(ahead) is none
  expect pool.step_forward(ahead) == ids[5] and pool.step_backward(back) == ids[1]
}

test "in a tree, a cursor keeps its place by the key that its record had" {
  var (pool, ids) = five_jobs(queued)
  ahead = cursor_on(edit pool, ids[4], :by_deadline)
  back = cursor_on(edit pool, ids[4], :by_deadline)
  pool.update(ids[4], (edit job) => job.deadline = 99)
  earlier = pool.add(Job { number: 6, deadline: 29 }, [:by_deadline])
  equal = pool.add(Job { number: 7, deadline: 30 }, [:by_deadline])
  expect pool.step_forward(ahead) == equal and pool.step_backward(back) == earlier
}

test "a cursor that has run out finds what's added later" {
  var pool = Pool<Jobs>.new(9)
  cursor = pool.open_cursor(:ready)
  for number in 0..3 {
    expect pool.step_forward(cursor) is none
    id = pool.add(Job { number }, [:ready])
    expect pool.step_forward(cursor) == id
    _ = pool.remove(id)
  }
}

test "a walk can move each record to a collection that shares its links" {
  var (pool, ids) = five_jobs(queued), visited = List<Id<Jobs>>()
  pool.walk(:ready, (edit jobs, id) => {
    visited.push(id)
    jobs.move(id, :ready, :sleeping)
  })

  expect visited == ids.values()
  expect numbers(pool, :sleeping) == [1, 2, 3, 4, 5] and pool.count(:ready) == 0
}

test "no cursor is left behind by closing them in any order, or by a walk that fails" {
  var (pool, _) = five_jobs(queued)
  before = pool
  first = pool.open_cursor(:ready)
  second = pool.open_cursor(:owned, 1)
  pool.close_cursor(first)
  expect pool.walk(:ready, (edit jobs, id) => jobs.join(id, :blocked)) fails :excluded_by(
    Int(Jobs.ready)
  )
  pool.close_cursor(second)
  expect pool == before
}

test "a walk that ends leaves no cursor behind" {
  var (pool, _) = five_jobs(queued)
  before = pool
  pool.walk(:ready, (edit _, _) => {})
  expect pool == before
}

test "any number of cursors survive the removal of one record" {
  var (pool, ids) = five_jobs(queued)
  cursors = List.filled_by(300, _ => cursor_on(edit pool, ids[3], :ready))
  _ = pool.remove(ids[3])
  _ = pool.add(Job { number: 6 }, [:blocked])
  for cursor in cursors {
    expect pool.current(cursor) is none and pool.step_forward(cursor) == ids[4]
  }
}
