// Short stories that each take several kinds of call, and start from the same five jobs.

import intrusive { Id, Pool, Range, Refusal }
import ./jobs { Job, Jobs, cursor_on, five_jobs, numbers }

fn number_of(pool: Pool<Jobs>, id: Id<Jobs>) -> Int {
  (pool.get(id) else panic("it's in the pool")).number
}

test "a cursor whose job was removed stays between the jobs that are put on either side" {
  var (pool, ids) = five_jobs()
  for number in 1..=5 { pool.move(ids[number], :sleeping, :ready) }
  ahead = cursor_on(edit pool, ids[3], :ready)
  back = cursor_on(edit pool, ids[3], :ready)
  _ = pool.remove(ids[3])
  for number in [6, 7] { ids[number] = pool.add(Job { number }) }
  pool.join(ids[6], :ready, :after(ids[2]))
  pool.join(ids[7], :ready, :before(ids[4]))
  expect numbers(pool, :ready) == [1, 2, 6, 7, 4, 5]
  expect pool.step_forward(ahead) == ids[7] and pool.step_backward(back) == ids[6]
}

test "a cursor stays in its owner's list when its job is given to another" {
  var (pool, ids) = five_jobs()
  cursor = cursor_on(edit pool, ids[3], :owned)
  pool.update(ids[3], (edit job) => job.owner = 1)
  expect numbers(pool, :owned, 1) == [2, 4, 3] and pool.current(cursor) is none
  expect pool.step_forward(cursor) == ids[5] and pool.step_forward(cursor) is none
  expect pool.current(cursor) == ids[5] and pool.step_backward(cursor) == ids[1]
}

test "a walk meets a job again if it's put further on" {
  var (pool, _) = five_jobs(), met = List<Int>()
  pool.walk(:sleeping, (edit jobs, id) => {
    met.push(number_of(jobs, id))
    jobs.update(id, (edit job) => if job.deadline == 10 { job.deadline = 35 })
  })

  expect met == [1, 2, 3, 4, 1, 5] and numbers(pool, :sleeping) == [2, 3, 4, 1, 5]
}

test "a walk doesn't meet the jobs that a walk inside it has removed" {
  var (pool, ids) = five_jobs(), met = List<Int>()
  pool.walk(:sleeping, (edit jobs, id) => {
    job = jobs.get(id) else panic("it's in the pool")
    met.push(job.number)
    jobs.walk(:owned, job.owner, (edit inner, other) => if other != id { _ = inner.remove(other) })
  })

  expect met == [1, 2] and pool.ids().list() == [ids[1], ids[2]]
}

data Declined {}

test "an edit's failure comes before a refusal of its earlier results" {
  var (pool, _) = five_jobs()
  before = pool
  all = Range<Jobs> { tree: :sleeping }
  expect pool.update_range(all, (edit job) => {
    if job.number == 5 { fail Declined {} }
    job.number = 7
  }) fails Declined {}

  expect pool == before
  expect pool.update_range(all, (edit job) => job.number = 7) fails :duplicate_key(
    Int(Jobs.by_number)
  )
  expect pool == before
}

test "a range moves from one tree to another, by either call" {
  var (pool, ids) = five_jobs()
  for number in [1, 2] { pool.leave(ids[number], :sleeping) }
  lowest = Range<Jobs> { tree: :by_number, upper: :included(2) }
  expect pool.move_range_without_allocating(lowest, :sleeping) == 2
  expect numbers(pool, :sleeping) == [1, 3, 2, 4, 5] and numbers(pool, :by_number) == [3, 4, 5]
  expect pool.move_range(Range { tree: :sleeping, upper: :excluded(20) }, :by_number) == 1
  expect numbers(pool, :sleeping) == [3, 2, 4, 5] and numbers(pool, :by_number) == [1, 3, 4, 5]
}

fn refusal_of(call: fn() fails Refusal) -> Text? {
  call() catch refusal { return "{refusal}" }
  none
}

test "a refusal's text says what was in the way" {
  var (pool, ids) = five_jobs()
  id = ids[1]
  expect refusal_of(() => pool.join(id, :ready))
    == "the record is in collection 2, and can't be in both"
  expect refusal_of(() => pool.join(id, :sleeping)) == "the record is already in collection 2"
  expect refusal_of(() => pool.move(id, :ready, :blocked)) == "the record isn't in collection 0"
  _ = pool.remove(id)
  expect refusal_of(() => pool.join(id, :ready)) == "the record has been removed"
}
