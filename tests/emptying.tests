import intrusive { Pool }
import ./jobs { Job, Jobs, cursor_on, five_jobs, numbers, usual, usual_job }

fn is_empty(pool: Pool<Jobs>, collection: Jobs, group: Int? = none) -> Bool {
  pool.count(collection, group) == 0
    and pool.first(collection, group) is none
    and pool.last(collection, group) is none
}

fn usual_are_empty(pool: Pool<Jobs>) -> Bool {
  is_empty(pool, :sleeping)
    and is_empty(pool, :by_number)
    and is_empty(pool, :owned, 0)
    and is_empty(pool, :owned, 1)
}

test "an emptied pool has no records, and keeps its shape" {
  var (pool, _) = five_jobs(capacity: 5)
  slot_size = pool.slot_size()
  expect pool.clear() == 5
  expect pool.size() == 0 and pool.ids().count() == 0
  expect is_empty(pool, :ready) and usual_are_empty(pool)
  expect pool.find(:by_number, 3) is none
  expect pool.capacity() == 5 and pool.link_width() == 1 and pool.slot_size() == slot_size
}

test "emptying counts records that are in no collection, but not removed ones" {
  var (pool, ids) = five_jobs(capacity: 5)
  _ = pool.remove(ids[2])
  for collection in usual { pool.leave(ids[3], collection) }
  pool.move(ids[4], :sleeping, :ready)
  expect pool.clear() == 4 and is_empty(pool, :ready)
  expect pool.clear() == 0
}

test "emptying a new pool returns 0" {
  var pool = Pool<Jobs>.new(each(0, 5))
  expect pool.clear() == 0
}

test "an emptied pool takes the same keys again, up to its capacity" {
  var (pool, _) = five_jobs(capacity: 5)
  pool.clear()
  for number in [5, 4, 3, 2, 1] { _ = pool.add(usual_job(number), usual) }
  expect numbers(pool, :sleeping) == [1, 3, 2, 4, 5]
    and numbers(pool, :by_number) == [1, 2, 3, 4, 5]
  expect numbers(pool, :owned, 0) == [5, 3, 1] and numbers(pool, :owned, 1) == [4, 2]
  expect pool.add(Job { number: 6 }, usual) fails :full
}

test "a record of the next batch is in just the collections that it joins" {
  var (pool, _) = five_jobs(capacity: 5)
  pool.clear()
  id = pool.add(Job { number: 6, owner: 1, deadline: 15 })
  expect pool.size() == 1 and not Jobs.all.any(collection => pool.is_in(id, collection))
  pool.join(id, :ready)
  expect numbers(pool, :ready) == [6] and usual_are_empty(pool)
}

test "a pool at the edge of a link width can be filled and emptied again and again" {
  capacity = each(255, 256, 65_536)
  var pool = Pool<Jobs>.new(u32(capacity))
  for _ in 0..3 {
    for number in 0..capacity {
      _ = pool.add(Job { number, owner: number % 2, deadline: number % 100 }, usual)
    }

    expect pool.clear() == capacity
  }
}

test "no id of an earlier batch finds a record, even after a smaller batch" {
  var (pool, ids) = five_jobs(capacity: 5), earlier = ids.values()
  _ = pool.remove(ids[each(1..=5)])
  for size in [0, 2, 5, 1, 5] {
    pool.clear()
    batch = List.filled_by(size, i => pool.add(usual_job(i + 1), usual))
    for id in earlier {
      expect not pool.has(id) and not pool.is_in(id, :sleeping) and pool.remove(id) is none
      expect pool.join(id, :ready) fails :removed
    }

    expect pool.size() == size
    earlier += batch
  }
}

test "a cursor in a list goes on to the next batch" {
  var (pool, ids) = five_jobs(capacity: 5)
  cursor = cursor_on(edit pool, ids[3], :owned)
  if each(false, true) { _ = pool.remove(ids[3]) }
  pool.clear()
  expect pool.current(cursor) is none
  expect pool.step_forward(cursor) is none and pool.step_backward(cursor) is none
  batch = List.filled_by(5, i => pool.add(usual_job(i + 1), usual))
  expect pool.current(cursor) is none and pool.step_forward(cursor) == batch[0]
  pool.close_cursor(cursor)
}

test "a cursor in a tree keeps its place by its key, and one that hasn't started has none" {
  var (pool, ids) = five_jobs(capacity: 5)
  on_record = cursor_on(edit pool, ids[4], :sleeping)
  at_key = pool.open_cursor_at_key(:sleeping, 15)
  unstarted = pool.open_cursor(:sleeping)
  pool.clear()
  batch = List.filled_by(5, i => pool.add(usual_job(i + 1), usual))
  expect pool.step_forward(on_record) == batch[3]
  expect pool.step_backward(at_key) == batch[0]
  expect pool.step_backward(unstarted) == batch[4]
}

test "a walk ends if its visitor empties the pool" {
  var (pool, _) = five_jobs(capacity: 5), counts = List<Int>()
  pool.walk(:by_number, (edit jobs, _) => counts.push(jobs.clear()))
  expect counts == [5]
}
