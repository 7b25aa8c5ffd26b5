import intrusive { Pool, Range }
import ./jobs { Job, Jobs, between, cursor_on, five_jobs, numbers, owner_count }

fn deadlines(pool: Pool<Jobs>) -> List<Int> {
  pool.members(:sleeping).map(((_, job)) => job.deadline)
}

test "a range is read in order or in reverse, and counted" {
  (pool, ids) = five_jobs()
  cases: List<(Range<Jobs>, List<Int>)> = [
    (between(:sleeping, 20, 30), [2, 3, 4]),
    (Range { tree: :sleeping, lower: :excluded(20) }, [4, 5]),
    (Range { tree: :sleeping, upper: :excluded(20) }, [1]),
    (Range { tree: :sleeping }, [1, 2, 3, 4, 5]),
    (between(:sleeping, 30, 20), []),
    (Range { tree: :sleeping, lower: :included(20), upper: :excluded(20) }, []),
    (Range { tree: :sleeping, lower: :excluded(20), upper: :excluded(20) }, []),
    (Range { tree: :sleeping, lower: :excluded(Int.max_value()) }, []),
    (between(:sleeping, Int.min_value(), Int.max_value()), [1, 2, 3, 4, 5]),
    (Range { tree: :by_deadline }, []),
  ]
  (range, expected) = each(cases)
  members = expected.map(number => (ids[number], pool.get(ids[number]) else panic("it was added")))
  expect pool.members_in(range).list() == members
  expect pool.reversed_members_in(range).list() == members.reversed()
  expect pool.count_in(range) == expected.size
}

test "a cursor that's opened at a key has that key's records ahead of it" {
  var (pool, ids) = five_jobs()
  ahead = pool.open_cursor_at_key(:sleeping, 20)
  back = pool.open_cursor_at_key(:sleeping, 20)
  expect pool.current(ahead) is none and pool.current(back) is none
  expect pool.step_forward(ahead) == ids[2] and pool.step_backward(back) == ids[1]
}

test "a cursor's key decides which side of it a new record is on" {
  var (pool, _) = five_jobs()
  ahead = pool.open_cursor_at_key(:sleeping, 25)
  back = pool.open_cursor_at_key(:sleeping, 25)
  smaller = pool.add(Job { number: 6, owner: 0, deadline: 22 }, [:sleeping])
  equal = pool.add(Job { number: 7, owner: 0, deadline: 25 }, [:sleeping])
  expect pool.step_forward(ahead) == equal and pool.step_backward(back) == smaller
}

test "a cursor at a key of an empty tree waits there" {
  var (pool, ids) = five_jobs([:owned])
  (tree, key) = each((Jobs.by_deadline, 25), (Jobs.by_number, 3))
  cursor = pool.open_cursor_at_key(tree, key)
  expect pool.step_forward(cursor) is none and pool.step_backward(cursor) is none
  for number in [5, 1, 4, 2] { pool.join(ids[number], tree) }
  expect pool.step_forward(cursor) == ids[4]
}

test "removing a range takes its records out of the pool, and cursors carry on" {
  var (pool, ids) = five_jobs()
  cursor = cursor_on(edit pool, ids[3], :owned)
  expect pool.remove_range(between(:sleeping, 20, 30)) == 3
  expect pool.ids().list() == [ids[1], ids[5]] and pool.count(:owned, 1) == 0
  for number in [2, 3, 4] { expect pool.get(ids[number]) is none }
  expect pool.step_forward(cursor) == ids[5]
}

test "removing an empty range does nothing" {
  var (pool, _) = five_jobs()
  before = pool
  range = each<Range<Jobs>>(between(:sleeping, 30, 20), Range {
    tree: :sleeping,
    lower: :included(20),
    upper: :excluded(20),
  })

  expect pool.remove_range(range) == 0 and pool == before
}

test "moving a range wakes its jobs in order, and a cursor stays behind" {
  var (pool, ids) = five_jobs()
  cursor = cursor_on(edit pool, ids[2], :sleeping)
  expect pool.move_range(Range { tree: :sleeping, upper: :included(20) }, :ready) == 3
  expect numbers(pool, :ready) == [1, 2, 3] and numbers(pool, :sleeping) == [4, 5]
  expect numbers(pool, :owned, 0) == [1, 3, 5] and numbers(pool, :owned, 1) == [2, 4]
  expect numbers(pool, :by_number) == [1, 2, 3, 4, 5]
  expect pool.current(cursor) is none and pool.step_forward(cursor) == ids[4]
}

test "a range can't bring the same key into a unique tree twice" {
  var (pool, ids) = five_jobs([:sleeping, :owned])
  pool.update(ids[3], (edit job) => job.number = 2)
  cursor = cursor_on(edit pool, ids[1], :sleeping)
  before = pool
  all = Range<Jobs> { tree: :sleeping }
  expect pool.move_range(all, :by_number) fails :duplicate_key(Int(Jobs.by_number))
  expect pool.count(:by_number) == 0 and numbers(pool, :sleeping) == [1, 2, 2, 4, 5]
  expect pool.current(cursor) == ids[1] and pool == before
}

test "no record of a range moves if the last one is excluded" {
  var (pool, ids) = five_jobs()
  for number in [1, 2] { pool.leave(ids[number], :sleeping) }
  before = pool
  expect pool.move_range(between(:by_number, 1, 3), :ready) fails :excluded_by(Int(Jobs.sleeping))
  expect pool.count(:ready) == 0 and numbers(pool, :by_number) == [1, 2, 3, 4, 5]
  expect pool == before
}

test "a range's records go to the back of their own groups, if those all exist" {
  var (pool, ids) = five_jobs()
  for number in [1, 2, 3] { pool.leave(ids[number], :owned) }
  pool.update(ids[3], (edit job) => job.owner = owner_count)
  range = between(:by_number, 1, 3)
  expect pool.move_range(range, :owned) fails :no_such_group(Int(Jobs.owned), owner_count)
  expect pool.move_range(between(:by_number, 1, 2), :owned) == 2
  expect numbers(pool, :owned, 0) == [5, 1] and numbers(pool, :owned, 1) == [4, 2]
}

test "a range that moves into its own tree keeps its order, and a cursor goes before its equals" {
  var (pool, ids) = five_jobs()
  cursor = cursor_on(edit pool, ids[3], :sleeping)
  expect pool.move_range(between(:sleeping, 10, 30), :sleeping) == 4
  expect numbers(pool, :sleeping) == [1, 2, 3, 4, 5]
  expect pool.current(cursor) is none and pool.step_forward(cursor) == ids[2]
}

test "moving a range into its own tree leaves a cursor where single moves would" {
  var (pool, ids) = five_jobs()
  id = ids[each(1..=5)]
  cursor = cursor_on(edit pool, id, :sleeping)
  if each(false, true) { _ = pool.remove(id) }
  range = between(:sleeping, each(10, 20, 30), each(10, 20, 30))
  var singly = copy pool
  for (member, _) in pool.members_in(range) { singly.move(member, :sleeping, :sleeping) }
  pool.move_range(range, :sleeping)
  expect pool.members(:sleeping).list() == singly.members(:sleeping).list()
  expect pool.current(cursor) == singly.current(cursor)
  expect pool.step_forward(cursor) == singly.step_forward(cursor)
}

test "records whose keys change go after their new equals, in the range's order" {
  var (pool, _) = five_jobs()
  expect pool.update_range(between(:sleeping, 10, 20), (edit job) => job.deadline += 20) == 3
  expect numbers(pool, :sleeping) == [4, 1, 5, 2, 3] and deadlines(pool) == [30, 30, 40, 40, 40]
}

test "each record is changed once, even if it's put further on in the range" {
  var (pool, _) = five_jobs()
  expect pool.update_range(Range { tree: :sleeping }, (edit job) => job.deadline += 5) == 5
  expect deadlines(pool) == [15, 25, 25, 35, 45]
}

test "a run of unique keys can be shifted" {
  var (pool, _) = five_jobs()
  range = Range<Jobs> { tree: :by_number, lower: :included(2) }
  expect pool.update_range(range, (edit job) => job.number += 1) == 4
  expect numbers(pool, :by_number) == [1, 3, 4, 5, 6]
}

test "two unique keys can be swapped" {
  var (pool, _) = five_jobs()
  range = between(:sleeping, 20, 20)
  expect pool.update_range(range, (edit job) => job.number = 5 - job.number) == 2
  expect numbers(pool, :sleeping) == [1, 3, 2, 4, 5]
    and numbers(pool, :by_number) == [1, 2, 3, 4, 5]
}

test "a change is refused if a unique key would be there twice at the end" {
  var (pool, _) = five_jobs()
  before = pool

  // The key is held outside the range, is new to both, or is kept by a record of the range.
  (low, high, step, least) = each((2, 4, 1, 0), (1, 2, 0, 9), (1, 2, 0, 2))
  expect pool.update_range(between(:by_number, low, high), (edit job) => {
    job.number = max(job.number + step, least)
  }) fails :duplicate_key(Int(Jobs.by_number))

  expect pool == before
}

data Stubborn { number: Int }

test "an edit that fails, or a group that doesn't exist, changes nothing" {
  var (pool, ids) = five_jobs()
  _ = cursor_on(edit pool, ids[1], :sleeping)
  before = pool
  all = Range<Jobs> { tree: :sleeping }
  expect pool.update_range(all, (edit job) => {
    job.deadline += 100
    if job.number == 5 { fail Stubborn { number: 5 } }
  }) fails Stubborn { number: 5 }

  expect deadlines(pool) == [10, 20, 20, 30, 40] and pool == before

  expect pool.update_range(all, (edit job) => job.owner += owner_count - 1) fails :no_such_group(
    Int(Jobs.owned),
    owner_count,
  )
  expect numbers(pool, :owned, 0) == [1, 3, 5] and pool == before
}
