import ./jobs { Job, Jobs, five_jobs, numbers, owner_count }

const sorted_and_owned: List<Jobs> = [:sleeping, :owned, :by_deadline, :by_number]

test "a new key moves a record in each tree that uses it, and in no other" {
  var (pool, ids) = five_jobs(sorted_and_owned)
  pool.update(ids[1], (edit job) => job.deadline = 20)
  expect numbers(pool, :sleeping) == [2, 3, 1, 4, 5]
    and numbers(pool, :by_deadline) == [2, 3, 1, 4, 5]
  expect numbers(pool, :by_number) == [1, 2, 3, 4, 5] and numbers(pool, :owned, 0) == [1, 3, 5]
}

test "a record whose key is unchanged keeps its turn among equal keys" {
  var (pool, ids) = five_jobs(sorted_and_owned)
  pool.update(ids[2], (edit job) => job.number = 9)
  expect numbers(pool, :by_deadline) == [1, 9, 3, 4, 5]
    and numbers(pool, :by_number) == [1, 3, 4, 5, 9]
}

test "a new group moves a record to the back of that list" {
  var (pool, ids) = five_jobs(sorted_and_owned)
  pool.update(ids[1], (edit job) => job.owner = 1)
  expect numbers(pool, :owned, 0) == [3, 5] and numbers(pool, :owned, 1) == [2, 4, 1]
}

data Declined {}

test "an update that's refused or fails changes nothing, even in the other collections" {
  var (pool, ids) = five_jobs(sorted_and_owned)
  before = pool
  duplicate = Job { number: 4, owner: 1, deadline: 99 }
  expect pool.set(ids[1], duplicate) fails :duplicate_key(Int(Jobs.by_number))
  ownerless = Job { number: 9, owner: owner_count, deadline: 99 }
  expect pool.set(ids[1], ownerless) fails :no_such_group(Int(Jobs.owned), owner_count)
  expect pool.update(ids[1], (edit job) => {
    job.deadline = 99
    fail Declined {}
  }) fails Declined {}

  expect pool == before
}

test "a collection has no say over a record that isn't in it" {
  var (pool, ids) = five_jobs(sorted_and_owned)
  pool.leave(ids[1], :by_number)
  pool.leave(ids[1], :owned)
  pool.set(ids[1], Job { number: 4, owner: -1 })
  expect pool.remove(ids[1]) == Job { number: 4, owner: -1 }
  expect pool.set(ids[1], Job { number: 1 }) fails :removed
  expect numbers(pool, :by_number) == [2, 3, 4, 5]
}
