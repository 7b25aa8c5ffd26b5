import intrusive { Id, Pool }
import ./jobs { Job, Jobs, numbers, owner_count }

// Jobs 0 to 3, with the deadlines 0, 10, 10 and 20.
fn four_jobs() -> (Pool<Jobs>, List<Id<Jobs>>) {
  var pool = Pool<Jobs>.new(9), ids = List<Id<Jobs>>()
  for number, deadline in [0, 10, 10, 20] {
    job = Job { number, deadline, owner: number % 2 }
    ids.push(pool.add(job, [:sleeping, :owned, :by_deadline, :by_number]))
  }

  (pool, ids)
}

test "a new key moves a record in each tree that uses it, and in no other" {
  var (pool, ids) = four_jobs()
  pool.update(ids[0], (edit job) => job.deadline = 10)
  expect numbers(pool, :sleeping) == [1, 2, 0, 3] and numbers(pool, :by_deadline) == [1, 2, 0, 3]
  expect numbers(pool, :by_number) == [0, 1, 2, 3] and numbers(pool, :owned, 0) == [0, 2]
}

test "a record whose key is unchanged keeps its turn among equal keys" {
  var (pool, ids) = four_jobs()
  pool.update(ids[1], (edit job) => job.number = 9)
  expect numbers(pool, :by_deadline) == [0, 9, 2, 3] and numbers(pool, :by_number) == [0, 2, 3, 9]
}

test "a new group moves a record to the back of that list" {
  var (pool, ids) = four_jobs()
  pool.update(ids[0], (edit job) => job.owner = 1)
  expect numbers(pool, :owned, 0) == [2] and numbers(pool, :owned, 1) == [1, 3, 0]
}

data Declined {}

test "an update that's refused or fails changes nothing, even in the other collections" {
  var (pool, ids) = four_jobs()
  before = pool
  duplicate = Job { number: 3, owner: 1, deadline: 99 }
  expect pool.set(ids[0], duplicate) fails :duplicate_key(Int(Jobs.by_number))
  ownerless = Job { number: 9, owner: owner_count, deadline: 99 }
  expect pool.set(ids[0], ownerless) fails :no_such_group(Int(Jobs.owned), owner_count)
  expect pool.update(ids[0], (edit job) => {
    job.deadline = 99
    fail Declined {}
  }) fails Declined {}

  expect pool == before
}

test "a collection has no say over a record that isn't in it" {
  var (pool, ids) = four_jobs()
  pool.leave(ids[0], :by_number)
  pool.leave(ids[0], :owned)
  pool.set(ids[0], Job { number: 3, owner: -1 })
  expect pool.remove(ids[0]) == Job { number: 3, owner: -1 }
  expect pool.set(ids[0], Job { number: 0 }) fails :removed
  expect numbers(pool, :by_number) == [1, 2, 3]
}
