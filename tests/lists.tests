import intrusive { Pool, Refusal }
import ./jobs { Job, Jobs, numbers, owner_count }

test "a record can join a list at either end, or beside another" {
  var pool = Pool<Jobs>.new(9)
  ids = List.filled_by(5, number => pool.add(Job { number }))
  pool.join(ids[0], :ready)
  pool.join(ids[1], :ready, :front)
  pool.join(ids[2], :ready, :before(ids[0]))
  pool.join(ids[3], :ready, :after(ids[0]))
  expect numbers(pool, :ready) == [1, 2, 0, 3] and pool.count(:ready) == 4
  expect pool.first(:ready) == ids[1] and pool.last(:ready) == ids[3]
  expect pool.next(ids[2], :ready) == ids[0] and pool.previous(ids[2], :ready) == ids[1]
  expect pool.next(ids[3], :ready) is none and pool.next(ids[4], :ready) is none
}

test "leaving one list keeps a record in the others, and removing it doesn't" {
  var pool = Pool<Jobs>.new(9)
  ids = List.filled_by(3, number => pool.add(Job { number, owner: 1 }, [:ready, :owned]))
  expect pool.leave(ids[1], :ready) and not pool.leave(ids[1], :ready)
  expect numbers(pool, :ready) == [0, 2] and numbers(pool, :owned, 1) == [0, 1, 2]
  _ = pool.remove(ids[0])
  expect numbers(pool, :ready) == [2] and numbers(pool, :owned, 1) == [1, 2]
  expect pool.join(ids[0], :ready) fails :removed
}

test "a record can't be in two exclusive collections, or in one twice" {
  var pool = Pool<Jobs>.new(9)
  id = pool.add(Job { number: 1 }, [:ready])
  before = pool
  expect pool.join(id, :blocked) fails :excluded_by(Int(Jobs.ready))
  expect pool.join(id, :ready) fails :already_in(Int(Jobs.ready))
  expect pool.add(Job { number: 2 }, [:blocked, :owned, :ready]) fails :excluded_by(
    Int(Jobs.blocked)
  )
  expect pool.add(Job { number: 2 }, [:owned, :owned]) fails :already_in(Int(Jobs.owned))
  expect pool == before
}

test "a move goes between exclusive lists, or within one" {
  var pool = Pool<Jobs>.new(9)
  ids = List.filled_by(3, number => pool.add(Job { number }, [:ready]))
  pool.move(ids[0], :ready, :ready)
  pool.move(ids[0], :ready, :ready, :before(ids[2]))
  expect numbers(pool, :ready) == [1, 0, 2]
  pool.move(ids[0], :ready, :blocked)
  expect numbers(pool, :ready) == [1, 2] and numbers(pool, :blocked) == [0]
  expect pool.move(ids[0], :ready, :blocked) fails :not_in(Int(Jobs.ready))
}

test "a record's group chooses its list, and has to be one that exists" {
  var pool = Pool<Jobs>.new(9)
  for number in 0..5 { _ = pool.add(Job { number, owner: number % 2 }, [:owned]) }
  expect numbers(pool, :owned, 0) == [0, 2, 4] and numbers(pool, :owned, 1) == [1, 3]
  expect pool.count(:owned, 2) == 0 and pool.first(:owned, 2) is none

  owner = each(-1, owner_count)
  expect pool.add(Job { number: 5, owner }, [:owned]) fails :no_such_group(Int(Jobs.owned), owner)
}

test "a neighbor has to be another member of the same list" {
  var pool = Pool<Jobs>.new(9)
  id = pool.add(Job { number: 0 }, [:owned])
  outsider = pool.add(Job { number: 1 })
  of_another_owner = pool.add(Job { number: 2, owner: 1 }, [:owned])
  gone = pool.add(Job { number: 3 }, [:owned])
  _ = pool.remove(gone)
  before = pool
  neighbor = each(id, outsider, of_another_owner, gone)
  expect pool.move(id, :owned, :owned, :after(neighbor)) fails :bad_neighbor
  expect pool == before
}

test "a refusal names its collection" {
  expect "{Refusal.no_such_group(Int(Jobs.owned), 7)}" == "collection 3 has no group 7"
}
