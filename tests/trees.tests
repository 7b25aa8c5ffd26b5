import intrusive { Kind, Layout, Pool }
import ./jobs { Job, Jobs, numbers }

test "each tree has its own order, and equal keys stay in the order they came" {
  var pool = Pool<Jobs>.new(9)
  for (number, deadline) in [(3, 20), (1, 30), (4, 10), (2, 20)] {
    _ = pool.add(Job { number, deadline }, [:ready, :by_deadline, :by_number])
  }

  expect numbers(pool, :ready) == [3, 1, 4, 2]
  expect numbers(pool, :by_deadline) == [4, 3, 2, 1]
  expect numbers(pool, :by_number) == [1, 2, 3, 4]
}

test "a search finds the first of equal keys, or the nearest on one side" {
  var pool = Pool<Jobs>.new(9)
  expect pool.find(:by_deadline, 0) is none and pool.last_at_most(:by_deadline, 0) is none
  ids = [10, 20, 20, 30].map(deadline => pool.add(Job { number: 0, deadline }, [:by_deadline]))
  expect pool.find(:by_deadline, 20) == ids[1] and pool.find(:by_deadline, 21) is none
  expect pool.first_at_least(:by_deadline, 11) == ids[1]
  expect pool.last_at_most(:by_deadline, 20) == ids[2]
  expect pool.first_at_least(:by_deadline, 31) is none
  expect pool.last_at_most(:by_deadline, 9) is none
}

test "a unique tree refuses a key until its holder has left" {
  var pool = Pool<Jobs>.new(9)
  holder = pool.add(Job { number: 7 }, [:by_number])
  other = pool.add(Job { number: 7 })
  before = pool
  expect pool.add(Job { number: 7 }, [:ready, :by_number]) fails :duplicate_key(Int(Jobs.by_number))
  expect pool.join(other, :by_number) fails :duplicate_key(Int(Jobs.by_number))
  expect pool == before

  pool.move(holder, :by_number, :by_number)
  pool.leave(holder, :by_number)
  pool.join(other, :by_number)
  expect pool.find(:by_number, 7) == other
}

test "a list and a tree take turns with the same link bytes" {
  var pool = Pool<Jobs>.new(9)
  ids = List.filled_by(5, number => pool.add(Job { number, deadline: -number }, [:ready]))
  for number in [0, 2, 4] { pool.move(ids[number], :ready, :sleeping) }
  expect pool.join(ids[2], :ready) fails :excluded_by(Int(Jobs.sleeping))
  pool.move(ids[2], :sleeping, :ready, :after(ids[1]))
  expect numbers(pool, :sleeping) == [4, 0] and numbers(pool, :ready) == [1, 2, 3]
}

data Player { name: [u8; 3], score: u16 }
type Players = ranking

Players is Layout {
  Record = Player
  Key = (Int, [u8; 3])
  fn kind(self) -> Kind { :unique_tree }
  fn key(self, player: Player) -> (Int, [u8; 3]) { (-Int(player.score), player.name) }
}

test "a key can be worked out from several fields" {
  var pool = Pool<Players>.new(9)
  cat = pool.add(Player { name: ['c', 'a', 't'], score: 5 }, [:ranking])
  ant = pool.add(Player { name: ['a', 'n', 't'], score: 5 }, [:ranking])
  dog = pool.add(Player { name: ['d', 'o', 'g'], score: 9 }, [:ranking])
  expect pool.members(:ranking).map(((id, _)) => id) == [dog, ant, cat]
  expect pool.find(:ranking, (-5, ['c', 'a', 't'])) == cat
}

test "one function can pass on the refusals of two kinds of pool" {
  expect add_to_both(Pool<Jobs>.new(each(0, 1)), Pool<Players>.new(0)) fails :full
}

fn add_to_both(take jobs: Pool<Jobs>, take players: Pool<Players>) {
  _ = jobs.add(Job { number: 1 })
  _ = players.add(Player { name: ['a', 'n', 't'], score: 0 })
}
