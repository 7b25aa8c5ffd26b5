import intrusive { Kind, Layout, Pool }
import time
import ./jobs { Job, Jobs }

test "a record reads back until it's removed" {
  var pool = Pool<Jobs>.new(4)
  parent = pool.add(Job { number: 1 })
  child = pool.add(Job { number: 2, parent })
  expect pool.get(child) == Job { number: 2, parent } and pool.size() == 2
  expect pool.remove(parent) == Job { number: 1 }
  expect pool.get(parent) is none and pool.remove(parent) is none
  expect pool.ids().list() == [child] and pool.size() == 1
}

test "a removed record's id doesn't find the one that takes its slot" {
  var pool = Pool<Jobs>.new(1)
  first = pool.add(Job { number: 1 })
  _ = pool.remove(first)
  second = pool.add(Job { number: 2 })
  expect not pool.has(first) and pool.remove(first) is none
  expect pool.get(second) == Job { number: 2 }
}

test "a pool holds exactly its capacity, again and again" {
  capacity = each(0, 1, 255, 256)
  var pool = Pool<Jobs>.new(u32(capacity))
  for _ in 0..2 {
    ids = List.filled_by(capacity, number => pool.add(Job { number }))
    expect pool.add(Job { number: -1 }) fails :full
    for number, id in ids { expect pool.remove(id) == Job { number } }
  }
}

test "an id from a larger pool finds nothing past the end of this one" {
  var large = Pool<Jobs>.new(9)
  ids = List.filled_by(9, number => large.add(Job { number }))
  expect not Pool<Jobs>.new(2).has(ids[8])
}

test "the capacity chooses the width of the links" {
  (capacity, width) = each((255, 1), (256, 2), (65_535, 2), (65_536, 3))
  pool = Pool<Jobs>.new(u32(capacity))
  expect pool.capacity() == u32(capacity) and pool.link_width() == width

  // A generation, six states, 3 + 2 + 3 + 3 links, and the Job.
  expect pool.slot_size() == 8 + 2 + 11 * width + 37
}

// Other tests rely on `==` to show that a call changed nothing.
test "pools are unequal if they differ in a record, a list's order or a cursor" {
  var pool = Pool<Jobs>.new(4)
  ids = List.filled_by(4, number => pool.add(Job { number }, [:ready]))
  before = pool
  match each(0..3) {
    0 => pool.set(ids[1], Job { number: 9 })
    1 => pool.move(ids[1], :ready, :ready, :after(ids[2]))
    else => _ = pool.open_cursor(:ready)
  }

  expect pool != before
}

data Meeting { day: time.Date, start: time.TimeOfDay }
type Meetings = agenda

Meetings is Layout {
  Record = Meeting
  fn kind(self) -> Kind { :list }
}

test "a date and a time of day read back" {
  var pool = Pool<Meetings>.new(1)
  meeting = Meeting {
    day: time.Date { year: 2028, month: 2, day: 29 },
    start: time.TimeOfDay { hour: 23, minute: 59, second: 59, ms: 0 },
  }

  id = pool.add(meeting, [:agenda])
  expect pool.get(id) == meeting
}
