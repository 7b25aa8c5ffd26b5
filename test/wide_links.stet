// Fills a pool that's large enough to need 4-byte links, which is too slow for an ordinary test.

import intrusive { Kind, Layout, Pool }

const capacity = (1 << 24) + 1000

type Numbers = queue | sorted

Numbers is Layout {
  Record = u32
  exclusive = [[:queue, :sorted]]

  fn kind(self) -> Kind {
    if self == :queue { :list } else { :unique_tree }
  }

  fn key(self, number: u32) -> Int { number }
}

data Wrong { what: Text }

fn check(holds: Bool, what: Str) {
  if not holds { fail Wrong { what } }
}

fn main() {
  var pool = Pool<Numbers>.new(capacity)
  check(pool.link_width() == 4 and pool.slot_size() == 8 + 1 + 3 * 4 + 4, "the slots' size")
  for number in 0..capacity { _ = pool.add(u32(number), [:queue]) }

  // The last 2,000 slots are on both sides of 2^24. Reverse their keys as they go into the tree.
  for i in 0..2000 {
    id = pool.last(:queue) else fail Wrong { what: "the queue's last" }
    pool.move(id, :queue, :sorted)
    pool.set(id, u32(i))
  }

  pool.walk(:sorted, (edit numbers, id) => if numbers.get(id) is some(n) and n % 2 == 1 {
    _ = numbers.remove(id)
  })

  in_tree = pool.members(:sorted).map(((_, number)) => number)
  check(in_tree == List.filled_by(1000, i => u32(i * 2)), "the tree's order")

  var expected: u32 = 0
  for (_, number) in pool.members(:queue) {
    check(number == expected, "the queue's order")
    expected += 1
  }

  check(expected == capacity - 2000 and pool.size() == capacity - 1000, "the number of records")

  // The next batch takes every slot again, and none is still in a collection.
  check(pool.clear() == capacity - 1000, "the number that were emptied")
  for number in 0..capacity {
    id = pool.add(u32(number))
    check(not pool.is_in(id, :queue) and not pool.is_in(id, :sorted), "the next batch")
  }
}
