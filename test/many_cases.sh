#!/bin/sh
# Tries variants with more cases than a byte can number, in a record and as a layout. They're too
# long to write out, so this makes the program.
. test/support/scratch.sh

# Prints "c0 | c1 | …", with this many cases.
cases() { seq -f 'c%g' -s ' | ' 0 $(($1 - 1)); }

build_and_run --dev <<END
import intrusive { Kind, Layout, Pool }

type Narrow = $(cases 256)
type Wide = $(cases 256) | holding(u16)
type Queues = $(cases 300)
data Item { narrow: Narrow, wide: Wide, queue: Queues }

Queues is Layout {
  Record = Item
  exclusive = [[:c0, :c256]]
  fn kind(self) -> Kind { :list }
}

data Wrong { what: Text }

fn check(holds: Bool, what: Str) {
  if not holds { fail Wrong { what } }
}

fn main() {
  var pool = Pool<Queues>.new(300)

  // A generation, 300 states, 299 pairs of links, and tags of 1, 4 and 4 bytes.
  check(pool.slot_size() == 8 + 75 + 299 * 2 * 2 + 1 + (4 + 2) + 4, "the slots' size")

  wides: List<Wide> = [:c0, :c255, :holding(0xbeef)]
  items = Queues.all.map(queue => Item {
    narrow: Narrow.all[Int(queue) % 256],
    wide: wides[Int(queue) % 3],
    queue,
  })

  ids = items.map(item => pool.add(item, [item.queue]))
  for i, id in ids {
    check(pool.get(id) == items[i], "a record")
    check(Queues.all.filter(queue => pool.is_in(id, queue)) == [items[i].queue], "its queues")
    check(pool.members(items[i].queue).list() == [(id, items[i])], "a queue's members")
  }

  for queue in Queues.all[1..] {
    pool.join(ids[0], queue) catch :excluded_by(0) {}
    check(pool.is_in(ids[0], queue) == (queue != :c256), "the exclusive queues")
  }

  for id in ids { _ = pool.remove(id) }
  check(Queues.all.all(queue => pool.first(queue) is none), "the emptied queues")
}
END
