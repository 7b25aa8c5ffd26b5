#!/bin/sh
# Passes over 2^31 records through one slot, and checks that the first one's id finds none of them.
# Run it from the package's folder. It takes about a minute.
. test/support/scratch.sh

build_and_run <<'END'
import intrusive { Kind, Layout, Pool }

type Numbers = queue

Numbers is Layout {
  Record = Int
  fn kind(self) -> Kind { :list }
}

data Lost { number: Int }

fn main() {
  var pool = Pool<Numbers>.new(50_000)
  stale = pool.add(0, [:queue])
  _ = pool.remove(stale)
  for number in 1..(1 << 31) + 9 {
    id = pool.add(number, [:queue])
    if pool.remove(stale) is not none or pool.remove(id) != number { fail Lost { number } }
  }
}
END
