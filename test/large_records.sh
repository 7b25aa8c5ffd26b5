#!/bin/sh
# Checks that a search takes no longer for the fields that its key doesn't read. Loading them all
# makes it 20 times slower or worse, so a limit of 5 times leaves room for a busy machine.
. test/support/scratch.sh

build_and_run <<END
import intrusive { Kind, Layout, Packed, Pool }
import /test/support/timing { Times, is_within, time_of }

const size = 250

data Item<P> { number: Int, payload: P }
type Items<P> = by_number

Items<P: Packed> is Layout {
  Record = Item<P>
  fn kind(self) -> Kind { :unique_tree }
  fn key(self, job: Item<P>) -> Int { job.number }
}

fn full_pool<P: Packed>(payload: P) -> Pool<Items<P>> {
  var pool = Pool<Items<P>>.new(size)
  for number in 0..size { _ = pool.add(Item { number, payload }, [:by_number]) }
  pool
}

fn search<P: Packed>(pool: Pool<Items<P>>) {
  for i in 0..4000 {
    if pool.find(:by_number, i % size) is none { panic("each number is in the tree") }
  }
}

fn is_quick<P: Packed>(name: Str, payload: P) -> Bool {
  (small, large) = (full_pool(()), full_pool(payload))
  is_within(5, "{name}, and a small record", rounds: 20, _ => {
    Times { taken: time_of(() => search(large)), usual: time_of(() => search(small)) }
  })
}

data Many { $(seq -f 'f%g: Int = 0' -s ', ' 120) }
type Checked = Many where it.f1 >= 0
type Either = nothing | many(Many)

// Each way that packed.stet has to make a large type from smaller ones.
fn main() -> u8 {
  results = [
    is_quick("many fields", Many {}),
    is_quick("a long array", [u8(0); 32_768]),
    is_quick("an array of records", [Many {}; 4]),
    is_quick("a tuple", (Many {}, Many {})),
    is_quick<Checked>("a refined type", Many {}),
    is_quick("a variant", Either.many(Many {})),
    is_quick("an optional", some(Many {})),
  ]
  u8(results.has(false))
}
END
