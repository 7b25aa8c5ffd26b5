#!/bin/sh
# Checks that a search takes no longer for the fields that its key doesn't read. Loading them all
# makes it 20 times slower or worse, so a limit of 5 times leaves room for a busy machine.
set -eu

folder=tmp/large_records
mkdir -p $folder
trap 'rm -r $folder' EXIT

cat > $folder/main.stet <<END
import intrusive { Kind, Layout, Packed, Pool }

const size = 250

data Job<P> { number: Int, payload: P }
type Jobs<P> = by_number

Jobs<P: Packed> is Layout {
  Record = Job<P>
  fn kind(self) -> Kind { :unique_tree }
  fn key(self, job: Job<P>) -> Int { job.number }
}

// The best of many short rounds, since other programs may interrupt some.
fn search_time<P: Packed>(payload: P) -> Duration {
  var pool = Pool<Jobs<P>>.new(size), best = 1h
  for number in 0..size { _ = pool.add(Job { number, payload }, [:by_number]) }
  for _ in 0..20 {
    start = Clock.monotonic()
    for i in 0..4000 {
      if pool.find(:by_number, i % size) is none { panic("each number is in the tree") }
    }

    best = min(best, Clock.monotonic() - start)
  }

  best
}

fn is_quick<P: Packed>(name: Str, payload: P) -> Bool {
  (small, large) = (search_time(()), search_time(payload))
  Console.print("{name}: {large}, against {small} for a small record")
  large <= small * 5
}

data Many { $(seq -f 'f%g: Int = 0' -s ', ' 120) }
type Checked = Many where it.f1 >= 0
type Either = nothing | many(Many)

// Each way that packed.stet has to make a large type from smaller ones.
fn main() -> u8 {
  results = [
    is_quick("many fields", Many {}),
    is_quick("a long array", [u8(0); 32_768]),
    is_quick("an array of records", [Many {}; 4]),
    is_quick("a tuple", (Many {}, Many {})),
    is_quick<Checked>("a refined type", Many {}),
    is_quick("a variant", Either.many(Many {})),
    is_quick("an optional", some(Many {})),
  ]
  u8(results.has(false))
}
END

stet build $folder/main.stet -o $folder/main
$folder/main
