#!/bin/sh
# Checks that a program which imports the package can use its rules, in a function that's given a
# pool. Run it from the package's folder. It can take several minutes.
set -eu

package=$PWD
folder=$(mktemp -d)
trap 'rm -rf "$folder"' EXIT
cd "$folder"
stet new importer tool empty
cd importer
rm -f src/main.tests
stet add "$package" acme/intrusive

cat > src/main.stet <<END
import acme/intrusive { Id, Kind, Layout, Pool }

data Job { number: Int, owner: Int, deadline: Int }
type Jobs = ready | blocked | sleeping | owned | numbered

Jobs is Layout {
  Record = Job
  exclusive = [[:ready, :blocked, :sleeping]]

  fn kind(self) -> Kind {
    match self {
      :ready | :blocked => :list
      :sleeping => :tree
      :owned => :lists(2)
      :numbered => :unique_tree
    }
  }

  fn key(self, job: Job) -> Int { if self == :numbered { job.number } else { job.deadline } }
  fn group(self, job: Job) -> Int { job.owner }
}

fn block(edit pool: Pool<Jobs>, id: Id<Jobs>) {
  claim if (old pool).is_valid() and succeeds { pool.is_in(id, :blocked) and pool.is_valid() }

  pool.move(id, :ready, :blocked)
}

fn start_blocked(job: Job) -> Bool {
  claim if succeeds { result }

  var pool = Pool<Jobs>.new(9)
  id = pool.add(job, [:ready])
  block(edit pool, id)
  pool.is_in(id, :blocked)
}

fn main() { Console.print("{start_blocked(Job { number: 1, owner: 0, deadline: 10 })}") }
END

stet prove --thorough
