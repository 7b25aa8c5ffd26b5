#!/bin/sh
# Checks that a program which imports the package can have the compiler check its calls for
# allocation. The README's examples are taken from the README.
set -eu

package=$PWD
folder=$(mktemp -d)
trap 'rm -rf "$folder"' EXIT
cd "$folder"
stet new importer tool empty > /dev/null
cd importer
rm -f src/main.tests
stet add "$package" acme/intrusive > /dev/null

# Prints one of the README's functions, with the claim as its first line.
from_readme() {
  sed -n "/^fn $1(/,/^}/p" "$package/README.md" | sed -e '/claim never allocates/d' -e '1a\
  claim never allocates'
}

cat > src/main.stet <<END
import acme/intrusive { Kind, Layout, Pool, Range }

data Job { number: Int, owner: Int, deadline: Int }
type Jobs = ready | blocked | sleeping | owned | numbered

Jobs is Layout {
  Record = Job
  exclusive = [[:ready, :blocked, :sleeping]]

  fn kind(self) -> Kind {
    match self {
      :ready | :blocked => :list
      :sleeping => :tree
      :owned => :lists(2)
      :numbered => :unique_tree
    }
  }

  fn key(self, job: Job) -> Int { if self == :numbered { job.number } else { job.deadline } }
  fn group(self, job: Job) -> Int { job.owner }
}

$(from_readme wake)

fn five_jobs() -> Pool<Jobs> {
  var pool = Pool<Jobs>.new(9)
  for i, deadline in [10, 20, 20, 30, 40] {
    _ = pool.add(Job { number: i + 1, owner: i % 2, deadline }, [:sleeping, :owned, :numbered])
  }

  pool
}

fn numbers(pool: Pool<Jobs>, collection: Jobs) -> List<Int> {
  pool.members(collection).map(((_, job)) => job.number)
}

// Only the code that's built is checked, so this has to call each function.
fn main() {
  var pool = five_jobs()
  Console.print("woke {wake(edit pool, 20)}: {numbers(pool, :ready)}, {numbers(pool, :sleeping)}")
}
END

stet prove
stet run src/main.stet > printed
diff - printed <<'END'
woke 3: [1, 2, 3], [4, 5]
END
