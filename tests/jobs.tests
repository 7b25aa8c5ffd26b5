// The layout and the jobs that most of the tests use.

import intrusive { Cursor, Id, Kind, Layout, Pool, Range }
import ./model { Sample }

pub data Job { number: Int, owner: Int = 0, deadline: Int = 0, parent: Id<Jobs>? = none }
pub type Jobs = ready | blocked | sleeping | owned | by_deadline | by_number

pub const owner_count = 3

pub Jobs is Layout {
  Record = Job
  exclusive = [[:ready, :blocked, :sleeping]]

  fn kind(self) -> Kind {
    match self {
      :ready | :blocked => :list
      :owned => :lists(owner_count)
      :sleeping | :by_deadline => :tree
      :by_number => :unique_tree
    }
  }

  fn key(self, job: Job) -> Int {
    if self == :by_number { job.number } else { job.deadline }
  }

  fn group(self, job: Job) -> Int { job.owner }
}

pub Jobs is Sample { cases = Jobs.all.list() }

pub const usual: List<Jobs> = [:sleeping, :owned, :by_number]

// Jobs 1 to 5 have the deadlines 10, 20, 20, 30 and 40, and the owners 0, 1, 0, 1 and 0.
pub fn usual_job(number: Int) -> Job {
  deadlines = [10, 20, 20, 30, 40]
  Job { number, owner: (number - 1) % 2, deadline: deadlines[number - 1] }
}

// Adds jobs 1 to 5 to a new pool, in that order. Returns it, and the id for each number.
pub fn five_jobs(
  collections: [Jobs] = usual,
  capacity: u32 = 9,
) -> (Pool<Jobs>, Map<Int, Id<Jobs>>) {
  var pool = Pool<Jobs>.new(capacity), ids = Map<Int, Id<Jobs>>()
  for number in 1..=5 { ids[number] = pool.add(usual_job(number), collections) }
  (pool, ids)
}

pub fn cursor_on(edit pool: Pool<Jobs>, id: Id<Jobs>, collection: Jobs) -> Cursor<Jobs> {
  pool.open_cursor_at(id, collection) else panic("it's a member")
}

pub fn between(tree: Jobs, low: Int, high: Int) -> Range<Jobs> {
  Range { tree, lower: :included(low), upper: :included(high) }
}

// The numbers of a collection's jobs, in order.
pub fn numbers(pool: Pool<Jobs>, collection: Jobs, group: Int? = none) -> List<Int> {
  pool.members(collection, group).map(((_, job)) => job.number)
}
