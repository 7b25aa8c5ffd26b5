// The layout that most of the tests use.

import intrusive { Id, Kind, Layout, Pool }
import ./model { Sample }

pub data Job { number: Int, owner: Int = 0, deadline: Int = 0, parent: Id<Jobs>? = none }
pub type Jobs = ready | blocked | sleeping | owned | by_deadline | by_number

pub const owner_count = 3

pub Jobs is Layout {
  Record = Job
  exclusive = [[:ready, :blocked, :sleeping]]

  fn kind(self) -> Kind {
    match self {
      :ready | :blocked => :list
      :owned => :lists(owner_count)
      :sleeping | :by_deadline => :tree
      :by_number => :unique_tree
    }
  }

  fn key(self, job: Job) -> Int {
    if self == :by_number { job.number } else { job.deadline }
  }

  fn group(self, job: Job) -> Int { job.owner }
}

pub Jobs is Sample { cases = Jobs.all.list() }

// The numbers of a collection's jobs, in order.
pub fn numbers(pool: Pool<Jobs>, collection: Jobs, group: Int? = none) -> List<Int> {
  pool.members(collection, group).map(((_, job)) => job.number)
}
