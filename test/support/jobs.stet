// The layout that the scripts time.

import intrusive { Kind, Layout }

pub const owner_count = 10_000

pub data Job { number: Int, owner: Int = 0, deadline: Int = 0 }
pub type Jobs = ready | blocked | sleeping | booked | owned | by_number

pub Jobs is Layout {
  Record = Job
  exclusive = [[:ready, :blocked, :sleeping, :booked]]

  fn kind(self) -> Kind {
    match self {
      :ready | :blocked => :list
      :sleeping => :tree
      :owned => :lists(owner_count)
      :booked | :by_number => :unique_tree
    }
  }

  fn key(self, job: Job) -> Int {
    if self == :by_number { job.number } else { job.deadline }
  }

  fn group(self, job: Job) -> Int { job.owner }
}
