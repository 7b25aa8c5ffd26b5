// A small scheduler. Each job is in its owner's list, in two trees, and either ready or blocked.

import intrusive { Kind, Layout, Pool }

type Owner = ann | bo
data Job { number: u32, owner: Owner, deadline: u16 }

type Jobs = ready | blocked | owned | by_deadline | by_number

Jobs is Layout {
  Record = Job
  exclusive = [[:ready, :blocked]]

  fn kind(self) -> Kind {
    match self {
      :ready | :blocked => :list
      :owned => :lists(u32(Owner.all.size))
      :by_deadline => :tree
      :by_number => :unique_tree
    }
  }

  fn key(self, job: Job) -> Int {
    if self == :by_number { job.number } else { job.deadline }
  }

  fn group(self, job: Job) -> Int { Int(job.owner) }
}

fn show(pool: Pool<Jobs>, title: Str) {
  Console.print(title)
  Console.print("  ready {numbers(pool, :ready)}, blocked {numbers(pool, :blocked)}")
  Console.print("  by deadline {numbers(pool, :by_deadline)}")
  for owner in Owner.all {
    Console.print("  {owner} owns {numbers(pool, :owned, Int(owner))}")
  }
}

fn numbers(pool: Pool<Jobs>, collection: Jobs, group: Int? = none) -> List<u32> {
  pool.members(collection, group).map(((_, job)) => job.number)
}

fn main() {
  var pool = Pool<Jobs>.new(200)
  for job in [
    Job { number: 1, owner: :ann, deadline: 40 },
    Job { number: 2, owner: :bo, deadline: 10 },
    Job { number: 3, owner: :ann, deadline: 30 },
    Job { number: 4, owner: :bo, deadline: 20 },
  ] {
    _ = pool.add(job, [:ready, :owned, :by_deadline, :by_number])
  }

  show(pool, "Four jobs arrive, and take {pool.slot_size()} bytes each with their links.")

  urgent = pool.first(:by_deadline) else panic("there are four jobs")
  pool.move(urgent, :ready, :blocked)
  pool.update(urgent, (edit job) => {
    job.deadline = 50
    job.owner = :ann
  })

  show(pool, "The most urgent job blocks, so it's put off and given to Ann.")

  pool.join(urgent, :ready) catch :excluded_by(rival) {
    Console.print("It can't be ready too, since it's in {Jobs.all[rival]}.")
  }

  pool.update(urgent, (edit job) => job.number = 3) catch :duplicate_key(tree) {
    Console.print("It can't become job 3, since {Jobs.all[tree]} has that key.")
  }

  pool.walk(:owned, Int(Owner.ann), (edit jobs, id) => _ = jobs.remove(id))
  show(pool, "Ann signs out, and her jobs are removed.")
}
