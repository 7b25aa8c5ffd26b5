// Times each kind of call on a full pool, whose capacity is the argument. Each job is in a queue,
// an owner's list and two trees. The last two rows do the same to a SortedMap, for comparison.

import intrusive { Id, Kind, Layout, Pool }
import random
import sorted { SortedMap }

const owner_count = 1000
const calls = 2_000_000

data Job { number: u32, owner: u16, deadline: Int }
type Jobs = ready | blocked | owned | by_deadline | by_number

Jobs is Layout {
  Record = Job
  exclusive = [[:ready, :blocked]]

  fn kind(self) -> Kind {
    match self {
      :ready | :blocked => :list
      :owned => :lists(owner_count)
      :by_deadline => :tree
      :by_number => :unique_tree
    }
  }

  fn key(self, job: Job) -> Int {
    if self == :by_number { job.number } else { job.deadline }
  }

  fn group(self, job: Job) -> Int { job.owner }
}

// The sum of the results is printed so that the compiler can't drop the work.
fn time<E>(name: Str, count: Int, call: fn(Int) -> Int fails E) fails E {
  start = Clock.monotonic()
  var sum = 0
  for i in 0..count { sum +%= call(i) }
  nanos = F64((Clock.monotonic() - start).micros()) * 1000.0 / F64(count)
  Console.print("{name.pad_end(34)}{nanos.to_fixed(1).pad_start(8)} ns   (sum {sum})")
}

fn new_job(number: Int, edit rng: random.Rng) -> Job {
  Job { number: u32(number), owner: u16(number % owner_count), deadline: rng.below(1 << 40) }
}

fn time_pool(capacity: u32) {
  size = Int(capacity)
  var pool = Pool<Jobs>.new(capacity), rng = random.new(1), ids = List<Id<Jobs>>()
  Console.print("{size} jobs, {pool.link_width()}-byte links, {pool.slot_size()} bytes a job")
  time("add to four collections", size, number => {
    ids.push(pool.add(new_job(number, edit rng), [:ready, :owned, :by_deadline, :by_number]))
    number
  })

  time("move the queue's first to its back", calls, _ => {
    pool.move(pool.first(:ready) else panic("the queue is full"), :ready, :ready)
    pool.count(:ready)
  })

  time("find a random key", calls, _ => Int(pool.find(:by_number, rng.below(size)) is not none))
  time("change a random job's deadline", calls, i => {
    pool.update(ids[rng.below(size)], (edit job) => job.deadline = rng.below(1 << 40))
    i
  })

  time("replace the earliest job", calls, i => {
    earliest = pool.first(:by_deadline) else panic("the tree is full")
    gone = pool.remove(earliest) else panic("it's in the pool")
    job = new_job(size + i, edit rng)
    _ = pool.add(Job { ..job, deadline: gone.deadline + job.deadline }, [
      :ready,
      :owned,
      :by_deadline,
      :by_number,
    ])
    gone.deadline
  })

  cursor = pool.open_cursor(:by_deadline)
  time("step a cursor and remove", size, _ => {
    id = pool.step_forward(cursor) else panic("each job is in the tree")
    (pool.remove(id) else panic("it's in the pool")).deadline
  })
}

fn time_sorted_map(size: Int) {
  var rng = random.new(1)
  var by_number = SortedMap<Int, Int>.new()
  var by_deadline = SortedMap<(Int, Int), ()>.new()
  var jobs = List.filled_by(size, number => new_job(number, edit rng))
  for number, job in jobs {
    _ = by_number.put(number, number)
    _ = by_deadline.put((job.deadline, number), ())
  }

  time("SortedMap: find a random key", calls, _ => Int(by_number.has(rng.below(size))))
  time("SortedMap: change a deadline", calls, i => {
    number = rng.below(size)
    _ = by_deadline.remove((jobs[number].deadline, number))
    jobs[number].deadline = rng.below(1 << 40)
    _ = by_deadline.put((jobs[number].deadline, number), ())
    i
  })
}

fn main() -> u8 {
  if Env.args() is [argument] and argument.to_int() is some(size) and 1 <= size <= 1 << 31 {
    time_pool(u32(size))
    time_sorted_map(size)
    return 0
  }

  Log.line("usage: bench CAPACITY")
  2
}
