// This file is only here for its proofs. It makes each call that changes a pool, on a layout with
// each kind of collection, and then on any layout at all.

import ./intrusive { Cursor, Id, Kind, Layout, Pool, Position, Range, Refusal }
import ./layout { are_exclusive }
import ./packed { is_lossless }
import ./rules

pub data Job { number: u32, owner: u8, deadline: Int }
pub type Jobs = ready | blocked | sleeping | owned | by_deadline | by_number

pub Jobs is Layout {
  Record = Job
  exclusive = [[:ready, :blocked, :sleeping]]

  fn kind(self) -> Kind {
    match self {
      :ready | :blocked => :list
      :owned => :lists(16)
      :sleeping | :by_deadline => :tree
      :by_number => :unique_tree
    }
  }

  fn key(self, job: Job) -> Int {
    if self == :by_number { job.number } else { job.deadline }
  }

  fn group(self, job: Job) -> Int { job.owner }
}

pub type Change =
  | add(Job, List<Jobs>)
  | remove(Id<Jobs>)
  | join(Id<Jobs>, Jobs, Position<Jobs>)
  | move(Id<Jobs>, Jobs, Jobs, Position<Jobs>)
  | leave(Id<Jobs>, Jobs)
  | set(Id<Jobs>, Job)
  | renumber(Id<Jobs>, u32)
  | clear

pub fn apply(edit pool: Pool<Jobs>, change: Change) fails Refusal {
  claim never allocates
  claim if fails { identical(pool, old pool) }

  match change {
    :add(job, collections) => _ = pool.add(job, collections)
    :remove(id) => _ = pool.remove(id)
    :join(id, to, at) => pool.join(id, to, at)
    :move(id, from, to, at) => pool.move(id, from, to, at)
    :leave(id, from) => pool.leave(id, from)
    :set(id, job) => pool.set(id, job)
    :renumber(id, number) => pool.update(id, (edit job) => job.number = number)
    :clear => pool.clear()
  }
}

pub fn read_and_remove(edit pool: Pool<Jobs>, range: Range<Jobs>) -> Int {
  claim never allocates

  var count = pool.count_in(range)
  for _ in pool.members_in(range) { count += 1 }
  for _ in pool.reversed_members_in(range) { count += 1 }
  count + pool.remove_range(range)
}

pub fn use_a_cursor(
  edit pool: Pool<Jobs>,
  take cursor: Cursor<Jobs>,
  collection: Jobs,
  group: Int?,
) {
  claim never allocates

  pool.restart_cursor(cursor, collection, group)
  if pool.step_forward(cursor) is some(id) { _ = pool.restart_cursor_at(cursor, id, collection) }
  pool.restart_cursor_at_key(cursor, :sleeping, 0)
  _ = pool.step_backward(cursor)
  pool.close_cursor(cursor)
}

// No job is woken early, and none that's due is left asleep.
pub fn wake(edit pool: Pool<Jobs>, now: Int) fails Refusal {
  spec was = old pool
  claim never allocates
  claim every id: Id<Jobs> {
    if was.is_valid() and was.is_member(id, :sleeping) and was.record_of(id) is some(job) {
      succeeds
        and pool.is_member(id, :ready) == (job.deadline <= now)
        and pool.is_member(id, :sleeping) == (job.deadline > now)
    }
  }

  pool.move_range_without_allocating(Range { tree: :sleeping, upper: :included(now) }, :ready)
}

pub data TooLate {}

// `update` is only proved for the closures that it's given, so this one reads, writes and may then
// fail. It has to be for a real layout, since a proof for any layout doesn't try one that fails.
pub fn postpone(edit pool: Pool<Jobs>, id: Id<Jobs>, limit: Int) fails Refusal | TooLate {
  spec was = old pool
  claim if fails { identical(pool, was) }
  claim if was.is_valid() and succeeds {
    was.record_of(id) is some(before)
      and pool.record_of(id) is some(after)
      and (after.number, after.owner) == (before.number, before.owner)
      and after.deadline == before.deadline + 1
      and after.deadline <= limit
  }

  pool.update(id, (edit job) => {
    job.deadline += 1
    if job.deadline > limit { fail TooLate {} }
  })
}

// `update_range` too is only proved for the closures that it's given. Each job of the range is put
// off exactly once, even if that takes it further into the range.
pub fn postpone_range(edit pool: Pool<Jobs>, range: Range<Jobs>) fails Refusal {
  spec was = old pool
  claim every id: Id<Jobs> {
    if was.is_valid() and succeeds and was.record_of(id) is some(before) {
      pool.record_of(id) is some(after)
        and (after.number, after.owner) == (before.number, before.owner)
        and after.deadline == before.deadline + if was.is_in_range(id, range) { 5 } else { 0 }
    }
  }

  pool.update_range(range, (edit job) => job.deadline += 5)
}

// This closure keeps a count of its own, and may fail partway through the range.
pub fn renumber_range(edit pool: Pool<Jobs>, range: Range<Jobs>, limit: Int)
    fails Refusal | TooLate {
  claim if fails { identical(pool, old pool) }

  var next: u32 = 0
  pool.update_range(range, (edit job) => {
    job.number = next
    next += 1
    if job.deadline > limit { fail TooLate {} }
  })
}

spec fn shares_links(collection: Jobs) -> Bool { collection is :ready | :blocked | :sleeping }

// These are the three ways into a collection. None lets a record into two that share links.

pub fn add_to_two(edit pool: Pool<Jobs>, job: Job, collections: [Jobs]) fails Refusal {
  claim every i in 0..collections.size, j in 0..i {
    if (old pool).is_valid() and shares_links(collections[i]) and shares_links(collections[j]) {
      fails
    }
  } by {
    unfold are_exclusive(collections[i], collections[j])
  }

  _ = pool.add(job, collections)
}

pub fn join_another(edit pool: Pool<Jobs>, id: Id<Jobs>, held: Jobs, to: Jobs, at: Position<Jobs>)
    fails Refusal {
  claim if shares_links(held) and shares_links(to) and (old pool).is_in(id, held) { fails }

  pool.join(id, to, at)
}

pub fn move_into_another(
  edit pool: Pool<Jobs>,
  id: Id<Jobs>,
  held: Jobs,
  from: Jobs,
  to: Jobs,
  at: Position<Jobs>,
) fails Refusal {
  claim if (old pool).is_valid()
      and shares_links(held)
      and shares_links(to)
      and (old pool).is_in(id, held)
      and held != from
      and to != from {
    fails
  }

  pool.move(id, from, to, at)
}

// This has no claim, so Stet proves the calls that it makes for every layout, and not just for the
// ones in this package. Don't give it one.
pub fn call_each<L: Layout>(
  edit pool: Pool<L>,
  record: L.Record,
  collections: [L],
  from: L,
  to: L,
  at: Position<L>,
  range: Range<L>,
  cursor: Cursor<L>,
  key: L.Key,
) fails Refusal {
  id = pool.add(record, collections)
  pool.join(id, to, at)
  pool.move(id, from, to, at)
  pool.leave(id, from)
  pool.restart_cursor(cursor, to)
  _ = pool.restart_cursor_at(cursor, id, to)
  pool.restart_cursor_at_key(cursor, to, key)
  rules.update_to(edit pool, id, record)
  _ = pool.remove(id)
  _ = pool.count_in(range)
  pool.move_range(range, to)
  pool.move_range_without_allocating(range, to)
  pool.update_range(range, (edit values) => values = record)
  pool.remove_range(range)
  pool.clear()
  rules.replace_all(edit pool, [record])
}

pub data Unsigned { a: u8, b: u16, c: u32, d: u64 }
pub data Signed { a: i8, b: i16, c: i32, d: Int }
pub data Times { at: Moment, wait: Duration, tick: MonotonicTime }
pub type Shape = dot | circle(u16) | box(u16, u32)

// That a record reads back is the one fact that has to be proved for each type.
pub proof fn these_records_read_back() {
  claim is_lossless<Job>()
  claim is_lossless<Unsigned>()
  claim is_lossless<Signed>()
  claim is_lossless<i128>()
  claim is_lossless<(F32, F64)>()
  claim is_lossless<(Bool, Char)>()
  claim is_lossless<Times>()
  claim is_lossless<Shape>()
  claim is_lossless<Id<Jobs>?>()
  claim is_lossless<[u16; 3]>()
}
