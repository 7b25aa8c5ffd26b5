// Makes the same random calls on a pool and on the model, and compares everything after each one.

import intrusive { Cursor, Id, Pool, Position, Refusal }
import random
import ./jobs { Job, Jobs, owner_count }
import ./model { Model, all_rows, is_tree, key_of }

// There are few records and few keys, so that calls often meet.
const room = 14
const key_count = 12
const cursor_count = 4

type Trial {
  pool: Pool<Jobs>,
  model: Model,
  rng: random.Rng,
  removed: List<Id<Jobs>>,
  cursors: Map<Int, Cursor<Jobs>>,
}

// `unused` records fill the lowest slots, so that the trial's links need all of their bytes.
fn run_trial(seed: u64, unused: Int, calls: Int) {
  var pool = Pool<Jobs>.new(u32(unused + room))
  gone = pool.add(Job { number: 0 })
  _ = pool.remove(gone)
  for number in 0..unused { _ = pool.add(Job { number }) }

  var trial = Trial {
    pool,
    model: Model.new(),
    rng: random.new(seed),
    removed: [gone],
    cursors: Map(),
  }

  for _ in 0..calls {
    match trial.rng.below(16) {
      0..=2 => trial.add()
      3 => trial.remove()
      4..=5 => trial.join(leaving: none)
      6..=7 => trial.join(leaving: trial.any_collection())
      8 => trial.leave()
      9..=11 => trial.set()
      12 => trial.reopen_cursor()
      else => trial.step_cursor()
    }

    trial.compare()
    expect trial.pool.size() == unused + trial.model.jobs.size
  }
}

test "a pool with 1-byte links agrees with the model" (seed: u64) { run_trial(seed, 0, 300) }
test "a pool with 2-byte links agrees with the model" (seed: u64) { run_trial(seed, 250, 300) }
test "a pool with 3-byte links agrees with the model" { run_trial(1, 65_530, 3000) }

fn Trial.any_collection(edit self) -> Jobs { Jobs.all[@rng.below(Jobs.all.size)] }

fn Trial.any_id(edit self) -> Id<Jobs> {
  ids = @model.jobs.keys() + [@removed[@rng.below(@removed.size)]]
  ids[@rng.below(ids.size)]
}

// Its owner is sometimes one that has no list.
fn Trial.any_job(edit self) -> Job {
  owner = if @rng.below(12) == 0 { owner_count } else { @rng.below(owner_count) }
  Job { number: @rng.below(key_count), owner, deadline: @rng.below(key_count), parent: @any_id() }
}

// Returns whether the call was made. It has to be refused exactly if there's a reason, and for one
// of those reasons.
fn accepts(reasons: [Refusal], call: fn() fails Refusal) -> Bool {
  call() catch refusal {
    expect reasons.has(refusal)
    return false
  }

  expect reasons.is_empty()
  true
}

fn Trial.add(edit self) {
  job = @any_job()
  collections = List.filled_by(@rng.below(4), _ => @any_collection())
  var reasons = List<Refusal>(), added: Id<Jobs>? = none
  if @model.jobs.size == room { reasons.push(:full) }
  for i, to in collections {
    reasons += @model.objections(job, collections[..i], to, none)
  }

  if accepts(reasons, () => added = @pool.add(job, collections)) and added is some(id) {
    expect not @model.jobs.has(id) and not @removed.has(id)
    @model.add(id, job, collections)
  }
}

fn Trial.remove(edit self) {
  id = @any_id()
  expect @pool.remove(id) == @model.remove(id)
  @removed.push(id)
}

fn Trial.join(edit self, leaving: Jobs?) {
  id = @any_id()
  to = @any_collection()
  positions: [Position<Jobs>; 4] = [:back, :front, :before(@any_id()), :after(@any_id())]
  at = positions[if is_tree(to) { 0 } else { @rng.below(4) }]
  var reasons: List<Refusal> = [:removed]
  if @model.jobs.get(id) is some(job) {
    held = @model.collections_of(id)
    reasons = @model.objections(job, held.filter(other => other != leaving), to, id)
    if leaving is some(from) and not held.has(from) { reasons.push(:not_in(Int(from))) }
    if @model.is_bad_position(id, to, at) { reasons.push(:bad_neighbor) }
  }

  if leaving is some(from) {
    if not accepts(reasons, () => @pool.move(id, from, to, at)) { return }
    @model.leave(id, from)
  } else if not accepts(reasons, () => @pool.join(id, to, at)) {
    return
  }

  @model.join(id, to, at)
}

fn Trial.leave(edit self) {
  id = @any_id()
  from = @any_collection()
  was_in = @model.collections_of(id).has(from)
  expect @pool.leave(id, from) == was_in
  if was_in { @model.leave(id, from) }
}

fn Trial.set(edit self) {
  id = @any_id()
  var job = @any_job(), reasons: List<Refusal> = [:removed]
  if @model.jobs.get(id) is some(was) {
    if @rng.below(2) == 0 { job.number = was.number }
    if @rng.below(2) == 0 { job.deadline = was.deadline }
    reasons = @model.collections_of(id).flat_map(to => @model.objections(job, [], to, id))
  }

  if accepts(reasons, () => @pool.set(id, job)) { @model.set(id, job) }
}

fn Trial.reopen_cursor(edit self) {
  number = @rng.below(cursor_count)
  if @cursors.swap_remove(number) is some(cursor) { @pool.close_cursor(cursor) }
  row = all_rows()[@rng.below(all_rows().size)]
  id = @any_id()
  if @model.members(row).has(id) {
    @cursors[number] = @pool.open_cursor_at(id, row.0) else panic("it's a member")
    @model.open(number, row, id)
  } else {
    @cursors[number] = @pool.open_cursor(row.0, row.1)
    @model.open(number, row, none)
  }
}

fn Trial.step_cursor(edit self) {
  number = @rng.below(cursor_count)
  is_forward = @rng.below(2) == 0
  cursor = @cursors.get(number) else return
  found = if is_forward { @pool.step_forward(cursor) } else { @pool.step_backward(cursor) }
  expect found == @model.step(number, is_forward)
}

fn Trial.compare(edit self) {
  for number, cursor in @cursors { expect @pool.current(cursor) == @model.current(number) }

  id = @any_id()
  expect @pool.get(id) == @model.jobs.get(id)
  held = @model.collections_of(id)
  for collection in Jobs.all { expect @pool.is_in(id, collection) == held.has(collection) }

  key = @rng.below(key_count)
  for (collection, group) in all_rows() {
    ids = @model.members((collection, group))
    expect @pool.members(collection, group).list()
      == ids.map(member => (member, @model.jobs[member]))
    expect @pool.count(collection, group) == ids.size
    expect @pool.first(collection, group) == ids.first()
      and @pool.last(collection, group) == ids.last()
    for i, member in ids {
      expect @pool.previous(member, collection) == ids.get(i - 1)
      expect @pool.next(member, collection) == ids.get(i + 1)
    }

    if not is_tree(collection) { continue }
    keyed = ids.map(member => (member, key_of(collection, @model.jobs[member])))
    expect @pool.find(collection, key) == keyed.first_where(pair => pair.1 == key)?.0
    expect @pool.first_at_least(collection, key) == keyed.first_where(pair => pair.1 >= key)?.0
    expect @pool.last_at_most(collection, key) == keyed.last_where(pair => pair.1 <= key)?.0
  }
}
