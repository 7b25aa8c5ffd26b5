// Makes the same random calls on a pool and on the model, and compares everything after each one.

import intrusive { Bound, Cursor, Id, Layout, Pool, Position, Range, Refusal }
import random { Rng }
import ./jobs { Job, Jobs, owner_count }
import ./model { Model, Sample, all_rows, is_tree, position_of }
import ./parcels { Parcel, Parcels, shelf_count, van_count }

// There are few records and few keys, so that calls often meet.
const room = 14
const key_count = 12

// The number of the model's cursor that follows a walk.
const walker = -1

// Makes a random record, which may hold the id, and may keep some fields of the other record.
type Draw<L: Layout> = fn(edit Rng, Id<L>, L.Record?) -> L.Record

type Trial<L: Sample + Layout of Equal> {
  pool: Pool<L>,
  model: Model<L>,
  draw: Draw<L>,
  rng: Rng,
  removed: List<Id<L>>,
  cursors: Map<Int, Cursor<L>>,
  cursor_count: Int = 4,
}

// `unused` fillers take the lowest slots, so that the trial's links need all of their bytes.
fn Trial.new(take draw: Draw<L>, filler: L.Record, seed: u64, unused: Int) -> Trial<L> {
  var pool = Pool<L>.new(u32(unused + room))
  gone = pool.add(filler)
  _ = pool.remove(gone)
  for _ in 0..unused { _ = pool.add(filler) }

  Trial { pool, model: Model.new(), draw, rng: random.new(seed), removed: [gone], cursors: Map() }
}

fn run_trial<L: Sample + Layout of Equal>(
  take draw: Draw<L>,
  filler: L.Record,
  seed: u64,
  unused: Int,
  calls: Int,
) {
  var trial = Trial<L>.new(draw, filler, seed, unused)
  trial.run(unused, calls)
}

fn Trial.run(edit self, unused: Int, calls: Int) {
  for _ in 0..calls {
    @any_call()
    @compare()
    expect @pool.size() == unused + @model.records.size
    if unused == 0 {
      ids = @pool.ids().list()
      expect ids.size == @model.records.size and Set.of(ids) == Set.of(@model.records.keys())
    }
  }
}

// It's sometimes one that has no list.
fn any_group(edit rng: Rng, count: Int) -> Int {
  if rng.below(12) == 0 { count } else { rng.below(count) }
}

// If there's an earlier key, it's kept half of the time.
fn any_key(edit rng: Rng, earlier: Int?) -> Int {
  if earlier is some(key) and rng.below(2) == 0 { key } else { rng.below(key_count) }
}

fn any_job(edit rng: Rng, parent: Id<Jobs>, like: Job?) -> Job {
  Job {
    number: any_key(edit rng, like?.number),
    owner: any_group(edit rng, owner_count),
    deadline: any_key(edit rng, like?.deadline),
    parent,
  }
}

fn any_parcel(edit rng: Rng, _parent: Id<Parcels>, like: Parcel?) -> Parcel {
  Parcel {
    barcode: any_key(edit rng, like?.barcode),
    locker: any_key(edit rng, like?.locker),
    grams: any_key(edit rng, like?.grams),
    shelf: u8(any_group(edit rng, shelf_count)),
    van: u8(any_group(edit rng, van_count)),
  }
}

fn try_jobs(seed: u64, unused: Int, calls: Int) {
  run_trial<Jobs>(any_job, Job { number: 0 }, seed, unused, calls)
}

fn try_parcels(seed: u64, unused: Int, calls: Int) {
  run_trial<Parcels>(any_parcel, Parcel { barcode: 0 }, seed, unused, calls)
}

test "a pool with 1-byte links agrees with the model" (seed: u64) { try_jobs(seed, 0, 300) }
test "a pool with 2-byte links agrees with the model" (seed: u64) { try_jobs(seed, 250, 300) }
test "a pool with 3-byte links agrees with the model" { try_jobs(1, 65_530, 3000) }
test "parcels with 1-byte links agree with the model" (seed: u64) { try_parcels(seed, 0, 300) }
test "parcels with wider links agree with the model" { try_parcels(1, each(250, 65_530), 3000) }

test "ranges of a crowded pool of jobs agree with the model" (seed: u64) {
  var trial = Trial<Jobs>.new(any_job, Job { number: 0 }, seed, 0)
  for _ in 0..40 { trial.crowded_range_call() }
}

test "ranges of a crowded pool of parcels agree with the model" (seed: u64) {
  var trial = Trial<Parcels>.new(any_parcel, Parcel { barcode: 0 }, seed, 0)
  for _ in 0..40 { trial.crowded_range_call() }
}

test "batches of jobs agree with the model" (seed: u64) {
  run_batches<Jobs>(any_job, Job { number: 0 }, seed, 0)
}

test "batches of parcels agree with the model" (seed: u64) {
  run_batches<Parcels>(any_parcel, Parcel { barcode: 0 }, seed, 0)
}

test "batches with wider links agree with the model" {
  run_batches<Parcels>(any_parcel, Parcel { barcode: 0 }, 1, each(250, 65_530))
}

// Empties the pool between batches of random calls. Cursors and old ids are kept for the next one.
fn run_batches<L: Sample + Layout of Equal>(
  take draw: Draw<L>,
  filler: L.Record,
  seed: u64,
  unused: Int,
) {
  var trial = Trial<L>.new(draw, filler, seed, unused)
  for _ in 0..6 {
    for _ in 0..trial.rng.below(4 * room) { trial.add() }
    trial.compare_steps()
    for _ in 0..trial.cursor_count { trial.reopen_cursor() }
    trial.run(unused, trial.rng.below(50))

    trial.clear(unused)
    for _ in 0..unused { _ = trial.pool.add(filler) }
  }
}

fn Trial.clear(edit self, unused: Int) {
  ids = @model.records.keys()
  expect @pool.clear() == unused + ids.size
  @model.clear()
  @removed += ids
  @compare()
  @compare_steps()
}

// In other trials, cursors seldom share a list or tree, and a closed one's place is soon taken.
test "cursors keep their places while many others come and go" (seed: u64) {
  var trial = Trial<Jobs>.new(any_job, Job { number: 0 }, seed, 0)
  trial.cursor_count = 30
  for _ in 0..3 {
    for _ in 0..12 {
      for _ in 0..3 { trial.add() }
      for _ in 0..trial.rng.below(20) { trial.reopen_cursor() }
      for _ in 0..trial.rng.below(20) { trial.close_cursor(trial.rng.below(trial.cursor_count)) }
      for _ in 0..trial.rng.below(20) { trial.restart_cursor() }
      trial.run(0, 4)
      trial.compare_steps()
    }

    trial.clear(0)
  }
}

// Other trials' ranges are short. This fills the collections first, and then looks at where every
// cursor has ended up.
fn Trial.crowded_range_call(edit self) {
  for _ in 0..4 {
    @add()
    for _ in 0..3 { @join(leaving: none) }
    @step_cursor()
  }

  @reopen_cursor()
  @any_range_call()
  @compare()
  @compare_steps()
}

// Looks at where each cursor would go next, in both directions.
fn Trial.compare_steps(self) {
  for number, cursor in @cursors {
    var ahead = copy @pool, back = copy @pool, model = copy @model, other = copy @model
    expect ahead.step_forward(cursor) == model.step(number, true)
    expect back.step_backward(cursor) == other.step(number, false)
  }
}

fn Trial.any_call(edit self) {
  match @rng.below(18) {
    0 => @walk()
    1 => @walk_making_calls()
    else => @any_call_but_a_walk()
  }
}

fn Trial.any_call_but_a_walk(edit self) {
  match @rng.below(18) {
    0..=2 => @add()
    3 => @remove()
    4..=5 => @join(leaving: none)
    6..=7 => @join(leaving: @any_collection())
    8 => @leave()
    9..=11 => @set(@any_id())
    12 => @reopen_cursor()
    13..=15 => @step_cursor()
    16 => @restart_cursor()
    else => @any_range_call()
  }
}

// Removal is rare, or the pool would seldom be full.
fn Trial.any_range_call(edit self) {
  match @rng.below(8) {
    0 => @remove_range()
    1..=3 => @move_range()
    else => @update_range()
  }
}

fn Trial.any_collection(edit self) -> L { L.cases[@rng.below(L.cases.size)] }

fn Trial.any_id(edit self) -> Id<L> {
  ids = @model.records.keys() + [@removed[@rng.below(@removed.size)]]
  ids[@rng.below(ids.size)]
}

fn Trial.any_record(edit self, like: L.Record? = none) -> L.Record {
  parent = @any_id()
  @draw(edit @rng, parent, like)
}

fn Trial.any_range(edit self) -> Range<L> {
  trees = L.cases.filter(is_tree)
  tree = trees[@rng.below(trees.size)]
  Range { tree, lower: @any_bound(tree), upper: @any_bound(tree) }
}

fn Trial.any_bound(edit self, tree: L) -> Bound<L.Key> {
  key = tree.key(@any_record())
  match @rng.below(4) {
    0 => :included(key)
    1 => :excluded(key)
    else => :unbounded
  }
}

// Returns whether the call was made. It has to be refused exactly if there's a reason, and for one
// of those reasons.
fn accepts(reasons: [Refusal], call: fn() fails Refusal | Objection) -> Bool {
  call() catch Refusal(refusal) {
    expect reasons.has(refusal)
    return false
  }

  expect reasons.is_empty()
  true
}

fn Trial.add(edit self) {
  record = @any_record()
  collections = List.filled_by(@rng.below(4), _ => @any_collection())
  var reasons = List<Refusal>(), added: Id<L>? = none
  if @model.records.size == room { reasons.push(:full) }
  for i, to in collections {
    reasons += @model.objections(record, collections[..i], to, none)
  }

  if accepts(reasons, () => added = @pool.add(record, collections)) and added is some(id) {
    expect not @model.records.has(id) and not @removed.has(id)
    @model.add(id, record, collections)
  }
}

fn Trial.remove(edit self) {
  id = @any_id()
  expect @pool.remove(id) == @model.remove(id)
  @removed.push(id)
}

fn Trial.join(edit self, leaving: L?) {
  id = @any_id()
  to = @any_collection()
  positions: [Position<L>; 4] = [:back, :front, :before(@any_id()), :after(@any_id())]
  at = positions[if is_tree(to) { 0 } else { @rng.below(4) }]
  var reasons: List<Refusal> = [:removed]
  if @model.records.get(id) is some(record) {
    held = @model.collections_of(id)
    reasons = @model.objections(record, held.filter(other => other != leaving), to, id)
    if leaving is some(from) and not held.has(from) { reasons.push(:not_in(position_of(from))) }
    if @model.is_bad_position(id, to, at) { reasons.push(:bad_neighbor) }
  }

  if leaving is some(from) {
    if not accepts(reasons, () => @pool.move(id, from, to, at)) { return }
    @model.leave(id, from)
  } else if not accepts(reasons, () => @pool.join(id, to, at)) {
    return
  }

  @model.join(id, to, at)
}

fn Trial.leave(edit self) {
  id = @any_id()
  from = @any_collection()
  was_in = @model.collections_of(id).has(from)
  expect @pool.leave(id, from) == was_in
  if was_in { @model.leave(id, from) }
}

fn Trial.set(edit self, id: Id<L>) {
  record = @any_record(like: @model.records.get(id))
  var reasons: List<Refusal> = [:removed]
  if @model.records.has(id) {
    reasons = @model.collections_of(id).flat_map(to => @model.objections(record, [], to, id))
  }

  if accepts(reasons, () => @pool.set(id, record)) { @model.set(id, record) }
}

fn Trial.remove_range(edit self) {
  range = @any_range()
  ids = @model.members_in(range)
  expect @pool.remove_range(range) == ids.size
  for id in ids { _ = @model.remove(id) }
  @removed += ids
}

fn Trial.move_range(edit self) {
  range = @any_range()
  to = @any_collection()
  ids = @model.members_in(range)
  var moved = copy @model, reasons = List<Refusal>()
  for id in ids {
    moved.leave(id, range.tree)
    objections = moved.objections(moved.records[id], moved.collections_of(id), to, id)
    if objections.is_empty() { moved.join(id, to, :back) }
    reasons += objections
  }

  may_allocate = to.kind() == :unique_tree or @rng.below(2) == 0
  var count = 0
  is_accepted = accepts(reasons, () => {
    count = if may_allocate {
      @pool.move_range(range, to)
    } else {
      @pool.move_range_without_allocating(range, to)
    }
  })

  if not is_accepted { return }
  expect count == ids.size
  @model = moved
}

data Objection {}

// The model's trees can hold a key twice, so it can take the records one by one.
fn Trial.update_range(edit self) {
  range = @any_range()
  ids = @model.members_in(range)
  records = ids.map(id => @model.records[id])
  revised = @any_revision_of(records)
  reasons = @model.objections_to_all(ids, revised)

  // The edit usually gets through all the records.
  limit = @rng.below(8 * room)
  var seen = List<L.Record>(), count = 0
  is_accepted = accepts(reasons, () => {
    count = @pool.update_range(range, (edit record) => {
      if seen.size == limit { fail Objection {} }
      seen.push(record)
      record = revised[seen.size - 1]
    })
  }) catch Objection(_) {
    expect limit < ids.size and seen == records[..limit]
    return
  }

  expect seen == records
  if not is_accepted { return }
  expect count == ids.size
  for i, id in ids { @model.set(id, revised[i]) }
}

// Random values seldom fit several unique trees, so the records often trade the ones they have.
fn Trial.any_revision_of(edit self, records: [L.Record]) -> List<L.Record> {
  var revised = copy records
  if @rng.below(2) == 0 { @rng.shuffle(edit revised) }
  for edit record in revised {
    if @rng.below(records.size) == 0 { record = @any_record(like: record) }
  }

  revised
}

fn Trial.close_cursor(edit self, number: Int) {
  if @cursors.swap_remove(number) is some(cursor) { @pool.close_cursor(cursor) }
}

fn Trial.reopen_cursor(edit self) {
  number = @rng.below(@cursor_count)
  @close_cursor(number)
  row = all_rows<L>()[@rng.below(all_rows<L>().size)]
  id = @any_id()
  if is_tree(row.0) and @rng.below(3) == 0 {
    key = row.0.key(@any_record())
    @cursors[number] = @pool.open_cursor_at_key(row.0, key)
    @model.open_at_key(number, row.0, key)
  } else if @model.members(row).has(id) {
    @cursors[number] = @pool.open_cursor_at(id, row.0) else panic("it's a member")
    @model.open(number, row, id)
  } else {
    @cursors[number] = @pool.open_cursor(row.0, row.1)
    @model.open(number, row, none)
  }
}

// To the model, restarting a cursor is the same as opening it.
fn Trial.restart_cursor(edit self) {
  number = @rng.below(@cursor_count)
  row = all_rows<L>()[@rng.below(all_rows<L>().size)]
  (id, record) = (@any_id(), @any_record())
  cursor = @cursors.get(number) else return
  if is_tree(row.0) and @rng.below(3) == 0 {
    @pool.restart_cursor_at_key(cursor, row.0, row.0.key(record))
    @model.open_at_key(number, row.0, row.0.key(record))
  } else if @rng.below(3) == 0 {
    @pool.restart_cursor(cursor, row.0, row.1)
    @model.open(number, row, none)
  } else {
    home = all_rows<L>().first_where(other => other.0 == row.0 and @model.members(other).has(id))
    expect @pool.restart_cursor_at(cursor, id, row.0) == (home is not none)
    if home is some(found) { @model.open(number, found, id) }
  }
}

fn Trial.step_cursor(edit self) {
  number = @rng.below(@cursor_count)
  is_forward = @rng.below(2) == 0
  cursor = @cursors.get(number) else return
  found = if is_forward { @pool.step_forward(cursor) } else { @pool.step_backward(cursor) }
  expect found == @model.step(number, is_forward)
}

// A visit sometimes removes its own record, or another.
fn Trial.walk(edit self) {
  row = all_rows<L>()[@rng.below(all_rows<L>().size)]
  other = @any_id()
  edit model = @model
  edit rng = @rng
  model.open(walker, row, none)
  @pool.walk(row.0, row.1, (edit pool, id) => {
    expect model.step(walker, true) == id
    if [id, other].get(rng.below(8)) is some(victim) {
      expect pool.remove(victim) == model.remove(victim)
    }
  })

  expect model.step(walker, true) is none
}

// Each visit makes a random call, and half of them also change their own record.
fn Trial.walk_making_calls(edit self) {
  row = all_rows<L>()[@rng.below(all_rows<L>().size)]
  @model.open(walker, row, none)

  // The trial's calls go to its own pool, so each visit lends that back to it.
  var walked = replace(edit @pool, Pool.new(0))
  walked.walk(row.0, row.1, (edit pool, id) => {
    expect @model.step(walker, true) == id
    swap(edit pool, edit @pool)
    if @rng.below(2) == 0 { @set(id) }
    @any_call_but_a_walk()
    swap(edit pool, edit @pool)
  })

  @pool = walked
  expect @model.step(walker, true) is none
}

fn Trial.compare(edit self) {
  for number, cursor in @cursors { expect @pool.current(cursor) == @model.current(number) }

  id = @any_id()
  expect @pool.get(id) == @model.records.get(id)
  held = @model.collections_of(id)
  for collection in L.cases { expect @pool.is_in(id, collection) == held.has(collection) }

  range = @any_range()
  in_range = @model.members_in(range).map(member => (member, @model.records[member]))
  expect @pool.members_in(range).list() == in_range and @pool.count_in(range) == in_range.size
  expect @pool.reversed_members_in(range).list() == in_range.reversed()

  probe = @any_record()
  for (collection, group) in all_rows<L>() {
    ids = @model.members((collection, group))
    expect @pool.members(collection, group).list()
      == ids.map(member => (member, @model.records[member]))
    expect @pool.count(collection, group) == ids.size
    expect @pool.first(collection, group) == ids.first()
      and @pool.last(collection, group) == ids.last()
    for i, member in ids {
      expect @pool.previous(member, collection) == ids.get(i - 1)
      expect @pool.next(member, collection) == ids.get(i + 1)
    }

    if not is_tree(collection) { continue }
    key = collection.key(probe)
    keyed = ids.map(member => (member, collection.key(@model.records[member])))
    expect @pool.find(collection, key) == keyed.first_where(pair => pair.1 == key)?.0
    expect @pool.first_at_least(collection, key) == keyed.first_where(pair => pair.1 >= key)?.0
    expect @pool.last_at_most(collection, key) == keyed.last_where(pair => pair.1 <= key)?.0
  }
}
