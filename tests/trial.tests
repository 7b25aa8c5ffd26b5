// A pool and a model that are given the same random calls. against_model.tests has the tests.

import intrusive { Bound, Cursor, Id, Layout, Pool, Position, Range, Refusal }
import random { Rng }
import ./draws { Drawn }
import ./model { Model, Row, all_rows, is_tree, position_of }

// There are few records, so that calls often meet.
pub const room = 14

pub type Trial<L: Drawn> {
  pool: Pool<L>,
  model: Model<L>,
  pub rng: Rng,
  // This many fillers take the lowest slots, so that the trial's links need all of their bytes.
  filler_count: Int,
  removed: List<Id<L>>,
  cursors: Map<Int, Cursor<L>> = Map(),
  pub readonly cursor_count: Int,
}

pub fn Trial.new(seed: u64, filler_count: Int = 0, cursor_count: Int = 4) -> Trial<L> {
  var pool = Pool<L>.new(u32(filler_count + room))
  gone = pool.add(L.filler())
  _ = pool.remove(gone)
  var trial = Trial {
    pool,
    model: Model<L>.new(),
    rng: random.new(seed),
    filler_count,
    removed: [gone],
    cursor_count,
  }

  trial.add_fillers()
  trial
}

fn Trial.add_fillers(edit self) {
  for _ in 0..@filler_count { _ = @pool.add(L.filler()) }
}

// Makes random calls, and compares the pool with the model after each.
pub fn Trial.run(edit self, calls: Int) {
  for _ in 0..calls {
    @any_call()
    @compare()
    expect @pool.size() == @filler_count + @model.records.size
    if @filler_count == 0 {
      ids = @pool.ids().list()
      expect ids.size == @model.records.size and Set.of(ids) == Set.of(@model.records.keys())
    }
  }
}

// Choosing a call and its arguments.

fn Trial.any_call(edit self) {
  match @rng.below(18) {
    0 => @walk()
    1 => @walk_making_calls()
    else => @any_call_but_a_walk()
  }
}

fn Trial.any_call_but_a_walk(edit self) {
  match @rng.below(18) {
    0..=2 => @add()
    3 => @remove()
    4..=5 => @join()
    6..=7 => @move()
    8 => @leave()
    9..=11 => @set(@any_id())
    12 => @reopen_cursor()
    13..=15 => @step_cursor()
    16 => @restart_cursor()
    else => @any_range_call()
  }
}

// Removal is rare, or the pool would seldom be full.
pub fn Trial.any_range_call(edit self) {
  match @rng.below(8) {
    0 => @remove_range()
    1..=3 => @move_range()
    else => @update_range()
  }
}

fn Trial.any_collection(edit self) -> L { L.cases[@rng.below(L.cases.size)] }

fn Trial.any_row(edit self) -> Row<L> { all_rows<L>()[@rng.below(all_rows<L>().size)] }

fn Trial.any_position(edit self, collection: L) -> Position<L> {
  positions: [Position<L>; 4] = [:back, :front, :before(@any_id()), :after(@any_id())]
  positions[if is_tree(collection) { 0 } else { @rng.below(4) }]
}

fn Trial.any_id(edit self) -> Id<L> {
  ids = @model.records.keys() + [@removed[@rng.below(@removed.size)]]
  ids[@rng.below(ids.size)]
}

fn Trial.any_record(edit self, like: L.Record? = none) -> L.Record {
  parent = @any_id()
  L.draw(edit @rng, parent, like)
}

fn Trial.any_range(edit self) -> Range<L> {
  trees = L.cases.filter(is_tree)
  tree = trees[@rng.below(trees.size)]
  Range { tree, lower: @any_bound(tree), upper: @any_bound(tree) }
}

fn Trial.any_bound(edit self, tree: L) -> Bound<L.Key> {
  key = tree.key(@any_record())
  match @rng.below(4) {
    0 => :included(key)
    1 => :excluded(key)
    else => :unbounded
  }
}

// Calls on records and ranges.

// Returns whether the call was made. It has to be refused exactly if there's a reason, and for one
// of those reasons.
fn accepts(reasons: [Refusal], call: fn() fails Refusal | Objection) -> Bool {
  call() catch Refusal(refusal) {
    expect reasons.has(refusal)
    return false
  }

  expect reasons.is_empty()
  true
}

pub fn Trial.add(edit self) {
  record = @any_record()
  collections = List.filled_by(@rng.below(4), _ => @any_collection())
  var reasons = List<Refusal>(), added: Id<L>? = none
  if @model.records.size == room { reasons.push(:full) }
  for i, to in collections {
    reasons += @model.objections(record, collections[..i], to, none)
  }

  if accepts(reasons, () => added = @pool.add(record, collections)) and added is some(id) {
    expect not @model.records.has(id) and not @removed.has(id)
    @model.add(id, record, collections)
  }
}

fn Trial.remove(edit self) {
  id = @any_id()
  expect @pool.remove(id) == @model.remove(id)
  @removed.push(id)
}

pub fn Trial.join(edit self) {
  (id, to) = (@any_id(), @any_collection())
  at = @any_position(to)
  reasons = @reasons_not_to_join(id, to, at, leaving: none)
  if accepts(reasons, () => @pool.join(id, to, at)) { @model.join(id, to, at) }
}

fn Trial.move(edit self) {
  (from, id, to) = (@any_collection(), @any_id(), @any_collection())
  at = @any_position(to)
  var reasons = @reasons_not_to_join(id, to, at, leaving: from)
  if @model.records.has(id) and not @model.collections_of(id).has(from) {
    reasons.push(:not_in(position_of(from)))
  }

  if not accepts(reasons, () => @pool.move(id, from, to, at)) { return }
  @model.leave(id, from)
  @model.join(id, to, at)
}

fn Trial.reasons_not_to_join(
  self,
  id: Id<L>,
  to: L,
  at: Position<L>,
  leaving: L?,
) -> List<Refusal> {
  record = @model.records.get(id) else return [:removed]
  held = @model.collections_of(id).filter(other => other != leaving)
  var reasons = @model.objections(record, held, to, id)
  if @model.is_bad_position(id, to, at) { reasons.push(:bad_neighbor) }
  reasons
}

fn Trial.leave(edit self) {
  id = @any_id()
  from = @any_collection()
  was_in = @model.collections_of(id).has(from)
  expect @pool.leave(id, from) == was_in
  if was_in { @model.leave(id, from) }
}

fn Trial.set(edit self, id: Id<L>) {
  record = @any_record(like: @model.records.get(id))
  var reasons: List<Refusal> = [:removed]
  if @model.records.has(id) {
    reasons = @model.collections_of(id).flat_map(to => @model.objections(record, [], to, id))
  }

  if accepts(reasons, () => @pool.set(id, record)) { @model.set(id, record) }
}

fn Trial.remove_range(edit self) {
  range = @any_range()
  ids = @model.members_in(range)
  expect @pool.remove_range(range) == ids.size
  for id in ids { _ = @model.remove(id) }
  @removed += ids
}

fn Trial.move_range(edit self) {
  range = @any_range()
  to = @any_collection()
  ids = @model.members_in(range)
  var moved = copy @model, reasons = List<Refusal>()
  for id in ids {
    moved.leave(id, range.tree)
    objections = moved.objections(moved.records[id], moved.collections_of(id), to, id)
    if objections.is_empty() { moved.join(id, to, :back) }
    reasons += objections
  }

  may_allocate = to.kind() == :unique_tree or @rng.below(2) == 0
  var count = 0
  is_accepted = accepts(reasons, () => {
    count = if may_allocate {
      @pool.move_range(range, to)
    } else {
      @pool.move_range_without_allocating(range, to)
    }
  })

  if not is_accepted { return }
  expect count == ids.size
  @model = moved
}

data Objection {}

// The model's trees can hold a key twice, so it can take the records one by one.
fn Trial.update_range(edit self) {
  range = @any_range()
  ids = @model.members_in(range)
  records = ids.map(id => @model.records[id])
  revised = @any_revision_of(records)
  reasons = @model.objections_to_all(ids, revised)

  // The edit usually gets through all the records.
  limit = @rng.below(8 * room)
  var seen = List<L.Record>(), count = 0
  is_accepted = accepts(reasons, () => {
    count = @pool.update_range(range, (edit record) => {
      if seen.size == limit { fail Objection {} }
      seen.push(record)
      record = revised[seen.size - 1]
    })
  }) catch Objection(_) {
    expect limit < ids.size and seen == records[..limit]
    return
  }

  expect seen == records
  if not is_accepted { return }
  expect count == ids.size
  for i, id in ids { @model.set(id, revised[i]) }
}

// Random values seldom fit several unique trees, so the records often trade the ones they have.
fn Trial.any_revision_of(edit self, records: [L.Record]) -> List<L.Record> {
  var revised = copy records
  if @rng.below(2) == 0 { @rng.shuffle(edit revised) }
  for edit record in revised {
    if @rng.below(records.size) == 0 { record = @any_record(like: record) }
  }

  revised
}

pub fn Trial.clear(edit self) {
  ids = @model.records.keys()
  expect @pool.clear() == @filler_count + ids.size
  @model.clear()
  @removed += ids
  @compare()
  @compare_steps()
  @add_fillers()
}

// Cursors and walks.

// The number of the model's cursor that follows a walk.
const walker = -1

pub fn Trial.close_cursor(edit self, number: Int) {
  if @cursors.swap_remove(number) is some(cursor) { @pool.close_cursor(cursor) }
}

// The three places where a cursor can be opened or restarted.
type Start<L: Layout> = unstarted(Row<L>) | on(Id<L>, L) | at_key(L, L.Key)

// With `:on`, the record needn't be in the collection.
fn Trial.any_start(edit self) -> Start<L> {
  (collection, group) = @any_row()
  if is_tree(collection) and @rng.below(3) == 0 {
    :at_key(collection, collection.key(@any_record()))
  } else if @rng.below(3) == 0 {
    :unstarted((collection, group))
  } else {
    :on(@any_id(), collection)
  }
}

// To the model, opening a cursor and restarting it are the same. Returns whether there's such a
// place.
fn Trial.start_in_model(edit self, number: Int, start: Start<L>) -> Bool {
  match start {
    :unstarted(row) => @model.open(number, row, none)
    :at_key(tree, key) => @model.open_at_key(number, tree, key)
    :on(id, collection) => {
      rows = all_rows<L>().filter(row => row.0 == collection and @model.members(row).has(id))
      [home] = rows else return false
      @model.open(number, home, id)
    }
  }

  true
}

// This tries places until a cursor opens.
pub fn Trial.reopen_cursor(edit self) {
  number = @rng.below(@cursor_count)
  @close_cursor(number)
  while not @cursors.has(number) {
    start = @any_start()
    opened: Cursor<L>? = match start {
      :unstarted((collection, group)) => @pool.open_cursor(collection, group)
      :on(id, collection) => @pool.open_cursor_at(id, collection)
      :at_key(tree, key) => @pool.open_cursor_at_key(tree, key)
    }

    expect (opened is not none) == @start_in_model(number, start)
    if take opened is some(cursor) { @cursors[number] = cursor }
  }
}

pub fn Trial.restart_cursor(edit self) {
  number = @rng.below(@cursor_count)
  start = @any_start()
  if not @cursors.has(number) { return }
  has_place = @start_in_model(number, start)
  cursor = @cursors[number]
  match start {
    :unstarted((collection, group)) => @pool.restart_cursor(cursor, collection, group)
    :on(id, collection) => expect @pool.restart_cursor_at(cursor, id, collection) == has_place
    :at_key(tree, key) => @pool.restart_cursor_at_key(cursor, tree, key)
  }
}

pub fn Trial.step_cursor(edit self) {
  number = @rng.below(@cursor_count)
  is_forward = @rng.below(2) == 0
  cursor = @cursors.get(number) else return
  found = if is_forward { @pool.step_forward(cursor) } else { @pool.step_backward(cursor) }
  expect found == @model.step(number, is_forward)
}

// A visit sometimes removes its own record, or another.
fn Trial.walk(edit self) {
  row = @any_row()
  other = @any_id()
  edit model = @model
  edit rng = @rng
  model.open(walker, row, none)
  @pool.walk(row.0, row.1, (edit pool, id) => {
    expect model.step(walker, true) == id
    if [id, other].get(rng.below(8)) is some(victim) {
      expect pool.remove(victim) == model.remove(victim)
    }
  })

  expect model.step(walker, true) is none
}

// Each visit makes a random call, and half of them also change their own record.
fn Trial.walk_making_calls(edit self) {
  row = @any_row()
  @model.open(walker, row, none)

  // The trial's calls go to its own pool, so each visit lends that back to it.
  var walked = replace(edit @pool, Pool.new(0))
  walked.walk(row.0, row.1, (edit pool, id) => {
    expect @model.step(walker, true) == id
    swap(edit pool, edit @pool)
    if @rng.below(2) == 0 { @set(id) }
    @any_call_but_a_walk()
    swap(edit pool, edit @pool)
  })

  @pool = walked
  expect @model.step(walker, true) is none
}

// Comparing the pool with the model.

pub fn Trial.compare(edit self) {
  for number, cursor in @cursors { expect @pool.current(cursor) == @model.current(number) }

  id = @any_id()
  expect @pool.get(id) == @model.records.get(id)
  held = @model.collections_of(id)
  for collection in L.cases { expect @pool.is_in(id, collection) == held.has(collection) }

  range = @any_range()
  in_range = @model.members_in(range).map(member => (member, @model.records[member]))
  expect @pool.members_in(range).list() == in_range and @pool.count_in(range) == in_range.size
  expect @pool.reversed_members_in(range).list() == in_range.reversed()

  probe = @any_record()
  for (collection, group) in all_rows<L>() {
    ids = @model.members((collection, group))
    expect @pool.members(collection, group).list()
      == ids.map(member => (member, @model.records[member]))
    expect @pool.count(collection, group) == ids.size
    expect @pool.first(collection, group) == ids.first()
      and @pool.last(collection, group) == ids.last()
    for i, member in ids {
      expect @pool.previous(member, collection) == ids.get(i - 1)
      expect @pool.next(member, collection) == ids.get(i + 1)
    }

    if not is_tree(collection) { continue }
    key = collection.key(probe)
    keyed = ids.map(member => (member, collection.key(@model.records[member])))
    expect @pool.find(collection, key) == keyed.first_where(pair => pair.1 == key)?.0
    expect @pool.first_at_least(collection, key) == keyed.first_where(pair => pair.1 >= key)?.0
    expect @pool.last_at_most(collection, key) == keyed.last_where(pair => pair.1 <= key)?.0
  }
}

// Looks at where each cursor would go next, in both directions.
pub fn Trial.compare_steps(self) {
  for number, cursor in @cursors {
    var ahead = copy @pool, back = copy @pool, model = copy @model, other = copy @model
    expect ahead.step_forward(cursor) == model.step(number, true)
    expect back.step_backward(cursor) == other.step(number, false)
  }
}
