// A plain version of a pool: a Map of records, and a List for each list or tree. It reads the
// layout's declaration, and shares no code with the package.

import intrusive { Id, Layout, Position, Range, Refusal }

// A layout that can be tried against the model.
pub trait Sample: Key { const cases: List<Self> }

// A collection, and the group if its kind is `lists(n)`.
pub type Row<L> = (L, Int?)

// When a cursor's record leaves, a ghost with the same key stays behind for the cursor.
type Holder<L> = record(Id<L>) | ghost(cursor: Int)
data Entry<L: Layout> { holder: Holder<L>, key: L.Key? }

// `on` is none before the first step.
data Finger<L> { row: Row<L>, on: Holder<L>? }

pub type Model<L: Sample + Layout> {
  pub readonly records: Map<Id<L>, L.Record> = Map(),
  rows: Map<Row<L>, List<Entry<L>>>,
  fingers: Map<Int, Finger<L>> = Map(),
}

pub fn all_rows<L: Sample + Layout>() -> List<Row<L>> {
  var rows = List<Row<L>>()
  for collection in L.cases {
    if collection.kind() is :lists(count) {
      for group in 0..Int(count) { rows.push((collection, group)) }
    } else {
      rows.push((collection, none))
    }
  }

  rows
}

pub fn is_tree<L: Layout>(collection: L) -> Bool { collection.kind() is :tree | :unique_tree }

pub fn position_of<L: Sample>(collection: L) -> Int {
  L.cases.find(collection) else panic("it's one of the cases")
}

fn key_of<L: Layout>(collection: L, record: L.Record) -> L.Key? {
  if is_tree(collection) { collection.key(record) } else { none }
}

fn row_of<L: Layout>(collection: L, record: L.Record) -> Row<L> {
  (collection, if collection.kind() is :lists(_) { collection.group(record) } else { none })
}

pub fn Model.new() -> Model<L> {
  Model { rows: Map.of(all_rows<L>(), row => (row, List<Entry<L>>())) }
}

pub fn Model.members(self, row: Row<L>) -> List<Id<L>> {
  @rows[row].filter_map(entry => if entry.holder is :record(id) { id } else { none })
}

pub fn Model.members_in(self, range: Range<L>) -> List<Id<L>> {
  @members((range.tree, none)).filter(id => {
    key = range.tree.key(@records[id])
    is_too_low = range.lower is :included(low) | :excluded(low) and key < low
    is_too_high = range.upper is :included(high) | :excluded(high) and key > high
    is_excluded = [range.lower, range.upper].has(:excluded(key))
    not (is_too_low or is_too_high or is_excluded)
  })
}

pub fn Model.collections_of(self, id: Id<L>) -> List<L> {
  all_rows<L>().filter(row => @members(row).has(id)).map(row => row.0)
}

// All the reasons why a record that's in `held` can't join a collection.
pub fn Model.objections(self, record: L.Record, held: [L], to: L, id: Id<L>?) -> List<Refusal> {
  var reasons = List<Refusal>()
  for other in held {
    if other == to {
      reasons.push(:already_in(position_of(to)))
    } else if L.exclusive.any(set => set.has(other) and set.has(to)) {
      reasons.push(:excluded_by(position_of(other)))
    }
  }

  if not @rows.has(row_of(to, record)) {
    reasons.push(:no_such_group(position_of(to), to.group(record)))
  }

  if to.kind() == :unique_tree {
    for other in @members((to, none)) {
      if other != id and to.key(@records[other]) == to.key(record) {
        reasons.push(:duplicate_key(position_of(to)))
      }
    }
  }

  reasons
}

// All that would be wrong once these records had these values.
pub fn Model.objections_to_all(self, ids: [Id<L>], records: [L.Record]) -> List<Refusal> {
  var outcome = copy self
  for i, id in ids { outcome.records[id] = records[i] }
  ids.flat_map(id => {
    @collections_of(id).flat_map(to => outcome.objections(outcome.records[id], [], to, id))
  })
}

pub fn Model.is_bad_position(self, id: Id<L>, to: L, at: Position<L>) -> Bool {
  :before(neighbor) | :after(neighbor) = at else return false
  row = row_of(to, @records[id])
  neighbor == id or not @rows.has(row) or not @members(row).has(neighbor)
}

fn Model.index_of(self, row: Row<L>, holder: Holder<L>) -> Int {
  @rows[row].find_where(entry => entry.holder == holder) else panic("it's in the row")
}

pub fn Model.add(edit self, id: Id<L>, record: L.Record, collections: [L]) {
  @records[id] = record
  for collection in collections { @join(id, collection, :back) }
}

pub fn Model.join(edit self, id: Id<L>, to: L, at: Position<L>) {
  row = row_of(to, @records[id])
  index = match at {
    :back => @rows[row].size
    :front => 0
    :before(neighbor) => @index_of(row, :record(neighbor))
    :after(neighbor) => @index_of(row, :record(neighbor)) + 1
  }

  @rows[row].insert(index, Entry { holder: :record(id), key: key_of(to, @records[id]) })
  if is_tree(to) {
    @rows[row].sort_by(entry => entry.key else panic("it's in a tree"))
  }
}

pub fn Model.leave(edit self, id: Id<L>, from: L) {
  row = row_of(from, @records[id])
  index = @index_of(row, :record(id))
  entry = @rows[row].remove(index)
  for cursor in @fingers.keys() {
    if @fingers[cursor] == (Finger { row, on: entry.holder }) {
      @rows[row].insert(index, Entry { ..entry, holder: :ghost(cursor) })
      @fingers[cursor].on = :ghost(cursor)
    }
  }
}

pub fn Model.remove(edit self, id: Id<L>) -> L.Record? {
  for collection in @collections_of(id) { @leave(id, collection) }
  @records.swap_remove(id)
}

pub fn Model.clear(edit self) {
  for id in @records.keys() { _ = @remove(id) }
}

pub fn Model.set(edit self, id: Id<L>, record: L.Record) {
  was = @records[id]
  moved = @collections_of(id)
    .filter(c => (row_of(c, was), key_of(c, was)) != (row_of(c, record), key_of(c, record)))
  for collection in moved { @leave(id, collection) }
  @add(id, record, moved)
}

pub fn Model.open(edit self, cursor: Int, row: Row<L>, on: Id<L>?) {
  @forget_ghost(cursor)
  @fingers[cursor] = Finger { row, on: on.map(id => Holder<L>.record(id)) }
}

// The ghost goes after the smaller keys, and before all the others.
pub fn Model.open_at_key(edit self, cursor: Int, tree: L, key: L.Key) {
  @forget_ghost(cursor)
  row: Row<L> = (tree, none)
  index = @rows[row].count(entry => entry.key is some(other) and other < key)
  @rows[row].insert(index, Entry { holder: :ghost(cursor), key })
  @fingers[cursor] = Finger { row, on: :ghost(cursor) }
}

pub fn Model.current(self, cursor: Int) -> Id<L>? {
  if @fingers[cursor].on is some(:record(id)) { id } else { none }
}

pub fn Model.step(edit self, cursor: Int, is_forward: Bool) -> Id<L>? {
  finger = @fingers[cursor]
  var holders = @rows[finger.row].map(entry => entry.holder)
  if not is_forward { holders.reverse() }
  if finger.on is some(on) {
    holders.remove_range(0, (holders.find(on) else panic("it's there")) + 1)
  }

  for holder in holders {
    :record(id) = holder else continue
    @open(cursor, finger.row, id)
    return id
  }

  none
}

fn Model.forget_ghost(edit self, cursor: Int) {
  for _, edit entries in @rows { entries.retain(entry => entry.holder != :ghost(cursor)) }
}
