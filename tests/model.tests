// A plain version of a pool of Jobs: a Map of records, and a List for each list or tree. It shares
// no code with the package.

import intrusive { Id, Position, Refusal }
import ./jobs { Job, Jobs, owner_count }

// A collection, and the owner if it's `owned`.
pub type Row = (Jobs, Int?)

// When a cursor's record leaves, a ghost with the same key stays behind for the cursor.
type Holder = record(Id<Jobs>) | ghost(cursor: Int)
data Entry { holder: Holder, key: Int }

// `on` is none before the first step.
data Finger { row: Row, on: Holder? }

pub type Model {
  pub readonly jobs: Map<Id<Jobs>, Job> = Map(),
  rows: Map<Row, List<Entry>>,
  fingers: Map<Int, Finger> = Map(),
}

pub fn all_rows() -> List<Row> {
  var rows = List<Row>()
  for collection in Jobs.all {
    if collection != :owned { rows.push((collection, none)) }
  }

  for owner in 0..owner_count { rows.push((:owned, owner)) }
  rows
}

pub fn is_tree(collection: Jobs) -> Bool { collection is :sleeping | :by_deadline | :by_number }

pub fn key_of(collection: Jobs, job: Job) -> Int {
  match collection {
    :sleeping | :by_deadline => job.deadline
    :by_number => job.number
    :ready | :blocked | :owned => 0
  }
}

fn is_a_state(collection: Jobs) -> Bool { collection is :ready | :blocked | :sleeping }

fn row_of(collection: Jobs, job: Job) -> Row {
  (collection, if collection == :owned { job.owner } else { none })
}

pub fn Model.new() -> Model {
  Model { rows: Map.of(all_rows(), row => (row, List<Entry>())) }
}

pub fn Model.members(self, row: Row) -> List<Id<Jobs>> {
  @rows[row].filter_map(entry => if entry.holder is :record(id) { id } else { none })
}

pub fn Model.collections_of(self, id: Id<Jobs>) -> List<Jobs> {
  all_rows().filter(row => @members(row).has(id)).map(row => row.0)
}

// All the reasons why a job that's in `held` can't join a collection.
pub fn Model.objections(self, job: Job, held: [Jobs], to: Jobs, id: Id<Jobs>?) -> List<Refusal> {
  var reasons = List<Refusal>()
  for other in held {
    if other == to {
      reasons.push(:already_in(Int(to)))
    } else if is_a_state(other) and is_a_state(to) {
      reasons.push(:excluded_by(Int(other)))
    }
  }

  if not @rows.has(row_of(to, job)) { reasons.push(:no_such_group(Int(to), job.owner)) }
  for other in @members((:by_number, none)) {
    if to == :by_number and other != id and @jobs[other].number == job.number {
      reasons.push(:duplicate_key(Int(to)))
    }
  }

  reasons
}

pub fn Model.is_bad_position(self, id: Id<Jobs>, to: Jobs, at: Position<Jobs>) -> Bool {
  :before(neighbor) | :after(neighbor) = at else return false
  row = row_of(to, @jobs[id])
  neighbor == id or not @rows.has(row) or not @members(row).has(neighbor)
}

fn Model.index_of(self, row: Row, holder: Holder) -> Int {
  @rows[row].find_where(entry => entry.holder == holder) else panic("it's in the row")
}

pub fn Model.add(edit self, id: Id<Jobs>, job: Job, collections: [Jobs]) {
  @jobs[id] = job
  for collection in collections { @join(id, collection, :back) }
}

pub fn Model.join(edit self, id: Id<Jobs>, to: Jobs, at: Position<Jobs>) {
  row = row_of(to, @jobs[id])
  index = match at {
    :back => @rows[row].size
    :front => 0
    :before(neighbor) => @index_of(row, :record(neighbor))
    :after(neighbor) => @index_of(row, :record(neighbor)) + 1
  }

  @rows[row].insert(index, Entry { holder: :record(id), key: key_of(to, @jobs[id]) })
  @rows[row].sort_by(entry => entry.key)
}

pub fn Model.leave(edit self, id: Id<Jobs>, from: Jobs) {
  row = row_of(from, @jobs[id])
  index = @index_of(row, :record(id))
  entry = @rows[row].remove(index)
  for cursor in @fingers.keys() {
    if @fingers[cursor] == (Finger { row, on: entry.holder }) {
      @rows[row].insert(index, Entry { ..entry, holder: :ghost(cursor) })
      @fingers[cursor].on = :ghost(cursor)
    }
  }
}

pub fn Model.remove(edit self, id: Id<Jobs>) -> Job? {
  for collection in @collections_of(id) { @leave(id, collection) }
  @jobs.swap_remove(id)
}

pub fn Model.set(edit self, id: Id<Jobs>, job: Job) {
  was = @jobs[id]
  moved = @collections_of(id)
    .filter(c => (row_of(c, was), key_of(c, was)) != (row_of(c, job), key_of(c, job)))
  for collection in moved { @leave(id, collection) }
  @add(id, job, moved)
}

pub fn Model.open(edit self, cursor: Int, row: Row, on: Id<Jobs>?) {
  @forget_ghost(cursor)
  @fingers[cursor] = Finger { row, on: on.map(id => Holder.record(id)) }
}

pub fn Model.current(self, cursor: Int) -> Id<Jobs>? {
  if @fingers[cursor].on is some(:record(id)) { id } else { none }
}

pub fn Model.step(edit self, cursor: Int, is_forward: Bool) -> Id<Jobs>? {
  finger = @fingers[cursor]
  var holders = @rows[finger.row].map(entry => entry.holder)
  if not is_forward { holders.reverse() }
  if finger.on is some(on) {
    holders.remove_range(0, (holders.find(on) else panic("it's there")) + 1)
  }

  for holder in holders {
    :record(id) = holder else continue
    @open(cursor, finger.row, id)
    return id
  }

  none
}

fn Model.forget_ghost(edit self, cursor: Int) {
  for _, edit entries in @rows { entries.retain(entry => entry.holder != :ghost(cursor)) }
}
