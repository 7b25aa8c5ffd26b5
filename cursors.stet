// Cursors, which keep their place in a collection while the pool changes.
//
// When a cursor's record leaves, or is moved, the cursor stays where it was, as if an invisible
// record were still there. Records may then come and go on either side of it. The pool keeps the
// place of each open cursor, and corrects it at each change to that list or tree.

part of intrusive

// Use it only with the pool that opened it. Each open cursor makes changes to its own list or tree
// a little slower, so close it when you're done, or use `walk`.
pub unique type Cursor<L> { index: Size }

const foreign = "the cursor was opened by another pool"

type Mark<L: Layout> { collection: L, chain: Int, place: Place<L.Key> }

// `vacated` is where a record used to be: just after that slot, or at the start if it's nil. In a
// tree it has the key that the record had, to tell which side a new record belongs on. A cursor
// that's opened at a key starts as if a record with that key had left.
type Place<K> = unstarted | on(Slot) | vacated(previous: Slot, key: K?)

// Opens a cursor whose first step goes to the first record, or to the last if it's backward.
pub fn Pool.open_cursor(edit self, collection: L, group: Int? = none) -> Cursor<L> {
  @open(unstarted_mark(collection, group))
}

// Opens a cursor on a record, or returns none if that isn't in the collection.
pub fn Pool.open_cursor_at(edit self, id: Id<L>, collection: L) -> Cursor<L>? {
  if not @is_in(id, collection) { return none }
  @open(@mark_on(id, collection))
}

// Opens a cursor in a tree, with no current record. Smaller keys are behind it and all others are
// ahead, even those that are added later.
pub fn Pool.open_cursor_at_key(edit self, tree: L, key: L.Key) -> Cursor<L> {
  @open(@mark_at_key(tree, key))
}

// Puts a cursor where `open_cursor` would, in any collection. Restarting never allocates.
pub fn Pool.restart_cursor(edit self, cursor: Cursor<L>, collection: L, group: Int? = none) {
  claim @moves_only(cursor, old self)

  @restart(cursor, unstarted_mark(collection, group))
}

// Puts a cursor on a record. If that isn't in the collection, it returns false and does nothing.
pub fn Pool.restart_cursor_at(edit self, cursor: Cursor<L>, id: Id<L>, collection: L) -> Bool {
  spec was = old self
  claim if was.is_valid() { result == was.is_member(id, collection) }
  claim if result { @moves_only(cursor, was) } else { identical(self, was) }

  _ = @mark(cursor)  // Another pool's cursor panics, wherever the record is.
  if not @is_in(id, collection) { return false }
  @restart(cursor, @mark_on(id, collection))
  true
}

// Puts a cursor where `open_cursor_at_key` would.
pub fn Pool.restart_cursor_at_key(edit self, cursor: Cursor<L>, tree: L, key: L.Key) {
  claim @moves_only(cursor, old self)

  @restart(cursor, @mark_at_key(tree, key))
}

fn unstarted_mark<L: Layout>(collection: L, group: Int?) -> Mark<L> {
  Mark { collection, chain: chain_named(collection, group), place: :unstarted }
}

fn Pool.mark_on(self, id: Id<L>, collection: L) -> Mark<L> {
  Mark { collection, chain: chain_for(collection, @record(id.slot)), place: :on(id.slot) }
}

fn Pool.mark_at_key(self, tree: L, key: L.Key) -> Mark<L> {
  place = @place_before(tree, key)
  Mark { collection: tree, chain: chain_named(tree, none), place }
}

fn Pool.place_before(self, tree: L, key: L.Key) -> Place<L.Key> {
  :vacated(@gap_before(tree, key).previous, key)
}

pub fn Pool.close_cursor(edit self, take cursor: Cursor<L>) {
  if @marks.get(cursor.index) is not some(some(_)) { panic(foreign) }
  @marks[cursor.index] = none

  // Gaps at the end are dropped, so the last needn't go on their roster first.
  if cursor.index < @marks.size - 1 { @rosters.move(cursor.index, @gap_roster()) }
  while @marks.last() is some(none) {
    _ = @marks.pop()
    @rosters.pop()
  }
}

// The cursor's record. It's none before the first step, and after that record has left its place.
pub fn Pool.current(self, cursor: Cursor<L>) -> Id<L>? {
  if @mark(cursor).place is :on(slot) { @id_of(slot) } else { none }
}

// Steps to the next record. If there's none, the cursor stays put, and can find one that's added.
pub fn Pool.step_forward(edit self, cursor: Cursor<L>) -> Id<L>? { @step(cursor, forward) }

// Steps to the previous record. If there's none, the cursor stays put.
pub fn Pool.step_backward(edit self, cursor: Cursor<L>) -> Id<L>? { @step(cursor, backward) }

// Visits a collection's records in order, and lets `visit` make any call on the pool, though not
// replace it. A record that it adds or moves ahead of the walk is visited when the walk gets there,
// even a second time.
pub fn Pool.walk<L: Layout, E>(
  edit self,
  collection: L,
  group: Int? = none,
  visit: fn(edit Pool<L>, Id<L>) fails E,
) fails E {
  cursor = @open_cursor(collection, group)
  while @step_forward(cursor) is some(id) {
    visit(edit self, id) catch problem {
      @close_cursor(cursor)
      fail problem
    }
  }

  @close_cursor(cursor)
}

fn Pool.open(edit self, mark: Mark<L>) -> Cursor<L> {
  @rosters.grow_to(@gap_roster() + 1)
  if @rosters.first(@gap_roster()) is some(index) {
    @marks[index] = mark
    @rosters.move(index, mark.chain)
    return Cursor { index }
  }

  @marks.push(mark)
  @rosters.push(mark.chain)
  Cursor { index: @marks.size - 1 }
}

fn Pool.restart(edit self, cursor: Cursor<L>, mark: Mark<L>) {
  @mark(cursor) = mark
  @rosters.move(cursor.index, mark.chain)
}

fn Pool.gap_roster(self) -> Size { @chains.size }

inline fn Pool.has_cursors(self, chain: Int) -> Bool {
  not @marks.is_empty() and @rosters.first(chain) is not none
}

fn Pool.mark(self, cursor: Cursor<L>) -> edit Mark<L> {
  if cursor.index >= @marks.size { panic(foreign) }
  @marks[cursor.index] else panic(foreign)
}

inline fn Pool.step(edit self, cursor: Cursor<L>, side: Side) -> Id<L>? {
  mark = @mark(cursor)
  ends = @chains[mark.chain].ends
  slot = match mark.place {
    :unstarted => ends[opposite(side)]
    :on(slot) => @neighbor(slot, mark.collection, side)
    :vacated(previous, _) if side == backward => previous
    :vacated(previous, _) if previous == nil => ends[backward]
    :vacated(previous, _) => @neighbor(previous, mark.collection, forward)
  }

  if slot == nil { return none }
  @mark(cursor).place = :on(slot)
  @id_of(slot)
}

// Called just before a record is unlinked from a chain.
fn Pool.move_cursors_off(edit self, slot: Slot, collection: L, chain: Int, key: L.Key?) {
  for index in @rosters.members(chain) {
    mark = @marks[index] else panic("its cursor is open")
    kept_key = match mark.place {
      :on(current) if current == slot => key
      :vacated(previous, own_key) if previous == slot => own_key
      else => continue
    }

    @marks[index] = Mark {
      ..mark,
      place: :vacated(@neighbor(slot, collection, backward), kept_key),
    }
  }
}

// Called just before the pool is emptied, while the records' keys can still be read.
fn Pool.move_cursors_off_all(edit self) {
  // There may be a great many gaps, or a great many chains, so this goes through the fewer.
  if @marks.size <= @chains.size {
    for index in 0..@marks.size { @marks[index] = @marks[index].map(mark => @emptied(mark)) }
    return
  }

  for chain in 0..@chains.size {
    for index in @rosters.members(chain) {
      @marks[index] = @emptied(@marks[index] else panic("its cursor is open"))
    }
  }
}

// Where a cursor will be once every record has gone.
inline fn Pool.emptied(self, mark: Mark<L>) -> Mark<L> {
  kept_key = match mark.place {
    :unstarted => return mark
    :on(slot) => key_if_tree(mark.collection, @record(slot))
    :vacated(_, own_key) => own_key
  }

  Mark { ..mark, place: :vacated(nil, kept_key) }
}

// Called just after a record is linked. If it went into a gap where a cursor is, this decides which
// of them comes first.
fn Pool.move_cursors_past(
  edit self,
  slot: Slot,
  collection: L,
  chain: Int,
  key: L.Key?,
  at: Position<L>,
) {
  before_it = @neighbor(slot, collection, backward)
  for index in @rosters.members(chain) {
    edit mark = @marks[index] else panic("its cursor is open")
    :vacated(previous, kept_key) = mark.place else continue
    if previous != before_it { continue }
    comes_first = if (key, kept_key) is (some(new_key), some(old_key)) {
      new_key < old_key
    } else {
      at is :front | :after(_)
    }

    if comes_first { mark.place = :vacated(slot, kept_key) }
  }
}

// Leaves the cursors as they'd be if each record of a range had left its tree and joined it again.
fn Pool.move_cursors_before_equals(edit self, range: Range<L>) {
  chain = chain_named(range.tree, none)
  if not @has_cursors(chain) { return }
  for index in @rosters.members(chain) {
    mark = @marks[index] else panic("its cursor is open")
    key = match mark.place {
      :on(slot) => @key_at(slot, range.tree)
      :vacated(_, some(kept_key)) => kept_key
      else => continue
    }

    if range.has(key) {
      @marks[index] = Mark { ..mark, place: @place_before(range.tree, key) }
    }
  }
}

// `move_cursors_off` and `move_cursors_past` take this and not the record, so that their callers
// needn't load all of it.
inline fn key_if_tree<L: Layout>(collection: L, record: L.Record) -> L.Key? {
  if collection.kind().is_tree() { collection.key(record) } else { none }
}
