// The calls on cursors, which keep their place in a collection while the pool changes. marks.stet
// says how they do that.

part of intrusive

// Use it only with the pool that opened it. Each open cursor makes changes to its own list or tree
// a little slower, so close it when you're done, or use `walk`.
pub unique type Cursor<L> { index: Size }

// Where a cursor is opened or restarted.
type Start<L: Layout> { chain: Int, mark: Mark<L> }

// Opens a cursor whose first step goes to the first record, or to the last if it's backward.
pub fn Pool.open_cursor(edit self, collection: L, group: Int? = none) -> Cursor<L> {
  @open(start_in(collection, group))
}

// Opens a cursor on a record, or returns none if that isn't in the collection.
pub fn Pool.open_cursor_at(edit self, id: Id<L>, collection: L) -> Cursor<L>? {
  if not @is_in(id, collection) { return none }
  @open(@start_on(id, collection))
}

// Opens a cursor in a tree, with no current record. Smaller keys are behind it and all others are
// ahead, even those that are added later.
pub fn Pool.open_cursor_at_key(edit self, tree: L, key: L.Key) -> Cursor<L> {
  @open(@start_at_key(tree, key))
}

// Puts a cursor where `open_cursor` would, in any collection. Restarting never allocates.
pub fn Pool.restart_cursor(edit self, cursor: Cursor<L>, collection: L, group: Int? = none) {
  claim @moves_only(cursor, old self)

  @restart(cursor, start_in(collection, group))
}

// Puts a cursor on a record. If that isn't in the collection, it returns false and does nothing.
pub fn Pool.restart_cursor_at(edit self, cursor: Cursor<L>, id: Id<L>, collection: L) -> Bool {
  spec was = old self
  claim if was.is_valid() { result == was.is_member(id, collection) }
  claim if result { @moves_only(cursor, was) } else { identical(self, was) }

  @check_open(cursor)  // Another pool's cursor panics, wherever the record is.
  if not @is_in(id, collection) { return false }
  @restart(cursor, @start_on(id, collection))
  true
}

// Puts a cursor where `open_cursor_at_key` would.
pub fn Pool.restart_cursor_at_key(edit self, cursor: Cursor<L>, tree: L, key: L.Key) {
  claim @moves_only(cursor, old self)

  @restart(cursor, @start_at_key(tree, key))
}

pub fn Pool.close_cursor(edit self, take cursor: Cursor<L>) {
  @check_open(cursor)
  @marks.remove(cursor.index)
}

// The cursor's record. It's none before the first step, and after that record has left its place.
pub fn Pool.current(self, cursor: Cursor<L>) -> Id<L>? {
  @check_open(cursor)
  if @marks.item(cursor.index).place is :on(slot) { @id_of(slot) } else { none }
}

// Steps to the next record. If there's none, the cursor stays put, and can find one that's added.
pub fn Pool.step_forward(edit self, cursor: Cursor<L>) -> Id<L>? { @step(cursor, forward) }

// Steps to the previous record. If there's none, the cursor stays put.
pub fn Pool.step_backward(edit self, cursor: Cursor<L>) -> Id<L>? { @step(cursor, backward) }

// Visits a collection's records in order, and lets `visit` make any call on the pool, though not
// replace it. A record that it adds or moves ahead of the walk is visited when the walk gets there,
// even a second time.
pub fn Pool.walk<L: Layout, E>(
  edit self,
  collection: L,
  group: Int? = none,
  visit: fn(edit Pool<L>, Id<L>) fails E,
) fails E {
  cursor = @open_cursor(collection, group)
  while @step_forward(cursor) is some(id) {
    visit(edit self, id) catch problem {
      @close_cursor(cursor)
      fail problem
    }
  }

  @close_cursor(cursor)
}

fn start_in<L: Layout>(collection: L, group: Int?) -> Start<L> {
  Start { chain: chain_named(collection, group), mark: Mark { collection, place: :unstarted } }
}

fn Pool.start_on(self, id: Id<L>, collection: L) -> Start<L> {
  chain = chain_for(collection, @record(id.slot))
  Start { chain, mark: Mark { collection, place: :on(id.slot) } }
}

fn Pool.start_at_key(self, tree: L, key: L.Key) -> Start<L> {
  place = @place_before(tree, key)
  Start { chain: chain_named(tree, none), mark: Mark { collection: tree, place } }
}

fn Pool.open(edit self, start: Start<L>) -> Cursor<L> {
  Cursor { index: @marks.add(start.mark, start.chain) }
}

fn Pool.restart(edit self, cursor: Cursor<L>, start: Start<L>) {
  @check_open(cursor)
  @marks.replace(cursor.index, start.mark, start.chain)
}

inline fn Pool.chain_of(self, cursor: Cursor<L>) -> Size {
  @marks.roster_of(cursor.index) else panic("the cursor was opened by another pool")
}

inline fn Pool.check_open(self, cursor: Cursor<L>) { _ = @chain_of(cursor) }

inline fn Pool.step(edit self, cursor: Cursor<L>, side: Side) -> Id<L>? {
  chain = @chain_of(cursor)
  mark = @marks.item(cursor.index)
  ends = @chains[chain].ends
  slot = match mark.place {
    :unstarted => ends[opposite(side)]
    :on(slot) => @neighbor(slot, mark.collection, side)
    :vacated(previous, _) if side == backward => previous
    :vacated(previous, _) if previous == nil => ends[backward]
    :vacated(previous, _) => @neighbor(previous, mark.collection, forward)
  }

  if slot == nil { return none }
  @marks.item(cursor.index).place = :on(slot)
  @id_of(slot)
}
