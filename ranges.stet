// Reading, removing and moving all the records of a tree whose keys are between two bounds.
// range_updates.stet has the call that changes them.

part of intrusive

pub type Bound<K> = unbounded | included(K) | excluded(K)

// If the bounds admit no key, the range is empty. A call panics if `tree` is a list.
pub data Range<L: Layout> {
  tree: L,
  lower: Bound<L.Key> = :unbounded,
  upper: Bound<L.Key> = :unbounded,
}

// Goes through a range's ids and records in the tree's order.
pub inline fn Pool.members_in(self, range: Range<L>) -> RangeMembers<L> {
  RangeMembers { pool: self, range, side: forward, upcoming: @first_in(range) }
}

pub inline fn Pool.reversed_members_in(self, range: Range<L>) -> RangeMembers<L> {
  RangeMembers { pool: self, range, side: backward, upcoming: @last_in(range) }
}

pub type RangeMembers<L: Layout> { pool: read Pool<L>, range: Range<L>, side: Side, upcoming: Slot }

pub RangeMembers<L> is Iterator {
  fn next(edit self) -> (Id<L>, L.Record)? {
    slot = @upcoming
    if slot == nil { return none }
    @upcoming = @pool.neighbor_in(@range, slot, @side)
    (@pool.id_of(slot), @pool.record(slot))
  }
}

// Unlike `count`, this goes through the records.
pub fn Pool.count_in(self, range: Range<L>) -> Size {
  claim if @is_valid() { @has_size(range, result) }

  first = @first_in(range)
  var count: Size = 0, slot = first
  while slot != nil {
    invariant if @is_valid() { @has_passed(range, first, count, slot) }

    count += 1
    slot = @neighbor_in(range, slot, forward)
  }

  count
}

// Removes a range's records from the pool, and returns how many there were.
pub fn Pool.remove_range(edit self, range: Range<L>) -> ignorable Size {
  spec was = old self
  claim if was.is_valid() { result == was.size() - @size() }
  claim if was.is_valid() {
    every id: Id<L> {
      if was.is_in_range(id, range) { @has_expired(id) } else { @leaves_alone(id, was) }
    }
  }

  var count: Size = 0, slot = @first_in(range)
  while slot != nil {
    invariant if was.is_valid() {
      @has_removed_some(was, range) and @starts_at(range, slot) and count == was.size() - @size()
    }

    spec before = self
    next = @neighbor_in(range, slot, forward)
    id = @id_of(slot)
    _ = @remove(id)
    proof if was.is_valid() { @removed_the_first(before, was, range, id, next) }
    count += 1
    slot = next
  }

  proof if was.is_valid() { @removed_them_all(was, range) }
  count
}

// Moves a range's records out of its tree and into a collection, as `move` would one by one, and
// returns how many there were. If any of them is refused, none moves.
pub fn Pool.move_range(edit self, range: Range<L>, to: L) -> ignorable Size fails Refusal {
  spec was = old self
  claim if fails { identical(self, was) }
  claim if was.is_valid() { succeeds == was.can_move_range(range, to) }
  claim if was.is_valid() and succeeds {
    was.has_size(range, result) and @has_moved(range, to, was)
  }

  @check_and_move(range, to, (pool, first, count) => {
    if to.kind() == :unique_tree { pool.check_keys_differ(range, first, count, to) }
  })
}

// Does what `move_range` does, but panics if `to` is a unique tree. Only that takes memory, so
// `claim never allocates` accepts this call.
pub fn Pool.move_range_without_allocating(edit self, range: Range<L>, to: L) -> ignorable Size
    fails Refusal {
  spec was = old self
  claim if fails { identical(self, was) }
  claim if was.is_valid() { succeeds == was.can_move_range(range, to) }
  claim if was.is_valid() and succeeds {
    was.has_size(range, result) and @has_moved(range, to, was)
  }

  if to.kind() == :unique_tree { panic("only move_range can move a range into a unique tree") }
  @check_and_move(range, to, (_, _, _) => {})
}

// The steps of both calls. `check_keys` is given the range's first slot and its size. It's a
// parameter since it may allocate, and the check for that counts each call that's written here.
inline fn Pool.check_and_move(
  edit self,
  range: Range<L>,
  to: L,
  check_keys: fn(Pool<L>, Slot, Size) fails Refusal,
) -> Size fails Refusal {
  if to == range.tree { return @rejoin(range) }
  first = @first_in(range)
  count = @check_each_joins(range, first, to)
  check_keys(self, first, count)
  @move_each(range, first, to)
  count
}

// Moves a range into its own tree. Each record would go after its equals, so they'd all end up in
// the order that they have now.
inline fn Pool.rejoin(edit self, range: Range<L>) -> Size {
  count = @count_in(range)
  @move_cursors_before_equals(range)
  count
}

// Returns how many records it checked.
fn Pool.check_each_joins(self, range: Range<L>, first: Slot, to: L) -> Size fails Refusal {
  spec is_sound = @is_valid() and @starts_at(range, first)
  claim if is_sound { succeeds == @can_each_join(range, to, nil) }
  claim if is_sound and succeeds { @has_size(range, result) }

  var count: Size = 0, slot = first
  while slot != nil {
    invariant if is_sound {
      @has_passed(range, first, count, slot) and @can_each_join(range, to, slot)
    }

    @check_join(@id_of(slot), @record(slot), to, :back, leaving: range.tree)
    count += 1
    slot = @neighbor_in(range, slot, forward)
  }

  count
}

// Checks that no two of a range's records would have the same key in another tree.
fn Pool.check_keys_differ(self, range: Range<L>, first: Slot, count: Size, tree: L) fails Refusal {
  spec is_sound = @is_valid() and @starts_at(range, first) and kind_of(tree) == :unique_tree
  claim if is_sound { succeeds == @keys_differ(range, tree, nil) }

  var keys = Set<L.Key>(), slot = first
  keys.reserve(count)
  while slot != nil {
    invariant if is_sound { @has_seen_keys(range, tree, slot, keys) }

    key = tree.key(@record(slot))
    prove if is_sound { @stored_key(slot, tree) == key }
    if not keys.add(key) { fail :duplicate_key(tree.number()) }
    slot = @neighbor_in(range, slot, forward)
  }
}

fn Pool.move_each(edit self, range: Range<L>, first: Slot, to: L) {
  spec move = RangeMove { was: old self, range, to }
  spec is_sound = move.is_allowed() and move.was.starts_at(range, first)
  claim if is_sound { move.has_reached(self, nil) }

  var slot = first
  while slot != nil {
    invariant if is_sound { move.has_reached(self, slot) }

    spec before = self
    next = @neighbor_in(range, slot, forward)
    record = @record(slot)
    @unlink(slot, record, range.tree)
    spec unlinked = self
    proof if is_sound { move.can_link_the_first(before, self, slot, record) }
    @link(slot, record, to, :back)
    proof if is_sound {
      move.linking_advances(before, unlinked, self, slot, record, next)
    }

    slot = next
  }
}

fn Pool.first_in(self, range: Range<L>) -> Slot {
  claim kind_of(range.tree) is :tree | :unique_tree
  claim if @is_valid() { @starts_at(range, result) }

  if not range.tree.kind().is_tree() { panic(not_a_tree) }
  slot = match range.lower {
    :unbounded => @chains[chain_named(range.tree, none)].ends[backward]
    :included(key) => @gap_before(range.tree, key).next
    :excluded(key) => @gap_after(range.tree, key).next
  }

  proof if @is_valid() { @a_range_starts_at_its_bound(range, slot) }
  @only_if_in(range, slot)
}

fn Pool.last_in(self, range: Range<L>) -> Slot {
  if not range.tree.kind().is_tree() { panic(not_a_tree) }
  slot = match range.upper {
    :unbounded => @chains[chain_named(range.tree, none)].ends[forward]
    :included(key) => @gap_after(range.tree, key).previous
    :excluded(key) => @gap_before(range.tree, key).previous
  }

  @only_if_in(range, slot)
}

inline fn Pool.neighbor_in(self, range: Range<L>, slot: Slot, side: Side) -> Slot {
  spec is_sound = @is_valid() and @covers(range, slot) and side == forward
  claim if is_sound { @steps_to(range, slot, result) }

  neighbor = @neighbor(slot, range.tree, side)
  proof if is_sound { @a_range_has_no_gaps(range, slot, neighbor) }
  @only_if_in(range, neighbor)
}

inline fn Pool.only_if_in(self, range: Range<L>, slot: Slot) -> Slot {
  claim if @is_valid() and @is_nil_or_in_tree(slot, range.tree) {
    result == @if_covered(range, slot)
  }

  if slot != nil and range.has(@key_at(slot, range.tree)) { slot } else { nil }
}

inline fn Range.has(self, key: L.Key) -> Bool {
  claim result == @admits(key)

  meets_lower = match @lower {
    :unbounded => true
    :included(low) => low <= key
    :excluded(low) => low < key
  }

  meets_lower and match @upper {
    :unbounded => true
    :included(high) => key <= high
    :excluded(high) => key < high
  }
}
