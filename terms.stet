// The words that the claims on the pool's calls use. None of this is compiled.

part of intrusive

// Records and their ids.

// What `has`, `get` and `is_in` return.
internal spec fn Pool.holds(self, id: Id<L>) -> Bool {
  @slots.holds(id.slot) and @slots.generations.at(id.slot) == id.generation
}

internal spec fn Pool.record_of(self, id: Id<L>) -> L.Record? {
  if @holds(id) { @slots.record_at<L.Record>(id.slot) } else { none }
}

internal spec fn Pool.is_member(self, id: Id<L>, collection: L) -> Bool {
  @holds(id) and @has_linked(id.slot, collection)
}

// Whether this is the id of the record in that slot, or else none for nil.
spec fn Pool.names(self, id: Id<L>?, slot: Slot) -> Bool {
  if id is some(found) { found.slot == slot and slot != nil and @holds(found) } else { slot == nil }
}

// Whether the id's slot has moved on to a later generation.
internal spec fn Pool.has_expired(self, id: Id<L>) -> Bool {
  id.generation < @slots.generations.at(id.slot)
}

internal spec fn Pool.revives_no_id(self, was: Pool<L>) -> Bool {
  every id: Id<L> {
    if was.has_expired(id) { @has_expired(id) }
  }
}

// Order and keys.

spec fn Pool.order_around(self, slot: Slot, collection: L) -> Order {
  @threads().order(@home(slot, collection))
}

// The number of records that come before a member, in its list or tree.
internal spec fn Pool.rank_of(self, id: Id<L>, collection: L) -> Int {
  @order_around(id.slot, collection).rank(id.slot)
}

spec fn Pool.slot_beside(self, id: Id<L>, collection: L, side: Side) -> Slot {
  if @is_member(id, collection) {
    beside(@order_around(id.slot, collection), id.slot, side)
  } else {
    nil
  }
}

spec fn Pool.stored_key(self, slot: Slot, tree: L) -> L.Key? {
  if @slots.record_at<L.Record>(slot) is some(record) { key_of(tree, record) } else { none }
}

internal spec fn Pool.key_in(self, id: Id<L>, tree: L) -> L.Key? {
  if @is_member(id, tree) { @stored_key(id.slot, tree) } else { none }
}

internal spec fn Pool.has_key(self, tree: L, key: L.Key) -> Bool {
  any slot: Slot { @has_linked(slot, tree) and @stored_key(slot, tree) == key }
}

spec fn Pool.can_search(self, tree: L) -> Bool { @is_threaded() and @is_up_to_date(tree) }

// Whether a gap comes after just the members with lower keys, and with equal ones if `or_equal`.
spec fn Pool.is_split_at(self, gap: Gap, tree: L, key: L.Key, or_equal: Bool) -> Bool {
  order = @order_of(tree, none)
  gap.is_at(order, gap.rank_in(order))
    and @keys_in(tree).split_at(gap.rank_in(order), key, or_equal)
}

// Calls on one record.

// Whether a collection has a place for a record with these values.
internal spec fn Pool.admits(self, collection: L, record: L.Record) -> Bool {
  match kind_of(collection) {
    :list | :tree => true
    :lists(count) => group_of(collection, record) is some(group) and 0 <= group < count
    :unique_tree => key_of(collection, record) is some(key) and not @has_key(collection, key)
  }
}

internal spec fn Pool.can_add(self, record: L.Record, collections: [L]) -> Bool {
  (every collection in collections { @admits(collection, record) })
    and every i, collection in collections {
      every j in 0..i {
        collections[j] != collection and not are_exclusive(collection, collections[j])
      }
    }
}

// Whether a record may join a collection, once it has left `leaving`.
internal spec fn Pool.can_join(
  self,
  id: Id<L>,
  collection: L,
  at: Position<L>,
  leaving: L?,
) -> Bool {
  opaque

  record = @record_of(id) else return false
  @has_position(id.slot, record, collection, at)
    and (leaving == collection
      or (not @is_member(id, collection) and @admits(collection, record) and every rival: L {
        if are_exclusive(collection, rival) and leaving != rival { not @is_member(id, rival) }
      }))
}

spec fn Pool.has_position(
  self,
  slot: Slot,
  record: L.Record,
  collection: L,
  at: Position<L>,
) -> Bool {
  :before(neighbor) | :after(neighbor) = at else return true
  neighbor.slot != slot
    and @is_member(neighbor, collection)
    and @home(neighbor.slot, collection) == home_for(collection, group_of(collection, record))
}

internal spec fn Pool.can_set(self, id: Id<L>, record: L.Record) -> Bool {
  current = @record_of(id) else return false
  every collection: L {
    if @is_member(id, collection) and moves_in(collection, current, record) {
      @admits(collection, record)
    }
  }
}

spec fn moves_in<L: Layout>(collection: L, before: L.Record, after: L.Record) -> Bool {
  group_of(collection, before) != group_of(collection, after)
    or key_of(collection, before) != key_of(collection, after)
}

// The pool is valid, and every other record has the values and the collections that it had.
internal spec fn Pool.differs_only_at(self, id: Id<L>, was: Pool<L>) -> Bool {
  @is_valid()
    and (every other: Id<L> {
      other == id or identical(@record_of(other), was.record_of(other))
    })
    and every other: Id<L>, collection: L {
      other == id or @is_member(other, collection) == was.is_member(other, collection)
    }
}

// Calls on a range.

internal spec fn Pool.is_in_range(self, id: Id<L>, range: Range<L>) -> Bool {
  @holds(id) and @covers(range, id.slot)
}

spec fn Pool.covers(self, range: Range<L>, slot: Slot) -> Bool {
  kind_of(range.tree) is :tree | :unique_tree
    and @has_linked(slot, range.tree)
    and @stored_key(slot, range.tree) is some(key)
    and range.admits(key)
}

spec fn Range.admits(self, key: L.Key) -> Bool {
  not (@lower is :included(low) | :excluded(low) and key < low)
    and not (@upper is :included(high) | :excluded(high) and high < key)
    and @lower != :excluded(key)
    and @upper != :excluded(key)
}

// A range's records are next to each other in its tree, and there are this many.
internal spec fn Pool.has_size(self, range: Range<L>, count: Int) -> Bool {
  any first: Slot { @has_passed(range, first, count, nil) }
}

// Each record could move by itself, and no two would bring a unique tree the same key.
internal spec fn Pool.can_move_range(self, range: Range<L>, to: L) -> Bool {
  to == range.tree
    or (@can_each_join(range, to, nil)
      and (kind_of(to) != :unique_tree or @keys_differ(range, to, nil)))
}

// These two are about the records of a range that come before `limit`, or all of them if it's nil.
spec fn Pool.can_each_join(self, range: Range<L>, to: L, limit: Slot) -> Bool {
  every slot: Slot {
    if @is_behind(range, slot, limit) { @can_join(@id_at(slot), to, :back, leaving: range.tree) }
  }
}

spec fn Pool.keys_differ(self, range: Range<L>, tree: L, limit: Slot) -> Bool {
  every one: Slot, other: Slot {
    if one != other and @is_behind(range, one, limit) and @is_behind(range, other, limit) {
      @stored_key(one, tree) != @stored_key(other, tree)
    }
  }
}

// The range's records have left its tree for another collection, and no other record has changed.
internal spec fn Pool.has_moved(self, range: Range<L>, to: L, was: Pool<L>) -> Bool {
  every id: Id<L> {
    if was.is_in_range(id, range) {
      identical(@record_of(id), was.record_of(id)) and every c: L {
        @is_member(id, c) == (c == to or (c != range.tree and was.is_member(id, c)))
      }
    } else {
      @leaves_alone(id, was)
    }
  }
}

// The record has the values and the collections that it had, or the id still finds nothing.
internal spec fn Pool.leaves_alone(self, id: Id<L>, was: Pool<L>) -> Bool {
  identical(@record_of(id), was.record_of(id))
    and every collection: L { @is_member(id, collection) == was.is_member(id, collection) }
}

// Calls on a cursor.

// Every other cursor is where it was, and no record or collection has changed.
internal spec fn Pool.moves_only(self, cursor: Cursor<L>, was: Pool<L>) -> Bool {
  identical(self, Pool { ..was, marks: @marks }) and @marks.differs_only_at(cursor.index, was.marks)
}
