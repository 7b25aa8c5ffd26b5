// Changing one record that may be in collections.

part of intrusive

// Replaces a record. It moves in each tree where its key has changed, to just after any equal keys,
// and to the back of its new list wherever its group has changed. Elsewhere it stays where it is.
pub fn Pool.set(edit self, id: Id<L>, record: L.Record) fails Refusal {
  spec was = old self
  claim if fails { identical(self, old self) }
  claim if was.is_valid() { succeeds == was.can_set(id, record) }
  claim if was.is_valid() and succeeds {
    @differs_only_at(id, was)
      and identical(@record_of(id), some(record))
      and every c: L { @is_member(id, c) == was.is_member(id, c) }
  }

  current = @get(id) else fail :removed
  for number in 0..L.count {
    invariant every c: L {
      if was.is_valid()
          and number_of(c) < number
          and @is_member(id, c)
          and moves_in(c, current, record) {
        @admits(c, record)
      }
    }

    collection = L.with_number(number)
    if @is_displaced(id.slot, collection, current, record) { @check_admits(collection, record) }
  }

  // A search only reads the keys of the tree that it's in, and the record is out of that one. So
  // it does no harm that the new values are stored last.
  @reposition(id, current, record)
  spec moved = self
  @slots.set_record(id.slot, record)
  proof if was.is_valid() {
    Update { was, id, current, record }.storing_ends_it(moved, self)
  }
}

inline fn Pool.reposition(edit self, id: Id<L>, current: L.Record, record: L.Record) {
  spec update = Update { was: old self, id, current, record }
  claim if update.is_allowed() { update.has_reached(self, L.count) }

  for number in 0..L.count {
    invariant if update.is_allowed() { update.has_reached(self, number) }

    collection = L.with_number(number)
    spec before = self
    proof if update.is_allowed() { update.can_go_on(self, collection) }
    if @is_displaced(id.slot, collection, current, record) {
      @unlink(id.slot, current, collection)
      spec unlinked = self
      proof if update.is_allowed() { update.can_link_again(before, self, collection) }
      @link(id.slot, record, collection, :back)
      proof if update.is_allowed() {
        update.relinking_advances(before, unlinked, self, collection)
      }
    }
  }
}

// Lets `change` edit a copy of the record, and then stores that as `set` does. If `change` fails,
// nothing is stored.
pub inline fn Pool.update<L: Layout, E>(edit self, id: Id<L>, change: fn(edit L.Record) fails E)
    fails Refusal | E {
  spec was = old self
  claim if fails { identical(self, old self) }
  claim if was.is_valid() and succeeds {
    @differs_only_at(id, was) and every c: L { @is_member(id, c) == was.is_member(id, c) }
  }

  var record = @get(id) else fail Refusal.removed
  change(edit record)
  @set(id, record)
}

// Whether a change to a record's values takes it from its place in a collection.
inline fn Pool.is_displaced(
  self,
  slot: Slot,
  collection: L,
  before: L.Record,
  after: L.Record,
) -> Bool {
  claim if @is_threaded() and @slots.holds(slot) {
    result == (@has_linked(slot, collection) and moves_in(collection, before, after))
  }

  @is_linked(slot, collection) and match collection.kind() {
    :list => false
    :lists(_) => collection.group(before) != collection.group(after)
    :tree | :unique_tree => collection.key(before) != collection.key(after)
  }
}
