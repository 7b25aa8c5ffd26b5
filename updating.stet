// Changing a record that may be in collections.

part of intrusive

// Replaces a record. It moves in each tree where its key has changed, to just after any equal keys,
// and to the back of its new list wherever its group has changed. Elsewhere it stays where it is.
pub fn Pool.set(edit self, id: Id<L>, record: L.Record) fails Refusal {
  claim if fails { identical(self, old self) }

  current = @get(id) else fail :removed
  for number in 0..L.count {
    collection = L.with_number(number)
    if @is_displaced(id.slot, collection, current, record) { @check_admits(collection, record) }
  }

  // A search only reads the keys of the tree that it's in, and the record is out of that one. So
  // it does no harm that the new values are stored last.
  for number in 0..L.count {
    collection = L.with_number(number)
    if @is_displaced(id.slot, collection, current, record) {
      @unlink(id.slot, current, collection)
      @link(id.slot, record, collection, :back)
    }
  }

  @slots.set_record(id.slot, record)
}

// Lets `change` edit a copy of the record, and then stores that as `set` does. If `change` fails,
// nothing is stored.
pub inline fn Pool.update<L: Layout, E>(edit self, id: Id<L>, change: fn(edit L.Record) fails E)
    fails Refusal | E {
  claim if fails { identical(self, old self) }

  var record = @get(id) else fail Refusal.removed
  change(edit record)
  @set(id, record)
}

// Whether a change to a record's values takes it from its place in a collection.
inline fn Pool.is_displaced(
  self,
  slot: Slot,
  collection: L,
  before: L.Record,
  after: L.Record,
) -> Bool {
  @is_linked(slot, collection) and match collection.kind() {
    :list => false
    :lists(_) => collection.group(before) != collection.group(after)
    :tree | :unique_tree => collection.key(before) != collection.key(after)
  }
}
