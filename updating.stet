// Changing records that may be in collections.

part of intrusive

// Replaces a record. It moves in each tree where its key has changed, to just after any equal keys,
// and to the back of its new list wherever its group has changed. Elsewhere it stays where it is.
pub fn Pool.set(edit self, id: Id<L>, record: L.Record) fails Refusal {
  spec was = old self
  claim if fails { identical(self, old self) }
  claim if was.is_valid() { succeeds == was.can_set(id, record) }
  claim if was.is_valid() and succeeds {
    @differs_only_at(id, was)
      and identical(@record_of(id), some(record))
      and every c: L { @is_member(id, c) == was.is_member(id, c) }
  }

  current = @get(id) else fail :removed
  for number in 0..L.count {
    invariant every c: L {
      if was.is_valid()
          and number_of(c) < number
          and @is_member(id, c)
          and moves_in(c, current, record) {
        @admits(c, record)
      }
    }

    collection = L.with_number(number)
    if @is_displaced(id.slot, collection, current, record) { @check_admits(collection, record) }
  }

  // A search only reads the keys of the tree that it's in, and the record is out of that one. So
  // it does no harm that the new values are stored last.
  @reposition(id, current, record)
  spec moved = self
  @slots.set_record(id.slot, record)
  proof if was.is_valid() {
    Update { was, id, current, record }.storing_ends_it(moved, self)
  }
}

inline fn Pool.reposition(edit self, id: Id<L>, current: L.Record, record: L.Record) {
  spec update = Update { was: old self, id, current, record }
  claim if update.is_allowed() { update.has_reached(self, L.count) }

  for number in 0..L.count {
    invariant if update.is_allowed() { update.has_reached(self, number) }

    collection = L.with_number(number)
    spec before = self
    proof if update.is_allowed() { update.can_go_on(self, collection) }
    if @is_displaced(id.slot, collection, current, record) {
      @unlink(id.slot, current, collection)
      spec unlinked = self
      proof if update.is_allowed() { update.can_link_again(before, self, collection) }
      @link(id.slot, record, collection, :back)
      proof if update.is_allowed() {
        update.relinking_advances(before, unlinked, self, collection)
      }
    }
  }
}

// Lets `change` edit a copy of the record, and then stores that as `set` does. If `change` fails,
// nothing is stored.
pub inline fn Pool.update<L: Layout, E>(edit self, id: Id<L>, change: fn(edit L.Record) fails E)
    fails Refusal | E {
  spec was = old self
  claim if fails { identical(self, old self) }
  claim if was.is_valid() and succeeds {
    @differs_only_at(id, was) and every c: L { @is_member(id, c) == was.is_member(id, c) }
  }

  var record = @get(id) else fail Refusal.removed
  change(edit record)
  @set(id, record)
}

// Replaces the records in several different slots, or none of them. They all leave their old places
// before any takes a new one, so a unique tree never has a key twice. A record goes after its
// equals or to the back, whether or not others have left yet, so each ends up where `set` would put
// it.
fn Pool.set_all(edit self, targets: [Slot], records: [L.Record]) fails Refusal {
  spec batch = Batch { was: old self, targets, records }
  claim if fails { identical(self, old self) }
  claim if batch.is_sound() {
    succeeds == every collection: L { batch.fits(collection) }
  }

  claim if batch.is_sound() and succeeds {
    batch.has_stored(self, targets.size)
      and every slot: Slot, c: L { @has_linked(slot, c) == batch.was.has_linked(slot, c) }
  }

  for number in 0..L.count {
    invariant every c: L {
      if batch.is_sound() and number_of(c) < number { batch.fits(c) }
    }

    collection = L.with_number(number)
    match collection.kind() {
      :list | :tree => {}
      :lists(_) => @check_new_groups(collection, targets, records)
      :unique_tree => @check_new_keys(collection, targets, records)
    }
  }

  var displaced = List<(Slot, L)>()
  for i, slot in targets {
    invariant if batch.is_sound() { batch.has_stored(self, i) and @owes(batch.was, displaced, 0) }

    spec before = self
    @store_unlinked(slot, records[i], edit displaced)
    proof if batch.is_sound() { batch.storing_advances(before, self, i) }
  }

  proof if batch.is_sound() { batch.can_all_go_back(self, displaced) }
  @link_again(displaced)
}

fn Pool.check_new_groups(self, collection: L, targets: [Slot], records: [L.Record]) fails Refusal {
  spec batch = Batch { was: self, targets, records }
  spec is_sound = batch.is_sound() and kind_of(collection) is :lists(_)
  claim if is_sound { succeeds == batch.fits(collection) }

  proof if is_sound { batch.only_targets_need_groups(collection) }
  for i, slot in targets {
    invariant if is_sound { batch.has_groups(collection, i) }

    if @is_linked(slot, collection) { @check_admits(collection, records[i]) }
  }
}

// A record may take a key that another one gives up.
fn Pool.check_new_keys(self, tree: L, targets: [Slot], records: [L.Record]) fails Refusal {
  spec batch = Batch { was: self, targets, records }
  spec is_sound = batch.is_sound() and kind_of(tree) == :unique_tree
  claim if is_sound { succeeds == batch.fits(tree) }

  var given_up = Set<L.Key>(), taken = Set<L.Key>()
  for i, slot in targets {
    invariant if is_sound { batch.has_traded(tree, i, given_up, taken) }

    current = @record(slot)
    proof if is_sound { batch.a_target_has_its_keys(tree, i, current) }
    if not @is_displaced(slot, tree, current, records[i]) { continue }
    given_up.add(tree.key(current))
    if not taken.add(tree.key(records[i])) { fail :duplicate_key(tree.number()) }
  }

  proof if is_sound { batch.traded_keys_decide(tree, given_up, taken) }
  for key in taken {
    if not given_up.has(key) and @find(tree, key) is not none { fail :duplicate_key(tree.number()) }
  }
}

// Stores a record's new values, after taking it out of the collections where they'd be misplaced.
// Those are added to `displaced`.
fn Pool.store_unlinked(edit self, slot: Slot, record: L.Record, edit displaced: List<(Slot, L)>) {
  spec was = old self
  spec is_sound = was.is_valid() and was.slots.holds(slot) and was.lacks(old displaced, 0)
  claim if is_sound { @has_rewritten(was, slot, record) and @lacks(displaced, 0) }
  claim if is_sound { @belongs_alike(displaced, was, old displaced) }

  current = @record(slot)
  for number in 0..L.count {
    invariant if is_sound { @has_made_room(was, slot, current, record, number) }
    invariant if is_sound {
      @lacks(displaced, 0) and @belongs_alike(displaced, was, old displaced)
    }

    collection = L.with_number(number)
    if @is_displaced(slot, collection, current, record) {
      spec (before, earlier) = (self, displaced)
      prove if is_sound { @is_filed_by(slot, collection, current) }
      @unlink(slot, current, collection)
      displaced.push((slot, collection))
      proof if is_sound {
        @listing_makes_up_for_leaving(displaced, before, earlier, slot, collection)
      }
    }
  }

  spec unlinked = self
  @slots.set_record(slot, record)
  proof if is_sound {
    @rewriting_keeps_validity(unlinked, was, slot, current, record)
  }
}

fn Pool.link_again(edit self, displaced: [(Slot, L)]) {
  spec was = old self
  spec is_sound = was.can_link_again(displaced)
  claim if is_sound { @has_linked_again(was, displaced, displaced.size) }

  for i, (slot, collection) in displaced {
    invariant if is_sound { @has_linked_again(was, displaced, i) }

    spec before = self
    record = @record(slot)
    proof if is_sound { @can_link_the_displaced(was, displaced, i, record) }
    @link(slot, record, collection, :back)
    proof if is_sound { @linked_the_displaced(before, was, displaced, i, record) }
  }
}

// Whether a change to a record's values takes it from its place in a collection.
inline fn Pool.is_displaced(
  self,
  slot: Slot,
  collection: L,
  before: L.Record,
  after: L.Record,
) -> Bool {
  claim if @is_threaded() and @slots.holds(slot) {
    result == (@has_linked(slot, collection) and moves_in(collection, before, after))
  }

  @is_linked(slot, collection) and match collection.kind() {
    :list => false
    :lists(_) => collection.group(before) != collection.group(after)
    :tree | :unique_tree => collection.key(before) != collection.key(after)
  }
}
