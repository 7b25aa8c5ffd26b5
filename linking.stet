// Joining and leaving collections. Each call makes all of its checks before it changes anything.
//
// Most of these are inline so that a collection that the caller names folds into constants.

part of intrusive

// Where a record goes in a list. A tree goes by the key, so leave the position out for one.
pub type Position<L> = back | front | before(Id<L>) | after(Id<L>)

pub inline fn Pool.is_in(self, id: Id<L>, collection: L) -> Bool {
  claim if @is_threaded() { result == @is_member(id, collection) }

  @has(id) and @is_linked(id.slot, collection)
}

// Puts a record in a collection.
pub inline fn Pool.join(edit self, id: Id<L>, collection: L, at: Position<L> = :back)
    fails Refusal {
  spec was = old self
  claim if fails { identical(self, old self) }
  claim if was.is_valid() { succeeds == was.can_join(id, collection, at, leaving: none) }
  claim if was.is_valid() and succeeds {
    @differs_only_at(id, was) and identical(@record_of(id), was.record_of(id)) and every c: L {
      @is_member(id, c) == (c == collection or was.is_member(id, c))
    }
  }

  record = @get(id) else fail :removed
  @check_join(id, record, collection, at, leaving: none)
  proof if was.is_valid() { @a_joiner_can_link(id, record, collection, at) }
  @link(id.slot, record, collection, at)
  proof if was.is_valid() { @one_record_changed(was, id, record) }
}

// Leaves one collection and joins another, or does neither. They may be exclusive, or the same.
pub inline fn Pool.move(edit self, id: Id<L>, from: L, to: L, at: Position<L> = :back)
    fails Refusal {
  spec was = old self
  claim if fails { identical(self, old self) }
  claim if was.is_valid() {
    succeeds == (was.is_member(id, from) and was.can_join(id, to, at, leaving: from))
  }

  claim if was.is_valid() and succeeds {
    @differs_only_at(id, was) and identical(@record_of(id), was.record_of(id)) and every c: L {
      @is_member(id, c) == (c == to or (c != from and was.is_member(id, c)))
    }
  }

  record = @get(id) else fail :removed
  prove if was.is_valid() { identical(@record_of(id), some(record)) }
  if not @is_linked(id.slot, from) { fail :not_in(from.number()) }
  @check_join(id, record, to, at, leaving: from)
  prove if was.is_valid() { @is_member(id, from) and @can_join(id, to, at, from) }
  @unlink(id.slot, record, from)
  proof if was.is_valid() { @leaving_makes_room(was, id, record, from, to, at) }
  @link(id.slot, record, to, at)
  proof if was.is_valid() { @one_record_changed(was, id, record) }
}

// Takes a record out of one collection, but not out of the pool. Returns whether it was in it.
pub inline fn Pool.leave(edit self, id: Id<L>, collection: L) -> ignorable Bool {
  spec was = old self
  claim if was.is_valid() { result == was.is_member(id, collection) }
  claim if was.is_valid() {
    @differs_only_at(id, was) and identical(@record_of(id), was.record_of(id)) and every c: L {
      @is_member(id, c) == (c != collection and was.is_member(id, c))
    }
  }

  if not @is_in(id, collection) { return false }
  @unlink(id.slot, @record(id.slot), collection)
  true
}

inline fn Pool.check_join(
  self,
  id: Id<L>,
  record: L.Record,
  collection: L,
  at: Position<L>,
  leaving: L?,
) fails Refusal {
  claim if @is_valid() and identical(@record_of(id), some(record)) {
    succeeds == @can_join(id, collection, at, leaving)
  }

  if collection.kind().is_tree() and at is not :back { panic("a tree can't be given a position") }
  if leaving != collection {
    if @is_linked(id.slot, collection) { fail :already_in(collection.number()) }
    for number in plan<L>.placements[collection.number()].rivals {
      rival = L.with_number(number)
      if leaving != rival and @is_linked(id.slot, rival) { fail :excluded_by(number) }
    }

    @check_admits(collection, record)
  }

  if at is :before(neighbor) | :after(neighbor) {
    if neighbor == id or not @is_in(neighbor, collection) { fail :bad_neighbor }
    if chain_for(collection, @record(neighbor.slot)) != chain_for(collection, record) {
      fail :bad_neighbor
    }
  }
}

// Checks that a collection has a place for a record with these values.
inline fn Pool.check_admits(self, collection: L, record: L.Record) fails Refusal {
  claim if @can_search(collection) { succeeds == @admits(collection, record) }

  match collection.kind() {
    :list | :tree => {}
    :lists(count) => {
      group = collection.group(record)
      if not 0 <= group < count { fail :no_such_group(collection.number(), group) }
    }
    :unique_tree => if @find(collection, collection.key(record)) is not none {
      fail :duplicate_key(collection.number())
    }
  }
}

inline fn Pool.is_linked(self, slot: Slot, collection: L) -> Bool {
  claim if @is_threaded() and @slots.holds(slot) { result == @has_linked(slot, collection) }

  @slots.state(slot, collection.number()) != 0
}

inline fn Pool.link(edit self, slot: Slot, record: L.Record, collection: L, at: Position<L>) {
  spec is_sound = (old self).can_link(slot, record, collection, at)
  claim if is_sound { @has_joined(old self, slot, record, collection) }
  claim if is_sound { keeps_order(old @chains, @chains, slot) }

  fields = @fields_of(collection)
  chain = chain_for(collection, record)
  proof if is_sound {
    @admitted_has_a_home(collection, record)
    threads.chain_is_right(@threads(), fields, chain)
  }

  is_tree = collection.kind().is_tree()
  gap = if is_tree {
    @gap_after(collection, collection.key(record))
  } else {
    @gap_at(fields, chain, at)
  }

  prove if is_sound { can_insert(@slots, @threads().order(chain), slot, gap) }

  if is_tree {
    trees.insert(edit @slots, edit @chains[chain], fields, slot, gap)
  } else {
    lists.insert(edit @slots, edit @chains[chain], fields, slot, gap)
  }

  @homes = proof_only(@homes.with_entry((slot, fields.collection), chain))
  @keys = proof_only(@keys.with_entry((slot, fields.collection), key_of(collection, record)))
  if @has_cursors(chain) {
    @move_cursors_past(slot, collection, chain, key_if_tree(collection, record), at)
  }

  proof if is_sound {
    @linking_joins(old self, slot, record, collection, fields, gap)
  }
}

inline fn Pool.gap_at(self, fields: Fields, chain: Int, at: Position<L>) -> Gap {
  (previous, next) = match at {
    :back => (@chains[chain].ends[forward], nil)
    :front => (nil, @chains[chain].ends[backward])
    :before(id) => (lists.neighbor(@slots, fields, id.slot, backward), id.slot)
    :after(id) => (id.slot, lists.neighbor(@slots, fields, id.slot, forward))
  }

  Gap { previous, next }
}

inline fn Pool.unlink(edit self, slot: Slot, record: L.Record, collection: L) {
  spec was = old self
  spec is_sound = was.is_threaded()
    and was.has_linked(slot, collection)
    and was.is_filed_by(slot, collection, record)
  claim if is_sound { @has_left(was, slot, collection) }
  claim if is_sound { keeps_order(was.chains, @chains, slot) }

  fields = @fields_of(collection)
  chain = chain_for(collection, record)
  proof if is_sound { threads.chain_is_right(@threads(), fields, chain) }
  if @has_cursors(chain) {
    @move_cursors_off(slot, collection, chain, key_if_tree(collection, record))
  }

  if collection.kind().is_tree() {
    trees.remove(edit @slots, edit @chains[chain], fields, slot)
  } else {
    lists.remove(edit @slots, edit @chains[chain], fields, slot)
  }

  proof if is_sound { @unlinking_leaves(was, slot, collection, fields) }
}

inline fn Pool.fields_of(self, collection: L) -> Fields {
  claim result.collection == number_of(collection)
  claim if @is_threaded() { @threads().has_fields(result) }

  @slots.fields(collection.number(), plan<L>.placements[collection.number()].links.start)
}

// Which of the pool's chains a record with these values belongs in.
inline fn chain_for<L: Layout>(collection: L, record: L.Record) -> Int {
  claim result == home_for(collection, group_of(collection, record))

  first = plan<L>.placements[collection.number()].first_chain
  if collection.kind() is :lists(_) { first + collection.group(record) } else { first }
}
