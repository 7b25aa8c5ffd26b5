// Why each step of a change keeps a pool valid.

part of intrusive

spec fn Pool.can_link(self, slot: Slot, record: L.Record, collection: L, at: Position<L>) -> Bool {
  @can_search(collection)
    and @threads().can_link(slot, number_of(collection))
    and @admits(collection, record)
    and @has_position(slot, record, collection, at)
}

// What `link` does.
spec fn Pool.has_joined(self, was: Pool<L>, slot: Slot, record: L.Record, collection: L) -> Bool {
  @is_threaded()
    and keeps_records(was.slots, @slots)
    and @threads().differs_by(was.threads(), slot, number_of(collection), joins: true)
    and @has_filed(was, slot, record, collection)
}

spec fn Pool.has_filed(self, was: Pool<L>, slot: Slot, record: L.Record, collection: L) -> Bool {
  @is_filed_by(slot, collection, record) and every other: Slot, number: Int {
    if other != slot or number != number_of(collection) {
      @homes.at((other, number)) == was.homes.at((other, number))
        and identical(@keys.at((other, number)), was.keys.at((other, number)))
    }
  }
}

// What `unlink` does.
spec fn Pool.has_left(self, was: Pool<L>, slot: Slot, collection: L) -> Bool {
  @is_threaded()
    and keeps_records(was.slots, @slots)
    and @threads().differs_by(was.threads(), slot, number_of(collection), joins: false)
    and identical(@homes, was.homes)
    and identical(@keys, was.keys)
}

proof fn Pool.admitted_has_a_home(self, collection: L, record: L.Record) {
  require @is_threaded(), @admits(collection, record)
  claim plan_of<L>().owns(number_of(collection), home_for(collection, group_of(collection, record)))
}

proof fn Pool.other_trees_stay_sorted(
  self,
  was: Pool<L>,
  fields: Fields,
  chain: Int,
  touched: Order,
) {
  require was.is_threaded(), threads.is_relinking(was.threads(), @threads(), fields, chain, touched)
  require every slot: Slot, number: Int {
    number == fields.collection or identical(@keys.at((slot, number)), was.keys.at((slot, number)))
  }

  claim every tree: L { number_of(tree) == fields.collection or @is_sorted(tree) } by {
    @keys_in(tree).a_part_still_rises(was.keys_in(tree))
  }
}

proof fn Pool.linking_joins(
  self,
  was: Pool<L>,
  slot: Slot,
  record: L.Record,
  collection: L,
  fields: Fields,
  gap: Gap,
) {
  spec chain = home_for(collection, group_of(collection, record))
  spec (before, after) = (was.threads().order(chain), @threads().order(chain))

  require was.can_link(slot, record, collection, :back), fields.collection == number_of(collection)
  require threads.is_relinking(was.threads(), @threads(), fields, chain, after)
  require gap.is_at(before, gap.rank_in(before)),
    identical(after, before.with_member(slot, gap.rank_in(before)))
  require if key_of(collection, record) is some(key) {
    was.is_split_at(gap, collection, key, or_equal: true)
  }

  require @has_filed(was, slot, record, collection)

  claim @has_joined(was, slot, record, collection)

  threads.linking_keeps_threads(was.threads(), @threads(), fields, chain, slot, gap.rank_in(before))
  @other_trees_stay_sorted(was, fields, chain, after)
  prove @is_sorted(collection) by {
    unfold key_of(collection, record)
    unfold group_of(collection, record)
    if key_of(collection, record) is some(key) {
      was.tree_has_its_members(collection)
      @keys_in(collection)
        .a_key_fits_at_its_split(was.keys_in(collection), slot, gap.rank_in(before), key)
    }
  }
}

proof fn Pool.unlinking_leaves(self, was: Pool<L>, slot: Slot, collection: L, fields: Fields) {
  spec chain = was.home(slot, collection)
  spec before = was.threads().order(chain)

  require was.is_threaded(),
    was.has_linked(slot, collection),
    fields.collection == number_of(collection)
  require threads.is_relinking(was.threads(), @threads(), fields, chain, before)
  require identical(@threads().order(chain), before.without(slot)),
    not @has_linked(slot, collection)
  require identical(@homes, was.homes), identical(@keys, was.keys)

  claim @has_left(was, slot, collection)

  threads.unlinking_keeps_threads(was.threads(), @threads(), fields, chain, slot)
  @other_trees_stay_sorted(was, fields, chain, before)
  prove @is_sorted(collection) by {
    if kind_of(collection) is :tree | :unique_tree {
      @keys_in(collection).a_part_still_rises(was.keys_in(collection))
    }
  }
}

proof fn two_steps_keep_order(first: [Chain], second: [Chain], third: [Chain], slot: Slot) {
  require keeps_order(first, second, slot), keeps_order(second, third, slot)
  claim keeps_order(first, third, slot)
}

proof fn Pool.a_joiner_can_link(self, id: Id<L>, record: L.Record, to: L, at: Position<L>) {
  require @is_valid(), identical(@record_of(id), some(record)), @can_join(id, to, at, none)
  claim @can_link(id.slot, record, to, at)

  @rivals_have_names(id.slot, to)
}

// The plan goes by numbers, and the claims by the layout's cases.
proof fn Pool.rivals_have_names(self, slot: Slot, collection: L) {
  require is_plan_for<L>(plan_of<L>())
  require every rival: L {
    if are_exclusive(collection, rival) { not @has_linked(slot, rival) }
  }

  claim every rival: Int {
    if plan_of<L>().are_rivals(number_of(collection), rival) {
      not @threads().is_linked(slot, rival)
    }
  }
}

// If the two collections are the same, nothing checks the key. It was unique already.
proof fn Pool.leaving_makes_room(
  self,
  was: Pool<L>,
  id: Id<L>,
  record: L.Record,
  from: L,
  to: L,
  at: Position<L>,
) {
  require was.is_valid(), identical(was.record_of(id), some(record))
  require was.is_member(id, from), was.can_join(id, to, at, from), @has_left(was, id.slot, from)
  claim @can_link(id.slot, record, to, at)

  unfold was.can_join(id, to, at, from)
  prove @can_search(to)
  prove @has_position(id.slot, record, to, at)
  prove @admits(to, record) by {
    if kind_of(to) == :unique_tree {
      was.tree_has_its_members(to)
      unfold was.keys_in(to).rise()
    }
  }
}

spec fn Pool.keeps_other_slots(self, was: Pool<L>, slot: Slot) -> Bool {
  (every other: Slot {
    other == slot
      or (@slots.generations.at(other) == was.slots.generations.at(other)
        and @slots.records.at(other) == was.slots.records.at(other))
  }) and every other: Slot, collection: L { other == slot or @keeps_place(was, other, collection) }
}

spec fn Pool.keeps_place(self, was: Pool<L>, slot: Slot, collection: L) -> Bool {
  @has_linked(slot, collection) == was.has_linked(slot, collection)
    and @home(slot, collection) == was.home(slot, collection)
    and identical(@filed_key(slot, collection), was.filed_key(slot, collection))
}

// The last step in the proof of a call. `record` has the values that the record ends up with.
proof fn Pool.one_record_changed(self, was: Pool<L>, id: Id<L>, record: L.Record) {
  require was.is_valid(), @is_threaded(), @keeps_other_slots(was, id.slot)
  require was.slots.holds(id.slot) == was.holds(id), @slots.holds(id.slot) == @holds(id)
  require identical(@slots.record_at<L.Record>(id.slot), some(record))
  require every collection: L {
    if @has_linked(id.slot, collection) { @is_filed_by(id.slot, collection, record) }
  }

  claim @differs_only_at(id, was)
}

// A slot that's in no collection has been filled or vacated.
proof fn Pool.storing_keeps_validity(self, was: Pool<L>, slot: Slot) {
  require was.is_valid(), identical(self, Pool { ..was, slots: @slots })
  require @slots.is_valid(),
    @slots.shape == was.slots.shape,
    identical(@slots.states, was.slots.states)
  require every number: Int { not was.threads().is_linked(slot, number) }
  require @keeps_other_slots(was, slot)
  require every other: Slot, link: Int {
    if @slots.holds(other) {
      @slots.links.at((other, link)) == was.slots.links.at((other, link))
    }
  }

  claim @is_valid()
  claim every collection: L, record: L.Record {
    @admits(collection, record) == was.admits(collection, record)
  }

  threads.storing_keeps_threads(was.threads(), @threads())
}

spec fn Pool.can_link_all(self, slot: Slot, record: L.Record, collections: [L]) -> Bool {
  @is_valid()
    and @can_add(record, collections)
    and @slots.holds(slot)
    and identical(@slots.record_at<L.Record>(slot), some(record))
    and every collection: L { not @has_linked(slot, collection) }
}

spec fn Pool.has_joined_all(self, was: Pool<L>, slot: Slot, collections: [L]) -> Bool {
  @is_valid()
    and keeps_records(was.slots, @slots)
    and @keeps_other_slots(was, slot)
    and every collection: L { @has_linked(slot, collection) == collections.has(collection) }
}

proof fn Pool.can_link_the_next(
  self,
  was: Pool<L>,
  slot: Slot,
  record: L.Record,
  collections: [L],
  i: Size,
) {
  require i < collections.size, was.can_link_all(slot, record, collections)
  require @has_joined_all(was, slot, collections[..i])
  claim @can_link(slot, record, collections[i], :back)

  prove was.admits(collections[i], record)
  prove @admits(collections[i], record)

  @rivals_have_names(slot, collections[i])
}

proof fn Pool.linked_the_next(
  self,
  before: Pool<L>,
  was: Pool<L>,
  slot: Slot,
  record: L.Record,
  collections: [L],
  i: Size,
) {
  require i < collections.size, identical(was.slots.record_at<L.Record>(slot), some(record))
  require before.has_joined_all(was, slot, collections[..i]),
    @has_joined(before, slot, record, collections[i])
  claim @has_joined_all(was, slot, collections[..i + 1])

  prove every collection: L {
    @has_linked(slot, collection)
      == (collection == collections[i] or before.has_linked(slot, collection))
  }

  prove @keeps_other_slots(before, slot)
  prove every collection: L {
    collection == collections[i] or @keeps_place(before, slot, collection)
  }

  prove @is_filed_by(slot, collections[i], record)

  @one_record_changed(before, Id { slot, generation: @slots.generations.at(slot) }, record)
}

// The slot is out of the collections with the lowest numbers.
spec fn Pool.has_left_the_first(self, was: Pool<L>, slot: Slot, count: Int) -> Bool {
  @is_threaded()
    and keeps_records(was.slots, @slots)
    and identical(@homes, was.homes)
    and identical(@keys, was.keys)
    and every other: Slot, number: Int {
      @threads().is_linked(other, number)
        == (was.threads().is_linked(other, number) and (other != slot or number >= count))
    }
}
