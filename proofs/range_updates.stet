// Why `set_all` is refused just when its outcome would break a rule, and otherwise keeps a pool
// valid. Partway through, some records are out of collections that they belong in, and a list of
// `displaced` pairs says which.

part of intrusive

spec data RangeUpdate<L: Layout> { was: Pool<L>, targets: List<Slot>, records: List<L.Record> }

spec fn RangeUpdate.is_sound(self) -> Bool {
  @was.is_valid()
    and @records.size == @targets.size
    and (every slot in @targets { @was.slots.holds(slot) })
    and every i in 0..@targets.size, j in 0..i { @targets[j] != @targets[i] }
}

// Where a slot is among the targets, or their number if it isn't one.
spec fn RangeUpdate.index_of(self, slot: Slot) -> Int {
  opaque

  claim 0 <= result <= @targets.size and (result == @targets.size or @targets[result] == slot)
  claim every i in 0..result { @targets[i] != slot }

  @targets.find(slot) else @targets.size
}

spec fn RangeUpdate.outcome(self, slot: Slot) -> L.Record? {
  @records.get(@index_of(slot)) else @was.slots.record_at<L.Record>(slot)
}

spec fn RangeUpdate.new_key(self, slot: Slot, tree: L) -> L.Key? {
  if @outcome(slot) is some(record) { key_of(tree, record) } else { none }
}

// Whether a collection could keep all its members, once each has its final values.
spec fn RangeUpdate.fits(self, collection: L) -> Bool {
  match kind_of(collection) {
    :list | :tree => true
    :lists(_) => every slot: Slot {
      if @was.has_linked(slot, collection) { has_a_group(collection, @outcome(slot)) }
    }
    :unique_tree => every one: Slot, other: Slot {
      if one != other and @was.has_linked(one, collection) and @was.has_linked(other, collection) {
        @new_key(one, collection) != @new_key(other, collection)
      }
    }
  }
}

spec fn has_a_group<L: Layout>(collection: L, record: L.Record?) -> Bool {
  :lists(count) = kind_of(collection) else return true
  record is some(values) and group_of(collection, values) is some(group) and 0 <= group < count
}

spec fn RangeUpdate.has_groups(self, collection: L, count: Int) -> Bool {
  every i, slot in @targets {
    if i < count and @was.has_linked(slot, collection) { has_a_group(collection, @records.get(i)) }
  }
}

proof fn RangeUpdate.only_targets_need_groups(self, collection: L) {
  require @is_sound(), kind_of(collection) is :lists(_)
  claim @fits(collection) == @has_groups(collection, @targets.size)
}

// Whether a slot is one of the first `count` targets, and changes its key in a tree that it's in.
spec fn RangeUpdate.trades(self, slot: Slot, tree: L, count: Int) -> Bool {
  @index_of(slot) < count
    and @was.has_linked(slot, tree)
    and @new_key(slot, tree) != @was.stored_key(slot, tree)
}

spec fn RangeUpdate.has_traded(
  self,
  tree: L,
  count: Int,
  given_up: Set<L.Key>,
  taken: Set<L.Key>,
) -> Bool {
  (every key: L.Key {
    given_up.has(key) == any slot: Slot {
      @trades(slot, tree, count) and @was.stored_key(slot, tree) == key
    }
  })
    and (every key: L.Key {
      taken.has(key)
        == any slot: Slot { @trades(slot, tree, count) and @new_key(slot, tree) == key }
    })
    and every one: Slot, other: Slot {
      if one != other and @trades(one, tree, count) and @trades(other, tree, count) {
        @new_key(one, tree) != @new_key(other, tree)
      }
    }
}

proof fn RangeUpdate.a_target_has_its_keys(self, tree: L, i: Size, current: L.Record) {
  spec slot = @targets[i]

  require @is_sound(), kind_of(tree) == :unique_tree, i < @targets.size
  require identical(@was.slots.record_at<L.Record>(slot), some(current))

  claim every other: Slot { (@index_of(other) == i) == (other == slot) }
  claim @was.stored_key(slot, tree) == tree.key(current)
  claim @new_key(slot, tree) == tree.key(@records[i])
  claim moves_in(tree, current, @records[i]) == (tree.key(current) != tree.key(@records[i]))
}

proof fn RangeUpdate.traded_keys_decide(self, tree: L, given_up: Set<L.Key>, taken: Set<L.Key>) {
  spec count = @targets.size

  require @is_sound(), kind_of(tree) == :unique_tree, @has_traded(tree, count, given_up, taken)

  claim @fits(tree) == every key in taken { given_up.has(key) or not @was.has_key(tree, key) }

  @was.tree_has_its_members(tree)
  @was.keys_follow_ranks(tree)
  prove every one: Slot, other: Slot {
    if one != other and @was.has_linked(one, tree) and @was.has_linked(other, tree) {
      @was.stored_key(one, tree) != @was.stored_key(other, tree)
    }
  }

  prove every slot: Slot {
    if @was.has_linked(slot, tree) and not @trades(slot, tree, count) {
      @new_key(slot, tree) == @was.stored_key(slot, tree)
    }
  }

  prove every slot: Slot {
    if @trades(slot, tree, count) { @new_key(slot, tree) is some(key) and taken.has(key) }
  } by {
    if @outcome(slot) is some(record) { unfold key_of(tree, record) }
  }

  prove every slot: Slot {
    if @was.has_linked(slot, tree) and @was.stored_key(slot, tree) is some(key) {
      given_up.has(key) == @trades(slot, tree, count)
    }
  }
}

// The first `count` targets have their new values, and the other records have their old ones.
spec fn RangeUpdate.has_stored(self, now: Pool<L>, count: Int) -> Bool {
  now.is_valid() and identical(now.slots.generations, @was.slots.generations) and every slot: Slot {
    identical(
      now.slots.record_at<L.Record>(slot),
      if @index_of(slot) < count { @outcome(slot) } else { @was.slots.record_at<L.Record>(slot) },
    )
  }
}

spec fn Pool.has_rewritten(self, was: Pool<L>, slot: Slot, record: L.Record) -> Bool {
  @is_valid()
    and identical(@slots.generations, was.slots.generations)
    and identical(@slots.record_at<L.Record>(slot), some(record))
    and every other: Slot {
      other == slot or @slots.records.at(other) == was.slots.records.at(other)
    }
}

proof fn RangeUpdate.storing_advances(self, before: Pool<L>, now: Pool<L>, i: Size) {
  require @is_sound(), i < @targets.size, @has_stored(before, i)
  require now.has_rewritten(before, @targets[i], @records[i])
  claim @has_stored(now, i + 1)
}

// This is in terms of ids, for a caller who knows what its closure made of each target.
proof fn RangeUpdate.gives_each_its_own(self, now: Pool<L>, range: Range<L>) {
  require @is_sound(), @was.lists_those_behind(range, nil, @targets)
  require @has_stored(now, @targets.size)
  claim every id: Id<L> {
    i = @index_of(id.slot)
    if @was.is_in_range(id, range) {
      i < @targets.size
        and identical(@was.record_of(id), @was.slots.record_at<L.Record>(@targets[i]))
        and identical(now.record_of(id), some(@records[i]))
    } else {
      identical(now.record_of(id), @was.record_of(id))
    }
  }
}

// Whether a record is in a collection, or is listed from `start` on as one that's to go back.
spec fn Pool.belongs(self, slot: Slot, collection: L, displaced: [(Slot, L)], start: Int) -> Bool {
  @has_linked(slot, collection)
    or any i, pair in displaced { i >= start and pair.0 == slot and pair.1 == collection }
}

// From `start` on, no pair is linked, and none is listed twice.
spec fn Pool.lacks(self, displaced: [(Slot, L)], start: Int) -> Bool {
  (every i, pair in displaced { i < start or not @has_linked(pair.0, pair.1) })
    and every i in 0..displaced.size, j in 0..i { displaced[j] != displaced[i] }
}

spec fn Pool.belongs_alike(
  self,
  displaced: [(Slot, L)],
  was: Pool<L>,
  earlier: [(Slot, L)],
) -> Bool {
  every slot: Slot, c: L {
    @belongs(slot, c, displaced, 0) == was.belongs(slot, c, earlier, 0)
  }
}

spec fn Pool.owes(self, was: Pool<L>, displaced: [(Slot, L)], start: Int) -> Bool {
  @lacks(displaced, start) and every slot: Slot, c: L {
    @belongs(slot, c, displaced, start) == was.has_linked(slot, c)
  }
}

proof fn Pool.listing_makes_up_for_leaving(
  self,
  displaced: [(Slot, L)],
  before: Pool<L>,
  earlier: [(Slot, L)],
  slot: Slot,
  collection: L,
) {
  require before.lacks(earlier, 0), before.has_linked(slot, collection)
  require @threads().differs_by(before.threads(), slot, number_of(collection), joins: false)
  require displaced == earlier + [(slot, collection)]
  claim @lacks(displaced, 0) and @belongs_alike(displaced, before, earlier)
}

// In the collections with lower numbers than this, the new values wouldn't misplace the record.
spec fn Pool.has_made_room(
  self,
  was: Pool<L>,
  slot: Slot,
  current: L.Record,
  record: L.Record,
  number: Int,
) -> Bool {
  @is_valid() and keeps_records(was.slots, @slots) and every c: L {
    if number_of(c) < number and @has_linked(slot, c) { not moves_in(c, current, record) }
  }
}

proof fn Pool.rewriting_keeps_validity(
  self,
  unlinked: Pool<L>,
  was: Pool<L>,
  slot: Slot,
  current: L.Record,
  record: L.Record,
) {
  require unlinked.has_made_room(was, slot, current, record, L.count), was.slots.holds(slot)
  require identical(was.slots.record_at<L.Record>(slot), some(current))
  require identical(self, Pool { ..unlinked, slots: @slots })
  require @slots.is_valid(), @slots.shape == unlinked.slots.shape
  require identical(@slots.states, unlinked.slots.states)
  require identical(@slots.links, unlinked.slots.links)
  require identical(@slots.generations, unlinked.slots.generations)
  require every other: Slot {
    other == slot or @slots.records.at(other) == unlinked.slots.records.at(other)
  }

  require identical(@slots.record_at<L.Record>(slot), some(record))
  claim @has_rewritten(was, slot, record)

  threads.storing_keeps_threads(unlinked.threads(), @threads())
  @one_record_changed(unlinked, unlinked.id_at(slot), record)
}

// With all of these back in their collections, the pool would break no rule.
spec fn Pool.can_link_again(self, displaced: [(Slot, L)]) -> Bool {
  @is_valid()
    and @lacks(displaced, 0)
    and (every slot: Slot, c: L {
      if @belongs(slot, c, displaced, 0) {
        @slots.holds(slot) and has_a_group(c, @slots.record_at<L.Record>(slot))
      }
    })
    and (every slot: Slot, c: L, rival: L {
      if are_exclusive(c, rival) and @belongs(slot, c, displaced, 0) {
        not @belongs(slot, rival, displaced, 0)
      }
    })
    and every one: Slot, other: Slot, tree: L {
      if kind_of(tree) == :unique_tree
          and one != other
          and @belongs(one, tree, displaced, 0)
          and @belongs(other, tree, displaced, 0) {
        @stored_key(one, tree) != @stored_key(other, tree)
      }
    }
}

proof fn RangeUpdate.can_all_go_back(self, now: Pool<L>, displaced: [(Slot, L)]) {
  require @is_sound(), @has_stored(now, @targets.size), now.owes(@was, displaced, 0)
  require every collection: L { @fits(collection) }
  claim now.can_link_again(displaced)

  prove every slot: Slot {
    identical(now.slots.record_at<L.Record>(slot), @outcome(slot))
  }
}

spec fn Pool.has_linked_again(self, was: Pool<L>, displaced: [(Slot, L)], count: Int) -> Bool {
  @is_valid()
    and keeps_records(was.slots, @slots)
    and @lacks(displaced, count)
    and every slot: Slot, c: L {
      @belongs(slot, c, displaced, count) == was.belongs(slot, c, displaced, 0)
    }
}

proof fn Pool.can_link_the_displaced(
  self,
  was: Pool<L>,
  displaced: [(Slot, L)],
  i: Size,
  record: L.Record,
) {
  spec (slot, collection) = (displaced[i].0, displaced[i].1)

  require i < displaced.size, was.can_link_again(displaced), @has_linked_again(was, displaced, i)
  require identical(@slots.record_at<L.Record>(slot), some(record))

  claim @can_link(slot, record, collection, :back)

  prove was.belongs(slot, collection, displaced, 0) and not @has_linked(slot, collection)
  prove every other: Slot, c: L {
    if @has_linked(other, c) { was.belongs(other, c, displaced, 0) }
  }

  prove @admits(collection, record)
  @rivals_have_names(slot, collection)
}

proof fn Pool.linked_the_displaced(
  self,
  before: Pool<L>,
  was: Pool<L>,
  displaced: [(Slot, L)],
  i: Size,
  record: L.Record,
) {
  spec (slot, collection) = (displaced[i].0, displaced[i].1)

  require i < displaced.size, before.has_linked_again(was, displaced, i), before.slots.holds(slot)
  require identical(before.slots.record_at<L.Record>(slot), some(record))
  require @has_joined(before, slot, record, collection)

  claim @has_linked_again(was, displaced, i + 1)

  prove every other: Slot, c: L {
    @has_linked(other, c) == ((other == slot and c == collection) or before.has_linked(other, c))
  }

  @one_record_changed(before, before.id_at(slot), record)
}
