// Why a range that has passed its checks can be moved a record at a time.

part of intrusive

spec fn Pool.has_seen_keys(self, range: Range<L>, tree: L, slot: Slot, keys: Set<L.Key>) -> Bool {
  @can_reach(range, slot) and @keys_differ(range, tree, slot) and every key: L.Key {
    keys.has(key) == any other: Slot {
      @is_behind(range, other, slot) and @stored_key(other, tree) == key
    }
  }
}

spec data RangeMove<L: Layout> { was: Pool<L>, range: Range<L>, to: L }

spec fn RangeMove.is_allowed(self) -> Bool {
  @was.is_valid() and @to != @range.tree and @was.can_move_range(@range, @to)
}

// What's left of the range starts at `first`, and its other records have moved.
spec fn RangeMove.has_reached(self, now: Pool<L>, first: Slot) -> Bool {
  now.is_valid()
    and keeps_records(@was.slots, now.slots)
    and now.starts_at(@range, first)
    and @has_moved_some(now)
}

spec fn RangeMove.has_moved_some(self, now: Pool<L>) -> Bool {
  every slot: Slot, c: L {
    now.has_linked(slot, c)
      == if @was.covers(@range, slot) and not now.has_linked(slot, @range.tree) {
        c == @to or (c != @range.tree and @was.has_linked(slot, c))
      } else {
        @was.has_linked(slot, c)
      }
  }
}

proof fn RangeMove.can_link_the_first(
  self,
  before: Pool<L>,
  now: Pool<L>,
  slot: Slot,
  record: L.Record,
) {
  spec id = before.id_at(slot)

  require @is_allowed(), slot != nil, @has_reached(before, slot)
  require identical(before.slots.record_at<L.Record>(slot), some(record))
  require now.has_left(before, slot, @range.tree)

  claim now.can_link(slot, record, @to, :back)

  prove @was.is_behind(@range, slot, nil)
  prove @was.can_join(id, @to, :back, @range.tree)

  // The tree's new keys came from other records of the range.
  prove before.admits(@to, record) by {
    prove every other: Slot {
      if kind_of(@to) == :unique_tree and before.has_linked(other, @to) {
        @was.has_linked(other, @to) or (other != slot and @was.is_behind(@range, other, nil))
      }
    }
  }

  now.leaving_makes_room(before, id, record, @range.tree, @to, :back)
}

proof fn RangeMove.linking_advances(
  self,
  before: Pool<L>,
  unlinked: Pool<L>,
  now: Pool<L>,
  slot: Slot,
  record: L.Record,
  next: Slot,
) {
  spec id = before.id_at(slot)

  require @to != @range.tree, slot != nil, @has_reached(before, slot)
  require before.steps_to(@range, slot, next)
  require identical(before.slots.record_at<L.Record>(slot), some(record))
  require unlinked.has_left(before, slot, @range.tree), now.has_joined(unlinked, slot, record, @to)
  require keeps_order(before.chains, unlinked.chains, slot)
  require keeps_order(unlinked.chains, now.chains, slot)

  claim @has_reached(now, next)

  prove every other: Slot, c: L {
    now.has_linked(other, c)
      == if other == slot and (c == @to or c == @range.tree) {
        c == @to
      } else {
        before.has_linked(other, c)
      }
  }

  prove @was.covers(@range, slot)
  prove @has_moved_some(now)
  now.one_record_changed(before, id, record)
  two_steps_keep_order(before.chains, unlinked.chains, now.chains, slot)
  now.the_next_is_first(before, @range, id, next)
}
