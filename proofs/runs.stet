// Why a loop from `first_in` by `neighbor_in` meets each record of a range once.

part of intrusive

spec fn Pool.rank_in(self, range: Range<L>, slot: Slot) -> Int {
  @order_of(range.tree, none).rank(slot)
}

// Whether a loop that has reached `slot` is done with `other`. It reaches nil at the end.
spec fn Pool.is_behind(self, range: Range<L>, other: Slot, slot: Slot) -> Bool {
  @covers(range, other) and (slot == nil or @rank_in(range, other) < @rank_in(range, slot))
}

spec fn Pool.can_reach(self, range: Range<L>, slot: Slot) -> Bool {
  slot == nil or @covers(range, slot)
}

spec fn Pool.starts_at(self, range: Range<L>, first: Slot) -> Bool {
  @can_reach(range, first) and every other: Slot { not @is_behind(range, other, first) }
}

spec fn Pool.steps_to(self, range: Range<L>, slot: Slot, next: Slot) -> Bool {
  @can_reach(range, next)
    and @rank_in(range, slot) >= 0
    and (next == nil or @rank_in(range, next) == @rank_in(range, slot) + 1)
    and every other: Slot {
      @is_behind(range, other, next) == (other == slot or @is_behind(range, other, slot))
    }
}

// The records that are behind `slot` are the `count` from `first` on.
spec fn Pool.has_passed(self, range: Range<L>, first: Slot, count: Int, slot: Slot) -> Bool {
  start = @rank_in(range, first)
  @can_reach(range, slot)
    and count >= 0
    and (count == 0 or (start >= 0 and start + count <= @order_of(range.tree, none).size()))
    and (slot == nil or (start >= 0 and @rank_in(range, slot) == start + count))
    and every other: Slot {
      @is_behind(range, other, slot) == (start <= @rank_in(range, other) < start + count)
    }
}

spec fn Pool.lists_those_behind(self, range: Range<L>, slot: Slot, found: [Slot]) -> Bool {
  (every other: Slot { found.has(other) == @is_behind(range, other, slot) })
    and every i in 0..found.size, j in 0..i {
      @rank_in(range, found[j]) < @rank_in(range, found[i])
    }
}

spec fn Pool.is_nil_or_in_tree(self, slot: Slot, tree: L) -> Bool {
  kind_of(tree) is :tree | :unique_tree and (slot == nil or @has_linked(slot, tree))
}

spec fn Pool.if_covered(self, range: Range<L>, slot: Slot) -> Slot {
  if @covers(range, slot) { slot } else { nil }
}

// Whether just the members before this one are too low for the range.
spec fn Pool.is_at_lower_bound(self, range: Range<L>, slot: Slot) -> Bool {
  order = @order_of(range.tree, none)
  rank = if slot == nil { order.size() } else { order.rank(slot) }
  rank >= 0 and match range.lower {
    :unbounded => rank == 0
    :included(key) => @keys_in(range.tree).split_at(rank, key, or_equal: false)
    :excluded(key) => @keys_in(range.tree).split_at(rank, key, or_equal: true)
  }
}

proof fn Pool.a_range_starts_at_its_bound(self, range: Range<L>, slot: Slot) {
  require @is_valid(), kind_of(range.tree) is :tree | :unique_tree, @is_at_lower_bound(range, slot)
  claim @is_nil_or_in_tree(slot, range.tree) and @starts_at(range, @if_covered(range, slot))

  @tree_has_its_members(range.tree)
  @keys_follow_ranks(range.tree)
}

proof fn Pool.a_range_has_no_gaps(self, range: Range<L>, slot: Slot, next: Slot) {
  require @is_valid(), @covers(range, slot)
  require next == beside(@order_around(slot, range.tree), slot, forward)
  claim @is_nil_or_in_tree(next, range.tree) and @steps_to(range, slot, @if_covered(range, next))

  @tree_has_its_members(range.tree)
  @keys_follow_ranks(range.tree)
}

spec fn Pool.id_at(self, slot: Slot) -> Id<L> {
  Id { slot, generation: @slots.generations.at(slot) }
}

// Once a range's first record has left, it starts at what was the second.
proof fn Pool.the_next_is_first(self, before: Pool<L>, range: Range<L>, id: Id<L>, next: Slot) {
  require before.is_valid(), before.is_in_range(id, range), before.starts_at(range, id.slot)
  require before.steps_to(range, id.slot, next), keeps_order(before.chains, @chains, id.slot)
  require @differs_only_at(id, before), not @is_member(id, range.tree)
  claim @starts_at(range, next)

  prove every slot: Slot {
    @covers(range, slot) == (slot != id.slot and before.covers(range, slot))
  } by {
    prove @id_at(slot) == id or @leaves_alone(@id_at(slot), before)
    prove before.id_at(slot) == id or @leaves_alone(before.id_at(slot), before)
  }

  @tree_has_its_members(range.tree)
  before.tree_has_its_members(range.tree)
  unfold keeps_order(before.chains, @chains, id.slot)
}

spec fn Pool.has_removed_some(self, was: Pool<L>, range: Range<L>) -> Bool {
  @is_valid() and @revives_no_id(was) and every id: Id<L> {
    @leaves_alone(id, was) or (was.is_in_range(id, range) and @has_expired(id))
  }
}

proof fn Pool.removed_the_first(
  self,
  before: Pool<L>,
  was: Pool<L>,
  range: Range<L>,
  id: Id<L>,
  next: Slot,
) {
  require before.has_removed_some(was, range), before.is_in_range(id, range)
  require before.starts_at(range, id.slot), before.steps_to(range, id.slot, next)
  require @differs_only_at(id, before), @has_expired(id), @revives_no_id(before)
  require keeps_order(before.chains, @chains, id.slot)
  claim @has_removed_some(was, range) and @starts_at(range, next)

  @the_next_is_first(before, range, id, next)
}

proof fn Pool.removed_them_all(self, was: Pool<L>, range: Range<L>) {
  require @has_removed_some(was, range), @starts_at(range, nil)
  claim every id: Id<L> {
    if was.is_in_range(id, range) { @has_expired(id) }
  }
}
