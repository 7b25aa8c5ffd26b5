// Why a loop from `first_in` by `neighbor_in` meets each record of a range once.

part of intrusive

spec fn Pool.rank_in(self, range: Range<L>, slot: Slot) -> Int {
  @order_of(range.tree, none).rank(slot)
}

// Whether a loop that has reached `slot` is done with `other`. It reaches nil at the end.
spec fn Pool.is_behind(self, range: Range<L>, other: Slot, slot: Slot) -> Bool {
  @covers(range, other) and (slot == nil or @rank_in(range, other) < @rank_in(range, slot))
}

spec fn Pool.can_reach(self, range: Range<L>, slot: Slot) -> Bool {
  slot == nil or @covers(range, slot)
}

spec fn Pool.starts_at(self, range: Range<L>, first: Slot) -> Bool {
  @can_reach(range, first) and every other: Slot { not @is_behind(range, other, first) }
}

spec fn Pool.steps_to(self, range: Range<L>, slot: Slot, next: Slot) -> Bool {
  @can_reach(range, next)
    and @rank_in(range, slot) >= 0
    and (next == nil or @rank_in(range, next) == @rank_in(range, slot) + 1)
    and every other: Slot {
      @is_behind(range, other, next) == (other == slot or @is_behind(range, other, slot))
    }
}

// The records that are behind `slot` are the `count` from `first` on.
spec fn Pool.has_passed(self, range: Range<L>, first: Slot, count: Int, slot: Slot) -> Bool {
  start = @rank_in(range, first)
  @can_reach(range, slot)
    and count >= 0
    and (count == 0 or (start >= 0 and start + count <= @order_of(range.tree, none).size()))
    and (slot == nil or (start >= 0 and @rank_in(range, slot) == start + count))
    and every other: Slot {
      @is_behind(range, other, slot) == (start <= @rank_in(range, other) < start + count)
    }
}

spec fn Pool.is_nil_or_in_tree(self, slot: Slot, tree: L) -> Bool {
  kind_of(tree) is :tree | :unique_tree and (slot == nil or @has_linked(slot, tree))
}

spec fn Pool.if_covered(self, range: Range<L>, slot: Slot) -> Slot {
  if @covers(range, slot) { slot } else { nil }
}

// Whether just the members before this one are too low for the range.
spec fn Pool.is_at_lower_bound(self, range: Range<L>, slot: Slot) -> Bool {
  order = @order_of(range.tree, none)
  rank = if slot == nil { order.size() } else { order.rank(slot) }
  rank >= 0 and match range.lower {
    :unbounded => rank == 0
    :included(key) => @keys_in(range.tree).split_at(rank, key, or_equal: false)
    :excluded(key) => @keys_in(range.tree).split_at(rank, key, or_equal: true)
  }
}

proof fn Pool.keys_follow_ranks(self, tree: L) {
  spec order = @order_of(tree, none)

  require @is_valid(), kind_of(tree) is :tree | :unique_tree

  claim every one: Slot, other: Slot {
    if 0 <= order.rank(one) < order.rank(other) {
      @stored_key(one, tree) is some(low)
        and @stored_key(other, tree) is some(high)
        and (low < high or (kind_of(tree) == :tree and low == high))
    }
  }

  @tree_has_its_members(tree)
  unfold @keys_in(tree).rise()
}

proof fn Pool.a_range_starts_at_its_bound(self, range: Range<L>, slot: Slot) {
  require @is_valid(), kind_of(range.tree) is :tree | :unique_tree, @is_at_lower_bound(range, slot)
  claim @is_nil_or_in_tree(slot, range.tree) and @starts_at(range, @if_covered(range, slot))

  @tree_has_its_members(range.tree)
  @keys_follow_ranks(range.tree)
}

proof fn Pool.a_range_has_no_gaps(self, range: Range<L>, slot: Slot, next: Slot) {
  require @is_valid(), @covers(range, slot)
  require next == beside(@order_around(slot, range.tree), slot, forward)
  claim @is_nil_or_in_tree(next, range.tree) and @steps_to(range, slot, @if_covered(range, next))

  @tree_has_its_members(range.tree)
  @keys_follow_ranks(range.tree)
}
