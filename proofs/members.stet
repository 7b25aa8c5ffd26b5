// What follows from validity about the members of one list or tree.

part of intrusive

internal proof fn Pool.a_member_is_in_its_group(self, id: Id<L>, record: L.Record, collection: L) {
  spec order = @order_around(id.slot, collection)

  require @is_valid(), @is_member(id, collection), identical(@record_of(id), some(record))

  claim order.has(id.slot)
    and @home(id.slot, collection) == home_for(collection, group_of(collection, record))
  claim every slot: Slot {
    if order.has(slot) {
      @has_linked(slot, collection) and @home(slot, collection) == @home(id.slot, collection)
    }
  }
}

// A tree has one chain, and goes by the keys that its records have now.
internal proof fn Pool.tree_has_its_members(self, tree: L) {
  require @can_search(tree), kind_of(tree) is :tree | :unique_tree
  claim plan_of<L>().owns(number_of(tree), home_for(tree, none))
  claim every slot: Slot { @order_of(tree, none).has(slot) == @has_linked(slot, tree) }
  claim every slot: Slot {
    if @has_linked(slot, tree) {
      @home(slot, tree) == home_for(tree, none)
        and identical(@filed_key(slot, tree), @stored_key(slot, tree))
    }
  }
}

// Of two members of a tree, the later has the greater key, or an equal one if that's allowed.
internal proof fn Pool.keys_follow_ranks(self, tree: L) {
  spec order = @order_of(tree, none)

  require @is_valid(), kind_of(tree) is :tree | :unique_tree

  claim every one: Slot, other: Slot {
    if 0 <= order.rank(one) < order.rank(other) {
      @stored_key(one, tree) is some(low)
        and @stored_key(other, tree) is some(high)
        and (low < high or (kind_of(tree) == :tree and low == high))
    }
  }

  @tree_has_its_members(tree)
  unfold @keys_in(tree).rise()
}
