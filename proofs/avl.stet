// What makes a tree right, and the lemmas that the proofs in trees.stet use.
//
// Each rule is about one record and those that it links to, so most steps need no induction. A
// subtree holds the ranks from its start up to its limit, and its top's rank splits them between
// its children.

part of trees

// Read from left to right, the tree has just the members of its order. It's balanced too.
pub spec fn is_tree(slots: Slots, tree: Chain, fields: Fields) -> Bool {
  opaque

  is_in_order(slots, tree, fields)
    and tree.has_its_ends()
    and is_balanced_except(slots, tree, fields, nil)
}

spec fn linked_child(slots: Slots, fields: Fields, slot: Slot, side: Side) -> Slot {
  slots.links.at((slot, fields.first_link + side))
}

spec fn linked_parent(slots: Slots, fields: Fields, slot: Slot) -> Slot {
  slots.links.at((slot, fields.first_link + parent_link))
}

spec fn is_in_order(slots: Slots, tree: Chain, fields: Fields) -> Bool {
  slots.is_valid()
    and fields.fit(slots.shape, link_count)
    and are_marked(slots, fields, tree.order())
    and is_subtree(slots, tree, fields, tree.root, nil, 0, tree.order().size())
    and every slot: Slot {
      if tree.order().has(slot) { is_node(slots, tree, fields, slot) }
    }
}

// Whether `top`, which may be nil, hangs from this parent and heads just these ranks.
spec fn is_subtree(
  slots: Slots,
  tree: Chain,
  fields: Fields,
  top: Slot,
  parent: Slot,
  start: Int,
  limit: Int,
) -> Bool {
  if top == nil { return start == limit }
  tree.order().has(top)
    and linked_parent(slots, fields, top) == parent
    and tree.starts.at(top) == start
    and tree.limits.at(top) == limit
}

spec fn is_node(slots: Slots, tree: Chain, fields: Fields, slot: Slot) -> Bool {
  rank = tree.order().rank(slot)
  start = tree.starts.at(slot)
  limit = tree.limits.at(slot)
  parent = linked_parent(slots, fields, slot)
  0 <= start <= rank < limit <= tree.order().size()
    and is_subtree(
      slots,
      tree,
      fields,
      linked_child(slots, fields, slot, backward),
      slot,
      start,
      rank,
    )
    and is_subtree(
      slots,
      tree,
      fields,
      linked_child(slots, fields, slot, forward),
      slot,
      rank + 1,
      limit,
    )
    and if parent == nil {
      tree.root == slot
    } else {
      tree.order().has(parent)
        and (linked_child(slots, fields, parent, backward) == slot
          or linked_child(slots, fields, parent, forward) == slot)
    }
}

// The rank of a subtree's first or last member.
spec fn edge_of(tree: Chain, top: Slot, side: Side) -> Int {
  if side == backward { tree.starts.at(top) } else { tree.limits.at(top) - 1 }
}

// Whether the subtree under `top`, which may be nil, is all that's between these two.
spec fn lies_between(tree: Chain, top: Slot, previous: Slot, next: Slot) -> Bool {
  order = tree.order()
  gap = Gap { previous, next }
  if top == nil { return gap.is_at(order, gap.rank_in(order)) }
  order.has(top)
    and previous == order.at(tree.starts.at(top) - 1)
    and next == order.at(tree.limits.at(top))
}

spec fn height_under(slots: Slots, tree: Chain, fields: Fields, slot: Slot, side: Side) -> Int {
  child = linked_child(slots, fields, slot, side)
  if child == nil { 0 } else { tree.heights.at(child) }
}

// Whether a record's state and height suit subtrees of these heights.
spec fn suits(
  slots: Slots,
  tree: Chain,
  fields: Fields,
  slot: Slot,
  left: Int,
  right: Int,
) -> Bool {
  state = slots.states.at((slot, fields.collection))
  left >= 0
    and right >= 0
    and tree.heights.at(slot) == max(left, right) + 1
    and left - right
      == if state == leaning(backward) { 1 } else if state == leaning(forward) { -1 } else { 0 }
}

spec fn is_balanced(slots: Slots, tree: Chain, fields: Fields, slot: Slot) -> Bool {
  left = height_under(slots, tree, fields, slot, backward)
  right = height_under(slots, tree, fields, slot, forward)
  suits(slots, tree, fields, slot, left, right)
}

spec fn is_balanced_except(slots: Slots, tree: Chain, fields: Fields, exception: Slot) -> Bool {
  every slot: Slot {
    if tree.order().has(slot) and slot != exception { is_balanced(slots, tree, fields, slot) }
  }
}
