// What makes a tree right, and the lemmas that the proofs in trees.stet use.
//
// Each rule is about one record and those that it links to, so most steps need no induction. A
// subtree holds the ranks from its start up to its limit, and its top's rank splits them between
// its children.

part of trees

// Read from left to right, the tree has just the members of its order. It's balanced too.
pub spec fn is_tree(slots: Slots, tree: Chain, fields: Fields) -> Bool {
  opaque

  is_in_order(slots, tree, fields) and is_balanced_except(slots, tree, fields, nil)
}

spec fn linked_child(slots: Slots, fields: Fields, slot: Slot, side: Side) -> Slot {
  slots.links.at((slot, fields.first_link + side))
}

spec fn linked_parent(slots: Slots, fields: Fields, slot: Slot) -> Slot {
  slots.links.at((slot, fields.first_link + parent_link))
}

spec fn state_of(slots: Slots, fields: Fields, slot: Slot) -> State {
  slots.states.at((slot, fields.collection))
}

spec fn is_in_order(slots: Slots, tree: Chain, fields: Fields) -> Bool {
  slots.is_valid()
    and fields.fit(slots.shape, link_count)
    and tree.has_its_ends()
    and are_marked(slots, fields, tree.order())
    and is_subtree(slots, tree, fields, tree.root, nil, 0, tree.order().size())
    and every slot: Slot {
      if tree.order().has(slot) { is_node(slots, tree, fields, slot) }
    }
}

// Whether `top`, which may be nil, hangs from this parent and heads just these ranks.
spec fn is_subtree(
  slots: Slots,
  tree: Chain,
  fields: Fields,
  top: Slot,
  parent: Slot,
  start: Int,
  limit: Int,
) -> Bool {
  if top == nil { return start == limit }
  tree.order().has(top)
    and linked_parent(slots, fields, top) == parent
    and tree.starts.at(top) == start
    and tree.limits.at(top) == limit
}

spec fn is_node(slots: Slots, tree: Chain, fields: Fields, slot: Slot) -> Bool {
  rank = tree.order().rank(slot)
  start = tree.starts.at(slot)
  limit = tree.limits.at(slot)
  parent = linked_parent(slots, fields, slot)
  0 <= start <= rank < limit <= tree.order().size()
    and is_subtree(
      slots,
      tree,
      fields,
      linked_child(slots, fields, slot, backward),
      slot,
      start,
      rank,
    )
    and is_subtree(
      slots,
      tree,
      fields,
      linked_child(slots, fields, slot, forward),
      slot,
      rank + 1,
      limit,
    )
    and if parent == nil {
      tree.root == slot
    } else {
      tree.order().has(parent)
        and (linked_child(slots, fields, parent, backward) == slot
          or linked_child(slots, fields, parent, forward) == slot)
    }
}

// The rank of a subtree's first or last member.
spec fn edge_of(tree: Chain, top: Slot, side: Side) -> Int {
  if side == backward { tree.starts.at(top) } else { tree.limits.at(top) - 1 }
}

// Whether the subtree under `top`, which may be nil, is all that's between these two.
spec fn lies_between(tree: Chain, top: Slot, previous: Slot, next: Slot) -> Bool {
  order = tree.order()
  gap = Gap { previous, next }
  if top == nil { return gap.is_at(order, gap.rank_in(order)) }
  order.has(top)
    and previous == order.at(tree.starts.at(top) - 1)
    and next == order.at(tree.limits.at(top))
}

spec fn height_under(slots: Slots, tree: Chain, fields: Fields, slot: Slot, side: Side) -> Int {
  child = linked_child(slots, fields, slot, side)
  if child == nil { 0 } else { tree.heights.at(child) }
}

// Whether a record's state and height suit subtrees of these heights.
spec fn describes(state: State, height: Int, left: Int, right: Int) -> Bool {
  left >= 0
    and right >= 0
    and height == max(left, right) + 1
    and left - right
      == if state == leaning(backward) { 1 } else if state == leaning(forward) { -1 } else { 0 }
}

spec fn is_balanced(slots: Slots, tree: Chain, fields: Fields, slot: Slot) -> Bool {
  left = height_under(slots, tree, fields, slot, backward)
  right = height_under(slots, tree, fields, slot, forward)
  describes(state_of(slots, fields, slot), tree.heights.at(slot), left, right)
}

spec fn is_balanced_except(slots: Slots, tree: Chain, fields: Fields, exception: Slot) -> Bool {
  every slot: Slot {
    if tree.order().has(slot) and slot != exception { is_balanced(slots, tree, fields, slot) }
  }
}

spec fn height_by_children(slots: Slots, tree: Chain, fields: Fields, slot: Slot) -> Int {
  1 + max(
    height_under(slots, tree, fields, slot, backward),
    height_under(slots, tree, fields, slot, forward),
  )
}

// The states that a tree passes through as it's rebalanced. In each, all but one record is right.

// The height on one side of `parent` has changed by `step`, and `parent` doesn't show that yet.
spec fn is_behind(
  slots: Slots,
  tree: Chain,
  fields: Fields,
  parent: Slot,
  side: Side,
  step: Int,
) -> Bool {
  left = height_under(slots, tree, fields, parent, backward)
    - if side == backward { step } else { 0 }
  right = height_under(slots, tree, fields, parent, forward)
    - if side == forward { step } else { 0 }
  is_in_order(slots, tree, fields)
    and is_balanced_except(slots, tree, fields, parent)
    and (parent == nil
      or (tree.order().has(parent)
        and describes(state_of(slots, fields, parent), tree.heights.at(parent), left, right)))
}

// A subtree that has just grown is a leaf, or else it leans.
spec fn has_grown(slots: Slots, tree: Chain, fields: Fields, parent: Slot, side: Side) -> Bool {
  grown = linked_child(slots, fields, parent, side)
  is_behind(slots, tree, fields, parent, side, 1)
    and (parent == nil or tree.heights.at(grown) == 1 or state_of(slots, fields, grown) != balanced)
}

spec fn is_lopsided(slots: Slots, tree: Chain, fields: Fields, top: Slot, tall: Side) -> Bool {
  is_in_order(slots, tree, fields)
    and is_balanced_except(slots, tree, fields, top)
    and tree.order().has(top)
    and height_under(slots, tree, fields, top, tall)
      == height_under(slots, tree, fields, top, opposite(tall)) + 2
}

// `top` has the right state and this height, but `tree.heights` may still have its old one.
spec fn is_resized(slots: Slots, tree: Chain, fields: Fields, top: Slot, height: Int) -> Bool {
  left = height_under(slots, tree, fields, top, backward)
  right = height_under(slots, tree, fields, top, forward)
  is_in_order(slots, tree, fields)
    and is_balanced_except(slots, tree, fields, top)
    and tree.order().has(top)
    and describes(state_of(slots, fields, top), height, left, right)
}

// Says what each member's children are, once the child on one side of `top` has been raised.
spec fn is_rotation(
  before: Slots,
  after: Slots,
  members: Order,
  fields: Fields,
  top: Slot,
  side: Side,
) -> Bool {
  raised = linked_child(before, fields, top, side)
  inner = linked_child(before, fields, raised, opposite(side))
  (every slot: Slot, way: Side {
    was = linked_child(before, fields, slot, way)
    if members.has(slot) {
      linked_child(after, fields, slot, way)
        == if (slot, way) == (top, side) {
          inner
        } else if slot == raised and way != side {
          top
        } else if was == top {
          raised
        } else {
          was
        }
    }
  })
    and every slot: Slot {
      if members.has(slot) {
        linked_parent(after, fields, slot)
          == if slot == top {
            raised
          } else if slot == inner {
            top
          } else {
            linked_parent(before, fields, if slot == raised { top } else { slot })
          }
      }
    }
}

// Says what height is under each side of each member after that rotation.
spec fn moves_heights(
  before: Slots,
  was: Chain,
  after: Slots,
  tree: Chain,
  fields: Fields,
  top: Slot,
  side: Side,
) -> Bool {
  raised = linked_child(before, fields, top, side)
  tree.heights.at(top) == height_by_children(after, tree, fields, top)
    and (every slot: Slot {
      slot == top
        or tree.heights.at(slot) == was.heights.at(if slot == raised { top } else { slot })
    })
    and every slot: Slot, way: Side {
      if tree.order().has(slot) {
        height_under(after, tree, fields, slot, way)
          == if slot == top and way == side {
            height_under(before, was, fields, raised, opposite(side))
          } else if slot == raised and way != side {
            tree.heights.at(top)
          } else {
            height_under(before, was, fields, slot, way)
          }
      }
    }
}

// These only change a tree's proof-only fields, so they compile to nothing.

inline fn note_leaf(edit tree: Chain, leaf: Slot) {
  spec rank = tree.order().rank(leaf)
  tree.starts = proof_only(tree.starts.shifted(rank + 1, 1).with_entry(leaf, rank))
  tree.limits = proof_only(tree.limits.shifted(rank, 1).with_entry(leaf, rank + 1))
  tree.heights = proof_only(tree.heights.with_entry(leaf, 1))
}

inline fn note_rotation(
  slots: Slots,
  edit tree: Chain,
  fields: Fields,
  top: Slot,
  raised: Slot,
  side: Side,
) {
  spec (start, limit) = (tree.starts.at(top), tree.limits.at(top))
  spec pivot = tree.order().rank(raised)
  spec (lower_start, lower_limit) = if side == backward {
    (pivot + 1, limit)
  } else {
    (start, pivot)
  }

  spec (height, lower_height) = (tree.heights.at(top), height_by_children(slots, tree, fields, top))
  tree.starts = proof_only(tree.starts.with_entry(raised, start).with_entry(top, lower_start))
  tree.limits = proof_only(tree.limits.with_entry(raised, limit).with_entry(top, lower_limit))
  tree.heights = proof_only(tree.heights.with_entry(raised, height).with_entry(top, lower_height))
}

proof fn states_keep_order(before: Slots, after: Slots, tree: Chain, fields: Fields) {
  require is_in_order(before, tree, fields),
    after.is_valid(),
    are_marked(after, fields, tree.order())
  require identical(after.links, before.links), after.shape == before.shape
  claim is_in_order(after, tree, fields)
}

spec fn can_rotate(slots: Slots, tree: Chain, fields: Fields, top: Slot, side: Side) -> Bool {
  is_in_order(slots, tree, fields)
    and tree.order().has(top)
    and linked_child(slots, fields, top, side) != nil
}

proof fn one_faces_the_gap(slots: Slots, tree: Chain, fields: Fields, gap: Gap) {
  claim if is_tree(slots, tree, fields)
      and gap.is_at(tree.order(), gap.rank_in(tree.order()))
      and tree.root != nil {
    (gap.previous != nil and linked_child(slots, fields, gap.previous, forward) == nil)
      != (gap.next != nil and linked_child(slots, fields, gap.next, backward) == nil)
  }

  if is_tree(slots, tree, fields) and tree.root != nil {
    first_has_no_left_child(slots, tree, fields, tree.root)
    if tree.order().has(gap.previous) {
      right = linked_child(slots, fields, gap.previous, forward)
      if right == nil {
        next_has_a_left_child(slots, tree, fields, gap.previous)
      } else {
        first_has_no_left_child(slots, tree, fields, right)
      }
    }
  }
}

proof fn first_has_no_left_child(slots: Slots, tree: Chain, fields: Fields, top: Slot) {
  require is_in_order(slots, tree, fields), tree.order().has(top)
  decreases tree.order().rank(top)
  claim linked_child(slots, fields, tree.order().at(tree.starts.at(top)), backward) == nil

  left = linked_child(slots, fields, top, backward)
  if left != nil { first_has_no_left_child(slots, tree, fields, left) }
}

// This is about the member that comes after a whole subtree.
proof fn next_has_a_left_child(slots: Slots, tree: Chain, fields: Fields, top: Slot) {
  require is_in_order(slots, tree, fields), tree.order().has(top)
  decreases tree.order().rank(top)

  spec next = tree.order().at(tree.limits.at(top))
  claim next == nil or linked_child(slots, fields, next, backward) != nil

  parent = linked_parent(slots, fields, top)
  if parent != nil and linked_child(slots, fields, parent, forward) == top {
    next_has_a_left_child(slots, tree, fields, parent)
  }
}
