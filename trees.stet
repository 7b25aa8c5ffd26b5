// AVL trees with parent links. They know nothing of keys: `find_gap` asks the caller which way to
// go. A record never moves, so rebalancing only rewrites links.

part proofs/avl

import ./chains {
  Chain, Gap, Side, are_marked, backward, beside, can_insert, forward, only_relinked, opposite,
}
import ./proofs/orders { Order }
import ./slots { Fields, Slot, Slots, State, nil }

// A record's two children are its links 0 and 1, by side.
const parent_link = 2
const link_count = 3

// A member's state says which of its subtrees is one level taller, if either is.
const balanced: State = 3

inline fn leaning(side: Side) -> State { u8(side + 1) }

inline fn child_of(slots: Slots, fields: Fields, slot: Slot, side: Side) -> Slot {
  slots.link(slot, fields, side)
}

inline fn parent_of(slots: Slots, fields: Fields, slot: Slot) -> Slot {
  slots.link(slot, fields, parent_link)
}

// Which of its parent's children a record is. For the root, the answer means nothing.
inline fn side_under(slots: Slots, fields: Fields, parent: Slot, slot: Slot) -> Side {
  Int(child_of(slots, fields, parent, forward) == slot)
}

// Finds where `is_before` changes from true to false.
pub inline fn find_gap(
  slots: Slots,
  tree: Chain,
  fields: Fields,
  is_before: fn(Slot) -> Bool,
) -> Gap {
  claim if is_tree(slots, tree, fields) { result.is_at(tree.order(), result.rank_in(tree.order())) }
  claim result.previous == nil or is_before(result.previous)
  claim result.next == nil or not is_before(result.next)

  // Ids and deadlines mostly rise, so try the end first.
  last = tree.ends[forward]
  if last == nil or is_before(last) { return Gap { previous: last, next: nil } }

  var previous = nil, next = nil, slot = tree.root
  while slot != nil {
    invariant previous == nil or is_before(previous)
    invariant next == nil or not is_before(next)
    invariant if is_tree(slots, tree, fields) { lies_between(tree, slot, previous, next) }

    // Loading both children lets the compiler choose without a branch, which would be mispredicted
    // half of the time.
    left = child_of(slots, fields, slot, backward)
    right = child_of(slots, fields, slot, forward)
    slots.prefetch(left, fields)
    slots.prefetch(right, fields)
    goes_right = is_before(slot)
    previous = if goes_right { slot } else { previous }
    next = if goes_right { next } else { slot }
    slot = if goes_right { right } else { left }
  }

  Gap { previous, next }
}

// The next record in the tree's order, or the previous one.
pub inline fn neighbor(slots: Slots, fields: Fields, slot: Slot, side: Side) -> Slot {
  claim every tree: Chain {
    if is_in_order(slots, tree, fields) and tree.order().has(slot) {
      result == beside(tree.order(), slot, side)
    }
  }

  child = child_of(slots, fields, slot, side)
  if child != nil { return furthest(slots, fields, child, opposite(side)) }

  var below = slot, above = parent_of(slots, fields, slot)
  while above != nil and child_of(slots, fields, above, side) == below {
    invariant every tree: Chain {
      if is_in_order(slots, tree, fields) and tree.order().has(slot) {
        tree.order().has(below)
          and above == linked_parent(slots, fields, below)
          and edge_of(tree, below, side) == edge_of(tree, slot, side)
      }
    }

    below = above
    above = parent_of(slots, fields, above)
  }

  above
}

inline fn furthest(slots: Slots, fields: Fields, top: Slot, side: Side) -> Slot {
  claim every tree: Chain {
    if is_in_order(slots, tree, fields) and tree.order().has(top) {
      tree.order().rank(result) == edge_of(tree, top, side)
        and linked_child(slots, fields, result, side) == nil
    }
  }

  var slot = top
  loop {
    invariant every tree: Chain {
      if is_in_order(slots, tree, fields) and tree.order().has(top) {
        tree.order().has(slot) and edge_of(tree, slot, side) == edge_of(tree, top, side)
      }
    }

    child = child_of(slots, fields, slot, side)
    if child == nil { return slot }
    slot = child
  }
}

pub fn insert(edit slots: Slots, edit tree: Chain, fields: Fields, slot: Slot, gap: Gap) {
  claim identical(
    tree.order(),
    (old tree).order().with_member(slot, gap.rank_in((old tree).order())),
  )
  claim if is_tree(old slots, old tree, fields)
      and can_insert(old slots, (old tree).order(), slot, gap) {
    is_tree(slots, tree, fields)
      and only_relinked(old slots, slots, fields, link_count, tree.order())
  }

  fields.specialize(fixed => {
    (parent, side) = attach_leaf(edit slots, edit tree, fixed, slot, gap)
    balance_after_growth(edit slots, edit tree, fixed, parent, side)
  })
}

// Returns the parent and side of the subtree that grew.
inline fn attach_leaf(
  edit slots: Slots,
  edit tree: Chain,
  fields: Fields,
  slot: Slot,
  gap: Gap,
) -> (Slot, Side) {
  spec is_sound =
    is_tree(old slots, old tree, fields) and can_insert(old slots, (old tree).order(), slot, gap)
  claim if is_sound {
    has_grown(slots, tree, fields, result.0, result.1)
      and only_relinked(old slots, slots, fields, link_count, tree.order())
  }

  if gap.previous == nil { tree.ends[backward] = slot }
  if gap.next == nil { tree.ends[forward] = slot }
  tree.count_in(slot, gap)

  // Of two adjacent records, exactly one has no child on the side that faces the other.
  proof one_faces_the_gap(slots, old tree, fields, gap)
  is_under_previous = gap.previous != nil and child_of(slots, fields, gap.previous, forward) == nil
  parent = if is_under_previous { gap.previous } else { gap.next }
  side: Side = Int(is_under_previous)
  spec rank = gap.rank_in((old tree).order())
  proof if is_sound {
    prove is_in_order(slots, old tree, fields) and is_balanced_except(slots, old tree, fields, nil)
    prove (parent == nil) == (tree.root == nil)
    prove parent == nil
      or (linked_child(slots, fields, parent, side) == nil
        and (old tree).order().rank(parent) == rank - side
        and (old tree).order().has(parent))
  }

  slots.set_link(slot, fields, backward, nil)
  slots.set_link(slot, fields, forward, nil)
  slots.set_state(slot, fields.collection, balanced)
  attach(edit slots, edit tree, fields, parent, side, slot)
  note_leaf(edit tree, slot)
  proof if is_sound {
    prove slots.is_valid()
    prove only_relinked(old slots, slots, fields, link_count, tree.order())
    prove tree.has_its_ends()
    prove are_marked(slots, fields, tree.order())
    prove is_subtree(slots, tree, fields, tree.root, nil, 0, tree.order().size())
    prove is_node(slots, tree, fields, slot)
    prove parent == nil or is_node(slots, tree, fields, parent)
    prove every other: Slot {
      if (old tree).order().has(other) and other != parent {
        linked_child(slots, fields, other, backward)
            == linked_child(old slots, fields, other, backward)
          and linked_child(slots, fields, other, forward)
            == linked_child(old slots, fields, other, forward)
      }
    }

    prove every other: Slot {
      if (old tree).order().has(other) {
        linked_parent(slots, fields, other) == linked_parent(old slots, fields, other)
      }
    }

    prove every other: Slot {
      if (old tree).order().has(other) and other != parent {
        is_node(slots, tree, fields, other) and is_balanced(slots, tree, fields, other)
      }
    } by {
      prove is_node(old slots, old tree, fields, other)
      prove is_balanced(old slots, old tree, fields, other)
      prove if (old tree).order().rank(other) == rank {
        other == gap.next and linked_child(slots, fields, other, backward) != nil
      }

      prove if (old tree).order().rank(other) == rank - 1 {
        other == gap.previous and linked_child(slots, fields, other, forward) != nil
      }
    }

    prove is_balanced(slots, tree, fields, slot)
    prove is_in_order(slots, tree, fields)
    prove parent == nil or is_balanced(old slots, old tree, fields, parent)
    prove parent == nil or height_under(slots, tree, fields, parent, side) == 1
    prove parent == nil
      or height_under(slots, tree, fields, parent, opposite(side))
        == height_under(old slots, old tree, fields, parent, opposite(side))

    prove is_balanced_except(slots, tree, fields, parent)
    prove is_behind(slots, tree, fields, parent, side, 1)
  }

  (parent, side)
}

// The subtree on one side of a record has grown by a level.
inline fn balance_after_growth(
  edit slots: Slots,
  edit tree: Chain,
  fields: Fields,
  lowest: Slot,
  grown_side: Side,
) {
  spec is_sound = has_grown(old slots, old tree, fields, lowest, grown_side)
  claim if is_sound {
    is_tree(slots, tree, fields)
      and only_relinked(old slots, slots, fields, link_count, tree.order())
  }

  var parent = lowest, side = grown_side
  while parent != nil {
    invariant if is_sound {
      has_grown(slots, tree, fields, parent, side)
        and only_relinked(old slots, slots, fields, link_count, tree.order())
    }

    state = slots.state(parent, fields.collection)
    if state == leaning(side) {
      _ = rebalance(edit slots, edit tree, fields, parent, side)
      return
    }

    if state != balanced {
      slots.set_state(parent, fields.collection, balanced)
      return
    }

    slots.set_state(parent, fields.collection, leaning(side))
    grown = parent
    tree.heights = proof_only(tree.heights.with_entry(grown, tree.heights.at(grown) + 1))
    parent = parent_of(slots, fields, grown)
    side = side_under(slots, fields, parent, grown)
  }
}

pub fn remove(edit slots: Slots, edit tree: Chain, fields: Fields, slot: Slot) {
  fields.specialize(fixed => remove_node(edit slots, edit tree, fixed, slot))
}

inline fn remove_node(edit slots: Slots, edit tree: Chain, fields: Fields, slot: Slot) {
  if tree.ends[backward] == slot { tree.ends[backward] = neighbor(slots, fields, slot, forward) }
  if tree.ends[forward] == slot { tree.ends[forward] = neighbor(slots, fields, slot, backward) }
  tree.size -= 1

  var (parent, side) = detach(edit slots, edit tree, fields, slot)
  slots.set_state(slot, fields.collection, 0)

  // The subtree on `side` of `parent` has shrunk by a level.
  while parent != nil {
    state = slots.state(parent, fields.collection)
    if state == balanced {
      slots.set_state(parent, fields.collection, leaning(opposite(side)))
      return
    }

    var shrunk = parent
    if state == leaning(side) {
      slots.set_state(parent, fields.collection, balanced)
    } else {
      shrunk = rebalance(edit slots, edit tree, fields, parent, opposite(side))
      if slots.state(shrunk, fields.collection) != balanced { return }
    }

    parent = parent_of(slots, fields, shrunk)
    side = side_under(slots, fields, parent, shrunk)
  }
}

// Closes the tree up without a record, and returns the parent and side of the subtree that shrank.
inline fn detach(edit slots: Slots, edit tree: Chain, fields: Fields, slot: Slot) -> (Slot, Side) {
  parent = parent_of(slots, fields, slot)
  side = side_under(slots, fields, parent, slot)
  left = child_of(slots, fields, slot, backward)
  right = child_of(slots, fields, slot, forward)
  if left == nil or right == nil {
    attach(edit slots, edit tree, fields, parent, side, if left == nil { right } else { left })
    return (parent, side)
  }

  // The next record has no left child, so it can come out and take this one's place.
  heir = furthest(slots, fields, right, backward)
  heir_parent = parent_of(slots, fields, heir)
  if heir != right {
    adopt(edit slots, fields, heir_parent, backward, child_of(slots, fields, heir, forward))
    adopt(edit slots, fields, heir, forward, right)
  }

  adopt(edit slots, fields, heir, backward, left)
  attach(edit slots, edit tree, fields, parent, side, heir)
  slots.set_state(heir, fields.collection, slots.state(slot, fields.collection))
  if heir == right { (heir, forward) } else { (heir_parent, backward) }
}

// Mends a subtree that's two levels taller on one side, and returns its new top. It ends up a level
// shorter exactly if that record is balanced.
inline fn rebalance(
  edit slots: Slots,
  edit tree: Chain,
  fields: Fields,
  top: Slot,
  tall: Side,
) -> Slot {
  spec is_sound = is_lopsided(old slots, old tree, fields, top, tall)
  spec taller = height_under(old slots, old tree, fields, top, tall)
  spec shrinks = state_of(old slots, fields, linked_child(old slots, fields, top, tall)) != balanced
  claim if is_sound {
    is_resized(slots, tree, fields, result, taller + Int(not shrinks))
      and tree.heights.at(result) == (old tree).heights.at(top)
      and (state_of(slots, fields, result) == balanced) == shrinks
      and only_relinked(old slots, slots, fields, link_count, tree.order())
  }

  short = opposite(tall)
  child = child_of(slots, fields, top, tall)
  child_state = slots.state(child, fields.collection)
  proof if is_sound {
    prove child == linked_child(slots, fields, top, tall)
      and tree.order().has(child)
      and child != top
    prove child_state == state_of(slots, fields, child) and is_balanced(slots, tree, fields, child)
  }

  if child_state != leaning(short) {
    rotate(edit slots, edit tree, fields, top, tall)
    was_even = child_state == balanced
    spec rotated = slots
    slots.set_state(top, fields.collection, if was_even { leaning(tall) } else { balanced })
    slots.set_state(child, fields.collection, if was_even { leaning(short) } else { balanced })
    proof if is_sound {
      prove is_in_order(rotated, tree, fields)
      prove slots.is_valid()
      states_keep_order(rotated, slots, tree, fields)
      prove is_balanced(slots, tree, fields, top)
      prove is_balanced_except(slots, tree, fields, child)
      prove is_resized(slots, tree, fields, child, taller + Int(not shrinks)) by {
        cases tall == forward
      }

      prove only_relinked(old slots, slots, fields, link_count, tree.order())
    }

    return child
  }

  inner = child_of(slots, fields, child, short)
  inner_state = slots.state(inner, fields.collection)
  proof if is_sound {
    prove inner == linked_child(slots, fields, child, short)
      and tree.order().has(inner)
      and inner != top
      and inner != child
    prove inner_state == state_of(slots, fields, inner) and is_balanced(slots, tree, fields, inner)
  }

  rotate(edit slots, edit tree, fields, child, short)
  prove if is_sound {
    is_in_order(slots, tree, fields) and linked_child(slots, fields, top, tall) == inner
  }

  rotate(edit slots, edit tree, fields, top, tall)
  spec rotated = slots
  slots.set_state(
    top,
    fields.collection,
    if inner_state == leaning(tall) { leaning(short) } else { balanced },
  )
  slots.set_state(
    child,
    fields.collection,
    if inner_state == leaning(short) { leaning(tall) } else { balanced },
  )
  slots.set_state(inner, fields.collection, balanced)
  proof if is_sound {
    prove is_in_order(rotated, tree, fields)
    prove slots.is_valid()
    states_keep_order(rotated, slots, tree, fields)
    prove is_balanced(slots, tree, fields, top)
    prove is_balanced(slots, tree, fields, child)
    prove is_balanced_except(slots, tree, fields, inner)
    prove is_resized(slots, tree, fields, inner, taller + Int(not shrinks)) by {
      cases tall == forward
    }

    prove only_relinked(old slots, slots, fields, link_count, tree.order())
  }

  inner
}

// Raises the child on one side into its parent's place.
inline fn rotate(edit slots: Slots, edit tree: Chain, fields: Fields, top: Slot, side: Side) {
  spec is_sound = can_rotate(old slots, old tree, fields, top, side)
  claim if is_sound {
    is_in_order(slots, tree, fields)
      and is_rotation(old slots, slots, tree.order(), fields, top, side)
      and moves_heights(old slots, old tree, slots, tree, fields, top, side)
      and only_relinked(old slots, slots, fields, link_count, tree.order())
  }

  child = child_of(slots, fields, top, side)
  parent = parent_of(slots, fields, top)
  spec inner = linked_child(slots, fields, child, opposite(side))
  prove if is_sound {
    child == linked_child(slots, fields, top, side) and parent == linked_parent(slots, fields, top)
  }

  prove if is_sound {
    tree.order().has(child)
      and (parent == nil or tree.order().has(parent))
      and (inner == nil or tree.order().has(inner))
  }

  prove if is_sound {
    child != top
      and child != parent
      and parent != top
      and inner != top
      and inner != child
      and (inner == nil or inner != parent)
  }

  attach(edit slots, edit tree, fields, parent, side_under(slots, fields, parent, top), child)
  prove if is_sound {
    slots.is_valid() and linked_child(slots, fields, child, opposite(side)) == inner
  }

  adopt(edit slots, fields, top, side, child_of(slots, fields, child, opposite(side)))
  adopt(edit slots, fields, child, opposite(side), top)
  prove if is_sound { slots.is_valid() }
  prove if is_sound {
    only_relinked(old slots, slots, fields, link_count, tree.order())
  }

  prove if is_sound {
    is_rotation(old slots, slots, tree.order(), fields, top, side)
  }

  note_rotation(slots, edit tree, fields, top, child, side)
  proof if is_sound {
    prove moves_heights(old slots, old tree, slots, tree, fields, top, side) by {
      cases side == forward
    }

    prove is_node(slots, tree, fields, top)
    prove is_node(slots, tree, fields, child)
    prove every slot: Slot {
      if tree.order().has(slot) { is_node(slots, tree, fields, slot) }
    } by {
      cases slot == parent, slot == inner, side == forward
    }
  }
}

// Like `adopt`, but if the parent is nil, the child becomes the root.
inline fn attach(
  edit slots: Slots,
  edit tree: Chain,
  fields: Fields,
  parent: Slot,
  side: Side,
  child: Slot,
) {
  adopt(edit slots, fields, parent, side, child)
  if parent == nil { tree.root = child }
}

inline fn adopt(edit slots: Slots, fields: Fields, parent: Slot, side: Side, child: Slot) {
  claim if (old slots).can_use(parent)
      and (old slots).can_use(child)
      and fields.fit(slots.shape, link_count) {
    slots.is_valid()
  }

  claim identical(
    slots.links,
    (old slots.links)
      .with_entry((parent, fields.first_link + side), child)
      .with_entry((child, fields.first_link + parent_link), parent),
  )

  slots.set_link(parent, fields, side, child)
  slots.set_link(child, fields, parent_link, parent)
}
