// AVL trees with parent links. They know nothing of keys: `find_gap` asks the caller which way to
// go. A record never moves, so rebalancing only rewrites links.

part proofs/avl

import ./chains { Chain, Gap, Side, are_marked, backward, beside, forward, opposite }
import ./slots { Fields, Slot, Slots, State, nil }

// A record's two children are its links 0 and 1, by side.
const parent_link = 2
const link_count = 3

// A member's state says which of its subtrees is one level taller, if either is.
const balanced: State = 3

inline fn leaning(side: Side) -> State { u8(side + 1) }

inline fn child_of(slots: Slots, fields: Fields, slot: Slot, side: Side) -> Slot {
  slots.link(slot, fields, side)
}

inline fn parent_of(slots: Slots, fields: Fields, slot: Slot) -> Slot {
  slots.link(slot, fields, parent_link)
}

// Which of its parent's children a record is. For the root, the answer means nothing.
inline fn side_under(slots: Slots, fields: Fields, parent: Slot, slot: Slot) -> Side {
  Int(child_of(slots, fields, parent, forward) == slot)
}

// Finds where `is_before` changes from true to false.
pub inline fn find_gap(
  slots: Slots,
  tree: Chain,
  fields: Fields,
  is_before: fn(Slot) -> Bool,
) -> Gap {
  claim if is_tree(slots, tree, fields) { result.is_at(tree.order(), result.rank_in(tree.order())) }
  claim result.previous == nil or is_before(result.previous)
  claim result.next == nil or not is_before(result.next)

  // Ids and deadlines mostly rise, so try the end first.
  last = tree.ends[forward]
  if last == nil or is_before(last) { return Gap { previous: last, next: nil } }

  var previous = nil, next = nil, slot = tree.root
  while slot != nil {
    invariant previous == nil or is_before(previous)
    invariant next == nil or not is_before(next)
    invariant if is_tree(slots, tree, fields) { lies_between(tree, slot, previous, next) }

    // Loading both children lets the compiler choose without a branch, which would be mispredicted
    // half of the time.
    left = child_of(slots, fields, slot, backward)
    right = child_of(slots, fields, slot, forward)
    slots.prefetch(left, fields)
    slots.prefetch(right, fields)
    goes_right = is_before(slot)
    previous = if goes_right { slot } else { previous }
    next = if goes_right { next } else { slot }
    slot = if goes_right { right } else { left }
  }

  Gap { previous, next }
}

// The next record in the tree's order, or the previous one.
pub inline fn neighbor(slots: Slots, fields: Fields, slot: Slot, side: Side) -> Slot {
  claim every tree: Chain {
    if is_in_order(slots, tree, fields) and tree.order().has(slot) {
      result == beside(tree.order(), slot, side)
    }
  }

  child = child_of(slots, fields, slot, side)
  if child != nil { return furthest(slots, fields, child, opposite(side)) }

  var below = slot, above = parent_of(slots, fields, slot)
  while above != nil and child_of(slots, fields, above, side) == below {
    invariant every tree: Chain {
      if is_in_order(slots, tree, fields) and tree.order().has(slot) {
        tree.order().has(below)
          and above == linked_parent(slots, fields, below)
          and edge_of(tree, below, side) == edge_of(tree, slot, side)
      }
    }

    below = above
    above = parent_of(slots, fields, above)
  }

  above
}

inline fn furthest(slots: Slots, fields: Fields, top: Slot, side: Side) -> Slot {
  claim every tree: Chain {
    if is_in_order(slots, tree, fields) and tree.order().has(top) {
      tree.order().rank(result) == edge_of(tree, top, side)
        and linked_child(slots, fields, result, side) == nil
    }
  }

  var slot = top
  loop {
    invariant every tree: Chain {
      if is_in_order(slots, tree, fields) and tree.order().has(top) {
        tree.order().has(slot) and edge_of(tree, slot, side) == edge_of(tree, top, side)
      }
    }

    child = child_of(slots, fields, slot, side)
    if child == nil { return slot }
    slot = child
  }
}

pub fn insert(edit slots: Slots, edit tree: Chain, fields: Fields, slot: Slot, gap: Gap) {
  fields.specialize(fixed => insert_leaf(edit slots, edit tree, fixed, slot, gap))
}

inline fn insert_leaf(edit slots: Slots, edit tree: Chain, fields: Fields, slot: Slot, gap: Gap) {
  if gap.previous == nil { tree.ends[backward] = slot }
  if gap.next == nil { tree.ends[forward] = slot }
  tree.size += 1

  // Of two adjacent records, exactly one has no child on the side that faces the other.
  is_under_previous = gap.previous != nil and child_of(slots, fields, gap.previous, forward) == nil
  var parent = if is_under_previous { gap.previous } else { gap.next }
  var side: Side = Int(is_under_previous)
  slots.set_link(slot, fields, backward, nil)
  slots.set_link(slot, fields, forward, nil)
  slots.set_state(slot, fields.collection, balanced)
  attach(edit slots, edit tree, fields, parent, side, slot)

  // The subtree on `side` of `parent` has grown by a level.
  while parent != nil {
    state = slots.state(parent, fields.collection)
    if state == leaning(side) {
      _ = rebalance(edit slots, edit tree, fields, parent, side)
      return
    }

    if state != balanced {
      slots.set_state(parent, fields.collection, balanced)
      return
    }

    slots.set_state(parent, fields.collection, leaning(side))
    grown = parent
    parent = parent_of(slots, fields, grown)
    side = side_under(slots, fields, parent, grown)
  }
}

pub fn remove(edit slots: Slots, edit tree: Chain, fields: Fields, slot: Slot) {
  fields.specialize(fixed => remove_node(edit slots, edit tree, fixed, slot))
}

inline fn remove_node(edit slots: Slots, edit tree: Chain, fields: Fields, slot: Slot) {
  if tree.ends[backward] == slot { tree.ends[backward] = neighbor(slots, fields, slot, forward) }
  if tree.ends[forward] == slot { tree.ends[forward] = neighbor(slots, fields, slot, backward) }
  tree.size -= 1

  var (parent, side) = detach(edit slots, edit tree, fields, slot)
  slots.set_state(slot, fields.collection, 0)

  // The subtree on `side` of `parent` has shrunk by a level.
  while parent != nil {
    state = slots.state(parent, fields.collection)
    if state == balanced {
      slots.set_state(parent, fields.collection, leaning(opposite(side)))
      return
    }

    var shrunk = parent
    if state == leaning(side) {
      slots.set_state(parent, fields.collection, balanced)
    } else {
      shrunk = rebalance(edit slots, edit tree, fields, parent, opposite(side))
      if slots.state(shrunk, fields.collection) != balanced { return }
    }

    parent = parent_of(slots, fields, shrunk)
    side = side_under(slots, fields, parent, shrunk)
  }
}

// Closes the tree up without a record, and returns the parent and side of the subtree that shrank.
inline fn detach(edit slots: Slots, edit tree: Chain, fields: Fields, slot: Slot) -> (Slot, Side) {
  parent = parent_of(slots, fields, slot)
  side = side_under(slots, fields, parent, slot)
  left = child_of(slots, fields, slot, backward)
  right = child_of(slots, fields, slot, forward)
  if left == nil or right == nil {
    attach(edit slots, edit tree, fields, parent, side, if left == nil { right } else { left })
    return (parent, side)
  }

  // The next record has no left child, so it can come out and take this one's place.
  heir = furthest(slots, fields, right, backward)
  heir_parent = parent_of(slots, fields, heir)
  if heir != right {
    adopt(edit slots, fields, heir_parent, backward, child_of(slots, fields, heir, forward))
    adopt(edit slots, fields, heir, forward, right)
  }

  adopt(edit slots, fields, heir, backward, left)
  attach(edit slots, edit tree, fields, parent, side, heir)
  slots.set_state(heir, fields.collection, slots.state(slot, fields.collection))
  if heir == right { (heir, forward) } else { (heir_parent, backward) }
}

// Mends a subtree that's two levels taller on one side, and returns its new top. It ends up a level
// shorter exactly if that record is balanced.
inline fn rebalance(
  edit slots: Slots,
  edit tree: Chain,
  fields: Fields,
  top: Slot,
  tall: Side,
) -> Slot {
  short = opposite(tall)
  child = child_of(slots, fields, top, tall)
  child_state = slots.state(child, fields.collection)
  if child_state != leaning(short) {
    rotate(edit slots, edit tree, fields, top, tall)
    was_even = child_state == balanced
    slots.set_state(top, fields.collection, if was_even { leaning(tall) } else { balanced })
    slots.set_state(child, fields.collection, if was_even { leaning(short) } else { balanced })
    return child
  }

  inner = child_of(slots, fields, child, short)
  inner_state = slots.state(inner, fields.collection)
  rotate(edit slots, edit tree, fields, child, short)
  rotate(edit slots, edit tree, fields, top, tall)
  slots.set_state(
    top,
    fields.collection,
    if inner_state == leaning(tall) { leaning(short) } else { balanced },
  )
  slots.set_state(
    child,
    fields.collection,
    if inner_state == leaning(short) { leaning(tall) } else { balanced },
  )
  slots.set_state(inner, fields.collection, balanced)
  inner
}

// Raises the child on one side into its parent's place.
inline fn rotate(edit slots: Slots, edit tree: Chain, fields: Fields, top: Slot, side: Side) {
  child = child_of(slots, fields, top, side)
  parent = parent_of(slots, fields, top)
  attach(edit slots, edit tree, fields, parent, side_under(slots, fields, parent, top), child)
  adopt(edit slots, fields, top, side, child_of(slots, fields, child, opposite(side)))
  adopt(edit slots, fields, child, opposite(side), top)
}

// Like `adopt`, but if the parent is nil, the child becomes the root.
inline fn attach(
  edit slots: Slots,
  edit tree: Chain,
  fields: Fields,
  parent: Slot,
  side: Side,
  child: Slot,
) {
  adopt(edit slots, fields, parent, side, child)
  if parent == nil { tree.root = child }
}

inline fn adopt(edit slots: Slots, fields: Fields, parent: Slot, side: Side, child: Slot) {
  slots.set_link(parent, fields, side, child)
  slots.set_link(child, fields, parent_link, parent)
}
