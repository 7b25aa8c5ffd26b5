// AVL trees with parent links. They know nothing of keys: `find_gap` asks the caller which way to
// go. A record never moves, so rebalancing only rewrites links.

part proofs/avl, proofs/avl_balance, proofs/avl_insertion, proofs/avl_removal, proofs/avl_rotation

import ./chains {
  Chain, Gap, Side, are_marked, backward, beside, can_insert, forward, keeps_members, keeps_records,
  only_relinked, opposite,
}
import ./proofs/orders { Order }
import ./proofs/tables { Subtrees }
import ./slots { Fields, Links, Slot, Slots, State, nil }

// A record's two children are its links 0 and 1, by side.
const parent_link = 2
const link_count = 3

// A member's state says which of its subtrees is one level taller, if either is.
const balanced: State = 3

inline fn leaning(side: Side) -> State { u8(side + 1) }

inline fn child_of(slots: Slots, fields: Fields, slot: Slot, side: Side) -> Slot {
  claim if slots.can_use(slot) and fields.fit(slots.shape, link_count) {
    result == child_in(slots.links, fields, slot, side)
  }

  slots.link(slot, fields, side)
}

inline fn parent_of(slots: Slots, fields: Fields, slot: Slot) -> Slot {
  claim if slots.can_use(slot) and fields.fit(slots.shape, link_count) {
    result == parent_in(slots.links, fields, slot)
  }

  slots.link(slot, fields, parent_link)
}

// Which of its parent's children a record is. For the root, the answer means nothing.
inline fn side_under(slots: Slots, fields: Fields, parent: Slot, slot: Slot) -> Side {
  Int(child_of(slots, fields, parent, forward) == slot)
}

// Finds where `is_before` changes from true to false.
pub inline fn find_gap(
  slots: Slots,
  tree: Chain,
  fields: Fields,
  is_before: fn(Slot) -> Bool,
) -> Gap {
  claim if is_tree(slots, tree, fields) { result.is_at(tree.order(), result.rank_in(tree.order())) }
  claim result.previous == nil or is_before(result.previous)
  claim result.next == nil or not is_before(result.next)

  // Ids and deadlines mostly rise, so try the end first.
  last = tree.ends[forward]
  if last == nil or is_before(last) { return Gap { previous: last, next: nil } }

  var previous = nil, next = nil, slot = tree.root
  while slot != nil {
    invariant previous == nil or is_before(previous)
    invariant if is_tree(slots, tree, fields) {
      view(slots, tree, fields).lies_between(slot, previous, next)
    }

    proof unfold view(slots, tree, fields).is_node(slot)

    // Loading both children lets the compiler choose without a branch, which would be mispredicted
    // half of the time.
    left = child_of(slots, fields, slot, backward)
    right = child_of(slots, fields, slot, forward)
    slots.prefetch(left, fields)
    slots.prefetch(right, fields)
    goes_right = is_before(slot)
    previous = if goes_right { slot } else { previous }
    next = if goes_right { next } else { slot }
    slot = if goes_right { right } else { left }
  }

  Gap { previous, next }
}

// The next record in the tree's order, or the previous one.
pub inline fn neighbor(slots: Slots, fields: Fields, slot: Slot, side: Side) -> Slot {
  claim every tree: Chain {
    if is_tree(slots, tree, fields) and tree.order().has(slot) {
      result == beside(tree.order(), slot, side)
    }
  }

  child = child_of(slots, fields, slot, side)
  if child != nil { return furthest(slots, fields, child, opposite(side)) }

  var below = slot, above = parent_of(slots, fields, slot)
  while above != nil and child_of(slots, fields, above, side) == below {
    invariant every tree: Chain {
      now = view(slots, tree, fields)
      if now.is_in_order() and now.has(slot) {
        now.has(below)
          and above == now.parent(below)
          and now.edge(below, side) == now.edge(slot, side)
      }
    }

    below = above
    above = parent_of(slots, fields, above)
  }

  above
}

inline fn furthest(slots: Slots, fields: Fields, top: Slot, side: Side) -> Slot {
  claim every tree: Chain {
    now = view(slots, tree, fields)
    if now.is_in_order() and now.has(top) {
      now.rank(result) == now.edge(top, side) and now.child(result, side) == nil
    }
  }

  var slot = top
  loop {
    invariant every tree: Chain {
      now = view(slots, tree, fields)
      if now.is_in_order() and now.has(top) {
        now.has(slot) and now.edge(slot, side) == now.edge(top, side)
      }
    }

    child = child_of(slots, fields, slot, side)
    if child == nil { return slot }
    slot = child
  }
}

pub fn insert(edit slots: Slots, edit tree: Chain, fields: Fields, slot: Slot, gap: Gap) {
  claim identical(
    tree.order(),
    (old tree).order().with_member(slot, gap.rank_in((old tree).order())),
  )
  claim if is_tree(old slots, old tree, fields)
      and can_insert(old slots, (old tree).order(), slot, gap) {
    is_tree(slots, tree, fields)
      and only_relinked(old slots, slots, fields, link_count, tree.order())
  }

  fields.specialize(fixed => {
    (parent, side) = attach_leaf(edit slots, edit tree, fixed, slot, gap)
    balance_after_growth(edit slots, edit tree, fixed, parent, side)
  })
}

// Returns the parent and side of the subtree that grew.
inline fn attach_leaf(
  edit slots: Slots,
  edit tree: Chain,
  fields: Fields,
  slot: Slot,
  gap: Gap,
) -> (Slot, Side) {
  spec was = view(old slots, old tree, fields)
  spec is_sound = was.is_right_except(nil) and can_insert(was.slots, was.order(), slot, gap)
  claim if is_sound {
    view(slots, tree, fields).has_grown(result.0, result.1)
      and only_relinked(old slots, slots, fields, link_count, tree.order())
  }

  if gap.previous == nil { tree.ends[backward] = slot }
  if gap.next == nil { tree.ends[forward] = slot }
  tree.count_in(slot, gap)
  tree.subtrees = proof_only(was.subtrees_with_leaf(slot, gap))

  // Of two adjacent records, exactly one has no child on the side that faces the other.
  proof if is_sound { one_faces_the_gap(was, gap) }
  is_under_previous = gap.previous != nil and child_of(slots, fields, gap.previous, forward) == nil
  parent = if is_under_previous { gap.previous } else { gap.next }
  side: Side = Int(is_under_previous)
  slots.set_link(slot, fields, backward, nil)
  slots.set_link(slot, fields, forward, nil)
  prove identical(slots.links, childless(old slots.links, fields, slot))
  slots.set_state(slot, fields.collection, balanced)
  attach(edit slots, edit tree, fields, parent, side, slot)
  proof if is_sound {
    leaf_keeps_order(was, view(slots, tree, fields), slot, gap, parent, side)
  }

  (parent, side)
}

// The subtree on one side of a record has grown by a level.
inline fn balance_after_growth(
  edit slots: Slots,
  edit tree: Chain,
  fields: Fields,
  lowest: Slot,
  grown_side: Side,
) {
  spec is_sound = view(old slots, old tree, fields).has_grown(lowest, grown_side)
  claim if is_sound {
    is_tree(slots, tree, fields)
      and only_relinked(old slots, slots, fields, link_count, tree.order())
  }

  var parent = lowest, side = grown_side
  while parent != nil {
    invariant if is_sound {
      view(slots, tree, fields).has_grown(parent, side)
        and only_relinked(old slots, slots, fields, link_count, tree.order())
    }

    state = slots.state(parent, fields.collection)
    if state == leaning(side) {
      _top = rebalance(edit slots, edit tree, fields, parent, side)
      proof unfold view(slots, tree, fields).is_balanced(_top)
      return
    }

    if state != balanced {
      set_balance(edit slots, tree, fields, parent, balanced)
      proof unfold view(slots, tree, fields).is_balanced(parent)
      return
    }

    set_balance(edit slots, tree, fields, parent, leaning(side))
    (parent, side) = climb(slots, edit tree, fields, parent, 1)
  }
}

pub fn remove(edit slots: Slots, edit tree: Chain, fields: Fields, slot: Slot) {
  claim identical(tree.order(), (old tree).order().without(slot))
  claim if is_tree(old slots, old tree, fields) and (old tree).order().has(slot) {
    is_tree(slots, tree, fields)
      and only_relinked(old slots, slots, fields, link_count, (old tree).order())
      and slots.states.at((slot, fields.collection)) == 0
  }

  fields.specialize(fixed => remove_node(edit slots, edit tree, fixed, slot))
}

inline fn remove_node(edit slots: Slots, edit tree: Chain, fields: Fields, slot: Slot) {
  claim identical(tree.order(), (old tree).order().without(slot))
  claim if is_tree(old slots, old tree, fields) and (old tree).order().has(slot) {
    is_tree(slots, tree, fields)
      and only_relinked(old slots, slots, fields, link_count, (old tree).order())
      and slots.states.at((slot, fields.collection)) == 0
  }

  (parent, side) = detach(edit slots, edit tree, fields, slot)
  spec detached = view(slots, tree, fields)
  slots.set_state(slot, fields.collection, 0)
  proof if view(old slots, old tree, fields).can_remove(slot) {
    states_leave_the_rest(detached, view(slots, tree, fields))
    prove view(slots, tree, fields).is_behind(parent, side, -1)
  }

  balance_after_shrinking(edit slots, edit tree, fields, parent, side)
}

// The subtree on one side of a record has shrunk by a level.
inline fn balance_after_shrinking(
  edit slots: Slots,
  edit tree: Chain,
  fields: Fields,
  lowest: Slot,
  shrunk_side: Side,
) {
  spec is_sound = view(old slots, old tree, fields).is_behind(lowest, shrunk_side, -1)
  claim if is_sound {
    is_tree(slots, tree, fields)
      and only_relinked(old slots, slots, fields, link_count, tree.order())
  }

  var parent = lowest, side = shrunk_side
  while parent != nil {
    invariant if is_sound {
      view(slots, tree, fields).is_behind(parent, side, -1)
        and only_relinked(old slots, slots, fields, link_count, tree.order())
    }

    state = slots.state(parent, fields.collection)
    prove if is_sound {
      state == view(slots, tree, fields).state(parent) and state != 0
    }

    if state == balanced {
      set_balance(edit slots, tree, fields, parent, leaning(opposite(side)))
      proof unfold view(slots, tree, fields).is_balanced(parent)
      return
    }

    var shrunk = parent
    if state == leaning(side) {
      set_balance(edit slots, tree, fields, parent, balanced)
    } else {
      prove if is_sound {
        view(slots, tree, fields).is_lopsided(parent, opposite(side))
      }

      shrunk = rebalance(edit slots, edit tree, fields, parent, opposite(side))
      if slots.state(shrunk, fields.collection) != balanced { return }
    }

    spec now = view(slots, tree, fields)
    prove if is_sound { now.is_resized(shrunk, now.height(shrunk) - 1) }
    (parent, side) = climb(slots, edit tree, fields, shrunk, -1)
  }
}

// Closes the tree up without a record, and returns the parent and side of the subtree that shrank.
inline fn detach(edit slots: Slots, edit tree: Chain, fields: Fields, slot: Slot) -> (Slot, Side) {
  spec was = view(old slots, old tree, fields)
  spec is_sound = was.can_remove(slot)
  claim identical(tree.order(), was.order().without(slot))
  claim if is_sound {
    view(slots, tree, fields).is_behind(result.0, result.1, -1)
      and only_relinked(old slots, slots, fields, link_count, was.order())
  }

  if tree.ends[backward] == slot { tree.ends[backward] = neighbor(slots, fields, slot, forward) }
  if tree.ends[forward] == slot { tree.ends[forward] = neighbor(slots, fields, slot, backward) }
  tree.count_out(slot)
  prove if is_sound { tree.has_its_ends() }

  proof unfold was.is_node(slot)
  parent = parent_of(slots, fields, slot)
  side = side_under(slots, fields, parent, slot)
  left = child_of(slots, fields, slot, backward)
  right = child_of(slots, fields, slot, forward)
  prove if is_sound {
    (parent, side, left, right)
      == (was.parent(slot), was.side_of(slot), was.left(slot), was.right(slot))
  }

  if left == nil or right == nil {
    child = if left == nil { right } else { left }
    attach(edit slots, edit tree, fields, parent, side, child)
    tree.subtrees = proof_only(closed(tree.subtrees, was.rank(slot)))
    proof if is_sound {
      splice_keeps_order(was, view(slots, tree, fields), slot, child)
    }

    return (parent, side)
  }

  // The next record has no left child, so it can come out and take this one's place.
  heir = furthest(slots, fields, right, backward)
  heir_parent = parent_of(slots, fields, heir)
  proof if is_sound {
    prove was.is_heir(slot, heir) and heir_parent == was.parent(heir)
    heirs_relatives_differ(was, slot, heir)
  }

  if heir != right {
    adopt(edit slots, fields, heir_parent, backward, child_of(slots, fields, heir, forward))
    adopt(edit slots, fields, heir, forward, right)
  }

  adopt(edit slots, fields, heir, backward, left)
  attach(edit slots, edit tree, fields, parent, side, heir)
  prove if is_sound {
    slots.is_valid() and identical(slots.links, was.links_after_succession(slot, heir))
  }

  slots.set_state(heir, fields.collection, slots.state(slot, fields.collection))
  tree.subtrees = proof_only(was.subtrees_after_succession(slot, heir))
  proof if is_sound {
    succession_keeps_order(was, view(slots, tree, fields), slot, heir)
  }

  if heir == right { (heir, forward) } else { (heir_parent, backward) }
}

inline fn set_balance(edit slots: Slots, tree: Chain, fields: Fields, slot: Slot, state: State) {
  spec was = view(old slots, tree, fields)
  spec is_sound = was.is_right_except(slot) and was.has(slot) and state != 0
  claim if is_sound { view(slots, tree, fields).is_right_except(slot) }

  slots.set_state(slot, fields.collection, state)
  proof if is_sound { states_leave_the_rest(was, view(slots, tree, fields)) }
}

// Returns the parent and side of a subtree whose height has just changed by `step`.
inline fn climb(
  slots: Slots,
  edit tree: Chain,
  fields: Fields,
  top: Slot,
  step: Int,
) -> (Slot, Side) {
  spec was = view(slots, old tree, fields)
  spec is_sound = was.is_resized(top, was.height(top) + step)
  claim if is_sound {
    view(slots, tree, fields).is_behind(result.0, result.1, step)
      and (result.0 == nil or was.child(result.0, result.1) == top)
  }

  tree.subtrees = proof_only(tree.subtrees.with_height(top, was.height(top) + step))
  proof if is_sound { resizing_moves_up(was, view(slots, tree, fields), top, step) }
  parent = parent_of(slots, fields, top)
  (parent, side_under(slots, fields, parent, top))
}

// Mends a subtree that's two levels taller on one side, and returns its new top. It ends up a level
// shorter exactly if that record is balanced.
inline fn rebalance(
  edit slots: Slots,
  edit tree: Chain,
  fields: Fields,
  top: Slot,
  tall: Side,
) -> Slot {
  spec was = view(old slots, old tree, fields)
  spec is_sound = was.is_lopsided(top, tall)
  claim if is_sound {
    is_rebalanced(was, view(slots, tree, fields), top, tall, result)
  }

  proof if is_sound {
    tall_side_can_rotate(was, top, tall)
    rotated_records_differ(was, top, tall)
  }

  short = opposite(tall)
  child = child_of(slots, fields, top, tall)
  child_state = slots.state(child, fields.collection)
  prove if is_sound {
    child == was.child(top, tall) and child_state == was.state(child)
  }

  if child_state != leaning(short) {
    rotate(edit slots, edit tree, fields, top, tall)
    spec rotated = view(slots, tree, fields)
    was_even = child_state == balanced
    slots.set_state(top, fields.collection, if was_even { leaning(tall) } else { balanced })
    slots.set_state(child, fields.collection, if was_even { leaning(short) } else { balanced })
    proof if is_sound {
      one_rotation_balances(was, rotated, view(slots, tree, fields), top, tall)
    }

    return child
  }

  inner = child_of(slots, fields, child, short)
  inner_state = slots.state(inner, fields.collection)
  prove if is_sound {
    inner == was.inner(top, tall) and inner_state == was.state(inner)
  }

  rotate(edit slots, edit tree, fields, child, short)
  spec once = view(slots, tree, fields)
  prove if is_sound { once.can_rotate(top, tall) }
  rotate(edit slots, edit tree, fields, top, tall)
  spec twice = view(slots, tree, fields)
  slots.set_state(
    top,
    fields.collection,
    if inner_state == leaning(tall) { leaning(short) } else { balanced },
  )
  slots.set_state(
    child,
    fields.collection,
    if inner_state == leaning(short) { leaning(tall) } else { balanced },
  )
  slots.set_state(inner, fields.collection, balanced)
  proof if is_sound {
    two_rotations_balance(was, once, twice, view(slots, tree, fields), top, tall)
  }

  inner
}

// Raises the child on one side into its parent's place.
inline fn rotate(edit slots: Slots, edit tree: Chain, fields: Fields, top: Slot, side: Side) {
  spec was = view(old slots, old tree, fields)
  spec is_sound = was.can_rotate(top, side)
  claim if is_sound { has_rotated(was, view(slots, tree, fields), top, side) }

  proof if is_sound { rotated_records_differ(was, top, side) }
  child = child_of(slots, fields, top, side)
  parent = parent_of(slots, fields, top)
  attach(edit slots, edit tree, fields, parent, side_under(slots, fields, parent, top), child)

  adopt(edit slots, fields, top, side, child_of(slots, fields, child, opposite(side)))
  adopt(edit slots, fields, child, opposite(side), top)
  tree.subtrees = proof_only(was.subtrees_after_rotation(top, side))
  proof if is_sound {
    rotation_keeps_order(was, view(slots, tree, fields), top, side)
  }
}

// Like `adopt`, but if the parent is nil, the child becomes the root.
inline fn attach(
  edit slots: Slots,
  edit tree: Chain,
  fields: Fields,
  parent: Slot,
  side: Side,
  child: Slot,
) {
  adopt(edit slots, fields, parent, side, child)
  if parent == nil { tree.root = child }
}

inline fn adopt(edit slots: Slots, fields: Fields, parent: Slot, side: Side, child: Slot) {
  claim identical(slots.links, adopted(old slots.links, fields, parent, side, child))
  claim if (old slots).can_use(parent)
      and (old slots).can_use(child)
      and fields.fit(slots.shape, link_count) {
    slots.is_valid()
  }

  slots.set_link(parent, fields, side, child)
  slots.set_link(child, fields, parent_link, parent)
}
