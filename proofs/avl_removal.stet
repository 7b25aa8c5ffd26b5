// The two ways that `detach` relinks a tree, and why each leaves it in order.

part of trees

spec fn View.can_remove(self, slot: Slot) -> Bool { @is_right_except(nil) and @has(slot) }

// What both ways have in common. `heir` takes the record's place.
spec fn is_removal(was: View, now: View, slot: Slot, heir: Slot) -> Bool {
  was.can_remove(slot)
    and was.leads_to(now)
    and identical(now.order(), was.order().without(slot))
    and now.tree.root == if was.parent(slot) == nil { heir } else { was.tree.root }
}

// The subtrees close up over one rank.
spec fn closed(subtrees: Subtrees, rank: Int) -> Subtrees {
  Subtrees {
    ..subtrees,
    starts: subtrees.starts.shifted(rank + 1, -1),
    limits: subtrees.limits.shifted(rank + 1, -1),
  }
}

// The record has at most one child, which moves up.
proof fn splice_keeps_order(was: View, now: View, slot: Slot, child: Slot) {
  spec (parent, side) = (was.parent(slot), was.side_of(slot))

  require is_removal(was, now, slot, child)
  require (was.left(slot) == nil and child == was.right(slot))
    or (was.right(slot) == nil and child == was.left(slot))
  require identical(now.slots.links, adopted(was.slots.links, was.fields, parent, side, child))
  require identical(now.slots.states, was.slots.states)
  require identical(now.tree.subtrees, closed(was.tree.subtrees, was.rank(slot)))

  claim now.is_behind(parent, side, -1)
  claim only_relinked(was.slots, now.slots, was.fields, link_count, was.order())

  unfold was.is_node(slot)
  prove now.is_subtree(now.tree.root, nil, 0, now.order().size())
  prove are_marked(now.slots, now.fields, now.order())
  prove every other: Slot {
    if now.has(other) and other != parent { now.is_balanced(other) }
  } by {
    unfold was.is_node(other)
    unfold was.is_balanced(other)
    unfold now.is_balanced(other)
  }

  prove every other: Slot {
    if now.has(other) { now.is_node(other) }
  } by {
    prove was.has(other) and was.rank(other) != was.rank(slot)
    unfold was.is_node(other)
    prove now.left(other) == if was.left(other) == slot { child } else { was.left(other) }
    prove now.right(other) == if was.right(other) == slot { child } else { was.right(other) }
    unfold now.is_node(other)
    cases other == child
  }

  prove now.is_right_except(parent)
  unfold was.is_balanced(slot)
  unfold was.is_node(parent)
  unfold was.is_balanced(parent)
}

// The rest of this file is about a record with two children. The next record, its heir, takes its
// place, and the heir's right child moves up.

spec fn View.is_heir(self, slot: Slot, heir: Slot) -> Bool {
  @left(slot) != nil
    and @right(slot) != nil
    and @rank(heir) == @rank(slot) + 1
    and @left(heir) == nil
}

proof fn heirs_relatives_differ(was: View, slot: Slot, heir: Slot) {
  spec (parent, left, right) = (was.parent(slot), was.left(slot), was.right(slot))
  spec (heir_parent, orphan) = (was.parent(heir), was.right(heir))

  require was.can_remove(slot), was.is_heir(slot, heir)

  claim was.has(heir_parent) and (orphan == nil or was.has(orphan))
  claim if heir == right {
    heir_parent == slot
  } else {
    heir_parent != slot and was.left(heir_parent) == heir
  }

  claim heir != parent and heir != left and heir_parent != parent and heir_parent != heir
  claim orphan != left and orphan != right and orphan != heir and orphan != slot
  claim parent != slot and left != right

  unfold was.is_node(slot)
}

spec fn View.links_after_succession(self, slot: Slot, heir: Slot) -> Links {
  freed = adopted(@slots.links, @fields, @parent(heir), backward, @right(heir))
  with_right = if heir == @right(slot) {
    @slots.links
  } else {
    adopted(freed, @fields, heir, forward, @right(slot))
  }

  with_both = adopted(with_right, @fields, heir, backward, @left(slot))
  adopted(with_both, @fields, @parent(slot), @side_of(slot), heir)
}

spec fn View.subtrees_after_succession(self, slot: Slot, heir: Slot) -> Subtrees {
  closed(@tree.subtrees.with_subtree(heir, @start(slot), @limit(slot), @height(slot)), @rank(heir))
}

spec fn is_succession(was: View, now: View, slot: Slot, heir: Slot) -> Bool {
  states = was.slots.states.with_entry((heir, was.fields.collection), was.state(slot))
  is_removal(was, now, slot, heir)
    and was.is_heir(slot, heir)
    and identical(now.slots.links, was.links_after_succession(slot, heir))
    and identical(now.slots.states, states)
    and identical(now.tree.subtrees, was.subtrees_after_succession(slot, heir))
}

proof fn child_after_succession(
  was: View,
  now: View,
  slot: Slot,
  heir: Slot,
  other: Slot,
  side: Side,
) {
  spec child = was.child(if other == heir { slot } else { other }, side)

  require is_succession(was, now, slot, heir), was.has(other), other != slot

  claim now.child(other, side)
      == if child == slot { heir } else if child == heir { was.right(heir) } else { child } by {
    cases heir == was.right(slot), other == heir
  }

  heirs_relatives_differ(was, slot, heir)
  unfold was.is_node(slot)
  unfold was.is_node(other)
}

proof fn succession_leaves_the_rest(was: View, now: View, slot: Slot, heir: Slot, other: Slot) {
  require is_succession(was, now, slot, heir), was.has(other), other != slot, other != heir
  claim now.is_node(other)
  claim other == was.parent(heir) or now.is_balanced(other) by { unfold now.is_balanced(other) }

  prove was.rank(other) != was.rank(slot) and was.rank(other) != was.rank(heir)

  unfold was.is_node(slot)
  unfold was.is_node(heir)
  unfold was.is_node(other)
  child_after_succession(was, now, slot, heir, other, backward)
  child_after_succession(was, now, slot, heir, other, forward)
  prove every member: Slot {
    parent = was.parent(if member == was.right(heir) { heir } else { member })
    if was.has(member) and member != slot and member != heir {
      now.parent(member) == if parent == slot { heir } else { parent }
    }
  }

  prove now.parent(heir) == was.parent(slot)
  prove now.is_subtree(now.left(other), other, now.start(other), now.rank(other))

  parent = now.parent(other)
  prove if parent != nil {
    now.has(parent) and (now.left(parent) == other or now.right(parent) == other)
  } by {
    child_after_succession(was, now, slot, heir, parent, backward)
    child_after_succession(was, now, slot, heir, parent, forward)
  }
}

proof fn succession_keeps_order(was: View, now: View, slot: Slot, heir: Slot) {
  spec lowest = if heir == was.right(slot) { heir } else { was.parent(heir) }

  require is_succession(was, now, slot, heir)

  claim now.is_behind(lowest, if heir == was.right(slot) { forward } else { backward }, -1)

  claim only_relinked(was.slots, now.slots, was.fields, link_count, was.order())

  heirs_relatives_differ(was, slot, heir)
  unfold was.is_node(slot)
  unfold was.is_node(heir)

  prove are_marked(now.slots, now.fields, now.order())
  prove now.is_subtree(now.tree.root, nil, 0, now.order().size())
  child_after_succession(was, now, slot, heir, heir, backward)
  child_after_succession(was, now, slot, heir, heir, forward)
  prove now.state(heir) == was.state(slot)
  prove every other: Slot {
    now.height(other) == was.height(if other == heir { slot } else { other })
  }

  prove now.is_node(heir)

  prove heir == lowest or now.is_balanced(heir)

  prove every other: Slot {
    if now.has(other) and other != heir {
      now.is_node(other) and (other == lowest or now.is_balanced(other))
    }
  } by {
    succession_leaves_the_rest(was, now, slot, heir, other)
  }

  prove now.is_right_except(lowest)
  child_after_succession(was, now, slot, heir, lowest, backward)
  child_after_succession(was, now, slot, heir, lowest, forward)
  unfold was.is_balanced(heir)
  unfold was.is_balanced(was.parent(heir))
}
