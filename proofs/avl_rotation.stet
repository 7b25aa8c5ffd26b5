// Why a rotation leaves a tree in order, and what it does to the heights.

part of trees

spec fn View.can_rotate(self, top: Slot, side: Side) -> Bool {
  @is_in_order() and @has(top) and @child(top, side) != nil
}

// The grandchild that a rotation moves across.
spec fn View.inner(self, top: Slot, side: Side) -> Slot {
  @child(@child(top, side), opposite(side))
}

spec fn View.links_after_rotation(self, top: Slot, side: Side) -> Links {
  raised = @child(top, side)
  attached = adopted(@slots.links, @fields, @parent(top), @side_of(top), raised)
  crossed = adopted(attached, @fields, top, side, @inner(top, side))
  adopted(crossed, @fields, raised, opposite(side), top)
}

// The raised child takes over the top's height as it was, so the records above still look right.
spec fn View.subtrees_after_rotation(self, top: Slot, side: Side) -> Subtrees {
  raised = @child(top, side)
  start = if side == backward { @rank(raised) + 1 } else { @start(top) }
  limit = if side == backward { @limit(top) } else { @rank(raised) }
  @tree.subtrees
    .with_subtree(raised, @start(top), @limit(top), @height(top))
    .with_subtree(top, start, limit, @lowered_height(top, side))
}

spec fn View.lowered_height(self, top: Slot, side: Side) -> Int {
  1 + max(@height(@inner(top, side)), @height(@child(top, opposite(side))))
}

spec fn is_rotation(was: View, now: View, top: Slot, side: Side) -> Bool {
  was.can_rotate(top, side)
    and was.leads_to(now)
    and identical(now.order(), was.order())
    and identical(now.slots.states, was.slots.states)
    and identical(now.slots.links, was.links_after_rotation(top, side))
    and identical(now.tree.subtrees, was.subtrees_after_rotation(top, side))
    and now.tree.root == if was.parent(top) == nil { was.child(top, side) } else { was.tree.root }
}

// All that rebalancing needs to know about a rotation.
spec fn has_rotated(was: View, now: View, top: Slot, side: Side) -> Bool {
  raised = was.child(top, side)
  now.is_in_order()
    and identical(now.fields, was.fields)
    and identical(now.order(), was.order())
    and identical(now.slots.states, was.slots.states)
    and only_relinked(was.slots, now.slots, was.fields, link_count, was.order())
    and (was.parent(top) == nil or now.child(was.parent(top), was.side_of(top)) == raised)
    and now.height(top) == was.lowered_height(top, side)
    and now.height(raised) == was.height(top)
    and now.height(now.child(top, side)) == was.height(was.inner(top, side))
    and now.height(now.child(top, opposite(side))) == was.height(was.child(top, opposite(side)))
    and now.height(now.child(raised, side)) == was.height(was.child(raised, side))
    and now.child(raised, opposite(side)) == top
    and every slot: Slot {
      if was.has(slot) and slot != top and slot != raised { keeps_heights(was, now, slot) }
    }
}

spec fn keeps_heights(was: View, now: View, slot: Slot) -> Bool {
  now.height(slot) == was.height(slot)
    and now.height(now.left(slot)) == was.height(was.left(slot))
    and now.height(now.right(slot)) == was.height(was.right(slot))
}

proof fn rotated_records_differ(was: View, top: Slot, side: Side) {
  spec (parent, raised, inner) = (was.parent(top), was.child(top, side), was.inner(top, side))

  require was.can_rotate(top, side)

  claim was.has(raised) and (parent == nil or was.has(parent)) and (inner == nil or was.has(inner))
  claim raised != top and raised != parent and parent != top
  claim inner != top and inner != raised and (inner == nil or inner != parent)
  claim was.parent(raised) == top and was.side_of(raised) == side

  unfold was.is_node(top)
  unfold was.is_node(raised)
}

proof fn rotation_keeps_order(was: View, now: View, top: Slot, side: Side) {
  spec raised = was.child(top, side)

  require is_rotation(was, now, top, side)

  claim has_rotated(was, now, top, side)

  rotated_records_differ(was, top, side)
  prove only_relinked(was.slots, now.slots, was.fields, link_count, was.order())
  prove every slot: Slot {
    if was.has(slot) and slot != top and slot != raised {
      now.is_node(slot) and keeps_heights(was, now, slot)
    }
  } by {
    rotation_leaves_the_rest(was, now, top, side, slot)
  }

  unfold was.is_node(top)
  unfold was.is_node(raised)
  prove now.is_node(top) by {
    unfold now.is_node(top)
    cases side == forward
  }

  prove now.is_node(raised) by {
    unfold now.is_node(raised)
    cases side == forward
  }

  prove now.is_in_order()
}

proof fn rotation_leaves_the_rest(was: View, now: View, top: Slot, side: Side, slot: Slot) {
  spec raised = was.child(top, side)

  require is_rotation(was, now, top, side), was.has(slot), slot != top, slot != raised

  claim now.is_node(slot) and keeps_heights(was, now, slot)

  rotated_records_differ(was, top, side)
  unfold was.is_node(slot)
  prove now.left(slot) == if was.left(slot) == top { raised } else { was.left(slot) }
  prove now.right(slot) == if was.right(slot) == top { raised } else { was.right(slot) }
  prove now.parent(slot) == if slot == was.inner(top, side) { top } else { was.parent(slot) }
  prove now.is_node(slot)
}
