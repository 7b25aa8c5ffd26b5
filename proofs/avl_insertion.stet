// Why a new leaf leaves a tree in order.

part of trees

// The ranks after the leaf move up, and the subtrees that it's in get wider.
spec fn View.subtrees_with_leaf(self, leaf: Slot, gap: Gap) -> Subtrees {
  rank = gap.rank_in(@order())
  was = @tree.subtrees
  widened = Subtrees {
    ..was,
    starts: was.starts.shifted(rank + 1, 1),
    limits: was.limits.shifted(rank, 1),
  }

  widened.with_subtree(leaf, rank, rank + 1, 1)
}

spec fn childless(links: Links, fields: Fields, leaf: Slot) -> Links {
  opaque

  claim every slot: Slot, side: Side {
    child_in(result, fields, slot, side)
      == if slot == leaf { nil } else { child_in(links, fields, slot, side) }
  }

  claim every slot: Slot {
    parent_in(result, fields, slot) == parent_in(links, fields, slot)
  }

  claim every slot: Slot, link: Int {
    result.at((slot, link)) == links.at((slot, link))
      or (slot == leaf and 0 <= link - fields.first_link < link_count)
  }

  links
    .with_entry((leaf, fields.first_link + backward), nil)
    .with_entry((leaf, fields.first_link + forward), nil)
}

// Whether this side of `parent` is the one free link that faces the gap.
spec fn View.faces(self, gap: Gap, parent: Slot, side: Side) -> Bool {
  rank = gap.rank_in(@order())
  if parent == nil { return @order().size() == 0 }
  @has(parent)
    and @rank(parent) == rank - side
    and @child(parent, side) == nil
    and every other: Slot {
      if @has(other) and @rank(other) == rank - opposite(side) {
        @child(other, opposite(side)) != nil
      }
    }
}

spec fn is_insertion(was: View, now: View, leaf: Slot, gap: Gap, parent: Slot, side: Side) -> Bool {
  cleared = childless(was.slots.links, was.fields, leaf)
  was.is_right_except(nil)
    and can_insert(was.slots, was.order(), leaf, gap)
    and was.faces(gap, parent, side)
    and was.leads_to(now)
    and identical(now.order(), was.order().with_member(leaf, gap.rank_in(was.order())))
    and identical(
      now.slots.states,
      was.slots.states.with_entry((leaf, was.fields.collection), balanced),
    )
    and identical(now.slots.links, adopted(cleared, was.fields, parent, side, leaf))
    and identical(now.tree.subtrees, was.subtrees_with_leaf(leaf, gap))
    and now.tree.root == if parent == nil { leaf } else { was.tree.root }
}

proof fn leaf_keeps_order(was: View, now: View, leaf: Slot, gap: Gap, parent: Slot, side: Side) {
  require is_insertion(was, now, leaf, gap, parent, side)
  claim now.has_grown(parent, side)
  claim only_relinked(was.slots, now.slots, was.fields, link_count, now.order())

  prove now.is_subtree(now.tree.root, nil, 0, now.order().size())
  prove are_marked(now.slots, now.fields, now.order())
  prove every slot: Slot {
    if was.has(slot) and slot != parent { now.is_balanced(slot) }
  }

  prove every slot: Slot {
    if was.has(slot) { now.is_node(slot) }
  }

  prove now.is_node(leaf)
  prove now.is_balanced(leaf)
  prove now.is_right_except(parent)
}

proof fn one_faces_the_gap(was: View, gap: Gap) {
  require was.is_in_order(), gap.is_at(was.order(), gap.rank_in(was.order()))
  claim if gap.previous != nil and was.right(gap.previous) == nil {
    was.faces(gap, gap.previous, forward)
  } else {
    was.faces(gap, gap.next, backward)
  }

  unfold was.is_node(gap.previous)
  if gap.previous == nil {
    if was.tree.root != nil { first_has_no_left_child(was, was.tree.root) }
  } else if was.right(gap.previous) == nil {
    next_has_a_left_child(was, gap.previous)
  } else {
    first_has_no_left_child(was, was.right(gap.previous))
  }
}

proof fn first_has_no_left_child(was: View, top: Slot) {
  require was.is_in_order(), was.has(top)
  decreases was.rank(top)
  claim was.left(was.order().at(was.start(top))) == nil

  if was.left(top) != nil { first_has_no_left_child(was, was.left(top)) }
}

// This is about the member that comes after a whole subtree.
proof fn next_has_a_left_child(was: View, top: Slot) {
  spec next = was.order().at(was.limit(top))

  require was.is_in_order(), was.has(top)
  decreases was.rank(top)

  claim next == nil or was.left(next) != nil

  parent = was.parent(top)
  unfold was.is_node(top)
  if parent != nil and was.right(parent) == top { next_has_a_left_child(was, parent) }
}
