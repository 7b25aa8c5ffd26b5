// What makes a tree right.
//
// Each rule is about one record and those that it links to, so most proofs need no induction. A
// subtree holds the ranks from its start up to its limit, and its top's rank splits them between
// its children.

part of trees

// Read from left to right, the tree has just the members of its order. It's balanced too.
pub spec fn is_tree(slots: Slots, tree: Chain, fields: Fields) -> Bool {
  opaque

  view(slots, tree, fields).is_right_except(nil)
}

pub proof fn stays_a_tree(before: Slots, after: Slots, tree: Chain, fields: Fields) {
  require is_tree(before, tree, fields),
    keeps_members(before, after, fields, link_count, tree.order())
  claim is_tree(after, tree, fields)

  (was, now) = (view(before, tree, fields), view(after, tree, fields))
  prove every slot: Slot {
    if was.has(slot) {
      now.parent(slot) == was.parent(slot)
        and now.left(slot) == was.left(slot)
        and now.right(slot) == was.right(slot)
    }
  }

  prove every slot: Slot {
    if was.has(slot) { now.is_node(slot) and now.is_balanced(slot) }
  } by {
    unfold was.is_node(slot)
    unfold now.is_node(slot)
    unfold was.is_balanced(slot)
    unfold now.is_balanced(slot)
  }
}

// A tree at one moment.
spec data View { slots: Slots, tree: Chain, fields: Fields }

spec fn view(slots: Slots, tree: Chain, fields: Fields) -> View { View { slots, tree, fields } }

spec fn View.order(self) -> Order { @tree.order() }
spec fn View.has(self, slot: Slot) -> Bool { @order().has(slot) }
spec fn View.rank(self, slot: Slot) -> Int { @order().rank(slot) }
spec fn View.start(self, slot: Slot) -> Int { @tree.subtrees.starts.at(slot) }
spec fn View.limit(self, slot: Slot) -> Int { @tree.subtrees.limits.at(slot) }

spec fn View.height(self, slot: Slot) -> Int {
  if slot == nil { 0 } else { @tree.subtrees.heights.at(slot) }
}

spec fn View.state(self, slot: Slot) -> State { @slots.states.at((slot, @fields.collection)) }
spec fn View.parent(self, slot: Slot) -> Slot { parent_in(@slots.links, @fields, slot) }

spec fn View.child(self, slot: Slot, side: Side) -> Slot {
  child_in(@slots.links, @fields, slot, side)
}

spec fn View.left(self, slot: Slot) -> Slot { @child(slot, backward) }
spec fn View.right(self, slot: Slot) -> Slot { @child(slot, forward) }

spec fn View.side_of(self, slot: Slot) -> Side {
  if @right(@parent(slot)) == slot { forward } else { backward }
}

spec fn child_in(links: Links, fields: Fields, slot: Slot, side: Side) -> Slot {
  opaque

  links.at((slot, fields.first_link + side))
}

spec fn parent_in(links: Links, fields: Fields, slot: Slot) -> Slot {
  opaque

  links.at((slot, fields.first_link + parent_link))
}

// What `adopt` does.
spec fn adopted(links: Links, fields: Fields, parent: Slot, side: Side, child: Slot) -> Links {
  opaque

  claim every slot: Slot, way: Side {
    child_in(result, fields, slot, way)
      == if slot == parent and way == side { child } else { child_in(links, fields, slot, way) }
  }

  claim every slot: Slot {
    parent_in(result, fields, slot)
      == if slot == child { parent } else { parent_in(links, fields, slot) }
  }

  claim every slot: Slot, link: Int {
    result.at((slot, link)) == links.at((slot, link))
      or ((slot == parent or slot == child) and 0 <= link - fields.first_link < link_count)
  }

  links
    .with_entry((parent, fields.first_link + side), child)
    .with_entry((child, fields.first_link + parent_link), parent)
}

spec fn View.is_in_order(self) -> Bool {
  @slots.is_valid()
    and @fields.fit(@slots.shape, link_count)
    and @tree.has_its_ends()
    and are_marked(@slots, @fields, @order())
    and @is_subtree(@tree.root, nil, 0, @order().size())
    and every slot: Slot {
      if @has(slot) { @is_node(slot) }
    }
}

// Whether `top`, which may be nil, hangs from this parent and heads just these ranks.
spec fn View.is_subtree(self, top: Slot, parent: Slot, start: Int, limit: Int) -> Bool {
  if top == nil { return start == limit }
  @has(top) and @parent(top) == parent and @start(top) == start and @limit(top) == limit
}

// This is opaque so that a search doesn't wander off along the links. Unfold it where it's needed.
spec fn View.is_node(self, slot: Slot) -> Bool {
  opaque

  parent = @parent(slot)
  0 <= @start(slot) <= @rank(slot) < @limit(slot) <= @order().size()
    and @is_subtree(@left(slot), slot, @start(slot), @rank(slot))
    and @is_subtree(@right(slot), slot, @rank(slot) + 1, @limit(slot))
    and if parent == nil {
      @tree.root == slot
    } else {
      @has(parent) and (@left(parent) == slot or @right(parent) == slot)
    }
}

// The rank of a subtree's first or last member.
spec fn View.edge(self, top: Slot, side: Side) -> Int {
  if side == backward { @start(top) } else { @limit(top) - 1 }
}

// Whether the subtree under `top`, which may be nil, is all that's between these two.
spec fn View.lies_between(self, top: Slot, previous: Slot, next: Slot) -> Bool {
  gap = Gap { previous, next }
  if top == nil { return gap.is_at(@order(), gap.rank_in(@order())) }
  @has(top) and previous == @order().at(@start(top) - 1) and next == @order().at(@limit(top))
}

// Whether a state and a height are right for a record whose subtrees have these heights.
spec fn describes(state: State, height: Int, left: Int, right: Int) -> Bool {
  left >= 0
    and right >= 0
    and height == max(left, right) + 1
    and left - right
      == if state == leaning(backward) { 1 } else if state == leaning(forward) { -1 } else { 0 }
}

spec fn View.is_balanced(self, slot: Slot) -> Bool {
  opaque

  describes(@state(slot), @height(slot), @height(@left(slot)), @height(@right(slot)))
}

spec fn View.is_right_except(self, exception: Slot) -> Bool {
  @is_in_order() and every slot: Slot {
    if @has(slot) and slot != exception { @is_balanced(slot) }
  }
}

// The stages that a tree passes through as it's rebalanced. In each, all but one record is right.

// The height on one side of `parent` has changed by `step`, and `parent` doesn't show that yet.
spec fn View.is_behind(self, parent: Slot, side: Side, step: Int) -> Bool {
  left = @height(@left(parent)) - if side == backward { step } else { 0 }
  right = @height(@right(parent)) - if side == forward { step } else { 0 }
  @is_right_except(parent)
    and (parent == nil
      or (@has(parent) and describes(@state(parent), @height(parent), left, right)))
}

// A subtree that has just grown is a leaf, or else it leans.
spec fn View.has_grown(self, parent: Slot, side: Side) -> Bool {
  grown = @child(parent, side)
  @is_behind(parent, side, 1)
    and (parent == nil or @height(grown) == 1 or @state(grown) != balanced)
}

spec fn View.is_lopsided(self, top: Slot, tall: Side) -> Bool {
  @is_right_except(top)
    and @has(top)
    and @height(@child(top, tall)) == @height(@child(top, opposite(tall))) + 2
}

// `top` has the right state and this height, but `subtrees` may still have its old one.
spec fn View.is_resized(self, top: Slot, height: Int) -> Bool {
  @is_right_except(top)
    and @has(top)
    and describes(@state(top), height, @height(@left(top)), @height(@right(top)))
}

// Once a subtree's new height is noted, it's the parent that's behind.
proof fn resizing_moves_up(was: View, now: View, top: Slot, step: Int) {
  require was.is_resized(top, was.height(top) + step)
  require was.leads_to(now), identical(now.slots, was.slots)
  require identical(now.order(), was.order()), now.tree.root == was.tree.root
  require identical(now.tree.subtrees, was.tree.subtrees.with_height(top, was.height(top) + step))
  claim now.is_behind(was.parent(top), was.side_of(top), step)
  claim was.parent(top) == nil or was.child(was.parent(top), was.side_of(top)) == top

  prove every slot: Slot {
    if now.has(slot) { now.is_node(slot) }
  } by {
    unfold was.is_node(slot)
    unfold now.is_node(slot)
  }

  unfold was.is_node(top)
  prove every slot: Slot {
    if now.has(slot) and slot != was.parent(top) { now.is_balanced(slot) }
  } by {
    unfold was.is_node(slot)
    unfold was.is_balanced(slot)
    unfold now.is_balanced(slot)
  }

  unfold was.is_node(was.parent(top))
  unfold was.is_balanced(was.parent(top))
}

// Changing a record's state leaves the order, and the balance of every other record.
proof fn states_leave_the_rest(was: View, now: View) {
  require was.is_in_order(), now.slots.is_valid(), are_marked(now.slots, now.fields, now.order())
  require identical(now.slots.links, was.slots.links), now.slots.shape == was.slots.shape
  require identical(now.tree, was.tree), identical(now.fields, was.fields)
  claim now.is_in_order()
  claim every slot: Slot {
    if now.state(slot) == was.state(slot) { now.is_balanced(slot) == was.is_balanced(slot) }
  } by {
    unfold was.is_balanced(slot)
  }
}

// Whether `now` is the same tree in the same pool, with the same records.
spec fn View.leads_to(self, now: View) -> Bool {
  identical(now.fields, @fields) and keeps_records(@slots, now.slots) and now.tree.has_its_ends()
}
