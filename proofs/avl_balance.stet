// Why one or two rotations, and the states that `rebalance` sets, mend a lopsided subtree.

part of trees

// The subtree ends up a level shorter, with a balanced top, unless its tall child was balanced.
spec fn is_rebalanced(was: View, now: View, top: Slot, tall: Side, new_top: Slot) -> Bool {
  child = was.child(top, tall)
  shrinks = was.state(child) != balanced
  now.is_resized(new_top, was.height(child) + Int(not shrinks))
    and now.height(new_top) == was.height(top)
    and (now.state(new_top) == balanced) == shrinks
    and only_relinked(was.slots, now.slots, was.fields, link_count, was.order())
}

// Whether nothing has changed but the states of these records, which are still members.
spec fn View.is_restated(self, now: View, a: Slot, b: Slot, c: Slot) -> Bool {
  @leads_to(now)
    and identical(now.tree, @tree)
    and identical(now.slots.links, @slots.links)
    and now.state(a) != 0
    and now.state(b) != 0
    and now.state(c) != 0
    and every slot: Slot, collection: Int {
      now.slots.states.at((slot, collection)) == @slots.states.at((slot, collection))
        or (collection == @fields.collection and (slot == a or slot == b or slot == c))
    }
}

spec fn leaning_if(leans: Bool, side: Side) -> State {
  if leans { leaning(side) } else { balanced }
}

proof fn tall_side_can_rotate(was: View, top: Slot, tall: Side) {
  spec child = was.child(top, tall)

  require was.is_lopsided(top, tall)

  claim was.has(child) and was.parent(child) == top and was.side_of(child) == tall
  claim if was.state(child) == leaning(opposite(tall)) { was.has(was.inner(top, tall)) }

  unfold was.is_node(top)
  unfold was.is_balanced(child)
}

proof fn one_rotation_balances(was: View, rotated: View, now: View, top: Slot, tall: Side) {
  spec child = was.child(top, tall)
  spec was_even = was.state(child) == balanced

  require was.is_lopsided(top, tall), was.state(child) != leaning(opposite(tall))
  require has_rotated(was, rotated, top, tall), rotated.is_restated(now, top, child, child)
  require now.state(top) == leaning_if(was_even, tall)
  require now.state(child) == leaning_if(was_even, opposite(tall))

  claim is_rebalanced(was, now, top, tall, child) by { cases tall == forward }

  tall_side_can_rotate(was, top, tall)
  rotated_records_differ(was, top, tall)
  states_leave_the_rest(rotated, now)
  prove every slot: Slot {
    if now.has(slot) and slot != top and slot != child { now.is_balanced(slot) }
  } by {
    unfold was.is_balanced(slot)
    unfold now.is_balanced(slot)
  }

  prove was.height(was.child(top, opposite(tall))) >= 0 by {
    unfold was.is_node(top)
    unfold was.is_balanced(was.child(top, opposite(tall)))
  }

  unfold was.is_balanced(child)
  prove now.is_balanced(top) by {
    unfold now.is_balanced(top)
    cases tall == forward
  }
}

proof fn two_rotations_balance(
  was: View,
  once: View,
  twice: View,
  now: View,
  top: Slot,
  tall: Side,
) {
  spec (child, inner, short) = (was.child(top, tall), was.inner(top, tall), opposite(tall))

  require was.is_lopsided(top, tall), was.state(child) == leaning(short)
  require has_rotated(was, once, child, short), has_rotated(once, twice, top, tall)
  require twice.is_restated(now, top, child, inner), now.state(inner) == balanced
  require now.state(top) == leaning_if(was.state(inner) == leaning(tall), short)
  require now.state(child) == leaning_if(was.state(inner) == leaning(short), tall)

  claim is_rebalanced(was, now, top, tall, inner)

  tall_side_can_rotate(was, top, tall)
  rotated_records_differ(was, top, tall)
  prove once.child(top, tall) == inner
  prove keeps_heights(was, once, top) and keeps_heights(once, twice, child)
  states_leave_the_rest(twice, now)
  prove every slot: Slot {
    if now.has(slot) and slot != top and slot != child and slot != inner { now.is_balanced(slot) }
  } by {
    prove keeps_heights(was, once, slot) and keeps_heights(once, twice, slot)
  }

  prove was.height(was.child(top, short)) >= 0 by { unfold was.is_node(top) }

  unfold was.is_balanced(child)
  unfold was.is_balanced(inner)
  prove now.is_balanced(top)

  prove now.is_balanced(child)
}
