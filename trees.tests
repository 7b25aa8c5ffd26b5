import random

// A record here is just its key.
type Tree { slots: Slots, fields: Fields, chain: Chain = Chain.empty() }

fn Tree.new(capacity: u32) -> Tree {
  memory = Slots.new(capacity, 1, 3, 8)
  Tree { fields: memory.fields(0, 0), slots: memory }
}

fn Tree.add(edit self, key: Int) -> Slot {
  gap = find_gap(@slots, @chain, @fields, other => @slots.record<Int>(other) <= key)
  slot = @slots.fill(key)
  insert(edit @slots, edit @chain, @fields, slot, gap)
  slot
}

// Checks a subtree's parent links and balance, lists its records in order, and returns its height.
fn Tree.audit(self, slot: Slot, parent: Slot, edit in_order: List<Slot>) -> Int {
  if slot == nil { return 0 }
  expect parent_of(@slots, @fields, slot) == parent
  left = @audit(child_of(@slots, @fields, slot, backward), slot, edit in_order)
  in_order.push(slot)
  right = @audit(child_of(@slots, @fields, slot, forward), slot, edit in_order)
  expect (left - right).abs() <= 1
  expect @slots.state(slot, 0) == if left > right { 1 } else if right > left { 2 } else { 3 }
  max(left, right) + 1
}

// `members` is in the order that they were added.
fn Tree.expect_holds(self, members: [Slot]) {
  var in_order = List<Slot>()
  _ = @audit(@chain.root, nil, edit in_order)
  expect in_order == members.sorted_by(slot => @slots.record<Int>(slot))
  expect @chain.ends == [in_order.first() else nil, in_order.last() else nil]
  expect Int(@chain.size) == members.size
  for i, slot in in_order {
    expect neighbor(@slots, @fields, slot, backward) == (in_order.get(i - 1) else nil)
    expect neighbor(@slots, @fields, slot, forward) == (in_order.get(i + 1) else nil)
  }
}

test "a tree stays sorted and balanced as it grows and drains" (seed: u64) {
  var rng = random.new(seed), tree = Tree.new(80), members = List<Slot>()
  key_count = 1 + rng.below(100)
  for _ in 0..80 {
    members.push(tree.add(rng.below(key_count)))
    tree.expect_holds(members)
  }

  while not members.is_empty() {
    remove(edit tree.slots, edit tree.chain, tree.fields, members.remove(rng.below(members.size)))
    tree.expect_holds(members)
  }
}

test "rising, falling and equal keys make a tree of the least height" {
  step = each(1, -1, 0)
  var tree = Tree.new(1023), in_order = List<Slot>()
  members = List.filled_by(1023, i => tree.add(i * step))
  tree.expect_holds(members)
  expect tree.audit(tree.chain.root, nil, edit in_order) == 10
}
