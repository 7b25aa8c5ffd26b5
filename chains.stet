// What lists and trees have in common. A chain is one list or one tree, so a collection has one
// chain, or n if its kind is `lists(n)`.

import ./proofs/orders { Order }
import ./proofs/tables { Subtrees }
import ./slots { Fields, Slot, Slots, nil }

// Each algorithm is written once for both directions. A side is also an index, of a chain's ends
// and of a record's first two links.
pub type Side = Int where 0 <= it <= 1

pub const backward: Side = 0
pub const forward: Side = 1

pub inline fn opposite(side: Side) -> Side { 1 - side }

// Only a tree has a root and subtrees.
pub type Chain {
  pub ends: [Slot; 2] = [nil, nil],
  pub root: Slot = nil,
  pub size: u32 = 0,
  members: ProofOnly<Order> = proof_only(Order.empty()),
  pub subtrees: ProofOnly<Subtrees> = proof_only(Subtrees {}),
}

// `==` can't compare proof-only fields.
pub Chain is Equal {
  fn equals(self, other: Chain) -> Bool {
    (@ends, @root, @size) == (other.ends, other.root, other.size)
  }
}

// The place between two adjacent records. Either is nil at that end of the chain.
pub data Gap { previous: Slot, next: Slot }

pub fn Chain.empty() -> Chain {
  claim result.is_empty()

  Chain {}
}

pub spec fn Chain.is_empty(self) -> Bool { @size == 0 and @root == nil and @has_its_ends() }

pub spec fn Chain.order(self) -> Order { @members }

pub inline fn Chain.count_in(edit self, slot: Slot, gap: Gap) {
  @size += 1
  @members = proof_only(@members.with_member(slot, gap.rank_in(@members)))
}

pub inline fn Chain.count_out(edit self, slot: Slot) {
  @size -= 1
  @members = proof_only(@members.without(slot))
}

// Whether this is the place that a new member would take to get this rank.
pub spec fn Gap.is_at(self, order: Order, rank: Int) -> Bool {
  0 <= rank <= order.size() and @previous == order.at(rank - 1) and @next == order.at(rank)
}

pub spec fn Gap.rank_in(self, order: Order) -> Int { order.rank(@previous) + 1 }

// The member that comes just before or after this one, or nil.
pub spec fn beside(order: Order, slot: Slot, side: Side) -> Slot {
  order.at(order.rank(slot) + if side == forward { 1 } else { -1 })
}

pub spec fn Chain.has_its_ends(self) -> Bool {
  @size == @members.size()
    and @ends[backward] == @members.at(0)
    and @ends[forward] == @members.at(@members.size() - 1)
}

// Whether a record that isn't a member could be put in this gap.
pub spec fn can_insert(slots: Slots, order: Order, slot: Slot, gap: Gap) -> Bool {
  slot != nil and slots.holds(slot) and not order.has(slot) and gap.is_at(order, gap.rank_in(order))
}

// Each member is a record whose state says that it's in the collection.
pub spec fn are_marked(slots: Slots, fields: Fields, members: Order) -> Bool {
  every slot: Slot {
    if members.has(slot) {
      slots.holds(slot) and slots.states.at((slot, fields.collection)) != 0
    }
  }
}

// Whatever has happened to one slot, each chain still has its other members in the same order.
pub spec fn keeps_order(before: [Chain], after: [Chain], slot: Slot) -> Bool {
  opaque

  before.size == after.size and every chain in 0..before.size, one: Slot, other: Slot {
    (was, now) = (before[chain].order(), after[chain].order())
    if one != slot and other != slot and 0 <= was.rank(one) < was.rank(other) {
      0 <= now.rank(one) < now.rank(other)
    }
  }
}

pub spec fn keeps_records(before: Slots, after: Slots) -> Bool {
  after.is_valid()
    and after.shape == before.shape
    and after.size == before.size
    and identical(after.generations, before.generations)
    and identical(after.records, before.records)
}

// Nothing has changed but one collection's links and states in these members, and nil's links.
pub spec fn only_relinked(
  before: Slots,
  after: Slots,
  fields: Fields,
  link_count: Int,
  members: Order,
) -> Bool {
  keeps_records(before, after)
    and (every slot: Slot, link: Int {
      after.links.at((slot, link)) == before.links.at((slot, link))
        or slot == nil
        or (members.has(slot) and fields.first_link <= link < fields.first_link + link_count)
    })
    and every slot: Slot, collection: Int {
      after.states.at((slot, collection)) == before.states.at((slot, collection))
        or (members.has(slot) and collection == fields.collection)
    }
}

// Whatever else has changed, these members still have their links and states in one collection.
pub spec fn keeps_members(
  before: Slots,
  after: Slots,
  fields: Fields,
  link_count: Int,
  members: Order,
) -> Bool {
  after.is_valid()
    and after.shape == before.shape
    and (every slot: Slot {
      if members.has(slot) {
        after.holds(slot)
          and after.states.at((slot, fields.collection))
            == before.states.at((slot, fields.collection))
      }
    })
    and every slot: Slot, link: Int {
      if members.has(slot) and fields.first_link <= link < fields.first_link + link_count {
        after.links.at((slot, link)) == before.links.at((slot, link))
      }
    }
}
