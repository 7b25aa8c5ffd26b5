// How all of a pool's lists and trees fit together in one set of slots. This is for any plan, and
// knows nothing of records or keys. A collection here is its number.

import ../chains { Chain, are_marked, keeps_members, only_relinked }
import ../layout { Plan }
import ../lists
import ../slots { Fields, Slot, Slots, nil }
import ../trees
import ./orders { Order }
import ./tables { Table }

// `homes` says which chain a slot is in, for each collection that it's in.
pub spec data Threads {
  plan: Plan,
  slots: Slots,
  chains: List<Chain>,
  homes: Table<(Slot, Int), Int>,
}

pub spec fn Threads.is_linked(self, slot: Slot, collection: Int) -> Bool {
  @slots.states.at((slot, collection)) != 0
}

pub spec fn Threads.home(self, slot: Slot, collection: Int) -> Int { @homes.at((slot, collection)) }

pub spec fn Threads.order(self, chain: Int) -> Order {
  if 0 <= chain < @chains.size { @chains[chain].order() } else { Order.empty() }
}

// Whether these are the fields that the plan gives to their collection.
pub spec fn Threads.has_fields(self, fields: Fields) -> Bool {
  fields.first_link == @plan.first_link(fields.collection)
    and fields.fit(@slots.shape, @plan.links_of(fields.collection))
}

pub spec fn Threads.is_chain(self, fields: Fields, chain: Int) -> Bool {
  0 <= chain < @chains.size
    and if @plan.is_tree(fields.collection) {
      trees.is_tree(@slots, @chains[chain], fields)
    } else {
      lists.is_list(@slots, @chains[chain], fields)
    }
}

pub spec fn Threads.are_right(self) -> Bool {
  @plan.is_sound()
    and @slots.is_valid()
    and @slots.shape.collection_count == @plan.placements.size
    and @slots.shape.link_count == @plan.link_count
    and @chains.size == @plan.chain_count
    and (every chain in @chains { chain.has_its_ends() })
    and @links_are_right()
    and @states_are_right()
    and @rivals_are_apart()
}

pub spec fn Threads.links_are_right(self) -> Bool {
  opaque

  every fields: Fields, chain: Int {
    if @has_fields(fields) and @plan.owns(fields.collection, chain) { @is_chain(fields, chain) }
  }
}

// A chain's members are just the records whose states and homes say so.
pub spec fn Threads.states_are_right(self) -> Bool {
  (every slot: Slot, collection: Int {
    if @is_linked(slot, collection) {
      @slots.holds(slot)
        and @plan.owns(collection, @home(slot, collection))
        and @order(@home(slot, collection)).has(slot)
    }
  })
    and every slot: Slot, collection: Int, chain: Int {
      if @plan.owns(collection, chain) and @order(chain).has(slot) {
        @is_linked(slot, collection) and @home(slot, collection) == chain
      }
    }
}

pub spec fn Threads.rivals_are_apart(self) -> Bool {
  every slot: Slot, one: Int, other: Int {
    if @plan.are_rivals(one, other) { not (@is_linked(slot, one) and @is_linked(slot, other)) }
  }
}

pub proof fn chain_is_right(threads: Threads, fields: Fields, chain: Int) {
  require threads.links_are_right(),
    threads.has_fields(fields),
    threads.plan.owns(fields.collection, chain)
  claim threads.is_chain(fields, chain)
}

pub proof fn empty_chains_are_right(threads: Threads) {
  require threads.plan.is_sound(),
    threads.slots.is_valid(),
    threads.chains.size == threads.plan.chain_count
  require every chain in threads.chains { chain.is_empty() }
  claim threads.links_are_right()
}

pub spec fn Threads.can_link(self, slot: Slot, collection: Int) -> Bool {
  @slots.holds(slot) and not @is_linked(slot, collection) and every rival: Int {
    if @plan.are_rivals(collection, rival) { not @is_linked(slot, rival) }
  }
}

// Whether one slot has joined or left one collection, and no other membership has changed.
pub spec fn Threads.differs_by(
  self,
  was: Threads,
  slot: Slot,
  collection: Int,
  joins: Bool,
) -> Bool {
  every other: Slot, number: Int {
    @is_linked(other, number)
      == if other == slot and number == collection { joins } else { was.is_linked(other, number) }
  }
}

// What lists.stet and trees.stet claim of an insert or a removal, in one of the pool's chains.
// `touched` has the chain's members, with the one that joins or leaves.
pub spec fn is_relinking(
  was: Threads,
  now: Threads,
  fields: Fields,
  chain: Int,
  touched: Order,
) -> Bool {
  was.are_right()
    and was.has_fields(fields)
    and was.plan.owns(fields.collection, chain)
    and identical(now.plan, was.plan)
    and now.chains.size == was.chains.size
    and (every other in 0..was.chains.size {
      other == chain or identical(now.chains[other], was.chains[other])
    })
    and now.is_chain(fields, chain)
    and only_relinked(was.slots, now.slots, fields, was.plan.links_of(fields.collection), touched)
}

// This is why collections can share links. A record in another chain is either not touched, or is
// in a collection that isn't a rival, whose links are elsewhere.
proof fn other_chains_are_safe(
  was: Threads,
  now: Threads,
  fields: Fields,
  chain: Int,
  touched: Order,
) {
  spec collection = fields.collection

  require is_relinking(was, now, fields, chain, touched)
  require every slot: Slot {
    if touched.has(slot) { was.order(chain).has(slot) or was.can_link(slot, collection) }
  }

  claim now.links_are_right()

  prove every others: Fields, other: Int {
    if now.has_fields(others) and now.plan.owns(others.collection, other) {
      now.is_chain(others, other)
    }
  } by {
    prove others.collection == collection or was.plan.keeps_apart(collection, others.collection)

    if other == chain {
      prove others.collection == collection by { unfold was.plan.owns(collection, chain) }

      prove identical(others, fields)
    } else {
      // This is the step that needs rivals to be kept apart.
      prove every slot: Slot {
        if was.order(other).has(slot) and touched.has(slot) {
          others.collection != collection and not was.plan.are_rivals(collection, others.collection)
        }
      }

      chain_is_kept(was, now, others, other)
    }
  }
}

proof fn chain_is_kept(was: Threads, now: Threads, fields: Fields, chain: Int) {
  require was.links_are_right(), was.has_fields(fields), was.plan.owns(fields.collection, chain)
  require identical(now.plan, was.plan), now.chains.size == was.chains.size
  require chain < was.chains.size, identical(now.chains[chain], was.chains[chain])
  require keeps_members(
    was.slots,
    now.slots,
    fields,
    was.plan.links_of(fields.collection),
    was.order(chain),
  )
  claim now.is_chain(fields, chain)

  chain_is_right(was, fields, chain)
  if was.plan.is_tree(fields.collection) {
    trees.stays_a_tree(was.slots, now.slots, was.chains[chain], fields)
  }
}

proof fn members_are_marked(threads: Threads, fields: Fields, chain: Int) {
  require threads.is_chain(fields, chain)
  claim threads.chains[chain].has_its_ends()
    and are_marked(threads.slots, fields, threads.order(chain))
}

pub proof fn linking_keeps_threads(
  was: Threads,
  now: Threads,
  fields: Fields,
  chain: Int,
  slot: Slot,
  rank: Int,
) {
  require is_relinking(was, now, fields, chain, now.order(chain))
  require was.can_link(slot, fields.collection), 0 <= rank <= was.order(chain).size()
  require identical(now.order(chain), was.order(chain).with_member(slot, rank))
  require every other: Slot, number: Int {
    now.home(other, number)
      == if other == slot and number == fields.collection { chain } else { was.home(other, number) }
  }

  claim now.are_right() and now.differs_by(was, slot, fields.collection, true)

  prove every other: Slot {
    now.order(chain).has(other) == (other == slot or was.order(chain).has(other))
  }

  other_chains_are_safe(was, now, fields, chain, now.order(chain))
  members_are_marked(now, fields, chain)
  prove now.differs_by(was, slot, fields.collection, true)
  prove now.states_are_right()
  prove now.rivals_are_apart()
}

pub proof fn unlinking_keeps_threads(
  was: Threads,
  now: Threads,
  fields: Fields,
  chain: Int,
  slot: Slot,
) {
  require is_relinking(was, now, fields, chain, was.order(chain))
  require was.order(chain).has(slot), not now.is_linked(slot, fields.collection)
  require identical(now.order(chain), was.order(chain).without(slot))
  require identical(now.homes, was.homes)
  claim now.are_right() and now.differs_by(was, slot, fields.collection, false)

  prove every other: Slot {
    now.order(chain).has(other) == (other != slot and was.order(chain).has(other))
  }

  other_chains_are_safe(was, now, fields, chain, was.order(chain))
  members_are_marked(now, fields, chain)
  prove now.differs_by(was, slot, fields.collection, false)
  prove now.states_are_right()
}

// Filling or vacating a slot that's in no collection disturbs none, and nor does writing a record.
pub proof fn storing_keeps_threads(was: Threads, now: Threads) {
  require was.are_right(), identical(now, Threads { ..was, slots: now.slots })
  require now.slots.is_valid(), now.slots.shape == was.slots.shape
  require identical(now.slots.states, was.slots.states)
  require every slot: Slot, collection: Int {
    if was.is_linked(slot, collection) { now.slots.holds(slot) }
  }

  require every slot: Slot, link: Int {
    if now.slots.holds(slot) {
      now.slots.links.at((slot, link)) == was.slots.links.at((slot, link))
    }
  }

  claim now.are_right()

  prove every fields: Fields, chain: Int {
    if now.has_fields(fields) and now.plan.owns(fields.collection, chain) {
      now.is_chain(fields, chain)
    }
  } by {
    chain_is_kept(was, now, fields, chain)
  }
}
