// How all of a pool's lists and trees fit together in one set of slots. This is for any plan, and
// knows nothing of records or keys. A collection here is its number.

import ../chains { Chain, keeps_records, only_relinked }
import ../layout { Plan }
import ../lists
import ../slots { Fields, Slot, Slots }
import ../trees
import ./orders { Order }
import ./tables { Table }

// `homes` says which chain a slot is in, for each collection that it's in.
pub spec data Threads {
  plan: Plan,
  slots: Slots,
  chains: List<Chain>,
  homes: Table<(Slot, Int), Int>,
}

pub spec fn Threads.is_linked(self, slot: Slot, collection: Int) -> Bool {
  @slots.states.at((slot, collection)) != 0
}

pub spec fn Threads.home(self, slot: Slot, collection: Int) -> Int { @homes.at((slot, collection)) }

pub spec fn Threads.order(self, chain: Int) -> Order {
  if 0 <= chain < @chains.size { @chains[chain].order() } else { Order.empty() }
}

// Whether these are the fields that the plan gives to their collection.
pub spec fn Threads.has_fields(self, fields: Fields) -> Bool {
  fields.first_link == @plan.first_link(fields.collection)
    and fields.fit(@slots.shape, @plan.links_of(fields.collection))
}

pub spec fn Threads.is_chain(self, fields: Fields, chain: Int) -> Bool {
  0 <= chain < @chains.size
    and if @plan.is_tree(fields.collection) {
      trees.is_tree(@slots, @chains[chain], fields)
    } else {
      lists.is_list(@slots, @chains[chain], fields)
    }
}

pub spec fn Threads.are_right(self) -> Bool {
  @plan.is_sound()
    and @slots.is_valid()
    and @slots.shape.collection_count == @plan.placements.size
    and @slots.shape.link_count == @plan.link_count
    and @chains.size == @plan.chain_count
    and (every chain in @chains { chain.has_its_ends() })
    and @links_are_right()
    and @states_are_right()
    and @rivals_are_apart()
}

pub spec fn Threads.links_are_right(self) -> Bool {
  opaque

  every fields: Fields, chain: Int {
    if @has_fields(fields) and @plan.owns(fields.collection, chain) { @is_chain(fields, chain) }
  }
}

// A chain's members are just the records whose states and homes say so.
pub spec fn Threads.states_are_right(self) -> Bool {
  (every slot: Slot, collection: Int {
    if @is_linked(slot, collection) {
      @slots.holds(slot)
        and @plan.owns(collection, @home(slot, collection))
        and @order(@home(slot, collection)).has(slot)
    }
  })
    and every slot: Slot, collection: Int, chain: Int {
      if @plan.owns(collection, chain) and @order(chain).has(slot) {
        @is_linked(slot, collection) and @home(slot, collection) == chain
      }
    }
}

pub spec fn Threads.rivals_are_apart(self) -> Bool {
  every slot: Slot, one: Int, other: Int {
    if @plan.are_rivals(one, other) { not (@is_linked(slot, one) and @is_linked(slot, other)) }
  }
}

pub proof fn chain_is_right(threads: Threads, fields: Fields, chain: Int) {
  require threads.links_are_right(),
    threads.has_fields(fields),
    threads.plan.owns(fields.collection, chain)
  claim threads.is_chain(fields, chain)

  unfold threads.links_are_right()
}

pub proof fn empty_chains_are_right(threads: Threads) {
  require threads.plan.is_sound(),
    threads.slots.is_valid(),
    threads.chains.size == threads.plan.chain_count
  require every chain in threads.chains { chain.is_empty() }
  claim threads.links_are_right()
}
