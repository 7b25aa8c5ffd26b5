// What holds of a pool between calls: `is_valid`, and then its parts. None of this is compiled.

part of intrusive

// A new pool is valid, and each call keeps it so. The package's rules hold of a valid pool, so make
// this a condition of your own claims. rules.stet says what follows from it.
pub spec fn Pool.is_valid(self) -> Bool {
  packed.is_lossless<L.Record>()
    and @is_threaded()
    and every collection: L { @is_up_to_date(collection) }
}

// This much holds even partway through a call.
spec fn Pool.is_threaded(self) -> Bool {
  is_plan_for<L>(plan_of<L>())
    and @threads().are_right()
    and @slots.shape.record_size == L.Record.size
    and every tree: L { @is_sorted(tree) }
}

spec fn Pool.is_sorted(self, tree: L) -> Bool {
  kind_of(tree) is :list | :lists(_) or @keys_in(tree).rise()
}

// Each member is where its record's present values say that it belongs.
spec fn Pool.is_up_to_date(self, collection: L) -> Bool {
  every slot: Slot {
    if @has_linked(slot, collection) {
      @slots.record_at<L.Record>(slot) is some(record) and @is_filed_by(slot, collection, record)
    }
  }
}

spec fn Pool.is_filed_by(self, slot: Slot, collection: L, record: L.Record) -> Bool {
  @home(slot, collection) == home_for(collection, group_of(collection, record))
    and identical(@filed_key(slot, collection), key_of(collection, record))
}

spec fn Pool.threads(self) -> Threads {
  Threads { plan: plan_of<L>(), slots: @slots, chains: @chains, homes: @homes }
}

spec fn Pool.has_linked(self, slot: Slot, collection: L) -> Bool {
  @threads().is_linked(slot, number_of(collection))
}

spec fn Pool.home(self, slot: Slot, collection: L) -> Int {
  @homes.at((slot, number_of(collection)))
}

spec fn home_for<L: Layout>(collection: L, group: Int?) -> Int {
  plan_of<L>().first_chain(number_of(collection)) + (group else 0)
}

spec fn Pool.order_of(self, collection: L, group: Int?) -> Order {
  @threads().order(home_for(collection, group))
}

spec fn Pool.filed_key(self, slot: Slot, tree: L) -> L.Key? { @keys.at((slot, number_of(tree))) }

spec fn Pool.keys_in(self, tree: L) -> Keys<L.Key> {
  Keys {
    order: @order_of(tree, none),
    all: @keys,
    tree: number_of(tree),
    is_unique: kind_of(tree) == :unique_tree,
  }
}
