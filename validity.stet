// The words that the pool's claims use, and what holds of a pool between calls. None of this is
// compiled.

part of intrusive

// A new pool is valid, and each call keeps it so. proved.stet says what follows from that.
pub spec fn Pool.is_valid(self) -> Bool {
  @is_threaded() and every collection: L { @is_up_to_date(collection) }
}

// What `has`, `get` and `is_in` return.
pub spec fn Pool.holds(self, id: Id<L>) -> Bool {
  @slots.holds(id.slot) and @slots.generations.at(id.slot) == id.generation
}

pub spec fn Pool.record_of(self, id: Id<L>) -> L.Record? {
  if @holds(id) { @slots.record_at<L.Record>(id.slot) } else { none }
}

pub spec fn Pool.is_member(self, id: Id<L>, collection: L) -> Bool {
  @holds(id) and @has_linked(id.slot, collection)
}

// The number of records that come before a member, in its list or tree.
pub spec fn Pool.rank_of(self, id: Id<L>, collection: L) -> Int {
  @order_around(id.slot, collection).rank(id.slot)
}

spec fn Pool.threads(self) -> Threads {
  Threads { plan: plan_of<L>(), slots: @slots, chains: @chains, homes: @homes }
}

spec fn Pool.has_linked(self, slot: Slot, collection: L) -> Bool {
  @threads().is_linked(slot, number_of(collection))
}

spec fn Pool.home(self, slot: Slot, collection: L) -> Int {
  @homes.at((slot, number_of(collection)))
}

spec fn Pool.order_around(self, slot: Slot, collection: L) -> Order {
  @threads().order(@home(slot, collection))
}

spec fn Pool.order_of(self, collection: L, group: Int?) -> Order {
  @threads().order(home_for(collection, group))
}

spec fn Pool.slot_beside(self, id: Id<L>, collection: L, side: Side) -> Slot {
  if @is_member(id, collection) {
    beside(@order_around(id.slot, collection), id.slot, side)
  } else {
    nil
  }
}

// This much holds even partway through a call.
spec fn Pool.is_threaded(self) -> Bool {
  is_plan_for<L>(plan_of<L>())
    and @threads().are_right()
    and @slots.shape.record_size == L.Record.size
}

// Each member is where its record's present values say that it belongs.
spec fn Pool.is_up_to_date(self, collection: L) -> Bool {
  every slot: Slot {
    if @has_linked(slot, collection) {
      @slots.record_at<L.Record>(slot) is some(record) and @is_filed_by(slot, collection, record)
    }
  }
}

spec fn Pool.is_filed_by(self, slot: Slot, collection: L, record: L.Record) -> Bool {
  @home(slot, collection) == home_for(collection, group_of(collection, record))
}

// Whether this is the id of the record in that slot, or else none for nil.
spec fn Pool.names(self, id: Id<L>?, slot: Slot) -> Bool {
  if id is some(found) { found.slot == slot and slot != nil and @holds(found) } else { slot == nil }
}

spec fn home_for<L: Layout>(collection: L, group: Int?) -> Int {
  plan_of<L>().first_chain(number_of(collection)) + (group else 0)
}
