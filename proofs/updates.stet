// Why `set` keeps a pool valid. Until its last step, the record is filed by its new values in some
// collections, and by its old ones in the rest.

part of intrusive

spec data Update<L: Layout> { was: Pool<L>, id: Id<L>, current: L.Record, record: L.Record }

spec fn Update.is_allowed(self) -> Bool {
  @was.is_valid() and identical(@was.record_of(@id), some(@current)) and @was.can_set(@id, @record)
}

spec fn Update.displaces(self, collection: L) -> Bool {
  @was.has_linked(@id.slot, collection) and moves_in(collection, @current, @record)
}

// In the collections with lower numbers than this, the record is where its new values belong.
spec fn Update.has_reached(self, now: Pool<L>, number: Int) -> Bool {
  now.is_threaded() and keeps_records(@was.slots, now.slots) and @has_filed(now, number)
}

spec fn Update.has_filed(self, now: Pool<L>, number: Int) -> Bool {
  opaque

  now.keeps_other_slots(@was, @id.slot) and every collection: L {
    if number_of(collection) < number and @was.has_linked(@id.slot, collection) {
      now.has_linked(@id.slot, collection) and now.is_filed_by(@id.slot, collection, @record)
    } else {
      now.keeps_place(@was, @id.slot, collection)
    }
  }
}

proof fn Update.can_go_on(self, now: Pool<L>, collection: L) {
  require @is_allowed(), @has_reached(now, number_of(collection))
  claim now.has_linked(@id.slot, collection) == @was.has_linked(@id.slot, collection)
  claim if now.has_linked(@id.slot, collection) { now.is_filed_by(@id.slot, collection, @current) }
  claim @displaces(collection) or @has_reached(now, number_of(collection) + 1)
}

proof fn Update.can_link_again(self, before: Pool<L>, now: Pool<L>, collection: L) {
  require @is_allowed(), @has_reached(before, number_of(collection)), @displaces(collection)
  require now.has_left(before, @id.slot, collection)
  claim now.can_link(@id.slot, @record, collection, :back)

  unfold @has_filed(before, number_of(collection))
  prove now.can_search(collection)
  prove @was.admits(collection, @record)
  prove now.admits(collection, @record)
}

proof fn Update.relinking_advances(
  self,
  before: Pool<L>,
  unlinked: Pool<L>,
  now: Pool<L>,
  collection: L,
) {
  require @has_reached(before, number_of(collection)), @displaces(collection)
  require unlinked.has_left(before, @id.slot, collection),
    now.has_joined(unlinked, @id.slot, @record, collection)
  claim @has_reached(now, number_of(collection) + 1)

  prove now.keeps_other_slots(before, @id.slot)
  prove every other: L {
    other == collection or now.keeps_place(before, @id.slot, other)
  }

  prove now.has_linked(@id.slot, collection) and now.is_filed_by(@id.slot, collection, @record)
}

proof fn Update.storing_ends_it(self, moved: Pool<L>, now: Pool<L>) {
  require @is_allowed(),
    @has_reached(moved, L.count),
    identical(now, Pool { ..moved, slots: now.slots })
  require now.slots.is_valid(), now.slots.shape == moved.slots.shape
  require identical(now.slots.states, moved.slots.states),
    identical(now.slots.links, moved.slots.links)
  require identical(now.slots.generations, moved.slots.generations)
  require every other: Slot {
    other == @id.slot or now.slots.records.at(other) == moved.slots.records.at(other)
  }

  require identical(now.slots.record_at<L.Record>(@id.slot), some(@record))
  claim now.differs_only_at(@id, @was)
  claim every collection: L {
    now.is_member(@id, collection) == @was.is_member(@id, collection)
  }

  unfold @has_filed(moved, L.count)
  threads.storing_keeps_threads(moved.threads(), now.threads())
  now.one_record_changed(@was, @id, @record)
}
