// How the tables in `Slots` relate to its bytes.

part of slots

pub spec fn Slots.is_valid(self) -> Bool {
  opaque

  @matches_tables() and @tracks_vacancies()
}

// Each slot that has been used either holds a record or is in the vacant chain.
spec fn Slots.tracks_vacancies(self) -> Bool {
  @size + @vacant.size() == @highest_used
    and @highest_used <= @capacity
    and @shape.collection_count > 0
    and @shape.link_count > 0
    and @first_vacant == @vacant.at(0)
    and (every slot: Slot {
      if @holds(slot) { nil < slot <= @highest_used }
    })
    and (every slot: Slot {
      @vacant.has(slot) == (nil < slot <= @highest_used and not @holds(slot))
    })
    and every slot: Slot {
      if @vacant.has(slot) {
        @links.at((slot, next_vacant)) == @vacant.at(@vacant.rank(slot) + 1)
      }
    }
}

// Each record up to this slot is gone, with its states. The other slots' are as they were.
pub spec fn Slots.has_cleared(self, was: Slots, last: Int) -> Bool {
  (every slot: Slot {
    @generations.at(slot)
      == was.generations.at(slot) + if slot <= last and was.holds(slot) { 1 } else { 0 }
  })
    and every slot: Slot, collection: Int {
      @states.at((slot, collection))
        == if slot <= last and was.holds(slot) and 0 <= collection < was.shape.collection_count {
          0
        } else {
          was.states.at((slot, collection))
        }
    }
}

// Sets a slot's first `count` states to 0.
spec fn without_states(
  states: Table<(Slot, Int), State>,
  slot: Slot,
  count: Size,
) -> Table<(Slot, Int), State> {
  opaque

  claim every other: Slot, collection: Int {
    result.at((other, collection))
      == if other == slot and 0 <= collection < count { 0 } else { states.at((other, collection)) }
  }

  if count == 0 { return states }
  without_states(states, slot, count - 1).with_entry((slot, count - 1), 0)
}

// The bytes hold just what the tables say.
spec fn Slots.matches_tables(self) -> Bool {
  opaque

  @has_its_shape() and every slot: Slot {
    if slot <= @capacity { @slot_matches_tables(slot) }
  }
}

spec fn Slots.has_its_shape(self) -> Bool {
  @capacity == @shape.capacity
    and @width == @shape.width
    and @links_at == @shape.links_at
    and @shape.collection_count <= (@links_at - states_at) * 4
    and @record_at == @links_at + @shape.link_count * @width
    and @stride == @record_at + @shape.record_size
    and @bytes.size == (@capacity + 1) * @stride
}

spec fn Slots.slot_matches_tables(self, slot: Slot) -> Bool {
  @generations.at(slot) == @stored_generation(slot)
    and (every c in 0..@shape.collection_count { @states.at((slot, c)) == @stored_state(slot, c) })
    and (every n in 0..@shape.link_count { @links.at((slot, n)) == @stored_link(slot, n) })
    and @records.at(slot) == @stored_record(slot)
}

spec fn Slots.start_of(self, slot: Slot) -> Int { slot * @stride }

spec fn Slots.stored_generation(self, slot: Slot) -> Int {
  number_at(@bytes, @start_of(slot), 4) + number_at(@bytes, @start_of(slot) + 4, 4) * 0x1_0000_0000
}

spec fn Slots.stored_state(self, slot: Slot, collection: Int) -> Int {
  require collection >= 0

  state_in(byte_at(@bytes, @start_of(slot) + states_at + collection / 4), collection % 4)
}

spec fn state_in(byte: u8, index: Int) -> Int {
  opaque

  require 0 <= index < 4

  (byte >> (index * 2)) & 3
}

spec fn Slots.stored_link(self, slot: Slot, link: Int) -> Int {
  number_at(@bytes, @start_of(slot) + @links_at + link * @width, @width)
}

spec fn Slots.stored_record(self, slot: Slot) -> [u8] {
  from = @start_of(slot) + @record_at
  to = @start_of(slot) + @stride
  if 0 <= from <= to <= @bytes.size { @bytes[from..to] } else { [] }
}

spec fn byte_at(bytes: [u8], at: Int) -> u8 {
  if 0 <= at < bytes.size { bytes[at] } else { 0 }
}

spec fn number_at(bytes: [u8], at: Int, width: Width) -> Int {
  Int(byte_at(bytes, at))
    + (if width > 1 { Int(byte_at(bytes, at + 1)) * 0x100 } else { 0 })
    + (if width > 2 { Int(byte_at(bytes, at + 2)) * 0x1_0000 } else { 0 })
    + (if width > 3 { Int(byte_at(bytes, at + 3)) * 0x100_0000 } else { 0 })
}
