// A pool's memory: one block of equal slots, each of which is laid out as
//
//     generation (8 bytes) | states (2 bits for each collection) | links | the record
//
// A link is a slot's number, in as few bytes as the capacity allows.

part proofs/bytes

import ./packed { Packed, is_lossless, stored, unpacked }
import ./proofs/orders { Order }
import ./proofs/tables { Table }

pub type Slot = u32

// The link to nothing. Slot 0 exists but never holds a record, so code may write to its links
// without testing for it first.
pub const nil: Slot = 0

// The range keeps a slot's position from overflowing. A record this large couldn't be passed to a
// function anyway.
pub type Offset = Int where 0 <= it < 1 << 30
pub type Width = Int where 1 <= it <= 4

// 0 means that the record isn't in the collection. A tree keeps its balance in the other values.
pub type State = u8 where it < 4

// Counts the times that a slot has been filled or vacated, so it's odd while there's a record in
// it. It mustn't wrap, or old ids would find records again. A busy slot gets through 32 bits in a
// minute, and would take centuries over 64.
pub type Generation = u64

const states_at = 8

// A vacant slot is in no collection, so its first link is free to chain it to the next one.
const next_vacant = 0

// Where a collection's state and links are in each slot.
pub type Fields {
  pub readonly collection: Offset,
  pub readonly first_link: ProofOnly<Offset>,
  links_at: Offset,
  width: Width,
}

// What never changes about some Slots.
pub data Shape {
  capacity: u32,
  collection_count: Size,
  link_count: Size,
  record_size: Size,
  width: Width,
  links_at: Offset,
}

// Whether slots of this shape have the collection's state, and this many of its links.
pub spec fn Fields.fit(self, shape: Shape, link_count: Int) -> Bool {
  @collection < shape.collection_count
    and @first_link + link_count <= shape.link_count
    and @are_placed_for(shape)
}

spec fn Fields.are_placed_for(self, shape: Shape) -> Bool {
  opaque

  @width == shape.width and @links_at == shape.links_at + @first_link * shape.width
}

// Gives `body` its own copy for each width, so that it doesn't test the width at every link.
pub inline fn Fields.specialize<R>(self, body: fn(Fields) -> R) -> R {
  match @width {
    1 => body(Fields { ..self, width: 1 })
    2 => body(Fields { ..self, width: 2 })
    3 => body(Fields { ..self, width: 3 })
    else => body(Fields { ..self, width: 4 })
  }
}

// Where each link leads, by its slot and its number.
pub type Links = Table<(Slot, Int), Slot>

pub type Slots {
  bytes: List<u8>,
  pub readonly capacity: u32,
  pub readonly size: u32 = 0,
  pub readonly width: Width,
  pub readonly stride: Offset,
  links_at: Offset,
  record_at: Offset,
  // The slots above this one haven't been used since `new` or `clear`, so they aren't in the vacant
  // chain.
  pub readonly highest_used: Slot = nil,
  first_vacant: Slot = nil,
  vacant: ProofOnly<Order> = proof_only(Order.empty()),
  pub readonly shape: ProofOnly<Shape>,
  // What was last written to each field of each slot. The claims below say that a read returns
  // that, so no write disturbs another field, and other proofs needn't look at the bytes.
  pub readonly generations: ProofOnly<Table<Slot, Generation>> = proof_only(Table.filled(0)),
  pub readonly states: ProofOnly<Table<(Slot, Int), State>> = proof_only(Table.filled(0)),
  pub readonly links: ProofOnly<Links> = proof_only(Table.filled(nil)),
  pub readonly records: ProofOnly<Table<Slot, List<u8>>>,
}

// `==` can't compare proof-only fields.
pub Slots is Equal {
  fn equals(self, other: Slots) -> Bool {
    (@capacity, @width, @stride) == (other.capacity, other.width, other.stride)
      and (@links_at, @record_at) == (other.links_at, other.record_at)
      and (@size, @highest_used) == (other.size, other.highest_used)
      and @first_vacant == other.first_vacant
      and @bytes == other.bytes
  }
}

// A link has to hold each number from 0 to the capacity.
fn width_for(capacity: u32) -> Width {
  claim capacity < 1 << (8 * result)
  claim result == 1 or capacity >= 1 << (8 * (result - 1))

  if capacity < 1 << 8 {
    1
  } else if capacity < 1 << 16 {
    2
  } else if capacity < 1 << 24 {
    3
  } else {
    4
  }
}

pub fn Slots.new(
  capacity: u32,
  collection_count: Size,
  link_count: Size,
  record_size: Size,
) -> Slots {
  claim if collection_count > 0 and link_count > 0 { result.is_valid() }
  claim result.width == width_for(capacity)
  claim result.size == 0 and every slot: Slot { not result.holds(slot) }
  claim every slot: Slot, collection: Int { result.states.at((slot, collection)) == 0 }
  claim result.shape
    == Shape { ..result.shape, capacity, collection_count, link_count, record_size }

  width = width_for(capacity)
  links_at: Offset = states_at + collection_count.ceil_div(4)
  record_at: Offset = links_at + link_count * width
  stride: Offset = record_at + record_size
  bytes = List.filled((Int(capacity) + 1) * stride, u8(0))
  Slots {
    bytes,
    capacity,
    width,
    stride,
    links_at,
    record_at,
    shape: proof_only(
      Shape { capacity, collection_count, link_count, record_size, width, links_at }
    ),
    records: proof_only(Table.filled(repeated_byte(0, record_size))),
  }
}

inline fn Slots.start(self, slot: Slot) -> Int { Int(slot) * @stride }

pub spec fn Slots.holds(self, slot: Slot) -> Bool { @generations.at(slot) % 2 == 1 }

// Whether other modules may read and write this slot's states and links.
pub spec fn Slots.can_use(self, slot: Slot) -> Bool {
  @is_valid() and (slot == nil or @holds(slot))
}

spec fn Slots.has(self, slot: Slot) -> Bool { @matches_tables() and slot <= @capacity }

pub fn Slots.is_full(self) -> Bool { @size == @capacity }

pub inline fn Slots.generation(self, slot: Slot) -> Generation {
  claim if @is_valid() and slot <= @capacity { result == @generations.at(slot) }

  @bytes.load_le64(@start(slot))
}

inline fn Slots.advance_generation(edit self, slot: Slot) {
  claim if (old self).has(slot) { @matches_tables() }
  claim if (old self).has(slot) { @generations.at(slot) == (old @generations).at(slot) + 1 }

  next = @generation(slot) + 1
  @bytes.store_le64(@start(slot), next)
  @generations = proof_only(@generations.with_entry(slot, next))
}

pub fn Slots.is_filled(self, slot: Slot) -> Bool { @generation(slot) % 2 == 1 }

// Returns a slot whose states are all 0.
pub inline fn Slots.fill<R: Packed>(edit self, record: R) -> Slot {
  require @size < @capacity
  claim if (old self).is_valid() and R.size == @shape.record_size {
    @is_valid() and result != nil and not (old self).holds(result) and @holds(result)
  }

  claim if (old self).is_valid() { @generations.at(result) > (old @generations).at(result) }
  claim @size == old @size + 1
  claim if is_lossless<R>() { identical(@record_at<R>(result), some(record)) }
  claim every other: Slot {
    if other != result {
      @generations.at(other) == (old @generations).at(other)
        and @records.at(other) == (old @records).at(other)
    }
  }

  slot = @take_vacant()
  @set_record(slot, record)
  slot
}

inline fn Slots.take_vacant(edit self) -> Slot {
  require @size < @capacity
  claim if (old self).is_valid() {
    @is_valid() and result != nil and not (old self).holds(result) and @holds(result)
  }

  var slot = @first_vacant
  if slot == nil {
    @highest_used += 1
    slot = @highest_used
  } else {
    @first_vacant = @link(slot, @fields(0, 0), next_vacant)
    @vacant = proof_only(@vacant.without(slot))
    prove if (old self).is_valid() { @first_vacant == @vacant.at(0) }
  }

  @advance_generation(slot)
  @size += 1
  slot
}

// The record has to have left every collection.
pub inline fn Slots.vacate(edit self, slot: Slot) {
  claim if (old self).is_valid() and (old self).holds(slot) { @is_valid() and not @holds(slot) }
  claim if (old self).can_use(slot) { @generations.at(slot) > (old @generations).at(slot) }
  claim @size == old @size - 1
  claim every other: Slot, link: Int {
    other == slot or @links.at((other, link)) == (old @links).at((other, link))
  }

  claim every other: Slot {
    other == slot or @generations.at(other) == (old @generations).at(other)
  }

  @advance_generation(slot)
  @set_link(slot, @fields(0, 0), next_vacant, @first_vacant)
  @first_vacant = slot
  @vacant = proof_only(@vacant.with_member(slot, 0))
  @size -= 1
}

// Vacates every slot, whatever collections it's in. Generations go on from where they were, or old
// ids would find the next records.
pub fn Slots.clear(edit self) {
  spec was = old self
  claim if was.is_valid() { @is_valid() and @has_cleared(was, was.highest_used) }
  claim if was.is_valid() {
    every slot: Slot { not @holds(slot) }
  }

  claim @size == 0

  for below in 0..@highest_used {
    invariant if was.is_valid() { @matches_tables() and @has_cleared(was, below) }

    slot = below + 1
    if @is_filled(slot) {
      @clear_states(slot)
      @advance_generation(slot)
    }
  }

  @size = 0
  @highest_used = nil
  @first_vacant = nil
  @vacant = proof_only(Order.empty())
}

inline fn Slots.clear_states(edit self, slot: Slot) {
  claim if (old self).has(slot) { @matches_tables() }
  claim identical(@states, without_states(old @states, slot, @shape.collection_count))

  at = @start(slot)
  @bytes[at + states_at..at + @links_at].fill(0)
  @states = proof_only(without_states(@states, slot, @shape.collection_count))
}

pub spec fn Slots.record_at<R: Packed>(self, slot: Slot) -> R? { unpacked<R>(@records.at(slot)) }

// Slicing first leaves one bounds test, however many fields the record has.
pub inline fn Slots.record<R: Packed>(self, slot: Slot) -> R {
  claim if @can_use(slot) and R.size == @shape.record_size {
    identical(@record_at<R>(slot), some(result))
  }

  at = @start(slot) + @record_at
  R.load(@bytes[at..at + R.size], 0)
}

pub inline fn Slots.set_record<R: Packed>(edit self, slot: Slot, record: R) {
  claim if (old self).can_use(slot) and R.size == @shape.record_size { @is_valid() }
  claim if is_lossless<R>() { identical(@record_at<R>(slot), some(record)) }
  claim every other: Slot {
    other == slot or @records.at(other) == (old @records).at(other)
  }

  at = @start(slot) + @record_at
  record.store(edit @bytes[at..at + R.size], 0)
  prove stored(record, (old @bytes)[at..at + R.size]) is some(written)
    and written == @bytes[at..at + R.size]
  @records = proof_only(@records.with_entry(slot, @bytes[at..at + R.size]))
}

pub inline fn Slots.fields(self, collection: Offset, first_link: Offset) -> Fields {
  claim if @is_valid() { result.are_placed_for(@shape) }

  Fields {
    collection,
    first_link: proof_only(first_link),
    links_at: @links_at + first_link * @width,
    width: @width,
  }
}

pub inline fn Slots.state(self, slot: Slot, collection: Offset) -> State {
  claim if @can_use(slot) and collection < @shape.collection_count {
    result == @states.at((slot, collection))
  }

  byte = @bytes[@start(slot) + states_at + collection / 4]
  proof unfold state_in(byte, collection % 4)
  (byte >> (collection % 4 * 2)) & 3
}

pub inline fn Slots.set_state(edit self, slot: Slot, collection: Offset, state: State) {
  claim if (old self).can_use(slot) and collection < @shape.collection_count { @is_valid() }
  claim identical(@states, (old @states).with_entry((slot, collection), state))

  edit byte = @bytes[@start(slot) + states_at + collection / 4]
  byte = with_state(byte, collection % 4, state)
  @states = proof_only(@states.with_entry((slot, collection), state))
}

// A byte holds four states.
inline fn with_state(byte: u8, index: Int, state: State) -> u8 {
  require 0 <= index < 4
  claim every i in 0..4 {
    state_in(result, i) == if i == index { state } else { state_in(byte, i) }
  }

  shift = index * 2
  (byte & ~(u8(3) << shift)) | (state << shift)
}

pub inline fn Slots.link(self, slot: Slot, fields: Fields, link: Offset) -> Slot {
  claim if @can_use(slot) and fields.fit(@shape, link + 1) {
    result == @links.at((slot, fields.first_link + link))
  }

  at = @start(slot) + fields.links_at + link * fields.width
  match fields.width {
    1 => @bytes[at]
    2 => @bytes.load_le16(at)
    3 => u32(@bytes.load_le16(at)) | (u32(@bytes[at + 2]) << 16)
    else => @bytes.load_le32(at)
  }
}

pub inline fn Slots.set_link(edit self, slot: Slot, fields: Fields, link: Offset, target: Slot) {
  claim if (old self).has(slot) and fields.fit(@shape, link + 1) { @matches_tables() }

  claim if (old self).can_use(slot) and fields.fit(@shape, link + 1) { @is_valid() }
  claim identical(@links, (old @links).with_entry((slot, fields.first_link + link), target))

  at = @start(slot) + fields.links_at + link * fields.width
  match fields.width {
    1 => @bytes[at] = u8(target)
    2 => @bytes.store_le16(at, u16(target))
    3 => {
      @bytes.store_le16(at, u16(target & 0xffff))
      @bytes[at + 2] = u8(target >> 16)
    }
    else => @bytes.store_le32(at, target)
  }

  @links = proof_only(@links.with_entry((slot, fields.first_link + link), target))
}

// Starts to load a slot that may be needed soon. A pool with narrow links is likely to be in the
// cache already, and there this costs more than it saves.
pub inline fn Slots.prefetch(self, slot: Slot, fields: Fields) {
  if fields.width <= 2 { return }
  @bytes.prefetch(@start(slot) + fields.links_at)
  @bytes.prefetch(@start(slot) + @stride - 1)
}
