// A pool's memory: one block of equal slots, each of which is laid out as
//
//     generation (4 bytes) | states (2 bits for each collection) | links | the record
//
// A link is a slot's number, in as few bytes as the capacity allows.

import ./packed { Packed }

pub type Slot = u32

// The link to nothing. Slot 0 exists but never holds a record, so code may write to its links
// without testing for it first.
pub const nil: Slot = 0

// The range keeps a slot's position from overflowing. A record this large couldn't be passed to a
// function anyway.
pub type Offset = Int where 0 <= it < 1 << 30
pub type Width = Int where 1 <= it <= 4

// 0 means that the record isn't in the collection. A tree keeps its balance in the other values.
pub type State = u8 where it < 4

const states_at = 4

// A vacant slot is in no collection, so its first link is free to chain it to the next one.
const next_vacant = 0

// Where a collection's state and links are in each slot.
pub type Fields { pub readonly collection: Offset, links_at: Offset, width: Width }

// Gives `body` its own copy for each width, so that it doesn't test the width at every link.
pub inline fn Fields.specialize<R>(self, body: fn(Fields) -> R) -> R {
  match @width {
    1 => body(Fields { ..self, width: 1 })
    2 => body(Fields { ..self, width: 2 })
    3 => body(Fields { ..self, width: 3 })
    else => body(Fields { ..self, width: 4 })
  }
}

pub type Slots {
  bytes: List<u8>,
  pub readonly capacity: u32,
  pub readonly size: u32 = 0,
  pub readonly width: Width,
  pub readonly stride: Offset,
  links_at: Offset,
  record_at: Offset,
  // The slots above this one have never been used, so they aren't in the vacant chain.
  pub readonly highest_used: Slot = nil,
  first_vacant: Slot = nil,
}

// A link has to hold each number from 0 to the capacity.
fn width_for(capacity: u32) -> Width {
  claim capacity < 1 << (8 * result)
  claim result == 1 or capacity >= 1 << (8 * (result - 1))

  if capacity < 1 << 8 {
    1
  } else if capacity < 1 << 16 {
    2
  } else if capacity < 1 << 24 {
    3
  } else {
    4
  }
}

pub fn Slots.new(capacity: u32, collection_count: Int, link_count: Int, record_size: Int) -> Slots {
  width = width_for(capacity)
  links_at: Offset = states_at + collection_count.ceil_div(4)
  record_at: Offset = links_at + link_count * width
  stride: Offset = record_at + record_size
  bytes = List.filled((Int(capacity) + 1) * stride, u8(0))
  Slots { bytes, capacity, width, stride, links_at, record_at }
}

inline fn Slots.start(self, slot: Slot) -> Int { Int(slot) * @stride }

pub fn Slots.is_full(self) -> Bool { @size == @capacity }

// Counts the times that the slot has been filled or vacated, so it's odd while there's a record in
// it. It wraps, since retiring a busy slot would shrink the pool.
pub inline fn Slots.generation(self, slot: Slot) -> u32 { @bytes.load_le32(@start(slot)) }

inline fn Slots.advance_generation(edit self, slot: Slot) {
  @bytes.store_le32(@start(slot), @generation(slot) +% 1)
}

pub fn Slots.is_filled(self, slot: Slot) -> Bool { @generation(slot) % 2 == 1 }

// Returns a slot whose states are all 0.
pub inline fn Slots.fill<R: Packed>(edit self, record: R) -> Slot {
  require @size < @capacity

  var slot = @first_vacant
  if slot == nil {
    @highest_used += 1
    slot = @highest_used
  } else {
    @first_vacant = @link(slot, @fields(0, 0), next_vacant)
  }

  @advance_generation(slot)
  @set_record(slot, record)
  @size += 1
  slot
}

// The record has to have left every collection.
pub inline fn Slots.vacate(edit self, slot: Slot) {
  @advance_generation(slot)
  @set_link(slot, @fields(0, 0), next_vacant, @first_vacant)
  @first_vacant = slot
  @size -= 1
}

// Slicing first leaves one bounds test, however many fields the record has.
pub inline fn Slots.record<R: Packed>(self, slot: Slot) -> R {
  at = @start(slot) + @record_at
  R.load(@bytes[at..at + R.size], 0)
}

pub inline fn Slots.set_record<R: Packed>(edit self, slot: Slot, record: R) {
  at = @start(slot) + @record_at
  record.store(edit @bytes[at..at + R.size], 0)
}

pub inline fn Slots.fields(self, collection: Offset, first_link: Offset) -> Fields {
  Fields { collection, links_at: @links_at + first_link * @width, width: @width }
}

pub inline fn Slots.state(self, slot: Slot, collection: Offset) -> State {
  (@bytes[@start(slot) + states_at + collection / 4] >> (collection % 4 * 2)) & 3
}

pub inline fn Slots.set_state(edit self, slot: Slot, collection: Offset, state: State) {
  shift = collection % 4 * 2
  edit byte = @bytes[@start(slot) + states_at + collection / 4]
  byte = (byte & ~(u8(3) << shift)) | (state << shift)
}

pub inline fn Slots.link(self, slot: Slot, fields: Fields, link: Offset) -> Slot {
  at = @start(slot) + fields.links_at + link * fields.width
  match fields.width {
    1 => @bytes[at]
    2 => @bytes.load_le16(at)
    3 => u32(@bytes.load_le16(at)) | (u32(@bytes[at + 2]) << 16)
    else => @bytes.load_le32(at)
  }
}

pub inline fn Slots.set_link(edit self, slot: Slot, fields: Fields, link: Offset, target: Slot) {
  at = @start(slot) + fields.links_at + link * fields.width
  match fields.width {
    1 => @bytes[at] = u8(target)
    2 => @bytes.store_le16(at, u16(target))
    3 => {
      @bytes.store_le16(at, u16(target & 0xffff))
      @bytes[at + 2] = u8(target >> 16)
    }
    else => @bytes.store_le32(at, target)
  }
}

// Starts to load a slot that may be needed soon. A pool with narrow links is likely to be in the
// cache already, and there this costs more than it saves.
pub inline fn Slots.prefetch(self, slot: Slot, fields: Fields) {
  if fields.width <= 2 { return }
  @bytes.prefetch(@start(slot) + fields.links_at)
  @bytes.prefetch(@start(slot) + @stride - 1)
}
