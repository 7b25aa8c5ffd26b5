// A pool of fixed-size records, with lists and ordered trees threaded through link fields inside
// the records themselves. README.md has an example.

pub module

import ./layout { plan }
import ./packed
import ./slots { Slot, Slots }

pub trait Layout = layout.Layout
pub trait Packed = packed.Packed
pub type Kind = layout.Kind

pub type Pool<L: Layout> { slots: Slots }

// Refers to a record. After the record is removed its id finds nothing, until the same slot has
// been reused 2^31 times. Use an id only with the pool that it came from. A record may hold one.
pub type Id<L> { slot: Slot, generation: u32 }

Id is Equal
pub Id<L> is Packed {}

// Why a call was refused. A refused call changes nothing.
pub type Refusal<L> = full

// Allocates room for all the records at once.
pub fn Pool.new(capacity: u32) -> Pool<L> {
  Pool { slots: Slots.new(capacity, L.count, plan<L>.link_count, L.Record.size) }
}

pub fn Pool.capacity(self) -> u32 { @slots.capacity }

// The number of records, whether or not they're in any collection.
pub fn Pool.size(self) -> Size { Int(@slots.size) }

// The bytes in one link, from 1 to 4.
pub fn Pool.link_width(self) -> Int { @slots.width }

// The bytes that each record takes, with its links.
pub fn Pool.slot_size(self) -> Int { @slots.stride }

pub inline fn Pool.has(self, id: Id<L>) -> Bool {
  id.slot <= @slots.capacity and @slots.generation(id.slot) == id.generation
}

// Returns a copy of the record. To change it, call `update`.
pub inline fn Pool.get(self, id: Id<L>) -> L.Record? {
  if @has(id) { @record(id.slot) } else { none }
}

pub fn Pool.add(edit self, record: L.Record) -> Id<L> fails Refusal<L> {
  if @slots.is_full() { fail :full }
  @id_of(@slots.fill(record))
}

// Returns the record, or none if it had already been removed.
pub fn Pool.remove(edit self, id: Id<L>) -> L.Record? {
  record = try @get(id)
  @slots.vacate(id.slot)
  record
}

// Goes through the ids of all the records, in no particular order.
pub fn Pool.ids(self) -> Ids<L> { Ids { pool: self, last_seen: slots.nil } }

pub type Ids<L: Layout> { pool: read Pool<L>, last_seen: Slot }

pub Ids<L> is Iterator {
  fn next(edit self) -> Id<L>? {
    while @last_seen < @pool.slots.highest_used {
      @last_seen += 1
      if @pool.slots.is_filled(@last_seen) { return @pool.id_of(@last_seen) }
    }

    none
  }
}

inline fn Pool.record(self, slot: Slot) -> L.Record { @slots.record<L.Record>(slot) }

inline fn Pool.id_of(self, slot: Slot) -> Id<L> { Id { slot, generation: @slots.generation(slot) } }
