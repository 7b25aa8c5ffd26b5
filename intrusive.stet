// A pool of fixed-size records, with lists and ordered trees threaded through link fields inside
// the records themselves. README.md has an example.

pub module

part cursors
part linking
part marks
part ranges, range_updates
part reading
part terms
part updating
part validity
part proofs/changes, proofs/members, proofs/moves
part proofs/range_updates, proofs/runs
part proofs/updates

import ./chains {
  Chain, Gap, Side, backward, beside, can_insert, forward, keeps_order, keeps_records, opposite,
}
import ./layout { are_exclusive, group_of, is_plan_for, key_of, kind_of, number_of, plan, plan_of }
import ./lists
import ./packed
import ./proofs/keys { Keys }
import ./proofs/orders { Order }
import ./proofs/tables { Table }
import ./proofs/threads { Threads }
import ./rosters { Rosters }
import ./slots { Fields, Generation, Slot, Slots, nil }
import ./trees

pub trait Layout = layout.Layout
pub trait Packed = packed.Packed
pub type Kind = layout.Kind

pub type Pool<L: Layout> {
  slots: Slots,
  chains: List<Chain>,
  // A mark for each open cursor, at that cursor's index. There's a roster for each chain.
  marks: Rosters<Mark<L>>,
  // The chain that each slot went into when it last joined each collection, and the key it had.
  homes: ProofOnly<Table<(Slot, Int), Int>> = proof_only(Table.filled(0)),
  keys: ProofOnly<Table<(Slot, Int), L.Key?>> = proof_only(Table.filled(none)),
}
  // A walk's visitor can only call the other methods, or put another pool in this one's place.
  claim every pub method except [walk] {
    if (old self).is_valid() { @is_valid() and @revives_no_id(old self) }
  }

// `==` can't compare proof-only fields.
Pool<L> is Equal {
  fn equals(self, other: Pool<L>) -> Bool {
    @slots == other.slots and @chains == other.chains and @marks == other.marks
  }
}

// Refers to a record. After the record is removed its id finds nothing. Use an id only with the
// pool that it came from. A record may hold one.
pub type Id<L> { slot: Slot, generation: Generation }

Id is Equal
pub Id<L> is Packed {}

// Why a call was refused. A refused call changes nothing.
// - `full`: the pool is at its capacity.
// - `removed`: the id's record is gone.
// - `already_in(c)`, `not_in(c)`: the record is in c, or has to be and isn't.
// - `excluded_by(c)`: the record is in c, which is exclusive with the one that it was to join.
// - `duplicate_key(c)`: c is a unique tree, and another record already has the key.
// - `no_such_group(c, n)`: the record's group is n, and c doesn't have that list.
// - `bad_neighbor`: the position names a record that isn't another member of the same list.
//
// Each c is a collection's position in its layout, so `Jobs.all[c]` is the collection. If the type
// were generic, a function couldn't pass on the refusals of two kinds of pool.
pub type Refusal =
  | full
  | removed
  | already_in(Int)
  | not_in(Int)
  | excluded_by(Int)
  | duplicate_key(Int)
  | no_such_group(Int, Int)
  | bad_neighbor

pub Refusal is Shown {
  fn text(self) -> LogLine {
    match self {
      :full => "the pool is full"
      :removed => "the record has been removed"
      :already_in(c) => "the record is already in collection {c}"
      :not_in(c) => "the record isn't in collection {c}"
      :excluded_by(c) => "the record is in collection {c}, and can't be in both"
      :duplicate_key(c) => "another record in collection {c} has that key"
      :no_such_group(c, group) => "collection {c} has no group {group}"
      :bad_neighbor => "the position isn't beside another member of the same list"
    }
  }
}

// Allocates room for all the records at once.
pub fn Pool.new(capacity: u32) -> Pool<L> {
  claim if packed.is_lossless<L.Record>() { result.is_valid() }
  claim result.capacity() == capacity and result.size() == 0
  claim every id: Id<L> { not result.holds(id) }

  // The links are wide enough to number each record, and no wider.
  claim every width in 1..=4 {
    (result.link_width() <= width) == (capacity < 1 << (8 * width))
  }

  pool = Pool<L> {
    slots: Slots.new(capacity, L.count, plan<L>.link_count, L.Record.size),
    chains: List.filled(plan<L>.chain_count, Chain.empty()),
    marks: Rosters.new(plan<L>.chain_count),
  }

  proof threads.empty_chains_are_right(pool.threads())
  pool
}

pub fn Pool.capacity(self) -> u32 { @slots.capacity }

// The number of records, whether or not they're in any collection.
pub fn Pool.size(self) -> Size { Int(@slots.size) }

// The bytes in one link, from 1 to 4.
pub fn Pool.link_width(self) -> Int { @slots.width }

// The bytes that each record takes, with its links.
pub fn Pool.slot_size(self) -> Int { @slots.stride }

pub inline fn Pool.has(self, id: Id<L>) -> Bool {
  claim if @slots.is_valid() { result == @holds(id) }

  id.slot <= @slots.capacity
    and @slots.generation(id.slot) == id.generation
    and @slots.is_filled(id.slot)
}

// Returns a copy of the record. To change it, call `update`.
pub inline fn Pool.get(self, id: Id<L>) -> L.Record? {
  claim if @is_threaded() { identical(result, @record_of(id)) }

  if @has(id) { @record(id.slot) } else { none }
}

// Adds a record, and has it join each of these collections. If one refuses it, it isn't added.
pub inline fn Pool.add(edit self, record: L.Record, collections: [L] = []) -> Id<L> fails Refusal {
  spec was = old self
  claim if fails { identical(self, old self) }
  claim if was.is_valid() {
    succeeds == (was.size() < was.capacity() and was.can_add(record, collections))
  }

  claim if was.is_valid() and succeeds {
    @differs_only_at(result, was)
      and not was.holds(result)
      and @size() == was.size() + 1
      and identical(@record_of(result), some(record))
      and every c: L { @is_member(result, c) == collections.has(c) }
  }

  if @slots.is_full() { fail :full }
  @check_add(record, collections)
  slot = @slots.fill(record)
  proof if was.is_valid() { @storing_keeps_validity(was, slot) }
  prove if was.is_valid() { @can_add(record, collections) }
  @link_all(slot, record, collections)
  id = @id_of(slot)
  proof if was.is_valid() { @one_record_changed(was, id, record) }
  id
}

inline fn Pool.check_add(self, record: L.Record, collections: [L]) fails Refusal {
  claim if @is_valid() { succeeds == @can_add(record, collections) }

  for i, collection in collections {
    for j, earlier in collections[..i] {
      invariant if @is_valid() {
        every k in 0..j {
          collections[k] != collection and not are_exclusive(collection, collections[k])
        }
      }

      if earlier == collection { fail :already_in(collection.number()) }
      if are_rivals(collection, earlier) { fail :excluded_by(earlier.number()) }
    }

    @check_admits(collection, record)
  }
}

inline fn are_rivals<L: Layout>(one: L, other: L) -> Bool {
  claim if is_plan_for<L>(plan_of<L>()) and one != other { result == are_exclusive(one, other) }

  plan<L>.placements[one.number()].rivals.has(other.number())
}

inline fn Pool.link_all(edit self, slot: Slot, record: L.Record, collections: [L]) {
  spec was = old self
  spec is_sound = was.can_link_all(slot, record, collections)
  claim if is_sound { @has_joined_all(was, slot, collections) }

  for i, collection in collections {
    // The record is stored already, so the pool is valid again after each link.
    invariant if is_sound { @has_joined_all(was, slot, collections[..i]) }

    spec before = self
    proof if is_sound { @can_link_the_next(was, slot, record, collections, i) }
    @link(slot, record, collection, :back)
    proof if is_sound { @linked_the_next(before, was, slot, record, collections, i) }
  }
}

// Takes a record out of every collection and out of the pool. Returns it, or none if it had already
// been removed.
pub fn Pool.remove(edit self, id: Id<L>) -> L.Record? {
  spec was = old self
  claim if was.is_valid() { identical(result, was.record_of(id)) }
  claim if was.is_valid() { @differs_only_at(id, was) and not @holds(id) }
  claim if was.is_valid() and was.holds(id) { @has_expired(id) }
  claim if was.is_valid() { keeps_order(was.chains, @chains, id.slot) }
  claim if result is none { identical(self, was) } else { @size() == was.size() - 1 }

  record = try @get(id)
  for number in 0..L.count {
    invariant if was.is_valid() { @has_left_the_first(was, id.slot, number) }

    // `remove_range` relies on this to go on from the record's neighbor.
    invariant if was.is_valid() { keeps_order(was.chains, @chains, id.slot) }

    collection = L.with_number(number)
    prove if was.is_valid() and @has_linked(id.slot, collection) {
      @is_filed_by(id.slot, collection, record)
    }

    if @is_linked(id.slot, collection) {
      spec before = @chains
      @unlink(id.slot, record, collection)
      proof if was.is_valid() { two_steps_keep_order(was.chains, before, @chains, id.slot) }
    }
  }

  spec unlinked = self
  prove if was.is_valid() { @is_valid() }
  @slots.vacate(id.slot)
  proof if was.is_valid() {
    @storing_keeps_validity(unlinked, id.slot)
    @one_record_changed(was, id, record)
  }

  record
}

// Removes every record, and returns how many there were. Old ids and open cursors are left as
// `remove` would leave them.
pub fn Pool.clear(edit self) -> ignorable Size {
  spec was = old self
  claim result == was.size() and @size() == 0
  claim @capacity() == was.capacity()
  claim @link_width() == was.link_width() and @slot_size() == was.slot_size()
  claim if was.is_valid() {
    @is_valid() and every id: Id<L> { not @holds(id) }
  }

  claim every id: Id<L> {
    if was.is_valid() and was.holds(id) { @has_expired(id) }
  }

  count = @size()
  if not @marks.is_empty() { @move_cursors_off_all() }
  @slots.clear()
  @chains.fill(Chain.empty())
  proof if was.is_valid() { threads.empty_chains_are_right(@threads()) }
  count
}

// Goes through the ids of all the records, in no particular order.
pub fn Pool.ids(self) -> Ids<L> { Ids { pool: self, last_seen: nil } }

pub type Ids<L: Layout> { pool: read Pool<L>, last_seen: Slot }

pub Ids<L> is Iterator {
  fn next(edit self) -> Id<L>? {
    while @last_seen < @pool.slots.highest_used {
      @last_seen += 1
      if @pool.slots.is_filled(@last_seen) { return @pool.id_of(@last_seen) }
    }

    none
  }
}

inline fn Pool.record(self, slot: Slot) -> L.Record { @slots.record<L.Record>(slot) }

inline fn Pool.id_of(self, slot: Slot) -> Id<L> { Id { slot, generation: @slots.generation(slot) } }
