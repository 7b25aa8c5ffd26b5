// Looking at collections. Where a call has a `group`, it's needed for a collection whose kind is
// `lists(n)`, and has to be left out for any other.

part of intrusive

const not_a_tree = "only a tree can be searched by key"

pub inline fn Pool.count(self, collection: L, group: Int? = none) -> Size {
  claim if @is_valid() { result == @order_of(collection, group).size() }

  Int(@chains[chain_named(collection, group)].size)
}

pub inline fn Pool.first(self, collection: L, group: Int? = none) -> Id<L>? {
  claim if @is_valid() { @names(result, @order_of(collection, group).at(0)) }

  @id_if_any(@chains[chain_named(collection, group)].ends[backward])
}

pub inline fn Pool.last(self, collection: L, group: Int? = none) -> Id<L>? {
  spec order = @order_of(collection, group)
  claim if @is_valid() { @names(result, order.at(order.size() - 1)) }

  @id_if_any(@chains[chain_named(collection, group)].ends[forward])
}

// Returns none at the end, and for a record that isn't in the collection.
pub inline fn Pool.next(self, id: Id<L>, collection: L) -> Id<L>? {
  claim if @is_valid() { @names(result, @slot_beside(id, collection, forward)) }

  if @is_in(id, collection) { @id_if_any(@neighbor(id.slot, collection, forward)) } else { none }
}

// Returns none at the start, and for a record that isn't in the collection.
pub inline fn Pool.previous(self, id: Id<L>, collection: L) -> Id<L>? {
  claim if @is_valid() { @names(result, @slot_beside(id, collection, backward)) }

  if @is_in(id, collection) { @id_if_any(@neighbor(id.slot, collection, backward)) } else { none }
}

// Returns the first record that has this key.
pub inline fn Pool.find(self, tree: L, key: L.Key) -> Id<L>? {
  claim if @can_search(tree) { (result is not none) == @has_key(tree, key) }
  claim if @can_search(tree) and result is some(id) { @key_in(id, tree) == key }

  gap = @gap_before(tree, key)
  slot = gap.next
  proof if @can_search(tree) {
    @tree_has_its_members(tree)
    @keys_in(tree).a_split_finds_its_key(gap, key)
  }

  if slot != nil and tree.key(@record(slot)) == key { @id_of(slot) } else { none }
}

pub inline fn Pool.first_at_least(self, tree: L, key: L.Key) -> Id<L>? {
  @id_if_any(@gap_before(tree, key).next)
}

pub inline fn Pool.last_at_most(self, tree: L, key: L.Key) -> Id<L>? {
  @id_if_any(@gap_after(tree, key).previous)
}

// Goes through a collection's ids and records in order. To change the pool meanwhile, use `walk`.
pub inline fn Pool.members(self, collection: L, group: Int? = none) -> Members<L> {
  Members {
    pool: self,
    collection,
    upcoming: @chains[chain_named(collection, group)].ends[backward],
  }
}

pub type Members<L: Layout> { pool: read Pool<L>, collection: L, upcoming: Slot }

pub Members<L> is Iterator {
  fn next(edit self) -> (Id<L>, L.Record)? {
    slot = @upcoming
    if slot == nil { return none }
    @upcoming = @pool.neighbor(slot, @collection, forward)
    (@pool.id_of(slot), @pool.record(slot))
  }
}

inline fn Pool.neighbor(self, slot: Slot, collection: L, side: Side) -> Slot {
  spec is_sound = @is_threaded() and @has_linked(slot, collection)
  claim if is_sound {
    result == beside(@order_around(slot, collection), slot, side)
  }

  fields = @fields_of(collection)
  proof if is_sound {
    threads.chain_is_right(@threads(), fields, @home(slot, collection))
  }

  if collection.kind().is_tree() {
    trees.neighbor(@slots, fields, slot, side)
  } else {
    lists.neighbor(@slots, fields, slot, side)
  }
}

// The place just before any records that have this key.
inline fn Pool.gap_before(self, tree: L, key: L.Key) -> Gap {
  claim if @can_search(tree) { @is_split_at(result, tree, key, or_equal: false) }

  gap = @find_gap(tree, other => other < key)
  proof if @can_search(tree) { @keys_in(tree).neighbors_decide_a_split(gap, key, false) }

  gap
}

// The place just after any records that have this key.
inline fn Pool.gap_after(self, tree: L, key: L.Key) -> Gap {
  claim if @can_search(tree) { @is_split_at(result, tree, key, or_equal: true) }

  gap = @find_gap(tree, other => other <= key)
  proof if @can_search(tree) { @keys_in(tree).neighbors_decide_a_split(gap, key, true) }

  gap
}

inline fn Pool.find_gap(self, tree: L, is_before: fn(L.Key) -> Bool) -> Gap {
  spec order = @order_of(tree, none)
  claim kind_of(tree) is :tree | :unique_tree
  claim if @can_search(tree) { result.is_at(order, result.rank_in(order)) }
  claim if @can_search(tree) and result.previous != nil {
    @filed_key(result.previous, tree) is some(key) and is_before(key)
  }

  claim if @can_search(tree) and result.next != nil {
    @filed_key(result.next, tree) is some(key) and not is_before(key)
  }

  if not tree.kind().is_tree() { panic(not_a_tree) }
  chain = @chains[chain_named(tree, none)]
  fields = @fields_of(tree)
  proof if @can_search(tree) {
    prove trees.is_tree(@slots, chain, fields) and identical(chain.order(), order)
  }

  fields.specialize(
    fixed => trees.find_gap(@slots, chain, fixed, slot => is_before(@key_at(slot, tree)))
  )
}

inline fn Pool.key_at(self, slot: Slot, tree: L) -> L.Key {
  claim if @can_search(tree) and kind_of(tree) is :tree | :unique_tree and @has_linked(slot, tree) {
    identical(@filed_key(slot, tree), some(result))
  }

  tree.key(@record(slot))
}

inline fn Pool.id_if_any(self, slot: Slot) -> Id<L>? {
  claim if @slots.can_use(slot) { @names(result, slot) }

  if slot == nil { none } else { @id_of(slot) }
}

inline fn chain_named<L: Layout>(collection: L, group: Int?) -> Int {
  claim result == home_for(collection, group)
  claim if is_plan_for<L>(plan_of<L>()) { plan_of<L>().owns(number_of(collection), result) }

  first = plan<L>.placements[collection.number()].first_chain
  :lists(count) = collection.kind() else {
    if group is not none { panic("only a collection whose kind is lists(n) has groups") }
    return first
  }

  number = group else panic("a collection whose kind is lists(n) needs a group")
  if not 0 <= number < count { panic("the collection doesn't have this group") }
  first + number
}
