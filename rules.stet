// The rules of SPEC.md, for every layout, in terms of the calls that a user makes. They follow from
// the claims on the pool's methods, and so they check that those say enough.

import ./intrusive { Id, Layout, Pool, Refusal }
import ./layout { are_exclusive, group_of, kind_of, number_of, plan_of }

pub proof fn a_record_is_in_at_most_one_of_an_exclusive_set<L: Layout>(
  pool: Pool<L>,
  id: Id<L>,
  one: L,
  other: L,
) {
  require pool.is_valid(), pool.is_in(id, one), pool.is_in(id, other)
  require any set in L.exclusive { set.has(one) and set.has(other) }
  claim one == other
}

pub proof fn a_records_collections_share_no_link<L: Layout>(
  pool: Pool<L>,
  id: Id<L>,
  one: L,
  other: L,
) {
  spec ours = plan_of<L>().first_link(number_of(one))
  spec theirs = plan_of<L>().first_link(number_of(other))

  require pool.is_valid(), one != other, pool.is_in(id, one), pool.is_in(id, other)

  claim ours + links_in(one) <= theirs or theirs + links_in(other) <= ours
}

spec fn links_in<L: Layout>(collection: L) -> Int {
  if collection.kind() is :list | :lists(_) { 2 } else { 3 }
}

// `remove` claims that the id has expired, and each later call that it stays so.
pub proof fn an_expired_id_finds_nothing<L: Layout>(pool: Pool<L>, id: Id<L>) {
  require pool.is_valid(), pool.has_expired(id)
  claim not pool.has(id) and pool.get(id) is none
}

// No collection leads to an id that the pool doesn't have.
pub proof fn a_removed_record_is_in_no_collection<L: Layout>(
  pool: Pool<L>,
  id: Id<L>,
  collection: L,
  group: Int?,
  other: Id<L>,
) {
  require pool.is_valid(), not pool.has(id)
  claim not pool.is_in(id, collection)
  claim pool.first(collection, group) != id and pool.last(collection, group) != id
  claim pool.next(other, collection) != id and pool.previous(other, collection) != id
}

// No member is lost. These three say that going from `first` by `next` meets each one once, and
// ends at `last` after `count` of them.
pub proof fn each_member_has_a_rank<L: Layout>(
  pool: Pool<L>,
  id: Id<L>,
  record: L.Record,
  collection: L,
  group: Int?,
  count: Size,
  next: Id<L>?,
) {
  spec rank = pool.rank_of(id, collection)

  require pool.is_valid(), pool.is_in(id, collection), identical(pool.get(id), some(record))
  require group == group_of(collection, record), pool.count(collection, group) == count
  require pool.next(id, collection) == next

  claim 0 <= rank < count
  claim (pool.first(collection, group) == id) == (rank == 0)
  claim (pool.last(collection, group) == id) == (rank == count - 1)
  claim (next is none) == (rank == count - 1)

  pool.a_member_is_in_its_group(id, record, collection)
}

pub proof fn next_goes_up_one_rank<L: Layout>(
  pool: Pool<L>,
  id: Id<L>,
  collection: L,
  later: Id<L>,
) {
  require pool.is_valid(), pool.next(id, collection) == later
  claim pool.rank_of(later, collection) == pool.rank_of(id, collection) + 1
  claim pool.is_in(later, collection)

  prove pool.is_member(id, collection)

  if pool.record_of(id) is some(record) { pool.a_member_is_in_its_group(id, record, collection) }
  prove pool.is_member(later, collection)
}

pub proof fn previous_undoes_next<L: Layout>(
  pool: Pool<L>,
  id: Id<L>,
  collection: L,
  later: Id<L>,
  previous: Id<L>?,
) {
  require pool.is_valid(),
    pool.next(id, collection) == later,
    pool.previous(later, collection) == previous
  claim previous == id

  if pool.record_of(id) is some(record) { pool.a_member_is_in_its_group(id, record, collection) }
}

pub proof fn a_tree_is_sorted<L: Layout>(pool: Pool<L>, tree: L, id: Id<L>, later: Id<L>) {
  require pool.is_valid(), tree.kind() is :tree | :unique_tree, pool.next(id, tree) == later
  claim pool.get(id) is some(one)
    and pool.get(later) is some(other)
    and tree.key(one) <= tree.key(other)

  next_goes_up_one_rank(pool, id, tree, later)
  prove pool.key_in(id, tree) is some(low)
      and pool.key_in(later, tree) is some(high)
      and low <= high by {
    pool.tree_has_its_members(tree)
    pool.keys_follow_ranks(tree)
  }
}

pub proof fn a_unique_tree_has_no_key_twice<L: Layout>(
  pool: Pool<L>,
  tree: L,
  id: Id<L>,
  twin: Id<L>,
) {
  require pool.is_valid(),
    tree.kind() == :unique_tree,
    id != twin,
    pool.is_in(id, tree),
    pool.is_in(twin, tree)
  claim pool.get(id) is some(one)
    and pool.get(twin) is some(other)
    and tree.key(one) != tree.key(other)

  pool.keys_follow_ranks(tree)
}

// An update that would duplicate a unique key changes nothing, and one that's accepted is stored.
pub fn update_to<L: Layout>(edit pool: Pool<L>, id: Id<L>, record: L.Record) fails Refusal {
  spec was = old pool
  claim every tree: L, holder: Id<L> {
    if was.is_valid()
        and kind_of(tree) == :unique_tree
        and holder != id
        and was.is_member(id, tree)
        and was.key_in(holder, tree) == tree.key(record) {
      fails and identical(pool, was)
    }
  } by {
    // Had it succeeded, the two records would have the same key at different ranks.
    if was.is_valid()
        and kind_of(tree) == :unique_tree
        and pool.is_member(id, tree)
        and pool.is_member(holder, tree) {
      pool.keys_follow_ranks(tree)
    }
  }

  claim if was.is_valid() and succeeds { identical(pool.get(id), some(record)) }
  claim if was.is_valid() { succeeds == was.can_set(id, record) }

  pool.update(id, (edit values) => values = record)
}

// `clear` claims that the pool has no record. Then each collection is empty, and each key is free.
pub proof fn an_emptied_pool_has_no_members<L: Layout>(
  pool: Pool<L>,
  id: Id<L>,
  collection: L,
  group: Int?,
  first: Id<L>?,
  key: L.Key,
) {
  require pool.is_valid(), every other: Id<L> { not pool.holds(other) }
  require pool.first(collection, group) == first

  claim not pool.has(id) and not pool.is_in(id, collection)
  claim first is none and pool.last(collection, group) is none
  claim pool.count(collection, group) == 0
  claim pool.find(collection, key) is none
}

// An emptied pool has room for its whole capacity, and no more.
pub fn replace_all<L: Layout>(edit pool: Pool<L>, records: [L.Record]) fails Refusal {
  spec was = old pool
  claim if was.is_valid() { succeeds == (records.size <= was.capacity()) }

  pool.clear()
  for i, record in records {
    invariant if was.is_valid() {
      pool.is_valid() and pool.capacity() == was.capacity() and pool.size() == i <= was.capacity()
    }

    _ = pool.add(record)
  }
}
