// Where each open cursor is, and how that's corrected as records come and go.
//
// When a cursor's record leaves, or is moved, the cursor stays where it was, as if an invisible
// record were still there. Records may then come and go on either side of it. The pool has a mark
// for each open cursor, on the roster of the chain that the cursor is in.

part of intrusive

type Mark<L: Layout> { collection: L, place: Place<L.Key> }

// `vacated` is where a record used to be: just after that slot, or at the start if it's nil. In a
// tree it has the key that the record had, to tell which side a new record belongs on. A cursor
// that's opened at a key starts as if a record with that key had left.
type Place<K> = unstarted | on(Slot) | vacated(previous: Slot, key: K?)

fn Pool.place_before(self, tree: L, key: L.Key) -> Place<L.Key> {
  :vacated(@gap_before(tree, key).previous, key)
}

inline fn Pool.has_cursors(self, chain: Int) -> Bool { @marks.first(chain) is not none }

// Called just before a record is unlinked from a chain.
fn Pool.move_cursors_off(edit self, slot: Slot, collection: L, chain: Int, key: L.Key?) {
  @correct_places(chain, (pool, place) => {
    kept_key = match place {
      :on(current) if current == slot => key
      :vacated(previous, own_key) if previous == slot => own_key
      else => return none
    }

    :vacated(pool.neighbor(slot, collection, backward), kept_key)
  })
}

// Called just before the pool is emptied, while the records' keys can still be read.
fn Pool.move_cursors_off_all(edit self) {
  @marks.edit_all((edit mark) => {
    kept_key = match mark.place {
      :unstarted => return
      :on(slot) => key_if_tree(mark.collection, @slots.record<L.Record>(slot))
      :vacated(_, own_key) => own_key
    }

    mark.place = :vacated(nil, kept_key)
  })
}

// Called just after a record is linked. If it went into a gap where a cursor is, this decides which
// of them comes first.
fn Pool.move_cursors_past(
  edit self,
  slot: Slot,
  collection: L,
  chain: Int,
  key: L.Key?,
  at: Position<L>,
) {
  before_it = @neighbor(slot, collection, backward)
  @correct_places(chain, (_, place) => {
    :vacated(previous, kept_key) = place else return none
    if previous != before_it { return none }
    comes_first = if (key, kept_key) is (some(new_key), some(old_key)) {
      new_key < old_key
    } else {
      at is :front | :after(_)
    }

    if comes_first { :vacated(slot, kept_key) } else { none }
  })
}

// Leaves the cursors as they'd be if each record of a range had left its tree and joined it again.
fn Pool.move_cursors_before_equals(edit self, range: Range<L>) {
  chain = chain_named(range.tree, none)
  if not @has_cursors(chain) { return }
  @correct_places(chain, (pool, place) => {
    key = match place {
      :on(slot) => pool.key_at(slot, range.tree)
      :vacated(_, some(kept_key)) => kept_key
      else => return none
    }

    if range.has(key) { pool.place_before(range.tree, key) } else { none }
  })
}

// Asks where each of a chain's cursors should be now. If the answer is none, the cursor stays.
inline fn Pool.correct_places(
  edit self,
  chain: Int,
  corrected: fn(Pool<L>, Place<L.Key>) -> Place<L.Key>?,
) {
  var upcoming = @marks.first(chain)
  while upcoming is some(index) {
    upcoming = @marks.next(index)
    if corrected(self, @marks.item(index).place) is some(place) { @marks.item(index).place = place }
  }
}

// `move_cursors_off` and `move_cursors_past` take this and not the record, so that their callers
// needn't load all of it.
inline fn key_if_tree<L: Layout>(collection: L, record: L.Record) -> L.Key? {
  if collection.kind().is_tree() { collection.key(record) } else { none }
}
