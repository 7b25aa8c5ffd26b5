// `update_range`, and the steps that only it uses. It can't call `set` for each record, because it
// has to store all of them or none, and unique keys only have to differ at the end. So it edits
// copies, checks the outcome, takes each record out wherever it has to move, and links them again.

part of intrusive

// Lets `change` edit a copy of each of a range's records, in order, and then stores them as `set`
// would one by one, except that unique keys only have to differ at the end. Returns how many there
// were. If `change` fails or any record is refused, nothing is stored.
pub inline fn Pool.update_range<L: Layout, E>(
  edit self,
  range: Range<L>,
  change: fn(edit L.Record) fails E,
) -> ignorable Size fails Refusal | E {
  spec was = old self
  claim if fails { identical(self, was) }
  claim if was.is_valid() and succeeds {
    was.has_size(range, result)
      and (every id: Id<L> { was.is_in_range(id, range) or @leaves_alone(id, was) })
      and every id: Id<L>, c: L { @is_member(id, c) == was.is_member(id, c) }
  }

  targets = @slots_in(range)
  records = targets.map(slot => {
    var record = @record(slot)
    change(edit record)
    record
  })

  @set_all(targets, records)
  proof if was.is_valid() {
    RangeUpdate { was, targets, records }.gives_each_its_own(self, range)
  }

  targets.size
}

fn Pool.slots_in(self, range: Range<L>) -> List<Slot> {
  claim if @is_valid() {
    @has_size(range, result.size) and @lists_those_behind(range, nil, result)
  }

  first = @first_in(range)
  var found = List<Slot>(), slot = first
  while slot != nil {
    invariant if @is_valid() {
      @has_passed(range, first, found.size, slot) and @lists_those_behind(range, slot, found)
    }

    found.push(slot)
    slot = @neighbor_in(range, slot, forward)
  }

  found
}

// Replaces the records in several different slots, or none of them. They all leave their old places
// before any takes a new one, so a unique tree never has a key twice. A record goes after its
// equals or to the back, whether or not others have left yet, so each ends up where `set` would put
// it.
fn Pool.set_all(edit self, targets: [Slot], records: [L.Record]) fails Refusal {
  spec update = RangeUpdate { was: old self, targets, records }
  claim if fails { identical(self, old self) }
  claim if update.is_sound() {
    succeeds == every collection: L { update.fits(collection) }
  }

  claim if update.is_sound() and succeeds {
    update.has_stored(self, targets.size)
      and every slot: Slot, c: L { @has_linked(slot, c) == update.was.has_linked(slot, c) }
  }

  for number in 0..L.count {
    invariant every c: L {
      if update.is_sound() and number_of(c) < number { update.fits(c) }
    }

    collection = L.with_number(number)
    match collection.kind() {
      :list | :tree => {}
      :lists(_) => @check_new_groups(collection, targets, records)
      :unique_tree => @check_new_keys(collection, targets, records)
    }
  }

  var displaced = List<(Slot, L)>()
  for i, slot in targets {
    invariant if update.is_sound() {
      update.has_stored(self, i) and @owes(update.was, displaced, 0)
    }

    spec before = self
    @store_unlinked(slot, records[i], edit displaced)
    proof if update.is_sound() { update.storing_advances(before, self, i) }
  }

  proof if update.is_sound() { update.can_all_go_back(self, displaced) }
  @link_again(displaced)
}

fn Pool.check_new_groups(self, collection: L, targets: [Slot], records: [L.Record]) fails Refusal {
  spec update = RangeUpdate { was: self, targets, records }
  spec is_sound = update.is_sound() and kind_of(collection) is :lists(_)
  claim if is_sound { succeeds == update.fits(collection) }

  proof if is_sound { update.only_targets_need_groups(collection) }
  for i, slot in targets {
    invariant if is_sound { update.has_groups(collection, i) }

    if @is_linked(slot, collection) { @check_admits(collection, records[i]) }
  }
}

// A record may take a key that another one gives up.
fn Pool.check_new_keys(self, tree: L, targets: [Slot], records: [L.Record]) fails Refusal {
  spec update = RangeUpdate { was: self, targets, records }
  spec is_sound = update.is_sound() and kind_of(tree) == :unique_tree
  claim if is_sound { succeeds == update.fits(tree) }

  var given_up = Set<L.Key>(), taken = Set<L.Key>()
  for i, slot in targets {
    invariant if is_sound { update.has_traded(tree, i, given_up, taken) }

    current = @record(slot)
    proof if is_sound { update.a_target_has_its_keys(tree, i, current) }
    if not @is_displaced(slot, tree, current, records[i]) { continue }
    given_up.add(tree.key(current))
    if not taken.add(tree.key(records[i])) { fail :duplicate_key(tree.number()) }
  }

  proof if is_sound { update.traded_keys_decide(tree, given_up, taken) }
  for key in taken {
    if not given_up.has(key) and @find(tree, key) is not none { fail :duplicate_key(tree.number()) }
  }
}

// Stores a record's new values, after taking it out of the collections where they'd be misplaced.
// Those are added to `displaced`.
fn Pool.store_unlinked(edit self, slot: Slot, record: L.Record, edit displaced: List<(Slot, L)>) {
  spec was = old self
  spec is_sound = was.is_valid() and was.slots.holds(slot) and was.lacks(old displaced, 0)
  claim if is_sound { @has_rewritten(was, slot, record) and @lacks(displaced, 0) }
  claim if is_sound { @belongs_alike(displaced, was, old displaced) }

  current = @record(slot)
  for number in 0..L.count {
    invariant if is_sound { @has_made_room(was, slot, current, record, number) }
    invariant if is_sound {
      @lacks(displaced, 0) and @belongs_alike(displaced, was, old displaced)
    }

    collection = L.with_number(number)
    if @is_displaced(slot, collection, current, record) {
      spec (before, earlier) = (self, displaced)
      prove if is_sound { @is_filed_by(slot, collection, current) }
      @unlink(slot, current, collection)
      displaced.push((slot, collection))
      proof if is_sound {
        @listing_makes_up_for_leaving(displaced, before, earlier, slot, collection)
      }
    }
  }

  spec unlinked = self
  @slots.set_record(slot, record)
  proof if is_sound {
    @rewriting_keeps_validity(unlinked, was, slot, current, record)
  }
}

fn Pool.link_again(edit self, displaced: [(Slot, L)]) {
  spec was = old self
  spec is_sound = was.can_link_again(displaced)
  claim if is_sound { @has_linked_again(was, displaced, displaced.size) }

  for i, (slot, collection) in displaced {
    invariant if is_sound { @has_linked_again(was, displaced, i) }

    spec before = self
    record = @record(slot)
    proof if is_sound { @can_link_the_displaced(was, displaced, i, record) }
    @link(slot, record, collection, :back)
    proof if is_sound { @linked_the_displaced(before, was, displaced, i, record) }
  }
}
