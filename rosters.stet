// Holds items at indexes that don't change, and keeps each item on one of several numbered rosters.
// A roster is a doubly linked list, so an item moves to another in constant time, and without
// allocating. The free indexes are linked in the same way.

// `roster` is none while the index is free, and then `item` means nothing.
type Entry<T> { item: T, roster: Size?, previous: Size? = none, next: Size? = none }

pub type Rosters<T: Plain> {
  roster_count: Size,
  // The last entry is never free.
  entries: List<Entry<T>> = [],
  // The first index on each roster. This takes no room until an item is added.
  firsts: List<Size?> = [],
  first_free: Size? = none,
}

// The links only help to find things, so their order makes no difference.
pub Rosters<T: Plain + Equal> is Equal {
  fn equals(self, other: Rosters<T>) -> Bool {
    if @entries.size != other.entries.size { return false }
    for index, ours in @entries {
      theirs = other.entries[index]
      if ours.roster != theirs.roster { return false }
      if ours.roster is not none and ours.item != theirs.item { return false }
    }

    true
  }
}

pub fn Rosters.new(roster_count: Size) -> Rosters<T> { Rosters { roster_count } }

pub inline fn Rosters.is_empty(self) -> Bool { @entries.is_empty() }

// Returns none if no item has this index.
pub inline fn Rosters.roster_of(self, index: Size) -> Size? {
  if index < @entries.size { @entries[index].roster } else { none }
}

pub inline fn Rosters.item(self, index: Size) -> edit T {
  require @roster_of(index) is not none

  @entries[index].item
}

// `first` and `next` go through a roster's indexes, in no particular order.
pub inline fn Rosters.first(self, roster: Int) -> Size? {
  if @is_empty() { none } else { @firsts[roster] }
}

pub inline fn Rosters.next(self, index: Size) -> Size? { @entries[index].next }

// Returns the item's index, which is the one that was freed last if there is one.
pub inline fn Rosters.add(edit self, item: T, roster: Size) -> Size {
  if @first_free is some(index) {
    @replace(index, item, roster)
    return index
  }

  if @firsts.size < @roster_count { @firsts.grow_to(@roster_count, none) }
  @entries.push(Entry { item, roster })
  @link(@entries.size - 1, roster)
  @entries.size - 1
}

pub inline fn Rosters.replace(edit self, index: Size, item: T, roster: Size) {
  @unlink(index)
  @entries[index].item = item
  @link(index, roster)
}

pub inline fn Rosters.remove(edit self, index: Size) {
  @unlink(index)
  if index < @entries.size - 1 {
    @link(index, none)
    return
  }

  _ = @entries.pop()
  while @entries.last() is some(last) and last.roster is none {
    @unlink(@entries.size - 1)
    _ = @entries.pop()
  }
}

// There may be a great many free indexes, or a great many empty rosters, so this finds the items
// by way of the shorter list.
pub inline fn Rosters.edit_all(edit self, change: fn(edit T)) {
  if @entries.size <= @roster_count {
    for edit entry in @entries {
      if entry.roster is not none { change(edit entry.item) }
    }

    return
  }

  for first in @firsts {
    var upcoming = first
    while upcoming is some(index) {
      change(edit @entries[index].item)
      upcoming = @next(index)
    }
  }
}

// Every other index has the item that it had, on the same roster, or is still free.
pub spec fn Rosters.differs_only_at(self, index: Size, was: Rosters<T>) -> Bool {
  @entries.size == was.entries.size and every other, entry in @entries {
    other == index
      or (entry.roster == was.entries[other].roster
        and identical(entry.item, was.entries[other].item))
  }
}

// Puts an index first on a roster, or first among the free ones if that's none.
inline fn Rosters.link(edit self, index: Size, roster: Size?) {
  next = @replace_first(roster, index)
  if next is some(later) { @entries[later].previous = index }
  edit entry = @entries[index]
  entry.roster = roster
  entry.previous = none
  entry.next = next
}

inline fn Rosters.unlink(edit self, index: Size) {
  Entry { roster, previous, next, .. } = @entries[index]
  if previous is some(earlier) {
    @entries[earlier].next = next
  } else {
    _ = @replace_first(roster, next)
  }

  if next is some(later) { @entries[later].previous = previous }
}

inline fn Rosters.replace_first(edit self, roster: Size?, index: Size?) -> Size? {
  edit first = if roster is some(number) { @firsts[number] } else { @first_free }
  replace(edit first, index)
}
