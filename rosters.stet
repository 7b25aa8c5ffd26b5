// Keeps each of the indexes from 0 up to a size on one of several numbered rosters. A roster is a
// doubly linked list, so an index moves to another in constant time, and without allocating.

type Entry { roster: Size, previous: Size? = none, next: Size? = none }

pub type Rosters { firsts: List<Size?> = [], entries: List<Entry> = [] }

pub fn Rosters.new() -> Rosters { Rosters {} }

// Adds empty rosters until there are this many.
pub inline fn Rosters.grow_to(edit self, count: Size) {
  if @firsts.size < count { @firsts.grow_to(count, none) }
}

// Adds the next index, and puts it on a roster.
pub inline fn Rosters.push(edit self, roster: Size) {
  @entries.push(Entry { roster })
  @link(@entries.size - 1, roster)
}

// Removes the highest index.
pub inline fn Rosters.pop(edit self) {
  @unlink(@entries.size - 1)
  _ = @entries.pop()
}

pub inline fn Rosters.move(edit self, index: Size, roster: Size) {
  @unlink(index)
  @link(index, roster)
}

// The index that was put on a roster most recently, of those that are still there.
pub inline fn Rosters.first(self, roster: Size) -> Size? { @firsts[roster] }

pub inline fn Rosters.members(self, roster: Size) -> Members {
  Members { entries: @entries, upcoming: @first(roster) }
}

pub type Members { entries: [Entry], upcoming: Size? }

pub Members is Iterator {
  fn next(edit self) -> Size? {
    index = try @upcoming
    @upcoming = @entries[index].next
    index
  }
}

inline fn Rosters.link(edit self, index: Size, roster: Size) {
  next = @firsts[roster]
  if next is some(later) { @entries[later].previous = index }
  @entries[index] = Entry { roster, next }
  @firsts[roster] = index
}

inline fn Rosters.unlink(edit self, index: Size) {
  Entry { roster, previous, next } = @entries[index]
  if previous is some(earlier) { @entries[earlier].next = next } else { @firsts[roster] = next }
  if next is some(later) { @entries[later].previous = previous }
}
