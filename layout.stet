// How a user declares a pool's collections, and the plan that says where each one's links go. The
// plan is worked out when the program is built.

part proofs/plans

import type_parts { Nothing }
import ./packed { Packed }

// - `list`: a doubly linked list, in the order that the caller chooses.
// - `lists(n)`: n such lists, such as one for each owner. A record's `group` says which it goes in.
// - `tree`: sorted by `key`. Records with equal keys stay in the order that they got them.
// - `unique_tree`: a tree that refuses a key that it already has.
pub type Kind = list | lists(u32) | tree | unique_tree

pub fn Kind.is_tree(self) -> Bool { self is :tree | :unique_tree }

// A variant whose cases hold nothing, and are numbered from 0.
pub trait Numbered: Plain + Equal reads, builds {
  internal const count: Int

  internal number(self) -> Int uses nothing
    claim 0 <= result < Self.count

  internal with_number(number: Int) -> Self uses nothing
    claim every case: Self { (case.number() == number) == identical(case, result) }
}

every variant of Nothing is Numbered {
  count = Self.facts.size

  fn number(self) -> Int {
    match self {
      for case(_) => case.index
    }
  }

  fn with_number(number: Int) -> Self {
    match number {
      for case in Self => case { for _ => never }
      else => panic("no case has this number")
    }
  }
}

// Declares a pool. The type that has this line is a variant, with a case for each collection.
pub trait Layout: Numbered {
  type Record: Packed

  // What the trees are sorted by. Use a tuple to sort by several fields.
  type Key: Key + Ordered + Plain = Int

  // A record can be in at most one collection of each of these sets, so they can share link bytes.
  const exclusive: List<List<Self>> = []

  kind(self) -> Kind uses nothing

  // The record's key in this tree. It's never called for a list.
  key(self, _record: Self.Record) -> Self.Key uses nothing {
    panic("a layout that has a tree has to define `key`")
  }

  // Which of these `lists(n)` the record belongs in, from 0. It's never called for another kind.
  group(self, _record: Self.Record) -> Int uses nothing {
    panic("a layout that has `lists(n)` has to define `group`")
  }
}

// A run of a record's links, which are numbered from 0.
pub data Span { start: Size, end: Size }

spec fn Span.has(self, link: Int) -> Bool { @start <= link < @end }

spec fn are_apart(a: Span, b: Span) -> Bool { a.end <= b.start or b.end <= a.start }

pub data Placement {
  kind: Kind,
  links: Span,
  // The numbers of the collections that were declared exclusive with this one.
  rivals: List<Int>,
  // Where its lists or its tree are, among all of the pool's.
  first_chain: Size,
}

// `placements` has an item for each collection, by its number.
pub data Plan { placements: List<Placement>, link_count: Size, chain_count: Size }

pub const plan<L: Layout>: Plan = read_layout<L>()

fn read_layout<L: Layout>() -> Plan {
  claim is_plan_for<L>(result)

  kinds = List.filled_by(L.count, number => L.with_number(number).kind())
  exclusive = L.exclusive.map(set => set.map(collection => collection.number()))
  prove every i, set in L.exclusive, collection: L {
    exclusive[i].has(number_of(collection)) == set.has(collection)
  }

  make_plan(kinds, exclusive)
}

fn make_plan(kinds: [Kind], exclusive: [List<Int>]) -> Plan {
  claim result.placements.size == kinds.size and result.is_sound()

  // Each collection has all the links that it needs, and they're inside the record.
  claim every i, placement in result.placements {
    placement.links.end - placement.links.start == if kinds[i] is :list | :lists(_) { 2 } else { 3 }
      and placement.links.end <= result.link_count
  }

  // A collection's rivals are just the ones that were declared.
  claim every i in 0..kinds.size, j in 0..kinds.size {
    result.placements[i].rivals.has(j)
      == (i != j and any set in exclusive { set.has(i) and set.has(j) })
  }

  // Two collections that use the same link are always rivals.
  claim every i, one in result.placements, j, other in result.placements, link: Int {
    if i != j and one.links.has(link) and other.links.has(link) { one.rivals.has(j) }
  }

  rivals = List.filled_by(kinds.size, number => rivals_of(number, kinds.size, exclusive))
  spans = place_links(kinds, rivals)
  Plan {
    placements: List.filled_by(kinds.size, i => Placement {
      kind: kinds[i],
      links: spans[i],
      rivals: rivals[i],
      first_chain: kinds[..i].sum(chains_needed),
    }),
    link_count: spans.map(span => span.end).max() else panic("a variant has at least one case"),
    chain_count: kinds.sum(chains_needed),
  }
}

fn chains_needed(kind: Kind) -> Int {
  if kind is :lists(count) { count } else { 1 }
}

fn rivals_of(number: Int, count: Size, exclusive: [List<Int>]) -> List<Int> {
  claim every other in 0..count {
    result.has(other)
      == (other != number and any set in exclusive { set.has(number) and set.has(other) })
  }

  List
    .filled_by(count, other => other)
    .filter(other => other != number and exclusive.any(set => set.has(number) and set.has(other)))
}

const list_links = 2  // previous and next
const tree_links = 3  // left, right and parent

fn links_needed(kind: Kind) -> Size {
  if kind.is_tree() { tree_links } else { list_links }
}

// Gives each collection the lowest links that only its rivals use.
fn place_links(kinds: [Kind], rivals: [List<Int>]) -> List<Span> {
  require rivals.size == kinds.size
  claim is_safe(result, kinds, rivals)

  // They start apart, and above any link that will be needed.
  var spans = List.filled_by(kinds.size, i => span_at((kinds.size + i) * tree_links, kinds[i]))

  // Trees go first, since a list fits in a rival tree's links but not the other way round.
  for is_tree in [true, false] {
    for number, kind in kinds {
      if kind.is_tree() != is_tree { continue }
      for start in 0..spans[number].start {
        lower = span_at(start, kind)
        if is_free_for(number, lower, spans, rivals[number]) {
          spans[number] = lower
          break
        }
      }
    }
  }

  spans
}

spec fn is_safe(spans: [Span], kinds: [Kind], rivals: [List<Int>]) -> Bool {
  spans.size == kinds.size
    and rivals.size == kinds.size
    and (every i, span in spans { span.end == span.start + links_needed(kinds[i]) })
    and every i, one in spans, j, other in spans {
      i == j or are_apart(one, other) or rivals[i].has(j) or rivals[j].has(i)
    }
}

fn span_at(start: Size, kind: Kind) -> Span { Span { start, end: start + links_needed(kind) } }

fn is_free_for(number: Int, wanted: Span, spans: [Span], rivals: [Int]) -> Bool {
  claim result == every other, taken in spans {
    other == number or are_apart(wanted, taken) or rivals.has(other)
  }

  for other, taken in spans {
    overlaps = wanted.start < taken.end and taken.start < wanted.end
    if overlaps and other != number and not rivals.has(other) { return false }
  }

  true
}
