// What lists and trees have in common. A chain is one list or one tree, so a collection has one
// chain, or n if its kind is `lists(n)`.

import ./slots { Slot, nil }

// Each algorithm is written once for both directions. A side is also an index, of a chain's ends
// and of a record's first two links.
pub type Side = Int where 0 <= it <= 1

pub const backward: Side = 0
pub const forward: Side = 1

pub inline fn opposite(side: Side) -> Side { 1 - side }

// Only a tree has a root.
pub data Chain { ends: [Slot; 2] = [nil, nil], root: Slot = nil, size: u32 = 0 }

// The place between two adjacent records. Either is nil at that end of the chain.
pub data Gap { previous: Slot, next: Slot }
