// Tables in which proofs keep track of what the code has done. None of this is compiled.

// Has a value for every key. It's opaque, so a proof only sees the claims below.
pub spec type Table<K: Key + Copy, V: Copy> { changed: SpecMap<K, V>, initial: V }

pub spec fn Table.at(self, key: K) -> V {
  opaque

  @changed.get(key) else @initial
}

pub spec fn Table.filled(initial: V) -> Table<K, V> {
  opaque

  claim every key: K { identical(result.at(key), initial) }

  Table { changed: SpecMap<K, V>(), initial }
}

pub spec fn Table.with_entry(self, key: K, value: V) -> Table<K, V> {
  opaque

  claim every other: K {
    identical(result.at(other), if other == key { value } else { @at(other) })
  }

  Table { ..self, changed: @changed.with_entry(key, value) }
}

// Has a number for each slot, and can change many of them at once.
pub spec type Numbers = zeros | changed(Numbers, u32, Int) | moved(Numbers, Int, Int)

pub spec fn Numbers.at(self, slot: u32) -> Int {
  opaque

  match self {
    :zeros => 0
    :changed(rest, other, number) => if other == slot { number } else { rest.at(slot) }
    :moved(rest, least, step) => if rest.at(slot) >= least {
      rest.at(slot) + step
    } else {
      rest.at(slot)
    }
  }
}

pub spec fn Numbers.with_entry(self, slot: u32, number: Int) -> Numbers {
  opaque

  claim every other: u32 {
    result.at(other) == if other == slot { number } else { @at(other) }
  }

  :changed(self, slot, number)
}

// Adds `step` to each number that's at least `least`.
pub spec fn Numbers.shifted(self, least: Int, step: Int) -> Numbers {
  opaque

  claim every slot: u32 {
    result.at(slot) == if @at(slot) >= least { @at(slot) + step } else { @at(slot) }
  }

  :moved(self, least, step)
}

// For the subtree under each member of a tree: its first rank, the rank after its last, and its
// height.
pub spec data Subtrees {
  starts: Numbers = :zeros,
  limits: Numbers = :zeros,
  heights: Numbers = :zeros,
}

pub spec fn Subtrees.with_subtree(self, top: u32, start: Int, limit: Int, height: Int) -> Subtrees {
  Subtrees {
    starts: @starts.with_entry(top, start),
    limits: @limits.with_entry(top, limit),
    heights: @heights.with_entry(top, height),
  }
}

pub spec fn Subtrees.with_height(self, top: u32, height: Int) -> Subtrees {
  Subtrees { ..self, heights: @heights.with_entry(top, height) }
}
