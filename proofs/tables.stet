// Tables in which proofs keep track of what the code has done. None of this is compiled.

// Has a value for every key. It's opaque, so a proof only sees the claims below.
pub spec type Table<K: Key + Copy, V: Copy> { changed: SpecMap<K, V>, initial: V }

pub spec fn Table.at(self, key: K) -> V {
  opaque

  @changed.get(key) else @initial
}

pub spec fn Table.filled(initial: V) -> Table<K, V> {
  opaque

  claim every key: K { identical(result.at(key), initial) }

  Table { changed: SpecMap<K, V>(), initial }
}

pub spec fn Table.with_entry(self, key: K, value: V) -> Table<K, V> {
  opaque

  claim every other: K {
    identical(result.at(other), if other == key { value } else { @at(other) })
  }

  Table { ..self, changed: @changed.with_entry(key, value) }
}
