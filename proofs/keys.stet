// What it means for a tree's members to be sorted, for any type of key.

import ../chains { Gap }
import ../slots { Slot, nil }
import ./orders { Order }
import ./tables { Table }

pub type Number = Int where 0 <= it <= Int.max_value()

// One tree's members and their keys. `all` has the pool's keys, by slot and collection.
pub spec data Keys<K: Key + Ordered + Plain> {
  order: Order,
  all: Table<(Slot, Int), K?>,
  tree: Number,
  is_unique: Bool,
}

pub spec fn Keys.at(self, slot: Slot) -> K? { @all.at((slot, @tree)) }

spec fn is_below<K: Key + Ordered + Plain>(one: K?, other: K?, or_equal: Bool) -> Bool {
  one is some(low) and other is some(high) and if or_equal { low <= high } else { low < high }
}

pub spec fn Keys.rise(self) -> Bool {
  opaque

  every one: Slot, other: Slot {
    if 0 <= @order.rank(one) < @order.rank(other) { is_below(@at(one), @at(other), not @is_unique) }
  }
}

// Whether the members before this rank are just the ones whose keys are below `key`.
pub spec fn Keys.split_at(self, rank: Int, key: K, or_equal: Bool) -> Bool {
  opaque

  every slot: Slot {
    if @order.has(slot) {
      (@order.rank(slot) < rank) == is_below(@at(slot), key, or_equal)
    }
  }
}

pub proof fn Keys.neighbors_decide_a_split(self, gap: Gap, key: K, or_equal: Bool) {
  require @rise(), gap.is_at(@order, gap.rank_in(@order))
  require gap.previous == nil or is_below(@at(gap.previous), key, or_equal)
  require gap.next == nil or not is_below(@at(gap.next), key, or_equal)
  claim @split_at(gap.rank_in(@order), key, or_equal)
}

pub proof fn Keys.a_split_finds_its_key(self, gap: Gap, key: K) {
  require @rise(), gap.is_at(@order, gap.rank_in(@order))
  require @split_at(gap.rank_in(@order), key, false)
  claim every slot: Slot {
    if @order.has(slot) and @at(slot) == key { gap.next != nil and @at(gap.next) == key }
  }
}

pub proof fn Keys.a_part_still_rises(self, whole: Keys<K>) {
  require whole.rise(), @is_unique == whole.is_unique
  require every slot: Slot { identical(@at(slot), whole.at(slot)) }
  require every one: Slot, other: Slot {
    if 0 <= @order.rank(one) < @order.rank(other) {
      0 <= whole.order.rank(one) < whole.order.rank(other)
    }
  }

  claim @rise()
}

pub proof fn Keys.a_key_fits_at_its_split(self, was: Keys<K>, slot: Slot, rank: Int, key: K) {
  require was.rise(), was.split_at(rank, key, true), @is_unique == was.is_unique
  require slot != nil, not was.order.has(slot), 0 <= rank <= was.order.size()
  require identical(@order, was.order.with_member(slot, rank))
  require every other: Slot {
    identical(@at(other), if other == slot { some(key) } else { was.at(other) })
  }

  require every other: Slot {
    if was.order.has(other) {
      was.at(other) is some(held) and not (@is_unique and held == key)
    }
  }

  claim @rise()
}
