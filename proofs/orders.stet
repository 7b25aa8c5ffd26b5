// The members of a list or a tree, as a proof sees them. None of this is compiled.

import ../slots { Slot, nil }

// Some slots in a row. None is there twice, and none is nil.
pub spec type Order { slots: List<Slot> }
  claim every i, slot in @slots {
    slot != nil and every j in 0..i { @slots[j] != slot }
  }

pub spec fn Order.empty() -> Order {
  opaque

  claim result.size() == 0

  Order { slots: [] }
}

pub spec fn Order.size(self) -> Int {
  opaque

  claim result >= 0

  @slots.size
}

// The number of members that come before this one, or -1 if it isn't a member.
pub spec fn Order.rank(self, slot: Slot) -> Int {
  opaque

  claim -1 <= result < @size()
  claim if slot == nil { result == -1 }

  @slots.find(slot) else -1
}

pub spec fn Order.has(self, slot: Slot) -> Bool { @rank(slot) >= 0 }

// The member that has this rank, or nil if none does.
pub spec fn Order.at(self, rank: Int) -> Slot {
  opaque

  claim if 0 <= rank < @size() { @rank(result) == rank } else { result == nil }

  @slots.get(rank) else nil
}

pub proof fn rank_finds_its_member(order: Order, slot: Slot) {
  about order.rank(slot)
  claim if order.has(slot) { order.at(order.rank(slot)) == slot }
}

// Adds a member at this rank, if it can be added.
pub spec fn Order.with_member(self, slot: Slot, rank: Int) -> Order {
  opaque

  claim if slot != nil and not @has(slot) and 0 <= rank <= @size() {
    result.size() == @size() + 1 and every other: Slot {
      result.rank(other)
        == if other == slot {
          rank
        } else if @rank(other) >= rank {
          @rank(other) + 1
        } else {
          @rank(other)
        }
    }
  }

  claim if slot != nil and not @has(slot) and 0 <= rank <= @size() {
    every i in 0..result.size() {
      result.at(i)
        == if i == rank {
          slot
        } else {
          @at(if i > rank { i - 1 } else { i })
        }
    }
  }

  if slot == nil or @has(slot) or not 0 <= rank <= @slots.size { return self }
  Order { slots: @slots[..rank] + [slot] + @slots[rank..] }
}

pub spec fn Order.without(self, slot: Slot) -> Order {
  opaque

  claim if @has(slot) {
    result.size() == @size() - 1 and every other: Slot {
      result.rank(other)
        == if other == slot {
          -1
        } else if @rank(other) > @rank(slot) {
          @rank(other) - 1
        } else {
          @rank(other)
        }
    }
  }

  claim if @has(slot) {
    every i in 0..result.size() {
      result.at(i) == @at(if i >= @rank(slot) { i + 1 } else { i })
    }
  }

  rank = @slots.find(slot) else return self
  Order { slots: @slots.without(rank) }
}
