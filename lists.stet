// Doubly linked lists.

import ./chains { Chain, Gap, Side, backward, forward }
import ./slots { Fields, Slot, Slots, nil }

const linked = 1

pub inline fn neighbor(slots: Slots, fields: Fields, slot: Slot, side: Side) -> Slot {
  slots.link(slot, fields, side)
}

pub inline fn insert(edit slots: Slots, edit list: Chain, fields: Fields, slot: Slot, gap: Gap) {
  connect(edit slots, edit list, fields, gap.previous, slot)
  connect(edit slots, edit list, fields, slot, gap.next)
  slots.set_state(slot, fields.collection, linked)
  list.size += 1
}

pub inline fn remove(edit slots: Slots, edit list: Chain, fields: Fields, slot: Slot) {
  previous = neighbor(slots, fields, slot, backward)
  next = neighbor(slots, fields, slot, forward)
  connect(edit slots, edit list, fields, previous, next)
  slots.set_state(slot, fields.collection, 0)
  list.size -= 1
}

inline fn connect(edit slots: Slots, edit list: Chain, fields: Fields, previous: Slot, next: Slot) {
  slots.set_link(previous, fields, forward, next)
  slots.set_link(next, fields, backward, previous)
  if previous == nil { list.ends[backward] = next }
  if next == nil { list.ends[forward] = previous }
}
