// Doubly linked lists.

import ./chains {
  Chain, Gap, Side, are_marked, backward, beside, can_insert, forward, only_relinked,
}
import ./slots { Fields, Slot, Slots, nil }

const linked = 1
const link_count = 2

// Each member's links lead to the ones beside it in the list's order.
pub spec fn is_list(slots: Slots, list: Chain, fields: Fields) -> Bool {
  opaque

  slots.is_valid()
    and fields.fit(slots.shape, link_count)
    and list.has_its_ends()
    and are_marked(slots, fields, list.order())
    and every slot: Slot {
      if list.order().has(slot) {
        slots.links.at((slot, fields.first_link + backward)) == beside(list.order(), slot, backward)
          and slots.links.at((slot, fields.first_link + forward))
            == beside(list.order(), slot, forward)
      }
    }
}

pub inline fn neighbor(slots: Slots, fields: Fields, slot: Slot, side: Side) -> Slot {
  claim every list: Chain {
    if is_list(slots, list, fields) and list.order().has(slot) {
      result == beside(list.order(), slot, side)
    }
  }

  slots.link(slot, fields, side)
}

pub inline fn insert(edit slots: Slots, edit list: Chain, fields: Fields, slot: Slot, gap: Gap) {
  claim identical(
    list.order(),
    (old list).order().with_member(slot, gap.rank_in((old list).order())),
  )
  claim if is_list(old slots, old list, fields)
      and can_insert(old slots, (old list).order(), slot, gap) {
    is_list(slots, list, fields)
      and only_relinked(old slots, slots, fields, link_count, list.order())
  }

  connect(edit slots, edit list, fields, gap.previous, slot)
  connect(edit slots, edit list, fields, slot, gap.next)
  slots.set_state(slot, fields.collection, linked)
  list.count_in(slot, gap)
}

pub inline fn remove(edit slots: Slots, edit list: Chain, fields: Fields, slot: Slot) {
  claim identical(list.order(), (old list).order().without(slot))
  claim slots.states.at((slot, fields.collection)) == 0
  claim if is_list(old slots, old list, fields) and (old list).order().has(slot) {
    is_list(slots, list, fields)
      and only_relinked(old slots, slots, fields, link_count, (old list).order())
  }

  previous = neighbor(slots, fields, slot, backward)
  next = neighbor(slots, fields, slot, forward)
  connect(edit slots, edit list, fields, previous, next)
  slots.set_state(slot, fields.collection, 0)
  list.count_out(slot)
}

inline fn connect(edit slots: Slots, edit list: Chain, fields: Fields, previous: Slot, next: Slot) {
  slots.set_link(previous, fields, forward, next)
  slots.set_link(next, fields, backward, previous)
  if previous == nil { list.ends[backward] = next }
  if next == nil { list.ends[forward] = previous }
}
