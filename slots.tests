test width_for {
  0           => 1
  255         => 1
  256         => 2
  65_535      => 2
  65_536      => 3
  16_777_215  => 3
  16_777_216  => 4
  0xffff_ffff => 4
}

test "the largest link and state of each width leave the fields beside them alone" {
  (capacity, largest) =
    each((255, 0xff), (256, 0xffff), (65_536, 0xff_ffff), (1 << 24, 0xffff_ffff))
  var slots = Slots.new(u32(capacity), 5, 2, 1)
  slot = slots.fill(u8(7))
  neighbor = slots.fill(u8(8))
  link = each(0, 1)
  collection = each(0..5)
  fields = slots.fields(collection, 0)
  slots.set_link(slot, fields, link, u32(largest))
  slots.set_state(slot, collection, 3)

  expect slots.link(slot, fields, link) == u32(largest)
    and slots.link(slot, fields, 1 - link) == nil
  for other in 0..5 {
    expect slots.state(slot, other) == if other == collection { 3 } else { 0 }
  }

  expect slots.record<u8>(slot) == 7 and slots.record<u8>(neighbor) == 8
  expect slots.generation(slot) == 1 and slots.generation(neighbor) == 1
}

test "a slot is still usable after its generation passes 32 bits" {
  var slots = Slots.new(1, 1, 2, 1)
  slot = slots.fill(u8(7))
  slots.bytes.store_le32(slots.start(slot), 0xffff_ffff)
  slots.vacate(slot)
  expect not slots.is_filled(slot)
  expect slots.fill(u8(8)) == slot and slots.is_filled(slot)
}

// slow/old_ids.sh gets this far by real calls.
test "a slot that has been reused 2^31 times doesn't have its first generation again" {
  var slots = Slots.new(1, 1, 2, 1)
  slot = slots.fill(u8(7))
  first = slots.generation(slot)
  slots.bytes.store_le32(slots.start(slot), 0xffff_ffff)
  slots.vacate(slot)
  expect slots.fill(u8(8)) == slot and slots.generation(slot) != first
}
