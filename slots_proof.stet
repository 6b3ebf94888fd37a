// The proofs about the bytes of the array. None of this is compiled.

part of slots

// Whether two arrays have one layout, and the same bytes outside `start..end`.
spec fn agree_outside(a: Slots, b: Slots, start: Int, end: Int) -> Bool {
  a.layout == b.layout and every i in 0..a.bytes.size {
    if i < start or i >= end { a.bytes[i] == b.bytes[i] }
  }
}

proof fn slots_are_apart(slots: Slots, a: Slot, b: Slot) {
  require slots.has(a), slots.has(b)
  claim if a < b {
    slots.offset(a) + slots.layout.slot_size() <= slots.offset(b)
  }

  claim if b < a {
    slots.offset(b) + slots.layout.slot_size() <= slots.offset(a)
  }
}

proof fn slot_is_listed(slots: Slots, slot: Slot) {
  require slots.has(slot)
  claim slots.headers()[slot] == Header { links: slots.links(slot), seal: slots.stored_seal(slot) }
  claim slots.bodies()[slot] == slots.body_bytes(slot)
}

proof fn write_spares_the_rest(before: Slots, after: Slots, start: Int, end: Int, slot: Slot) {
  require agree_outside(before, after, start, end), before.has(slot)

  spec at = before.offset(slot)

  claim if end <= at or at + header_size <= start {
    after.headers()[slot] == before.headers()[slot]
  }

  claim if end <= at + header_size or at + before.layout.slot_size() <= start {
    after.bodies()[slot] == before.bodies()[slot]
  }

  slot_is_listed(before, slot)
  slot_is_listed(after, slot)
}

proof fn header_write_stays_in_header(before: Slots, after: Slots, slot: Slot) {
  require before.has(slot)
  require agree_outside(before, after, before.offset(slot), before.offset(slot) + header_size)
  claim after.headers() == before.headers()
    .with_item_at(slot, Header { links: after.links(slot), seal: after.stored_seal(slot) })
  claim after.bodies() == before.bodies()

  at = before.offset(slot)
  slot_is_listed(after, slot)
  prove every other in 0..Int(before.layout.slot_count()) {
    after.bodies()[other] == before.bodies()[other]
      and (other == slot or after.headers()[other] == before.headers()[other])
  } by {
    slots_are_apart(before, slot, u32(other))
    write_spares_the_rest(before, after, at, at + header_size, u32(other))
  }
}

proof fn body_write_stays_in_body(before: Slots, after: Slots, slot: Slot) {
  require before.has(slot)
  require agree_outside(
    before,
    after,
    before.offset(slot) + header_size,
    before.offset(slot) + before.layout.slot_size(),
  )
  claim after.headers() == before.headers()
  claim after.bodies() == before.bodies().with_item_at(slot, after.bodies()[slot])
  claim after.bodies()[slot] == after.body_bytes(slot)

  at = before.offset(slot)
  slot_is_listed(after, slot)
  prove every other in 0..Int(before.layout.slot_count()) {
    after.headers()[other] == before.headers()[other]
      and (other == slot or after.bodies()[other] == before.bodies()[other])
  } by {
    slots_are_apart(before, slot, u32(other))
    write_spares_the_rest(
      before,
      after,
      at + header_size,
      at + before.layout.slot_size(),
      u32(other),
    )
  }
}
