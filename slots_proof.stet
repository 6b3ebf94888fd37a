// The proofs about the bytes of the array. None of this is compiled.

part of slots

// Whether two arrays have one layout, and the same bytes outside `start..end`.
spec fn agree_outside(a: Slots, b: Slots, start: Int, end: Int) -> Bool {
  a.layout == b.layout and every i in 0..a.bytes.size {
    if i < start or i >= end { a.bytes[i] == b.bytes[i] }
  }
}

// This is why a write to one slot leaves the others alone.
proof fn slots_are_apart(slots: Slots, a: Slot, b: Slot) {
  require slots.has(a), slots.has(b)
  claim if a < b {
    slots.offset(a) + slots.layout.slot_size() <= slots.offset(b)
  }

  claim if b < a {
    slots.offset(b) + slots.layout.slot_size() <= slots.offset(a)
  }
}

proof fn slot_is_listed(slots: Slots, slot: Slot) {
  require slots.has(slot)
  claim slots.headers()[slot] == Header { links: slots.links(slot), seal: slots.stored_seal(slot) }
  claim slots.bodies()[slot] == slots.body_bytes(slot)
}

proof fn header_write_stays_in_header(before: Slots, after: Slots, slot: Slot) {
  require before.has(slot)
  require agree_outside(before, after, before.offset(slot), before.offset(slot) + header_size)
  claim after.headers() == before.headers()
    .with_item_at(slot, Header { links: after.links(slot), seal: after.stored_seal(slot) })
  claim after.bodies() == before.bodies()

  prove every other in 0..Int(before.layout.slot_count()) {
    after.bodies()[other] == before.bodies()[other]
      and (other == slot or after.headers()[other] == before.headers()[other])
  } by {
    // The write can't reach another slot's bytes.
    slots_are_apart(before, slot, u32(other))
  }
}

pub spec fn Slots.differs_in_body(self, before: Slots, slot: Slot) -> Bool {
  @has(slot)
    and @has_format_of(before)
    and agree_outside(
      before,
      self,
      @offset(slot) + header_size,
      @offset(slot) + @layout.slot_size(),
    )
}

pub proof fn body_write_stays_in_body(before: Slots, after: Slots, slot: Slot) {
  require after.differs_in_body(before, slot)
  claim after.headers() == before.headers()
  claim after.bodies() == before.bodies().with_item_at(slot, after.bodies()[slot])
  claim after.bodies()[slot] == after.body_bytes(slot)

  prove every other in 0..Int(before.layout.slot_count()) {
    after.headers()[other] == before.headers()[other]
      and (other == slot or after.bodies()[other] == before.bodies()[other])
  } by {
    // The write can't reach another slot's bytes.
    slots_are_apart(before, slot, u32(other))
  }
}

proof fn same_slot_is_same_byte(a: Slots, b: Slots, i: Int) {
  require a.layout == b.layout,
    a.headers() == b.headers(),
    a.bodies() == b.bodies(),
    0 <= i < a.bytes.size
  claim a.bytes[i] == b.bytes[i]

  slot = u32(i / a.layout.slot_size())
  slot_is_listed(a, slot)
}

// The headers and the bodies leave no byte out.
pub proof fn same_parts_are_same_bytes(a: Slots, b: Slots) {
  require a.layout == b.layout, a.headers() == b.headers(), a.bodies() == b.bodies()
  claim a.raw() == b.raw()

  prove every i in 0..a.bytes.size { a.bytes[i] == b.bytes[i] } by {
    same_slot_is_same_byte(a, b, i)
  }
}

// What `is_near` says of one header.
pub proof fn header_is_near(slots: Slots, intended: [Links], slot: Slot) {
  require slots.is_near(intended), slots.has(slot)

  spec (a, b) = (slots.links(slot), intended[slot])

  claim a.differences(b) <= 1
  claim if slots.fault(intended) != slot {
    a == b and slots.is_sealed(slot) and slots.headers()[slot] == slots.sealed(slot, b)
  }

  // One damaged field always breaks the seal, and unless it's the seal, that still has the forward
  // link.
  claim if slots.fault(intended) == slot {
    not slots.is_sealed(slot) and (a == b or slots.next_by_seal(slot, b.skip, b.ring) == b.next)
  }

  slot_is_listed(slots, slot)
  prove wrong_fields(slots.salt, slots.headers(), intended, slot)
    == Int(slots.fault(intended) == slot)
  seal_keeps_each_field(slots.salt, slot, a)
  seal_keeps_each_field(slots.salt, slot, b)
}

pub proof fn exact_headers_are_near(slots: Slots, intended: [Links]) {
  require intended.size == slots.layout.slot_count()
  require every slot in 0..slots.layout.slot_count() {
    slots.headers()[slot] == slots.sealed(slot, intended[slot])
  }

  claim slots.is_near(intended) and slots.fault(intended) is none
}

// Writing some headers, as they're now intended, makes no new fault.
pub proof fn rewriting_keeps_near(before: Slots, after: Slots, was: [Links], intended: [Links]) {
  require before.is_near(was), after.has_format_of(before), intended.size == was.size
  require every slot in 0..after.layout.slot_count() {
    after.headers()[slot] == after.sealed(slot, intended[slot])
      or (after.headers()[slot] == before.headers()[slot] and intended[slot] == was[slot])
  }

  claim after.is_near(intended)
  claim if after.fault(intended) is some(slot) {
    before.fault(was) == slot
      and 0 <= slot < intended.size
      and after.headers()[slot] != after.sealed(u32(slot), intended[slot])
  }

  prove every slot in 0..intended.size {
    wrong = wrong_fields(after.salt, after.headers(), intended, slot)
    wrong == 0
      or wrong
        == wrong_fields(before.salt, before.headers(), was, slot)
        == Int(before.fault(was) == slot)
  }
}

pub spec fn Slots.differs_in_field(self, before: Slots, slot: Slot, field: Int) -> Bool {
  @has(slot)
    and 0 <= field < 4
    and @has_format_of(before)
    and agree_outside(before, self, @offset(slot) + 4 * field, @offset(slot) + 4 * field + 4)
}

pub proof fn stray_write_is_near(
  before: Slots,
  after: Slots,
  intended: [Links],
  slot: Slot,
  field: Int,
) {
  require before.is_near(intended),
    before.fault(intended) is none,
    after.differs_in_field(before, slot, field)
  claim after.is_near(intended) and after.bodies() == before.bodies()

  header_write_stays_in_header(before, after, slot)
  header_is_near(before, intended, slot)
  prove wrong_fields(after.salt, after.headers(), intended, slot) <= 1
  prove every other in 0..intended.size {
    other == slot
      or wrong_fields(after.salt, after.headers(), intended, other)
        == 0
        == wrong_fields(before.salt, before.headers(), intended, other)
  }
}

pub proof fn slot_is_not_foreign(slots: Slots, intended: [Links], slot: Slot) {
  claim if slots.has_nothing_foreign(intended) and intended.get(slot) is some(links) {
    not slots.is_foreign(links.ring, slot)
  }
}

// Each field can be worked out from the seal and the other two.
proof fn seal_keeps_each_field(salt: u32, slot: Slot, links: Links) {
  spec whole = seal(salt, slot, links)
  spec next_part = whole ^ seal(salt, slot, Links { ..links, next: 0 })
  spec skip_part = whole ^ seal(salt, slot, Links { ..links, skip: 0 })
  spec ring_part = whole ^ seal(salt, slot, Links { ..links, ring: 0 })

  claim unscramble(next_part) == links.next
  claim skip_part.rotate_right(11) *% 0xa5cb_9243 == links.skip
  claim ring_part.rotate_right(19) *% 0x7ed1_b41d == links.ring

  place = (slot *% 0x27d4_eb2f) ^ salt
  blend_keeps_each_part(
    scramble(links.next),
    links.skip *% 0x85eb_ca6b,
    links.ring *% 0xc2b2_ae35,
    place,
  )
}

// Whatever a seal is, the forward link that's worked out from it gives that seal.
proof fn any_seal_has_a_link(salt: u32, slot: Slot, skip: u32, ring: u32, whole: u32) {
  spec rest = seal(salt, slot, Links { next: 0, skip, ring })

  claim seal(salt, slot, Links { next: unscramble(whole ^ rest), skip, ring }) == whole

  scrambling_comes_back(whole ^ rest)
  blend_takes_any_next(
    whole,
    skip *% 0x85eb_ca6b,
    ring *% 0xc2b2_ae35,
    (slot *% 0x27d4_eb2f) ^ salt,
  )
}

proof fn scrambling_comes_back(part: u32) { claim scramble(unscramble(part)) == part }

proof fn blend_takes_any_next(whole: u32, skip: u32, ring: u32, place: u32) {
  claim blend(whole ^ blend(0, skip, ring, place), skip, ring, place) == whole
}

proof fn blend_keeps_each_part(next: u32, skip: u32, ring: u32, place: u32) {
  claim blend(next, skip, ring, place) ^ blend(0, skip, ring, place) == next
  claim (blend(next, skip, ring, place) ^ blend(next, 0, ring, place)).rotate_right(11) == skip
  claim (blend(next, skip, ring, place) ^ blend(next, skip, 0, place)).rotate_right(19) == ring
}
