// The proofs about an intact array. None of this is compiled.

part of rings

proof fn fault_is_diagnosed(rings: Rings, slot: Slot) {
  require rings.is_intact(), rings.slots.has(slot), not rings.slots.is_sealed(slot)
  claim rings.fault() == slot and diagnose(rings.slots, slot) == rings.model.links[slot]
  claim rings.slots.links(slot).differences(rings.model.links[slot]) <= 1

  header_is_near(rings.slots, rings.model.links, slot)
  valid_model_is_healthy(rings.model)
  slot_is_in_place(rings.model, slot)
  one_damaged_field_is_diagnosed(rings.model.links, rings.slots, slot)
}

// What an intact array has at a position of a ring, and at the three after it.
pub proof fn look_around(rings: Rings, ring: Ring, position: Int) {
  claim rings.has_position(ring, position) and rings.has_position(ring, position + 1)
  claim rings.has_position(ring, position + 2) and rings.has_position(ring, position + 3)

  look(rings, ring, position)
  look(rings, ring, position + 1)
  look(rings, ring, position + 2)
  look(rings, ring, position + 3)
}

proof fn look(rings: Rings, ring: Ring, position: Int) {
  claim rings.has_position(ring, position)

  members = rings.model.members(ring)
  look_at(rings.model, ring, around(members, position))
  slot_is_not_foreign(
    rings.slots,
    rings.model.links,
    rings.model.slot_at(ring, around(members, position)),
  )
}

pub spec fn Rings.has_position(self, ring: Ring, position: Int) -> Bool {
  members = @model.members(ring)
  at = around(members, position)
  slot = @model.slot_at(ring, at)
  if @has_intact(ring) and -2 <= position <= members.size + 3 {
    @slots.has(slot)
      and (slot >= @slots.layout.first_record_slot()) == (0 <= at < members.size)
      and @model.links_of(slot) == links_at(ring, members, at)
      and (at > members.size or @model.position_of(ring, slot) == at)
      and not @slots.is_foreign(ring, slot)
  }
}
