// The proofs about an intact array. None of this is compiled.

part of rings

proof fn fault_is_diagnosed(rings: Rings, slot: Slot) {
  require rings.is_intact(), rings.slots.has(slot), not rings.slots.is_sealed(slot)
  claim rings.fault() == slot and diagnose(rings.slots, slot) == rings.model.links[slot]
  claim rings.slots.links(slot).differences(rings.model.links[slot]) <= 1

  header_is_near(rings.slots, rings.model.links, slot)

  // This is what the diagnosis assumes.
  valid_model_is_healthy(rings.model)
  slot_is_in_place(rings.model, slot)
  one_damaged_field_is_diagnosed(rings.model.links, rings.slots, slot)
}

// What an intact array has at a position of a ring, and at the three after it.
pub proof fn look_around(rings: Rings, ring: Ring, position: Int) {
  claim rings.has_position(ring, position) and rings.has_position(ring, position + 1)
  claim rings.has_position(ring, position + 2) and rings.has_position(ring, position + 3)

  // Each is the same fact, about another position.
  look(rings, ring, position)
  look(rings, ring, position + 1)

  // This one skips back to the first.
  look(rings, ring, position + 2)

  // A removal changes links as far ahead as this.
  look(rings, ring, position + 3)
}

proof fn look(rings: Rings, ring: Ring, position: Int) {
  claim rings.has_position(ring, position)

  members = rings.model.members(ring)

  // The model has the links.
  look_at(rings.model, ring, around(members, position))

  // The bodies agree with it.
  slot_is_not_foreign(
    rings.slots,
    rings.model.links,
    rings.model.slot_at(ring, around(members, position)),
  )
}

pub spec fn Rings.has_position(self, ring: Ring, position: Int) -> Bool {
  members = @model.members(ring)
  at = around(members, position)
  slot = @model.slot_at(ring, at)
  if @has_intact(ring) and -2 <= position <= members.size + 3 {
    @slots.has(slot)
      and (slot >= @slots.layout.first_record_slot()) == (0 <= at < members.size)
      and @model.links_of(slot) == links_at(ring, members, at)
      and (at > members.size or @model.position_of(ring, slot) == at)
      and not @slots.is_foreign(ring, slot)
  }
}

// This is why a record can be found without walking its list.
pub proof fn header_names_its_ring(rings: Rings, ring: Ring, slot: Slot) {
  require rings.has_intact(ring),
    rings.slots.has(slot),
    slot >= rings.slots.layout.first_record_slot()
  claim if rings.fault() != slot {
    (rings.slots.links(slot).ring == ring) == rings.model.members(ring).has(slot)
  }

  header_is_near(rings.slots, rings.model.links, slot)
  look_at(rings.model, ring, rings.model.members(ring).find(slot) else 0)
}

// The headers after the writes of `unlink` and `push`.
spec fn headers_after_move(slots: Slots, removal: Removal, end: End) -> [Header] {
  Removal { previous, target, next, after_next } = removal
  var headers = slots.headers()
  headers = written(slots, headers, previous.slot, Links { ..previous.links, next: next.slot })
  headers = written(slots, headers, next.slot, Links { ..next.links, skip: target.links.skip })
  headers =
    written(slots, headers, after_next.slot, Links { ..after_next.links, skip: previous.slot })
  headers = written(slots, headers, target.slot, Links { ..end.last.links, skip: end.second_last })
  headers = written(slots, headers, end.last.slot, Links { ..end.last.links, next: target.slot })
  headers = written(slots, headers, end.tail.slot, Links { ..end.tail.links, skip: end.last.slot })
  written(slots, headers, end.pivot.slot, Links { ..end.pivot.links, skip: target.slot })
}

spec fn written(slots: Slots, headers: [Header], slot: Slot, links: Links) -> [Header] {
  if slot < headers.size { headers.with_item_at(slot, slots.sealed(slot, links)) } else { headers }
}

proof fn move_keeps_intact(
  before: Rings,
  after: Rings,
  source: Ring,
  position: Int,
  destination: Ring,
) {
  spec slot = before.model.slot_at(source, position)

  require before.is_intact(), before.model.can_move(source, position, destination)
  require after.slots.has_format_of(before.slots),
    after.model == before.model.moved(source, position, destination)
  require after.slots.headers() == headers_after_move(
    before.slots,
    before.model.removal(source, position),
    before.model.end(destination),
  )
  require before.slots.has(slot),
    after.slots.bodies() == before.slots.bodies().with_item_at(slot, after.slots.bodies()[slot])
  require not after.slots.is_foreign(destination, slot), after.quarantined.is_empty()
  require after.numbering == before.numbering
  require intact_number(destination, slot, after.slots.bodies()) == before.numbering.last,
    destination == before.slots.free_ring() or before.has_unused_number()

  claim after.is_intact() and (after.fault() is none or after.fault() == before.fault())

  look_around(before, source, position - 1)
  look_around(before, destination, before.model.members(destination).size - 2)
  moving_keeps_model_valid(before.model, source, position, destination)
  rewriting_keeps_near(before.slots, after.slots, before.model.links, after.model.links)
  prove after.slots.has_nothing_foreign(after.model.links)
  prove every ring: Ring {
    if ring < after.model.layout.lists { after.has_numbered(ring) }
  } by {
    move_keeps_numbers(before, after, source, position, destination, ring)
  }
}

spec fn Rings.has_numbered(self, ring: Ring) -> Bool {
  is_numbered(ring, @model.members(ring), @slots.bodies(), @numbering.mark(ring), @numbering.last)
}

// The number at a position of a list, if it's intact. The head has the one that was last drained.
spec fn Rings.number_at(self, ring: Ring, position: Int) -> Number? {
  if position == -1 { return @numbering.mark(ring) }
  intact_number(ring, try @model.members(ring).get(position), @slots.bodies())
}

proof fn compare_numbers(rings: Rings, ring: Ring, i: Int, j: Int) {
  claim if rings.is_intact() and ring < rings.slots.layout.lists and -1 <= i < j {
    if rings.number_at(ring, i) is some(earlier) and rings.number_at(ring, j) is some(later) {
      earlier < later
    }
  }
}

proof fn move_keeps_numbers(
  before: Rings,
  after: Rings,
  source: Ring,
  position: Int,
  destination: Ring,
  ring: Ring,
) {
  spec slot = before.model.slot_at(source, position)

  require before.is_intact(), before.model.can_move(source, position, destination)
  require after.model == before.model.moved(source, position, destination)
  require before.slots.has(slot),
    after.slots.bodies() == before.slots.bodies().with_item_at(slot, after.slots.bodies()[slot])
  require after.numbering == before.numbering
  require intact_number(destination, slot, after.slots.bodies()) == before.numbering.last,
    destination == before.slots.free_ring() or before.has_unused_number()
  require ring < before.slots.layout.lists

  claim after.has_numbered(ring)

  members = before.model.members(ring)
  look_around(before, source, position)
  prove before.has_numbered(ring)
  prove every i in 0..members.size {
    if members[i] == slot { ring == source and i == position }
  } by {
    look_around(before, ring, i)
  }

  if ring == destination {
    prove is_numbered(
      ring,
      members,
      before.slots.bodies(),
      before.numbering.mark(ring),
      before.numbering.last - 1,
    )
    prove after.model.members(ring) == members + [slot]
  } else if ring == source {
    prove after.model.members(ring) == members.without(position)
  }
}

pub proof fn first_was_oldest(before: Rings, after: Rings, ring: Ring, slot: Slot) {
  require before.is_intact(), ring < before.slots.layout.lists
  require before.model.members(ring).first() == slot
  require intact_number(ring, slot, before.slots.bodies()) is not none
  require after.is_intact(), after.numbering.last == before.numbering.last
  require after.model == before.model.moved(ring, 0, before.slots.free_ring())
  require before.slots.has(slot),
    after.slots.bodies() == before.slots.bodies().with_item_at(slot, after.slots.bodies()[slot])

  claim after.is_all_newer(ring, number_field(before.slots.bodies()[slot]))

  members = before.model.members(ring)
  prove before.has_numbered(ring)

  // So the other records' bodies are as they were.
  prove every i in 1..members.size { members[i] != slot }
}

proof fn draining_keeps_intact(before: Rings, after: Rings, ring: Ring, number: Number) {
  require before.is_all_newer(ring, number), after.model == before.model
  require after.slots.has_format_of(before.slots), after.slots.headers() == before.slots.headers()
  require after.slots.has_payloads_of(before.slots)
  require after.numbering.last == before.numbering.last, after.quarantined.is_empty()
  require every other: Ring {
    after.numbering.mark(other) == before.numbering.mark(other)
      or (other == ring and after.numbering.mark(other) == number)
  }

  claim after.is_intact() and after.fault() == before.fault()

  prove every other: Ring {
    if other < after.model.layout.lists { after.has_numbered(other) }
  } by {
    members = before.model.members(other)
    prove before.has_numbered(other)
    prove every i in 0..members.size { members[i] >= before.slots.layout.first_record_slot() }
  }
}

// A write to a body can take a number away, so long as it doesn't make another.
pub proof fn damage_keeps_numbers(before: Rings, after: Rings, slot: Slot) {
  spec bodies = after.slots.bodies()

  require before.is_intact(),
    after.remembers(before),
    before.slots.has(slot),
    after.slots.has_format_of(before.slots)
  require bodies == before.slots.bodies().with_item_at(slot, bodies[slot])

  claim after.slots.has_new_record(before.slots, slot)
    or are_numbered(after.model, bodies, after.numbering, after.numbering.last)

  if not after.slots.has_new_record(before.slots, slot) {
    prove every ring: Ring {
      if ring < after.model.layout.lists { after.has_numbered(ring) }
    } by {
      members = before.model.members(ring)
      prove before.has_numbered(ring)
      prove every i in 0..members.size { members[i] >= before.slots.layout.first_record_slot() }
    }
  }
}
