// The proofs about a valid model.

part of model

// Whether a slot can be at a position, going by its number alone.
spec fn fits_position(layout: Layout, members: [Slot], position: Int, slot: Slot) -> Bool {
  slot < layout.slot_count()
    and (slot >= layout.first_record_slot()) == (0 <= position < members.size)
}

proof fn ring_has_position(
  layout: Layout,
  links: [Links],
  ring: Ring,
  members: [Slot],
  position: Int,
) {
  require ring <= layout.lists,
    is_ring(layout, links, ring, members),
    -1 <= position < members.size + 2

  spec slot = slot_at(ring, members, position)

  claim fits_position(layout, members, position, slot)
  claim slot < links.size and links[slot] == links_at(ring, members, position)
}

proof fn positions_are_apart(
  layout: Layout,
  links: [Links],
  ring: Ring,
  members: [Slot],
  a: Int,
  b: Int,
) {
  require ring <= layout.lists, is_ring(layout, links, ring, members)
  claim if -1 <= a < members.size + 2 and -1 <= b < members.size + 2 and a != b {
    slot_at(ring, members, a) != slot_at(ring, members, b)
  }
}

proof fn valid_model_has_ring(model: Model, ring: Ring) {
  require model.is_valid(), ring <= model.layout.lists
  claim model.links.size == model.layout.slot_count() and model.rings.size == model.layout.lists + 1
  claim is_ring(model.layout, model.links, ring, model.members(ring))
}

// What a valid model says of one position in a ring.
pub proof fn look_at(model: Model, ring: Ring, position: Int) {
  spec members = model.members(ring)
  spec slot = model.slot_at(ring, position)

  claim if model.is_valid() and ring <= model.layout.lists and -1 <= position < members.size + 2 {
    slot < model.layout.slot_count()
      and (slot >= model.layout.first_record_slot()) == (0 <= position < members.size)
      and model.links_of(slot) == links_at(ring, members, position)
      and (position > members.size or model.position_of(ring, slot) == position)
  }
}

// Returns the ring that a slot is in, and its position there.
pub spec fn Model.place_of(self, slot: Slot) -> (Ring, Int) {
  if slot >= @layout.first_record_slot() {
    ring = u16.wrap(@links_of(slot).ring)
    return (ring, @members(ring).find(slot) else 0)
  }

  ring = u16(slot / 3)
  (ring, if slot == head(ring) { -1 } else { @members(ring).size + Int(slot == pivot(ring)) })
}

pub proof fn every_slot_has_a_place(model: Model, slot: Slot) {
  require model.is_valid(), slot < model.layout.slot_count()

  spec (ring, position) = (model.place_of(slot).0, model.place_of(slot).1)

  claim ring <= model.layout.lists and -1 <= position < model.members(ring).size + 2
  claim model.slot_at(ring, position) == slot
}

pub proof fn ring_fits(model: Model, ring: Ring) {
  claim if model.is_valid() and ring <= model.layout.lists {
    model.members(ring).size <= model.layout.capacity
  }

  if model.is_valid() and ring <= model.layout.lists {
    pigeonhole_in_range(
      model.members(ring),
      slot => Int(slot),
      model.layout.first_record_slot(),
      model.layout.slot_count(),
    )
  }
}

// The position that's some steps along a ring, as one from its head to its pivot.
pub spec fn around(members: [Slot], position: Int) -> Int {
  if position < -1 {
    position + members.size + 3
  } else if position >= members.size + 2 {
    position - members.size - 3
  } else {
    position
  }
}

pub proof fn slot_is_in_place(model: Model, slot: Slot) {
  require model.is_valid(), slot < model.layout.slot_count()
  claim is_in_place(model.links, slot) and model.links[slot].ring <= model.layout.lists

  (ring, position) = model.place_of(slot)
  members = model.members(ring)
  ring_has_position(model.layout, model.links, ring, members, position)
  ring_has_position(model.layout, model.links, ring, members, around(members, position - 2))
  ring_has_position(model.layout, model.links, ring, members, around(members, position - 1))
  ring_has_position(model.layout, model.links, ring, members, around(members, position + 2))
}

// So the diagnosis of a damaged field is right in any array that has a valid model.
pub proof fn valid_model_is_healthy(model: Model) {
  require model.is_valid()
  claim is_healthy(model.links)

  prove every slot: Slot {
    if slot < model.links.size { is_in_place(model.links, slot) }
  } by {
    slot_is_in_place(model, slot)
  }
}

// Whether two sets of links differ only in slots that were in the ring, which stay there.
spec fn differ_within(before: [Links], after: [Links], ring: Ring) -> Bool {
  after.size == before.size and every slot in 0..before.size {
    after[slot].ring == before[slot].ring
      and (before[slot].ring == ring or after[slot] == before[slot])
  }
}

proof fn unlinking_keeps_position(
  layout: Layout,
  links: [Links],
  ring: Ring,
  members: [Slot],
  gone: Int,
  position: Int,
) {
  require ring <= layout.lists, is_ring(layout, links, ring, members), 0 <= gone < members.size
  require -1 <= position < members.size + 1
  claim is_linked(unlinked(links, ring, members, gone), ring, members.without(gone), position)

  former = if position < gone { position } else { position + 1 }
  ring_has_position(layout, links, ring, members, former)
  positions_are_apart(layout, links, ring, members, former, gone - 1)
}

proof fn unlinking_keeps_ring(
  layout: Layout,
  links: [Links],
  ring: Ring,
  members: [Slot],
  gone: Int,
) {
  require ring <= layout.lists, is_ring(layout, links, ring, members), 0 <= gone < members.size

  spec after = unlinked(links, ring, members, gone)

  claim is_ring(layout, after, ring, members.without(gone))
  claim differ_within(links, after, ring)
  claim not members.without(gone).has(members[gone])

  prove every position in -1..members.size + 1 {
    is_linked(after, ring, members.without(gone), position)
  } by {
    unlinking_keeps_position(layout, links, ring, members, gone, position)
  }
}

spec fn can_push(layout: Layout, links: [Links], ring: Ring, members: [Slot], slot: Slot) -> Bool {
  ring <= layout.lists
    and is_ring(layout, links, ring, members)
    and layout.first_record_slot() <= slot < links.size == layout.slot_count()
    and links[slot].ring != ring
}

proof fn pushing_keeps_ring(
  layout: Layout,
  links: [Links],
  ring: Ring,
  members: [Slot],
  slot: Slot,
) {
  require can_push(layout, links, ring, members, slot)

  spec after = pushed(links, ring, members, slot)

  claim is_ring(layout, after, ring, members + [slot])
  claim after.size == links.size and after[slot].ring == ring
  claim differ_within(links.with_item_at(slot, after[slot]), after, ring)
}

// A ring only depends on its own slots' links.
proof fn ring_is_left_alone(
  layout: Layout,
  before: [Links],
  after: [Links],
  ring: Ring,
  members: [Slot],
  moved: Slot,
) {
  require ring <= layout.lists, is_ring(layout, before, ring, members), after.size == before.size
  require moved >= layout.first_record_slot(),
    moved < before.size,
    before[moved].ring != ring or not members.has(moved)
  require every slot in 0..before.size {
    if slot != moved and before[slot].ring == ring { after[slot] == before[slot] }
  }

  claim is_ring(layout, after, ring, members)
}

pub spec fn Model.can_move(self, source: Ring, position: Int, destination: Ring) -> Bool {
  @is_valid()
    and source != destination
    and source <= @layout.lists
    and destination <= @layout.lists
    and 0 <= position < @members(source).size
}

pub proof fn moving_keeps_model_valid(
  before: Model,
  source: Ring,
  position: Int,
  destination: Ring,
) {
  require before.can_move(source, position, destination)

  spec after = before.moved(source, position, destination)
  spec moved = before.slot_at(source, position)

  claim after.is_valid() and after.links.size == before.links.size
  claim every slot in 0..before.links.size {
    after.links[slot].ring == if slot == moved { u32(destination) } else { before.links[slot].ring }
  }

  layout = before.layout
  (from, to) = (before.members(source), before.members(destination))
  valid_model_has_ring(before, source)
  ring_has_position(layout, before.links, source, from, position)

  between = unlinked(before.links, source, from, position)
  unlinking_keeps_ring(layout, before.links, source, from, position)
  ring_is_left_alone(layout, before.links, between, destination, to, moved)
  pushing_keeps_ring(layout, between, destination, to, moved)
  ring_is_left_alone(layout, between, after.links, source, from.without(position), moved)

  prove every ring in 0..after.rings.size {
    is_ring(layout, after.links, u16(ring), after.rings[ring])
  } by {
    if ring != source and ring != destination {
      valid_model_has_ring(before, u16(ring))
      ring_is_left_alone(layout, before.links, after.links, u16(ring), before.rings[ring], moved)
    }
  }

  prove every slot in layout.first_record_slot()..layout.slot_count() {
    after.rings.get(after.links[slot].ring) is some(members) and members.has(slot)
  }
}

pub proof fn blank_model_is_valid(layout: Layout) {
  spec model = Model.blank(layout)

  claim model.is_valid()

  prove every ring in 0..model.rings.size {
    is_ring(layout, model.links, u16(ring), model.rings[ring])
  }
}
