// The proofs about the records of an intact array. None of this is compiled.

part of mending

proof fn move_carries_one_record(
  before: Arena,
  after: Arena,
  source: Ring,
  position: Int,
  destination: Ring,
) {
  spec slot = before.rings.model.slot_at(source, position)

  require before.is_intact(), before.rings.model.can_move(source, position, destination)
  require after.layout() == before.layout(),
    after.rings.model == before.rings.model.moved(source, position, destination)
  require slot < before.bodies().size,
    after.bodies() == before.bodies().with_item_at(slot, after.bodies()[slot])

  claim after.records(source) == before.records(source).without(position)
  claim after.records(destination)
    == before.records(destination) + [record_in(destination, slot, after.bodies()[slot])]
  claim every ring: Ring {
    if ring <= before.layout().lists and ring != source and ring != destination {
      after.records(ring) == before.records(ring)
    }
  }

  look_around(before.rings, source, position)
  prove every ring: Ring {
    every i in 0..before.rings.model.members(ring).size {
      if ring <= before.layout().lists and before.rings.model.members(ring)[i] == slot {
        ring == source and i == position
      }
    }
  } by {
    look_around(before.rings, ring, i)
  }
}

// A write to an anchor's body changes no list.
proof fn anchors_have_no_record(before: Arena, after: Arena) {
  require before.is_intact(),
    after.layout() == before.layout(),
    after.rings.model == before.rings.model
  require after.has_payloads_of(before)
  claim after.lists() == before.lists()

  prove every ring: Ring {
    if ring < before.layout().lists { after.records(ring) == before.records(ring) }
  }
}

spec fn records_asked() -> [Record] {
  ask.calls.filter_map(call => call.result).map(answer => answer.record)
}

spec fn records_kept() -> [Record] {
  ask.calls
    .filter_map(call => call.result)
    .filter(answer => answer.is_kept)
    .map(answer => answer.record)
}

// Whether the array is intact, and a cursor is up to date at a list's head or one of its records.
spec fn Arena.is_sweeping(self, ring: Ring, cursor: Cursor) -> Bool {
  opaque

  ring < @layout().lists and @rings.is_before_tail(ring, cursor)
}

// The records up to the cursor, and those after it.
spec fn Arena.behind(self, ring: Ring, cursor: Cursor) -> [Record] {
  opaque

  @records(ring).first_items(max(@rings.model.position_of(ring, cursor.at.slot) + 1, 0))
}

spec fn Arena.ahead(self, ring: Ring, cursor: Cursor) -> [Record] {
  opaque

  @records(ring)[@behind(ring, cursor).size..]
}

// Whether only this list has changed, and it has given up its slots as room.
spec fn Arena.differs_in_list(self, before: Arena, ring: Ring) -> Bool {
  @is_no_worse_than(before)
    and @other_lists(ring) == before.other_lists(ring)
    and @room() + @records(ring).size == before.room() + before.records(ring).size
}

spec fn Arena.other_lists(self, ring: Ring) -> [[Record]] {
  opaque

  if ring < @layout().lists { @lists().with_item_at(ring, []) } else { @lists() }
}

proof fn cursor_splits_list(arena: Arena, ring: Ring, cursor: Cursor) {
  spec ahead = arena.ahead(ring, cursor)
  spec slot = cursor.ahead.slot

  claim if arena.is_sweeping(ring, cursor) {
    arena.lists() == arena.other_lists(ring).with_item_at(ring, arena.records(ring))
      and arena.records(ring) == arena.behind(ring, cursor) + ahead
      and ahead.is_empty() == (slot == tail(ring))
      and arena.rings.slots.has(slot)
      and (ahead.is_empty() or ahead[0] == record_in(ring, slot, arena.bodies()[slot]))
  }
}

// Whether the only difference is in one field of one header, counting the fields from 0.
internal spec fn Arena.differs_in_field(self, before: Arena, slot: Slot, field: Int) -> Bool {
  @rings.remembers(before.rings) and @rings.slots.differs_in_field(before.rings.slots, slot, field)
}

internal proof fn one_stray_write_is_one_fault(
  before: Arena,
  after: Arena,
  slot: Slot,
  field: Int,
) {
  require before.is_intact(), before.fault() is none, after.differs_in_field(before, slot, field)
  claim after.is_intact() and after.has_same_records(before)

  stray_write_is_near(before.rings.slots, after.rings.slots, before.rings.model.links, slot, field)
}

internal spec fn Arena.differs_in_body(self, before: Arena, slot: Slot) -> Bool {
  @rings.remembers(before.rings) and @rings.slots.differs_in_body(before.rings.slots, slot)
}

internal spec fn Arena.has_new_record(self, before: Arena, slot: Slot) -> Bool {
  @rings.slots.has_new_record(before.rings.slots, slot)
}

internal spec fn Arena.has_numbers_left(self) -> Bool {
  @rings.numbering.has_numbers_left(@rings.slots)
}

internal proof fn damaged_body_is_no_fault(before: Arena, after: Arena, slot: Slot) {
  require before.is_intact(), after.differs_in_body(before, slot)
  claim after.has_new_record(before, slot) or after.is_no_worse_than(before)

  body_write_stays_in_body(before.rings.slots, after.rings.slots, slot)
  damage_keeps_numbers(before.rings, after.rings, slot)
}

proof fn record_is_found_by_slot(arena: Arena, ring: Ring, slot: Int) {
  require ring < arena.layout().lists

  spec found = arena.lists()[ring].first_where(record => record.slot == slot)

  claim (found is not none) == any member in arena.rings.model.members(ring) { member == slot }
  claim if found is some(record) and 0 <= slot < arena.layout().slot_count() {
    record == record_in(ring, u32(slot), arena.bodies()[slot])
  }
}

proof fn change_is_no_fault(before: Arena, after: Arena, slot: Slot, offset: Int, bytes: [u8]) {
  spec (was, now) = (before.rings.slots, after.rings.slots)

  require before.is_intact(), after.rings.remembers(before.rings), was.has(slot)
  require now.has_format_of(was), now.headers() == was.headers()
  require now.bodies() == was.bodies().with_item_at(slot, now.bodies()[slot])
  require is_change(slot, was.bodies()[slot], now.bodies()[slot], offset, bytes)

  claim after.is_intact() and after.fault() == before.fault()

  damage_keeps_numbers(before.rings, after.rings, slot)
}

// An intact array with no fault has just one set of bytes for its records.
internal proof fn whole_arrays_are_equal(a: Arena, b: Arena) {
  require a.is_intact(), b.is_intact(), a.fault() is none, b.fault() is none, b.has_same_records(a)
  claim a.bytes() == b.bytes()

  same_parts_are_same_bytes(a.rings.slots, b.rings.slots)
}
