// The terms that the claims about the rings use. None of this is compiled.

part of rings

// Whether the array is what the model says, but for one field of one header at the most. Payloads
// may be damaged too.
pub spec fn Rings.is_intact(self) -> Bool {
  @model.is_valid()
    and @model.layout == @slots.layout
    and @slots.is_near(@model.links)
    and @slots.has_nothing_foreign(@model.links)
    and @quarantined.is_empty()
    and are_numbered(@model, @slots.bodies(), @numbering, @numbering.last)
}

// The slot that has that field.
pub spec fn Rings.fault(self) -> Int? { @slots.fault(@model.links) }

// Whether the intact numbers of each list rise, from where it has been drained to `last` at the
// most.
spec fn are_numbered(model: Model, bodies: [[u8]], numbering: Numbering, last: Number) -> Bool {
  opaque

  every ring: Ring {
    if ring < model.layout.lists {
      is_numbered(ring, model.members(ring), bodies, numbering.mark(ring), last)
    }
  }
}

spec fn is_numbered(
  ring: Ring,
  members: [Slot],
  bodies: [[u8]],
  drained: Number,
  last: Number,
) -> Bool {
  opaque

  drained <= last and every j in 0..members.size {
    if intact_number(ring, members[j], bodies) is some(later) {
      drained < later <= last and every i in 0..j {
        if intact_number(ring, members[i], bodies) is some(earlier) { earlier < later }
      }
    }
  }
}

// Whether all that's kept outside the array, and that an intact one depends on, is as it was.
pub spec fn Rings.remembers(self, before: Rings) -> Bool {
  @model == before.model and @numbering == before.numbering and @quarantined == before.quarantined
}

// What's kept by each call that only follows links. It changes no body. If the array is intact, it
// stays so, and the call either leaves the fault alone, or repairs it and says so.
pub spec fn Rings.is_read_from(self, before: Rings) -> Bool {
  @slots.bodies() == before.slots.bodies()
    and if before.is_intact() {
      @is_intact()
        and if @fault() == before.fault() {
          @findings == before.findings
        } else {
          @fault() is none
            and @findings.last() is some(:repaired(repair))
            and repair.slot == before.fault()
            and @findings == before.findings + [:repaired(repair)]
        }
    }
}

// Whether the array is intact, and has this ring.
pub spec fn Rings.has_intact(self, ring: Ring) -> Bool {
  @is_intact() and ring <= @slots.layout.lists
}

// Whether the array is intact, and a cursor is up to date at the ring's head or one of its members.
pub spec fn Rings.is_before_tail(self, ring: Ring, cursor: Cursor) -> Bool {
  position = @model.position_of(ring, cursor.at.slot)
  @has_intact(ring)
    and -1 <= position < @model.members(ring).size
    and cursor == @model.cursor(ring, position)
}

pub spec fn Rings.is_in_list(self, ring: Ring, cursor: Cursor) -> Bool {
  ring < @slots.layout.lists and @is_before_tail(ring, cursor)
}

// Whether the array is intact, and the two ends of a move are up to date.
pub spec fn Rings.can_move(self, removal: Removal, end: End, destination: Ring) -> Bool {
  source = u16.wrap(removal.target.links.ring)
  position = @model.position_of(source, removal.target.slot)
  @is_intact()
    and @model.can_move(source, position, destination)
    and removal == @model.removal(source, position)
    and end == @model.end(destination)
    and (destination == @slots.free_ring() or @has_unused_number())
}

// Whether no list has a record with the last number.
pub spec fn Rings.has_unused_number(self) -> Bool {
  @numbering.last > 0 and are_numbered(@model, @slots.bodies(), @numbering, @numbering.last - 1)
}

// Whether a slot has an intact record that its list has been drained of.
pub spec fn Rings.has_taken(self, ring: Ring, slot: Slot) -> Bool {
  ring < @slots.layout.lists
    and slot != tail(ring)
    and intact_number(ring, slot, @slots.bodies()) is some(number)
    and 0 < number <= @numbering.mark(ring)
}

// Whether the array is intact, and a list only has records that are newer than this number.
pub spec fn Rings.is_all_newer(self, ring: Ring, number: Number) -> Bool {
  @is_intact() and is_numbered(ring, @model.members(ring), @slots.bodies(), number, @numbering.last)
}

// Whether a list's record has a free slot's body, as it would if the write of its own were lost.
pub spec fn Rings.has_freed_body(self, slot: Int) -> Bool {
  u32.of(slot) is some(member)
    and @model.links_of(member).ring < @slots.layout.lists
    and intact_number(@slots.free_ring(), member, @slots.bodies()) is not none
}
