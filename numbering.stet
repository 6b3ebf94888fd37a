// The sequence numbers that an arena keeps outside its array, and how they're saved and read back.
//
// A mark is a number that a ring's anchors save. A list's mark says how far it has been drained,
// and the free ring's is `last_unplaced`.

import ./slots { Number, Ring, Slots, number_field }

// `last` is the highest number that has been given out. Those up to `last_unplaced` went to an old
// array's quarantine, and say nothing of a record's age.
pub type Numbering {
  pub readonly last: Number = 0,
  pub readonly last_unplaced: Number = 0,
  drained: List<Number> = [],
}

pub fn Numbering.new() -> Numbering { Numbering {} }

// A list's mark, which is the number of the last intact record that `remove_first` took from it. A
// record that's no newer can't be shown any more, since it or a later one has been already.
pub inline fn Numbering.mark(self, ring: Ring) -> Number { @drained.get(ring) else 0 }

pub inline fn Numbering.raise_mark(edit self, ring: Ring, number: Number) {
  claim every other: Ring {
    @mark(other)
      == if other == ring { max((old self).mark(ring), number) } else { (old self).mark(other) }
  }

  if ring >= @drained.size { @drained.grow_to(Int(ring) + 1, 0) }
  @drained[ring] = max(@drained[ring], number)
}

// Whether the numbers haven't run out, which takes 2^64 records. Until it has given one out, an
// arena goes by what's in its array.
pub spec fn Numbering.has_numbers_left(self, slots: Slots) -> Bool {
  @last < u64.max_value()
    and (@last > 0 or every body in slots.bodies() { number_field(body) < u64.max_value() })
}

// Moves `last` on to a number that no record has had.
pub inline fn Numbering.draw(edit self, slots: Slots) {
  // A saved array may have been copied into a new arena.
  if @last == 0 { @catch_up(slots) }
  @last += 1
}

// Learns what the array says, and then writes every copy of each mark, so that the array can afford
// to lose an anchor again.
pub fn Numbering.reconcile(edit self, edit slots: Slots) {
  claim slots.has_payloads_of(old slots)

  @catch_up(slots)
  @save_marks(edit slots)
}

// Notes that no record with a number so far has a known place.
pub fn Numbering.end_unplaced(edit self, edit slots: Slots) {
  @last_unplaced = @last
  for list in 0..slots.layout.lists { @raise_mark(u16(list), @last_unplaced) }
  @save_marks(edit slots)
}

// Raises each number to what the array says. A free slot has the last number as of when it was
// freed, so that isn't lost as records go.
fn Numbering.catch_up(edit self, slots: Slots) {
  claim every ring: Ring { @mark(ring) <= max((old self).mark(ring), @last) }
  claim if old @last == 0 and (old self).has_numbers_left(slots) { @last < u64.max_value() }

  for slot in reverse 0..slots.layout.slot_count() {
    if slots.stored_number(slot) > @last and slots.body(slot) is some(body) { @last = body.number }
  }

  // An old array's quarantine has the lowest numbers. Each list counts as drained of those, which
  // keeps them out of it.
  unplaced = slots.mark(slots.free_ring())
  @last_unplaced = max(@last_unplaced, unplaced)
  for list in 0..slots.layout.lists {
    number = max(slots.mark(u16(list)), unplaced)
    @raise_mark(u16(list), number)
    @last = max(@last, number)
  }
}

fn Numbering.save_marks(self, edit slots: Slots) {
  claim slots.has_payloads_of(old slots)

  for list in 0..slots.layout.lists {
    number = @mark(u16(list))
    if number > 0 { slots.set_mark(u16(list), number) }
  }

  if @last_unplaced > 0 { slots.set_mark(slots.free_ring(), @last_unplaced) }
}
