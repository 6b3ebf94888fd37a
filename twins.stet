// Twins are intact records of one list that have the same number, so that neither has a known
// place. A lost write can bring back a record whose number has been given out again.

import ./slots { Number, Ring, Slot, Slots }

pub type Twins { numbers: Set<(Number, Ring)> }

pub fn Twins.among(slots: Slots, records: [Slot]) -> Twins {
  proved require slots.layout.has_all(records)

  // Few numbers are ever repeated, and the others need no checksum.
  repeated = repeats_in(records.map(slot => slots.stored_number(slot)))
  if repeated.is_empty() { return Twins { numbers: Set() } }

  var seen = Set<(Number, Ring)>(), numbers = Set<(Number, Ring)>()
  for slot in records {
    if not repeated.has(slots.stored_number(slot)) { continue }
    body = slots.body(slot) else continue
    key = (body.number, body.owner)
    if not seen.add(key) { numbers.add(key) }
  }

  Twins { numbers }
}

pub fn Twins.in_array(slots: Slots) -> Twins {
  var in_use = List<Slot>()
  for slot in slots.layout.first_record_slot()..slots.layout.slot_count() {
    if slots.stored_owner(slot) != slots.free_ring() { in_use.push(slot) }
  }

  Twins.among(slots, in_use)
}

pub fn Twins.has(self, ring: Ring, number: Number) -> Bool { @numbers.has((number, ring)) }

fn repeats_in(take numbers: List<Number>) -> Set<Number> {
  numbers.sort()
  var repeated = Set<Number>()
  for i in 1..numbers.size {
    if numbers[i - 1] == numbers[i] { repeated.add(numbers[i]) }
  }

  repeated
}
