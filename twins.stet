// Twins are intact records of one list that have the same number, so that neither has a known
// place. A lost write can bring back a record whose number has been given out again.

import ./slots { Number, Ring, Slot, Slots }

pub type Twins { numbers: Set<(Number, Ring)> }

pub fn Twins.among(slots: Slots, records: [Slot]) -> Twins {
  proved require slots.layout.has_all(records)

  var all = records.filter_map(slot => slots.body(slot).map(body => (body.number, body.owner)))
  all.sort()
  var numbers = Set<(Number, Ring)>()
  for i in 1..all.size {
    if all[i - 1] == all[i] { numbers.add(all[i]) }
  }

  Twins { numbers }
}

pub fn Twins.in_array(slots: Slots) -> Twins {
  first = slots.layout.first_record_slot()
  Twins.among(slots, List.filled_by(slots.layout.capacity, i => first + u32(i)))
}

pub fn Twins.has(self, ring: Ring, number: Number) -> Bool { @numbers.has((number, ring)) }
