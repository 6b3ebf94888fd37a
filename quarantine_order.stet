// The order in which the quarantine is read. It's that of the records' numbers, and the links only
// place a record whose number has been destroyed.

import ./runs { group_into_runs }
import ./slots { Number, Slot, Slots }

pub fn list_quarantine(slots: Slots, last_number: Number) -> List<Slot> {
  claim slots.layout.has_all(result)

  var numbered = List<(Number, Slot)>()
  for run in linked_runs(slots) {
    numbers = run.map(slot => believable_number(slots, slot, last_number))

    // A record with no number stays beside its neighbor in the run. A run with none goes last.
    var number = numbers.filter_map(each => each).first() else u64.max_value()
    for i, slot in run {
      number = numbers[i] else number
      numbered.push((number, slot))
    }
  }

  numbered.sort_by(((number, _)) => number)
  numbered.map(((_, slot)) => slot)
}

fn linked_runs(slots: Slots) -> List<List<Slot>> {
  claim every run in result { slots.layout.has_all(run) }

  count = slots.layout.slot_count()
  is_member = List.filled_by(count, slot => slots.is_quarantined(u32(slot)))
  next = List.filled_by(count, slot => {
    target = slots.links(u32(slot)).next
    if target != slot { some(target) } else { none }
  })

  group_into_runs(is_member, next)
}

// A damaged record's number is believed if it could have been given out. `open` only goes by intact
// ones, so `last_number` may be short by as many records as are damaged.
fn believable_number(slots: Slots, slot: Slot, last_number: Number) -> Number? {
  require slots.has(slot)

  number = slots.likely_number(slot)
  if 0 < i128(number) <= i128(last_number) + slots.layout.capacity { number } else { none }
}
