// The order in which the quarantine is read. It's that of the records' numbers, and the links only
// place a record whose number has been destroyed.

import ./quarantine_header { has_quarantine_header }
import ./runs { group_into_runs }
import ./slots { Number, Slot, Slots }

pub fn list_quarantine(slots: Slots, last_number: Number) -> List<Slot> {
  claim slots.layout.has_all(result)

  // Whatever the links say, records whose numbers are known come in that order.
  claim every j in 0..result.size {
    every i in 0..j {
      if believable_number(slots, result[i], last_number) is some(earlier)
          and believable_number(slots, result[j], last_number) is some(later) {
        earlier <= later
      }
    }
  }

  var numbered = List<(Number, Slot)>()
  for run in linked_runs(slots) {
    invariant every each in numbered { is_own(slots, each, last_number) }

    numbers = run.map(slot => believable_number(slots, slot, last_number))

    // A record with no number stays beside its neighbor in the run. A run with none goes last.
    var number = numbers.filter_map(known => known).first() else u64.max_value()
    for i, slot in run {
      number = numbers[i] else number
      numbered.push((number, slot))
    }
  }

  numbered.sort_by(((number, _)) => number)
  numbered.map(((_, slot)) => slot)
}

spec fn is_own(slots: Slots, numbered: (Number, Slot), last_number: Number) -> Bool {
  (number, slot) = numbered
  slots.has(slot) and if believable_number(slots, slot, last_number) is some(own) { own == number }
}

fn linked_runs(slots: Slots) -> List<List<Slot>> {
  claim every run in result { slots.layout.has_all(run) }

  count = slots.layout.slot_count()
  is_member = List.filled_by(count, slot => has_quarantine_header(slots, u32(slot)))
  next = List.filled_by(count, slot => {
    target = slots.links(u32(slot)).next
    if target != slot { some(target) } else { none }
  })

  group_into_runs(is_member, next)
}

// A damaged record's number is believed if it could have been given out. `open` only goes by intact
// ones, so `last_number` may be short by as many records as are damaged.
pub fn believable_number(slots: Slots, slot: Slot, last_number: Number) -> Number? {
  require slots.has(slot)
  claim if slots.body(slot) is some(body) and 0 < body.number <= last_number {
    result == body.number
  }

  number = slots.likely_number(slot)
  if 0 < i128(number) <= i128(last_number) + slots.layout.capacity { number } else { none }
}
