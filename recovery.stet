// Decides which records in quarantine can go back to their lists, and where. It goes by their
// bodies alone, which no damage to a header can change.

import ./numbering { Numbering }
import ./quarantine_order { believable_number }
import ./slots { Number, Ring, Slot, Slots, intact_number, number_field }
import ./twins { Twins }

// A record gets the first of these that applies. All but the last leave it in quarantine.
pub type Outcome = damaged | no_known_place | too_late | declined | put_back

// What became of a record that was in quarantine.
pub data Recovery { slot: Int, outcome: Outcome }

// Returns why a record in quarantine can't go back, or none if it can.
pub fn obstacle(slots: Slots, slot: Slot, numbering: Numbering, twins: Twins) -> Outcome? {
  require slots.has(slot)

  body = slots.body(slot) else return :damaged
  if slots.list_of(body.owner) is none { return :damaged }
  if body.number <= numbering.last_unplaced or twins.has(body.owner, body.number) {
    return :no_known_place
  }

  if body.number <= numbering.mark(body.owner) { :too_late } else { none }
}

// Merges records into their list. They have to be in the order of their numbers.
pub fn merge(
  slots: Slots,
  ring: Ring,
  members: [Slot],
  returning: [Slot],
  last_number: Number,
) -> List<Slot> {
  proved require slots.layout.has_all(members) and slots.layout.has_all(returning)
  claim slots.layout.has_all(result)

  // No record is lost or doubled, and no damaged number can put two intact ones out of order.
  claim is_permutation(result, members + returning)
  spec is_sorted = are_in_order(slots, ring, members) and are_sorted(slots, returning)
  claim if is_sorted { are_in_order(slots, ring, result) }

  limits = limits_of(slots, ring, members, last_number)
  var merged = List<Slot>(), placed = 0
  for at, member in members {
    invariant 0 <= placed <= returning.size
      and is_permutation(merged, members[..at] + returning[..placed])
    invariant if is_sorted {
      are_in_order(slots, ring, merged)
        and precede(slots, ring, merged, members[at..])
        and precede(slots, ring, merged, returning[placed..])
    }

    while placed < returning.size and slots.stored_number(returning[placed]) < limits[at] {
      invariant 0 <= placed <= returning.size
        and is_permutation(merged, members[..at] + returning[..placed])
      invariant if is_sorted {
        are_in_order(slots, ring, merged)
          and precede(slots, ring, merged, members[at..])
          and precede(slots, ring, merged, returning[placed..])
      }

      merged.push(returning[placed])
      placed += 1
    }

    merged.push(member)
  }

  merged + returning[placed..]
}

spec fn are_sorted(slots: Slots, records: [Slot]) -> Bool {
  slots.layout.has_all(records) and every j in 0..records.size {
    every i in 0..j {
      number_field(slots.bodies()[records[i]]) <= number_field(slots.bodies()[records[j]])
    }
  }
}

spec fn are_in_order(slots: Slots, ring: Ring, records: [Slot]) -> Bool {
  every j in 0..records.size {
    every i in 0..j { may_precede(slots, ring, records[i], records[j]) }
  }
}

spec fn precede(slots: Slots, ring: Ring, earlier: [Slot], later: [Slot]) -> Bool {
  every a in earlier {
    every b in later { may_precede(slots, ring, a, b) }
  }
}

spec fn may_precede(slots: Slots, ring: Ring, a: Slot, b: Slot) -> Bool {
  if intact_number(ring, a, slots.bodies()) is some(earlier)
      and intact_number(ring, b, slots.bodies()) is some(later) {
    earlier <= later
  }
}

// A record goes just before the first member whose limit is above its number. A damaged member's
// limit is no higher than the next intact one's, or it could draw a record ahead of an older one.
fn limits_of(slots: Slots, ring: Ring, members: [Slot], last_number: Number) -> List<Number> {
  proved require slots.layout.has_all(members)
  claim result.size == members.size
  claim every j in 0..members.size {
    if intact_number(ring, members[j], slots.bodies()) is some(number) {
      result[j] == number
        and if are_in_order(slots, ring, members) {
          every i in 0..j { result[i] <= number }
        }
    }
  }

  var limits = List.filled(members.size, u64(0)), next_intact = u64.max_value()
  for at, slot in reverse members {
    invariant every j in at..members.size {
      if intact_number(ring, members[j], slots.bodies()) is some(number) {
        limits[j] == number
          and if are_in_order(slots, ring, members) {
            next_intact <= number and every i in at..j { limits[i] <= number }
          }
      }
    }

    if slots.number_in(ring, slot) is some(number) {
      next_intact = number
      limits[at] = number
    } else if believable_number(slots, slot, last_number) is some(number) {
      limits[at] = min(number, next_intact)
    }
  }

  limits
}
