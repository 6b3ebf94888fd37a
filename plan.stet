// Decides what the rings should be, from the runs that the votes found.
//
// If a ring is in pieces, the run from its head goes first and the run to its tail goes last. One
// more run can only go between them. Two more could go in either order, so neither goes in.

import ./findings { Reason }
import ./runs { Election, find_runs }
import ./slots { Ring, Slot, Slots, head, pivot, tail }

// The first stretch begins with the ring's head, and the last ends with its tail and its pivot.
// There's a gap between each stretch and the next.
pub data RingPlan { stretches: List<List<Slot>> }

// Records that have no place in a ring, in the order that the votes gave them.
pub data Strays { list: Int?, reason: Reason, slots: List<Slot> }

// There's a RingPlan for each ring. Each slot is in one of those, or in `strays`, or was in
// quarantine already.
pub data Plan { rings: List<RingPlan>, strays: List<Strays> }

// Returns the slots of a ring in order, without its anchors.
pub fn Plan.records(self, slots: Slots, ring: Ring) -> List<Slot> {
  first_record = slots.layout.first_record_slot()
  @rings[ring].stretches.flat_map(stretch => stretch.filter(slot => slot >= first_record))
}

// A run that was left out of its ring, or a slot that's in no run.
data Leftover { ring: Ring?, reason: Reason, slots: List<Slot> }

pub fn make_plan(slots: Slots) -> Plan {
  layout = slots.layout
  Election { runs, disputed } = find_runs(slots)

  var is_in_run = List.filled(layout.slot_count(), false)
  var runs_by_ring = List.filled(layout.lists + 1, List<List<Slot>>())
  for run in take runs {
    for slot in run.slots { is_in_run[slot] = true }
    runs_by_ring[run.ring].push(run.slots)
  }

  var rings = List<RingPlan>(), leftovers = List<Leftover>()
  for number, pieces in take runs_by_ring {
    rings.push(assemble(slots, u16(number), pieces, disputed, edit leftovers))
  }

  for slot in layout.first_record_slot()..layout.slot_count() {
    if is_in_run[slot] or slots.is_quarantined(slot) { continue }
    reason: Reason = if disputed.has(slot) { :ambiguous } else { :cut_off }
    leftovers.push(Leftover { ring: none, reason, slots: [slot] })
  }

  // The order of free slots means nothing, so any that were left out go straight back in.
  var strays = List<Strays>(), reclaimed = List<Slot>()
  for leftover in leftovers {
    var records = List<Slot>()
    for slot in leftover.slots {
      if is_vacant(slots, slot, leftover.ring) { reclaimed.push(slot) } else { records.push(slot) }
    }

    first = records.first() else continue
    ring = leftover.ring else slots.body(first)?.owner
    list = if ring is some(known) { slots.list_of(known) } else { none }
    strays.push(Strays { list, reason: leftover.reason, slots: records })
  }

  free = slots.free_ring()
  var free_slots = List<Slot>()
  for stretch in rings[free].stretches { free_slots.extend(stretch) }
  free_slots.retain(slot => slot != tail(free) and slot != pivot(free))
  rings[free] = RingPlan { stretches: [free_slots + reclaimed + [tail(free), pivot(free)]] }
  Plan { rings, strays }
}

// Puts a ring's runs in order, and adds those that it can't place to `leftovers`.
fn assemble(
  slots: Slots,
  ring: Ring,
  take pieces: List<List<Slot>>,
  disputed: Set<Slot>,
  edit leftovers: List<Leftover>,
) -> RingPlan {
  has_dispute = pieces.any(piece => piece.any(slot => disputed.has(slot)))
  var front = List<Slot>(), middles = List<List<Slot>>(), back = List<Slot>()
  for piece in take pieces {
    if piece.first() == head(ring) {
      front = piece
    } else if piece.last() == tail(ring) {
      back = piece
    } else {
      middles.push(piece)
    }
  }

  // The run from the head got all the way to the tail, so any others are no part of the list.
  if back.is_empty() {
    for middle in take middles {
      leftovers.push(Leftover { ring, reason: :cut_off, slots: middle })
    }

    return RingPlan { stretches: [front + [pivot(ring)]] }
  }

  var stretches: List<List<Slot>> = [front]
  is_ambiguous = has_dispute or middles.size > 1
  for middle in take middles {
    if is_ambiguous {
      leftovers.push(Leftover { ring, reason: :ambiguous, slots: middle })
    } else if middle.first() is some(first) and follows_damage(slots, first) {
      stretches.push(middle)
    } else {
      leftovers.push(Leftover { ring, reason: :cut_off, slots: middle })
    }
  }

  // To keep a disputed record would be to choose one of the repairs. So would keeping those before
  // it, which the other repair leaves out.
  if back.find_last_where(slot => slot != tail(ring) and disputed.has(slot)) is some(last) {
    undisputed = back.split_off(last + 1)
    leftovers.push(Leftover { ring, reason: :ambiguous, slots: replace(edit back, undisputed) })
  }

  stretches.push(back + [pivot(ring)])
  RingPlan { stretches }
}

// Whether one of the two slots before this one is damaged. If both are sealed and have moved on
// without it, it may be left over from records that were removed.
fn follows_damage(slots: Slots, slot: Slot) -> Bool {
  links = slots.sealed_links(slot) else return false
  two_back = slots.sealed_links(links.skip) else return true
  slots.sealed_links(two_back.next) is none
}

// Whether a slot is known to have no record. One whose body is damaged might have had one.
fn is_vacant(slots: Slots, slot: Slot, ring: Ring?) -> Bool {
  require slots.has(slot)

  if slots.body(slot) is some(body) {
    body.owner == slots.free_ring()
  } else {
    ring == slots.free_ring()
  }
}
