// Decides what the rings should be, from the runs that the votes found.
//
// If a ring is in pieces, the run from its head goes first and the run to its tail goes last. One
// more run can only go between them. Two more could go in either order, so neither goes in, unless
// their links say that they're the ring's two ends. No vote backs the order across a gap, so one
// sealed link there is enough to put it in doubt.
//
// That's all that the links can settle. correction.stet then checks each list against its numbers.

import ./correction { Correction, Reading, barred_records, find_correction }
import ./findings { Gap, Reason }
import ./numbering { Numbering }
import ./quarantine_header { has_quarantine_header }
import ./runs { Election, Run, find_runs }
import ./slots { Layout, Number, Ring, Slot, Slots, can_follow, head, pivot, tail }
import ./twins { Twins }

// The first stretch begins with the ring's head, and the last ends with its tail and its pivot.
// There's a gap between each stretch and the next. If the numbers overruled the links, a stale slot
// may have taken the place of a record, and `guessed_gap` says where.
pub data RingPlan { stretches: List<List<Slot>>, guessed_gap: Gap? = none }

// Records that go to quarantine together, in the order that the votes gave them.
pub data Batch { list: Int?, reason: Reason, slots: List<Slot> }

// There's a RingPlan for each ring. Each slot is in one of those, or in `batches`, or was
// in quarantine already.
pub data Plan { rings: List<RingPlan>, batches: List<Batch> }

// How many records of a list a reader has been shown, in a call that isn't over.
pub data Progress { ring: Ring, shown: Size }

pub spec fn RingPlan.fits(self, layout: Layout) -> Bool {
  every stretch in @stretches { layout.has_all(stretch) }
}

pub spec fn Plan.fits(self, layout: Layout) -> Bool {
  @rings.size == layout.lists + 1
    and (every ring in @rings { ring.fits(layout) })
    and every batch in @batches { layout.has_all(batch.slots) }
}

// Returns the ring's slots in order, without its anchors.
pub fn RingPlan.records(self, layout: Layout) -> List<Slot> {
  proved require @fits(layout)
  claim layout.has_all(result)

  var records = List<Slot>()
  for stretch in @stretches {
    for slot in stretch {
      if slot >= layout.first_record_slot() { records.push(slot) }
    }
  }

  records
}

// A run that was left out of its ring, or a slot that's in no run.
data Leftover { ring: Ring?, reason: Reason, slots: List<Slot> }

pub fn make_plan(
  slots: Slots,
  quarantined: Set<Slot>,
  numbering: Numbering,
  reader: Progress?,
) -> Plan {
  claim result.fits(slots.layout)

  layout = slots.layout
  Election { runs, disputed, is_settled } = find_runs(slots)

  in_doubt = doubtfully_free(slots, runs, is_settled)
  var is_in_run = List.filled(layout.slot_count(), false)
  var runs_by_ring = List.filled(layout.lists + 1, List<List<Slot>>())
  for run in take runs {
    var members = run.slots
    members.retain(slot => not in_doubt.has(slot))
    for slot in members { is_in_run[slot] = true }
    runs_by_ring[run.ring].push(members)
  }

  free = slots.free_ring()
  barred = barred_records(slots, quarantined, numbering)
  var rings = List<RingPlan>(), leftovers = List<Leftover>()
  for number, pieces in take runs_by_ring {
    ring = u16(number)
    assembled = assemble(slots, ring, pieces, disputed, edit leftovers)
    voted = without_contradictions(slots, ring, assembled, is_settled, edit leftovers)
    shown = if reader is some(progress) and progress.ring == ring { progress.shown } else { 0 }
    reading = Reading { ring, mark: numbering.mark(ring), shown }
    if ring != free
        and find_correction(slots, voted.records(layout), reading, barred) is some(correction) {
      rings.push(corrected(slots, voted, correction))
      leftovers.push(Leftover { ring, reason: :ambiguous, slots: correction.unplaced })
      leftovers.push(Leftover { ring, reason: :out_of_order, slots: correction.late })
    } else {
      rings.push(voted)
    }
  }

  for slot in layout.first_record_slot()..layout.slot_count() {
    if is_in_run[slot] or (has_quarantine_header(slots, slot) and quarantined.has(slot)) {
      continue
    }

    reason: Reason = if disputed.has(slot) { :ambiguous } else { :cut_off }
    leftovers.push(Leftover { ring: none, reason, slots: [slot] })
  }

  (batches, vacant) = sort_out(slots, quarantined, leftovers)
  rings[free] = with_more_free_slots(slots, rings[free], vacant)
  Plan { rings, batches }
}

// Returns the slots in the free ring's runs that may be damaged records with stale headers. Such a
// slot is only free if sealed links lead to it from one that surely is. If the ring is in pieces,
// no list may link to it either.
fn doubtfully_free(slots: Slots, runs: [Run], is_settled: [Bool]) -> Set<Slot> {
  proved require every run in runs { slots.layout.has_all(run.slots) }
  proved require is_settled.size == slots.layout.slot_count()

  free = slots.free_ring()
  var in_doubt = Set<Slot>()
  for run in runs {
    if run.ring != free { continue }
    in_doubt.extend(run.slots.filter(slot => not is_settled[slot] and not slots.was_freed(slot)))
  }

  if in_doubt.is_empty() { return in_doubt }
  var witnesses = List<Slot>(), claimed = List<Slot>()
  for slot in 0..slots.layout.slot_count() {
    if slots.sealed_links(slot) is some(links) and links.ring < free {
      claimed.extend([links.next, links.skip].filter(target => in_doubt.has(target)))
    } else if is_settled[slot] or slot == pivot(free) or slots.was_freed(slot) {
      witnesses.push(slot)
    }
  }

  // No slot is a witness twice, so they run out before this range does.
  for _ in 0..slots.layout.slot_count() {
    links = slots.sealed_links(witnesses.pop() else break) else continue
    for target in [links.next, links.skip] {
      if links.ring == free and in_doubt.swap_remove(target) { witnesses.push(target) }
    }
  }

  if runs.count(run => run.ring == free) > 1 { in_doubt.extend(claimed) }
  in_doubt
}

// Separates the leftover records from the slots that are only vacant.
fn sort_out(
  slots: Slots,
  quarantined: Set<Slot>,
  leftovers: [Leftover],
) -> (List<Batch>, List<Slot>) {
  proved require every leftover in leftovers { slots.layout.has_all(leftover.slots) }
  claim every batch in result.0 { slots.layout.has_all(batch.slots) }
  claim slots.layout.has_all(result.1)

  var batches = List<Batch>(), vacant = List<Slot>()
  for leftover in leftovers {
    var records = List<Slot>()
    for slot in leftover.slots {
      if is_vacant(slots, slot, leftover.ring) and not quarantined.has(slot) {
        vacant.push(slot)
      } else {
        records.push(slot)
      }
    }

    first = records.first() else continue
    ring = leftover.ring else slots.body(first)?.owner
    list = if ring is some(known) { slots.list_of(known) } else { none }
    batches.push(Batch { list, reason: leftover.reason, slots: records })
  }

  (batches, vacant)
}

// The order of free slots means nothing, so their ring has no gaps, and can take any more.
fn with_more_free_slots(slots: Slots, plan: RingPlan, more: [Slot]) -> RingPlan {
  proved require plan.fits(slots.layout) and slots.layout.has_all(more)
  claim result.fits(slots.layout)

  free = slots.free_ring()
  var order: List<Slot> = [head(free)]
  order.append(plan.records(slots.layout))
  order.extend(more)
  order.extend([tail(free), pivot(free)])
  RingPlan { stretches: [order] }
}

// Puts a ring's runs in order, and adds those that it can't place to `leftovers`.
fn assemble(
  slots: Slots,
  ring: Ring,
  take pieces: List<List<Slot>>,
  disputed: Set<Slot>,
  edit leftovers: List<Leftover>,
) -> RingPlan {
  proved require ring <= slots.layout.lists
  proved require every piece in pieces { slots.layout.has_all(piece) }
  proved require every leftover in leftovers { slots.layout.has_all(leftover.slots) }
  claim result.fits(slots.layout)
  claim every leftover in leftovers { slots.layout.has_all(leftover.slots) }

  has_dispute = pieces.any(piece => piece.any(slot => disputed.has(slot)))
  var front = List<Slot>(), middles = List<List<Slot>>(), back = List<Slot>()
  for piece in take pieces {
    if piece.first() == head(ring) {
      front = piece
    } else if piece.last() == tail(ring) {
      back = piece
    } else {
      middles.push(piece)
    }
  }

  // The run from the head got all the way to the tail, so any others are no part of the list.
  if back.is_empty() {
    for middle in take middles {
      leftovers.push(Leftover { ring, reason: :cut_off, slots: middle })
    }

    return RingPlan { stretches: [front + [pivot(ring)]] }
  }

  var stretches: List<List<Slot>> = [front]
  if are_first_and_last(slots, ring, middles.reversed()) { middles.reverse() }
  is_ambiguous = has_dispute or (middles.size > 1 and not are_first_and_last(slots, ring, middles))
  prove every middle in middles { slots.layout.has_all(middle) }
  for middle in take middles {
    if is_ambiguous {
      leftovers.push(Leftover { ring, reason: :ambiguous, slots: middle })
    } else if middle.first() is some(first) and follows_damage(slots, first) {
      stretches.push(middle)
    } else {
      leftovers.push(Leftover { ring, reason: :cut_off, slots: middle })
    }
  }

  // To keep a disputed record would be to choose one of the repairs. So would keeping those before
  // it, which the other repair leaves out. The tail can be disputed too, but it has to stay.
  if back.find_last_where(slot => disputed.has(slot)) is some(last) {
    undisputed = back.split_off(min(last + 1, back.size - 1))
    leftovers.push(Leftover { ring, reason: :ambiguous, slots: replace(edit back, undisputed) })
  }

  stretches.push(back + [pivot(ring)])
  RingPlan { stretches }
}

// Whether there are just two pieces, and sealed links say that they begin and end the ring.
fn are_first_and_last(slots: Slots, ring: Ring, pieces: [List<Slot>]) -> Bool {
  [[first, ..], [.., last]] = pieces else return false
  slots.sealed_links(first)?.skip == pivot(ring) and slots.sealed_links(last)?.next == tail(ring)
}

// If a link at a gap gives another order, this widens the gap to take in each record that the link
// spans, and any stretch in the middle.
fn without_contradictions(
  slots: Slots,
  ring: Ring,
  take plan: RingPlan,
  is_settled: [Bool],
  edit leftovers: List<Leftover>,
) -> RingPlan {
  proved require plan.fits(slots.layout) and is_settled.size == slots.layout.slot_count()
  proved require every leftover in leftovers { slots.layout.has_all(leftover.slots) }
  claim result.fits(slots.layout)
  claim every leftover in leftovers { slots.layout.has_all(leftover.slots) }

  [front, .., back] = plan.stretches else return plan
  order = plan.stretches.flat_map(stretch => copy stretch)
  after_gaps = plan.stretches[1..].filter_map(stretch => stretch.first())
  [first, .., last] = contradictions(slots, ring, order, after_gaps).sorted() else return plan

  // The settled records have to stay, since a reader may already have been shown them.
  var before = List<Slot>(), in_doubt = List<Slot>(), after = List<Slot>()
  for at, slot in order {
    if at < front.size and (at < first or is_settled[slot]) {
      before.push(slot)
    } else if at >= order.size - back.size
        and (at > last or slot == tail(ring) or slot == pivot(ring)) {
      after.push(slot)
    } else {
      in_doubt.push(slot)
    }
  }

  leftovers.push(Leftover { ring, reason: :ambiguous, slots: in_doubt })
  RingPlan { stretches: [before, after] }
}

// Closing a gap writes over the forward link before it and the two skip links after it. For each of
// those that's sealed and leads somewhere else in `order`, this returns the positions of both ends.
fn contradictions(slots: Slots, ring: Ring, order: [Slot], after_gaps: [Slot]) -> List<Int> {
  var ends = List<Int>()
  for gap in after_gaps.filter_map(slot => order.find(slot)) {
    for at, slot in order {
      if not gap - 1 <= at <= gap + 1 { continue }
      links = slots.sealed_links(slot) else continue
      link = if at < gap { links.next } else { links.skip }
      target = if link == pivot(ring) { -1 } else { order.find(link) else continue }

      // If a record is missing in the gap, a skip link leads just one slot back.
      is_in_place = if at < gap { target == at + 1 } else { at - 2 <= target < at }
      if not is_in_place { ends.extend([at, target]) }
    }
  }

  ends
}

// Takes the records that have to leave out of a list's plan, and moves the others into order.
fn corrected(slots: Slots, plan: RingPlan, correction: Correction) -> RingPlan {
  proved require plan.fits(slots.layout) and correction.fits(slots)
  claim result.fits(slots.layout)

  leaving = Set.of(correction.unplaced + correction.late)
  var stretches = List<List<Slot>>()
  for stretch in plan.stretches {
    kept = stretch.filter(slot => not leaving.has(slot))
    if not kept.is_empty() {
      stretches.push(kept.map(slot => correction.moves.get(slot) else slot))
    }
  }

  RingPlan { stretches, guessed_gap: correction.guessed_gap }
}

// Whether one of the two slots before this one is damaged. If both are sealed and have moved on
// without it, it may be left over from records that were removed.
fn follows_damage(slots: Slots, slot: Slot) -> Bool {
  links = slots.sealed_links(slot) else return false
  two_back = slots.sealed_links(links.skip) else return true
  slots.sealed_links(two_back.next) is none
}

// Whether a slot is known to have no record. One whose body is damaged might have had one.
fn is_vacant(slots: Slots, slot: Slot, ring: Ring?) -> Bool {
  require slots.has(slot)

  if slots.body(slot) is some(body) {
    body.owner == slots.free_ring()
  } else {
    ring == slots.free_ring()
  }
}
