// Finds the runs in an array: the stretches of slots in which each was elected to follow the last.
// A healthy ring is one run, from its head to its tail. Nothing here changes the array, so every
// vote is held on the evidence as it was found.

import ./slots { Links, Ring, Slot, Slots, head, pivot, tail }
import ./vote { Position, SkipIndex, elect, unanimous_choice }

pub data Run { ring: Ring, slots: List<Slot> }

// A slot is disputed if it was in a tie, or if it and another elected the same successor. It's
// settled if it's a head or a tail, or if unanimous votes lead to it from a head.
pub data Election { runs: List<Run>, disputed: Set<Slot>, is_settled: List<Bool> }

// There's an entry for each slot.
type Tally { entries: List<Entry>, disputed: Set<Slot> = Set() }

// `is_certain` says that the vote by which `previous` elected this slot was unanimous.
type Entry {
  ring: Ring? = none,
  previous: Slot? = none,
  is_certain: Bool = false,
  next: Slot? = none,
}

spec fn Tally.fits(self, slots: Slots) -> Bool {
  @entries.size == slots.layout.slot_count() and every entry in @entries {
    (if entry.ring is some(ring) { ring <= slots.layout.lists })
      and if entry.previous is some(previous) { slots.has(previous) }
  }
}

pub fn find_runs(slots: Slots) -> Election {
  claim result.is_settled.size == slots.layout.slot_count()
  claim every run in result.runs {
    run.ring <= slots.layout.lists and slots.layout.has_all(run.slots)
  }

  layout = slots.layout
  skips = SkipIndex(slots)
  var tally = Tally { entries: List.filled(layout.slot_count(), Entry {}) }

  // What's beyond doubt is settled first, so that no split vote can take it for another ring.
  var ends = List<Position>()
  for number in 0..=layout.lists {
    ring = u16(number)
    tally.entries[head(ring)].ring = ring
    tally.entries[tail(ring)].ring = ring
    start = Position { ring, two_back: tail(ring), previous: pivot(ring), current: head(ring) }
    ends.push(tally.extend(slots, skips, start, accepts_split_votes: false))
  }

  is_settled = tally.entries.map(entry => entry.ring is not none)
  for end in ends {
    _ = tally.extend(slots, skips, end, accepts_split_votes: true)
  }

  // Any sealed slot that no head leads to may begin a run that was cut off.
  var followed = Set<Slot>()
  for slot in layout.first_record_slot()..layout.slot_count() {
    if tally.entries[slot].ring is not none { continue }
    var start = position_of(slots, slot) else continue

    // A vote looks at every slot that skips back to `previous`. If any number of runs could say
    // that they begin after one slot, that would take time in proportion to the array's square.
    if start.previous is some(previous) and not followed.add(previous) { start.previous = none }
    tally.entries[slot].ring = start.ring
    _ = tally.extend(slots, skips, start, accepts_split_votes: true)
  }

  var runs = List<Run>()
  is_in_ring = tally.entries.map(entry => entry.ring is not none)
  for run in take group_into_runs(is_in_ring, tally.entries.map(entry => entry.next)) {
    ring = tally.entries[run[0]].ring else never
    runs.push(Run { ring, slots: run })
  }

  Election { runs, disputed: tally.disputed, is_settled }
}

// Holds votes from `start` on, until one fails or the run joins another. Returns where it stopped.
fn Tally.extend(
  edit self,
  slots: Slots,
  skips: SkipIndex,
  start: Position,
  accepts_split_votes: Bool,
) -> Position {
  proved require @fits(slots) and start.fits(slots)
  claim @fits(slots) and result.fits(slots)

  var position = start

  // Each pass claims a slot that no other has, so the slots run out before this range does.
  for _ in 0..@entries.size {
    Position { ring, previous, current, .. } = position
    if current == tail(ring) or @entries[current].next is not none { break }

    unanimous = unanimous_choice(slots, position)
    if unanimous is none and not accepts_split_votes { break }
    next = unanimous else @hold_vote(slots, skips, position) else break
    if not @join(ring, current, next, is_certain: unanimous is not none) { break }
    position = Position { ring, two_back: previous, previous: current, current: next }
  }

  position
}

fn Tally.hold_vote(edit self, slots: Slots, skips: SkipIndex, position: Position) -> Slot? {
  proved require position.fits(slots)
  claim if result is some(next) { slots.has(next) }

  match elect(slots, skips, position) {
    :elected(next) => next
    :no_majority => none
    :tied(rivals) => {
      @disputed.extend(rivals)
      none
    }
  }
}

// Returns false if `next` already has a place.
fn Tally.join(edit self, ring: Ring, current: Slot, next: Slot, is_certain: Bool) -> Bool {
  proved require current < @entries.size and next < @entries.size
  proved require if @entries[next].previous is some(rival) { rival < @entries.size }

  entry = @entries[next]
  if entry.previous is some(rival) {
    // Two slots that elect the same successor are two repairs, so the earlier one is undone.
    if not entry.is_certain {
      @entries[rival].next = none
      @disputed.extend([rival, current])
    }

    return false
  }

  if entry.ring is some(other) and other != ring { return false }
  @entries[current].next = next
  @entries[next] = Entry { ..entry, ring, previous: current, is_certain }
  true
}

// Returns what a sealed slot's own header says of its place, as far as other sealed slots agree.
fn position_of(slots: Slots, slot: Slot) -> Position? {
  links = try slots.sealed_links(slot)
  if links.ring > slots.free_ring() or not is_identity_backed(slots, slot, links) { return none }
  previous = previous_of(slots, slot, links)
  Position { ring: u16(links.ring), two_back: links.skip, previous, current: slot }
}

// Nobody votes for the first slot of a run, so its identity needs a second witness. That's its
// body, or if that's damaged, a slot that it links to.
fn is_identity_backed(slots: Slots, slot: Slot, links: Links) -> Bool {
  require slots.has(slot)

  if slots.body(slot) is some(body) { return body.owner == links.ring }
  [links.next, links.skip].any(
    other => other != slot and slots.sealed_links(other)?.ring == links.ring
  )
}

fn previous_of(slots: Slots, slot: Slot, links: Links) -> Slot? {
  if slots.sealed_links(links.skip) is some(two_back)
      and slots.sealed_links(two_back.next)?.next == slot {
    return two_back.next
  }

  // A damaged slot can't confirm that it comes before this one, so the next slot's word is taken.
  previous = (try slots.sealed_links(links.next)).skip
  if slots.sealed_links(previous) is none { previous } else { none }
}

// Puts each member in exactly one run, following `next` for as long as it leads to a member that
// isn't in one yet.
pub fn group_into_runs(is_member: [Bool], next: [Slot?]) -> List<List<Slot>> {
  require is_member.size == next.size < 1 << 32
  claim every run in result { run.size > 0 and are_all_in(run, is_member) }

  var is_left = copy is_member, is_first = copy is_member
  for slot, target in next {
    if is_member[slot] and target is some(follower) and follower < next.size {
      is_first[follower] = false
    }
  }

  // Whatever the first pass leaves is in a cycle, which the second cuts at its lowest slot.
  var runs = List<List<Slot>>()
  for step in 0..2 * next.size {
    invariant every slot in 0..next.size {
      if is_left[slot] { is_member[slot] }
    }

    first = step % next.size
    if is_left[first] and (is_first[first] or step >= next.size) {
      runs.push(take_run(u32(first), next, edit is_left))
    }
  }

  runs
}

fn take_run(first: Slot, next: [Slot?], edit is_left: [Bool]) -> List<Slot> {
  require is_left.size == next.size
  claim if first < next.size and (old is_left)[first] { result.size > 0 }
  claim are_all_in(result, old is_left)
  claim every slot in 0..next.size {
    if is_left[slot] { (old is_left)[slot] }
  }

  var run = List<Slot>(), slot = first
  while slot < next.size and is_left[slot] {
    decreases is_left.count(left => left)

    is_left[slot] = false
    run.push(slot)
    slot = next[slot] else break
  }

  run
}

spec fn are_all_in(slots: [Slot], is_member: [Bool]) -> Bool {
  every slot in slots { slot < is_member.size and is_member[slot] }
}
