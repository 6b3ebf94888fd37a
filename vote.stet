// The vote on which slot comes next. Take five slots in a row, P C N F G, where the ring is known
// as far as C. Three witnesses can say that N is next:
//
//   behind  C does, by its forward link or, if its seal is broken, by the link in that seal
//   itself  N does, by skipping back to P and having the ring's identity
//   ahead   a slot F that skips back to C does, if N links to F or F's successor G skips back to N
//
// No link speaks for two of those witnesses. So one damaged link leaves the true N with at least
// two votes, and gives no other slot more than one. Two stray writes can happen to agree, so the
// winner also needs a vote that's backed by a seal, or else every link around it to agree.

import ./quarantine_header { seems_quarantined }
import ./slots { Links, Ring, Slot, Slots }

// What's known of a ring where the vote is held. At the start of a stretch that has been cut off,
// the slots before the current one may be unknown.
pub data Position { ring: Ring, two_back: Slot?, previous: Slot?, current: Slot }

pub spec fn Position.fits(self, slots: Slots) -> Bool {
  @ring <= slots.layout.lists and slots.has(@current)
}

pub type Votes = Int where 0 <= it <= 3

pub data Candidate { slot: Slot, votes: Votes }

pub type Verdict = elected(Slot) | tied(List<Slot>) | no_majority

const majority = 2

// Each slot must be in `candidates` only once.
pub fn decide(candidates: [Candidate]) -> Verdict {
  // A slot is elected exactly when it has two votes or more, and more than any other.
  claim if result is :elected(winner) {
    any i in 0..candidates.size { candidates[i].slot == winner and leads(candidates, i) }
  }

  claim every i in 0..candidates.size {
    if leads(candidates, i) { result == :elected(candidates[i].slot) }
  }

  // If the best two are level, neither wins, and a tie names both.
  claim every i in 0..candidates.size {
    every j in 0..i {
      if candidates[i].votes == candidates[j].votes >= 2
          and (every other in candidates { other.votes <= candidates[i].votes }) {
        result is :tied(rivals)
          and rivals.has(candidates[i].slot)
          and rivals.has(candidates[j].slot)
      }
    }
  }

  best = candidates.find_max_by(candidate => candidate.votes) else return :no_majority
  most = candidates[best].votes
  if most < majority { return :no_majority }

  var leaders = List<Slot>(), is_tied = false
  for at, candidate in candidates {
    invariant is_tied == any i in 0..at { i != best and candidates[i].votes == most }
    invariant every i in 0..at {
      if candidates[i].votes == most { leaders.has(candidates[i].slot) }
    }

    if candidate.votes != most { continue }
    leaders.push(candidate.slot)
    if at != best { is_tied = true }
  }

  if is_tied { :tied(leaders) } else { :elected(candidates[best].slot) }
}

spec fn leads(candidates: [Candidate], i: Int) -> Bool {
  0 <= i < candidates.size
    and candidates[i].votes >= 2
    and every j in 0..candidates.size { j == i or candidates[j].votes < candidates[i].votes }
}

// Returns the next slot if the current one is sealed and all three witnesses agree. No other slot
// can then have three votes, so there's no need to look for any.
pub fn unanimous_choice(slots: Slots, position: Position) -> Slot? {
  next = (try slots.sealed_links(position.current)).next
  if not slots.may_follow_head(position.ring, next) { return none }
  if votes_for_itself(slots, position, next) and links_to_follower(slots, position, next) {
    next
  } else {
    none
  }
}

pub fn elect(slots: Slots, skips: SkipIndex, position: Position) -> Verdict {
  require slots.has(position.current)
  claim if result is :elected(next) { slots.has(next) }

  if unanimous_choice(slots, position) is some(next) { return :elected(next) }

  nominees = named_by_current(slots, position)
  named_from_ahead =
    Set.of(skips.to(position.current).filter_map(follower => skip_of_successor(slots, follower)))

  // A slot that only the witness ahead names can't reach a majority.
  var standing = Set.of(nominees)
  if position.previous is some(previous) { standing.extend(skips.to(previous)) }

  var candidates = List<Candidate>()
  for slot in standing {
    if slot == position.current or not slots.may_follow_head(position.ring, slot) { continue }
    behind = nominees.has(slot)
    itself = votes_for_itself(slots, position, slot)
    ahead = links_to_follower(slots, position, slot) or named_from_ahead.has(slot)
    votes = Int(behind) + Int(itself) + Int(ahead)
    if votes == 3 or not belongs_elsewhere(slots, position, slot) {
      candidates.push(Candidate { slot, votes })
    }
  }

  verdict = decide(candidates)
  :elected(next) = verdict else return verdict
  if is_backed_by_seal(slots, skips, position, next) or has_every_link(slots, position, next) {
    verdict
  } else {
    :no_majority
  }
}

// Whether all of the links around a candidate agree with it, as they do if only seals are damaged.
fn has_every_link(slots: Slots, position: Position, candidate: Slot) -> Bool {
  require slots.has(position.current), slots.has(candidate)

  slots.links(position.current).next == candidate
    and votes_for_itself(slots, position, candidate)
    and links_to_follower(slots, position, candidate)
    and skip_of_successor(slots, slots.links(candidate).next) == candidate
}

// Whether one of a candidate's votes comes from links whose seal is right.
fn is_backed_by_seal(slots: Slots, skips: SkipIndex, position: Position, candidate: Slot) -> Bool {
  require slots.has(position.current), slots.has(candidate)

  named_by_current(slots, position).last() == candidate
    or (slots.is_sealed(candidate) and votes_for_itself(slots, position, candidate))
    or skips.to(position.current).any(follower => {
      slots.sealed_links(follower) is some(links)
        and slots.sealed_links(links.next)?.skip == candidate
    })
}

fn named_by_current(slots: Slots, position: Position) -> List<u32> {
  require slots.has(position.current)

  stored = slots.links(position.current)
  if slots.is_sealed(position.current) { return [stored.next] }
  skip = position.two_back else stored.skip
  [stored.next, slots.next_by_seal(position.current, skip, position.ring)]
}

fn votes_for_itself(slots: Slots, position: Position, candidate: Slot) -> Bool {
  require slots.has(candidate)

  // A header of zeros would otherwise say that it's the second record of list 0.
  links = slots.links(candidate)
  is_blank = links == Links { next: 0, skip: 0, ring: 0 } and not slots.is_sealed(candidate)
  position.previous == links.skip and links.ring == position.ring and not is_blank
}

fn links_to_follower(slots: Slots, position: Position, candidate: Slot) -> Bool {
  require slots.has(candidate)

  slots.links(candidate).next != position.current
    and skip_of_successor(slots, candidate) == position.current
}

fn skip_of_successor(slots: Slots, slot: u32) -> u32? {
  if not slots.has(slot) { return none }
  next = slots.links(slot).next
  if slots.has(next) { slots.links(next).skip } else { none }
}

// A split vote can't take a free slot into a list, since that would bring back a removed record.
// Nor can it take one out of quarantine, where its place in the list has been forgotten.
//
// The old version made no exception for an unsaved record, and its arrays have to read as they did.
fn belongs_elsewhere(slots: Slots, position: Position, slot: Slot) -> Bool {
  require slots.has(slot)

  if slot < slots.layout.first_record_slot() { return false }
  if seems_quarantined(slots, slot) { return true }
  slots.body(slot) is some(body)
    and body.owner != position.ring
    and (slots.is_unnumbered or not is_unsaved_record(slots, position, slot))
}

// A record has a free slot's body too, if its own was never saved. Only the headers can tell, so
// they have to agree on it, but for one fault.
fn is_unsaved_record(slots: Slots, position: Position, candidate: Slot) -> Bool {
  require slots.has(candidate)

  previous = position.previous else return false
  is_sealed = slots.is_sealed(candidate)
  if is_sealed and slots.links(candidate).ring == slots.free_ring() { return false }

  // If its skip link or its identity is all that's damaged, its seal still names a slot.
  itself = votes_for_itself(slots, position, candidate)
  follower = if is_sealed or itself {
    slots.links(candidate).next
  } else {
    slots.next_by_seal(candidate, previous, position.ring)
  }

  ahead = slots.sealed_links(follower)
  faults = [
    not (is_sealed and itself),
    slots.sealed_links(position.current) is some(links) and links.next != candidate,
    ahead is some(links) and links.skip != position.current,
    ahead is some(links) and links.ring != position.ring,
    ahead is some(links)
      and slots.sealed_links(links.next) is some(last)
      and last.skip != candidate,
  ]

  slots.has(follower) and faults.count(is_fault => is_fault) <= 1
}

// Finds the slots that skip back to a given one. Without it, each vote would search the whole
// array.
pub type SkipIndex { by_skip: List<(u32, Slot)> }

pub fn SkipIndex.new(slots: Slots) -> SkipIndex {
  var by_skip = List<(u32, Slot)>()
  for slot in 0..slots.layout.slot_count() { by_skip.push((slots.links(slot).skip, slot)) }
  by_skip.sort_by_int(((skip, _)) => Int(skip))
  SkipIndex { by_skip }
}

fn SkipIndex.to(self, target: Slot) -> List<Slot> {
  rest = @by_skip[@by_skip.partition_point(((skip, _)) => skip < target)..]
  rest[..rest.partition_point(((skip, _)) => skip == target)].map(((_, slot)) => slot)
}
