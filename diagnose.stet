// Rebuilds one header whose seal is broken, from the few slots around it. This is the usual case,
// and it takes constant time. It only answers when all of those slots are sealed and agree.

part diagnose_proof

import ./slots { Links, Slot, Slots, header_is_near, quarantine }

// The two slots before the damaged one.
data Place { two_back: Slot, previous: Slot, ring: u32 }

pub fn diagnose(slots: Slots, slot: Slot) -> Links? {
  require slots.has(slot)

  // However much is damaged, it doesn't make up a header. Either the links or the seal survive.
  claim if result is some(links) {
    links == slots.links(slot) or slots.sealed(slot, links).seal == slots.stored_seal(slot)
  }

  // One of the slot's two links may be the damaged one, so each is tried as a way to its neighbors.
  stored = slots.links(slot)
  place = try (place_from(slots, slot, stored.skip) else place_from_next(slots, slot, stored.next))

  // The link and the seal each name a successor. If they differ and both of those slots claim the
  // place, it takes a full vote to choose.
  by_link = stored.next
  by_seal = slots.next_by_seal(slot, place.two_back, place.ring)
  seal_has_claimant = claims_place(slots, by_seal, place)
  if by_link != by_seal and seal_has_claimant and claims_place(slots, by_link, place) {
    return none
  }

  next = if seal_has_claimant { by_seal } else { by_link }

  if not claims_place(slots, next, place) { return none }
  after_next = try slots.sealed_links((try slots.sealed_links(next)).next)
  if after_next.skip != slot { return none }

  // If a link and the seal would both have to be wrong, the damage may well be somewhere else.
  links = Links { next, skip: place.two_back, ring: place.ring }
  if next == by_seal or links == stored { links } else { none }
}

// Returns the slot's place, if two sealed links lead to it from `two_back`.
fn place_from(slots: Slots, slot: Slot, two_back: u32) -> Place? {
  first = try slots.sealed_links(two_back)
  second = try slots.sealed_links(first.next)
  if second.next != slot or second.ring != first.ring { return none }
  Place { two_back, previous: first.next, ring: first.ring }
}

// Two skips back from the next slot is three back from this one. In an empty ring, that's this one.
fn place_from_next(slots: Slots, slot: Slot, next: u32) -> Place? {
  previous = (try slots.sealed_links(next)).skip
  three_back = (try slots.sealed_links(previous)).skip
  two_back = if three_back == slot { next } else { (try slots.sealed_links(three_back)).next }
  place_from(slots, slot, two_back)
}

// Whether a slot says that it's the one after the damaged slot.
fn claims_place(slots: Slots, candidate: u32, place: Place) -> Bool {
  if not slots.has(candidate) { return false }
  links = slots.links(candidate)
  links.skip == place.previous and links.ring == place.ring
}
