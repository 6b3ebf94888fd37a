// The proof that one damaged field is always diagnosed correctly. None of this is compiled.

part of diagnose

// Overwrite any one field of any header in a ring, with anything. Its seal then shows the damage,
// and the diagnosis is the header as it was.
pub proof fn one_damaged_field_is_diagnosed(healthy: Slots, damaged: Slots, slot: Slot) {
  require has_one_fault(healthy, damaged, slot)
  claim not damaged.is_sealed(slot)
  claim diagnose(damaged, slot) == healthy.links(slot)

  links = healthy.links(slot)
  stored = damaged.links(slot)
  seal_shows_damage(healthy, damaged, slot)
  neighbors_agree(healthy, slot)
  only_the_true_skip_leads_here(healthy, damaged, slot, stored.skip)
  the_true_next_leads_here(healthy, damaged, slot)
  only_the_true_next_claims_the_place(healthy, damaged, slot, stored.next)
  only_the_true_next_claims_the_place(
    healthy,
    damaged,
    slot,
    damaged.next_by_seal(slot, links.skip, links.ring),
  )
  others_are_sealed(healthy, damaged, slot, links.next)
  others_are_sealed(healthy, damaged, slot, healthy.links(links.next).next)
}

spec fn has_one_fault(healthy: Slots, damaged: Slots, slot: Slot) -> Bool {
  healthy.differs_by_one_field(damaged, slot)
    and is_healthy(healthy)
    and healthy.links(slot).ring != quarantine
}

// Whether every header is sealed, and is either in quarantine or in a ring of three slots or more
// whose links all agree.
spec fn is_healthy(slots: Slots) -> Bool {
  every slot: Slot {
    if slots.has(slot) { slots.is_sealed(slot) and is_in_place(slots, slot) }
  }
}

spec fn is_in_place(slots: Slots, slot: Slot) -> Bool {
  opaque

  if not slots.has(slot) { return false }
  links = slots.links(slot)
  if not slots.has(links.next) or not slots.has(links.skip) { return false }
  next = slots.links(links.next)
  two_back = slots.links(links.skip)
  if next.ring != links.ring or two_back.ring != links.ring { return false }
  if links.ring == quarantine { return true }
  if not slots.has(next.next) or not slots.has(two_back.next) { return false }
  links.next != slot
    and next.next != slot
    and slots.links(next.next).skip == slot
    and slots.links(two_back.next).next == slot
}

proof fn neighbors_agree(slots: Slots, slot: Slot) {
  require is_healthy(slots), slots.has(slot)

  spec links = slots.links(slot)

  claim slots.has(links.next) and slots.has(links.skip)
  claim slots.links(links.next).ring == links.ring == slots.links(links.skip).ring
  claim if links.ring != quarantine {
    after_next = slots.links(links.next).next
    previous = slots.links(links.skip).next
    slots.has(after_next)
      and slots.has(previous)
      and links.next != slot
      and after_next != slot
      and slots.links(after_next).skip == slot
      and slots.links(previous).next == slot
  }

  prove is_in_place(slots, slot)
}

proof fn others_are_sealed(healthy: Slots, damaged: Slots, slot: Slot, other: u32) {
  require has_one_fault(healthy, damaged, slot)
  claim if healthy.has(other) and other != slot {
    damaged.sealed_links(other) == healthy.links(other)
  } else {
    damaged.sealed_links(other) is none
  }

  seal_shows_damage(healthy, damaged, slot)
}

spec fn is_true_place(healthy: Slots, slot: Slot, place: Place?) -> Bool {
  healthy.has(slot)
    and place is some(found)
    and found.two_back == healthy.links(slot).skip
    and healthy.has(found.two_back)
    and found.previous == healthy.links(found.two_back).next
    and found.ring == healthy.links(slot).ring
}

proof fn only_the_true_skip_leads_here(healthy: Slots, damaged: Slots, slot: Slot, skip: u32) {
  require has_one_fault(healthy, damaged, slot)
  claim if skip == healthy.links(slot).skip {
    is_true_place(healthy, slot, place_from(damaged, slot, skip))
  } else {
    place_from(damaged, slot, skip) is none
  }

  neighbors_agree(healthy, slot)
  others_are_sealed(healthy, damaged, slot, skip)
  if healthy.has(skip) {
    neighbors_agree(healthy, skip)
    neighbors_agree(healthy, healthy.links(skip).next)
  }
}

proof fn the_true_next_leads_here(healthy: Slots, damaged: Slots, slot: Slot) {
  require has_one_fault(healthy, damaged, slot)
  claim is_true_place(healthy, slot, place_from_next(damaged, slot, healthy.links(slot).next))

  neighbors_agree(healthy, slot)
  links = healthy.links(slot)
  previous = healthy.links(links.skip).next
  neighbors_agree(healthy, previous)
  three_back = healthy.links(previous).skip
  neighbors_agree(healthy, healthy.links(three_back).next)
  others_are_sealed(healthy, damaged, slot, links.next)
  others_are_sealed(healthy, damaged, slot, three_back)
  only_the_true_skip_leads_here(healthy, damaged, slot, links.skip)
}

proof fn only_the_true_next_claims_the_place(
  healthy: Slots,
  damaged: Slots,
  slot: Slot,
  other: u32,
) {
  require has_one_fault(healthy, damaged, slot)

  spec links = healthy.links(slot)

  claim every place: Place {
    if is_true_place(healthy, slot, place)
        and (other != slot or damaged.links(slot).skip == links.skip) {
      claims_place(damaged, other, place) == (other == links.next)
    }
  }

  neighbors_agree(healthy, healthy.links(links.skip).next)
  if healthy.has(other) { neighbors_agree(healthy, other) }
}
