// The proof that one damaged field is always diagnosed correctly. None of this is compiled.

part of diagnose

// Overwrite any one field of any header in a ring, with anything. Its seal then shows the damage,
// and the diagnosis is the header as it was. `healthy` has each slot's links before the damage.
pub proof fn one_damaged_field_is_diagnosed(healthy: [Links], damaged: Slots, slot: Slot) {
  require has_one_fault(healthy, damaged, slot)
  claim not damaged.is_sealed(slot)
  claim diagnose(damaged, slot) == healthy[slot]

  links = healthy[slot]
  stored = damaged.links(slot)
  header_is_near(damaged, healthy, slot)
  neighbors_agree(healthy, slot)
  only_the_true_skip_leads_here(healthy, damaged, slot, stored.skip)
  the_true_next_leads_here(healthy, damaged, slot)
  only_the_true_next_claims_the_place(healthy, damaged, slot, stored.next)
  only_the_true_next_claims_the_place(
    healthy,
    damaged,
    slot,
    damaged.next_by_seal(slot, links.skip, links.ring),
  )
  others_are_sealed(healthy, damaged, slot, links.next)
  others_are_sealed(healthy, damaged, slot, healthy[links.next].next)
}

spec fn has_one_fault(healthy: [Links], damaged: Slots, slot: Slot) -> Bool {
  damaged.is_near(healthy)
    and damaged.fault(healthy) == slot
    and slot < healthy.size
    and is_healthy(healthy)
    and healthy[slot].ring != quarantine
}

// Whether every slot is either in quarantine or in a ring of three slots or more
// whose links all agree.
pub spec fn is_healthy(healthy: [Links]) -> Bool {
  every slot: Slot {
    if slot < healthy.size { is_in_place(healthy, slot) }
  }
}

pub spec fn is_in_place(healthy: [Links], slot: Slot) -> Bool {
  opaque

  if slot >= healthy.size { return false }
  links = healthy[slot]
  if links.next >= healthy.size or links.skip >= healthy.size { return false }
  next = healthy[links.next]
  two_back = healthy[links.skip]
  if next.ring != links.ring or two_back.ring != links.ring { return false }
  if links.ring == quarantine { return true }
  if next.next >= healthy.size or two_back.next >= healthy.size { return false }
  links.next != slot
    and next.next != slot
    and healthy[next.next].skip == slot
    and healthy[two_back.next].next == slot
}

proof fn neighbors_agree(healthy: [Links], slot: Slot) {
  require is_healthy(healthy), slot < healthy.size

  spec links = healthy[slot]

  claim links.next < healthy.size and links.skip < healthy.size
  claim healthy[links.next].ring == links.ring == healthy[links.skip].ring
  claim if links.ring != quarantine {
    after_next = healthy[links.next].next
    previous = healthy[links.skip].next
    after_next < healthy.size
      and previous < healthy.size
      and links.next != slot
      and after_next != slot
      and healthy[after_next].skip == slot
      and healthy[previous].next == slot
  }
}

proof fn others_are_sealed(healthy: [Links], damaged: Slots, slot: Slot, other: u32) {
  require has_one_fault(healthy, damaged, slot)
  claim if other < healthy.size and other != slot {
    damaged.sealed_links(other) == healthy[other]
  } else {
    damaged.sealed_links(other) is none
  }

  if damaged.has(other) { header_is_near(damaged, healthy, other) }
}

spec fn is_true_place(healthy: [Links], slot: Slot, place: Place?) -> Bool {
  slot < healthy.size
    and place is some(found)
    and found.two_back == healthy[slot].skip
    and found.two_back < healthy.size
    and found.previous == healthy[found.two_back].next
    and found.ring == healthy[slot].ring
}

proof fn only_the_true_skip_leads_here(healthy: [Links], damaged: Slots, slot: Slot, skip: u32) {
  require has_one_fault(healthy, damaged, slot)
  claim if skip == healthy[slot].skip {
    is_true_place(healthy, slot, place_from(damaged, slot, skip))
  } else {
    place_from(damaged, slot, skip) is none
  }

  neighbors_agree(healthy, slot)
  others_are_sealed(healthy, damaged, slot, skip)
  if skip < healthy.size {
    neighbors_agree(healthy, skip)
    neighbors_agree(healthy, healthy[skip].next)
  }
}

proof fn the_true_next_leads_here(healthy: [Links], damaged: Slots, slot: Slot) {
  require has_one_fault(healthy, damaged, slot)
  claim is_true_place(healthy, slot, place_from_next(damaged, slot, healthy[slot].next))

  neighbors_agree(healthy, slot)
  links = healthy[slot]
  previous = healthy[links.skip].next
  neighbors_agree(healthy, previous)
  three_back = healthy[previous].skip
  neighbors_agree(healthy, healthy[three_back].next)
  others_are_sealed(healthy, damaged, slot, links.next)
}

proof fn only_the_true_next_claims_the_place(
  healthy: [Links],
  damaged: Slots,
  slot: Slot,
  other: u32,
) {
  require has_one_fault(healthy, damaged, slot)

  spec links = healthy[slot]

  claim every place: Place {
    if is_true_place(healthy, slot, place)
        and (other != slot or damaged.links(slot).skip == links.skip) {
      claims_place(damaged, other, place) == (other == links.next)
    }
  }

  neighbors_agree(healthy, healthy[links.skip].next)
  if other < healthy.size {
    neighbors_agree(healthy, other)
    header_is_near(damaged, healthy, other)
  }
}
