// What a slot's header says about whether it's in quarantine.
//
// The answer to "is this slot in quarantine?" is the set `Rings.quarantined`, which no damage to
// the array can change. A header is only evidence. One that the quarantine wrote has three signs,
// and one damaged field takes away one of them:
//
//   has_quarantine_header      all three. Just after a vote, these are exactly the slots in the set
//   seems_quarantined          two or more. Votes go by this, and so does `open` to make the set
//   has_trace_of_quarantine    the skip link or the identity. Only ask it of a slot that's in the
//                              set, since one stray write can give it to any other
//
// Each of those implies the next. `rebuild_quarantine_header` answers another question, which is
// what a damaged header was.

import ./slots { Links, Slot, Slots, quarantine }

// The slot skips to itself, it has the quarantine's identity, and its seal is the one that its
// forward link would have with those two, whether or not they're still there.
data Signs { skip_link: Bool, identity: Bool, seal: Bool }

inline fn signs_in(slots: Slots, slot: Slot) -> Signs {
  require slots.has(slot)

  Links { next, skip, ring } = slots.links(slot)
  Signs {
    skip_link: skip == slot,
    identity: ring == quarantine,
    seal: slots.next_by_seal(slot, slot, quarantine) == next,
  }
}

// This takes any link, even one that's out of range.
pub fn has_quarantine_header(slots: Slots, slot: u32) -> Bool {
  if not slots.has(slot) { return false }
  signs = signs_in(slots, slot)
  signs.skip_link and signs.identity and signs.seal
}

// It's true whenever at most one field of a quarantine's header is damaged.
pub fn seems_quarantined(slots: Slots, slot: Slot) -> Bool {
  require slots.has(slot)

  signs = signs_in(slots, slot)
  Int(signs.skip_link) + Int(signs.identity) + Int(signs.seal) >= 2
}

pub fn has_trace_of_quarantine(slots: Slots, slot: Slot) -> Bool {
  require slots.has(slot)

  signs = signs_in(slots, slot)
  signs.skip_link or signs.identity
}

// Rebuilds a header whose seal is broken, if it was a quarantine's. There are no neighbors to ask,
// so it needs the seal's sign or both of the others, and a forward link that stays in quarantine.
pub fn rebuild_quarantine_header(slots: Slots, slot: Slot) -> Links? {
  require slots.has(slot)

  if slots.is_sealed(slot) { return none }
  signs = signs_in(slots, slot)
  if not (signs.seal or (signs.skip_link and signs.identity)) { return none }

  // A stray link may well lead to another slot in quarantine, but a stray seal hardly ever does.
  candidates = [slots.next_by_seal(slot, slot, quarantine), slots.links(slot).next]
  next = try candidates.first_where(next => next == slot or has_quarantine_header(slots, next))
  quarantine_links(slot, next)
}

// Gives each slot a quarantine's header, which links it to the next of them. Only that link places
// a record whose number is destroyed.
pub fn link_in_quarantine(edit slots: Slots, run: [Slot]) {
  proved require slots.layout.has_all(run)
  claim slots.bodies() == (old slots).bodies()

  for i, slot in run {
    slots.set_links(slot, quarantine_links(slot, run.get(i + 1) else slot))
  }
}

fn quarantine_links(slot: Slot, next: Slot) -> Links {
  Links { next, skip: slot, ring: quarantine }
}
