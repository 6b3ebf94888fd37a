// Works out the quarantine of an array that's being opened, when there are only headers to go by.

import ./diagnose { diagnose }
import ./findings { Finding, Quarantine }
import ./quarantine_header { has_quarantine_header, rebuild_quarantine_header, seems_quarantined }
import ./slots { Slot, Slots, quarantine }

// A real quarantine takes out the links to its records. So if a sealed one still has both kinds,
// it's left for the vote to quarantine and report.
pub fn find_saved_quarantine(slots: Slots) -> Set<Slot> {
  claim every slot in result { slots.has(slot) }

  var quarantined = Set<Slot>()
  for slot in slots.layout.first_record_slot()..slots.layout.slot_count() {
    // If the seal is the only sign left, the header mustn't also fit a place in a ring.
    was_there = seems_quarantined(slots, slot)
      or (rebuild_quarantine_header(slots, slot) is not none and diagnose(slots, slot) is none)
    if was_there { quarantined.add(slot) }
  }

  // The vote would write over its forward link, which is all that orders an old array's quarantine.
  if slots.is_unnumbered { return quarantined }
  var has_forward_link = Set<Slot>(), has_skip_link = Set<Slot>()
  for slot in 0..slots.layout.slot_count() {
    links = slots.sealed_links(slot) else continue
    if links.ring == quarantine { continue }
    if quarantined.has(links.next) { has_forward_link.add(links.next) }
    if quarantined.has(links.skip) { has_skip_link.add(links.skip) }
  }

  for slot in has_forward_link.intersection(has_skip_link) {
    if has_quarantine_header(slots, slot) and not slots.was_freed(slot) {
      _ = quarantined.swap_remove(slot)
    }
  }

  quarantined
}

// The array can't say whether its quarantine was ever reported, so all of it is, list by list.
pub fn report_saved_quarantine(slots: Slots, quarantined: Set<Slot>) -> List<Finding> {
  proved require every slot in quarantined { slots.has(slot) }

  var by_list = Map<Int?, List<Int>>()
  for slot in quarantined.keys().sorted_by(slot => slots.stored_number(slot)) {
    list = if slots.body(slot) is some(body) { slots.list_of(body.owner) } else { none }
    by_list.get_or_insert(list, []).push(slot)
  }

  by_list.map((list, found) => Finding.quarantined(Quarantine {
    list,
    reason: :already_there,
    slots: found,
  }))
}
