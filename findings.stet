// What the patrol reports.

// The parts of a slot's header.
pub type Field = forward_link | skip_link | identity | checksum

// `list` is none for a slot that's free or in quarantine.
pub data Repair { list: Int?, slot: Int, field: Field, is_quarantined: Bool = false }

// `list` is none for a record in quarantine.
pub data DamagedPayload { list: Int?, slot: Int }

// A break in a list that couldn't be repaired. The list now goes straight across it. `after` is the
// slot of the record before it, or none if it's at the start of the list. A gap is also reported if
// a record is moved or quarantined because of its number, and then its place is a guess.
pub data Gap { list: Int, after: Int? }

// The evidence supports two places for the records, or it supports none, or the list had already
// been read past their place, or they were in quarantine when the array was opened.
pub type Reason = ambiguous | cut_off | out_of_order | already_there

// `list` is where the records came from, if anything that's left of them says so.
pub data Quarantine { list: Int?, reason: Reason, slots: List<Int> }

pub type Finding =
  | repaired(Repair)
  | damaged_payload(DamagedPayload)
  | gap(Gap)
  | quarantined(Quarantine)

Finding is Shown {
  fn text(self) -> Text {
    match self {
      :repaired(repair) => {
        outside_lists = if repair.is_quarantined { "in quarantine" } else { "which is free" }
        place = if repair.list is some(list) { "in list {list}" } else { outside_lists }
        "repaired the {describe(repair.field)} of slot {repair.slot}, {place}"
      }
      :damaged_payload(damage) => {
        place = if damage.list is some(list) { "list {list}" } else { "quarantine" }
        "the payload of slot {damage.slot}, in {place}, is damaged"
      }
      :gap(gap) => {
        place = if gap.after is some(slot) { "after slot {slot}" } else { "at its start" }
        "list {gap.list} may be missing records {place}"
      }
      :quarantined(batch) => {
        origin = if batch.list is some(list) { " of list {list}" } else { "" }
        "quarantined {batch.slots.size.with_noun("record", "records")}{origin}: {explain(batch.reason)}"
      }
    }
  }
}

table describe(field: Field) -> Str {
  :forward_link => "forward link"
  :skip_link    => "skip link"
  :identity     => "identity"
  :checksum     => "checksum"
}

table explain(reason: Reason) -> Str {
  :ambiguous     => "the evidence supports two repairs"
  :cut_off       => "too few links lead there"
  :out_of_order  => "a later record had already been read"
  :already_there => "already in quarantine when the array was opened"
}
