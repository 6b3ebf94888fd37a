// What the patrol reports.

// The parts of a slot's header.
pub type Field = forward_link | skip_link | identity | checksum

// `list` is none for a free slot.
pub data Repair { list: Int?, slot: Int, field: Field }

pub data DamagedPayload { list: Int, slot: Int }

pub type Finding = repaired(Repair) | damaged_payload(DamagedPayload)

Finding is Shown {
  fn text(self) -> Text {
    match self {
      :repaired(repair) => {
        place = if repair.list is some(list) { "in list {list}" } else { "which is free" }
        "repaired the {describe(repair.field)} of slot {repair.slot}, {place}"
      }
      :damaged_payload(damage) =>
        "the payload of slot {damage.slot}, in list {damage.list}, is damaged"
    }
  }
}

table describe(field: Field) -> Str {
  :forward_link => "forward link"
  :skip_link    => "skip link"
  :identity     => "identity"
  :checksum     => "checksum"
}
