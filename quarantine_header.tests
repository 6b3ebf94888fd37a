import ./slots { Layout }

const layout = Layout { lists: 1, capacity: 2, max_payload: 0 }

// The slots 6 and 7 are in quarantine, and these fields of slot 6 have a flipped bit.
fn with_damage(fields: [Int]) -> Slots {
  var slots = Slots.new(layout, List.filled(layout.byte_size(), u8(0)))
  link_in_quarantine(edit slots, [6, 7])
  for field in fields { slots.raw()[6 * layout.slot_size() + 4 * field] ^= 0x40 }
  slots
}

fn answers(slots: Slots) -> [Bool; 3] {
  [has_quarantine_header(slots, 6), seems_quarantined(slots, 6), has_trace_of_quarantine(slots, 6)]
}

test "each answer outlasts more damage than the one before it" {
  expect answers(with_damage([])) == [true, true, true]
  for field in 0..4 { expect answers(with_damage([field])) == [false, true, true] }
  for field in [1, 2] {
    expect answers(with_damage([field, 3])) == [false, false, true]
  }

  expect answers(with_damage([1, 2])) == [false, false, false]
}

test "a header is rebuilt from its seal alone, or from the other two signs" {
  links = with_damage([]).links(6)
  for field in 0..4 {
    expect rebuild_quarantine_header(with_damage([field]), 6) == links
  }

  expect rebuild_quarantine_header(with_damage([1, 2]), 6) == links
  expect rebuild_quarantine_header(with_damage([1, 3]), 6) is none
}
