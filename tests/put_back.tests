// Records go back from quarantine to where they belong, if they can and the caller agrees.
//
// In `with_four_quarantined`, "defghi" are in the slots 9, 10, 11, 6, 7 and 8.

import mending { Arena, Gap, Layout, DamagedPayload, Finding, Outcome, Quarantine, Recovery }
import ./helpers { arena_of, cut_save, damaged_in_list, full_round, letter, letters, places }
import ./helpers { put_back, quarantined_letters, reopened, with_four_headers_wiped }
import ./helpers { with_four_quarantined }
import ./slot_bytes { body_of, bytes_in, flip_payload, header_size, overwrite_number }
import ./slot_bytes { payload_offset, renumber, revert_header, revert_slot, slot_size, start_of }
import ./slot_bytes { wipe, wipe_header }

test "four records go back between the two that stayed, in a full array" {
  var arena = with_four_quarantined(), asked = List<(Int, u8)>()
  recoveries = arena.put_back((list, record) => {
    asked.push((list, letter(record)))
    true
  })

  expect asked == "efgh".bytes.map(byte => (0, byte))
  expect recoveries == [10, 11, 6, 7].map(slot => Recovery { slot, outcome: :put_back })
  expect full_round(edit arena) == []

  var slots = List<Int>()
  arena.each(0, record => slots.push(record.slot))
  expect slots == [9, 10, 11, 6, 7, 8]
  expect letters(edit arena, 0) == "defghi" and quarantined_letters(edit arena) == ""
  expect arena.append(0, "j") fails :full

  before = copy arena.bytes()
  expect put_back(edit arena) == ("", []) and arena.bytes() == before
}

test "a declined record is asked about again, until it's too late" {
  var arena = with_four_quarantined()
  expect put_back(edit arena, declining: "eg")
    == ("efgh", [:declined, :put_back, :declined, :put_back])
  expect letters(edit arena, 0) == "dfhi" and quarantined_letters(edit arena) == "eg"

  for _ in 0..2 {
    _ = arena.remove_first(0, _ => {})
  }

  if each(false, true) {
    wipe(edit arena, each(0..6), 1, each(0, 0xff))
    arena = reopened(arena)
  }

  expect put_back(edit arena) == ("g", [:too_late, :put_back])
  expect letters(edit arena, 0) == "ghi"

  while arena.remove_first(0, _ => {}) {}
  expect put_back(edit arena) == ("", [:too_late]) and quarantined_letters(edit arena) == "e"
}

test "a record isn't too late because of retain, or of a damaged payload that was taken" {
  var arena = with_four_quarantined()
  if each(false, true) {
    arena.retain(0, _ => false)
  } else {
    flip_payload(edit arena, 8)
    while arena.remove_first(0, _ => {}) {}
  }

  expect put_back(edit arena).0 == "efgh" and letters(edit arena, 0) == "efgh"
}

test "the records of a save that was cut short go back" {
  first = arena_of(["abcd"], spare: 0)
  var second = copy first
  _ = second.remove_first(0, _ => {})
  _ = second.append(0, "e")

  var arena = cut_save(second, first, start_of(7))
  if each(false, true) {
    expect letters(edit arena, 0) == "" and quarantined_letters(edit arena) == "bcde"
  }

  expect put_back(edit arena).0 == "bcde" and letters(edit arena, 0) == "bcde"
}

test "each record goes to its own list, and a damaged one stays" {
  var arena = arena_of(["abc", "XYZ"], spare: 1)
  for slot in 9..15 { wipe_header(edit arena, slot) }
  _ = arena.mend()
  _ = arena.append(0, "d")
  flip_payload(edit arena, 11)

  expect put_back(edit arena)
    == ("aXYcZ", [:put_back, :put_back, :damaged, :put_back, :put_back, :put_back])
  expect letters(edit arena, 0) == "acd" and letters(edit arena, 1) == "XYZ"
  expect arena.put_back((_, _) => true) == [Recovery { slot: 11, outcome: :damaged }]
}

test "records go between damaged payloads by the numbers that those seem to have" {
  var arena = with_four_quarantined()
  flip_payload(edit arena, 9)

  // That's a bit of the payload of "i", or the top bit of its number.
  bytes_in(edit arena, 8)[each(payload_offset, slot_size - 1)] ^= 0x80
  _ = put_back(edit arena)
  expect full_round(edit arena) == [damaged_in_list(8), damaged_in_list(9)]
    and letters(edit arena, 0) == "?efgh?"
}

test "a damaged payload isn't newer if its number can't be believed" {
  var arena = with_four_quarantined()
  overwrite_number(edit arena, 8, u64.max_value())
  _ = put_back(edit arena)
  expect full_round(edit arena) == [damaged_in_list(8)] and letters(edit arena, 0) == "d?efgh"
}

test "a damaged payload that seems newer doesn't draw a record ahead of an older one" {
  var arena = with_four_quarantined()
  _ = put_back(edit arena, declining: "egh")
  overwrite_number(edit arena, 9, 11)
  _ = put_back(edit arena)
  expect full_round(edit arena) == [damaged_in_list(9)] and letters(edit arena, 0) == "e?fghi"
}

test "two records in quarantine with one number have no known place" {
  saved = arena_of(["abc"], spare: 0)
  var other = reopened(saved), arena = reopened(saved)
  other.retain(0, record => letter(record) != 'a')
  arena.retain(0, record => letter(record) != 'b')
  expect other.append(0, "x") == 6 and arena.append(0, "y") == 7

  revert_slot(edit arena, other, 6)
  for slot in 6..9 { wipe_header(edit arena, slot) }
  expect put_back(edit arena) == ("c", [:put_back, :no_known_place, :no_known_place])
  expect letters(edit arena, 0) == "c" and quarantined_letters(edit arena) == "xy"
}

test "a record has no known place while an intact one in its list has its number" {
  var arena = with_four_quarantined()
  renumber(edit arena, 7, 9)
  expect put_back(edit arena) == ("efg", [:put_back, :put_back, :put_back, :no_known_place])

  flip_payload(edit arena, 8)
  expect put_back(edit arena) == ("h", [:put_back]) and letters(edit arena, 0) == "defg?h"
}

test "records of two lists can have the same number" {
  var arena = arena_of(["abc", "XYZ"])
  renumber(edit arena, 10, 1)
  for slot in 9..15 { wipe_header(edit arena, slot) }
  _ = put_back(edit arena)
  expect letters(edit arena, 0) == "abc" and letters(edit arena, 1) == "XYZ"
}

test "a record whose number is destroyed keeps its place in quarantine when its neighbors go" {
  var arena = with_four_quarantined()
  arena.retain_quarantined((_, _) => true)
  overwrite_number(edit arena, 11, 0)
  expect quarantined_letters(edit arena) == "e?gh"
  _ = put_back(edit arena, declining: "h")
  expect quarantined_letters(edit arena) == "?h"
}

test "the findings of the call's own mending wait, and so do earlier ones" {
  var arena = with_four_headers_wiped(), untouched = with_four_headers_wiped()
  if each(false, true) { _ = letters(edit arena, 0) }
  _ = put_back(edit arena)
  expect full_round(edit arena) == full_round(edit untouched)
}

test "a record that goes to quarantine again is reported again" {
  earlier = with_four_quarantined()
  var arena = copy earlier
  _ = put_back(edit arena)
  for slot in 0..12 { revert_header(edit arena, earlier, slot) }
  expect full_round(edit arena) == [6, 7, 10, 11].map(slot => Finding.quarantined(Quarantine {
    list: 0,
    reason: :cut_off,
    slots: [slot],
  }))
}

test "a lost write offers a removed record again, unless the list's mark covers it" {
  earlier = arena_of(["abc"], spare: 0)
  var arena = copy earlier
  is_from_front = each(false, true)
  if is_from_front {
    _ = arena.remove_first(0, _ => {})
  } else {
    arena.retain(0, record => letter(record) != 'a')
  }

  // The slot of "a" goes back to what it was, and so may the bodies of the list's anchors.
  revert_slot(edit arena, earlier, 6)
  lost_marks = each(0..=3)
  for anchor in 0..lost_marks { body_of(edit arena, anchor).fill(0) }

  arena = reopened(arena)
  expect put_back(edit arena).1
    == [if is_from_front and lost_marks < 3 { :too_late } else { :put_back }]
}

test "wherever a save is cut short, every intact record that wasn't taken goes back in order" {
  first = arena_of(["abcdefghij"], spare: each(0, 2))
  var second = copy first
  for byte in "klmn".bytes {
    _ = second.remove_first(0, _ => {})
    _ = second.append(0, [byte])
  }

  for cut in 0..=first.bytes().size {
    var arena = cut_save(second, first, cut)
    _ = put_back(edit arena)
    found = letters(edit arena, 0).replace("?", "")
    expect found.bytes.is_sorted() and found.contains("efghij")
    expect quarantined_letters(edit arena).bytes.all(byte => "abcd?".bytes.has(byte))
  }
}

test "empty records can be added, changed and put back, where payloads have no room" {
  var arena = Arena.new(Layout { lists: 1, capacity: 2, max_payload: 0 })
  expect arena.append(0, []) == 6 and arena.append(0, []) == 7
  expect arena.append(0, "a") fails :too_long
  arena.change(0, 6, 0, [])
  expect arena.change(0, 6, 0, "a") fails :does_not_fit

  for slot in [6, 7] {
    arena.bytes()[slot * arena.layout().slot_size()..][..header_size].fill(0)
  }

  expect arena.mend() == [
    :gap(Gap { list: 0, after: none }),
    :quarantined(Quarantine { list: 0, reason: :cut_off, slots: [6] }),
    :quarantined(Quarantine { list: 0, reason: :cut_off, slots: [7] }),
  ]

  expect arena.put_back((_, _) => true) == [6, 7].map(slot => Recovery { slot, outcome: :put_back })
  expect places(edit arena) == [[6, 7], []]
  arena.each(0, record => { expect record.payload == :intact([]) })
}

test "a record is only too late by its own list's mark, which lasts through a save" {
  var arena = arena_of(["ab", "XY"], spare: 0)
  for slot in 9..13 { wipe_header(edit arena, slot) }
  _ = arena.mend()
  arena.retain_quarantined((_, record) => letter(record) != 'a')
  _ = arena.append(1, "Z")
  expect arena.remove_first(1, _ => {})

  arena = reopened(arena)
  expect put_back(edit arena) == ("b", [:too_late, :put_back, :too_late])
  expect letters(edit arena, 0) == "b" and letters(edit arena, 1) == ""
  expect quarantined_letters(edit arena) == "XY"
}
