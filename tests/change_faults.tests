// Changing a record while the links around it are wrong.

import ./helpers { arena_of, full_round, letters, quarantined_letters, reopened }
import ./helpers { with_four_headers_wiped, with_four_quarantined }
import ./slot_bytes { bytes_in, checksum_in, flip_checksum, forge, forge_list, forge_ring }
import ./slot_bytes { number_offset, payload_offset, revert_slot, slot_size }

test "a change mends what it meets, and that's reported even if it fails" {
  var arena = with_four_headers_wiped(), mended = with_four_headers_wiped()
  expect arena.change(0, 10, 0, "E") fails :no_such_record
  expect arena.patrol(0) == mended.mend() and arena.bytes() == mended.bytes()
}

test "a removed record isn't changed when a lost write brings it back with the two after it" {
  earlier = arena_of(["abcdefg"])
  var arena = copy earlier
  slot = each(6..9)
  arena.retain(0, record => not slot <= record.slot < slot + 4)

  for stale in slot..slot + 3 { revert_slot(edit arena, earlier, stale) }
  expect arena.change(0, slot, 0, "Z") fails :no_such_record
  expect quarantined_letters(edit arena) == "abcdefg"[slot - 6..slot - 3]
}

test "a freed slot isn't taken for a damaged record when its neighbors say that it's in the list" {
  var arena = arena_of(["abcde"])
  arena.retain(0, record => record.slot > 8)
  for slot in 6..9 { forge(edit arena, slot, :identity, 0) }
  forge_ring(edit arena, [6, 7, 8])
  expect arena.change(0, 7, 0, "B") fails :no_such_record
}

test "a record in quarantine isn't changed when its neighbors there say that it's in the list" {
  var arena = with_four_quarantined()
  for slot in [10, 11, 6, 7] { forge(edit arena, slot, :identity, 0) }
  forge_ring(edit arena, [10, 11, 6, 7])
  expect arena.change(0, 11, 0, "F") fails :no_such_record
  expect letters(edit arena, 0) == "di" and quarantined_letters(edit arena) == "efgh"
}

test "a record that was cut out of its list isn't changed once a later one has been taken" {
  var arena = arena_of(["abcde"])
  forge_ring(edit arena, [6, 7, 8])
  forge_list(edit arena, 0, [9, 10])
  expect arena.remove_first(0, record => { expect record.slot == 9 })
  expect arena.change(0, 7, 0, "B") fails :no_such_record
  expect letters(edit arena, 0) == "e" and quarantined_letters(edit arena) == "abc"
}

test "a change can't see damage that's far from its record, and lasts once that's found" {
  var arena = arena_of(["abcde"])
  forge_ring(edit arena, [6, 7, 8])
  forge_list(edit arena, 0, [9, 10])
  arena.change(0, 7, 0, "B")
  _ = full_round(edit arena)
  expect letters(edit arena, 0) == "de" and quarantined_letters(edit arena) == "aBc"
}

test "a change holds no vote for a quarantine, a free slot or a damaged payload" {
  var arena = with_four_quarantined()
  arena.retain_quarantined((_, record) => record.slot != 6)
  bytes_in(edit arena, each(8, 9))[each(payload_offset, number_offset, slot_size - 1)] ^= 0x0f
  if each(false, true) { arena = reopened(arena) }

  // Any vote would write this copy of the list's mark again.
  flip_checksum(edit arena, 0)
  spoiled = checksum_in(arena, 0)
  for slot in -1..13 {
    arena.change(0, slot, 0, "Z") catch _ {}
  }

  expect checksum_in(arena, 0) == spoiled
  _ = arena.mend()
  expect checksum_in(arena, 0) != spoiled
}
