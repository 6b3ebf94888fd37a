// Damage that can't be repaired, or that could be repaired in two ways.
//
// With one list, the slots 0 to 5 are anchors, and "a" is in slot 6.

import mending { Arena, DamagedPayload, Field, Finding, Gap, Quarantine, Reason, Repair }
import ./helpers { arena_of, damaged_in_quarantine, full_round, letter, letters }
import ./helpers { quarantined_letters, reopened, round_of_small_patrols, with_four_quarantined }
import ./slot_bytes { body_of, flip_payload, forge, overwrite, overwrite_payload }
import ./slot_bytes { quarantine_identity, revert_slot, wipe, wipe_header }

fn repaired(slot: Int, field: Field) -> Finding { :repaired(Repair { list: 0, slot, field }) }

fn gap(after: Int?) -> Finding { :gap(Gap { list: 0, after }) }

fn quarantined(list: Int?, reason: Reason, slots: [Int]) -> Finding {
  :quarantined(Quarantine { list, reason, slots })
}

// "c" now links to "g", and "g" says that it follows "c". But so does "d", and "e" backs it.
fn with_two_repairs() -> Arena {
  var arena = arena_of(["abcdefghi"])
  forge(edit arena, 8, :forward_link, 12)
  forge(edit arena, 12, :skip_link, 7)
  arena
}

test "when two repairs are supported, neither is made" {
  var arena = with_two_repairs()
  if each(false, true) { expect letters(edit arena, 0) == "abchi" }
  expect full_round(edit arena) == [gap(8), quarantined(0, :ambiguous, [9, 10, 11, 12])]
  expect letters(edit arena, 0) == "abchi" and full_round(edit arena) == []
}

test "when a list may or may not end early, neither repair is made" {
  var arena = arena_of(["abcdef"])

  // "b" and the list's tail agree that it ends there, but "c" and "d" say that it goes on.
  forge(edit arena, 7, :forward_link, 1)
  forge(edit arena, 1, :skip_link, 6)
  expect full_round(edit arena) == [gap(7), quarantined(0, :ambiguous, [8, 9, 10, 11])]
  expect letters(edit arena, 0) == "ab"
}

test "when a record may or may not have been taken out, neither repair is made" {
  var arena = arena_of(["abcdefg"])

  // "c" and "e" agree that "d" is gone, but "d" and "f" say that it's still there.
  forge(edit arena, 8, :forward_link, 10)
  forge(edit arena, 10, :skip_link, 7)
  expect full_round(edit arena) == [gap(8), quarantined(0, :ambiguous, [9])]
  expect letters(edit arena, 0) == "abcefg"
}

test "a broken header isn't rebuilt to suit one side of a tie" {
  var arena = arena_of(["abcdef"])

  // The head says that "c" is first, and "c" has a stray link to "b", which says that it's second.
  forge(edit arena, 0, :forward_link, 8)
  forge(edit arena, 7, :forward_link, 10)
  overwrite(edit arena, 8, :forward_link, 7)
  if each(false, true) { _ = arena.mend() }
  expect letters(edit arena, 0) == "ef" and quarantined_letters(edit arena) == "abcd"
}

test "a list goes on growing after a quarantine, but not into the quarantined slots" {
  var arena = with_two_repairs()
  _ = full_round(edit arena)
  expect arena.append(0, "j") == 15 and arena.append(0, "k") == 16
  expect arena.append(0, "l") fails :full
  expect letters(edit arena, 0) == "abchijk"
}

test "a hole in a list costs only the records in it" {
  var arena = arena_of(["abcdefgh"])
  wipe(edit arena, 9, 2, each(0, 0xff))
  expect letters(edit arena, 0) == "abcfgh"
  expect full_round(edit arena) == [
    gap(8),
    quarantined(none, :cut_off, [9]),
    quarantined(none, :cut_off, [10]),
    damaged_in_quarantine(9),
    damaged_in_quarantine(10),
  ]
}

test "a repair beside a gap is reported" {
  var arena = arena_of(["abcdefgh"])
  wipe(edit arena, 8, 2)
  overwrite(edit arena, 11, :forward_link, 99)
  expect full_round(edit arena).has(repaired(11, :forward_link))
  expect letters(edit arena, 0) == "abefgh"
}

test "the one stretch between two holes keeps its place" {
  var arena = arena_of(["abcdefgh"])
  wipe(edit arena, 6, 2)
  wipe(edit arena, 12, 2)
  expect letters(edit arena, 0) == "cdef"
  expect full_round(edit arena).filter(found => found is :gap(_)) == [gap(none), gap(11)]
}

test "two stretches that could go in either order are both quarantined" {
  var arena = arena_of(["ab--cde--fgh--ij"])
  for first in [8, 13, 18] { wipe(edit arena, first, 2) }
  expect letters(edit arena, 0) == "abij"
  expect full_round(edit arena)[..3]
    == [gap(7), quarantined(0, :ambiguous, [10, 11, 12]), quarantined(0, :ambiguous, [15, 16, 17])]
}

test "losing every anchor loses no record" {
  var arena = arena_of(["abcdef", "x", ""], spare: each(0, 1, 4))
  healthy = copy arena.bytes()
  wipe(edit arena, 0, 12, each(0, 0xff))
  expect not full_round(edit arena).any(found => found is :quarantined(_))

  // An anchor's body only saves a mark. Nothing has been taken, so none is written over the filler.
  for slot in 0..12 { body_of(edit arena, slot).fill(0) }

  expect arena.bytes() == healthy
}

test "slots that go back to what they once held don't bring removed records back" {
  var arena = arena_of(["xxxxSTALEDxxxxxx", ""], spare: 0)
  earlier = copy arena
  while arena.remove_first(0, _ => {}) {}
  for i, byte in "aAbBcCdDeEfFgGhH".bytes { _ = arena.append(i % 2, [byte]) }

  for slot in 13..19 { revert_slot(edit arena, earlier, slot) }
  expect letters(edit arena, 0) == "abfgh" and letters(edit arena, 1) == "ABFGH"
}

test "quarantined records can be read, and freed" {
  var arena = with_two_repairs()
  expect quarantined_letters(edit arena) == "defg"

  arena.retain_quarantined((list, record) => list == 0 and letter(record) is 'd' | 'g')
  expect quarantined_letters(edit arena) == "dg"
  expect "jklm".bytes.map(byte => arena.append(0, [byte]) catch _ { -1 }) == [15, 16, 10, 11]
  expect letters(edit arena, 0) == "abchijklm"
  expect full_round(edit arena).size == 2
}

// The slots 13, 14, 6 and 7 will go to quarantine, with the records "defg".
fn with_two_repairs_wrapped_around() -> Arena {
  var arena = arena_of(["--------"], spare: 1)
  while arena.remove_first(0, _ => {}) {}
  for _ in 0..5 {
    _ = arena.append(0, "-") catch e { panic("{e}") }
    _ = arena.remove_first(0, _ => {})
  }

  slots = "abcdefghi".bytes.map(byte => arena.append(0, [byte]) catch _ { -1 })
  expect slots == [10, 11, 12, 13, 14, 6, 7, 8, 9]
  forge(edit arena, 12, :forward_link, 7)
  forge(edit arena, 7, :skip_link, 11)
  arena
}

test "a run is read in its own order, and not in the order of its slots" {
  var arena = with_two_repairs_wrapped_around()
  expect quarantined_letters(edit arena) == "defg"
}

test "one damaged link doesn't reorder the records in quarantine" {
  var arena = with_two_repairs_wrapped_around()
  _ = arena.mend()
  overwrite(edit arena, 14, :forward_link, 6 ^ 1)
  expect quarantined_letters(edit arena) == "defg"
  expect full_round(edit arena)
    == [:repaired(Repair { list: none, slot: 14, field: :forward_link, is_quarantined: true })]
}

test "the patrol reports a damaged payload in quarantine" {
  var arena = with_two_repairs()
  _ = arena.mend()
  overwrite_payload(edit arena, 10, 'x')
  expect full_round(edit arena) == [damaged_in_quarantine(10)]
}

test "wrong links don't vote a record out of quarantine" {
  var arena = with_two_repairs()
  _ = arena.mend()

  // "h" links to "d", which links to the tail, and "i" no longer says that it follows "h".
  forge(edit arena, 13, :forward_link, 9)
  forge(edit arena, 9, :forward_link, 1)
  overwrite(edit arena, 14, :skip_link, 0)
  expect letters(edit arena, 0) == "abch" and quarantined_letters(edit arena).has('d')
}

test "a record whose header is damaged in quarantine stays there" {
  var arena = with_two_repairs()
  _ = full_round(edit arena)
  wipe_header(edit arena, 10)
  expect full_round(edit arena) == [quarantined(0, :cut_off, [10])]
  expect quarantined_letters(edit arena) == "defg"
}

test "a record that only says that it's in quarantine is reported" {
  var arena = arena_of(["abcdef"], spare: 1)
  forge(edit arena, 7, :identity, quarantine_identity)
  wipe_header(edit arena, 6)

  findings = if each(false, true) { arena.mend() } else { full_round(edit arena) }
  expect findings == [repaired(6, :skip_link), gap(6), quarantined(0, :cut_off, [7])]
  expect quarantined_letters(edit arena) == "b" and letters(edit arena, 0) == "acdef"
  expect full_round(edit arena) == []
}

test "a record is reported even if its whole header is one that a quarantine would write" {
  var arena = arena_of(["abcdef"], spare: 1)
  forge(edit arena, 7, :identity, quarantine_identity)
  forge(edit arena, 7, :forward_link, 7)
  forge(edit arena, 7, :skip_link, 7)
  wipe_header(edit arena, 6)

  expect full_round(edit arena)
    == [gap(none), quarantined(0, :cut_off, [6]), quarantined(0, :cut_off, [7])]
  expect quarantined_letters(edit arena) == "ab"
}

test "a record that only says that it's in quarantine is reported after it's saved" {
  var saved = arena_of(["abcdef"], spare: 1)
  forge(edit saved, 7, :identity, quarantine_identity)
  wipe_header(edit saved, 6)

  var arena = reopened(saved)
  expect arena.mend() == [repaired(6, :skip_link), gap(6), quarantined(0, :cut_off, [7])]
}

test "a saved quarantine is still there, and is reported once more" {
  var saved = with_two_repairs()
  _ = saved.mend()

  var arena = reopened(saved)
  findings = if each(false, true) { arena.mend() } else { full_round(edit arena) }
  expect findings == [quarantined(0, :already_there, [9, 10, 11, 12])]
  expect full_round(edit arena) == [] and arena.mend() == []
  expect quarantined_letters(edit arena) == "defg" and arena.bytes() == saved.bytes()
}

test "the first round of small patrols reports a saved quarantine, and changes no byte" {
  saved = with_four_quarantined()
  var arena = reopened(saved)
  expect round_of_small_patrols(edit arena) == [quarantined(0, :already_there, [10, 11, 6, 7])]
  expect arena.bytes() == saved.bytes() and round_of_small_patrols(edit arena) == []
}

test "a saved quarantine is reported by its lists, even where it's damaged" {
  var saved = arena_of(["ab", "XY"])
  for slot in 9..13 { wipe_header(edit saved, slot) }
  _ = saved.mend()
  overwrite(edit saved, 11, :identity, 0)
  flip_payload(edit saved, 12)

  var arena = reopened(saved)
  expect full_round(edit arena) == [
    quarantined(0, :already_there, [9, 11]),
    quarantined(1, :already_there, [10]),
    quarantined(none, :already_there, [12]),
    :repaired(Repair { list: none, slot: 11, field: :identity, is_quarantined: true }),
    damaged_in_quarantine(12),
  ]
}

test "a freed slot that goes back to being in quarantine is reported again" {
  var arena = with_two_repairs()
  _ = arena.mend()
  earlier = copy arena
  arena.retain_quarantined((_, _) => false)

  revert_slot(edit arena, earlier, 12)
  expect full_round(edit arena).has(quarantined(0, :cut_off, [12]))
  expect quarantined_letters(edit arena) == "g"
}

test "a lone record in quarantine that says that it's in a list is reported again" {
  var arena = arena_of(["abcdefg"])
  forge(edit arena, 8, :forward_link, 10)
  forge(edit arena, 10, :skip_link, 7)
  _ = full_round(edit arena)

  forge(edit arena, 9, :identity, 0)
  expect full_round(edit arena) == [quarantined(0, :cut_off, [9])]
  expect letters(edit arena, 0) == "abcefg" and quarantined_letters(edit arena) == "d"
}
