// Records are read in the order that they were added, whatever the links say.
//
// With one list, the slots 0 to 5 are anchors, and "a" is in slot 6.

import mending { Arena, Finding, Gap, Quarantine }
import random
import ./helpers { arena_of, full_round, letter, letters, quarantined_letters, reopened }
import ./helpers { round_of_small_patrols }
import ./ledger { well_used }
import ./slot_bytes { flip_checksum, forge_list, forge_ring, header_of, overwrite }
import ./slot_bytes { overwrite_number, overwrite_payload, put_header, renumber, wipe, wipe_header }

fn drain(edit arena: Arena) -> Text {
  var found = List<u8>()
  while arena.remove_first(0, record => found.push(letter(record))) {}
  found.utf8_lossy()
}

test "two lost writes don't turn a list around" {
  var arena = arena_of(["a"], spare: 2)
  header_of_a = copy header_of(arena, 6)
  for byte in "bc".bytes { _ = arena.append(0, [byte]) }
  _ = arena.remove_first(0, _ => {})
  header_of_c = copy header_of(arena, 8)
  expect arena.append(0, "d") == 6
  _ = arena.remove_first(0, _ => {})
  _ = arena.append(0, "e")

  put_header(edit arena, 6, header_of_a)
  put_header(edit arena, 8, header_of_c)
  if each(false, true) { expect letters(edit arena, 0) == "cd" }
  expect full_round(edit arena).any(found => found is :quarantined(batch) and batch.slots == [7])
  expect letters(edit arena, 0) == "cd" and quarantined_letters(edit arena) == "e"
}

fn with_two_swapped() -> Arena {
  var arena = arena_of(["abcdef"], spare: 0)
  forge_list(edit arena, 0, [6, 8, 7, 9, 10, 11])
  arena
}

test "two records that every link has swapped are read in their right places" {
  var arena = with_two_swapped()
  match each(0, 1, 2) {
    0 => expect letters(edit arena, 0) == "abcdef"
    1 => expect drain(edit arena) == "abcdef"
    else => {
      var asked = List<u8>()
      arena.retain(0, record => {
        asked.push(letter(record))
        true
      })

      expect asked == "abcdef".bytes
    }
  }

  findings = full_round(edit arena)
  expect findings.any(found => found is :repaired(_))
  expect findings.filter(found => found is not :repaired(_)) == [:gap(Gap { list: 0, after: 8 })]
}

test "the patrol puts back two records that every link has swapped" {
  var arena = with_two_swapped()
  findings = round_of_small_patrols(edit arena)
  expect findings.any(found => found is :repaired(_))
  expect findings.filter(found => found is not :repaired(_)) == [:gap(Gap { list: 0, after: 8 })]
  expect arena.bytes() == arena_of(["abcdef"], spare: 0).bytes()
}

test "the patrol finds records that have been cut out into a ring of their own" {
  var arena = arena_of(["abcdef"], spare: 0)
  forge_list(edit arena, 0, [6, 10, 11])
  forge_ring(edit arena, [7, 8, 9])
  expect round_of_small_patrols(edit arena)
    == [:quarantined(Quarantine { list: 0, reason: :cut_off, slots: [7, 8, 9] })]
  expect letters(edit arena, 0) == "aef" and quarantined_letters(edit arena) == "bcd"
}

test "the patrol finds such a ring even if just one of its payloads is intact" {
  var arena = arena_of(["abcdef"], spare: 0)
  forge_list(edit arena, 0, [6, 11])
  forge_ring(edit arena, [7, 8, 9, 10])
  intact = each(7..11)
  for slot in 7..11 {
    if slot != intact { overwrite_payload(edit arena, slot, 'x') }
  }

  expect round_of_small_patrols(edit arena)
    .has(:quarantined(Quarantine { list: 0, reason: :cut_off, slots: [7, 8, 9, 10] }))
}

test "records whose place a reader has already passed are quarantined" {
  var arena = arena_of(["abcdef"], spare: 0)
  forge_list(edit arena, 0, [6, 9, 11, 7, 8, 10])
  if each(false, true) {
    expect letters(edit arena, 0) == "adef" and letters(edit arena, 0) == "adef"
  } else {
    expect drain(edit arena) == "adef"
  }

  expect full_round(edit arena).filter(found => found is not :repaired(_)) == [
    :gap(Gap { list: 0, after: 11 }),
    :quarantined(Quarantine { list: 0, reason: :out_of_order, slots: [7, 8] }),
  ]
}

// "d" has been taken from the front, while "abc" were in a ring of their own.
fn drained_past_three() -> Arena {
  var arena = arena_of(["abcd"], spare: 0)
  forge_list(edit arena, 0, [9])
  forge_ring(edit arena, [6, 7, 8])
  expect drain(edit arena) == "d"
  arena
}

fn expect_no_going_back(saved: Arena) {
  var arena = reopened(saved)
  for slot in [6, 7, 8] { overwrite(edit arena, slot, :identity, 0) }
  forge_list(edit arena, 0, [6, 7, 8])
  _ = arena.append(0, "e")
  expect drain(edit arena) == "e" and quarantined_letters(edit arena) == "abc"
}

test "remove_first doesn't go back, even after the list has been emptied, saved and opened" {
  expect_no_going_back(drained_past_three())
}

test "remove_first doesn't go back if any one anchor is damaged, or has lost a write" {
  var saved = drained_past_three()
  anchor = each(0..6)
  if each(false, true) {
    wipe(edit saved, anchor, 1, each(0, 0xff))
  } else {
    renumber(edit saved, anchor, 1)
  }

  expect_no_going_back(saved)
}

test "damage to the anchors doesn't add up from one save to the next" {
  var arena = drained_past_three()
  for anchor in 0..3 {
    flip_checksum(edit arena, anchor)
    arena = reopened(arena)
  }

  expect_no_going_back(arena)
}

test "a vote saves how far a list has been drained, after all its anchors were wiped" {
  var arena = drained_past_three()
  wipe(edit arena, 0, 6, each(0, 0xff))
  _ = full_round(edit arena)
  expect_no_going_back(arena)
}

test "damaged numbers keep their places, and don't hide the order of the records around them" {
  var arena = arena_of(["a---b"], spare: 0)
  for slot in 7..10 { overwrite_number(edit arena, slot, each(0, 3, 9, 99)) }

  for slot in 7..10 { overwrite_payload(edit arena, slot, 'x') }
  expect letters(edit arena, 0) == "a???b"
  expect full_round(edit arena).all(found => found is :damaged_payload(_))

  forge_list(edit arena, 0, [10, 7, 8, 9, 6])
  if each(false, true) {
    arena.retain(0, _ => true)
    expect letters(edit arena, 0) == "a???b"
  } else {
    shown = letters(edit arena, 0)
    expect (shown, quarantined_letters(edit arena)) is ("a???b", "") | ("b???", "a")
  }
}

// slow/many_records.stet really does add that many.
test "the order holds after 2^32 records, even beside one that has been there all along" {
  var saved = arena_of(["ab"], spare: 4)
  renumber(edit saved, 7, each(1, 2, 1 << 31) * (u64(1) << 32) - 2)
  var arena = reopened(saved)
  for byte in "cdef".bytes { _ = arena.append(0, [byte]) }
  expect full_round(edit arena) == []

  forge_list(edit arena, 0, [11, 10, 9, 8, 7, 6])
  expect letters(edit arena, 0) == "abcdef"
  for slot in 6..12 { wipe_header(edit arena, slot) }
  expect quarantined_letters(edit arena) == "abcdef"
}

// The ledger checks the order of all that it's shown, from one call of `remove_first` to the next.
test "no links reorder or hide a record, whatever is done between one fault and the next" (
  seed: u64,
) {
  var rng = random.new(seed)
  for _ in 0..4 {
    var ledger = well_used(1 + rng.below(2), 2 + rng.below(10), edit rng)
    var earlier = copy ledger.arena
    for _ in 0..30 {
      match rng.below(15) {
        0 | 1 => ledger.suffer(:forged_order, edit rng)
        2 => ledger.suffer(:stale_headers, edit rng, [earlier])
        3 => earlier = ledger.arena
        4 => ledger.suffer(:forged_header, edit rng)
        5 => ledger.suffer(:spoiled_body, edit rng)
        6 => ledger.remove_first(0)
        7 => if rng.below(2) == 0 { ledger.free_quarantine() }
        8 => ledger.reopen() catch :not_recognized {}
        9 => ledger.put_back(edit rng)
        else => ledger.work(edit rng)
      }

      ledger.read()
      ledger.audit_patrol()
    }
  }
}

test "no lost writes hide a record, even if they bring back an earlier quarantine" (seed: u64) {
  var rng = random.new(seed)
  var ledger = well_used(1, 2 + rng.below(5), edit rng)
  var earlier: List<Arena> = [ledger.arena]
  for _ in 0..8 {
    for _ in 0..rng.below(6) { ledger.suffer(:spoiled_header, edit rng) }
    ledger.mend()
    earlier.push(ledger.arena)
    for _ in 0..2 {
      ledger.suffer(:stale_headers, edit rng, earlier)
      ledger.audit_patrol()
      ledger.remove_first(0)
      ledger.append(0)
    }
  }
}
