// A record is in its own list or in quarantine, whatever the headers say of it.

import mending { Arena, DamagedPayload, Finding, Gap, Quarantine }
import ./helpers { arena_of, damaged_in_list, full_round, letters, quarantined_letters, reopened }
import ./slot_bytes { body_offset, bytes_in, forge, header_of, overwrite_payload, payload_offset }
import ./slot_bytes { put_header, revert_all_headers, revert_body, wipe_header }

test "a record that says that it's free isn't written over" {
  var arena = arena_of(["abc"], spare: 0)
  forge(edit arena, 6, :identity, 1)
  for slot in [0, 3, 4] { wipe_header(edit arena, slot) }

  is_payload_damaged = each(false, true)
  if is_payload_damaged { overwrite_payload(edit arena, 6, 'x') }
  if each(false, true) { _ = arena.mend() }
  expect arena.append(0, "d") fails :full
  expect letters(edit arena, 0) == "bc"
  expect quarantined_letters(edit arena) == if is_payload_damaged { "?" } else { "a" }
}

test "a record that says that it's in another list isn't moved there" {
  var arena = arena_of(["abc", ""], spare: 0)
  forge(edit arena, 9, :identity, 1)
  for slot in [0, 3, 4] { wipe_header(edit arena, slot) }

  is_payload_damaged = each(false, true)
  if is_payload_damaged { overwrite_payload(edit arena, 9, 'x') }
  expect letters(edit arena, 0) == "bc" and letters(edit arena, 1) == ""
  expect quarantined_letters(edit arena) == if is_payload_damaged { "?" } else { "a" }
}

test "a record isn't written over even if every link says that its slot is free" {
  var arena = arena_of(["a"], spare: 1)
  revert_all_headers(edit arena, Arena.new(arena.layout()))

  if each(false, true) {
    expect full_round(edit arena)
      .has(:quarantined(Quarantine { list: 0, reason: :cut_off, slots: [6] }))
  }

  expect arena.append(0, "b") == 7
  expect letters(edit arena, 0) == "b" and quarantined_letters(edit arena) == "a"
}

test "a record isn't removed with another list even if every link says that it's there" {
  var arena = arena_of(["", "a"])
  revert_all_headers(edit arena, arena_of(["a", ""]))

  match each(0, 1, 2) {
    0 => expect not arena.remove_first(0, _ => {})
    1 => arena.retain(0, _ => false)
    else => expect letters(edit arena, 0) == ""
  }

  expect full_round(edit arena) == [
    :gap(Gap { list: 0, after: none }),
    :quarantined(Quarantine { list: 1, reason: :cut_off, slots: [9] }),
  ]

  expect quarantined_letters(edit arena) == "a"
}

test "a record whose payload goes back to being free keeps its place, as a damaged one" {
  var arena = arena_of(["abc"])
  revert_body(edit arena, Arena.new(arena.layout()), 7)
  expect arena.mend() == [damaged_in_list(7)]
  expect letters(edit arena, 0) == "a?c"
}

test "a free slot with a damaged payload is still free" {
  var arena = arena_of(["a"], spare: 1)
  bytes_in(edit arena, 7)[each(body_offset..payload_offset)] ^= 1
  expect full_round(edit arena) == [] and arena.mend() == []
  expect arena.append(0, "b") == 7 and letters(edit arena, 0) == "ab"
}

// The list is "bc", and "a" is in quarantine, in slot 6.
fn with_first_quarantined() -> Arena {
  var arena = arena_of(["abc"], spare: 0)
  forge(edit arena, 0, :forward_link, 7)
  forge(edit arena, 7, :skip_link, 2)
  _ = arena.mend()
  arena
}

fn has_quarantine_of(findings: [Finding], slot: Int) -> Bool {
  findings.any(found => found is :quarantined(batch) and batch.slots.has(slot))
}

test "a record is reported even if the last one in its slot was in quarantine too" {
  earlier = with_first_quarantined()
  var arena = copy earlier
  revert_all_headers(edit arena, arena_of(["abc"], spare: 0))
  _ = arena.remove_first(0, _ => {})
  expect arena.append(0, "d") == 6

  revert_all_headers(edit arena, earlier)
  expect has_quarantine_of(full_round(edit arena), 6) and quarantined_letters(edit arena) == "d"
}

test "a record whose header goes back to being in quarantine is reported after it's saved" {
  var arena = with_first_quarantined()
  stale = copy header_of(arena, 6)
  arena.retain_quarantined((_, _) => false)
  expect arena.append(0, "d") == 6

  put_header(edit arena, 6, stale)
  arena = reopened(arena)
  expect has_quarantine_of(full_round(edit arena), 6) and quarantined_letters(edit arena) == "d"
}

test "a record is reported even if wrong headers look like a finished quarantine when it's saved" {
  var arena = arena_of(["abc"], spare: 0)
  revert_all_headers(edit arena, with_first_quarantined())
  arena = reopened(arena)
  expect has_quarantine_of(full_round(edit arena), 6) and quarantined_letters(edit arena) == "a"
}
