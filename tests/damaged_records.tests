// A record whose payload is damaged is shown before its slot is reused.
//
// With one list, the slots 0 to 5 are anchors, and "a" is in slot 6.

import mending { Arena, DamagedPayload, Field, Repair }
import ./helpers { arena_of, cut_save, header_of, letters, put_header, quarantined_letters }
import ./helpers { slot_size, wipe_header }

// The header of "c" was saved, but its body is still a free slot's.
fn after_cut_save() -> Arena {
  var arena = cut_save(arena_of(["abc"], spare: 5), arena_of(["ab"], spare: 6), 304)
  _ = arena.mend()
  for byte in "defg".bytes { _ = arena.append(0, [byte]) }
  expect letters(edit arena, 0) == "ab?defg"
  arena
}

test "one flipped bit is put back beside a record whose body was never saved" {
  healthy = after_cut_save()
  var arena = copy healthy
  at = each(328, 292, 296)
  arena.bytes()[at] ^= 1
  if each(false, true) { expect quarantined_letters(edit arena) == "" }
  expect arena.mend() == [
    :repaired(Repair { list: 0, slot: at / slot_size, field: Field.all[at % slot_size / 4] }),
    :damaged_payload(DamagedPayload { list: 0, slot: 8 }),
  ]

  expect letters(edit arena, 0) == "ab?defg" and quarantined_letters(edit arena) == ""
  expect arena.bytes() == healthy.bytes()
}

test "a damaged record isn't freed because its header has gone back to being free" {
  var arena = arena_of(["abc"], spare: 0)
  put_header(edit arena, 6, header_of(Arena.new(arena.layout()), 6))
  arena.bytes()[6 * slot_size + 24] = 'z'
  wipe_header(edit arena, 0)
  expect arena.mend().has(:damaged_payload(DamagedPayload { list: none, slot: 6 }))
  expect letters(edit arena, 0) == "bc" and quarantined_letters(edit arena) == "?"
  expect arena.append(0, "d") fails :full
}
