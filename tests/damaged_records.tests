// A record whose payload is damaged is shown before its slot is reused.
//
// With one list, the slots 0 to 5 are anchors, and "a" is in slot 6.

import mending { Arena, DamagedPayload, Field, Repair }
import random
import ./helpers { arena_of, cut_save, damaged_in_list, damaged_in_quarantine, full_round, letters }
import ./helpers { places, quarantined_letters, reopened, with_four_quarantined }
import ./history { History }
import ./slot_bytes { body_of, body_offset, body_size, field_of, flip_checksum, forge, header_of }
import ./slot_bytes { overwrite, overwrite_payload, owner_offset, revert_body, revert_bytes }
import ./slot_bytes { revert_header, revert_slot, slot_size, start_of, wipe_header }

// The header of "c" was saved, but its body is still a free slot's.
fn after_cut_save() -> Arena {
  var arena = cut_save(arena_of(["abc"], spare: 5), arena_of(["ab"], spare: 6), 304)
  _ = arena.mend()
  for byte in "defg".bytes { _ = arena.append(0, [byte]) }
  expect letters(edit arena, 0) == "ab?defg"
  arena
}

test "one flipped bit is put back beside a record whose body was never saved" {
  healthy = after_cut_save()
  var arena = copy healthy
  at = each(328, 292, 296)
  arena.bytes()[at] ^= 1
  if each(false, true) { expect quarantined_letters(edit arena) == "" }
  expect arena.mend() == [
    :repaired(Repair { list: 0, slot: at / slot_size, field: Field.all[at % slot_size / 4] }),
    damaged_in_list(8),
  ]

  expect letters(edit arena, 0) == "ab?defg" and quarantined_letters(edit arena) == ""
  expect arena.bytes() == healthy.bytes()
}

test "a damaged record isn't freed because its header has gone back to being free" {
  var arena = arena_of(["abc"], spare: 0)
  revert_header(edit arena, Arena.new(arena.layout()), 6)
  overwrite_payload(edit arena, 6, 'z')
  wipe_header(edit arena, 0)
  expect arena.mend().has(damaged_in_quarantine(6))
  expect letters(edit arena, 0) == "bc" and quarantined_letters(edit arena) == "?"
  expect arena.append(0, "d") fails :full
}

test "a damaged record's stale header doesn't win it the place of a free slot that's wiped" {
  var arena = arena_of(["a"], spare: 2)
  for i, value in [u32(4), 3, 1] { forge(edit arena, 6, Field.all[i], value) }
  overwrite_payload(edit arena, 6, 'z')
  for slot in [0, 5, 8] { wipe_header(edit arena, slot) }
  expect quarantined_letters(edit arena) == "?"
}

test "a record that's torn where a lost write ends isn't freed with the slots before it" {
  var arena = arena_of(["abcdef"])
  revert_bytes(edit arena, Arena.new(arena.layout()), start_of(7), start_of(9) + owner_offset)
  expect letters(edit arena, 0) == "aef" and quarantined_letters(edit arena) == "?"
}

test "a record whose body was never saved keeps its place if a neighbor's header is wiped" {
  healthy = after_cut_save()
  var arena = copy healthy
  wipe_header(edit arena, each(6, 7, 9, 10))
  _ = arena.mend()
  expect arena.bytes() == healthy.bytes()
}

test "such a record keeps its place if one wrong link leaves its header all zeros" {
  var arena =
    cut_save(arena_of(["ab"], spare: 0), arena_of(["a"], spare: 1), start_of(7) + body_offset)
  overwrite(edit arena, 7, :forward_link, 0)
  if each(false, true) { mending.reseal(edit arena, 7) }
  _ = arena.mend()
  expect letters(edit arena, 0) == "a?"
}

test "free slots with damaged payloads stay free if any one header is wiped" {
  var healthy = arena_of(["a"], spare: 5)
  for slot in 7..12 { flip_checksum(edit healthy, slot) }
  var arena = copy healthy
  wipe_header(edit arena, each(0..12))
  expect arena.mend().all(found => found is :repaired(_)) and arena.bytes() == healthy.bytes()
}

test "a slot that goes all the way back to being free leaves a gap, and no damaged record" {
  var arena = arena_of(["abcdef"])
  revert_slot(edit arena, Arena.new(arena.layout()), 8)
  expect arena.mend().any(found => found is :gap(_))
  expect letters(edit arena, 0) == "abdef" and quarantined_letters(edit arena) == ""
}

test "one damaged field doesn't free a record in quarantine that has a free slot's body" {
  var arena = with_four_quarantined()
  revert_body(edit arena, Arena.new(arena.layout()), 10)
  forge(edit arena, 10, :forward_link, 9)
  header_of(edit arena, 10)[4 * each(0..4)] ^= 0x40
  if each(false, true) { arena = reopened(arena) }
  expect quarantined_letters(edit arena) == "fgh?"
}

fn expect_one_field_not_to_matter(mended: Arena, edit rng: random.Rng) {
  layout = mended.layout()
  var original = copy mended
  expected = places(edit original)
  for slot in 0..Int(layout.slot_count()) {
    var arena = copy mended
    field = Field.all[rng.below(4)]
    flipped = field_of(arena, slot, field) ^ (u32(1) << rng.below(32))
    value = if rng.below(2) == 0 { flipped } else { u32(rng.below(layout.slot_count())) }
    overwrite(edit arena, slot, field, value)

    // With a checksum to match, that could be just the bytes of a slot that's free again.
    says_free = field == :identity and value == layout.lists
    is_forged = not says_free and rng.below(3) == 0
    if is_forged { mending.reseal(edit arena, slot) }
    if rng.below(2) == 0 { arena = reopened(arena) }
    match rng.below(4) {
      0 => _ = arena.mend()
      1 => _ = full_round(edit arena)
      2 => arena.each_quarantined((_, _) => {})
      else => arena.retain(0, _ => true)
    }

    found = places(edit arena)
    expect found[..layout.lists] == expected[..layout.lists]

    // In quarantine, a header's checksum is its only witness.
    if is_forged and expected[layout.lists].has(slot) { continue }
    expect found[layout.lists].sorted() == expected[layout.lists].sorted()
    expect expected[layout.lists].has(slot) or arena.bytes() == mended.bytes()
  }
}

test "once mended, whatever came before, one damaged field moves no record of a list" (seed: u64) {
  var rng = random.new(seed)
  var history = History.new(edit rng)
  for _ in 0..12 {
    history.work(edit rng)
    for _ in 0..1 + rng.below(2) { history.suffer(edit rng) }
    _ = history.arena.mend()
    expect_one_field_not_to_matter(history.arena, edit rng)
  }
}

test "damaged records are shown and reported, whatever their own headers go back to" (seed: u64) {
  var rng = random.new(seed)
  var history = History.new(edit rng)
  for _ in 0..30 {
    history.work(edit rng)
    var arena = copy history.arena
    hit = places(edit arena).flat_map(slots => slots.filter(_ => rng.below(2) == 0))
    earlier = history.any_save(edit rng)
    for slot in hit {
      revert_header(edit arena, earlier, slot)
      body_of(edit arena, slot)[rng.below(body_size)] ^= 1
    }

    for _ in 0..rng.below(4) {
      wipe_header(edit arena, rng.below(arena.layout().slot_count()))
    }

    findings = arena.mend()
    shown = places(edit arena)
    for slot in hit {
      expect findings.any(found => found is :damaged_payload(damage) and damage.slot == slot)
      expect shown.any(slots => slots.has(slot))
    }
  }
}

test "a damaged payload that's taken is shown with all of its room, and isn't reported later" {
  var arena = arena_of(["abc"], spare: 0)
  overwrite_payload(edit arena, 6, 'z')
  expect arena.remove_first(0, record => { expect record.payload == :damaged(['z', 0, 0, 0]) })
  expect arena.mend() == [] and letters(edit arena, 0) == "bc"
}
