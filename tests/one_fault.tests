// Any single damaged field of a header is put back as it was.

import mending { Arena, DamagedPayload, Field, Repair }
import ./helpers { arena_of, full_round, letter, letters, try_change }
import ./slot_bytes { field_of, forge, overwrite, overwrite_payload, wipe_header }

// Short rings are the hard ones, since a slot's neighbors on both sides are the same slots.
const worlds: List<List<Text>> = [[""], ["a"], ["ab"], ["abc", ""], ["abcdef", "xy"]]

fn world(texts: [Text], spare: Size) -> Arena { arena_of(texts.map(text => text[..]), spare) }

// Calls `check` with a copy of the array for each header field and each wrong value that's a slot
// or is just out of range. Each fault is tried with the old checksum, and with one that hides it.
fn each_fault(healthy: Arena, check: fn(edit Arena, Int, Field)) {
  slot_count = healthy.layout().slot_count()
  for slot in 0..Int(slot_count) {
    for field in Field.all {
      right = field_of(healthy, slot, field)
      for value in List.filled_by(slot_count + 1, n => u32(n)) + [u32.max_value(), right ^ 1] {
        if value == right { continue }
        var arena = copy healthy
        overwrite(edit arena, slot, field, value)
        check(edit arena, slot, field)

        if field == :checksum { continue }
        arena = healthy
        forge(edit arena, slot, field, value)
        check(edit arena, slot, field)
      }
    }
  }
}

test "the patrol restores any one field, and says which it was" {
  healthy = world(worlds[each(0..worlds.size)], each(0, 1, 3))
  each_fault(healthy, (edit arena, slot, field) => {
    ring = Int(field_of(healthy, slot, :identity))
    list = if ring < healthy.layout().lists { some(ring) } else { none }
    expect full_round(edit arena) == [:repaired(Repair { list, slot, field })]
    expect arena.bytes() == healthy.bytes()
  })
}

test "reading a list isn't disturbed by any one field" {
  texts = worlds[each(0..worlds.size)]
  healthy = world(texts, 1)
  each_fault(healthy, (edit arena, _, _) => {
    for list, text in texts { expect letters(edit arena, list) == text }
    expect full_round(edit arena).size == 1 and arena.bytes() == healthy.bytes()
  })
}

fn add_and_remove(edit arena: Arena) {
  _ = arena.append(0, "n") catch e { panic("{e}") }
  _ = arena.remove_first(0, _ => {})
  arena.retain(0, record => letter(record) % 2 == 1)
}

test "adding and removing aren't disturbed by any one field" {
  healthy = world(worlds[each(0..worlds.size)], each(1, 3))
  var expected = copy healthy
  add_and_remove(edit expected)

  each_fault(healthy, (edit arena, _, _) => {
    add_and_remove(edit arena)
    expect full_round(edit arena).size == 1 and arena.bytes() == expected.bytes()
  })
}

test "a change isn't disturbed by any one field" {
  healthy = world(worlds[each(0..worlds.size)], 1)
  for slot in healthy.layout().first_record_slot()..healthy.layout().slot_count() {
    var expected = copy healthy
    refusal = try_change(edit expected, 0, slot, 0, "Z")

    each_fault(healthy, (edit arena, _, _) => {
      expect try_change(edit arena, 0, slot, 0, "Z") == refusal
      expect full_round(edit arena).size == 1 and arena.bytes() == expected.bytes()
    })
  }
}

test "a header that's lost altogether is rebuilt" {
  healthy = world(worlds[each(0..worlds.size)], each(0, 1, 3))
  filler: u8 = each(0, 0xff, 0x5a)
  for slot in 0..Int(healthy.layout().slot_count()) {
    var arena = copy healthy
    wipe_header(edit arena, slot, filler)
    expect full_round(edit arena).all(found => found is :repaired(repair) and repair.slot == slot)
    expect arena.bytes() == healthy.bytes()
  }
}

test "the patrol checks only as many slots as it's asked to, and goes on from there" {
  var arena = arena_of(["abcd"])
  overwrite_payload(edit arena, 8, 'x')
  damaged = DamagedPayload { list: 0, slot: 8 }

  // There are six anchors, four records and two free slots.
  for _ in 0..2 {
    expect arena.patrol(0) == [] and arena.patrol(8) == []
    expect arena.patrol(1) == [:damaged_payload(damaged)]
    expect arena.patrol(3) == []
  }

  expect arena.patrol(1000) == [:damaged_payload(damaged)]
}

test "the patrol finds nothing in a healthy array, and doesn't change it" {
  healthy = world(worlds[each(0..worlds.size)], each(0, 1, 3))
  var arena = copy healthy
  expect full_round(edit arena) == [] and arena.bytes() == healthy.bytes()
}
