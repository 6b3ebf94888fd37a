// Compares `change` with a slow model of its rules, on damaged arrays. The model finds a record
// by reading its whole list.

import mending { Arena, ChangeError }
import random
import ./helpers { places, try_change }
import ./ledger { well_used }
import ./slot_bytes { body_of, body_offset, bytes_in, checksum_in, checksums_of, number_in }
import ./slot_bytes { payload_offset, slot_size, start_of }

data Change { list: Int, slot: Int, offset: Int, bytes: List<u8> }

fn Change.apply(self, edit arena: Arena) -> ChangeError? {
  try_change(edit arena, @list, @slot, @offset, @bytes)
}

fn Change.refusal_in(self, edit arena: Arena) -> ChangeError? {
  var found: (Int, Bool)? = none
  arena.each(@list, record => if record.slot == @slot {
    found = match record.payload {
      :intact(payload) => (payload.size, true)
      :damaged(payload) => (payload.size, false)
    }
  })

  (size, is_intact) = found else return :no_such_record
  if @offset < 0 or @offset + @bytes.size > size { return :does_not_fit }
  if is_intact or @bytes.is_empty() { none } else { :damaged }
}

// Writes the bytes and the checksum straight into the array.
fn Change.write(self, edit arena: Arena) {
  if @bytes.is_empty() { return }
  for i, byte in @bytes {
    bytes_in(edit arena, @slot)[payload_offset + @offset + i] = byte
  }

  checksum = right_checksums(arena, @slot)[0]
  body_of(edit arena, @slot).store_le32(0, checksum)
}

fn right_checksums(arena: Arena, slot: Int) -> List<u32> {
  checksums_of(slot, bytes_in(arena, slot), number_in(arena, slot))
}

fn bodies(arena: Arena) -> List<List<u8>> {
  records = arena.bytes()[start_of(arena.layout().first_record_slot())..]
  records.chunks(slot_size).map(slot => copy slot[body_offset..])
}

fn check_in_mended(mended: Arena, change: Change) {
  var arena = copy mended, expected = copy mended
  refusal = change.refusal_in(edit expected)
  if refusal is none { change.write(edit expected) }
  expect change.apply(edit arena) == refusal
  expect arena.bytes() == expected.bytes() and arena.patrol(0) == []

  var unchanged = copy mended
  expect arena.mend() == unchanged.mend() and places(edit arena) == places(edit unchanged)
}

fn check_in_damaged(damaged: Arena, change: Change) {
  var arena = copy damaged, expected = copy damaged
  refusal = change.apply(edit arena)
  if refusal is none { change.write(edit expected) }
  expect bodies(arena) == bodies(expected)

  // The answer is the mended array's, unless it takes a vote to find that the record was cut off,
  // or that a damaged payload, which only links can place, belongs elsewhere.
  _ = arena.patrol(0)
  is_damaged = change.slot < damaged.layout().slot_count()
    and not right_checksums(damaged, change.slot).has(checksum_in(damaged, change.slot))
  is_moved = arena.mend().any(found => match found {
    :quarantined(batch) => batch.slots.has(change.slot)
    :repaired(repair) => is_damaged and repair.slot == change.slot and repair.field == :identity
    else => false
  })

  expect is_moved or refusal == change.refusal_in(edit arena)
}

test "a change does as its rules say, whatever has happened to the array" (seed: u64) {
  var rng = random.new(seed)
  var ledger = well_used(1 + rng.below(2), 2 + rng.below(10), edit rng)
  var earlier = copy ledger.arena
  for _ in 0..20 {
    match rng.below(12) {
      0 => ledger.suffer(:forged_order, edit rng)
      1 => ledger.suffer(:stale_headers, edit rng, [earlier])
      2 => earlier = ledger.arena
      3 => for _ in 0..rng.below(4) { ledger.suffer(:forged_header, edit rng) }
      4 => for _ in 0..rng.below(4) { ledger.suffer(:spoiled_header, edit rng) }
      5 => ledger.suffer(:spoiled_body, edit rng)
      6 => ledger.reopen() catch :not_recognized {}
      7 => ledger.put_back(edit rng)
      else => ledger.work(edit rng)
    }

    var mended = copy ledger.arena
    _ = mended.mend()
    for slot in mended.layout().first_record_slot() - 1..=ledger.slot_count() {
      change = Change {
        list: rng.below(mended.layout().lists),
        slot,
        offset: rng.below(7) - 1,
        bytes: List.filled_by(rng.below(4), _ => u8(rng.below(256))),
      }

      check_in_mended(mended, change)
      check_in_damaged(ledger.arena, change)
    }
  }
}
