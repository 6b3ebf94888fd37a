// Each kind of damage that the drawn loggers meet, and which of them meets it.

import mending { Arena, Field, Layout }
import random
import ./helpers { reopen_unless_refused }
import ./slot_bytes { body_of, body_offset, body_size, flip_bit, forge, forge_list, forge_ring }
import ./slot_bytes { header_of, header_size, overwrite, overwrite_number, quarantine_identity }
import ./slot_bytes { renumber, revert_body, revert_bytes, revert_header, revert_slot, start_of }
import ./slot_bytes { wipe_header }

// A Ledger's tests name the damage that they want, which has to be a kind that `is_tracked`, or
// else a `Ledger.burst`. The odds are those of a History's two mixes, and a 0 leaves a kind out.
pub table Damage      | is_tracked: Bool | usual_odds: Int | put_back_odds: Int | hits_anchors: Bool {
  spoiled_header      | true             | 0               | 0                  | true
  forged_header       | true             | 0               | 0                  | true
  forged_order        | true             | 0               | 0                  | true
  stale_headers       | true             | 0               | 0                  | true
  spoiled_body        | true             | 0               | 0                  | true
  cut_save            | false            | 3               | 0                  | true
  save_with_hole      | false            | 1               | 0                  | true
  stale_slot          | false            | 1               | 0                  | true
  stale_body          | false            | 1               | 0                  | true
  changed_byte        | false            | 1               | 0                  | true
  wiped_headers       | false            | 2               | 0                  | true
  forged_field        | false            | 1               | 1                  | true
  wiped_header        | false            | 0               | 1                  | true
  wiped_record_header | false            | 0               | 2                  | false
  stale_record        | false            | 0               | 1                  | false
  flipped_body_bit    | false            | 0               | 1                  | false
  stray_number        | false            | 0               | 1                  | false
  forged_number       | false            | 0               | 1                  | false
}

pub fn Damage.draw_slot(self, layout: Layout, edit rng: random.Rng) -> Int {
  first: Int = if @hits_anchors { 0 } else { layout.first_record_slot() }
  first + rng.below(layout.slot_count() - first)
}

// The kinds that hit just one slot hit this one. What's stale comes from one of the `saves`, if
// there are any, and a save that's cut short was written over the last.
pub fn Damage.inflict(self, edit arena: Arena, slot: Int, saves: [Arena], edit rng: random.Rng) {
  (size, slot_count) = (arena.bytes().size, arena.layout().slot_count())
  match self {
    :spoiled_header => spoil_header(edit arena, slot, edit rng)
    :forged_header => forge_header(edit arena, slot, edit rng)
    :forged_order => forge_order(edit arena, edit rng)
    :stale_headers => if rng.choice(saves) is some(save) {
      odds = 1 + rng.below(5)
      for other in 0..slot_count {
        if rng.below(odds) == 0 { revert_header(edit arena, save, other) }
      }
    }
    :spoiled_body => body_of(edit arena, slot)[rng.below(body_size)] ^= u8(1 + rng.below(255))
    :cut_save => if saves.last() is some(save) {
      revert_bytes(edit arena, save, rng.below(size), size)
      reopen_unless_refused(edit arena)
    }
    :save_with_hole => if rng.choice(saves) is some(save) {
      end = rng.below(size)
      revert_bytes(edit arena, save, rng.below(end + 1), end)
      reopen_unless_refused(edit arena)
    }
    :stale_slot | :stale_record => if rng.choice(saves) is some(save) {
      revert_slot(edit arena, save, slot)
    }
    :stale_body => if rng.choice(saves) is some(save) { revert_body(edit arena, save, slot) }
    :changed_byte => arena.bytes()[rng.below(size)] ^= u8(1 + rng.below(255))
    :wiped_headers => for _ in 0..rng.below(6) { wipe_header(edit arena, rng.below(slot_count)) }
    :forged_field => forge(edit arena, slot, Field.all[rng.below(3)], u32(rng.below(slot_count)))
    :wiped_header | :wiped_record_header => wipe_header(edit arena, slot)
    :flipped_body_bit =>
      flip_bit(edit arena, start_of(slot) + body_offset, rng.below(8 * body_size))
    :stray_number => overwrite_number(edit arena, slot, u64(rng.below(60)))
    :forged_number => renumber(edit arena, slot, u64(1 + rng.below(20)))
  }
}

// Damages a header in a way that its checksum shows.
fn spoil_header(edit arena: Arena, slot: Int, edit rng: random.Rng) {
  slot_count = arena.layout().slot_count()
  match rng.below(3) {
    0 => wipe_header(edit arena, slot)
    1 => header_of(edit arena, slot)[rng.below(header_size)] = u8(rng.below(256))
    else => overwrite(edit arena, slot, Field.all[rng.below(4)], u32(rng.below(slot_count)))
  }
}

// Gives a header a plausible link or identity, and the checksum to match.
fn forge_header(edit arena: Arena, slot: Int, edit rng: random.Rng) {
  layout = arena.layout()
  match rng.below(6) {
    0 => forge(edit arena, slot, :identity, quarantine_identity)
    1 | 2 => forge(edit arena, slot, :identity, u32(rng.below(layout.lists + 1)))
    else => forge(edit arena, slot, Field.all[rng.below(2)], u32(rng.below(layout.slot_count())))
  }
}

// Links a list's records in some other order, with checksums to match. It may cut some of them out
// into a ring of their own.
fn forge_order(edit arena: Arena, edit rng: random.Rng) {
  list = rng.below(arena.layout().lists)
  var slots = List<Int>(), reader = copy arena
  reader.each(list, record => slots.push(record.slot))
  if rng.below(2) == 0 {
    rng.shuffle(edit slots)
  } else {
    slots = slots.split_off(rng.below(slots.size + 1)) + slots
  }

  if rng.below(2) == 0 {
    forge_ring(edit arena, slots.split_off(rng.below(slots.size + 1)))
  }

  forge_list(edit arena, list, slots)
}
