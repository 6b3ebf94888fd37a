// A list never shows a record that the array says has been taken.

import mending { Arena, Quarantine, Record }
import random
import ./helpers { arena_of, cut_save, letter, put_back, quarantined_letters }
import ./helpers { reopen_unless_refused, round_of_small_patrols, try_change }
import ./history { History }
import ./slot_bytes { checksum_in, checksum_part, number_in }

test "the last record that was taken isn't handed over again after a cut save" {
  saved = arena_of(["abc"], spare: 1)
  var log = copy saved
  _ = log.remove_first(0, _ => {})
  var arena = cut_save(log, saved, 216)
  findings = if each(false, true) { arena.mend() } else { [] }

  var taken = List<u8>()
  for _ in 0..3 {
    _ = arena.remove_first(0, record => taken.push(letter(record)))
  }

  expect taken == "bc".bytes
  expect (findings + round_of_small_patrols(edit arena)).has(:quarantined(Quarantine {
    list: 0,
    reason: :out_of_order,
    slots: [6],
  }))

  expect quarantined_letters(edit arena) == "a" and put_back(edit arena) == ("", [:too_late])
}

// Whether any of a list's anchors says that the record in this slot has been taken.
fn is_taken(arena: Arena, list: Int, slot: Int) -> Bool {
  [3 * list, 3 * list + 1, 3 * list + 2].any(anchor => {
    mark = number_in(arena, anchor)
    checksum_in(arena, anchor) == (u32(anchor) ^ checksum_part(mark))
      and number_in(arena, slot) <= mark
  })
}

fn expect_not_taken(saved: Arena, list: Int, record: Record) {
  expect record.payload is :damaged(_) or not is_taken(saved, list, record.slot)
}

test "no call shows or changes a record that the array says was taken" (seed: u64) {
  var rng = random.new(seed)
  var history = History.new(edit rng)
  for _ in 0..40 {
    history.work(edit rng)
    before = copy history.arena
    history.suffer(edit rng)

    // A save that was abandoned has another log's marks, which an arena only learns of by opening.
    for anchor in 0..before.layout().first_record_slot() {
      if number_in(history.arena, anchor) > number_in(before, anchor) {
        reopen_unless_refused(edit history.arena)
      }
    }

    saved = copy history.arena
    list = rng.below(saved.layout().lists)
    for call in 0..4 {
      var arena = copy saved
      if rng.below(3) == 0 { _ = arena.mend() }
      match call {
        0 => arena.each(list, record => expect_not_taken(saved, list, record))
        1 => while arena.remove_first(list, record => expect_not_taken(saved, list, record)) {}
        2 => arena.retain(list, record => {
          expect_not_taken(saved, list, record)
          true
        })
        else => for slot in 0..saved.layout().slot_count() {
          expect try_change(edit arena, list, slot, 0, "Z") is not none
            or not is_taken(saved, list, slot)
        }
      }
    }
  }
}
