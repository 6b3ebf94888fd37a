// The quarantine is read in the order that its records were added, whatever the links say.

import mending { Arena }
import random
import ./helpers { arena_of, full_round, letter, letters, places, quarantined_letters, reopened }
import ./helpers { take_already_there, with_four_headers_wiped }
import ./ledger { well_used }
import ./slot_bytes { body_of, flip_bit, forge, wipe_header }

test "records that lose their headers are read in order from the quarantine" {
  var arena = with_four_headers_wiped()
  expect letters(edit arena, 0) == "di" and quarantined_letters(edit arena) == "efgh"

  var asked = List<u8>()
  arena.retain_quarantined((_, record) => {
    asked.push(letter(record))
    letter(record) != 'f'
  })

  expect asked == "efgh".bytes and quarantined_letters(edit arena) == "egh"
}

test "the quarantine stays in order after a forged link, an emptied list and an open" {
  var arena = with_four_headers_wiped()
  _ = full_round(edit arena)
  forge(edit arena, 10, :forward_link, 6)
  expect quarantined_letters(edit arena) == "efgh"

  while arena.remove_first(0, _ => {}) {}
  arena = reopened(arena)
  slots = [arena.append(0, "j"), arena.append(0, "k")]
  expect letters(edit arena, 0) == "jk"

  for slot in slots { wipe_header(edit arena, slot) }
  expect quarantined_letters(edit arena) == "efghjk"
}

test "a record whose number is destroyed stays beside the one that it's linked to, or goes last" {
  var arena = with_four_headers_wiped()
  is_linked = each(false, true)
  if is_linked { arena.retain_quarantined((_, _) => true) }
  body_of(edit arena, 11).fill(each(0, 0xff))
  expect quarantined_letters(edit arena) == if is_linked { "e?gh" } else { "egh?" }
}

// For an array with no damaged payload and no findings that wait.
fn expect_no_bit_to_matter(healthy: Arena, is_opened: Bool) {
  var original = copy healthy
  expected = places(edit original)
  for bit in 0..8 * healthy.bytes().size {
    var arena = copy healthy
    flip_bit(edit arena, 0, bit)
    if is_opened { arena = reopened(arena) }

    var findings = full_round(edit arena)
    if is_opened {
      expect take_already_there(edit findings) == expected[expected.size - 1].sorted()
    }

    expect findings.size <= 1 and findings.all(found => found is :repaired(_) | :damaged_payload(_))
    expect places(edit arena) == expected
  }
}

test "one flipped bit moves no record and quarantines none" {
  expect_no_bit_to_matter(arena_of(["abcdef"], spare: 2), each(false, true))
}

test "one flipped bit moves no record in quarantine either" {
  var arena = with_four_headers_wiped()
  _ = arena.mend()
  expect_no_bit_to_matter(arena, each(false, true))
}

test "one flipped bit moves no record in an array that has been well used" {
  var rng = random.new(each(0..8))
  var ledger = well_used(2, 10, edit rng)
  for _ in 0..12 { ledger.suffer(:spoiled_header, edit rng) }
  ledger.mend()
  for _ in 0..6 { ledger.work(edit rng) }
  expect_no_bit_to_matter(ledger.arena, each(false, true))
}
