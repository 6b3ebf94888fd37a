// The quarantine is read in the order that its records were added, whatever the links say.

import mending { Arena }
import ./helpers { arena_of, forge, full_round, letter, letters, quarantined_letters, wipe_header }

// The list was "defghi", in the slots 9, 10, 11, 6, 7 and 8.
fn with_four_headers_wiped() -> Arena {
  var arena = arena_of(["abcdef"], spare: 0)
  for byte in "ghi".bytes {
    _ = arena.remove_first(0, _ => {})
    _ = arena.append(0, [byte]) catch e { panic("{e}") }
  }

  for slot in [10, 11, 6, 7] { wipe_header(edit arena, slot) }
  arena
}

test "records that lose their headers are read in order from the quarantine" {
  var arena = with_four_headers_wiped()
  expect letters(edit arena, 0) == "di" and quarantined_letters(edit arena) == "efgh"

  var asked = List<u8>()
  arena.retain_quarantined((_, record) => {
    asked.push(letter(record))
    letter(record) != 'f'
  })

  expect asked == "efgh".bytes and quarantined_letters(edit arena) == "egh"
}

test "the quarantine stays in order after a forged link, an emptied list and an open" {
  var arena = with_four_headers_wiped()
  _ = full_round(edit arena)
  forge(edit arena, 10, :forward_link, 6)
  expect quarantined_letters(edit arena) == "efgh"

  while arena.remove_first(0, _ => {}) {}
  arena = Arena.open(arena.layout(), copy arena.bytes())
  slots = [arena.append(0, "j"), arena.append(0, "k")]
  expect letters(edit arena, 0) == "jk"

  for slot in slots { wipe_header(edit arena, slot) }
  expect quarantined_letters(edit arena) == "efghjk"
}
