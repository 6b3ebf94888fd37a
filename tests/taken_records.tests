// A list never shows a record that the array says has been taken.

import mending { Arena, Quarantine }
import ./helpers { arena_of, cut_save, letter, put_back, quarantined_letters }
import ./helpers { round_of_small_patrols }

test "the last record that was taken isn't handed over again after a cut save" {
  saved = arena_of(["abc"], spare: 1)
  var log = copy saved
  _ = log.remove_first(0, _ => {})
  var arena = cut_save(log, saved, 216)
  findings = if each(false, true) { arena.mend() } else { [] }

  var taken = List<u8>()
  for _ in 0..3 {
    _ = arena.remove_first(0, record => taken.push(letter(record)))
  }

  expect taken == "bc".bytes
  expect (findings + round_of_small_patrols(edit arena)).has(:quarantined(Quarantine {
    list: 0,
    reason: :out_of_order,
    slots: [6],
  }))

  expect quarantined_letters(edit arena) == "a" and put_back(edit arena) == ("", [:too_late])
}
