// A record doesn't leave quarantine by itself.

import ./helpers { arena_of, cut_save, letters, put_back, quarantined_letters, wipe_header }

test "a record stays in quarantine if a save was cut inside its header" {
  var log = arena_of(["ab"], spare: 0)
  for slot in [6, 7] { wipe_header(edit log, slot) }
  _ = log.mend()
  saved = copy log
  log.retain_quarantined((_, _) => false)
  for byte in "cd".bytes { _ = log.append(0, [byte]) }

  var arena = cut_save(log, saved, 256)
  expect arena.mend().count(found => found is :quarantined(strays) and strays.slots == [7]) == 1
  expect letters(edit arena, 0) == "c" and quarantined_letters(edit arena) == "b"
  expect put_back(edit arena) == ("b", [:put_back]) and letters(edit arena, 0) == "bc"
}
