// A slot that goes back to an earlier record costs the one that it held, so there's a gap.
//
// With one list, the slots 0 to 5 are anchors, and "a" is in slot 6.

import mending { Arena, Finding, Gap }
import ./helpers { arena_of, letters, quarantined_letters, reopened, round_of_small_patrols }
import ./helpers { slot_size }

// Adds "g" and "h", and then slot 7 goes back to holding "b". Returns the gaps that are reported.
fn gaps_once_stale(edit arena: Arena) -> List<Finding> {
  for byte in "gh".bytes { _ = arena.append(0, [byte]) }
  (start, end) = (7 * slot_size, 8 * slot_size)
  arena.bytes()[start..end].copy_from(arena_of(["abcdef"], spare: 0).bytes()[start..end])

  is_opened = each(false, true)
  if is_opened { arena = reopened(arena) }
  findings = if is_opened { round_of_small_patrols(edit arena) } else { arena.mend() }
  findings.filter(found => found is :gap(_))
}

test "a gap is reported when a stale slot's record is sorted into the list" {
  var arena = arena_of(["abcdef"], spare: 0)
  arena.retain(0, record => record.slot is not 7 | 8)
  expect gaps_once_stale(edit arena) == [:gap(Gap { list: 0, after: 11 })]
  expect letters(edit arena, 0) == "abdefh" and quarantined_letters(edit arena) == ""
}

test "a gap is reported when a stale slot's record is too late for the list" {
  var arena = arena_of(["abcdef"], spare: 0)
  for _ in 0..3 {
    _ = arena.remove_first(0, _ => {})
  }

  expect gaps_once_stale(edit arena) == [:gap(Gap { list: 0, after: 6 })]
  expect letters(edit arena, 0) == "defg" and quarantined_letters(edit arena) == "b"
}
