// A slot that goes back to an earlier record costs the one that it held, so there's a gap.
//
// With one list, the slots 0 to 5 are anchors, and "a" is in slot 6.

import mending { Arena, Finding, Gap, Quarantine }
import random
import ./helpers { arena_of, letter, letters, places, put_back, quarantined_letters, reopened }
import ./helpers { round_of_small_patrols }
import ./history { History }
import ./slot_bytes { forge_list, revert_slot }

// Adds "g" and "h", and then slot 7 goes back to holding "b". Returns the gaps that are reported.
fn gaps_once_stale(edit arena: Arena) -> List<Finding> {
  for byte in "gh".bytes { _ = arena.append(0, [byte]) }
  revert_slot(edit arena, arena_of(["abcdef"], spare: 0), 7)

  is_opened = each(false, true)
  if is_opened { arena = reopened(arena) }
  findings = if is_opened { round_of_small_patrols(edit arena) } else { arena.mend() }
  findings.filter(found => found is :gap(_))
}

test "a gap is reported when a stale slot's record is sorted into the list" {
  var arena = arena_of(["abcdef"], spare: 0)
  arena.retain(0, record => record.slot is not 7 | 8)
  expect gaps_once_stale(edit arena) == [:gap(Gap { list: 0, after: 11 })]
  expect letters(edit arena, 0) == "abdefh" and quarantined_letters(edit arena) == ""
}

test "a gap is reported when a stale slot's record is too late for the list" {
  var arena = arena_of(["abcdef"], spare: 0)
  for _ in 0..3 {
    _ = arena.remove_first(0, _ => {})
  }

  expect gaps_once_stale(edit arena) == [:gap(Gap { list: 0, after: 6 })]
  expect letters(edit arena, 0) == "defg" and quarantined_letters(edit arena) == "b"
}

// Lets any call meet the damage, and returns the lists in which a gap is then reported.
fn lists_with_gaps(edit arena: Arena, edit rng: random.Rng) -> List<Int> {
  if rng.below(2) == 0 { arena = reopened(arena) }
  var findings = List<Finding>()
  match rng.below(4) {
    0 => findings = arena.mend()
    1 => arena.each(0, _ => {})
    2 => arena.retain(0, _ => true)
    else => {}
  }

  findings.append(round_of_small_patrols(edit arena))
  findings.filter_map(found => if found is :gap(gap) { some(gap.list) } else { none })
}

test "if a stale slot changes which slots a list has or their order, it has a gap" (seed: u64) {
  var rng = random.new(seed)
  var history = History.new(edit rng)
  for _ in 0..40 {
    history.work(edit rng)
    layout = history.arena.layout()
    before = places(edit history.arena)
    var stale = copy history.arena
    slot = layout.first_record_slot() + rng.below(layout.capacity)
    revert_slot(edit stale, history.any_save(edit rng), slot)

    with_gaps = lists_with_gaps(edit stale, edit rng)
    after = places(edit stale)
    for list in 0..layout.lists { expect with_gaps.has(list) == (after[list] != before[list]) }
  }
}

test "a list has a gap just if its links gave another order than its numbers" (seed: u64) {
  var rng = random.new(seed)
  var history = History.new(edit rng)
  for _ in 0..20 {
    history.work(edit rng)
    var arena = copy history.arena
    order = places(edit arena)[0]
    var shuffled = copy order
    rng.shuffle(edit shuffled)
    forge_list(edit arena, 0, shuffled)
    expect lists_with_gaps(edit arena, edit rng) == if shuffled == order { [] } else { [0] }
  }
}

test "two records with one number both leave their list, and one can go back without the other" {
  var other = arena_of(["abc"], spare: 0), arena = arena_of(["abc"], spare: 0)
  other.retain(0, record => letter(record) != 'a')
  _ = other.append(0, "x")
  arena.retain(0, record => letter(record) != 'b')
  _ = arena.append(0, "y")
  arena.retain(0, record => letter(record) != 'a')
  _ = arena.append(0, "z")

  revert_slot(edit arena, other, 6)
  expect arena.mend().filter(found => found is not :repaired(_)) == [
    :gap(Gap { list: 0, after: 8 }),
    :quarantined(Quarantine { list: 0, reason: :ambiguous, slots: [7, 6] }),
  ]

  expect letters(edit arena, 0) == "c" and quarantined_letters(edit arena) == "yx"
  expect put_back(edit arena) == ("", [:no_known_place, :no_known_place])

  arena.retain_quarantined((_, record) => letter(record) != 'x')
  expect put_back(edit arena) == ("y", [:put_back])
  expect letters(edit arena, 0) == "cy" and arena.mend() == []
}

test "a stale slot's repairs are reported first, then its gap, and then its quarantine" {
  earlier = arena_of(["abcdef"], spare: 0)
  var arena = copy earlier
  for _ in 0..3 {
    _ = arena.remove_first(0, _ => {})
  }

  for byte in "gh".bytes { _ = arena.append(0, [byte]) }

  revert_slot(edit arena, earlier, 7)
  expect arena.mend().map(found => "{found}") == [
    "repaired the forward link of slot 6, in list 0",
    "repaired the skip link of slot 1, in list 0",
    "repaired the skip link of slot 2, in list 0",
    "list 0 may be missing records after slot 6",
    "quarantined 1 record of list 0: a later record had already been read",
  ]
}
