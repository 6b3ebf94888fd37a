// A record doesn't leave quarantine by itself.

import mending { Arena, Field }
import random
import ./helpers { arena_of, cut_save, letters, places, put_back, quarantined_letters, reopened }
import ./helpers { reopened_from_old_format, round_of_small_patrols }
import ./history { History }
import ./slot_bytes { field_of, forge, forge_list, number_in, overwrite, renumber, revert_header }
import ./slot_bytes { wipe_header }

test "a record stays in quarantine if a save was cut inside its header" {
  var log = arena_of(["ab"], spare: 0)
  for slot in [6, 7] { wipe_header(edit log, slot) }
  _ = log.mend()
  saved = copy log
  log.retain_quarantined((_, _) => false)
  for byte in "cd".bytes { _ = log.append(0, [byte]) }

  var arena = cut_save(log, saved, 256)
  expect arena.mend().count(found => found is :quarantined(batch) and batch.slots == [7]) == 1
  expect letters(edit arena, 0) == "c" and quarantined_letters(edit arena) == "b"
  expect put_back(edit arena) == ("b", [:put_back]) and letters(edit arena, 0) == "bc"
}

// Quarantines some records, along with whatever else has happened.
fn quarantine_some(edit history: History, edit rng: random.Rng) {
  history.work(edit rng)
  history.suffer(edit rng)
  layout = history.arena.layout()
  for _ in 0..rng.below(6) {
    wipe_header(edit history.arena, layout.first_record_slot() + rng.below(layout.capacity))
  }

  _ = history.arena.mend()
}

// Makes every link say that some of these slots are in list 0, in the order of their numbers.
fn invite(edit arena: Arena, quarantined: [Int], edit rng: random.Rng) {
  order = (places(edit arena)[0] + quarantined.filter(_ => rng.below(2) == 0)).sorted_by(
    slot => number_in(arena, slot)
  )
  for slot in order { forge(edit arena, slot, :identity, 0) }
  forge_list(edit arena, 0, order)
}

// Lets any call meet the damage.
fn expect_to_stay(edit arena: Arena, quarantined: [Int], edit rng: random.Rng) {
  match rng.below(6) {
    0 => _ = arena.mend()
    1 => _ = round_of_small_patrols(edit arena)
    2 => while arena.remove_first(0, record => { expect not quarantined.has(record.slot) }) {}
    3 => arena.retain(0, _ => false)
    4 => for slot in quarantined { expect arena.change(0, slot, 0, "Z") fails _ }
    else => {}
  }

  found = places(edit arena)
  for slot in quarantined {
    expect found.find_where(slots => slots.has(slot)) == found.size - 1
  }
}

test "a record with one damaged field stays in quarantine, whatever its neighbors say" (seed: u64) {
  var rng = random.new(seed)
  var history = History.new(edit rng)
  for _ in 0..25 {
    quarantine_some(edit history, edit rng)
    var arena = copy history.arena
    quarantined = places(edit arena)[arena.layout().lists]
    invite(edit arena, quarantined, edit rng)
    invited = copy arena
    for slot in quarantined { revert_header(edit arena, history.arena, slot) }

    // The likeliest value to fool a vote is the one that the list would have there.
    for slot in quarantined {
      field = Field.all[rng.below(4)]
      value = if rng.below(4) > 0 { field_of(invited, slot, field) } else { u32(rng.below(20)) }
      overwrite(edit arena, slot, field, value)
    }

    // A checksum that matches the damage is a second field, which only a running arena sees
    // through.
    match rng.below(3) {
      0 => arena = reopened(arena)
      1 => for slot in quarantined { mending.reseal(edit arena, slot) }
      else => {}
    }

    expect_to_stay(edit arena, quarantined, edit rng)
  }
}

test "a record with no known place enters no list, whatever the headers say" (seed: u64) {
  var rng = random.new(seed)
  var history = History.new(edit rng)
  for _ in 0..25 {
    quarantine_some(edit history, edit rng)
    var arena = copy history.arena
    layout = arena.layout()
    is_old = rng.below(2) == 0
    if is_old {
      arena = reopened_from_old_format(arena)
    } else {
      number = u64(1 + rng.below(30))
      for slot in places(edit arena)[layout.lists] { renumber(edit arena, slot, number) }
    }

    unplaced = arena
      .put_back((_, _) => false)
      .filter(recovery => recovery.outcome == :no_known_place)
      .map(recovery => recovery.slot)
    invite(edit arena, unplaced, edit rng)
    for _ in 0..rng.below(3) { wipe_header(edit arena, rng.below(layout.slot_count())) }

    // Only its header saves that one of two records with the same number is in quarantine.
    if is_old and rng.below(2) == 0 { arena = reopened(arena) }
    expect_to_stay(edit arena, unplaced, edit rng)
  }
}

test "a list shows neither of two records that have the same number" {
  var arena = arena_of(["abxyz"])
  renumber(edit arena, 8, 4)
  var rng = random.new(each(0..20))
  if each(false, true) { arena = reopened(arena) }
  expect_to_stay(edit arena, [8, 9], edit rng)
  expect put_back(edit arena) == ("", [:no_known_place, :no_known_place])
}
