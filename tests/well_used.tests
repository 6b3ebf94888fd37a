// Damage to arrays whose slots have been reused many times, as a logger's have. The ledger's audit
// checks that no record is lost, written over, repeated or misplaced, and that all was reported.

import mending { Arena, Field }
import random
import ./helpers { full_round, reopened, take_already_there }
import ./ledger { Ledger, well_used }
import ./slot_bytes { field_of, forge, overwrite, quarantine_identity, start_of }

// Six times over, damages an array, audits it, and lets the logger go on with the damage there.
fn run_rounds(seed: u64, keeps_places: Bool, damage: fn(edit Ledger, edit random.Rng)) {
  var rng = random.new(seed)
  for _ in 0..8 {
    var ledger = well_used(1 + rng.below(3), 2 + rng.below(12), edit rng)
    for _ in 0..6 {
      damage(edit ledger, edit rng)
      census = ledger.audit()
      expect ledger.is_in_order(census) or not keeps_places
      if rng.below(4) == 0 { ledger.free_quarantine() } else { ledger.work(edit rng) }
    }

    _ = ledger.audit()
  }
}

// The audit checks the order of intact records. Enough forged links can bring one back from
// quarantine, though, so this can't ask for more.
test "no damage to headers loses or reorders a record, even with checksums to match" (seed: u64) {
  run_rounds(seed, keeps_places: false, (edit ledger, edit rng) => {
    for _ in 0..rng.below(1 << rng.below(6)) {
      if rng.below(3) == 0 {
        ledger.suffer(:spoiled_header, edit rng)
      } else {
        ledger.suffer(:forged_header, edit rng)
      }
    }
  })
}

test "no stray writes to headers lose or reorder a record" (seed: u64) {
  run_rounds(seed, keeps_places: true, (edit ledger, edit rng) => {
    for _ in 0..rng.below(1 << rng.below(6)) { ledger.suffer(:spoiled_header, edit rng) }
  })
}

test "no bursts lose or reorder a record, or pass off a damaged payload" (seed: u64) {
  run_rounds(seed, keeps_places: true, (edit ledger, edit rng) => {
    size = ledger.arena.bytes().size
    start = rng.below(size)
    ledger.burst(start, min(size, start + rng.below(1 << rng.below(9))), u8(255 * rng.below(2)))
  })
}

test "no two faults of any kind in headers lose or reorder a record" (seed: u64) {
  var rng = random.new(seed)
  healthy = well_used(1 + rng.below(2), 2 + rng.below(8), edit rng)
  for _ in 0..40 {
    var ledger = copy healthy
    for _ in 0..2 {
      if rng.below(3) == 0 {
        ledger.suffer(:spoiled_header, edit rng)
      } else {
        ledger.suffer(:forged_header, edit rng)
      }
    }

    expect ledger.is_in_order(ledger.audit())
    ledger.work(edit rng)
    expect ledger.is_in_order(ledger.audit())
  }
}

test "one fault of any kind in a header is put back as it was" (seed: u64) {
  var rng = random.new(seed)
  healthy = well_used(1 + rng.below(3), 2 + rng.below(12), edit rng)
  for _ in 0..40 {
    var ledger = copy healthy
    if rng.below(2) == 0 {
      ledger.suffer(:spoiled_header, edit rng)
    } else {
      ledger.suffer(:forged_header, edit rng)
    }

    was_damaged = ledger.arena.bytes() != healthy.arena.bytes()
    expect ledger.audit() == healthy.audit()

    findings = ledger.arena.patrol(ledger.slot_count())
    expect findings.all(found => found is :repaired(_)) and findings.is_empty() != was_damaged
    expect ledger.arena.bytes() == healthy.arena.bytes()
  }
}

test "a burst costs only what it touches, if one list's records are removed oldest first" {
  var healthy = Ledger.new(1, 9)
  for _ in 0..each(2, 7, 9) { healthy.append(0) }
  for _ in 0..each(9..18) {
    healthy.remove_first(0)
    healthy.append(0)
  }

  for first in 0..healthy.slot_count() {
    for end in first + 1..=healthy.slot_count() {
      var ledger = copy healthy
      ledger.burst(start_of(first), start_of(end), 0)
      untouched = healthy.entries.map(entry => entry.slot).filter(slot => not first <= slot < end)
      expect ledger.audit().lists[0].filter(slot => not first <= slot < end) == untouched
    }
  }
}

test "a drained list keeps what a burst doesn't touch, wherever in a slot the burst ends" {
  set_time_limit(120s)
  var healthy = Ledger.new(1, 4)
  for _ in 0..each(1..=4) { healthy.append(0) }
  for _ in 0..each(0..4) {
    healthy.remove_first(0)
    healthy.append(0)
  }

  // These are in each field of a header, between two of them, and in the body.
  edges = List
    .filled_by(healthy.slot_count(), slot => start_of(slot))
    .flat_map(start => [0, 2, 4, 6, 10, 14, 20].map(offset => start + offset))
  filler: u8 = each(0, 0xff)
  for i, end in edges + [healthy.arena.bytes().size] {
    for start in edges[..i] {
      var arena = copy healthy.arena, found = List<Int>()
      arena.bytes()[start..end].fill(filler)
      arena.each(0, record => found.push(record.slot))
      untouched = healthy.entries
        .map(entry => entry.slot)
        .filter(slot => start_of(slot + 1) <= start or start_of(slot) >= end)
      expect found.filter(slot => untouched.has(slot)) == untouched
    }
  }
}

// The list has the last slot of the array, and then the first four after the anchors.
fn wrapped_around() -> Ledger {
  var ledger = Ledger.new(1, 5)
  for _ in 0..4 {
    ledger.append(0)
    ledger.remove_first(0)
  }

  for _ in 0..5 { ledger.append(0) }
  ledger
}

test "a burst over the anchors doesn't cost a list that wraps around the array" {
  var ledger = wrapped_around()
  ledger.burst(0, start_of(8), 0xff)
  expect ledger.audit().lists == [[10, 8, 9]]
}

test "headers of zeros don't make a tie" {
  var ledger = wrapped_around()
  ledger.burst(6, start_of(7) + 2, 0)
  expect ledger.audit().lists[0].filter(slot => slot > 7) == [10, 8, 9]
}

test "a burst that cuts a list in several places quarantines what's between the cuts" {
  var ledger = Ledger.new(1, 30)
  for _ in 0..30 { ledger.append(0) }
  for remainder in 0..2 {
    ledger.remove_where(0, slot => slot % 3 == remainder)
    for _ in 0..10 { ledger.append(0) }
  }

  // The list has the slots 8, 11 ... 35, then 6, 9 ... 33, and then 7, 10 ... 34.
  ledger.burst(start_of(18), start_of(24), 0)
  census = ledger.audit()
  expect census.lists == [[8, 11, 14, 17, 25, 28, 31, 34]]
  expect census.quarantined.filter(slot => not 18 <= slot < 24)
    == [26, 29, 32, 35, 6, 9, 12, 15, 24, 27, 30, 33, 7, 10, 13, 16]
}

// The proofs stop at the first vote, and at `open`, so this goes on from there.
test "one fault is still put back as it was after a vote, a quarantine or an open" (seed: u64) {
  var rng = random.new(seed)
  var healthy = well_used(1 + rng.below(2), 6 + rng.below(10), edit rng)
  for _ in 0..4 {
    for _ in 0..rng.below(8) {
      if rng.below(2) == 0 {
        healthy.suffer(:spoiled_header, edit rng)
      } else {
        healthy.suffer(:forged_header, edit rng)
      }
    }

    healthy.mend()
    if rng.below(2) == 0 {
      healthy.arena = reopened(healthy.arena)
      healthy.patrol(0)
    }

    for _ in 0..rng.below(8) { healthy.work(edit rng) }

    quarantined = healthy.audit().quarantined
    for slot in 0..healthy.slot_count() {
      // A link that was forged in quarantine is still wrong, so this would be a second fault there.
      next = field_of(healthy.arena, slot, :forward_link)
      if quarantined.has(slot) and not quarantined.has(next) { continue }

      var arena = copy healthy.arena
      overwrite(edit arena, slot, Field.all[rng.below(4)], u32(rng.below(healthy.slot_count())))

      // In quarantine, a header's checksum is its only witness.
      if rng.below(2) == 0 and not quarantined.has(slot) { mending.reseal(edit arena, slot) }
      is_opened = rng.below(2) == 0
      if is_opened { arena = reopened(arena) }

      was_damaged = arena.bytes() != healthy.arena.bytes()
      var findings = if rng.below(2) == 0 { arena.mend() } else { full_round(edit arena) }
      if is_opened {
        expect take_already_there(edit findings) == quarantined.sorted()
      }

      expect arena.bytes() == healthy.arena.bytes()
      expect findings.any(found => found is :repaired(repair) and repair.slot == slot)
        == was_damaged
      expect not findings.any(found => found is :quarantined(_) | :gap(_))
    }
  }
}

test "wherever two links agree on a shortcut, neither it nor the old way is taken" (seed: u64) {
  var rng = random.new(seed)
  healthy = well_used(1, 10, edit rng)
  records = healthy.entries.map(entry => entry.slot)

  // The list's pivot and head come before its records, and its tail comes after them.
  path = List<Int>() + [2, 0] + records + [1]
  for from in 1..path.size {
    for to in from + 2..path.size {
      var ledger = copy healthy
      forge(edit ledger.arena, path[from], :forward_link, u32(path[to]))
      forge(edit ledger.arena, path[to], :skip_link, u32(path[from - 1]))

      // If the shortcut passes just one record, both repairs keep the one that it leads to.
      passed = path[from + 1..if to == from + 2 { to } else { to + 1 }]
      in_doubt = passed.filter(slot => records.has(slot))
      census = ledger.audit()
      expect census.quarantined.sorted() == in_doubt.sorted()
      expect census.lists[0] == records.filter(slot => not in_doubt.has(slot))

      var reported = List<Int>()
      for found in ledger.arena.mend() {
        if found is :quarantined(batch) and batch.reason == :ambiguous {
          reported.extend(batch.slots)
        }
      }

      expect reported.sorted() == in_doubt.sorted()
    }
  }
}

test "whatever a record's header is made to say, it's reported after an open" (seed: u64) {
  var rng = random.new(seed)
  healthy = well_used(1 + rng.below(2), 2 + rng.below(8), edit rng)
  for slot in healthy.entries.map(entry => entry.slot) {
    var ledger = copy healthy
    for field in [Field.forward_link, :skip_link] {
      value = if rng.below(2) == 0 { slot } else { rng.below(healthy.slot_count()) }
      forge(edit ledger.arena, slot, field, u32(value))
    }

    forge(edit ledger.arena, slot, :identity, [0, 1, quarantine_identity][rng.below(3)])
    ledger.arena = reopened(ledger.arena)
    expect ledger.is_in_order(ledger.audit())
  }
}
