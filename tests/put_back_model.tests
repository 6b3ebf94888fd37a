// Compares `put_back` with a slow model of its rules, on arrays with every kind of damage. The
// model only knows what a caller could read, and the format of a slot.

import mending { Arena, Field, Layout, Outcome, Recovery }
import random
import ./damage { Damage, draw }
import ./helpers { places, reopen_unless_refused, reopened, round_of_small_patrols }
import ./slot_bytes { body_of, bytes_in, checksum_in, checksums_of, in_old_format, number_in }
import ./slot_bytes { number_offset, payload_offset, wipe }

// `taken` has the last intact number that was taken from the front of each list, and `unplaced` has
// those of an old array's quarantine.
type Logger {
  arena: Arena,
  saves: List<Arena> = [],
  taken: Map<Int, u64> = Map(),
  unplaced: List<u64> = [],
}

// The number that a damaged payload seems to have, if that's believable.
fn seeming_number(arena: Arena, slot: Int) -> u64? {
  stored = number_in(arena, slot)
  unflipped = List
    .filled_by(64, bit => stored ^ (u64(1) << bit))
    .filter(
      number => checksums_of(slot, bytes_in(arena, slot), number).has(checksum_in(arena, slot))
    )

  number = unflipped.first() else stored
  if 0 < number < next_number(arena) + u64(arena.layout().capacity) { number } else { none }
}

fn next_number(arena: Arena) -> u64 {
  var emptied = copy arena
  for list in 0..arena.layout().lists { emptied.retain(list, _ => false) }
  slot = emptied.append(0, []) catch e { panic("{e}") }
  number_in(emptied, slot)
}

// The list of each intact record, by its slot.
fn owners_in(edit arena: Arena) -> Map<Int, Int> {
  var owners = Map<Int, Int>()
  arena.each_quarantined((list, record) => if list is some(owner) { owners[record.slot] = owner })
  for list in 0..arena.layout().lists {
    arena.each(list, record => if record.payload is :intact(_) { owners[record.slot] = list })
  }

  owners
}

// Returns what the call should, and the slots that each list and the quarantine should then have.
fn Logger.foresee(self, declined: Set<Int>) -> (List<Recovery>, List<List<Int>>) {
  var arena = copy @arena
  _ = arena.mend()
  owners = owners_in(edit arena)
  var lists = places(edit arena), recoveries = List<Recovery>(), kept = List<Int>()
  for slot in lists.remove(lists.size - 1) {
    number = number_in(arena, slot)
    outcome: Outcome = if not owners.has(slot) {
      :damaged
    } else if @unplaced.has(number)
        or owners.any(
          (other, list) => other != slot
            and list == owners[slot]
            and number_in(arena, other) == number
        ) {
      :no_known_place
    } else if @taken.get(owners[slot]) is some(last) and number <= last {
      :too_late
    } else if declined.has(slot) {
      :declined
    } else {
      :put_back
    }

    recoveries.push(Recovery { slot, outcome })
    if outcome != :put_back {
      kept.push(slot)
      continue
    }

    edit list = lists[owners[slot]]
    var at = (list.find_last_where(other => owners.has(other) and number_in(arena, other) < number)
        else -1)
      + 1
    while at < list.size and not owners.has(list[at]) {
      if seeming_number(arena, list[at]) is some(seeming) and seeming > number { break }
      at += 1
    }

    list.insert(at, slot)
  }

  (recoveries, lists + [kept])
}

fn Logger.put_back(edit self, edit rng: random.Rng) {
  layout = @arena.layout()
  declined = Set.of(List.filled_by(rng.below(8), _ => rng.below(layout.slot_count())))
  (expected, expected_places) = @foresee(declined)
  var mended = copy @arena
  owners = owners_in(edit mended)
  waiting = mended.patrol(0)

  var asked = List<Int>()
  recoveries = @arena.put_back((list, record) => {
    expect list == owners[record.slot]
      and record.payload == :intact(bytes_in(mended, record.slot)[payload_offset..number_offset])
    asked.push(record.slot)
    not declined.has(record.slot)
  })

  expect recoveries == expected
  expect asked
    == expected.filter(each => each.outcome is :declined | :put_back).map(each => each.slot)
  for slot in layout.first_record_slot()..layout.slot_count() {
    expect body_of(@arena, slot) == body_of(mended, slot)
  }

  after = copy @arena.bytes()
  expect @arena.patrol(0) == waiting
  expect round_of_small_patrols(edit @arena).all(found => found is :damaged_payload(_))
  expect places(edit @arena) == expected_places and @arena.bytes() == after

  // The answers are the same after a save, even with an anchor wiped. A damaged payload may come
  // elsewhere among them, since `open` judges what's believable by the intact numbers alone.
  wipe(edit mended, rng.below(layout.first_record_slot()), rng.below(2), u8(rng.below(256)))
  var opened = reopened(mended)
  again = opened.put_back((_, record) => not declined.has(record.slot))
  expect again.sorted_by(each => each.slot) == expected.sorted_by(each => each.slot)
  expect again.filter(each => each.outcome != :damaged)
    == expected.filter(each => each.outcome != :damaged)
}

fn Logger.remove_first(edit self, list: Int) {
  before = copy @arena
  _ = @arena.remove_first(list, record => if record.payload is :intact(_) {
    @taken[list] = number_in(before, record.slot)
  })
}

fn Logger.convert(edit self) {
  _ = @arena.mend()
  var arena = Arena.open(@arena.layout(), in_old_format(@arena))
  in_quarantine = places(edit arena)[arena.layout().lists]
  self = Logger { unplaced: in_quarantine.map(slot => number_in(arena, slot)), arena }
}

fn Logger.damage(edit self, edit rng: random.Rng) {
  kind = draw(Damage.all, each => each.put_back_odds, edit rng)
  kind.inflict(edit @arena, kind.draw_slot(@arena.layout(), edit rng), @saves, edit rng)
}

test "putting back does as its rules say, whatever has happened to the array" (seed: u64) {
  var rng = random.new(seed)
  for _ in 0..4 {
    layout = Layout { lists: 1 + rng.below(3), capacity: 2 + rng.below(14), max_payload: 4 }
    var logger = Logger { arena: Arena.new(layout) }
    for step in 0..100 {
      list = rng.below(layout.lists)
      match rng.below(24) {
        0..=3 => for _ in 0..rng.below(10) { logger.damage(edit rng) }
        4 | 5 => logger.put_back(edit rng)
        6 | 7 => logger.remove_first(list)
        8 => logger.arena.retain(list, _ => rng.below(3) > 0)
        9 => logger.arena.retain_quarantined((_, _) => rng.below(2) > 0)
        10 => logger.saves.push(logger.arena)
        11 => if rng.below(4) == 0 { logger.convert() }
        12 => reopen_unless_refused(edit logger.arena)
        else => _ = logger.arena.append(list, u32(step).le_bytes()) catch :full { 0 }
      }
    }
  }
}
