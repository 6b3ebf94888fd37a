// Compares `put_back` with a slow model of its rules, on damaged arrays. The model
// only knows what a caller could read, and the format of a slot.

import mending { Arena, Field, Layout, Outcome, Recovery }
import random
import ./helpers { places, reopen_unless_refused, reopened, round_of_small_patrols }
import ./history { History }
import ./slot_bytes { body_of, bytes_in, checksum_in, checksums_of, number_in, number_offset }
import ./slot_bytes { payload_offset, wipe }

// The number that a damaged payload seems to have, if that's believable.
fn seeming_number(arena: Arena, slot: Int) -> u64? {
  stored = number_in(arena, slot)
  unflipped = List
    .filled_by(64, bit => stored ^ (u64(1) << bit))
    .filter(
      number => checksums_of(slot, bytes_in(arena, slot), number).has(checksum_in(arena, slot))
    )

  number = unflipped.first() else stored
  if 0 < number < next_number(arena) + u64(arena.layout().capacity) { number } else { none }
}

fn next_number(arena: Arena) -> u64 {
  var emptied = copy arena
  for list in 0..arena.layout().lists { emptied.retain(list, _ => false) }
  slot = emptied.append(0, []) catch e { panic("{e}") }
  number_in(emptied, slot)
}

// The list of each intact record, by its slot.
fn owners_in(edit arena: Arena) -> Map<Int, Int> {
  var owners = Map<Int, Int>()
  arena.each_quarantined((list, record) => if list is some(owner) { owners[record.slot] = owner })
  for list in 0..arena.layout().lists {
    arena.each(list, record => if record.payload is :intact(_) { owners[record.slot] = list })
  }

  owners
}

// Returns what the call should, and the slots that each list and the quarantine should then have.
fn foresee(history: History, declined: Set<Int>) -> (List<Recovery>, List<List<Int>>) {
  var arena = copy history.arena
  _ = arena.mend()
  owners = owners_in(edit arena)
  var lists = places(edit arena), recoveries = List<Recovery>(), kept = List<Int>()
  for slot in lists.remove(lists.size - 1) {
    number = number_in(arena, slot)
    outcome: Outcome = if not owners.has(slot) {
      :damaged
    } else if history.unplaced.has(number)
        or owners.any(
          (other, list) => other != slot
            and list == owners[slot]
            and number_in(arena, other) == number
        ) {
      :no_known_place
    } else if history.taken.get(owners[slot]) is some(last) and number <= last {
      :too_late
    } else if declined.has(slot) {
      :declined
    } else {
      :put_back
    }

    recoveries.push(Recovery { slot, outcome })
    if outcome != :put_back {
      kept.push(slot)
      continue
    }

    edit list = lists[owners[slot]]
    var at = (list.find_last_where(other => owners.has(other) and number_in(arena, other) < number)
        else -1)
      + 1
    while at < list.size and not owners.has(list[at]) {
      if seeming_number(arena, list[at]) is some(seeming) and seeming > number { break }
      at += 1
    }

    list.insert(at, slot)
  }

  (recoveries, lists + [kept])
}

fn check_put_back(edit history: History, edit rng: random.Rng) {
  layout = history.arena.layout()
  declined = Set.of(List.filled_by(rng.below(8), _ => rng.below(layout.slot_count())))
  (expected, expected_places) = foresee(history, declined)
  var mended = copy history.arena
  owners = owners_in(edit mended)
  waiting = mended.patrol(0)

  var asked = List<Int>()
  recoveries = history.arena.put_back((list, record) => {
    expect list == owners[record.slot]
      and record.payload == :intact(bytes_in(mended, record.slot)[payload_offset..number_offset])
    asked.push(record.slot)
    not declined.has(record.slot)
  })

  expect recoveries == expected
  expect asked
    == expected.filter(each => each.outcome is :declined | :put_back).map(each => each.slot)
  for slot in layout.first_record_slot()..layout.slot_count() {
    expect body_of(history.arena, slot) == body_of(mended, slot)
  }

  after = copy history.arena.bytes()
  expect history.arena.patrol(0) == waiting
  expect round_of_small_patrols(edit history.arena).all(found => found is :damaged_payload(_))
  expect places(edit history.arena) == expected_places and history.arena.bytes() == after

  // The answers are the same after a save, even with an anchor wiped. A damaged payload may come
  // elsewhere among them, since `open` judges what's believable by the intact numbers alone.
  wipe(edit mended, rng.below(layout.first_record_slot()), rng.below(2), u8(rng.below(256)))
  var opened = reopened(mended)
  again = opened.put_back((_, record) => not declined.has(record.slot))
  expect again.sorted_by(each => each.slot) == expected.sorted_by(each => each.slot)
  expect again.filter(each => each.outcome != :damaged)
    == expected.filter(each => each.outcome != :damaged)
}

test "putting back does as its rules say, whatever has happened to the array" (seed: u64) {
  var rng = random.new(seed)
  for _ in 0..4 {
    var history = History.for_put_back(edit rng)
    for _ in 0..100 {
      match rng.below(24) {
        0..=3 => for _ in 0..rng.below(10) { history.suffer(edit rng) }
        4 | 5 => check_put_back(edit history, edit rng)
        6 => history.save()
        7 => if rng.below(4) == 0 { history.convert() }
        8 => reopen_unless_refused(edit history.arena)
        else => history.make_call(edit rng)
      }
    }
  }
}
