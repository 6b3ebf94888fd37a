// What has to hold however much is damaged. These tests know nothing of how the votes are counted.

import mending { Arena, Field, Finding }
import random
import ./helpers { arena_of, full_round, letter, letters, quarantined_letters }
import ./slot_bytes { bytes_in, field_of, forge, header_of, header_size, overwrite, revert_header }
import ./slot_bytes { slot_size, wipe, wipe_header }

fn is_subsequence(part: [u8], whole: [u8]) -> Bool {
  var matched = 0
  for byte in whole {
    if part.get(matched) == byte { matched += 1 }
  }

  matched == part.size
}

fn count_slots(edit arena: Arena) -> Int {
  var count = 0
  for list in 0..arena.layout().lists {
    arena.each(list, _ => { count += 1 })
  }

  arena.each_quarantined((_, _) => { count += 1 })
  loop {
    _ = arena.append(0, []) catch _ { return count }
    count += 1
  }
}

// For damage that spares the payloads. Each record must be in its own list, in order, or else have
// been reported and be in quarantine.
fn expect_no_harm(edit arena: Arena, texts: [Str]) {
  first_reading = List.filled_by(texts.size, list => letters(edit arena, list))
  findings = full_round(edit arena)
  quarantined = quarantined_letters(edit arena)
  for list, text in texts {
    kept = letters(edit arena, list)
    expect kept == first_reading[list] and is_subsequence(kept, text)
    expect text.bytes.all(byte => (kept + quarantined).bytes.count(each => each == byte) == 1)
  }

  expect findings.sum(found => if found is :quarantined(run) { run.slots.size } else { 0 })
    == quarantined.size
  expect full_round(edit arena) == []
}

data Fault { slot: Int, field: Field, value: u32 }

fn inflict(edit arena: Arena, fault: Fault, is_hidden: Bool) {
  if is_hidden {
    forge(edit arena, fault.slot, fault.field, fault.value)
  } else {
    overwrite(edit arena, fault.slot, fault.field, fault.value)
  }
}

// Every way to point a link of one of these slots at one of them.
fn link_faults(slots: [u32]) -> List<Fault> {
  var faults = List<Fault>()
  for slot in slots {
    for field in [Field.forward_link, :skip_link] {
      for value in slots { faults.push(Fault { slot, field, value }) }
    }
  }

  faults
}

test "no two wrong links lose, repeat or reorder a record" {
  set_time_limit(120s)
  texts: List<Str> = ["abcdef"]
  healthy = arena_of(texts, spare: 0)
  faults = link_faults([0, 1, 2, 6, 7, 8, 9, 10, 11])
  first_is_hidden = each(false, true)
  second_is_hidden = each(false, true)
  for i, first in faults {
    for second in faults[..i] {
      var arena = copy healthy
      inflict(edit arena, first, first_is_hidden)
      inflict(edit arena, second, second_is_hidden)
      expect_no_harm(edit arena, texts)
    }
  }
}

// Calls `check` with a copy of an array of three records, for every three wrong links.
fn each_three_links(healthy: Arena, is_hidden: [Bool; 3], check: fn(edit Arena)) {
  faults = link_faults([0, 1, 2, 6, 7, 8])
    .filter(fault => fault.value != field_of(healthy, fault.slot, fault.field))

  for i in 0..faults.size {
    for j in 0..i {
      for k in 0..j {
        var arena = copy healthy
        for n, at in [i, j, k] { inflict(edit arena, faults[at], is_hidden[n]) }
        check(edit arena)
      }
    }
  }
}

// Any two orders of a list differ in seven links or more, so three never justify another order.
test "no three wrong links lose, repeat or reorder a record" {
  set_time_limit(120s)
  is_hidden = [each(false, true), each(false, true), each(false, true)]
  each_three_links(arena_of(["abc"], spare: 0), is_hidden, (edit arena) => {
    expect_no_harm(edit arena, ["abc"])
  })
}

test "no three wrong links bring a record back from quarantine" {
  set_time_limit(120s)
  var healthy = arena_of(["abc"], spare: 0)
  forge(edit healthy, 0, :forward_link, 7)
  forge(edit healthy, 7, :skip_link, 2)
  expect quarantined_letters(edit healthy) == "a"

  is_hidden = [each(false, true), each(false, true), each(false, true)]
  each_three_links(healthy, is_hidden, (edit arena) => {
    expect is_subsequence(letters(edit arena, 0), "bc")
  })
}

test "no number of stray writes to headers loses, repeats or reorders a record" (seed: u64) {
  texts: List<Str> = ["abcdefghijklmnop", "ABCDEFG", "1"]
  var rng = random.new(seed)
  for _ in 0..20 {
    var arena = arena_of(texts, spare: 4)
    for _ in 0..rng.below(40) {
      header_of(edit arena, rng.below(40))[rng.below(header_size)] = u8(rng.below(256))
    }

    expect_no_harm(edit arena, texts)
  }
}

// Makes one list of the text's letters, in the slots that are given for them.
fn arena_in_slots(text: Str, slots: [Int]) -> Arena {
  var arena = arena_of(["-".repeat(slots.size)], spare: 0)
  for slot in slots { arena.retain(0, record => record.slot != slot) }
  expect text.bytes.map(byte => arena.append(0, [byte]) catch _ { -1 }) == slots
  arena
}

test "a stray link to a header of zeros doesn't reorder a list" {
  var arena = arena_in_slots("abc", [7, 8, 6])
  wipe_header(edit arena, 7)
  overwrite(edit arena, 8, :forward_link, 7)
  overwrite(edit arena, 8, :skip_link, 2)
  overwrite(edit arena, 6, :identity, 8)
  overwrite(edit arena, 0, :checksum, 0)
  overwrite(edit arena, 1, :identity, 3)
  expect_no_harm(edit arena, ["abc"])
}

test "a header of zeros doesn't get a record elected as the second" {
  var arena = arena_of(["abcd"])
  forge(edit arena, 7, :forward_link, 1)
  forge(edit arena, 7, :skip_link, 6)
  wipe_header(edit arena, 8)
  expect_no_harm(edit arena, ["abcd"])
}

test "stray links that win all three votes don't reorder a list" {
  var arena = arena_in_slots("abcdef", [7, 9, 11, 8, 10, 6])
  for slot in [1, 9] { wipe_header(edit arena, slot) }
  overwrite(edit arena, 7, :forward_link, 10)
  overwrite(edit arena, 7, :checksum, 0)
  overwrite(edit arena, 10, :forward_link, 11)
  overwrite(edit arena, 10, :skip_link, 0)
  expect_no_harm(edit arena, ["abcdef"])
}

test "a record doesn't vote for its successor twice" {
  var arena = arena_in_slots("abcd", [8, 9, 7, 6])
  forge(edit arena, 6, :forward_link, 7)
  forge(edit arena, 6, :skip_link, 6)
  overwrite(edit arena, 7, :skip_link, 17)
  expect_no_harm(edit arena, ["abcd"])
}

test "two headers that go back to what they once were don't reorder a list" {
  var arena = arena_of(["ab"], spare: 1)
  earlier = arena_in_slots("xyz", [7, 6, 8])
  for slot in [6, 7] { revert_header(edit arena, earlier, slot) }

  // Three links now say that "a" comes first, and three say that "b" does.
  expect_no_harm(edit arena, ["ab"])
  expect quarantined_letters(edit arena).size == 2
}

test "stray links that agree on a shortcut don't put what it passes at the end" {
  var arena = arena_of(["abcdefgh"])
  overwrite(edit arena, 8, :forward_link, 13)
  overwrite(edit arena, 13, :skip_link, 7)
  overwrite(edit arena, 1, :skip_link, 8)
  for slot in [0, 9] { wipe_header(edit arena, slot) }
  expect_no_harm(edit arena, ["abcdefgh"])
}

test "three wrong links that agree don't turn two records around" {
  var arena = arena_of(["abcdef"])
  forge(edit arena, 0, :forward_link, 8)
  forge(edit arena, 8, :skip_link, 2)
  forge(edit arena, 8, :forward_link, 7)
  expect_no_harm(edit arena, ["abcdef"])
}

test "an array whose header checksums are all damaged is repaired" {
  healthy = arena_of(["abcdef", "x", ""], spare: each(0, 1, 4))
  var arena = copy healthy
  for slot in 0..Int(arena.layout().slot_count()) { overwrite(edit arena, slot, :checksum, 0) }
  expect full_round(edit arena).all(found => found is :repaired(_))
  expect arena.bytes() == healthy.bytes()
}

test "one burst of damage costs only the records that it touches, if no slot has been reused" {
  texts: List<Str> = ["abcdefghij", "ABCDE"]
  healthy = arena_of(texts)
  filler: u8 = each(0, 0xff)
  slot_count = Int(healthy.layout().slot_count())
  for first in 0..slot_count {
    for count in 1..=slot_count - first {
      var arena = copy healthy
      wipe(edit arena, first, count, filler)
      for list in 0..2 {
        var untouched = "", original = copy healthy
        original.each(list, record => if not first <= record.slot < first + count {
          untouched.push_char(Char(letter(record)))
        })

        expect letters(edit arena, list).replace("?", "") == untouched
      }
    }
  }
}

// With sealed headers, the damage gets past the checksums and reaches the votes.
fn scramble(edit arena: Arena, edit rng: random.Rng) {
  slot_count = Int(arena.layout().slot_count())
  for _ in 0..rng.below(1 << rng.below(7)) + 1 {
    slot = rng.below(slot_count)
    match rng.below(8) {
      0 => wipe(edit arena, slot, 1, u8(rng.below(2) * 255))
      1 => bytes_in(edit arena, slot)[rng.below(slot_size)] = u8(rng.below(256))
      2 => forge(edit arena, slot, :identity, u32(rng.below(4)))
      3 => overwrite(edit arena, slot, Field.all[rng.below(4)], u32(rng.below(slot_count + 1)))
      else => forge(edit arena, slot, Field.all[rng.below(2)], u32(rng.below(slot_count + 1)))
    }
  }
}

test "every call works whatever the bytes are, and no slot is ever leaked" (seed: u64) {
  var rng = random.new(seed)
  for _ in 0..20 {
    var arena = arena_of(["abcde", "xy"])
    for _ in 0..6 {
      scramble(edit arena, edit rng)
      list = rng.below(2)
      match rng.below(7) {
        0 => _ = arena.append(list, ["m", "M"][list]) catch :full { 0 }
        1 => _ = arena.remove_first(list, _ => {})
        2 => arena.retain(list, record => record.slot % 2 == 0)
        3 => arena.retain_quarantined((_, _) => false)
        4 => _ = arena.patrol(3)
        5 => _ = arena.put_back((_, record) => record.slot % 3 > 0)
        else => {
          var seen = Set<Int>()
          arena.each(list, record => {
            expect not seen.has(record.slot) and ["abcdem?", "xyM?"][list].has(letter(record))
            seen.add(record.slot)
          })
        }
      }
    }

    _ = arena.mend()
    mended = copy arena.bytes()
    expect full_round(edit arena).all(found => found is :damaged_payload(_))
    expect arena.bytes() == mended and count_slots(edit arena) == 9
  }
}

// Noise can have links that agree, so a list may have a record, but never one that's called intact.
fn expect_no_record_in(noise: [u8]) {
  var arena = arena_of(["abc", "x"])
  for i, edit byte in arena.bytes() { byte = noise[i % noise.size] }
  for list in 0..2 { expect letters(edit arena, list).replace("?", "") == "" }
  expect arena.put_back((_, _) => true).all(recovery => recovery.outcome == :damaged)
  expect count_slots(edit arena) == 6
}

test "no record is found in noise" (first: u8, rest: List<u8>) {
  expect_no_record_in([first] + rest)
}

test "no record is found in noise whose links agree" {
  expect_no_record_in([9, 0, 0, 0, 0, 0, 0, 0])
}

test "the patrol repairs an empty list whose anchors agree on a wrong identity" {
  healthy = arena_of(["abc", ""])
  var arena = copy healthy
  for slot in 3..6 { forge(edit arena, slot, :identity, 0) }
  expect full_round(edit arena).size == 3 and arena.bytes() == healthy.bytes()
}

test "the patrol repairs an empty list whose anchors agree on a wrong order" {
  healthy = arena_of([""])
  var arena = copy healthy
  for slot in 0..3 {
    for field in [Field.forward_link, :skip_link] {
      forge(edit arena, slot, field, u32((slot + 2) % 3))
    }
  }

  expect not full_round(edit arena).is_empty() and arena.bytes() == healthy.bytes()
}
