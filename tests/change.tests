// Changing a few bytes of a record where it is.

import mending { Arena, Layout }
import ./helpers { arena_of, full_round, letters, payloads, places, put_back, quarantined_letters }
import ./helpers { reopened }
import ./slot_bytes { body_offset, flip_bit, payload_offset, revert_bytes, slot_size, start_of }
import ./slot_bytes { wipe_header }

const layout = Layout { lists: 1, capacity: 3, max_payload: 4 }

fn log_of(texts: [Str]) -> Arena {
  var arena = Arena.new(layout)
  for text in texts { _ = arena.append(0, text) }
  arena
}

test "a change keeps its record's place, lasts through a save, and can be undone" {
  original = log_of(["abcd", "efgh", "ijkl"])
  var arena = copy original
  arena.change(0, 7, 1, "XY")
  for _ in 0..2 {
    expect payloads(edit arena, 0) == "abcd eXYh ijkl" and full_round(edit arena) == []
    expect places(edit arena) == [[6, 7, 8], []]
    arena = reopened(arena)
  }

  arena.change(0, 7, 1, "fg")
  expect arena.bytes() == original.bytes()
}

test "a change has to fit in the payload, even if the slot has room" {
  var arena = log_of(["ab"])
  arena.change(0, 6, 1, "Z")
  expect payloads(edit arena, 0) == "aZ"

  before = copy arena.bytes()
  for offset in [2, -1, Int.max_value(), Int.min_value()] {
    expect arena.change(0, 6, offset, "Z") fails :does_not_fit
  }

  expect arena.change(0, 6, 1, "YZ") fails :does_not_fit
  expect arena.change(0, 6, 0, "VWXYZ") fails :does_not_fit
  for offset in [-1, 3] { expect arena.change(0, 6, offset, []) fails :does_not_fit }
  for offset in 0..=2 { arena.change(0, 6, offset, []) }
  expect arena.bytes() == before
}

test "a change only finds a record of its own list" {
  var arena = Arena.new(Layout { ..layout, lists: 2, capacity: 4 })
  expect [arena.append(0, "ab"), arena.append(0, "cd"), arena.append(1, "XY")] == [9, 10, 11]
  _ = arena.remove_first(0, _ => {})

  before = copy arena.bytes()
  others: List<Int> = [9, 11, 12, 13, -1, 4_294_967_306, Int.max_value(), Int.min_value()]
  for slot in List.filled_by(9, anchor => anchor) + others {
    for offset in [0, 5] {
      expect arena.change(0, slot, offset, "Z") fails :no_such_record
      expect arena.change(0, slot, offset, []) fails :no_such_record
    }
  }

  expect arena.bytes() == before
  arena.change(0, 10, 0, "Z")
  arena.change(1, 11, 0, "Z")
  expect payloads(edit arena, 0) == "Zd" and payloads(edit arena, 1) == "ZY"
}

test "a change lasts through quarantine, and none can be made there" {
  var arena = arena_of(["abcdef"], spare: 0)
  for byte in "ghi".bytes {
    _ = arena.remove_first(0, _ => {})
    _ = arena.append(0, [byte])
  }

  arena.change(0, 6, 0, "G")
  for slot in [10, 11, 6, 7] { wipe_header(edit arena, slot) }
  _ = full_round(edit arena)
  expect letters(edit arena, 0) == "di" and quarantined_letters(edit arena) == "efGh"
  expect arena.change(0, 10, 0, "E") fails :no_such_record

  expect put_back(edit arena).0 == "efGh"
  arena.change(0, 10, 0, "E")
  expect letters(edit arena, 0) == "dEfGhi"
}

test "a lost write undoes a change unnoticed, and half of one leaves a damaged payload" {
  original = log_of(["ab"])
  var arena = copy original
  arena.change(0, 6, 0, "Z")

  payload = start_of(6) + payload_offset
  revert_bytes(edit arena, original, 0, payload)
  expect payloads(edit arena, 0) == "?"
  revert_bytes(edit arena, original, payload, layout.byte_size())
  expect payloads(edit arena, 0) == "ab" and full_round(edit arena) == []
}

test "a change can reach the end of the longest payload" {
  var arena = Arena.new(Layout { ..layout, max_payload: 65_535 })
  slot = arena.append(0, "a".repeat(65_535))
  arena.change(0, slot, 0, "b".repeat(65_535))
  arena.change(0, slot, 65_534, "c")
  expect arena.change(0, slot, 65_535, "d") fails :does_not_fit
  expect payloads(edit arena, 0) == "b".repeat(65_534) + "c"
}

test "a change doesn't make a damaged payload a good one, whichever bit has flipped" {
  for bit in 8 * body_offset..8 * slot_size {
    var arena = log_of(["abcd", "efgh", "ijkl"])
    flip_bit(edit arena, start_of(7), bit)
    before = copy arena.bytes()
    expect arena.change(0, 7, 1, "X") fails :damaged
    expect arena.change(0, 7, 0, "WXYZ") fails :damaged
    for offset in [-1, 4] { expect arena.change(0, 7, offset, "X") fails :does_not_fit }
    arena.change(0, 7, 4, [])
    expect arena.bytes() == before and payloads(edit arena, 0) == "abcd ? ijkl"
  }
}
