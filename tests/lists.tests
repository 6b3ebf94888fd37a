// The lists, when nothing is damaged.

import mending { Arena, Layout }
import ./helpers { arena_of, full_round, letter, letters, places }
import ./slot_bytes { overwrite_payload }

type Step = append(Bool, u8) | remove_first(Bool) | keep_even(Bool) | change(Bool, u8, u8)

test "two lists behave like plain ones that share five places" (steps: List<Step>) {
  var arena = Arena.new(Layout { lists: 2, capacity: 5, max_payload: 1 })
  var model = [List<u8>(), List<u8>()]
  for step in steps {
    match step {
      :append(which, byte) => if model[0].size + model[1].size == 5 {
        expect arena.append(Int(which), [byte]) fails :full
      } else {
        _ = arena.append(Int(which), [byte])
        model[Int(which)].push(byte)
      }
      :remove_first(which) => {
        edit list = model[Int(which)]
        var removed: u8? = none
        expect arena.remove_first(Int(which), record => { removed = letter(record) })
          == (list.size > 0)
        expect removed == list.first()
        if list.size > 0 { _ = list.remove(0) }
      }
      :keep_even(which) => {
        arena.retain(Int(which), record => letter(record) % 2 == 0)
        model[Int(which)].retain(byte => byte % 2 == 0)
      }
      :change(which, choice, byte) => if not model[Int(which)].is_empty() {
        position = choice % model[Int(which)].size
        var reader = copy arena
        arena.change(Int(which), places(edit reader)[Int(which)][position], 0, [byte])
        model[Int(which)][position] = byte
      }
    }

    for list in 0..2 {
      var found = List<u8>()
      arena.each(list, record => found.push(letter(record)))
      expect found == model[list]
    }

    expect full_round(edit arena) == []
  }
}

test "a payload can have any size up to the layout's limit" {
  var arena = Arena.new(Layout { lists: 1, capacity: 3, max_payload: 65_535 })
  longest = List.filled_by(65_535, i => u8.wrap(i))
  _ = arena.append(0, [])
  _ = arena.append(0, longest)
  expect arena.append(0, longest + [0]) fails :too_long

  var found = List<List<u8>>()
  arena.each(0, record => if record.payload is :intact(bytes) { found.push(copy bytes) })
  expect found == [[], longest]
}

test "a full array refuses a record, and doesn't change" {
  var arena = arena_of([each("", "a", "abcd")], spare: 0)
  before = copy arena.bytes()
  expect arena.append(0, "x") fails :full
  expect arena.bytes() == before
}

data Refused {}

test "a record stays in its list if its visitor fails" {
  var arena = arena_of(["ab"])
  expect arena.remove_first(0, _ => fail Refused {}) fails Refused {}
  expect arena.each(0, _ => fail Refused {}) fails Refused {}
  expect letters(edit arena, 0) == "ab"
}

test "a damaged payload keeps its place, and is marked" {
  var arena = arena_of(["abc"])
  overwrite_payload(edit arena, 7, 'x')
  expect letters(edit arena, 0) == "a?c"
}
