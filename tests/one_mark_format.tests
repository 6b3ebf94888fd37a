// Arrays that were saved with sequence numbers, but before records could be put back, when only a
// list's head had a mark. That version of the package wrote the ones here, and each line is a slot.

import mending { Arena, Layout, Quarantine }
import ./helpers { full_round, letters, put_back, quarantined_letters, with_four_quarantined }
import ./slot_bytes { bytes_of, with_crcs }

const layout = Layout { lists: 1, capacity: 6, max_payload: 4 }

const four_quarantined = """
  090000000100000000000000970c855e5fd8a7da00000000000000000300000000000000
  020000000900000000000000105e9b9a0000000000000000000000000000000000000000
  0000000008000000000000004998c28f0000000000000000000000000000000000000000
  0400000004000000010000006172a0940000000000000000000000000000000000000000
  050000000500000001000000e843c4da0000000000000000000000000000000000000000
  0300000003000000010000003627ee600000000000000000000000000000000000000000
  06000000060000005241555121f038d7f586dc9600000100670000000700000000000000
  070000000700000052415551ed7a820f5d0fe05200000100680000000800000000000000
  010000000000000000000000fb54e7d0abffd2b300000100690000000900000000000000
  08000000020000000000000072880bf97493c4c300000100640000000400000000000000
  0a0000000a000000524155514eefeeb5a3f9541600000100650000000500000000000000
  0b0000000b000000524155514913b06c1b9b4d9f00000100660000000600000000000000
  """

// This was converted from `mended`, in old_format.tests.
const converted = """
  090000000100000000000000970c855e0000000000000000000000000000000000000000
  020000000900000000000000105e9b9a0000000000000000000000000000000000000000
  0000000008000000000000004998c28f0000000000000000000000000000000000000000
  0400000004000000010000006172a0940000000000000000000000000000000000000000
  050000000500000001000000e843c4da0000000000000000000000000000000000000000
  0300000003000000010000003627ee600000000000000000000000000000000000000000
  06000000060000005241555121f038d7f5376e5b00000100670000000100000000000000
  070000000700000052415551ed7a820f1daa349f00000100680000000200000000000000
  010000000000000000000000fb54e7d0cb176d8900000100690000000600000000000000
  08000000020000000000000072880bf954ca0cac00000100640000000500000000000000
  0a0000000a000000524155514eefeeb5a36fe6db00000100650000000300000000000000
  0b0000000b000000524155514913b06cdb3cdd5200000100660000000400000000000000
  """

test "such an array reads as it did, gains the other copies of its mark, and can be put back" {
  var arena = Arena.open(layout, bytes_of(four_quarantined))
  expect arena.bytes() == with_crcs(with_four_quarantined())
  expect letters(edit arena, 0) == "di" and quarantined_letters(edit arena) == "efgh"
  expect full_round(edit arena)
    == [:quarantined(Quarantine { list: 0, reason: :already_there, slots: [10, 11, 6, 7] })]
  expect put_back(edit arena).0 == "efgh" and letters(edit arena, 0) == "defghi"
}

test "the quarantine of an array that was already converted goes back by its numbers" {
  var arena = Arena.open(layout, bytes_of(converted))
  expect letters(edit arena, 0) == "di" and quarantined_letters(edit arena) == "ghef"
  expect put_back(edit arena).0 == "ghef" and letters(edit arena, 0) == "ghefdi"
}
