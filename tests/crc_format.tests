// Arrays that were saved when the checksum of a payload was a CRC-32C.

import mending { Arena, Layout, Quarantine }
import ./helpers { arena_of, damaged_in_list, frames, full_round, letters, put_back }
import ./helpers { quarantined_letters, reopened, with_four_quarantined }
import ./slot_bytes { bytes_of, flip_bit, number_offset, revert_bytes, start_of, with_crcs }

// The last such version wrote this. The list is "i", and "efGh" is in quarantine.
const saved = """
  0800000001000000000000002686cd207f17dd7800000000000000000400000000000000
  020000000000000000000000ba4375ca7e17dd7800000000000000000400000000000000
  0000000008000000000000004998c28f7d17dd7800000000000000000400000000000000
  0900000004000000010000009cd38e630000000000000000000000000000000000000000
  0500000003000000010000008af39e170000000000000000000000000000000000000000
  0300000009000000010000001236fa2a0000000000000000000000000000000000000000
  06000000060000005241555121f038d72b0861b600000100470000000700000000000000
  070000000700000052415551ed7a820f5d0fe05200000100680000000800000000000000
  010000000200000000000000a5e4416cabffd2b300000100690000000900000000000000
  04000000050000000100000019bac56afe70d13101000000640000000900000000000000
  0a0000000a000000524155514eefeeb5a3f9541600000100650000000500000000000000
  0b0000000b000000524155514913b06c1b9b4d9f00000100660000000600000000000000
  """

test "an array with CRCs reads as it did, and can be put back, changed and added to" {
  var arena = Arena.open(Layout { lists: 1, capacity: 6, max_payload: 4 }, bytes_of(saved))
  expect letters(edit arena, 0) == "i" and quarantined_letters(edit arena) == "efGh"
  expect full_round(edit arena)
    == [:quarantined(Quarantine { list: 0, reason: :already_there, slots: [10, 11, 6, 7] })]

  expect put_back(edit arena).0 == "efGh"
  arena.change(0, 10, 0, "E")
  _ = arena.append(0, "j")
  arena = reopened(arena)
  expect letters(edit arena, 0) == "EfGhij" and arena.mend() == []
}

test "wherever the first save over an array with CRCs is cut short, its records are intact" {
  earlier = arena_of(["abc"])
  bytes = with_crcs(earlier)
  var log = Arena.open(earlier.layout(), bytes)
  _ = log.append(0, "d")
  for cut in 0..=bytes.size {
    var arena = Arena.open(log.layout(), log.bytes()[..cut] + bytes[cut..])
    _ = put_back(edit arena)
    expect letters(edit arena, 0).starts_with("abc")
  }
}

test "a flipped bit in the number of a record with a CRC doesn't move it in quarantine" {
  earlier = with_four_quarantined()
  for bit in 0..64 {
    var arena = Arena.open(earlier.layout(), with_crcs(earlier))
    flip_bit(edit arena, start_of(11) + number_offset, bit)
    expect quarantined_letters(edit arena) == "e?gh"
  }
}

// The last such version wrote this too. Its one record has the frames for 1 and 2.
const with_frames = """
  06000000010000000000000048a060400000000000000000000000000000000000000000000000000000000000000000
  0200000000000000000000007a722fee0000000000000000000000000000000000000000000000000000000000000000
  000000000600000000000000ef79f66c0000000000000000000000000000000000000000000000000000000000000000
  040000000400000001000000a143fab00000000000000000000000000000000000000000000000000000000000000000
  05000000050000000100000028729efe0000000000000000000000000000000000000000000000000000000000000000
  030000000300000001000000f616b4440000000000000000000000000000000000000000000000000000000000000000
  010000000200000000000000b603995e25d6b4ca00001000010000007fe1229502000000466800f70100000000000000
  """

test "a record loses its CRC at the first change that has bytes to write" {
  layout = Layout { lists: 1, capacity: 1, max_payload: 16 }
  original = bytes_of(with_frames)
  var log = Arena.open(layout, original)
  log.change(0, 6, 0, [])
  expect log.bytes() == original

  log.change(0, 6, 0, [1])
  for at, byte in log.bytes() { expect (byte != original[at]) == (304 <= at <= 307) }

  earlier = copy log
  log.change(0, 6, 0, frames(3, 2))
  revert_bytes(edit log, earlier, 0, 320)
  var arena = reopened(log)
  expect arena.mend() == [damaged_in_list(6)] and letters(edit arena, 0) == "?"
}
