// A payload that's partly old and partly new is a damaged one, even if its readings carry CRCs.

import crc
import mending { Arena, DamagedPayload, Layout }
import ./helpers { cut_save, letters }

// Each frame is a number and then its CRC-32C.
fn frames(first: u32, count: u32) -> List<u8> {
  var bytes = List<u8>()
  for number in first..first + count {
    bytes.put_le32(number)
    bytes.put_le32(crc.crc32c(0, number.le_bytes()))
  }

  bytes
}

fn expect_damaged(edit arena: Arena) {
  expect arena.mend() == [:damaged_payload(DamagedPayload { list: 0, slot: 6 })]
  expect letters(edit arena, 0) == "?"
}

test "a record of frames is damaged if a sector of it wasn't saved" {
  var log = Arena.new(Layout { lists: 1, capacity: 1, max_payload: 1024 })
  _ = log.append(0, frames(1000, 128))
  saved = copy log.bytes()
  _ = log.remove_first(0, _ => {})
  _ = log.append(0, frames(2000, 128))

  var arena =
    Arena.open(log.layout(), log.bytes()[..6656] + saved[6656..7168] + log.bytes()[7168..])
  expect_damaged(edit arena)
}

test "a record of frames is damaged if half of a change wasn't saved" {
  var log = Arena.new(Layout { lists: 1, capacity: 1, max_payload: 16 })
  _ = log.append(0, frames(1, 2))
  saved = copy log
  log.change(0, 6, 0, frames(3, 2))

  var arena = cut_save(log, saved, 320)
  expect_damaged(edit arena)
}
