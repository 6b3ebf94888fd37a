// A payload that's partly old and partly new is a damaged one, even if its readings carry CRCs.

import mending { Arena, DamagedPayload, Layout }
import random
import ./helpers { cut_save, damaged_in_list, frames, letters }

fn expect_damaged(edit arena: Arena) {
  expect arena.mend() == [damaged_in_list(6)]
  expect letters(edit arena, 0) == "?"
}

test "a record of frames is damaged if a sector of it wasn't saved" {
  var log = Arena.new(Layout { lists: 1, capacity: 1, max_payload: 1024 })
  _ = log.append(0, frames(1000, 128))
  saved = copy log.bytes()
  _ = log.remove_first(0, _ => {})
  _ = log.append(0, frames(2000, 128))

  var arena =
    Arena.open(log.layout(), log.bytes()[..6656] + saved[6656..7168] + log.bytes()[7168..])
  expect_damaged(edit arena)
}

test "a record of frames is damaged if half of a change wasn't saved" {
  var log = Arena.new(Layout { lists: 1, capacity: 1, max_payload: 16 })
  _ = log.append(0, frames(1, 2))
  saved = copy log
  log.change(0, 6, 0, frames(3, 2))

  var arena = cut_save(log, saved, 320)
  expect_damaged(edit arena)
}

// A CRC of `size` bytes. Its polynomial's bits are reversed.
data Framing { polynomial: u64, size: Int }

// These are CRC-32C, zip's CRC-32, xz's and NVMe's CRC-64, Modbus's CRC-16 and 1-Wire's CRC-8.
const framings: List<Framing> = [
  Framing { polynomial: 0x82f6_3b78, size: 4 },
  Framing { polynomial: 0xedb8_8320, size: 4 },
  Framing { polynomial: 0xc96c_5795_d787_0f42, size: 8 },
  Framing { polynomial: 0x9a6c_9329_ac4b_c9b5, size: 8 },
  Framing { polynomial: 0xa001, size: 2 },
  Framing { polynomial: 0x8c, size: 1 },
]

fn Framing.draw(self, count: Int, reading_size: Int, edit rng: random.Rng) -> List<u8> {
  var bytes = List<u8>()
  for _ in 0..count {
    var register = u64(0xff)
    for _ in 0..reading_size {
      byte = u8(rng.below(256))
      bytes.push(byte)
      register ^= byte
      for _ in 0..8 { register = (register >> 1) ^ ((register & 1) * @polynomial) }
    }

    bytes.extend(register.le_bytes()[..@size])
  }

  bytes
}

test "whatever part of a write is lost, an intact payload is one that was written" (seed: u64) {
  var rng = random.new(seed)
  for framing in framings {
    (count, reading_size) = (2 + rng.below(4), 1 + rng.below(8))
    first = framing.draw(count, reading_size, edit rng)
    second = framing.draw(count, reading_size, edit rng)
    layout = Layout { lists: 1, capacity: 1, max_payload: first.size + rng.below(3) }
    var log = Arena.new(layout)
    _ = log.append(0, first)
    saved = copy log.bytes()
    if rng.below(2) == 0 {
      log.change(0, 6, 0, second)
    } else {
      _ = log.remove_first(0, _ => {})
      _ = log.append(0, second)
    }

    for start in 6 * layout.slot_size()..saved.size {
      for end in [min(start + reading_size + framing.size, saved.size), saved.size] {
        var arena =
          Arena.open(layout, log.bytes()[..start] + saved[start..end] + log.bytes()[end..])
        arena.each(0, record => if record.payload is :intact(bytes) {
          expect bytes == first or bytes == second
        })
      }
    }
  }
}
