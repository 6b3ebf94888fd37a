// Arrays that were saved before records had sequence numbers. That version of the package wrote
// the ones here, and each line is a slot.

import mending { Arena, Finding, Layout, Outcome, Quarantine, Repair }
import random
import ./helpers { damaged_in_list, damaged_in_quarantine, full_round, letters, places, put_back }
import ./helpers { quarantined_letters, reopened }
import ./ledger { well_used }
import ./slot_bytes { bytes_of, flip_payload, forge_list, header_size, payload_offset, put_header }
import ./slot_bytes { start_of, wipe, wipe_header }

const layout = Layout { lists: 1, capacity: 6, max_payload: 4 }

// The list is "defghi", in the slots 9, 10, 11, 6, 7 and 8.
const healthy = """
  090000000100000000000000970c855e000000000000000000000000
  020000000700000000000000f12e325e000000000000000000000000
  0000000008000000000000004998c28f000000000000000000000000
  0400000004000000010000006172a094000000000000000000000000
  050000000500000001000000e843c4da000000000000000000000000
  0300000003000000010000003627ee60000000000000000000000000
  070000000a0000000000000097d997a42a7258c50000010067000000
  080000000b000000000000007287bc3ba2215aa30000010068000000
  010000000600000000000000e74513e574a7203c0000010069000000
  0a000000020000000000000010859a260b8419bb0000010064000000
  0b000000000000000000000064a435f7fcb741010000010065000000
  060000000900000000000000d5e03647a42b002a0000010066000000
  """

// The same array, after the headers of "efgh" were wiped and it was mended.
const mended = """
  090000000100000000000000970c855e000000000000000000000000
  020000000900000000000000105e9b9a000000000000000000000000
  0000000008000000000000004998c28f000000000000000000000000
  0400000004000000010000006172a094000000000000000000000000
  050000000500000001000000e843c4da000000000000000000000000
  0300000003000000010000003627ee60000000000000000000000000
  06000000060000005241555121f038d72a7258c50000010067000000
  070000000700000052415551ed7a820fa2215aa30000010068000000
  010000000000000000000000fb54e7d074a7203c0000010069000000
  08000000020000000000000072880bf90b8419bb0000010064000000
  0a0000000a000000524155514eefeeb5fcb741010000010065000000
  0b0000000b000000524155514913b06ca42b002a0000010066000000
  """

// This one has a max_payload of 12.
const wide = """
  06000000010000000000000097b288530000000000000000000000000000000000000000
  020000000700000000000000ee0d80690000000000000000000000000000000000000000
  00000000080000000000000056bb70b80000000000000000000000000000000000000000
  09000000040000000100000083f03c540000000000000000000000000000000000000000
  050000000a00000001000000c2ad97950000000000000000000000000000000000000000
  030000000b00000001000000aec632400000000000000000000000000000000000000000
  0700000002000000000000000f3bc280c295f9e300000100610000000000000000000000
  080000000000000000000000646a9a019a09b8c800000100620000000000000000000000
  010000000600000000000000f866a1d24c8fc25700000100630000000000000000000000
  0a000000050000000100000028bf800b212823be01000000000000000000000000000000
  0b0000000300000001000000609ed3ab18a101dc01000000000000000000000000000000
  040000000900000001000000bdeabbcca00b440101000000000000000000000000000000
  """

// This one has a capacity of 3, and the records "ab" and "cd".
const small = """
  06000000010000000000000052ad0939000000000000000000000000
  0200000006000000000000007c6eb2a2000000000000000000000000
  000000000700000000000000a2082cb4000000000000000000000000
  080000000400000001000000f765f540000000000000000000000000
  05000000030000000100000050cfad4a000000000000000000000000
  03000000080000000100000018d6bdd5000000000000000000000000
  070000000200000000000000ca2443ea5b96f7920000020061620000
  01000000000000000000000098c19704442a237c0000020063640000
  0400000005000000010000002d5e30cd998266630100000000000000
  """

// With a capacity of 2, "ab" were freed from quarantine and "cd" added. That save was cut just
// after the forward link of slot 7, which still has "b".
const cut_in_quarantine = """
  0600000001000000000000000780e3ff000000000000000000000000
  02000000060000000000000029435864000000000000000000000000
  000000000700000000000000f725c672000000000000000000000000
  040000000400000001000000ee63790f000000000000000000000000
  05000000050000000100000067521d41000000000000000000000000
  030000000300000001000000b93637fb000000000000000000000000
  0700000002000000000000009f09a92c35e5c2020000010063000000
  010000000700000052415551626b5b949a09b8c80000010062000000
  """

// The same with a capacity of 3, where the list already had "c", and "de" were added.
const cut_after_a_record = """
  080000000100000000000000fcbafe7d000000000000000000000000
  0200000006000000000000007c6eb2a2000000000000000000000000
  000000000700000000000000a2082cb4000000000000000000000000
  040000000400000001000000bb4e93c9000000000000000000000000
  050000000500000001000000327ff787000000000000000000000000
  030000000300000001000000ec1bdd3d000000000000000000000000
  0700000000000000000000009494e556de8108d60000010064000000
  0100000007000000524155513746b1529a09b8c80000010062000000
  0100000002000000000000007fd872314c8fc2570000010063000000
  """

// This has a capacity of 3. Its save was cut in the header of slot 6, whose body is still free.
const cut_before_a_body = """
  06000000010000000000000052ad0939000000000000000000000000
  0200000006000000000000007c6eb2a2000000000000000000000000
  000000000700000000000000a2082cb4000000000000000000000000
  080000000400000001000000f765f540000000000000000000000000
  05000000030000000100000050cfad4a000000000000000000000000
  03000000080000000100000018d6bdd5000000000000000000000000
  070000000200000000000000ed3debf00df367510100000001000000
  040000000300000001000000f6472989b559228c0100000000000000
  0100000002000000000000007fd87231d96c3fd70000010001000000
  """

// This has two lists and a capacity of 6. Only the end of its last save was written, so list 1
// still links to slot 9, which is in quarantine.
const linked_to_quarantine = """
  0c0000000100000000000000a6c24872000000000000000000000000
  020000000d000000000000009900e9c9000000000000000000000000
  000000000e00000000000000e0b6719c000000000000000000000000
  0b00000004000000010000007a93b8e9000000000000000000000000
  050000000300000001000000cece39de000000000000000000000000
  030000000b00000001000000f5d827be000000000000000000000000
  09000000070000000200000085c71569000000000000000000000000
  080000000900000002000000bf42354c000000000000000000000000
  060000000a000000020000009533e1f9000000000000000000000000
  0c000000090000005241555184a1144881f07efc0000010002000000
  040000000300000001000000645c79e1d92f5c8c0100010002000000
  0a00000005000000010000008e7317e3823076550100010000000000
  0c0000000c0000005241555102a4ceee69d27a370000010001000000
  010000000200000000000000a19c3d7cc5bd6b0f0000010001000000
  070000000800000002000000a6b5a595d21901c50200000001000000
  """

// The list is "abcd", and the last two slots are free.
const partly_full = """
  06000000010000000000000088913a64000000000000000000000000
  020000000800000000000000c082ef38000000000000000000000000
  0000000009000000000000009944b62d000000000000000000000000
  0a00000004000000010000004f5457c2000000000000000000000000
  050000000a00000001000000dd8e25a2000000000000000000000000
  030000000b00000001000000b1e58077000000000000000000000000
  070000000200000000000000101870b7c295f9e30000010061000000
  0800000000000000000000007b4928369a09b8c80000010062000000
  0900000006000000000000006f7bd7f44c8fc2570000010063000000
  0100000007000000000000005ee166be0b8419bb0000010064000000
  0b00000005000000010000001d0d3b5118a101dc0100000000000000
  04000000030000000100000086d81db1a00b44010100000000000000
  """

const old_slot_size = 28

fn old_header(bytes: [u8], slot: Int) -> edit [u8] { bytes[slot * old_slot_size..][..header_size] }

test "an old array's records can be changed" {
  var arena = Arena.open(Layout { ..layout, capacity: 3 }, bytes_of(small))
  arena.change(0, 6, 0, "Z")
  expect full_round(edit arena) == []
  for text in ["Zb", "cd"] {
    expect arena.remove_first(0, record => { expect record.payload == :intact(text.bytes) })
  }
}

test "an old array opens with a damaged link, and the patrol reports the repair" {
  var bytes = bytes_of(healthy)
  old_header(edit bytes, 10).store_le32(0, 0xdead_beef)
  var arena = Arena.open(layout, bytes)
  expect letters(edit arena, 0) == "defghi"
  expect full_round(edit arena) == [:repaired(Repair { list: 0, slot: 10, field: :forward_link })]

  arena = reopened(arena)
  expect letters(edit arena, 0) == "defghi" and full_round(edit arena) == []
}

test "an old array's quarantine reads as it did" {
  var arena = Arena.open(layout, bytes_of(mended))
  for _ in 0..2 {
    expect letters(edit arena, 0) == "di" and quarantined_letters(edit arena) == "ghef"
    expect full_round(edit arena)
      == [:quarantined(Quarantine { list: 0, reason: :already_there, slots: [6, 7, 10, 11] })]
    arena = reopened(arena)
  }
}

test "records that opening an old array sends to quarantine are reported once, by the vote" {
  var bytes = bytes_of(healthy)
  for slot in [10, 11, 6, 7] { old_header(edit bytes, slot).fill(0) }
  var arena = Arena.open(layout, bytes)
  expect full_round(edit arena).filter(found => found is :quarantined(_))
    == [6, 7, 10, 11].map(slot => Finding.quarantined(Quarantine {
      list: 0,
      reason: :cut_off,
      slots: [slot],
    }))

  expect put_back(edit arena) == ("", four_unplaced)
}

test "an old array's quarantine comes before the records that join it later" {
  var arena = Arena.open(layout, bytes_of(mended))
  for slot in [9, 8] { wipe_header(edit arena, slot) }
  expect quarantined_letters(edit arena) == "ghefdi"
}

const four_unplaced = List.filled(4, Outcome.no_known_place)

test "an old array's quarantine has no known place, but the records that join it later do" {
  var arena = Arena.open(layout, bytes_of(mended))
  expect put_back(edit arena) == ("", four_unplaced)

  arena = reopened(arena)
  for slot in [9, 8] { wipe_header(edit arena, slot) }
  expect put_back(edit arena) == ("di", four_unplaced + [:put_back, :put_back])
  expect letters(edit arena, 0) == "di" and quarantined_letters(edit arena) == "ghef"
}

test "an old array's quarantine still has no known place after damage to the anchors" {
  var arena = Arena.open(layout, bytes_of(mended))
  filler: u8 = each(0, 0xff)
  for anchor in 0..6 {
    wipe(edit arena, anchor, 1, filler)
    arena = reopened(arena)
  }

  wipe(edit arena, 0, 6, filler)
  _ = arena.mend()
  arena = reopened(arena)
  expect put_back(edit arena) == ("", four_unplaced)
}

test "a record stays in an old array's quarantine if a save was cut inside its header" {
  var arena = Arena.open(Layout { ..layout, capacity: 2 }, bytes_of(cut_in_quarantine))
  expect letters(edit arena, 0) == "c" and quarantined_letters(edit arena) == "b"
  expect put_back(edit arena) == ("", [:no_known_place])
}

test "such a header doesn't cost an old array's list a record" {
  var arena = Arena.open(Layout { ..layout, capacity: 3 }, bytes_of(cut_after_a_record))
  expect letters(edit arena, 0) == "c" and quarantined_letters(edit arena) == "db"
}

test "old arrays whose saves were incomplete read as they did in the old version" {
  var arena = Arena.open(Layout { ..layout, capacity: 3 }, bytes_of(cut_before_a_body))
  expect places(edit arena) == [[8], []]

  arena = Arena.open(Layout { ..layout, lists: 2 }, bytes_of(linked_to_quarantine))
  expect places(edit arena) == [[], [11], [9, 12, 10, 13]]
}

test "a record with no known place doesn't enter a list when its header goes back" {
  var arena = Arena.open(layout, bytes_of(mended))
  _ = arena.mend()
  put_header(edit arena, 11, old_header(bytes_of(healthy), 11))
  for slot in [1, 8] { wipe_header(edit arena, slot) }
  _ = arena.mend()
  expect quarantined_letters(edit arena).has('f')

  _ = put_back(edit arena)
  expect letters(edit arena, 0) == "di" and quarantined_letters(edit arena) == "ghef"
  expect put_back(edit arena) == ("", four_unplaced)
}

test "a new record has a known place, even if no record of the old array is intact" {
  var arena = Arena.open(layout, bytes_of(mended))
  for slot in 6..12 { flip_payload(edit arena, slot) }
  arena = reopened(arena)
  arena.retain_quarantined((_, _) => false)
  for slot in [arena.append(0, "j"), arena.append(0, "k")] { wipe_header(edit arena, slot) }
  expect put_back(edit arena) == ("jk", [:put_back, :put_back])
}

test "an old array's records keep their order once it has been opened" {
  var arena = Arena.open(layout, bytes_of(healthy))
  if each(false, true) { arena = reopened(arena) }
  forge_list(edit arena, 0, [9, 11, 10, 6, 7, 8])
  expect letters(edit arena, 0) == "defghi"
  for slot in [10, 11, 6, 7] { wipe_header(edit arena, slot) }
  expect quarantined_letters(edit arena) == "efgh"
}

test "an old file that has lost its end opens once it's padded" {
  var bytes = copy bytes_of(partly_full)[..252]
  expect Arena.open(layout, bytes) fails :wrong_size
  bytes.grow_to(336, 0)

  var arena = Arena.open(layout, bytes)
  expect arena.mend().filter(found => found is :damaged_payload(_))
    == [damaged_in_list(9), damaged_in_quarantine(10), damaged_in_quarantine(11)]
  expect letters(edit arena, 0) == "abc?" and places(edit arena) == [[6, 7, 8, 9], [10, 11]]

  arena.retain_quarantined((_, _) => false)
  for byte in "ef".bytes { _ = arena.append(0, [byte]) }
  expect arena.append(0, "g") fails :full
}

test "an old array isn't opened with another max_payload, even if its size fits" {
  var arena = Arena.open(Layout { ..layout, max_payload: 12 }, bytes_of(wide))
  expect letters(edit arena, 0) == "abc"
  expect Arena.open(Layout { ..layout, max_payload: each(0..12) }, bytes_of(wide)) fails _
}

test "a new array isn't opened as an old one of the same size" {
  expect Arena.open(
    Layout { ..layout, max_payload: 12 },
    copy Arena.new(layout).bytes(),
  ) fails :not_recognized
}

// Each record's slot, whether it's intact and its bytes, for each list and then the quarantine.
fn readings(edit arena: Arena) -> List<Text> {
  var found = List<Text>()
  for list in 0..arena.layout().lists { arena.each(list, record => found.push("{list} {record}")) }
  arena.each_quarantined((_, record) => found.push("quarantined {record}"))
  found
}

test "opening an old array costs no record, however it's damaged" (seed: u64) {
  var rng = random.new(seed)
  for _ in 0..10 {
    var ledger = well_used(1 + rng.below(3), 2 + rng.below(12), edit rng)
    for _ in 0..rng.below(3) {
      for _ in 0..rng.below(6) { ledger.suffer(:spoiled_header, edit rng) }
      start = start_of(rng.below(ledger.slot_count())) + payload_offset
      ledger.burst(start, start + rng.below(2), 0xff)
      if rng.below(2) == 0 { ledger.mend() }
    }

    // If no two linked headers are left, it's refused in either format.
    _ = reopened(ledger.arena) catch :not_recognized { continue }

    ledger.convert()
    expect ledger.is_in_order(ledger.audit())
    var again = reopened(ledger.arena)
    expect readings(edit again) == readings(edit ledger.arena)

    // From then on it's like any other.
    for _ in 0..3 {
      ledger.work(edit rng)
      for _ in 0..rng.below(6) { ledger.suffer(:spoiled_header, edit rng) }
      expect ledger.is_in_order(ledger.audit())
    }

    ledger.put_back(edit rng)
    expect ledger.is_in_order(ledger.audit())
  }
}
