// Helpers for tests that see the package as its users do.

import crc
import mending { Arena, ChangeError, DamagedPayload, Finding, Layout, Outcome, Record }
import ./slot_bytes { in_old_format, wipe_header }

// Each test record is one byte, so that a list can be compared with a text such as "abc".
pub fn letter(record: Record) -> u8 {
  match record.payload {
    :intact(bytes) => bytes[0]
    :damaged(_) => '?'
  }
}

pub fn letters(edit arena: Arena, list: Int) -> Text {
  var found = List<u8>()
  arena.each(list, record => found.push(letter(record)))
  found.utf8_lossy()
}

// A list's whole payloads, with spaces between them.
pub fn payloads(edit arena: Arena, list: Int) -> Text {
  var found = List<Text>()
  arena.each(list, record => match record.payload {
    :intact(bytes) => found.push(bytes.utf8_lossy())
    :damaged(_) => found.push("?")
  })

  found.join(" ")
}

pub fn quarantined_letters(edit arena: Arena) -> Text {
  var found = List<u8>()
  arena.each_quarantined((_, record) => found.push(letter(record)))
  found.utf8_lossy()
}

// The slots of each list in order, and then those of the quarantine.
pub fn places(edit arena: Arena) -> List<List<Int>> {
  var found = List.filled(arena.layout().lists + 1, List<Int>())
  for list in 0..arena.layout().lists { arena.each(list, record => found[list].push(record.slot)) }
  arena.each_quarantined((_, record) => found[found.size - 1].push(record.slot))
  found
}

// Accepts every record but these letters. Returns the letters that it was asked about, and what
// became of each record in quarantine.
pub fn put_back(edit arena: Arena, declining: Str = "") -> (Text, List<Outcome>) {
  var asked = List<u8>()
  recoveries = arena.put_back((_, record) => {
    asked.push(letter(record))
    not declining.bytes.has(letter(record))
  })

  (asked.utf8_lossy(), recoveries.map(recovery => recovery.outcome))
}

// Returns why the change failed, if it did.
pub fn try_change(
  edit arena: Arena,
  list: Int,
  slot: Int,
  offset: Int,
  bytes: [u8],
) -> ChangeError? {
  arena.change(list, slot, offset, bytes) catch e { return e }
  none
}

// Makes a list of each text's letters. They're added in turns, so the lists' slots are interleaved.
pub fn arena_of(lists: [Str], spare: Size = 2) -> Arena {
  capacity = lists.sum(text => text.size) + spare
  var arena = Arena.new(Layout { lists: lists.size, capacity, max_payload: 4 })
  for turn in 0..capacity {
    for list, text in lists {
      if text.get(turn) is some(byte) {
        _ = arena.append(list, [byte]) catch e { panic("{e}") }
      }
    }
  }

  arena
}

pub fn full_round(edit arena: Arena) -> List<Finding> { arena.patrol(arena.layout().slot_count()) }

pub fn round_of_small_patrols(edit arena: Arena) -> List<Finding> {
  var findings = List<Finding>()
  for _ in 0..arena.layout().slot_count() { findings.append(arena.patrol(1)) }
  findings
}

pub fn reopened(arena: Arena) -> Arena { Arena.open(arena.layout(), copy arena.bytes()) }

pub fn reopened_from_old_format(arena: Arena) -> Arena {
  Arena.open(arena.layout(), in_old_format(arena))
}

pub fn reopen_unless_refused(edit arena: Arena) {
  arena = reopened(arena) catch :not_recognized { return }
}

// Opens what's left if the arena is saved over an earlier save, and that stops after `cut` bytes.
pub fn cut_save(arena: Arena, earlier: Arena, cut: Int) -> Arena {
  Arena.open(arena.layout(), arena.bytes()[..cut] + earlier.bytes()[cut..])
}

// What the patrol says of a damaged payload in list 0, and of one in quarantine.
pub fn damaged_in_list(slot: Int) -> Finding { :damaged_payload(DamagedPayload { list: 0, slot }) }

pub fn damaged_in_quarantine(slot: Int) -> Finding {
  :damaged_payload(DamagedPayload { list: none, slot })
}

// Takes the reports of a saved quarantine out of `findings`, and returns their slots, sorted.
pub fn take_already_there(edit findings: List<Finding>) -> List<Int> {
  var slots = List<Int>()
  findings.retain(found => {
    :quarantined(batch) = found else return true
    if batch.reason == :already_there { slots.extend(batch.slots) }
    batch.reason != :already_there
  })

  slots.sorted()
}

// The list was "defghi", in the slots 9, 10, 11, 6, 7 and 8.
pub fn with_four_headers_wiped() -> Arena {
  var arena = arena_of(["abcdef"], spare: 0)
  for byte in "ghi".bytes {
    _ = arena.remove_first(0, _ => {})
    _ = arena.append(0, [byte]) catch e { panic("{e}") }
  }

  for slot in [10, 11, 6, 7] { wipe_header(edit arena, slot) }
  arena
}

// The same once it has been patrolled. The list is "di", and "efgh" is in quarantine.
pub fn with_four_quarantined() -> Arena {
  var arena = with_four_headers_wiped()
  _ = full_round(edit arena)
  arena
}

// Each frame is a number and then its CRC-32C.
pub fn frames(first: u32, count: u32) -> List<u8> {
  var bytes = List<u8>()
  for number in first..first + count {
    bytes.put_le32(number)
    bytes.put_le32(crc.crc32c(0, number.le_bytes()))
  }

  bytes
}
