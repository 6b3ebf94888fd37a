// Helpers for tests that see the package as its users do.

import codec
import crc
import mending { Arena, ChangeError, Field, Finding, Layout, Outcome, Record }
import xxh

// The size of a slot in the arrays that `arena_of` makes.
pub const slot_size = 36

pub const quarantine_identity: u32 = 0x5155_4152

// Each test record is one byte, so that a list can be compared with a text such as "abc".
pub fn letter(record: Record) -> u8 {
  match record.payload {
    :intact(bytes) => bytes[0]
    :damaged(_) => '?'
  }
}

pub fn letters(edit arena: Arena, list: Int) -> Text {
  var found = List<u8>()
  arena.each(list, record => found.push(letter(record)))
  found.utf8_lossy()
}

// A list's whole payloads, with spaces between them.
pub fn payloads(edit arena: Arena, list: Int) -> Text {
  var found = List<Text>()
  arena.each(list, record => match record.payload {
    :intact(bytes) => found.push(bytes.utf8_lossy())
    :damaged(_) => found.push("?")
  })

  found.join(" ")
}

pub fn quarantined_letters(edit arena: Arena) -> Text {
  var found = List<u8>()
  arena.each_quarantined((_, record) => found.push(letter(record)))
  found.utf8_lossy()
}

// The slots of each list in order, and then those of the quarantine.
pub fn places(edit arena: Arena) -> List<List<Int>> {
  var found = List.filled(arena.layout().lists + 1, List<Int>())
  for list in 0..arena.layout().lists { arena.each(list, record => found[list].push(record.slot)) }
  arena.each_quarantined((_, record) => found[found.size - 1].push(record.slot))
  found
}

// Accepts every record but these letters. Returns the letters that it was asked about, and what
// became of each record in quarantine.
pub fn put_back(edit arena: Arena, declining: Str = "") -> (Text, List<Outcome>) {
  var asked = List<u8>()
  recoveries = arena.put_back((_, record) => {
    asked.push(letter(record))
    not declining.bytes.has(letter(record))
  })

  (asked.utf8_lossy(), recoveries.map(recovery => recovery.outcome))
}

// Returns why the change failed, if it did.
pub fn try_change(
  edit arena: Arena,
  list: Int,
  slot: Int,
  offset: Int,
  bytes: [u8],
) -> ChangeError? {
  arena.change(list, slot, offset, bytes) catch e { return e }
  none
}

// Makes a list of each text's letters. They're added in turns, so the lists' slots are interleaved.
pub fn arena_of(lists: [Str], spare: Size = 2) -> Arena {
  capacity = lists.sum(text => text.size) + spare
  var arena = Arena.new(Layout { lists: lists.size, capacity, max_payload: 4 })
  for turn in 0..capacity {
    for list, text in lists {
      if text.get(turn) is some(byte) {
        _ = arena.append(list, [byte]) catch e { panic("{e}") }
      }
    }
  }

  arena
}

pub fn full_round(edit arena: Arena) -> List<Finding> { arena.patrol(arena.layout().slot_count()) }

pub fn round_of_small_patrols(edit arena: Arena) -> List<Finding> {
  var findings = List<Finding>()
  for _ in 0..arena.layout().slot_count() { findings.append(arena.patrol(1)) }
  findings
}

pub fn reopened(arena: Arena) -> Arena { Arena.open(arena.layout(), copy arena.bytes()) }

// Opens what's left if the arena is saved over an earlier save, and that stops after `cut` bytes.
pub fn cut_save(arena: Arena, earlier: Arena, cut: Int) -> Arena {
  Arena.open(arena.layout(), arena.bytes()[..cut] + earlier.bytes()[cut..])
}

// Takes the reports of a saved quarantine out of `findings`, and returns their slots, sorted.
pub fn take_already_there(edit findings: List<Finding>) -> List<Int> {
  var slots = List<Int>()
  findings.retain(found => {
    :quarantined(strays) = found else return true
    if strays.reason == :already_there { slots.extend(strays.slots) }
    strays.reason != :already_there
  })

  slots.sorted()
}

// The list was "defghi", in the slots 9, 10, 11, 6, 7 and 8.
pub fn with_four_headers_wiped() -> Arena {
  var arena = arena_of(["abcdef"], spare: 0)
  for byte in "ghi".bytes {
    _ = arena.remove_first(0, _ => {})
    _ = arena.append(0, [byte]) catch e { panic("{e}") }
  }

  for slot in [10, 11, 6, 7] { wipe_header(edit arena, slot) }
  arena
}

// The same once it has been patrolled. The list is "di", and "efgh" is in quarantine.
pub fn cut_log() -> Arena {
  var arena = with_four_headers_wiped()
  _ = full_round(edit arena)
  arena
}

pub fn field_of(arena: Arena, slot: Int, field: Field) -> u32 {
  arena.bytes().load_le32(slot * slot_size + 4 * Int(field))
}

// Overwrites one field of a header, as a stray write would.
pub fn overwrite(edit arena: Arena, slot: Int, field: Field, value: u32) {
  arena.bytes().store_le32(slot * slot_size + 4 * Int(field), value)
}

// Overwrites a field and gives the header a checksum that matches, so that only its neighbors can
// tell that it's wrong.
pub fn forge(edit arena: Arena, slot: Int, field: Field, value: u32) {
  overwrite(edit arena, slot, field, value)
  mending.reseal(edit arena, slot)
}

// Fills `count` whole slots with one byte.
pub fn wipe(edit arena: Arena, first: Int, count: Int, byte: u8 = 0) {
  arena.bytes()[first * slot_size..(first + count) * slot_size].fill(byte)
}

pub fn wipe_header(edit arena: Arena, slot: Int) {
  arena.bytes()[slot * slot_size..slot * slot_size + 16].fill(0)
}

// What a sequence number adds to its slot's checksum.
pub fn checksum_part(number: u64) -> u32 { stir(u32.wrap(number) ^ stir(u32(number >> 32))) }

fn stir(half: u32) -> u32 {
  product = half *% 0x9e37_79b1
  product ^ (product >> 15)
}

// Changes the number in a slot's bytes, and leaves its body as intact or as damaged as it was.
pub fn renumber(edit slot: [u8], number: u64) {
  change = checksum_part(slot.load_le64(slot.size - 8)) ^ checksum_part(number)
  slot.store_le32(16, slot.load_le32(16) ^ change)
  slot.store_le64(slot.size - 8, number)
}

// The checksum that a slot's bytes should have with this number, and then the one that earlier
// versions wrote. There are none if the size is out of range.
pub fn checksums_of(slot: Int, bytes: [u8], number: u64) -> List<u32> {
  fields = bytes[..bytes.size - 8].slice(20, 24 + Int(bytes.load_le16(22))) else return []
  part = checksum_part(number)
  [u32.wrap(xxh.xxh64(fields, u64(slot))) ^ part, crc.crc32c(u32(slot), fields) ^ part]
}

// Returns the bytes that an array would have had when the checksum of a payload was a CRC.
pub fn with_crcs(arena: Arena) -> List<u8> {
  layout = arena.layout()
  var saved = copy arena.bytes()
  for slot in layout.first_record_slot()..layout.slot_count() {
    edit bytes = saved[slot * layout.slot_size()..][..layout.slot_size()]
    [current, earlier] = checksums_of(slot, bytes, bytes.load_le64(bytes.size - 8)) else continue
    if bytes.load_le32(16) == current { bytes.store_le32(16, earlier) }
  }

  saved
}

// Returns the bytes that an array would have had before records had numbers.
pub fn in_old_format(arena: Arena) -> List<u8> {
  var bytes = List<u8>()
  for slot in with_crcs(arena).chunks(arena.layout().slot_size()) {
    var unnumbered = copy slot
    renumber(edit unnumbered, 0)
    bytes.extend(unnumbered[..slot.size - 8])
  }

  bytes
}

pub fn bytes_of(hex: Str) -> List<u8> {
  codec.from_hex(hex.replace("\n", "")) else panic("not hex")
}

pub fn header_of(arena: Arena, slot: Int) -> List<u8> {
  copy arena.bytes()[slot * slot_size..slot * slot_size + 16]
}

pub fn put_header(edit arena: Arena, slot: Int, header: [u8]) {
  arena.bytes()[slot * slot_size..slot * slot_size + 16].copy_from(header)
}

// Gives these slots the links of a healthy ring, with checksums to match.
pub fn forge_ring(edit arena: Arena, slots: [Int]) {
  for i, slot in slots {
    overwrite(edit arena, slot, :forward_link, u32(slots[(i + 1) % slots.size]))
    forge(edit arena, slot, :skip_link, u32(slots[(i - 2).floor_mod(slots.size)]))
  }
}

// The ring begins with the list's tail, pivot and head.
pub fn forge_list(edit arena: Arena, list: Int, slots: [Int]) {
  forge_ring(edit arena, List<Int>() + [3 * list + 1, 3 * list + 2, 3 * list] + slots)
}
