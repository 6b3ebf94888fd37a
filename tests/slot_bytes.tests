// Reads and damages an array's bytes. The offsets and checksums here are the tests' own. Don't take
// them from slots.stet, or one slip would change both the package and what it's checked against.

import codec
import crc
import mending { Arena, Field }
import xxh

// The size of a slot in the arrays that `arena_of` makes.
pub const slot_size = 36

pub const quarantine_identity: u32 = 0x5155_4152

pub fn field_of(arena: Arena, slot: Int, field: Field) -> u32 {
  arena.bytes().load_le32(slot * slot_size + 4 * Int(field))
}

pub fn header_of(arena: Arena, slot: Int) -> List<u8> {
  copy arena.bytes()[slot * slot_size..slot * slot_size + 16]
}

// Overwrites one field of a header, as a stray write would.
pub fn overwrite(edit arena: Arena, slot: Int, field: Field, value: u32) {
  arena.bytes().store_le32(slot * slot_size + 4 * Int(field), value)
}

// Overwrites a field and gives the header a checksum that matches, so that only its neighbors can
// tell that it's wrong.
pub fn forge(edit arena: Arena, slot: Int, field: Field, value: u32) {
  overwrite(edit arena, slot, field, value)
  mending.reseal(edit arena, slot)
}

// Gives these slots the links of a healthy ring, with checksums to match.
pub fn forge_ring(edit arena: Arena, slots: [Int]) {
  for i, slot in slots {
    overwrite(edit arena, slot, :forward_link, u32(slots[(i + 1) % slots.size]))
    forge(edit arena, slot, :skip_link, u32(slots[(i - 2).floor_mod(slots.size)]))
  }
}

// The ring begins with the list's tail, pivot and head.
pub fn forge_list(edit arena: Arena, list: Int, slots: [Int]) {
  forge_ring(edit arena, List<Int>() + [3 * list + 1, 3 * list + 2, 3 * list] + slots)
}

pub fn put_header(edit arena: Arena, slot: Int, header: [u8]) {
  arena.bytes()[slot * slot_size..slot * slot_size + 16].copy_from(header)
}

// Fills `count` whole slots with one byte.
pub fn wipe(edit arena: Arena, first: Int, count: Int, byte: u8 = 0) {
  arena.bytes()[first * slot_size..(first + count) * slot_size].fill(byte)
}

pub fn wipe_header(edit arena: Arena, slot: Int) {
  arena.bytes()[slot * slot_size..slot * slot_size + 16].fill(0)
}

// What a sequence number adds to its slot's checksum.
pub fn checksum_part(number: u64) -> u32 { stir(u32.wrap(number) ^ stir(u32(number >> 32))) }

fn stir(half: u32) -> u32 {
  product = half *% 0x9e37_79b1
  product ^ (product >> 15)
}

// Changes the number in a slot's bytes, and leaves its body as intact or as damaged as it was.
pub fn renumber(edit slot: [u8], number: u64) {
  change = checksum_part(slot.load_le64(slot.size - 8)) ^ checksum_part(number)
  slot.store_le32(16, slot.load_le32(16) ^ change)
  slot.store_le64(slot.size - 8, number)
}

// The checksum that a slot's bytes should have with this number, and then the one that earlier
// versions wrote. There are none if the size is out of range.
pub fn checksums_of(slot: Int, bytes: [u8], number: u64) -> List<u32> {
  fields = bytes[..bytes.size - 8].slice(20, 24 + Int(bytes.load_le16(22))) else return []
  part = checksum_part(number)
  [u32.wrap(xxh.xxh64(fields, u64(slot))) ^ part, crc.crc32c(u32(slot), fields) ^ part]
}

// Returns the bytes that an array would have had when the checksum of a payload was a CRC.
pub fn with_crcs(arena: Arena) -> List<u8> {
  layout = arena.layout()
  var saved = copy arena.bytes()
  for slot in layout.first_record_slot()..layout.slot_count() {
    edit bytes = saved[slot * layout.slot_size()..][..layout.slot_size()]
    [current, earlier] = checksums_of(slot, bytes, bytes.load_le64(bytes.size - 8)) else continue
    if bytes.load_le32(16) == current { bytes.store_le32(16, earlier) }
  }

  saved
}

// Returns the bytes that an array would have had before records had numbers.
pub fn in_old_format(arena: Arena) -> List<u8> {
  var bytes = List<u8>()
  for slot in with_crcs(arena).chunks(arena.layout().slot_size()) {
    var unnumbered = copy slot
    renumber(edit unnumbered, 0)
    bytes.extend(unnumbered[..slot.size - 8])
  }

  bytes
}

pub fn bytes_of(hex: Str) -> List<u8> {
  codec.from_hex(hex.replace("\n", "")) else panic("not hex")
}
