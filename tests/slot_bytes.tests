// Reads and damages an array's bytes. The offsets and checksums here are the tests' own. Don't take
// them from slots.stet, or one slip would change both the package and what it's checked against.

import codec
import crc
import mending { Arena, Field }
import xxh

// The sizes of a slot and its parts, in the arrays that `arena_of` makes.
pub const slot_size = 36
pub const header_size = 16
pub const body_size = slot_size - header_size
const number_size = 8

// Where each part of a slot begins. The body begins with its checksum, and ends with the number.
pub const body_offset = header_size
pub const owner_offset = 20
const size_offset = 22
pub const payload_offset = 24
pub const number_offset = slot_size - number_size

pub const quarantine_identity: u32 = 0x5155_4152

pub fn start_of(slot: Int) -> Int { slot * slot_size }

pub fn bytes_in(arena: Arena, slot: Int) -> edit [u8] {
  arena.bytes()[start_of(slot)..start_of(slot + 1)]
}

pub fn field_of(arena: Arena, slot: Int, field: Field) -> u32 {
  header_of(arena, slot).load_le32(4 * Int(field))
}

pub fn header_of(arena: Arena, slot: Int) -> edit [u8] { bytes_in(edit arena, slot)[..header_size] }

pub fn body_of(arena: Arena, slot: Int) -> edit [u8] { bytes_in(edit arena, slot)[body_offset..] }

pub fn number_in(arena: Arena, slot: Int) -> u64 { number_of(bytes_in(arena, slot)) }

fn number_of(bytes: [u8]) -> u64 { bytes.load_le64(bytes.size - number_size) }

pub fn checksum_in(arena: Arena, slot: Int) -> u32 { body_of(arena, slot).load_le32(0) }

// Overwrites one field of a header, as a stray write would.
pub fn overwrite(edit arena: Arena, slot: Int, field: Field, value: u32) {
  header_of(edit arena, slot).store_le32(4 * Int(field), value)
}

// Overwrites a field and gives the header a checksum that matches, so that only its neighbors can
// tell that it's wrong.
pub fn forge(edit arena: Arena, slot: Int, field: Field, value: u32) {
  overwrite(edit arena, slot, field, value)
  mending.reseal(edit arena, slot)
}

// Gives these slots the links of a healthy ring, with checksums to match.
pub fn forge_ring(edit arena: Arena, slots: [Int]) {
  for i, slot in slots {
    overwrite(edit arena, slot, :forward_link, u32(slots[(i + 1) % slots.size]))
    forge(edit arena, slot, :skip_link, u32(slots[(i - 2).floor_mod(slots.size)]))
  }
}

// The ring begins with the list's tail, pivot and head.
pub fn forge_list(edit arena: Arena, list: Int, slots: [Int]) {
  forge_ring(edit arena, List<Int>() + [3 * list + 1, 3 * list + 2, 3 * list] + slots)
}

pub fn put_header(edit arena: Arena, slot: Int, header: [u8]) {
  header_of(edit arena, slot).copy_from(header)
}

// These put a part of the array back as it is in `earlier`, as if the writes since had been lost.
pub fn revert_bytes(edit arena: Arena, earlier: Arena, start: Int, end: Int) {
  arena.bytes()[start..end].copy_from(earlier.bytes()[start..end])
}

pub fn revert_slot(edit arena: Arena, earlier: Arena, slot: Int) {
  bytes_in(edit arena, slot).copy_from(bytes_in(earlier, slot))
}

pub fn revert_body(edit arena: Arena, earlier: Arena, slot: Int) {
  body_of(edit arena, slot).copy_from(body_of(earlier, slot))
}

pub fn revert_header(edit arena: Arena, earlier: Arena, slot: Int) {
  put_header(edit arena, slot, header_of(earlier, slot))
}

// This leaves links that all agree with each other.
pub fn revert_all_headers(edit arena: Arena, earlier: Arena) {
  for slot in 0..arena.layout().slot_count() { revert_header(edit arena, earlier, slot) }
}

// Fills `count` whole slots with one byte.
pub fn wipe(edit arena: Arena, first: Int, count: Int, byte: u8 = 0) {
  arena.bytes()[start_of(first)..start_of(first + count)].fill(byte)
}

pub fn wipe_header(edit arena: Arena, slot: Int, byte: u8 = 0) {
  header_of(edit arena, slot).fill(byte)
}

// The bits are counted from the byte at `start`.
pub fn flip_bit(edit arena: Arena, start: Int, bit: Int) {
  arena.bytes()[start + bit / 8] ^= u8(1) << (bit % 8)
}

// Each of these four makes a body a damaged one.
pub fn flip_checksum(edit arena: Arena, slot: Int) { body_of(edit arena, slot)[0] ^= 1 }

pub fn flip_payload(edit arena: Arena, slot: Int) {
  bytes_in(edit arena, slot)[payload_offset] ^= 1
}

pub fn overwrite_payload(edit arena: Arena, slot: Int, first_byte: u8) {
  bytes_in(edit arena, slot)[payload_offset] = first_byte
}

pub fn overwrite_number(edit arena: Arena, slot: Int, number: u64) {
  bytes_in(edit arena, slot).store_le64(number_offset, number)
}

// What a sequence number adds to its slot's checksum.
pub fn checksum_part(number: u64) -> u32 { stir(u32.wrap(number) ^ stir(u32(number >> 32))) }

fn stir(half: u32) -> u32 {
  product = half *% 0x9e37_79b1
  product ^ (product >> 15)
}

// Changes a slot's number, and leaves its body as intact or as damaged as it was.
pub fn renumber(edit arena: Arena, slot: Int, number: u64) {
  renumber_bytes(edit bytes_in(edit arena, slot), number)
}

fn renumber_bytes(edit bytes: [u8], number: u64) {
  change = checksum_part(number_of(bytes)) ^ checksum_part(number)
  bytes.store_le32(body_offset, bytes.load_le32(body_offset) ^ change)
  bytes.store_le64(bytes.size - number_size, number)
}

// The checksum that a slot's bytes should have with this number, and then the one that earlier
// versions wrote. There are none if the size is out of range.
pub fn checksums_of(slot: Int, bytes: [u8], number: u64) -> List<u32> {
  end = payload_offset + Int(bytes.load_le16(size_offset))
  fields = bytes[..bytes.size - number_size].slice(owner_offset, end) else return []
  part = checksum_part(number)
  [u32.wrap(xxh.xxh64(fields, u64(slot))) ^ part, crc.crc32c(u32(slot), fields) ^ part]
}

// Returns the bytes that an array would have had when the checksum of a payload was a CRC.
pub fn with_crcs(arena: Arena) -> List<u8> {
  layout = arena.layout()
  var saved = copy arena.bytes()
  for slot in layout.first_record_slot()..layout.slot_count() {
    edit bytes = saved[slot * layout.slot_size()..][..layout.slot_size()]
    [current, earlier] = checksums_of(slot, bytes, number_of(bytes)) else continue
    if bytes.load_le32(body_offset) == current { bytes.store_le32(body_offset, earlier) }
  }

  saved
}

// Returns the bytes that an array would have had before records had numbers.
pub fn in_old_format(arena: Arena) -> List<u8> {
  var bytes = List<u8>()
  for slot in with_crcs(arena).chunks(arena.layout().slot_size()) {
    var unnumbered = copy slot
    renumber_bytes(edit unnumbered, 0)
    bytes.extend(unnumbered[..slot.size - number_size])
  }

  bytes
}

pub fn bytes_of(hex: Str) -> List<u8> {
  codec.from_hex(hex.replace("\n", "")) else panic("not hex")
}
