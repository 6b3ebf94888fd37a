// The format of the byte array. It's a row of equal slots, and each slot has these little-endian
// fields:
//
//   0   u32  next      the slot that follows this one in its ring
//   4   u32  skip      the slot that comes two before it
//   8   u32  ring      the identity of the ring that it's in
//   12  u32  seal      a checksum of those three fields, the slot's own number and the layout
//   16  u32  checksum  the low half of the XXH64 of the next three fields, seeded with the slot's
//                      number, with the sequence number mixed in
//   20  u16  owner     the ring that the payload was written for
//   22  u16  size      how many bytes the payload has
//   24       payload
//   ... u64  number   the record's sequence number, in the slot's last eight bytes
//
// The first four fields are the header, and the rest are the body. They're checked separately, so
// that damage to a payload doesn't put its links in doubt, and no damage to a header can change
// a number.
//
// Each list is a ring, and one more ring holds the free slots. A ring begins with three anchors,
// which are slots without a record at the start of the array:
//
//   tail -> pivot -> head -> first record -> ... -> last record -> tail
//
// So a walk from the head knows, without reading anything, which two slots are behind it.
//
// Each of a ring's anchors saves a copy of its mark as its number, with a checksum of just that.
// A list's mark is the number of the last intact record that `remove_first` took. The free ring's
// mark is the last number that was given to the quarantine of an array in the old format.
//
// earlier_formats.stet says how the arrays of earlier versions differ.

part slots_proof

import crc
import xxh

pub const header_size = 16
pub const payload_offset = 24
const number_size = 8

// The identity of a slot that's in quarantine. Its forward link is to the next record of the run
// that it was found in, or else to itself, and its skip link is to itself.
pub const quarantine: u32 = 0x5155_4152

// These limits come from the widths of the fields.
pub type ListCount = Int where 1 <= it <= 65_535
pub type Capacity = Int where 0 <= it <= 4_000_000_000
pub type PayloadSize = Int where 0 <= it <= 65_535

pub type Slot = u32
pub type Ring = u16

// Records are numbered from 1 in the order that they're added, whichever list they go to.
pub type Number = u64

// Whether a record with the `later` number can be shown after a record or a mark with the `earlier`
// one. Anything can follow 0, which is all that an array in the old format has as it's opened.
pub inline fn can_follow(earlier: Number, later: Number) -> Bool { earlier < later or earlier == 0 }

// How many lists an array has, how many records they can hold between them, and the most bytes
// that one record can have.
pub data Layout { lists: ListCount, capacity: Capacity, max_payload: PayloadSize }

// The anchors come first, so this is also how many of those there are.
pub fn Layout.first_record_slot(self) -> Slot { u32(3 * (@lists + 1)) }

pub fn Layout.slot_count(self) -> Slot { u32(3 * (@lists + 1) + @capacity) }

pub spec fn Layout.has_all(self, slots: [Slot]) -> Bool {
  every slot in slots { slot < @slot_count() }
}

pub fn Layout.slot_size(self) -> Size { payload_offset + @max_payload + number_size }

pub fn Layout.byte_size(self) -> Size { Int(@slot_count()) * @slot_size() }

// A head is never a candidate in a vote. Slot 0 is a head, so a forward link that was filled with
// zeros doesn't nominate anything.
pub fn head(ring: Ring) -> Slot { 3 * u32(ring) }

pub fn tail(ring: Ring) -> Slot { 3 * u32(ring) + 1 }

pub fn pivot(ring: Ring) -> Slot { 3 * u32(ring) + 2 }

// What a header says. If it was read from the array, its links may be out of range.
pub data Links { next: u32, skip: u32, ring: u32 }

pub spec fn Links.differences(self, other: Links) -> Int {
  Int(@next != other.next) + Int(@skip != other.skip) + Int(@ring != other.ring)
}

// A slot's links in a new array, where the free ring has every slot but the anchors, in order.
pub fn blank_links(layout: Layout, slot: Slot) -> Links {
  require slot < layout.slot_count()

  first = layout.first_record_slot()
  ring = u16(min(Int(slot) / 3, layout.lists))
  size = if ring == layout.lists { layout.capacity } else { 0 }

  // The slots that come one and two before the ring's tail.
  last = if size >= 1 { layout.slot_count() - 1 } else { head(ring) }
  second_last = if size >= 2 { last - 1 } else if size == 1 { head(ring) } else { pivot(ring) }

  if slot == tail(ring) { return Links { next: pivot(ring), skip: second_last, ring } }
  if slot == pivot(ring) { return Links { next: head(ring), skip: last, ring } }
  next = if slot == last { tail(ring) } else { max(slot + 1, first) }
  skip = if slot < first {
    tail(ring)
  } else if slot == first {
    pivot(ring)
  } else if slot == first + 1 {
    head(ring)
  } else {
    slot - 2
  }

  Links { next, skip, ring }
}

// A payload whose checksum is right.
pub data Body { owner: Ring, number: Number, payload: [u8] }

// Nothing is assumed about the bytes but how many there are. An array `is_unnumbered` only while
// `open_old_format` converts it.
pub type Slots {
  pub readonly layout: Layout,
  pub is_unnumbered: Bool = false,
  salt: u32,
  bytes: List<u8>,
} where bytes.size == layout.byte_size()

pub fn Slots.new(layout: Layout, take bytes: List<u8>) -> Slots {
  require bytes.size == layout.byte_size()

  sizes = u32(layout.lists) << 16 | u32(layout.max_payload)
  salt = crc.crc32c(sizes, u32(layout.capacity).le_bytes())
  Slots { layout, salt, bytes }
}

pub fn Slots.raw(self) -> edit [u8] { @bytes[..] }

pub fn Slots.has(self, slot: u32) -> Bool { slot < @layout.slot_count() }

pub fn Slots.free_ring(self) -> Ring { u16(@layout.lists) }

// Returns the list that a header's identity stands for, if any.
pub fn Slots.list_of(self, ring: u32) -> Int? {
  if ring < @layout.lists { Int(ring) } else { none }
}

// Whether a ring can have this slot between its head and its pivot.
pub inline fn Slots.may_follow_head(self, ring: Ring, slot: u32) -> Bool {
  if slot < @layout.first_record_slot() { return slot == tail(ring) }
  @has(slot) and not @has_foreign_record(ring, slot)
}

// Whether a slot has an intact record that was written for some other list. No links can outvote
// that, since the ring that took the slot would go on to free it or write over it.
pub inline fn Slots.has_foreign_record(self, ring: u32, slot: Slot) -> Bool {
  require @has(slot)
  claim result == @is_foreign(ring, slot)

  // The owner is nearly always right, and then there's no need for the checksum.
  owner = @stored_owner(slot)
  owner != ring
    and owner != @free_ring()
    and slot >= @layout.first_record_slot()
    and @body(slot) is not none
}

// Whether a slot's body is intact, and was written for the free ring.
pub inline fn Slots.was_freed(self, slot: Slot) -> Bool {
  require @has(slot)
  claim result == (intact_number(@free_ring(), slot, @bodies()) is not none)

  @stored_owner(slot) == @free_ring() and @body(slot) is not none
}

fn Slots.offset(self, slot: Slot) -> Size {
  require @has(slot)
  claim result + payload_offset + @layout.max_payload + number_size <= @bytes.size

  Int(slot) * @layout.slot_size()
}

fn Slots.number_offset(self, slot: Slot) -> Size {
  require @has(slot)

  @offset(slot) + payload_offset + @layout.max_payload
}

pub inline fn Slots.links(self, slot: Slot) -> Links {
  require @has(slot)

  at = @offset(slot)
  Links {
    next: @bytes.load_le32(at),
    skip: @bytes.load_le32(at + 4),
    ring: @bytes.load_le32(at + 8),
  }
}

pub inline fn Slots.stored_seal(self, slot: Slot) -> u32 {
  require @has(slot)

  @bytes.load_le32(@offset(slot) + 12)
}

pub inline fn Slots.is_sealed(self, slot: Slot) -> Bool {
  require @has(slot)

  @stored_seal(slot) == seal(@salt, slot, @links(slot))
}

// Returns none if there's no such slot, or if its seal is broken.
pub inline fn Slots.sealed_links(self, slot: u32) -> Links? {
  if @has(slot) and @is_sealed(slot) { @links(slot) } else { none }
}

// Returns the forward link that the slot's seal was made from, if the other two fields were these.
pub fn Slots.next_by_seal(self, slot: Slot, skip: u32, ring: u32) -> u32 {
  require @has(slot)
  claim @sealed(slot, Links { next: result, skip, ring }).seal == @stored_seal(slot)

  proof any_seal_has_a_link(@salt, slot, skip, ring, @stored_seal(slot))
  unscramble(@stored_seal(slot) ^ seal(@salt, slot, Links { next: 0, skip, ring }))
}

pub inline fn Slots.set_links(edit self, slot: Slot, links: Links) {
  require @has(slot)
  claim @headers() == (old self).headers().with_item_at(slot, @sealed(slot, links))
  claim @bodies() == (old self).bodies()

  spec before = self
  at = @offset(slot)
  @bytes.store_le32(at, links.next)
  @bytes.store_le32(at + 4, links.skip)
  @bytes.store_le32(at + 8, links.ring)
  @bytes.store_le32(at + 12, seal(@salt, slot, links))
  proof header_write_stays_in_header(before, self, slot)
}

// Each field goes through a different one-to-one function, so a change to any one of them changes
// the seal. Unlike a CRC, it takes a few cycles, and it's as cheap to solve for the forward link.
fn seal(salt: u32, slot: Slot, links: Links) -> u32 {
  blend(
    scramble(links.next),
    links.skip *% 0x85eb_ca6b,
    links.ring *% 0xc2b2_ae35,
    (slot *% 0x27d4_eb2f) ^ salt,
  )
}

fn blend(next: u32, skip: u32, ring: u32, place: u32) -> u32 {
  next ^ skip.rotate_left(11) ^ ring.rotate_left(19) ^ place.rotate_left(27)
}

fn scramble(next: u32) -> u32 { next *% 0x9e37_79b1 }

// The two multipliers are each other's inverses, modulo 2^32.
fn unscramble(scrambled: u32) -> u32 { scrambled *% 0x0e8b_2f51 }

// Returns none if the body is damaged.
pub inline fn Slots.body(self, slot: Slot) -> Body? {
  require @has(slot)
  claim result == decode(slot, @bodies()[slot])

  at = @offset(slot)
  size = Int(@bytes.load_le16(at + 22))
  if size > @layout.max_payload { return none }
  end = at + payload_offset + size
  number = @stored_number(slot)
  if not is_checksum(@bytes.load_le32(at + 16), slot, @bytes[at + 20..end], number) { return none }
  Body { owner: @bytes.load_le16(at + 20), number, payload: @bytes[at + payload_offset..end] }
}

// The hashes that a body's checksum may be made from. Only the first is written, and it mustn't be
// a CRC. Readings that end with a CRC of the same kind all look alike to one, so it can't tell if
// some of them are left from an earlier payload.
type BodyHash = xxh64 | crc32c

const accepted_hashes: [BodyHash; 2] = [:xxh64, :crc32c]

inline fn BodyHash.of_fields(self, slot: Slot, fields: [u8]) -> u32 {
  match self {
    :xxh64 => u32.wrap(xxh.xxh64(fields, slot))
    :crc32c => crc.crc32c(slot, fields)
  }
}

inline fn checksum_of(slot: Slot, fields: [u8], number: Number) -> u32 {
  with_number(BodyHash.xxh64.of_fields(slot, fields), number)
}

inline fn is_checksum(stored: u32, slot: Slot, fields: [u8], number: Number) -> Bool {
  accepted_hashes.any(hash => stored == with_number(hash.of_fields(slot, fields), number))
}

// A change to either half of the number changes the result, and 0 leaves it alone.
inline fn with_number(checksum: u32, number: Number) -> u32 {
  checksum ^ stir(u32.wrap(number) ^ stir(u32(number >> 32)))
}

inline fn stir(half: u32) -> u32 { scramble(half) ^ (scramble(half) >> 15) }

// These two may be anything if the body is damaged.
pub inline fn Slots.stored_owner(self, slot: Slot) -> Ring {
  require @has(slot)

  @bytes.load_le16(@offset(slot) + 20)
}

pub inline fn Slots.stored_number(self, slot: Slot) -> Number {
  require @has(slot)
  claim result == number_field(@bodies()[slot])

  @bytes.load_le64(@number_offset(slot))
}

// Returns none unless the body is intact, and was written for this ring.
pub fn Slots.number_in(self, ring: Ring, slot: Slot) -> Number? {
  require @has(slot)
  claim result == intact_number(ring, slot, @bodies())
  claim if result is some(number) { number == number_field(@bodies()[slot]) }

  body = try @body(slot)
  if body.owner == ring { body.number } else { none }
}

// Returns the stored number, or if the checksum says that one bit of it has flipped, what it was.
pub fn Slots.likely_number(self, slot: Slot) -> Number {
  require @has(slot)
  claim if @body(slot) is some(body) { result == body.number }

  at = @offset(slot)
  number = @stored_number(slot)
  size = Int(@bytes.load_le16(at + 22))
  if size > @layout.max_payload { return number }
  stored = @bytes.load_le32(at + 16)
  fields = @bytes[at + 20..at + payload_offset + size]
  if is_checksum(stored, slot, fields, number) { return number }
  var hashes = [u32(0); accepted_hashes.size]
  for i, hash in accepted_hashes { hashes[i] = hash.of_fields(slot, fields) }
  for bit in 0..64 {
    flipped = number ^ (u64(1) << bit)
    if hashes.any(hash => with_number(hash, flipped) == stored) { return flipped }
  }

  number
}

// Whether a slot has an intact record of this ring, which can't be shown after this number.
pub inline fn Slots.is_too_old(self, ring: Ring, slot: Slot, number: Number) -> Bool {
  require @has(slot)

  // It nearly never is, and then there's no need for the checksum.
  not can_follow(number, @stored_number(slot)) and @number_in(ring, slot) is not none
}

// Changes a slot's number, and leaves its body as intact or as damaged as it was.
pub fn Slots.renumber(edit self, slot: Slot, number: Number) {
  require @has(slot)

  at = @offset(slot) + 16
  change = with_number(0, @stored_number(slot)) ^ with_number(0, number)
  @bytes.store_le32(at, @bytes.load_le32(at) ^ change)
  @bytes.store_le64(@number_offset(slot), number)
}

// Returns all of the room for a payload, since the size in a damaged body can't be trusted.
pub fn Slots.payload_area(self, slot: Slot) -> [u8] {
  require @has(slot)
  claim result == payload_area(@bodies()[slot])

  start = @offset(slot) + payload_offset
  @bytes[start..start + @layout.max_payload]
}

pub inline fn Slots.set_body(edit self, slot: Slot, owner: Ring, number: Number, payload: [u8]) {
  require @has(slot), payload.size <= @layout.max_payload
  claim @headers() == (old self).headers()
  claim @bodies() == (old self).bodies().with_item_at(slot, @bodies()[slot])
  claim decode(slot, @bodies()[slot]) is some(body)
    and body.owner == owner
    and body.number == number
    and body.payload == payload

  spec before = self
  at = @offset(slot)
  end = at + payload_offset + payload.size
  @bytes.store_le16(at + 20, owner)
  @bytes.store_le16(at + 22, u16(payload.size))
  @bytes[at + payload_offset..end].copy_from(payload)
  @bytes.store_le64(@number_offset(slot), number)
  spec fields = @bytes[at + 20..end]
  @bytes.store_le32(at + 16, checksum_of(slot, @bytes[at + 20..end], number))
  proof body_write_stays_in_body(before, self, slot)

  // Storing the checksum leaves the bytes that it covers alone.
  prove @bodies()[slot][4..end - at - header_size] == fields
}

// Writes over part of a payload. The body has to be intact, since it gets a checksum that's right.
pub inline fn Slots.change_payload(edit self, slot: Slot, offset: Size, bytes: [u8]) {
  require @has(slot)
  proved require @body(slot) is some(body) and offset + bytes.size <= body.payload.size
  claim @headers() == (old self).headers()
  claim @bodies() == (old self).bodies().with_item_at(slot, @bodies()[slot])
  claim is_change(slot, (old self).bodies()[slot], @bodies()[slot], offset, bytes)

  spec before = self
  at = @offset(slot)
  start = at + payload_offset + offset
  end = at + payload_offset + @bytes.load_le16(at + 22)
  number = @stored_number(slot)
  @bytes[start..start + bytes.size].copy_from(bytes)
  spec fields = @bytes[at + 20..end]
  @bytes.store_le32(at + 16, checksum_of(slot, @bytes[at + 20..end], number))
  proof body_write_stays_in_body(before, self, slot)

  // Storing the checksum leaves the bytes that it covers alone.
  prove @bodies()[slot][4..end - at - header_size] == fields
}

// Whether an intact body is still intact, and differs only by these bytes of its payload.
pub spec fn is_change(slot: Slot, before: [u8], after: [u8], offset: Int, bytes: [u8]) -> Bool {
  decode(slot, before) is some(was)
    and decode(slot, after) is some(body)
    and body.owner == was.owner
    and body.number == was.number
    and 0 <= offset <= was.payload.size - bytes.size
    and body.payload == was.payload[..offset] + bytes + was.payload[offset + bytes.size..]
}

// Returns the highest intact copy, since marks only rise and a write may have been lost. It's 0 if
// there's none.
pub fn Slots.mark(self, ring: Ring) -> Number {
  require ring <= @layout.lists
  claim result == 0 or any body in @bodies() { result == number_field(body) }

  max(@mark_in(head(ring)), max(@mark_in(tail(ring)), @mark_in(pivot(ring))))
}

fn Slots.mark_in(self, anchor: Slot) -> Number {
  require @has(anchor)

  number = @stored_number(anchor)
  if @bytes.load_le32(@offset(anchor) + 16) == with_number(anchor, number) { number } else { 0 }
}

pub inline fn Slots.set_mark(edit self, ring: Ring, number: Number) {
  require ring <= @layout.lists
  claim @headers() == (old self).headers()
  claim @has_payloads_of(old self)

  @set_mark_in(head(ring), number)
  @set_mark_in(tail(ring), number)
  @set_mark_in(pivot(ring), number)
}

inline fn Slots.set_mark_in(edit self, anchor: Slot, number: Number) {
  require @has(anchor)
  claim @headers() == (old self).headers()
  claim @bodies() == (old self).bodies().with_item_at(anchor, @bodies()[anchor])

  spec before = self
  @bytes.store_le64(@number_offset(anchor), number)
  @bytes.store_le32(@offset(anchor) + 16, with_number(anchor, number))
  proof body_write_stays_in_body(before, self, anchor)
}

// All four fields of a header.
pub data Header { links: Links, seal: u32 }

// The header that `set_links` writes.
pub spec fn Slots.sealed(self, slot: Slot, links: Links) -> Header {
  Header { links, seal: seal(@salt, slot, links) }
}

pub spec fn Slots.has_format_of(self, other: Slots) -> Bool {
  @layout == other.layout and @salt == other.salt
}

// Claims see the array as these two lists, which have an item for each slot.
pub spec fn Slots.headers(self) -> [Header] {
  opaque

  claim result.size == @layout.slot_count()

  range_list(0, @layout.slot_count())
    .map(slot => Header { links: @links(u32(slot)), seal: @stored_seal(u32(slot)) })
}

pub spec fn Slots.bodies(self) -> [[u8]] {
  opaque

  claim result.size == @layout.slot_count()

  range_list(0, @layout.slot_count()).map(slot => @body_bytes(u32(slot)))
}

// Whether each slot's body is as it was. That leaves out the anchors, which have no payload.
pub spec fn Slots.has_payloads_of(self, before: Slots) -> Bool {
  @layout == before.layout and every slot in @layout.first_record_slot()..@layout.slot_count() {
    @bodies()[slot] == before.bodies()[slot]
  }
}

spec fn Slots.body_bytes(self, slot: Slot) -> [u8] {
  require @has(slot)

  @bytes[@offset(slot) + header_size..@offset(slot) + @layout.slot_size()]
}

// What the bytes of a slot's body say, or none if they're damaged.
pub spec fn decode(slot: Slot, bytes: [u8]) -> Body? {
  opaque

  if not 16 <= bytes.size <= 16 + 65_535 { return none }
  end = 8 + Int(bytes.load_le16(6))
  if end > bytes.size - 8 { return none }
  number = bytes.load_le64(bytes.size - 8)
  if not is_checksum(bytes.load_le32(0), slot, bytes[4..end], number) { return none }
  Body { owner: bytes.load_le16(4), number, payload: bytes[8..end] }
}

pub spec fn number_field(bytes: [u8]) -> Number {
  if 16 <= bytes.size <= 16 + 65_535 { bytes.load_le64(bytes.size - 8) } else { 0 }
}

// The number of a slot's record, if it's intact and was written for this ring.
pub spec fn intact_number(ring: Ring, slot: Slot, bodies: [[u8]]) -> Number? {
  body = try decode(slot, try bodies.get(slot))
  if body.owner == ring { body.number } else { none }
}

pub spec fn payload_area(bytes: [u8]) -> [u8] {
  if 16 <= bytes.size <= 16 + 65_535 { bytes[8..bytes.size - 8] } else { [] }
}

// The list that a slot's record was written for, if it has one that's intact.
pub spec fn Slots.list_by_body(self, slot: Slot) -> Ring? { list_by_body(@layout, @bodies(), slot) }

spec fn list_by_body(layout: Layout, bodies: [[u8]], slot: Slot) -> Ring? {
  if slot < layout.first_record_slot() { return none }
  body = try decode(slot, try bodies.get(slot))
  if body.owner != layout.lists { body.owner } else { none }
}

// Whether a slot has an intact record with a list or a number that it didn't have.
pub spec fn Slots.has_new_record(self, before: Slots, slot: Slot) -> Bool {
  @list_by_body(slot) is some(list)
    and intact_number(list, slot, @bodies()) != intact_number(list, slot, before.bodies())
}

pub spec fn Slots.is_foreign(self, ring: u32, slot: Slot) -> Bool {
  @list_by_body(slot) is some(list) and list != ring
}

// Whether each intact record was written for the ring that `intended` has it in.
pub spec fn Slots.has_nothing_foreign(self, intended: [Links]) -> Bool {
  owners_agree(@layout, @bodies(), intended)
}

spec fn owners_agree(layout: Layout, bodies: [[u8]], intended: [Links]) -> Bool {
  opaque

  every slot in 0..layout.slot_count() {
    if list_by_body(layout, bodies, slot) is some(list) { intended.get(slot)?.ring == u32(list) }
  }
}

// The first slot whose header isn't the one that `set_links` would write for `intended`.
pub spec fn Slots.fault(self, intended: [Links]) -> Int? {
  claim if result is some(slot) { 0 <= slot < intended.size }

  first_fault(@salt, @headers(), intended)
}

// Whether the headers are as intended, but for one field of one of them at the most. The bodies may
// be anything.
pub spec fn Slots.is_near(self, intended: [Links]) -> Bool {
  intended.size == @layout.slot_count() and has_one_fault_at_most(@salt, @headers(), intended)
}

spec fn first_fault(salt: u32, headers: [Header], intended: [Links]) -> Int? {
  opaque

  range_list(0, intended.size).find_where(slot => wrong_fields(salt, headers, intended, slot) > 0)
}

spec fn has_one_fault_at_most(salt: u32, headers: [Header], intended: [Links]) -> Bool {
  opaque

  every slot in 0..intended.size {
    wrong_fields(salt, headers, intended, slot) == Int(first_fault(salt, headers, intended) == slot)
  }
}

spec fn wrong_fields(salt: u32, headers: [Header], intended: [Links], slot: Int) -> Int {
  if not 0 <= slot < min(min(headers.size, intended.size), 1 << 32) { return 0 }
  Header { links, seal: stored } = headers[slot]
  links.differences(intended[slot]) + Int(stored != seal(salt, u32(slot), intended[slot]))
}
