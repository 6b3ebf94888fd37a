const layout = Layout { lists: 1, capacity: 2, max_payload: 4 }

fn blank() -> Slots { Slots.new(layout, List.filled(layout.byte_size(), u8(0))) }

test "a slot's fields are where the format says" {
  var slots = blank()
  slots.set_links(7, Links { next: 1, skip: 0x0302, ring: 4 })
  slots.set_body(7, 5, 0x0900_0000_0806, "abc")
  expect slots.raw().size == 8 * 36

  bytes = slots.raw()[7 * 36..]
  expect bytes[..12] == [1, 0, 0, 0, 2, 3, 0, 0, 4, 0, 0, 0]
  expect bytes[20..] == [5, 0, 3, 0, 'a', 'b', 'c', 0, 6, 8, 0, 0, 0, 9, 0, 0]
  expect bytes.load_le32(16)
    == with_number(u32.wrap(xxh.xxh64([5, 0, 3, 0, 'a', 'b', 'c'], 7)), 0x0900_0000_0806)
}

test "a seal gives back a forward link that was overwritten" (links: Links, junk: u32) {
  var slots = blank()
  slots.set_links(0, links)
  expect slots.links(0) == links and slots.is_sealed(0)

  slots.raw().store_le32(0, junk)
  expect slots.is_sealed(0) == (junk == links.next)
  expect slots.next_by_seal(0, links.skip, links.ring) == links.next
}

test "every flipped bit shows, and only in its own half of the slot" {
  for bit in 0..8 * layout.slot_size() {
    var slots = blank()
    slots.set_links(0, Links { next: 1, skip: 2, ring: 0 })
    slots.set_body(0, 0, 1, "full")
    slots.raw()[bit / 8] ^= u8(1) << (bit % 8)
    expect slots.is_sealed(0) == (bit / 8 >= header_size)
    expect (slots.body(0) is not none) == (bit / 8 < header_size)
  }
}

test "a slot that's blank, or a copy of another, isn't valid" {
  var slots = blank()
  expect not slots.is_sealed(0) and slots.body(0) is none

  slots.set_links(0, Links { next: 1, skip: 2, ring: 0 })
  slots.set_body(0, 0, 1, "full")
  slots.raw().copy_items(0, 36, 36)
  expect slots.links(1) == slots.links(0)
  expect not slots.is_sealed(1) and slots.body(1) is none
}

test "a new number leaves a body as intact or as damaged as it was" (first: u64, second: u64) {
  var slots = blank(), expected = blank()
  slots.set_body(0, 0, first, "abc")
  expected.set_body(0, 0, second, "abc")
  if each(false, true) {
    slots.raw()[24] = 'x'
    expected.raw()[24] = 'x'
  }

  slots.renumber(0, second)
  expect slots.raw() == expected.raw()
}
