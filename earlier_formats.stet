// All that's different about an array that an earlier version saved. Nothing in an array names its
// version, and a save that's cut short can leave slots of two. So these are allowed in any array:
//
// - A body's checksum may be a CRC-32C, until it's next written. See `accepted_hashes`.
// - A list's mark may be in its head alone. `Slots.mark` takes any one copy, as it has to anyway.
//
// The old format, from before records had numbers, is told by its size, and is converted here. Each
// slot gets the number 0, and the array is read just as the old version read it, by its links:
//
// - `can_follow` passes a 0 after a 0, so the numbers overrule no links. It goes by the number and
//   not by `is_unnumbered`, since a slot that the conversion doesn't number keeps its 0.
// - While the array `is_unnumbered`, `belongs_elsewhere` doesn't allow for a record whose body was
//   never saved. The old version didn't, so that could give a list other records than it had.
// - Nor does `find_saved_quarantine` leave any record to the vote, which would write over the
//   forward links that are all that order this quarantine.

part of mending

fn old_slot_size(layout: Layout) -> Size { payload_offset + layout.max_payload }

fn old_byte_size(layout: Layout) -> Size { Int(layout.slot_count()) * old_slot_size(layout) }

fn open_old_format(layout: Layout, bytes: [u8]) -> Arena fails OpenError {
  require bytes.size == old_byte_size(layout)

  var array = with_zero_numbers(layout, bytes)
  array.is_unnumbered = true
  var arena = recognize(array)
  arena.number_as_read()
  arena.rings.slots.is_unnumbered = false
  arena
}

// The number 0 leaves each checksum as right or as wrong as it was, so all damage is still there.
fn with_zero_numbers(layout: Layout, bytes: [u8]) -> Slots {
  require bytes.size == old_byte_size(layout)

  var widened = List.filled(layout.byte_size(), u8(0))
  old_size = old_slot_size(layout)
  for slot in 0..layout.slot_count() {
    (from, to) = (Int(slot) * old_size, Int(slot) * layout.slot_size())
    widened[to..to + old_size].copy_from(bytes[from..from + old_size])
  }

  Slots.new(layout, widened)
}

// Makes the order that the links give last. The quarantine is numbered first, so that it stays
// ahead of whatever joins it.
fn Arena.number_as_read(edit self) {
  var in_lists = List<Slot>()
  for list in 0..@layout().lists { @each(list, record => in_lists.push(u32(record.slot))) }
  @number_in_order(@quarantined_slots())
  @rings.numbering.end_unplaced(edit @rings.slots)
  @number_in_order(in_lists)
}

fn Arena.number_in_order(edit self, order: [Slot]) {
  proved require @layout().has_all(order)

  for slot in order {
    @rings.draw_number()
    @rings.slots.renumber(slot, @rings.numbering.last)
  }
}
