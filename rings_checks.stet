// Checks whether a slot or a list can be believed without a vote, by its links and its numbers.

part of rings

// Whether a slot is sealed, and its body and the two slots that follow it agree with it. In a list,
// the numbers have to agree too. They can't rise all the way around a ring that has been cut out.
pub fn Rings.is_confirmed(edit self, slot: Slot) -> Bool {
  claim @is_read_from(old self)
  claim if (old self).is_intact() and @slots.has(slot) { result and @fault() != slot }

  proof if @is_intact() and @slots.has(slot) { every_slot_has_a_place(@model, slot) }
  proof look_around(self, @model.place_of(slot).0, @model.place_of(slot).1)
  node = @node(slot) else return false
  if slot < @slots.layout.first_record_slot() and not is_anchored(node) { return false }
  if node.links.ring == quarantine { return node.links.skip == slot and @quarantined.has(slot) }
  if @quarantined.has(slot) or @slots.has_foreign_record(node.links.ring, slot) { return false }
  next = @node(node.links.next) else return false
  after_next = @follow(slot, next) else return false

  // No ring has fewer than three slots, and a slot that links to itself would agree with itself.
  if next.links.ring != node.links.ring or after_next.slot == slot { return false }
  list = @slots.list_of(node.links.ring) else return true
  @is_in_order(u16(list), Cursor { at: node, ahead: next })
}

// An anchor's ring is fixed by where it is, and so is its forward link unless it's a head.
fn is_anchored(anchor: Node) -> Bool {
  ring = u16.of(anchor.links.ring) else return false
  anchor.slot == head(ring)
    or (anchor.slot == tail(ring) and anchor.links.next == pivot(ring))
    or (anchor.slot == pivot(ring) and anchor.links.next == head(ring))
}

// Whether a slot's header can be believed about its ring, with no walk from the head to back it. A
// record that has left its list may still agree with the slots ahead, so this looks behind it too.
pub fn Rings.is_placed(edit self, slot: Slot) -> Bool {
  require @slots.has(slot)
  claim @is_read_from(old self)
  claim if (old self).is_intact()
      and slot >= @slots.layout.first_record_slot()
      and not (old self).has_freed_body(slot) {
    result and @fault() != slot
  }

  if not @is_confirmed(slot) { return false }
  proof if @is_intact() {
    (place, position) = @model.place_of(slot)
    header_is_near(@slots, @model.links, slot)
    every_slot_has_a_place(@model, slot)
    look_around(self, place, position - 2)
    compare_numbers(self, place, -1, position)
  }

  links = @slots.links(slot)
  ring = u16(@slots.list_of(links.ring) else return true)
  if @slots.was_freed(slot) or @slots.is_too_old(ring, slot, @numbering.mark(ring)) { return false }
  previous = (@cursor_at(links.skip) else return false).ahead
  previous.links.next == slot and previous.links.ring == ring
}

// Whether every link of a list is right, and its records are in order.
pub fn Rings.is_sound(edit self, ring: Ring) -> Bool {
  claim @is_read_from(old self)
  claim if (old self).has_intact(ring) and ring < @slots.layout.lists { result }

  proof ring_fits(@model, ring)
  var cursor = @start(ring) else return false
  for passed in 0..@slots.layout.capacity + 1 {
    invariant @is_read_from(old self)
    invariant if (old self).has_intact(ring) and ring < @slots.layout.lists {
      passed <= @model.members(ring).size and cursor == @model.cursor(ring, passed - 1)
    }

    proof look_around(self, ring, passed - 1)
    if not @is_in_order(ring, cursor) { return false }
    cursor = @advance(ring, cursor) else return false
    if cursor.at.slot == tail(ring) {
      return cursor.ahead.slot == pivot(ring) and cursor.ahead.links.next == head(ring)
    }
  }

  false
}

// Whether a list's order holds from the cursor's slot to the one ahead. If that's so all along a
// list, its intact records are in order, and all are newer than those that it has been drained of.
pub inline fn Rings.is_in_order(edit self, ring: Ring, cursor: Cursor) -> Bool {
  claim @is_read_from(old self)
  claim if (old self).is_in_list(ring, cursor) { result }

  @numbers_rise(ring, cursor) or @is_in_order_across(ring, cursor)
}

// Compares the stored numbers, damaged or not. Unlike `can_follow`, it doesn't pass a 0 after a 0,
// since zeros are also what damage leaves. `is_in_order_across` then looks at the checksums.
inline fn Rings.numbers_rise(self, ring: Ring, cursor: Cursor) -> Bool {
  (at, ahead) = (cursor.at.slot, cursor.ahead.slot)
  if ahead < @slots.layout.first_record_slot() { return true }
  if not @slots.has(at) or not @slots.has(ahead) { return false }
  number = if at == head(ring) { @numbering.mark(ring) } else { @slots.stored_number(at) }
  number < @slots.stored_number(ahead)
}

// A number that doesn't rise may only be damaged, so this compares the nearest intact ones on each
// side. That's done at just the first such place between them, or it would take quadratic time.
fn Rings.is_in_order_across(edit self, ring: Ring, cursor: Cursor) -> Bool {
  spec position = (old @model).position_of(ring, cursor.at.slot)

  claim @is_read_from(old self)
  claim if (old self).is_in_list(ring, cursor) { result }

  proof ring_fits(@model, ring)
  var back = cursor
  for passed in 0..@slots.layout.capacity + 1 {
    invariant @is_read_from(old self)
    invariant if (old self).is_in_list(ring, cursor) {
      position - passed >= -1 and back == @model.cursor(ring, position - passed)
    }

    proof look_around(self, ring, position - passed - 1)
    slot = back.at.slot
    if not @slots.has(slot) { return false }
    earlier = if slot == head(ring) {
      some(@numbering.mark(ring))
    } else {
      @slots.number_in(ring, slot)
    }

    if earlier is some(number) { return @goes_on_from(ring, slot, number, cursor) }

    back = @cursor_at(back.ahead.links.skip) else return false
    if back.ahead.slot != slot { return false }
    if not @numbers_rise(ring, back) { return true }
  }

  false
}

// Whether the first intact record ahead of the cursor, if any, may follow `earlier` and its number.
fn Rings.goes_on_from(
  edit self,
  ring: Ring,
  earlier: Slot,
  number: Number,
  cursor: Cursor,
) -> Bool {
  spec position = (old @model).position_of(ring, cursor.at.slot)
  spec from = (old @model).position_of(ring, earlier)
  spec is_true = (old self).is_in_list(ring, cursor)
    and -1 <= from <= position
    and (old self).number_at(ring, from) == number

  claim @is_read_from(old self)
  claim if is_true { result }

  proof ring_fits(@model, ring)
  var forward = cursor
  for passed in 0..@slots.layout.capacity + 1 {
    invariant @is_read_from(old self)
    invariant if is_true {
      position + passed < @model.members(ring).size
        and forward == @model.cursor(ring, position + passed)
    }

    proof look_around(self, ring, position + passed)
    proof compare_numbers(self, ring, from, position + passed + 1)
    forward = @advance(ring, forward) else return false
    slot = forward.at.slot
    if slot == tail(ring) { return true }
    if @slots.number_in(ring, slot) is some(later) {
      return can_follow(number, later) and slot != earlier
    }
  }

  false
}
