// Walks and edits the rings. Nothing here acts on a link until the slots around it agree with it.
// If they don't, a function returns none, and its caller has to mend the rings.

part rings_checks, rings_mend, rings_proof, rings_spec

import ./diagnose { diagnose, one_damaged_field_is_diagnosed }
import ./findings { Field, Finding, Gap, Quarantine, Repair }
import ./model { Model, around, blank_model_is_valid, every_slot_has_a_place, links_at, look_at }
import ./model { moving_keeps_model_valid, ring_fits, slot_is_in_place, valid_model_is_healthy }
import ./numbering { Numbering }
import ./plan { Batch, Plan, Progress, RingPlan, make_plan }
import ./quarantine_header { has_quarantine_header, link_in_quarantine, rebuild_quarantine_header }
import ./quarantine_header { has_trace_of_quarantine, seems_quarantined }
import ./recovery { merge, obstacle }
import ./saved_quarantine { find_saved_quarantine, report_saved_quarantine }
import ./slots { Header, Layout, Links, Number, Ring, Slot, Slots, blank_links, can_follow, decode }
import ./slots { head, intact_number, number_field, pivot, quarantine, tail }
import ./slots { exact_headers_are_near, header_is_near, rewriting_keeps_near, slot_is_not_foreign }
import ./twins { Twins }

// A header whose seal was right when it was read.
pub data Node { slot: Slot, links: Links }

// A place in a ring. The slot before it, the slot itself and the one ahead all agree that it's
// here.
pub data Cursor { at: Node, ahead: Node }

pub spec fn Cursor.is_in(self, slots: Slots) -> Bool {
  slots.has(@at.slot) and slots.has(@ahead.slot)
}

// A record or a free slot, and the neighbors whose links change if it's taken out.
pub data Removal { previous: Node, target: Node, next: Node, after_next: Node }

pub fn Removal.is_in(self, slots: Slots) -> Bool {
  slots.has(@previous.slot)
    and slots.has(@target.slot)
    and slots.has(@next.slot)
    and slots.has(@after_next.slot)
}

// The end of a ring, and the slots whose links change if something is added there.
pub data End { second_last: Slot, last: Node, tail: Node, pivot: Node }

pub fn End.is_in(self, slots: Slots) -> Bool {
  slots.has(@last.slot) and slots.has(@tail.slot) and slots.has(@pivot.slot)
}

// The findings are those that no patrol has reported yet. `quarantined` has the slots in quarantine
// that the user has been told of, or will be. Their headers can't say that, since damage can put a
// slot in quarantine too. quarantine_header.stet has what they can say.
//
// The model is for proofs. It follows each call that adds or removes, and knows nothing of damage.
pub type Rings {
  pub slots: Slots,
  pub findings: List<Finding> = [],
  pub numbering: Numbering = Numbering(),
  quarantined: Set<Slot>,
  pub readonly model: ProofOnly<Model>,
}

// Takes over a saved array, which has no valid model.
pub fn Rings.open(take slots: Slots) -> Rings {
  quarantined = find_saved_quarantine(slots)
  findings = report_saved_quarantine(slots, quarantined)
  var rings = Rings {
    slots,
    findings,
    quarantined,
    model: proof_only(Model { layout: slots.layout, links: [], rings: [] }),
  }

  rings.numbering.reconcile(edit rings.slots)
  rings
}

// Moves the last number on to one that no record has had.
pub inline fn Rings.draw_number(edit self) {
  claim if (old self).is_intact() { @is_intact() and @has_unused_number() }

  @numbering.draw(@slots)
}

// Allocates an array in which every list is empty, and every slot is free.
pub fn Rings.blank(layout: Layout) -> Rings {
  claim result.is_intact() and result.fault() is none and result.model == Model.blank(layout)

  var slots = Slots.new(layout, List.filled(layout.byte_size(), u8(0)))
  for slot in 0..layout.slot_count() {
    invariant every done in 0..slot {
      slots.headers()[done] == slots.sealed(done, blank_links(layout, done))
        and slots.list_by_body(done) is none
    }

    slots.set_links(slot, blank_links(layout, slot))
    if slot >= layout.first_record_slot() { slots.set_body(slot, slots.free_ring(), 0, []) }
  }

  proof blank_model_is_valid(layout)
  proof exact_headers_are_near(slots, Model.blank(layout).links)
  Rings { slots, quarantined: Set(), model: proof_only(Model.blank(layout)) }
}

// Reads a header, and repairs it first if its seal is broken and its neighbors can say how.
pub inline fn Rings.node(edit self, slot: u32) -> Node? {
  claim @is_read_from(old self)
  claim if (old self).is_intact() and @slots.has(slot) {
    result == @model.node(slot) and @fault() != slot
  }

  proof if @is_intact() and @slots.has(slot) { header_is_near(@slots, @model.links, slot) }
  Node { slot, links: try (@slots.sealed_links(slot) else @restore(slot)) }
}

fn Rings.restore(edit self, slot: u32) -> Links? {
  proved require @slots.sealed_links(slot) is none
  claim if result is not none { @slots.has(slot) }
  claim if (old self).is_intact() and @slots.has(slot) {
    result == @model.links_of(slot) and @fault() is none
  }

  claim @is_read_from(old self)

  if not @slots.has(slot) { return none }
  spec before = self
  proof if @is_intact() { fault_is_diagnosed(self, slot) }
  links = try (if @quarantined.has(slot) {
    rebuild_quarantine_header(@slots, slot)
  } else {
    diagnose(@slots, slot)
  })

  @repair(slot, links)
  proof if before.is_intact() {
    rewriting_keeps_near(before.slots, @slots, @model.links, @model.links)
  }

  links
}

// Gives a slot these links, and notes each field that was wrong.
fn Rings.repair(edit self, slot: Slot, links: Links) {
  require @slots.has(slot)
  claim @slots.bodies() == (old self).slots.bodies()
  claim if not (old @slots).is_sealed(slot) {
    @slots.headers() == (old @slots).headers().with_item_at(slot, @slots.sealed(slot, links))
  }

  claim if not (old @slots).is_sealed(slot) and (old @slots).links(slot).differences(links) <= 1 {
    @findings.last() is some(:repaired(repair))
      and repair.slot == slot
      and @findings == old @findings + [:repaired(repair)]
  }

  stored = @slots.links(slot)
  if stored == links and @slots.is_sealed(slot) { return }

  list = @slots.list_of(links.ring)
  is_quarantined = links.ring == quarantine
  for field in Field.all {
    was_wrong = match field {
      :forward_link => stored.next != links.next
      :skip_link => stored.skip != links.skip
      :identity => stored.ring != links.ring
      :checksum => stored == links
    }

    if was_wrong {
      @findings.push(:repaired(Repair { list, slot, field, is_quarantined }))
    }
  }

  @slots.set_links(slot, links)
}

// Follows a node's forward link, if the slot there is in the same ring and skips back to
// `previous`.
inline fn Rings.follow(edit self, previous: Slot, node: Node) -> Node? {
  claim @is_read_from(old self)
  claim if (old self).is_intact() and @slots.has(node.links.next) {
    next = @model.node(node.links.next)
    if next.links.skip == previous and next.links.ring == node.links.ring { result == next }
  }

  next = try @node(node.links.next)
  if next.links.skip == previous and next.links.ring == node.links.ring { next } else { none }
}

// Returns a cursor at the ring's head.
pub fn Rings.start(edit self, ring: Ring) -> Cursor? {
  claim if result is some(cursor) { cursor.is_in(@slots) }
  claim @is_read_from(old self)
  claim if (old self).has_intact(ring) { result == @model.cursor(ring, -1) }

  proof look_around(self, ring, -1)
  at = try @node(head(ring))
  if at.links.ring != ring or at.links.skip != tail(ring) { return none }
  Cursor { at, ahead: try @follow(pivot(ring), at) }
}

// Moves on to the next record, or to the ring's tail.
pub inline fn Rings.advance(edit self, ring: Ring, cursor: Cursor) -> Cursor? {
  spec position = (old @model).position_of(ring, cursor.at.slot)

  claim @is_read_from(old self)
  claim if result is not none { not @slots.is_foreign(ring, cursor.ahead.slot) }
  claim if (old self).is_before_tail(ring, cursor) { result == @model.cursor(ring, position + 1) }

  proof look_around(self, ring, position)
  if not @slots.may_follow_head(ring, cursor.ahead.slot) { return none }
  if @quarantined.has(cursor.ahead.slot) { return none }
  Cursor { at: cursor.ahead, ahead: try @follow(cursor.at.slot, cursor.ahead) }
}

// Reads a cursor's slots again, after their links have changed.
pub fn Rings.cursor_at(edit self, slot: Slot) -> Cursor? {
  claim if result is some(cursor) { cursor.is_in(@slots) }
  claim @is_read_from(old self)
  claim if (old self).is_intact() and @slots.has(slot) and @slots.has(@model.links_of(slot).next) {
    result == Cursor { at: @model.node(slot), ahead: @model.node(@model.links_of(slot).next) }
  }

  at = try @node(slot)
  Cursor { at, ahead: try @node(at.links.next) }
}

// Prepares to take out the slot that's ahead of the cursor. If that's the tail, there's nothing to
// take out.
pub inline fn Rings.removal(edit self, ring: Ring, cursor: Cursor) -> Removal? {
  spec position = (old @model).position_of(ring, cursor.at.slot)

  claim if (old self).is_before_tail(ring, cursor) { result == @model.removal(ring, position + 1) }
  claim @is_read_from(old self)
  claim if result is some(removal) { not @slots.is_foreign(ring, removal.target.slot) }
  claim if result is some(removal) { removal.is_in(@slots) }

  proof look_around(self, ring, position)
  if not @slots.has(cursor.at.slot) { return none }
  target = try @advance(ring, cursor)
  after_next = try @follow(target.at.slot, target.ahead)
  Removal { previous: cursor.at, target: target.at, next: target.ahead, after_next }
}

// A list's first record has to be newer than any that has been taken, and older than the second.
pub inline fn Rings.first(edit self, ring: Ring) -> Removal? {
  claim @is_read_from(old self)
  claim if result is some(removal) { not @slots.is_foreign(ring, removal.target.slot) }
  claim if result is some(removal) { removal.is_in(@slots) }
  claim if (old self).has_intact(ring) { result == @model.removal(ring, 0) }
  claim if result is some(removal) { not @has_taken(ring, removal.target.slot) }

  removal = try @removal(ring, try @start(ring))
  (first, second) = (removal.target.slot, removal.next.slot)
  proof {
    compare_numbers(self, ring, -1, 0)
    compare_numbers(self, ring, 0, 1)
  }

  if ring == @slots.free_ring() or first == tail(ring) { return removal }
  is_late = @slots.is_too_old(ring, first, @numbering.mark(ring))
  is_early = second != tail(ring)
    and @slots.is_too_old(ring, second, @slots.stored_number(first))
    and @slots.number_in(ring, first) is not none
  if is_late or is_early { none } else { removal }
}

// Notes the number of an intact record that has been taken from the front of a list.
pub inline fn Rings.note_drained(edit self, ring: Ring, number: Number) {
  require ring < @slots.layout.lists
  claim @slots.has_payloads_of(old @slots)
  claim if (old self).is_all_newer(ring, number) { @is_intact() and @fault() == (old self).fault() }

  spec before = self
  @numbering.raise_mark(ring, number)
  @slots.set_mark(ring, number)
  proof if before.is_all_newer(ring, number) { draining_keeps_intact(before, self, ring, number) }
}

pub fn Rings.end(edit self, ring: Ring) -> End? {
  claim if result is some(end) { end.is_in(@slots) }
  claim if (old self).has_intact(ring) { result == @model.end(ring) }

  claim @is_read_from(old self)

  proof look_around(self, ring, @model.members(ring).size - 2)
  pivot_node = try @node(pivot(ring))
  last = try @node(pivot_node.links.skip)
  if last.slot != head(ring) and last.slot < @slots.layout.first_record_slot() { return none }
  if last.links.ring != ring or last.links.next != tail(ring) { return none }
  tail_node = try @node(tail(ring))
  second_last = try @node(tail_node.links.skip)
  if second_last.links.next != last.slot { return none }
  End { second_last: second_last.slot, last, tail: tail_node, pivot: pivot_node }
}

// Takes a slot out of its ring, gives it this payload and the last number, and adds it at the end
// of another ring.
pub inline fn Rings.move(edit self, removal: Removal, end: End, destination: Ring, payload: [u8]) {
  require removal.is_in(@slots), end.is_in(@slots), payload.size <= @slots.layout.max_payload

  spec slot = removal.target.slot
  spec source = u16.wrap(removal.target.links.ring)
  spec position = (old @model).position_of(source, slot)

  claim @slots.bodies() == (old @slots).bodies().with_item_at(slot, @slots.bodies()[slot])
  claim decode(slot, @slots.bodies()[slot]) is some(body)
    and body.owner == destination
    and body.number == @numbering.last
    and body.payload == payload
  claim @model == (old @model).moved(source, position, destination)
  claim if (old self).can_move(removal, end, destination) {
    @is_intact() and (@fault() is none or @fault() == (old self).fault())
  }

  spec before = self
  @unlink(removal)
  @slots.set_body(removal.target.slot, destination, @numbering.last, payload)
  @push(end, removal.target.slot)
  prove @slots.headers() == headers_after_move(before.slots, removal, end)
  @model = proof_only(@model.moved(source, position, destination))
  proof if before.can_move(removal, end, destination) {
    move_keeps_intact(before, self, source, position, destination)
  }
}

inline fn Rings.unlink(edit self, removal: Removal) {
  require removal.is_in(@slots)
  claim @slots.bodies() == (old self).slots.bodies()

  Removal { previous, target, next, after_next } = removal
  @slots.set_links(previous.slot, Links { ..previous.links, next: next.slot })
  @slots.set_links(next.slot, Links { ..next.links, skip: target.links.skip })
  @slots.set_links(after_next.slot, Links { ..after_next.links, skip: previous.slot })
}

inline fn Rings.push(edit self, end: End, slot: Slot) {
  require @slots.has(slot), end.is_in(@slots)
  claim @slots.bodies() == (old self).slots.bodies()

  @slots.set_links(slot, Links { ..end.last.links, skip: end.second_last })
  @slots.set_links(end.last.slot, Links { ..end.last.links, next: slot })
  @slots.set_links(end.tail.slot, Links { ..end.tail.links, skip: end.last.slot })
  @slots.set_links(end.pivot.slot, Links { ..end.pivot.links, skip: slot })
}
