// Lists of records in one fixed array of bytes, which mend themselves when their links are damaged.

pub module

// Every index and sum in the package has to be proved safe, whatever the bytes contain.
must only panic explicitly

part earlier_formats, mending_proof

import ./findings
import ./model { ring_fits }
import ./plan { Progress }
import ./quarantine_header { link_in_quarantine }
import ./quarantine_order { list_quarantine }
import ./recovery { obstacle }
import ./rings { Cursor, End, Removal, Rings, damage_keeps_numbers, look_around }
import ./rings { first_was_oldest, header_names_its_ring }
import ./slots { body_write_stays_in_body, header_is_near, same_parts_are_same_bytes }
import ./slots { head, is_change, payload_offset }
import ./slots { Ring, Slot, Slots, decode, payload_area, quarantine, stray_write_is_near, tail }
import ./twins { Twins }

pub type PayloadSize = slots.PayloadSize

pub type Capacity = slots.Capacity

pub type ListCount = slots.ListCount

pub type Layout = slots.Layout

pub type Finding = findings.Finding
pub type Repair = findings.Repair
pub type Field = findings.Field
pub type DamagedPayload = findings.DamagedPayload
pub type Gap = findings.Gap
pub type Quarantine = findings.Quarantine
pub type Reason = findings.Reason

pub type Recovery = recovery.Recovery
pub type Outcome = recovery.Outcome

// A damaged payload has all of its slot's room, since its size is in doubt too.
pub type Payload = intact([u8]) | damaged([u8])

fn Payload.bytes(self) -> [u8] {
  match self {
    :intact(bytes) | :damaged(bytes) => bytes
  }
}

// A record stays in the same slot until it's removed.
pub data Record { slot: Int, payload: Payload }

pub type AppendError = full | too_long

AppendError is Shown {
  fn text(self) -> Text {
    match self {
      :full => "there's no free slot for another record"
      :too_long => "the payload is longer than the layout's max_payload"
    }
  }
}

pub type ChangeError = no_such_record | does_not_fit | damaged

ChangeError is Shown {
  fn text(self) -> Text {
    match self {
      :no_such_record => "the list has no record in that slot"
      :does_not_fit => "the bytes don't fit in the payload at that offset"
      :damaged => "the record's payload is damaged"
    }
  }
}

pub type OpenError = wrong_size | not_recognized

OpenError is Shown {
  fn text(self) -> Text {
    match self {
      :wrong_size => "the array isn't the size that the layout needs"
      :not_recognized => "nothing in the array was written with this layout"
    }
  }
}

// The lists are numbered from 0, and share the array's slots.
pub type Arena { rings: Rings, next_to_patrol: Slot = 0 } where rings.slots.has(next_to_patrol)

// Whether the array holds what `new` and the calls since have put there, but for one field of one
// header at the most. Payloads may be damaged too. It isn't known after `open` or a vote.
pub spec fn Arena.is_intact(self) -> Bool { @rings.is_intact() }

// The slot of an intact array that has a damaged field.
pub spec fn Arena.fault(self) -> Int? { @rings.fault() }

// The records of each list of an intact array.
pub spec fn Arena.lists(self) -> [[Record]] {
  claim result.size == @layout().lists

  range_list(0, @layout().lists).map(list => @records(u16(list)))
}

// How many more records an intact array has room for.
pub spec fn Arena.room(self) -> Int { @rings.model.members(@rings.slots.free_ring()).size }

// Whether the array is intact, and has no fault that `before` didn't.
pub spec fn Arena.is_no_worse_than(self, before: Arena) -> Bool {
  @is_intact() and (@fault() is none or @fault() == before.fault())
}

// Whether the lists, the room and each slot's body are as they were.
pub spec fn Arena.has_same_records(self, before: Arena) -> Bool {
  @layout() == before.layout()
    and @rings.model == before.rings.model
    and @bodies() == before.bodies()
    and @rings.slots.has_format_of(before.rings.slots)
}

// Whether each list has the slots that it had, in the same order, and there's as much room.
pub spec fn Arena.has_same_places(self, before: Arena) -> Bool {
  @layout() == before.layout() and @rings.model == before.rings.model
}

spec fn Arena.records(self, ring: Ring) -> [Record] {
  records_in(ring, @rings.model.members(ring), @bodies())
}

spec fn records_in(ring: Ring, members: [Slot], bodies: [[u8]]) -> [Record] {
  opaque

  claim result.size == members.size

  members.map(slot => record_in(ring, slot, bodies.get(slot) else []))
}

spec fn record_in(ring: Ring, slot: Slot, bytes: [u8]) -> Record {
  if decode(slot, bytes) is some(body) and body.owner == ring {
    Record { slot, payload: :intact(body.payload) }
  } else {
    Record { slot, payload: :damaged(payload_area(bytes)) }
  }
}

// Allocates the array, with every list empty.
pub fn Arena.new(layout: Layout) -> Arena {
  claim result.is_intact() and result.fault() is none and result.layout() == layout
  claim result.room() == layout.capacity and every list in result.lists() { list.is_empty() }

  Arena { rings: Rings.blank(layout) }
}

// Takes over an array that was saved, however damaged it is, so long as two linked headers are
// left. Without those, it may well have another layout, and mending it would wreck it. An array in
// the old format is mended, and converted to the new one.
pub fn Arena.open(layout: Layout, take bytes: List<u8>) -> Arena fails OpenError {
  if bytes.size == layout.byte_size() { return recognize(Slots.new(layout, bytes)) }
  if bytes.size != old_byte_size(layout) { fail :wrong_size }
  open_old_format(layout, bytes)
}

fn recognize(take array: Slots) -> Arena fails OpenError {
  for slot in 0..array.layout.slot_count() {
    links = array.sealed_links(slot) else continue
    if links.next != slot and array.sealed_links(links.next) is not none {
      return Arena { rings: Rings.open(array) }
    }
  }

  fail :not_recognized
}

pub fn Arena.layout(self) -> Layout { @rings.slots.layout }

// Returns the array itself. You can save it, or damage it to see what happens.
pub fn Arena.bytes(self) -> edit [u8] { @rings.slots.raw() }

// The checksum, size and payload of each slot, as bytes.
pub spec fn Arena.bodies(self) -> [[u8]] { @rings.slots.bodies() }

// Whether each body is as it was, but for the marks in the anchors.
pub spec fn Arena.has_payloads_of(self, before: Arena) -> Bool {
  @rings.slots.has_payloads_of(before.rings.slots)
}

// Whether a slot has an intact record that hasn't been removed, whatever its links say.
pub spec fn Arena.has_record_in(self, slot: Slot) -> Bool {
  @rings.slots.list_by_body(slot) is not none
}

// Adds a record to the end of a list, and returns its slot.
pub fn Arena.append(edit self, list: Int, payload: [u8]) -> Int fails AppendError {
  require 0 <= list < @layout().lists

  // However the links are damaged, no record is written over.
  claim every slot: Slot {
    if (old self).has_record_in(slot) { @bodies()[slot] == (old self).bodies()[slot] }
  }

  // An intact array takes any record that fits, and nothing else in it changes.
  claim if (old self).is_intact() {
    lists = (old self).lists()
    @is_no_worse_than(old self)
      and if payload.size > @layout().max_payload {
        fails :too_long and @lists() == lists and @room() == (old self).room()
      } else if (old self).room() == 0 {
        fails :full and @lists() == lists and @room() == 0
      } else {
        succeeds
          and @room() == (old self).room() - 1
          and @lists() == lists.with_item_at(
            list,
            lists[list] + [Record { slot: result, payload: :intact(payload) }],
          )
      }
  }

  if payload.size > @layout().max_payload { fail :too_long }
  ring = u16(list)
  free = @rings.slots.free_ring()
  (vacancy, end) = @prepare_move(free, ring)
  slot = vacancy.target.slot
  if slot == tail(free) { fail :full }

  @rings.draw_number()
  @move(vacancy, end, ring, payload)
  slot
}

// Writes bytes into the payload of a list's record, starting at `offset`. The record keeps its
// slot, size, number and place. It fails with the first reason that applies, and then alters no
// payload.
pub fn Arena.change(edit self, list: Int, slot: Int, offset: Int, bytes: [u8]) fails ChangeError {
  require 0 <= list < @layout().lists
  claim terminates
  claim never panics

  // However the array is damaged, it writes just those bytes, and only to an intact record of the
  // list.
  claim every other in @layout().first_record_slot()..@layout().slot_count() {
    other == slot or @bodies()[other] == (old self).bodies()[other]
  }

  claim if succeeds and not bytes.is_empty() {
    0 <= slot < @layout().slot_count()
      and (old @rings).slots.list_by_body(u32(slot)) == u16(list)
      and is_change(u32(slot), (old self).bodies()[slot], @bodies()[slot], offset, bytes)
  } else {
    @has_payloads_of(old self)
  }

  // An intact array needs no vote, and each record stays where it is.
  spec is_sound = (old self).is_intact() and not (old @rings).has_freed_body(slot)
  claim if is_sound { Rings.mend never called }
  claim if is_sound {
    @is_no_worse_than(old self)
      and @has_same_places(old self)
      and (@rings.findings == old @rings.findings or @fault() != (old self).fault())
  }

  claim if is_sound {
    if (old self).lists()[list].first_where(record => record.slot == slot) is some(record) {
      if offset < 0 or offset + bytes.size > record.payload.bytes().size {
        fails :does_not_fit
      } else if record.payload is :damaged(_) and not bytes.is_empty() {
        fails :damaged
      } else {
        succeeds
      }
    } else {
      fails :no_such_record
    }
  }

  ring = u16(list)
  proof record_is_found_by_slot(self, ring, slot)
  member = @find_member(ring, slot) else fail :no_such_record
  payload = @record(ring, member).payload
  if not 0 <= offset <= payload.bytes().size - bytes.size { fail :does_not_fit }
  if bytes.is_empty() { return }

  // A new checksum would pass the damage off as good.
  if payload is :damaged(_) { fail :damaged }
  spec before = self
  @rings.slots.change_payload(member, offset, bytes)
  proof if before.is_intact() { change_is_no_fault(before, self, member, offset, bytes) }
}

// Returns the slot if the list has a record there, once any damage around it has been mended.
inline fn Arena.find_member(edit self, ring: Ring, slot: Int) -> Slot? {
  require ring < @layout().lists
  claim @has_payloads_of(old self)
  claim if (old self).is_intact() and not (old @rings).has_freed_body(slot) {
    @rings.is_read_from(old @rings)
      and (result is not none) == any member in @rings.model.members(ring) { member == slot }
  }

  if not @layout().first_record_slot() <= slot < @layout().slot_count() { return none }
  member = u32(slot)
  if not @rings.is_placed(member) { _ = @rings.mend() }
  proof if @is_intact() { header_names_its_ring(@rings, ring, member) }
  if @rings.slots.links(member).ring == ring { member } else { none }
}

// Shows `visit` the first record of a list, and then removes it, unless `visit` fails. Returns
// false if the list is empty.
pub fn Arena.remove_first<E>(edit self, list: Int, visit: fn(Record) fails E) -> Bool fails E {
  require 0 <= list < @layout().lists
  claim if (old self).is_intact() {
    lists = (old self).lists()
    @is_no_worse_than(old self)
      and if succeeds and not lists[list].is_empty() {
        result
          and @lists() == lists.with_item_at(list, lists[list][1..])
          and @room() == (old self).room() + 1
      } else {
        (fails or not result) and @lists() == lists and @room() == (old self).room()
      }
  }

  ring = u16(list)
  free = @rings.slots.free_ring()
  (first, free_end) = @prepare_move(ring, free)
  if first.target.slot == tail(ring) { return false }

  record = @record(ring, first.target.slot)
  is_intact = record.payload is :intact(_)
  visit(record)
  number = @rings.slots.stored_number(first.target.slot)
  spec before = self
  @move(first, free_end, free, [])
  if is_intact {
    spec moved = self
    proof if (old self).is_intact() {
      first_was_oldest(before.rings, @rings, ring, first.target.slot)
    }

    @rings.note_drained(ring, number)
    proof if (old self).is_intact() { anchors_have_no_record(moved, self) }
  }

  true
}

// Calls `visit` with each record of a list, in order. It stops at the first call that fails.
pub fn Arena.each<E>(edit self, list: Int, visit: fn(Record) fails E) fails E {
  require 0 <= list < @layout().lists

  ring = u16(list)
  proof ring_fits(@rings.model, ring)
  var visited: Size = 0
  if @rings.start(ring) is some(start) and @rings.is_in_order(ring, start) {
    var cursor = start

    // No list is longer than this, so the walk ends whatever the links say.
    while visited <= @layout().capacity {
      invariant @rings.is_read_from(old @rings) and @rings.model == old @rings.model
      invariant if (old self).is_intact() {
        0 <= visited <= @rings.model.members(ring).size
          and cursor == @rings.model.cursor(ring, visited - 1)
      }

      proof look_around(@rings, ring, visited - 1)
      cursor = @rings.advance(ring, cursor) else break
      if cursor.at.slot == tail(ring) { return }

      // This looks one record ahead, so that if two are swapped, neither has been shown yet.
      if not @rings.is_in_order(ring, cursor) { break }
      visit(@record(ring, cursor.at.slot))
      visited += 1
    }
  }

  // The witnesses or the numbers disagree. They agreed on each record so far, so those are still
  // the list's first.
  for position, slot in @mended_records(ring, visited) {
    if position >= visited { visit(@record(ring, @checked(slot))) }
  }
}

fn Arena.mended_records(edit self, ring: Ring, shown: Size) -> List<Slot> {
  require ring <= @layout().lists
  claim @layout().has_all(result)
  claim @has_payloads_of(old self)

  plan = @rings.mend(Progress { ring, shown })
  plan.rings[ring].records(@layout())
}

// A user's program proves the guards again in each call that it gives a visitor, and it doesn't
// always use this package's claims for that. proved.stet shows that reading never panics here.
inline fn Arena.checked(self, slot: Slot) -> Slot {
  if @rings.slots.has(slot) { slot } else { panic("a plan only has slots of the array") }
}

// Removes the records of a list for which `keep` returns false.
pub fn Arena.retain(edit self, list: Int, keep: fn(Record) -> Bool) {
  require 0 <= list < @layout().lists

  // In an intact array, `keep` is asked about each record in turn, and its answers are followed.
  claim if (old self).is_intact() {
    lists = (old self).lists()
    @is_no_worse_than(old self)
      and records_asked() == lists[list]
      and @lists() == lists.with_item_at(list, records_kept())
      and @room() == (old self).room() + lists[list].size - records_kept().size
  }

  // A user's program proves this loop again, so the hard parts are in the two calls below it.
  ring = u16(list)
  var cursor = @start_sweep(ring)
  spec records = (old self).records(ring)
  for passed in 0..@layout().capacity {
    invariant if (old self).is_intact() {
      @is_sweeping(ring, cursor)
        and @differs_in_list(old self, ring)
        and passed <= records.size
        and records_asked() == records[..passed]
        and @ahead(ring, cursor) == records[passed..]
        and @behind(ring, cursor) == records_kept()
    }

    proof cursor_splits_list(self, ring, cursor)
    if cursor.ahead.slot == tail(ring) { return }
    is_kept = ask(@record(ring, @checked(cursor.ahead.slot)), keep).is_kept
    cursor = @sweep(ring, cursor, is_kept)
  }

  proof cursor_splits_list(self, ring, cursor)
}

fn Arena.start_sweep(edit self, ring: Ring) -> Cursor {
  require ring < @layout().lists
  claim if (old self).is_intact() {
    records = (old self).records(ring)
    @is_sweeping(ring, result)
      and @differs_in_list(old self, ring)
      and records.size <= @layout().capacity
      and @ahead(ring, result) == records
      and @behind(ring, result).is_empty()
  }

  claim if (old self).is_intact() { still_damaged never called }

  // Any mending comes first, since it could move the cursor's slots or the end of the free ring.
  proof {
    ring_fits(@rings.model, ring)
    look_around(@rings, ring, -1)
  }

  free = @rings.slots.free_ring()
  if not @rings.is_sound(ring) or @rings.end(free) is none { _ = @rings.mend() }
  @rings.start(ring) else still_damaged()
}

// Steps over the record that's ahead of the cursor, or removes it.
fn Arena.sweep(edit self, ring: Ring, cursor: Cursor, is_kept: Bool) -> Cursor {
  require ring < @layout().lists

  spec ahead = (old self).ahead(ring, cursor)
  spec is_sound = (old self).is_sweeping(ring, cursor) and not ahead.is_empty()

  claim if is_sound {
    @is_sweeping(ring, result)
      and @differs_in_list(old self, ring)
      and @ahead(ring, result) == ahead[1..]
      and @behind(ring, result) == (old self).behind(ring, cursor) + ahead[..Int(is_kept)]
  }

  claim if is_sound { still_damaged never called }

  spec position = @rings.model.position_of(ring, cursor.at.slot)
  proof look_around(@rings, ring, position)
  prove if is_sound {
    @rings.is_before_tail(ring, cursor) and position + 1 < @records(ring).size
  }

  if is_kept { return @rings.advance(ring, cursor) else still_damaged() }

  free = @rings.slots.free_ring()
  removal = @rings.removal(ring, cursor) else still_damaged()
  @move(removal, @rings.end(free) else still_damaged(), free, [])

  // These steps make the proof several times faster.
  prove if is_sound { @differs_in_list(old self, ring) }
  prove if is_sound {
    @records(ring) == (old self).records(ring).without(position + 1)
  }

  prove if is_sound { @rings.model.slot_at(ring, position) == cursor.at.slot }
  proof look_around(@rings, ring, position)
  @rings.cursor_at(cursor.at.slot) else still_damaged()
}

// A claim can't name the calls of `keep`, so they go through this.
fn ask(record: Record, keep: fn(Record) -> Bool) -> Answer {
  Answer { record, is_kept: keep(record) }
}

data Answer { record: Record, is_kept: Bool }

// Calls `visit` with each record in quarantine, and the list that it was written for if its payload
// is intact. Intact records come in the order that they were added. It mends the whole array first,
// so that none is missed.
pub fn Arena.each_quarantined<E>(edit self, visit: fn(Int?, Record) fails E) fails E {
  for slot in @quarantined_slots() { @visit_quarantined(@checked(slot), visit) }
}

// Like `each_quarantined`, but frees the slot of each record for which `keep` returns false.
pub fn Arena.retain_quarantined(edit self, keep: fn(Int?, Record) -> Bool) {
  free = @rings.slots.free_ring()
  var kept = List<Slot>()
  for slot in @quarantined_slots() {
    if @visit_quarantined(slot, keep) {
      kept.push(slot)
    } else {
      @rings.release(slot, @rings.end(free) else still_damaged())
    }
  }

  link_in_quarantine(edit @rings.slots, kept)
}

// Mends the whole array, and asks `accept` about each record in quarantine that can go back to its
// list. Those that it accepts go where their numbers say, and keep their slots. Returns what became
// of every record that was in quarantine, in the order of `each_quarantined`.
pub fn Arena.put_back(edit self, accept: fn(Int, Record) -> Bool) -> List<Recovery> {
  plan = @rings.mend()
  twins = Twins.in_array(@rings.slots)
  var recoveries = List<Recovery>(), accepted = List<Slot>(), kept = List<Slot>()
  for slot in list_quarantine(@rings.slots, @rings.numbering.last) {
    outcome = obstacle(@rings.slots, slot, @rings.numbering, twins) else @offer(slot, accept)
    if outcome == :put_back { accepted.push(slot) } else { kept.push(slot) }
    recoveries.push(Recovery { slot, outcome })
  }

  if not accepted.is_empty() { @rings.put_back(plan, accepted, kept) }
  recoveries
}

fn Arena.offer(self, slot: Slot, accept: fn(Int, Record) -> Bool) -> Outcome {
  require @rings.slots.has(slot)

  is_accepted =
    @visit_quarantined(slot, (list, record) => list is some(owner) and accept(owner, record))
  if is_accepted { :put_back } else { :declined }
}

fn Arena.quarantined_slots(edit self) -> List<Slot> {
  claim result.all(slot => slot < @layout().slot_count())
  claim @has_payloads_of(old self)

  _ = @rings.mend()
  list_quarantine(@rings.slots, @rings.numbering.last)
}

inline fn Arena.visit_quarantined<T, E>(self, slot: Slot, visit: fn(Int?, Record) -> T fails E) -> T
    fails E {
  if @rings.slots.body(slot) is some(body) and @rings.slots.list_of(body.owner) is some(list) {
    visit(list, Record { slot, payload: :intact(body.payload) })
  } else {
    visit(none, Record { slot, payload: :damaged(@rings.slots.payload_area(slot)) })
  }
}

// Checks the next `count` slots, and mends their links. Each call goes on from the last, and a
// round of the whole array is `layout().slot_count()` slots.
//
// Returns what it found, along with whatever other calls have mended since the last patrol.
pub fn Arena.patrol(edit self, count: Size) -> List<Finding> {
  claim terminates
  claim never panics
  claim @has_payloads_of(old self)

  // In an intact array, it reports the repair if it makes one, and nothing that isn't so.
  claim if (old self).is_intact() {
    @is_no_worse_than(old self) and @has_same_records(old self) and @accounts_for(old self, result)
  }

  // It checks the next slots, and the next call goes on from there, so small calls make a round.
  claim (old self).distance_to(@next_to_patrol)
    == if count < @layout().slot_count() { count } else { 0 }
  claim if (old self).is_intact() {
    every slot in 0..@layout().slot_count() {
      if (old self).distance_to(slot) < count { @has_checked(slot, result) }
    }
  }

  // A whole round repairs the fault, and reports each damaged payload.
  claim if (old self).is_intact() and count >= @layout().slot_count() {
    @fault() is none and every slot in 0..@layout().slot_count() { @has_checked(slot, result) }
  }

  slot_count = @layout().slot_count()
  spec start = @next_to_patrol
  for passed in 0..min(count, slot_count) {
    invariant @next_to_patrol == start + passed or @next_to_patrol == start + passed - slot_count
    invariant if (old self).is_intact() {
      @is_no_worse_than(old self)
        and @accounts_for(old self, @rings.findings)
        and every slot in 0..slot_count {
          if start <= slot < start + passed or slot < start + passed - slot_count {
            @has_checked(slot, @rings.findings)
          }
        }
    }

    slot = @next_to_patrol
    @next_to_patrol = if slot + 1 < slot_count { slot + 1 } else { 0 }
    if not @rings.is_confirmed(slot) { _ = @rings.mend() }
    @check_payload(slot)
  }

  replace(edit @rings.findings, [])
}

// How many slots the patrol has to check before it gets to this one.
spec fn Arena.distance_to(self, slot: Slot) -> Int {
  Int(slot) - @next_to_patrol + if slot < @next_to_patrol { Int(@layout().slot_count()) } else { 0 }
}

// Whether the findings tell the truth about what has happened since `before`, and have any that
// were waiting then.
spec fn Arena.accounts_for(self, before: Arena, findings: [Finding]) -> Bool {
  waiting = before.rings.findings
  waiting.is_prefix_of(findings)
    and (@fault() == before.fault()
      or any found in findings { found is :repaired(repair) and repair.slot == before.fault() })
    and every i in waiting.size..findings.size {
      match findings[i] {
        :repaired(repair) => repair.slot == before.fault() and @fault() is none
        :damaged_payload(damage) => u32.of(damage.slot) is some(slot) and @damage_in(slot) == damage
        else => false
      }
    }
}

spec fn Arena.has_checked(self, slot: Slot, findings: [Finding]) -> Bool {
  @fault() != slot
    and if @damage_in(slot) is some(damage) { findings.has(:damaged_payload(damage)) }
}

// What there is to report, if a slot of an intact array has a record with a damaged payload.
spec fn Arena.damage_in(self, slot: Slot) -> DamagedPayload? {
  list = @rings.model.links_of(slot).ring
  if slot < @layout().first_record_slot() or list >= @layout().lists { return none }
  if record_in(u16(list), slot, try @bodies().get(slot)).payload is :intact(_) { return none }
  DamagedPayload { list, slot }
}

// Checks and mends the whole array at once, and reports as the patrol does.
pub fn Arena.mend(edit self) -> List<Finding> {
  claim terminates
  claim never panics
  claim @has_payloads_of(old self)

  _ = @rings.mend()
  for slot in 0..@layout().slot_count() { @check_payload(slot) }
  replace(edit @rings.findings, [])
}

fn Arena.check_payload(edit self, slot: Slot) {
  require @rings.slots.has(slot)
  claim if @is_intact() and @fault() != slot {
    @rings.findings
      == if @damage_in(slot) is some(damage) {
        old @rings.findings + [:damaged_payload(damage)]
      } else {
        old @rings.findings
      }
  }

  proof if @is_intact() { header_is_near(@rings.slots, @rings.model.links, slot) }
  if slot < @layout().first_record_slot() { return }
  ring = @rings.slots.links(slot).ring
  list = @rings.slots.list_of(ring)
  is_damaged = if list is some(number) {
    @record(u16(number), slot).payload is :damaged(_)
  } else {
    ring == quarantine and @visit_quarantined(slot, (_, record) => record.payload is :damaged(_))
  }

  if is_damaged {
    @rings.findings.push(:damaged_payload(DamagedPayload { list, slot }))
  }
}

inline fn Arena.record(self, ring: Ring, slot: Slot) -> Record {
  require @rings.slots.has(slot)
  claim result == record_in(ring, slot, @bodies()[slot])

  if @rings.slots.body(slot) is some(body) and body.owner == ring {
    Record { slot, payload: :intact(body.payload) }
  } else {
    Record { slot, payload: :damaged(@rings.slots.payload_area(slot)) }
  }
}

// Finds the first slot of one ring and the end of another.
inline fn Arena.prepare_move(edit self, source: Ring, destination: Ring) -> (Removal, End) {
  claim @has_payloads_of(old self)
  claim not @rings.slots.is_foreign(source, result.0.target.slot)
  claim not @rings.has_taken(source, result.0.target.slot)
  claim result.0.is_in(@rings.slots) and result.1.is_in(@rings.slots)
  claim if (old @rings).has_intact(source) and (old @rings).has_intact(destination) {
    @rings.is_read_from(old @rings)
      and @rings.model == old @rings.model
      and result == (@rings.model.removal(source, 0), @rings.model.end(destination))
      and @rings.has_position(source, 0)
  }

  proof look_around(@rings, source, 0)
  if @rings.first(source) is some(first) and @rings.end(destination) is some(end) {
    return (first, end)
  }

  _ = @rings.mend()
  (@rings.first(source) else still_damaged(), @rings.end(destination) else still_damaged())
}

fn still_damaged() -> never { panic("a ring is sound once it has been mended") }

inline fn Arena.move(edit self, removal: Removal, end: End, destination: Ring, payload: [u8]) {
  spec before = self
  spec source = u16.wrap(removal.target.links.ring)
  @rings.move(removal, end, destination, payload)
  proof if before.rings.can_move(removal, end, destination) {
    move_carries_one_record(
      before,
      self,
      source,
      before.rings.model.position_of(source, removal.target.slot),
      destination,
    )
  }
}
