// This file is only here for its proofs. It has no "pub module" line, so the package's users can't
// import it.
import ./mending {
  AppendError, Arena, Field, Record, one_stray_write_is_one_fault, whole_arrays_are_equal,
}
import ./mending { damaged_body_is_no_fault }
import ./slots { Slot, header_size }

// An Arena assumes nothing about its bytes but their number, so these cover any damage. The claims
// are here, and not on the methods, since there they would cover each caller's visitor too.
pub fn read_list(edit arena: Arena, list: Int) {
  require 0 <= list < arena.layout().lists
  claim terminates
  claim never panics
  claim arena.has_payloads_of(old arena)

  arena.each(list, _ => {})
}

pub fn read_quarantine(edit arena: Arena) {
  claim terminates
  claim never panics
  claim arena.has_payloads_of(old arena)

  arena.each_quarantined((_, _) => {})
}

pub fn put_back_every_other(edit arena: Arena) {
  claim terminates
  claim never panics
  claim arena.has_payloads_of(old arena)

  var is_accepted = false
  _ = arena.put_back((_, _) => {
    is_accepted = not is_accepted
    is_accepted
  })
}

// A record that a visitor has copied.
pub data Seen { slot: Int, is_intact: Bool, payload: List<u8> }

fn seen(record: Record) -> Seen {
  match record.payload {
    :intact(bytes) => Seen { slot: record.slot, is_intact: true, payload: bytes }
    :damaged(bytes) => Seen { slot: record.slot, is_intact: false, payload: bytes }
  }
}

spec fn are_copies(copies: [Seen], records: [Record]) -> Bool {
  copies.size == records.size and every i in 0..copies.size { copies[i] == seen(records[i]) }
}

// Reading an intact array shows exactly the list's records, in order, and changes no list.
pub fn read_intact_list(edit arena: Arena, list: Int) -> List<Seen> {
  require 0 <= list < arena.layout().lists
  proved require arena.is_intact()
  claim are_copies(result, (old arena).lists()[list])
  claim arena.is_no_worse_than(old arena) and arena.has_same_records(old arena)

  spec records = arena.lists()[list]
  var shown = List<Seen>()
  arena.each(list, record => {
    invariant shown.size <= records.size and are_copies(shown, records[..shown.size])

    shown.push(seen(record))
  })

  shown
}

// The record that `remove_first` shows is the one that it removes.
pub fn take_first(edit arena: Arena, list: Int) -> Seen? {
  require 0 <= list < arena.layout().lists
  proved require arena.is_intact()
  claim result == (old arena).lists()[list].first().map(seen)
  claim never panics
  claim terminates

  spec records = arena.lists()[list]
  var shown: Seen? = none
  was_removed = arena.remove_first(list, record => {
    prove records.size > 0 and record == records[0]
    shown = seen(record)
  })

  prove was_removed == (records.size > 0)
  shown
}

// Whatever is written over one field of one header, the array is still intact.
pub fn damage_field(edit arena: Arena, slot: Size, field: Field, value: u32) {
  require slot < arena.layout().slot_count()
  proved require arena.is_intact() and arena.fault() is none
  claim arena.is_intact() and arena.has_same_records(old arena)

  spec before = arena
  start = slot * arena.layout().slot_size() + 4 * Int(field)
  arena.bytes().store_le32(start, value)
  proof one_stray_write_is_one_fault(before, arena, u32(slot), Int(field))
}

// A write over a byte of a body leaves the array intact too, unless it makes an intact record for
// another list than before, or with another number.
pub fn damage_body(edit arena: Arena, slot: Slot, offset: Size, value: u8) {
  require slot < arena.layout().slot_count(), header_size <= offset < arena.layout().slot_size()
  proved require arena.is_intact()
  claim arena.has_new_record(old arena, slot) or arena.is_no_worse_than(old arena)

  spec before = arena
  at = Int(slot) * arena.layout().slot_size() + offset
  arena.bytes()[at] = value
  proof damaged_body_is_no_fault(before, arena, slot)
}

// Adding and removing have their own claims, for the calls that return. In an intact array, they
// all do, until the numbers run out.
pub fn add(edit arena: Arena, list: Int, payload: [u8]) -> Int fails AppendError {
  require 0 <= list < arena.layout().lists
  proved require arena.is_intact() and arena.has_numbers_left()
  claim terminates
  claim never panics

  arena.append(list, payload)
}

// This is here so that `retain` is proved with a closure that changes something.
pub fn keep_every_other(edit arena: Arena, list: Int) {
  require 0 <= list < arena.layout().lists
  claim terminates

  var is_kept = false
  arena.retain(list, _ => {
    is_kept = not is_kept
    is_kept
  })
}

// Rule 1, from end to end. After any write over one field, the list reads as it did, and a round of
// the patrol puts back every byte.
pub fn survive_damage(
  edit arena: Arena,
  list: Int,
  slot: Size,
  field: Field,
  value: u32,
) -> List<Seen> {
  require 0 <= list < arena.layout().lists, slot < arena.layout().slot_count()
  proved require arena.is_intact() and arena.fault() is none
  claim are_copies(result, (old arena).lists()[list])
  claim arena.bytes() == (old arena).bytes()
  claim arena.is_intact() and arena.fault() is none

  spec before = arena
  damage_field(edit arena, slot, field, value)
  shown = read_intact_list(edit arena, list)
  _ = arena.patrol(arena.layout().slot_count())
  proof whole_arrays_are_equal(before, arena)
  shown
}

// The patrol leaves healthy bytes alone.
pub fn patrol_healthy_array(edit arena: Arena, count: Size) {
  proved require arena.is_intact() and arena.fault() is none
  claim arena.bytes() == (old arena).bytes()

  spec before = arena
  _ = arena.patrol(count)
  proof whole_arrays_are_equal(before, arena)
}
