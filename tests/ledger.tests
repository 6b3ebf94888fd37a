// A logger that writes down each record that it adds or removes, so that a test can audit its array
// at any time. It knows nothing of how the array is mended.

import mending { Arena, Field, Finding, Layout, Record }
import random
import ./calls { Call, draw }
import ./damage { Damage }
import ./helpers { reopened, reopened_from_old_format }
import ./slot_bytes { body_of, field_of, quarantine_identity }

// Records are numbered in the order that they're added, and the number is the payload. `is_hit`
// says that the slot's body is no longer the `body` that was written.
pub data Entry {
  number: u32,
  list: Int,
  slot: Int,
  body: List<u8>,
  is_hit: Bool = false,
  has_no_place: Bool = false,
}

// `entries` has the records that haven't been removed, oldest first. `reported` has the slots that
// findings have said are in quarantine, and that haven't been freed since. `drained` has the last
// intact record that `remove_first` showed from each list.
pub type Ledger {
  pub arena: Arena,
  pub readonly entries: List<Entry> = [],
  added: u32 = 0,
  reported: Set<Int> = Set(),
  spoiled: Set<Int> = Set(),
  drained: Map<Int, u32> = Map(),
}

pub fn Ledger.new(lists: Int, capacity: Int) -> Ledger {
  Ledger { arena: Arena.new(Layout { lists, capacity, max_payload: 4 }) }
}

pub fn Ledger.slot_count(self) -> Int { @arena.layout().slot_count() }

pub fn Ledger.append(edit self, list: Int) {
  slot = @arena.append(list, @added.le_bytes()) catch _ { return }
  expect @entries.all(entry => entry.slot != slot)
  @entries.push(Entry { number: @added, list, slot, body: copy body_of(@arena, slot) })
  _ = @spoiled.swap_remove(slot)
  _ = @reported.swap_remove(slot)
  @added += 1
}

pub fn Ledger.remove_first(edit self, list: Int) {
  _ = @arena.remove_first(list, record => {
    expect_in_order(edit @drained, list, record)
    if record.payload is :intact(_) {
      for anchor in 0..3 { _ = @spoiled.swap_remove(3 * list + anchor) }
    }

    cross_out(edit @entries, list, record)
  })
}

pub fn Ledger.remove_where(edit self, list: Int, is_removed: fn(Int) -> Bool) {
  var shown = copy @drained
  @arena.retain(list, record => {
    expect_in_order(edit shown, list, record)
    if not is_removed(record.slot) { return true }
    cross_out(edit @entries, list, record)
    false
  })
}

pub fn Ledger.free_quarantine(edit self) {
  @mend()
  var shown = Map<Int, u32>()
  @arena.retain_quarantined((list, record) => {
    expect_quarantine_order(@entries, edit shown, list, record)
    expect @reported.swap_remove(record.slot)
    cross_out(edit @entries, list, record)
    false
  })
}

// Puts back most of the records that can go. If one is quarantined again, it has to be reported
// again.
pub fn Ledger.put_back(edit self, edit rng: random.Rng) {
  var shown = copy @drained
  recoveries = @arena.put_back((list, record) => {
    expect_in_order(edit shown, list, record)
    expect_as_written(@entries, list, record)
    rng.below(4) > 0
  })

  @patrol(0)
  for recovery in recoveries {
    expect @reported.has(recovery.slot)
    if recovery.outcome == :put_back { _ = @reported.swap_remove(recovery.slot) }
    if recovery.outcome == :damaged { continue }
    expect (recovery.outcome == :no_known_place)
      == @entries.any(entry => entry.slot == recovery.slot and entry.has_no_place)
  }
}

pub fn Ledger.patrol(edit self, count: Size) { @note(@arena.patrol(count)) }

pub fn Ledger.mend(edit self) { @note(@arena.mend()) }

// Goes on with an array that was saved. Findings aren't saved, so those that wait are taken first.
pub fn Ledger.reopen(edit self) {
  @patrol(0)
  @arena = reopened(@arena)

  // Only a list's three anchors save how far it has been drained.
  @drained.retain((list, _) => not [0, 1, 2].all(anchor => @spoiled.has(3 * list + anchor)))

  // The whole quarantine has to be reported again.
  @reported.clear()
}

// The same in the old format, which doesn't say where a record in quarantine belongs.
pub fn Ledger.convert(edit self) {
  @patrol(0)
  @arena = reopened_from_old_format(@arena)
  @reported.clear()
  for edit entry in @entries {
    if not entry.is_hit { entry.body = copy body_of(@arena, entry.slot) }
    entry.has_no_place = field_of(@arena, entry.slot, :identity) == quarantine_identity
  }
}

fn Ledger.note(edit self, findings: [Finding]) {
  for finding in findings {
    if finding is :quarantined(batch) { @reported.extend(batch.slots) }
  }
}

fn cross_out(edit entries: List<Entry>, list: Int?, record: Record) {
  expect_as_written(entries, list, record)
  entries.retain(entry => entry.slot != record.slot)
}

// `shown` has the last intact record that was shown from each list.
fn expect_in_order(edit shown: Map<Int, u32>, list: Int, record: Record) {
  :intact(bytes) = record.payload else return
  number = bytes.load_le32(0)
  if shown.get(list) is some(last) { expect last < number }
  shown[list] = number
}

// The records that were in an old array's quarantine come before all others.
fn expect_quarantine_order(
  entries: [Entry],
  edit shown: Map<Int, u32>,
  list: Int?,
  record: Record,
) {
  owner = list else return
  if entries.any(entry => entry.slot == record.slot and entry.has_no_place) {
    expect shown.is_empty()
  } else {
    expect_in_order(edit shown, owner, record)
  }
}

// A free slot that was damaged may be handed over too, but never as intact.
fn expect_as_written(entries: [Entry], list: Int?, record: Record) {
  entry = entries.first_where(entry => entry.slot == record.slot)
  if entry is some(written) and not written.is_hit {
    expect list == written.list
    expect record.payload is :intact(bytes) and bytes == written.number.le_bytes()
  } else {
    expect record.payload is :damaged(_)
  }
}

// Makes one call, as a logger might. Records are removed from the middle too, so after enough of
// these, the order of a list has nothing to do with the order of its slots.
pub fn Ledger.work(edit self, edit rng: random.Rng) {
  list = rng.below(@arena.layout().lists)
  match draw(Call.all, call => call.ledger_odds, edit rng) {
    :remove_first => @remove_first(list)
    :retain => @remove_where(list, _ => rng.below(4) == 0)
    :patrol => @patrol(3)
    :retain_quarantined => @free_quarantine()
    :put_back => @put_back(edit rng)
    :append => @append(list)
  }
}

// Returns a ledger whose slots have been reused several times each.
pub fn well_used(lists: Int, capacity: Int, edit rng: random.Rng) -> Ledger {
  var ledger = Ledger.new(lists, capacity)
  for _ in 0..6 * capacity { ledger.work(edit rng) }
  ledger
}

// Stale headers come from one of the `saves`.
pub fn Ledger.suffer(edit self, damage: Damage, edit rng: random.Rng, saves: [Arena] = []) {
  require damage.is_tracked

  slot = damage.draw_slot(@arena.layout(), edit rng)

  // A body is only spoiled once, and any record there is written off. With its payload damaged, a
  // record is only known by its links, and enough wrong ones can free it.
  if damage == :spoiled_body {
    if not @spoiled.add(slot) { return }
    @entries.retain(entry => entry.slot != slot)
  }

  damage.inflict(edit @arena, slot, saves, edit rng)
}

// Fills some bytes with one value, and notes whose payloads that changes.
pub fn Ledger.burst(edit self, start: Int, end: Int, filler: u8) {
  @arena.bytes()[start..end].fill(filler)
  for edit entry in @entries { entry.is_hit = body_of(@arena, entry.slot) != entry.body }
}

// Where an audit found the records, by their slots.
pub data Census { lists: List<List<Int>>, quarantined: List<Int> }

// Reads every list, patrols once around and reads the quarantine. Each record has to turn up
// exactly once, as it was written and in order, and each repair, damaged payload and quarantine has
// to have been reported. It works on a copy, so the damage is still there for the next call to
// meet.
pub fn Ledger.audit(self) -> Census {
  var ledger = copy self
  first_reading = ledger.read_lists()
  findings = ledger.arena.patrol(@slot_count())
  ledger.note(findings)

  var quarantined = List<Int>(), shown = Map<Int, u32>()
  ledger.arena.each_quarantined((list, record) => {
    expect_quarantine_order(@entries, edit shown, list, record)
    expect_as_written(@entries, list, record)
    expect ledger.reported.has(record.slot)
    quarantined.push(record.slot)
  })

  lists = ledger.read_lists()
  expect lists == first_reading

  found = lists.flat_map(slots => copy slots) + quarantined
  expect Set.of(found).size == found.size
  for entry in @entries {
    expect lists[entry.list].has(entry.slot) or quarantined.has(entry.slot)
    is_reported = findings.any(each => each is :damaged_payload(hit) and hit.slot == entry.slot)
    expect is_reported == entry.is_hit
  }

  // A checksum changes along with any link, so any finding about its slot accounts for that.
  named = findings.flat_map(finding => fields_named(finding, lists))
  for slot in 0..@slot_count() {
    for field in Field.all {
      if field_of(ledger.arena, slot, field) == field_of(@arena, slot, field) { continue }
      expect named.any(each => each.0 == slot and (each.1 == field or field == :checksum))
    }
  }

  // Now there's nothing left to mend, and every other slot can be used.
  mended = copy ledger.arena.bytes()
  expect ledger.arena.mend().all(finding => finding is :damaged_payload(_))
  expect ledger.arena.bytes() == mended
  for _ in found.size..@arena.layout().capacity { expect not found.has(ledger.arena.append(0, [])) }
  expect ledger.arena.append(0, []) fails :full

  Census { lists, quarantined }
}

// The fields that a finding accounts for, by their slots. Closing a gap takes three links.
fn fields_named(finding: Finding, lists: [List<Int>]) -> List<(Int, Field)> {
  match finding {
    :repaired(repair) => [(repair.slot, repair.field)]
    :quarantined(batch) => batch.slots.flat_map(slot => Field.all.map(field => (slot, field)))
    :damaged_payload(_) => []
    :gap(gap) => {
      head = 3 * gap.list
      ring = List<Int>() + [head] + lists[gap.list] + [head + 1, head + 2]
      at = ring.find(gap.after else head) else return []
      [(ring[at], :forward_link), (ring[at + 1], :skip_link), (ring[at + 2], :skip_link)]
    }
  }
}

// Patrols a copy once around, a slot at a time and with no other call. By then each record has to
// be in its list and in order, or reported and in quarantine. Later findings don't count.
pub fn Ledger.audit_patrol(self) {
  var ledger = copy self
  for _ in 0..@slot_count() { ledger.patrol(1) }

  patrolled = copy ledger.arena.bytes()
  lists = ledger.read_lists()
  expect ledger.arena.bytes() == patrolled
  for entry in @entries {
    expect lists[entry.list].has(entry.slot)
      or (ledger.reported.has(entry.slot)
        and field_of(ledger.arena, entry.slot, :identity) == quarantine_identity)
  }
}

// Reads the lists and the quarantine of a copy, and leaves the damage for the next call to meet.
pub fn Ledger.read(self) {
  var ledger = copy self
  expect ledger.read_lists() == ledger.read_lists()

  var shown = Map<Int, u32>()
  ledger.arena.each_quarantined(
    (list, record) => expect_quarantine_order(@entries, edit shown, list, record)
  )
}

fn Ledger.read_lists(edit self) -> List<List<Int>> {
  List.filled_by(@arena.layout().lists, list => {
    var slots = List<Int>(), shown = copy @drained
    @arena.each(list, record => {
      expect_in_order(edit shown, list, record)
      expect_as_written(@entries, list, record)
      slots.push(record.slot)
    })

    slots
  })
}

// Whether each list has its records in the order that they were added, and none has come back from
// quarantine.
pub fn Ledger.is_in_order(self, census: Census) -> Bool {
  census.lists.all(slots => {
    numbers = slots.filter_map(slot => @entries.first_where(entry => entry.slot == slot)?.number)
    numbers.is_sorted() and not slots.any(slot => @reported.has(slot))
  })
}
