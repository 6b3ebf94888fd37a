// Checks a list that the votes have put together. Its records' numbers have the last word on their
// order, and no vote can give it a record that's too late, has a twin or must stay in quarantine.

import ./findings { Gap }
import ./numbering { Numbering }
import ./quarantine_header { has_trace_of_quarantine, seems_quarantined }
import ./recovery { obstacle }
import ./slots { Number, Ring, Slot, Slots, can_follow }
import ./twins { Twins }

// How far a list has been read. It has been drained up to `mark`, and a call that isn't over has
// been shown its first `shown` records, so those have to stay as they are.
pub data Reading { ring: Ring, mark: Number, shown: Size }

// The `unplaced` and `late` records leave the list. `moves` has the record that takes each other
// one's place. A stale slot may have caused any of that, so a record may be missing at the gap.
pub data Correction {
  unplaced: List<Slot>,
  late: List<Slot>,
  moves: Map<Slot, Slot>,
  guessed_gap: Gap,
}

pub spec fn Correction.fits(self, slots: Slots) -> Bool {
  slots.layout.has_all(@unplaced)
    and slots.layout.has_all(@late)
    and every _, moved in @moves { slots.has(moved) }
}

// A damaged record keeps the place that the links give it, since its number can't be checked.
type Standing = damaged | stays | unplaced | late

// Returns the records in quarantine that a vote might take, but that no list may have. Either they
// have no known place, or part of the header still says where they are.
pub fn barred_records(slots: Slots, quarantined: Set<Slot>, numbering: Numbering) -> Set<Slot> {
  loose = quarantined.keys().filter(slot => slots.has(slot) and not seems_quarantined(slots, slot))
  if loose.is_empty() { return Set() }
  twins = Twins.in_array(slots)
  Set.of(loose.filter(slot => {
    has_trace_of_quarantine(slots, slot)
      or obstacle(slots, slot, numbering, twins) == :no_known_place
  }))
}

// Returns none if the list is right as it is.
pub fn find_correction(
  slots: Slots,
  records: [Slot],
  reading: Reading,
  barred: Set<Slot>,
) -> Correction? {
  proved require slots.layout.has_all(records)
  claim if result is some(correction) { correction.fits(slots) }

  // It nearly always is, and then there's no need for any checksum.
  Reading { ring, mark, shown } = reading
  if can_all_follow(slots, mark, records) and not records.any(slot => barred.has(slot)) {
    return none
  }

  read = records.first_items(shown)
  unread = records[read.size..]
  latest = read.filter_map(slot => slots.number_in(ring, slot)).max() else mark
  standings = standings_of(slots, ring, unread, latest, barred)
  misplaced = try find_misplaced(slots, standings)
  before_gap = with_standing(standings.first_items(misplaced), :stays).last() else read.last()
  Correction {
    unplaced: with_standing(standings, :unplaced),
    late: with_standing(standings, :late),
    moves: sorting_moves(slots, with_standing(standings, :stays)),
    guessed_gap: Gap { list: ring, after: before_gap.map(slot => Int(slot)) },
  }
}

// Whether each stored number, damaged or not, can follow the one before it.
fn can_all_follow(slots: Slots, mark: Number, records: [Slot]) -> Bool {
  proved require slots.layout.has_all(records)

  var previous = mark
  for slot in records {
    if not can_follow(previous, slots.stored_number(slot)) { return false }
    previous = slots.stored_number(slot)
  }

  true
}

// `latest` is the last number that was read. A barred record doesn't count as a twin, so a listed
// record stays while its twin is in quarantine.
fn standings_of(
  slots: Slots,
  ring: Ring,
  unread: [Slot],
  latest: Number,
  barred: Set<Slot>,
) -> List<(Slot, Standing)> {
  proved require slots.layout.has_all(unread)
  claim every each in result { slots.has(each.0) }

  twins = Twins.among(slots, unread.filter(slot => not barred.has(slot)))
  unread.map(slot => {
    standing: Standing = match slots.number_in(ring, slot) {
      _ if barred.has(slot) => :unplaced
      none => :damaged
      some(number) if not can_follow(latest, number) => :late
      some(number) if twins.has(ring, number) => :unplaced
      some(_) => :stays
    }

    (slot, standing)
  })
}

fn with_standing(standings: [(Slot, Standing)], wanted: Standing) -> List<Slot> {
  standings.filter_map(((slot, standing)) => if standing == wanted { some(slot) } else { none })
}

// Returns the position of the first record that has to leave, or is older than the last to stay.
fn find_misplaced(slots: Slots, standings: [(Slot, Standing)]) -> Size? {
  proved require every each in standings { slots.has(each.0) }

  var previous: Number = 0
  for at, (slot, standing) in standings {
    if standing == :damaged { continue }
    number = slots.stored_number(slot)
    if standing != :stays or number < previous { return at }
    previous = number
  }

  none
}

// Sorts the records among the places that they have, so that the others keep theirs.
fn sorting_moves(slots: Slots, places: [Slot]) -> Map<Slot, Slot> {
  proved require slots.layout.has_all(places)
  claim every _, moved in result { slots.has(moved) }

  var moves = Map<Slot, Slot>()
  for i, slot in places.sorted_by(slot => slots.stored_number(slot)) {
    if slot != places[i] { moves[places[i]] = slot }
  }

  moves
}
