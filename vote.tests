import ./slots { Layout, head, pivot, tail }

fn ballot(votes: [Votes]) -> List<Candidate> {
  List.filled_by(votes.size, i => Candidate { slot: u32(i), votes: votes[i] })
}

expect decide([]) == :no_majority
expect decide(ballot([1, 1, 0])) == :no_majority
expect decide(ballot([1, 2, 1])) == :elected(1)
expect decide(ballot([2, 2, 3])) == :elected(2)
expect decide(ballot([2, 1, 2])) == :tied([0, 2])
expect decide(ballot([3, 2, 3])) == :tied([0, 2])

const layout = Layout { lists: 1, capacity: 8, max_payload: 0 }
const slot_size = layout.slot_size()

// One list in slots 6 to 13, where the vote is on what follows slot 8.
const position = Position { ring: 0, two_back: 6, previous: 7, current: 8 }

fn healthy() -> Slots {
  var slots = Slots.new(layout, List.filled(layout.byte_size(), u8(0)))
  order: List<Slot> = [tail(0), pivot(0), head(0), 6, 7, 8, 9, 10, 11, 12, 13]
  for i, slot in order {
    links = Links { next: order[(i + 1) % 11], skip: order[(i + 9) % 11], ring: 0 }
    slots.set_links(slot, links)
    slots.set_body(slot, 0, 0, [])
  }

  slots
}

fn verdict(slots: Slots) -> Verdict { elect(slots, SkipIndex(slots), position) }

test "one wrong link is outvoted, even with a seal that matches it" {
  for slot in u32(0)..14 {
    for value in u32(0)..15 {
      var slots = healthy()
      links = slots.links(slot)
      for wrong in [Links { ..links, next: value }, Links { ..links, skip: value }] {
        slots.set_links(slot, wrong)
        expect verdict(slots) == :elected(9)
      }
    }
  }
}

test "a slot whose whole header is lost is elected by its neighbors" {
  var slots = healthy()
  slots.raw()[9 * slot_size..9 * slot_size + 16].fill(0)
  expect verdict(slots) == :elected(9)

  // But the witness ahead needs the next header.
  slots.raw()[10 * slot_size..10 * slot_size + 16].fill(0)
  expect verdict(slots) == :no_majority
}

test "two wrong links that agree make a tie, unless the seal remembers the right one" {
  var slots = healthy()
  slots.set_links(12, Links { ..slots.links(12), skip: 7 })
  slots.raw().store_le32(8 * slot_size, 12)
  expect verdict(slots) == :elected(9)

  slots.set_links(8, slots.links(8))
  expect verdict(slots) == :tied([12, 9])
}

test "a split vote doesn't take a record that was written for another ring" {
  var slots = healthy()
  slots.raw()[9 * slot_size..9 * slot_size + 16].fill(0)
  slots.set_body(9, 1, 0, [])
  expect verdict(slots) == :no_majority
}

test "two votes aren't enough if both come from headers whose seals are broken" {
  var slots = healthy()
  slots.raw()[8 * slot_size..11 * slot_size].fill(0)
  slots.raw().store_le32(8 * slot_size, 12)
  slots.raw().store_le32(12 * slot_size + 4, 7)
  expect verdict(slots) == :no_majority

  slots.set_links(12, slots.links(12))
  expect verdict(slots) == :elected(12)
}

test "links that all agree are enough even if every seal is broken" {
  var slots = healthy()
  for slot in 0..14 { slots.raw().store_le32(slot * slot_size + 12, 0) }
  expect verdict(slots) == :elected(9)
}
