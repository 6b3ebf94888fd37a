// What the rings are meant to be, as plain lists. It's only for proofs, and none of it is compiled.

part model_proof

import ./diagnose { is_healthy, is_in_place }
import ./rings { Cursor, End, Node, Removal }
import ./slots { Layout, Links, Ring, Slot, blank_links, head, pivot, tail }

// `links` has each slot's header. `rings` has the slots of each ring in order, without its anchors.
pub spec data Model { layout: Layout, links: List<Links>, rings: List<List<Slot>> }

// Every list is empty, and the free ring has the other slots in order.
pub spec fn Model.blank(layout: Layout) -> Model {
  free = range_list(layout.first_record_slot(), layout.slot_count()).map(slot => u32(slot))
  Model {
    layout,
    links: range_list(0, layout.slot_count()).map(slot => blank_links(layout, u32(slot))),
    rings: range_list(0, layout.lists + 1)
      .map(ring => if ring == layout.lists { free } else { [] }),
  }
}

// Whether the links are those of the rings, and each slot is in exactly one place.
pub spec fn Model.is_valid(self) -> Bool {
  opaque

  @links.size == @layout.slot_count()
    and @rings.size == @layout.lists + 1
    and (every ring in 0..@rings.size { is_ring(@layout, @links, u16(ring), @rings[ring]) })
    and every slot in @layout.first_record_slot()..@layout.slot_count() {
      @rings.get(@links[slot].ring) is some(members) and members.has(slot)
    }
}

spec fn is_ring(layout: Layout, links: [Links], ring: Ring, members: [Slot]) -> Bool {
  opaque

  (every slot in members { layout.first_record_slot() <= slot < layout.slot_count() })
    and (every j in 0..members.size {
      every i in 0..j { members[i] != members[j] }
    })
    and every position in -1..members.size + 2 { is_linked(links, ring, members, position) }
}

spec fn is_linked(links: [Links], ring: Ring, members: [Slot], position: Int) -> Bool {
  opaque

  links.get(slot_at(ring, members, position)) == links_at(ring, members, position)
}

// A ring's members have the positions from 0 up. Its three anchors come before them, and again
// after.
pub spec fn slot_at(ring: Ring, members: [Slot], position: Int) -> Slot {
  if 0 <= position < members.size { return members[position] }
  if position == -3 or position == members.size { return tail(ring) }
  if position == -2 or position == members.size + 1 { pivot(ring) } else { head(ring) }
}

pub spec fn links_at(ring: Ring, members: [Slot], position: Int) -> Links {
  Links {
    next: slot_at(ring, members, position + 1),
    skip: slot_at(ring, members, position - 2),
    ring,
  }
}

pub spec fn Model.members(self, ring: Ring) -> [Slot] { @rings.get(ring) else [] }

pub spec fn Model.slot_at(self, ring: Ring, position: Int) -> Slot {
  slot_at(ring, @members(ring), position)
}

pub spec fn Model.links_of(self, slot: Slot) -> Links {
  @links.get(slot) else Links { next: 0, skip: 0, ring: 0 }
}

// The position of a ring's head, or of one of its members, or else of its tail.
pub spec fn Model.position_of(self, ring: Ring, slot: Slot) -> Int {
  opaque

  if slot == head(ring) { -1 } else { @members(ring).find(slot) else @members(ring).size }
}

// What the calls of the same names in rings.stet return, if the array is intact.
pub spec fn Model.node(self, slot: Slot) -> Node { Node { slot, links: @links_of(slot) } }

pub spec fn Model.cursor(self, ring: Ring, position: Int) -> Cursor {
  Cursor { at: @node(@slot_at(ring, position)), ahead: @node(@slot_at(ring, position + 1)) }
}

pub spec fn Model.removal(self, ring: Ring, position: Int) -> Removal {
  (before, after) = (@cursor(ring, position - 1), @cursor(ring, position + 1))
  Removal { previous: before.at, target: before.ahead, next: after.at, after_next: after.ahead }
}

pub spec fn Model.end(self, ring: Ring) -> End {
  size = @members(ring).size
  End {
    second_last: @slot_at(ring, size - 2),
    last: @node(@slot_at(ring, size - 1)),
    tail: @node(tail(ring)),
    pivot: @node(pivot(ring)),
  }
}

// The links after a ring's member at `position` is taken out.
spec fn unlinked(links: [Links], ring: Ring, members: [Slot], position: Int) -> [Links] {
  (previous, next, after_next) = (position - 1, position + 1, position + 2)
  a = with_links(links, slot_at(ring, members, previous), Links {
    ..links_at(ring, members, previous),
    next: slot_at(ring, members, next),
  })

  b = with_links(a, slot_at(ring, members, next), Links {
    ..links_at(ring, members, next),
    skip: slot_at(ring, members, position - 2),
  })

  with_links(b, slot_at(ring, members, after_next), Links {
    ..links_at(ring, members, after_next),
    skip: slot_at(ring, members, previous),
  })
}

// The links after a slot is added at the end of a ring.
spec fn pushed(links: [Links], ring: Ring, members: [Slot], slot: Slot) -> [Links] {
  last = slot_at(ring, members, members.size - 1)
  a = with_links(links, slot, Links {
    next: tail(ring),
    skip: slot_at(ring, members, members.size - 2),
    ring,
  })

  b = with_links(a, last, Links { ..links_at(ring, members, members.size - 1), next: slot })
  c = with_links(b, tail(ring), Links { next: pivot(ring), skip: last, ring })
  with_links(c, pivot(ring), Links { next: head(ring), skip: slot, ring })
}

pub spec fn with_links(all: [Links], slot: Slot, links: Links) -> [Links] {
  if slot < all.size { all.with_item_at(slot, links) } else { all }
}

// Moves the member at `position` of one ring to the end of another.
pub spec fn Model.moved(self, source: Ring, position: Int, destination: Ring) -> Model {
  (from, to) = (@members(source), @members(destination))
  if not 0 <= position < from.size or destination >= @rings.size { return self }
  Model {
    layout: @layout,
    links: pushed(unlinked(@links, source, from, position), destination, to, from[position]),
    rings: @rings
      .with_item_at(source, from.without(position))
      .with_item_at(destination, to + [from[position]]),
  }
}
