// Rewrites whole rings. It carries out a vote's plan, and moves records into and out of quarantine.

part of rings

// Makes every ring sound, whatever the bytes were, and returns the plan that it followed.
pub fn Rings.mend(edit self, reader: Progress? = none) -> Plan {
  claim result.fits(@slots.layout)
  claim @slots.has_payloads_of(old @slots)

  // No vote is held in quarantine, so a header there is diagnosed first.
  for slot in @slots.layout.first_record_slot()..@slots.layout.slot_count() {
    if @quarantined.has(slot) and rebuild_quarantine_header(@slots, slot) is some(links) {
      @repair(slot, links)
    }
  }

  @numbering.reconcile(edit @slots)
  plan = make_plan(@slots, @quarantined, @numbering, reader)
  for number, ring_plan in plan.rings { @relink(u16(number), ring_plan) }
  for batch in plan.batches { @put_in_quarantine(batch) }
  @quarantined.retain(slot => has_quarantine_header(@slots, slot))
  plan
}

// Gives a ring the links of its plan, and reports each repair and gap.
fn Rings.relink(edit self, ring: Ring, plan: RingPlan) {
  proved require plan.fits(@slots.layout)
  claim @slots.bodies() == (old self).slots.bodies()

  var linker = Linker(ring)
  for number, stretch in plan.stretches {
    after_gap = plan.stretches.get(number + 1)?.first()
    for i, slot in stretch {
      links = linker.pass(slot, next: stretch.get(i + 1) else after_gap)
      ends_at_gap = i + 1 == stretch.size and after_gap is not none
      skips_gap = number > 0 and i < 2

      // A link across a gap is new, so only the rest of the header is reported as repaired.
      var repaired = copy links
      if ends_at_gap { repaired.next = @slots.links(slot).next }
      if skips_gap { repaired.skip = @slots.links(slot).skip }
      @repair(slot, repaired)
      if repaired != links { @slots.set_links(slot, links) }

      if ends_at_gap {
        after = if slot == head(ring) { none } else { some(Int(slot)) }
        gap = Gap { list: ring, after }
        if gap != plan.guessed_gap { @findings.push(:gap(gap)) }
      }
    }
  }

  if plan.guessed_gap is some(gap) { @findings.push(:gap(gap)) }
}

fn Rings.put_in_quarantine(edit self, batch: Batch) {
  proved require @slots.layout.has_all(batch.slots)
  claim @slots.bodies() == (old self).slots.bodies()

  link_in_quarantine(edit @slots, batch.slots)
  @quarantined.extend(batch.slots)
  slots = batch.slots.map(slot => Int(slot))
  @findings.push(:quarantined(Quarantine { list: batch.list, reason: batch.reason, slots }))
}

// Frees a slot that's in quarantine.
pub fn Rings.release(edit self, slot: Slot, free_end: End) {
  require @slots.has(slot), free_end.is_in(@slots)

  _ = @quarantined.swap_remove(slot)
  @slots.set_body(slot, @slots.free_ring(), @numbering.last, [])
  @push(free_end, slot)
}

// Moves the `accepted` records from quarantine to their lists, and leaves the `kept` ones. Both are
// in the quarantine's order, and `plan` is the one that the rings have just been mended by.
pub fn Rings.put_back(edit self, plan: Plan, accepted: [Slot], kept: [Slot]) {
  proved require plan.fits(@slots.layout)
  proved require @slots.layout.has_all(accepted) and @slots.layout.has_all(kept)
  claim @slots.bodies() == (old self).slots.bodies()

  by_owner = accepted.group_by(slot => @slots.body(slot)?.owner)
  for list in 0..@slots.layout.lists {
    ring = u16(list)
    returning = by_owner.get(ring) else continue
    members = plan.rings[list].records(@slots.layout)
    @link_ring(ring, merge(@slots, ring, members, returning, @numbering.last))
  }

  for slot in accepted { _ = @quarantined.swap_remove(slot) }
  link_in_quarantine(edit @slots, kept)
}

// Unlike `relink`, this reports nothing.
fn Rings.link_ring(edit self, ring: Ring, records: [Slot]) {
  proved require ring <= @slots.layout.lists and @slots.layout.has_all(records)
  claim @slots.bodies() == (old self).slots.bodies()

  order = [head(ring)] + records + [tail(ring), pivot(ring)]
  var linker = Linker(ring)
  for i, slot in order {
    @slots.set_links(slot, linker.pass(slot, next: order.get(i + 1)))
  }
}

// Works out a ring's links, as it's given the slots in order from the head to the pivot.
type Linker { ring: Ring, two_back: Slot, previous: Slot }

fn Linker.new(ring: Ring) -> Linker { Linker { ring, two_back: tail(ring), previous: pivot(ring) } }

// Returns a slot's links, and moves on. The last slot has no `next`, and closes the ring.
inline fn Linker.pass(edit self, slot: Slot, next: Slot?) -> Links {
  links = Links { next: next else head(@ring), skip: @two_back, ring: @ring }
  @two_back = @previous
  @previous = slot
  links
}
