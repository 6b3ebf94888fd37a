// Gives a slot's header the checksum that matches its links. After a test has damaged a link, this
// hides the damage from all but the slot's neighbors.
pub fn reseal(edit arena: Arena, slot: Int) {
  arena.rings.slots.set_links(u32(slot), arena.rings.slots.links(u32(slot)))
}
