// Sends more than 2^32 records through one list, while one record stays there all along, and then
// checks the order. It takes about five minutes, so build it with `stet build` and run it by hand.
import mending { Arena, Layout }

const layout = Layout { lists: 1, capacity: 1004, max_payload: 1 }

fn main() {
  var arena = Arena.new(layout)
  var slots: List<Int> = [arena.append(0, "a")]
  for _ in 0..(1 << 32) / 1000 + 1 {
    for _ in 0..1000 { _ = arena.append(0, []) }
    arena.retain(0, record => record.slot == slots[0])
  }

  arena = Arena.open(layout, copy arena.bytes())
  for letter in "bcd".bytes { slots.push(arena.append(0, [letter])) }
  if not arena.mend().is_empty() { panic("a false alarm") }

  for slot in slots { arena.bytes()[slot * layout.slot_size()..][..16].fill(0) }
  var found = List<u8>()
  arena.each_quarantined((_, record) => if record.payload is :intact(bytes) { found.extend(bytes) })
  if found != "abcd".bytes { panic("the quarantine reads {found.utf8_lossy()}") }
  Console.print("in order")
}
