// A vote takes time in proportion to the array, whatever the bytes are. These arrays are large
// enough that time in proportion to its square would run far past a test's limit.

import mending { Arena, Layout }
import ./helpers { full_round }
import ./slot_bytes { forge, forge_list, overwrite, overwrite_number }

const count = 20_000

// The records are in the slots from 6 up.
fn long_list() -> Arena {
  var arena = Arena.new(Layout { lists: 1, capacity: count, max_payload: 4 })
  for _ in 0..count {
    _ = arena.append(0, []) catch e { panic("{e}") }
  }

  arena
}

fn expect_mended(edit arena: Arena) {
  _ = arena.mend()
  var found = 0
  arena.each(0, _ => { found += 1 })
  arena.each_quarantined((_, _) => { found += 1 })
  expect found == count
}

test "a vote is quick when every record says that it follows one damaged slot" {
  var arena = long_list()
  overwrite(edit arena, 6, :checksum, 0)
  for slot in 7..6 + count {
    forge(edit arena, slot, :forward_link, 7)
    forge(edit arena, slot, :skip_link, 6)
  }

  expect_mended(edit arena)
}

// A link goes to the same slot from every record, or to one that's a fixed way from its own.
type Target = fixed(Int) | relative(Int)

const targets: List<Target> = [:fixed(0), :fixed(6), :fixed(7), :relative(-2), :relative(1)]

fn Target.from(self, slot: Int) -> u32 {
  match self {
    :fixed(target) => u32(target)
    :relative(distance) => u32(slot + distance)
  }
}

test "a vote is quick whatever pattern the records' links repeat" {
  var arena = long_list()
  overwrite(edit arena, 6, :checksum, 0)
  (next, skip) = (targets[each(0..targets.size)], targets[each(0..targets.size)])
  is_sealed = each(false, true)
  for slot in 7..6 + count {
    overwrite(edit arena, slot, :forward_link, next.from(slot))
    overwrite(edit arena, slot, :skip_link, skip.from(slot))
    if is_sealed { mending.reseal(edit arena, slot) }
  }

  expect_mended(edit arena)
}

test "checking the order is quick however many numbers in a row are damaged" {
  var arena = long_list()
  _ = arena.remove_first(0, _ => {})
  step: Int = each(-1, 0, 1)
  for slot in 7..5 + count {
    overwrite_number(edit arena, slot, u64(3 * count + step * slot))
  }

  expect full_round(edit arena).size == count - 2
  arena.retain(0, _ => true)
  arena.each(0, _ => {})
  var removed = 0
  while arena.remove_first(0, _ => {}) { removed += 1 }
  expect removed == count - 1 and full_round(edit arena) == []
}

test "one vote puts back a list that's linked in reverse" {
  var arena = long_list()
  healthy = copy arena.bytes()
  forge_list(edit arena, 0, List.filled_by(count, i => 5 + count - i))
  _ = arena.patrol(8)
  expect arena.bytes() == healthy
}
