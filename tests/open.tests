import crc
import mending { Arena, DamagedPayload, Layout, Repair }
import ./helpers { arena_of, damaged_in_list, letter, letters, put_back, quarantined_letters }
import ./helpers { reopened }
import ./slot_bytes { header_of, header_size, in_old_format, overwrite, overwrite_payload }
import ./slot_bytes { slot_size, start_of, wipe, with_crcs }

test "a saved array opens as it was" {
  saved = arena_of(["abc", "xy"])
  var arena = reopened(saved)
  expect letters(edit arena, 0) == "abc" and letters(edit arena, 1) == "xy"
  expect arena.mend() == [] and arena.bytes() == saved.bytes()
}

test "a damaged array opens, and can be mended in one call" {
  var saved = arena_of(["abc"])
  overwrite(edit saved, 6, :forward_link, 8)
  overwrite_payload(edit saved, 8, 'x')

  var arena = reopened(saved)
  expect arena.mend()
    == [:repaired(Repair { list: 0, slot: 6, field: :forward_link }), damaged_in_list(8)]
}

test "two linked headers are enough to open an array" {
  var saved = arena_of(["abc"], spare: 0)
  wipe(edit saved, 0, 7)
  var arena = reopened(saved)
  expect letters(edit arena, 0) == "bc"

  wipe(edit saved, 7, 1)
  expect reopened(saved) fails :not_recognized
}

// The list is "bcd", and no header has a right checksum.
fn unrecognizable() -> Arena {
  var arena = arena_of(["abc"], spare: each(0, 1, 4))
  _ = arena.remove_first(0, _ => {})
  _ = arena.append(0, "d") catch e { panic("{e}") }
  for slot in 0..Int(arena.layout().slot_count()) { overwrite(edit arena, slot, :checksum, 0) }
  arena
}

// This is README.md's way round the limit.
test "an array that's refused opens once it has two headers of a new one" {
  saved = unrecognizable()
  layout = saved.layout()
  var bytes = if each(false, true) { in_old_format(saved) } else { copy saved.bytes() }
  expect Arena.open(layout, bytes) fails :not_recognized

  blank = Arena.new(layout)
  for slot in [3 * layout.lists + 1, 3 * layout.lists + 2] {
    start = slot * (bytes.size / layout.slot_count())
    bytes[start..][..header_size].copy_from(header_of(blank, slot))
  }

  var arena = Arena.open(layout, bytes)
  expect letters(edit arena, 0) == "bcd" and quarantined_letters(edit arena) == ""
}

// This is README.md's way to open one.
test "a file that has lost its end opens once it's padded, with each record that's left" {
  saved = arena_of(["abcdef"], spare: 4)
  layout = saved.layout()
  for size in start_of(3)..layout.byte_size() {
    var bytes = copy saved.bytes()[..size]
    expect Arena.open(layout, bytes) fails _
    bytes.grow_to(layout.byte_size(), 0)

    var arena = Arena.open(layout, bytes)
    _ = put_back(edit arena)
    arena.retain_quarantined((_, _) => false)
    found = letters(edit arena, 0)
    expect found.starts_with("abcdef".first_bytes(max(size / slot_size - 6, 0)))
    for _ in found.size..layout.capacity { _ = arena.append(0, "x") }
  }
}

test "an array that's copied into a new arena goes on in order" {
  var saved = unrecognizable()
  saved.retain(0, record => letter(record) != 'c')
  if each(false, true) {
    for slot in 0..Int(saved.layout().slot_count()) { overwrite(edit saved, slot, :checksum, 0) }
  }

  var arena = Arena.new(saved.layout())
  arena.bytes().copy_from(saved.bytes())
  _ = arena.append(0, "e")
  expect letters(edit arena, 0) == "bde" and quarantined_letters(edit arena) == ""
}

test "an array isn't opened with another layout, even one of the same size" {
  layout = Layout { lists: 1, capacity: 8, max_payload: 4 }
  bytes = copy Arena.new(layout).bytes()
  expect Arena.open(Layout { ..layout, capacity: 9 }, bytes) fails :wrong_size
  expect Arena.open(Layout { ..layout, lists: 2, capacity: 5 }, bytes) fails :not_recognized
  expect Arena.open(Layout { ..layout, capacity: 1, max_payload: 40 }, bytes) fails :not_recognized
}

// The second and third rows also check the helpers that make the earlier formats for other tests.
test "the bytes of an array are the known ones, in this format and in each earlier one" {
  arenas = [0, 1, 2, 7].map(capacity => Arena.new(Layout { lists: 2, capacity, max_payload: 3 }))
    + [arena_of(["abc", "xy"])]
  expect arenas.map(arena => crc.crc32c(0, arena.bytes()))
    == [543142134, 3434181646, 2961180972, 3538325665, 4169826298]
  expect arenas.map(arena => crc.crc32c(0, with_crcs(arena)))
    == [543142134, 542399563, 3716667582, 3983113362, 3450580317]
  expect arenas.map(arena => crc.crc32c(0, in_old_format(arena)))
    == [3281728855, 2748040678, 562701996, 822667933, 51667088]
}
