import crc
import mending { Arena, DamagedPayload, Layout, Repair }
import ./helpers { arena_of, in_old_format, letters, overwrite, slot_size, wipe }

test "a saved array opens as it was" {
  saved = arena_of(["abc", "xy"])
  var arena = Arena.open(saved.layout(), copy saved.bytes())
  expect letters(edit arena, 0) == "abc" and letters(edit arena, 1) == "xy"
  expect arena.mend() == [] and arena.bytes() == saved.bytes()
}

test "a damaged array opens, and can be mended in one call" {
  var saved = arena_of(["abc"])
  overwrite(edit saved, 6, :forward_link, 8)
  saved.bytes()[8 * slot_size + 24] = 'x'

  var arena = Arena.open(saved.layout(), copy saved.bytes())
  expect arena.mend() == [
    :repaired(Repair { list: 0, slot: 6, field: :forward_link }),
    :damaged_payload(DamagedPayload { list: 0, slot: 8 }),
  ]
}

test "two linked headers are enough to open an array" {
  var saved = arena_of(["abc"], spare: 0)
  wipe(edit saved, 0, 7)
  var arena = Arena.open(saved.layout(), copy saved.bytes())
  expect letters(edit arena, 0) == "bc"

  wipe(edit saved, 7, 1)
  expect Arena.open(saved.layout(), copy saved.bytes()) fails :not_recognized
}

test "an array isn't opened with another layout, even one of the same size" {
  layout = Layout { lists: 1, capacity: 8, max_payload: 4 }
  bytes = copy Arena.new(layout).bytes()
  expect Arena.open(Layout { ..layout, capacity: 9 }, bytes) fails :wrong_size
  expect Arena.open(Layout { ..layout, lists: 2, capacity: 5 }, bytes) fails :not_recognized
  expect Arena.open(Layout { ..layout, capacity: 1, max_payload: 40 }, bytes) fails :not_recognized
}

test "the bytes of an array don't change between versions of the package" {
  arenas = [0, 1, 2, 7].map(capacity => Arena.new(Layout { lists: 2, capacity, max_payload: 3 }))
    + [arena_of(["abc", "xy"])]
  expect arenas.map(arena => crc.crc32c(0, arena.bytes()))
    == [543142134, 542399563, 3716667582, 3983113362, 3450580317]
  expect arenas.map(arena => crc.crc32c(0, in_old_format(arena)))
    == [3281728855, 2748040678, 562701996, 822667933, 51667088]
}
