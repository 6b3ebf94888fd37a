// A logger that keeps two lists of readings while its memory goes bad around it.
import mending { Arena, Layout }

const temperatures = 0
const pressures = 1

fn print_list(edit arena: Arena, name: Str, list: Int) {
  var line = "  {name}:"
  arena.each(list, record => match record.payload {
    :intact(bytes) => line.add(" {bytes.utf8_lossy()}")
    :damaged(_) => line.add(" (damaged)")
  })

  Console.print(line)
}

// A real logger would patrol a few slots after each reading. This goes around once, four at a time.
fn patrol_and_print(edit arena: Arena) {
  for _ in 0..arena.layout().slot_count() / 4 {
    for finding in arena.patrol(4) { Console.print("  patrol: {finding}") }
  }

  print_list(edit arena, "temperatures", temperatures)
  print_list(edit arena, "pressures", pressures)
}

fn main() {
  layout = Layout { lists: 2, capacity: 23, max_payload: 8 }
  var arena = Arena.new(layout)

  // The offsets of the temperatures in the array are kept only so that they can be damaged.
  var offsets = List<Int>()
  for hour in 0..12 {
    offsets.push(arena.append(temperatures, "{10 + hour}C") * layout.slot_size())
    if hour % 4 == 0 { _ = arena.append(pressures, "{1013 - hour}hPa") }
  }

  Console.print("A stray write points the third temperature's link back at the first.")
  arena.bytes().store_le32(offsets[2], u32(offsets[0] / layout.slot_size()))
  patrol_and_print(edit arena)

  Console.print("Three pairs of headers are wiped, and two stretches could now go in either order.")
  for hour in [1, 2, 5, 6, 9, 10] { arena.bytes()[offsets[hour]..offsets[hour] + 16].fill(0) }
  patrol_and_print(edit arena)

  var rescued = List<Text>()
  arena.retain_quarantined((_, record) => {
    if record.payload is :intact(bytes) { rescued.push(bytes.utf8_lossy()) }
    false
  })

  Console.print("  rescued from quarantine: {rescued.join(" ")}")

  Console.print("The logger goes on, and then a bit flips in the first temperature.")
  _ = arena.append(temperatures, "22C")
  arena.bytes()[offsets[0] + 24] ^= 1
  patrol_and_print(edit arena)
}
