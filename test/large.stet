// Runs a long experiment's worth of records through the package, checks what comes back, and prints
// how long each part took.
import crc
import mending { Arena, Finding, Layout }
import random

const count = 1_000_000
const layout = Layout { lists: 4, capacity: count, max_payload: 40 }

fn check(is_right: Bool, what: Str) {
  if not is_right { panic("{what}") }
}

fn timed<E>(name: Str, operations: Int, work: fn() fails E) fails E {
  print_time(name, operations, time_of(work))
}

fn time_of<E>(work: fn() fails E) -> Duration fails E {
  start = Clock.monotonic()
  work()
  Clock.monotonic() - start
}

fn print_time(name: Str, operations: Int, taken: Duration) {
  Console.print("{name.pad_end(44)}{taken.ms()} ms, {taken.micros() * 1000 / operations} ns each")
}

// Each payload begins with its number, and goes to the lists in turn. Returns how many are intact.
fn read_all(edit arena: Arena) -> Int {
  var intact = 0
  for list in 0..layout.lists {
    var last = -1
    arena.each(list, record => if record.payload is :intact(bytes) {
      number = Int(bytes.load_le32(0))
      check(number > last and number % layout.lists == list, "a record is out of place")
      last = number
      intact += 1
    })
  }

  intact
}

fn patrol_once_around(edit arena: Arena) -> List<Finding> {
  var findings = List<Finding>()
  for _ in 0..layout.slot_count() by 4 { findings.append(arena.patrol(4)) }
  findings
}

// Calls `damage` with one header in every 101, so that each list gets its share.
fn damage_headers(edit arena: Arena, damage: fn(edit [u8])) {
  for slot in 100..count by 101 {
    at = slot * layout.slot_size()
    damage(edit arena.bytes()[at..at + 16])
  }
}

fn wipe_headers(edit arena: Arena) {
  for at in 0..arena.bytes().size by layout.slot_size() { arena.bytes()[at..at + 16].fill(0) }
}

// Gives each list the links that it would have if its first 1,000 records had been added last.
fn rotate_links(edit arena: Arena) {
  var other = copy arena
  for turn in 0..1000 * layout.lists {
    _ = other.remove_first(turn % layout.lists, _ => {})
    _ = other.append(turn % layout.lists, [])
  }

  for at in 0..layout.byte_size() by layout.slot_size() {
    arena.bytes()[at..at + 16].copy_from(other.bytes()[at..at + 16])
  }
}

// For an array whose payloads are all intact, and fill their slots.
fn in_old_format(bytes: [u8]) -> List<u8> {
  var saved = List<u8>()
  for slot in 0..layout.slot_count() {
    var unnumbered = copy bytes[slot * layout.slot_size()..][..layout.slot_size() - 8]
    unnumbered.store_le32(16, crc.crc32c(slot, unnumbered[20..]))
    saved.extend(unnumbered)
  }

  saved
}

fn time_putting_back(name: Str, edit arena: Arena, healthy: [u8]) {
  timed(
    name,
    count,
    () => check(arena.put_back((_, _) => true).size == count, "a record is missing"),
  )
  check(arena.bytes() == healthy, "a record wasn't put back in its place")
}

fn put_back_into(lists: Int) {
  var arena = Arena.new(Layout { ..layout, lists })
  for number in 0..count { _ = arena.append(number % lists, [u8(7); 40]) }
  healthy = copy arena.bytes()
  wipe_headers(edit arena)
  time_putting_back("put back, into {lists.with_noun("list", "lists")}", edit arena, healthy)
}

// Fills one list, and sets each record's first byte from the last to the first. Returns both times.
fn add_and_change() -> (Duration, Duration) {
  var arena = Arena.new(Layout { ..layout, lists: 1 }), payload = [u8(7); 40]
  adding = time_of(
    () => for number in 0..count {
      payload.store_le32(1, u32(number))
      _ = arena.append(0, payload)
    }
  )

  first = arena.layout().first_record_slot()
  changing =
    time_of(() => for number in reverse 0..count { arena.change(0, first + number, 0, "Z") })

  var found = 0
  payload[0] = 'Z'
  arena.each(0, record => {
    payload.store_le32(1, u32(found))
    check(record.payload == :intact(payload), "a changed record is wrong")
    found += 1
  })

  check(found == count and patrol_once_around(edit arena) == [], "a change did damage")
  (adding, changing)
}

// The best of several runs is compared, since a busy machine can hold up any one of them.
fn time_changing() {
  var runs = List<(Duration, Duration)>()
  for _ in 0..5 { runs.push(add_and_change()) }
  adding = runs.map(run => run.0).sorted()[0]
  changing = runs.map(run => run.1).sorted()[0]
  print_time("append, to one list", count, adding)
  print_time("change a byte, from last to first", count, changing)
  check(changing < adding * 5, "changing is much slower than adding")
}

fn main() {
  var arena = Arena.new(layout), rng = random.new(1), payload = [u8(7); 40]
  timed(
    "append",
    count,
    () => for number in 0..count {
      payload.store_le32(0, u32(number))
      _ = arena.append(number % layout.lists, payload)
    },
  )

  healthy = copy arena.bytes()
  timed("read", count, () => check(read_all(edit arena) == count, "a record is missing"))
  timed("patrol", count, () => check(patrol_once_around(edit arena) == [], "a false alarm"))
  timed("mend, with no damage", count, () => check(arena.mend() == [], "a false alarm"))

  damage_headers(edit arena, (edit header) => { header[rng.below(16)] ^= 1 << rng.below(8) })
  timed("patrol, with a bit flipped in 1% of headers", count, () => {
    _ = patrol_once_around(edit arena)
  })

  check(arena.bytes() == healthy, "a flipped bit wasn't repaired")

  damage_headers(edit arena, (edit header) => header.fill(0))
  timed("read, with 1% of headers wiped", count, () => {
    check(read_all(edit arena) == count, "a record is missing")
  })

  check(arena.bytes() == healthy, "a wiped header wasn't rebuilt")

  rotate_links(edit arena)
  timed("patrol, with every list out of order", count, () => { _ = patrol_once_around(edit arena) })
  check(arena.bytes() == healthy, "a list wasn't put back in order")

  saved = in_old_format(healthy)
  timed("open, in the old format", count, () => { arena = Arena.open(layout, saved) })
  check(read_all(edit arena) == count and arena.mend() == [], "opening cost a record")

  var headless = copy arena
  wipe_headers(edit headless)
  timed("read the quarantine, with no header left", count, () => {
    var last = List.filled(layout.lists, -1), found = 0
    headless.each_quarantined((list, record) => {
      if list is some(owner) and record.payload is :intact(bytes) {
        check(bytes.load_le32(0) > last[owner], "the quarantine is out of order")
        last[owner] = bytes.load_le32(0)
        found += 1
      }
    })

    check(found == count, "a record is missing")
  })

  time_putting_back("put back that quarantine", edit headless, arena.bytes())
  for lists in [1, 65_535] { put_back_into(lists) }
  time_changing()

  burst = 1024 * layout.slot_size()
  arena.bytes()[100 * burst..101 * burst].fill(0xff)
  timed("read, with 1,024 slots in a row wiped", count, () => {
    check(read_all(edit arena) == count - 1024, "a burst cost more than it touched")
  })

  timed(
    "remove",
    count,
    () => for list in 0..layout.lists {
      while arena.remove_first(list, _ => {}) {}
    },
  )

  for edit byte in arena.bytes() { byte = u8(rng.below(256)) }
  timed("read, with every byte random", count, () => {
    check(read_all(edit arena) == 0, "a record was found in noise")
  })
}
