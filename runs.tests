import ./rings { Rings }
import ./slots { Layout }

const layout = Layout { lists: 1, capacity: 10, max_payload: 0 }
const slot_size = layout.slot_size()

// The free ring has the head 3, the slots 6 to 15 in order, and the tail 4.
fn healthy() -> Slots { Rings.blank(layout).slots }

fn free_runs(slots: Slots) -> List<List<Slot>> {
  find_runs(slots).runs.filter(run => run.ring == 1).map(run => run.slots)
}

test "a ring is one run, even with a lost header" {
  var slots = healthy()
  expect free_runs(slots) == [[3, 6, 7, 8, 9, 10, 11, 12, 13, 14, 15, 4]]

  lost = each(0..16)
  slots.raw()[lost * slot_size..lost * slot_size + 16].fill(each(0, 0xff))
  expect free_runs(slots) == [[3, 6, 7, 8, 9, 10, 11, 12, 13, 14, 15, 4]]
}

test "two lost headers in a row cut a ring in two" {
  var slots = healthy()
  slots.raw()[9 * slot_size..11 * slot_size].fill(0)
  expect free_runs(slots) == [[3, 6, 7, 8], [11, 12, 13, 14, 15, 4]]
}

test "a tie ends a run, and both sides are disputed" {
  var slots = healthy()
  slots.set_links(8, Links { ..slots.links(8), next: 12 })
  slots.set_links(12, Links { ..slots.links(12), skip: 7 })
  expect free_runs(slots) == [[3, 6, 7, 8], [9, 10, 11, 12, 13, 14, 15, 4]]
  expect find_runs(slots).disputed == Set.of([9, 12])
}

test "every member is in one run, whatever the links" (links: List<(Bool, u8?)>) {
  next = links.map(((_, target)) => target.map(slot => u32(Int(slot) % links.size)))
  runs = group_into_runs(links.map(((is_member, _)) => is_member), next)
  for slot, (is_member, _) in links {
    expect runs.sum(run => run.count(each => each == slot)) == Int(is_member)
  }

  for run in runs {
    for i in 1..run.size { expect next[run[i - 1]] == run[i] }
  }
}
