# mending
Lists of records in one fixed array of bytes, which mend themselves when their links are damaged. It's for a logger that runs for months, where one corrupted link would otherwise cost the whole list.

Add it to a Stet program with `stet add PATH/TO/THIS/FOLDER lab/mending`, and then:

```stet
import lab/mending { Arena, Layout }

fn main() {
  layout = Layout { lists: 1, capacity: 100, max_payload: 16 }
  var arena = Arena.new(layout)
  first = arena.append(0, "21.5 C")
  _ = arena.append(0, "21.7 C")

  // A stray write lands on the first record's forward link.
  arena.bytes().store_le32(first * layout.slot_size(), 0xdead_beef)

  arena.each(0, record => match record.payload {
    :intact(bytes) => Console.print(bytes.utf8_lossy())
    :damaged(_) => Console.print("slot {record.slot} is damaged")
  })

  // Call this now and then, such as after each append.
  for finding in arena.patrol(4) { Console.print("{finding}") }
}
```
```text
21.5 C
21.7 C
repaired the forward link of slot 6, in list 0
```
demo/main.stet goes on to a quarantine and a damaged payload.

| Call | What it does |
|-|-|
| `Arena.new(layout)` | Allocates the array. The lists are numbered from 0, and share its `capacity` slots. |
| `Arena.open(layout, bytes)` | Takes over a saved array, damaged or not. The layout isn't stored, so keep it yourself. A wrong one is refused. See "Opening a saved array". |
| `bytes()` | Returns the array, to save it. |
| `append(list, payload)` | Adds a record at the end, and returns its slot. It fails with `:full` or `:too_long`. |
| `change(list, slot, offset, bytes)` | Writes over some bytes of a record's payload, where it is. See "Changing a record". |
| `each(list, visit)` | Visits the records in order. Each payload is `:intact` or `:damaged`. |
| `remove_first(list, visit)` | Visits the first record and removes it. It stays if `visit` fails. |
| `retain(list, keep)` | Removes the records for which `keep` returns false. |
| `patrol(count)` | Checks the next `count` slots. Returns each damaged payload among them, and each repair, gap and quarantine since the last patrol, whichever call made it. |
| `mend()` | Does the same for the whole array at once. |
| `each_quarantined(visit)`, `retain_quarantined(keep)` | Read and free the records in quarantine, in the order that they were added. |
| `put_back(accept)` | Puts the quarantined records that you accept back in their lists. See "Putting records back". |

Every call that follows links mends what it finds. Your tests can hide a damaged link from its checksum with `mending.reseal`. If your program says `must only panic explicitly` and has several lists, test `arena.layout().lists` once after `new`, since the prover doesn't learn it from that call.

Two things can cost you records, and are up to you:
- **Never save a new log over another.** Start a new file. Nothing tells two logs with one layout apart, so if a write is lost, the earlier log's records can join your list with no gap reported. Just one of its anchors can make all your records too late.
- **Put records back before you go on draining.** `remove_first` passes over a quarantine with no sign, and once it has taken a newer record, the older ones are too late for good. You can then only copy them from quarantine. So call `put_back` after opening, and whenever the patrol reports a quarantine.

## How it mends
Each record has a forward link, a link that skips back two records, its list's identity, a checksum of those three, a 64-bit sequence number, and a checksum of that and its payload. That's 32 bytes a record, and slots.stet has the format.

1. **One damaged field** is rebuilt from the records around it, in constant time. In quarantine, it's rebuilt from the header's own checksum. But if a cut save has left that header linked to a slot outside the quarantine, it may get another forward link, and be reported as the wrong field or as a new quarantine.
2. **Anything worse goes to a vote** on what follows each record. The witnesses are the record behind, the candidate itself and the records ahead. A candidate needs two votes, and more than any other. A checksum has to back one of them, unless every link there agrees. This brings back a header that was wiped altogether, or a wrong link with a matching checksum.
3. **If the vote is tied, or nobody has two votes,** the records whose place is in doubt are quarantined with their payloads untouched. The list is joined up around them, and the patrol reports a gap. If a good link beside the gap gives another order, the records that it spans are quarantined too.
4. **The sequence numbers have the last word on the order.** Readers and the patrol compare them as they go, and hold a vote if two intact records are the wrong way round. That also finds records that have been cut out into a ring of their own. The records that the vote keeps are sorted back into place. One that has been taken, or whose place a reader has already gone past, is quarantined, and so are two with the same number. Either way a gap is reported in that list, since a slot that has gone back to older contents looks the same, and has cost you a record. **Such a gap may be a false alarm, and its place is a guess.**

A vote goes through the whole array, so the call that sets one off takes time and temporary memory in proportion to the array, even if it's a patrol of four slots. One pass mends all the damage that there is. The arena also keeps a set of the slots that are in quarantine.

With a million 40-byte records (72 MB), on one core of an ordinary server, it takes about 65 ns to append a record, 40 ns to read one, 70 ns to remove one and 25 ns to patrol one. Changing one takes about as long as appending it. A vote takes about 0.15 s and 60 MB, and opening an old array about 0.2 s. Putting back all million takes as long as three or four votes, into one list or 65,535. test/large.stet measures those times. The first `append` to a new arena also looks through the array once, in case a saved one has been copied there.

## Changing a record
`change` writes bytes into a record's payload, starting at an offset that counts from 0. The record keeps its slot, size, sequence number and place, so this works in a full array. You get the slot from `append`, or from a record that you're shown.

```stet
import lab/mending { Arena, Layout }

fn main() {
  var arena = Arena.new(Layout { lists: 1, capacity: 2, max_payload: 16 })
  first = arena.append(0, "- 21.5 C")
  _ = arena.append(0, "- 21.7 C")

  // The first reading has been sent, so this sets its status byte.
  arena.change(0, first, 0, "S")

  arena.each(0, record => if record.payload is :intact(bytes) { Console.print(bytes.utf8_lossy()) })
}
```
```text
S 21.5 C
- 21.7 C
```
A call that fails alters no payload, and gives the first of these reasons that applies.

| Reason | Why |
|-|-|
| `:no_such_record` | That list has no record in that slot. The slot may be free, an anchor, outside the array, another list's or in quarantine. |
| `:does_not_fit` | The offset is negative, or the bytes would go past the end of the payload as `each` shows it, even if its slot has room. Writing no bytes succeeds at any offset from 0 to that size. |
| `:damaged` | There are bytes to write, and the payload is damaged. A new checksum would pass the damage off as good. |

A change isn't a repair, and the patrol doesn't report it. It lasts through saving, opening, quarantine and putting back. On a healthy array it holds no vote, and its time goes by the size of the payload, and not by the length of the list.

Its limits are these:
- **A lost write can undo a change unnoticed.** If the slot goes back to what it held before, that's an intact record with the same number and links, and nothing is reported. If only part of the change is lost, the payload is a damaged one, even though the save before had it intact. "Opening a saved array" has an exception for records that earlier versions wrote.
- **It only checks the slots around the record.** If they disagree, it mends first, as other calls do, even if it then fails. That mending may sort or quarantine records, and the patrol reports it. If wrong links agree all around the slot, it believes them until a vote is held. So it can change a record that's on its way to quarantine, and can mistake a damaged record for no record, or the other way round.
- **A record whose body was never saved costs a vote** each time that you try to change it, until it's removed.
- **Slots are reused.** Once you've removed a record, its slot may hold a newer one of the same list, and a change would go to that.

## Putting records back
A save that's cut short can send many intact records to quarantine. To recover, open the array, mend it, put back what can go back, and free what's left:

```stet
import lab/mending { Arena, Layout }

const layout = Layout { lists: 1, capacity: 4, max_payload: 4 }

fn recover(saved: [u8]) -> Arena {
  var arena = Arena.open(layout, saved)
  for finding in arena.mend() {
    if finding is :quarantined(_) { Console.print("{finding}") }
  }

  // You're shown each record that can go back, and its list. This accepts them all.
  for recovery in arena.put_back((_list, _record) => true) {
    Console.print("slot {recovery.slot}: {recovery.outcome}")
  }

  // This is the last chance to copy what's left.
  arena.retain_quarantined((_, record) => {
    Console.print("freeing slot {record.slot}")
    false
  })

  arena
}

fn main() {
  var log = Arena.new(layout)
  for letter in "abcd".bytes { _ = log.append(0, [letter]) }
  var saved = copy log.bytes()
  _ = log.remove_first(0, _ => {})
  _ = log.append(0, "e")

  // The next save stops partway through "e".
  for at, byte in log.bytes().first_items(6 * layout.slot_size() + 20) { saved[at] = byte }

  var arena = recover(saved)
  arena.each(0, record => if record.payload is :intact(bytes) { Console.print(bytes.utf8_lossy()) })
}
```
```text
quarantined 4 records of list 0: the evidence supports two repairs
slot 6: damaged
slot 7: put_back
slot 8: put_back
slot 9: put_back
freeing slot 6
b
c
d
```
`put_back` mends the array itself too, and leaves those findings for the patrol. For each record in quarantine, in reading order, it returns the slot and the first of these outcomes that applies. All but the last stay in quarantine, in the order that they had.

| Outcome | Why |
|-|-|
| `:damaged` | Its payload isn't intact. |
| `:no_known_place` | It was in the quarantine of an array from before sequence numbers, or another intact record of its list has the same number. |
| `:too_late` | It's no newer than the last intact record that `remove_first` took from its list. `retain` sets no such mark. |
| `:declined` | You said no. A later call asks again. |
| `:put_back` | It's in its list, with the slot, payload and number that it had, so this works in a full array. |

Its limits are these:
- **Two damaged fields can let a record leave quarantine by itself.** It stays until you put it back so long as at most one field of its header is damaged, whatever its neighbors say. The checksum counts as a field. After worse, such as a header that goes back to what it was, the record may return to its list, in its right order. One with no known place never does, with one exception: if it only shares its number, and its header has lost the quarantine by the time the array is opened, nothing says that it was there.
- **Beside a damaged payload, the place is a guess.** A record goes after every older intact record, and from there just before the first newer one. A damaged payload counts as newer only if the number that it seems to have is believable and higher. So a record may land on the wrong side of it, though never of an intact one.
- **An old array that an earlier version has already converted** can't say which records have no known place. They're offered, and go by the numbers that it gave them: at the front of the list, in the order that the old quarantine read. Decline them if that won't do.
- **Damage to several anchors can lose a mark.** A list's three anchors each save how far `remove_first` has got, and the three of the free slots each save which of an old array's records have no known place. One copy is enough, and `open` and each vote write all three again. The patrol doesn't check them, so call `mend` now and then if a list is idle. And they're side by side, and if a saved array has lost all three, records that were too late are offered, and you may read them again or out of order. An old array's records with no known place are called too late if the free slots' copies are lost, and are offered if their list's are too. An array that an earlier version saved has only one copy, in the list's first anchor.
- **A lost write can offer you a record that you had removed,** if its slot goes back to holding it. Nothing tells it from one that you never removed, so decline it if you know better. That can happen to a record that's newer than its list's mark, and:
  - that you removed with `retain`
  - that you freed from quarantine, even if you then added a copy of it
  - that `remove_first` took while its payload was damaged
  - that `remove_first` took intact, if the array was then opened with every copy of the mark stale or damaged, as after a save that wrote other slots but not the anchors

## What can't be known about the order
- **A stale slot can bring a removed record back into its list,** if that's newer than the last one that `remove_first` took. The record that the slot should hold is lost. A gap is reported, unless the old record happens to be in order just where the lost one was.
- **Two incomplete saves can make an intact record of one that you discarded,** if the first wrote its payload and the second only a later record's number, which is the same as it had. It's shown in that record's place, out of order, and nothing is reported.
- **A damaged payload's place can't be checked,** since its sequence number is under the same checksum. In a list it keeps the place that the links give it, while intact records are sorted around it. So if the links are wrong too, it may be out of order. The patrol may also miss a ring that has no intact record, though `mend` doesn't.
- **In quarantine, a damaged payload goes by the number that it seems to have.** That's right if the damage missed the number, or was one flipped bit. If the number is one that no record could have, it stays beside a record that it's linked to, or else goes last.
- **Only a list's three anchors save how far `remove_first` has got.** If every copy is damaged when the array is opened, and wrong links had made `remove_first` pass over a record that no vote has found yet, that record can be shown late.

## Opening a saved array
**An array that any earlier version saved** opens with the same layout, and loses nothing. But its records keep their CRC-32C, and its weakness: if your readings each end with their own CRC-32C, a write over such a record that's partly lost can leave old and new readings in one intact payload. That ends once the record has been changed or removed, and the array saved in full. Don't go back to an earlier version, which would call the newer payloads damaged.

**An array from before records had sequence numbers** is mended as it's opened, and its lists and its quarantine read as they did, but that a damaged payload which the old version would have freed may be quarantined. Its records are numbered in that order, so any disorder that it already had stays. Those in its quarantine have no known place, so `put_back` leaves them there. They come before any that are quarantined later. From then on `bytes()` is in the new format, which is eight bytes a slot longer, and which the old version can't open.

**A file that has lost its end** is refused. Pad it with zeros to its full size, by `bytes.grow_to(layout.byte_size(), 0)`, and recover it as "Putting records back" shows. Each slot that was lost is quarantined as a damaged payload, even if it was free, so you only get that room back by freeing them. In the old format, the full size is `layout.slot_count() * (24 + max_payload)`.

**`open` refuses an array that doesn't have two linked headers with right checksums,** since it can't tell that from one with another layout. So it refuses one whose header checksums are all damaged, which a running arena mends. If you're sure of the layout, keep a copy, and then do one of these:
- Copy the array into the `bytes()` of a new arena, and call `mend`.
- If it's in the old format, it won't fit there. Take the first 16 bytes of the slots `3 * lists + 1` and `3 * lists + 2` of a new arena, write them over the first 16 of the same slots in your array, and open that. Those slots hold no record. An old slot has `24 + max_payload` bytes.

**Findings aren't saved,** so the first `patrol` or `mend` after `open` reports the whole saved quarantine, once, with the reason `:already_there`.

## What's proved
### Whatever the bytes contain
- No call goes outside the array.
- Reading a list or the quarantine, `patrol`, `mend`, `put_back` and `change` all end. They don't panic, unless your visitor does, the list isn't in the layout or memory runs out.
- Reading, `patrol`, `mend` and `put_back` never alter a record's payload or sequence number.
- The record that `remove_first` picks, if it's intact and has a number, is newer than its list's mark. That the mark is the last record taken, and that it's saved and read back, are only tested.
- `append` never writes over an intact record that hasn't been removed.
- A `change` that succeeds replaces just the bytes that you named, in an intact record that was added to that list. The record stays intact, with the same size and number, and no other payload or number is altered. One that fails, or has no bytes to write, alters none.

That removing a record spares the others is only proved under the conditions below.

### In a new arena, with one damaged field at a time
These rules hold from `new`, through any number of calls of `append`, `change`, `each`, `remove_first`, `retain` and `patrol`. Any one field of a header may be overwritten with any value, once the last such fault has been repaired. Any payloads and sequence numbers may be damaged too.

**They're only tested after `open`, and after the first vote.** `mend`, `put_back`, `each_quarantined` and `retain_quarantined` always hold a vote, even on a healthy array. The proofs also leave out worse damage: two damaged fields at once, a wrong link with a matching checksum, or a lost write that brings back an earlier record. The limits above give such cases that go wrong.

- `new` makes empty lists with room for `capacity` records.
- `append` adds its record at the end of its list, with a higher sequence number than the intact ones there. It fails only if the record is too long or there's no room.
- `remove_first` shows you the first record and removes it. `retain` asks about each record in order, and keeps just those that you accept.
- `each` shows exactly the list's records, in order.
- `change` succeeds or fails exactly as its table says. It holds no vote, adds, removes and moves no record, and leaves nothing to report unless it repairs the field. That leaves out a record whose payload a lost write has turned back into a free slot's, for which it holds a vote.
- None of these calls alters another record, or adds to the damage.
- `patrol` checks the next `count` slots, and the next call goes on from there. Among those, it repairs the damaged field and reports each damaged payload of a list. A damaged sequence number counts as a damaged payload, and not as a record that's out of order.
- `patrol` also reports the slot of any repair that it makes, and the findings that were waiting, and nothing else. That it names the right field, and that the other calls leave a finding for their repairs, are only tested.
- So after any write over one field, the list reads as it did, and a round of the patrol puts back every byte. That's `survive_damage` in proved.stet. The patrol changes no byte of a healthy array.

### Single steps of the mending
Beyond those conditions, only these steps are proved. That the mending as a whole keeps every record, and keeps the order, is only tested.
- **Rebuilding a header from its neighbors.** If just one field of the array's headers is damaged, and it's outside the quarantine, it's worked out as exactly what it was. With more damage, any answer agrees with either the header's links or its checksum. A vote doesn't use this step.
- **Counting votes.** A candidate wins exactly when it has two or more, and leads all the others. If the best two are level, neither wins. Gathering the votes, checking that a checksum backs the winner, and then relinking or quarantining are only tested.
- **Sorting the quarantine.** Its intact records come in the order of their sequence numbers, if those are numbers that the arena has given out. That they always are, and that no record is left out, are only tested.
- **Merging records back into a list.** The new order has each of the list's records and each returning one, and no others. If both were in order, so are its intact records, whatever numbers the damaged ones seem to have. Choosing which records return, and writing their links, are only tested.

## What's only tested
Most of these run on arrays whose slots have been reused many times, with a ledger of every record.
- Each field of each header of some small arrays is set to every slot number and to values out of range, with and without a matching checksum. Reading, adding, changing and removing are undisturbed, the bytes come back exactly, and the patrol names the field. The bytes also come back after a vote or an `open`, and in quarantine unless the checksum matches the fault.
- After any history of cut saves, lost writes and damage, and then `mend`, one damaged field moves, frees and quarantines no record, whichever call finds it. Outside the quarantine, it's put back as it was. That holds with a matching checksum too, unless it calls a record free whose body was never saved, which leaves a gap.
- A record whose payload is damaged is shown and reported, whatever its own header goes back to, so long as no free slot links to it.
- Under any amount of random damage to headers, even with matching checksums, each record is in its own list or in quarantine, once. No slot is leaked, and each quarantine and each repaired field is reported. So is each damaged payload after a burst, in a list or in quarantine.
- Intact records are shown in order by `each`, `retain`, both quarantine calls, and `remove_first` from one call to the next. That's tried with lists linked in random orders, lost writes, forged headers, damaged numbers, and saving and opening in between. One round of `patrol(1)` then leaves each record in order, or reported and in quarantine, even if it was in a ring of its own.
- `put_back` asks, answers and places records as a slow model of its rules does, under wiped and forged headers, damaged payloads and numbers, lost writes and old arrays. The patrol then finds only damaged payloads. The answers are the same once the mended array has been saved and opened, with any one anchor wiped.
- `change` answers and writes as a slow model of its rules does, in arrays that have been mended after wiped and forged headers, damaged payloads and lost writes. It touches no other byte there, and adds no finding. Before they're mended its answers are the same, within the limit above. It holds no vote because of a quarantine, and a million changes take less than five times as long as adding the records.
- When part of an `append` or a `change` is lost, a payload that's shown as intact is the old one or the new one. That's tried with readings that carry six kinds of CRC.
- A change lasts through saving, opening, quarantine and putting back, and works in an array from before sequence numbers.
- If one slot goes back to any earlier contents, a gap is reported in just the lists whose slots or order that changes. One is also reported whenever a list has been linked in another order.
- After cut saves, lost writes and damage, `each`, `retain`, `remove_first` and `change` never get an intact record that the array's marks say was taken. The marks are read by `open` and by each vote, so if you copy other contents into `bytes()`, call `mend`.
- A saved quarantine is reported in the first round after `open`, and not in the second.
- The order is kept under every two wrong links in a list of six, and every three in a list of three, with or without matching checksums.
- The order holds past 2^32 records. The gate starts the numbers just short of that, and slow/many_records.stet adds them all, in about five minutes.
- No flipped bit of some small arrays moves a record or quarantines one, in a list or in quarantine.
- The arrays in the tests that earlier versions saved read as they did, and randomly damaged ones in the old format lose no record. Both ways round a refusal work, and so does padding a file that has lost its end.
- When every link puts quarantined records in a list, those with one damaged field stay in quarantine, whichever call meets them. So do those with no known place, whatever their headers say.
- No three wrong links bring a record back from quarantine, in an array of three records.
- Wherever two links agree on a shortcut, to a record or to the end of the list, neither repair is made, and the records in doubt are quarantined.
- A burst of damage never loses the records that it doesn't touch. If its bits are all zeros or all ones, they stay in their lists when no slot has been reused, or when there's one list and it's drained oldest first. Otherwise one burst can cut a list in several places, and the records between the cuts go to quarantine. A burst of small integers can look like links, and on rare occasions sends a whole list there.
- A vote stays quick when the links of 20,000 records repeat a pattern, and so does checking the order when their numbers are damaged.
- A record stays in its list if the visitor of `remove_first` fails.
- A program that imports the package can be proved. test/importer.sh tries the examples above, and each call by itself.

## What's checked as it runs
- A payload is only called intact if its checksum matches, on every read. That's 32 bits of its XXH64, with the sequence number mixed in. It isn't a CRC, so it makes no difference whether your readings carry their own. The CRC-32C that earlier versions wrote is accepted too, so random damage gets past twice in 2^32. Nothing here stops deliberate tampering, or is sure to notice a slot that goes back to valid older contents with the same links.
- Adding and removing check the links again after a vote, and panic if those are still wrong, which no test has seen. A list number outside the layout panics too, and so does `append` once the 2^64 sequence numbers have run out.
