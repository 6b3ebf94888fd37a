# mending
This package keeps lists of records in one fixed array of bytes, and mends them when their links are damaged. It's for a logger that runs for months, where one corrupted link would otherwise cost the whole list. One damaged link is always restored. When worse damage leaves a record's place in doubt, the package doesn't guess. It sets the record aside, and tells you.

## Logging and recovering
Add the package to a Stet program with `stet add PATH/TO/THIS/FOLDER lab/mending`. This program logs five readings and saves them. Then it damages the file, opens it, and gets all five back.

```stet
import io
import lab/mending { Arena, Layout }

// The layout isn't saved in the array, so the program has to keep it.
const layout = Layout { lists: 1, capacity: 100, max_payload: 16 }
const readings = 0

fn log_and_save() {
  var arena = Arena.new(layout)
  for degrees in 20..25 {
    _ = arena.append(readings, "{degrees} C")

    // Each patrol checks a few more slots, and reports any damage.
    for finding in arena.patrol(4) { Console.print("{finding}") }
  }

  io.save("readings.log", arena.bytes())
}

fn open_and_drain() {
  var arena = Arena.open(layout, io.read("readings.log"))
  for finding in arena.mend() { Console.print("{finding}") }

  // You're asked about each record that can go back to its list. This accepts them all.
  for recovery in arena.put_back((_list, _record) => true) {
    Console.print("slot {recovery.slot}: {recovery.outcome}")
  }

  // This frees the others, and is the last chance to copy them.
  arena.retain_quarantined((_list, _record) => false)

  while arena.remove_first(readings, record => match record.payload {
    :intact(bytes) => Console.print(bytes.utf8_lossy())
    :damaged(_) => Console.print("slot {record.slot} is damaged")
  }) {}
}

fn main() {
  log_and_save()

  // This stands in for a bad disk, and wipes the links of the second and third readings.
  var saved = io.read("readings.log")
  for slot in [7, 8] { saved[slot * layout.slot_size()..][..16].fill(0) }
  io.save("readings.log", saved)

  open_and_drain()
}
```
```text
list 0 may be missing records after slot 6
quarantined 1 record of list 0: too few links lead there
quarantined 1 record of list 0: too few links lead there
slot 7: put_back
slot 8: put_back
20 C
21 C
22 C
23 C
24 C
```
Since the program uses a file, run `stet needs src/main.stet --fix` once before you prove or release it. demo/main.stet shows damage while the logger is running.

Two things can cost you records, and are up to you:
- **Never save a new log over another.** Start a new file. Nothing tells two logs with one layout apart, so if a write is lost, the earlier log's records can join your list with nothing reported, or your own can all be taken for ones that you've already read.
- **Put records back before you go on draining.** `remove_first` passes over records that have been set aside with no sign, and once it has taken a newer one, they're too late for good. You can then only copy them. So call `put_back` after opening, and whenever the patrol reports a quarantine.

## The words on this page
- An **arena** owns the array, which is a row of equal **slots**. Its lists are numbered from 0, and share `capacity` slots for their records.
- A **record** stays in one slot until it's removed. Its **payload** is your bytes, and its **sequence number** says in what order it was added.
- A slot's **header** has four **fields**: a forward link, a link that skips back two records, its list's identity, and a checksum of those three. Its **body** has the payload, the sequence number and a checksum of its own. All that adds 32 bytes to `max_payload`, and slots.stet has the format.
- A record is **intact** if its body's checksum is right, and otherwise its payload is **damaged**.
- Each list is linked in a circle, or **ring**, and so are the free slots. A ring has three **anchors**, which are slots at the start of the array that never hold a record. So with one list, the first record gets slot 6.
- To **drain** a list is to take records from its front with `remove_first`. Its **mark** is the number of the last intact record that was taken, and each of its anchors saves a copy. `retain` sets no mark.
- The **quarantine** holds the records that have been set aside. Their payloads are untouched, and they use up their slots until you free them.
- A **finding** reports a repair, a damaged payload, a quarantine or a **gap**, which is a place where a list may be missing records.
- A write is **lost** if some bytes go back to what they held before, as when a save is cut short.

## The calls
| Call | What it does |
|-|-|
| `Arena.new(layout)` | It allocates the array, with every list empty. |
| `Arena.open(layout, bytes)` | It takes over a saved array, damaged or not. It refuses a wrong layout. |
| `bytes()` | It returns the array, for you to save. |
| `append(list, payload)` | It adds a record at the end, and returns its slot. It fails with `:too_long` or `:full`. |
| `each(list, visit)` | It shows you the records in order. |
| `remove_first(list, visit)` | It shows you the first record and removes it, unless `visit` fails. It returns false if the list is empty. |
| `retain(list, keep)` | It removes the records for which `keep` returns false. |
| `change(list, slot, offset, bytes)` | It writes over some bytes of a payload. |
| `patrol(count)` | It checks and mends the next `count` slots, and returns the findings. A round is `layout.slot_count()` slots, which includes the anchors and free slots. |
| `mend()` | It does the same for the whole array at once. |
| `each_quarantined(visit)`, `retain_quarantined(keep)` | They read and free the records in quarantine, in the order that they were added. |
| `put_back(accept)` | It returns the quarantined records that you accept to their lists. |

A damaged payload keeps its place in its list. You're given all of its slot's `max_payload` bytes, since its size is in doubt too. Some may be an earlier record's, because removing a record doesn't erase it.

Every call that follows links mends what it meets, and its findings wait for the next `patrol` or `mend`. Findings aren't saved, not even gaps. After `open`, the whole saved quarantine is reported once more, with the reason `:already_there`.

A list number outside the layout panics, and so does `append` once the 2^64 sequence numbers have run out.

### Putting records back
`put_back` mends the whole array first. For each record in quarantine, in order, it returns the slot and the first of these outcomes that applies. It only asks you about the last two, and all but the last stay in quarantine, in the order that they had.

| Outcome | Why |
|-|-|
| `:damaged` | Its payload isn't intact. |
| `:no_known_place` | Another intact record of its list has the same number, or it was in the quarantine of an array from before sequence numbers. |
| `:too_late` | It's no newer than its list's mark. |
| `:declined` | You said no. A later call asks again. |
| `:put_back` | It's in its list, with the slot, payload and number that it had, so this works in a full array. |

### Changing a record
`change` writes bytes into a payload, at an offset that counts from 0. The record keeps its slot, size, sequence number and place. The change isn't reported, and lasts through saving, opening, quarantine and putting back.

```stet
import lab/mending { Arena, Layout }

fn main() {
  var arena = Arena.new(Layout { lists: 1, capacity: 2, max_payload: 16 })
  first = arena.append(0, "- 21.5 C")
  _ = arena.append(0, "- 21.7 C")

  // The first reading has been sent, so this sets its status byte.
  arena.change(0, first, 0, "S")

  arena.each(0, record => if record.payload is :intact(bytes) { Console.print(bytes.utf8_lossy()) })
}
```
```text
S 21.5 C
- 21.7 C
```
**Slots are reused.** Once you've removed a record, its slot may hold a newer one of the same list, and a change would go to that.

A change that fails alters no payload, and gives the first of these reasons that applies. If it meets damaged links, it mends them first, and answers for the mended array.

| Reason | Why |
|-|-|
| `:no_such_record` | That list has no record in that slot. A record in quarantine doesn't count. |
| `:does_not_fit` | The offset is negative, or the bytes would go past the end of the payload as `each` shows it, even if its slot has room. Writing no bytes succeeds at any offset from 0 to that size. |
| `:damaged` | There are bytes to write, and the payload is damaged. A new checksum would pass the damage off as good. |

## How it mends
1. **One damaged field is rebuilt** from the records around it, in constant time. In quarantine, it's rebuilt from the header's own checksum.
2. **Anything worse goes to a vote** on what follows each record. The witnesses are the record behind, the candidate itself and the records ahead. A candidate needs two votes, and more than any other. A checksum has to back one of them, unless every link there agrees.
3. **If the vote is tied, or nobody has two votes,** just the records whose place is in doubt are quarantined. The list is joined up around them, and a gap is reported.
4. **The sequence numbers have the last word on the order.** Readers and the patrol compare them as they go, and hold a vote if two intact records are the wrong way round. The records are then sorted back into place. One that has been taken, or whose place a reader has gone past, is quarantined, and so are two with the same number. A gap is reported too, since a lost write looks the same, and would have cost you a record. Such a gap may be a false alarm, and its place is a guess.

This is the first of those at work:

```stet
import lab/mending { Arena, Layout }

fn main() {
  layout = Layout { lists: 1, capacity: 100, max_payload: 16 }
  var arena = Arena.new(layout)
  first = arena.append(0, "21.5 C")
  _ = arena.append(0, "21.7 C")

  // A stray write lands on the first record's forward link.
  arena.bytes().store_le32(first * layout.slot_size(), 0xdead_beef)

  arena.each(0, record => if record.payload is :intact(bytes) { Console.print(bytes.utf8_lossy()) })
  for finding in arena.patrol(4) { Console.print("{finding}") }
}
```
```text
21.5 C
21.7 C
repaired the forward link of slot 6, in list 0
```

### Speed
With a million 40-byte records (72 MB), on one core of an ordinary server, it takes about 65 ns to append or change a record, 40 ns to read one, 70 ns to remove one and 25 ns to patrol one. Those times go by the size of the payload, and not by the length of the list. The first `append` to a new arena also looks through the array once.

A vote goes through the whole array, even if a patrol of four slots sets it off. For that array, it takes about 0.15 s and 60 MB. `mend`, `put_back` and the two quarantine calls always hold one, and no other call does on a healthy array. Putting back all million takes as long as three or four votes, and opening them from the old format about 0.2 s. test/large.stet measures these times.

## What's proved
The proofs assume that some unproved code in Stet's libraries works as its authors say, and that memory doesn't run out.

### Whatever the bytes contain
- No call goes outside the array.
- Reading a list or the quarantine, `patrol`, `mend`, `put_back` and `change` all end. They don't panic, unless your visitor does or the list isn't in the layout.
- Reading, `patrol`, `mend` and `put_back` never alter a record's payload or sequence number.
- The record that `remove_first` picks, if it's intact and has a number, is newer than its list's mark. That the mark is the last record taken, and that it's saved and read back, are only tested.
- `append` never writes over an intact record that hasn't been removed.
- A `change` that succeeds replaces just the bytes that you named, in an intact record that was added to that list. The record stays intact, with the same size and number, and no other payload or number is altered. One that fails, or has no bytes to write, alters none.

### In a new arena, with one damaged field at a time
These rules hold from `new`, through any number of calls of `append`, `change`, `each`, `remove_first`, `retain` and `patrol`. Any one field of a header may be overwritten with any value, once the last such fault has been repaired. Any payloads and sequence numbers may be damaged too.

**They're only tested after `open`, and after the first vote.** The proofs also leave out worse damage, such as two damaged fields at once, a wrong link with a matching checksum, or a lost write that brings back an earlier record.

- `new` makes empty lists with room for `capacity` records.
- `append` adds its record at the end of its list, with a higher sequence number than the intact ones there. It fails only if the record is too long or there's no room.
- `remove_first` shows you the first record and removes it. `retain` asks about each record in order, and keeps just those that you accept.
- `each` shows exactly the list's records, in order.
- `change` succeeds or fails exactly as its table says. It holds no vote, adds, removes and moves no record, and leaves nothing to report unless it repairs the field. That leaves out a record whose body a lost write has turned back into a free slot's.
- None of these calls alters another record, or adds to the damage.
- `patrol` checks the next `count` slots, and the next call goes on from there. Among those, it repairs the damaged field and reports each damaged payload of a list. A damaged sequence number counts as a damaged payload, and not as a record that's out of order.
- `patrol` also reports the slot of any repair that it makes, and the findings that were waiting, and nothing else. That it names the right field, and that the other calls leave a finding for their repairs, are only tested.
- So after any write over one field, the list reads as it did, and a round of the patrol puts back every byte. That's `survive_damage` in proved.stet. The patrol changes no byte of a healthy array.

### Single steps of the mending
- If just one field of the array's headers is damaged, and it's outside the quarantine, its neighbors give exactly what it was. With more damage, any header that they give agrees with either the stored links or the stored checksum. A vote doesn't use this step.
- A candidate wins a count exactly when it has two votes or more, and leads all the others. If the best two are level, neither wins. Gathering the votes, checking that a checksum backs the winner, and then relinking or quarantining are only tested.
- The quarantine's intact records come in the order of their sequence numbers, if those are numbers that the arena has given out. That they always are, and that no record is left out, are only tested.
- When records are merged back into a list, the new order has each of the list's records and each returning one, and no others. If both were in order, so are its intact records, whatever numbers the damaged ones seem to have. Choosing which records return, and writing their links, are only tested.

## What's only tested
Nothing else is proved, and in particular the mending as a whole isn't. The tests try every small fault in small arrays, and random histories of stray writes, wrong links with matching checksums, bursts of damage and lost writes. These are the main things that they check:
- Under any amount of damage to headers, each record is in its own list or in quarantine, once. No slot is leaked, and each repair, damaged payload and quarantine is reported.
- Every call shows intact records in order, even past 2^32 of them, and no list shows one that its mark says was taken.
- After any history and then `mend`, one damaged field moves, frees and quarantines no record.
- Where two repairs are supported, neither is made, and the records in doubt go to quarantine and stay there.
- `put_back` and `change` do just what slow models of their rules do.
- When part of an `append` or a `change` is lost, a payload that's shown as intact is the old one or the new one, even if its readings carry their own CRCs.
- Arrays that earlier versions saved read as they did.
- A vote stays quick when the links of 20,000 records repeat a pattern.
- A program that imports the package can be proved. test/importer.sh also runs the examples above.

Two things are checked as the package runs:
- A payload's checksum is checked on every read. It's 32 bits of XXH64, with the sequence number mixed in. The CRC-32C of earlier versions is accepted too, so random damage gets past twice in 2^32. Nothing here stops deliberate tampering.
- Adding and removing check the links again after a vote, and panic if those are still wrong, which no test has seen.

## Rarer cases
### Lost writes
- **A change can be undone unnoticed,** since its slot goes back to an intact record with the same number and links. If only part of the change is lost, the payload is damaged, even though the save before had it intact.
- **A removed record can come back,** if it's newer than its list's mark. That covers one that you removed with `retain`, freed from quarantine or took while its payload was damaged. If `put_back` offers it, decline it if you know better. If it comes straight back into its list, the record that its slot should hold is lost, and a gap is reported unless the old record happens to be in order there.
- **Two incomplete saves can make an intact record of one that you discarded,** if the first wrote its payload and the second only a later record's number, which is the same as it had. It's shown in that record's place, and nothing is reported.
- **A record whose body was never saved costs a vote** each time that you try to change it.

### Heavy damage
- **A mark is lost if all three copies are stale or damaged when the array is opened.** You may then be shown or offered records again, or out of order. The copies are side by side. Only `open` and votes read and renew them, so call `mend` now and then if a list is idle, and after you copy other contents into `bytes()`.
- **A record can leave quarantine by itself,** but only if two or more fields of its own header are damaged or stale. It then returns to its list, in its right order. One with no known place never does, unless it only shares its number, and its header had lost the quarantine by the time that the array was opened.
- **A damaged field in quarantine may not come back as it was,** if a cut save has left that header linked to a slot outside the quarantine. It may get another forward link, and be reported as the wrong field or as a new quarantine.
- **A burst of damage can quarantine records that it doesn't touch,** by cutting a list in several places. A burst of all zeros or all ones doesn't if no slot has been reused, or there's one list and it's only drained. A burst of small integers can look like links, and on rare occasions quarantines a whole list.
- **`change` only checks the slots around its record.** If wrong links agree there, it believes them until a vote is held. So it can change a record that's on its way to quarantine, and can mistake a damaged record for no record, or the other way round.

### The place of a damaged payload
A damaged payload's sequence number is in doubt too, so its place can't be checked.
- In a list, it keeps the place that the links give it, while intact records are sorted around it. The patrol may miss a ring of such records that has been cut out of its list, though `mend` doesn't.
- In quarantine, it goes by the number that it seems to have, which is right if the damage missed the number or was one flipped bit. If no record could have that number, it stays beside a record that it's linked to, or else goes last.
- A record that's put back may land on the wrong side of it. That record goes after every older intact one, and from there just before the first newer one, or else at the end. A damaged payload counts as newer only if the number that it seems to have is believable and higher.

### A file that `open` refuses
**A file that has lost its end** has the wrong size. Pad it with `bytes.grow_to(layout.byte_size(), 0)`, and recover it as usual. If the links that are left still place a lost slot, it's a damaged payload in its list, or is still free. Any other is quarantined as a damaged payload, even if it was free, so you only get that room back by freeing it.

**An array without two linked headers whose checksums are right** can't be told from one with another layout. If you're sure of the layout, keep a copy of the file, copy the array into the `bytes()` of a new arena, and call `mend`.

### Arrays from earlier versions
An array that any earlier version saved opens with the same layout, and loses nothing. Don't go back to an earlier version afterward, since it would refuse the array or call the newer payloads damaged.
- **Its records keep their CRC-32C.** If your readings each end with their own CRC-32C, a write over such a record that's partly lost can leave old and new readings in one intact payload. That ends once the record has been changed or removed, and the array saved in full.
- **It may have just one copy of each mark,** in the list's first anchor.

An array in the **old format**, from before sequence numbers, is mended and converted as it's opened, and each slot grows by eight bytes. It reads as it did, including any disorder, but a damaged payload that the old version would have freed may be quarantined.
- **The records in its quarantine have no known place,** and come before any that are quarantined later. The free slots' anchors save which they are. If all three copies are lost, those records are called too late, and if their list's mark is lost too, they're offered.
- **If an earlier version converted it,** nothing says which they are. They're offered, and go to the front of their list in the order that the old quarantine read. Decline them if that won't do.
- **If `open` refuses it,** note that an old slot has `24 + max_payload` bytes, so pad a short file to `layout.slot_count()` of those. It won't fit in a new arena. Instead, take the first 16 bytes of the slots `3 * lists + 1` and `3 * lists + 2` of a new arena, and write them over the first 16 of the same slots in your array.

### Testing and proving your own program
Your tests can hide a damaged link from its checksum with `mending.reseal`. If your program says `must only panic explicitly` and has several lists, test `arena.layout().lists` once after `new`, since the prover doesn't learn it from that call.
