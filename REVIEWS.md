# Reviews
These describe the commits that they name. The bugs 1 and 2 of each have since been fixed, and so has handing over the last record twice. README.md gives the other points as limits.

## 2027-01-08, at 182f945
I called the package from a program of my own, which isn't committed.
- 160,000 random histories of all the calls, with saves cut short, saves that wrote only some pages, stale bytes, bursts, flipped bits and misplaced copies. After each fault I checked the records against the raw bytes, and ran a copy with one more damaged field beside one without. There was no panic, no intact record was written over or left out, and no slot leaked.
- Five kinds of damage in a million records, in one list and in 65,535, and in 5,000 payloads of 65,535 bytes. Opening, patrolling, putting back and draining each took under half a second.
- `change` at the smallest and largest slots and offsets, and the gaps that README.md names.

Below, there's one list, `max_payload` is 4 and each letter is a record, so a slot has 36 bytes and the first record gets slot 6. A save that's "cut at n" has the first n bytes of the array, and the rest of the save before it.

### Bugs
**1. After a save is cut short, one flipped bit can quarantine an intact record.**
- Input: Capacity 8. Add a and b, and save. Add c, cut the save at 304, open it and `mend`. Add d to g. The list reads `a b ? d e f g`, where ? is damaged, and `mend` finds only that. Flip the low bit of byte 328, in d's skip link, and `mend`.
- Right answer: The link is repaired and the list reads as before, by SPEC.md, rule 1 and "One flipped bit, wherever it is, moves no record and quarantines none". That's what happens if the patrol gets there first, or if c's payload just has a flipped bit.
- It did: The list reads `a b e f g`, with a gap. d is quarantined ("too few links lead there"), and the damaged record is freed. After three calls of `remove_first`, d is `:too_late` for good. `each_quarantined` in place of `mend` quarantines d too. Flipping the low bit of byte 292 or 296 instead frees the damaged record, and d stays.

**2. One stale slot loses a record and puts a removed one in the list, and only repairs are reported.**
- Input: Capacity 6. Add a to f, and keep a copy of slot 7. Remove b and c with `retain`, and add g and h, so that the list reads `a d e f g h`. Write the copy over slot 7, as if the writes to it were lost. Then `mend`, or save, open and patrol.
- Right answer: g can't be saved, but a gap should say that a record may be missing, as it does if the slot goes back to being free. README.md only excuses a stale slot "with the same links", and both of these differ. It also says that a removed record is offered by `put_back`, where I can decline it.
- It did: The list reads `a b d e f h`. There are seven `:repaired` findings, no gap and no quarantine, so it looks like a full recovery. If a, b and c are taken by `remove_first` instead, b is quarantined, but h is lost with no gap either.

**3. Two incomplete saves can show a discarded record after a newer one, with no finding.** This is rare, since the second save has to write its later bytes and not its earlier ones.
- Input: Capacity 3. Add a, b and c, take two, add d, take one, add e, take one, and save. Add f and g, and cut the save at 244. Open it, `mend`, put back all, and free the damaged record that's left, which was g. Add h and i, so that the list reads `e h i`. Save only the bytes from 244 on, open that and `mend`.
- Right answer: `e h` and a damaged payload or a gap. g was added before h, so rule 7 forbids showing it after. It isn't a slot going back to valid older contents, since no save ever held an intact g.
- It did: The list reads `e h g`, all intact, and `mend` returns nothing.

**4. After a save is cut short, one damaged field in quarantine isn't put back as it was.** No record was lost by this.
- Input: Make the ticket's case 4 without its changes, up to wiping the four headers. Call `put_back` declining all, and again accepting only e, and save. Free g from quarantine, cut the save at 252, open it and `mend`. Flip the low bit of byte 396, 400 or 408, in f's header, and patrol a round.
- Right answer: That field is repaired and named, by rule 1 and "One damaged field in the header of a quarantined record is repaired".
- It did: For 396 it keeps the wrong forward link, and says that it "repaired the checksum". For the other two it reports f as newly quarantined, and changes its forward link.

### For the owner to decide
These look deliberate, or README.md names them. I saw each, and each could hurt.
- **The last record that was taken can be handed over twice.** Capacity 4. Add a, b and c, save, take a, and cut the save at 216. Once it's opened, `remove_first` gives a, b and c, and only repairs are reported. It's the same in a running arena if the slots from 6 on go stale. The saved mark says that a was taken, and `put_back` goes by "no newer than" the mark, but a list goes by "older than".
- **A logger that drains as it goes can make a quarantine too late before it hears of it.** In the ticket's case 4, drain the list straight after the headers are wiped. `remove_first` gives d and i with no sign, and all four intact records are then `:too_late`. They can still be copied from quarantine.
- **`change` can hold a whole vote on every call,** for a record whose body has gone back to being a free slot's. I added a million records to 65,535 lists, lost one 4 KB page in 20 of the first save, and recovered. Changing the 949,484 intact records took 52 ms. Being refused for the 440 damaged ones took 12 s.
- **A save that's cut short inside a changed record makes it a damaged one,** though the save before had it intact. So setting a status byte puts an old reading at risk again.
- **A change to a slot that has been reused goes to the newer record,** and succeeds. A caller that marks a reading as sent after removing it would mark an unsent one.

## 2027-01-08, at ad0da69
This looks where the review above didn't, and uses its words and its layout. The code is the same, so its bugs are still open. My programs aren't committed.
- Content that resembles the format: payloads with their own checksums, bursts of small integers, and one log saved over another.
- Over four million damaged arrays in the old format, each read by this version and by the one that wrote it, d2b50c7.
- One to three lists, under one to four bursts, two or three flipped bits, or three cut saves in a row. No intact record was out of order or in another list, and no finding named the wrong list after bursts or flips. No record that was in both saves, and never removed, was lost.
- One header wiped, stale or overwritten while the logger goes on, beside an undamaged twin. They only differed in arrays that had had a quarantine.
- A 4.6 GB array and one of 20 million records, which were mended and put back in 3 s and 12 s. Importers that say `must only panic explicitly` were proved.

### Bugs
**1. If readings carry their own CRC-32C, a half-written payload is handed over as intact.**
- Input: Capacity 1, `max_payload` 1,024. A frame is a u32 and then its CRC-32C, both little-endian. Add a record with the frames for 1000 to 1127, and save. Take it, and add one with the frames for 2000 to 2127. Save all but the sector 6656..7168, open that and `mend`.
- Right answer: A damaged payload, reported, by rules 5 and 6. Nobody tampered, and the slot hasn't gone back to valid older contents, since no record ever had these bytes.
- It did: `mend` returns nothing, and the payload is `:intact`, with the readings 2000 to 2036, 1037 to 1100 and 2101 to 2127.
- A cut save does it too. With `max_payload` 16, add the frames for 1 and 2, and save. `change` them to those for 3 and 4, and cut the save at 320. It opens as an intact 3 and 2, with no finding, though README.md says "If only part of the change is lost, the payload is a damaged one". If frame 2's own CRC is wrong to begin with, the damage is reported.

**2. An old array whose last save was cut short can open out of order, or lose a record from its list for good.**
- Input: With the package at d2b50c7, where a slot has 28 bytes, and capacity 2: add a and b, fill both their headers with zeros, `mend` and save. Free the quarantine, add c and d, and cut the save at 200. Open that with today's package.
- Right answer: The list reads `c` and the quarantine `b`, as the old version reads it, with or without a patrol or `mend` first. README.md says that an old array's "lists and its quarantine read as they did", and rule 7 forbids b after c.
- It did: The list reads `c b`, both intact, and still does after saving and opening. The quarantine is empty, and only two repairs are reported.
- With capacity 3, add a, b and c, wipe the headers of a and b, and go on in the same way, adding d and e. The old version's list reads `c`. Today's is empty, and c is in quarantine with `:no_known_place`, so README.md's recovery frees it, against rule 9.
- The first input in today's format, cut at 256, reads `b c`. That's in order, but b has left quarantine by itself, which NOTES.md says never happens.

**3. If a new log is saved over an earlier one, one lost write makes all its records too late.**
- Input: Capacity 100. Add and take a record 1,000 times, and save. Start again with `Arena.new`, add 100 records, and save over the first log, all but the sector 0..512. Open that, and recover as README.md shows.
- Right answer: The 92 intact records stay in the list or can be put back, since `remove_first` never took anything from this log. If that sector is zeros instead, the list keeps 91.
- It did: The list is empty and all 92 are `:too_late`, so the recovery frees them. If only slot 0 is left from the earlier log, all 100 are quarantined because "a later record had already been read", and are `:too_late`, though the other two anchors are right. NOTES.md says that damage to any one anchor changes none of `put_back`'s answers.

**4. One burst of small integers can quarantine a whole list that it doesn't touch.** It's rare, it's reported, and `put_back` brings the records back if it's called before a newer one is taken.
- Input: Capacity 20. Fill the list, and then 19 times take the first record and add another. Fill the bytes 0..220 with the u32 1, and `mend`.
- Right answer: The 19 untouched records stay. README.md says that they do "if there's one list and it's drained oldest first".
- It did: The list is empty, and all 20 are quarantined. With capacity 1,000,000 and 999,999 turns, all million are. With capacity 20 and two turns, the u32s 0 to 28 written from byte 188 quarantine 17 untouched records, where zeros there quarantine none.

### For the owner to decide
- **The patrol never checks the marks, so single faults add up there.** In the ticket's case 4, patrol after the headers are wiped, and take d and i. Flip the low bits of the bytes 28, 64 and 100, with a round of the patrol after each. Nothing is reported. After saving and opening, `put_back` returns e to h to the list, to be read after i. README.md names the loss of all three copies, but a logger that only patrols never renews an idle list's.
- **A file that's really cut short doesn't open.** README.md's recovery is for "a save that's cut short", but a file that lacks even its last byte gives `:wrong_size`, and README.md doesn't say to pad it. Padding with zeros works, but with 20 records in capacity 100, cut to 1,024 bytes, it gives 157 findings, and `append` says `:full` after three more until the 77 empty slots are freed from quarantine.
- **Nothing tells one log from another with the same layout.** Capacity 100. Save 50 records, start a new log with 20, and cut its save at 512. The list has 8 new records and then 41 of the earlier experiment's, with no gap reported between them.
