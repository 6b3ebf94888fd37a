# Reviews

## 2027-01-08, at 182f945
I called the package from a program of my own, which isn't committed.
- 160,000 random histories of all the calls, with saves cut short, saves that wrote only some pages, stale bytes, bursts, flipped bits and misplaced copies. After each fault I checked the records against the raw bytes, and ran a copy with one more damaged field beside one without. There was no panic, no intact record was written over or left out, and no slot leaked.
- Five kinds of damage in a million records, in one list and in 65,535, and in 5,000 payloads of 65,535 bytes. Opening, patrolling, putting back and draining each took under half a second.
- `change` at the smallest and largest slots and offsets, and the gaps that README.md names.

Below, there's one list, `max_payload` is 4 and each letter is a record, so a slot has 36 bytes and the first record gets slot 6. A save that's "cut at n" has the first n bytes of the array, and the rest of the save before it.

### Bugs
**1. After a save is cut short, one flipped bit can quarantine an intact record.**
- Input: Capacity 8. Add a and b, and save. Add c, cut the save at 304, open it and `mend`. Add d to g. The list reads `a b ? d e f g`, where ? is damaged, and `mend` finds only that. Flip the low bit of byte 328, in d's skip link, and `mend`.
- Right answer: The link is repaired and the list reads as before, by SPEC.md, rule 1 and "One flipped bit, wherever it is, moves no record and quarantines none". That's what happens if the patrol gets there first, or if c's payload just has a flipped bit.
- It did: The list reads `a b e f g`, with a gap. d is quarantined ("too few links lead there"), and the damaged record is freed. After three calls of `remove_first`, d is `:too_late` for good. `each_quarantined` in place of `mend` quarantines d too. Flipping the low bit of byte 292 or 296 instead frees the damaged record, and d stays.

**2. One stale slot loses a record and puts a removed one in the list, and only repairs are reported.**
- Input: Capacity 6. Add a to f, and keep a copy of slot 7. Remove b and c with `retain`, and add g and h, so that the list reads `a d e f g h`. Write the copy over slot 7, as if the writes to it were lost. Then `mend`, or save, open and patrol.
- Right answer: g can't be saved, but a gap should say that a record may be missing, as it does if the slot goes back to being free. README.md only excuses a stale slot "with the same links", and both of these differ. It also says that a removed record is offered by `put_back`, where I can decline it.
- It did: The list reads `a b d e f h`. There are seven `:repaired` findings, no gap and no quarantine, so it looks like a full recovery. If a, b and c are taken by `remove_first` instead, b is quarantined, but h is lost with no gap either.

**3. Two incomplete saves can show a discarded record after a newer one, with no finding.** This is rare, since the second save has to write its later bytes and not its earlier ones.
- Input: Capacity 3. Add a, b and c, take two, add d, take one, add e, take one, and save. Add f and g, and cut the save at 244. Open it, `mend`, put back all, and free the damaged record that's left, which was g. Add h and i, so that the list reads `e h i`. Save only the bytes from 244 on, open that and `mend`.
- Right answer: `e h` and a damaged payload or a gap. g was added before h, so rule 7 forbids showing it after. It isn't a slot going back to valid older contents, since no save ever held an intact g.
- It did: The list reads `e h g`, all intact, and `mend` returns nothing.

**4. After a save is cut short, one damaged field in quarantine isn't put back as it was.** No record was lost by this.
- Input: Make the ticket's case 4 without its changes, up to wiping the four headers. Call `put_back` declining all, and again accepting only e, and save. Free g from quarantine, cut the save at 252, open it and `mend`. Flip the low bit of byte 396, 400 or 408, in f's header, and patrol a round.
- Right answer: That field is repaired and named, by rule 1 and "One damaged field in the header of a quarantined record is repaired".
- It did: For 396 it keeps the wrong forward link, and says that it "repaired the checksum". For the other two it reports f as newly quarantined, and changes its forward link.

### For the owner to decide
These look deliberate, or README.md names them. I saw each, and each could hurt.
- **The last record that was taken can be handed over twice.** Capacity 4. Add a, b and c, save, take a, and cut the save at 216. Once it's opened, `remove_first` gives a, b and c, and only repairs are reported. It's the same in a running arena if the slots from 6 on go stale. The saved mark says that a was taken, and `put_back` goes by "no newer than" the mark, but a list goes by "older than".
- **A logger that drains as it goes can make a quarantine too late before it hears of it.** In the ticket's case 4, drain the list straight after the headers are wiped. `remove_first` gives d and i with no sign, and all four intact records are then `:too_late`. They can still be copied from quarantine.
- **`change` can hold a whole vote on every call,** for a record whose body has gone back to being a free slot's. I added a million records to 65,535 lists, lost one 4 KB page in 20 of the first save, and recovered. Changing the 949,484 intact records took 52 ms. Being refused for the 440 damaged ones took 12 s.
- **A save that's cut short inside a changed record makes it a damaged one,** though the save before had it intact. So setting a status byte puts an old reading at risk again.
- **A change to a slot that has been reused goes to the newer record,** and succeeds. A caller that marks a reading as sent after removing it would mark an unsent one.
