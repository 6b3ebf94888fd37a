# Notes
README.md explains the words that are used here. There are no open questions.

## What must always hold
1. One damaged link never costs me a record or changes their order, and it's put back as it was. Once an array has been mended, whatever happened to it before, one damaged field of a header moves, frees and quarantines no record of a list.
2. Reading a list always ends and stays inside the array, whatever the bytes contain.
3. When the evidence supports two repairs, neither is made, and the records in question are quarantined.
4. A record that I haven't removed is either in its list or in quarantine, and is never written over, but for the bytes that I change.
5. A damaged payload is never handed to me as a good one. One that's partly old and partly new is as sure to be called damaged when my readings carry their own CRCs as when they don't, unless its checksum is still the one that an earlier version wrote.
6. The patrol tells me of every repair, damaged payload and quarantine, and leaves healthy bytes alone. By the end of one round, each intact record that I haven't removed is in its list, or is reported and in quarantine, even in an array that I've just opened.
7. A list keeps its records in the order that I added them. Whatever happens to the links, I never read its intact records in another order, in the list or in quarantine. In the list, that counts those that I've already taken from its front, and it never shows me one that the array says I've taken.
8. A list never shows me a record that has no known place. Two intact records with one number both leave their list, but a listed one stays while its twin is in quarantine, and then only the twin has no known place.
9. Opening a log that any earlier version saved costs me no record, even from before records had sequence numbers.
10. Putting back loses, doubles and alters no record, whatever the bytes contain. It moves exactly the intact records that have a known place, aren't too late and are accepted, each to its own list. A round of the patrol then finds nothing more to repair or quarantine.
11. A change alters only the bytes that I named, in the payload that I named. It adds, removes and moves no record, apart from what any call's mending would.

## Other rules
### Votes and gaps
- Two stretches of records that could go in either order count as two repairs. The sequence numbers don't break a tie.
- If a list is in pieces, one piece between its start and its end keeps its place, provided that it begins at a damaged slot and nothing in the list is disputed. So do two, if good links say that one begins the list and the other ends it. Otherwise they're quarantined.
- Where a tie is between a record and one further down the list, both are quarantined, along with those between them. Where it's between a record and the end of the list, so is the rest of the list.
- Where a link with a right checksum is beside a gap and gives another order, the records that it spans are quarantined, and so is any piece in the middle. Those at the start of the list on which every link agrees stay.
- Records that have been cut out into a ring of their own are quarantined, with no gap. The vote doesn't put them back.
- A gap is reported even where the damage took only a list's anchors.
- The sequence numbers give at most one gap for each list and vote. It's after the record that the links put before the first number that's out of order. Records that are sorted back into order are also reported as the links that were repaired.
- A reader looks one record ahead, so two neighbors that have only been swapped are put back before either is shown. `retain` checks the whole list first.
- One flipped bit, wherever it is, moves no record and quarantines none.

### Records and free slots
- An intact record is never put in another list or freed, even if every link says so. It's quarantined.
- A slot with a damaged payload is quarantined if no vote places it, or only its own header says where it belongs, even if it was free. It's free only if the free slots' links lead to it, and even then it's quarantined if their ring is in pieces and a list links to it too.
- A record whose body is still a free slot's, because it was never saved, is a damaged payload in its list. It's taken for a free slot, and leaves a gap, if more than one field around it is wrong, or its header says with a right checksum that it's free.
- Freed slots are reused oldest first.

### The quarantine
- The quarantine is one sequence for all the lists.
- If one of two records with the same number has just been shown, it stays in its list, and the other is quarantined because its place has been read past. Otherwise their reason is `:ambiguous`, as it is for any record that's sent back to quarantine. One from an old array's quarantine gets `:out_of_order` instead, if its header had lost that before the array was opened.
- If a quarantined record's header has more than one damaged field, and no list takes it, it's quarantined and reported again. An arena that has had the record in quarantine sees through one damaged field with a checksum to match, and keeps it there.
- A wrong forward link in quarantine with a matching checksum isn't repaired or reported, and can only move a record whose sequence number is destroyed.
- If opening an old array sends records to quarantine, they have no known place either. They're reported once, with the vote's reason.

### Findings
- The patrol goes through the slots in the array's order, and one call goes around at most once.
- Only the patrol and `mend` report a damaged payload. They do so on every round, until it's removed from its list or freed from quarantine. If it's removed before they get to it, only the visitor that removes it is told.
- Findings still come if their records have been put back or freed since.
- A saved quarantine gives one finding for each list that has records there, and one for the damaged payloads. A record with an undamaged header that a list still links to with both kinds of link, or one whose header no longer says that it's in quarantine, is reported by the vote instead, with the vote's reason.
- Neither the links that `put_back` writes nor the copies of a mark that are written again count as repairs. A record that's put back and later quarantined is reported again.

### Marks
- In an array from before sequence numbers, each list's mark starts at the last number that was given to the quarantine.
- Saving and opening changes none of `put_back`'s answers. Nor does damage to any one anchor, unless an earlier version saved the array, or the anchor is left from another log.
