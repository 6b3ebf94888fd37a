# Notes

## Open questions
- **Should two records with one number both leave their list?** Neither has a known place, so by rule 15 both are quarantined. Free one, and the other can be put back. But a listed record stays while its twin is in quarantine, and if a twin's header loses the quarantine before the array is opened, nothing says that it was there.

## What must always hold
1. One damaged link never costs me a record or changes their order, and it's put back as it was.
2. Reading a list always ends and stays inside the array, whatever the bytes contain.
3. When the evidence supports two repairs, neither is made, and the records in question are quarantined.
4. A record that I haven't removed is either in its list, in the order that I added it, or in quarantine. It's never written over, but for the bytes that I change.
5. A damaged payload is never handed to me as a good one. One that's partly old and partly new is as sure to be called damaged when my readings carry their own CRCs as when they don't, unless its checksum is still the one that an earlier version wrote.
6. The patrol tells me of every repair, damaged payload and quarantine, and leaves healthy bytes alone.
7. Whatever happens to the links, I never read a list's intact records in another order than I added them, in the list or in quarantine. In a list, that counts those that I've already taken from its front.
8. An intact record that I haven't removed is in its list, or is reported and in quarantine, by the end of one round of the patrol, even in an array that I've just opened.
9. Opening a log that any earlier version saved costs me no record, even from before records had sequence numbers.
10. Putting back loses, doubles and alters no record, and moves only those that I accepted, each to its own list, whatever the bytes contain.
11. Every intact record that has a known place, isn't too late and is accepted goes back, and a round of the patrol then finds nothing more to repair or quarantine.
12. Of all my payloads, a change alters only the bytes that I named, in the record that I named.
13. A change adds, removes and moves no record.
14. Once an array has been mended, whatever happened to it before, one damaged field of a header moves, frees and quarantines no record of a list.
15. A list never shows me a record that has no known place, or one that the array says I've already taken.

## Other rules
- Three witnesses vote on what follows a record, and a repair needs two votes. A checksum has to back one of them, unless every link there agrees. Three votes beat two, and a tie is "two different repairs". So are two stretches of records that could go in either order, and a gap with a good link beside it that gives another order. The sequence numbers don't break a tie.
- A quarantine takes only the records whose place is in doubt, or has been read past. The rest of the list is joined up around them, so that a logger can go on logging.
- A patrol of a few slots holds a vote on the whole array when it meets damage that needs one. On a healthy array it never does.
- One flipped bit, wherever it is, moves no record and quarantines none. In a sequence number, it makes the payload a damaged one.
- The patrol goes through the slots in the array's order, so its count includes free slots and the three anchors that each list and the free slots have. One call goes around at most once.
- A damaged payload keeps its place in its list, and is reported on every round until it's removed. So is one in quarantine, until it's freed. It's handed over as its slot's whole payload area, which may hold bytes of an earlier record, since removing a record doesn't erase it.
- Only the patrol and `mend` report a damaged payload. If its record is removed before they get to it, only the visitor that removes it is told.
- Findings wait in memory until a patrol or `mend` returns them. They aren't saved with the array, and nor is a gap. They still come if their records have been put back or freed since.
- `open` leaves a finding waiting for each list that has records in the saved quarantine, and one for the damaged payloads there, with the reason `:already_there`. A record with an undamaged header that a list still links to with both kinds of link, or one whose header no longer says that it's in quarantine, is reported by the vote instead, with the vote's reason.
- A gap means that records may be missing there. It's also reported where the damage took only a list's anchors. It isn't reported for records that were in a ring of their own.
- Whenever mending moves a record, or takes it from a list into quarantine, because of its sequence number, it also reports a gap in that list. There's one for each list and vote, after the record that the links put before the first number that's out of order.
- If a list is in pieces, one piece between its start and its end keeps its place, provided that it begins at a damaged slot and nothing in the list is disputed. So do two, if good links say that one begins the list and the other ends it. Otherwise they're quarantined.
- Where a tie is between a record and one further down the list, both are quarantined, along with those between them. Where it's between a record and the end of the list, so is the rest of the list.
- Where a link with a right checksum is beside a gap and gives another order, the records that it spans are quarantined, and so is any piece in the middle. Those at the start of the list on which every link agrees stay.
- Records that a vote sorts back into order are reported as the links that were repaired, along with that gap.
- A reader looks one record ahead, so two neighbors that have only been swapped are put back before either is shown. A record that's older than one already shown is quarantined. `retain` checks the whole list first.
- The last intact record that `remove_first` took, and any older one, never appears in that list again. If a lost write brings one back, it's quarantined and reported, and is too late to put back. Removing with `retain` sets no such mark.
- Records in a ring of their own are quarantined. The vote doesn't put them back.
- An intact record is never put in another list or freed, even if every link says so. It's quarantined.
- A slot with a damaged payload is quarantined if only its own header says where it belongs. It's free only if the free slots' links lead to it, and even then it's quarantined if their ring is in pieces and a list links to it too.
- A record whose body is still a free slot's, because it was never saved, is a damaged payload in its list. It's taken for a free slot, and leaves a gap, if more than one field around it is wrong, or its header says with a right checksum that it's free.
- A slot whose header and payload are both destroyed, and that no vote places, is quarantined even if it was free, since it might have held a record.
- Quarantined records use up capacity until they're freed. One with no known place never enters a list. Any other stays until it's put back, so long as at most one field of its header is damaged, whatever its neighbors say. A checksum that matches the damage is a second field, though an arena that has had the record in quarantine sees through that.
- If the links put two intact records with the same number in a list, both are quarantined, unless one has just been shown or the other came from quarantine. Their reason is `:ambiguous`, as it is for any record that's sent back to quarantine. One from an old array's quarantine gets `:out_of_order` instead, if its header had lost that before the array was opened.
- The quarantine is one sequence for all the lists, in the order that its records were added.
- One damaged field in the header of a quarantined record is repaired, though it may not come back as it was if its forward link leads out of the quarantine. After worse damage the record is quarantined and reported again. A wrong forward link there with a matching checksum isn't repaired or reported, and can only move a record whose sequence number is destroyed.
- If opening an old array sends records to quarantine, they have no known place either. They're reported once, with the vote's reason.
- `put_back` mends the whole array, and answers for each record in quarantine, in reading order, with the first that applies: damaged, no known place, too late, declined, put back. It only asks about the last two, and all but the last stay in quarantine in the order that they had.
- A record has no known place if it was in the quarantine of an array from before sequence numbers, or while another intact record of its list has its number. In an array that an earlier version converted, the records go by their numbers.
- A record is too late if it's no newer than the last intact one that `remove_first` took from its list.
- A record that's put back keeps its slot, payload and number. It goes after every older intact record of its list, and from there just before the first newer record, or else at the end. A damaged payload is newer only if the number that it seems to have is believable and higher.
- The links that `put_back` writes aren't reported. What its mending finds waits for the patrol, and a later quarantine of the same record is reported again.
- Saving and opening changes none of `put_back`'s answers. Nor does damage to any one anchor, unless an earlier version saved the array, or the anchor is left from another log.
- The anchors keep copies of two kinds of mark: how far `remove_first` has got in each list, and which records have no known place. A list's mark starts at the latter. `open` and each vote read them, and write them all again. That isn't a repair, and isn't reported.
- `change` writes bytes into a record's payload, and the record keeps its slot, size, number and place. That isn't a repair, and isn't reported. It lasts through saving, opening, quarantine and putting back.
- A change that fails alters no record, and gives the first reason that applies: no such record in that list, doesn't fit, damaged. Writing no bytes succeeds at any offset from 0 to the payload's size. A damaged payload's size is taken to be the one that it's handed over with.
- A change that meets damaged links at its slot mends them first, as other calls do, and answers for the mended array. What that mending repairs, sorts or quarantines doesn't count under rule 13, and is reported even if the change then fails. On a healthy array it holds no vote, and its time doesn't grow with the list.
- Freed slots are reused oldest first, and a slot's number says nothing about the record that has it later.
