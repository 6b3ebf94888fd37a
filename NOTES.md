# Notes

## Open questions
- **When does the evidence support two repairs?** SPEC.md doesn't say how to weigh it. Here three witnesses vote on what follows a record, and a repair needs two votes. A checksum has to back one of them, unless every link there agrees. Three votes beat two, and a tie is "two different repairs". So are two stretches of records that could go in either order, and a gap with a good link beside it that gives another order.
- **Which records does a quarantine take?** Here it's only those whose place is in doubt. The rest of the list is joined up around them, so that a logger can go on logging. The other reading would freeze the whole list.
- **Should a record carry a sequence number?** Its order is only in the links. So four or more wrong links that agree can break the order in rule 4, though they lose no intact record. Two lost writes can do that, and so, very rarely, can stray writes with no matching checksum. Seven links make a healthy list in another order. Ruling that out would take a new field, and so a new format for saved arrays.
- **May a patrol of a few slots hold a vote on the whole array?** SPEC.md has it check a few records per call. Here it does, until it meets damage that needs a vote, and that call then takes about 0.2 s for a million records. The alternative is to report the damage and leave it until `mend` is called.
- **Should the patrol find records that have been cut out into a ring of their own?** That takes six wrong links with matching checksums. The records are then in no list and aren't reported, against rules 4 and 6, until something holds a vote. The alternative is a vote in every round.
- **Should `open` have a way to insist?** It refuses an array that doesn't have two linked headers with right checksums, since it can't tell that from one with another layout. So it refuses one whose header checksums are all damaged, which a running arena mends. For now, copy such an array into the `bytes()` of a new arena.

## What must always hold
1. One damaged link never costs me a record or changes their order, and it's put back as it was.
2. Reading a list always ends and stays inside the array, whatever the bytes contain.
3. When the evidence supports two repairs, neither is made, and the records in question are quarantined.
4. A record that I haven't removed is either in its list, in the order that I added it, or in quarantine. It's never written over.
5. A damaged payload is never handed to me as a good one.
6. The patrol tells me of every repair, damaged payload and quarantine, and leaves healthy bytes alone.

## Other rules
- The patrol goes through the slots in the array's order, so its count includes free slots and the three anchors that each list and the free slots have. One call goes around at most once.
- A damaged payload keeps its place in its list, and is reported on every round until it's removed. So is one in quarantine, until it's freed. It's handed over as its slot's whole payload area, which may hold bytes of an earlier record, since removing a record doesn't erase it.
- Only the patrol and `mend` report a damaged payload. If its record is removed before they get to it, only the visitor that removes it is told.
- Findings wait in memory until a patrol or `mend` returns them. They aren't saved with the array, and nor is a gap. The quarantine is, and `open` doesn't report it again.
- A gap means that records may be missing there. It's also reported where the damage took only a list's anchors.
- If a list is in pieces, one piece between its start and its end keeps its place, provided that it begins at a damaged slot and nothing in the list is disputed. So do two, if good links say that one begins the list and the other ends it. Otherwise they're quarantined.
- Where a tie is between a record and one further down the list, both are quarantined, along with those between them. Where it's between a record and the end of the list, so is the rest of the list.
- Where a link with a right checksum is beside a gap and gives another order, the records that it spans are quarantined, and so is any piece in the middle. Those at the start of the list on which every link agrees stay.
- An intact record is never put in another list or freed, even if every link says so. It's quarantined.
- A slot with a damaged payload is quarantined if only its own header says where it belongs. If its neighbors say that it's free, it's free.
- A slot whose header and payload are both destroyed, and that no vote places, is quarantined even if it was free, since it might have held a record.
- Quarantined records use up capacity until they're freed. They never go back into a list by themselves.
- One damaged field in the header of a quarantined record is repaired. After worse damage the record is quarantined and reported again, and may then be read in another order. A wrong forward link there with a matching checksum changes that order unnoticed.
- Freed slots are reused oldest first, and a slot's number says nothing about the record that has it later.
