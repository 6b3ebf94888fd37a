# Notes

## Open questions
- **When does the evidence support two repairs?** SPEC.md doesn't say how to weigh it. Here three witnesses vote on what follows a record, and a repair needs two votes. Three votes beat two, and a tie is "two different repairs". So are two stretches of records that could go in either order.
- **Which records does a quarantine take?** Here it's only those whose place is in doubt. The rest of the list is joined up around them, so that a logger can go on logging. The other reading would freeze the whole list.

## What must always hold
1. One damaged link never costs me a record or changes their order, and it's put back as it was.
2. Reading a list always ends and stays inside the array, whatever the bytes contain.
3. When the evidence supports two repairs, neither is made, and the records in question are quarantined.
4. A record that I haven't removed is either in its list, in the order that I added it, or in quarantine. It's never written over.
5. A damaged payload is never handed to me as a good one.
6. The patrol tells me of every repair, damaged payload and quarantine, and leaves healthy bytes alone.
