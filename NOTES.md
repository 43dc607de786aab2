# Notes

## Open questions about the spec
- Should an id from another queue be refused? Today it isn't. If two queues each begin with an insertion at time 1, the first one's id withdraws the second one's item, with no error. Going back to a saved copy of a queue does the same to the ids given since. To tell queues apart, `new` would have to take a name from the caller, or use random numbers, which every importer would have to grant. Neither would tell a copy from its original, unless copying became a call too.
- Should a NaN be refused? Today it isn't, since a comparison alone can't tell it from a tie. With `<` on floats, the items 5, NaN and 1 have 5 as their minimum. After insertions at times 10 and NaN, a removal at time 5 is accepted, and it stays when the NaN is withdrawn. To refuse one, items and times would need `==`, or `new` would have to take a test for them.
- The spec asks for "a fixed rule" for ties, and doesn't say which. Operations at equal times happen in the order they were recorded. Of equal items, the one whose insertion is earlier in the history is removed first.
- The spec says that the present changes by exactly one item. Equal items count as different items here, so a change names the insertion that its item came from.

## Rules that must always hold
1. The queue holds exactly what I'd get by replaying my amended history from the start.
2. Each amendment that's accepted makes exactly one item enter or leave the present queue, and tells me which.
3. An amendment is refused exactly when it would leave some removal facing an empty queue, or when it withdraws something that isn't in the history.
4. An amendment that's refused changes nothing.
5. In the queue that gave it, an id only ever withdraws the operation that it was given for, and only once.
6. An amendment takes time logarithmic in the history's length, whatever order my records arrive in.

## Other rules
- The queue has no clock. The present is whatever follows the last operation, so one with a time far in the future counts at once.
- The history is never trimmed, so an item's memory is held until its insertion is withdrawn, even after it's been removed.
- The queue may keep a copy of an operation's time after that operation is withdrawn, and may still compare other times with it.
