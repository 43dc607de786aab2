# Notes

## Rules that must always hold
1. **The present.** The queue holds exactly what I'd get by replaying my amended history from the start.
2. **Changes.** Each amendment that's accepted makes exactly one item enter or leave the present queue, and tells me which.
3. **Refusals.** An amendment is refused exactly when it would leave some removal facing an empty queue, or when it withdraws something that isn't in the history. It then changes nothing.
4. **Ids.** A queue never gives the same id twice, whatever I undo. Whatever its number is, it accepts its own ids and gives the same changes, and it never says that it has an item whose id carries another number. So long as no two of my queues share a number, an id only ever withdraws the operation that it was given for, and only once, whichever queue I hand it to. A withdrawal that I've undone doesn't count.
5. **Time.** An amendment takes time logarithmic in the history's length, whatever order my records arrive in.
6. **What's in the way** of an amendment is the earliest removal that would face an empty queue. Once I withdraw that removal, my amendment is accepted.
7. **Open trials.** The count of open trials is the number that I've opened and not yet ended. So long as my function ends only the trials that it opens, `in_trial` leaves open exactly the trials that were open before it, whether it succeeds or fails.
8. **Undoing.** After an undo, the history and the present are exactly what they were when that trial opened. That includes the trial of `in_trial`, if such a function fails or I chose to undo.
9. **A trial's difference** is exactly what separates the present queue from the one when it opened.
10. **Forgetting** never changes the present queue: it has the same entries, with the same ids, in the same order. Right after I forget, the history is exactly the insertions of those entries.

## Other rules
- The queue has no clock. The present is whatever follows the last operation, so one with a time far in the future counts at once.
- Equal items count as different items, so a change names the insertion that its item came from.
- An item's memory is held until its insertion is withdrawn or forgotten, even after it's been removed. A trial keeps a copy of each item that it forgot, or that its amendments withdrew or reported, until it's undone or the outermost trial ends.
- The queue may keep a copy of an operation's time after that operation is withdrawn or forgotten, and may still compare other times with it.
