# Notes

## Rules that must always hold
1. The queue holds exactly what I'd get by replaying my amended history from the start.
2. Each amendment that's accepted makes exactly one item enter or leave the present queue, and tells me which.
3. An amendment is refused exactly when it would leave some removal facing an empty queue, or when it withdraws something that isn't in the history.
4. An amendment that's refused changes nothing.
5. So long as no two of my queues share a number, an id only ever withdraws the operation that it was given for, and only once, whichever queue I hand it to. A withdrawal that I've undone doesn't count.
6. An amendment takes time logarithmic in the history's length, whatever order my records arrive in.
7. A queue never says that it has an item whose id carries another number.
8. A queue accepts its own ids and gives the same changes, whatever its number is.
9. After an undo, the history and the present are exactly what they were when that trial opened.
10. A queue never gives the same id twice, whatever I undo.
11. A trial's difference is exactly what separates the present queue from the one when it opened.
12. What's in the way of an amendment is the earliest removal that would face an empty queue. Once I withdraw that removal, my amendment is accepted.
13. Forgetting never changes the present queue: it has the same entries, with the same ids, in the same order.
14. Right after I forget, the history is exactly the insertions of those entries.
15. The count of open trials is the number that I've opened and not yet ended.
16. So long as my function ends only the trials that it opens, `in_trial` leaves open exactly the trials that were open before it, whether it succeeds or fails.
17. If such a function fails, or I chose to undo, the history and the present are then exactly what they were before the call.

## Other rules
- Equal items count as different items, so a change names the insertion that its item came from.
- The queue has no clock. The present is whatever follows the last operation, so one with a time far in the future counts at once.
- The queue never forgets by itself, so an item's memory is held until its insertion is withdrawn or forgotten, even after it's been removed. A trial keeps a copy of each item that it forgot, or that its amendments withdrew or reported, until it's undone or the outermost trial ends.
- The queue may keep a copy of an operation's time after that operation is withdrawn or forgotten, and may still compare other times with it.
