# Reviews

## 2027-01-07, at ca6fc9c
**I found no bug,** with valid comparisons and a queue's own ids.

### What I tried
All of it ran from separate projects that import the package.
- About 5 million random calls against my own replay, with nested trials, forgetting, copies and what's in the way. Times were rising, falling, shuffled and tied, and histories reached 50,000 operations.
- The same with types that the proofs don't cover: records of texts, optionals, frozen variants, Moments, floats with both zeros, and 9 KB records. Some runs had a reversed comparison, or one with a stored argument. Shorter ones ran as JavaScript and as Wasm.
- The same on a queue as it passed 2^32 ids, where it begins to store them another way.
- The time of recording, what-ifs, forgetting and undoing that, on 25 shapes of history, with 10,000 insertions and with a million. None took over 4 µs on average for an operation or a what-if.
- A queue that forgets regularly, with late records and small trials. It stayed within 13 MB for both 1 and 20 million insertions.

### Known gaps that could hurt a user, for the owner to decide
README.md warns of each, and I saw each happen. The worst is first.
1. **Queues that share a number take each other's ids.** Make two queues with no number. Insert 5 at time 10 in one, and 99 at time 10 in the other. Given the 5's id, the second withdraws its 99, with no error. A numbered queue and its copy do the same, and a copy can't be given another number. Should `new` require a number, and should a copy be able to take a new one?
2. **One NaN under `<` gives wrong answers for other items, with no error.** After inserting 5, NaN and 1 in that order, `min` says 5. A NaN time also defeats a trial:
   - Insert 21 at time 2, remove at 2, insert 14 at 0, insert 5 at NaN, and remove at 3. The queue holds 21.
   - Open two trials, withdraw the 14, insert 20 at NaN, and undo the inner trial.
   - The queue now holds 14, and the outer trial's difference is empty. It should hold 21, or at least report that 14 entered and 21 left.

   Should a caller have a way to make the queue refuse such a value?
3. **Forgetting in a trial uses more memory, where the ticket says that it frees some.** The ticket's case 6 inside one open trial peaks at 1,380 MB, or 985 MB if it never forgets. With no trial it's at most 13 MB. `forget` returns the same counts, so a caller who has left a trial open gets no sign of it. This is the open question in NOTES.md.
