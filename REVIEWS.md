# Reviews

## 2027-01-07, at ca6fc9c
**I found no bug,** with valid comparisons and a queue's own ids.

### What I tried
All of it ran from separate projects that import the package.
- About 5 million random calls against my own replay, with nested trials, forgetting, copies and what's in the way. Times were rising, falling, shuffled and tied, and histories reached 50,000 operations.
- The same with types that the proofs don't cover: records of texts, optionals, frozen variants, Moments, floats with both zeros, and 9 KB records. Some runs had a reversed comparison, or one with a stored argument. Shorter ones ran as JavaScript and as Wasm.
- The same on a queue as it passed 2^32 ids, where it begins to store them another way.
- The time of recording, what-ifs, forgetting and undoing that, on 25 shapes of history, with 10,000 insertions and with a million. None took over 4 µs on average for an operation or a what-if.
- A queue that forgets regularly, with late records and small trials. It stayed within 13 MB for both 1 and 20 million insertions.

### Known gaps that could hurt a user, for the owner to decide
README.md warns of each, and I saw each happen. The worst is first.
1. **Queues that share a number take each other's ids.** Make two queues with no number. Insert 5 at time 10 in one, and 99 at time 10 in the other. Given the 5's id, the second withdraws its 99, with no error. A numbered queue and its copy do the same, and a copy can't be given another number. Should `new` require a number, and should a copy be able to take a new one?
2. **One NaN under `<` gives wrong answers for other items, with no error.** After inserting 5, NaN and 1 in that order, `min` says 5. A NaN time also defeats a trial:
   - Insert 21 at time 2, remove at 2, insert 14 at 0, insert 5 at NaN, and remove at 3. The queue holds 21.
   - Open two trials, withdraw the 14, insert 20 at NaN, and undo the inner trial.
   - The queue now holds 14, and the outer trial's difference is empty. It should hold 21, or at least report that 14 entered and 21 left.

   Should a caller have a way to make the queue refuse such a value?
3. **Forgetting in a trial uses more memory, where the ticket says that it frees some.** The ticket's case 6 inside one open trial peaks at 1,380 MB, or 985 MB if it never forgets. With no trial it's at most 13 MB. `forget` returns the same counts, so a caller who has left a trial open gets no sign of it. This is the open question in NOTES.md.

## 2027-01-07, second review, at 144c8e6
**I found no bug.** I looked where the review above didn't, and didn't try its three gaps again.

### What I tried
All of it ran from separate projects that import the package.
- **Other builds.** About 4 million random amendments against my own replay, with trials, forgetting, copies and what's in the way. They ran with and without AVX-512, and shorter runs as a release, as JavaScript and under valgrind.
- **Other types** in those runs: empty records, Bools, bytes, 3-byte arrays, i128s, Maps, Boxes, a recursive variant, and the least and greatest Ints.
- **Long histories.** Two of 25 million operations, one with only three different items. Each matched a replay, and did so again after 5.5 million withdrawals in a trial, and after undoing those. Forgetting then kept the same entries, and took 5 s and 27 s.
- **An importer's work.** With its own types, `stet release` passes, with or without `must only panic explicitly`. So do `stet prove deps` and a claim that relies on `forget`'s. Two packages that each import this one can share its queues and ids. The compiler refused each try at changing or forging an id.
- **Hidden costs.** A comparison that holds a table of 4 million ranks is no slower than one with 1,000. Size doesn't slow a queue that's kept in a Map or a `Frozen`, nor a small trial inside a long one. Ids at regular strides don't slow an undo.
- **Memory.** With texts as items and times, trials and regular forgetting, 5 million insertions stayed within 13 MB. A hundred queues that each forgot a million operations at once took 37 MB in all.
- **Copies of one queue,** made in an open trial, gave the same answers on parallel threads and in tasks as they did one at a time.
- **Items of 1.5, 9 and 64 KB,** natively, as Wasm, as JavaScript and from Python. Only those of 64 KB met a limit: a thread's 512 KB stack, and Wasm's memory with 20,000 of them. README.md says to wrap such items in `Frozen`.

### More gaps that could hurt a user, for the owner to decide
I saw both happen. The worse is first.

4. **A failure can leave a trial open, and the caller's undo then ends the wrong one.** README.md says that a refusal leaves a trial open. But a failure passes up by itself, so a function that's written like its lost-packet example skips its own undo:
   - Insert 4 at time 1, withdraw it, and keep its id. Insert 6 at time 2.
   - Open a trial, and insert 99 at time 3.
   - Call a function that opens a trial, asks what's in the way of withdrawing that id, withdraws it and undoes the trial. It fails with `:unknown_id`. Catch that, and undo your trial.
   - The undo succeeds with an empty difference. The queue holds 6 and 99, where the caller expects just 6.

   A trial is still open, so this also leads to gap 3, and no call says how many are open. Should there be a call that runs a closure in a trial and always ends it, or should the example at least catch its failures?
5. **An id whose time is NaN isn't equal to itself,** even if times are compared by `ordered_bits()` as README.md advises. Insert 1.0 at time NaN. The id that `min` returns isn't `==` to the receipt's, so a caller who matches entries to stored ids misses it. The queue's own answers were right, and `has` and `withdraw` accept the id. README.md doesn't mention this. Is a warning enough?
