# retroqueue
This package is a priority queue whose history stays open to correction. You can add an insertion or a removal of the minimum at any time, or withdraw one that you recorded earlier. Each such *amendment* tells you the one item that enters or leaves the present queue, in time logarithmic in the history's length. A warehouse can use it to absorb stock records that arrive late, and a network simulator to explore what a lost packet changes.

## Getting started
Add it to a Stet project with `stet add PATH/TO/THIS/FOLDER local/retroqueue`. You choose the types of the items and the times, and give a comparison for each. This program prints `5 entered` and then `5 left`.

```stet
import local/retroqueue { RetroQueue }

fn less(a: Int, b: Int) -> Bool { a < b }

fn main() {
  var queue = RetroQueue<Int, Int>.new(less, less)  // These compare items and times.
  _ = queue.insert(10, 5)                           // At time 10, insert 5.
  _ = queue.remove_min(30)                          // At time 30, it's removed.

  // A record from time 20 arrives late. The removal takes this 3, so the 5 is back.
  late = queue.insert(20, 3)
  if late.change is :entered(entry) { Console.print("{entry.item} entered") }

  // That record was a mistake, so the 5 was removed after all.
  if queue.withdraw(late.id) is :left(entry) { Console.print("{entry.item} left") }
}
```

demo/main.stet is a longer example, about a warehouse.

## What you can rely on
It's proved that the queue always holds what a replay of its history would leave, and that each amendment reports the right item or is rightly refused. It's also proved that an undo restores the history, and that forgetting keeps the present items. The proofs are for Ints as items and times, with any valid comparisons.

Speed and memory are only tested. The tests also use texts, records and floats, but the rules aren't proved for your own types. [Proofs and tests](#proofs-and-tests) says exactly what's covered.

## The calls
| Call | What it does |
|-|-|
| `new(item_before, time_before, number = 0)` | Makes an empty queue, from two named functions that compare items and times. Its number can be any Int, and never changes. |
| `insert(time, item)` | Records an insertion, and returns its `id` and the `change`. |
| `remove_min(time)` | Records a removal of the minimum, and returns its `id` and the `change`. |
| `withdraw(id)` | Takes an operation out of the history, and returns the change. |
| `obstacle_to_withdrawal(id)` | Returns the id of the removal that's in the way of `withdraw(id)`, or none. |
| `obstacle_to_removal(time)` | Returns what's in the way of `remove_min(time)`: `:removal(id)`, `:itself` or none. |
| `forget()` | Drops every removal, and every insertion whose item isn't in the present queue, and returns how many operations that was. |
| `in_trial(ending, run)` | Runs a function in a new trial, and returns its answer. The `ending` is `:undo` or `:keep`. If the function fails, the trial is undone, and the call fails in the same way. |
| `open_trial()` | Opens a trial, inside any that are open already. |
| `trial_difference()` | Returns the entries that have `entered` and `left` the present queue since the trial opened. |
| `keep_trial()` | Ends the trial, and its amendments stay. |
| `undo_trial()` | Ends the trial, takes back its amendments, and returns what that made enter and leave. |
| `open_trial_count()` | Says how many trials are open. |
| `min()` | Returns the entry of the least item in the present queue, or none. |
| `has(id)` | Says whether that insertion's item is in the present queue. |
| `entries()` | Lists the present queue, in the order that it would be removed. |
| `size`, `is_empty()` | Say how many items the present queue holds. |

A change is `:entered(entry)` or `:left(entry)`. An entry has a copy of the `item`, and the `id` of its insertion, whose `time` and `queue_number` you can read.

## Amendments
**Ties.** Operations at equal times happen in the order they were recorded. Of equal items, the one whose insertion is earlier in the history is removed first.

**Refusals.** `remove_min` and `withdraw` fail with `:empty_queue` if some removal would then face an empty queue. `withdraw` fails with `:unknown_id` if the operation is already gone, or the id has another queue's number. A refusal changes nothing.

**What's in the way** is the earliest removal that would face an empty queue. Once you withdraw it, your amendment is accepted. `:itself` means that the new removal would be the first, and none means that the amendment would be accepted. Asking changes nothing, and fails with `:unknown_id` where `withdraw` would.

## Comparisons
Each comparison has to be a strict weak order, as a sort's does. `<` and `>` are valid, but not `<=`, nor `<` on floats that may be NaN.

Recording an operation panics if its item or time comes before itself, but **no other mistake is caught.** With a comparison that isn't valid, the queue may hold the wrong items, an undo may not take everything back, and a trial's difference may be wrong. One NaN can do that to other items, even after it's withdrawn. So if a float may be NaN, compare its `ordered_bits()`.

**An id whose time is NaN isn't `==` to itself,** however times are compared, so you'd miss it among your stored ids. The same goes for a time with a NaN inside it. To get round that, use the bits as the time: make a `RetroQueue<Item, u64>` that compares times by `<`, record at `time.ordered_bits()`, and read a time back by `F64.from_ordered_bits(id.time)`. Those ids work in sets and as keys too.

## Several queues, and copies
Every id carries its queue's number. If you keep several queues, give each its own number, and it refuses the others' ids.

```stet
import local/retroqueue { RetroQueue }

fn less(a: Int, b: Int) -> Bool { a < b }

fn main() {
  var milk = RetroQueue<Int, Int>.new(less, less, number: 1)
  var eggs = RetroQueue<Int, Int>.new(less, less, number: 2)
  id = milk.insert(10, 5).id
  _ = eggs.insert(10, 99)

  // This is the wrong queue, so it fails with :unknown_id, and the 99 stays.
  _ = eggs.withdraw(id) catch _ { Console.print("that id is from queue {id.queue_number}") }
}
```

Ids with different numbers are never equal, and `has` says false of one with another number. The number has no effect on order, ties or changes.

**Queues that share a number can't be told apart.** One may take the other's id for its own, and withdraw the wrong operation with no error. That includes all the queues that you give no number.

A copy of a queue has the same number, and accepts the ids from before it was made. Once both record more, they too can mistake each other's ids. So if you go back to a saved copy, drop the ids that you got since, or use a trial instead.

A copy has its own history and its own open trials. Forgetting in the original doesn't affect it, and each queue ends its own trials, even if the copy was made inside `in_trial`.

## Trials
To ask what a change would do, make it in a trial. `in_trial` runs your function in one, and then undoes or keeps it, as you choose. Here a router loses a packet.

```stet
import local/retroqueue { RetroQueue }

fn less(a: Int, b: Int) -> Bool { a < b }

fn main() {
  // Packets are the items, and a send is a removal.
  var router = RetroQueue<Int, Int>.new(less, less)
  packet = router.insert(1, 4).id
  _ = router.remove_min(2)
  _ = router.insert(3, 6)

  // Without that packet, the send at time 2 has nothing to take.
  _ = router.withdraw(packet) catch refusal { Console.print("refused: {refusal}") }

  difference = router.in_trial(:undo, (edit trial) => {
    if trial.obstacle_to_withdrawal(packet) is some(send) {
      Console.print("the send at time {send.time} is in the way")
      _ = trial.withdraw(send)
    }

    _ = trial.withdraw(packet)  // Now it's accepted.
    _ = trial.insert(5, 4)      // The packet arrives again later.
    trial.trial_difference()
  })

  // The packet and the send are back, with their old ids.
  for entry in difference.entered {
    Console.print("{entry.item} would be waiting")
    if not router.has(entry.id) { Console.print("{entry.item} isn't waiting after all") }
  }
}
```

Amendments and queries answer the same inside a trial, and a refusal leaves it open. Trials nest to any depth, and the calls apply to the innermost. What an inner one keeps is undone with the one around it.

**A difference** tells entries apart by id. Each list has the least item first, and of equal items the earliest in the history. An undo's difference is the trial's with the two lists swapped.

**An undo** puts back each operation that the trial withdrew or forgot, with its old id and its old place among equal times. The ids that the trial recorded are unknown from then on, and are never given again.

### With `in_trial`
Your function gets the queue itself, to amend or to ask anything. If it fails, with any type of failure, the trial is always undone. These calls nest, and mix with trials that you open by hand. Any trial that your function opened and left open is undone first, even with `:keep`.

**Leave it to `in_trial` to end its trial.** If your function ends the trial that it was given, the call ends none of your earlier trials in its place. So what the function kept stays, as does what it then amends outside a trial of its own, even if it fails or you chose `:undo`. Nor can the call take it back if your function assigns another queue to the one that it was given.

### By hand
**A failure leaves a trial open if you opened it by hand.** The failure passes up and skips your undo, so the what-if stays in the queue, and a caller's undo then ends that trial and not its own.

With none open, `trial_difference`, `keep_trial` and `undo_trial` fail with `:no_trial`, which is a `TrialError` and not a `Refusal`.

## Forgetting
The queue never forgets by itself, so its history grows until you call `forget`, as you might after a stock-take. **A late record can no longer reach what was forgotten,** so only forget once you won't correct the records of items that have gone.

```stet
import local/retroqueue { RetroQueue }

fn less(a: Int, b: Int) -> Bool { a < b }

fn main() {
  var stock = RetroQueue<Int, Int>.new(less, less)
  five = stock.insert(10, 5).id
  _ = stock.insert(20, 3)
  _ = stock.remove_min(30)  // This takes the 3.

  Console.print("{stock.forget()} operations dropped")
  if stock.has(five) { Console.print("the 5 still has its id") }

  // The removal at time 30 would have taken this 1 and spared the 3, but both are forgotten.
  if stock.insert(25, 1).change is :entered(entry) { Console.print("{entry.item} entered") }
}
```

Forgetting isn't an amendment, and no item enters or leaves. The present items' insertions keep their ids, their times and their places among equal times. A dropped operation's id is unknown, as a withdrawn one's is.

You can still record an operation at any time, however early. It's replayed with the history that's left, so it may make another change than it would have, or be refused.

**Forgetting in a trial frees no memory until the outermost trial ends,** since an undo has to bring back what it dropped. It answers just the same, and adds nothing to the difference. To save memory, forget when `open_trial_count()` is 0.

## Costs and limits
These are the costs for a history of n operations, and a trial of k amendments.

| Call | Time |
|-|-|
| `size`, `is_empty`, `min` and `open_trial_count` | Constant |
| An amendment, `has`, or asking what's in the way | O(log n) at worst |
| `entries` | O(log n) for each item that it lists |
| `forget` | O(log n), and as much again for each operation that it drops |
| `open_trial` and `keep_trial` | Constant, apart from growing or freeing a list now and then |
| `trial_difference` | O(k log k) |
| `undo_trial` | The same, and O(log n) for each amendment |
| `in_trial` | About the same as opening and ending its trials by hand |

The queue keeps copies of some items and times, so wrap a very large one in `Frozen`. From its first insertion it has room for 64 times, which is about 1 KB with Ints.

While a trial is open, the queue logs each amendment, in 72 bytes with Ints. It frees the log when the outermost trial ends. Each operation that's forgotten in a trial costs as much as one of its amendments, in both time and memory.

An amendment panics if the tree would need a twelfth level of branches, which takes over 100 billion operations, or once a queue has given 2^63 − 1 ids.

### Measured speed
Each figure is the median of five runs on one machine with AVX-512, where times drift by up to half. With only AVX2, the warehouse's stream takes about 10% longer.

| Load | Program in bench/ | Cost |
|-|-|-|
| A warehouse's three million amendments, mostly on time | warehouse.stet | 1.2 s and 161 MB, of which about 65 MB are the caller's ids |
| A record that's on time, in a history of a million | main.stet | 0.1 µs |
| A record at a random time, in a history of a million | main.stet | 1.0 µs |
| A withdrawal from that history | main.stet | 1.4 µs |
| 300,000 amendments, with texts as items and times | unusual.stet | 0.4 s |
| A new queue and four amendments, with Ints | unusual.stet | 0.3 µs |
| The same, with texts as items and times | unusual.stet | 1.7 µs |
| Asking what's in the way, and undoing a trial of two withdrawals, in a history of a million | what_if.stet | 2.2 µs by hand, and 2.5 µs by `in_trial` |
| Ten million operations on 1,000 items, forgetting after each 200,000 | stock_take.stet | 3.1 s and 7 MB, or 1.3 s and 310 MB if it never forgets |

The package is slow to compile. The first optimized build of a program with three types of queue takes about 35 s. Proving this whole folder with no cache takes about nine minutes on four cores, but an importer doesn't have to.

## Proofs and tests
### What's proved
These rules are proved of the queue that you import, for any history, **with Ints as items and times, and any valid comparisons.** `insert`, `remove_min` and `withdraw` are proved again for the texts and records in bench/ and demo/. The claims are in retroqueue.stet and proved.stet.
- **The present.** After each amendment, the queue holds exactly what a replay of the amended history leaves, with ties settled as above.
- **Changes.** Each accepted amendment makes exactly one item enter or leave, and reports that item.
- **Refusals.** An amendment is refused with `:empty_queue` exactly when a removal in that replay would face an empty queue. A refusal changes nothing.
- **Ids.** An id has its operation's time, and a queue never gives the same id twice, whatever is undone. In that queue it withdraws the operation that it was given for. While that operation is gone, it's refused with `:unknown_id`.
- **Numbers.** A queue's number never changes, and all of its ids carry it. Given an id with another number, `withdraw` fails with `:unknown_id`, and `has` says false. Nothing protects queues that share a number.
- **The same answers.** Neither a queue's number nor its open trials affect which amendments it accepts, or which items enter and leave.
- **What's in the way** is the earliest removal that would face an empty queue, and it's none exactly when the amendment would be accepted. Once you withdraw that removal, the amendment is accepted.
- **Trials.** After an undo, the history and the present are exactly what they were when that trial opened, however trials are nested and kept, and whatever they forgot. Opening or keeping one changes neither. Keeping, undoing and asking for the difference fail with `:no_trial` exactly when none is open, and then change nothing. `open_trial_count` is the number that have been opened and not yet ended.
- **`in_trial`** leaves open exactly the trials that were open before it. If the function fails, or you chose `:undo`, the history and the present are exactly what they were before the call. Otherwise they're what the function made them, less the trials that it left open. That's proved for a function that makes any run of amendments, forgetting, trials by hand and nested calls, that may fail at any point, and that ends only the trials that it opens. If it ends the one that it was given too, the same trials are still open afterward. None of these rules covers a function that assigns another queue to the one that it was given.
- **A difference** lists exactly the entries that the present queue has gained and lost since the trial opened, once each and in the order above. An undo lists in the same way what it made enter and leave.
- **Forgetting** leaves the same entries in the present queue, with the same ids and in the same order. The history is then exactly their insertions, in their old order, and the call returns how many operations it dropped. Each of those has an unknown id.
- **Queries.** `size` counts the present items, which is the number of insertions less the number of removals. `has` says whether an item is one of them, and `min` returns the next to be removed. `entries` lists them all, least first, with equal ones earliest first.
- **The tree stays shallow.** If it has h levels of branches, the history has at least 32 × 9^(h − 1) operations.
- **Every call ends,** if your comparisons do. None panics, unless a comparison panics or isn't strict, the history is too long (see Costs and limits), or the stack or memory runs out. For `in_trial`, that covers what it does before and after your function.

Even if a comparison isn't valid, it's proved that each amendment and each undo reports exactly what entered and left, that a refusal changes nothing, and that forgetting keeps the present entries and drops the rest.

`stet add` still tells you of the package's calls of `panic`, its guards and two loops that may not terminate, since it counts them without using the proofs. The last rule above covers them all.

### What's only tested
Time and memory aren't proved, apart from the tree's height. These scripts test them:
- test/work.py counts the work and the comparisons of 500 amendments, and limits their average to a multiple of log n. It uses histories of six shapes, of up to 64,000 operations. It does the same for forgetting, for each operation in the history.
- test/costliest.py limits the comparisons of every single amendment and query, as histories of those shapes grow to 40,000 operations and are withdrawn again. Nothing limits a single call's other work.
- Both of those also limit asking what's in the way, and undoing a trial of one withdrawal. test/work.py gives `in_trial` the same limit as such a trial. Their counts are the same on any machine, and their limits are about half as much again as the costliest shape needs.
- test/stock_take.py limits the time and the peak memory of bench/stock_take.stet. It's the only test that forgetting frees memory.
- test/what_if.sh times 100,000 small trials on a history of a million, both by hand and by `in_trial`, and runs trials that are 500,000 deep and a million amendments long.

That a trial's log is freed, and that the prefetching helps, were only measured by hand.

The other tests check the answers:
- They compare every call with a separate replay, on generated amendments and on every run of five amendments in a small world.
- They compare every answer with that of a plain version in tests/plain, which uses an AVL tree, on histories of many shapes, of up to 100,000 amendments with Ints and 55,000 with texts. The warehouse's stream is compared by a digest.
- They compare trials with saved copies of the replay and of the plain version, on histories of up to 50,000 amendments. Forgetting is compared with both, in and out of trials.
- They compare `in_trial` with the replay, on generated functions that nest, fail, and open and end any trials. That you get the function's own answer or failure is only tested, as is a function that ends one of your earlier trials.
- They check that changes, undos and forgetting still add up under a comparison that isn't valid.
- They check the contents of histories of 500,000 operations.
- That ids with different numbers are unequal is only tested, on pairs of queues with generated numbers and amendments.

## How it works
Each insertion in the history is marked with whether its item is still in the queue. An amendment changes at most one other mark, and a tree over the history sums up enough to find which. The method is from Demaine, Iacono and Langerman, "Retroactive data structures" (2007).

The tree is a B-tree. A leaf has up to 62 operations, and is searched with vector instructions. A branch has up to 31 children, and finds the one with the least kept or greatest removed item by a tournament. The newest operations wait in a leaf outside the tree, so an insertion that's on time seldom touches the tree.

The open trials share one log, which has each amendment's change and its inverse. A difference adds up the changes, and an undo makes the inverses, latest first. The queue first runs empty where the method would look for an item to take and finds none, so the removal that's in the way is the one just before that point.

`in_trial` tracks the fewest trials that are open while its function runs. That tells the trial that it gave from one that the function opened in its place.

Forgetting drops two operations at a time: the insertion of the greatest removed item, and the removal that then has nothing to take. That changes no other mark, and the tree merges its nodes as it shrinks. A trial logs the pair as two withdrawals.

| Files | What they hold |
|-|-|
| retroqueue.stet | The public types and calls, with their claims |
| retroqueue/ | Those calls' helpers, in a part for each job: amending, forgetting, `in_trial`, numbering ids and undoing |
| history.stet | Amending a history, dropping a pair from it, and finding where its queue runs empty |
| trials.stet and tally.stet | The open trials with their log, and the net effect of a run of changes |
| btree.stet, leaf.stet, tournament.stet and ids.stet | The tree and its parts |
| limits.stet | The panic for a history that's too long |
| internal/ | A history's steps, ids without their queue's number, and searching a mask |
| proofs/retroqueue_terms.stet and proofs/method/replay.stet | The definitions that the public claims rest on |
| The rest of proofs/method/ | Proofs about the method, on a plain list of steps |
| The rest of proofs/ | What each module keeps true, the lemmas that its code cites, and in found/ the proofs that Stet saved |
| proved.stet | Claims about two queues or several calls, and that a valid comparison exists |
| tests/, and the .tests files beside the tree's modules | The tests, with the plain version in tests/plain |
| test/ | The scripts that limit work, time and memory, and run this page's examples |
| bench/ and demo/ | The benchmarks, and the longer example |
