# retroqueue
A priority queue whose history stays open to correction. You can add an insertion or a removal of the minimum at any time, or withdraw one that you recorded earlier. Each amendment tells you the one item that enters or leaves the present queue, in time logarithmic in the history's length.

Add it to a Stet project with `stet add PATH/TO/THIS/FOLDER local/retroqueue`.

```stet
import local/retroqueue { RetroQueue }

fn less(a: Int, b: Int) -> Bool { a < b }

fn main() {
  var queue = RetroQueue<Int, Int>.new(less, less)  // These compare items and times.
  _ = queue.insert(10, 5)                           // At time 10, insert 5.
  _ = queue.remove_min(30)                          // At time 30, it's removed.

  // A record from time 20 arrives late. The removal takes this 3, so the 5 is back.
  late = queue.insert(20, 3)
  if late.change is :entered(entry) { Console.print("{entry.item} entered") }

  // That record was a mistake, so the 5 was removed after all.
  if queue.withdraw(late.id) is :left(entry) { Console.print("{entry.item} left") }
}
```

demo/main.stet is a longer example, about a warehouse.

| Call | What it does |
|-|-|
| `new(item_before, time_before)` | Makes an empty queue, from two named functions that compare items and times. |
| `insert(time, item)` | Records an insertion, and returns its `id` and the `change`. |
| `remove_min(time)` | Records a removal of the minimum, and returns its `id` and the `change`. |
| `withdraw(id)` | Takes an operation out of the history, and returns the change. |
| `min()` | Returns the entry of the least item in the present queue, or none. |
| `has(id)` | Says whether that insertion's item is in the present queue. |
| `entries()` | Lists the present queue, in the order that it would be removed. |
| `size`, `is_empty()` | Say how many items the present queue holds. |

A change is `:entered(entry)` or `:left(entry)`. An entry has a copy of the `item`, and the `id` of its insertion, whose `time` you can read.

- **Refusals.** `remove_min` and `withdraw` fail with `:empty_queue` if some removal would then face an empty queue. `withdraw` fails with `:unknown_id` if the operation is already gone. A refusal changes nothing.
- **Ties.** Operations at equal times happen in the order they were recorded. Of equal items, the one whose insertion is earlier in the history is removed first.
- **Comparisons.** Each has to be a strict weak order, as a sort's does. `<` and `>` will do, but not `<=`, nor `<` on floats that may be NaN. Recording an operation panics if its item or time comes before itself, but no other mistake is caught.
- **Ids.** An id is never reused, but nothing ties it to one queue, so use it only with the queue that it came from.
- **Cost.** `size` and `is_empty` take constant time, `entries` takes O(log n) for each item that it lists, and the other calls take O(log n) at worst, for a history of n operations. In bench/main.stet, with Ints, an amendment took about 1 to 3 µs with a thousand operations, and up to about 10 µs with five million. The whole benchmark used about 200 bytes for each operation.

## What's proved and what's tested
These are proved for any history, with Ints as items and times, under any valid comparisons. They cover the calls that return.
- After each amendment, the queue holds exactly what a replay of the amended history leaves, with ties settled as above.
- Each accepted amendment makes exactly one item enter or leave, and reports that item.
- An amendment is refused with `:empty_queue` exactly when a removal in that replay would face an empty queue. A refusal changes nothing.
- An id withdraws the operation that it was given for. After that it's refused with `:unknown_id`, and it's never given again.
- `size` counts the present items, which is the number of insertions less the number of removals. `has` says whether an item is one of them, `min` returns the next to be removed, and `entries` lists them all, least first.
- The tree that holds a history of n operations has at most 2 log2(n + 1) levels.

These are only tested: that no call panics or runs forever, that `entries` lists equal items earliest first, and that other types work as Ints do. The tests compare every call with a separate replay, on generated amendments and on every run of five amendments in a small world, and check the contents of histories of 500,000 operations. The time that a call takes is only measured.

## How it works
The history is an AVL tree, in which each insertion is marked with whether its item is still in the queue. An amendment changes at most one other mark, and each node sums up enough of its subtree to find which. The method is from Demaine, Iacono and Langerman, "Retroactive data structures" (2007).

| Files | What they hold |
|-|-|
| retroqueue.stet | The interface, with its claims |
| internal/steps, amend, tree and picks | The terms, the three amendments, and the tree with its summaries |
| internal/replay | The definition of a replay, which the claims rest on |
| internal/levels, settled, exchange and chronology, and proved.stet | Proofs only |
