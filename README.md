# retroqueue
A priority queue whose history stays open to correction. You can add an insertion or a removal of the minimum at any time, or withdraw one that you recorded earlier. Each amendment tells you the one item that enters or leaves the present queue, in time logarithmic in the history's length.

Add it to a Stet project with `stet add PATH/TO/THIS/FOLDER local/retroqueue`.

```stet
import local/retroqueue { RetroQueue }

fn less(a: Int, b: Int) -> Bool { a < b }

fn main() {
  var queue = RetroQueue<Int, Int>.new(less, less)  // These compare items and times.
  _ = queue.insert(10, 5)                           // At time 10, insert 5.
  _ = queue.remove_min(30)                          // At time 30, it's removed.

  // A record from time 20 arrives late. The removal takes this 3, so the 5 is back.
  late = queue.insert(20, 3)
  if late.change is :entered(entry) { Console.print("{entry.item} entered") }

  // That record was a mistake, so the 5 was removed after all.
  if queue.withdraw(late.id) is :left(entry) { Console.print("{entry.item} left") }
}
```

demo/main.stet is a longer example, about a warehouse.

| Call | What it does |
|-|-|
| `new(item_before, time_before)` | Makes an empty queue, from two named functions that compare items and times. |
| `insert(time, item)` | Records an insertion, and returns its `id` and the `change`. |
| `remove_min(time)` | Records a removal of the minimum, and returns its `id` and the `change`. |
| `withdraw(id)` | Takes an operation out of the history, and returns the change. |
| `min()` | Returns the entry of the least item in the present queue, or none. |
| `has(id)` | Says whether that insertion's item is in the present queue. |
| `entries()` | Lists the present queue, in the order that it would be removed. |
| `size`, `is_empty()` | Say how many items the present queue holds. |

A change is `:entered(entry)` or `:left(entry)`. An entry has a copy of the `item`, and the `id` of its insertion, whose `time` you can read.

- **Refusals.** `remove_min` and `withdraw` fail with `:empty_queue` if some removal would then face an empty queue. `withdraw` fails with `:unknown_id` if the operation is already gone. A refusal changes nothing.
- **Ties.** Operations at equal times happen in the order they were recorded. Of equal items, the one whose insertion is earlier in the history is removed first.
- **Comparisons.** Each has to be a strict weak order, as a sort's does. `<` and `>` will do, but not `<=`, nor `<` on floats that may be NaN. Recording an operation panics if its item or time comes before itself, but no other mistake is caught.
- **Ids.** An id is never reused, but nothing ties it to one queue, so use it only with the queue that it came from.
- **Cost.** `size` and `is_empty` take constant time, `entries` takes O(log n) for each item that it lists, and the other calls take O(log n) at worst, for a history of n operations. In bench/main.stet, with Ints, an amendment took about 1 µs with a thousand operations and 1 to 10 µs with five million. The whole benchmark used about 200 bytes for each operation.

## What's proved and what's tested
Nothing is proved yet. The tests compare every call with a full replay, on generated amendments, on every run of five amendments in a small world, and on histories of 500,000 operations.
