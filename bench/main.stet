// Times amendments to a history of the length that's given, with its records arriving in several
// orders, and checks each result against a replay with a heap.
import random
import retroqueue { Id, RetroQueue }
import ./measure { check, less }

type Arrival = in_order | newest_first | all_at_once | shuffled

data Operation { id: Id<Int>, item: Int? }

// The operations have to be in the order they were recorded.
fn replay(operations: [Operation]) -> List<Int> {
  var heap = Heap<Int>()
  for operation in operations.sorted_by(each => each.id.time) {
    if operation.item is some(item) {
      heap.push(item, less)
    } else {
      _ = heap.pop(less) else panic("a removal that was accepted faces an empty queue")
    }
  }

  heap.into_list().sorted()
}

fn matches_replay(queue: RetroQueue<Int, Int>, operations: [Operation]) -> Bool {
  queue.entries().map(entry => entry.item) == replay(operations)
}

fn nanoseconds_each(since: MonotonicTime, count: Size) -> Int {
  (Clock.monotonic() - since).micros() * 1000 / count
}

fn run(arrival: Arrival, length: Size) {
  var queue = RetroQueue<Int, Int>.new(less, less), rng = random.new(1)
  var operations = List<Operation>()
  started = Clock.monotonic()
  while operations.size < length {
    time = match arrival {
      :in_order => operations.size
      :newest_first => -operations.size
      :all_at_once => 0
      :shuffled => rng.below(length)
    }

    if rng.below(5) < 3 {
      item = rng.below(length)
      operations.push(Operation { id: queue.insert(time, item).id, item })
    } else {
      // When the newest records come first, a removal before them all would always be refused.
      receipt = queue.remove_min(if arrival is :newest_first { time / 2 } else { time }) catch _ {
        continue
      }

      operations.push(Operation { id: receipt.id, item: none })
    }
  }

  recording = nanoseconds_each(started, length)
  check(matches_replay(queue, operations))

  // Withdraws every other operation, in random order.
  var chosen = List.filled_by(length.ceil_div(2), i => 2 * i), is_gone = List.filled(length, false)
  rng.shuffle(edit chosen)
  resumed = Clock.monotonic()
  for at in chosen {
    _ = queue.withdraw(operations[at].id) catch :empty_queue { continue }
    is_gone[at] = true
  }

  withdrawing = nanoseconds_each(resumed, chosen.size)
  var rest = List<Operation>()
  for at, operation in operations {
    if not is_gone[at] { rest.push(operation) }
  }

  check(matches_replay(queue, rest))
  Console.print("{arrival.name}: {recording} ns to record, {withdrawing} ns to withdraw")
}

fn main() -> u8 {
  if Env.args() is [argument] and argument.to_int() is some(length) and length > 0 {
    for arrival in Arrival.all { run(arrival, length) }
    return 0
  }

  Log.line("usage: bench LENGTH")
  2
}
