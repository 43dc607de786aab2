// Records ten million operations on a queue that never holds more than 1,001 items, forgets
// regularly, and checks each answer.
import retroqueue { RetroQueue }
import ./measure { check, less, report }

const items = 5_000_000
const in_stock = 1000
const items_between_stock_takes = 100_000

fn record_and_forget() {
  var queue = RetroQueue<Int, Int>.new(less, less)
  for i in 0..items {
    _ = queue.insert(2 * i, i)
    if i >= in_stock { _ = queue.remove_min(2 * i + 1) }
    if (i + 1) % items_between_stock_takes == 0 {
      check(queue.forget() == if i < items_between_stock_takes { 198_000 } else { 200_000 })
    }
  }

  last = List.filled_by(in_stock, at => items - in_stock + at)
  check(queue.entries().map(entry => entry.item) == last)
}

fn main() {
  report("Ten million operations, forgotten as they go", record_and_forget)
}
