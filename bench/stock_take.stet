// Records ten million operations on a queue that never holds more than 1,001 items, forgets
// regularly, and checks each answer.
import retroqueue { RetroQueue }

const items = 5_000_000
const in_stock = 1000
const items_between_stock_takes = 100_000

fn less(a: Int, b: Int) -> Bool { a < b }

fn check(is_right: Bool) {
  if not is_right { panic("an answer is wrong") }
}

fn main() {
  var queue = RetroQueue<Int, Int>.new(less, less)
  started = Clock.monotonic()
  for i in 0..items {
    _ = queue.insert(2 * i, i)
    if i >= in_stock { _ = queue.remove_min(2 * i + 1) }
    if (i + 1) % items_between_stock_takes == 0 {
      check(queue.forget() == if i < items_between_stock_takes { 198_000 } else { 200_000 })
    }
  }

  last = List.filled_by(in_stock, at => items - in_stock + at)
  check(queue.entries().map(entry => entry.item) == last)
  Console.print(
    "Ten million operations, forgotten as they go: {(Clock.monotonic() - started).ms()} ms"
  )
}
