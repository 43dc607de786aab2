// Examples with unusual items and times, such as records, texts, floats and the extremes of Int.
import retroqueue { Entry, RetroQueue }
import ./helpers { Queue, less, new_queue, shown }

data Job { name: Text, urgency: Int }

fn more_urgent(a: Job, b: Job) -> Bool { a.urgency > b.urgency }

fn earlier_date(a: Text, b: Text) -> Bool { a < b }

test "items and times can be any type, in any order, and ids can be keys" {
  var queue = RetroQueue<Job, Text>.new(more_urgent, earlier_date)
  sweep = queue.insert("2027-01-04", Job { name: "sweep", urgency: 1 })
  _ = queue.remove_min("2027-01-06")
  leak = queue.insert("2027-01-05", Job { name: "fix the leak", urgency: 9 })
  expect queue.entries().map(entry => entry.item.name) == ["sweep"]
  expect Set.of([sweep.id, leak.id, sweep.id]).size == 2
}

fn greater(a: Int, b: Int) -> Bool { a > b }

test "if times are compared by >, a greater one is earlier" {
  var queue = Queue.new(less, greater)
  (a, r) = (queue.insert(30, 5).id, queue.remove_min(20).id)
  expect queue.obstacle_to_removal(40) == :itself and queue.obstacle_to_removal(25) == :removal(r)
  expect queue.insert(25, 3).change == :entered(Entry { id: a, item: 5 })
  queue.open_trial()
  (later, earlier) = (queue.insert(10, 7).id, queue.insert(15, 7).id)
  expect queue.trial_difference().entered.map(entry => entry.id) == [earlier, later]
  expect queue.entries().map(entry => (entry.item, entry.id.time)) == [(5, 30), (7, 15), (7, 10)]
}

fn by_ordered_bits(a: F64, b: F64) -> Bool { a.ordered_bits() < b.ordered_bits() }

test "a NaN disturbs no other item or time if floats are compared by their ordered bits" {
  var queue = RetroQueue<F64, F64>.new(by_ordered_bits, by_ordered_bits)
  for item in [5.0, F64.nan(), 1.0] { _ = queue.insert(10.0, item) }
  odd = queue.insert(F64.nan(), 2.0)
  expect queue.remove_min(5.0) fails :empty_queue
  expect queue.entries().map(entry => "{entry.item}") == ["1", "2", "5", "NaN"]
  expect queue.withdraw(odd.id) is :left(entry) and entry.item == 2.0
}

fn lower_bits(a: u64, b: u64) -> Bool { a < b }

test "a float time's id equals itself, and can be a key, if the time is its ordered bits" {
  time = each(F64.nan(), -F64.nan(), F64.infinity(), -0.0, 1.5)
  var queue = RetroQueue<Int, u64>.new(less, lower_bits)
  receipt = queue.insert(time.ordered_bits(), 1)
  least = queue.min() else panic("the 1 is there")
  expect least.id == receipt.id and Set.of([receipt.id]).has(least.id)
  expect "{F64.from_ordered_bits(least.id.time)}" == "{time}"
  expect queue.withdraw(least.id) is :left(entry) and entry.item == 1
}

test "the extremes of a type are ordinary items and times" {
  (low, high) = (Int.min_value(), Int.max_value())
  var queue = new_queue()
  _ = queue.insert(high, low)
  _ = queue.insert(low, high)
  expect shown(queue.remove_min(high).change) == "-{low} from {high}"
  expect shown(queue.remove_min(low).change) == "-{high} from {low}"
}
