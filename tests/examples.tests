import retroqueue { Id, Refusal, RetroQueue }
import ./helpers { less, new_queue, shown }

test "a late insertion that a removal takes spares the item that it took before" {
  var queue = new_queue()
  expect shown(queue.insert(10, 5).change) == "+5 from 10"
  expect shown(queue.remove_min(30).change) == "-5 from 10"
  expect shown(queue.insert(20, 3).change) == "+5 from 10"
  expect shown(queue.insert(20, 4).change) == "+4 from 20"
  expect queue.size == 2
}

test "a late removal shifts each later one on to the next item" {
  var queue = new_queue()
  _ = queue.insert(10, 1)
  _ = queue.insert(30, 7)
  _ = queue.insert(30, 8)
  _ = queue.remove_min(40)
  _ = queue.insert(50, 0)
  expect shown(queue.remove_min(20).change) == "-7 from 30"
}

test "a removal is refused if it, or a later one, would face an empty queue" {
  var queue = new_queue()
  expect queue.remove_min(0) fails :empty_queue
  _ = queue.insert(10, 1)
  _ = queue.remove_min(30)
  _ = queue.insert(40, 2)
  expect queue.remove_min(each(5, 20, 35)) fails :empty_queue
  expect queue.size == 1
}

test "operations at equal times happen in the order they were recorded" {
  var queue = new_queue()
  _ = queue.insert(10, 5)
  expect shown(queue.remove_min(10).change) == "-5 from 10"
  expect shown(queue.insert(10, 3).change) == "+3 from 10"
}

test "of equal items, the earliest in the history is removed first" {
  var queue = new_queue()
  _ = queue.insert(20, 5)
  _ = queue.insert(10, 5)
  expect shown(queue.remove_min(30).change) == "-5 from 10"
  expect shown(queue.insert(5, 5).change) == "+5 from 10"
}

test "withdrawing a removal shifts each later one back by an item" {
  var queue = new_queue()
  for item in [1, 2, 3] { _ = queue.insert(10, item) }
  first = queue.remove_min(20)
  _ = queue.remove_min(30)
  expect shown(queue.withdraw(first.id)) == "+2 from 10"
}

test "withdrawing an insertion takes out its item, or the one that's removed in its place" {
  var queue = new_queue()
  one = queue.insert(10, 1)
  _ = queue.insert(11, 2)
  three = queue.insert(12, 3)
  _ = queue.remove_min(20)
  expect shown(queue.withdraw(three.id)) == "-3 from 12"
  expect shown(queue.withdraw(one.id)) == "-2 from 11"
}

test "an insertion that a removal depends on can only be withdrawn after it" {
  var queue = new_queue()
  insertion = queue.insert(10, 1)
  removal = queue.remove_min(20)
  _ = queue.insert(30, 2)
  expect queue.withdraw(insertion.id) fails :empty_queue
  expect shown(queue.withdraw(removal.id)) == "+1 from 10"
  expect shown(queue.withdraw(insertion.id)) == "-1 from 10"
}

test "a withdrawn id doesn't reach an identical operation that's recorded later" {
  var queue = new_queue()
  first = queue.insert(10, 1)
  _ = queue.withdraw(first.id)
  second = queue.insert(10, 1)
  expect second.id != first.id
  expect queue.withdraw(first.id) fails :unknown_id
  expect queue.size == 1
}

test "a queue refuses another's id, and keeps its own item" {
  var milk = new_queue(1), eggs = new_queue(2)
  (m, e) = (milk.insert(10, 5).id, eggs.insert(10, 99).id)
  expect eggs.withdraw(m) fails :unknown_id
  expect not eggs.has(m) and eggs.has(e) and eggs.min()?.item == 99
  expect shown(milk.withdraw(m)) == "-5 from 10"
  expect shown(eggs.withdraw(e)) == "-99 from 10"
}

test "the ids of two queues differ, and say which they're from" {
  var milk = new_queue(1), eggs = new_queue(2)
  (m, e) = (milk.insert(10, 5).id, eggs.insert(10, 99).id)
  expect m != e and Set.of([m, e]).size == 2
  expect [m, e].map(id => (id.queue_number, id.time)) == [(1, 10), (2, 10)]
}

test "another queue's id is unknown, even where the queue's own would leave it empty" {
  var milk = new_queue(1), eggs = new_queue(2)
  (m, e) = (milk.insert(10, 5).id, eggs.insert(10, 99).id)
  (r, s) = (milk.remove_min(20).id, eggs.remove_min(20).id)
  expect eggs.withdraw(m) fails :unknown_id
  expect eggs.withdraw(e) fails :empty_queue
  expect eggs.withdraw(r) fails :unknown_id
  expect eggs.is_empty()
  expect shown(eggs.withdraw(s)) == "+99 from 10"
}

test "the ids in a change and from the queries carry the queue's number" {
  var queue = new_queue(7)
  a = queue.insert(10, 5).id
  _ = queue.remove_min(30)
  expect queue.insert(20, 3).change is :entered(entry) and entry.item == 5 and entry.id == a
  least = queue.min() else panic("the 5 is back")
  expect a.queue_number == 7 and least.id == a and queue.entries().map(entry => entry.id) == [a]
  expect shown(queue.withdraw(least.id)) == "-5 from 10"
  expect queue.is_empty()
}

test "any Int will do as a number, and a queue that's given none has 0" {
  numbers: List<Int> = [-1, 1 << 32, Int.min_value(), Int.max_value()]
  var queues = [new_queue()] + numbers.map(number => new_queue(number)), ids = List<Id<Int>>()
  for edit queue in queues { ids.push(queue.insert(10, 1).id) }
  expect ids.map(id => id.queue_number) == [0] + numbers
  for own, edit queue in queues {
    for other, id in ids {
      if other != own { expect queue.withdraw(id) fails :unknown_id }
    }

    expect shown(queue.withdraw(ids[own])) == "-1 from 10"
  }

  var unused = new_queue(6)
  for id in ids { expect unused.withdraw(id) fails :unknown_id }
}

test "a copy has the same number, and accepts the ids from before it was made" {
  var original = new_queue(3)
  a = original.insert(10, 5).id
  var copied = copy original
  expect shown(copied.withdraw(a)) == "-5 from 10"
  expect original.has(a) and not copied.has(a)
  expect copied.insert(10, 5).id.queue_number == 3
}

expect "{Refusal.empty_queue}" == "a removal would face an empty queue"
expect "{Refusal.unknown_id}" == "the history has no operation with that id"

test "queries cover only the present" {
  var queue = new_queue()
  expect queue.is_empty() and queue.min() is none and queue.entries().is_empty()
  ids = [(10, 4), (20, 1), (5, 4), (15, 2)].map(((time, item)) => queue.insert(time, item).id)
  removal = queue.remove_min(17)
  expect not queue.is_empty() and queue.min()?.item == 1
  expect queue.entries().map(entry => (entry.id.time, entry.item)) == [(20, 1), (5, 4), (10, 4)]
  expect ids.map(id => queue.has(id)) == [true, true, true, false] and not queue.has(removal.id)
}

data Job { name: Text, urgency: Int }

fn more_urgent(a: Job, b: Job) -> Bool { a.urgency > b.urgency }

fn earlier_date(a: Text, b: Text) -> Bool { a < b }

test "items and times can be any type, in any order, and ids can be keys" {
  var queue = RetroQueue<Job, Text>.new(more_urgent, earlier_date)
  sweep = queue.insert("2027-01-04", Job { name: "sweep", urgency: 1 })
  _ = queue.remove_min("2027-01-06")
  leak = queue.insert("2027-01-05", Job { name: "fix the leak", urgency: 9 })
  expect queue.entries().map(entry => entry.item.name) == ["sweep"]
  expect Set.of([sweep.id, leak.id, sweep.id]).size == 2
}

fn by_ordered_bits(a: F64, b: F64) -> Bool { a.ordered_bits() < b.ordered_bits() }

test "a NaN disturbs no other item or time if floats are compared by their ordered bits" {
  var queue = RetroQueue<F64, F64>.new(by_ordered_bits, by_ordered_bits)
  for item in [5.0, F64.nan(), 1.0] { _ = queue.insert(10.0, item) }
  odd = queue.insert(F64.nan(), 2.0)
  expect queue.remove_min(5.0) fails :empty_queue
  expect queue.entries().map(entry => "{entry.item}") == ["1", "2", "5", "NaN"]
  expect queue.withdraw(odd.id) is :left(entry) and entry.item == 2.0
}

fn lower_bits(a: u64, b: u64) -> Bool { a < b }

test "a float time's id equals itself, and can be a key, if the time is its ordered bits" {
  time = each(F64.nan(), -F64.nan(), F64.infinity(), -0.0, 1.5)
  var queue = RetroQueue<Int, u64>.new(less, lower_bits)
  receipt = queue.insert(time.ordered_bits(), 1)
  least = queue.min() else panic("the 1 is there")
  expect least.id == receipt.id and Set.of([receipt.id]).has(least.id)
  expect "{F64.from_ordered_bits(least.id.time)}" == "{time}"
  expect queue.withdraw(least.id) is :left(entry) and entry.item == 1
}

test "the extremes of a type are ordinary items and times" {
  (low, high) = (Int.min_value(), Int.max_value())
  var queue = new_queue()
  _ = queue.insert(high, low)
  _ = queue.insert(low, high)
  expect shown(queue.remove_min(high).change) == "-{low} from {high}"
  expect shown(queue.remove_min(low).change) == "-{high} from {low}"
}
