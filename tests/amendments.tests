// Examples of amendments, their refusals and ties, and the queries.
import retroqueue { Refusal }
import ./helpers { new_queue, shown }

test "a late insertion that a removal takes spares the item that it took before" {
  var queue = new_queue()
  expect shown(queue.insert(10, 5).change) == "+5 from 10"
  expect shown(queue.remove_min(30).change) == "-5 from 10"
  expect shown(queue.insert(20, 3).change) == "+5 from 10"
  expect shown(queue.insert(20, 4).change) == "+4 from 20"
  expect queue.size == 2
}

test "a late removal shifts each later one on to the next item" {
  var queue = new_queue()
  _ = queue.insert(10, 1)
  _ = queue.insert(30, 7)
  _ = queue.insert(30, 8)
  _ = queue.remove_min(40)
  _ = queue.insert(50, 0)
  expect shown(queue.remove_min(20).change) == "-7 from 30"
}

test "a removal is refused if it, or a later one, would face an empty queue" {
  var queue = new_queue()
  expect queue.remove_min(0) fails :empty_queue
  _ = queue.insert(10, 1)
  _ = queue.remove_min(30)
  _ = queue.insert(40, 2)
  expect queue.remove_min(each(5, 20, 35)) fails :empty_queue
  expect queue.size == 1
}

test "operations at equal times happen in the order they were recorded" {
  var queue = new_queue()
  _ = queue.insert(10, 5)
  expect shown(queue.remove_min(10).change) == "-5 from 10"
  expect shown(queue.insert(10, 3).change) == "+3 from 10"
}

test "of equal items, the earliest in the history is removed first" {
  var queue = new_queue()
  _ = queue.insert(20, 5)
  _ = queue.insert(10, 5)
  expect shown(queue.remove_min(30).change) == "-5 from 10"
  expect shown(queue.insert(5, 5).change) == "+5 from 10"
}

test "withdrawing a removal shifts each later one back by an item" {
  var queue = new_queue()
  for item in [1, 2, 3] { _ = queue.insert(10, item) }
  first = queue.remove_min(20)
  _ = queue.remove_min(30)
  expect shown(queue.withdraw(first.id)) == "+2 from 10"
}

test "withdrawing an insertion takes out its item, or the one that's removed in its place" {
  var queue = new_queue()
  one = queue.insert(10, 1)
  _ = queue.insert(11, 2)
  three = queue.insert(12, 3)
  _ = queue.remove_min(20)
  expect shown(queue.withdraw(three.id)) == "-3 from 12"
  expect shown(queue.withdraw(one.id)) == "-2 from 11"
}

test "an insertion that a removal depends on can only be withdrawn after it" {
  var queue = new_queue()
  insertion = queue.insert(10, 1)
  removal = queue.remove_min(20)
  _ = queue.insert(30, 2)
  expect queue.withdraw(insertion.id) fails :empty_queue
  expect shown(queue.withdraw(removal.id)) == "+1 from 10"
  expect shown(queue.withdraw(insertion.id)) == "-1 from 10"
}

expect "{Refusal.empty_queue}" == "a removal would face an empty queue"
expect "{Refusal.unknown_id}" == "the history has no operation with that id"

test "queries cover only the present" {
  var queue = new_queue()
  expect queue.is_empty() and queue.min() is none and queue.entries().is_empty()
  ids = [(10, 4), (20, 1), (5, 4), (15, 2)].map(((time, item)) => queue.insert(time, item).id)
  removal = queue.remove_min(17)
  expect not queue.is_empty() and queue.min()?.item == 1
  expect queue.entries().map(entry => (entry.id.time, entry.item)) == [(20, 1), (5, 4), (10, 4)]
  expect ids.map(id => queue.has(id)) == [true, true, true, false] and not queue.has(removal.id)
}
