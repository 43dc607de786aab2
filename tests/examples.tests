import retroqueue { Change, RetroQueue }

fn less(a: Int, b: Int) -> Bool { a < b }

fn new_queue() -> RetroQueue<Int, Int> { RetroQueue<Int, Int>.new(less, less) }

// Describes a change by its direction, its item and the time of that item's insertion.
fn shown(change: Change<Int, Int>) -> Text {
  match change {
    :entered(entry) => "+{entry.item} from {entry.id.time}"
    :left(entry) => "-{entry.item} from {entry.id.time}"
  }
}

test "a late insertion that a removal takes spares the item that it took before" {
  var queue = new_queue()
  expect shown(queue.insert(10, 5).change) == "+5 from 10"
  expect shown(queue.remove_min(30).change) == "-5 from 10"
  expect shown(queue.insert(20, 3).change) == "+5 from 10"
  expect shown(queue.insert(20, 4).change) == "+4 from 20"
  expect queue.size == 2
}

test "a late removal shifts each later one on to the next item" {
  var queue = new_queue()
  _ = queue.insert(10, 1)
  _ = queue.insert(30, 7)
  _ = queue.insert(30, 8)
  _ = queue.remove_min(40)
  _ = queue.insert(50, 0)
  expect shown(queue.remove_min(20).change) == "-7 from 30"
}

test "a removal is refused if it, or a later one, would face an empty queue" {
  var queue = new_queue()
  expect queue.remove_min(0) fails :empty_queue
  _ = queue.insert(10, 1)
  _ = queue.remove_min(30)
  _ = queue.insert(40, 2)
  expect queue.remove_min(each(5, 20, 35)) fails :empty_queue
  expect queue.size == 1
}

test "operations at equal times happen in the order they were recorded" {
  var queue = new_queue()
  _ = queue.insert(10, 5)
  expect shown(queue.remove_min(10).change) == "-5 from 10"
  expect shown(queue.insert(10, 3).change) == "+3 from 10"
}

test "of equal items, the earliest in the history is removed first" {
  var queue = new_queue()
  _ = queue.insert(20, 5)
  _ = queue.insert(10, 5)
  expect shown(queue.remove_min(30).change) == "-5 from 10"
  expect shown(queue.insert(5, 5).change) == "+5 from 10"
}
