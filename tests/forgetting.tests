// Examples of forgetting the settled past.
import retroqueue { Difference, Entry, Id }
import ./helpers { Queue, items, new_queue }

// A queue that holds a's 5 and c's 8, since the removal r took b's 3.
data Stock { queue: Queue, a: Id<Int>, b: Id<Int>, r: Id<Int>, c: Id<Int> }

fn stock() -> Stock {
  var queue = new_queue()
  (a, b) = (queue.insert(1, 5).id, queue.insert(2, 3).id)
  (r, c) = (queue.remove_min(3).id, queue.insert(4, 8).id)
  Stock { queue, a, b, r, c }
}

test "the present items keep their ids, and the dropped operations' are unknown" {
  Stock { queue: original, a, b, r, c } = stock()
  var queue = original
  expect queue.forget() == 2
  expect queue.entries() == [Entry { id: a, item: 5 }, Entry { id: c, item: 8 }]
  expect queue.withdraw(b) fails :unknown_id
  expect queue.withdraw(r) fails :unknown_id
  expect queue.obstacle_to_withdrawal(b) fails :unknown_id
  expect queue.withdraw(a) == :left(Entry { id: a, item: 5 })
}

test "a late record is replayed with the history that's left" {
  Stock { queue: original, a, .. } = stock()
  var queue = original
  _ = queue.forget()
  expect queue.remove_min(2).change == :left(Entry { id: a, item: 5 })
  expect queue.remove_min(3) fails :empty_queue
  expect queue.obstacle_to_removal(3) == :itself
  expect queue.insert(0, 1).change == :entered(Entry { id: a, item: 5 })
  expect queue.forget() == 2
  expect items(queue) == [5, 8]
}

test "an insertion that stays keeps its number, its time and its place among equal times" {
  var queue = new_queue(7)
  (a, b, c) = (queue.insert(20, 6).id, queue.insert(10, 6).id, queue.insert(10, 6).id)
  _ = queue.insert(10, 2)
  _ = queue.remove_min(10)
  expect queue.forget() == 2
  ids = queue.entries().map(entry => entry.id)
  expect ids == [b, c, a]
  expect ids.map(id => (id.queue_number, id.time)) == [(7, 10), (7, 10), (7, 20)]
  expect queue.remove_min(10).change == :left(Entry { id: b, item: 6 })
}

test "forgetting may drop nothing, or the whole history" {
  var queue = new_queue()
  expect queue.forget() == 0
  _ = queue.insert(1, 4)
  expect queue.forget() == 0
  _ = queue.remove_min(2)
  expect queue.forget() == 2
  expect queue.is_empty()
  expect queue.remove_min(9) fails :empty_queue
  receipt = queue.insert(5, 7)
  expect receipt.change == :entered(Entry { id: receipt.id, item: 7 })
}

test "a copy that was made before forgetting keeps its own history" {
  Stock { queue, b, r, .. } = stock()
  var original = queue
  var copied = copy original
  expect original.forget() == 2
  expect copied.withdraw(r) == :entered(Entry { id: b, item: 3 })
  expect items(original) == [5, 8]
}

test "a forgotten operation's id isn't given again" {
  var queue = new_queue()
  first = [queue.insert(1, 4).id, queue.remove_min(1).id]
  _ = queue.forget()
  second = [queue.insert(1, 4).id, queue.remove_min(1).id]
  expect not first.any(id => second.has(id))
  for id in first { expect queue.withdraw(id) fails :unknown_id }
}

test "an undo brings back what its trial forgot" {
  Stock { queue: original, a, b, r, .. } = stock()
  var queue = original
  queue.open_trial()
  expect queue.forget() == 2
  expect queue.trial_difference() == Difference { entered: [], left: [] }
  expect queue.withdraw(r) fails :unknown_id
  _ = queue.remove_min(5)
  expect queue.forget() == 2
  expect queue.trial_difference() == Difference { entered: [], left: [Entry { id: a, item: 5 }] }
  expect queue.undo_trial() == Difference { entered: [Entry { id: a, item: 5 }], left: [] }
  expect queue.withdraw(r) == :entered(Entry { id: b, item: 3 })
}

test "what an inner trial forgets stays forgotten, unless the one around it is undone" {
  Stock { queue: original, r, .. } = stock()
  var queue = original
  queue.open_trial()
  queue.open_trial()
  expect queue.forget() == 2
  queue.keep_trial()
  if each(true, false) {
    queue.keep_trial()
    expect queue.withdraw(r) fails :unknown_id
    expect queue.forget() == 0
  } else {
    _ = queue.undo_trial()
    expect queue.obstacle_to_withdrawal(r) is none and queue.forget() == 2
  }
}

test "what a function forgets stays forgotten if its trial is kept" {
  var queue = new_queue()
  (a, b, r) = (queue.insert(1, 5).id, queue.insert(2, 3).id, queue.remove_min(3).id)
  expect queue.in_trial(:keep, (edit trial) => trial.forget()) == 2
  expect queue.open_trial_count() == 0
  for id in [r, b] { expect queue.withdraw(id) fails :unknown_id }
  expect queue.withdraw(a) == :left(Entry { id: a, item: 5 })
}
