// Examples of what's in the way of an amendment, and of trials.
import retroqueue { Id, RetroQueue }

type Queue = RetroQueue<Int, Int>

fn less(a: Int, b: Int) -> Bool { a < b }

fn new_queue(number: Int = 0) -> Queue { RetroQueue<Int, Int>.new(less, less, number) }

fn items(queue: Queue) -> List<Int> { queue.entries().map(entry => entry.item) }

// A queue that runs empty twice. p is its first insertion, and r, s and t are its removals.
data Router { queue: Queue, p: Id<Int>, r: Id<Int>, s: Id<Int>, t: Id<Int> }

fn router() -> Router {
  var queue = new_queue()
  p = queue.insert(1, 4).id
  _ = queue.insert(2, 6)
  (r, s) = (queue.remove_min(3).id, queue.remove_min(4).id)
  _ = queue.insert(5, 2)
  t = queue.remove_min(6).id
  _ = queue.insert(7, 9)
  Router { queue, p, r, s, t }
}

test "what's in the way is the earliest removal that would face an empty queue" {
  Router { queue, p, r, s, t } = router()
  expect queue.obstacle_to_withdrawal(p) == s
  expect queue.obstacle_to_removal(2) == :removal(s) and queue.obstacle_to_removal(5) == :removal(t)
  expect queue.obstacle_to_removal(each(0, 4)) == :itself
  expect queue.obstacle_to_removal(7) is none and queue.obstacle_to_withdrawal(r) is none

  var other = new_queue(1)
  expect queue.obstacle_to_withdrawal(other.insert(1, 4).id) fails :unknown_id
  expect items(queue) == [9]
}

test "a queue with no history is in the way of any removal, and knows no id" {
  expect new_queue().obstacle_to_removal(0) == :itself
  expect new_queue().obstacle_to_withdrawal(router().p) fails :unknown_id
}

// A leaf ends either where the queue is empty or, with the padding, just before that removal.
test "the removal that's in the way is found wherever the queue runs empty" {
  var queue = new_queue(7), pairs = List<(Id<Int>, Id<Int>)>()
  padding = if each(true, false) { queue.insert(-1, 9999).id } else { none }
  for i in 0..2000 {
    pairs.push((queue.insert(2 * i, i).id, queue.remove_min(2 * i + 1).id))
  }

  if padding is some(id) { _ = queue.withdraw(id) }
  for i, (insertion, removal) in pairs {
    expect queue.obstacle_to_withdrawal(insertion) == removal
    expect queue.obstacle_to_removal(2 * i) == :removal(removal)
    expect queue.obstacle_to_removal(2 * i + 1) == :itself
  }
}
