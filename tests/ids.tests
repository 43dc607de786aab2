// Examples of ids, and of the numbers that tell one queue's from another's.
import retroqueue { Id }
import ./helpers { new_queue, shown }

test "a withdrawn id doesn't reach an identical operation that's recorded later" {
  var queue = new_queue()
  first = queue.insert(10, 1)
  _ = queue.withdraw(first.id)
  second = queue.insert(10, 1)
  expect second.id != first.id
  expect queue.withdraw(first.id) fails :unknown_id
  expect queue.size == 1
}

test "a queue refuses another's id, and keeps its own item" {
  var milk = new_queue(1), eggs = new_queue(2)
  (m, e) = (milk.insert(10, 5).id, eggs.insert(10, 99).id)
  expect eggs.withdraw(m) fails :unknown_id
  expect not eggs.has(m) and eggs.has(e) and eggs.min()?.item == 99
  expect shown(milk.withdraw(m)) == "-5 from 10"
  expect shown(eggs.withdraw(e)) == "-99 from 10"
}

test "the ids of two queues differ, and say which they're from" {
  var milk = new_queue(1), eggs = new_queue(2)
  (m, e) = (milk.insert(10, 5).id, eggs.insert(10, 99).id)
  expect m != e and Set.of([m, e]).size == 2
  expect [m, e].map(id => (id.queue_number, id.time)) == [(1, 10), (2, 10)]
}

test "another queue's id is unknown, even where the queue's own would leave it empty" {
  var milk = new_queue(1), eggs = new_queue(2)
  (m, e) = (milk.insert(10, 5).id, eggs.insert(10, 99).id)
  (r, s) = (milk.remove_min(20).id, eggs.remove_min(20).id)
  expect eggs.withdraw(m) fails :unknown_id
  expect eggs.withdraw(e) fails :empty_queue
  expect eggs.withdraw(r) fails :unknown_id
  expect eggs.is_empty()
  expect shown(eggs.withdraw(s)) == "+99 from 10"
}

test "the ids in a change and from the queries carry the queue's number" {
  var queue = new_queue(7)
  a = queue.insert(10, 5).id
  _ = queue.remove_min(30)
  expect queue.insert(20, 3).change is :entered(entry) and entry.item == 5 and entry.id == a
  least = queue.min() else panic("the 5 is back")
  expect a.queue_number == 7 and least.id == a and queue.entries().map(entry => entry.id) == [a]
  expect shown(queue.withdraw(least.id)) == "-5 from 10"
  expect queue.is_empty()
}

test "any Int will do as a number, and a queue that's given none has 0" {
  numbers: List<Int> = [-1, 1 << 32, Int.min_value(), Int.max_value()]
  var queues = [new_queue()] + numbers.map(number => new_queue(number)), ids = List<Id<Int>>()
  for edit queue in queues { ids.push(queue.insert(10, 1).id) }
  expect ids.map(id => id.queue_number) == [0] + numbers
  for own, edit queue in queues {
    for other, id in ids {
      if other != own { expect queue.withdraw(id) fails :unknown_id }
    }

    expect shown(queue.withdraw(ids[own])) == "-1 from 10"
  }

  var unused = new_queue(6)
  for id in ids { expect unused.withdraw(id) fails :unknown_id }
}

test "a copy has the same number, and accepts the ids from before it was made" {
  var original = new_queue(3)
  a = original.insert(10, 5).id
  var copied = copy original
  expect shown(copied.withdraw(a)) == "-5 from 10"
  expect original.has(a) and not copied.has(a)
  expect copied.insert(10, 5).id.queue_number == 3
}
