// Examples of what's in the way of an amendment, and of trials.
import retroqueue { Difference, Ending, Entry, Id, TrialError }
import ./helpers { Queue, items, listed, new_queue, shown }

// A queue that runs empty twice. p is its first insertion, and r, s and t are its removals.
data Router { queue: Queue, p: Id<Int>, r: Id<Int>, s: Id<Int>, t: Id<Int> }

fn router() -> Router {
  var queue = new_queue()
  p = queue.insert(1, 4).id
  _ = queue.insert(2, 6)
  (r, s) = (queue.remove_min(3).id, queue.remove_min(4).id)
  _ = queue.insert(5, 2)
  t = queue.remove_min(6).id
  _ = queue.insert(7, 9)
  Router { queue, p, r, s, t }
}

test "what's in the way is the earliest removal that would face an empty queue" {
  Router { queue, p, r, s, t } = router()
  expect queue.obstacle_to_withdrawal(p) == s
  expect queue.obstacle_to_removal(2) == :removal(s) and queue.obstacle_to_removal(5) == :removal(t)
  expect queue.obstacle_to_removal(each(0, 4)) == :itself
  expect queue.obstacle_to_removal(7) is none and queue.obstacle_to_withdrawal(r) is none

  var other = new_queue(1)
  expect queue.obstacle_to_withdrawal(other.insert(1, 4).id) fails :unknown_id
  expect items(queue) == [9]
}

test "a queue with no history is in the way of any removal, and knows no id" {
  expect new_queue().obstacle_to_removal(0) == :itself
  expect new_queue().obstacle_to_withdrawal(router().p) fails :unknown_id
}

// A leaf ends either where the queue is empty or, with the padding, just before that removal.
test "the removal that's in the way is found wherever the queue runs empty" {
  var queue = new_queue(7), pairs = List<(Id<Int>, Id<Int>)>()
  padding = if each(true, false) { queue.insert(-1, 9999).id } else { none }
  for i in 0..2000 {
    pairs.push((queue.insert(2 * i, i).id, queue.remove_min(2 * i + 1).id))
  }

  if padding is some(id) { _ = queue.withdraw(id) }
  for i, (insertion, removal) in pairs {
    expect queue.obstacle_to_withdrawal(insertion) == removal
    expect queue.obstacle_to_removal(2 * i) == :removal(removal)
    expect queue.obstacle_to_removal(2 * i + 1) == :itself
  }
}

test "an item that enters and leaves again isn't in the difference" {
  Router { queue: original, p, s, .. } = router()
  var queue = original
  queue.open_trial()
  expect queue.withdraw(p) fails :empty_queue
  expect shown(queue.withdraw(s)) == "+6 from 2" and listed(queue.trial_difference()) == "+6"
  expect shown(queue.withdraw(p)) == "-6 from 2" and listed(queue.trial_difference()) == ""
  queue.keep_trial()
  expect queue.withdraw(p) fails :unknown_id
  expect queue.keep_trial() fails :no_trial
}

test "a difference lists the least item first, and of equal items the earliest in the history" {
  var queue = new_queue()
  queue.open_trial()
  records = [(30, 5), (10, 5), (40, 1), (10, 5), (20, 5)]
  ids = records.map(((time, item)) => queue.insert(time, item).id)
  in_order = [2, 1, 3, 4, 0].map(at => ids[at])
  expect queue.trial_difference().entered.map(entry => entry.id) == in_order
  queue.open_trial()
  for id in ids { _ = queue.withdraw(id) }
  expect queue.trial_difference().left.map(entry => entry.id) == in_order
}

expect "{TrialError.no_trial}" == "no trial is open"

test "an undo puts an operation back with its old id, and its old place among equal times" {
  var queue = new_queue()
  (a, b, r) = (queue.insert(1, 3).id, queue.insert(1, 9).id, queue.remove_min(1).id)
  queue.open_trial()
  expect shown(queue.withdraw(a)) == "-9 from 1" and listed(queue.trial_difference()) == "-9"
  expect listed(queue.undo_trial()) == "+9"
  expect queue.entries() == [Entry { id: b, item: 9 }]
  expect queue.withdraw(r) == :entered(Entry { id: a, item: 3 })
}

test "an undone operation's id is unknown, and isn't given again" {
  var queue = new_queue()
  queue.open_trial()
  t = queue.insert(20, 7).id
  expect listed(queue.undo_trial()) == "-7"
  u = queue.insert(20, 8).id
  expect t != u and not queue.has(t)
  expect queue.withdraw(t) fails :unknown_id
  expect items(queue) == [8]
}

test "a packet can be lost once the send that's in its way is withdrawn" {
  Router { queue: original, p, s, .. } = router()
  var queue = original
  expect queue.withdraw(p) fails :empty_queue
  expect queue.obstacle_to_withdrawal(p) == s
  queue.open_trial()
  expect shown(queue.withdraw(s)) == "+6 from 2" and queue.obstacle_to_withdrawal(p) is none
  expect shown(queue.withdraw(p)) == "-6 from 2" and listed(queue.trial_difference()) == ""
  expect listed(queue.undo_trial()) == ""
  expect items(queue) == [9] and queue.obstacle_to_withdrawal(p) == s
}

test "what's in the way follows a trial's amendments, and its undo" {
  var queue = new_queue()
  p = queue.insert(1, 4).id
  _ = queue.insert(2, 6)
  _ = queue.remove_min(3)
  s = queue.remove_min(5).id
  n = queue.insert(4, 9)
  expect shown(n.change) == "+9 from 4" and queue.obstacle_to_withdrawal(p) is none
  queue.open_trial()
  _ = queue.withdraw(n.id)
  expect queue.obstacle_to_withdrawal(p) == s
  expect listed(queue.undo_trial()) == "+9"
  expect queue.obstacle_to_withdrawal(p) is none
}

test "a correction is undone if its second half is refused, and kept if it isn't" {
  var queue = new_queue()
  a = queue.insert(10, 5).id
  _ = queue.insert(10, 8)
  _ = queue.remove_min(20)
  s = queue.remove_min(30).id

  queue.open_trial()
  expect shown(queue.insert(35, 5).change) == "+5 from 35"
  expect queue.withdraw(a) fails :empty_queue
  expect listed(queue.undo_trial()) == "-5"

  queue.open_trial()
  d = queue.insert(25, 5)
  expect shown(d.change) == "+8 from 10" and shown(queue.withdraw(a)) == "-8 from 10"
  queue.keep_trial()
  expect queue.withdraw(a) fails :unknown_id
  expect queue.withdraw(s) == :entered(Entry { id: d.id, item: 5 })
}

test "what an inner trial keeps is undone with the one around it" {
  var queue = new_queue()
  a = queue.insert(1, 1).id
  queue.open_trial()
  _ = queue.insert(2, 3)
  queue.open_trial()
  _ = queue.withdraw(a)
  _ = queue.insert(3, 2)
  expect listed(queue.trial_difference()) == "+2 -1"
  queue.keep_trial()
  expect listed(queue.trial_difference()) == "+2 +3 -1"

  queue.open_trial()
  expect shown(queue.remove_min(4).change) == "-2 from 3"
  expect listed(queue.undo_trial()) == "+2"
  expect listed(queue.undo_trial()) == "+1 -2 -3"
  expect queue.undo_trial() fails :no_trial
  expect queue.keep_trial() fails :no_trial
  expect queue.trial_difference() fails :no_trial
  expect queue.entries() == [Entry { id: a, item: 1 }]
}

test "a copy has the open trials, and each queue ends its own" {
  var original = new_queue(7)
  a = original.insert(10, 5).id
  original.open_trial()
  _ = original.withdraw(a)
  b = original.insert(10, 5).id
  expect original.trial_difference()
    == Difference { entered: [Entry { id: b, item: 5 }], left: [Entry { id: a, item: 5 }] }
  expect a.queue_number == 7 and b.queue_number == 7

  var copied = copy original
  _ = copied.undo_trial()
  original.keep_trial()
  expect copied.has(a) and not copied.has(b)
  expect original.has(b) and not original.has(a)
}

test "the count of open trials is those that were opened and haven't ended" {
  var original = new_queue()
  expect original.open_trial_count() == 0
  for _ in 0..2 { original.open_trial() }
  expect original.open_trial_count() == 2
  expect original.remove_min(1) fails :empty_queue
  expect original.open_trial_count() == 2
  _ = original.forget()
  expect original.open_trial_count() == 2

  var copied = copy original
  copied.keep_trial()
  expect copied.open_trial_count() == 1 and original.open_trial_count() == 2

  for _ in 0..2 { _ = original.undo_trial() }
  expect original.open_trial_count() == 0
  expect original.undo_trial() fails :no_trial
  expect original.open_trial_count() == 0
}

// This is written as README.md's lost packet is.
fn lose(edit queue: Queue, packet: Id<Int>) {
  queue.in_trial(:undo, (edit trial) => {
    if trial.obstacle_to_withdrawal(packet) is some(send) { _ = trial.withdraw(send) }
    _ = trial.withdraw(packet)
  })
}

test "after a what-if fails, my undo ends my own trial" {
  var queue = new_queue()
  g = queue.insert(1, 4).id
  _ = queue.withdraw(g)
  _ = queue.insert(2, 6)
  queue.open_trial()
  _ = queue.insert(3, 99)

  expect lose(edit queue, g) fails :unknown_id
  expect queue.open_trial_count() == 1
  expect listed(queue.undo_trial()) == "-99"
  expect items(queue) == [6] and queue.open_trial_count() == 0
}

test "a what-if gives its answer, and is then undone" {
  var queue = new_queue()
  (p, s) = (queue.insert(1, 4).id, queue.remove_min(2).id)
  _ = queue.insert(3, 6)
  difference = queue.in_trial(:undo, (edit trial) => {
    for id in [s, p] { _ = trial.withdraw(id) }
    _ = trial.insert(5, 4)
    trial.trial_difference()
  })

  expect listed(difference) == "+4" and difference.entered[0].id.time == 5
  expect items(queue) == [6] and queue.open_trial_count() == 0
  expect queue.obstacle_to_withdrawal(p) == s
  expect queue.withdraw(difference.entered[0].id) fails :unknown_id
}

fn correct(edit queue: Queue, wrong: Id<Int>, time: Int, item: Int) {
  queue.in_trial(:keep, (edit trial) => {
    _ = trial.insert(time, item)
    _ = trial.withdraw(wrong)
  })
}

test "a correction that's run in a trial is made whole or not at all" {
  var queue = new_queue()
  (a, r) = (queue.insert(1, 5).id, queue.remove_min(2).id)
  expect correct(edit queue, a, 3, 7) fails :empty_queue
  expect queue.is_empty() and queue.open_trial_count() == 0
  correct(edit queue, a, 1, 7)
  expect queue.is_empty() and queue.open_trial_count() == 0
  expect queue.withdraw(a) fails :unknown_id
  expect shown(queue.withdraw(r)) == "+7 from 1"
}

data Spoiled { lot: Text }

fn leave_two_open(edit queue: Queue) -> Size {
  _ = queue.insert(2, 2)
  queue.open_trial()
  _ = queue.insert(3, 3)
  queue.open_trial()
  queue.open_trial_count()
}

test "the trials that a function leaves open are undone before its own is kept" {
  var queue = new_queue()
  _ = queue.insert(1, 1)
  expect queue.in_trial(:keep, leave_two_open) == 3
  expect items(queue) == [1, 2] and queue.open_trial_count() == 0
}

test "a failure of the caller's own type passes through, and every new trial is undone" {
  var queue = new_queue()
  _ = queue.insert(1, 1)
  expect queue.in_trial(:keep, (edit trial) => {
    _ = leave_two_open(edit trial)
    fail Spoiled { lot: "A" }
  }) fails Spoiled { lot: "A" }

  expect items(queue) == [1] and queue.open_trial_count() == 0
}

test "what an inner function forgets and keeps comes back when the outer one fails" {
  var queue = new_queue()
  _ = queue.insert(1, 5)
  _ = queue.insert(2, 3)
  r = queue.remove_min(3).id
  expect queue.in_trial(:undo, (edit outer) => {
    expect outer.in_trial(:keep, (edit inner) => inner.forget()) == 2
    outer.withdraw(r)
  }) fails :unknown_id

  expect queue.open_trial_count() == 0 and shown(queue.withdraw(r)) == "+3 from 2"
}

test "if a function ends the trial that it was given, no earlier one ends in its place" {
  var queue = new_queue()
  queue.open_trial()
  queue.in_trial(:undo, (edit trial) => {
    _ = trial.insert(1, 8)
    trial.keep_trial()
  })

  expect queue.open_trial_count() == 1 and items(queue) == [8]
  expect listed(queue.undo_trial()) == "-8"
}

test "a trial that a function opens in place of one that it ended is still undone" {
  var queue = new_queue()
  (ending, ended) = (each(Ending.all), each(1, 2))
  queue.open_trial()
  queue.in_trial(ending, (edit trial) => {
    _ = trial.insert(1, 8)
    for _ in 0..ended { trial.keep_trial() }
    trial.open_trial()
    _ = trial.insert(2, 9)
  })

  expect queue.open_trial_count() == 2 - ended and items(queue) == [8]
}

test "a function that goes back to a copy from before the call ends no earlier trial" {
  var queue = new_queue()
  queue.in_trial(:keep, (edit outer) => {
    outer.open_trial()
    _ = outer.insert(1, 8)
    saved = copy outer
    outer.in_trial(each(Ending.all), (edit inner) => inner = saved)
    expect outer.open_trial_count() == 2 and items(outer) == [8]
  })

  expect queue.open_trial_count() == 0 and queue.is_empty()
}

test "a copy that a function makes has its trial, which only the original's call ends" {
  var original = new_queue()
  var copied = original.in_trial(:undo, (edit trial) => {
    _ = trial.insert(1, 8)
    copy trial
  })

  expect original.open_trial_count() == 0 and original.is_empty()
  copied.in_trial(:keep, (edit trial) => _ = trial.insert(2, 9))
  expect copied.open_trial_count() == 1 and listed(copied.undo_trial()) == "-8 -9"
}

test "an id that an inner function keeps is gone for good once the outer one is undone" {
  var queue = new_queue()
  a = queue.insert(1, 5).id
  (b, difference) = queue.in_trial(:undo, (edit outer) => {
    _ = outer.withdraw(a)
    kept = outer.in_trial(:keep, (edit inner) => inner.insert(1, 5).id)
    (kept, outer.trial_difference())
  })

  expect difference
    == Difference { entered: [Entry { id: b, item: 5 }], left: [Entry { id: a, item: 5 }] }
  c = queue.insert(1, 5).id
  expect c != b
  expect queue.withdraw(b) fails :unknown_id
  expect queue.entries() == [Entry { id: a, item: 5 }, Entry { id: c, item: 5 }]
}

test "a function's failure doesn't undo what it kept in another queue" {
  var first = new_queue(0), second = new_queue(2)
  _ = first.insert(1, 5)
  b = second.insert(1, 9).id
  expect first.in_trial(:keep, (edit trial) => {
    _ = trial.remove_min(2)
    second.in_trial(:keep, (edit other) => _ = other.insert(2, 5))
    trial.withdraw(b)
  }) fails :unknown_id

  expect items(first) == [5] and items(second) == [5, 9]
  expect first.open_trial_count() == 0 and second.open_trial_count() == 0
}

test "what a function amends after undoing its own trial stays, even if it fails" {
  var queue = new_queue()
  _ = queue.insert(1, 5)
  queue.open_trial()
  _ = queue.insert(2, 6)
  expect queue.in_trial(:keep, (edit trial) => {
    _ = trial.insert(3, 7)
    _ = trial.undo_trial()
    _ = trial.insert(4, 8)
    fail Spoiled { lot: "A" }
  }) fails Spoiled { lot: "A" }

  expect queue.open_trial_count() == 1 and items(queue) == [5, 6, 8]
  expect listed(queue.undo_trial()) == "-6 -8"
}
