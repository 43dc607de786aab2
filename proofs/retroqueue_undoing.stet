// Why each amendment's inverse leads back to the history before it. Only proofs use this.
part of retroqueue

spec fn RetroQueue.standing(self) -> Standing<Item, Time> {
  Standing { steps: @steps(), next_serial: @next_serial, number: @number }
}

// What a queue claims of its steps.
spec fn is_in_good_order<Item: Owned + Copy, Time: Owned + Copy>(
  now: Standing<Item, Time>,
  items: Order<Item>,
  times: Order<Time>,
) -> Bool {
  is_consistent(now.steps, items)
    and has_unique_serials(now.steps, now.next_serial)
    and (if items.is_valid() { is_replay_of(now.steps, now.steps, items) })
    and if times.is_valid() { is_chronological(now.steps, times) }
}

// What a queue claims of its history.
spec fn is_kept_by<Item: Owned + Copy, Time: Owned + Copy>(
  history: History<Item, Time>,
  now: Standing<Item, Time>,
  items: Order<Item>,
  times: Order<Time>,
) -> Bool {
  identical(history.steps(), now.steps)
    and is_in_good_order(now, items, times)
    and history.is_sound(items)
    and 0 <= now.next_serial <= Int.max_value()
    and if times.is_valid() { history.is_bounded(now.next_serial, times) }
}

// Once a new operation is noted, the log suits the queue again.
proof fn recording_is_noted<Item: Owned + Copy, Time: Owned + Copy>(
  queue: RetroQueue<Item, Time>,
  trials: Trials<Item, Time>,
  change: Change<Item, Time>,
  gap: Int,
  step: Step<Item, local.Id<Time>>,
  steps: [Step<Item, local.Id<Time>>],
) {
  spec was = queue.standing()
  spec now = Standing { ..was, steps, next_serial: was.next_serial + 1 }
  spec inverse = Inverse<Item, Time>.withdraw(step.label)

  require queue.trials.is_open(), trials.has_noted(queue.trials, change, inverse, was.steps)
  require 0 <= gap <= was.steps.size, have_same_operations(steps, inserted(was.steps, gap, step))
  require step.label.serial == was.next_serial, has_unique_serials(steps, now.next_serial)
  require is_only_change(change, was.steps, steps), change.id().queue_number == was.number

  claim trials.suits(now, queue.item_order, queue.time_order)

  (items, times) = (queue.item_order, queue.time_order)
  prove every at in 0..steps.size {
    identical(steps[at].label, inserted(was.steps, gap, step)[at].label)
  }

  only_change_moves(change, was.steps, steps, now.next_serial)
  if queue.has_valid_orders() {
    withdrawing_leads_back(was.steps, steps, gap, step, items, times)
  }

  noted(queue.trials, trials, change, inverse, was, now, items, times)
}

proof fn withdrawing_leads_back<Item: Owned + Copy, Time: Owned + Copy>(
  was: [Step<Item, local.Id<Time>>],
  now: [Step<Item, local.Id<Time>>],
  gap: Int,
  step: Step<Item, local.Id<Time>>,
  items: Order<Item>,
  times: Order<Time>,
) {
  require items.is_valid(), is_consistent(was, items), has_unique_serials(was, step.label.serial)
  require 0 <= gap <= was.size, have_same_operations(now, inserted(was, gap, step))

  claim Inverse<Item, Time>.withdraw(step.label).leads_back(now, was, items, times)

  settled_is_replay(was, now.without(gap), items)
}

// The same goes for a withdrawal.
proof fn withdrawal_is_noted<Item: Owned + Copy, Time: Owned + Copy>(
  before: Trials<Item, Time>,
  trials: Trials<Item, Time>,
  change: Change<Item, Time>,
  at: Int,
  inverse: Inverse<Item, Time>,
  was: Standing<Item, Time>,
  steps: [Step<Item, local.Id<Time>>],
  items: Order<Item>,
  times: Order<Time>,
) {
  spec now = Standing { ..was, steps }

  require is_in_good_order(was, items, times), before.suits(was, items, times)
  require before.is_open(), trials.has_noted(before, change, inverse, was.steps)
  require 0 <= at < was.steps.size, have_same_operations(steps, was.steps.without(at))
  require identical(inverse.step(), some(was.steps[at].with_fate(:kept)))
  require is_only_change(change, was.steps, steps), change.id().queue_number == was.number

  claim trials.suits(now, items, times)

  prove every other in 0..steps.size {
    identical(steps[other].label, was.steps[if other < at { other } else { other + 1 }].label)
  }

  only_change_moves(change, was.steps, steps, now.next_serial)
  if items.is_valid() and times.is_valid() {
    restoring_leads_back(was.steps, steps, at, inverse, items, times)
  }

  noted(before, trials, change, inverse, was, now, items, times)
}

proof fn restoring_leads_back<Item: Owned + Copy, Time: Owned + Copy>(
  was: [Step<Item, local.Id<Time>>],
  now: [Step<Item, local.Id<Time>>],
  at: Int,
  inverse: Inverse<Item, Time>,
  items: Order<Item>,
  times: Order<Time>,
) {
  require items.is_valid(),
    times.is_valid(),
    is_consistent(was, items),
    is_chronological(was, times)
  require 0 <= at < was.size, have_same_operations(now, was.without(at))
  require identical(inverse.step(), some(was[at].with_fate(:kept)))

  claim inverse.leads_back(now, was, items, times)

  step = was[at].with_fate(:kept)

  settled_is_replay(was, inserted(now, at, step), items)
  prove every gap in 0..=now.size {
    if belongs_at(now, gap, step.label, times) { gap == at }
  }
}

// Whether making this inverse took a queue's steps from `was` to `now`, with this change.
spec fn is_taken_back<Item: Owned + Copy, Time: Owned + Copy>(
  change: Change<Item, Time>,
  inverse: Inverse<Item, Time>,
  was: Standing<Item, Time>,
  now: [Step<Item, local.Id<Time>>],
  earlier: [Step<Item, local.Id<Time>>],
  items: Order<Item>,
  times: Order<Time>,
) -> Bool {
  gained = if change is :entered(_) { 1 } else { -1 }
  is_in_good_order(Standing { ..was, steps: now }, items, times)
    and Standing { ..was, steps: now }.is_amended_from(was, inverse.step()?.label.serial)
    and moves(change, was.steps, now)
    and change.id().queue_number == was.number
    and present(now).size == present(was.steps).size + gained
    and net_insertions(now) == net_insertions(was.steps) + gained
    and if items.is_valid() and times.is_valid() { identical(now, earlier) }
}

// An operation that a trial recorded is still there, and nothing is in the way of withdrawing it.
proof fn must_be_found<Item: Owned + Copy, Time: Owned + Copy>(
  history: History<Item, Time>,
  id: local.Id<Time>,
  was: Standing<Item, Time>,
  earlier: [Step<Item, local.Id<Time>>],
  items: Order<Item>,
  times: Order<Time>,
) {
  require is_kept_by(history, was, items, times)
  require if items.is_valid() and times.is_valid() {
    Inverse<Item, Time>.withdraw(id).leads_back(was.steps, earlier, items, times)
  }

  claim if items.is_valid() and times.is_valid() { history.must_find(id, times) }
  claim every at in 0..was.steps.size {
    if items.is_valid() and times.is_valid() and was.steps[at].label.serial == id.serial {
      is_replay_of(earlier, was.steps.without(at), items)
    }
  }
}

proof fn withdrawn_again<Item: Owned + Copy, Time: Owned + Copy>(
  change: Change<Item, Time>,
  id: local.Id<Time>,
  at: Int,
  was: Standing<Item, Time>,
  now: [Step<Item, local.Id<Time>>],
  earlier: [Step<Item, local.Id<Time>>],
  items: Order<Item>,
  times: Order<Time>,
) {
  require is_in_good_order(was, items, times),
    0 <= at < was.steps.size,
    settles(now, was.steps.without(at), items)
  require is_only_change(change, was.steps, now), change.id().queue_number == was.number
  require (change is :entered(_)) == (was.steps[at].action is :removal)
  require if items.is_valid() and times.is_valid() {
    is_replay_of(earlier, was.steps.without(at), items)
  }

  claim is_taken_back(change, :withdraw(id), was, now, earlier, items, times)

  withdrawn(was.steps, now, at, items, times)
  only_change_moves(change, was.steps, now, was.next_serial)
}

// An operation that a trial withdrew can go back where it was, and nothing is in the way of that.
proof fn has_old_place<Item: Owned + Copy, Time: Owned + Copy>(
  history: History<Item, Time>,
  gap: Int,
  inverse: Inverse<Item, Time>,
  was: Standing<Item, Time>,
  earlier: [Step<Item, local.Id<Time>>],
  items: Order<Item>,
  times: Order<Time>,
) {
  spec at = history.position(gap)

  require is_kept_by(history, was, items, times), inverse.has_room(was), history.has_gap(gap)
  require inverse.step() is some(step) and history.is_gap_of(gap, step.label, times)
  require if items.is_valid() and times.is_valid() {
    inverse.leads_back(was.steps, earlier, items, times)
  }

  claim 0 <= at <= was.steps.size
  claim if times.is_valid() and inverse.step() is some(step) {
    history.admits(gap, step.label, was.next_serial, times)
      and belongs_at(was.steps, at, step.label, times)
      and if items.is_valid() { is_replay_of(earlier, inserted(was.steps, at, step), items) }
  }

  located(history, gap)
}

proof fn restored<Item: Owned + Copy, Time: Owned + Copy>(
  change: Change<Item, Time>,
  inverse: Inverse<Item, Time>,
  gap: Int,
  was: Standing<Item, Time>,
  now: [Step<Item, local.Id<Time>>],
  earlier: [Step<Item, local.Id<Time>>],
  items: Order<Item>,
  times: Order<Time>,
) {
  require is_in_good_order(was, items, times), inverse.has_room(was), 0 <= gap <= was.steps.size
  require is_only_change(change, was.steps, now), change.id().queue_number == was.number
  require inverse.step() is some(step)
    and settles(now, inserted(was.steps, gap, step), items)
    and (change is :left(_)) == (step.action is :removal)
    and (if times.is_valid() { belongs_at(was.steps, gap, step.label, times) })
    and if items.is_valid() and times.is_valid() {
      is_replay_of(earlier, inserted(was.steps, gap, step), items)
    }

  claim is_taken_back(change, inverse, was, now, earlier, items, times)

  step = inverse.step() else return
  amended = inserted(was.steps, gap, step)
  prove have_same_operations(now, amended) and is_consistent(now, items)
  prove every at in 0..now.size { identical(now[at].label, amended[at].label) }
  prove has_unique_serials(now, was.next_serial)
  prove if times.is_valid() { is_chronological(now, times) }
  net_of_inserted(was.steps, now, gap, step)
  only_change_moves(change, was.steps, now, was.next_serial)
  if items.is_valid() { settled_is_replay(now, amended, items) }
}

proof fn net_of_inserted<Item: Owned, Time: Owned>(
  was: [Step<Item, local.Id<Time>>],
  now: [Step<Item, local.Id<Time>>],
  gap: Int,
  step: Step<Item, local.Id<Time>>,
) {
  require 0 <= gap <= was.size, have_same_operations(now, inserted(was, gap, step))
  claim net_insertions(now) == net_insertions(was) + if step.action is :removal { -1 } else { 1 }
}
