// Why recording or withdrawing an operation keeps the queue's claims. Only proofs use this.
part of retroqueue

internal proof fn recorded<Item: Owned, Time: Owned>(
  was: [Step<Item, local.Id<Time>>],
  now: [Step<Item, local.Id<Time>>],
  gap: Int,
  step: Step<Item, local.Id<Time>>,
  items: Order<Item>,
  times: Order<Time>,
) {
  spec amended = inserted(was, gap, step)

  require 0 <= gap <= was.size, have_same_operations(now, amended)
  require has_unique_serials(was, step.label.serial)
  require if items.is_valid() { settled.is_settled(now, items) }
  require if times.is_valid() {
    is_chronological(was, times) and gap == gap_for(was, step.label.time, times)
  }

  claim net_insertions(now) == net_insertions(was) + if step.action is :removal { -1 } else { 1 }
  claim has_unique_serials(now, step.label.serial + 1)
  claim if items.is_valid() {
    is_replay_of(now, amended, items) and is_replay_of(now, now, items)
  }

  claim if times.is_valid() { is_chronological(now, times) }

  prove every at in 0..now.size { identical(now[at].label, amended[at].label) }
  if items.is_valid() {
    settled_is_replay(now, amended, items)
    settled_is_replay(now, now, items)
  }

  if times.is_valid() {
    prove every at in gap..was.size { times.before(step.label.time, was[at].label.time) } by {
      unfold times.is_valid()
    }

    prove every at in gap..was.size { not times.before(was[at].label.time, step.label.time) } by {
      unfold times.is_valid()
    }
  }
}

internal proof fn withdrawn<Item: Owned, Time: Owned>(
  was: [Step<Item, local.Id<Time>>],
  now: [Step<Item, local.Id<Time>>],
  at: Int,
  items: Order<Item>,
  times: Order<Time>,
) {
  spec amended = was.without(at)

  require 0 <= at < was.size, have_same_operations(now, amended)
  require if items.is_valid() { settled.is_settled(now, items) }

  claim every other in 0..now.size {
    identical(now[other].label, was[if other < at { other } else { other + 1 }].label)
  }

  claim if items.is_valid() {
    is_replay_of(now, amended, items) and is_replay_of(now, now, items)
  }

  claim net_insertions(was) == net_insertions(now) + if was[at].action is :removal { -1 } else { 1 }
  claim if is_chronological(was, times) { is_chronological(now, times) }

  if items.is_valid() { settled_is_replay(now, amended, items) }
}

// A search by time ends where a new operation belongs.
proof fn gap_is_right<Item: Owned + Copy, Time: Owned + Copy>(
  history: History<Item, Time>,
  gap: Int,
  id: local.Id<Time>,
  items: Order<Item>,
  times: Order<Time>,
) {
  spec steps = history.steps()
  spec wider = id.serial + 1

  require history.is_sound(items),
    history.is_gap_after(gap, id.time, times),
    has_unique_serials(steps, id.serial)
  require if times.is_valid() { history.is_bounded(id.serial, times) }

  claim 0 <= history.position(gap) <= steps.size
  claim if times.is_valid() {
    history.is_bounded(wider, times) and history.admits(gap, id, wider, times)
  }

  claim if times.is_valid() { history.position(gap) == gap_for(steps, id.time, times) }

  located(history, gap)
  if times.is_valid() { newest_in_history(history, gap, id, times) }
}

// A search by id finds any operation that's in the history.
proof fn can_find<Item: Owned + Copy, Time: Owned + Copy>(
  queue: RetroQueue<Item, Time>,
  id: local.Id<Time>,
) {
  claim every step in queue.steps() {
    if queue.time_order.is_valid() and identical(step.label, id) {
      queue.history is some(history) and history.must_find(id, queue.time_order)
    }
  }
}

proof fn ties_are_in_turn<Item: Owned + Copy, Time: Owned + Copy>(
  entries: [local.Entry<Item, Time>],
  steps: [Step<Item, local.Id<Time>>],
  items: Order<Item>,
  times: Order<Time>,
) {
  require is_listing(entries, steps, items), if times.is_valid() { is_chronological(steps, times) }

  claim is_permutation(entries.map(entry => entry.step()), present(steps))
  claim every later in 0..entries.size {
    every earlier in 0..later {
      if items.is_valid()
          and times.is_valid()
          and not items.before(entries[earlier].item, entries[later].item) {
        is_earlier(entries[earlier].id, entries[later].id, times)
      }
    }
  } by {
    prove has_in_turn(steps, entries[earlier].id, entries[later].id)
  }
}

proof fn stands_in_way<Item: Owned, Time: Owned>(
  steps: [Step<Item, local.Id<Time>>],
  at: Int,
  removal: local.Id<Time>,
  order: Order<Item>,
) {
  require is_obstacle(steps, at, order), identical(steps[at].label, removal)
  claim is_in_way(steps, removal, order)
}
