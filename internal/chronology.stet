// Why recording or withdrawing an operation keeps the queue's claims. Only proofs use this.
part of retroqueue

internal proof fn recorded<Item: Owned, Time: Owned>(
  was: [Step<Item, Id<Time>>],
  now: [Step<Item, Id<Time>>],
  gap: Int,
  step: Step<Item, Id<Time>>,
  items: Order<Item>,
  times: Order<Time>,
) {
  spec amended = inserted(was, gap, step)

  require 0 <= gap <= was.size, have_same_operations(now, amended)
  require has_unique_serials(was, step.label.serial)
  require if items.is_valid() { settled.is_settled(now, items) }
  require if times.is_valid() {
    is_chronological(was, times) and gap == gap_for(was, step.label.time, times)
  }

  claim net_insertions(now) == net_insertions(was) + if step.action is :removal { -1 } else { 1 }
  claim has_unique_serials(now, step.label.serial + 1)
  claim if items.is_valid() {
    is_replay_of(now, amended, items) and is_replay_of(now, now, items)
  }

  claim if times.is_valid() { is_chronological(now, times) }

  prove every at in 0..now.size { identical(now[at].label, amended[at].label) }
  if items.is_valid() {
    settled_is_replay(now, amended, items)
    settled_is_replay(now, now, items)
  }

  if times.is_valid() {
    prove every at in gap..was.size { times.before(step.label.time, was[at].label.time) } by {
      unfold times.is_valid()
    }

    prove every at in gap..was.size { not times.before(was[at].label.time, step.label.time) } by {
      unfold times.is_valid()
    }
  }
}

internal proof fn withdrawn<Item: Owned, Time: Owned>(
  was: [Step<Item, Id<Time>>],
  now: [Step<Item, Id<Time>>],
  at: Int,
  items: Order<Item>,
  times: Order<Time>,
) {
  spec amended = was.without(at)

  require 0 <= at < was.size, have_same_operations(now, amended)
  require if items.is_valid() { settled.is_settled(now, items) }

  claim every other in 0..now.size {
    identical(now[other].label, was[if other < at { other } else { other + 1 }].label)
  }

  claim if items.is_valid() {
    is_replay_of(now, amended, items) and is_replay_of(now, now, items)
  }

  claim net_insertions(was) == net_insertions(now) + if was[at].action is :removal { -1 } else { 1 }
  claim if is_chronological(was, times) { is_chronological(now, times) }

  if items.is_valid() { settled_is_replay(now, amended, items) }
}
