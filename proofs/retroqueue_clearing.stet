// Why an amendment is accepted once the removal in its way is withdrawn. Only proved.stet uses
// this.
part of retroqueue

// The position of the step with this id, or -1 if there's none.
spec fn position_of<Item: Owned, Time: Owned>(
  steps: [Step<Item, local.Id<Time>>],
  id: local.Id<Time>,
) -> Int {
  opaque

  claim if has_label(steps, id) {
    0 <= result < steps.size and identical(steps[result].label, id)
  }

  steps.find_where(step => identical(step.label, id)) else -1
}

// Whether the history has this operation, and a withdrawal of it would be accepted.
spec fn RetroQueue.can_withdraw(self, id: local.Id<Time>) -> Bool {
  at = position_of(@steps(), id)
  0 <= at < @steps().size
    and identical(@steps()[at].label, id)
    and not starves(@steps().without(at), @steps().size - 1, @item_order)
}

// Whether this is what a queue becomes when this operation is withdrawn.
spec fn RetroQueue.has_withdrawn(self, was: RetroQueue<Item, Time>, id: local.Id<Time>) -> Bool {
  was.can_withdraw(id)
    and have_same_operations(@steps(), was.steps().without(position_of(was.steps(), id)))
    and @next_serial == was.next_serial
}

internal proof fn removal_is_in_way<Item: Owned + Copy, Time: Owned + Copy>(
  queue: RetroQueue<Item, Time>,
  time: Time,
  obstacle: local.Id<Time>,
) {
  spec steps = queue.steps()
  spec amended = queue.with_operation(time, :removal)
  spec at = position_of(steps, obstacle)
  spec moved = if at < gap_for(steps, time, queue.time_order) { at } else { at + 1 }

  require has_label(steps, obstacle), is_in_way(amended, obstacle, queue.item_order)

  claim queue.can_withdraw(obstacle) and is_obstacle(amended, moved, queue.item_order)

  removal_can_go(steps, at, queue.item_order)
}

internal proof fn cleared_for_removal<Item: Owned + Copy, Time: Owned + Copy>(
  was: RetroQueue<Item, Time>,
  now: RetroQueue<Item, Time>,
  time: Time,
  obstacle: local.Id<Time>,
) {
  spec refused = was.with_operation(time, :removal)
  spec amended = inserted(
    now.steps(),
    gap_for(now.steps(), time, was.time_order),
    Step<Item, local.Id<Time>> {
      label: local.Id { time, serial: was.next_serial },
      action: :removal,
    },
  )

  require was.has_valid_orders(),
    now.has_withdrawn(was, obstacle),
    is_in_way(refused, obstacle, was.item_order)

  claim not starves(amended, amended.size, was.item_order)

  (steps, times) = (was.steps(), was.time_order)
  (at, gap) = (position_of(steps, obstacle), gap_for(steps, time, times))
  moved = if at < gap { at } else { at + 1 }
  gap_lasts(steps, now.steps(), at, time, times)
  starve_alike(amended, refused.without(moved), was.item_order)
}

// A withdrawal doesn't move a new operation past any other.
proof fn gap_lasts<Item: Owned, Time: Owned>(
  was: [Step<Item, local.Id<Time>>],
  now: [Step<Item, local.Id<Time>>],
  at: Int,
  time: Time,
  times: Order<Time>,
) {
  spec gap = gap_for(was, time, times)

  require times.is_valid(), is_chronological(was, times)
  require 0 <= at < was.size, have_same_operations(now, was.without(at))

  claim gap_for(now, time, times) == if at < gap { gap - 1 } else { gap }
}

internal proof fn withdrawal_is_in_way<Item: Owned + Copy, Time: Owned + Copy>(
  queue: RetroQueue<Item, Time>,
  id: local.Id<Time>,
  obstacle: local.Id<Time>,
) {
  spec steps = queue.steps()
  spec own = position_of(steps, id)
  spec at = position_of(steps, obstacle)
  spec moved = if at < own { at } else { at - 1 }

  require has_label(steps, id), is_in_way(steps.without(own), obstacle, queue.item_order)

  claim queue.can_withdraw(obstacle) and at != own
  claim is_obstacle(steps.without(own), moved, queue.item_order)

  removal_can_go(steps, at, queue.item_order)
}

internal proof fn cleared_for_withdrawal<Item: Owned + Copy, Time: Owned + Copy>(
  was: RetroQueue<Item, Time>,
  now: RetroQueue<Item, Time>,
  id: local.Id<Time>,
  obstacle: local.Id<Time>,
) {
  spec steps = was.steps()
  spec own = position_of(steps, id)
  spec at = position_of(steps, obstacle)
  spec moved = if own < at { own } else { own - 1 }

  require has_label(steps, id), is_in_way(steps.without(own), obstacle, was.item_order)
  require now.has_withdrawn(was, obstacle)

  claim 0 <= moved < now.steps().size and identical(now.steps()[moved].label, id)
  claim not starves(now.steps().without(moved), now.steps().size - 1, was.item_order)

  withdrawal_is_in_way(was, id, obstacle)
  cleared = steps.without(own).without(if at < own { at } else { at - 1 })
  prove have_same_operations(now.steps().without(moved), cleared)
  starve_alike(now.steps().without(moved), cleared, was.item_order)
}
