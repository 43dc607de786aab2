// The terms that the queue's claims are written in, along with the replay in method/replay.stet.
// Read these to know what the claims mean.
part of retroqueue

internal spec fn RetroQueue.steps(self) -> [Step<Item, local.Id<Time>>] { steps_in(@history) }

spec fn steps_in<Item: Owned + Copy, Time: Owned + Copy>(
  history: History<Item, Time>?,
) -> [Step<Item, local.Id<Time>>] {
  if history is some(own) { own.steps() } else { [] }
}

internal spec fn RetroQueue.has_valid_orders(self) -> Bool {
  @item_order.is_valid() and @time_order.is_valid()
}

// The history as it was when each open trial opened, outermost first.
internal spec fn RetroQueue.openings(self) -> [List<Step<Item, local.Id<Time>>>] {
  @trials.openings
}

// The history as it was when the innermost trial opened.
internal spec fn RetroQueue.opening(self) -> [Step<Item, local.Id<Time>>] {
  @openings().last() else []
}

// The history as it was when the open trial at this position opened, or as it is if there's none.
internal spec fn RetroQueue.history_before(self, trial: Int) -> [Step<Item, local.Id<Time>>] {
  @openings().get(trial) else @steps()
}

spec fn RetroQueue.is_same_but_for_trials(self, other: RetroQueue<Item, Time>) -> Bool {
  identical(@history, other.history) and @next_serial == other.next_serial and @size == other.size
}

// The history with one more operation in it.
spec fn RetroQueue.with_operation(
  self,
  time: Time,
  action: Action<Item>,
) -> [Step<Item, local.Id<Time>>] {
  step = Step { label: local.Id { time, serial: @next_serial }, action }
  inserted(@steps(), gap_for(@steps(), time, @time_order), step)
}

// A new operation goes just before the first one that has a later time.
internal spec fn gap_for<Item: Owned, Time: Owned>(
  steps: [Step<Item, local.Id<Time>>],
  time: Time,
  order: Order<Time>,
) -> Int {
  steps.find_where(step => order.before(time, step.label.time)) else steps.size
}

// Operations happen in order of time, and those at equal times in the order of recording.
internal spec fn is_earlier<Time: Owned>(
  a: local.Id<Time>,
  b: local.Id<Time>,
  order: Order<Time>,
) -> Bool {
  not order.before(b.time, a.time) and (order.before(a.time, b.time) or a.serial < b.serial)
}

internal spec fn is_chronological<Item: Owned, Time: Owned>(
  steps: [Step<Item, local.Id<Time>>],
  order: Order<Time>,
) -> Bool {
  every later in 0..steps.size {
    every earlier in 0..later { is_earlier(steps[earlier].label, steps[later].label, order) }
  }
}

internal spec fn has_unique_serials<Item: Owned, Time: Owned>(
  steps: [Step<Item, local.Id<Time>>],
  limit: Int,
) -> Bool {
  every later in 0..steps.size {
    steps[later].label.serial < limit
      and every earlier in 0..later { steps[earlier].label.serial != steps[later].label.serial }
  }
}

internal spec fn net_insertions<Item: Owned, Time: Owned>(
  steps: [Step<Item, local.Id<Time>>],
) -> Int {
  opaque

  steps.sum(step => if step.action is :removal { -1 } else { 1 })
}

internal spec fn has_serial<Item: Owned, Time: Owned>(
  steps: [Step<Item, local.Id<Time>>],
  serial: Int,
) -> Bool {
  any step in steps { step.label.serial == serial }
}

// Whether the removal with this id is the earliest in this history to face an empty queue.
internal spec fn is_in_way<Item: Owned, Time: Owned>(
  steps: [Step<Item, local.Id<Time>>],
  removal: local.Id<Time>,
  order: Order<Item>,
) -> Bool {
  opaque

  any at in 0..steps.size {
    identical(steps[at].label, removal) and is_obstacle(steps, at, order)
  }
}

// Whether this is the whole difference between what two histories leave in the queue.
internal spec fn is_only_change<Item: Owned + Copy, Time: Owned + Copy>(
  change: Change<Item, Time>,
  was: [Step<Item, local.Id<Time>>],
  now: [Step<Item, local.Id<Time>>],
) -> Bool {
  match change {
    :entered(entry) => keeps_one_more(now, was, entry.step())
    :left(entry) => keeps_one_more(was, now, entry.step())
  }
}

// Whether this is exactly what separates two histories' presents, with each list in its order.
internal spec fn is_difference<Item: Owned + Copy, Time: Owned + Copy>(
  difference: Difference<Item, Time>,
  was: [Step<Item, local.Id<Time>>],
  now: [Step<Item, local.Id<Time>>],
  items: Order<Item>,
  times: Order<Time>,
) -> Bool {
  is_gain(difference.entered, was, now)
    and is_gain(difference.left, now, was)
    and if items.is_valid() and times.is_valid() {
      is_in_turn(difference.entered, items, times) and is_in_turn(difference.left, items, times)
    }
}

// Whether these are the entries of the present `now` whose ids aren't in that of `was`, once each.
internal spec fn is_gain<Item: Owned + Copy, Time: Owned + Copy>(
  entries: [Entry<Item, Time>],
  was: [Step<Item, local.Id<Time>>],
  now: [Step<Item, local.Id<Time>>],
) -> Bool {
  opaque

  entries.all_distinct(entry => entry.id.serial)
    and (every entry in entries { is_present(now, entry) and not holds(was, entry.id.serial) })
    and every serial: Serial {
      if holds(now, serial) and not holds(was, serial) {
        any entry in entries { entry.id.serial == serial }
      }
    }
}

// Whether the least item is first, and of equal items the earliest in the history.
internal spec fn is_in_turn<Item: Owned + Copy, Time: Owned + Copy>(
  entries: [Entry<Item, Time>],
  items: Order<Item>,
  times: Order<Time>,
) -> Bool {
  opaque

  every later in 0..entries.size {
    every earlier in 0..later {
      (a, b) = (entries[earlier], entries[later])
      not items.before(b.item, a.item)
        and (items.before(a.item, b.item) or is_earlier(a.id.label(), b.id.label(), times))
    }
  }
}

// Whether a history leaves this entry in the queue.
internal spec fn is_present<Item: Owned + Copy, Time: Owned + Copy>(
  steps: [Step<Item, local.Id<Time>>],
  entry: Entry<Item, Time>,
) -> Bool {
  opaque

  any step in present(steps) { identical(step, entry.step()) }
}

// Whether a history leaves an item in the queue whose id has this serial.
internal spec fn holds<Item: Owned, Time: Owned>(
  steps: [Step<Item, local.Id<Time>>],
  serial: Int,
) -> Bool {
  opaque

  has_serial(present(steps), serial)
}

internal spec fn Difference.has_number(self, number: Int) -> Bool {
  (every entry in @entered { entry.id.queue_number == number })
    and every entry in @left { entry.id.queue_number == number }
}

internal spec fn Entry.step<Item: Owned + Copy, Time: Owned + Copy>(
  self,
) -> Step<Item, local.Id<Time>> {
  Step { label: @id.label(), action: :insertion(Frozen.of(@item), :kept) }
}

// What labels this id's step, in the history of the queue that gave it.
internal spec fn Id.label<Time: Owned + Copy>(self) -> local.Id<Time> {
  local.Id { time: @time, serial: @serial }
}

// Whether two queues differ in nothing but their numbers and their open trials.
internal spec fn RetroQueue.is_like(self, other: RetroQueue<Item, Time>) -> Bool {
  identical(@item_order, other.item_order)
    and identical(@time_order, other.time_order)
    and identical(@history, other.history)
    and @next_serial == other.next_serial
    and @size == other.size
}

// Whether this could be that queue after some calls, as far as their numbers, ids and orders go.
internal spec fn RetroQueue.is_later_than(self, was: RetroQueue<Item, Time>) -> Bool {
  identical(@item_order, was.item_order)
    and identical(@time_order, was.time_order)
    and @number == was.number
    and @next_serial >= was.next_serial
}
