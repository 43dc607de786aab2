// Why dropping a pair of operations keeps the queue's claims. Only proofs use this.
part of retroqueue

proof fn pair_is_dropped<Item: Owned + Copy, Time: Owned + Copy>(
  pair: Pair<Item, Time>,
  was: Standing<Item, Time>,
  now: [Step<Item, local.Id<Time>>],
  items: Order<Item>,
  times: Order<Time>,
) {
  spec halfway = Standing { ..was, steps: pair.halfway(was.steps) }

  require is_in_good_order(was, items, times), pair.separates(was.steps, now, items)

  claim is_in_good_order(halfway, items, times)
  claim is_in_good_order(Standing { ..was, steps: now }, items, times)
  claim net_insertions(now) == net_insertions(was.steps)

  (at, other) = (pair.positions.insertion, pair.positions.removal)

  // The removal is withdrawn first, and then the insertion.
  stays_in_good_order(was, halfway.steps, other, items, times)
  stays_in_good_order(halfway, now, at, items, times)
}

proof fn stays_in_good_order<Item: Owned + Copy, Time: Owned + Copy>(
  was: Standing<Item, Time>,
  now: [Step<Item, local.Id<Time>>],
  at: Int,
  items: Order<Item>,
  times: Order<Time>,
) {
  require is_in_good_order(was, items, times), 0 <= at < was.steps.size
  require settles(now, was.steps.without(at), items)

  claim is_in_good_order(Standing { ..was, steps: now }, items, times)
  claim net_insertions(was.steps)
    == net_insertions(now) + if was.steps[at].action is :removal { -1 } else { 1 }

  withdrawn(was.steps, now, at, items, times)
}

// Once both withdrawals are noted, the log suits the queue again.
proof fn pair_is_noted<Item: Owned + Copy, Time: Owned + Copy>(
  queue: RetroQueue<Item, Time>,
  between: Trials<Item, Time>,
  trials: Trials<Item, Time>,
  pair: Pair<Item, Time>,
  steps: [Step<Item, local.Id<Time>>],
) {
  spec was = queue.standing()
  spec halfway = Standing { ..was, steps: pair.halfway(was.steps) }
  spec entry = Entry.of(pair.entry, was.number)
  spec first = Inverse<Item, Time>.restore_removal(pair.removal)
  spec second = Inverse<Item, Time>.restore_insertion(pair.entry)

  require queue.trials.is_open(), pair.separates(was.steps, steps, queue.item_order)
  require between.has_noted(queue.trials, :entered(entry), first, was.steps)
  require trials.has_noted(between, :left(entry), second, halfway.steps)

  claim trials.suits(Standing { ..was, steps }, queue.item_order, queue.time_order)

  (items, times) = (queue.item_order, queue.time_order)
  (at, other) = (pair.positions.insertion, pair.positions.removal)
  pair_is_dropped(pair, was, steps, items, times)
  withdrawal_is_noted(
    queue.trials,
    between,
    :entered(entry),
    other,
    first,
    was,
    halfway.steps,
    items,
    times,
  )
  withdrawal_is_noted(between, trials, :left(entry), at, second, halfway, steps, items, times)
}

// Whether these entries are all that `entries` claims of its result.
internal spec fn RetroQueue.may_list(self, entries: [Entry<Item, Time>]) -> Bool {
  is_permutation(entries.map(entry => entry.step()), present(@steps()))
    and (every entry in entries { entry.id.queue_number == @number })
    and is_in_turn(entries, @item_order, @time_order)
}

// There's only one such list.
internal proof fn listed_alike<Item: Owned + Copy, Time: Owned + Copy>(
  a: [Entry<Item, Time>],
  b: [Entry<Item, Time>],
  queue: RetroQueue<Item, Time>,
) {
  require queue.may_list(a), queue.may_list(b)
  claim identical(a, b)

  (first, second) = (a.map(entry => entry.step()), b.map(entry => entry.step()))
  prove is_permutation(first, second)
  permutation_sorted(
    first,
    second,
    (x, y) => leaves_sooner(x, y, queue.item_order, queue.time_order),
  )
}

spec fn leaves_sooner<Item: Owned, Time: Owned>(
  a: Step<Item, local.Id<Time>>,
  b: Step<Item, local.Id<Time>>,
  items: Order<Item>,
  times: Order<Time>,
) -> Bool {
  a.action is :insertion(first, _)
    and b.action is :insertion(second, _)
    and not items.before(second.value, first.value)
    and (items.before(first.value, second.value) or is_earlier(a.label, b.label, times))
}

// No other operation's id has this one's serial.
internal proof fn owns_its_serial<Item: Owned + Copy, Time: Owned + Copy>(
  queue: RetroQueue<Item, Time>,
  id: local.Id<Time>,
) {
  require has_label(queue.steps(), id)
  claim every step in present(queue.steps()) {
    if step.label.serial == id.serial { identical(step.label, id) }
  }
}
