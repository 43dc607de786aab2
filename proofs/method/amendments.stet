// What each amendment does to a history's steps, whether or not the order is valid. Only proofs use
// this.
import ../../internal/local { Entry, Id }
import ./exchange
import ./levels {
  first_bridge, last_bridge, level, levels_of_inserted, levels_of_refated, levels_without,
}
import ./replay {
  have_same_operations, keeps_one_more, present_of_inserted, present_of_refated, present_without,
  starves,
}
import ./runs { has_entry, is_pick, lacks }
import ./settled { is_settled }
import ../../internal/steps { Order, Step, goes_first, has_fate, inserted, is_closer, refated }

// What each amendment needs of a history, and leaves true of it.
pub spec fn is_consistent<Item: Owned, Label: Owned>(
  steps: [Step<Item, Label>],
  order: Order<Item>,
) -> Bool {
  opaque

  claim result == (is_level(steps) and if order.is_valid() { is_settled(steps, order) })

  is_level(steps) and if order.is_valid() { is_settled(steps, order) }
}

// Whether no level is below 0, and the end is a bridge.
pub spec fn is_level<Item: Owned, Label: Owned>(steps: [Step<Item, Label>]) -> Bool {
  opaque

  claim if result {
    first_bridge(steps, steps.size) == steps.size and last_bridge(steps, steps.size) == steps.size
  }

  level(steps, steps.size) == 0 and every gap in 0..=steps.size { level(steps, gap) >= 0 }
}

// Whether `now` has the operations of `amended`, with fates that are consistent.
pub spec fn settles<Item: Owned, Label: Owned>(
  now: [Step<Item, Label>],
  amended: [Step<Item, Label>],
  order: Order<Item>,
) -> Bool {
  opaque

  is_consistent(now, order) and have_same_operations(now, amended)
}

// Whether `now` comes from marking as removed the least kept item before `to`, which has this
// entry.
pub spec fn is_taken<Item: Owned, Time: Owned>(
  was: [Step<Item, Id<Time>>],
  now: [Step<Item, Id<Time>>],
  to: Int,
  entry: Entry<Item, Time>,
  order: Order<Item>,
) -> Bool {
  opaque

  claim if result { now.size == was.size }

  any at in 0..was.size { is_taken_at(was, now, to, at, entry, order) }
}

pub spec fn is_taken_at<Item: Owned, Time: Owned>(
  was: [Step<Item, Id<Time>>],
  now: [Step<Item, Id<Time>>],
  to: Int,
  at: Int,
  entry: Entry<Item, Time>,
  order: Order<Item>,
) -> Bool {
  is_pick(was, :kept, 0, to, at, order)
    and has_entry(was, at, entry)
    and identical(now, refated(was, at, :removed))
}

// Whether a new item at this gap would be removed after each removed item since `from`.
pub spec fn outlasts_all<Item: Owned, Label: Owned>(
  steps: [Step<Item, Label>],
  from: Int,
  gap: Int,
  item: Item,
  order: Order<Item>,
) -> Bool {
  opaque

  every at, step in steps {
    if order.is_valid() and at >= from and step.action is :insertion(rival, :removed) {
      is_closer(:removed, item, gap - 1, rival.value, at, order)
    }
  }
}

// An item that outlasts the greatest removed one outlasts them all.
pub proof fn outlasts_greatest<Item: Owned, Label: Owned>(
  steps: [Step<Item, Label>],
  from: Int,
  gap: Int,
  item: Item,
  at: Int,
  order: Order<Item>,
) {
  require lacks(steps, :removed, from, steps.size)
    or (is_pick(steps, :removed, from, steps.size, at, order)
      and if order.is_valid() and steps[at].action is :insertion(rival, _) {
        is_closer(:removed, item, gap - 1, rival.value, at, order)
      })

  claim outlasts_all(steps, from, gap, item, order)
}

pub proof fn item_is_kept<Item: Owned + Copy, Time: Owned + Copy>(
  was: [Step<Item, Id<Time>>],
  gap: Int,
  entry: Entry<Item, Time>,
  order: Order<Item>,
) {
  spec now = inserted(was, gap, entry.step())

  require is_consistent(was, order),
    0 <= gap <= was.size,
    outlasts_all(was, last_bridge(was, gap), gap, entry.item, order)

  claim settles(now, now, order) and keeps_one_more(now, was, entry.step())

  prove is_level(now) by { levels_of_inserted(was, gap, entry.step()) }
  present_of_inserted(was, gap, entry.step())
  if order.is_valid() { exchange.new_item_is_last(was, gap, entry.step(), order) }
}

pub proof fn item_spares<Item: Owned + Copy, Time: Owned + Copy>(
  was: [Step<Item, Id<Time>>],
  gap: Int,
  entry: Entry<Item, Time>,
  at: Int,
  spared: Entry<Item, Time>,
  order: Order<Item>,
) {
  spec step = entry.step().with_fate(:removed)
  spec now = inserted(refated(was, at, :kept), gap, step)

  require is_consistent(was, order), 0 <= gap <= was.size
  require is_pick(was, :removed, last_bridge(was, gap), was.size, at, order),
    has_entry(was, at, spared)
  require if order.is_valid() {
    not is_closer(:removed, entry.item, gap - 1, spared.item, at, order)
  }

  claim settles(now, inserted(was, gap, entry.step()), order) by {
    prove is_level(now) by {
      levels_of_refated(was, at, :kept)
      levels_of_inserted(refated(was, at, :kept), gap, step)
    }

    prove have_same_operations(now, inserted(was, gap, entry.step()))
    if order.is_valid() { exchange.new_item_spares(was, gap, step, at, order) }
  }

  claim keeps_one_more(now, was, spared.step()) by {
    prove identical(refated(was, at, :kept)[at], spared.step())
    present_of_refated(was, at, :kept)
    present_of_inserted(refated(was, at, :kept), gap, step)
  }
}

pub proof fn removal_takes<Item: Owned + Copy, Time: Owned + Copy>(
  was: [Step<Item, Id<Time>>],
  marked: [Step<Item, Id<Time>>],
  gap: Int,
  id: Id<Time>,
  taken: Entry<Item, Time>,
  order: Order<Item>,
) {
  spec step = Step<Item, Id<Time>> { label: id, action: :removal }
  spec now = inserted(marked, gap, step)

  require is_consistent(was, order),
    0 <= gap <= was.size,
    is_taken(was, marked, first_bridge(was, gap), taken, order)

  claim settles(now, inserted(was, gap, step), order)
  claim keeps_one_more(was, now, taken.step()) by {
    one_is_taken(was, marked, first_bridge(was, gap), taken, order)
    present_of_inserted(marked, gap, step)
  }

  prove every at in 0..was.size {
    if is_taken_at(was, marked, first_bridge(was, gap), at, taken, order) {
      settles(now, inserted(was, gap, step), order)
    }
  } by {
    prove is_level(now) by {
      levels_of_refated(was, at, :removed)
      levels_of_inserted(marked, gap, step)
    }

    prove have_same_operations(now, inserted(was, gap, step))
    if order.is_valid() { exchange.new_removal_takes(was, gap, step, at, order) }
  }
}

proof fn one_is_taken<Item: Owned + Copy, Time: Owned + Copy>(
  was: [Step<Item, Id<Time>>],
  marked: [Step<Item, Id<Time>>],
  to: Int,
  taken: Entry<Item, Time>,
  order: Order<Item>,
) {
  require is_taken(was, marked, to, taken, order)
  claim keeps_one_more(was, marked, taken.step())

  prove every at in 0..was.size {
    if is_taken_at(was, marked, to, at, taken, order) { keeps_one_more(was, marked, taken.step()) }
  } by {
    present_of_refated(was, at, :removed)
  }
}

pub proof fn item_leaves<Item: Owned + Copy, Time: Owned + Copy>(
  was: [Step<Item, Id<Time>>],
  at: Int,
  entry: Entry<Item, Time>,
  order: Order<Item>,
) {
  require is_consistent(was, order), has_fate(was, at, :kept), has_entry(was, at, entry)
  claim settles(was.without(at), was.without(at), order)
    and keeps_one_more(was, was.without(at), entry.step())

  prove identical(was[at], entry.step())
  prove is_level(was.without(at)) by { levels_without(was, at) }

  present_without(was, at)
  if order.is_valid() { exchange.withdrawn_item_leaves(was, at, order) }
}

pub proof fn item_is_replaced<Item: Owned + Copy, Time: Owned + Copy>(
  was: [Step<Item, Id<Time>>],
  marked: [Step<Item, Id<Time>>],
  at: Int,
  taken: Entry<Item, Time>,
  order: Order<Item>,
) {
  spec now = marked.without(at)

  require is_consistent(was, order),
    has_fate(was, at, :removed),
    is_taken(was, marked, first_bridge(was, at + 1), taken, order)

  claim settles(now, was.without(at), order)
  claim keeps_one_more(was, now, taken.step()) by {
    one_is_taken(was, marked, first_bridge(was, at + 1), taken, order)
    present_without(marked, at)
  }

  prove every other in 0..was.size {
    if is_taken_at(was, marked, first_bridge(was, at + 1), other, taken, order) {
      has_fate(marked, at, :removed) and settles(now, was.without(at), order)
    }
  } by {
    prove is_level(now) by {
      levels_of_refated(was, other, :removed)
      levels_without(marked, at)
    }

    prove have_same_operations(now, was.without(at))
    if order.is_valid() { exchange.withdrawn_item_is_replaced(was, at, other, order) }
  }
}

pub proof fn removal_spares<Item: Owned + Copy, Time: Owned + Copy>(
  was: [Step<Item, Id<Time>>],
  at: Int,
  other: Int,
  spared: Entry<Item, Time>,
  order: Order<Item>,
) {
  spec now = refated(was, other, :kept).without(at)

  require is_consistent(was, order), 0 <= at < was.size, was[at].action is :removal
  require is_pick(was, :removed, last_bridge(was, at), was.size, other, order),
    has_entry(was, other, spared)

  claim settles(now, was.without(at), order) by {
    prove is_level(now) by {
      levels_of_refated(was, other, :kept)
      levels_without(refated(was, other, :kept), at)
    }

    prove have_same_operations(now, was.without(at))
    if order.is_valid() { exchange.withdrawn_removal_spares(was, at, other, order) }
  }

  claim keeps_one_more(now, was, spared.step()) by {
    prove identical(refated(was, other, :kept)[other], spared.step())
    present_of_refated(was, other, :kept)
    present_without(refated(was, other, :kept), at)
  }
}

// A removal has an item to spare, since the level is above 0 just before it.
pub proof fn removal_has_item<Item: Owned, Label: Owned>(steps: [Step<Item, Label>], at: Int) {
  require is_level(steps), 0 <= at < steps.size, steps[at].action is :removal
  claim not lacks(steps, :removed, last_bridge(steps, at), steps.size)

  if lacks(steps, :removed, last_bridge(steps, at), steps.size) {
    never_rises(steps, last_bridge(steps, at), at)
  }
}

proof fn never_rises<Item: Owned, Label: Owned>(steps: [Step<Item, Label>], from: Int, to: Int) {
  require 0 <= from <= to <= steps.size, lacks(steps, :removed, from, steps.size)
  decreases to
  claim level(steps, to) <= level(steps, from)

  if from < to { never_rises(steps, from, to - 1) }
}
