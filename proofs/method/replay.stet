// What it means to replay a history. Only claims use this, so none of it is ever run.
import ../../internal/steps { Fate, Order, Step, goes_first, has_fate, inserted, refated }

// Runs the first `count` steps in order, whatever fates they have, and returns them with the fates
// that they get. The items that are kept are those in the queue at that point.
pub spec fn replay<Item: Owned, Label: Owned>(
  steps: [Step<Item, Label>],
  count: Int,
  order: Order<Item>,
) -> [Step<Item, Label>] {
  claim if 0 <= count <= steps.size { have_same_operations(result, steps[..count]) }

  if not 0 < count <= steps.size { return [] }
  done = replay(steps, count - 1, order)
  step = steps[count - 1]
  if step.action is not :removal { return done + [step.with_fate(:kept)] }
  least = least_kept(done, done.size, order)
  if least < 0 { done + [step] } else { refated(done, least, :removed) + [step] }
}

// Whether a removal among the first `count` steps faces an empty queue.
pub spec fn starves<Item: Owned, Label: Owned>(
  steps: [Step<Item, Label>],
  count: Int,
  order: Order<Item>,
) -> Bool {
  if not 0 < count <= steps.size { return false }
  done = replay(steps, count - 1, order)
  starves(steps, count - 1, order)
    or (steps[count - 1].action is :removal and least_kept(done, done.size, order) < 0)
}

// Whether the step at this position is the earliest removal to face an empty queue, and none would
// if it were withdrawn.
pub spec fn is_obstacle<Item: Owned, Label: Owned>(
  steps: [Step<Item, Label>],
  at: Int,
  order: Order<Item>,
) -> Bool {
  0 <= at < steps.size
    and steps[at].action is :removal
    and not starves(steps, at, order)
    and starves(steps, at + 1, order)
    and starves(steps, steps.size, order)
    and not starves(steps.without(at), steps.size - 1, order)
}

// Whether replaying `amended` meets no empty queue, and gives exactly `steps`.
pub spec fn is_replay_of<Item: Owned, Label: Owned>(
  steps: [Step<Item, Label>],
  amended: [Step<Item, Label>],
  order: Order<Item>,
) -> Bool {
  not starves(amended, amended.size, order)
    and identical(steps, replay(amended, amended.size, order))
}

// The position of the least kept item in the first `count` steps, or -1 if there's none.
pub spec fn least_kept<Item: Owned, Label: Owned>(
  steps: [Step<Item, Label>],
  count: Int,
  order: Order<Item>,
) -> Int {
  claim if result >= 0 {
    result < count and has_fate(steps, result, :kept)
  } else {
    every at in 0..count { not has_fate(steps, at, :kept) }
  }

  if count <= 0 { return -1 }
  (least, last) = (least_kept(steps, count - 1, order), count - 1)
  is_less = has_fate(steps, last, :kept) and (least < 0 or goes_first(steps, last, least, order))
  if is_less { last } else { least }
}

// Whether two histories differ in nothing but their items' fates.
pub spec fn have_same_operations<Item: Owned, Label: Owned>(
  a: [Step<Item, Label>],
  b: [Step<Item, Label>],
) -> Bool {
  a.size == b.size
    and every at in 0..a.size { identical(a[at].with_fate(:kept), b[at].with_fate(:kept)) }
}

// The insertions whose items are in the queue at the end, in the history's order.
pub spec fn present<Item: Owned, Label: Owned>(steps: [Step<Item, Label>]) -> [Step<Item, Label>] {
  steps.filter(step => step.action is :insertion(_, :kept))
}

// Whether one history keeps just the items that another does, and this step's as well.
pub spec fn keeps_one_more<Item: Owned, Label: Owned>(
  more: [Step<Item, Label>],
  fewer: [Step<Item, Label>],
  step: Step<Item, Label>,
) -> Bool {
  step.action is not :removal and is_one_more(present(more), present(fewer), step.with_fate(:kept))
}

spec fn is_one_more<T: Exact>(more: [T], fewer: [T], extra: T) -> Bool {
  opaque

  claim if result { more.size == fewer.size + 1 }

  is_permutation(more, fewer + [extra])
}

// Giving one item the other fate changes the present by that item.
pub proof fn present_of_refated<Item: Owned, Label: Owned>(
  steps: [Step<Item, Label>],
  at: Int,
  fate: Fate,
) {
  spec now = refated(steps, at, fate)

  require has_fate(steps, at, if fate is :kept { :removed } else { :kept })

  claim have_same_operations(now, steps)
  claim if fate is :kept {
    keeps_one_more(now, steps, now[at])
  } else {
    keeps_one_more(steps, now, now[at])
  }
}

// A step only matters to the present if its item is kept.
pub proof fn present_without<Item: Owned, Label: Owned>(steps: [Step<Item, Label>], at: Int) {
  require 0 <= at < steps.size
  claim if has_fate(steps, at, :kept) {
    keeps_one_more(steps, steps.without(at), steps[at])
  } else {
    identical(present(steps), present(steps.without(at)))
  }
}

pub proof fn present_of_inserted<Item: Owned, Label: Owned>(
  steps: [Step<Item, Label>],
  gap: Int,
  step: Step<Item, Label>,
) {
  spec now = inserted(steps, gap, step)

  require 0 <= gap <= steps.size

  claim if step.action is :insertion(_, :kept) {
    keeps_one_more(now, steps, step)
  } else {
    identical(present(now), present(steps))
  }

  present_without(now, gap)
}
