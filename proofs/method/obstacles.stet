// Which removal is the first to face an empty queue, once a history is amended. Only proofs use
// this.
import ./amendments { is_level }
import ./levels { first_bridge, level }
import ./replay { have_same_operations, is_obstacle, replay, starves }
import ./runs { lacks }
import ./settled { replay_is_level }
import ../../internal/steps { Order, Step, has_fate, has_none, inserted }

// How many more insertions than removals come before this gap.
spec fn surplus<Item: Owned, Label: Owned>(steps: [Step<Item, Label>], gap: Int) -> Int {
  opaque

  if not 0 < gap <= steps.size { return 0 }
  surplus(steps, gap - 1) + if steps[gap - 1].action is :removal { -1 } else { 1 }
}

// The surplus counts the kept items as well as those that the level does.
proof fn surplus_and_level<Item: Owned, Label: Owned>(steps: [Step<Item, Label>], gap: Int) {
  require 0 <= gap <= steps.size
  decreases gap
  claim surplus(steps, gap) >= level(steps, gap)
  claim (surplus(steps, gap) == level(steps, gap)) == has_none(steps, :kept, 0, gap)

  if gap > 0 { surplus_and_level(steps, gap - 1) }
}

proof fn surplus_without<Item: Owned, Label: Owned>(steps: [Step<Item, Label>], at: Int) {
  spec now = steps.without(at)
  spec lost = if steps[at].action is :removal { -1 } else { 1 }

  require 0 <= at < steps.size

  claim every gap in 0..=at { surplus(now, gap) == surplus(steps, gap) }
  claim every gap in at..=now.size { surplus(now, gap) == surplus(steps, gap + 1) - lost }
  claim every gap in at + 1..=steps.size { surplus(now, gap - 1) == surplus(steps, gap) - lost }
}

// Whether a removal faces an empty queue doesn't depend on what the items are.
proof fn starves_by_surplus<Item: Owned, Label: Owned>(
  steps: [Step<Item, Label>],
  count: Int,
  order: Order<Item>,
) {
  require 0 <= count <= steps.size
  decreases count
  claim starves(steps, count, order) == any gap in 0..=count { surplus(steps, gap) < 0 }

  if count == 0 { return }
  last = count - 1
  starves_by_surplus(steps, last, order)
  if starves(steps, last, order) { return }
  done = replay(steps, last, order)
  replay_is_level(steps, last, order)
  surplus_and_level(done, last)
}

// From any gap on, the queue is first empty at the next bridge, or else it never is.
proof fn empty_at_bridge<Item: Owned, Label: Owned>(steps: [Step<Item, Label>], from: Int) {
  spec bridge = first_bridge(steps, from)

  require is_level(steps), 0 <= from <= steps.size

  claim every gap in 0..=steps.size { surplus(steps, gap) >= 0 }

  claim every gap in from..bridge { surplus(steps, gap) > 0 }
  claim if lacks(steps, :kept, 0, bridge) { surplus(steps, bridge) == 0 }

  claim every gap in bridge..=steps.size {
    if not lacks(steps, :kept, 0, bridge) { surplus(steps, gap) > 0 }
  }
}

// A history that's never more than one item short is mended by withdrawing the first removal that
// is.
proof fn first_shortfall<Item: Owned, Label: Owned>(
  steps: [Step<Item, Label>],
  at: Int,
  order: Order<Item>,
) {
  require 0 <= at < steps.size, surplus(steps, at + 1) < 0
  require every gap in 0..=at { surplus(steps, gap) >= 0 }
  require every gap in 0..=steps.size { surplus(steps, gap) >= -1 }
  claim is_obstacle(steps, at, order)

  starves_by_surplus(steps, at, order)
  surplus_without(steps, at)
  starves_by_surplus(steps.without(at), steps.size - 1, order)
}

pub proof fn in_way_of_removal<Item: Owned, Label: Owned>(
  steps: [Step<Item, Label>],
  gap: Int,
  step: Step<Item, Label>,
  order: Order<Item>,
) {
  spec bridge = first_bridge(steps, gap)
  spec amended = inserted(steps, gap, step)

  require is_level(steps), 0 <= gap <= steps.size, step.action is :removal

  claim if lacks(steps, :kept, 0, bridge) {
    is_obstacle(amended, bridge, order)
  } else {
    not starves(amended, amended.size, order)
  }

  empty_at_bridge(steps, gap)
  surplus_without(amended, gap)

  if lacks(steps, :kept, 0, bridge) {
    first_shortfall(amended, bridge, order)
  } else {
    starves_by_surplus(amended, amended.size, order)
  }
}

pub proof fn in_way_of_withdrawal<Item: Owned, Label: Owned>(
  steps: [Step<Item, Label>],
  at: Int,
  order: Order<Item>,
) {
  spec bridge = first_bridge(steps, at + 1)
  spec amended = steps.without(at)

  require is_level(steps), 0 <= at < steps.size

  claim if has_fate(steps, at, :removed) and lacks(steps, :kept, 0, bridge) {
    bridge > at + 1 and is_obstacle(amended, bridge - 2, order)
  } else {
    not starves(amended, amended.size, order)
  }

  empty_at_bridge(steps, at + 1)
  surplus_without(steps, at)
  if has_fate(steps, at, :removed) and lacks(steps, :kept, 0, bridge) {
    first_shortfall(amended, bridge - 2, order)
  } else {
    starves_by_surplus(amended, amended.size, order)
  }
}

pub proof fn starve_alike<Item: Owned, Label: Owned>(
  a: [Step<Item, Label>],
  b: [Step<Item, Label>],
  order: Order<Item>,
) {
  require have_same_operations(a, b)
  claim starves(a, a.size, order) == starves(b, b.size, order)

  prove every gap in 0..=a.size { surplus(a, gap) == surplus(b, gap) }

  starves_by_surplus(a, a.size, order)
}

// Nothing is ever in the way of withdrawing a removal.
pub proof fn removal_can_go<Item: Owned, Label: Owned>(
  steps: [Step<Item, Label>],
  at: Int,
  order: Order<Item>,
) {
  require is_level(steps), 0 <= at < steps.size, steps[at].action is :removal
  claim not starves(steps.without(at), steps.size - 1, order)

  in_way_of_withdrawal(steps, at, order)
}
