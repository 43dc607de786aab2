// Why each amendment leaves a settled history settled. Only proofs use this.
import ./levels {
  first_bridge, last_bridge, level, levels_of_inserted, levels_of_refated, levels_without,
}
import ./replay { starves }
import ./settled { is_fair, is_settled, shortfall_starves }
import ../../internal/steps {
  Order, Step, goes_first, has_fate, has_none, inserted, is_closer, is_closest, refated,
}

// A new item is kept if it's greater than every removed item since the last bridge.
pub proof fn new_item_is_kept<Item: Owned, Label: Owned>(
  steps: [Step<Item, Label>],
  gap: Int,
  step: Step<Item, Label>,
  rival: Int,
  order: Order<Item>,
) {
  spec bridge = last_bridge(steps, gap)
  spec now = inserted(steps, gap, step)

  require order.is_valid(), is_settled(steps, order), 0 <= gap <= steps.size
  require step.action is :insertion(_, :kept)
  require has_none(steps, :removed, bridge, steps.size)
    or (is_closest(steps, :removed, bridge, steps.size, rival, order)
      and goes_first(now, if rival < gap { rival } else { rival + 1 }, gap, order))

  claim is_settled(now, order)

  new_item_is_last(steps, gap, step, order)
}

// The same, where the new item is compared with each of them, and not just the greatest.
pub proof fn new_item_is_last<Item: Owned, Label: Owned>(
  steps: [Step<Item, Label>],
  gap: Int,
  step: Step<Item, Label>,
  order: Order<Item>,
) {
  spec bridge = last_bridge(steps, gap)
  spec now = inserted(steps, gap, step)

  require order.is_valid(), is_settled(steps, order), 0 <= gap <= steps.size
  require step.action is :insertion(item, :kept) and every at in bridge..steps.size {
    if steps[at].action is :insertion(rival, :removed) {
      is_closer(:removed, item.value, gap - 1, rival.value, at, order)
    }
  }

  claim is_settled(now, order)

  levels_of_inserted(steps, gap, step)
  prove every kept in 0..now.size {
    every removed in 0..now.size { is_fair(now, kept, removed, order) }
  } by {
    (p, r) = (origin(kept, gap), origin(removed, gap))
    if kept == gap {
      // Any removed item that's greater than the new one is from before the bridge.
      prove r < bridge and level(now, bridge) == 0
    } else {
      prove is_fair(steps, p, r, order)
    }
  }
}

// Otherwise the new item is removed, and the greatest of those is spared.
pub proof fn new_item_spares<Item: Owned, Label: Owned>(
  steps: [Step<Item, Label>],
  gap: Int,
  step: Step<Item, Label>,
  spared: Int,
  order: Order<Item>,
) {
  spec bridge = last_bridge(steps, gap)
  spec now = inserted(refated(steps, spared, :kept), gap, step)
  spec moved = if spared < gap { spared } else { spared + 1 }

  require order.is_valid(), is_settled(steps, order), 0 <= gap <= steps.size
  require step.action is :insertion(_, :removed), goes_first(now, gap, moved, order)
  require is_closest(steps, :removed, bridge, steps.size, spared, order)

  claim is_settled(now, order)

  levels_of_refated(steps, spared, :kept)
  levels_of_inserted(refated(steps, spared, :kept), gap, step)
  prove every kept in 0..now.size {
    every removed in 0..now.size { is_fair(now, kept, removed, order) }
  } by {
    (p, r) = (origin(kept, gap), origin(removed, gap))
    if removed == gap {
      prove is_fair(steps, p, spared, order)
    } else {
      bridge_outlives_entry(steps, bridge, spared, p, r, order)
    }
  }
}

pub proof fn withdrawn_removal_spares<Item: Owned, Label: Owned>(
  steps: [Step<Item, Label>],
  at: Int,
  spared: Int,
  order: Order<Item>,
) {
  spec bridge = last_bridge(steps, at)
  spec now = refated(steps, spared, :kept).without(at)

  require order.is_valid(), is_settled(steps, order), 0 <= at < steps.size
  require steps[at].action is :removal
  require is_closest(steps, :removed, bridge, steps.size, spared, order)

  claim is_settled(now, order)

  levels_of_refated(steps, spared, :kept)
  levels_without(refated(steps, spared, :kept), at)
  prove every kept in 0..now.size {
    every removed in 0..now.size { is_fair(now, kept, removed, order) }
  } by {
    (p, r) =
      (if kept < at { kept } else { kept + 1 }, if removed < at { removed } else { removed + 1 })
    bridge_outlives_entry(steps, bridge, spared, p, r, order)
  }
}

pub proof fn new_removal_takes<Item: Owned, Label: Owned>(
  steps: [Step<Item, Label>],
  gap: Int,
  step: Step<Item, Label>,
  taken: Int,
  order: Order<Item>,
) {
  spec bridge = first_bridge(steps, gap)
  spec now = inserted(refated(steps, taken, :removed), gap, step)

  require order.is_valid(), is_settled(steps, order), 0 <= gap <= steps.size
  require step.action is :removal, is_closest(steps, :kept, 0, bridge, taken, order)

  claim is_settled(now, order)

  levels_of_refated(steps, taken, :removed)
  levels_of_inserted(refated(steps, taken, :removed), gap, step)
  prove every kept in 0..now.size {
    every removed in 0..now.size { is_fair(now, kept, removed, order) }
  } by {
    (p, r) = (origin(kept, gap), origin(removed, gap))
    bridge_outlives_exit(steps, bridge, taken, p, r, order)
  }
}

// If the withdrawn item had been removed, another is taken in its place.
pub proof fn withdrawn_item_is_replaced<Item: Owned, Label: Owned>(
  steps: [Step<Item, Label>],
  at: Int,
  taken: Int,
  order: Order<Item>,
) {
  spec bridge = first_bridge(steps, at + 1)
  spec now = refated(steps, taken, :removed).without(at)

  require order.is_valid(), is_settled(steps, order), 0 <= at < steps.size
  require has_fate(steps, at, :removed), is_closest(steps, :kept, 0, bridge, taken, order)

  claim is_settled(now, order)

  levels_of_refated(steps, taken, :removed)
  levels_without(refated(steps, taken, :removed), at)
  prove every kept in 0..now.size {
    every removed in 0..now.size { is_fair(now, kept, removed, order) }
  } by {
    (p, r) =
      (if kept < at { kept } else { kept + 1 }, if removed < at { removed } else { removed + 1 })
    bridge_outlives_exit(steps, bridge, taken, p, r, order)
  }
}

pub proof fn withdrawn_item_leaves<Item: Owned, Label: Owned>(
  steps: [Step<Item, Label>],
  at: Int,
  order: Order<Item>,
) {
  spec now = steps.without(at)

  require is_settled(steps, order), has_fate(steps, at, :kept)

  claim is_settled(now, order)

  levels_without(steps, at)
  prove every kept in 0..now.size {
    every removed in 0..now.size { is_fair(now, kept, removed, order) }
  } by {
    (p, r) =
      (if kept < at { kept } else { kept + 1 }, if removed < at { removed } else { removed + 1 })
    prove is_fair(steps, p, r, order)
  }
}

// With no kept item before the next bridge, the queue is empty there, so it can't spare another.
pub proof fn new_removal_starves<Item: Owned, Label: Owned>(
  steps: [Step<Item, Label>],
  gap: Int,
  step: Step<Item, Label>,
  order: Order<Item>,
) {
  spec bridge = first_bridge(steps, gap)
  spec now = inserted(steps, gap, step)

  require is_settled(steps, order), 0 <= gap <= steps.size
  require step.action is :removal, has_none(steps, :kept, 0, bridge)

  claim starves(now, now.size, order)

  levels_of_inserted(steps, gap, step)
  shortfall_starves(now, bridge + 1, order)
}

pub proof fn withdrawn_item_starves<Item: Owned, Label: Owned>(
  steps: [Step<Item, Label>],
  at: Int,
  order: Order<Item>,
) {
  spec bridge = first_bridge(steps, at + 1)
  spec now = steps.without(at)

  require is_settled(steps, order), has_fate(steps, at, :removed), has_none(steps, :kept, 0, bridge)

  claim starves(now, now.size, order)

  levels_without(steps, at)
  shortfall_starves(now, bridge - 1, order)
}

// Where a step was before another was inserted at this gap.
spec fn origin(at: Int, gap: Int) -> Int {
  if at < gap { at } else { at - 1 }
}

// Sparing an item only costs the bridges between `bridge` and that item. Any two items that need a
// bridge between them have one elsewhere.
proof fn bridge_outlives_entry<Item: Owned, Label: Owned>(
  steps: [Step<Item, Label>],
  bridge: Int,
  spared: Int,
  kept: Int,
  removed: Int,
  order: Order<Item>,
) {
  require order.is_valid(), is_settled(steps, order), 0 <= bridge, level(steps, bridge) == 0
  require is_closest(steps, :removed, bridge, steps.size, spared, order)
  require has_fate(steps, kept, :kept) or kept == spared
  require has_fate(steps, removed, :removed),
    removed != spared,
    goes_first(steps, kept, removed, order)
  claim any gap in removed + 1..=kept { level(steps, gap) == 0 and not bridge < gap <= spared }

  // If `removed` is after the bridge, `kept` is less than `spared` too, so a bridge follows both.
  prove is_fair(steps, kept, removed, order) and is_fair(steps, kept, spared, order)
}

// Likewise, taking an item only costs the bridges between that item and `bridge`.
proof fn bridge_outlives_exit<Item: Owned, Label: Owned>(
  steps: [Step<Item, Label>],
  bridge: Int,
  taken: Int,
  kept: Int,
  removed: Int,
  order: Order<Item>,
) {
  require order.is_valid(), is_settled(steps, order), level(steps, bridge) == 0
  require is_closest(steps, :kept, 0, bridge, taken, order)
  require has_fate(steps, removed, :removed) or removed == taken
  require has_fate(steps, kept, :kept), kept != taken, goes_first(steps, kept, removed, order)
  claim any gap in removed + 1..=kept { level(steps, gap) == 0 and not taken < gap < bridge }

  // If `kept` is before the bridge, `taken` is less than `removed` too, so a bridge precedes both.
  prove is_fair(steps, kept, removed, order) and is_fair(steps, taken, removed, order)
}
