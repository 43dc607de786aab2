// A condition on a history's fates that's easier to keep up than a replay, and the proof that it
// comes to the same thing. Only proofs use this.
import ./levels { compare_levels, level, levels_of_join, levels_of_refated }
import ./replay { have_same_operations, is_replay_of, least_kept, replay, starves }
import ../../internal/steps { Order, Step, goes_first, has_fate, has_none, is_closest, refated }

// A history is settled if there's a removed item in the queue for each removal to take, every such
// item is taken in the end, and no removal passes over a kept item that it should have taken.
pub spec fn is_settled<Item: Owned, Label: Owned>(
  steps: [Step<Item, Label>],
  order: Order<Item>,
) -> Bool {
  (every gap in 0..=steps.size { level(steps, gap) >= 0 })
    and level(steps, steps.size) == 0
    and every kept in 0..steps.size {
      every removed in 0..steps.size { is_fair(steps, kept, removed, order) }
    }
}

// A kept item can only be less than a removed one if it came too late, after a bridge.
pub spec fn is_fair<Item: Owned, Label: Owned>(
  steps: [Step<Item, Label>],
  kept: Int,
  removed: Int,
  order: Order<Item>,
) -> Bool {
  opaque

  if has_fate(steps, kept, :kept)
      and has_fate(steps, removed, :removed)
      and goes_first(steps, kept, removed, order) {
    any gap in removed + 1..=kept { level(steps, gap) == 0 }
  } else {
    true
  }
}

pub proof fn settled_is_replay<Item: Owned, Label: Owned>(
  steps: [Step<Item, Label>],
  amended: [Step<Item, Label>],
  order: Order<Item>,
) {
  require order.is_valid(), is_settled(steps, order), have_same_operations(steps, amended)
  claim is_replay_of(steps, amended, order)

  replay_follows(steps, amended, steps.size, order)
}

// A replay never removes an item that the settled history keeps, and by each bridge it has removed
// all the others.
proof fn replay_follows<Item: Owned, Label: Owned>(
  steps: [Step<Item, Label>],
  amended: [Step<Item, Label>],
  count: Int,
  order: Order<Item>,
) {
  spec done = replay(amended, count, order)

  require order.is_valid(), is_settled(steps, order), have_same_operations(steps, amended)
  require 0 <= count <= steps.size
  decreases count

  claim not starves(amended, count, order)
  claim every at in 0..count { done[at].rise() <= steps[at].rise() }
  claim every gap in 0..=count {
    if level(steps, gap) == 0 {
      every at in 0..gap { done[at].rise() == steps[at].rise() }
    }
  }

  if count == 0 { return }
  last = count - 1
  was = replay(amended, last, order)
  replay_follows(steps, amended, last, order)
  replay_is_level(amended, last, order)
  if amended[last].action is :removal {
    prove level(steps, last) > 0
    least_is_removed(steps, was, order)
  }

  compare_levels(done, steps, count)
}

// If some item in the queue is due to be removed, then the least one is.
proof fn least_is_removed<Item: Owned, Label: Owned>(
  steps: [Step<Item, Label>],
  done: [Step<Item, Label>],
  order: Order<Item>,
) {
  spec least = least_kept(done, done.size, order)

  require order.is_valid(), is_settled(steps, order)
  require done.size <= steps.size, have_same_operations(done, steps[..done.size])
  require any at in 0..done.size { done[at].rise() < steps[at].rise() }
  require every gap in 0..=done.size {
    if level(steps, gap) == 0 {
      every at in 0..gap { done[at].rise() == steps[at].rise() }
    }
  }

  claim has_fate(steps, least, :removed)

  least_kept_is_least(done, done.size, order)

  // If the least item were kept, a bridge would lie between it and the one that's due, and the
  // replay would have removed that one by then.
  prove every at in 0..done.size {
    if done[at].rise() < steps[at].rise() { has_fate(steps, least, :removed) }
  }
}

proof fn least_kept_is_least<Item: Owned, Label: Owned>(
  steps: [Step<Item, Label>],
  count: Int,
  order: Order<Item>,
) {
  spec least = least_kept(steps, count, order)

  require order.is_valid(), 0 <= count <= steps.size
  decreases count

  claim least < 0 or is_closest(steps, :kept, 0, count, least, order)

  if count == 0 { return }
  least_kept_is_least(steps, count - 1, order)
}

// Each removal that a replay has passed took exactly one item.
pub proof fn replay_is_level<Item: Owned, Label: Owned>(
  steps: [Step<Item, Label>],
  count: Int,
  order: Order<Item>,
) {
  require 0 <= count <= steps.size, not starves(steps, count, order)
  decreases count
  claim level(replay(steps, count, order), count) == 0

  if count == 0 { return }
  replay_is_level(steps, count - 1, order)
  was = replay(steps, count - 1, order)
  step = steps[count - 1]
  if step.action is :removal {
    least = least_kept(was, was.size, order)
    levels_of_refated(was, least, :removed)
    levels_of_join(refated(was, least, :removed), [step])
  } else {
    levels_of_join(was, [step.with_fate(:kept)])
  }
}

// If removals outnumber insertions before some gap, one of them faces an empty queue.
pub proof fn shortfall_starves<Item: Owned, Label: Owned>(
  steps: [Step<Item, Label>],
  gap: Int,
  order: Order<Item>,
) {
  require 0 <= gap <= steps.size, level(steps, gap) < 0, has_none(steps, :kept, 0, gap)
  claim starves(steps, steps.size, order)

  if not starves(steps, gap, order) { replay_is_level(steps, gap, order) }
}
