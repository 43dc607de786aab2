// Why a removal can be dropped together with a removed item's insertion. Only proofs use this.
import ../../internal/local { Entry, Id }
import ./amendments { is_consistent, is_level, item_leaves, removal_spares, settles }
import ./levels { first_bridge, last_bridge, level, levels_without }
import ./replay { keeps_one_more, present, present_without }
import ./runs { has_entry, is_pick, lacks }
import ../../internal/steps { Order, Step, has_fate, refated }

// The position of the last step before the first bridge that follows this insertion.
pub spec fn partner<Item: Owned, Label: Owned>(steps: [Step<Item, Label>], at: Int) -> Int {
  first_bridge(steps, at + 1) - 1
}

// Whether this is the first gap whose level is below 0, and no level is lower.
pub spec fn falls_short<Item: Owned, Label: Owned>(steps: [Step<Item, Label>], gap: Int) -> Bool {
  opaque

  claim if result { 0 < gap <= steps.size }

  0 < gap <= steps.size and level(steps, gap) == -1 and every other in 0..=steps.size {
    level(steps, other) >= if other < gap { 0 } else { -1 }
  }
}

// Without a removed item's insertion, its partner is the first removal to have nothing to take.
pub proof fn partner_falls_short<Item: Owned, Label: Owned>(steps: [Step<Item, Label>], at: Int) {
  spec other = partner(steps, at)

  require is_level(steps), has_fate(steps, at, :removed)

  claim at < other < steps.size and steps[other].action is :removal
  claim last_bridge(steps, other) <= at
  claim falls_short(steps.without(at), other)

  levels_without(steps, at)
}

// Whether `now` comes from `was` by two withdrawals, with `halfway` between them. The first is of
// the removal at `other`, and the second is of the insertion at `at`, whose item the first spares.
pub spec fn is_pair_withdrawn<Item: Owned + Copy, Time: Owned + Copy>(
  was: [Step<Item, Id<Time>>],
  halfway: [Step<Item, Id<Time>>],
  now: [Step<Item, Id<Time>>],
  at: Int,
  other: Int,
  entry: Entry<Item, Time>,
  order: Order<Item>,
) -> Bool {
  0 <= at < other < was.size
    and was[other].action is :removal
    and settles(halfway, was.without(other), order)
    and keeps_one_more(halfway, was, entry.step())
    and identical(halfway.get(at), some(entry.step()))
    and settles(now, halfway.without(at), order)
    and keeps_one_more(halfway, now, entry.step())
    and identical(present(now), present(was))
}

pub proof fn pair_can_go<Item: Owned + Copy, Time: Owned + Copy>(
  was: [Step<Item, Id<Time>>],
  at: Int,
  entry: Entry<Item, Time>,
  order: Order<Item>,
) {
  spec other = partner(was, at)
  spec halfway = refated(was, at, :kept).without(other)
  spec now = was.without(at).without(other - 1)

  require is_consistent(was, order), has_entry(was, at, entry)
  require is_pick(was, :removed, 0, was.size, at, order), at < other < was.size

  claim is_pair_withdrawn(was, halfway, now, at, other, entry, order)

  // The greatest removed item of all is also the greatest since the partner's last bridge.
  partner_falls_short(was, at)
  removal_spares(was, other, at, entry, order)

  // With the removal gone, the item is back in the queue.
  prove identical(halfway[at], entry.step())

  // So dropping its insertion changes no other mark.
  prove identical(now, halfway.without(at))
  item_leaves(halfway, at, entry, order)
  present_without(was, at)
  present_without(was.without(at), other - 1)
}

// If no item has been removed, there's no removal either.
pub proof fn all_are_present<Item: Owned, Label: Owned>(steps: [Step<Item, Label>]) {
  require is_level(steps), lacks(steps, :removed, 0, steps.size)
  claim identical(present(steps), steps)

  prove every at in 0..steps.size { has_fate(steps, at, :kept) }
}
