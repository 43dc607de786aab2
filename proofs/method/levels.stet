// The level at each gap of a history, and how edits change it. Only proofs use this.
import ../../internal/steps { Fate, Step, inserted, refated }

pub spec fn level<Item: Owned, Label: Owned>(steps: [Step<Item, Label>], gap: Int) -> Int {
  opaque

  claim -max(gap, 0) <= result <= max(gap, 0)

  if 0 < gap <= steps.size { level(steps, gap - 1) + steps[gap - 1].rise() } else { 0 }
}

// The last bridge up to and including this gap.
pub spec fn last_bridge<Item: Owned, Label: Owned>(steps: [Step<Item, Label>], gap: Int) -> Int {
  claim if gap >= 0 { 0 <= result <= gap and level(steps, result) <= 0 }
  claim every later in result + 1..=gap { level(steps, later) > 0 }

  if gap <= 0 or level(steps, gap) <= 0 { gap } else { last_bridge(steps, gap - 1) }
}

// The first bridge from this gap on, or else the end.
pub spec fn first_bridge<Item: Owned, Label: Owned>(steps: [Step<Item, Label>], gap: Int) -> Int {
  decreases steps.size - gap
  claim gap <= result <= max(gap, steps.size)
    and (result >= steps.size or level(steps, result) <= 0)
  claim every earlier in gap..result { level(steps, earlier) > 0 }

  if gap >= steps.size or level(steps, gap) <= 0 { gap } else { first_bridge(steps, gap + 1) }
}

pub proof fn levels_of_join<Item: Owned, Label: Owned>(
  a: [Step<Item, Label>],
  b: [Step<Item, Label>],
) {
  claim every gap in 0..=a.size { level(a + b, gap) == level(a, gap) }
  claim every gap in 0..=b.size {
    level(a + b, a.size + gap) == level(a, a.size) + level(b, gap)
  }
}

pub proof fn levels_of_part<Item: Owned, Label: Owned>(
  steps: [Step<Item, Label>],
  from: Int,
  to: Int,
) {
  require 0 <= from <= to <= steps.size
  claim every gap in 0..=to - from {
    level(steps[from..to], gap) == level(steps, from + gap) - level(steps, from)
  }
}

// The levels of a sequence, in terms of those on either side of one of its steps.
pub proof fn levels_around<Item: Owned, Label: Owned>(
  left: [Step<Item, Label>],
  step: Step<Item, Label>,
  right: [Step<Item, Label>],
) {
  spec all = left + [step] + right
  spec past = left.size + 1
  spec middle = level(left, left.size) + step.rise()

  claim every gap in 0..past { level(all, gap) == level(left, gap) }
  claim every gap in past..=all.size { level(all, gap) == middle + level(right, gap - past) }
  claim every gap in 0..=right.size { level(all, past + gap) == middle + level(right, gap) }
}

// Whether this is the lowest level at any gap.
pub spec fn is_lowest<Item: Owned, Label: Owned>(steps: [Step<Item, Label>], lowest: Int) -> Bool {
  (every gap in 0..=steps.size { lowest <= level(steps, gap) })
    and any gap in 0..=steps.size { lowest == level(steps, gap) }
}

pub proof fn levels_of_refated<Item: Owned, Label: Owned>(
  steps: [Step<Item, Label>],
  at: Int,
  fate: Fate,
) {
  spec now = refated(steps, at, fate)

  require 0 <= at < steps.size

  claim every gap in 0..=steps.size {
    level(now, gap)
      == level(steps, gap) + if gap > at { now[at].rise() - steps[at].rise() } else { 0 }
  }
}

pub proof fn levels_of_inserted<Item: Owned, Label: Owned>(
  steps: [Step<Item, Label>],
  at: Int,
  step: Step<Item, Label>,
) {
  spec now = inserted(steps, at, step)

  require 0 <= at <= steps.size

  claim every gap in 0..=at { level(now, gap) == level(steps, gap) }
  claim every gap in at..=steps.size { level(now, gap + 1) == level(steps, gap) + step.rise() }
  claim every gap in at + 1..=now.size { level(now, gap) == level(steps, gap - 1) + step.rise() }
}

pub proof fn levels_without<Item: Owned, Label: Owned>(steps: [Step<Item, Label>], at: Int) {
  spec now = steps.without(at)

  require 0 <= at < steps.size

  claim every gap in 0..=at { level(now, gap) == level(steps, gap) }
  claim every gap in at..=now.size { level(now, gap) == level(steps, gap + 1) - steps[at].rise() }
  claim every gap in at + 1..=steps.size {
    level(now, gap - 1) == level(steps, gap) - steps[at].rise()
  }
}

// Compares the levels of two histories, where no step of the first rises more than the second's.
pub proof fn compare_levels<Item: Owned, Label: Owned>(
  low: [Step<Item, Label>],
  high: [Step<Item, Label>],
  gap: Int,
) {
  require 0 <= gap <= min(low.size, high.size),
    every at in 0..gap { low[at].rise() <= high[at].rise() }
  decreases gap
  claim level(low, gap) <= level(high, gap)
  claim (level(low, gap) == level(high, gap))
    == every at in 0..gap { low[at].rise() == high[at].rise() }

  if gap > 0 { compare_levels(low, high, gap - 1) }
}
