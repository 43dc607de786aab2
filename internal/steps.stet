// What the history records about each of its operations.
//
// A *gap* is a place between two steps, or at either end, and is numbered by how many steps come
// before it. The *level* at a gap is how many of the items in the queue at that moment are removed
// later on. A gap whose level is 0 is a *bridge*: all that's in the queue there is still in it now.

// A comparison, which says whether one value comes strictly before another.
pub data Order<T: Owned> { before: fn(T, T) -> Bool }

// Whether an inserted item is still in the present queue, or some removal has taken it.
pub type Fate = kept | removed

// An item is frozen so that the tree's summaries can share it.
pub type Action<Item: Owned> = insertion(Frozen<Item>, Fate) | removal

pub data Step<Item: Owned, Label: Owned> { label: Label, action: Action<Item> }

// How much a step raises the level.
pub fn Step.rise(self) -> Int {
  match @action {
    :insertion(_, :kept) => 0
    :insertion(_, :removed) => 1
    :removal => -1
  }
}

pub spec fn Step.with_fate(self, fate: Fate) -> Step<Item, Label> {
  :insertion(item, _) = @action else return self
  Step { label: @label, action: :insertion(item, fate) }
}

pub spec fn Step.has_fate(self, fate: Fate) -> Bool {
  @action is :insertion(_, own) and own == fate
}

pub spec fn level<Item: Owned, Label: Owned>(steps: [Step<Item, Label>], gap: Int) -> Int {
  opaque

  if 0 < gap <= steps.size { level(steps, gap - 1) + steps[gap - 1].rise() } else { 0 }
}

pub proof fn levels_of_join<Item: Owned, Label: Owned>(
  a: [Step<Item, Label>],
  b: [Step<Item, Label>],
) {
  claim every gap in 0..=a.size { level(a + b, gap) == level(a, gap) }
  claim every gap in 0..=b.size {
    level(a + b, a.size + gap) == level(a, a.size) + level(b, gap)
  }

  prove every gap in 0..=a.size { level(a + b, gap) == level(a, gap) } by {
    level_of_join(a, b, gap)
  }

  prove every gap in 0..=b.size {
    level(a + b, a.size + gap) == level(a, a.size) + level(b, gap)
  } by {
    level_of_join(a, b, a.size + gap)
  }
}

proof fn level_of_join<Item: Owned, Label: Owned>(
  a: [Step<Item, Label>],
  b: [Step<Item, Label>],
  gap: Int,
) {
  require 0 <= gap <= a.size + b.size
  decreases gap
  claim level(a + b, gap)
    == if gap <= a.size { level(a, gap) } else { level(a, a.size) + level(b, gap - a.size) }

  if gap > 0 { level_of_join(a, b, gap - 1) }
}

// The levels of a sequence, in terms of those on either side of one of its steps.
pub proof fn levels_around<Item: Owned, Label: Owned>(
  left: [Step<Item, Label>],
  step: Step<Item, Label>,
  right: [Step<Item, Label>],
) {
  spec all = left + [step] + right
  spec past = left.size + 1
  spec middle = level(left, left.size) + step.rise()

  claim every gap in 0..past { level(all, gap) == level(left, gap) }
  claim every gap in past..=all.size { level(all, gap) == middle + level(right, gap - past) }
  claim every gap in 0..=right.size { level(all, past + gap) == middle + level(right, gap) }

  levels_of_join(left, [step])
  levels_of_join(left + [step], right)
  prove level([step], 1) == step.rise() by { unfold level([step], 1) 2 }
}

// Whether this is the lowest level at any gap.
pub spec fn is_lowest<Item: Owned, Label: Owned>(steps: [Step<Item, Label>], lowest: Int) -> Bool {
  (every gap in 0..=steps.size { lowest <= level(steps, gap) })
    and any gap in 0..=steps.size { lowest == level(steps, gap) }
}
