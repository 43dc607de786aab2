// What the history records about each of its operations.
//
// A *gap* is a place between two steps, or at either end, and is numbered by how many steps come
// before it. The *level* at a gap is how many of the items in the queue at that moment are removed
// later on. A gap whose level is 0 is a *bridge*: all that's in the queue there is still in it now.

// A comparison, which says whether one value comes strictly before another.
pub data Order<T: Owned> { before: fn(T, T) -> Bool }

// Whether this is a strict weak order, as a sort needs.
pub spec fn Order.is_valid(self) -> Bool {
  opaque

  (every a: T {
    every b: T { not (@before(a, b) and @before(b, a)) }
  })
    and every a: T {
      every b: T {
        every c: T {
          if @before(a, c) { @before(a, b) or @before(b, c) }
        }
      }
    }
}

// Whether an inserted item is still in the present queue, or some removal has taken it.
pub type Fate = kept | removed

// An item is frozen so that the tree's summaries can share it.
pub type Action<Item: Owned> = insertion(Frozen<Item>, Fate) | removal

pub data Step<Item: Owned, Label: Owned> { label: Label, action: Action<Item> }

// How much a step raises the level.
pub fn Step.rise(self) -> Int {
  match @action {
    :insertion(_, :kept) => 0
    :insertion(_, :removed) => 1
    :removal => -1
  }
}

pub spec fn Step.with_fate(self, fate: Fate) -> Step<Item, Label> {
  :insertion(item, _) = @action else return self
  Step { label: @label, action: :insertion(item, fate) }
}

pub spec fn refated<Item: Owned, Label: Owned>(
  steps: [Step<Item, Label>],
  at: Int,
  fate: Fate,
) -> [Step<Item, Label>] {
  if 0 <= at < steps.size { steps.with_item_at(at, steps[at].with_fate(fate)) } else { steps }
}

pub spec fn inserted<Item: Owned, Label: Owned>(
  steps: [Step<Item, Label>],
  gap: Int,
  step: Step<Item, Label>,
) -> [Step<Item, Label>] {
  if 0 <= gap <= steps.size { steps[..gap] + [step] + steps[gap..] } else { steps }
}

// Whether the item that's inserted at `i` would be removed ahead of the one at `j`. The lesser goes
// first, and of two equal items, the earlier.
pub spec fn goes_first<Item: Owned, Label: Owned>(
  steps: [Step<Item, Label>],
  i: Int,
  j: Int,
  order: Order<Item>,
) -> Bool {
  0 <= i < steps.size
    and 0 <= j < steps.size
    and steps[i].action is :insertion(a, _)
    and steps[j].action is :insertion(b, _)
    and if i < j { not order.before(b.value, a.value) } else { order.before(a.value, b.value) }
}

// Whether item `a`, at position `i`, is at least as close to having the other fate as `b`, at `j`.
pub spec fn is_closer<Item: Owned>(
  fate: Fate,
  a: Item,
  i: Int,
  b: Item,
  j: Int,
  order: Order<Item>,
) -> Bool {
  if fate is :kept {
    if i <= j { not order.before(b, a) } else { order.before(a, b) }
  } else {
    if i >= j { not order.before(a, b) } else { order.before(b, a) }
  }
}

// Whether the step at this position inserts an item that has this fate.
pub spec fn has_fate<Item: Owned, Label: Owned>(
  steps: [Step<Item, Label>],
  at: Int,
  fate: Fate,
) -> Bool {
  0 <= at < steps.size and steps[at].action is :insertion(_, own) and own == fate
}

// Whether this is the position of the least kept item, or the greatest removed one, of those that
// are inserted in from..to.
pub spec fn is_closest<Item: Owned, Label: Owned>(
  steps: [Step<Item, Label>],
  fate: Fate,
  from: Int,
  to: Int,
  at: Int,
  order: Order<Item>,
) -> Bool {
  from <= at < to and has_fate(steps, at, fate) and every other in 0..steps.size {
    if from <= other < to and other != at and has_fate(steps, other, fate) {
      if fate is :kept {
        goes_first(steps, at, other, order)
      } else {
        goes_first(steps, other, at, order)
      }
    }
  }
}

pub spec fn has_none<Item: Owned, Label: Owned>(
  steps: [Step<Item, Label>],
  fate: Fate,
  from: Int,
  to: Int,
) -> Bool {
  every at in 0..steps.size { not (from <= at < to and has_fate(steps, at, fate)) }
}
