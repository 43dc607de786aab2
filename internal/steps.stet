// What the history records about each of its operations.
//
// A *gap* is a place between two steps, or at either end, and is numbered by how many steps come
// before it. The *level* at a gap is how many of the items in the queue at that moment are removed
// later on. A gap whose level is 0 is a *bridge*: all that's in the queue there is still in it now.

// A comparison, which says whether one value comes strictly before another.
pub data Order<T: Owned> { before: fn(T, T) -> Bool }

// Whether an inserted item is still in the present queue, or some removal has taken it.
pub type Fate = kept | removed

// An item is frozen so that the tree's summaries can share it.
pub type Action<Item: Owned> = insertion(Frozen<Item>, Fate) | removal

pub data Step<Item: Owned, Label: Owned> { label: Label, action: Action<Item> }

// How much a step raises the level.
pub fn Step.rise(self) -> Int {
  match @action {
    :insertion(_, :kept) => 0
    :insertion(_, :removed) => 1
    :removal => -1
  }
}

pub spec fn Step.with_fate(self, fate: Fate) -> Step<Item, Label> {
  :insertion(item, _) = @action else return self
  Step { label: @label, action: :insertion(item, fate) }
}
