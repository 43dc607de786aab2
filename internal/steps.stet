// What the history records about each of its operations.

// Whether an inserted item is still in the present queue, or some removal has taken it.
pub type Fate = kept | removed

// An item is frozen so that the tree's summaries can share it.
pub type Action<Item: Owned> = insertion(Frozen<Item>, Fate) | removal

pub data Step<Item: Owned, Label: Owned> { label: Label, action: Action<Item> }
