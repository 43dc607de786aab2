// Choosing the least kept item, or the greatest removed one, from the parts of a range.
import ../../internal/steps { Fate, Order, Step, has_none, is_closest }

// An item, and the position of the step that inserted it.
pub data Pick<Item: Owned> { at: Size, item: Frozen<Item> }

// Whether this is the least kept item or the greatest removed one that's inserted in from..to, or
// none if there isn't one. If the order isn't valid, any item with that fate will do.
pub spec fn is_pick<Item: Owned, Label: Owned>(
  steps: [Step<Item, Label>],
  fate: Fate,
  from: Int,
  to: Int,
  pick: Pick<Item>?,
  order: Order<Item>,
) -> Bool {
  opaque

  found = pick else return has_none(steps, fate, from, to)
  from <= found.at < to
    and found.at < steps.size
    and identical(steps[found.at].action, :insertion(found.item, fate))
    and if order.is_valid() { is_closest(steps, fate, from, to, found.at, order) }
}

pub fn shifted<Item: Owned>(take pick: Pick<Item>?, by: Size) -> Pick<Item>? {
  Pick { at, item } = try pick
  Pick { at: at + by, item }
}

// Chooses the lesser of two kept items, or the greater of two removed ones. Of two equal items, the
// earlier counts as the lesser.
pub fn closer<Item: Owned>(
  fate: Fate,
  take earlier: Pick<Item>?,
  take later: Pick<Item>?,
  order: Order<Item>,
) -> Pick<Item>? {
  first = earlier else return later
  second = later else return first
  if order.before(second.item.value, first.item.value) == (fate is :kept) { second } else { first }
}

// A pick from the whole sequence is one from any range that covers it.
pub proof fn same_range<Item: Owned, Label: Owned>(
  steps: [Step<Item, Label>],
  fate: Fate,
  from: Int,
  to: Int,
  pick: Pick<Item>?,
  order: Order<Item>,
) {
  require from <= 0, to >= steps.size, is_pick(steps, fate, 0, steps.size, pick, order)
  claim is_pick(steps, fate, from, to, pick, order)
}
