// Choosing the least kept item, or the greatest removed one, from the parts of a range.
import ./steps { Fate, Order, Step, goes_first, going_first_is_transitive, has_none, is_closest }

// An item, and the position of the step that inserted it.
pub data Pick<Item: Owned> { at: Size, item: Frozen<Item> }

// Whether this is the least kept item or the greatest removed one that's inserted in from..to, or
// none if there isn't one. If the order isn't valid, any item with that fate will do.
pub spec fn is_pick<Item: Owned, Label: Owned>(
  steps: [Step<Item, Label>],
  fate: Fate,
  from: Int,
  to: Int,
  pick: Pick<Item>?,
  order: Order<Item>,
) -> Bool {
  opaque

  found = pick else return has_none(steps, fate, from, to)
  from <= found.at < to
    and found.at < steps.size
    and identical(steps[found.at].action, :insertion(found.item, fate))
    and if order.is_valid() { is_closest(steps, fate, from, to, found.at, order) }
}

pub fn shifted<Item: Owned>(take pick: Pick<Item>?, by: Size) -> Pick<Item>? {
  Pick { at, item } = try pick
  Pick { at: at + by, item }
}

// Chooses the lesser of two kept items, or the greater of two removed ones. Of two equal items, the
// earlier counts as the lesser.
pub fn closer<Item: Owned>(
  fate: Fate,
  take earlier: Pick<Item>?,
  take later: Pick<Item>?,
  order: Order<Item>,
) -> Pick<Item>? {
  first = earlier else return later
  second = later else return first
  if order.before(second.item.value, first.item.value) == (fate is :kept) { second } else { first }
}

// The pick from two neighboring ranges is the closer of their picks.
pub proof fn pick_of_both<Item: Owned, Label: Owned>(
  steps: [Step<Item, Label>],
  fate: Fate,
  from: Int,
  middle: Int,
  to: Int,
  earlier: Pick<Item>?,
  later: Pick<Item>?,
  chosen: Pick<Item>?,
  order: Order<Item>,
) {
  require is_pick(steps, fate, from, min(middle, to), earlier, order)
  require is_pick(steps, fate, max(from, middle), to, later, order)
  require if earlier is some(a) and later is some(b) {
    identical(
      chosen,
      if order.before(b.item.value, a.item.value) == (fate is :kept) { later } else { earlier },
    )
  } else {
    identical(chosen, if earlier is none { later } else { earlier })
  }

  claim is_pick(steps, fate, from, to, chosen, order)

  if order.is_valid() and earlier is some(a) and later is some(b) {
    prove every other in 0..steps.size {
      (if goes_first(steps, a.at, b.at, order) and goes_first(steps, b.at, other, order) {
        goes_first(steps, a.at, other, order)
      })
        and (if goes_first(steps, b.at, a.at, order) and goes_first(steps, a.at, other, order) {
          goes_first(steps, b.at, other, order)
        })
        and (if goes_first(steps, other, a.at, order) and goes_first(steps, a.at, b.at, order) {
          goes_first(steps, other, b.at, order)
        })
        and (if goes_first(steps, other, b.at, order) and goes_first(steps, b.at, a.at, order) {
          goes_first(steps, other, a.at, order)
        })
    } by {
      going_first_is_transitive(steps, a.at, b.at, other, order)
      going_first_is_transitive(steps, b.at, a.at, other, order)
      going_first_is_transitive(steps, other, a.at, b.at, order)
      going_first_is_transitive(steps, other, b.at, a.at, order)
    }
  }
}

// A pick from part of a sequence is also one from that range of the whole.
pub proof fn pick_of_part<Item: Owned, Label: Owned>(
  steps: [Step<Item, Label>],
  part: [Step<Item, Label>],
  start: Int,
  fate: Fate,
  from: Int,
  to: Int,
  pick: Pick<Item>?,
  moved: Pick<Item>?,
  order: Order<Item>,
) {
  require 0 <= start,
    start + part.size <= steps.size,
    every at, step in part { identical(steps[start + at], step) }
  require is_pick(part, fate, from - start, to - start, pick, order)
  require if pick is some(a) {
    moved is some(b) and b.at == start + a.at and identical(b.item, a.item)
  } else {
    moved is none
  }

  claim is_pick(steps, fate, max(from, start), min(to, start + part.size), moved, order)

  prove every at in start..start + part.size { identical(steps[at], part[at - start]) }
}

// A pick from the whole sequence is one from any range that covers it.
pub proof fn same_range<Item: Owned, Label: Owned>(
  steps: [Step<Item, Label>],
  fate: Fate,
  from: Int,
  to: Int,
  pick: Pick<Item>?,
  order: Order<Item>,
) {
  require from <= 0, to >= steps.size, is_pick(steps, fate, 0, steps.size, pick, order)
  claim is_pick(steps, fate, from, to, pick, order)
}
