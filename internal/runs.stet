// What the tree's parts claim about the run of steps that they hold. Only proofs use this.
import ../retroqueue { Entry, Id }
import ./bits { Side }
import ./levels { level }
import ./replay { present }
import ./steps { Fate, Order, Step, has_fate, is_closest }

// Whether this is the position of the least kept item in from..to, or the greatest removed one. If
// the order isn't valid, any item with that fate will do.
pub spec fn is_pick<Item: Owned, Label: Owned>(
  steps: [Step<Item, Label>],
  fate: Fate,
  from: Int,
  to: Int,
  at: Int,
  order: Order<Item>,
) -> Bool {
  opaque

  claim if result { from <= at < to and has_fate(steps, at, fate) }

  from <= at < to
    and has_fate(steps, at, fate)
    and if order.is_valid() { is_closest(steps, fate, from, to, at, order) }
}

pub spec fn has_item<Item: Owned, Label: Owned>(
  steps: [Step<Item, Label>],
  at: Int,
  item: Item,
) -> Bool {
  0 <= at < steps.size and steps[at].action is :insertion(own, _) and identical(own.value, item)
}

pub spec fn has_entry<Item: Owned, Time: Owned>(
  steps: [Step<Item, Id<Time>>],
  at: Int,
  entry: Entry<Item, Time>,
) -> Bool {
  has_item(steps, at, entry.item) and identical(steps[at].label, entry.id)
}

// Whether `found` is the nearest gap on this side of `from` whose level is `low`.
pub spec fn is_nearest<Item: Owned, Label: Owned>(
  steps: [Step<Item, Label>],
  low: Int,
  side: Side,
  from: Int,
  found: Int,
) -> Bool {
  opaque

  0 <= found <= steps.size
    and side.has(found, from)
    and level(steps, found) == low
    and every gap in 0..=steps.size {
      if side.has(gap, from) and level(steps, gap) == low { side.has(gap, found) }
    }
}

// Whether no gap on this side of `from` has the level `low`.
pub spec fn never_meets<Item: Owned, Label: Owned>(
  steps: [Step<Item, Label>],
  low: Int,
  side: Side,
  from: Int,
) -> Bool {
  opaque

  every gap in 0..=steps.size {
    if side.has(gap, from) { level(steps, gap) != low }
  }
}

// Whether these are the entries of the kept items, with equal ones in the history's order.
pub spec fn is_listing<Item: Owned + Copy, Time: Owned + Copy>(
  entries: [Entry<Item, Time>],
  steps: [Step<Item, Id<Time>>],
  order: Order<Item>,
) -> Bool {
  opaque

  is_permutation(entries.map(entry => entry.step()), present(steps))
    and (every entry in entries { has_label(steps, entry.id) })
    and every later in 0..entries.size {
      every earlier in 0..later {
        if order.is_valid() and not order.before(entries[earlier].item, entries[later].item) {
          has_in_turn(steps, entries[earlier].id, entries[later].id)
        }
      }
    }
}

pub spec fn has_label<Item: Owned, Label: Owned>(steps: [Step<Item, Label>], label: Label) -> Bool {
  opaque

  any at in 0..steps.size { identical(steps[at].label, label) }
}

// Whether a step with the first label comes before one with the second.
pub spec fn has_in_turn<Item: Owned, Label: Owned>(
  steps: [Step<Item, Label>],
  first: Label,
  second: Label,
) -> Bool {
  opaque

  any later in 0..steps.size {
    any earlier in 0..later {
      identical(steps[earlier].label, first) and identical(steps[later].label, second)
    }
  }
}
