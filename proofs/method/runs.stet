// What the tree's parts claim about the run of steps that they hold. Only proofs use this.
import ../../internal/local { Entry, Id }
import ../../internal/bits { Side }
import ./levels { level, levels_of_part }
import ./replay { present }
import ../../internal/steps { Fate, Order, Step, goes_first, has_fate, has_none, is_closest }

// Whether this is the position of the least kept item in from..to, or the greatest removed one. If
// the order isn't valid, any item with that fate will do.
pub spec fn is_pick<Item: Owned, Label: Owned>(
  steps: [Step<Item, Label>],
  fate: Fate,
  from: Int,
  to: Int,
  at: Int,
  order: Order<Item>,
) -> Bool {
  opaque

  claim if result { from <= at < to and has_fate(steps, at, fate) }

  from <= at < to
    and has_fate(steps, at, fate)
    and if order.is_valid() { is_closest(steps, fate, from, to, at, order) }
}

pub spec fn has_item<Item: Owned, Label: Owned>(
  steps: [Step<Item, Label>],
  at: Int,
  item: Item,
) -> Bool {
  0 <= at < steps.size and steps[at].action is :insertion(own, _) and identical(own.value, item)
}

pub spec fn has_entry<Item: Owned, Time: Owned>(
  steps: [Step<Item, Id<Time>>],
  at: Int,
  entry: Entry<Item, Time>,
) -> Bool {
  has_item(steps, at, entry.item) and identical(steps[at].label, entry.id)
}

// Whether `found` is the nearest gap on this side of `from` whose level is `low`.
pub spec fn is_nearest<Item: Owned, Label: Owned>(
  steps: [Step<Item, Label>],
  low: Int,
  side: Side,
  from: Int,
  found: Int,
) -> Bool {
  opaque

  0 <= found <= steps.size
    and side.has(found, from)
    and level(steps, found) == low
    and every gap in 0..=steps.size {
      if side.has(gap, from) and level(steps, gap) == low { side.has(gap, found) }
    }
}

// Whether no gap on this side of `from` has the level `low`.
pub spec fn never_meets<Item: Owned, Label: Owned>(
  steps: [Step<Item, Label>],
  low: Int,
  side: Side,
  from: Int,
) -> Bool {
  opaque

  every gap in 0..=steps.size {
    if side.has(gap, from) { level(steps, gap) != low }
  }
}

// Whether these are the entries of the kept items, with equal ones in the history's order.
pub spec fn is_listing<Item: Owned + Copy, Time: Owned + Copy>(
  entries: [Entry<Item, Time>],
  steps: [Step<Item, Id<Time>>],
  order: Order<Item>,
) -> Bool {
  opaque

  is_permutation(entries.map(entry => entry.step()), present(steps))
    and (every entry in entries { has_label(steps, entry.id) })
    and every later in 0..entries.size {
      every earlier in 0..later {
        if order.is_valid() and not order.before(entries[earlier].item, entries[later].item) {
          has_in_turn(steps, entries[earlier].id, entries[later].id)
        }
      }
    }
}

pub spec fn has_label<Item: Owned, Label: Owned>(steps: [Step<Item, Label>], label: Label) -> Bool {
  opaque

  any at in 0..steps.size { identical(steps[at].label, label) }
}

// Whether a step with the first label comes before one with the second.
pub spec fn has_in_turn<Item: Owned, Label: Owned>(
  steps: [Step<Item, Label>],
  first: Label,
  second: Label,
) -> Bool {
  opaque

  any later in 0..steps.size {
    any earlier in 0..later {
      identical(steps[earlier].label, first) and identical(steps[later].label, second)
    }
  }
}

// This is `has_none`, for proofs that only pass it on.
pub spec fn lacks<Item: Owned, Label: Owned>(
  steps: [Step<Item, Label>],
  fate: Fate,
  from: Int,
  to: Int,
) -> Bool {
  opaque

  has_none(steps, fate, from, to)
}

// Whether the item at `a` is at least as close to having the other fate as the one at `b`.
pub spec fn outdoes<Item: Owned, Label: Owned>(
  steps: [Step<Item, Label>],
  fate: Fate,
  a: Int,
  b: Int,
  order: Order<Item>,
) -> Bool {
  a == b
    or not order.is_valid()
    or if fate is :kept { goes_first(steps, a, b, order) } else { goes_first(steps, b, a, order) }
}

pub proof fn outdoes_in_turn<Item: Owned, Label: Owned>(
  steps: [Step<Item, Label>],
  fate: Fate,
  a: Int,
  b: Int,
  c: Int,
  order: Order<Item>,
) {
  require outdoes(steps, fate, a, b, order), outdoes(steps, fate, b, c, order)
  claim outdoes(steps, fate, a, c, order)
}

// Whether `whole` has these steps, starting at this offset.
pub spec fn is_part<Item: Owned, Label: Owned>(
  run: [Step<Item, Label>],
  whole: [Step<Item, Label>],
  offset: Int,
) -> Bool {
  opaque

  claim if result { 0 <= offset and offset + run.size <= whole.size }

  0 <= offset
    and offset + run.size <= whole.size
    and identical(run, whole[offset..offset + run.size])
}

pub proof fn levels_in_part<Item: Owned, Label: Owned>(
  run: [Step<Item, Label>],
  whole: [Step<Item, Label>],
  offset: Int,
) {
  require is_part(run, whole, offset)
  claim every gap in 0..=run.size {
    level(run, gap) == level(whole, offset + gap) - level(whole, offset)
  }

  claim every gap in offset..=offset + run.size {
    level(whole, gap) == level(whole, offset) + level(run, gap - offset)
  }
}

pub proof fn pick_in_part<Item: Owned, Label: Owned>(
  run: [Step<Item, Label>],
  whole: [Step<Item, Label>],
  offset: Int,
  fate: Fate,
  from: Int,
  to: Int,
  at: Int,
  order: Order<Item>,
) {
  require is_part(run, whole, offset), 0 <= from, to <= run.size
  claim if lacks(run, fate, from, to) { lacks(whole, fate, offset + from, offset + to) }
  claim if is_pick(run, fate, from, to, at, order) {
    is_pick(whole, fate, offset + from, offset + to, offset + at, order)
      and identical(whole[offset + at], run[at])
  }
}

// The pick from a range is the closer of the picks from its two halves.
pub proof fn pick_of_both<Item: Owned, Label: Owned>(
  steps: [Step<Item, Label>],
  fate: Fate,
  from: Int,
  middle: Int,
  to: Int,
  a: Int,
  b: Int,
  order: Order<Item>,
) {
  spec has_first = is_pick(steps, fate, from, middle, a, order)
  spec has_second = is_pick(steps, fate, middle, to, b, order)

  require from <= middle <= to

  claim if lacks(steps, fate, from, middle) and lacks(steps, fate, middle, to) {
    lacks(steps, fate, from, to)
  }

  claim if has_first and lacks(steps, fate, middle, to) { is_pick(steps, fate, from, to, a, order) }
  claim if has_second and lacks(steps, fate, from, middle) {
    is_pick(steps, fate, from, to, b, order)
  }

  claim if has_first and has_second and outdoes(steps, fate, a, b, order) {
    is_pick(steps, fate, from, to, a, order)
  }

  claim if has_first and has_second and outdoes(steps, fate, b, a, order) {
    is_pick(steps, fate, from, to, b, order)
  }
}

// A gap that's the nearest in a part is the nearest of all, if there's none on the way to the part.
pub proof fn nearest_in_part<Item: Owned, Label: Owned>(
  run: [Step<Item, Label>],
  whole: [Step<Item, Label>],
  offset: Int,
  low: Int,
  side: Side,
  from: Int,
  entered: Int,
  found: Int,
) {
  require is_part(run, whole, offset), 0 <= entered <= run.size, side.has(offset + entered, from)
  require is_nearest(run, low - level(whole, offset), side, entered, found)
  require every gap in 0..=whole.size {
    if side.has(gap, from) and not side.has(gap, offset + entered) { level(whole, gap) != low }
  }

  claim is_nearest(whole, low, side, from, offset + found)

  levels_in_part(run, whole, offset)
}

pub proof fn listings_join<Item: Owned + Copy, Time: Owned + Copy>(
  a: [Entry<Item, Time>],
  first: [Step<Item, Id<Time>>],
  b: [Entry<Item, Time>],
  second: [Step<Item, Id<Time>>],
  order: Order<Item>,
) {
  require is_listing(a, first, order), is_listing(b, second, order)
  claim is_listing(a + b, first + second, order)

  (entries, steps) = (a + b, first + second)

  prove every later in 0..entries.size {
    every earlier in 0..later {
      if order.is_valid() and not order.before(entries[earlier].item, entries[later].item) {
        has_in_turn(steps, entries[earlier].id, entries[later].id)
      }
    }
  } by {
    labels_join(first, second, entries[earlier].id, entries[later].id)
  }
}

proof fn labels_join<Item: Owned, Label: Owned>(
  first: [Step<Item, Label>],
  second: [Step<Item, Label>],
  a: Label,
  b: Label,
) {
  claim if has_label(first, a) or has_label(second, a) { has_label(first + second, a) }
  claim if has_in_turn(first, a, b)
      or has_in_turn(second, a, b)
      or (has_label(first, a) and has_label(second, b)) {
    has_in_turn(first + second, a, b)
  }
}

pub proof fn nothing_to_list<Item: Owned + Copy, Time: Owned + Copy>(
  entries: [Entry<Item, Time>],
  steps: [Step<Item, Id<Time>>],
  order: Order<Item>,
) {
  require is_listing(entries, steps, order), lacks(steps, :kept, 0, steps.size)
  claim entries.size == 0
}
