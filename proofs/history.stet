// What a history stands for, and how its tree and its tail fit together. Only proofs use this.
part of history

// The steps that a history holds, in order.
internal spec fn History.steps(self) -> [Step<Item, Id<Time>>] {
  joined(@tree.steps(), @tail.steps())
}

spec fn joined<Item: Owned, Label: Owned>(
  a: [Step<Item, Label>],
  b: [Step<Item, Label>],
) -> [Step<Item, Label>] {
  opaque

  claim result.size == a.size + b.size and is_part(a, result, 0) and is_part(b, result, a.size)

  a + b
}

internal spec fn History.is_sound(self, order: Order<Item>) -> Bool {
  @has_sound_parts(order) and @tail.size() < sealed_size
}

spec fn History.has_sound_parts(self, order: Order<Item>) -> Bool {
  @tail.is_sound(order)
    and @tree.is_sound(order)
    and @tree.is_balanced_root()
    and (@bound is none) == (@tree is :empty)
    and identical(@least_in_tree, @tree.best(:kept))
}

internal spec fn History.is_shaped(self) -> Bool {
  @tail.is_laid_out() and @tree.is_shaped() and (@bound is none) == (@tree is :empty)
}

// How many levels of branches its tree has.
internal spec fn History.height(self) -> Int { @tree.height() }

internal proof fn history_is_shallow<Item: Owned + Copy, Time: Owned + Copy>(
  history: History<Item, Time>,
  order: Order<Item>,
) {
  require history.is_sound(order)

  about history.height(), history.is_sound(order)
  claim history.height() == 0 or history.steps().size >= 32 * 9.power(history.height() - 1)

  btree.tree_is_shallow(history.tree)
}

// How many steps come before a place.
internal spec fn History.position(self, place: Int) -> Int {
  if place >= tail_place { @tree.steps().size + place - tail_place } else { @tree.position(place) }
}

internal spec fn History.has_gap(self, place: Int) -> Bool {
  if place >= tail_place { place <= @end() } else { @tree.has_gap(place) }
}

internal spec fn History.has_step(self, place: Int) -> Bool {
  if place >= tail_place { place < @end() } else { @tree.has_step(place) }
}

// The place of the last gap.
internal spec fn History.end(self) -> Int { tail_place + @tail.size() }

spec fn History.allows(self, change: Edit<Item, Time>, place: Int) -> Bool {
  change.suits(@steps(), @position(place))
    and if change is :remove | :set_fate(_) { @has_step(place) } else { @has_gap(place) }
}

internal proof fn located<Item: Owned + Copy, Time: Owned + Copy>(
  history: History<Item, Time>,
  place: Int,
) {
  spec at = history.position(place)

  require history.has_gap(place)

  claim 0 <= at <= history.steps().size and (place >= tail_place or at <= history.tree.steps().size)
  claim if history.has_step(place) {
    at < history.steps().size
      and if place >= tail_place {
        identical(history.steps()[at], history.tail.steps()[place - tail_place])
      } else {
        at < history.tree.steps().size and identical(history.steps()[at], history.tree.steps()[at])
      }
  }

  btree.position_is_inside(history.tree, place)
}

// An edit of the tree or the tail is the same edit of the whole.
proof fn edited<Item: Owned + Copy, Time: Owned + Copy>(
  was: History<Item, Time>,
  place: Int,
  change: Edit<Item, Time>,
) {
  spec tree = was.tree.steps()
  spec tail = was.tail.steps()
  spec now = change.made(was.steps(), was.position(place))

  require was.allows(change, place)

  claim if place >= tail_place {
    change.suits(tail, place - tail_place)
      and identical(now, joined(tree, change.made(tail, place - tail_place)))
  } else {
    was.tree.allows(change, place)
      and identical(now, joined(change.made(tree, was.position(place)), tail))
  }

  located(was, place)
}

// Whether this is the closest item with this fate in from..to, or none if there isn't one.
spec fn History.gives(
  self,
  pick: Pick<Item>?,
  fate: Fate,
  from: Int,
  to: Int,
  order: Order<Item>,
) -> Bool {
  found = pick else return lacks(@steps(), fate, from, to)
  @has_step(found.place)
    and is_pick(@steps(), fate, from, to, @position(found.place), order)
    and if order.is_valid() { has_item(@steps(), @position(found.place), found.item) }
}

// What the tree's closest item and the tail's say about the whole.
proof fn best_of_each<Item: Owned + Copy, Time: Owned + Copy>(
  history: History<Item, Time>,
  fate: Fate,
  order: Order<Item>,
) {
  spec steps = history.steps()
  spec middle = history.tree.steps().size
  spec in_tree = history.tree.best_at(fate)
  spec in_tail = middle + history.tail.best_slot(fate)

  require history.is_sound(order)

  claim if history.tree.best(fate) is some(entry) {
    history.tree.has_step(history.tree.best_place(fate))
      and is_pick(steps, fate, 0, middle, in_tree, order)
      and has_entry(steps, in_tree, entry)
  } else {
    lacks(steps, fate, 0, middle)
  } by {
    btree.tree_knows_best(history.tree, fate, order)
    pick_in_part(history.tree.steps(), steps, 0, fate, 0, middle, in_tree, order)
  }

  claim if history.tail.best(fate) is some(entry) {
    is_pick(steps, fate, middle, steps.size, in_tail, order) and has_entry(steps, in_tail, entry)
  } else {
    lacks(steps, fate, middle, steps.size)
  } by {
    leaf.leaf_has_best(history.tail.value, fate, order)
  }
}

proof fn least_of_both<Item: Owned + Copy, Time: Owned + Copy>(
  history: History<Item, Time>,
  order: Order<Item>,
) {
  spec steps = history.steps()
  spec middle = history.tree.steps().size
  spec is_in_tail = history.has_least_in_tail(order)
  spec at = if is_in_tail {
    middle + history.tail.best_slot(:kept)
  } else {
    history.tree.best_at(:kept)
  }

  spec least = if is_in_tail { history.tail.best(:kept) } else { history.least_in_tree }

  require history.is_sound(order)

  claim if least is some(entry) {
    is_pick(steps, :kept, 0, steps.size, at, order) and has_entry(steps, at, entry)
  } else {
    lacks(steps, :kept, 0, steps.size)
  }

  best_of_each(history, :kept, order)
}

spec fn History.has_least_in_tail(self, order: Order<Item>) -> Bool {
  @tail.best(:kept) is some(entry)
    and (@least_in_tree is not some(least) or order.before(entry.item, least.item))
}

// The bridges in the tree are its lowest gaps, and so are those in the tail.
proof fn bridges_are_lowest<Item: Owned + Copy, Time: Owned + Copy>(
  history: History<Item, Time>,
  order: Order<Item>,
) {
  require history.is_sound(order), is_level(history.steps())

  claim has_bridges_of(history.tree.steps(), history.tree.lowest(), history.steps(), 0)
  claim has_bridges_of(
    history.tail.steps(),
    history.tail.lowest,
    history.steps(),
    history.tree.steps().size,
  )

  btree.tree_knows_levels(history.tree, order)
  leaf.leaf_has_levels(history.tail.value)
  end_has_bridges(history.tree.steps(), history.tree.lowest(), history.steps(), 0)
}

spec fn has_bridges_of<Item: Owned, Label: Owned>(
  run: [Step<Item, Label>],
  lowest: Int,
  whole: [Step<Item, Label>],
  offset: Int,
) -> Bool {
  (every gap in 0..=run.size { level(run, gap) == lowest + level(whole, offset + gap) })
    and every gap in offset..=offset + run.size {
      level(whole, gap) == level(run, gap - offset) - lowest
    }
}

proof fn end_has_bridges<Item: Owned, Label: Owned>(
  run: [Step<Item, Label>],
  lowest: Int,
  whole: [Step<Item, Label>],
  offset: Int,
) {
  require is_level(whole),
    is_part(run, whole, offset),
    is_lowest(run, lowest),
    offset == 0 or offset + run.size == whole.size
  claim has_bridges_of(run, lowest, whole, offset)

  levels_in_part(run, whole, offset)
}

// Where the last bridge is, given the searches of the tail and then the tree.
proof fn last_bridge_in_tail<Item: Owned + Copy, Time: Owned + Copy>(
  history: History<Item, Time>,
  slot: Int,
  found: Int,
  order: Order<Item>,
) {
  spec middle = history.tree.steps().size

  require history.is_sound(order), is_level(history.steps()), 0 <= slot <= history.tail.size()
  require is_nearest(history.tail.steps(), history.tail.lowest, :earlier, slot, found)

  claim last_bridge(history.steps(), middle + slot) == middle + found

  bridges_are_lowest(history, order)
}

proof fn last_bridge_in_tree<Item: Owned + Copy, Time: Owned + Copy>(
  history: History<Item, Time>,
  gap: Int,
  found: Int?,
  order: Order<Item>,
) {
  require history.is_sound(order), is_level(history.steps()), history.has_gap(gap)
  require gap < tail_place
    or never_meets(history.tail.steps(), history.tail.lowest, :earlier, gap - tail_place)
  require history.tree is :empty
    or history.tree.has_nearest(found, :earlier, history.tree.position(min(gap, last_place)))
  claim found is some(place)
    and last_bridge(history.steps(), history.position(gap))
      == history.tree.position(place)
      <= history.tree.steps().size

  (steps, tree) = (history.steps(), history.tree)
  bridge = last_bridge(steps, history.position(gap))
  located(history, gap)
  btree.ends_of(tree)
  bridges_are_lowest(history, order)
  prove bridge <= tree.position(min(gap, last_place)) and tree is not :empty
  prove level(tree.steps(), bridge) == tree.lowest()
  prove found is some(place)
    and bridge <= tree.position(place) <= tree.position(min(gap, last_place))
    and level(steps, tree.position(place)) == 0
}

// Where the first bridge is, given the searches of the tree and then the tail.
proof fn first_bridge_in_tree<Item: Owned + Copy, Time: Owned + Copy>(
  history: History<Item, Time>,
  from: Int,
  found: Int,
  order: Order<Item>,
) {
  require history.is_sound(order), is_level(history.steps()), 0 <= from
  require is_nearest(history.tree.steps(), history.tree.lowest(), :later, from, found)
  claim first_bridge(history.steps(), from) == found <= history.tree.steps().size

  bridges_are_lowest(history, order)
}

proof fn no_bridge_in_tree<Item: Owned + Copy, Time: Owned + Copy>(
  history: History<Item, Time>,
  from: Int,
  order: Order<Item>,
) {
  require history.is_sound(order), is_level(history.steps()), 0 <= from <= history.steps().size
  require history.tree.has_nearest(none, :later, from)
  claim first_bridge(history.steps(), from) > history.tree.steps().size

  bridges_are_lowest(history, order)
}

internal proof fn gap_after_step<Item: Owned + Copy, Time: Owned + Copy>(
  history: History<Item, Time>,
  place: Int,
) {
  require history.is_shaped(), history.has_step(place)
  claim history.has_gap(place + 1) and history.position(place + 1) == history.position(place) + 1

  if place < tail_place { btree.next_place(history.tree, place) }
}

proof fn first_bridge_in_tail<Item: Owned + Copy, Time: Owned + Copy>(
  history: History<Item, Time>,
  gap: Int,
  found: Int?,
  order: Order<Item>,
) {
  spec tail = history.tail.value
  spec slot = max(gap - tail_place, 0)

  require history.is_sound(order), is_level(history.steps()), history.has_gap(gap)
  require gap >= tail_place or history.tree.has_nearest(none, :later, history.position(gap))
  require if found is some(at) {
    is_nearest(tail.steps(), tail.lowest, :later, slot, min(at, tail.size()))
  } else {
    never_meets(tail.steps(), tail.lowest, :later, slot)
  }

  claim found is some(at)
    and first_bridge(history.steps(), history.position(gap))
      == history.tree.steps().size + min(at, tail.size())

  (steps, middle) = (history.steps(), history.tree.steps().size)
  bridge = first_bridge(steps, history.position(gap))
  located(history, gap)
  bridges_are_lowest(history, order)
  prove level(steps, bridge) == 0
}

// Of two equal items, a kept one is always later in the history than a removed one.
proof fn least_tops<Item: Owned + Copy, Time: Owned + Copy>(
  history: History<Item, Time>,
  least: Entry<Item, Time>,
  order: Order<Item>,
) {
  require history.is_sound(order),
    is_consistent(history.steps(), order),
    identical(history.least_in_tree, some(least))
  require if order.is_valid() and history.tree.best(:removed) is some(greatest) {
    not order.before(least.item, greatest.item)
  }

  claim btree.tops(history.tree.steps(), history.tree.best_at(:kept), least.item, order)

  if not order.is_valid() { return }
  (steps, at) = (history.steps(), history.tree.best_at(:kept))
  best_of_each(history, :kept, order)
  best_of_each(history, :removed, order)
  prove every other, step in history.tree.steps() {
    if step.action is :insertion(rival, :removed) {
      is_closer(:removed, least.item, at, rival.value, other, order)
    }
  } by {
    prove is_fair(steps, at, other, order)
  }
}

spec fn between<Time: Owned>(low: Id<Time>?, high: Id<Time>, limit: Int) -> Span<Time> {
  Span { low, high, limit }
}

spec fn is_past_bound<Time: Owned>(
  bound: Id<Time>?,
  id: Id<Time>,
  limit: Int,
  order: Order<Time>,
) -> Bool {
  id.serial < limit and if bound is some(last) { precedes(last, id, order) }
}

spec fn suits_tail<Item: Owned, Time: Owned>(
  bound: Id<Time>?,
  steps: [Step<Item, Id<Time>>],
  limit: Int,
  order: Order<Time>,
) -> Bool {
  opaque

  claim if result { order.is_valid() }

  order.is_valid()
    and is_in_order(steps, order)
    and every step in steps { is_past_bound(bound, step.label, limit, order) }
}

// Whether the bounds lead to the right leaf for any id, and all serials are under this limit.
internal spec fn History.is_bounded(self, limit: Int, order: Order<Time>) -> Bool {
  opaque

  suits_tail(@bound, @tail.steps(), limit, order)
    and if @bound is some(bound) { @tree.lies_in(between(none, bound, limit), order) }
}

// Whether this is the place for a new step with this id.
internal spec fn History.admits(
  self,
  place: Int,
  id: Id<Time>,
  limit: Int,
  order: Order<Time>,
) -> Bool {
  opaque

  if place >= tail_place {
    is_past_bound(@bound, id, limit, order)
      and belongs_at(@tail.steps(), place - tail_place, id, order)
  } else {
    @bound is some(bound) and @tree.admits(place, id, between(none, bound, limit), order)
  }
}

// Whether a history is bounded if `was` is, provided that any new id has gone in its place.
internal spec fn History.stays_bounded(
  self,
  was: History<Item, Time>,
  place: Int,
  new: Id<Time>?,
) -> Bool {
  opaque

  every order: Order<Time> {
    every limit: Serial {
      if was.is_ready(place, new, limit, order) { @is_bounded(limit, order) }
    }
  }
}

spec fn History.is_ready(self, place: Int, new: Id<Time>?, limit: Int, order: Order<Time>) -> Bool {
  @is_bounded(limit, order) and if new is some(id) { @admits(place, id, limit, order) }
}

// Whether a search for this time could end at this place.
internal spec fn History.is_gap_after(self, place: Int, time: Time, order: Order<Time>) -> Bool {
  opaque

  claim if result { @has_gap(place) }

  is_in_tree = @bound is some(bound) and order.before(time, bound.time)
  if place < tail_place { return is_in_tree and @tree.is_gap_after(place, time, order) }
  @tail.ids.is_gap_after(place - tail_place, time, order) and (place > tail_place or not is_in_tree)
}

// The newest id belongs at the gap after its time.
internal proof fn newest_in_history<Item: Owned + Copy, Time: Owned + Copy>(
  history: History<Item, Time>,
  place: Int,
  id: Id<Time>,
  order: Order<Time>,
) {
  spec wider = id.serial + 1

  require history.is_shaped(),
    history.is_bounded(id.serial, order),
    history.is_gap_after(place, id.time, order)

  claim history.is_ready(place, id, wider, order)
  claim belongs_at(history.steps(), history.position(place), id, order)

  (limit, tree, tail) = (id.serial, history.tree.steps(), history.tail.steps())
  located(history, place)
  prove suits_tail(history.bound, tail, wider, order)
  if place >= tail_place {
    btree.newest_in_leaf(history.tail.value, place - tail_place, id, order)
  }

  if history.bound is some(bound) {
    span = between(none, bound, limit)
    btree.limit_raised(history.tree, span, wider, order)
    btree.ids_are_in_span(history.tree, span, order)
    if place < tail_place { btree.newest_in_tree(history.tree, place, id, span, order) }
  }
}

// Whether a step with this id can go at this place, if the history has none with its serial.
internal spec fn History.is_gap_of(self, place: Int, id: Id<Time>, order: Order<Time>) -> Bool {
  opaque

  every limit: Serial {
    if @is_bounded(limit, order) and id.serial < limit and is_unused(@steps(), id.serial) {
      @admits(place, id, limit, order) and belongs_at(@steps(), @position(place), id, order)
    }
  }
}

proof fn gap_in_history<Item: Owned + Copy, Time: Owned + Copy>(
  history: History<Item, Time>,
  place: Int,
  id: Id<Time>,
  order: Order<Time>,
) {
  spec ids = history.tail.ids
  spec is_in_tree = history.bound is some(bound) and not precedes(bound, id, order)

  require history.is_shaped(), history.has_gap(place)
  require if order.is_valid() { is_in_tree == (place < tail_place) }
  require if place < tail_place {
    history.tree.is_gap_of(place, id, order)
  } else if order.is_valid() and ids.is_sorted(order) {
    ids.is_gap_of(place - tail_place, id, order)
  }

  claim history.is_gap_of(place, id, order)

  (steps, tree, tail) = (history.steps(), history.tree.steps(), history.tail.steps())
  located(history, place)
  prove every limit: Serial {
    if history.is_bounded(limit, order) and id.serial < limit and is_unused(steps, id.serial) {
      history.admits(place, id, limit, order)
        and belongs_at(steps, history.position(place), id, order)
    }
  } by {
    if place >= tail_place {
      btree.belongs_in_leaf(history.tail.value, place - tail_place, id, order)
    }

    if history.bound is some(bound) {
      span = between(none, bound, limit)
      btree.ids_are_in_span(history.tree, span, order)
    }
  }
}

// Whether a search for this id has to find it.
internal spec fn History.must_find(self, id: Id<Time>, order: Order<Time>) -> Bool {
  opaque

  has_label(@steps(), id)
    and owns_serial(@steps(), id)
    and any limit: Serial { @is_bounded(limit, order) }
}

proof fn is_in_either<Item: Owned + Copy, Time: Owned + Copy>(
  history: History<Item, Time>,
  id: Id<Time>,
  order: Order<Time>,
) {
  spec ids = history.tail.ids

  require history.is_shaped(), history.must_find(id, order)

  claim every slot in 0..ids.size {
    if ids.id(slot).serial == id.serial { identical(ids.id(slot), id) }
  }

  claim history.tree.must_find(id, order) or any slot in 0..ids.size { identical(ids.id(slot), id) }
  claim order.is_valid()
}

proof fn tail_stays_bounded<Item: Owned + Copy, Time: Owned + Copy>(
  was: History<Item, Time>,
  now: History<Item, Time>,
  place: Int,
  change: Edit<Item, Time>,
) {
  require place >= tail_place, change.suits(was.tail.steps(), place - tail_place)
  require identical(now.tail.steps(), change.made(was.tail.steps(), place - tail_place))
  require identical(now.tree, was.tree), identical(now.bound, was.bound)
  claim now.stays_bounded(was, place, change.new_id())

  prove every order: Order<Time> {
    every limit: Serial {
      if was.is_ready(place, change.new_id(), limit, order) { now.is_bounded(limit, order) }
    }
  } by {
    btree.stays_in_order(was.tail.steps(), change, place - tail_place, order)
  }
}

proof fn tree_stays_bounded<Item: Owned + Copy, Time: Owned + Copy>(
  was: History<Item, Time>,
  unbalanced: Node<Item, Time>,
  now: History<Item, Time>,
  place: Int,
  change: Edit<Item, Time>,
) {
  require place < tail_place,
    unbalanced.stays_in_spans(was.tree, place, change),
    identical(now.tail, was.tail)
  require now.bound is none
    or (identical(now.bound, was.bound)
      and (identical(now.tree, unbalanced) or now.tree.keeps_spans_of(unbalanced)))
  claim now.stays_bounded(was, place, change.new_id())
}

proof fn sealed_stays_bounded<Item: Owned + Copy, Time: Owned + Copy>(
  was: History<Item, Time>,
  now: History<Item, Time>,
) {
  spec last = was.tail.ids.id(sealed_size - 1)

  require was.tail.size() == sealed_size, now.tail.size() == 0, identical(now.bound, some(last))
  require if was.bound is some(bound) {
    now.tree.joins(was.tree, bound, :leaf(was.tail))
  } else {
    identical(now.tree, :leaf(was.tail))
  }

  claim every order: Order<Time> {
    every limit: Serial {
      if was.is_bounded(limit, order) { now.is_bounded(limit, order) }
    }
  }
}

// Whether a history differs from `was` in nothing but its items' fates.
spec fn History.has_ids_of(self, was: History<Item, Time>) -> Bool {
  opaque

  @tree.has_ids_of(was.tree)
    and Node.leaf(@tail).has_ids_of(:leaf(was.tail))
    and identical(@bound, was.bound)
    and every order: Order<Time> {
      every limit: Serial {
        if was.is_bounded(limit, order) { @is_bounded(limit, order) }
      }
    }
}

// Whether a history comes from marking as removed the least kept item of `was` before `to`, which
// has this entry. If there's none, nothing has changed.
spec fn History.has_taken(
  self,
  was: History<Item, Time>,
  entry: Entry<Item, Time>?,
  to: Int,
  order: Order<Item>,
) -> Bool {
  taken = entry else return identical(self, was) and lacks(was.steps(), :kept, 0, to)
  @is_sound(order) and @has_ids_of(was) and is_taken(was.steps(), @steps(), to, taken, order)
}

// A place outlasts a change of fate.
proof fn place_lasts<Item: Owned + Copy, Time: Owned + Copy>(
  was: History<Item, Time>,
  now: History<Item, Time>,
  place: Int,
) {
  require now.has_ids_of(was)
  claim now.position(place) == was.position(place)
  claim now.has_gap(place) == was.has_gap(place) and now.has_step(place) == was.has_step(place)
  claim now.end() == was.end()

  btree.same_places(now.tree, was.tree, place)
}

proof fn bounds_last<Item: Owned + Copy, Time: Owned + Copy>(
  was: History<Item, Time>,
  marked: History<Item, Time>,
  now: History<Item, Time>,
  place: Int,
  new: Id<Time>?,
) {
  require identical(marked, was) or marked.has_ids_of(was), now.stays_bounded(marked, place, new)
  claim now.stays_bounded(was, place, new)

  if identical(marked, was) { return }
  prove every order: Order<Time> {
    every limit: Serial {
      if was.is_ready(place, new, limit, order) { marked.is_ready(place, new, limit, order) }
    }
  } by {
    if new is some(id) and was.bound is some(bound) {
      btree.still_admits(marked.tree, was.tree, place, id, between(none, bound, limit), order)
    }
  }
}

proof fn bounds_outlast_both<Item: Owned + Copy, Time: Owned + Copy>(
  was: History<Item, Time>,
  short: History<Item, Time>,
  now: History<Item, Time>,
  first: Int,
  second: Int,
) {
  require short.stays_bounded(was, first, none), now.stays_bounded(short, second, none)
  claim now.stays_bounded(was, 0, none)
}

// Where a pair's steps were in the history.
internal spec data Positions { insertion: Int, removal: Int }

// The steps as they'd be if only this pair's removal were withdrawn.
internal spec fn Pair.halfway(self, was: [Step<Item, Id<Time>>]) -> [Step<Item, Id<Time>>] {
  (at, other) = (@positions.insertion, @positions.removal)
  if 0 <= other < was.size { refated(was, at, :kept).without(other) } else { was }
}

// Whether this pair is all that separates two histories.
internal spec fn Pair.separates(
  self,
  was: [Step<Item, Id<Time>>],
  now: [Step<Item, Id<Time>>],
  order: Order<Item>,
) -> Bool {
  opaque

  claim if result {
    now.size == was.size - 2 and identical(present(now), present(was))
  }

  (at, other) = (@positions.insertion, @positions.removal)
  is_pair_withdrawn(was, @halfway(was), now, at, other, @entry, order)
    and identical(was[other].label, @removal)
}

// The first gap below 0 is the tree's first lowest gap, or else the tail's.
proof fn shortfall_is_lowest<Item: Owned + Copy, Time: Owned + Copy>(
  history: History<Item, Time>,
  gap: Int,
  order: Order<Item>,
) {
  spec tree = history.tree
  spec tail = history.tail.value
  spec middle = tree.steps().size

  require history.is_sound(order), falls_short(history.steps(), gap)

  claim tree.position(0) == 0 and (tree.lowest() < 0) == (gap <= middle)
  claim if gap <= middle {
    is_nearest(tree.steps(), tree.lowest(), :later, 0, gap)
  } else {
    is_nearest(tail.steps(), tail.lowest, :later, 0, gap - middle)
  }

  btree.ends_of(tree)
  btree.tree_knows_levels(tree, order)
  leaf.leaf_has_levels(tail)
  levels_in_part(tree.steps(), history.steps(), 0)
  levels_in_part(tail.steps(), history.steps(), middle)
}
