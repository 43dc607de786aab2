// What a leaf stands for, what it keeps true, and why. Only proofs use this.
part of leaf

// The steps that a leaf holds, in order.
internal spec fn Leaf.steps(self) -> [Step<Item, Id<Time>>] {
  opaque

  claim result.size == @size()

  range_list(0, @size()).map(slot => @step(slot))
}

spec fn Leaf.step(self, slot: Int) -> Step<Item, Id<Time>> {
  rank = @rank(slot)
  Step {
    label: @ids.id(slot),
    action: if 0 <= rank < @items.size {
      :insertion(Frozen.of(@items[rank]), @fate_of(rank))
    } else {
      :removal
    },
  }
}

// The rank of the item that's inserted at this slot, or -1 if there's none.
spec fn Leaf.rank(self, slot: Int) -> Int {
  opaque

  claim -1 <= result < min(@items.size, lanes)
  claim if result >= 0 {
    @slots[result] == slot
  } else {
    every rank in 0..min(@items.size, lanes) { @slots[rank] != slot }
  }

  @slots[..min(@items.size, lanes)].find_where(other => other == slot) else -1
}

spec fn Leaf.fate_of(self, rank: Int) -> Fate {
  if is_set(@kept[0], rank) { :kept } else { :removed }
}

spec fn Leaf.has_rank(self, rank: Int, fate: Fate) -> Bool {
  0 <= rank < min(@items.size, lanes) and @fate_of(rank) == fate
}

// The rank of the least kept item or the greatest removed one, or -1 if there's none.
spec fn Leaf.best_rank(self, fate: Fate) -> Int {
  opaque

  claim result == -1 or @has_rank(result, fate)
  claim every rank in 0..lanes {
    if @has_rank(rank, fate) {
      if fate is :kept { 0 <= result <= rank } else { rank <= result }
    }
  }

  if fate is :kept {
    range_list(0, lanes).find_where(rank => @has_rank(rank, fate)) else -1
  } else {
    range_list(0, lanes).find_last_where(rank => @has_rank(rank, fate)) else -1
  }
}

internal spec fn Leaf.best_slot(self, fate: Fate) -> Int {
  if @best_rank(fate) < 0 { -1 } else { @slots[@best_rank(fate)] }
}

internal spec fn Leaf.best(self, fate: Fate) -> Entry<Item, Time>? {
  opaque

  rank = @best_rank(fate)
  if rank < 0 { none } else { Entry { id: @ids.id(@slots[rank]), item: @items[rank] } }
}

internal spec fn Leaf.is_sound(self, order: Order<Item>) -> Bool {
  opaque

  claim if result { @is_laid_out() }

  @is_laid_out() and @is_ranked(order)
}

internal spec fn Leaf.is_laid_out(self) -> Bool {
  opaque

  @holds(@steps()) and @has_levels_of(@steps())
}

// Whether each of these steps has its id in its slot, and each insertion has exactly one rank.
spec fn Leaf.holds(self, steps: [Step<Item, Id<Time>>]) -> Bool {
  opaque

  steps.size == @size()
    and @items.size < lanes
    and (every slot in 0..steps.size { identical(steps[slot].label, @ids.id(slot)) })
    and (every slot in 0..steps.size { steps[slot].action is :removal or @rank(slot) >= 0 })
    and (every rank in 0..@items.size {
      @slots[rank] < steps.size
        and identical(
          steps[@slots[rank]].action,
          :insertion(Frozen.of(@items[rank]), @fate_of(rank)),
        )
    })
    and (every later in 0..@items.size {
      every earlier in 0..later { @slots[earlier] != @slots[later] }
    })
    and every rank in @items.size..lanes { not is_set(@kept[0], rank) }
}

// Whether the ranks are in the order that a replay would remove their items.
spec fn Leaf.is_ranked(self, order: Order<Item>) -> Bool {
  opaque

  every later in 0..min(@items.size, lanes) {
    every earlier in 0..later {
      if order.is_valid() {
        is_closer(:kept, @items[earlier], @slots[earlier], @items[later], @slots[later], order)
      }
    }
  }
}

spec fn Leaf.has_levels_of(self, steps: [Step<Item, Id<Time>>]) -> Bool {
  opaque

  is_least(@lowest, @levels)
    and every gap in 0..lanes { @levels[gap] == level(steps, min(gap, steps.size)) }
}

spec fn is_least(lowest: Int, levels: [i8; lanes]) -> Bool {
  (every gap in 0..lanes { lowest <= levels[gap] })
    and any gap in 0..lanes { lowest == levels[gap] }
}

// Whether a new item that's inserted at this gap belongs at this rank.
spec fn Leaf.is_rank_for(self, rank: Int, item: Item, gap: Int, order: Order<Item>) -> Bool {
  opaque

  claim if result { 0 <= rank <= @items.size }

  0 <= rank <= @items.size and every other in 0..min(@items.size, lanes) {
    if order.is_valid() {
      (other < rank)
        == if @slots[other] < gap {
          not order.before(item, @items[other])
        } else {
          order.before(@items[other], item)
        }
    }
  }
}

// Whether an edit can be made at this position.
internal spec fn Edit.suits(self, steps: [Step<Item, Id<Time>>], at: Int) -> Bool {
  match self {
    :add_insertion(_, _) | :add_removal(_) => 0 <= at <= steps.size
    :remove => 0 <= at < steps.size
    :set_fate(fate) => has_fate(steps, at, if fate is :kept { :removed } else { :kept })
  }
}

internal spec fn Edit.new_id(self) -> Id<Time>? {
  match self {
    :add_insertion(entry, _) => entry.id
    :add_removal(id) => id
    :remove | :set_fate(_) => none
  }
}

// The steps after an edit at this position.
internal spec fn Edit.made<Item: Owned + Copy, Time: Owned + Copy>(
  self,
  steps: [Step<Item, Id<Time>>],
  at: Int,
) -> [Step<Item, Id<Time>>] {
  opaque

  match self {
    :add_insertion(entry, fate) => inserted(steps, at, entry.step().with_fate(fate))
    :add_removal(id) => inserted(steps, at, Step<Item, Id<Time>> { label: id, action: :removal })
    :remove => if 0 <= at < steps.size { steps.without(at) } else { steps }
    :set_fate(fate) => refated(steps, at, fate)
  }
}

// Whether an effect tells all that differs between the summaries of two leaves.
internal spec fn Leaf.differs_by(self, was: Leaf<Item, Time>, effect: Effect) -> Bool {
  @has_risen(was, effect.rise, effect.moves_lowest)
    and (effect.has_new_least or identical(@best(:kept), was.best(:kept)))
    and (effect.has_new_greatest or identical(@best(:removed), was.best(:removed)))
}

spec fn Leaf.has_risen(self, was: Leaf<Item, Time>, rise: Int, moves_lowest: Bool) -> Bool {
  -1 <= rise <= 1
    and @rise() == was.rise() + rise
    and @lowest == was.lowest + if moves_lowest { rise } else { 0 }
}

// Whether these are the ids of `was`, with one more at this gap.
spec fn Leaf.has_new_id(self, was: Leaf<Item, Time>, gap: Int, id: Id<Time>) -> Bool {
  0 <= gap <= was.size()
    and @size() == was.size() + 1
    and identical(@ids.id(gap), id)
    and (every slot in 0..gap { identical(@ids.id(slot), was.ids.id(slot)) })
    and every slot in gap + 1..@size() { identical(@ids.id(slot), was.ids.id(slot - 1)) }
}

// Where something is after another is inserted at this gap.
spec fn moved_up(at: Int, gap: Int) -> Int {
  if at < gap { at } else { at + 1 }
}

// Whether this leaf has the ranks and ids of `fewer`, with one more step at this slot. Its item has
// this rank, which is past the last if it's a removal.
spec fn Leaf.has_one_more(self, fewer: Leaf<Item, Time>, slot: Int, rank: Int) -> Bool {
  @has_new_id(fewer, slot, @ids.id(slot))
    and 0 <= rank
    and @items.size < lanes
    and @items.size == fewer.items.size + Int(rank < lanes)
    and (rank == lanes or (rank < @items.size and @slots[rank] == slot))
    and (every other in 0..fewer.items.size {
      identical(@items[moved_up(other, rank)], fewer.items[other])
    })
    and (every other in 0..fewer.items.size {
      @slots[moved_up(other, rank)] == moved_up(fewer.slots[other], slot)
    })
    and (every other in 0..fewer.items.size {
      is_set(@kept[0], moved_up(other, rank)) == is_set(fewer.kept[0], other)
    })
    and (every other in @items.size..lanes { not is_set(@kept[0], other) })
    and every other in fewer.items.size..lanes { not is_set(fewer.kept[0], other) }
}

proof fn laid_out<Item: Owned + Copy, Time: Owned + Copy>(
  leaf: Leaf<Item, Time>,
  steps: [Step<Item, Id<Time>>],
) {
  require leaf.holds(steps), leaf.has_levels_of(steps)
  claim identical(leaf.steps(), steps) and leaf.is_laid_out()
}

// The limits that a leaf's indexes and sums rely on.
proof fn limits<Item: Owned + Copy, Time: Owned + Copy>(leaf: Leaf<Item, Time>) {
  require leaf.is_laid_out()

  claim leaf.items.size <= leaf.size()
  claim every rank in 0..leaf.items.size { leaf.slots[rank] < leaf.size() }
  claim every rank in leaf.items.size..lanes { not is_set(leaf.kept[0], rank) }
  claim every gap in 0..lanes { -lanes < leaf.levels[gap] < lanes }
  claim every gap in leaf.size()..lanes { leaf.levels[gap] == leaf.rise() }
  claim is_least(leaf.lowest, leaf.levels) and -lanes < leaf.lowest <= 0

  pigeonhole_in_range(leaf.slots[..leaf.items.size], slot => Int(slot), 0, leaf.size())
}

proof fn step_at<Item: Owned + Copy, Time: Owned + Copy>(leaf: Leaf<Item, Time>, slot: Int) {
  require leaf.is_laid_out(), 0 <= slot < leaf.size()
  claim identical(leaf.steps()[slot], leaf.step(slot))
  claim leaf.levels[slot + 1] - leaf.levels[slot] == leaf.steps()[slot].rise()
  claim every rank in 0..min(leaf.items.size, lanes) {
    (leaf.slots[rank] == slot) == (rank == leaf.rank(slot))
  }
}

// The first kept rank of a range of slots, or the last removed one, has its closest item.
proof fn picked<Item: Owned + Copy, Time: Owned + Copy>(
  leaf: Leaf<Item, Time>,
  fate: Fate,
  from: Int,
  to: Int,
  rank: Int,
  order: Order<Item>,
) {
  require leaf.is_sound(order),
    rank == -1 or (leaf.has_rank(rank, fate) and from <= leaf.slots[rank] < to)
  require every other in 0..lanes {
    if leaf.has_rank(other, fate) and from <= leaf.slots[other] < to {
      if fate is :kept { 0 <= rank <= other } else { other <= rank }
    }
  }

  claim if rank < 0 {
    has_none(leaf.steps(), fate, from, to)
  } else {
    is_pick(leaf.steps(), fate, from, to, leaf.slots[rank], order)
  }

  steps = leaf.steps()
  prove every slot in 0..steps.size {
    if from <= slot < to and has_fate(steps, slot, fate) {
      rank >= 0
        and if order.is_valid() and slot != leaf.slots[rank] {
          if fate is :kept {
            goes_first(steps, leaf.slots[rank], slot, order)
          } else {
            goes_first(steps, slot, leaf.slots[rank], order)
          }
        }
    }
  }
}

// What the part of the tree above a leaf can tell from its summaries.
internal proof fn leaf_has_best<Item: Owned + Copy, Time: Owned + Copy>(
  leaf: Leaf<Item, Time>,
  fate: Fate,
  order: Order<Item>,
) {
  require leaf.is_sound(order)
  claim if leaf.best(fate) is some(entry) {
    is_pick(leaf.steps(), fate, 0, leaf.size(), leaf.best_slot(fate), order)
      and has_entry(leaf.steps(), leaf.best_slot(fate), entry)
  } else {
    has_none(leaf.steps(), fate, 0, leaf.size())
  }

  limits(leaf)
  picked(leaf, fate, 0, leaf.size(), leaf.best_rank(fate), order)
}

internal proof fn leaf_has_levels<Item: Owned + Copy, Time: Owned + Copy>(leaf: Leaf<Item, Time>) {
  require leaf.is_laid_out()
  claim leaf.rise() == level(leaf.steps(), leaf.size()) and is_lowest(leaf.steps(), leaf.lowest)

  prove every gap in 0..=leaf.size() { leaf.lowest <= level(leaf.steps(), gap) }
}

internal proof fn leaf_has_ids<Item: Owned + Copy, Time: Owned + Copy>(leaf: Leaf<Item, Time>) {
  claim every slot in 0..leaf.size() { identical(leaf.steps()[slot].label, leaf.ids.id(slot)) }
}

proof fn grown<Item: Owned + Copy, Time: Owned + Copy>(
  was: Leaf<Item, Time>,
  now: Leaf<Item, Time>,
  gap: Int,
  rank: Int,
  step: Step<Item, Id<Time>>,
  order: Order<Item>,
) {
  spec steps = inserted(was.steps(), gap, step)

  require was.is_sound(order),
    now.has_one_more(was, gap, rank),
    identical(step.label, now.ids.id(gap))
  require if rank == lanes {
    step.action is :removal
  } else {
    identical(step.action, :insertion(Frozen.of(now.items[rank]), now.fate_of(rank)))
      and was.is_rank_for(rank, now.items[rank], gap, order)
  }

  require is_least(now.lowest, now.levels)
  require every at in 0..lanes {
    now.levels[at] == if at <= gap { Int(was.levels[at]) } else { was.levels[at - 1] + step.rise() }
  }

  claim now.is_sound(order) and identical(now.steps(), steps)

  prove was.holds(was.steps()) and was.has_levels_of(was.steps()) and was.is_ranked(order)
  prove now.has_levels_of(steps) by { levels_of_inserted(was.steps(), gap, step) }
  prove every other in 0..min(rank, now.items.size) {
    identical(now.items[other], was.items[other])
      and now.slots[other] == moved_up(was.slots[other], gap)
      and now.fate_of(other) == was.fate_of(other)
  }

  prove every other in rank + 1..now.items.size {
    identical(now.items[other], was.items[other - 1])
      and now.slots[other] == moved_up(was.slots[other - 1], gap)
      and now.fate_of(other) == was.fate_of(other - 1)
  }

  prove every slot in 0..steps.size { steps[slot].action is :removal or now.rank(slot) >= 0 }

  laid_out(now, steps)
}

proof fn shrunk<Item: Owned + Copy, Time: Owned + Copy>(
  was: Leaf<Item, Time>,
  now: Leaf<Item, Time>,
  slot: Int,
  rank: Int,
  order: Order<Item>,
) {
  spec steps = was.steps().without(slot)

  require was.is_sound(order), was.has_one_more(now, slot, rank)
  require is_least(now.lowest, now.levels)
  require every at in 0..lanes {
    now.levels[at]
      == if at < slot {
        Int(was.levels[at])
      } else {
        was.levels[min(at + 1, lanes - 1)] - was.steps()[slot].rise()
      }
  }

  claim now.is_sound(order) and identical(now.steps(), steps)

  prove was.holds(was.steps()) and was.has_levels_of(was.steps()) and was.is_ranked(order)
  prove now.has_levels_of(steps) by { levels_without(was.steps(), slot) }
  prove every at in 0..steps.size { steps[at].action is :removal or now.rank(at) >= 0 } by {
    source = was.rank(moved_up(at, slot))
    prove now.slots[if source < rank { source } else { source - 1 }] == at
  }

  prove now.holds(steps) by { unfold now.holds(steps) }
}

// One step more makes no difference to the closest item, unless it has that item.
proof fn same_best<Item: Owned + Copy, Time: Owned + Copy>(
  more: Leaf<Item, Time>,
  fewer: Leaf<Item, Time>,
  slot: Int,
  rank: Int,
  fate: Fate,
) {
  require more.has_one_more(fewer, slot, rank), fewer.is_laid_out()
  claim more.best_rank(fate) == rank or identical(more.best(fate), fewer.best(fate))

  (a, b) = (more.best_rank(fate), fewer.best_rank(fate))
  if a == rank { return }
  prove a < 0 or fewer.has_rank(if a < rank { a } else { a - 1 }, fate)
}

proof fn flipped<Item: Owned + Copy, Time: Owned + Copy>(
  was: Leaf<Item, Time>,
  now: Leaf<Item, Time>,
  rank: Int,
  fate: Fate,
  order: Order<Item>,
) {
  spec slot = Int(was.slots[rank])
  spec steps = refated(was.steps(), slot, fate)

  require was.is_sound(order), was.has_rank(rank, if fate is :kept { :removed } else { :kept })
  require identical(now.items, was.items),
    identical(now.slots, was.slots),
    identical(now.ids, was.ids)
  require every other in 0..lanes {
    is_set(now.kept[0], other) == (is_set(was.kept[0], other) != (other == rank))
  }

  require is_least(now.lowest, now.levels)
  require every at in 0..lanes {
    now.levels[at] == was.levels[at] + if at <= slot { 0 } else if fate is :kept { -1 } else { 1 }
  }

  claim now.is_sound(order) and identical(now.steps(), steps)
  claim if every other in 0..rank { not is_set(now.kept[0], other) } {
    true
  } else {
    identical(now.best(:kept), was.best(:kept))
  }

  claim now.best_rank(:removed) <= rank or identical(now.best(:removed), was.best(:removed))

  prove was.holds(was.steps()) and was.has_levels_of(was.steps()) and was.is_ranked(order)
  prove now.has_levels_of(steps) by { levels_of_refated(was.steps(), slot, fate) }

  laid_out(now, steps)
}

// Whether this leaf has the items of `whole` from the slots in from..to, as far as this rank.
spec fn Leaf.is_part_of(self, whole: Leaf<Item, Time>, from: Int, to: Int, count: Int) -> Bool {
  has_ranks_of(@items, @slots, @kept[0], whole, from, to, count)
}

spec fn has_ranks_of<Item: Owned + Copy, Time: Owned + Copy>(
  items: [Item],
  slots: [u8; lanes],
  kept: u64,
  whole: Leaf<Item, Time>,
  from: Int,
  to: Int,
  count: Int,
) -> Bool {
  opaque

  claim if result { items.size <= count }

  items.size <= count <= whole.items.size < lanes
    and (every rank in 0..items.size {
      source = whole.rank(from + slots[rank])
      0 <= source < count
        and from + slots[rank] < to
        and identical(items[rank], whole.items[source])
        and is_set(kept, rank) == is_set(whole.kept[0], source)
    })
    and (every later in 0..items.size {
      every earlier in 0..later {
        whole.rank(from + slots[earlier]) < whole.rank(from + slots[later])
      }
    })
    and (every source in 0..count {
      if from <= whole.slots[source] < to {
        any rank in 0..items.size { from + slots[rank] == whole.slots[source] }
      }
    })
    and every rank in items.size..lanes { not is_set(kept, rank) }
}

// Whether this leaf has the ranks of `was`, and then one more.
spec fn Leaf.has_pushed(self, was: Leaf<Item, Time>, slot: Int, item: Item, is_kept: Bool) -> Bool {
  last = was.items.size
  last < lanes
    and identical(@items, was.items + [item])
    and @slots[last] == slot
    and is_set(@kept[0], last) == is_kept
    and (every rank in 0..last { @slots[rank] == was.slots[rank] })
    and (every rank in 0..last { is_set(@kept[0], rank) == is_set(was.kept[0], rank) })
    and every rank in last + 1..lanes { is_set(@kept[0], rank) == is_set(was.kept[0], rank - 1) }
}

proof fn part_grows<Item: Owned + Copy, Time: Owned + Copy>(
  was: Leaf<Item, Time>,
  now: Leaf<Item, Time>,
  whole: Leaf<Item, Time>,
  from: Int,
  to: Int,
  rank: Int,
) {
  require 0 <= rank < whole.items.size < lanes, was.is_part_of(whole, from, to, rank)
  require from <= whole.slots[rank] < to, whole.rank(whole.slots[rank]) == rank
  require now.has_pushed(
    was,
    whole.slots[rank] - from,
    whole.items[rank],
    is_set(whole.kept[0], rank),
  )
  claim now.is_part_of(whole, from, to, rank + 1)
}

proof fn parted<Item: Owned + Copy, Time: Owned + Copy>(
  part: Leaf<Item, Time>,
  whole: Leaf<Item, Time>,
  from: Int,
  to: Int,
  order: Order<Item>,
) {
  spec steps = whole.steps()[from..to]

  require whole.is_sound(order), 0 <= from <= to <= whole.size(), part.size() == to - from
  require part.is_part_of(whole, from, to, whole.items.size)
  require every slot in 0..part.size() { identical(part.ids.id(slot), whole.ids.id(from + slot)) }
  require is_least(part.lowest, part.levels)
  require every at in 0..lanes {
    part.levels[at] == whole.levels[min(from + at, to)] - whole.levels[from]
  }

  claim part.is_sound(order) and identical(part.steps(), steps)

  prove whole.holds(whole.steps()) and whole.has_levels_of(whole.steps()) and whole.is_ranked(order)

  prove part.holds(steps)

  prove part.is_ranked(order)
}

// The slots of the kept items that have one of the first `count` ranks, least first.
spec fn Leaf.kept_slots(self, count: Int) -> [Int] {
  if count <= 0 { return [] }
  if @has_rank(count - 1, :kept) {
    @kept_slots(count - 1) + [Int(@slots[count - 1])]
  } else {
    @kept_slots(count - 1)
  }
}

// Their entries.
spec fn Leaf.listed(self, count: Int) -> [Entry<Item, Time>] {
  if count <= 0 { return [] }
  if not @has_rank(count - 1, :kept) { return @listed(count - 1) }
  @listed(count - 1) + [Entry { id: @ids.id(@slots[count - 1]), item: @items[count - 1] }]
}

internal spec fn Leaf.kept_entries(self) -> [Entry<Item, Time>] { @listed(lanes) }

proof fn none_listed<Item: Owned + Copy, Time: Owned + Copy>(
  leaf: Leaf<Item, Time>,
  from: Int,
  to: Int,
) {
  require 0 <= from <= to, every rank in from..to { not is_set(leaf.kept[0], rank) }
  decreases to
  claim identical(leaf.listed(to), leaf.listed(from))

  if from < to { none_listed(leaf, from, to - 1) }
}

proof fn listed_by_rank<Item: Owned + Copy, Time: Owned + Copy>(
  leaf: Leaf<Item, Time>,
  count: Int,
) {
  spec slots = leaf.kept_slots(count)

  require leaf.is_laid_out(), 0 <= count
  decreases count

  claim leaf.listed(count).size == slots.size
  claim every at in 0..slots.size { has_entry(leaf.steps(), slots[at], leaf.listed(count)[at]) }
  claim every at in 0..slots.size {
    has_fate(leaf.steps(), slots[at], :kept) and leaf.rank(slots[at]) < count
  }

  claim every later in 0..slots.size {
    every earlier in 0..later { leaf.rank(slots[earlier]) < leaf.rank(slots[later]) }
  }

  if count == 0 { return }
  listed_by_rank(leaf, count - 1)
}

proof fn listed_once<Item: Owned + Copy, Time: Owned + Copy>(
  leaf: Leaf<Item, Time>,
  count: Int,
  slot: Int,
) {
  require leaf.is_laid_out(), 0 <= count, 0 <= slot < leaf.size()
  decreases count
  claim leaf.kept_slots(count).count_of(slot)
    == Int(leaf.has_rank(leaf.rank(slot), :kept) and leaf.rank(slot) < count)

  step_at(leaf, slot)
  if count > 0 { listed_once(leaf, count - 1, slot) }
}

// The positions of the kept items among the first `count` steps.
spec fn kept_positions<Item: Owned, Label: Owned>(steps: [Step<Item, Label>], count: Int) -> [Int] {
  claim every at in result { 0 <= at < count }

  if count <= 0 { return [] }
  if has_fate(steps, count - 1, :kept) {
    kept_positions(steps, count - 1) + [count - 1]
  } else {
    kept_positions(steps, count - 1)
  }
}

proof fn present_once<Item: Owned + Copy, Time: Owned + Copy>(leaf: Leaf<Item, Time>, count: Int) {
  spec positions = kept_positions(leaf.steps(), count)

  require 0 <= count <= leaf.size()
  decreases count

  claim every slot in 0..leaf.size() {
    positions.count_of(slot) == Int(slot < count and has_fate(leaf.steps(), slot, :kept))
  }

  claim identical(positions.map(slot => leaf.step(slot)), present(leaf.steps()[..count]))

  if count == 0 { return }
  present_once(leaf, count - 1)
}

internal proof fn leaf_is_listed<Item: Owned + Copy, Time: Owned + Copy>(
  leaf: Leaf<Item, Time>,
  order: Order<Item>,
) {
  require leaf.is_sound(order)
  claim is_listing(leaf.kept_entries(), leaf.steps(), order)

  (steps, entries, slots) = (leaf.steps(), leaf.kept_entries(), leaf.kept_slots(lanes))
  positions = kept_positions(steps, steps.size)
  listed_by_rank(leaf, lanes)
  prove is_permutation(entries.map(entry => entry.step()), present(steps)) by {
    present_once(leaf, steps.size)
    prove every slot in slots + positions { slots.count_of(slot) == positions.count_of(slot) } by {
      listed_once(leaf, lanes, slot)
    }

    permutation_map(slots, positions, slot => leaf.step(slot))
    prove every at in 0..slots.size { identical(entries[at].step(), leaf.step(slots[at])) } by {
      step_at(leaf, slots[at])
    }

    prove identical(entries.map(entry => entry.step()), slots.map(slot => leaf.step(slot)))
  }

  prove every at in 0..entries.size { has_label(steps, entries[at].id) }

  prove every later in 0..entries.size {
    every earlier in 0..later {
      if order.is_valid() and not order.before(entries[earlier].item, entries[later].item) {
        has_in_turn(steps, entries[earlier].id, entries[later].id)
      }
    }
  } by {
    prove leaf.is_ranked(order)
    step_at(leaf, slots[earlier])
    step_at(leaf, slots[later])
    prove has_entry(steps, slots[earlier], entries[earlier])
      and has_entry(steps, slots[later], entries[later])
    prove 0 <= leaf.rank(slots[earlier]) < leaf.rank(slots[later])
    prove slots[earlier] < slots[later]
  }
}
