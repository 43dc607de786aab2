// A short run of the history. A step's *slot* is its position in the run, and an item's *rank* is
// its position in the order that a replay would remove them. Whatever is known of each slot, rank
// or gap fits in one vector or one mask, so that a search or a change of fate needs no loop.

part proofs/leaf

import masks { bitmask_x64 }
import ./ids { Ids }
import ./internal/bits {
  Lane, Side, below, first_bit, is_set, last_bit, nearest_bit, with_bit, without_bit,
}
import ./internal/local { Entry, Id }
import ./internal/steps {
  Fate, Order, Step, goes_first, has_fate, has_none, inserted, is_closer, refated,
}
import ./proofs/method/levels {
  is_lowest, level, levels_of_inserted, levels_of_part, levels_of_refated, levels_without,
}
import ./proofs/method/replay { present }
import ./proofs/method/runs {
  has_entry, has_in_turn, has_item, has_label, is_listing, is_nearest, is_pick, never_meets,
}

internal const slot_bits = 6
const lanes = 1 << slot_bits

// The most steps that a leaf can hold, since it has one gap more than it has steps.
internal const leaf_capacity = lanes - 1

// A leaf that's filled from its end takes this many steps, so it has room for some late ones.
internal const sealed_size = lanes * 7 / 10

// The list of items grows by this many at a time, since doubling would leave much of it unused.
const items_step = 4

internal type Leaf<Item: Owned + Copy, Time: Owned + Copy> {
  items: List<Item> = [],  // By rank.
  // A bit for each rank whose item is kept. It's in an array only so that it can be prefetched.
  kept: [u64; 1] = [0],
  // The lowest of `levels`.
  pub readonly lowest: Int = 0,
  // The slot that inserted each item, by rank. The lanes past the last rank mean nothing.
  slots: [u8; lanes] = [0; lanes],
  // The level at each gap, taking the first to be 0. The lanes past the last gap repeat its level.
  levels: [i8; lanes] = [0; lanes],
  pub readonly ids: Ids<Time, lanes>,  // By slot.
}

// What can be done at one slot. A new step takes the slot, and moves the later ones up.
internal type Edit<Item: Owned, Time: Owned> =
  | add_insertion(Entry<Item, Time>, Fate)
  | add_removal(Id<Time>)
  | remove
  | set_fate(Fate)

// What an edit did to a part of the history, which is all that the part above it has to know.
internal data Effect {
  rise: Int,           // This was added to the level at its last gap, and is 1, 0 or -1.
  moves_lowest: Bool,  // Whether it changed the lowest level, which it can only do by `rise`.
  has_new_least: Bool,
  has_new_greatest: Bool,
  // Whether the leaf is now full, or no more than a quarter full.
  is_unbalanced: Bool = false,
}

// `filler` is any time.
internal inline fn Leaf.new(filler: Time) -> Leaf<Item, Time> {
  claim result.size() == 0 and every order: Order<Item> { result.is_sound(order) }

  Leaf { ids: Ids.new(filler) }
}

// Makes room for about half of a leaf's steps to be insertions, as they are in a long history.
internal fn Leaf.reserve(edit self) {
  claim identical(self, old self)

  @items.reserve_exact((sealed_size / 2).round_up(items_step) + items_step)
}

internal inline fn Leaf.size(self) -> Size { @ids.size }

// The level at the last gap.
internal inline fn Leaf.rise(self) -> Int { Int(@levels[lanes - 1]) }

// The fate of the item that's inserted at this slot, or none if the step is a removal.
internal inline fn Leaf.fate(self, slot: Lane) -> Fate? {
  proved require @is_laid_out() and slot < @size()
  claim never panics
  claim if result is some(fate) {
    has_fate(@steps(), slot, fate)
  } else {
    @steps()[slot].action is :removal
  }

  rise = @rise_at(slot)
  if rise < 0 { none } else if rise == 0 { :kept } else { :removed }
}

internal inline fn Leaf.item(self, slot: Lane) -> read Item {
  proved require @is_laid_out() and slot < @size() and @steps()[slot].action is not :removal
  claim never panics
  claim has_item(@steps(), slot, result)

  @items[@rank_of(slot)]
}

internal inline fn Leaf.entry(self, slot: Lane) -> Entry<Item, Time> {
  proved require @is_laid_out() and slot < @size() and @steps()[slot].action is not :removal
  claim never panics
  claim has_entry(@steps(), slot, result)

  Entry { id: @ids.get(slot), item: @item(slot) }
}

// Of the gaps at the lowest level, returns the first from this one on, or the last up to it.
internal inline fn Leaf.nearest_low(self, side: Side, gap: Lane) -> Lane? {
  proved require @is_laid_out()
  claim never panics
  claim if result is some(found) {
    is_nearest(@steps(), @lowest, side, min(gap, @size()), min(found, @size()))
  } else {
    never_meets(@steps(), @lowest, side, min(gap, @size()))
  }

  claim if side is :later and gap <= @size() and result is some(found) { gap <= found <= @size() }

  lowest = i8(@lowest)
  lows = bitmask_x64(at => @levels[at] == lowest)
  prove every at in 0..lanes {
    is_set(lows, at) == (level(@steps(), min(at, @size())) == @lowest)
  }

  prove is_set(lows, gap) == (level(@steps(), min(gap, @size())) == @lowest)
  nearest_bit(lows, side, gap)
}

// The least kept item, or the greatest removed one.
internal inline fn Leaf.closest(self, fate: Fate) -> read Item? {
  proved require @is_laid_out()
  claim never panics
  claim identical(result, @best(fate)?.item)

  @items[try @closest_rank(fate)]
}

// The slot of the least kept item, or the greatest removed one.
internal inline fn Leaf.pick(self, fate: Fate) -> Lane? {
  proved require @is_laid_out()
  claim never panics
  claim if @best(fate) is none { result is none } else { result == @best_slot(fate) }

  Int(@slots[try @closest_rank(fate)])
}

// The slot of the least kept item before this gap, or the greatest removed one after it.
internal inline fn Leaf.pick_beside(self, fate: Fate, gap: Lane, _order: Order<Item>) -> Lane? {
  spec from = if fate is :kept { 0 } else { min(gap, @size()) }
  spec to = if fate is :kept { min(gap, @size()) } else { @size() }

  proved require @is_sound(_order)
  claim never panics
  claim if result is some(slot) {
    is_pick(@steps(), fate, from, to, slot, _order)
  } else {
    has_none(@steps(), fate, from, to)
  }

  earlier = @ranks_before(gap)
  all = @ranks(fate)
  ranks = all & if fate is :kept { earlier } else { ~earlier }

  closest = closest_of(ranks, fate)
  proof picked(self, fate, from, to, if closest is some(rank) { Int(rank) } else { -1 }, _order)
  Int(@slots[try closest])
}

internal inline fn Leaf.least_entry(self) -> Entry<Item, Time>? {
  proved require @is_laid_out()
  claim never panics
  claim identical(result, @best(:kept))

  rank = try @closest_rank(:kept)
  Entry { id: @ids.get(@slots[rank]), item: @items[rank] }
}

// Adds the kept items to a list, least first.
internal inline fn Leaf.collect_kept(self, edit found: List<Entry<Item, Time>>) {
  proved require @is_laid_out()
  claim terminates
  claim identical(found, old found + @kept_entries())

  var rest = @kept[0]
  spec var done = 0
  while rest != 0 {
    invariant 0 <= done <= lanes and identical(found, old found + @listed(done))
    invariant every k in 0..lanes { is_set(rest, k) == (k >= done and is_set(@kept[0], k)) }
    decreases rest

    rank = rest.trailing_zeros()
    prove is_set(rest, rank) and every k in 0..rank { not is_set(rest, k) }
    prove every k in 0..lanes {
      is_set(rest & (rest - 1), k) == (k > rank and is_set(rest, k))
    }

    proof none_listed(self, done, rank)
    found.push(Entry { id: @ids.get(@slots[rank]), item: @items[rank] })
    rest &= rest - 1
    spec done = rank + 1
  }

  proof none_listed(self, done, lanes)
}

internal simd fn Leaf.apply(
  edit self,
  slot: Lane,
  change: Edit<Item, Time>,
  order: Order<Item>,
) -> Effect {
  proved require @is_sound(order) and change.suits(@steps(), slot)
  proved require @size() < leaf_capacity or change is :remove | :set_fate(_)
  claim never panics
  claim @is_sound(order) and identical(@steps(), change.made((old self).steps(), slot))
  claim @differs_by(old self, result)
  claim result.is_unbalanced
    == (change is not :set_fate(_) and not leaf_capacity / 4 < @size() < leaf_capacity)

  effect = match change {
    :add_insertion(entry, fate) => @add_insertion(slot, entry, fate, order)
    :add_removal(id) => @add_removal(slot, id, order)
    :remove => @remove(slot, order)
    :set_fate(fate) => return @flip(slot, @rank_of(slot), fate, order)
  }

  Effect { ..effect, is_unbalanced: not leaf_capacity / 4 < @size() < leaf_capacity }
}

// Marks the least kept item as removed. There has to be one.
internal inline fn Leaf.remove_least(edit self, order: Order<Item>) -> Effect {
  proved require @is_sound(order) and @best(:kept) is not none
  claim never panics
  claim @is_sound(order)
    and identical(@steps(), refated((old self).steps(), (old self).best_slot(:kept), :removed))
  claim @differs_by(old self, result) and result.rise == 1

  proof limits(self)
  rank = @kept[0].trailing_zeros()
  prove is_set(@kept[0], @best_rank(:kept))
  prove is_set(@kept[0], rank) and rank <= @best_rank(:kept)
  @flip(@slots[rank], rank, :removed, order)
}

// Gives this fate to the item at this slot and rank, which has to have the other.
inline fn Leaf.flip(edit self, slot: Lane, rank: Lane, fate: Fate, _order: Order<Item>) -> Effect {
  proved require @is_sound(_order) and @slots[rank] == slot
  proved require @has_rank(rank, if fate is :kept { :removed } else { :kept })
  claim never panics
  claim @is_sound(_order) and identical(@steps(), refated((old self).steps(), slot, fate))
  claim @differs_by(old self, result) and result.rise == if fate is :kept { -1 } else { 1 }

  proof limits(self)
  rise: i8 = if fate is :kept { -1 } else { 1 }
  var levels = copy @levels
  raise_lanes(edit levels, slot + 1, rise)
  @kept[0] ^= u64(1) << rank

  moves_lowest = @set_levels(levels, rise)
  proof flipped(old self, self, rank, fate, _order)
  removed = @ranks(:removed)
  proof if removed != 0 { prove is_set(removed, 63 - removed.leading_zeros()) }
  prove (@kept[0] & below(rank)) == 0
    or (@kept[0].trailing_zeros() < rank and is_set(@kept[0], @kept[0].trailing_zeros()))
  Effect {
    rise,
    moves_lowest,
    has_new_least: (@kept[0] & below(rank)) == 0,
    has_new_greatest: (removed >> rank) <= 1,
  }
}

inline fn Leaf.add_removal(edit self, gap: Lane, id: Id<Time>, _order: Order<Item>) -> Effect {
  spec step = Step<Item, Id<Time>> { label: id, action: :removal }

  proved require @is_sound(_order) and gap <= @size() < leaf_capacity
  claim never panics
  claim @is_sound(_order) and identical(@steps(), inserted((old self).steps(), gap, step))
  claim @differs_by(old self, result)

  moves_lowest = @open_slot(gap, id, -1)
  proof {
    grown(old self, self, gap, lanes, step, _order)
    same_best(self, old self, gap, lanes, :kept)
  }

  Effect { rise: -1, moves_lowest, has_new_least: false, has_new_greatest: false }
}

inline fn Leaf.add_insertion(
  edit self,
  gap: Lane,
  take entry: Entry<Item, Time>,
  fate: Fate,
  order: Order<Item>,
) -> Effect {
  spec step = (old entry).step().with_fate(fate)

  proved require @is_sound(order) and gap <= @size() < leaf_capacity
  claim never panics
  claim @is_sound(order) and identical(@steps(), inserted((old self).steps(), gap, step))
  claim @differs_by(old self, result)

  proof limits(self)
  Entry { id, item } = take entry
  rank = @rank_at(gap, item, order)
  rise: i8 = if fate is :kept { 0 } else { 1 }
  moves_lowest = @open_slot(gap, id, rise)
  @rank_item(rank, gap, item, fate)
  proof {
    grown(old self, self, gap, rank, step, order)
    same_best(self, old self, gap, rank, :kept)
  }

  @effect_of(rank, rise, moves_lowest)
}

// The rank for a new item that's inserted at this gap.
inline fn Leaf.rank_at(self, gap: Lane, item: Item, order: Order<Item>) -> Lane {
  proved require @is_sound(order)
  claim never panics
  claim @is_rank_for(result, item, gap, order)

  var rank: Lane = @items.partition_point(other => not order.before(item, other))
  while rank > 0 and @slots[rank - 1] >= gap and not order.before(@items[rank - 1], item) {
    // The new item isn't less than the one below this rank, and goes ahead of the one that has it.
    invariant if order.is_valid() and 0 < rank <= @items.size {
      not order.before(item, @items[rank - 1])
    }

    invariant if order.is_valid() and rank < @items.size {
      if @slots[rank] < gap {
        order.before(item, @items[rank])
      } else {
        not order.before(@items[rank], item)
      }
    }

    rank -= 1
  }

  rank
}

// Adds a removal at the end.
internal inline fn Leaf.push_removal(edit self, id: Id<Time>, _order: Order<Item>) {
  spec step = Step<Item, Id<Time>> { label: id, action: :removal }

  proved require @is_sound(_order) and @size() < leaf_capacity
  claim never panics
  claim @is_sound(_order) and identical(@steps(), (old self).steps() + [step])

  slot = u8(@size())
  @ids.push(id)
  last = @levels[lanes - 1] - 1
  for gap in 0..lanes {
    @levels[gap] = if u8(gap) > slot { last } else { @levels[gap] }
  }

  @lowest = min(@lowest, last)
  proof grown(old self, self, slot, lanes, step, _order)
}

// Adds the insertion of a kept item at the end, which changes no level.
internal inline fn Leaf.push_insertion(
  edit self,
  take entry: Entry<Item, Time>,
  order: Order<Item>,
) {
  proved require @is_sound(order) and @size() < leaf_capacity
  claim never panics
  claim @is_sound(order) and identical(@steps(), (old self).steps() + [(old entry).step()])

  proof limits(self)
  Entry { id, item } = take entry
  rank = @items.partition_point(other => not order.before(item, other))
  @rank_item(rank, @size(), item, :kept)
  @ids.push(id)
  proof grown(old self, self, (old self).size(), rank, (old entry).step(), order)
}

inline fn Leaf.rank_item(edit self, rank: Lane, slot: Lane, take item: Item, fate: Fate) {
  proved require rank <= @items.size < leaf_capacity
  claim never panics
  claim @items.size == old @items.size + 1
  claim identical(@items[rank], old item) and @slots[rank] == slot and @fate_of(rank) == fate
  claim every k in 0..old @items.size { identical(@items[moved_up(k, rank)], (old @items)[k]) }
  claim every k in 0..old @items.size { @slots[moved_up(k, rank)] == (old @slots)[k] }
  claim every k in 0..rank { is_set(@kept[0], k) == is_set((old @kept)[0], k) }
  claim every k in rank + 1..lanes { is_set(@kept[0], k) == is_set((old @kept)[0], k - 1) }

  if @items.size % items_step == 0 { @items.reserve_exact(items_step) }
  @items.insert(rank, item)
  insert_lane(edit @slots, rank, u8(slot))
  @kept[0] = with_bit(@kept[0], rank, fate is :kept)
}

inline fn Leaf.remove(edit self, slot: Lane, _order: Order<Item>) -> Effect {
  proved require @is_sound(_order) and slot < @size()
  claim never panics
  claim @is_sound(_order) and identical(@steps(), (old self).steps().without(slot))
  claim @differs_by(old self, result)

  proof limits(self)
  proof step_at(self, slot)
  spec gone = if @rank(slot) < 0 { lanes } else { @rank(slot) }
  rise = -@rise_at(slot)
  var effect = Effect { rise, moves_lowest: false, has_new_least: false, has_new_greatest: false }
  if rise <= 0 {
    rank = @rank_of(slot)
    effect = @effect_of(rank, rise, false)
    @unrank(rank)
  }

  moves_lowest = @close_slot(slot, rise)
  proof {
    shrunk(old self, self, slot, gone, _order)
    same_best(old self, self, slot, gone, :kept)
    same_best(old self, self, slot, gone, :removed)
  }

  Effect { ..effect, moves_lowest }
}

inline fn Leaf.unrank(edit self, rank: Lane) {
  proved require rank < @items.size < lanes
  claim never panics
  claim @items.size == old @items.size - 1
  claim every k in 0..@items.size { identical(@items[k], (old @items)[moved_up(k, rank)]) }
  claim every k in 0..@items.size { @slots[k] == (old @slots)[moved_up(k, rank)] }
  claim every k in 0..lanes {
    is_set(@kept[0], k) == (k < lanes - 1 and is_set((old @kept)[0], moved_up(k, rank)))
  }

  @items.remove(rank)
  remove_lane(edit @slots, rank)
  @kept[0] = without_bit(@kept[0], rank)
}

// Drops the slot of a step, which adds `rise` to the later levels. Returns whether the lowest
// changes.
inline fn Leaf.close_slot(edit self, slot: Lane, rise: i8) -> Bool {
  proved require slot < @size() and -1 <= rise <= 1 and rise == @levels[slot] - @levels[slot + 1]
  proved require is_least(@lowest, @levels)
    and every at in 0..lanes { -lanes < @levels[at] < lanes }
  claim never panics
  claim (old self).has_new_id(self, slot, (old @ids).id(slot))
  claim every k in 0..lanes {
    (old @slots)[k] == slot or (old @slots)[k] == moved_up(@slots[k], slot)
  }

  claim every at in 0..lanes {
    @levels[at]
      == if at < slot { (old @levels)[at] } else { (old @levels)[min(at + 1, lanes - 1)] + rise }
  }

  claim is_least(@lowest, @levels) and @has_risen(old self, rise, result)

  @ids.remove(slot)
  for edit other in @slots {
    other = if other > u8(slot) { other - 1 } else { other }
  }

  var levels = copy @levels
  remove_lane(edit levels, slot)
  raise_lanes(edit levels, slot, rise)
  prove every at in 0..lanes {
    @levels[at] + max(rise, 0) >= levels[if at > slot { at - 1 } else { at }]
  }

  @set_levels(levels, rise)
}

// Removes the steps after this gap, and returns them.
internal fn Leaf.split_off(edit self, gap: Lane, _order: Order<Item>) -> Leaf<Item, Time> {
  spec whole = old self

  proved require @is_sound(_order) and gap <= @size()
  claim never panics
  claim @is_sound(_order) and identical(@steps(), whole.steps()[..gap])
  claim result.is_sound(_order) and identical(result.steps(), whole.steps()[gap..])

  var later = Leaf<Item, Time> { ids: @ids.split_off(gap) }
  var earlier = Leaf<Item, Time> { ids: @ids }
  for rank, item in take @items.take() {
    invariant earlier.is_part_of(whole, 0, gap, rank)
      and later.is_part_of(whole, gap, whole.size(), rank)

    (slot, is_kept) = (Int(@slots[rank]), ((@kept[0] >> rank) & 1) == 1)
    spec before = if slot < gap { earlier } else { later }
    if slot < gap {
      earlier.push_rank(slot, item, is_kept)
      proof part_grows(before, earlier, whole, 0, gap, rank)
    } else {
      later.push_rank(slot - gap, item, is_kept)
      proof part_grows(before, later, whole, gap, whole.size(), rank)
    }
  }

  earlier.copy_levels(@levels, 0)
  later.copy_levels(@levels, gap)
  proof parted(earlier, whole, 0, gap, _order)
  proof parted(later, whole, gap, whole.size(), _order)
  self = earlier
  later
}

inline fn Leaf.push_rank(edit self, slot: Lane, take item: Item, is_kept: Bool) {
  proved require @items.size < leaf_capacity
  claim never panics
  claim @has_pushed(old self, slot, old item, is_kept)

  @slots[@items.size] = u8(slot)
  @kept[0] = with_bit(@kept[0], @items.size, is_kept)
  @items.push(item)
}

// Takes the levels of a longer run, in which this one starts at `from`.
fn Leaf.copy_levels(edit self, levels: [i8; lanes], from: Lane) {
  spec to = from + (old self).size()

  proved require to < lanes and every at in 0..lanes { -lanes < levels[at] < lanes }
  claim never panics
  claim every at in 0..lanes { @levels[at] == levels[min(from + at, to)] - levels[from] }
  claim is_least(@lowest, @levels)

  for at in 0..lanes { @levels[at] = levels[from + min(at, @size())] - levels[from] }
  var lowest = @levels[0]
  for at in 0..lanes {
    invariant every gap in 0..at { lowest <= @levels[gap] }
    invariant any gap in 0..lanes { lowest == @levels[gap] }

    lowest = min(lowest, @levels[at])
  }

  @lowest = lowest
}

// Adds the steps of the leaf that follows this one. They have to fit.
internal fn Leaf.append(edit self, later: Leaf<Item, Time>, order: Order<Item>) {
  proved require @is_sound(order)
    and later.is_laid_out()
    and @size() + later.size() <= leaf_capacity
  claim never panics
  claim @is_sound(order) and identical(@steps(), (old self).steps() + later.steps())

  for slot in 0..later.size() {
    invariant @is_sound(order) and identical(@steps(), (old self).steps() + later.steps()[..slot])

    change: Edit<Item, Time> = match later.fate(slot) {
      some(fate) => :add_insertion(later.entry(slot), fate)
      none => :add_removal(later.ids.get(slot))
    }

    _ = @apply(@size(), change, order)
  }
}

// Starts to load what a change of fate needs.
internal inline fn Leaf.prefetch_head(self) {
  @kept.prefetch(0)
  @slots.prefetch(0)
  @levels.prefetch(0)
}

// Starts to load the least kept entry, and the item after it.
internal inline fn Leaf.prefetch_least(self) {
  rank = first_bit(@kept[0]) else return
  @ids.prefetch_id(@slots[rank])
  @items.prefetch(rank)
  @items.prefetch(rank + 1)
}

internal inline fn Leaf.prefetch(self) {
  @prefetch_head()
  @ids.prefetch()
  for rank in 0..lanes / 2 by 4 { @items.prefetch(rank) }
}

inline fn Leaf.rise_at(self, slot: Lane) -> i8 { @levels[slot + 1] - @levels[slot] }

// A bit for each rank whose item has this fate.
inline fn Leaf.ranks(self, fate: Fate) -> u64 {
  proved require @is_laid_out()
  claim never panics
  claim every rank in 0..lanes { is_set(result, rank) == @has_rank(rank, fate) }

  if fate is :kept { @kept[0] } else { below(@items.size) & ~@kept[0] }
}

inline fn Leaf.closest_rank(self, fate: Fate) -> Lane? {
  proved require @is_laid_out()
  claim never panics
  claim @best_rank(fate) == if result is some(rank) { Int(rank) } else { -1 }

  closest_of(@ranks(fate), fate)
}

inline fn Leaf.ranks_before(self, gap: Lane) -> u64 {
  claim every rank in 0..lanes { is_set(result, rank) == (@slots[rank] < gap) }

  bitmask_x64(rank => @slots[rank] < u8(gap))
}

inline fn Leaf.rank_of(self, slot: Lane) -> Lane {
  proved require @is_laid_out() and slot < @size() and @steps()[slot].action is not :removal
  claim never panics
  claim result == @rank(slot) and has_fate(@steps(), slot, @fate_of(result))

  ranks = bitmask_x64(rank => @slots[rank] == u8(slot))
  ranks.trailing_zeros()
}

// The effect of adding or removing the item at this rank, which has to be there at the time.
inline fn Leaf.effect_of(self, rank: Lane, rise: Int, moves_lowest: Bool) -> Effect {
  proved require @is_laid_out()
  claim never panics
  claim result.rise == rise and result.moves_lowest == moves_lowest
  claim result.has_new_least or @best_rank(:kept) != rank
  claim result.has_new_greatest or @best_rank(:removed) != rank

  (kept, removed) = (@ranks(:kept), @ranks(:removed))
  prove if is_set(kept, rank) {
    is_set(kept, kept.trailing_zeros()) and kept.trailing_zeros() <= rank
  }

  prove if is_set(removed, rank) and (removed >> rank) != 1 {
    is_set(removed, 63 - removed.leading_zeros()) and 63 - removed.leading_zeros() > rank
  }

  Effect {
    rise,
    moves_lowest,
    has_new_least: kept.trailing_zeros() == rank,
    has_new_greatest: (removed >> rank) == 1,
  }
}

// Makes a slot for a step with this rise, and returns whether the lowest level changes.
inline fn Leaf.open_slot(edit self, gap: Lane, id: Id<Time>, rise: i8) -> Bool {
  require @size() < leaf_capacity
  proved require gap <= @size() and -1 <= rise <= 1 and @levels[lanes - 2] == @rise()
  proved require is_least(@lowest, @levels)
    and every at in 0..lanes { -lanes < @levels[at] < lanes }
  claim never panics
  claim @has_new_id(old self, gap, id)
  claim every k in 0..lanes {
    (old @slots)[k] >= (old self).size() or @slots[k] == moved_up((old @slots)[k], gap)
  }

  claim every at in 0..lanes {
    @levels[at] == if at <= gap { (old @levels)[at] } else { (old @levels)[at - 1] + rise }
  }

  claim is_least(@lowest, @levels) and @has_risen(old self, rise, result)

  size = u8(@size())
  for edit slot in @slots {
    slot = if u8(gap) <= slot < size { slot + 1 } else { slot }
  }

  @ids.insert(gap, id)
  var levels = copy @levels
  insert_lane(edit levels, gap, @levels[gap])
  raise_lanes(edit levels, gap + 1, rise)

  @set_levels(levels, rise)
}

// Returns whether the lowest level changes. The new levels come from adding `rise` to some of the
// old.
inline fn Leaf.set_levels(edit self, levels: [i8; lanes], rise: i8) -> Bool {
  proved require -1 <= rise <= 1 and -lanes < @lowest < lanes
  proved require every gap in 0..lanes { levels[gap] >= @lowest + min(rise, 0) }
  proved require any gap in 0..lanes { levels[gap] <= @lowest + max(rise, 0) }
  claim never panics
  claim identical(@levels, levels) and is_least(@lowest, levels)
  claim @lowest == old @lowest + if result { rise } else { 0 }

  floor = i8(@lowest + min(rise, 0))
  floors = bitmask_x64(gap => levels[gap] == floor)

  lowest = floor + Int(floors == 0)
  @levels = levels
  replace(edit @lowest, lowest) != lowest
}

inline fn closest_of(ranks: u64, fate: Fate) -> Lane? {
  if fate is :kept { first_bit(ranks) } else { last_bit(ranks) }
}

// Puts a value in a lane, and moves the later lanes up by one. The last is dropped.
inline fn insert_lane<T: Plain>(edit bytes: [T; lanes], at: Lane, value: T) {
  claim every lane in 0..lanes {
    identical(
      bytes[lane],
      if lane < at {
        (old bytes)[lane]
      } else if lane == at {
        value
      } else {
        (old bytes)[lane - 1]
      },
    )
  }

  var moved = [value; lanes]
  for lane in 0..lanes { moved[lane] = bytes[(lane + lanes - 1) % lanes] }
  for lane in 0..lanes {
    moved[lane] = if u8(lane) == u8(at) { value } else { moved[lane] }
  }

  for lane in 0..lanes {
    bytes[lane] = if u8(lane) >= u8(at) { moved[lane] } else { bytes[lane] }
  }
}

// Moves the lanes after this one down by one, and repeats the last.
inline fn remove_lane<T: Plain>(edit bytes: [T; lanes], at: Lane) {
  claim every lane in 0..lanes {
    identical(bytes[lane], (old bytes)[min(moved_up(lane, at), lanes - 1)])
  }

  var moved = [bytes[0]; lanes]
  for lane in 0..lanes { moved[lane] = bytes[min(lane + 1, lanes - 1)] }
  for lane in 0..lanes {
    bytes[lane] = if u8(lane) >= u8(at) { moved[lane] } else { bytes[lane] }
  }
}

// Adds `rise` to the levels from this lane on.
inline fn raise_lanes(edit levels: [i8; lanes], from: Int, rise: i8) {
  proved require 0 <= from <= lanes and -1 <= rise <= 1
  proved require every gap in 0..lanes { -lanes < levels[gap] < lanes }
  claim never panics
  claim every gap in 0..lanes {
    levels[gap] == (old levels)[gap] + if gap >= from { rise } else { 0 }
  }

  for gap in 0..lanes {
    levels[gap] += if u8(gap) >= u8(from) { rise } else { 0 }
  }
}
