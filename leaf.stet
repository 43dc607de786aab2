// A short run of the history. A step's *slot* is its position in the run, and an item's *rank* is
// its position in the order that a replay would remove them. Whatever is known of each slot, rank
// or gap fits in one vector or one mask, so that a search or a change of fate needs no loop.
import masks { bitmask_x64 }
import ./retroqueue { Entry, Id }
import ./internal/bits { Lane, Side, below, first_bit, last_bit, nearest_bit }
import ./ids { Ids }
import ./internal/steps { Fate, Order, Step }

internal const slot_bits = 6
const lanes = 1 << slot_bits

// The most steps that a leaf can hold, since it has one gap more than it has steps.
internal const leaf_capacity = lanes - 1

// A leaf that's filled from its end takes this many steps, so it has room for some late ones.
internal const sealed_size = lanes * 7 / 10

// The list of items grows by this many at a time, since doubling would leave much of it unused.
const items_step = 4

internal type Leaf<Item: Owned + Copy, Time: Owned + Copy> {
  items: List<Item> = [],  // By rank.
  // A bit for each rank whose item is kept. It's in an array only so that it can be prefetched.
  kept: [u64; 1] = [0],
  // The lowest of `levels`.
  pub readonly lowest: Int = 0,
  // The slot that inserted each item, by rank. The lanes past the last rank mean nothing.
  slots: [u8; lanes] = [0; lanes],
  // The level at each gap, taking the first to be 0. The lanes past the last gap repeat its level.
  levels: [i8; lanes] = [0; lanes],
  pub readonly ids: Ids<Time, lanes>,  // By slot.
}

// What can be done at one slot. A new step takes the slot, and moves the later ones up.
internal type Edit<Item: Owned, Time: Owned> =
  | add_insertion(Entry<Item, Time>, Fate)
  | add_removal(Id<Time>)
  | remove
  | set_fate(Fate)

// What an edit did to a part of the history, which is all that the part above it has to know.
internal data Effect {
  rise: Int,           // This was added to the level at its last gap, and is 1, 0 or -1.
  moves_lowest: Bool,  // Whether it changed the lowest level, which it can only do by `rise`.
  has_new_least: Bool,
  has_new_greatest: Bool,
  // Whether the leaf is now full, or no more than a quarter full.
  is_unbalanced: Bool = false,
}

// `filler` is any time.
internal inline fn Leaf.new(filler: Time) -> Leaf<Item, Time> { Leaf { ids: Ids.new(filler) } }

// Makes room for about half of a leaf's steps to be insertions, as they are in a long history.
internal fn Leaf.reserve(edit self) {
  @items.reserve_exact((sealed_size / 2).round_up(items_step) + items_step)
}

internal inline fn Leaf.size(self) -> Size { @ids.size }

// The level at the last gap.
internal inline fn Leaf.rise(self) -> Int { Int(@levels[lanes - 1]) }

// The fate of the item that's inserted at this slot, or none if the step is a removal.
internal inline fn Leaf.fate(self, slot: Lane) -> Fate? {
  rise = @rise_at(slot)
  if rise < 0 { none } else if rise == 0 { :kept } else { :removed }
}

internal inline fn Leaf.item(self, slot: Lane) -> read Item { @items[@rank_of(slot)] }

internal inline fn Leaf.entry(self, slot: Lane) -> Entry<Item, Time> {
  Entry { id: @ids.get(slot), item: @item(slot) }
}

// Of the gaps at the lowest level, returns the first from this one on, or the last up to it.
internal inline fn Leaf.nearest_low(self, side: Side, gap: Lane) -> Lane? {
  lowest = i8(@lowest)
  lows = bitmask_x64(at => @levels[at] == lowest)
  nearest_bit(lows, side, gap)
}

// The least kept item, or the greatest removed one.
internal inline fn Leaf.closest(self, fate: Fate) -> read Item? {
  @items[try closest_rank(@ranks(fate), fate)]
}

// The slot of the least kept item, or the greatest removed one.
internal inline fn Leaf.pick(self, fate: Fate) -> Lane? {
  Int(@slots[try closest_rank(@ranks(fate), fate)])
}

// The slot of the least kept item before this gap, or the greatest removed one after it.
internal inline fn Leaf.pick_beside(self, fate: Fate, gap: Lane) -> Lane? {
  earlier = @ranks_before(gap)
  ranks = @ranks(fate) & if fate is :kept { earlier } else { ~earlier }
  Int(@slots[try closest_rank(ranks, fate)])
}

internal inline fn Leaf.least_entry(self) -> Entry<Item, Time>? {
  rank = try first_bit(@kept[0])
  Entry { id: @ids.get(@slots[rank]), item: @items[rank] }
}

// Adds the kept items to a list, least first.
internal inline fn Leaf.collect_kept(self, edit found: List<Entry<Item, Time>>) {
  var rest = @kept[0]
  while rest != 0 {
    rank = rest.trailing_zeros()
    found.push(Entry { id: @ids.get(@slots[rank]), item: @items[rank] })
    rest &= rest - 1
  }
}

internal simd fn Leaf.apply(
  edit self,
  slot: Lane,
  change: Edit<Item, Time>,
  order: Order<Item>,
) -> Effect {
  effect = match change {
    :add_insertion(entry, fate) => @add_insertion(slot, entry, fate, order)
    :add_removal(id) => @add_removal(slot, id)
    :remove => @remove(slot)
    :set_fate(fate) => return @flip(slot, @rank_of(slot), fate)
  }

  Effect { ..effect, is_unbalanced: not leaf_capacity / 4 < @size() < leaf_capacity }
}

// Marks the least kept item as removed. There has to be one.
internal inline fn Leaf.remove_least(edit self) -> Effect {
  rank = @kept[0].trailing_zeros()
  @flip(@slots[rank], rank, :removed)
}

// Gives this fate to the item at this slot and rank, which has to have the other.
inline fn Leaf.flip(edit self, slot: Lane, rank: Lane, fate: Fate) -> Effect {
  rise: i8 = if fate is :kept { -1 } else { 1 }
  var levels = copy @levels
  for gap in 0..lanes {
    levels[gap] += if u8(gap) > u8(slot) { rise } else { 0 }
  }

  @kept[0] ^= u64(1) << rank
  Effect {
    rise,
    moves_lowest: @set_levels(levels, rise),
    has_new_least: (@kept[0] & below(rank)) == 0,
    has_new_greatest: (@ranks(:removed) >> rank) <= 1,
  }
}

inline fn Leaf.add_removal(edit self, gap: Lane, id: Id<Time>) -> Effect {
  moves_lowest = @open_slot(gap, id, -1)
  Effect { rise: -1, moves_lowest, has_new_least: false, has_new_greatest: false }
}

inline fn Leaf.add_insertion(
  edit self,
  gap: Lane,
  take entry: Entry<Item, Time>,
  fate: Fate,
  order: Order<Item>,
) -> Effect {
  Entry { id, item } = take entry
  var rank: Lane = @items.partition_point(other => not order.before(item, other))
  while rank > 0 and @slots[rank - 1] >= gap and not order.before(@items[rank - 1], item) {
    rank -= 1
  }

  rise: i8 = if fate is :kept { 0 } else { 1 }
  moves_lowest = @open_slot(gap, id, rise)
  @rank_item(rank, gap, item, fate)
  @effect_of(rank, rise, moves_lowest)
}

// Adds a removal at the end.
internal inline fn Leaf.push_removal(edit self, id: Id<Time>) {
  slot = u8(@size())
  @ids.push(id)
  level = @levels[lanes - 1] - 1
  for gap in 0..lanes {
    @levels[gap] = if u8(gap) > slot { level } else { @levels[gap] }
  }

  @lowest = min(@lowest, level)
}

// Adds the insertion of a kept item at the end, which changes no level.
internal inline fn Leaf.push_insertion(
  edit self,
  take entry: Entry<Item, Time>,
  order: Order<Item>,
) {
  Entry { id, item } = take entry
  rank = @items.partition_point(other => not order.before(item, other))
  @rank_item(rank, @size(), item, :kept)
  @ids.push(id)
}

inline fn Leaf.rank_item(edit self, rank: Lane, slot: Lane, take item: Item, fate: Fate) {
  if @items.size % items_step == 0 { @items.reserve_exact(items_step) }
  @items.insert(rank, item)
  insert_lane(edit @slots, rank, u8(slot))
  @kept[0] += (@kept[0] & ~below(rank)) + (u64(fate is :kept) << rank)
}

inline fn Leaf.remove(edit self, slot: Lane) -> Effect {
  rise = -@rise_at(slot)
  var effect = Effect { rise, moves_lowest: false, has_new_least: false, has_new_greatest: false }
  if rise <= 0 {
    rank = @rank_of(slot)
    effect = @effect_of(rank, rise, false)
    @items.remove(rank)
    remove_lane(edit @slots, rank)
    @kept[0] = (@kept[0] & below(rank)) | ((@kept[0] >> 1) & ~below(rank))
  }

  @ids.remove(slot)
  for edit other in @slots {
    other = if other > u8(slot) { other - 1 } else { other }
  }

  var levels = copy @levels
  remove_lane(edit levels, slot)
  for gap in 0..lanes {
    levels[gap] += if u8(gap) >= u8(slot) { rise } else { 0 }
  }

  Effect { ..effect, moves_lowest: @set_levels(levels, rise) }
}

// Removes the steps after this gap, and returns them.
internal fn Leaf.split_off(edit self, gap: Lane) -> Leaf<Item, Time> {
  var later = Leaf<Item, Time> { ids: @ids.split_off(gap) }
  var earlier = Leaf<Item, Time> { ids: @ids }
  for rank, item in take @items.take() {
    slot = Int(@slots[rank])
    edit side = if slot < gap { earlier } else { later }
    side.slots[side.items.size] = u8(if slot < gap { slot } else { slot - gap })
    side.kept[0] |= ((@kept[0] >> rank) & 1) << side.items.size
    side.items.push(item)
  }

  for at in 0..lanes {
    earlier.levels[at] = @levels[min(at, gap)]
    later.levels[at] = @levels[min(gap + at, lanes - 1)] - @levels[gap]
    earlier.lowest = min(earlier.lowest, earlier.levels[at])
    later.lowest = min(later.lowest, later.levels[at])
  }

  self = earlier
  later
}

// Adds the steps of the leaf that follows this one. They have to fit.
internal fn Leaf.append(edit self, later: Leaf<Item, Time>, order: Order<Item>) {
  for slot in 0..later.size() {
    change: Edit<Item, Time> = match later.fate(slot) {
      some(fate) => :add_insertion(later.entry(slot), fate)
      none => :add_removal(later.ids.get(slot))
    }

    _ = @apply(@size(), change, order)
  }
}

internal spec fn Leaf.steps(self) -> [Step<Item, Id<Time>>] {
  range_list(0, @size()).map(slot => Step {
    label: @ids.get(slot),
    action: if @fate(slot) is some(fate) {
      :insertion(Frozen.of(@item(slot)), fate)
    } else {
      :removal
    },
  })
}

// Starts to load what a change of fate needs.
internal inline fn Leaf.prefetch_head(self) {
  @kept.prefetch(0)
  @slots.prefetch(0)
  @levels.prefetch(0)
}

// Starts to load the least kept entry, and the item after it.
internal inline fn Leaf.prefetch_least(self) {
  rank = first_bit(@kept[0]) else return
  @ids.prefetch_id(@slots[rank])
  @items.prefetch(rank)
  @items.prefetch(rank + 1)
}

internal inline fn Leaf.prefetch(self) {
  @prefetch_head()
  @ids.prefetch()
  for rank in 0..lanes / 2 by 4 { @items.prefetch(rank) }
}

inline fn Leaf.rise_at(self, slot: Lane) -> i8 { @levels[slot + 1] - @levels[slot] }

// A bit for each rank whose item has this fate.
inline fn Leaf.ranks(self, fate: Fate) -> u64 {
  if fate is :kept { @kept[0] } else { below(@items.size) & ~@kept[0] }
}

inline fn Leaf.ranks_before(self, gap: Lane) -> u64 { bitmask_x64(rank => @slots[rank] < u8(gap)) }

inline fn Leaf.rank_of(self, slot: Lane) -> Lane {
  bitmask_x64(rank => @slots[rank] == u8(slot)).trailing_zeros()
}

// The effect of adding or removing the item at this rank, which has to be there at the time.
inline fn Leaf.effect_of(self, rank: Lane, rise: Int, moves_lowest: Bool) -> Effect {
  Effect {
    rise,
    moves_lowest,
    has_new_least: @kept[0].trailing_zeros() == rank,
    has_new_greatest: (@ranks(:removed) >> rank) == 1,
  }
}

// Makes a slot for a step with this rise, and returns whether the lowest level changes.
inline fn Leaf.open_slot(edit self, gap: Lane, id: Id<Time>, rise: i8) -> Bool {
  require @size() < leaf_capacity

  size = u8(@size())
  for edit slot in @slots {
    slot = if u8(gap) <= slot < size { slot + 1 } else { slot }
  }

  @ids.insert(gap, id)
  var levels = copy @levels
  insert_lane(edit levels, gap, @levels[gap])
  for at in 0..lanes {
    levels[at] += if u8(at) > u8(gap) { rise } else { 0 }
  }

  @set_levels(levels, rise)
}

// Returns whether the lowest level changes. The new levels come from adding `rise` to some of the
// old.
inline fn Leaf.set_levels(edit self, levels: [i8; lanes], rise: i8) -> Bool {
  floor = i8(@lowest + min(rise, 0))
  lowest = floor + Int(bitmask_x64(gap => levels[gap] == floor) == 0)
  @levels = levels
  replace(edit @lowest, lowest) != lowest
}

inline fn closest_rank(ranks: u64, fate: Fate) -> Lane? {
  if fate is :kept { first_bit(ranks) } else { last_bit(ranks) }
}

// Puts a value in a lane, and moves the later lanes up by one. The last is dropped.
inline fn insert_lane<T: Plain>(edit bytes: [T; lanes], at: Lane, value: T) {
  var moved = [value; lanes]
  for lane in 0..lanes { moved[lane] = bytes[(lane + lanes - 1) % lanes] }
  for lane in 0..lanes {
    moved[lane] = if u8(lane) == u8(at) { value } else { moved[lane] }
  }

  for lane in 0..lanes {
    bytes[lane] = if u8(lane) >= u8(at) { moved[lane] } else { bytes[lane] }
  }
}

// Moves the lanes after this one down by one, and repeats the last.
inline fn remove_lane<T: Plain>(edit bytes: [T; lanes], at: Lane) {
  var moved = [bytes[0]; lanes]
  for lane in 0..lanes { moved[lane] = bytes[min(lane + 1, lanes - 1)] }
  for lane in 0..lanes {
    bytes[lane] = if u8(lane) >= u8(at) { moved[lane] } else { bytes[lane] }
  }
}
