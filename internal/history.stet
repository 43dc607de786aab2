// A history, and the three ways to amend it. Each changes the fate of at most one other item, and
// returns the entry that enters or leaves the present queue. If it would leave some removal facing
// an empty queue, it changes nothing and returns none.
//
// The method is from Demaine, Iacono and Langerman, "Retroactive data structures" (2007). No level
// is below 0, and both ends of the history are bridges. So the bridges in the tree, which has one
// end, are its lowest gaps, and the same goes for the tail, which has the other.
import cpu/simd512
import /retroqueue { Entry, Id }
import ./btree { Node, Pick, Place, closer, have_same_leaf, last_place, slot_of }
import ./leaf { Effect, Leaf, leaf_capacity, sealed_size }
import ./steps { Fate, Order, Step }

// The place of the tail's first step.
const tail_place: Place = last_place + 1

// Every call on one history has to pass the same order.
pub type History<Item: Owned + Copy, Time: Owned + Copy> {
  // The newest steps are outside the tree, so that one that's on time doesn't have to go through
  // it.
  tail: Box<Leaf<Item, Time>>,
  tree: Node<Item, Time> = :empty,
  // No id in the tree is after this one, and all those in the tail are. It's none if there's no
  // tree.
  bound: Id<Time>? = none,
  least_in_tree: Least<Item, Time>? = none,
  // How many more items can leave the tree before it's worth prefetching again.
  prefetched: Int = 0,
}

// A copy of the tree's least kept entry, and its place.
type Least<Item: Owned, Time: Owned> { place: Place, entry: Entry<Item, Time> }

// `filler` is any time.
pub fn History.new(filler: Time) -> History<Item, Time> {
  History { tail: Box.of(Leaf.new(filler)) }
}

// The gap after all the steps whose times aren't after this one.
pub inline fn History.gap_after(self, time: Time, order: Order<Time>) -> Place {
  size = @tail.size()
  if size > 0 and not order.before(time, @tail.ids.time(size - 1)) { return tail_place + size }
  if @bound is some(bound) and order.before(time, bound.time) {
    return @tree.gap_after(time, order)
  }

  tail_place + @tail.ids.count_until(time, order)
}

pub inline fn History.find(self, id: Id<Time>, order: Order<Time>) -> Place? {
  if @tail.ids.find(id, order) is some(slot) { return tail_place + slot }
  if @tree is :empty { none } else { @tree.find(id, order) }
}

// The fate of the item that's inserted at this place, or none if the step is a removal.
pub inline fn History.fate(self, place: Place) -> Fate? { @leaf_at(place).fate(slot_of(place)) }

pub inline fn History.least_kept(self, order: Order<Item>) -> Entry<Item, Time>? {
  slot = @tail.pick(:kept) else return @least_in_tree?.entry
  item = @tail.closest(:kept) else panic("the tail has a kept item")
  if @least_in_tree is some(least) and not order.before(item, least.entry.item) {
    return least.entry
  }

  Entry { id: @tail.ids.get(slot), item }
}

// Lists the kept items, with equal ones in the history's order.
pub fn History.collect_kept(self, edit found: List<Entry<Item, Time>>) {
  @tree.collect_kept(edit found)
  @tail.collect_kept(edit found)
}

pub inline fn History.add_insertion(
  edit self,
  gap: Place,
  take entry: Entry<Item, Time>,
  order: Order<Item>,
) -> Entry<Item, Time> {
  if gap != tail_place + @tail.size()
      and not @is_above_all_removed(entry.item, order)
      and @next_to_enter(gap, order) is some(rival)
      and outlasts(rival, entry.item, gap, order) {
    spared = @set_fate(rival.place, :kept, order)
    @edit_leaf(gap, order, (edit leaf) => leaf.add_insertion(slot_of(gap), entry, :removed, order))
    return spared
  }

  @edit_leaf(gap, order, (edit leaf) => leaf.add_insertion(slot_of(gap), entry, :kept, order))
  entry
}

pub inline fn History.add_removal(
  edit self,
  gap: Place,
  id: Id<Time>,
  order: Order<Item>,
) -> Entry<Item, Time>? {
  taken = @set_fate((try @next_to_leave(gap, order)).place, :removed, order)
  @edit_leaf(gap, order, (edit leaf) => leaf.add_removal(slot_of(gap), id))
  taken
}

// `fate` is that of the step at this place.
pub inline fn History.withdraw(
  edit self,
  place: Place,
  fate: Fate?,
  order: Order<Item>,
) -> Entry<Item, Time>? {
  changed = match fate {
    some(:kept) => @leaf_at(place).entry(slot_of(place))
    // If the withdrawn item had been removed, another is taken in its place.
    some(:removed) => @set_fate((try @next_to_leave(place + 1, order)).place, :removed, order)
    none => {
      spared = @next_to_enter(place, order) else panic("a removal takes an item")
      @set_fate(spared.place, :kept, order)
    }
  }

  @edit_leaf(place, order, (edit leaf) => leaf.remove(slot_of(place)))
  changed
}

// The item that would be spared if there were one removal fewer at this gap. It's the greatest
// removed item that's inserted after the last bridge.
inline fn History.next_to_enter(self, gap: Place, order: Order<Item>) -> Pick<Item>? {
  if gap >= tail_place and @tail.nearest_low(:earlier, slot_of(gap)) is some(bridge) {
    return @pick_in_tail(:removed, bridge)
  }

  bridge = @tree.nearest_low(:earlier, min(gap, last_place)) else panic("the start is a bridge")
  closer(:removed, @tree.pick_beside(:removed, bridge, order), @pick_in_tail(:removed, 0), order)
}

// The item that would leave if there were one more removal at this gap. It's the least kept item
// that's inserted before the next bridge. If there's none, the queue is empty at that bridge.
inline fn History.next_to_leave(self, gap: Place, order: Order<Item>) -> Pick<Item>? {
  if gap < tail_place and @tree.nearest_low(:later, gap) is some(bridge) {
    return @tree.pick_beside(:kept, bridge, order)
  }

  bridge =
    @tail.nearest_low(:later, slot_of(max(gap, tail_place))) else panic("the end is a bridge")
  in_tail = @pick_in_tail(:kept, bridge)
  least = @least_in_tree else return in_tail
  if in_tail is some(pick) and order.before(pick.item, least.entry.item) { return pick }
  Pick { place: least.place, item: least.entry.item }
}

// If this is true the item is kept wherever it's inserted, so there's no need to find a bridge.
inline fn History.is_above_all_removed(self, item: Item, order: Order<Item>) -> Bool {
  (@tree.closest(:removed) is not some(in_tree) or order.before(in_tree, item))
    and (@tail.closest(:removed) is not some(in_tail) or order.before(in_tail, item))
}

inline fn History.pick_in_tail(self, fate: Fate, gap: Int) -> Pick<Item>? {
  slot = try @tail.pick_beside(fate, gap)
  Pick { place: tail_place + slot, item: @tail.item(slot) }
}

// Whether a recorded item would be removed after a new one that's inserted at this gap.
inline fn outlasts<Item: Owned>(
  rival: Pick<Item>,
  item: Item,
  gap: Place,
  order: Order<Item>,
) -> Bool {
  if rival.place < gap {
    order.before(item, rival.item)
  } else {
    not order.before(rival.item, item)
  }
}

inline fn History.leaf_at(self, place: Place) -> read Leaf<Item, Time> {
  if place >= tail_place { @tail.value } else { @tree.leaf_at(place) }
}

// Gives this fate to the item that's inserted at this place, and returns its entry.
inline fn History.set_fate(
  edit self,
  place: Place,
  fate: Fate,
  order: Order<Item>,
) -> Entry<Item, Time> {
  slot = slot_of(place)
  if place >= tail_place {
    _ = @tail.set_fate(slot, fate)
    return @tail.entry(slot)
  }

  entry = if @least_in_tree is some(least) and least.place == place {
    least.entry
  } else {
    @tree.leaf_at(place).entry(slot)
  }

  effect = @tree.edit_leaf(place, order, (edit leaf) => leaf.set_fate(slot, fate))
  if effect.has_new_least { @find_least_in_tree() }
  if fate is :removed {
    @prefetched -= 1
    if @prefetched <= 0
        and @least_in_tree is some(next)
        and not order.before(entry.item, next.entry.item) {
      @prefetched = @tree.prefetch_ties(order)
    }
  }

  entry
}

// Adds or removes a step in the leaf at this place.
inline fn History.edit_leaf(
  edit self,
  place: Place,
  order: Order<Item>,
  change: fn(edit Leaf<Item, Time>) -> Effect,
) {
  if place >= tail_place {
    _ = change(edit @tail.value)
    if @tail.size() == sealed_size { @seal_tail(order) }
    return
  }

  var size = 0
  effect = @tree.edit_leaf(place, order, (edit leaf) => {
    effect = change(edit leaf)
    size = leaf.size()
    effect
  })

  is_unbalanced = not leaf_capacity / 4 < size < leaf_capacity
  if is_unbalanced {
    @tree.rebalance(place, order)
    if @tree is :empty { @bound = none }
  }

  may_have_moved =
    is_unbalanced or (@least_in_tree is some(least) and have_same_leaf(least.place, place))
  if effect.has_new_least or may_have_moved { @find_least_in_tree() }
}

// Moves the tail into the tree.
simd fn History.seal_tail(edit self, order: Order<Item>) {
  simd512.enable()
  last = @tail.ids.get(sealed_size - 1)
  sealed = replace(edit @tail, Box.of(Leaf.new(last.time)))
  @tail.reserve()
  @tree.push(sealed, @bound else last, order)
  @bound = last
  @find_least_in_tree()
}

simd fn History.find_least_in_tree(edit self) {
  simd512.enable()
  if @tree.closest(:kept) is none {
    @least_in_tree = none
    return
  }

  (place, leaf) = @tree.find_closest(:kept)
  @least_in_tree = Least { place, entry: leaf.entry(slot_of(place)) }
}

// The steps that a history holds, in order.
pub spec fn History.steps(self) -> [Step<Item, Id<Time>>] { @tree.steps() + @tail.steps() }
