// A history, and the three ways to amend it. Each changes the fate of at most one other item, and
// returns the entry that enters or leaves the present queue. If it would leave some removal facing
// an empty queue, it changes nothing and returns none.
//
// The method is from Demaine, Iacono and Langerman, "Retroactive data structures" (2007). No level
// is below 0, and both ends of the history are bridges. So the bridges in the tree, which has one
// end, are its lowest gaps, and the same goes for the tail, which has the other.
import cpu/simd512
import ./retroqueue { Entry, Id }
import ./btree { Node, Pick, Place, closer, last_place, slot_of }
import ./leaf { Edit, Leaf, sealed_size }
import ./internal/steps { Fate, Order, Step }

// The place of the tail's first step.
const tail_place: Place = last_place + 1

// Every call on one history has to pass the same order.
internal type History<Item: Owned + Copy, Time: Owned + Copy> {
  // The newest steps are outside the tree, so that one that's on time doesn't have to go through
  // it.
  tail: Box<Leaf<Item, Time>>,
  tree: Node<Item, Time> = :empty,
  // No id in the tree is after this one, and all those in the tail are. It's none if there's no
  // tree.
  bound: Id<Time>? = none,
  least_in_tree: Entry<Item, Time>? = none,  // This is a copy.
  // How many more tied items can leave the tree before it's worth prefetching again.
  prefetched: Size = 0,
}

// `filler` is any time.
internal fn History.new(filler: Time) -> History<Item, Time> {
  History { tail: Box.of(Leaf.new(filler)) }
}

// Whether no step has a later time than this.
internal inline fn History.is_newest(self, time: Time, order: Order<Time>) -> Bool {
  if @tail.size() > 0 {
    return not order.before(time, @tail.ids.time(@tail.size() - 1))
  }

  @bound is not some(bound) or not order.before(time, bound.time)
}

// The gap after all the steps whose times aren't after this one.
internal inline fn History.gap_after(self, time: Time, order: Order<Time>) -> Place {
  if @bound is some(bound) and order.before(time, bound.time) {
    return @tree.gap_after(time, order)
  }

  tail_place + @tail.ids.count_until(time, order)
}

internal inline fn History.find(self, id: Id<Time>, order: Order<Time>) -> Place? {
  if @tail.ids.find(id, order) is some(slot) { return tail_place + slot }
  if @tree is :empty { none } else { @tree.find(id, order) }
}

// The fate of the item that's inserted at this place, or none if the step is a removal.
internal inline fn History.fate(self, place: Place) -> Fate? {
  @leaf_at(place).fate(slot_of(place))
}

internal inline fn History.least_kept(self, order: Order<Item>) -> Entry<Item, Time>? {
  if @is_least_in_tail(order) { @tail.least_entry() } else { @least_in_tree }
}

inline fn History.is_least_in_tail(self, order: Order<Item>) -> Bool {
  @tail.closest(:kept) is some(item)
    and (@least_in_tree is not some(least) or order.before(item, least.item))
}

// Lists the kept items, with equal ones in the history's order.
internal fn History.collect_kept(self, edit found: List<Entry<Item, Time>>, order: Order<Item>) {
  @tree.collect_kept(edit found, order)
  @tail.collect_kept(edit found)
}

// Adds an insertion at the end, where it's always kept.
internal inline fn History.push_insertion(
  edit self,
  take entry: Entry<Item, Time>,
  order: Order<Item>,
) {
  @tail.push_insertion(entry, order)
  if @tail.size() == sealed_size { @seal_tail(order) }
}

// Adds a removal at the end, where it takes the least kept item.
internal inline fn History.push_removal(
  edit self,
  id: Id<Time>,
  order: Order<Item>,
) -> Entry<Item, Time>? {
  taken = if @is_least_in_tail(order) {
    least = try @tail.least_entry()
    _ = @tail.remove_least(order)
    least
  } else {
    try @remove_least_in_tree(order)
  }

  @tail.push_removal(id, order)
  if @tail.size() == sealed_size { @seal_tail(order) }
  taken
}

internal inline fn History.add_insertion(
  edit self,
  gap: Place,
  take entry: Entry<Item, Time>,
  order: Order<Item>,
) -> Entry<Item, Time> {
  spared: Entry<Item, Time>? = if not @is_above_all_removed(entry.item, order)
      and @next_to_enter(gap, order) is some(rival)
      and outlasts(rival, entry.item, gap, order) {
    @set_fate(rival.place, :kept, order)
  } else {
    none
  }

  fate: Fate = if spared is none { :kept } else { :removed }
  @apply(gap, :add_insertion(entry, fate), order)
  spared else entry
}

internal inline fn History.add_removal(
  edit self,
  gap: Place,
  id: Id<Time>,
  order: Order<Item>,
) -> Entry<Item, Time>? {
  taken = try @remove_next(gap, order)
  @apply(gap, :add_removal(id), order)
  taken
}

// `fate` is that of the step at this place.
internal inline fn History.withdraw(
  edit self,
  place: Place,
  fate: Fate?,
  order: Order<Item>,
) -> Entry<Item, Time>? {
  changed = match fate {
    some(:kept) => @leaf_at(place).entry(slot_of(place))
    // If the withdrawn item had been removed, another is taken in its place.
    some(:removed) => try @remove_next(place + 1, order)
    none => {
      spared = @next_to_enter(place, order) else panic("a removal takes an item")
      @set_fate(spared.place, :kept, order)
    }
  }

  @apply(place, :remove, order)
  changed
}

// The item that would be spared if there were one removal fewer at this gap. It's the greatest
// removed item that's inserted after the last bridge.
inline fn History.next_to_enter(self, gap: Place, order: Order<Item>) -> Pick<Item>? {
  if gap >= tail_place and @tail.nearest_low(:earlier, slot_of(gap)) is some(bridge) {
    return @pick_in_tail(:removed, bridge, order)
  }

  bridge =
    @tree.nearest_low(:earlier, min(gap, last_place), order) else panic("the start is a bridge")
  closer(
    :removed,
    @tree.pick_beside(:removed, bridge, order),
    @pick_in_tail(:removed, 0, order),
    order,
  )
}

// Marks as removed the item that would leave if there were one more removal at this gap. It's the
// least kept item that's inserted before the next bridge. If there's none, the queue is empty
// there.
inline fn History.remove_next(edit self, gap: Place, order: Order<Item>) -> Entry<Item, Time>? {
  if gap < tail_place and @tree.nearest_low(:later, gap, order) is some(bridge) {
    return @set_fate((try @tree.pick_beside(:kept, bridge, order)).place, :removed, order)
  }

  bridge =
    @tail.nearest_low(:later, slot_of(max(gap, tail_place))) else panic("the end is a bridge")
  if @pick_in_tail(:kept, bridge, order) is some(pick)
      and (@least_in_tree is not some(least) or order.before(pick.item, least.item)) {
    return @set_fate(pick.place, :removed, order)
  }

  @remove_least_in_tree(order)
}

// Of two equal items, a kept one is always later in the history than a removed one. So unless the
// least kept item is less than some removed one, it becomes the greatest of them.
inline fn History.remove_least_in_tree(edit self, order: Order<Item>) -> Entry<Item, Time>? {
  least = try @least_in_tree.take()
  if @tree.closest(:removed, order) is some(greatest) and order.before(least.item, greatest) {
    return @set_fate(@tree.closest_place(:kept, order), :removed, order)
  }

  _ = @tree.remove_least(least.item, order)
  @least_in_tree = @tree.least_entry()
  if @least_in_tree is some(next) and not order.before(least.item, next.item) {
    @prefetched = if @prefetched > 1 { @prefetched - 1 } else { @tree.prefetch_ties(order) }
  }

  least
}

// If this is true the item is kept wherever it's inserted, so there's no need to find a bridge.
inline fn History.is_above_all_removed(self, item: Item, order: Order<Item>) -> Bool {
  (@tree.closest(:removed, order) is not some(in_tree) or order.before(in_tree, item))
    and (@tail.closest(:removed) is not some(in_tail) or order.before(in_tail, item))
}

inline fn History.pick_in_tail(self, fate: Fate, gap: Int, order: Order<Item>) -> Pick<Item>? {
  slot = try @tail.pick_beside(fate, gap, order)
  Pick { place: tail_place + slot, item: @tail.item(slot) }
}

// Whether a recorded item would be removed after a new one that's inserted at this gap.
inline fn outlasts<Item: Owned>(
  rival: Pick<Item>,
  item: Item,
  gap: Place,
  order: Order<Item>,
) -> Bool {
  if rival.place < gap {
    order.before(item, rival.item)
  } else {
    not order.before(rival.item, item)
  }
}

inline fn History.leaf_at(self, place: Place) -> read Leaf<Item, Time> {
  if place >= tail_place { @tail.value } else { @tree.leaf_at(place) }
}

// Gives this fate to the item that's inserted at this place, and returns its entry.
simd fn History.set_fate(
  edit self,
  place: Place,
  fate: Fate,
  order: Order<Item>,
) -> Entry<Item, Time> {
  simd512.enable()
  entry = @leaf_at(place).entry(slot_of(place))
  @apply(place, :set_fate(fate), order)
  entry
}

inline fn History.apply(edit self, place: Place, change: Edit<Item, Time>, order: Order<Item>) {
  if place >= tail_place {
    _ = @tail.apply(slot_of(place), change, order)
    if @tail.size() == sealed_size { @seal_tail(order) }
    return
  }

  effect = @tree.apply(place, change, order)
  if effect.is_unbalanced {
    @tree.rebalance(place, order)
    if @tree is :empty { @bound = none }
  }

  if effect.has_new_least or effect.is_unbalanced { @least_in_tree = @tree.least_entry() }
}

// Moves the tail into the tree.
simd fn History.seal_tail(edit self, order: Order<Item>) {
  simd512.enable()
  last = @tail.ids.get(sealed_size - 1)
  sealed = replace(edit @tail, Box.of(Leaf.new(last.time)))
  @tail.reserve()
  @tree.push(sealed, @bound else last, order)
  @bound = last
  @least_in_tree = @tree.least_entry()
}

// The steps that a history holds, in order.
internal spec fn History.steps(self) -> [Step<Item, Id<Time>>] { @tree.steps() + @tail.steps() }
