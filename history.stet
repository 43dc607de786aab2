// A history, and what a queue does with it. It's amended by adding an insertion or a removal, or by
// withdrawing either. Each of those changes the fate of at most one other item, and returns the
// entry that enters or leaves the present queue. If it would leave some removal facing an empty
// queue, it changes nothing and returns none.
//
// It also forgets, by dropping a pair of operations that no present item depends on, and finds
// where the queue next runs empty, which tells what's in the way of an amendment.
//
// The method is from Demaine, Iacono and Langerman, "Retroactive data structures" (2007). No level
// is below 0, and both ends of the history are bridges. So the bridges in the tree, which has one
// end, are its lowest gaps, and the same goes for the tail, which has the other.

part proofs/history

import cpu/simd512
import ./btree {
  Node, Pick, Place, Span, belongs_at, closer, is_in_order, is_unused, last_place, owns_serial,
  precedes_in_turn, slot_of,
}
import ./ids { comes_before, precedes }
import ./internal/bits { Lane }
import ./internal/local { Entry, Id, Serial }
import ./internal/steps { Fate, Order, Step, goes_first, has_fate, inserted, is_closer, refated }
import ./leaf { Edit, Leaf, sealed_size }
import ./limits { history_is_full }
import ./proofs/method/amendments {
  is_consistent, is_level, is_taken, is_taken_at, outlasts_all, settles,
}
import ./proofs/method/exchange
import ./proofs/method/levels { first_bridge, is_lowest, last_bridge, level }
import ./proofs/method/pairs { falls_short, is_pair_withdrawn, partner }
import ./proofs/method/replay { keeps_one_more, present, starves }
import ./proofs/method/runs {
  has_entry, has_item, has_label, is_listing, is_nearest, is_part, is_pick, lacks, levels_in_part,
  never_meets, outdoes, pick_in_part, pick_of_both,
}
import ./proofs/method/settled { is_fair }

// The place of the tail's first step.
const tail_place: Place = last_place + 1

// Every call on one history has to pass the same order.
internal type History<Item: Owned + Copy, Time: Owned + Copy> {
  // The newest steps are outside the tree, so that one that's on time doesn't have to go through
  // it.
  tail: Box<Leaf<Item, Time>>,
  tree: Node<Item, Time> = :empty,
  // No id in the tree is after this one, and all those in the tail are. It's none if there's no
  // tree.
  bound: Id<Time>? = none,
  least_in_tree: Entry<Item, Time>? = none,  // This is a copy.
  // How many more tied items can leave the tree before it's worth prefetching again.
  prefetched: Size = 0,
}

// `filler` is any time.
internal fn History.new(filler: Time) -> History<Item, Time> {
  claim result.steps().size == 0 and every order: Order<Item> { result.is_sound(order) }
  claim every order: Order<Time> {
    every limit: Serial {
      if order.is_valid() { result.is_bounded(limit, order) }
    }
  }

  History { tail: Box.of(Leaf.new(filler)) }
}

// Whether no step has a later time than this.
internal inline fn History.is_newest(self, time: Time, order: Order<Time>) -> Bool {
  claim never panics
  claim if result { @is_gap_after(@end(), time, order) }

  if @tail.size() > 0 {
    return not order.before(time, @tail.ids.time(@tail.size() - 1))
  }

  @bound is not some(bound) or not order.before(time, bound.time)
}

// The gap after all the steps whose times aren't after this one.
internal inline fn History.gap_after(self, time: Time, order: Order<Time>) -> Place {
  proved require @is_shaped()
  claim never panics
  claim @is_gap_after(result, time, order)

  if @bound is some(bound) and order.before(time, bound.time) {
    return @tree.gap_after(time, order)
  }

  tail_place + @tail.ids.count_until(time, order)
}

// The gap where a step with this id belongs.
internal inline fn History.gap_of(self, id: Id<Time>, order: Order<Time>) -> Place {
  proved require @is_shaped()
  claim never panics except ["deep recursion"]
  claim @has_gap(result) and @is_gap_of(result, id, order)

  place = if @bound is some(bound)
      and not comes_before(bound.time, bound.serial, id.time, id.serial, order) {
    @tree.gap_of(id, order)
  } else {
    tail_place + @tail.ids.count_before(id, order)
  }

  proof gap_in_history(self, place, id, order)
  place
}

internal inline fn History.find(self, id: Id<Time>, order: Order<Time>) -> Place? {
  proved require @is_shaped()
  claim never panics
  claim if result is some(place) {
    @has_step(place) and @steps().get(@position(place))?.label.serial == id.serial
  } else {
    not @must_find(id, order)
  }

  proof if @must_find(id, order) { is_in_either(self, id, order) }
  if @tail.ids.find(id, order) is some(slot) { return tail_place + slot }

  if @tree is :empty { return none }
  place = try @tree.find(id, order)
  place
}

// The fate of the item that's inserted at this place, or none if the step is a removal.
internal inline fn History.fate(self, place: Place) -> Fate? {
  proved require @is_shaped() and @has_step(place)
  claim never panics
  claim if result is some(fate) {
    has_fate(@steps(), @position(place), fate)
  } else {
    @steps().get(@position(place))?.action is some(:removal)
  }

  @leaf_at(place).fate(slot_of(place))
}

internal inline fn History.least_kept(self, order: Order<Item>) -> Entry<Item, Time>? {
  proved require @is_sound(order)
  claim never panics
  claim if result is some(entry) {
    any at in 0..@steps().size {
      is_pick(@steps(), :kept, 0, @steps().size, at, order) and has_entry(@steps(), at, entry)
    }
  } else {
    lacks(@steps(), :kept, 0, @steps().size)
  }

  proof least_of_both(self, order)

  if @is_least_in_tail(order) { @tail.least_entry() } else { @least_in_tree }
}

inline fn History.is_least_in_tail(self, order: Order<Item>) -> Bool {
  proved require @is_sound(order)
  claim result == @has_least_in_tail(order)

  @tail.closest(:kept) is some(item)
    and (@least_in_tree is not some(least) or order.before(item, least.item))
}

// The first gap from this one on where the queue is empty, if there is one. That's the next bridge,
// unless a kept item is inserted before it.
internal inline fn History.next_empty(self, gap: Place, order: Order<Item>) -> Place? {
  spec all = @steps()
  spec to = first_bridge(all, @position(gap))

  proved require @is_sound(order) and is_level(all) and @has_gap(gap)
  claim never panics except ["deep recursion"]
  claim (result is not none) == lacks(all, :kept, 0, to)
  claim if result is some(empty) {
    if empty == gap {
      to == @position(gap)
    } else {
      empty > 0 and @has_step(empty - 1) and @position(gap) <= @position(empty - 1) == to - 1
    }
  }

  proof located(self, gap)
  if gap < tail_place and @tree.nearest_low(:later, gap, order) is some(bridge) {
    proof first_bridge_in_tree(self, @position(gap), @tree.position(bridge), order)
    proof if bridge != gap { btree.next_place(@tree, bridge - 1) }
    place = @tree.pick_beside(:kept, bridge, order)?.place
    proof pick_in_part(@tree.steps(), all, 0, :kept, 0, to, @tree.position(place else 0), order)
    return if place is none { bridge } else { none }
  }

  found = @tail.nearest_low(:later, slot_of(max(gap, tail_place)))
  proof first_bridge_in_tail(self, gap, found, order)
  proof if gap < tail_place { no_bridge_in_tree(self, @position(gap), order) }
  bridge = found else panic("the end is a bridge")
  proof best_of_each(self, :kept, order)
  if @least_in_tree is not none or @pick_in_tail(:kept, bridge, order) is not none { return none }
  tail_place + bridge
}

internal inline fn History.id(self, place: Place) -> Id<Time> {
  proved require @is_shaped() and @has_step(place)
  claim never panics
  claim identical(some(result), @steps().get(@position(place))?.label)

  @leaf_at(place).ids.get(slot_of(place))
}

// Lists the kept items, with equal ones in the history's order.
internal fn History.collect_kept(self, edit found: List<Entry<Item, Time>>, order: Order<Item>) {
  proved require @is_sound(order) and found.is_empty()
  claim is_listing(found, @steps(), order)

  @tree.collect_kept(edit found, order)
  @tail.collect_kept(edit found)
  proof {
    btree.tree_is_listed(@tree, order)
    leaf.leaf_is_listed(@tail.value, order)
    runs.listings_join(
      @tree.kept_entries(),
      @tree.steps(),
      @tail.kept_entries(),
      @tail.steps(),
      order,
    )
  }
}

// Adds an insertion at the end, where it's always kept.
internal inline fn History.push_insertion(
  edit self,
  take entry: Entry<Item, Time>,
  order: Order<Item>,
) {
  spec was = (old self).steps()

  proved require @is_sound(order) and is_consistent(was, order)
  claim never panics except ["deep recursion", history_is_full]
  claim @is_sound(order) and @stays_bounded(old self, (old self).end(), (old entry).id)
  claim settles(@steps(), inserted(was, was.size, (old entry).step()), order)
  claim keeps_one_more(@steps(), was, (old entry).step())

  spec change: Edit<Item, Time> = :add_insertion(entry, :kept)
  proof amendments.item_is_kept(was, was.size, entry, order)
  proof edited(self, @end(), change)
  @tail.push_insertion(entry, order)
  proof tail_stays_bounded(old self, self, (old self).end(), change)
  if @tail.size() == sealed_size { @seal_tail(order) }
}

// Adds a removal at the end, where it takes the least kept item.
internal inline fn History.push_removal(
  edit self,
  id: Id<Time>,
  order: Order<Item>,
) -> Entry<Item, Time>? {
  spec was = (old self).steps()
  spec amended = inserted(was, was.size, Step<Item, Id<Time>> { label: id, action: :removal })

  proved require @is_sound(order) and is_consistent(was, order)
  claim never panics except ["deep recursion", history_is_full]
  claim if result is some(left) {
    @is_sound(order)
      and @stays_bounded(old self, (old self).end(), id)
      and settles(@steps(), amended, order)
      and keeps_one_more(was, @steps(), left.step())
  } else {
    identical(self, old self) and if order.is_valid() { starves(amended, amended.size, order) }
  }

  taken = @remove_least(order) else {
    proof if order.is_valid() {
      exchange.new_removal_starves(was, was.size, amended[was.size], order)
    }

    return none
  }

  spec marked = self
  proof amendments.removal_takes(was, @steps(), was.size, id, taken, order)
  @push_to_tail(id, order)
  proof bounds_last(old self, marked, self, marked.end(), id)
  taken
}

inline fn History.push_to_tail(edit self, removal: Id<Time>, order: Order<Item>) {
  spec was = (old self).steps()

  proved require @is_sound(order)
  claim never panics except ["deep recursion", history_is_full]
  claim @is_sound(order) and @stays_bounded(old self, (old self).end(), removal)
  claim identical(
    @steps(),
    inserted(was, was.size, Step<Item, Id<Time>> { label: removal, action: :removal }),
  )

  proof edited(self, @end(), :add_removal(removal))
  @tail.push_removal(removal, order)
  proof tail_stays_bounded(old self, self, (old self).end(), :add_removal(removal))
  if @tail.size() == sealed_size { @seal_tail(order) }
}

// Marks the least kept item as removed.
inline fn History.remove_least(edit self, order: Order<Item>) -> Entry<Item, Time>? {
  proved require @is_sound(order) and is_consistent(@steps(), order)
  claim never panics except ["deep recursion", history_is_full]
  claim @has_taken(old self, result, (old self).steps().size, order)

  proof least_of_both(self, order)
  if not @is_least_in_tail(order) { return @remove_least_in_tree(order) }
  least = try @tail.least_entry()
  spec place = tail_place + @tail.best_slot(:kept)
  proof best_of_each(self, :kept, order)
  proof edited(self, place, :set_fate(:removed))
  _ = @tail.remove_least(order)
  proof tail_stays_bounded(old self, self, place, :set_fate(:removed))
  prove is_taken_at((old self).steps(), @steps(), @steps().size, @position(place), least, order)
  least
}

internal inline fn History.add_insertion(
  edit self,
  gap: Place,
  take entry: Entry<Item, Time>,
  order: Order<Item>,
) -> Entry<Item, Time> {
  spec was = (old self).steps()
  spec at = (old self).position(gap)

  proved require @is_sound(order) and is_consistent(was, order) and @has_gap(gap)
  claim never panics except ["deep recursion", history_is_full]
  claim @is_sound(order) and @stays_bounded(old self, gap, (old entry).id)
  claim settles(@steps(), inserted(was, at, (old entry).step()), order)
  claim keeps_one_more(@steps(), was, result.step())

  proof located(self, gap)
  spared: Entry<Item, Time>? = if @spared_by(entry.item, gap, order) is some(place) {
    other = @set_fate(place, :kept, order)
    proof place_lasts(old self, self, gap)
    proof amendments.item_spares(was, at, entry, (old self).position(place), other, order)
    other
  } else {
    proof amendments.item_is_kept(was, at, entry, order)
    none
  }

  spec marked = self
  fate: Fate = if spared is none { :kept } else { :removed }
  @apply(gap, :add_insertion(entry, fate), order)
  proof bounds_last(old self, marked, self, gap, entry.id)
  spared else entry
}

// The place of the item that a new one at this gap would be removed in place of, if there is one.
inline fn History.spared_by(self, item: Item, gap: Place, order: Order<Item>) -> Place? {
  spec all = @steps()
  spec at = @position(gap)
  spec bridge = last_bridge(all, at)

  proved require @is_sound(order) and is_level(all) and @has_gap(gap)
  claim never panics except ["deep recursion"]
  claim if result is some(place) {
    @has_step(place)
      and is_pick(all, :removed, bridge, all.size, @position(place), order)
      and if order.is_valid() and all[@position(place)].action is :insertion(rival, _) {
        not is_closer(:removed, item, at - 1, rival.value, @position(place), order)
      }
  } else {
    outlasts_all(all, bridge, at, item, order)
  }

  if @is_above_all_removed(item, order) { return none }
  greatest = @next_to_enter(gap, order)
  if greatest is some(rival) {
    prove (rival.place < gap) == (@position(rival.place) < at) by {
      located(self, gap)
      if max(gap, rival.place) < tail_place { btree.places_are_in_order(@tree, rival.place, gap) }
    }

    if outlasts(rival, item, gap, order) { return rival.place }
  }

  // An item that outlasts the greatest removed one outlasts them all.
  proof amendments.outlasts_greatest(
    all,
    bridge,
    at,
    item,
    @position(greatest?.place else 0),
    order,
  )
  none
}

internal inline fn History.add_removal(
  edit self,
  gap: Place,
  id: Id<Time>,
  order: Order<Item>,
) -> Entry<Item, Time>? {
  spec was = (old self).steps()
  spec amended =
    inserted(was, (old self).position(gap), Step<Item, Id<Time>> { label: id, action: :removal })

  proved require @is_sound(order) and is_consistent(was, order) and @has_gap(gap)
  claim never panics except ["deep recursion", history_is_full]
  claim if result is some(left) {
    @is_sound(order)
      and @stays_bounded(old self, gap, id)
      and settles(@steps(), amended, order)
      and keeps_one_more(was, @steps(), left.step())
  } else {
    identical(self, old self) and if order.is_valid() { starves(amended, amended.size, order) }
  }

  spec at = @position(gap)
  proof located(self, gap)
  taken = @remove_next(gap, order) else {
    proof if order.is_valid() { exchange.new_removal_starves(was, at, amended[at], order) }
    return none
  }

  spec marked = self
  proof place_lasts(old self, marked, gap)
  proof amendments.removal_takes(was, @steps(), at, id, taken, order)
  @apply(gap, :add_removal(id), order)
  proof bounds_last(old self, marked, self, gap, id)
  taken
}

// `fate` is that of the step at this place.
internal inline fn History.withdraw(
  edit self,
  place: Place,
  fate: Fate?,
  order: Order<Item>,
) -> Entry<Item, Time>? {
  spec was = (old self).steps()
  spec at = (old self).position(place)

  proved require @is_sound(order)
    and is_consistent(was, order)
    and @has_step(place)
    and 0 <= at < was.size
  proved require if fate is some(own) { has_fate(was, at, own) } else { was[at].action is :removal }
  claim never panics except ["deep recursion", history_is_full]
  claim if result is some(changed) {
    @is_sound(order)
      and @stays_bounded(old self, place, none)
      and settles(@steps(), was.without(at), order)
      and if fate is none {
        keeps_one_more(@steps(), was, changed.step())
      } else {
        keeps_one_more(was, @steps(), changed.step())
      }
  } else {
    identical(self, old self)
      and if order.is_valid() { starves(was.without(at), was.size - 1, order) }
  }

  changed = match fate {
    some(:kept) => {
      own = @entry(place)
      proof amendments.item_leaves(was, at, own, order)
      own
    }
    // If the withdrawn item had been removed, another is taken in its place.
    some(:removed) => {
      proof if place < tail_place { btree.next_place(@tree, place) }
      taken = @remove_next(place + 1, order) else {
        proof if order.is_valid() { exchange.withdrawn_item_starves(was, at, order) }
        return none
      }

      proof amendments.item_is_replaced(was, @steps(), at, taken, order)
      taken
    }
    none => {
      proof amendments.removal_has_item(was, at)
      pick = @next_to_enter(place, order) else panic("a removal takes an item")
      other = pick.place
      spared = @set_fate(other, :kept, order)
      proof amendments.removal_spares(was, at, (old self).position(other), spared, order)
      spared
    }
  }

  spec marked = self
  proof if fate != :kept { place_lasts(old self, marked, place) }
  @apply(place, :remove, order)

  // The change of fate moved no id, so the bounds are still right.
  proof bounds_last(old self, marked, self, place, none)
  changed
}

// The insertion of an item that has gone, and a removal that would spare that item if it were
// withdrawn. Without the two of them, every other item has the same fate.
internal data Pair<Item: Owned + Copy, Time: Owned + Copy> {
  entry: Entry<Item, Time>,
  removal: Id<Time>,
  positions: ProofOnly<Positions>,
}

// Drops the insertion of the greatest removed item, and the removal that's then the first to have
// nothing to take. It returns none if no item has been removed.
internal inline fn History.drop_pair(edit self, order: Order<Item>) -> Pair<Item, Time>? {
  spec was = (old self).steps()

  proved require @is_sound(order) and is_consistent(was, order)
  claim never panics except ["deep recursion", history_is_full]
  claim if result is some(pair) {
    @is_sound(order) and @stays_bounded(old self, 0, none) and pair.separates(was, @steps(), order)
  } else {
    identical(self, old self) and identical(present(was), was)
  }

  place = @greatest_removed(order)?.place else {
    proof pairs.all_are_present(was)
    return none
  }

  spec at = @position(place)
  spec positions = Positions { insertion: at, removal: partner(was, at) }
  proof pairs.partner_falls_short(was, at)
  entry = @entry(place)
  proof pairs.pair_can_go(was, at, entry, order)
  @apply(place, :remove, order)

  spec short = self
  other = @first_starved(proof_only(positions), order)
  removal = @id(other)
  @apply(other, :remove, order)
  proof bounds_outlast_both(old self, short, self, place, other)
  Pair { entry, removal, positions: proof_only(positions) }
}

inline fn History.greatest_removed(self, order: Order<Item>) -> Pick<Item>? {
  spec all = @steps()

  proved require @is_sound(order)
  claim never panics except ["deep recursion"]
  claim @gives(result, :removed, 0, all.size, order)

  in_tree = @tree.pick_beside(:removed, 0, order)
  in_tail = @pick_in_tail(:removed, 0, order)
  proof {
    (middle, first) = (@tree.steps().size, @position(in_tree?.place else 0))
    btree.ends_of(@tree)
    pick_in_part(@tree.steps(), all, 0, :removed, 0, middle, first, order)
    pick_of_both(all, :removed, 0, middle, all.size, first, @position(in_tail?.place else 0), order)
  }

  closer(:removed, in_tree, in_tail, order)
}

// The place of the first removal that has nothing to take, in a history that has just lost a
// pair's insertion. The gap after it is the first whose level is below 0.
inline fn History.first_starved(self, pair: ProofOnly<Positions>, order: Order<Item>) -> Place {
  spec gap = pair.removal

  proved require @is_sound(order) and falls_short(@steps(), gap)
  claim never panics except ["deep recursion"]
  claim @has_step(result) and @position(result) == gap - 1

  proof shortfall_is_lowest(self, gap, order)
  if @tree.lowest() < 0 {
    lowest = @tree.nearest_low(:later, 0, order) else panic("some gap is the lowest")
    prove @tree.position(lowest) == gap
    proof btree.next_place(@tree, lowest - 1)
    return lowest - 1
  }

  slot = @tail.nearest_low(:later, 0) else panic("some gap is the lowest")
  tail_place + slot - 1
}

// The item that would be spared if there were one removal fewer at this gap. It's the greatest
// removed item that's inserted after the last bridge.
inline fn History.next_to_enter(self, gap: Place, order: Order<Item>) -> Pick<Item>? {
  spec all = @steps()
  spec from = last_bridge(all, @position(gap))

  proved require @is_sound(order) and is_level(all) and @has_gap(gap)
  claim never panics except ["deep recursion"]
  claim @gives(result, :removed, from, all.size, order)

  if gap >= tail_place and @tail.nearest_low(:earlier, slot_of(gap)) is some(bridge) {
    proof last_bridge_in_tail(self, gap - tail_place, min(bridge, @tail.size()), order)
    return @pick_in_tail(:removed, bridge, order)
  }

  found = @tree.nearest_low(:earlier, min(gap, last_place), order)
  proof last_bridge_in_tree(self, gap, found, order)
  in_tree = @tree.pick_beside(:removed, found else panic("the start is a bridge"), order)
  in_tail = @pick_in_tail(:removed, 0, order)
  proof {
    (middle, first) = (@tree.steps().size, @position(in_tree?.place else 0))
    pick_in_part(@tree.steps(), all, 0, :removed, from, middle, first, order)
    pick_of_both(
      all,
      :removed,
      from,
      middle,
      all.size,
      first,
      @position(in_tail?.place else 0),
      order,
    )
  }

  closer(:removed, in_tree, in_tail, order)
}

// Marks as removed the item that would leave if there were one more removal at this gap. It's the
// least kept item that's inserted before the next bridge. If there's none, the queue is empty
// there.
inline fn History.remove_next(edit self, gap: Place, order: Order<Item>) -> Entry<Item, Time>? {
  spec was = (old self).steps()
  spec to = first_bridge(was, (old self).position(gap))

  proved require @is_sound(order) and is_consistent(was, order) and @has_gap(gap)
  claim never panics except ["deep recursion", history_is_full]
  claim @has_taken(old self, result, to, order)

  proof located(self, gap)
  if gap < tail_place and @tree.nearest_low(:later, gap, order) is some(bridge) {
    proof first_bridge_in_tree(self, @position(gap), @tree.position(bridge), order)
    place = @tree.pick_beside(:kept, bridge, order)?.place
    proof pick_in_part(@tree.steps(), was, 0, :kept, 0, to, @tree.position(place else 0), order)
    return @set_fate(try place, :removed, order)
  }

  bridge = @tail.nearest_low(:later, slot_of(max(gap, tail_place)))
  proof first_bridge_in_tail(self, gap, bridge, order)
  in_tail = @pick_in_tail(:kept, bridge else panic("the end is a bridge"), order)
  proof {
    best_of_each(self, :kept, order)
    pick_of_both(
      was,
      :kept,
      0,
      @tree.steps().size,
      to,
      @tree.best_at(:kept),
      @position(in_tail?.place else 0),
      order,
    )
  }

  if in_tail is some(pick)
      and (@least_in_tree is not some(least) or order.before(pick.item, least.item)) {
    return @set_fate(pick.place, :removed, order)
  }

  @remove_least_in_tree(order)
}

// Of two equal items, a kept one is always later in the history than a removed one. So unless the
// least kept item is less than some removed one, it becomes the greatest of them.
inline fn History.remove_least_in_tree(edit self, order: Order<Item>) -> Entry<Item, Time>? {
  spec was = (old self).steps()
  spec at = (old @tree).best_at(:kept)

  proved require @is_sound(order) and is_consistent(was, order)
  claim never panics except ["deep recursion", history_is_full]
  claim identical(result, old @least_in_tree)
  claim if result is none {
    identical(self, old self)
  } else {
    @is_sound(order) and @has_ids_of(old self) and identical(@steps(), refated(was, at, :removed))
  }

  spec place = @tree.best_place(:kept)
  proof best_of_each(self, :kept, order)
  if @tree.closest(:removed, order) is some(greatest)
      and order.before((try @least_in_tree).item, greatest) {
    return @set_fate(@tree.closest_place(:kept, order), :removed, order)
  }

  least = try @least_in_tree.take()
  proof least_tops(old self, least, order)
  proof edited(old self, place, :set_fate(:removed))
  _ = @tree.remove_least(least.item, order)
  @least_in_tree = @tree.least_entry()
  if @least_in_tree is some(next) and not order.before(least.item, next.item) {
    @prefetched = if @prefetched > 1 { @prefetched - 1 } else { @tree.prefetch_ties(order) }
  }

  least
}

// If this is true the item is kept wherever it's inserted, so there's no need to find a bridge.
inline fn History.is_above_all_removed(self, item: Item, order: Order<Item>) -> Bool {
  proved require @is_sound(order)
  claim never panics
  claim every at, step in @steps() {
    if result and order.is_valid() and step.action is :insertion(rival, :removed) {
      order.before(rival.value, item) and not order.before(item, rival.value)
    }
  } by {
    best_of_each(self, :removed, order)
    prove has_fate(@steps(), at, :removed)
  }

  (@tree.closest(:removed, order) is not some(in_tree) or order.before(in_tree, item))
    and (@tail.closest(:removed) is not some(in_tail) or order.before(in_tail, item))
}

inline fn History.pick_in_tail(self, fate: Fate, gap: Lane, order: Order<Item>) -> Pick<Item>? {
  spec middle = @tree.steps().size
  spec from = if fate is :kept { 0 } else { min(gap, @tail.size()) }
  spec to = if fate is :kept { min(gap, @tail.size()) } else { @tail.size() }

  proved require @is_sound(order)
  claim never panics
  claim @gives(result, fate, middle + from, middle + to, order)

  found = @tail.pick_beside(fate, gap, order)
  proof pick_in_part(@tail.steps(), @steps(), middle, fate, from, to, found else 0, order)
  slot = try found
  Pick { place: tail_place + slot, item: @tail.item(slot) }
}

// Whether a recorded item would be removed after a new one that's inserted at this gap.
inline fn outlasts<Item: Owned>(
  rival: Pick<Item>,
  item: Item,
  gap: Place,
  order: Order<Item>,
) -> Bool {
  if rival.place < gap {
    order.before(item, rival.item)
  } else {
    not order.before(rival.item, item)
  }
}

inline fn History.leaf_at(self, place: Place) -> read Leaf<Item, Time> {
  proved require @is_shaped() and @has_step(place)
  claim never panics
  claim result.is_laid_out() and slot_of(place) < result.size()
  claim identical(@steps().get(@position(place)), result.steps().get(slot_of(place)))

  if place >= tail_place { @tail.value } else { @tree.leaf_at(place) }
}

internal inline fn History.entry(self, place: Place) -> Entry<Item, Time> {
  proved require @is_shaped()
    and @has_step(place)
    and @steps().get(@position(place))?.action is some(:insertion(_, _))
  claim never panics
  claim has_entry(@steps(), @position(place), result)

  @leaf_at(place).entry(slot_of(place))
}

// Gives this fate to the item that's inserted at this place, and returns its entry.
simd fn History.set_fate(
  edit self,
  place: Place,
  fate: Fate,
  order: Order<Item>,
) -> Entry<Item, Time> {
  spec was = (old self).steps()
  spec at = (old self).position(place)

  proved require @is_sound(order) and @allows(:set_fate(fate), place)
  claim never panics except ["deep recursion", history_is_full]
  claim @is_sound(order) and @has_ids_of(old self)
  claim identical(@steps(), refated(was, at, fate)) and has_entry(was, at, result)

  simd512.enable()
  entry = @entry(place)
  @apply(place, :set_fate(fate), order)
  entry
}

inline fn History.apply(edit self, place: Place, change: Edit<Item, Time>, order: Order<Item>) {
  proved require @is_sound(order) and @allows(change, place)
  claim never panics except ["deep recursion", history_is_full]
  claim @is_sound(order) and @stays_bounded(old self, place, change.new_id())
  claim identical(@steps(), change.made((old self).steps(), (old self).position(place)))
  claim if change is :set_fate(_) { @has_ids_of(old self) }

  proof edited(self, place, change)

  if place >= tail_place {
    _ = @tail.apply(slot_of(place), change, order)
    proof tail_stays_bounded(old self, self, place, change)
    if @tail.size() == sealed_size { @seal_tail(order) }
    return
  }

  effect = @tree.apply(place, change, order)
  spec unbalanced = @tree
  if effect.is_unbalanced {
    @tree.rebalance(place, order)
    if @tree is :empty { @bound = none }
  }

  if effect.has_new_least or effect.is_unbalanced { @least_in_tree = @tree.least_entry() }
  proof tree_stays_bounded(old self, unbalanced, self, place, change)
}

// Moves the tail into the tree.
simd fn History.seal_tail(edit self, order: Order<Item>) {
  proved require @has_sound_parts(order) and @tail.size() == sealed_size
  claim never panics except ["deep recursion", history_is_full]
  claim @is_sound(order) and identical(@steps(), (old self).steps())
  claim every times: Order<Time> {
    every limit: Serial {
      if (old self).is_bounded(limit, times) { @is_bounded(limit, times) }
    }
  }

  simd512.enable()
  last = @tail.ids.get(sealed_size - 1)
  sealed = replace(edit @tail, Box.of(Leaf.new(last.time)))
  @tail.reserve()
  @tree.push(sealed, @bound else last, order)
  @bound = last
  @least_in_tree = @tree.least_entry()
  proof sealed_stays_bounded(old self, self)
}
