// A sequence of steps in a B-tree, in the order of their ids. Each branch knows the lowest level
// and the closest items of each of its children. Every call on one tree has to pass the same order.

part proofs/btree_places
part proofs/btree_summaries
part proofs/btree_edits
part proofs/btree_balance
part proofs/btree_spans

import masks { bitmask_x16, bitmask_x32 }
import cpu/simd512
import ./ids { Ids, precedes }
import ./internal/bits { Lane, Side, is_set, nearest_bit }
import ./internal/local { Entry, Id }
import ./internal/steps { Fate, Order, Step, has_fate, is_closer, refated }
import ./leaf {
  Edit, Effect, Leaf, leaf_capacity, leaf_has_best, leaf_has_ids, leaf_has_levels, leaf_is_listed,
  sealed_size, slot_bits,
}
import ./limits { Recorded, history_is_full }
import ./tournament { Child, Tournament, beats_the_rest, child_bits, fanout, is_best }
import ./proofs/method/levels { is_lowest, level }
import ./proofs/method/runs {
  has_entry, has_item, has_label, is_listing, listings_join, nothing_to_list, is_nearest, is_part,
  is_pick, lacks, levels_in_part, nearest_in_part, never_meets, outdoes, outdoes_in_turn,
  pick_in_part, pick_of_both,
}

// The way to a step or a gap, with a digit for the child at each branch and a last one for the
// slot. Places compare as their steps do, and last until a step is added or removed. There are
// enough digits for eleven levels of branches, and a twelfth would take terabytes.
internal type Place = Int where it >= 0

internal inline fn slot_of(place: Place) -> Lane {
  claim result == place % (1 << slot_bits)

  place & ((1 << slot_bits) - 1)
}

// In a search, this stands for the last gap of any node.
internal const last_place: Place = (1 << 62) - 1

const max_shift = slot_bits + 10 * child_bits

type Shift = Int where slot_bits <= it <= max_shift

// An item, and the place of the step that inserted it.
internal data Pick<Item: Owned> { place: Place, item: read Item }

// Chooses the lesser of two kept items, or the greater of two removed ones. Of two equal items, the
// earlier counts as the lesser.
internal inline fn closer<Item: Owned>(
  fate: Fate,
  earlier: Pick<Item>?,
  later: Pick<Item>?,
  order: Order<Item>,
) -> Pick<Item>? {
  first = earlier else return later
  second = later else return first
  if order.before(second.item, first.item) == (fate is :kept) { second } else { first }
}

// Only a root or an unused child is empty.
internal type Node<Item: Owned + Copy, Time: Owned + Copy> =
  | empty
  | leaf(Box<Leaf<Item, Time>>)
  | branch(Box<Branch<Item, Time>>)

type Branch<Item: Owned + Copy, Time: Owned + Copy> {
  // The lowest level in each child, taking the level at this branch's first gap to be 0.
  lows: [Int; fanout] = [unused_low; fanout],
  shift: Shift,     // Where this branch's digit is in a place.
  rise: Int = 0,    // The level at its last gap.
  lowest: Int = 0,  // The lowest of `lows`.
  least: Tournament<Item> = Tournament.new(),
  greatest: Tournament<Item> = Tournament.new(),
  // No id in a child is after its bound, and all those in the next child are. The last has no
  // bound.
  bounds: Ids<Time, fanout>,
  children: [Node<Item, Time>; fanout] = [:empty; fanout],
}

// A *twig* is a branch whose children are leaves. This is the shift of one whose children are
// twigs.
const lowest_fork = slot_bits + child_bits

// An unused child's low is this much above its branch's last level, so that it's never the lowest.
const unused_low = 1 << 62

// The gap after all the steps whose times aren't after this one.
internal inline fn Node.gap_after(self, time: Time, order: Order<Time>) -> Place {
  proved require @is_shaped() and self is not :empty
  claim never panics
  claim @is_gap_after(result, time, order)

  var node: read Node<Item, Time> = self, start: Place = 0
  while node is :branch(branch) {
    invariant node.can_start_at(start) and @leads_to(node, start, time, order)
    decreases node.width()

    child = branch.bounds.count_until(time, order)
    proof goes_down(branch.value, start, child)
    proof time_goes_down(self, branch.value, start, child, time, order)
    start += branch.place_of(child)
    node = branch.cold_child(child)
  }

  slot = node.cold_leaf().ids.count_until(time, order)
  start + slot
}

// The gap where a step with this id belongs. Unlike a new step's, it may be ahead of others that
// have the same time.
internal fn Node.gap_of(self, id: Id<Time>, order: Order<Time>) -> Place {
  proved require @is_shaped() and self is not :empty
  claim never panics except ["deep recursion"]
  claim @has_gap(result) and @is_gap_of(result, id, order)

  :branch(branch) = self else {
    slot = @as_leaf().ids.count_before(id, order)
    proof gap_in_leaf(self, slot, id, order)
    return slot
  }

  child = branch.bounds.count_before(id, order)
  inner = branch.children[child].gap_of(id, order)
  proof lifted(branch.value, child, inner)
  proof gap_in_branch(branch.value, child, inner, id, order)
  branch.place_of(child) + inner
}

internal inline fn Node.find(self, id: Id<Time>, order: Order<Time>) -> Place? {
  proved require @is_shaped() and self is not :empty
  claim never panics
  claim if result is some(place) {
    @has_step(place) and @step(place)?.label.serial == id.serial
  } else {
    not @must_find(id, order)
  }

  var node: read Node<Item, Time> = self, start: Place = 0
  while node is :branch(branch) {
    invariant node.can_start_at(start) and @has_node(node, start)
    invariant if @must_find(id, order) { node.must_find(id, order) }
    decreases node.width()

    child = branch.bounds.count_before(id, order)
    proof goes_down(branch.value, start, child)
    proof place_goes_down(self, branch.value, start, child)
    proof if @must_find(id, order) { id_goes_down(branch.value, child, id, order) }
    start += branch.place_of(child)
    node = branch.cold_child(child)
  }

  leaf = node.cold_leaf()
  proof leaf_has_ids(leaf)
  slot = try leaf.ids.find(id, order)
  prove node.has_step(slot) and node.position(slot) == slot
  start + slot
}

// These two start to load all that an edit will need of a twig or a leaf, since a search by time
// seldom finds them in the cache.
inline fn Branch.cold_child(self, child: Child) -> read Node<Item, Time> {
  node = @children[child]
  if @shift == lowest_fork and node is :branch(twig) { twig.prefetch() }
  node
}

inline fn Node.cold_leaf(self) -> read Leaf<Item, Time> {
  leaf = @as_leaf()
  leaf.prefetch()
  leaf
}

internal inline fn Node.leaf_at(self, place: Place) -> read Leaf<Item, Time> {
  proved require @is_shaped() and @has_step(place)
  claim never panics
  claim result.is_laid_out() and slot_of(place) < result.size()
  claim identical(@step(place), result.steps().get(slot_of(place)))

  var node: read Node<Item, Time> = self, rest = place
  while node is :branch(branch) {
    invariant node.is_shaped() and node.has_step(rest) and identical(node.step(rest), @step(place))
    invariant low_part(rest, slot_bits) == low_part(place, slot_bits)
    decreases node.width()

    proof gap_in_child(branch.value, rest)
    proof digits_of(rest, branch.shift)
    node = branch.children[branch.child_at(rest)]
    rest = branch.inside(rest)
  }

  node.as_leaf()
}

// The least kept item, or the greatest removed one.
internal inline fn Node.closest(self, fate: Fate, _order: Order<Item>) -> read Item? {
  proved require @is_sound(_order)
  claim never panics
  claim is_copy(result, @best(fate), _order)

  match self {
    :empty => none
    :leaf(leaf) => leaf.closest(fate)
    :branch(branch) => branch.closest(fate)
  }
}

// The place of the least kept item or the greatest removed one, which has to exist.
internal inline fn Node.closest_place(self, fate: Fate, _order: Order<Item>) -> Place {
  proved require @is_sound(_order) and @best(fate) is not none
  claim never panics
  claim result == @best_place(fate)

  prove @best_place(fate) < last_place by { tree_knows_best(self, fate, _order) }
  var node: read Node<Item, Time> = self, start: Place = 0
  while node is :branch(branch) {
    invariant node.is_shaped() and node.best(fate) is not none
    invariant start + node.best_place(fate) == @best_place(fate)
    decreases node.width()

    child = branch.contest(fate).winner() else panic("an item has that fate")
    start += branch.place_of(child)
    node = branch.children[child]
  }

  start + (node.as_leaf().pick(fate) else panic("an item has that fate"))
}

internal inline fn Node.least_entry(self) -> Entry<Item, Time>? {
  proved require @is_shaped()
  claim never panics
  claim identical(result, @best(:kept))

  var node: read Node<Item, Time> = self
  while node is :branch(branch) {
    invariant node.is_shaped() and identical(node.best(:kept), @best(:kept))
    decreases node.width()

    child = try branch.least.winner()
    node = branch.children[child]
  }

  if node is :leaf(leaf) { leaf.least_entry() } else { none }
}

// The least kept item before this gap, or the greatest removed one after it.
internal simd fn Node.pick_beside(self, fate: Fate, gap: Place, order: Order<Item>) -> Pick<Item>? {
  spec at = @position(gap)
  spec from = if fate is :kept { 0 } else { at }
  spec to = if fate is :kept { at } else { @steps().size }

  proved require @is_sound(order)
  claim never panics except ["deep recursion"]
  claim @gives(result, fate, from, to, order)

  simd512.enable()
  match self {
    :empty => none
    :leaf(leaf) => {
      slot = try leaf.pick_beside(fate, slot_of(gap), order)
      Pick { place: slot, item: leaf.item(slot) }
    }
    :branch(branch) => branch.pick_beside(fate, gap, order)
  }
}

inline fn Branch.pick_beside(self, fate: Fate, gap: Place, order: Order<Item>) -> Pick<Item>? {
  spec at = @node().position(gap)
  spec from = if fate is :kept { 0 } else { at }
  spec to = if fate is :kept { at } else { @steps().size }

  proved require @is_sound(order)
  claim never panics except ["deep recursion"]
  claim @node().gives(result, fate, from, to, order)

  child = @child_at(gap)
  proof beside_gap(self, fate, gap, order)
  winner = try @contest(fate).winner()
  is_in_range = if fate is :kept { winner < child } else { winner > child }
  if is_in_range {
    proof offsets_ascend(self, min(winner, child) + 1, max(winner, child))
    return @pick_of(winner, fate, proof_only((0, fanout)), order)
  }

  inside = @pick_inside(fate, gap, order)
  rival = @contest(fate).winner_beside(child, fate, order)
  if fate is :kept {
    beside = @pick_of(rival, fate, proof_only((0, child)), order)
    proof closer_of_both(@node(), fate, 0, @offset(child), at, beside, inside, order)
    closer(fate, beside, inside, order)
  } else {
    beside = @pick_of(rival, fate, proof_only((child + 1, fanout)), order)
    proof closer_of_both(@node(), fate, at, @offset(child + 1), to, inside, beside, order)
    closer(fate, inside, beside, order)
  }
}

// The same, among the steps of the child that the gap is in.
inline fn Branch.pick_inside(self, fate: Fate, gap: Place, order: Order<Item>) -> Pick<Item>? {
  spec at = @node().position(gap)
  spec from = if fate is :kept { @offset(digit(gap, @shift)) } else { at }
  spec to = if fate is :kept { at } else { @offset(digit(gap, @shift) + 1) }

  proved require @is_sound(order)
  claim never panics except ["deep recursion"]
  claim @node().gives(result, fate, from, to, order)

  child = @child_at(gap)
  found = @children[child].pick_beside(fate, @inside(gap), order)
  proof position_is_inside(@children[child], low_part(gap, @shift))
  proof child_lies_at(self, child)
  proof pick_lifted(self, child, found, fate, from - @offset(child), to - @offset(child), order)
  pick = try found
  Pick { place: @place_of(child) + pick.place, item: pick.item }
}

// The closest item of the winner among a range of children.
inline fn Branch.pick_of(
  self,
  winner: Child?,
  fate: Fate,
  range: ProofOnly<(Int, Int)>,
  order: Order<Item>,
) -> Pick<Item>? {
  proved require @is_sound(order) and 0 <= range.0 <= range.1 <= fanout
  proved require is_best(@contest(fate).items, range.0, range.1, winner else fanout, fate, order)
  claim never panics
  claim @node().gives(result, fate, @offset(range.0), @offset(range.1), order)
  claim if winner is some(child) {
    result is some(pick) and @offset(child) <= @node().position(pick.place) < @offset(child + 1)
  }

  proof children_know_best(self, fate, order)
  proof best_of_children(self, fate, range.0, range.1, winner else fanout, order)
  child = try winner
  proof best_of_child(self, fate, child, order)
  proof lifted(self, child, @children[child].best_place(fate))
  item = try @contest(fate).item(child)
  Pick { place: @place_of(child) + @children[child].closest_place(fate, order), item }
}

// Of the gaps at the lowest level, returns the first from this one on, or the last up to it.
internal simd fn Node.nearest_low(self, side: Side, gap: Place, order: Order<Item>) -> Place? {
  proved require @is_sound(order) and (side is :earlier or gap == 0 or @has_gap(gap))
  claim never panics except ["deep recursion"]
  claim self is :empty or @has_nearest(result, side, @position(gap))
  claim if side is :later and result is some(found) { @stops_after_step(gap, found) }

  simd512.enable()
  match self {
    :empty => none
    :leaf(leaf) => leaf.nearest_low(side, slot_of(gap))
    :branch(branch) => branch.nearest_low(side, gap, order)
  }
}

inline fn Branch.nearest_low(self, side: Side, gap: Place, order: Order<Item>) -> Place? {
  proved require @is_sound(order) and (side is :earlier or gap == 0 or @node().has_gap(gap))
  claim never panics except ["deep recursion"]
  claim @node().has_nearest(result, side, @node().position(gap))
  claim if side is :later and result is some(found) { @node().stops_after_step(gap, found) }

  proof search_starts(self, side, gap, order)
  (here, all) = (@child_at(gap), @lowest_children())
  prove is_set(all, here) == (((all >> here) & 1) == 1)
  if ((all >> here) & 1) == 1
      and @children[here].nearest_low(side, @inside(gap), order) is some(found) {
    proof found_here(self, side, gap, found)
    proof if side is :later { stops_here(self, gap, found) }
    return @place_of(here) + found
  }

  others = all & ~(u64(1) << here)
  prove every k in 0..64 { is_set(others, k) == (k != here and is_set(all, k)) }
  prove every k in 0..fanout { (k != here and @lows[k] == @lowest) == is_set(others, k) }
  child = nearest_bit(others, side, here) else {
    proof found_nowhere(self, side, gap)
    return none
  }

  found = @children[child].nearest_low(side, if side is :later { 0 } else { last_place }, order)
  proof found_beside(self, side, gap, child, found)
  proof if side is :later and found is some(inner) { stops_beside(self, gap, child, inner) }
  @place_of(child) + try found
}

// A bit for each child that has a gap at the lowest level.
inline fn Branch.lowest_children(self) -> u64 {
  claim every k in 0..64 { is_set(result, k) == (k < fanout and @lows[k] == @lowest) }

  u64(bitmask_x32(child => @lows[child] == @lowest))
}

// Equal items leave in the history's order, each from a leaf that's unlikely to be in the cache.
// This loads several of the next ones together, so that their waits overlap, and returns how many.
internal simd fn Node.prefetch_ties(self, order: Order<Item>) -> Size {
  proved require @is_shaped()
  claim never panics except ["deep recursion"]

  simd512.enable()
  :branch(branch) = self else return 0
  winner = branch.least.winner() else return 0
  if branch.shift > lowest_fork { return branch.children[winner].prefetch_ties(order) }
  item = branch.least.item(winner) else return 0

  var twigs = List<read Branch<Item, Time>>(), leaves = List<read Leaf<Item, Time>>()
  twigs.reserve(fanout)
  leaves.reserve(4 * fanout)
  for child in winner..branch.size() {
    if branch.least.item(child) is some(other)
        and not order.before(item, other)
        and branch.children[child] is :branch(twig) {
      twig.least.prefetch()
      for at in 0..fanout by 4 { twig.children.prefetch(at) }
      twigs.push(twig.value)
    }
  }

  for done, twig in twigs {
    invariant leaves.size <= done << fanout

    var ties = twig.least.ties(item, order)
    while ties != 0 {
      invariant leaves.size + ties <= (done + 1) << fanout
      decreases ties

      if twig.children[ties.trailing_zeros()] is :leaf(leaf) {
        leaf.prefetch_head()
        leaves.push(leaf.value)
      }

      ties &= ties - 1
    }
  }

  for leaf in leaves { leaf.prefetch_least() }
  leaves.size
}

// Adds the kept items to a list, with equal ones in the history's order.
internal simd fn Node.collect_kept(self, edit found: List<Entry<Item, Time>>, order: Order<Item>) {
  proved require @is_sound(order)
  claim identical(found, old found + @kept_entries())

  simd512.enable()
  if self is :leaf(leaf) { return leaf.collect_kept(edit found) }
  :branch(branch) = self else return
  for child in 0..fanout {
    invariant identical(found, old found + branch.kept_entries(child))

    proof tree_is_listed(branch.children[child], order)
    prove is_copy(branch.least.items[child], branch.children[child].best(:kept), order)
    if branch.children.get(child + 2) is some(:leaf(ahead)) { ahead.prefetch() }
    if branch.least.item(child) is not none {
      branch.children[child].collect_kept(edit found, order)
    }
  }
}

// If the effect says that the leaf is unbalanced, `rebalance` has to be called next.
internal inline fn Node.apply(
  edit self,
  place: Place,
  change: Edit<Item, Time>,
  order: Order<Item>,
) -> Effect {
  spec was = old self

  proved require @is_sound(order) and @is_balanced() and @size() < @capacity()
  proved require @allows(change, place)
  claim never panics except ["deep recursion"]
  claim @is_sound(order) and @is_edit_of(was, place, change, result)
  claim self is not :empty and @width() == was.width() and @is_balanced_but(place)
  claim if self is :leaf(_) { @size() >= was.size() - 1 } else { @size() == was.size() }
  claim result.is_unbalanced or (@is_balanced() and (@size() == was.size() or @has_fair_size()))
  claim @stays_in_spans(was, place, change)
  claim if change is :set_fate(_) { @has_ids_of(was) and not result.is_unbalanced }

  effect = match edit self {
    :empty => panic("a place is inside the tree")
    :leaf(leaf) => leaf.apply(slot_of(place), change, order)
    :branch(branch) => branch.apply(place, change, order)
  }

  proof if self is :leaf(_) { leaf_stays_in_spans(was, self, place, change) }
  effect
}

simd fn Branch.apply(
  edit self,
  place: Place,
  change: Edit<Item, Time>,
  order: Order<Item>,
) -> Effect {
  spec was = (old self).node()

  proved require @is_sound(order) and @node().is_balanced() and @node().allows(change, place)
  claim never panics except ["deep recursion"]
  claim @is_sound(order) and @node().is_edit_of(was, place, change, result)
  claim @differs_in(old self, digit(place, @shift))
  claim @node().is_balanced_but(place) and (result.is_unbalanced or @node().is_balanced())
  claim @node().stays_in_spans(was, place, change)
  claim if change is :set_fate(_) { @node().has_ids_of(was) and not result.is_unbalanced }

  simd512.enable()
  (child, inner) = (@child_at(place), @inside(place))
  proof edit_goes_down(self, change, place, order)
  effect = @children[child].apply(inner, change, order)
  noted = @note(child, effect, proof_only(old self), order)
  proof branch_stays_in_spans(old self, self, place, change)
  proof edit_lifted(old self, self, child, change, (old @children)[child].position(inner))
  noted
}

// Brings the summaries up to date, after an edit to one child of the branch that this `was`.
inline fn Branch.note(
  edit self,
  child: Child,
  effect: Effect,
  was: ProofOnly<Branch<Item, Time>>,
  order: Order<Item>,
) -> Effect {
  proved require was.is_sound(order) and identical(self, Branch { ..was, children: @children })
  proved require @differs_in(was, child) and @children[child].is_sound(order)
  proved require @children[child].differs_by(was.children[child], effect)
  claim never panics
  claim @is_sound(order) and @node().differs_by(was.node(), result)
  claim result.is_unbalanced == effect.is_unbalanced

  proof soundness_in_parts(was, order)
  noted = Effect {
    ..effect,
    moves_lowest: effect.rise != 0 and @raise(child + Int(not effect.moves_lowest), effect.rise),
    has_new_least: effect.has_new_least
      and @least.set(child, @children[child].closest(:kept, order), :kept, order),
    has_new_greatest: effect.has_new_greatest
      and @greatest.set(child, @children[child].closest(:removed, order), :removed, order),
  }

  proof resummed(was, self, child, effect.rise, effect.moves_lowest, order)
  noted
}

// Marks the least kept item, which is passed, as removed. It mustn't be less than any that's
// removed already. That's the common case of `apply`, and most of what it would work out is
// known. Returns whether the lowest level changes.
internal inline fn Node.remove_least(edit self, item: Item, order: Order<Item>) -> Bool {
  spec was = old self

  proved require @is_sound(order) and @best(:kept) is not none
  proved require tops(@steps(), @best_at(:kept), item, order)
  claim never panics except ["deep recursion"]
  claim @is_sound(order) and identical(@steps(), refated(was.steps(), was.best_at(:kept), :removed))
  claim @has_risen(was, 1, result) and @has_shape_of(was)
  claim @keeps_spans_of(was)
  claim @has_ids_of(was)

  proof tree_knows_best(self, :kept, order)
  moves_lowest = match edit self {
    :empty => panic("the tree has a kept item")
    :leaf(leaf) => leaf.remove_least(order).moves_lowest
    :branch(branch) => branch.remove_least(item, order)
  }

  proof if self is :leaf(_) {
    leaf_stays_in_spans(was, self, was.best_place(:kept), :set_fate(:removed))
  }

  moves_lowest
}

simd fn Branch.remove_least(edit self, item: Item, order: Order<Item>) -> Bool {
  spec was = (old self).node()

  proved require @is_sound(order) and @node().best(:kept) is not none
  proved require tops(@steps(), @node().best_at(:kept), item, order)
  claim never panics except ["deep recursion"]
  claim @is_sound(order) and identical(@steps(), refated(was.steps(), was.best_at(:kept), :removed))
  claim @node().has_risen(was, 1, result) and @node().has_shape_of(was)
  claim @node().keeps_spans_of(was)
  claim @node().has_ids_of(was)

  simd512.enable()
  proof soundness_in_parts(self, order)
  proof least_goes_down(self, item, order)
  child = @least.winner() else panic("the tree has a kept item")
  spec node = @children[child]
  @greatest.crown(child, item, :removed, order)
  moves_lowest = @children[child].remove_least(item, order)
  proof becomes_greatest(node.steps(), @children[child], node.best_at(:kept), item, order)
  next = @children[child].closest(:kept, order)
  if @shift > slot_bits and next is some(tied) and not order.before(item, tied) {
    @least.crown(child, tied, :kept, order)
  } else {
    @least.replay(child, next, :kept, order)
  }

  moves = @raise(child + Int(not moves_lowest), 1)
  proof resummed(old self, self, child, 1, moves_lowest, order)
  proof child_keeps_spans(old self, self, child)
  proof edit_lifted(old self, self, child, :set_fate(:removed), node.best_at(:kept))
  moves
}

// Adds 1 or -1 to the levels from this child on, and returns whether the lowest moves with them.
simd fn Branch.raise(edit self, from: Int, rise: Int) -> Bool {
  proved require 0 <= from <= fanout and -1 <= rise <= 1
  proved require is_least(@lowest, @lows) and @has_modest_levels()
  claim never panics
  claim @is_raised(old self, from, rise) and @lowest == old @lowest + if result { rise } else { 0 }

  simd512.enable()

  // Without the shifts, the lanes are compared as bytes, and it's slow to widen the results.
  var least = [unused_low; 8]
  for quarter in 0..fanout / 8 {
    invariant every child in 0..fanout {
      @lows[child] == (old @lows)[child] + if from <= child < 8 * quarter { rise } else { 0 }
    }

    invariant every k in 0..8 { least[k] == least_in_column(@lows, k, quarter) }

    row = 8 * quarter
    var lows = [0; 8]
    for k in 0..8 {
      lows[k] = @lows[row + k] + if ((row + k) << 32) >= (from << 32) { rise } else { 0 }
    }

    for k in 0..8 { @lows[row + k] = lows[k] }
    for k in 0..8 { least[k] = min(least[k], lows[k]) }
  }

  @rise += rise

  // The lowest is now either this or one more, so a comparison finds it sooner than a minimum
  // would.
  floor = @lowest + min(rise, 0)
  floors = bitmask_x16(k => k < 8 and least[k] == floor)
  prove if floors == 0 {
    every k in 0..8 { least[k] != floor }
  } else {
    has_bit(floors, floors.trailing_zeros())
  }

  prove every child in 0..fanout { floor <= least[child % 8] <= @lows[child] }
  lowest = floor + Int(floors == 0)
  replace(edit @lowest, lowest) != lowest
}

// Adds a leaf at the end of a root. `bound` is at or after all of its ids, and before the leaf's.
internal fn Node.push(
  edit self,
  take leaf: Box<Leaf<Item, Time>>,
  bound: Id<Time>,
  order: Order<Item>,
) {
  spec was = old self

  proved require @is_sound(order) and @is_balanced_root()
  proved require leaf.is_sound(order) and leaf.size() == sealed_size
  claim never panics except ["deep recursion", history_is_full]
  claim @is_sound(order) and @is_balanced_root() and self is not :empty
  claim identical(@steps(), was.steps() + (old leaf).steps())
  claim if was is :empty {
    identical(self, :leaf(old leaf))
  } else {
    @joins(was, bound, :leaf(old leaf))
  }

  if self is :empty {
    self = :leaf(leaf)
    return
  }

  if self is :leaf(_) {
    if @size() <= leaf_capacity / 4 { return @append(:leaf(leaf), bound, order) }
    @deepen(bound.time, order)
  }

  @as_branch().push(leaf, bound, order)
  if @is_full() { @split_root(pushed_fanout, order) }
}

// A branch that's filled from its end keeps this many children, which leaves the next one just over
// a quarter full.
const pushed_fanout = fanout - (fanout / 4 + 1)

simd fn Branch.push(
  edit self,
  take leaf: Box<Leaf<Item, Time>>,
  bound: Id<Time>,
  order: Order<Item>,
) {
  proved require @is_sound(order) and @node().is_balanced() and @size() < fanout
  proved require leaf.is_sound(order) and leaf.size() == sealed_size
  claim never panics except ["deep recursion"]
  claim @is_sound(order) and @node().is_balanced() and @shift == old @shift
  claim Int(@shift == slot_bits) <= @size() - (old self).size() <= 1
  claim identical(@steps(), (old self).steps() + (old leaf).steps())
  claim @node().joins((old self).node(), bound, :leaf(old leaf))

  simd512.enable()
  proof soundness_in_parts(self, order)
  proof steps_in_use(self)
  last = @size() - 1
  if @shift > slot_bits {
    @children[last].as_branch().push(leaf, bound, order)
    proof leaf_joins(old self, self, bound, :leaf(old leaf))
    proof child_replaced(old self, self, last, order)
    proof steps_in_use(self)
    if @children[last].is_full() {
      @split(last, pushed_fanout, order)
    } else {
      @summarize(last, order)
    }
  } else {
    @adopt(last, :leaf(leaf), bound)
    proof leaf_adopted(old self, self, order)
    @summarize(last + 1, order)
  }
}

// Puts a root under a new one. `filler` is any time.
fn Node.deepen(edit self, filler: Time, order: Order<Item>) {
  proved require @is_sound(order) and (self is :leaf(_) or (@is_balanced() and @is_full()))
  claim never panics except [history_is_full]
  claim @is_sound(order) and identical(@steps(), (old self).steps())
  claim self is :branch(root)
    and root.size() == 1
    and root.is_packed()
    and identical(root.children[0], old self)
  claim @keeps_spans_of(old self)

  shift = if self is :branch(branch) { branch.shift + child_bits } else { slot_bits }
  if shift > max_shift {
    proof tallest_is_long(self)
    history_is_full(proof_only(Recorded { operations: @steps().size }))
  }

  var root = Box.of(Branch<Item, Time> { shift, bounds: Ids.new(filler) })
  root.children[0] = replace(edit self, :empty)
  proof steps_in_use(root.value)
  root.summarize(0, order)
  self = :branch(root)
}

// Splits a root that's full in two, under a new one. The first keeps `count` of its steps or
// children.
fn Node.split_root(edit self, count: Int, order: Order<Item>) {
  proved require @is_sound(order) and @is_balanced() and @size() == @capacity()
  proved require @capacity() / 4 < min(count, @size() - count)
  claim never panics except [history_is_full]
  claim @is_sound(order) and @is_balanced_root() and self is not :empty
  claim identical(@steps(), (old self).steps())
  claim @keeps_spans_of(old self)

  filler = if self is :branch(branch) {
    copy branch.bounds.time(0)
  } else {
    copy @as_leaf().ids.time(0)
  }

  @deepen(filler, order)
  @as_branch().split(0, count, order)
}

// Splits a child in two, of which the first keeps `count` of its steps or children.
fn Branch.split(edit self, child: Child, count: Int, order: Order<Item>) {
  spec node = (old @children)[child]

  proved require @has_sound_children(order) and @is_summed_until(child, order)
  proved require child < @size() < fanout
    and node.is_balanced()
    and node.capacity() / 4 < min(count, node.size() - count)
  claim never panics
  claim @is_sound(order)
    and identical(@steps(), (old self).steps())
    and @has_one_more(old self, child)
  claim @children[child].is_fair() and @children[child].size() == count
  claim @children[child + 1].is_fair() and @children[child + 1].size() == node.size() - count
  claim @node().keeps_spans_of((old self).node())

  (later, bound) = @children[child].split_off(count, order)
  @adopt(child, later, bound)
  proof child_splits(self, old self, child)
  proof same_steps(self, old self, child)
  @summarize(child, order)
}

// Removes the steps or children after the first `count`, and returns them with a bound to go before
// them.
inline fn Node.split_off(
  edit self,
  count: Int,
  order: Order<Item>,
) -> (Node<Item, Time>, Id<Time>) {
  spec was = old self

  proved require @is_sound(order) and @is_balanced() and 0 < count < @size()
  claim never panics
  claim @is_sound(order) and @is_balanced() and @width() == was.width() and @size() == count
  claim result.0.is_sound(order) and result.0.is_balanced() and result.0.width() == was.width()
  claim result.0.size() == was.size() - count and was.size() <= was.capacity()
  claim identical(@steps() + result.0.steps(), was.steps())
  claim was.splits_into(self, result.1, result.0)

  cut: (Node<Item, Time>, Id<Time>) = match edit self {
    :empty => panic("a child isn't empty")
    :leaf(leaf) => {
      bound = leaf.ids.get(count - 1)
      (:leaf(Box.of(leaf.split_off(count, order))), bound)
    }
    :branch(branch) => branch.split_off(count, order)
  }

  proof if self is :leaf(_) { leaf_splits(was, self, cut.1, cut.0) }
  cut
}

fn Branch.split_off(edit self, count: Int, order: Order<Item>) -> (Node<Item, Time>, Id<Time>) {
  proved require @is_sound(order) and @node().is_balanced() and 0 < count < @size()
  claim never panics
  claim @is_sound(order) and @node().is_balanced() and @shift == old @shift and @size() == count
  claim result.0.is_sound(order) and result.0.is_balanced() and result.0.width() == @node().width()
  claim result.0.size() == (old self).size() - count
  claim identical(@steps() + result.0.steps(), (old self).steps())
  claim (old self).node().splits_into(@node(), result.1, result.0)

  proof soundness_in_parts(self, order)
  bound = @bounds.get(count - 1)
  var later = @disown_from(count)
  proof halves(old self, self, later.value, order)
  proof still_summed(old self, self, count, order)
  @summarize(count, order)
  later.summarize(0, order)
  proof branch_splits(old self, self, later.value)
  (:branch(later), bound)
}

// Moves the children from this one on to a new branch. It leaves the summaries out of date.
fn Branch.disown_from(edit self, from: Child) -> Box<Branch<Item, Time>> {
  proved require @is_packed() and 0 < from < @size()
  claim never panics
  claim @size() == from and @is_run_of(old self, 0)
  claim result.size() == (old self).size() - from and result.is_run_of(old self, from)
  claim result.least.is_blank() and result.greatest.is_blank()

  var later = Box.of(Branch<Item, Time> { shift: @shift, bounds: @bounds.split_off(from) })
  for child in 0..later.size() {
    swap(edit @children[from + child], edit later.children[child])
  }

  @bounds.remove(from - 1)
  later
}

// Adds a child after this one, with a bound between them. It leaves the summaries out of date.
fn Branch.adopt(edit self, child: Child, take later: Node<Item, Time>, bound: Id<Time>) {
  proved require child < @size() < fanout
    and every at in @size()..fanout { @children[at] is :empty }
  claim never panics
  claim @has_one_more(old self, child) and identical(@bounds.id(child), bound)
  claim identical(@children[child], (old @children)[child])
    and identical(@children[child + 1], old later)

  @children[@size()] = later
  @bounds.insert(child, bound)
  @children[child + 1..@size()].rotate_right(1)
}

// Undoes `adopt`, and returns the child.
fn Branch.disown(edit self, child: Child) -> Node<Item, Time> {
  proved require @is_packed() and child + 1 < @size()
  claim never panics
  claim (old self).has_one_more(self, child)
  claim identical(@children[child], (old @children)[child])
    and identical(result, (old @children)[child + 1])

  later = replace(edit @children[child + 1], :empty)
  @children[child + 1..@size()].rotate_left(1)
  @bounds.remove(child)
  later
}

// Works out the summaries afresh for the children from this one on.
simd fn Branch.summarize(edit self, from: Int, order: Order<Item>) {
  proved require @has_sound_children(order)
    and 0 <= from <= @size()
    and @is_summed_until(from, order)
  claim never panics
  claim @is_sound(order) and identical(@steps(), (old self).steps())
  claim @node().is_balanced() == (old self).node().is_balanced()
  claim @node().keeps_spans_of((old self).node())

  simd512.enable()
  @sum_levels(from, order)
  enter_children(edit @least, @children, from, :kept, order)
  enter_children(edit @greatest, @children, from, :removed, order)
}

inline fn Branch.sum_levels(edit self, from: Int, _order: Order<Item>) {
  proved require @has_sound_children(_order) and 0 <= from <= @size()
  proved require every at in 0..from { @lows[at] == @start(at) + @children[at].lowest() }
  claim never panics
  claim @has_lows()

  var start = 0
  if from > 0 {
    proof start_is_modest(self, from, _order)
    start = @lows[from - 1] - @children[from - 1].lowest() + @children[from - 1].rise()
  }

  for child in from..@size() {
    invariant start == @start(child)
    invariant every at in 0..child { @lows[at] == @start(at) + @children[at].lowest() }

    proof start_is_modest(self, child, _order)
    @lows[child] = start + @children[child].lowest()
    start += @children[child].rise()
  }

  for child in @size()..fanout { @lows[child] = unused_low + start }

  @rise = start
  @lowest = lowest_of(@lows)
}

inline fn lowest_of(lows: [Int; fanout]) -> Int {
  claim is_least(result, lows)

  var lowest = lows[0]
  for child in 0..fanout { lowest = min(lowest, lows[child]) }

  lowest
}

// Gives a tournament the items of the children from this one on.
inline fn enter_children<Item: Owned + Copy, Time: Owned + Copy>(
  edit contest: Tournament<Item>,
  children: [Node<Item, Time>; fanout],
  from: Int,
  fate: Fate,
  order: Order<Item>,
) {
  proved require 0 <= from <= fanout and every node in children { node.is_sound(order) }
  proved require contest.is_sound(fate, order)
    and every at in 0..from { is_copy(contest.items[at], children[at].best(fate), order) }
  claim never panics
  claim contest.is_sound(fate, order)
    and every at in 0..fanout { is_copy(contest.items[at], children[at].best(fate), order) }

  for child in from..fanout {
    invariant contest.is_sound(fate, order)
      and every at in 0..child { is_copy(contest.items[at], children[at].best(fate), order) }

    if children[child] is :empty and contest.item(child) is none { continue }
    _ = contest.set(child, children[child].closest(fate, order), fate, order)
  }
}

inline fn Branch.prefetch(self) {
  for child in 0..fanout by 4 { @children.prefetch(child) }
  for child in 0..fanout by 8 { @lows.prefetch(child) }
  @bounds.prefetch()
}

inline fn Branch.size(self) -> Int { @bounds.size + 1 }

inline fn Branch.child_at(self, place: Place) -> Child {
  claim result == digit(place, @shift)

  (place >> @shift) & (fanout - 1)
}

// The rest of the way to a place, from the child that it's in.
inline fn Branch.inside(self, place: Place) -> Place {
  claim result == low_part(place, @shift)

  place & ((1 << @shift) - 1)
}

inline fn Branch.place_of(self, child: Child) -> Place {
  claim result == first_place(child, @shift)

  child << @shift
}

inline fn Branch.closest(self, fate: Fate) -> read Item? {
  @contest(fate).item(try @contest(fate).winner())
}

inline fn Branch.contest(self, fate: Fate) -> read Tournament<Item> {
  if fate is :kept { @least } else { @greatest }
}

inline fn Node.as_leaf(self) -> read Leaf<Item, Time> {
  if self is :leaf(leaf) { leaf.value } else { panic("a way down ends at a leaf") }
}

inline fn Node.as_branch(self) -> edit Branch<Item, Time> {
  if edit self is :branch(branch) { branch.value } else { panic("the leaves are all at one depth") }
}

// How many steps a leaf has, or how many children a branch has.
inline fn Node.size(self) -> Int {
  match self {
    :empty => 0
    :leaf(leaf) => leaf.size()
    :branch(branch) => branch.size()
  }
}

inline fn Node.capacity(self) -> Int {
  if self is :branch(_) { fanout } else { leaf_capacity }
}

inline fn Node.is_full(self) -> Bool { @size() == @capacity() }

inline fn Node.rise(self) -> Int {
  match self {
    :empty => 0
    :leaf(leaf) => leaf.rise()
    :branch(branch) => branch.rise
  }
}

internal inline fn Node.lowest(self) -> Int {
  match self {
    :empty => 0
    :leaf(leaf) => leaf.lowest
    :branch(branch) => branch.lowest
  }
}

// Restores the sizes of the nodes on the way from a root to a place, after a step has been added or
// removed there. Afterward none is full, and all but the root are over a quarter full.
internal fn Node.rebalance(edit self, place: Place, order: Order<Item>) {
  proved require @is_sound(order) and @is_balanced_root_but(place)
  claim never panics except ["deep recursion", history_is_full]
  claim @is_sound(order) and @is_balanced_root() and identical(@steps(), (old self).steps())
  claim self is :empty or @keeps_spans_of(old self)

  if edit self is :branch(branch) { branch.rebalance(place, order) }
  if @is_full() {
    @split_root(@size() / 2, order)
  } else if @size() == 0 {
    self = :empty
  } else if self is :branch(_) and @size() == 1 {
    proof only_child(self, order)
    self = replace(edit @as_branch().children[0], :empty)
  }
}

fn Branch.rebalance(edit self, place: Place, order: Order<Item>) {
  proved require @is_sound(order) and @node().is_balanced_but(place) and 1 < @size() < fanout
  claim never panics except ["deep recursion"]
  claim @is_rebalanced(old self, order)

  proof soundness_in_parts(self, order)
  (child, inner) = (@child_at(place), @inside(place))
  prove child < @size() and @is_fair_but(child)
  if edit @children[child] is :branch(branch) { branch.rebalance(inner, order) }
  proof child_keeps_spans(old self, self, child)
  proof regrouped(old self, self, child, order)
  proof soundness_in_parts(self, order)
  (size, capacity) = (@children[child].size(), @children[child].capacity())
  if size == capacity {
    @split(child, size / 2, order)
  } else if size <= capacity / 4 {
    @refill(child, order)
  }
}

// Merges a child that's a quarter full with its neighbor, or with half of it if the whole wouldn't
// fit.
fn Branch.refill(edit self, child: Child, order: Order<Item>) {
  proved require @is_sound(order) and max(child, 1) < @size() < fanout and @is_fair_but(child)
  proved require @children[child].is_balanced()
    and @children[child].size() == @children[child].capacity() / 4
  claim never panics
  claim @is_rebalanced(old self, order)

  neighbor = if child == 0 { 1 } else { child - 1 }
  is_crowded = @children[child].size() + @children[neighbor].size() >= @children[child].capacity()
  if is_crowded { @split(neighbor, @children[neighbor].size() / 2, order) }
  prove @is_packed()
  @merge(if child == 0 { 0 } else { neighbor + Int(is_crowded) }, order)
}

// Merges a child with the next one.
fn Branch.merge(edit self, child: Child, order: Order<Item>) {
  spec first = (old @children)[child]
  spec second = (old @children)[child + 1]

  proved require @is_sound(order) and child + 1 < @size() <= fanout
  proved require first.is_balanced() and second.is_balanced()
  proved require first.capacity() / 4 < first.size() + second.size() < first.capacity()
  proved require every at, node in @children { child <= at <= child + 1 or node.is_fair() }
  claim never panics
  claim @is_rebalanced(old self, order) and @size() == (old self).size() - 1

  bound = @bounds.get(child)
  later = @disown(child)
  @children[child].append(later, bound, order)
  proof children_join(old self, self, child)
  proof merged(old self, self, child, order)
  @summarize(child, order)
}

// Adds the steps or children of the node that follows this one, after this bound.
fn Node.append(edit self, take later: Node<Item, Time>, bound: Id<Time>, order: Order<Item>) {
  spec was = old self

  proved require @is_sound(order) and @is_balanced() and self is not :empty
  proved require later.is_sound(order) and later.is_balanced() and later is not :empty
  proved require later.width() == @width() and @size() + later.size() < @capacity()
  claim never panics
  claim @is_sound(order) and @is_balanced() and self is not :empty and @width() == was.width()
  claim @size() == was.size() + (old later).size()
    and identical(@steps(), was.steps() + (old later).steps())
  claim @joins(was, bound, old later)

  match take later {
    :empty => panic("a branch has two children or more")
    :leaf(next) => if edit self is :leaf(leaf) { leaf.append(next.value, order) }
    :branch(next) => @as_branch().append(next, bound, order)
  }

  proof if self is :leaf(_) { leaves_join(self, was, bound, old later) }
}

fn Branch.append(
  edit self,
  take later: Box<Branch<Item, Time>>,
  bound: Id<Time>,
  order: Order<Item>,
) {
  spec second = (old later).value

  proved require @is_sound(order) and later.is_sound(order) and @size() + later.size() < fanout
  proved require @node().is_balanced() and later.node().is_balanced() and later.shift == @shift
  claim never panics
  claim @is_sound(order) and @node().is_balanced() and @shift == old @shift
  claim @size() == (old self).size() + second.size()
    and identical(@steps(), (old self).steps() + second.steps())
  claim @node().joins((old self).node(), bound, second.node())

  proof soundness_in_parts(self, order)
  prove second.has_sound_children(order)
  from = @size()
  @adopt_all(later, bound)
  proof halves(self, old self, second, order)
  proof still_summed(old self, self, from, order)
  @summarize(from, order)
  proof branch_splits(self, old self, second)
}

// Adds another branch's children at the end. It leaves the summaries out of date.
fn Branch.adopt_all(edit self, take later: Box<Branch<Item, Time>>, bound: Id<Time>) {
  spec second = (old later).value
  spec from = (old self).size()

  proved require @is_packed()
    and later.is_packed()
    and later.shift == @shift
    and @size() + later.size() < fanout
  claim never panics
  claim @size() == from + second.size() and every at in @size()..fanout { @children[at] is :empty }
  claim (old self).is_run_of(self, 0)
    and second.is_run_of(self, from)
    and identical(@bounds.id(from - 1), bound)

  for child in 0..later.size() {
    invariant @size() == from + child and every at in @size()..fanout { @children[at] is :empty }
    invariant (old self).is_run_of(self, 0)
      and (child == 0 or identical(@bounds.id(from - 1), bound))

    @children[@size()] = replace(edit later.children[child], :empty)
    @bounds.push(if child == 0 { bound } else { later.bounds.get(child - 1) })
  }
}
