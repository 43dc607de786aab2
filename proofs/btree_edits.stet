// Why an edit keeps a tree sound, and in balance. Only proofs use this.
part of btree

// Whether every node below this one is over a quarter full, and isn't full.
spec fn Node.is_balanced(self) -> Bool {
  opaque

  :branch(branch) = self else return true
  every child in branch.children {
    child is :empty or (child.has_fair_size() and child.is_balanced())
  }
}

spec fn Node.has_fair_size(self) -> Bool { @capacity() / 4 < @size() < @capacity() }

spec fn Node.is_fair(self) -> Bool { self is :empty or (@has_fair_size() and @is_balanced()) }

// The same, except that the leaf at this place may have one step too many or too few.
spec fn Node.is_balanced_but(self, place: Int) -> Bool {
  opaque

  :branch(branch) = self else return true
  here = digit(place, branch.shift)
  node = branch.children[here]
  (every at, child in branch.children { at == here or child.is_fair() })
    and node.is_balanced_but(low_part(place, branch.shift))
    and if node is :leaf(_) { node.size() >= leaf_capacity / 4 } else { node.has_fair_size() }
}

// A root may be nearly empty, though a branch needs two children.
internal spec fn Node.is_balanced_root(self) -> Bool {
  self is :empty or (@is_balanced() and Int(self is :branch(_)) < @size() < @capacity())
}

internal spec fn Node.is_balanced_root_but(self, place: Int) -> Bool {
  self is :leaf(_) or (@is_balanced_but(place) and 1 < @size() < @capacity())
}

// Whether a node is what `was` becomes by an edit at this place, with this effect.
spec fn Node.is_edit_of(
  self,
  was: Node<Item, Time>,
  place: Int,
  change: Edit<Item, Time>,
  effect: Effect,
) -> Bool {
  identical(@steps(), change.made(was.steps(), was.position(place))) and @differs_by(was, effect)
}

// Whether an effect tells all that differs between the summaries of two nodes.
spec fn Node.differs_by(self, was: Node<Item, Time>, effect: Effect) -> Bool {
  @has_risen(was, effect.rise, effect.moves_lowest)
    and (effect.has_new_least or identical(@best(:kept), was.best(:kept)))
    and (effect.has_new_greatest or identical(@best(:removed), was.best(:removed)))
}

spec fn Node.has_risen(self, was: Node<Item, Time>, rise: Int, moves_lowest: Bool) -> Bool {
  -1 <= rise <= 1
    and @rise() == was.rise() + rise
    and @lowest() == was.lowest() + if moves_lowest { rise } else { 0 }
}

// Whether a node has the size and the depth of `was`, and is as well balanced.
spec fn Node.has_shape_of(self, was: Node<Item, Time>) -> Bool {
  self is not :empty
    and @width() == was.width()
    and @size() == was.size()
    and if was.is_balanced() { @is_balanced() }
}

// Whether a branch has the children and bounds of `was`, apart from what's inside this child.
spec fn Branch.differs_in(self, was: Branch<Item, Time>, child: Int) -> Bool {
  0 <= child < min(was.size(), fanout)
    and @shift == was.shift
    and identical(@bounds, was.bounds)
    and @children[child] is not :empty
    and @children[child].width() == @shift
    and every other in 0..fanout {
      other == child or identical(@children[other], was.children[other])
    }
}

spec fn Branch.has_sound_children(self, order: Order<Item>) -> Bool {
  @is_packed() and every child in @children { child.is_sound(order) }
}

// Whether the summaries are right for the children before this one.
spec fn Branch.is_summed_until(self, count: Int, order: Order<Item>) -> Bool {
  opaque

  0 <= count <= fanout
    and @has_contests_until(count, order)
    and every child in 0..count { @lows[child] == @start(child) + @children[child].lowest() }
}

spec fn Branch.has_contests_until(self, count: Int, order: Order<Item>) -> Bool {
  @least.is_sound(:kept, order)
    and @greatest.is_sound(:removed, order)
    and (every child in 0..min(count, fanout) {
      is_copy(@least.items[child], @children[child].best(:kept), order)
    })
    and every child in 0..min(count, fanout) {
      is_copy(@greatest.items[child], @children[child].best(:removed), order)
    }
}

// The parts of what makes a branch sound.
proof fn soundness_in_parts<Item: Owned + Copy, Time: Owned + Copy>(
  branch: Branch<Item, Time>,
  order: Order<Item>,
) {
  require branch.is_sound(order)

  claim branch.has_sound_children(order) and branch.is_summed(order)
  claim is_least(branch.lowest, branch.lows) and branch.has_modest_levels()
  claim every count in 0..=branch.size() { branch.is_summed_until(count, order) }

  lows_are_true(branch, order)
  branch_knows_levels(branch)
  prove every child in 0..branch.size() { branch.lows[child] <= 1 << 61 } by {
    levels_of_child(branch, child)
  }
}

// Whether the levels are far from overflowing.
spec fn Branch.has_modest_levels(self) -> Bool {
  -(1 << 61) <= @lowest <= 0
    and -(1 << 61) <= @rise <= 1 << 61
    and every low in @lows { low <= 3 << 61 }
}

proof fn start_is_modest<Item: Owned + Copy, Time: Owned + Copy>(
  branch: Branch<Item, Time>,
  count: Int,
  order: Order<Item>,
) {
  require branch.has_sound_children(order), 0 <= count <= fanout
  require every child in 0..count {
    branch.lows[child] == branch.start(child) + branch.children[child].lowest()
  }

  decreases count

  claim -count * (1 << max_shift) <= branch.start(count) <= count * (1 << max_shift)
  claim every child in branch.children {
    -(1 << max_shift) <= child.lowest() <= min(child.rise(), 0) and child.rise() <= 1 << max_shift
  }

  prove every child in branch.children { child.knows_levels() } by {
    tree_knows_levels(child, order)
  }

  if count > 0 { start_is_modest(branch, count - 1, order) }
}

// The lowest of the first few levels in a column, if they're written in rows of eight.
spec fn least_in_column(lows: [Int; fanout], column: Int, rows: Int) -> Int {
  if not 0 <= column < 8 { return unused_low }
  first = if rows > 0 { min(unused_low, lows[column]) } else { unused_low }
  second = if rows > 1 { min(first, lows[column + 8]) } else { first }
  third = if rows > 2 { min(second, lows[column + 16]) } else { second }
  if rows > 3 { min(third, lows[column + 24]) } else { third }
}

// Whether an edit can be made at this place.
internal spec fn Node.allows(self, change: Edit<Item, Time>, place: Int) -> Bool {
  change.suits(@steps(), @position(place))
    and if change is :remove | :set_fate(_) { @has_step(place) } else { @has_gap(place) }
}

proof fn edit_goes_down<Item: Owned + Copy, Time: Owned + Copy>(
  branch: Branch<Item, Time>,
  change: Edit<Item, Time>,
  place: Int,
  order: Order<Item>,
) {
  spec child = digit(place, branch.shift)
  spec inner = low_part(place, branch.shift)
  spec node = branch.children[child]

  require branch.is_sound(order), branch.node().allows(change, place)

  claim child < branch.size() and node.is_sound(order) and node.width() == branch.shift
  claim node.allows(change, inner)
  claim branch.node().position(place) == branch.offset(child) + node.position(inner)

  gap_in_child(branch, place)
  position_is_inside(node, inner)
}

// A branch is sound again once it has noted what changed in one child.
proof fn resummed<Item: Owned + Copy, Time: Owned + Copy>(
  was: Branch<Item, Time>,
  now: Branch<Item, Time>,
  child: Int,
  rise: Int,
  moves_lowest: Bool,
  order: Order<Item>,
) {
  spec node = now.children[child]

  require was.is_sound(order), now.differs_in(was, child), node.is_sound(order)
  require node.has_risen(was.children[child], rise, moves_lowest)
  require now.is_raised(was, child + Int(not moves_lowest), rise)
  require now.has_replayed(was, child, :kept, order), now.has_replayed(was, child, :removed, order)

  claim now.is_sound(order)

  prove was.has_sound_children(order) and was.is_summed(order)
  prove now.has_sound_children(order)
  prove now.has_lows()
  prove now.has_contest(:kept, order)
  prove now.has_contest(:removed, order)
}

spec fn Branch.is_raised(self, was: Branch<Item, Time>, from: Int, rise: Int) -> Bool {
  @rise == was.rise + rise and is_least(@lowest, @lows) and every child in 0..fanout {
    @lows[child] == was.lows[child] + if child >= from { rise } else { 0 }
  }
}

spec fn Branch.has_replayed(
  self,
  was: Branch<Item, Time>,
  child: Int,
  fate: Fate,
  order: Order<Item>,
) -> Bool {
  0 <= child < fanout
    and @contest(fate).is_sound(fate, order)
    and is_copy(@contest(fate).items[child], @children[child].best(fate), order)
    and every other in 0..fanout {
      other == child or identical(@contest(fate).items[other], was.contest(fate).items[other])
    }
}

// An edit of a child's steps is the same edit of its branch's.
proof fn edit_lifted<Item: Owned + Copy, Time: Owned + Copy>(
  was: Branch<Item, Time>,
  now: Branch<Item, Time>,
  child: Int,
  change: Edit<Item, Time>,
  at: Int,
) {
  spec own = was.children[child].steps()

  require now.differs_in(was, child),
    change.suits(own, at),
    identical(now.children[child].steps(), change.made(own, at))

  claim identical(now.steps(), change.made(was.steps(), was.offset(child) + at))

  child_is_part(was, child)
  child_is_part(now, child)
}

internal proof fn made_between<Item: Owned + Copy, Time: Owned + Copy>(
  left: [Step<Item, Id<Time>>],
  own: [Step<Item, Id<Time>>],
  right: [Step<Item, Id<Time>>],
  change: Edit<Item, Time>,
  at: Int,
) {
  require change.suits(own, at)
  claim identical(
    left + change.made(own, at) + right,
    change.made(left + own + right, left.size + at),
  )
}

// Whether a kept item at this position would be the greatest, if it were removed.
internal spec fn tops<Item: Owned, Label: Owned>(
  steps: [Step<Item, Label>],
  at: Int,
  item: Item,
  order: Order<Item>,
) -> Bool {
  opaque

  if not order.is_valid() { return true }
  has_item(steps, at, item) and every other, step in steps {
    if step.action is :insertion(rival, :removed) {
      is_closer(:removed, item, at, rival.value, other, order)
    }
  }
}

// What's known on the way down to such an item, if it's the least kept one.
proof fn least_goes_down<Item: Owned + Copy, Time: Owned + Copy>(
  branch: Branch<Item, Time>,
  item: Item,
  order: Order<Item>,
) {
  spec child = branch.least.winner() else 0
  spec node = branch.children[child]

  require branch.is_sound(order), branch.node().best(:kept) is not none
  require tops(branch.steps(), branch.node().best_at(:kept), item, order)

  claim branch.least.winner() is not none and node.best(:kept) is not none and node is not :empty
  claim branch.node().best_at(:kept) == branch.offset(child) + node.best_at(:kept)
  claim has_fate(node.steps(), node.best_at(:kept), :kept)
    and tops(node.steps(), node.best_at(:kept), item, order)
  claim beats_the_rest(branch.greatest.items, child, item, :removed, order)
  claim beats_the_rest(branch.least.items, child, item, :kept, order)

  children_know_best(branch, :kept, order)
  prove node.best(:kept) is not none and node.knows_best(:kept, order)
  lifted(branch, child, node.best_place(:kept))
  child_lies_at(branch, child)

  prove if order.is_valid() {
    branch.least.items[child] is some(own) and identical(own, item)
  }

  prove every rival in 0..fanout {
    if order.is_valid() and rival != child and branch.greatest.items[rival] is some(other) {
      is_closer(:removed, item, child, other, rival, order)
    }
  } by {
    best_of_child(branch, :removed, rival, order)
    offsets_ascend(branch, min(child, rival) + 1, max(child, rival))
  }
}

proof fn becomes_greatest<Item: Owned + Copy, Time: Owned + Copy>(
  was: [Step<Item, Id<Time>>],
  now: Node<Item, Time>,
  at: Int,
  item: Item,
  order: Order<Item>,
) {
  require now.is_sound(order), has_fate(was, at, :kept), tops(was, at, item, order)
  require identical(now.steps(), refated(was, at, :removed))
  claim now.best(:removed) is some(entry) and if order.is_valid() { identical(item, entry.item) }

  tree_knows_best(now, :removed, order)
  prove has_fate(now.steps(), at, :removed)
}
