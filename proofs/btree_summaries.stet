// What each branch knows of its children, and what that says about its steps. Only proofs use this.
part of btree

// Whether every branch sums up its children correctly.
internal spec fn Node.is_sound(self, order: Order<Item>) -> Bool {
  opaque

  claim if result { @is_shaped() }

  match self {
    :empty => true
    :leaf(leaf) => leaf.is_sound(order)
    :branch(branch) => branch.is_packed()
      and branch.is_summed(order)
      and every child in branch.children { child.is_sound(order) }
  }
}

spec fn Branch.is_sound(self, order: Order<Item>) -> Bool { @node().is_sound(order) }

spec fn Branch.is_summed(self, order: Order<Item>) -> Bool {
  @has_lows() and @has_contest(:kept, order) and @has_contest(:removed, order)
}

spec fn Branch.has_lows(self) -> Bool {
  opaque

  (every child in 0..fanout {
    @lows[child]
      == if child < @size() {
        @start(child) + @children[child].lowest()
      } else {
        unused_low + @rise
      }
  })
    and @rise == @start(@size())
    and is_least(@lowest, @lows)
}

spec fn is_least(lowest: Int, lows: [Int; fanout]) -> Bool {
  (every child in 0..fanout { lowest <= lows[child] })
    and any child in 0..fanout { lowest == lows[child] }
}

// The level at a child's first gap, going by the summary of the one before it.
spec fn Branch.start(self, child: Int) -> Int {
  if not 0 < child <= fanout { return 0 }
  @lows[child - 1] - @children[child - 1].lowest() + @children[child - 1].rise()
}

spec fn Branch.has_contest(self, fate: Fate, order: Order<Item>) -> Bool {
  opaque

  claim if result { @contest(fate).is_sound(fate, order) }

  @contest(fate).is_sound(fate, order) and every child in 0..fanout {
    is_copy(@contest(fate).items[child], @children[child].best(fate), order)
  }
}

// If the order isn't valid, a copy only has to say whether there's such an entry.
internal spec fn is_copy<Item: Owned, Time: Owned>(
  item: Item?,
  entry: Entry<Item, Time>?,
  order: Order<Item>,
) -> Bool {
  original = entry else return item is none
  item is some(own) and if order.is_valid() { identical(own, original.item) }
}

// The entry that the winners lead to.
internal spec fn Node.best(self, fate: Fate) -> Entry<Item, Time>? {
  opaque

  match self {
    :empty => none
    :leaf(leaf) => leaf.best(fate)
    :branch(branch) => if branch.contest(fate).winner() is some(child) {
      branch.children[child].best(fate)
    } else {
      none
    }
  }
}

internal spec fn Node.best_place(self, fate: Fate) -> Int {
  opaque

  claim result >= 0

  match self {
    :empty => 0
    :leaf(leaf) => max(leaf.best_slot(fate), 0)
    :branch(branch) => {
      child = branch.contest(fate).winner() else return 0
      first_place(child, branch.shift) + branch.children[child].best_place(fate)
    }
  }
}

internal spec fn Node.best_at(self, fate: Fate) -> Int { @position(@best_place(fate)) }

// Whether the winners lead to the least kept item, or the greatest removed one.
internal spec fn Node.knows_best(self, fate: Fate, order: Order<Item>) -> Bool {
  entry = @best(fate) else return lacks(@steps(), fate, 0, @steps().size)
  @has_step(@best_place(fate))
    and is_pick(@steps(), fate, 0, @steps().size, @best_at(fate), order)
    and has_entry(@steps(), @best_at(fate), entry)
}

internal spec fn Node.knows_levels(self) -> Bool {
  opaque

  claim if result {
    -@steps().size <= @lowest() <= min(@rise(), 0)
      and @rise() <= @steps().size <= first_place(1, @width())
  }

  @steps().size <= first_place(1, @width())
    and @rise() == level(@steps(), @steps().size)
    and is_lowest(@steps(), @lowest())
}

internal proof fn tree_knows_best<Item: Owned + Copy, Time: Owned + Copy>(
  node: Node<Item, Time>,
  fate: Fate,
  order: Order<Item>,
) {
  require node.is_sound(order)
  claim node.knows_best(fate, order)

  if node is :leaf(leaf) { leaf_has_best(leaf.value, fate, order) }
  if node is :branch(branch) {
    prove every child in branch.children { child.knows_best(fate, order) } by {
      tree_knows_best(child, fate, order)
    }

    best_of_children(
      branch.value,
      fate,
      0,
      fanout,
      branch.contest(fate).winner() else fanout,
      order,
    )
    offsets_ascend(branch.value, 0, 0)
    if branch.contest(fate).winner() is some(winner) {
      lifted(branch.value, winner, branch.children[winner].best_place(fate))
    }
  }
}

// The child in from..to that has the step at this position.
spec fn Branch.owner(self, at: Int, from: Int, to: Int) -> Int {
  opaque

  decreases to - from
  claim if from <= to and @offset(from) <= at < @offset(to) {
    from <= result < to and @offset(result) <= at < @offset(result + 1)
  }

  if from >= to or at < @offset(from + 1) { from } else { @owner(at, from + 1, to) }
}

// The winner among some children has the closest item of all their steps.
proof fn best_of_children<Item: Owned + Copy, Time: Owned + Copy>(
  branch: Branch<Item, Time>,
  fate: Fate,
  from: Int,
  to: Int,
  winner: Int,
  order: Order<Item>,
) {
  spec steps = branch.steps()
  spec items = branch.contest(fate).items

  require 0 <= from <= to <= fanout,
    branch.has_contest(fate, order),
    is_best(items, from, to, winner, fate, order)
  require every child in branch.children { child.knows_best(fate, order) }

  claim if winner == fanout { lacks(steps, fate, branch.offset(from), branch.offset(to)) }
  claim if winner != fanout {
    from <= winner < to
      and branch.children[winner].best(fate) is some(entry)
      and has_entry(steps, branch.offset(winner) + branch.children[winner].best_at(fate), entry)
      and is_pick(
        steps,
        fate,
        branch.offset(from),
        branch.offset(to),
        branch.offset(winner) + branch.children[winner].best_at(fate),
        order,
      )
  }

  prove every at in 0..steps.size {
    if branch.offset(from) <= at < branch.offset(to) and has_fate(steps, at, fate) {
      from <= winner < to
        and outdoes(
          steps,
          fate,
          branch.offset(winner) + branch.children[winner].best_at(fate),
          at,
          order,
        )
    }
  } by {
    winner_outdoes(branch, fate, from, to, winner, branch.owner(at, from, to), at, order)
  }

  if winner != fanout {
    child_lies_at(branch, winner)
    offsets_ascend(branch, winner + 1, to)
  }
}

proof fn winner_outdoes<Item: Owned + Copy, Time: Owned + Copy>(
  branch: Branch<Item, Time>,
  fate: Fate,
  from: Int,
  to: Int,
  winner: Int,
  child: Int,
  at: Int,
  order: Order<Item>,
) {
  spec steps = branch.steps()
  spec items = branch.contest(fate).items

  require 0 <= from <= child < to <= fanout,
    branch.has_contest(fate, order),
    is_best(items, from, to, winner, fate, order)
  require every node in branch.children { node.knows_best(fate, order) }
  require branch.offset(child) <= at < branch.offset(child + 1), has_fate(steps, at, fate)

  claim from <= winner < to
    and outdoes(
      steps,
      fate,
      branch.offset(winner) + branch.children[winner].best_at(fate),
      at,
      order,
    )

  best_of_child(branch, fate, child, order)
  best_of_child(branch, fate, winner, order)
  if child != winner {
    offsets_ascend(branch, min(child, winner) + 1, max(child, winner))
  }
}

// A branch's copy of a child's item is that of the closest among that child's steps.
proof fn best_of_child<Item: Owned + Copy, Time: Owned + Copy>(
  branch: Branch<Item, Time>,
  fate: Fate,
  child: Int,
  order: Order<Item>,
) {
  spec node = branch.children[child]
  spec at = branch.offset(child) + node.best_at(fate)

  require 0 <= child < fanout, branch.has_contest(fate, order), node.knows_best(fate, order)

  claim if branch.contest(fate).items[child] is some(item) {
    is_pick(branch.steps(), fate, branch.offset(child), branch.offset(child + 1), at, order)
      and if order.is_valid() { has_item(branch.steps(), at, item) }
  } else {
    lacks(branch.steps(), fate, branch.offset(child), branch.offset(child + 1))
  }

  child_lies_at(branch, child)
}

// Whether this is the closest item with this fate in from..to, or none if there isn't one.
internal spec fn Node.gives(
  self,
  pick: Pick<Item>?,
  fate: Fate,
  from: Int,
  to: Int,
  order: Order<Item>,
) -> Bool {
  found = pick else return lacks(@steps(), fate, from, to)
  @has_step(found.place)
    and is_pick(@steps(), fate, from, to, @position(found.place), order)
    and if order.is_valid() { has_item(@steps(), @position(found.place), found.item) }
}

proof fn children_know_best<Item: Owned + Copy, Time: Owned + Copy>(
  branch: Branch<Item, Time>,
  fate: Fate,
  order: Order<Item>,
) {
  require branch.is_sound(order)
  claim branch.is_packed() and branch.has_contest(fate, order)
  claim every child in branch.children {
    child.is_sound(order) and child.knows_best(fate, order)
  } by {
    tree_knows_best(child, fate, order)
  }
}

// What a search for a pick knows as it comes to a branch.
proof fn beside_gap<Item: Owned + Copy, Time: Owned + Copy>(
  branch: Branch<Item, Time>,
  fate: Fate,
  gap: Int,
  order: Order<Item>,
) {
  spec child = digit(gap, branch.shift)

  require branch.is_sound(order)

  claim branch.contest(fate).is_sound(fate, order)
  claim branch.offset(child)
    <= branch.node().position(gap)
    <= branch.offset(child + 1)
    <= branch.offset(fanout)
  claim branch.offset(fanout) == branch.steps().size
  claim if branch.contest(fate).winner() is none {
    lacks(branch.steps(), fate, 0, branch.steps().size)
  }

  tree_knows_best(branch.node(), fate, order)
  position_is_inside(branch.children[child], low_part(gap, branch.shift))
  child_lies_at(branch, child)
}

proof fn pick_lifted<Item: Owned + Copy, Time: Owned + Copy>(
  branch: Branch<Item, Time>,
  child: Int,
  pick: Pick<Item>?,
  fate: Fate,
  from: Int,
  to: Int,
  order: Order<Item>,
) {
  spec node = branch.children[child]
  spec offset = branch.offset(child)
  spec place = first_place(child, branch.shift) + (pick?.place else 0)
  spec at = branch.node().position(place)

  require 0 <= child < fanout,
    branch.is_packed(),
    0 <= from,
    to <= node.steps().size,
    node.gives(pick, fate, from, to, order)

  claim if pick is some(found) {
    branch.node().has_step(place)
      and is_pick(branch.steps(), fate, offset + from, offset + to, at, order)
      and if order.is_valid() { has_item(branch.steps(), at, found.item) }
  } else {
    lacks(branch.steps(), fate, offset + from, offset + to)
  }

  pick_in_part(
    node.steps(),
    branch.steps(),
    offset,
    fate,
    from,
    to,
    node.position(pick?.place else 0),
    order,
  )
  if pick is some(found) { lifted(branch, child, found.place) }
}

proof fn closer_of_both<Item: Owned + Copy, Time: Owned + Copy>(
  node: Node<Item, Time>,
  fate: Fate,
  from: Int,
  middle: Int,
  to: Int,
  a: Pick<Item>?,
  b: Pick<Item>?,
  order: Order<Item>,
) {
  require from <= middle <= to,
    node.gives(a, fate, from, middle, order),
    node.gives(b, fate, middle, to, order)
  claim node.gives(closer(fate, a, b, order), fate, from, to, order)
}

internal proof fn tree_knows_levels<Item: Owned + Copy, Time: Owned + Copy>(
  node: Node<Item, Time>,
  order: Order<Item>,
) {
  require node.is_sound(order)
  claim node.knows_levels()

  if node is :leaf(leaf) { leaf_has_levels(leaf.value) }
  if node is :branch(branch) {
    prove every child in branch.children { child.knows_levels() } by {
      tree_knows_levels(child, order)
    }

    branch_knows_levels(branch.value)
  }
}

spec fn Branch.has_true_lows(self) -> Bool {
  @is_packed() and @has_lows() and every child in @children { child.knows_levels() }
}

proof fn lows_are_true<Item: Owned + Copy, Time: Owned + Copy>(
  branch: Branch<Item, Time>,
  order: Order<Item>,
) {
  require branch.is_sound(order)
  claim branch.has_true_lows()

  prove every child in branch.children { child.knows_levels() } by {
    tree_knows_levels(child, order)
  }
}

proof fn branch_knows_levels<Item: Owned + Copy, Time: Owned + Copy>(branch: Branch<Item, Time>) {
  require branch.has_true_lows()
  claim branch.node().knows_levels()

  steps = branch.steps()
  start_is_level(branch, branch.size())
  offsets_ascend(branch, branch.size(), fanout)
  places_ascend(0, branch.size(), branch.shift)
  stays_above(branch, 0, branch.size(), branch.lowest - 1)
  prove every child in 0..fanout {
    if branch.lows[child] == branch.lowest {
      any gap in 0..=steps.size { branch.lowest == level(steps, gap) }
    }
  } by {
    levels_of_child(branch, child)
  }
}

proof fn start_is_level<Item: Owned + Copy, Time: Owned + Copy>(
  branch: Branch<Item, Time>,
  child: Int,
) {
  require branch.has_true_lows(), 0 <= child <= branch.size()
  decreases child
  claim branch.start(child) == level(branch.steps(), branch.offset(child))
  claim branch.offset(child) <= first_place(child, branch.shift)

  if child == 0 { return }
  own = branch.children[child - 1].steps()
  start_is_level(branch, child - 1)
  child_lies_at(branch, child - 1)
  levels_in_part(own, branch.steps(), branch.offset(child - 1))
}

proof fn levels_of_child<Item: Owned + Copy, Time: Owned + Copy>(
  branch: Branch<Item, Time>,
  child: Int,
) {
  spec steps = branch.steps()

  require branch.has_true_lows(), 0 <= child < branch.size()

  claim branch.lows[child] == level(steps, branch.offset(child)) + branch.children[child].lowest()
  claim every gap in branch.offset(child)..=branch.offset(child + 1) {
    branch.lows[child] <= level(steps, gap)
  }

  claim any gap in 0..=steps.size { branch.lows[child] == level(steps, gap) }

  node = branch.children[child]
  start_is_level(branch, child)
  child_lies_at(branch, child)
  levels_in_part(node.steps(), steps, branch.offset(child))
  prove is_lowest(node.steps(), node.lowest())
}

proof fn stays_above<Item: Owned + Copy, Time: Owned + Copy>(
  branch: Branch<Item, Time>,
  from: Int,
  to: Int,
  floor: Int,
) {
  require branch.has_true_lows(),
    0 <= from < to <= branch.size(),
    every child in from..to { branch.lows[child] > floor }
  decreases to
  claim every gap in branch.offset(from)..=branch.offset(to) { level(branch.steps(), gap) > floor }

  levels_of_child(branch, to - 1)
  if from < to - 1 { stays_above(branch, from, to - 1, floor) }
}

// Whether this is the nearest gap at the lowest level, on this side of a position.
internal spec fn Node.has_nearest(self, found: Int?, side: Side, from: Int) -> Bool {
  place = found else return never_meets(@steps(), @lowest(), side, from)
  0 <= place < first_place(1, @width())
    and place < last_place
    and is_nearest(@steps(), @lowest(), side, from, @position(place))
}

// Whether a search from this gap stopped there, or else just after a later step, in that step's
// leaf. Where two leaves meet, it finds the end of the first and not the start of the second.
internal spec fn Node.stops_after_step(self, gap: Int, found: Int) -> Bool {
  found == gap or (@has_step(found - 1) and @position(found - 1) >= @position(gap))
}

// Whether the search for a lowest gap finds none in the child where it starts.
spec fn Branch.passes_over(self, side: Side, gap: Int) -> Bool {
  here = digit(gap, @shift)
  node = @children[here]
  @lows[here] != @lowest
    or never_meets(node.steps(), node.lowest(), side, node.position(low_part(gap, @shift)))
}

// A child that has its branch's lowest level is in use, and has a gap at that level.
proof fn lowest_child<Item: Owned + Copy, Time: Owned + Copy>(
  branch: Branch<Item, Time>,
  child: Int,
) {
  spec node = branch.children[child]

  require branch.has_true_lows(), 0 <= child < fanout, branch.lows[child] == branch.lowest

  claim child < branch.size() and is_part(node.steps(), branch.steps(), branch.offset(child))
  claim branch.lowest == level(branch.steps(), branch.offset(child)) + node.lowest()
  claim not never_meets(node.steps(), node.lowest(), :later, 0)
  claim not never_meets(node.steps(), node.lowest(), :earlier, node.steps().size)

  levels_of_child(branch, child)
}

// No gap is at the lowest level, from where a search starts until it gets to this child. That may
// be one past either end.
proof fn passed_over<Item: Owned + Copy, Time: Owned + Copy>(
  branch: Branch<Item, Time>,
  side: Side,
  gap: Int,
  child: Int,
) {
  spec here = digit(gap, branch.shift)
  spec from = branch.node().position(gap)
  spec to = branch.offset(if side is :later { child } else { child + 1 })

  require branch.has_true_lows(),
    branch.passes_over(side, gap),
    -1 <= child <= fanout,
    not side.has(here, child)
  require every other in min(here, child) + 1..max(here, child) {
    branch.lows[other] != branch.lowest
  }

  claim side.has(to, from)
  claim every at in 0..=branch.steps().size {
    if side.has(at, from)
        and side.has(to, at)
        and (at != to or not 0 <= child < fanout)
        and (side is :earlier or here < branch.size()) {
      level(branch.steps(), at) != branch.lowest
    }
  }

  (node, inner) = (branch.children[here], low_part(gap, branch.shift))
  (first, end) = (min(here, child) + 1, min(max(here, child), branch.size()))
  prove is_least(branch.lowest, branch.lows)
  position_is_inside(node, inner)
  child_lies_at(branch, here)
  offsets_ascend(branch, first, max(here, child))
  offsets_ascend(branch, end, max(here, child))
  if first < end { stays_above(branch, first, end, branch.lowest) }
  if here < branch.size() {
    prove every at in branch.offset(here)..=branch.offset(here + 1) {
      if side.has(at, from) { level(branch.steps(), at) != branch.lowest }
    } by {
      levels_of_child(branch, here)
      levels_in_part(node.steps(), branch.steps(), branch.offset(here))
    }
  }
}

// What a search for a lowest gap knows as it comes to a branch.
proof fn search_starts<Item: Owned + Copy, Time: Owned + Copy>(
  branch: Branch<Item, Time>,
  side: Side,
  gap: Int,
  order: Order<Item>,
) {
  spec here = digit(gap, branch.shift)
  spec inner = low_part(gap, branch.shift)

  require branch.is_sound(order), side is :earlier or gap == 0 or branch.node().has_gap(gap)

  claim branch.has_true_lows() and every child in branch.children { child.is_sound(order) }
  claim side is :earlier
    or (here < branch.size() and (inner == 0 or branch.children[here].has_gap(inner)))

  lows_are_true(branch, order)
}

proof fn found_here<Item: Owned + Copy, Time: Owned + Copy>(
  branch: Branch<Item, Time>,
  side: Side,
  gap: Int,
  found: Int,
) {
  spec here = digit(gap, branch.shift)
  spec node = branch.children[here]
  spec entered = node.position(low_part(gap, branch.shift))

  require branch.has_true_lows(),
    branch.lows[here] == branch.lowest,
    node is :empty or node.has_nearest(found, side, entered)

  claim branch.node()
    .has_nearest(first_place(here, branch.shift) + found, side, branch.node().position(gap))

  lowest_child(branch, here)
  lifted(branch, here, found)
  position_is_inside(node, low_part(gap, branch.shift))
  nearest_in_part(
    node.steps(),
    branch.steps(),
    branch.offset(here),
    branch.lowest,
    side,
    branch.offset(here) + entered,
    entered,
    node.position(found),
  )
}

proof fn found_beside<Item: Owned + Copy, Time: Owned + Copy>(
  branch: Branch<Item, Time>,
  side: Side,
  gap: Int,
  child: Int,
  found: Int?,
) {
  spec here = digit(gap, branch.shift)
  spec node = branch.children[child]
  spec entered = node.position(if side is :later { 0 } else { last_place })

  require branch.has_true_lows(),
    branch.passes_over(side, gap),
    0 <= child < fanout,
    not side.has(here, child)
  require every other in min(here, child) + 1..max(here, child) {
    branch.lows[other] != branch.lowest
  }

  require branch.lows[child] == branch.lowest,
    node.is_shaped(),
    node is :empty or node.has_nearest(found, side, entered)

  claim found is some(inner)
    and branch.node()
      .has_nearest(first_place(child, branch.shift) + inner, side, branch.node().position(gap))

  lowest_child(branch, child)
  ends_of(node)
  child_lies_at(branch, child)
  passed_over(branch, side, gap, child)
  if found is some(inner) {
    lifted(branch, child, inner)
    nearest_in_part(
      node.steps(),
      branch.steps(),
      branch.offset(child),
      branch.lowest,
      side,
      branch.node().position(gap),
      entered,
      node.position(inner),
    )
  }
}

proof fn stops_here<Item: Owned + Copy, Time: Owned + Copy>(
  branch: Branch<Item, Time>,
  gap: Int,
  found: Int,
) {
  spec here = digit(gap, branch.shift)
  spec inner = low_part(gap, branch.shift)

  require branch.is_packed(), gap == 0 or branch.node().has_gap(gap)
  require branch.children[here].stops_after_step(inner, found)

  claim branch.node().stops_after_step(gap, first_place(here, branch.shift) + found)

  digits_of(gap, branch.shift)
  if found != inner { lifted(branch, here, found - 1) }
}

proof fn stops_beside<Item: Owned + Copy, Time: Owned + Copy>(
  branch: Branch<Item, Time>,
  gap: Int,
  child: Int,
  found: Int,
) {
  spec here = digit(gap, branch.shift)
  spec node = branch.children[child]

  require branch.has_true_lows(), branch.passes_over(:later, gap), here < child < fanout
  require every other in here + 1..child { branch.lows[other] != branch.lowest }
  require branch.lows[child] == branch.lowest, node.is_shaped()
  require node is :empty or node.has_nearest(found, :later, node.position(0))
  require node.stops_after_step(0, found)

  claim branch.node().stops_after_step(gap, first_place(child, branch.shift) + found)

  lowest_child(branch, child)
  ends_of(node)
  passed_over(branch, :later, gap, child)

  // If the child's first gap were a lowest one, the last gap of the child before it would be too.
  prove found != 0 by {
    levels_of_child(branch, child - 1)
    child_lies_at(branch, child - 1)
    levels_in_part(branch.children[child - 1].steps(), branch.steps(), branch.offset(child - 1))
  }

  lifted(branch, child, found - 1)
}

proof fn found_nowhere<Item: Owned + Copy, Time: Owned + Copy>(
  branch: Branch<Item, Time>,
  side: Side,
  gap: Int,
) {
  spec here = digit(gap, branch.shift)

  require branch.has_true_lows(),
    branch.passes_over(side, gap),
    side is :earlier or here < branch.size()
  require every other in 0..fanout { side.has(here, other) or branch.lows[other] != branch.lowest }

  claim never_meets(branch.steps(), branch.lowest, side, branch.node().position(gap))

  passed_over(branch, side, gap, if side is :later { fanout } else { -1 })
}

// The entries of the kept items, a leaf at a time.
internal spec fn Node.kept_entries(self) -> [Entry<Item, Time>] {
  opaque

  match self {
    :empty => []
    :leaf(leaf) => leaf.kept_entries()
    :branch(branch) => branch.children.flat_map(child => child.kept_entries())
  }
}

spec fn Branch.kept_entries(self, count: Int) -> [Entry<Item, Time>] {
  opaque

  claim if count == 0 { result.size == 0 }

  if 0 <= count <= fanout { @children[..count].flat_map(child => child.kept_entries()) } else { [] }
}

proof fn one_more_listed<Item: Owned + Copy, Time: Owned + Copy>(
  branch: Branch<Item, Time>,
  child: Int,
) {
  require 0 <= child < fanout
  claim identical(
    branch.kept_entries(child + 1),
    branch.kept_entries(child) + branch.children[child].kept_entries(),
  )
  claim identical(
    steps_of(branch.children[..child + 1]),
    steps_of(branch.children[..child]) + branch.children[child].steps(),
  )
}

internal proof fn tree_is_listed<Item: Owned + Copy, Time: Owned + Copy>(
  node: Node<Item, Time>,
  order: Order<Item>,
) {
  require node.is_sound(order)
  claim is_listing(node.kept_entries(), node.steps(), order)
  claim if node.best(:kept) is none { node.kept_entries().size == 0 } by {
    tree_knows_best(node, :kept, order)
    nothing_to_list(node.kept_entries(), node.steps(), order)
  }

  if node is :leaf(leaf) { leaf_is_listed(leaf.value, order) }
  if node is :branch(branch) {
    prove every child in branch.children {
      is_listing(child.kept_entries(), child.steps(), order)
    } by {
      tree_is_listed(child, order)
    }

    children_are_listed(branch.value, fanout, order)
    prove identical(node.kept_entries(), branch.kept_entries(fanout))
    prove identical(node.steps(), steps_of(branch.children[..fanout]))
  }
}

proof fn children_are_listed<Item: Owned + Copy, Time: Owned + Copy>(
  branch: Branch<Item, Time>,
  count: Int,
  order: Order<Item>,
) {
  require 0 <= count <= fanout,
    every child in branch.children { is_listing(child.kept_entries(), child.steps(), order) }
  decreases count
  claim is_listing(branch.kept_entries(count), steps_of(branch.children[..count]), order)

  if count == 0 { return }
  last = branch.children[count - 1]
  children_are_listed(branch, count - 1, order)
  one_more_listed(branch, count - 1)
  listings_join(
    branch.kept_entries(count - 1),
    steps_of(branch.children[..count - 1]),
    last.kept_entries(),
    last.steps(),
    order,
  )
}
