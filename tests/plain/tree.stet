// A sequence of steps in an AVL tree, which finds, adds or removes the step at any position in
// logarithmic time. It's as quick to find the bridges on either side of a gap, or the least kept
// item or greatest removed one in a range.
//
// Every call on one tree has to pass the same order.
//
// The claims here and in amend.stet say `if` in place of a `proved require`, which every program
// that imports the package would have to prove again for its own types.
import ../../proofs/method/levels { is_lowest, level, levels_around }
import ./picks { Pick, closer, is_pick, same_range, shifted }
import ../../proofs/method/replay { present }
import ../../internal/steps { Fate, Order, Step, inserted, refated }

pub type Tree<Item: Owned, Label: Owned> { root: Box<Node<Item, Label>>? = none }

type Node<Item: Owned, Label: Owned> {
  step: Step<Item, Label>,
  left: Tree<Item, Label> = Tree {},
  right: Tree<Item, Label> = Tree {},
  // These sum up the node's whole subtree, and `refresh` works them out.
  size: Size = 0,
  height: Size = 0,
  rise: Int = 0,    // This is the level at its last gap, taking the level at its first to be 0.
  lowest: Int = 0,  // This is the lowest level at any of its gaps, measured in the same way.
  least_kept: Pick<Item>? = none,
  greatest_removed: Pick<Item>? = none,
}

// The steps that a tree holds, in order.
pub spec fn Tree.steps(self) -> [Step<Item, Label>] {
  node = @root else return []
  node.left.steps() + [node.step] + node.right.steps()
}

spec fn Node.steps(self) -> [Step<Item, Label>] { @left.steps() + [@step] + @right.steps() }

// Whether every node knows the size of its subtree.
pub spec fn Tree.is_counted(self) -> Bool {
  claim if result { @size() == @steps().size }

  node = @root else return true
  node.left.is_counted() and node.right.is_counted() and node.size == node.steps().size
}

// Whether every node knows the levels in its subtree.
pub spec fn Tree.is_leveled(self) -> Bool {
  claim if result { @is_counted() }
  claim if result {
    @rise() == level(@steps(), @size()) and is_lowest(@steps(), @lowest())
  }

  node = @root else return true
  node.left.is_leveled() and node.right.is_leveled() and node.has_right_levels()
}

spec fn Node.has_right_levels(self) -> Bool {
  @size == @steps().size and @rise == level(@steps(), @size) and is_lowest(@steps(), @lowest)
}

// Whether every node is in balance, and sums up its subtree correctly.
pub spec fn Tree.is_sound(self, order: Order<Item>) -> Bool {
  claim if result { @is_leveled() }

  node = @root else return true
  node.left.is_sound(order)
    and node.right.is_sound(order)
    and node.is_fresh(order)
    and -1 <= node.tilt() <= 1
}

spec fn Node.has_sound_sides(self, order: Order<Item>) -> Bool {
  @left.is_sound(order) and @right.is_sound(order)
}

spec fn Node.tilt(self) -> Int { @right.height() - @left.height() }

spec fn Node.is_fresh(self, order: Order<Item>) -> Bool {
  @height == max(@left.height(), @right.height()) + 1
    and @has_right_levels()
    and is_pick(@steps(), :kept, 0, @size, @least_kept, order)
    and is_pick(@steps(), :removed, 0, @size, @greatest_removed, order)
}

pub fn Tree.new() -> Tree<Item, Label> { Tree {} }

pub fn Tree.size(self) -> Size { @root?.size else 0 }

fn Tree.height(self) -> Size { @root?.height else 0 }

fn Tree.rise(self) -> Int { @root?.rise else 0 }

fn Tree.lowest(self) -> Int { @root?.lowest else 0 }

pub fn Tree.step(self, at: Size) -> read Step<Item, Label> {
  claim if @is_counted() { at < @size() and identical(result, @steps()[at]) }

  node = @root else panic("a position is inside the tree")
  here = node.left.size()
  if at < here { return node.left.step(at) }
  if at > here { return node.right.step(at - here - 1) }
  node.step
}

// Returns how many steps pass the test, all of which have to come before those that don't.
pub fn Tree.partition_point(self, passes: fn(Label) -> Bool) -> Size {
  claim if @is_counted() { result <= @size() }
  claim if @is_counted() { result == 0 or passes(@steps()[result - 1].label) }
  claim if @is_counted() { result == @size() or not passes(@steps()[result].label) }

  node = @root else return 0
  if not passes(node.step.label) { return node.left.partition_point(passes) }
  node.left.size() + 1 + node.right.partition_point(passes)
}

// Returns the last gap, up to and including `to`, whose level is at most 0. `start` is the level at
// this tree's first gap.
pub fn Tree.last_bridge(self, to: Size, start: Int = 0) -> Size? {
  claim if @is_leveled() {
    if result is some(gap) {
      gap <= min(to, @size()) and start + level(@steps(), gap) <= 0
    }
  }

  claim if @is_leveled() {
    every gap in 0..=min(to, @size()) {
      if start + level(@steps(), gap) <= 0 { result is some(last) and gap <= last }
    }
  }

  if start + @lowest() > 0 { return none }
  node = @root else return 0
  proof levels_around(node.left.steps(), node.step, node.right.steps())
  past = node.left.size() + 1
  if to >= past and node.right.last_bridge(to - past, start + node.middle()) is some(gap) {
    return past + gap
  }

  node.left.last_bridge(to, start)
}

// Returns the first gap, from `from` on, whose level is at most 0.
pub fn Tree.first_bridge(self, from: Int, start: Int = 0) -> Size? {
  claim if @is_leveled() {
    if result is some(gap) { from <= gap <= @size() and start + level(@steps(), gap) <= 0 }
  }

  claim if @is_leveled() {
    every gap in max(from, 0)..=@size() {
      if start + level(@steps(), gap) <= 0 { result is some(first) and first <= gap }
    }
  }

  if from > @size() or start + @lowest() > 0 { return none }
  node = @root else return 0
  proof levels_around(node.left.steps(), node.step, node.right.steps())
  if node.left.first_bridge(from, start) is some(gap) { return gap }
  past = node.left.size() + 1
  past + try node.right.first_bridge(from - past, start + node.middle())
}

// Of the items with this fate that are inserted in from..to, returns the one that's closest to
// having the other fate. That's the least kept item, or the greatest removed one.
pub fn Tree.pick(self, fate: Fate, from: Int, to: Int, order: Order<Item>) -> Pick<Item>? {
  spec is_ready = @is_sound(order)

  claim if is_ready { is_pick(@steps(), fate, from, to, result, order) }

  node = try @root
  if to <= 0 or from >= node.size { return none }
  if from <= 0 and to >= node.size { return @summary(fate) }
  past = node.left.size() + 1
  left = node.left.pick(fate, from, to, order)
  right = node.right.pick(fate, from - past, to - past, order)
  node.combine(fate, from, to, left, right, order)
}

fn Tree.summary(self, fate: Fate) -> Pick<Item>? {
  node = try @root
  if fate is :kept { node.least_kept } else { node.greatest_removed }
}

// Adds the insertions whose items are kept to a list, in order. It skips subtrees that have none.
pub fn Tree.collect_kept<Item: Owned, Label: Owned + Copy>(
  self,
  edit found: List<Step<Item, Label>>,
  order: ProofOnly<Order<Item>>,
) {
  claim if @is_sound(order) { identical(found, old found + present(@steps())) }

  node = @root else return
  if node.least_kept is none {
    proof if @is_sound(order) {
      prove every step in @steps() { step.action is not :insertion(_, :kept) }
    }

    return
  }

  node.left.collect_kept(edit found, order)
  if node.step.action is :insertion(_, :kept) { found.push(node.step) }
  node.right.collect_kept(edit found, order)
}

// Changes the fate of the item that's inserted at this position.
pub fn Tree.set_fate(edit self, at: Size, fate: Fate, order: Order<Item>) {
  spec was = (old self).steps()
  spec is_ready = (old self).is_sound(order)

  claim if is_ready { at < was.size }
  claim if is_ready { @is_sound(order) and @height() == (old self).height() }
  claim if is_ready { identical(@steps(), refated(was, at, fate)) }

  edit node = @root else panic("a position is inside the tree")
  here = node.left.size()
  if at < here {
    node.left.set_fate(at, fate, order)
  } else if at > here {
    node.right.set_fate(at - here - 1, fate, order)
  } else {
    :insertion(item, _) = node.step.action else panic("only an insertion has a fate")
    node.step.action = :insertion(item, fate)
  }

  node.refresh(order)
}

pub fn Tree.insert(edit self, at: Size, take step: Step<Item, Label>, order: Order<Item>) {
  spec was = (old self).steps()
  spec is_ready = (old self).is_sound(order) and at <= was.size

  claim if is_ready {
    @is_sound(order) and 0 <= @height() - (old self).height() <= 1
  }

  claim if is_ready { identical(@steps(), inserted(was, at, old step)) }

  edit node = @root else {
    var leaf = Box.of(Node { step })
    leaf.refresh(order)
    @root = leaf
    return
  }

  here = node.left.size()
  if at <= here {
    node.left.insert(at, step, order)
  } else {
    node.right.insert(at - here - 1, step, order)
  }

  rebalance(edit node, order)
}

pub fn Tree.remove(edit self, at: Size, order: Order<Item>) -> Step<Item, Label> {
  spec was = (old self).steps()
  spec is_ready = (old self).is_sound(order)

  claim if is_ready { at < was.size }
  claim if is_ready {
    @is_sound(order) and 0 <= (old self).height() - @height() <= 1
  }

  claim if is_ready {
    identical(@steps(), was.without(at)) and identical(result, was[at])
  }

  var node = @root.take() else panic("a position is inside the tree")
  here = node.left.size()
  if at == here and node.right.root is none {
    Node { step, left, .. } = take node.value
    self = left
    return step
  }

  step = if at < here {
    node.left.remove(at, order)
  } else if at > here {
    node.right.remove(at - here - 1, order)
  } else {
    next = node.right.remove(0, order)
    replace(edit node.step, next)
  }

  rebalance(edit node, order)
  @root = node
  step
}

// Mends a node after one of its sides has grown or shrunk by at most one level.
fn rebalance<Item: Owned, Label: Owned>(edit node: Box<Node<Item, Label>>, order: Order<Item>) {
  spec was = (old node).value
  spec taller = max(was.left.height(), was.right.height())
  spec is_ready = was.has_sound_sides(order) and -2 <= was.tilt() <= 2

  claim if is_ready {
    node.has_sound_sides(order) and node.is_fresh(order) and -1 <= node.tilt() <= 1
  }

  claim if is_ready {
    node.height == taller + 1 or (node.height == taller and was.tilt().abs() == 2)
  }

  claim if is_ready { identical(node.steps(), was.steps()) }

  if node.left.height() > node.right.height() + 1 {
    if edit node.left.root is some(child) and child.right.height() > child.left.height() {
      rotate_left(edit child, order)
    }

    rotate_right(edit node, order)
  } else if node.right.height() > node.left.height() + 1 {
    if edit node.right.root is some(child) and child.left.height() > child.right.height() {
      rotate_right(edit child, order)
    }

    rotate_left(edit node, order)
  } else {
    node.refresh(order)
  }
}

fn rotate_left<Item: Owned, Label: Owned>(edit node: Box<Node<Item, Label>>, order: Order<Item>) {
  spec is_ready = (old node).left.is_sound(order)
    and (old node).right.root is some(child)
    and child.has_sound_sides(order)
    and (child.left.height() - (old node).left.height()).abs() <= 1

  claim if is_ready { node.has_sound_sides(order) and node.is_fresh(order) }
  claim if is_ready { identical(node.steps(), (old node).steps()) }
  claim if is_ready {
    (old node).right.root is some(child)
      and node.right.height() == child.right.height()
      and node.left.height() == max((old node).left.height(), child.left.height()) + 1
  }

  var other = node.right.root.take() else panic("the taller side has a node")
  swap(edit node.right, edit other.left)
  node.refresh(order)
  swap(edit node, edit other)
  node.left.root = other
  node.refresh(order)
}

fn rotate_right<Item: Owned, Label: Owned>(edit node: Box<Node<Item, Label>>, order: Order<Item>) {
  spec is_ready = (old node).right.is_sound(order)
    and (old node).left.root is some(child)
    and child.has_sound_sides(order)
    and (child.right.height() - (old node).right.height()).abs() <= 1

  claim if is_ready { node.has_sound_sides(order) and node.is_fresh(order) }
  claim if is_ready { identical(node.steps(), (old node).steps()) }
  claim if is_ready {
    (old node).left.root is some(child)
      and node.left.height() == child.left.height()
      and node.right.height() == max((old node).right.height(), child.right.height()) + 1
  }

  var other = node.left.root.take() else panic("the taller side has a node")
  swap(edit node.left, edit other.right)
  node.refresh(order)
  swap(edit node, edit other)
  node.right.root = other
  node.refresh(order)
}

// How much the level rises from the subtree's first gap to the one just after the node's own step.
fn Node.middle(self) -> Int { @left.rise() + @step.rise() }

fn Node.refresh(edit self, order: Order<Item>) {
  spec is_ready = (old self).has_sound_sides(order)

  claim if is_ready { @is_fresh(order) }
  claim if is_ready {
    identical(@step, old @step) and identical(@left, old @left) and identical(@right, old @right)
  }

  proof levels_around(@left.steps(), @step, @right.steps())
  @size = @left.size() + 1 + @right.size()
  @height = max(@left.height(), @right.height()) + 1
  @rise = @middle() + @right.rise()
  @lowest = min(@left.lowest(), @middle() + @right.lowest())
  @least_kept = @summarize(:kept, order)
  @greatest_removed = @summarize(:removed, order)
}

fn Node.summarize(self, fate: Fate, order: Order<Item>) -> Pick<Item>? {
  spec is_ready = @has_sound_sides(order) and @size == @steps().size

  claim if is_ready { is_pick(@steps(), fate, 0, @size, result, order) }

  (left, right) = (@left.summary(fate), @right.summary(fate))
  proof if is_ready { same_range(@left.steps(), fate, 0, @size, left, order) }
  proof if is_ready {
    same_range(@right.steps(), fate, -@left.size() - 1, @right.size(), right, order)
  }

  @combine(fate, 0, @size, left, right, order)
}

// Chooses among the picks from a node's two sides, and its own step if that's in the range.
inline fn Node.combine(
  self,
  fate: Fate,
  from: Int,
  to: Int,
  take left: Pick<Item>?,
  take right: Pick<Item>?,
  order: Order<Item>,
) -> Pick<Item>? {
  spec is_ready = @left.is_counted()
    and is_pick(@left.steps(), fate, from, to, old left, order)
    and is_pick(
      @right.steps(),
      fate,
      from - @left.size() - 1,
      to - @left.size() - 1,
      old right,
      order,
    )

  claim if is_ready { is_pick(@steps(), fate, from, to, result, order) }

  here = @left.size()
  own: Pick<Item>? = if @step.action is :insertion(item, own_fate)
      and own_fate == fate
      and from <= here < to {
    Pick { at: here, item }
  } else {
    none
  }

  closer(fate, closer(fate, left, own, order), shifted(right, here + 1), order)
}

// A sound tree of n steps has at most 2 * log2(n + 1) levels.
pub proof fn is_shallow<Item: Owned, Label: Owned>(tree: Tree<Item, Label>, order: Order<Item>) {
  require tree.is_sound(order)
  claim 1 << ((tree.height() + 1) / 2) <= tree.steps().size + 1

  if tree.root is some(node) {
    is_shallow(node.left, order)
    is_shallow(node.right, order)
  }
}
