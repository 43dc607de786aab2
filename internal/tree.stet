// A sequence of steps in an AVL tree, which finds, adds or removes the step at any position in
// logarithmic time, and finds the bridges on either side of a gap.
import ./steps { Step }

pub type Tree<Item: Owned, Label: Owned> { root: Box<Node<Item, Label>>? = none }

type Node<Item: Owned, Label: Owned> {
  step: Step<Item, Label>,
  left: Tree<Item, Label> = Tree {},
  right: Tree<Item, Label> = Tree {},
  // These sum up the node's whole subtree, and `refresh` works them out.
  size: Size = 0,
  height: Size = 0,
  rise: Int = 0,    // This is the level at its last gap, taking the level at its first to be 0.
  lowest: Int = 0,  // This is the lowest level at any of its gaps, measured in the same way.
}

pub fn Tree.size(self) -> Size { @root?.size else 0 }

fn Tree.height(self) -> Size { @root?.height else 0 }

fn Tree.rise(self) -> Int { @root?.rise else 0 }

fn Tree.lowest(self) -> Int { @root?.lowest else 0 }

pub fn Tree.step(self, at: Size) -> read Step<Item, Label> {
  node = @root else panic("a position is inside the tree")
  here = node.left.size()
  if at < here { return node.left.step(at) }
  if at > here { return node.right.step(at - here - 1) }
  node.step
}

// Returns how many steps pass the test, all of which have to come before those that don't.
pub fn Tree.partition_point(self, passes: fn(Label) -> Bool) -> Size {
  node = @root else return 0
  if not passes(node.step.label) { return node.left.partition_point(passes) }
  node.left.size() + 1 + node.right.partition_point(passes)
}

// Returns the last gap, up to and including `to`, whose level is at most 0. `start` is the level at
// this tree's first gap.
pub fn Tree.last_bridge(self, to: Size, start: Int = 0) -> Size? {
  if start + @lowest() > 0 { return none }
  node = @root else return 0
  past = node.left.size() + 1
  if to >= past and node.right.last_bridge(to - past, start + node.middle()) is some(gap) {
    return past + gap
  }

  node.left.last_bridge(to, start)
}

// Returns the first gap, from `from` on, whose level is at most 0.
pub fn Tree.first_bridge(self, from: Int, start: Int = 0) -> Size? {
  if from > @size() or start + @lowest() > 0 { return none }
  node = @root else return 0
  if node.left.first_bridge(from, start) is some(gap) { return gap }
  past = node.left.size() + 1
  past + try node.right.first_bridge(from - past, start + node.middle())
}

pub fn Tree.insert(edit self, at: Size, take step: Step<Item, Label>) {
  edit node = @root else {
    var leaf = Box.of(Node { step })
    leaf.refresh()
    @root = leaf
    return
  }

  here = node.left.size()
  if at <= here { node.left.insert(at, step) } else { node.right.insert(at - here - 1, step) }
  rebalance(edit node)
}

pub fn Tree.remove(edit self, at: Size) -> Step<Item, Label> {
  var node = @root.take() else panic("a position is inside the tree")
  here = node.left.size()
  if at == here and node.right.root is none {
    Node { step, left, .. } = take node.value
    self = left
    return step
  }

  step = if at < here {
    node.left.remove(at)
  } else if at > here {
    node.right.remove(at - here - 1)
  } else {
    next = node.right.remove(0)
    replace(edit node.step, next)
  }

  rebalance(edit node)
  @root = node
  step
}

// Mends a node after one of its sides has grown or shrunk by at most one level.
fn rebalance<Item: Owned, Label: Owned>(edit node: Box<Node<Item, Label>>) {
  if node.left.height() > node.right.height() + 1 {
    if edit node.left.root is some(child) and child.right.height() > child.left.height() {
      rotate_left(edit child)
    }

    rotate_right(edit node)
  } else if node.right.height() > node.left.height() + 1 {
    if edit node.right.root is some(child) and child.left.height() > child.right.height() {
      rotate_right(edit child)
    }

    rotate_left(edit node)
  } else {
    node.refresh()
  }
}

fn rotate_left<Item: Owned, Label: Owned>(edit node: Box<Node<Item, Label>>) {
  var other = node.right.root.take() else panic("the taller side has a node")
  swap(edit node.right, edit other.left)
  node.refresh()
  swap(edit node, edit other)
  node.left.root = other
  node.refresh()
}

fn rotate_right<Item: Owned, Label: Owned>(edit node: Box<Node<Item, Label>>) {
  var other = node.left.root.take() else panic("the taller side has a node")
  swap(edit node.left, edit other.right)
  node.refresh()
  swap(edit node, edit other)
  node.right.root = other
  node.refresh()
}

// How much the level rises from the subtree's first gap to the one just after the node's own step.
fn Node.middle(self) -> Int { @left.rise() + @step.rise() }

fn Node.refresh(edit self) {
  @size = @left.size() + 1 + @right.size()
  @height = max(@left.height(), @right.height()) + 1
  @rise = @middle() + @right.rise()
  @lowest = min(@left.lowest(), @middle() + @right.lowest())
}
