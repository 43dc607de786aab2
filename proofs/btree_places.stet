// The steps that a tree stands for, and what a place in it means. Only proofs use this.
part of btree

// The steps that a tree holds, in order.
internal spec fn Node.steps(self) -> [Step<Item, Id<Time>>] {
  opaque

  match self {
    :empty => []
    :leaf(leaf) => leaf.steps()
    :branch(branch) => branch.children.flat_map(child => child.steps())
  }
}

spec fn steps_of<Item: Owned + Copy, Time: Owned + Copy>(
  nodes: [Node<Item, Time>],
) -> [Step<Item, Id<Time>>] {
  opaque

  nodes.flat_map(node => node.steps())
}

spec fn Branch.node(self) -> Node<Item, Time> { :branch(Box.of(self)) }

spec fn Branch.steps(self) -> [Step<Item, Id<Time>>] { @node().steps() }

// How many of a branch's steps come before this child's.
spec fn Branch.offset(self, child: Int) -> Int {
  opaque

  claim result >= 0 and if child == 0 { result == 0 }

  if 0 <= child <= fanout { steps_of(@children[..child]).size } else { 0 }
}

// How many bits a place in this node has.
spec fn Node.width(self) -> Int {
  if self is :branch(branch) { branch.shift + child_bits } else { slot_bits }
}

// Whether the leaves are all at one depth, and each branch has its children at the front.
internal spec fn Node.is_shaped(self) -> Bool {
  opaque

  match self {
    :empty => true
    :leaf(leaf) => leaf.is_laid_out()
    :branch(branch) => branch.is_packed() and every child in branch.children { child.is_shaped() }
  }
}

spec fn Branch.is_packed(self) -> Bool {
  @size() <= fanout and every at, child in @children {
    if at < @size() { child is not :empty and child.width() == @shift } else { child is :empty }
  }
}

// How many steps come before a place. A digit that's too large stands for the end of its node.
internal spec fn Node.position(self, place: Int) -> Int {
  opaque

  match self {
    :empty => 0
    :leaf(leaf) => min(low_part(place, slot_bits), leaf.size())
    :branch(branch) => {
      child = digit(place, branch.shift)
      branch.offset(child) + branch.children[child].position(low_part(place, branch.shift))
    }
  }
}

// How many steps follow a place in its leaf, or less than 0 if the tree has no such place.
internal spec fn Node.steps_past(self, place: Int) -> Int {
  opaque

  claim if result >= 0 {
    0 <= place < first_place(1, @width()) and place < last_place and self is not :empty
  }

  if not 0 <= place < first_place(1, @width()) { return -1 }
  match self {
    :empty => -1
    :leaf(leaf) => leaf.size() - place
    :branch(branch) =>
      branch.children[digit(place, branch.shift)].steps_past(low_part(place, branch.shift))
  }
}

internal spec fn Node.has_gap(self, place: Int) -> Bool { @steps_past(place) >= 0 }

internal spec fn Node.has_step(self, place: Int) -> Bool { @steps_past(place) > 0 }

internal spec fn Node.step(self, place: Int) -> Step<Item, Id<Time>>? {
  @steps().get(@position(place))
}

spec fn digit(place: Int, shift: Int) -> Int {
  opaque

  claim 0 <= result < fanout

  if place >= 0 and 0 <= shift < 62 { place / (1 << shift) % fanout } else { 0 }
}

spec fn low_part(place: Int, width: Int) -> Int {
  opaque

  claim result >= 0
  claim if width == slot_bits and place >= 0 { result == place % (1 << slot_bits) }

  if place >= 0 and 0 <= width < 62 { place % (1 << width) } else { 0 }
}

spec fn first_place(child: Int, shift: Int) -> Int {
  opaque

  claim if 0 <= child <= fanout and shift <= max_shift { 0 <= result <= 1 << 61 }
  claim if child == 1 { 0 <= result <= 1 << 61 }
  claim if child == 1 and shift <= max_shift { result <= 1 << max_shift }
  claim if shift == slot_bits { result == child * (1 << slot_bits) }

  if 0 <= shift < 62 { child * (1 << shift) } else { 0 }
}

proof fn digits_of(place: Int, shift: Shift) {
  require place >= 0
  claim low_part(place, shift) < first_place(1, shift)
  claim low_part(low_part(place, shift), slot_bits) == low_part(place, slot_bits)
  claim if place < first_place(1, shift + child_bits) {
    place == first_place(digit(place, shift), shift) + low_part(place, shift)
  }
}

proof fn places_ascend(a: Int, b: Int, shift: Shift) {
  require 0 <= a < b <= fanout
  claim first_place(a, shift) + first_place(1, shift)
    <= first_place(b, shift)
    <= first_place(1, shift + child_bits)
}

// A branch's steps are those of its children, one after another.
proof fn child_is_part<Item: Owned + Copy, Time: Owned + Copy>(
  branch: Branch<Item, Time>,
  child: Int,
) {
  spec own = branch.children[child].steps()

  require 0 <= child < fanout

  claim identical(
    branch.steps(),
    steps_of(branch.children[..child]) + own + steps_of(branch.children[child + 1..]),
  )
  claim branch.offset(child) == steps_of(branch.children[..child]).size
}

proof fn child_lies_at<Item: Owned + Copy, Time: Owned + Copy>(
  branch: Branch<Item, Time>,
  child: Int,
) {
  spec own = branch.children[child].steps()

  require 0 <= child < fanout

  claim is_part(own, branch.steps(), branch.offset(child))
  claim branch.offset(child + 1) == branch.offset(child) + own.size
}

proof fn offsets_ascend<Item: Owned + Copy, Time: Owned + Copy>(
  branch: Branch<Item, Time>,
  a: Int,
  b: Int,
) {
  require 0 <= a <= b <= fanout
  decreases b
  claim branch.offset(a) <= branch.offset(b)
  claim if branch.is_packed() and a >= branch.size() { branch.offset(a) == branch.offset(b) }
  claim branch.offset(fanout) == branch.steps().size

  if a == b { return }
  offsets_ascend(branch, a, b - 1)
  child_lies_at(branch, b - 1)
}

internal proof fn position_is_inside<Item: Owned + Copy, Time: Owned + Copy>(
  node: Node<Item, Time>,
  place: Int,
) {
  claim 0 <= node.position(place) <= node.steps().size
  claim node.position(place) + node.steps_past(place) <= node.steps().size

  if node is :branch(branch) {
    child = digit(place, branch.shift)
    position_is_inside(branch.children[child], low_part(place, branch.shift))
    child_lies_at(branch.value, child)
  }
}

// A place in a child means the same in its branch, once it has that child's digit.
proof fn lifted<Item: Owned + Copy, Time: Owned + Copy>(
  branch: Branch<Item, Time>,
  child: Int,
  inner: Int,
) {
  spec place = first_place(child, branch.shift) + inner
  spec node = branch.children[child]

  require 0 <= child < fanout,
    branch.is_packed(),
    node is not :empty,
    0 <= inner < first_place(1, node.width())

  claim digit(place, branch.shift) == child and low_part(place, branch.shift) == inner
  claim 0 <= place < first_place(1, branch.shift + child_bits)
  claim branch.node().position(place) == branch.offset(child) + node.position(inner)
  claim branch.node().steps_past(place) == node.steps_past(inner)
  claim if node.has_step(inner) { identical(branch.node().step(place), node.step(inner)) }

  child_lies_at(branch, child)
  position_is_inside(node, inner)
}

// The converse of `lifted`. A gap in a branch means the same in the child that it leads to.
proof fn gap_in_child<Item: Owned + Copy, Time: Owned + Copy>(
  branch: Branch<Item, Time>,
  place: Int,
) {
  spec child = digit(place, branch.shift)
  spec inner = low_part(place, branch.shift)
  spec node = branch.children[child]

  require branch.node().has_gap(place)

  claim branch.node().position(place) == branch.offset(child) + node.position(inner)
  claim branch.node().steps_past(place) == node.steps_past(inner)
  claim if node.has_step(inner) { identical(branch.node().step(place), node.step(inner)) }

  child_lies_at(branch, child)
  position_is_inside(node, inner)
}

// A place of all zeros is any node's first gap, and one of all ones is its last.
internal proof fn ends_of<Item: Owned + Copy, Time: Owned + Copy>(node: Node<Item, Time>) {
  require node.is_shaped()
  claim node.position(0) == 0 and node.position(last_place) == node.steps().size

  ends_by_digits(node, last_place)
}

proof fn ends_by_digits<Item: Owned + Copy, Time: Owned + Copy>(node: Node<Item, Time>, ones: Int) {
  require node.is_shaped(),
    ones >= 0,
    low_part(ones, node.width()) == first_place(1, node.width()) - 1
  claim node.position(0) == 0 and node.position(ones) == node.steps().size

  if node is :branch(branch) {
    (first, last, inner) =
      (branch.children[0], branch.children[fanout - 1], low_part(ones, branch.shift))
    digits_of_ends(ones, branch.shift)
    ends_by_digits(first, inner)
    if last is not :empty { ends_by_digits(last, inner) }
    child_lies_at(branch.value, fanout - 1)
    offsets_ascend(branch.value, 0, 0)
  }
}

proof fn digits_of_ends(ones: Int, shift: Shift) {
  require ones >= 0, low_part(ones, shift + child_bits) == first_place(1, shift + child_bits) - 1
  claim digit(0, shift) == 0 and low_part(0, shift) == 0
  claim digit(ones, shift) == fanout - 1
  claim low_part(low_part(ones, shift), shift) == first_place(1, shift) - 1
}

internal proof fn places_are_in_order<Item: Owned + Copy, Time: Owned + Copy>(
  node: Node<Item, Time>,
  step: Int,
  gap: Int,
) {
  require node.has_step(step), node.has_gap(gap)
  claim (step < gap) == (node.position(step) < node.position(gap))

  if node is :branch(branch) {
    (a, b) = (digit(step, branch.shift), digit(gap, branch.shift))
    (inner_step, inner_gap) = (low_part(step, branch.shift), low_part(gap, branch.shift))
    digits_of(step, branch.shift)
    digits_of(gap, branch.shift)
    gap_in_child(branch.value, step)
    gap_in_child(branch.value, gap)
    if a == b {
      places_are_in_order(branch.children[a], inner_step, inner_gap)
    } else {
      places_ascend(min(a, b), max(a, b), branch.shift)
      child_lies_at(branch.value, min(a, b))
      offsets_ascend(branch.value, min(a, b) + 1, max(a, b))
      position_is_inside(branch.children[a], inner_step)
      position_is_inside(branch.children[b], inner_gap)
    }
  }
}

internal proof fn next_place<Item: Owned + Copy, Time: Owned + Copy>(
  node: Node<Item, Time>,
  place: Int,
) {
  require node.is_shaped(), node.has_step(place)
  claim node.has_gap(place + 1) and node.position(place + 1) == node.position(place) + 1

  if node is :branch(branch) {
    (child, inner) = (digit(place, branch.shift), low_part(place, branch.shift))
    digits_of(place, branch.shift)
    next_place(branch.children[child], inner)
    lifted(branch.value, child, inner + 1)
  }
}

// Whether a search can come to this node, with this as its first place.
spec fn Node.can_start_at(self, start: Int) -> Bool {
  @is_shaped()
    and self is not :empty
    and start + first_place(1, @width()) <= 1 << (max_shift + child_bits)
}

proof fn goes_down<Item: Owned + Copy, Time: Owned + Copy>(
  branch: Branch<Item, Time>,
  start: Int,
  child: Int,
) {
  require branch.node().can_start_at(start), 0 <= child < branch.size()
  claim branch.is_packed()
    and branch.children[child].can_start_at(start + first_place(child, branch.shift))

  places_ascend(child, child + 1, branch.shift)
}
