// Why splitting and merging nodes keeps a tree's steps, and why it's shallow. Only proofs use this.
part of btree

// A tree with h levels of branches has at least 32 * 9^(h - 1) steps.
internal proof fn tree_is_shallow<Item: Owned + Copy, Time: Owned + Copy>(root: Node<Item, Time>) {
  require root.is_shaped(), root.is_balanced_root()
  claim root.height() == 0 or root.steps().size >= 32 * 9.power(root.height() - 1)

  if root is :branch(branch) { children_are_long(branch.value, 2) }
}

// A tree with as many levels as a place has digits for has over 100 billion steps.
proof fn tallest_is_long<Item: Owned + Copy, Time: Owned + Copy>(root: Node<Item, Time>) {
  require root.is_shaped(), root.is_balanced(), root.size() >= 2, root.width() > max_shift
  claim root.steps().size > 100_000_000_000

  // It has eleven levels, so it has at least 32 * 9^10 steps.
  digits_are_whole(root)
  if root is :branch(branch) { children_are_long(branch.value, 2) }
  prove 9.power(10) == 3_486_784_401
}

proof fn digits_are_whole<Item: Owned + Copy, Time: Owned + Copy>(node: Node<Item, Time>) {
  require node.is_shaped()
  decreases node.width()
  claim node.width() == slot_bits + node.height() * child_bits

  if node is :branch(branch) { digits_are_whole(branch.children[0]) }
}

// How many levels of branches a tree has.
internal spec fn Node.height(self) -> Int { (@width() - slot_bits) / child_bits }

proof fn children_are_long<Item: Owned + Copy, Time: Owned + Copy>(
  branch: Branch<Item, Time>,
  count: Int,
) {
  require branch.node().is_shaped(), branch.node().is_balanced(), 0 <= count <= branch.size()
  decreases (branch.shift, count)
  claim count * 16 * 9.power(branch.node().height() - 1)
    <= branch.offset(count)
    <= branch.steps().size

  prove branch.is_packed()

  if count == 0 { return }
  children_are_long(branch, count - 1)
  child_lies_at(branch, count - 1)
  last = branch.children[count - 1]
  prove last.is_shaped()
    and last.has_fair_size()
    and last.is_balanced()
    and last.height() == branch.node().height() - 1
  if last is :branch(inner) { children_are_long(inner.value, 9) }
}

// Whether a branch has the children and bounds of `fewer`, apart from this child, and then a bound
// and a child more.
spec fn Branch.has_one_more(self, fewer: Branch<Item, Time>, child: Int) -> Bool {
  0 <= child < fewer.size()
    and @size() == fewer.size() + 1 <= fanout
    and @shift == fewer.shift
    and (every at in 0..child { identical(@children[at], fewer.children[at]) })
    and (every at in child + 2..fanout { identical(@children[at], fewer.children[at - 1]) })
    and fewer.children[fanout - 1] is :empty
    and (every at in 0..child { identical(@bounds.id(at), fewer.bounds.id(at)) })
    and every at in child + 1..@bounds.size { identical(@bounds.id(at), fewer.bounds.id(at - 1)) }
}

// Whether a branch has some of the children of `whole`, starting at this one, and their bounds.
spec fn Branch.is_run_of(self, whole: Branch<Item, Time>, from: Int) -> Bool {
  0 <= from
    and from + @size() <= whole.size() <= fanout
    and @shift == whole.shift
    and (every at in 0..@size() { identical(@children[at], whole.children[from + at]) })
    and (every at in @size()..fanout { @children[at] is :empty })
    and every at in 0..@bounds.size { identical(@bounds.id(at), whole.bounds.id(from + at)) }
}

// Cutting a child in two leaves its branch with the same steps.
proof fn same_steps<Item: Owned + Copy, Time: Owned + Copy>(
  more: Branch<Item, Time>,
  fewer: Branch<Item, Time>,
  child: Int,
) {
  require more.has_one_more(fewer, child)
  require identical(
    more.children[child].steps() + more.children[child + 1].steps(),
    fewer.children[child].steps(),
  )
  claim identical(more.steps(), fewer.steps())

  child_is_part(more, child)
  child_is_part(fewer, child)
  rest = more.children[child + 2..]
  prove identical(fewer.children[child + 1..], rest + [fewer.children[fanout - 1]])
}

proof fn steps_in_use<Item: Owned + Copy, Time: Owned + Copy>(branch: Branch<Item, Time>) {
  spec last = branch.size() - 1

  require branch.is_packed()

  claim identical(branch.steps(), steps_of(branch.children[..last]) + branch.children[last].steps())
  claim identical(branch.steps(), steps_of(branch.children[..branch.size()]))
}

// What a branch has in common with its two halves.
proof fn halves<Item: Owned + Copy, Time: Owned + Copy>(
  whole: Branch<Item, Time>,
  first: Branch<Item, Time>,
  second: Branch<Item, Time>,
  order: Order<Item>,
) {
  require first.is_run_of(whole, 0), second.is_run_of(whole, first.size())
  require whole.size() == first.size() + second.size(),
    every at in whole.size()..fanout { whole.children[at] is :empty }
  require whole.has_sound_children(order)
    or (first.has_sound_children(order) and second.has_sound_children(order))

  claim whole.has_sound_children(order)
    and first.has_sound_children(order)
    and second.has_sound_children(order)
  claim whole.node().is_balanced() == (first.node().is_balanced() and second.node().is_balanced())
  claim identical(whole.steps(), first.steps() + second.steps()) by {
    steps_in_use(whole)
    steps_in_use(first)
    steps_in_use(second)
    prove identical(
      whole.children[..whole.size()],
      first.children[..first.size()] + second.children[..second.size()],
    )
  }

  prove every at in first.size()..whole.size() {
    identical(whole.children[at], second.children[at - first.size()])
  }
}

// Changing the later children leaves the summaries of the earlier ones right.
proof fn still_summed<Item: Owned + Copy, Time: Owned + Copy>(
  was: Branch<Item, Time>,
  now: Branch<Item, Time>,
  count: Int,
  order: Order<Item>,
) {
  require 0 <= count <= fanout, was.is_summed_until(count, order)
  require identical(now.lows, was.lows),
    identical(now.least, was.least),
    identical(now.greatest, was.greatest)
  require every at in 0..count { identical(now.children[at], was.children[at]) }
  claim now.is_summed_until(count, order)
}

spec fn Branch.is_fair_but(self, child: Int) -> Bool {
  every at, node in @children { at == child or node.is_fair() }
}

// Whether a branch has the steps of `was`, in balance, and has gained or lost at most one child.
spec fn Branch.is_rebalanced(self, was: Branch<Item, Time>, order: Order<Item>) -> Bool {
  @is_sound(order)
    and @node().is_balanced()
    and identical(@steps(), was.steps())
    and @node().keeps_spans_of(was.node())
    and @shift == was.shift
    and -1 <= @size() - was.size() <= 1
}

proof fn child_replaced<Item: Owned + Copy, Time: Owned + Copy>(
  was: Branch<Item, Time>,
  now: Branch<Item, Time>,
  child: Int,
  order: Order<Item>,
) {
  require was.is_sound(order), now.differs_in(was, child), now.children[child].is_sound(order)
  require identical(now, Branch { ..was, children: now.children })

  claim now.has_sound_children(order) and now.is_summed_until(child, order)
  claim identical(now.children[..child], was.children[..child])
  claim identical(now.children[child + 1..], was.children[child + 1..])

  still_summed(was, now, child, order)
}

// A child's summary depends only on its steps, so it stays right when those are regrouped.
proof fn regrouped<Item: Owned + Copy, Time: Owned + Copy>(
  was: Branch<Item, Time>,
  now: Branch<Item, Time>,
  child: Int,
  order: Order<Item>,
) {
  spec before = was.children[child]
  spec after = now.children[child]

  require was.is_sound(order), now.differs_in(was, child), after.is_sound(order)
  require identical(now, Branch { ..was, children: now.children }),
    identical(after.steps(), before.steps())

  claim now.is_sound(order) and identical(now.steps(), was.steps())

  child_is_part(was, child)
  child_is_part(now, child)
  prove after.has_risen(before, 0, false) by {
    tree_knows_levels(before, order)
    tree_knows_levels(after, order)
  }

  prove every fate: Fate { now.has_replayed(was, child, fate, order) } by {
    tree_knows_best(before, fate, order)
    tree_knows_best(after, fate, order)
    prove is_copy(was.contest(fate).items[child], before.best(fate), order)
    prove (after.best(fate) is none) == (before.best(fate) is none)
    prove if order.is_valid() and after.best(fate) is not none {
      after.best_at(fate) == before.best_at(fate)
    }
  }

  resummed(was, now, child, 0, false, order)
}

proof fn leaf_adopted<Item: Owned + Copy, Time: Owned + Copy>(
  was: Branch<Item, Time>,
  now: Branch<Item, Time>,
  order: Order<Item>,
) {
  spec last = was.size() - 1

  require was.is_sound(order),
    was.shift == slot_bits,
    now.has_one_more(was, last),
    identical(now.children[last], was.children[last])
  require identical(now.lows, was.lows),
    identical(now.least, was.least),
    identical(now.greatest, was.greatest)
  require now.children[last + 1] is :leaf(leaf)
    and leaf.is_sound(order)
    and leaf.size() == sealed_size

  claim now.has_sound_children(order) and now.is_summed_until(last + 1, order)
  claim identical(now.steps(), was.steps() + now.children[last + 1].steps())
  claim if was.node().is_balanced() { now.node().is_balanced() }

  still_summed(was, now, last + 1, order)
  steps_in_use(was)
  steps_in_use(now)
}

proof fn merged<Item: Owned + Copy, Time: Owned + Copy>(
  was: Branch<Item, Time>,
  now: Branch<Item, Time>,
  child: Int,
  order: Order<Item>,
) {
  spec node = now.children[child]

  require was.is_sound(order), was.has_one_more(now, child)
  require identical(now.lows, was.lows),
    identical(now.least, was.least),
    identical(now.greatest, was.greatest)
  require node.is_sound(order), node.is_fair(), node is not :empty, node.width() == was.shift
  require identical(node.steps(), was.children[child].steps() + was.children[child + 1].steps())
  require every at, other in was.children { child <= at <= child + 1 or other.is_fair() }

  claim now.has_sound_children(order) and now.is_summed_until(child, order)
  claim identical(now.steps(), was.steps()) and now.node().is_balanced()

  same_steps(was, now, child)
  still_summed(was, now, child, order)
}

// A root's only child can take its place.
proof fn only_child<Item: Owned + Copy, Time: Owned + Copy>(
  root: Node<Item, Time>,
  order: Order<Item>,
) {
  require root.is_sound(order), root.is_balanced(), root.size() == 1
  claim if root is :branch(branch) {
    child = branch.children[0]
    child.is_sound(order)
      and child.is_balanced_root()
      and child.keeps_spans_of(root)
      and identical(child.steps(), root.steps())
  }

  if root is :branch(branch) { steps_in_use(branch.value) }
}
