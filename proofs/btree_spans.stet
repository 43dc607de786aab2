// Why the bounds in a tree's branches lead to the right leaf for any id. Only proofs use this.
part of btree

// The ids after `low`, up to and including `high`, whose serials are under a limit.
internal spec data Span<Time: Owned> { low: Id<Time>?, high: Id<Time>, limit: Int }

spec fn Span.has(self, id: Id<Time>, order: Order<Time>) -> Bool {
  id.serial < @limit
    and not precedes(@high, id, order)
    and if @low is some(low) { precedes(low, id, order) }
}

internal spec fn Span.until(self, high: Id<Time>) -> Span<Time> { Span { ..self, high } }

internal spec fn Span.past(self, low: Id<Time>) -> Span<Time> { Span { ..self, low } }

spec fn Branch.span_of(self, child: Int, span: Span<Time>) -> Span<Time> {
  Span {
    ..span,
    low: if child == 0 { span.low } else { @bounds.id(child - 1) },
    high: if child == @bounds.size { span.high } else { @bounds.id(child) },
  }
}

// Whether each leaf's ids are in order, and lie between the bounds on either side of it.
internal spec fn Node.lies_in(self, span: Span<Time>, order: Order<Time>) -> Bool {
  opaque

  match self {
    :empty => false
    :leaf(leaf) => span.holds(leaf.steps(), order)
    :branch(branch) => branch.size() <= fanout and every at, child in branch.children {
      if at < branch.size() { child.lies_in(branch.span_of(at, span), order) }
    }
  }
}

internal spec fn Span.holds<Time: Owned, Item: Owned>(
  self,
  steps: [Step<Item, Id<Time>>],
  order: Order<Time>,
) -> Bool {
  opaque

  order.is_valid()
    and @has(@high, order)
    and is_in_order(steps, order)
    and every step in steps { @has(step.label, order) }
}

internal spec fn is_in_order<Item: Owned, Time: Owned>(
  steps: [Step<Item, Id<Time>>],
  order: Order<Time>,
) -> Bool {
  opaque

  every later in 0..steps.size {
    every earlier in 0..later { precedes(steps[earlier].label, steps[later].label, order) }
  }
}

internal spec fn Node.keeps_spans_of(self, was: Node<Item, Time>) -> Bool {
  opaque

  every order: Order<Time> {
    every span: Span<Time> {
      if was.lies_in(span, order) { @lies_in(span, order) }
    }
  }
}

spec fn Node.splits_into(
  self,
  first: Node<Item, Time>,
  bound: Id<Time>,
  second: Node<Item, Time>,
) -> Bool {
  opaque

  every order: Order<Time> {
    every span: Span<Time> {
      if @lies_in(span, order) {
        first.lies_in(span.until(bound), order) and second.lies_in(span.past(bound), order)
      }
    }
  }
}

internal spec fn Node.joins(
  self,
  first: Node<Item, Time>,
  bound: Id<Time>,
  second: Node<Item, Time>,
) -> Bool {
  opaque

  every order: Order<Time> {
    every span: Span<Time> {
      if first.lies_in(span.until(bound), order) and second.lies_in(span.past(bound), order) {
        @lies_in(span, order)
      }
    }
  }
}

// Whether this is the place for a new step with this id.
internal spec fn Node.admits(
  self,
  place: Int,
  id: Id<Time>,
  span: Span<Time>,
  order: Order<Time>,
) -> Bool {
  opaque

  match self {
    :empty => false
    :leaf(leaf) => span.has(id, order) and belongs_at(leaf.steps(), place, id, order)
    :branch(branch) => {
      child = digit(place, branch.shift)
      branch.children[child].admits(
        low_part(place, branch.shift),
        id,
        branch.span_of(child, span),
        order,
      )
    }
  }
}

internal spec fn belongs_at<Item: Owned, Time: Owned>(
  steps: [Step<Item, Id<Time>>],
  gap: Int,
  id: Id<Time>,
  order: Order<Time>,
) -> Bool {
  opaque

  every at, step in steps {
    if at < gap { precedes(step.label, id, order) } else { precedes(id, step.label, order) }
  }
}

// Whether an edit at this place has left a node in any span that `was` lay in.
internal spec fn Node.stays_in_spans(
  self,
  was: Node<Item, Time>,
  place: Int,
  change: Edit<Item, Time>,
) -> Bool {
  opaque

  every order: Order<Time> {
    every span: Span<Time> {
      if was.lies_in(span, order)
          and (change.new_id() is not some(id) or was.admits(place, id, span, order)) {
        @lies_in(span, order)
      }
    }
  }
}

// Whether a search for this time could end at this place.
internal spec fn Node.is_gap_after(self, place: Int, time: Time, order: Order<Time>) -> Bool {
  opaque

  claim if result { @has_gap(place) }

  @has_gap(place) and match self {
    :empty => false
    :leaf(leaf) => leaf.ids.is_gap_after(place, time, order)
    :branch(branch) => {
      child = digit(place, branch.shift)
      branch.bounds.is_gap_after(child, time, order)
        and branch.children[child].is_gap_after(low_part(place, branch.shift), time, order)
    }
  }
}

// Whether a step with this id can go at this place, if the node has none with its serial.
internal spec fn Node.is_gap_of(self, place: Int, id: Id<Time>, order: Order<Time>) -> Bool {
  opaque

  every span: Span<Time> {
    if @lies_in(span, order) and span.has(id, order) and is_unused(@steps(), id.serial) {
      @admits(place, id, span, order) and belongs_at(@steps(), @position(place), id, order)
    }
  }
}

internal spec fn is_unused<Item: Owned, Time: Owned>(
  steps: [Step<Item, Id<Time>>],
  serial: Int,
) -> Bool {
  opaque

  every step in steps { step.label.serial != serial }
}

// Whether a search for this id has to find it.
internal spec fn Node.must_find(self, id: Id<Time>, order: Order<Time>) -> Bool {
  opaque

  has_label(@steps(), id)
    and owns_serial(@steps(), id)
    and any span: Span<Time> { @lies_in(span, order) }
}

internal spec fn owns_serial<Item: Owned, Time: Owned>(
  steps: [Step<Item, Id<Time>>],
  id: Id<Time>,
) -> Bool {
  opaque

  every step in steps {
    if step.label.serial == id.serial { identical(step.label, id) }
  }
}

// Whether `node` is a part of this one, whose places begin at `start`.
spec fn Node.has_node(self, node: Node<Item, Time>, start: Int) -> Bool {
  opaque

  every inner: Place {
    if node.has_step(inner) {
      @has_step(start + inner) and identical(@step(start + inner), node.step(inner))
    }
  }
}

// Whether a search for this time comes to `node`, whose places begin at `start`.
spec fn Node.leads_to(
  self,
  node: Node<Item, Time>,
  start: Int,
  time: Time,
  order: Order<Time>,
) -> Bool {
  opaque

  every inner: Place {
    if node.is_gap_after(inner, time, order) { @is_gap_after(start + inner, time, order) }
  }
}

// A tree's ids are in its span.
internal proof fn ids_are_in_span<Item: Owned + Copy, Time: Owned + Copy>(
  node: Node<Item, Time>,
  span: Span<Time>,
  order: Order<Time>,
) {
  require node.lies_in(span, order), node.is_shaped()
  claim node.is_inside(span, order)

  if node is :branch(branch) {
    prove every at in 0..branch.size() {
      branch.children[at].is_inside(branch.span_of(at, span), order)
    } by {
      ids_are_in_span(branch.children[at], branch.span_of(at, span), order)
    }

    offsets_ascend(branch.value, branch.size(), fanout)
    spans_nest(branch.value, branch.size() - 1, span.high, span, order)
    prove every at, step in node.steps() { span.has(step.label, order) } by {
      child = branch.owner(at, 0, branch.size())
      id_of_child(branch.value, child, at, span, order)
    }
  }
}

internal spec fn Node.is_inside(self, span: Span<Time>, order: Order<Time>) -> Bool {
  opaque

  claim if result { order.is_valid() and span.has(span.high, order) }

  order.is_valid()
    and span.has(span.high, order)
    and every step in @steps() { span.has(step.label, order) }
}

spec fn Branch.has_children_inside(self, span: Span<Time>, order: Order<Time>) -> Bool {
  opaque

  claim if result { @is_packed() }

  @is_packed() and every at in 0..@size() { @children[at].is_inside(@span_of(at, span), order) }
}

proof fn children_are_inside<Item: Owned + Copy, Time: Owned + Copy>(
  branch: Branch<Item, Time>,
  span: Span<Time>,
  order: Order<Time>,
) {
  require branch.node().lies_in(span, order), branch.node().is_shaped()
  claim branch.has_children_inside(span, order) and order.is_valid()

  prove every at in 0..branch.size() {
    branch.children[at].is_inside(branch.span_of(at, span), order)
  } by {
    ids_are_in_span(branch.children[at], branch.span_of(at, span), order)
  }
}

proof fn id_of_child<Item: Owned + Copy, Time: Owned + Copy>(
  branch: Branch<Item, Time>,
  child: Int,
  at: Int,
  span: Span<Time>,
  order: Order<Time>,
) {
  require branch.has_children_inside(span, order),
    0 <= child < branch.size(),
    branch.offset(child) <= at < branch.offset(child + 1)
  claim at < branch.steps().size
    and branch.span_of(child, span).has(branch.steps()[at].label, order)
    and has_label(branch.children[child].steps(), branch.steps()[at].label)
}

// An id that's in a child's span is after the bounds to its left, and isn't after the others.
proof fn is_between_bounds<Item: Owned + Copy, Time: Owned + Copy>(
  branch: Branch<Item, Time>,
  child: Int,
  id: Id<Time>,
  other: Int,
  span: Span<Time>,
  order: Order<Time>,
) {
  spec beside = branch.span_of(other, span)

  require branch.has_children_inside(span, order),
    0 <= child < branch.size(),
    0 <= other < branch.size(),
    branch.span_of(child, span).has(id, order)
  decreases (other - child).abs()

  claim if other <= child and beside.low is some(low) { precedes(low, id, order) }
  claim if other >= child { not precedes(beside.high, id, order) }

  if other == child { return }
  is_between_bounds(
    branch,
    child,
    id,
    if other < child { other + 1 } else { other - 1 },
    span,
    order,
  )
}

proof fn spans_nest<Item: Owned + Copy, Time: Owned + Copy>(
  branch: Branch<Item, Time>,
  child: Int,
  id: Id<Time>,
  span: Span<Time>,
  order: Order<Time>,
) {
  require branch.has_children_inside(span, order),
    0 <= child < branch.size(),
    branch.span_of(child, span).has(id, order)
  claim span.has(id, order)

  is_between_bounds(branch, child, id, 0, span, order)
  is_between_bounds(branch, child, id, branch.size() - 1, span, order)
}

internal proof fn precedes_in_turn<Time: Owned>(
  a: Id<Time>,
  b: Id<Time>,
  c: Id<Time>,
  order: Order<Time>,
) {
  require order.is_valid()
  claim if precedes(a, b, order) and not precedes(c, b, order) { precedes(a, c, order) }
  claim if not precedes(b, a, order) and precedes(b, c, order) { precedes(a, c, order) }
}

internal proof fn limit_raised<Item: Owned + Copy, Time: Owned + Copy>(
  node: Node<Item, Time>,
  span: Span<Time>,
  limit: Int,
  order: Order<Time>,
) {
  require node.lies_in(span, order), span.limit <= limit
  claim node.lies_in(Span { ..span, limit }, order)

  if node is :branch(branch) {
    prove every at, child in branch.children {
      if at < branch.size() {
        child.lies_in(branch.span_of(at, Span { ..span, limit }), order)
      }
    } by {
      limit_raised(child, branch.span_of(at, span), limit, order)
    }
  }
}

// The newest id belongs after all the others that aren't at a later time.
internal proof fn newest_in_leaf<Item: Owned + Copy, Time: Owned + Copy>(
  leaf: Leaf<Item, Time>,
  gap: Int,
  id: Id<Time>,
  order: Order<Time>,
) {
  require order.is_valid(),
    is_in_order(leaf.steps(), order),
    leaf.ids.is_gap_after(gap, id.time, order)
  require every step in leaf.steps() { step.label.serial < id.serial }
  claim belongs_at(leaf.steps(), gap, id, order)

  leaf_has_ids(leaf)
}

internal proof fn newest_in_tree<Item: Owned + Copy, Time: Owned + Copy>(
  node: Node<Item, Time>,
  place: Int,
  id: Id<Time>,
  span: Span<Time>,
  order: Order<Time>,
) {
  spec wider = Span { ..span, limit: id.serial + 1 }

  require node.is_shaped(),
    node.lies_in(span, order),
    span.limit == id.serial,
    wider.has(id, order),
    node.is_gap_after(place, id.time, order)

  claim node.admits(place, id, wider, order)
    and belongs_at(node.steps(), node.position(place), id, order)

  if node is :leaf(leaf) { newest_in_leaf(leaf.value, place, id, order) }
  if node is :branch(branch) {
    (child, inner) = (digit(place, branch.shift), low_part(place, branch.shift))
    children_are_inside(branch.value, span, order)
    newest_in_tree(branch.children[child], inner, id, branch.span_of(child, span), order)
    position_is_inside(branch.children[child], inner)
    belongs_in_branch(branch.value, child, branch.children[child].position(inner), id, span, order)
  }
}

// An id that's put back belongs after the ids that precede it.
internal proof fn belongs_in_leaf<Item: Owned + Copy, Time: Owned + Copy>(
  leaf: Leaf<Item, Time>,
  gap: Int,
  id: Id<Time>,
  order: Order<Time>,
) {
  require order.is_valid(), is_in_order(leaf.steps(), order), is_unused(leaf.steps(), id.serial)
  require 0 <= gap <= leaf.size(),
    if leaf.ids.is_sorted(order) { leaf.ids.is_gap_of(gap, id, order) }
  claim belongs_at(leaf.steps(), gap, id, order)

  leaf_has_ids(leaf)
}

proof fn gap_in_leaf<Item: Owned + Copy, Time: Owned + Copy>(
  node: Node<Item, Time>,
  gap: Int,
  id: Id<Time>,
  order: Order<Time>,
) {
  require node is :leaf(leaf)
    and 0 <= gap <= leaf.size()
    and if order.is_valid() and leaf.ids.is_sorted(order) { leaf.ids.is_gap_of(gap, id, order) }

  claim node.has_gap(gap) and node.is_gap_of(gap, id, order)

  if node is :leaf(leaf)
      and order.is_valid()
      and is_in_order(leaf.steps(), order)
      and is_unused(leaf.steps(), id.serial) {
    belongs_in_leaf(leaf.value, gap, id, order)
  }
}

proof fn gap_in_branch<Item: Owned + Copy, Time: Owned + Copy>(
  branch: Branch<Item, Time>,
  child: Int,
  inner: Int,
  id: Id<Time>,
  order: Order<Time>,
) {
  spec node = branch.children[child]
  spec place = first_place(child, branch.shift) + inner

  require branch.node().is_shaped(), 0 <= child < branch.size() <= fanout
  require node.has_gap(inner), node.is_gap_of(inner, id, order)
  require if order.is_valid() and branch.bounds.is_sorted(order) {
    branch.bounds.is_gap_of(child, id, order)
  }

  claim branch.node().is_gap_of(place, id, order)

  lifted(branch, child, inner)
  position_is_inside(node, inner)
  prove every span: Span<Time> {
    if branch.node().lies_in(span, order)
        and span.has(id, order)
        and is_unused(branch.steps(), id.serial) {
      branch.node().admits(place, id, span, order)
        and belongs_at(branch.steps(), branch.node().position(place), id, order)
    }
  } by {
    children_are_inside(branch, span, order)
    bounds_are_sorted(branch, span, order)
    prove is_unused(node.steps(), id.serial) by { child_lies_at(branch, child) }
    own = branch.span_of(child, span)
    prove node.lies_in(own, order) and own.has(id, order)
    belongs_in_branch(branch, child, node.position(inner), id, span, order)
  }
}

proof fn belongs_in_branch<Item: Owned + Copy, Time: Owned + Copy>(
  branch: Branch<Item, Time>,
  child: Int,
  gap: Int,
  id: Id<Time>,
  span: Span<Time>,
  order: Order<Time>,
) {
  spec own = branch.children[child].steps()

  require branch.has_children_inside(span, order),
    0 <= child < branch.size(),
    branch.span_of(child, Span { ..span, limit: id.serial + 1 }).has(id, order)
  require 0 <= gap <= own.size, belongs_at(own, gap, id, order), order.is_valid()

  claim belongs_at(branch.steps(), branch.offset(child) + gap, id, order)

  child_lies_at(branch, child)
  offsets_ascend(branch, branch.size(), fanout)
  prove every at, step in branch.steps() {
    if at < branch.offset(child) + gap {
      precedes(step.label, id, order)
    } else {
      precedes(id, step.label, order)
    }
  } by {
    other = branch.owner(at, 0, branch.size())
    if other == child {} else {
      offsets_ascend(branch, min(child, other) + 1, max(child, other))
      id_of_child(branch, other, at, span, order)
      if other < child {
        is_between_bounds(branch, other, step.label, child - 1, span, order)
      } else {
        is_between_bounds(branch, other, step.label, child + 1, span, order)
      }
    }
  }
}

// Each of these takes a search one branch further down.
proof fn time_goes_down<Item: Owned + Copy, Time: Owned + Copy>(
  root: Node<Item, Time>,
  branch: Branch<Item, Time>,
  start: Int,
  child: Int,
  time: Time,
  order: Order<Time>,
) {
  require branch.is_packed(),
    root.leads_to(branch.node(), start, time, order),
    branch.bounds.is_gap_after(child, time, order)
  claim root.leads_to(branch.children[child], start + first_place(child, branch.shift), time, order)

  prove every inner: Place {
    if branch.children[child].is_gap_after(inner, time, order) {
      root.is_gap_after(start + first_place(child, branch.shift) + inner, time, order)
    }
  } by {
    lifted(branch, child, inner)
  }
}

proof fn place_goes_down<Item: Owned + Copy, Time: Owned + Copy>(
  root: Node<Item, Time>,
  branch: Branch<Item, Time>,
  start: Int,
  child: Int,
) {
  require branch.is_packed(), root.has_node(branch.node(), start), 0 <= child < branch.size()
  claim root.has_node(branch.children[child], start + first_place(child, branch.shift))

  first = start + first_place(child, branch.shift)
  prove every inner: Place {
    if branch.children[child].has_step(inner) {
      root.has_step(first + inner)
        and identical(root.step(first + inner), branch.children[child].step(inner))
    }
  } by {
    lifted(branch, child, inner)
  }
}

proof fn id_goes_down<Item: Owned + Copy, Time: Owned + Copy>(
  branch: Branch<Item, Time>,
  child: Int,
  id: Id<Time>,
  order: Order<Time>,
) {
  require branch.node().is_shaped(),
    branch.node().must_find(id, order),
    0 <= child < branch.size() <= fanout
  require if order.is_valid() and branch.bounds.is_sorted(order) {
    (child == 0 or precedes(branch.bounds.id(child - 1), id, order))
      and (child == branch.bounds.size or not precedes(branch.bounds.id(child), id, order))
  }

  claim branch.children[child].must_find(id, order)

  node = branch.children[child]
  prove owns_serial(node.steps(), id) by { child_lies_at(branch, child) }

  prove every span: Span<Time> {
    if branch.node().lies_in(span, order) { node.must_find(id, order) }
  } by {
    children_are_inside(branch, span, order)
    bounds_are_sorted(branch, span, order)
    prove every at, step in branch.steps() {
      if identical(step.label, id) { has_label(node.steps(), id) }
    } by {
      offsets_ascend(branch, branch.size(), fanout)
      other = branch.owner(at, 0, branch.size())
      id_of_child(branch, other, at, span, order)
      if other != child {
        is_between_bounds(
          branch,
          other,
          id,
          if other < child { child - 1 } else { child + 1 },
          span,
          order,
        )
      }
    }
  }
}

proof fn bounds_are_sorted<Item: Owned + Copy, Time: Owned + Copy>(
  branch: Branch<Item, Time>,
  span: Span<Time>,
  order: Order<Time>,
) {
  require branch.has_children_inside(span, order)
  claim every later in 0..branch.bounds.size {
    every earlier in 0..later {
      precedes(branch.bounds.id(earlier), branch.bounds.id(later), order)
    }
  } by {
    is_between_bounds(branch, later, branch.bounds.id(later), earlier + 1, span, order)
  }
}

// An edit keeps steps in order, if any new one is put where it belongs.
internal proof fn stays_in_order<Item: Owned + Copy, Time: Owned + Copy>(
  was: [Step<Item, Id<Time>>],
  change: Edit<Item, Time>,
  at: Int,
  order: Order<Time>,
) {
  spec now = change.made(was, at)

  require change.suits(was, at),
    is_in_order(was, order),
    if change.new_id() is some(id) { belongs_at(was, at, id, order) }

  claim is_in_order(now, order)
  claim every step in now {
    identical(change.new_id(), some(step.label))
      or any other in was { identical(other.label, step.label) }
  }
}

proof fn leaf_stays_in_spans<Item: Owned + Copy, Time: Owned + Copy>(
  was: Node<Item, Time>,
  now: Node<Item, Time>,
  place: Int,
  change: Edit<Item, Time>,
) {
  require was is :leaf(_),
    now is :leaf(_),
    was.allows(change, place),
    identical(now.steps(), change.made(was.steps(), was.position(place)))
  claim now.stays_in_spans(was, place, change)

  prove was.position(place) == place
}

proof fn branch_stays_in_spans<Item: Owned + Copy, Time: Owned + Copy>(
  was: Branch<Item, Time>,
  now: Branch<Item, Time>,
  place: Int,
  change: Edit<Item, Time>,
) {
  spec child = digit(place, was.shift)

  require now.differs_in(was, child),
    now.children[child].stays_in_spans(was.children[child], low_part(place, was.shift), change)

  claim now.node().stays_in_spans(was.node(), place, change)
}

proof fn child_keeps_spans<Item: Owned + Copy, Time: Owned + Copy>(
  was: Branch<Item, Time>,
  now: Branch<Item, Time>,
  child: Int,
) {
  require now.differs_in(was, child), now.children[child].keeps_spans_of(was.children[child])
  claim now.node().keeps_spans_of(was.node())
}

proof fn leaf_splits<Item: Owned + Copy, Time: Owned + Copy>(
  whole: Node<Item, Time>,
  first: Node<Item, Time>,
  bound: Id<Time>,
  second: Node<Item, Time>,
) {
  require whole is :leaf(_), first is :leaf(_), second is :leaf(_), second.size() > 0
  require identical(first.steps() + second.steps(), whole.steps()),
    identical(first.steps().last()?.label, some(bound))
  claim whole.splits_into(first, bound, second)
}

proof fn leaves_join<Item: Owned + Copy, Time: Owned + Copy>(
  whole: Node<Item, Time>,
  first: Node<Item, Time>,
  bound: Id<Time>,
  second: Node<Item, Time>,
) {
  require whole is :leaf(_),
    first is :leaf(_),
    second is :leaf(_),
    identical(first.steps() + second.steps(), whole.steps())
  claim whole.joins(first, bound, second)

  prove every order: Order<Time> {
    every span: Span<Time> {
      if span.until(bound).holds(first.steps(), order)
          and span.past(bound).holds(second.steps(), order) {
        span.holds(whole.steps(), order)
      }
    }
  } by {
    prove every a in first.steps() {
      every b in second.steps() { precedes(a.label, b.label, order) }
    } by {
      precedes_in_turn(a.label, bound, b.label, order)
    }

    prove every a in first.steps() { span.has(a.label, order) } by {
      precedes_in_turn(a.label, bound, span.high, order)
    }

    if span.low is some(low) {
      precedes_in_turn(low, bound, span.high, order)
      prove every b in second.steps() { span.has(b.label, order) } by {
        precedes_in_turn(low, bound, b.label, order)
      }
    }

    prove is_in_order(whole.steps(), order)
  }
}

proof fn branch_splits<Item: Owned + Copy, Time: Owned + Copy>(
  whole: Branch<Item, Time>,
  first: Branch<Item, Time>,
  second: Branch<Item, Time>,
) {
  spec bound = whole.bounds.id(first.size() - 1)

  require first.is_run_of(whole, 0),
    second.is_run_of(whole, first.size()),
    whole.size() == first.size() + second.size()

  claim whole.node().splits_into(first.node(), bound, second.node())
  claim whole.node().joins(first.node(), bound, second.node())

  prove every order: Order<Time> {
    every span: Span<Time> {
      whole.node().lies_in(span, order)
        == (first.node().lies_in(span.until(bound), order)
          and second.node().lies_in(span.past(bound), order))
    }
  } by {
    prove every at in 0..second.size() {
      second.children[at].lies_in(second.span_of(at, span.past(bound)), order)
        == whole.children[first.size() + at].lies_in(whole.span_of(first.size() + at, span), order)
    }
  }
}

proof fn child_splits<Item: Owned + Copy, Time: Owned + Copy>(
  more: Branch<Item, Time>,
  fewer: Branch<Item, Time>,
  child: Int,
) {
  require more.has_one_more(fewer, child)
  require fewer.children[child].splits_into(
    more.children[child],
    more.bounds.id(child),
    more.children[child + 1],
  )
  claim more.node().keeps_spans_of(fewer.node())

  prove every order: Order<Time> {
    every span: Span<Time> {
      if fewer.node().lies_in(span, order) { more.node().lies_in(span, order) }
    }
  }
}

proof fn children_join<Item: Owned + Copy, Time: Owned + Copy>(
  more: Branch<Item, Time>,
  fewer: Branch<Item, Time>,
  child: Int,
) {
  require more.has_one_more(fewer, child)
  require fewer.children[child].joins(
    more.children[child],
    more.bounds.id(child),
    more.children[child + 1],
  )
  claim fewer.node().keeps_spans_of(more.node())

  prove every order: Order<Time> {
    every span: Span<Time> {
      if more.node().lies_in(span, order) { fewer.node().lies_in(span, order) }
    }
  }
}

// A leaf that's pushed either joins the last child, or becomes the last child.
proof fn leaf_joins<Item: Owned + Copy, Time: Owned + Copy>(
  was: Branch<Item, Time>,
  now: Branch<Item, Time>,
  bound: Id<Time>,
  leaf: Node<Item, Time>,
) {
  spec last = was.size() - 1

  require was.size() < fanout
  require if now.size() == was.size() {
    now.differs_in(was, last) and now.children[last].joins(was.children[last], bound, leaf)
  } else {
    now.has_one_more(was, last)
      and identical(now.children[last], was.children[last])
      and identical(now.bounds.id(last), bound)
      and identical(now.children[last + 1], leaf)
  }

  claim now.node().joins(was.node(), bound, leaf)
}

// Whether a node has the same ids and bounds as `was`, in the same places.
internal spec fn Node.has_ids_of(self, was: Node<Item, Time>) -> Bool {
  opaque

  claim if identical(self, was) { result }

  identical(self, was) or match self {
    :empty => false
    :leaf(leaf) => was is :leaf(other)
      and leaf.size() == other.size()
      and every at in 0..leaf.size() { identical(leaf.steps()[at].label, other.steps()[at].label) }
    :branch(branch) => was is :branch(other)
      and branch.shift == other.shift
      and identical(branch.bounds, other.bounds)
      and every at, child in branch.children { child.has_ids_of(other.children[at]) }
  }
}

internal proof fn same_places<Item: Owned + Copy, Time: Owned + Copy>(
  now: Node<Item, Time>,
  was: Node<Item, Time>,
  place: Int,
) {
  require now.has_ids_of(was)
  claim now.steps().size == was.steps().size
    and now.position(place) == was.position(place)
    and now.steps_past(place) == was.steps_past(place)

  if now is :branch(branch) and was is :branch(other) {
    prove branch.shift == other.shift
    inner = low_part(place, branch.shift)
    prove every at, child in branch.children {
      child.steps().size == other.children[at].steps().size
    } by {
      same_places(child, other.children[at], inner)
    }

    here = digit(place, branch.shift)
    same_places(branch.children[here], other.children[here], inner)
    same_offsets(branch.value, other.value, here)
    same_offsets(branch.value, other.value, fanout)
  }
}

proof fn same_offsets<Item: Owned + Copy, Time: Owned + Copy>(
  a: Branch<Item, Time>,
  b: Branch<Item, Time>,
  child: Int,
) {
  require 0 <= child <= fanout,
    every at in 0..child { a.children[at].steps().size == b.children[at].steps().size }
  decreases child
  claim a.offset(child) == b.offset(child)

  if child == 0 { return }
  same_offsets(a, b, child - 1)
}

internal proof fn still_admits<Item: Owned + Copy, Time: Owned + Copy>(
  now: Node<Item, Time>,
  was: Node<Item, Time>,
  place: Int,
  id: Id<Time>,
  span: Span<Time>,
  order: Order<Time>,
) {
  require now.has_ids_of(was)
  claim if was.admits(place, id, span, order) { now.admits(place, id, span, order) }

  if now is :branch(branch) and was is :branch(other) {
    here = digit(place, branch.shift)
    still_admits(
      branch.children[here],
      other.children[here],
      low_part(place, branch.shift),
      id,
      branch.span_of(here, span),
      order,
    )
  }
}
