import random
import ./leaf { sealed_size }
import ./internal/steps { Action }
import ./tests/helpers { by_tens, less }

fn order() -> Order<Int> { Order { before: by_tens } }

fn times() -> Order<Int> { Order { before: less } }

type Steps = List<Step<Int, Id<Int>>>

fn is_before(a: Id<Int>, b: Id<Int>) -> Bool { (a.time, a.serial) < (b.time, b.serial) }

fn adding(step: Step<Int, Id<Int>>) -> Edit<Int, Int> {
  :insertion(item, fate) = step.action else return :add_removal(step.label)
  :add_insertion(Entry { id: step.label, item: item.value }, fate)
}

// A tree, and a list that gets the same edits.
type Harness { root: Node<Int, Int> = :empty, list: Steps = [], serial: Int = 0, rng: random.Rng }

fn Harness.any_step(edit self, time: Int) -> Step<Int, Id<Int>> {
  item = Frozen.of(@rng.below(3000))
  action: Action<Int> = match @rng.below(3) {
    0 => :removal
    1 => :insertion(item, :kept)
    else => :insertion(item, :removed)
  }

  @serial += 1
  Step { label: Id.new(time, @serial), action }
}

fn Harness.place(self, at: Int) -> Place {
  @root.find(@list[at].label, times()) else panic("the tree has each step of the list")
}

// Each step that's pushed has its serial as its time.
fn Harness.push(edit self) {
  bound = @list.last()?.label else Id.new(0, 0)
  var leaf = Leaf<Int, Int>.new(0)
  for gap in 0..sealed_size {
    step = @any_step(@serial + 1)
    _ = leaf.apply(gap, adding(step), order())
    @list.push(step)
  }

  @root.push(Box.of(leaf), bound, order())
}

fn Harness.apply(edit self, place: Place, change: Edit<Int, Int>) {
  if @root.apply(place, change, order()).is_unbalanced { @root.rebalance(place, order()) }
}

fn Harness.insert(edit self, time: Int) {
  step = @any_step(time)
  at = @list.partition_point(other => other.label.time <= time)
  @list.insert(at, step)
  @apply(@root.gap_after(time, times()), adding(step))
}

fn Harness.remove(edit self, at: Int) {
  place = @place(at)
  expect @root.leaf_at(place).ids.get(slot_of(place)) == @list.remove(at).label
  @apply(place, :remove)
}

// Takes a step out, and puts it back by its id.
fn Harness.put_back(edit self, at: Int) {
  step = @list[at]
  @apply(@place(at), :remove)
  @apply(@root.gap_of(step.label, times()), adding(step))
}

fn Harness.flip(edit self, at: Int) {
  :insertion(item, was) = @list[at].action else return
  (place, fate): (Place, Fate) = (@place(at), if was is :kept { :removed } else { :kept })
  @list[at].action = :insertion(item, fate)
  @apply(place, :set_fate(fate))
}

// The position of the least kept item or the greatest removed one in from..to, found by a scan.
fn scan(steps: [Step<Int, Id<Int>>], fate: Fate, from: Int, to: Int) -> Int? {
  var found = List<(Int, Int)>()
  for at in from..to {
    if steps[at].action is :insertion(item, own) and own == fate {
      found.push((item.value / 10, at))
    }
  }

  (try if fate is :kept { found.min() } else { found.max() }).1
}

// Returns a node's steps, and expects its summaries to describe them and its shape to be sound.
// `shift` is where its parent's digit is in a place.
fn measured(node: Node<Int, Int>, shift: Int?) -> Steps {
  var steps = Steps()
  expect not node.is_full() and (shift is none or node.size() > node.capacity() / 4)
  match node {
    :empty => expect shift is none
    :leaf(leaf) => {
      expect shift is none or shift == slot_bits
      for slot in 0..leaf.size() {
        action: Action<Int> = match leaf.fate(slot) {
          some(fate) => :insertion(Frozen.of(leaf.item(slot)), fate)
          none => :removal
        }

        steps.push(Step { label: leaf.ids.get(slot), action })
      }
    }
    :branch(branch) => {
      expect branch.size() >= 2 and (shift is none or shift == branch.shift + child_bits)
      for child in 0..branch.size() { steps.append(measured(branch.children[child], branch.shift)) }
    }
  }

  var level = 0, lowest = 0
  for step in steps {
    level += step.rise()
    lowest = min(lowest, level)
  }

  expect node.rise() == level and node.lowest() == lowest
  for fate in Fate.all {
    action = scan(steps, fate, 0, steps.size).map(at => steps[at].action)
    expect action
      == node.closest(fate, order()).map(item => Action.insertion(Frozen.of(item), fate))
  }

  steps
}

fn Harness.compare(edit self) {
  expect measured(@root, none) == @list
  if not @list.is_empty() { @search_from(@rng.below(@list.size)) }

  var kept = List<Entry<Int, Int>>()
  @root.collect_kept(edit kept, order())
  present = @list.filter(step => step.action is :insertion(_, :kept))
  expect kept.map(entry => entry.id).sorted_by(id => (id.time, id.serial))
    == present.map(step => step.label)
}

// How many steps come before a gap.
fn Harness.position(self, gap: Place) -> Int {
  leaf = @root.leaf_at(gap)
  start = @list.partition_point(step => is_before(step.label, leaf.ids.get(0)))
  start + min(slot_of(gap), leaf.size())
}

fn Harness.search_from(self, at: Int) {
  var levels: List<Int> = [0]
  for step in @list { levels.push(levels[levels.size - 1] + step.rise()) }
  (gap, lowest) = (@place(at), @root.lowest())
  expect @root.nearest_low(:earlier, gap, order()).map(low => @position(low))
    == levels[..at + 1].find_last(lowest)
  expect @root.nearest_low(:later, gap, order()).map(low => @position(low) - at)
    == levels[at..].find(lowest)
  for (fate, from, to) in [(Fate.kept, 0, at), (Fate.removed, at, @list.size)] {
    pick = @root.pick_beside(fate, gap, order())
    expect pick?.place == scan(@list, fate, from, to).map(found => @place(found))
    if pick is some(found) {
      expect found.item == @root.leaf_at(found.place).item(slot_of(found.place))
    }
  }
}

// The tree grows to three levels and shrinks to nothing, with its edits at the front, in the
// middle, at the end or anywhere.
test "a tree agrees with a list, and stays in balance" {
  (pushes, grow_at, shrink_at) = (each(1, 70), each(0..=3), each(0..=3))
  var harness = Harness { rng: random.new(grow_at * 4 + shrink_at) }
  for _ in 0..pushes { harness.push() }
  harness.compare()
  for round in 0..2500 {
    latest = harness.serial
    harness.insert(if grow_at == 3 { harness.rng.below(latest) } else { latest * grow_at / 2 })
    harness.flip(harness.rng.below(harness.list.size))
    harness.put_back(harness.rng.below(harness.list.size))
    if round % 500 == 0 { harness.compare() }
  }

  harness.push()
  for size in reverse 0..harness.list.size {
    harness.remove(if shrink_at == 3 { harness.rng.below(size + 1) } else { size * shrink_at / 2 })
    if size % 500 == 0 or size < 40 { harness.compare() }
  }

  expect harness.root is :empty
}
