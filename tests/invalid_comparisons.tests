// What still holds if a comparison isn't a strict weak order.
import random
import retroqueue { Change, Id }
import sim
import tasks
import ./helpers { Queue, in_a_circle, less }

fn at_most(a: Int, b: Int) -> Bool { a <= b }

test "a comparison that isn't strict panics at the first operation" {
  sim.allow_panics(2)
  expect tasks.isolated(() => {
    var queue = Queue.new(at_most, less)
    _ = queue.insert(1, 1)
  }) fails tasks.StopReport { .. }

  is_insertion = each(true, false)
  expect tasks.isolated(() => {
    var queue = Queue.new(less, at_most)
    _ = if is_insertion { queue.insert(1, 1) } else { queue.remove_min(1) }
  }) fails tasks.StopReport { .. }
}

// How often each kind of amendment is drawn, relative to the others.
data Mix { insertions: Int, removals: Int, withdrawals: Int }

type Harness { queue: Queue, mix: Mix, rng: random.Rng, ids: List<Id<Int>> = [] }

// A test runs with several seeds, and with both a valid and an invalid order of times.
fn each_harness(mix: Mix) -> Harness {
  queue = Queue.new(in_a_circle, if each(true, false) { less } else { in_a_circle })
  Harness { queue, mix, rng: random.new(each(0..4)) }
}

// Makes any amendment, and returns its change unless it's refused. An insertion's item is the
// round, so no two are the same.
fn Harness.amend(edit self, round: Int, is_on_time: Bool = false) -> Change<Int, Int>? {
  time = if is_on_time { round } else { @rng.below(round + 1) }
  drawn = @rng.below(@mix.insertions + @mix.removals + @mix.withdrawals)
  if drawn < @mix.insertions {
    receipt = @queue.insert(time, round)
    @ids.push(receipt.id)
    receipt.change
  } else if drawn < @mix.insertions + @mix.removals {
    @queue.remove_min(time).change catch _ { none }
  } else {
    @queue.withdraw(try @rng.choice(@ids)) catch _ { none }
  }
}

fn Harness.present(self) -> Set<Int> { Set.of(@queue.entries().map(entry => entry.item)) }

test "the reported changes add up to the present, even if the comparisons aren't valid" {
  var harness = each_harness(Mix { insertions: 6, removals: 3, withdrawals: 1 })
  var present = Set<Int>()
  for round in 0..4000 {
    is_on_time = harness.rng.below(2) == 0
    change = harness.amend(round, is_on_time) else continue
    match change {
      :entered(entry) => expect present.add(entry.item)
      :left(entry) => expect present.swap_remove(entry.item)
    }
  }

  expect harness.present() == present
}

test "an undo says what it did to the present, even if the comparisons aren't valid" {
  var harness = each_harness(Mix { insertions: 5, removals: 3, withdrawals: 2 })
  for round in 0..4000 {
    if round % 200 == 100 { harness.queue.open_trial() }
    _ = harness.amend(round)
    if round % 200 < 199 { continue }
    var present = harness.present()
    difference = harness.queue.undo_trial()
    for entry in difference.entered { expect present.add(entry.item) }
    for entry in difference.left { expect present.swap_remove(entry.item) }
    expect harness.present() == present and harness.queue.size == present.size
    expect harness.queue.undo_trial() fails :no_trial
  }
}

test "forgetting leaves just the present items, even if the comparisons aren't valid" {
  var harness = each_harness(Mix { insertions: 3, removals: 2, withdrawals: 0 }), removals = 0
  for round in 0..6000 {
    change = harness.amend(round) else continue
    if change is :left(_) { removals += 1 }
    if harness.rng.below(1000) > 0 { continue }
    present = Set.of(harness.queue.entries())
    expect harness.queue.forget() == 2 * replace(edit removals, 0)
    expect Set.of(harness.queue.entries()) == present and harness.queue.size == present.size
  }
}
