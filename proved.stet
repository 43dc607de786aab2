// This file is only here for its proofs, and the package's users can't import it.
import ./internal/local
import ./proofs/method/runs { has_label }
import ./internal/steps { Order }
import ./retroqueue {
  Change, Ending, Id, Refusal, RetroQueue, cleared_for_removal, cleared_for_withdrawal,
  listed_alike, owns_its_serial, removal_is_in_way, withdrawal_is_in_way,
}

fn less(a: Int, b: Int) -> Bool { a < b }

// Most claims suppose that the comparisons are valid, which would say nothing if none were.
pub fn ascending() -> Order<Int> {
  claim result.is_valid()

  Order { before: less }
}

type Queue = RetroQueue<Int, Int>

// Whatever two queues have recorded, if their numbers differ then no id that one gives out can
// reach anything in the other. There's a claim for each call that gives ids.

pub fn ids_of_insert_are_refused(
  edit giver: Queue,
  edit other: Queue,
  time: Int,
  item: Int,
) -> Bool {
  claim if giver.number != other.number { result and identical(other, old other) }

  receipt = giver.insert(time, item)
  refuses(edit other, receipt.id) and refuses(edit other, receipt.change.id())
}

pub fn ids_of_remove_min_are_refused(edit giver: Queue, edit other: Queue, time: Int) -> Bool {
  claim if giver.number != other.number { result and identical(other, old other) }

  receipt = giver.remove_min(time) catch _ { return true }
  refuses(edit other, receipt.id) and refuses(edit other, receipt.change.id())
}

pub fn id_of_withdraw_is_refused(edit giver: Queue, edit other: Queue, id: Id<Int>) -> Bool {
  claim if giver.number != other.number { result and identical(other, old other) }

  change = giver.withdraw(id) catch _ { return true }
  refuses(edit other, change.id())
}

pub fn id_of_min_is_refused(giver: Queue, edit other: Queue) -> Bool {
  claim if giver.number != other.number { result and identical(other, old other) }

  least = giver.min() else return true
  refuses(edit other, least.id)
}

pub fn ids_of_entries_are_refused(giver: Queue, edit other: Queue, at: Int) -> Bool {
  claim if giver.number != other.number { result and identical(other, old other) }

  entries = giver.entries()
  entry = entries.get(at) else return true
  refuses(edit other, entry.id)
}

pub fn id_in_way_of_withdrawal_is_refused(giver: Queue, edit other: Queue, id: Id<Int>) -> Bool {
  claim if giver.number != other.number { result and identical(other, old other) }

  obstacle = giver.obstacle_to_withdrawal(id) catch _ { return true }
  refuses(edit other, obstacle else return true)
}

pub fn id_in_way_of_removal_is_refused(giver: Queue, edit other: Queue, time: Int) -> Bool {
  claim if giver.number != other.number { result and identical(other, old other) }

  giver.obstacle_to_removal(time) is not some(:removal(id)) or refuses(edit other, id)
}

pub fn ids_of_differences_are_refused(
  edit giver: Queue,
  edit other: Queue,
  is_undone: Bool,
  has_entered: Bool,
  at: Int,
) -> Bool {
  claim if giver.number != other.number { result and identical(other, old other) }

  difference = (if is_undone { giver.undo_trial() } else { giver.trial_difference() }) catch _ {
    return true
  }

  entries = if has_entered { difference.entered } else { difference.left }
  entry = entries.get(at) else return true
  refuses(edit other, entry.id)
}

fn refuses(edit queue: Queue, id: Id<Int>) -> Bool {
  if queue.has(id) { return false }
  _ = queue.withdraw(id) catch refusal { return refusal is :unknown_id }
  false
}

// Two queues that differ only in their numbers and their open trials report the same change for an
// amendment, and then still differ only in those.

pub fn insert_ignores_number_and_trials(
  edit a: Queue,
  edit b: Queue,
  time: Int,
  item: Int,
) -> ProofOnly<Bool> {
  claim if (old a).is_like(old b) { result and a.is_like(b) }

  (first, second) = (a.insert(time, item), b.insert(time, item))
  proof_only(are_alike(first.change, second.change))
}

pub fn remove_min_ignores_number_and_trials(
  edit a: Queue,
  edit b: Queue,
  time: Int,
) -> ProofOnly<Bool> {
  claim if (old a).is_like(old b) { result and a.is_like(b) }

  first: Change<Int, Int>? = a.remove_min(time).change catch _ { none }
  second: Change<Int, Int>? = b.remove_min(time).change catch _ { none }
  proof_only(are_alike(first, second))
}

pub fn withdraw_ignores_number_and_trials(
  edit a: Queue,
  edit b: Queue,
  id: local.Id<Int>,
) -> ProofOnly<Bool> {
  claim if (old a).is_like(old b) { result and a.is_like(b) }

  first: Change<Int, Int>? = a.withdraw(Id.of(id, a.number)) catch _ { none }
  second: Change<Int, Int>? = b.withdraw(Id.of(id, b.number)) catch _ { none }
  proof_only(are_alike(first, second))
}

spec fn are_alike(a: Change<Int, Int>?, b: Change<Int, Int>?) -> Bool {
  match (a, b) {
    (some(:entered(x)), some(:entered(y))) | (some(:left(x)), some(:left(y))) =>
      identical(x.step(), y.step())
    else => a is none and b is none
  }
}

// What a function in a trial can do to its queue.
pub type Call =
  | insert(Int, Int)
  | remove_min(Int)
  | withdraw(Id<Int>)
  | forget
  | open_trial
  | keep_trial
  | undo_trial
  | in_trial(Ending, List<Call>, Bool)
  | give_up

// This stands for any function that ends only the trials that it opens. It may fail at any point,
// and a function that it runs in a trial is another of these, whose failure it may catch.
fn make(edit queue: Queue, calls: [Call]) fails Refusal {
  claim has_trials_of(queue, old queue)

  earlier = queue.open_trial_count()
  for call in calls {
    invariant has_trials_of(queue, old queue)

    has_own = queue.open_trial_count() > earlier
    match call {
      :insert(time, item) => _ = queue.insert(time, item)
      :remove_min(time) => _ = queue.remove_min(time)
      :withdraw(id) => _ = queue.withdraw(id)
      :forget => _ = queue.forget()
      :open_trial => queue.open_trial()
      :keep_trial => if has_own {
        queue.keep_trial() catch _ {}
      }
      :undo_trial => if has_own {
        _ = queue.undo_trial() catch _ {}
      }
      :in_trial(ending, inner, is_caught) => queue.in_trial(
        ending,
        (edit trial) => make(edit trial, inner),
      ) catch failure {
        if not is_caught { fail failure }
      }
      :give_up => fail Refusal.unknown_id
    }
  }
}

// Whether this is the same queue as `was`, and still has all of its trials open.
spec fn has_trials_of(queue: Queue, was: Queue) -> Bool {
  open = was.openings()
  queue.is_later_than(was)
    and queue.openings().size >= open.size
    and (every at, opening in open { identical(queue.openings()[at], opening) })
    and if (was.trials.fewest_open.last() else 0) <= open.size {
      identical(queue.trials.fewest_open, was.trials.fewest_open)
    }
}

// Whatever my function does, the same trials are open afterward. Unless it succeeds and I chose to
// keep it, nothing imaginary is left in the queue.
pub fn in_trial_leaves_no_trace(edit queue: Queue, ending: Ending, calls: [Call]) fails Refusal {
  claim identical(queue.openings(), (old queue).openings())
  claim if queue.has_valid_orders() and (fails or ending is :undo) {
    identical(queue.steps(), (old queue).steps()) and queue.size == old queue.size
  }

  queue.in_trial(ending, (edit trial) => make(edit trial, calls))
}

// However a what-if goes on, an id that it recorded finds nothing afterward, and isn't given again.
pub fn undone_id_is_gone_for_good(edit queue: Queue, time: Int, item: Int, calls: [Call]) -> Bool {
  claim if queue.has_valid_orders() { result }

  tried = queue.in_trial(:undo, (edit trial) => {
    id = trial.insert(time, item).id
    make(edit trial, calls) catch _ {}
    id
  })

  not queue.has(tried) and queue.insert(time, item).id != tried
}

// If I chose to keep it, I keep what it did outside the trials that it left open.
pub fn in_trial_keeps_what_succeeds(edit queue: Queue, calls: [Call]) -> ProofOnly<Bool>
    fails Refusal {
  claim if succeeds and queue.has_valid_orders() { result }

  left = queue.in_trial(:keep, (edit trial) => {
    make(edit trial, calls)
    copy trial
  })

  proof_only(identical(queue.steps(), left.history_before((old queue).openings().size + 1)))
}

// If my function ends the trial that it was given, I still have my earlier ones, and no others.
pub fn in_trial_spares_earlier_trials(
  edit queue: Queue,
  ending: Ending,
  before: [Call],
  is_kept: Bool,
  after: [Call],
) fails Refusal {
  claim identical(queue.openings(), (old queue).openings())

  queue.in_trial(ending, (edit trial) => {
    given = trial.open_trial_count()
    make(edit trial, before)
    if trial.open_trial_count() == given {
      (if is_kept { trial.keep_trial() } else { _ = trial.undo_trial() }) catch _ {}
    }

    make(edit trial, after)
  })
}

// After a stock-take I'm shown the same entries as before, in the same order.
pub fn forgetting_keeps_the_entries(edit queue: Queue) -> Bool {
  claim if queue.has_valid_orders() { result }

  before = queue.entries()
  _ = queue.forget()
  after = queue.entries()
  proof if queue.has_valid_orders() { listed_alike(before, after, queue) }
  before == after
}

// An id that I've stored still finds its item if that's present, and otherwise reaches nothing.
pub fn forgetting_keeps_just_the_present_ids(edit queue: Queue, id: Id<Int>) -> Bool {
  spec is_own = id.queue_number == (old queue).number and has_label((old queue).steps(), id.label())

  claim if is_own and queue.has_valid_orders() { result }

  was_present = queue.has(id)
  proof if is_own { owns_its_serial(queue, id.label()) }
  _ = queue.forget()
  if was_present { queue.has(id) } else { refuses(edit queue, id) }
}

// Once I withdraw the removal that's in the way, my amendment is accepted.

pub fn clearing_the_way_allows_removal(edit queue: Queue, time: Int) -> Bool {
  claim if queue.has_valid_orders() { result }

  some(:removal(obstacle)) = queue.obstacle_to_removal(time) else return true
  spec was = queue
  proof if was.has_valid_orders() { removal_is_in_way(was, time, obstacle.label()) }
  _ = queue.withdraw(obstacle) catch _ { return false }
  proof if was.has_valid_orders() { cleared_for_removal(was, queue, time, obstacle.label()) }
  _ = queue.remove_min(time) catch _ { return false }
  true
}

pub fn clearing_the_way_allows_withdrawal(edit queue: Queue, id: Id<Int>) -> Bool {
  spec is_known = (old queue).has_valid_orders() and has_label((old queue).steps(), id.label())

  claim if is_known { result }

  found = queue.obstacle_to_withdrawal(id) catch _ { return true }
  obstacle = found else return true
  spec was = queue
  proof if is_known { withdrawal_is_in_way(was, id.label(), obstacle.label()) }
  _ = queue.withdraw(obstacle) catch _ { return false }
  proof if is_known {
    cleared_for_withdrawal(was, queue, id.label(), obstacle.label())
  }

  _ = queue.withdraw(id) catch _ { return false }
  true
}
