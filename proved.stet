// This file is only here for its proofs, and the package's users can't import it.
import ./internal/local
import ./internal/steps { Order }
import ./retroqueue { Change, Id, RetroQueue }

fn less(a: Int, b: Int) -> Bool { a < b }

// Most claims suppose that the comparisons are valid, which would say nothing if none were.
pub fn ascending() -> Order<Int> {
  claim result.is_valid()

  Order { before: less }
}

type Queue = RetroQueue<Int, Int>

// Whatever two queues have recorded, if their numbers differ then no id that one gives out can
// reach anything in the other. There's a claim for each call that gives ids.

pub fn ids_of_insert_are_refused(
  edit giver: Queue,
  edit other: Queue,
  time: Int,
  item: Int,
) -> Bool {
  claim if giver.number != other.number { result and identical(other, old other) }

  receipt = giver.insert(time, item)
  refuses(edit other, receipt.id) and refuses(edit other, receipt.change.id())
}

pub fn ids_of_remove_min_are_refused(edit giver: Queue, edit other: Queue, time: Int) -> Bool {
  claim if giver.number != other.number { result and identical(other, old other) }

  receipt = giver.remove_min(time) catch _ { return true }
  refuses(edit other, receipt.id) and refuses(edit other, receipt.change.id())
}

pub fn id_of_withdraw_is_refused(edit giver: Queue, edit other: Queue, id: Id<Int>) -> Bool {
  claim if giver.number != other.number { result and identical(other, old other) }

  change = giver.withdraw(id) catch _ { return true }
  refuses(edit other, change.id())
}

pub fn id_of_min_is_refused(giver: Queue, edit other: Queue) -> Bool {
  claim if giver.number != other.number { result and identical(other, old other) }

  least = giver.min() else return true
  refuses(edit other, least.id)
}

pub fn ids_of_entries_are_refused(giver: Queue, edit other: Queue, at: Int) -> Bool {
  claim if giver.number != other.number { result and identical(other, old other) }

  entries = giver.entries()
  entry = entries.get(at) else return true
  refuses(edit other, entry.id)
}

fn refuses(edit queue: Queue, id: Id<Int>) -> Bool {
  if queue.has(id) { return false }
  _ = queue.withdraw(id) catch refusal { return refusal is :unknown_id }
  false
}

// Two queues that differ only in their numbers report the same change for an amendment, and then
// still differ only in their numbers.

pub fn insert_ignores_number(
  edit a: Queue,
  edit b: Queue,
  time: Int,
  item: Int,
) -> ProofOnly<Bool> {
  claim if (old a).is_like(old b) { result and a.is_like(b) }

  (first, second) = (a.insert(time, item), b.insert(time, item))
  proof_only(are_alike(first.change, second.change))
}

pub fn remove_min_ignores_number(edit a: Queue, edit b: Queue, time: Int) -> ProofOnly<Bool> {
  claim if (old a).is_like(old b) { result and a.is_like(b) }

  first: Change<Int, Int>? = a.remove_min(time).change catch _ { none }
  second: Change<Int, Int>? = b.remove_min(time).change catch _ { none }
  proof_only(are_alike(first, second))
}

pub fn withdraw_ignores_number(edit a: Queue, edit b: Queue, id: local.Id<Int>) -> ProofOnly<Bool> {
  claim if (old a).is_like(old b) { result and a.is_like(b) }

  first: Change<Int, Int>? = a.withdraw(Id.of(id, a.number)) catch _ { none }
  second: Change<Int, Int>? = b.withdraw(Id.of(id, b.number)) catch _ { none }
  proof_only(are_alike(first, second))
}

spec fn are_alike(a: Change<Int, Int>?, b: Change<Int, Int>?) -> Bool {
  match (a, b) {
    (some(:entered(x)), some(:entered(y))) | (some(:left(x)), some(:left(y))) =>
      identical(x.step(), y.step())
    else => a is none and b is none
  }
}
