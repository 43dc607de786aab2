// This file is only here for its proofs, and the package's users can't import it.
import ./internal/steps { Order }
import ./retroqueue { Change, Id, RetroQueue }

fn less(a: Int, b: Int) -> Bool { a < b }

// Most claims suppose that the comparisons are valid, which would say nothing if none were.
pub fn ascending() -> Order<Int> {
  claim result.is_valid()

  Order { before: less }
}

type Queue = RetroQueue<Int, Int>

// Whatever two queues have recorded, if their numbers differ then no id that one gives out can
// reach anything in the other. There's a claim for each call that gives ids.

pub fn ids_of_insert_are_refused(
  edit giver: Queue,
  edit other: Queue,
  time: Int,
  item: Int,
) -> Bool {
  claim if giver.number != other.number { result and identical(other, old other) }

  receipt = giver.insert(time, item)
  refuses(edit other, receipt.id) and refuses(edit other, id_in(receipt.change))
}

pub fn ids_of_remove_min_are_refused(edit giver: Queue, edit other: Queue, time: Int) -> Bool {
  claim if giver.number != other.number { result and identical(other, old other) }

  receipt = giver.remove_min(time) catch _ { return true }
  refuses(edit other, receipt.id) and refuses(edit other, id_in(receipt.change))
}

pub fn id_of_withdraw_is_refused(edit giver: Queue, edit other: Queue, id: Id<Int>) -> Bool {
  claim if giver.number != other.number { result and identical(other, old other) }

  change = giver.withdraw(id) catch _ { return true }
  refuses(edit other, id_in(change))
}

pub fn id_of_min_is_refused(giver: Queue, edit other: Queue) -> Bool {
  claim if giver.number != other.number { result and identical(other, old other) }

  least = giver.min() else return true
  refuses(edit other, least.id)
}

pub fn ids_of_entries_are_refused(giver: Queue, edit other: Queue, at: Int) -> Bool {
  claim if giver.number != other.number { result and identical(other, old other) }

  entries = giver.entries()
  entry = entries.get(at) else return true
  refuses(edit other, entry.id)
}

fn refuses(edit queue: Queue, id: Id<Int>) -> Bool {
  if queue.has(id) { return false }
  _ = queue.withdraw(id) catch refusal { return refusal is :unknown_id }
  false
}

fn id_in(change: Change<Int, Int>) -> Id<Int> {
  match change {
    :entered(entry) | :left(entry) => entry.id
  }
}
