// What several files of tests use.
import retroqueue { Change, Difference, RetroQueue }

pub type Queue = RetroQueue<Int, Int>

pub fn less(a: Int, b: Int) -> Bool { a < b }

// Many values tie under this order, and can still be told apart.
pub fn by_tens(a: Int, b: Int) -> Bool { a / 10 < b / 10 }

// This is strict, so the queue can't tell that it isn't valid.
pub fn in_a_circle(a: Int, b: Int) -> Bool { (a + 1) % 3 == b % 3 }

pub fn new_queue(number: Int = 0) -> Queue { Queue.new(less, less, number) }

pub fn items(queue: Queue) -> List<Int> { queue.entries().map(entry => entry.item) }

// Describes a change by its direction, its item and the time of that item's insertion.
pub fn shown(change: Change<Int, Int>) -> Text {
  match change {
    :entered(entry) => "+{entry.item} from {entry.id.time}"
    :left(entry) => "-{entry.item} from {entry.id.time}"
  }
}

// Describes a difference by the items that entered, and then those that left.
pub fn listed(difference: Difference<Int, Int>) -> Text {
  entered = difference.entered.map(entry => "+{entry.item}")
  (entered + difference.left.map(entry => "-{entry.item}")).join(" ")
}
