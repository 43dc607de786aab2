// A priority queue whose history stays open to correction. You can add an insertion or a removal of
// the minimum at any time, or withdraw one, and learn which item enters or leaves the present
// queue.
//
// Operations at equal times happen in the order they were recorded. Of equal items, the one whose
// insertion is earlier in the history is removed first.

pub module

import ./internal/amend
import ./internal/steps { Order, Step }
import ./internal/tree { Tree }

// Identifies a recorded operation. Use it only with the queue that it came from.
pub type Id<Time: Owned> { pub readonly time: Time, serial: Int }

Id is Equal

// An item, and the id of the insertion that brought it, which tells it from any equal item.
pub data Entry<Item: Owned, Time: Owned> { id: Id<Time>, item: Item }

// What an amendment did to the present queue.
pub type Change<Item: Owned, Time: Owned> = entered(Entry<Item, Time>) | left(Entry<Item, Time>)

// The id of an operation that has just been recorded, and what it did to the present queue.
pub data Receipt<Item: Owned, Time: Owned> { id: Id<Time>, change: Change<Item, Time> }

pub type Refusal = empty_queue | unknown_id

Refusal is Shown {
  fn text(self) -> Text {
    match self {
      :empty_queue => "a removal would face an empty queue"
      :unknown_id => "the history has no operation with that id"
    }
  }
}

pub type RetroQueue<Item: Owned + Copy, Time: Owned + Copy> {
  item_order: Order<Item>,
  time_order: Order<Time>,
  history: Tree<Item, Id<Time>>,
  next_serial: Int,
  // How many items the queue holds now.
  pub readonly size: Size,
}
  claim amend.is_consistent(@history, @item_order)

// Each function says whether its first argument comes strictly before its second, as `<` does.
pub fn RetroQueue.new(
  take item_before: fn(Item, Item) -> Bool,
  take time_before: fn(Time, Time) -> Bool,
) -> RetroQueue<Item, Time> {
  RetroQueue {
    item_order: Order { before: item_before },
    time_order: Order { before: time_before },
    history: Tree.new(),
    next_serial: 0,
    size: 0,
  }
}

// Records that an item was inserted at this time. The item that enters the present queue is either
// that one, or one that a later removal no longer takes.
pub fn RetroQueue.insert(edit self, take time: Time, take item: Item) -> Receipt<Item, Time> {
  gap = @gap_after(time)
  id = Id { time, serial: @next_serial }
  entered = amend.add_insertion(edit @history, gap, id, Frozen.of(item), @item_order)
  @next_serial += 1
  @size += 1
  Receipt { id, change: :entered(entry_of(entered)) }
}

// Records that the minimum was removed at this time. The item that leaves the present queue needn't
// be the one that this removal takes, since each later removal may now take a different one too.
pub fn RetroQueue.remove_min(edit self, take time: Time) -> Receipt<Item, Time> fails Refusal {
  claim if fails { identical(self, old self) }

  gap = @gap_after(time)
  id = Id { time, serial: @next_serial }
  left = amend.add_removal(edit @history, gap, id, @item_order) else fail Refusal.empty_queue
  @next_serial += 1
  @size -= 1
  Receipt { id, change: :left(entry_of(left)) }
}

// Takes an operation out of the history. Withdrawing a removal makes an item enter the present
// queue, and withdrawing an insertion makes one leave.
pub fn RetroQueue.withdraw(edit self, id: Id<Time>) -> Change<Item, Time> fails Refusal {
  claim if fails { identical(self, old self) }

  at = @position_of(id) else fail Refusal.unknown_id
  is_removal = @history.step(at).action is :removal
  changed = amend.withdraw(edit @history, at, @item_order) else fail Refusal.empty_queue
  @size += if is_removal { 1 } else { -1 }
  if is_removal { :entered(entry_of(changed)) } else { :left(entry_of(changed)) }
}

pub fn RetroQueue.is_empty(self) -> Bool { @size == 0 }

// Whether this is the id of an insertion whose item is in the present queue.
pub fn RetroQueue.has(self, id: Id<Time>) -> Bool {
  @position_of(id) is some(at) and @history.step(at).action is :insertion(_, :kept)
}

// The least item in the present queue.
pub fn RetroQueue.min(self) -> Entry<Item, Time>? {
  least = try @history.pick(:kept, 0, @history.size(), @item_order)
  entry_of(@history.step(least.at))
}

// All that's in the present queue, in the order that it would be removed.
pub fn RetroQueue.entries(self) -> List<Entry<Item, Time>> {
  var found = List<Entry<Item, Time>>()
  @history.each_kept(step => found.push(entry_of(step)))
  found.sort_with((a, b) => @item_order.before(a.item, b.item))
  found
}

fn RetroQueue.position_of(self, id: Id<Time>) -> Size? {
  at = @history.partition_point(other => precedes(other, id, @time_order))
  if at == @history.size() or precedes(id, @history.step(at).label, @time_order) {
    none
  } else {
    at
  }
}

// The order of the history, which is by time, and then by the order of recording.
fn precedes<Time: Owned>(a: Id<Time>, b: Id<Time>, order: Order<Time>) -> Bool {
  if a.serial < b.serial { not order.before(b.time, a.time) } else { order.before(a.time, b.time) }
}

// Where a new operation at this time belongs, which is after any others at the same time.
fn RetroQueue.gap_after(self, time: Time) -> Size {
  @history.partition_point(id => not @time_order.before(time, id.time))
}

fn entry_of<Item: Owned + Copy, Time: Owned + Copy>(
  step: Step<Item, Id<Time>>,
) -> Entry<Item, Time> {
  :insertion(item, _) = step.action else panic("only an insertion has an item")
  Entry { id: step.label, item: item.value }
}
