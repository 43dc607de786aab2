// A priority queue whose history stays open to correction. You can add an insertion or a removal of
// the minimum at any time, or withdraw one, and learn which item enters or leaves the present
// queue.
//
// Operations at equal times happen in the order they were recorded. Of equal items, the one whose
// insertion is earlier in the history is removed first.
//
// The method is from Demaine, Iacono and Langerman, "Retroactive data structures" (2007).

pub module

import ./internal/steps { Fate, Step }
import ./internal/tree { Pick, Tree }

// Identifies a recorded operation. Use it only with the queue that it came from.
pub type Id<Time: Owned> { pub readonly time: Time, serial: Int }

Id is Equal

// An item, and the id of the insertion that brought it, which tells it from any equal item.
pub data Entry<Item: Owned, Time: Owned> { id: Id<Time>, item: Item }

// What an amendment did to the present queue.
pub type Change<Item: Owned, Time: Owned> = entered(Entry<Item, Time>) | left(Entry<Item, Time>)

// The id of an operation that has just been recorded, and what it did to the present queue.
pub data Receipt<Item: Owned, Time: Owned> { id: Id<Time>, change: Change<Item, Time> }

pub type Refusal = empty_queue | unknown_id

Refusal is Shown {
  fn text(self) -> Text {
    match self {
      :empty_queue => "a removal would face an empty queue"
      :unknown_id => "the history has no operation with that id"
    }
  }
}

pub type RetroQueue<Item: Owned + Copy, Time: Owned + Copy> {
  item_before: fn(Item, Item) -> Bool,
  time_before: fn(Time, Time) -> Bool,
  history: Tree<Item, Id<Time>>,
  next_serial: Int,
  // How many items the queue holds now.
  pub readonly size: Size,
}

// Each function says whether its first argument comes strictly before its second, as `<` does.
pub fn RetroQueue.new(
  take item_before: fn(Item, Item) -> Bool,
  take time_before: fn(Time, Time) -> Bool,
) -> RetroQueue<Item, Time> {
  RetroQueue { item_before, time_before, history: Tree.new(), next_serial: 0, size: 0 }
}

// Records that an item was inserted at this time. The item that enters the present queue is either
// that one, or one that a later removal no longer takes.
pub fn RetroQueue.insert(edit self, take time: Time, take item: Item) -> Receipt<Item, Time> {
  at = @gap_after(time)
  id = @new_id(time)
  if @next_to_return(at) is some(rival) and @outlasts(rival, item, at) {
    entry = @set_fate(rival.at, :kept)
    @add_step(at, Step { label: id, action: :insertion(Frozen.of(item), :removed) })
    @size += 1
    return Receipt { id, change: :entered(entry) }
  }

  @add_step(at, Step { label: id, action: :insertion(Frozen.of(item), :kept) })
  @size += 1
  Receipt { id, change: :entered(Entry { id, item }) }
}

// Records that the minimum was removed at this time. The item that leaves the present queue needn't
// be the one that this removal takes, since each later removal may now take a different one too.
pub fn RetroQueue.remove_min(edit self, take time: Time) -> Receipt<Item, Time> fails Refusal {
  at = @gap_after(time)
  leaver = @next_to_leave(at) else fail Refusal.empty_queue
  id = @new_id(time)
  entry = @set_fate(leaver.at, :removed)
  @add_step(at, Step { label: id, action: :removal })
  @size -= 1
  Receipt { id, change: :left(entry) }
}

// Takes an operation out of the history. Withdrawing a removal makes an item enter the present
// queue, and withdrawing an insertion makes one leave.
pub fn RetroQueue.withdraw(edit self, id: Id<Time>) -> Change<Item, Time> fails Refusal {
  at = @position_of(id) else fail Refusal.unknown_id
  change: Change<Item, Time> = match @history.step(at).action {
    :insertion(_, :kept) => :left(entry_of(@history.step(at)))
    :insertion(_, :removed) => {
      leaver = @next_to_leave(at + 1) else fail Refusal.empty_queue
      :left(@set_fate(leaver.at, :removed))
    }
    :removal => {
      spared = @next_to_return(at) else panic("a removal has taken an item")
      :entered(@set_fate(spared.at, :kept))
    }
  }

  _ = @history.remove(at, @item_before)
  @size += if change is :entered(_) { 1 } else { -1 }
  change
}

pub fn RetroQueue.is_empty(self) -> Bool { @size == 0 }

// Whether this is the id of an insertion whose item is in the present queue.
pub fn RetroQueue.has(self, id: Id<Time>) -> Bool {
  @position_of(id) is some(at) and @history.step(at).action is :insertion(_, :kept)
}

// The least item in the present queue.
pub fn RetroQueue.min(self) -> Entry<Item, Time>? {
  least = try @history.pick(:kept, 0, @history.size(), @item_before)
  entry_of(@history.step(least.at))
}

// All that's in the present queue, in the order that it would be removed.
pub fn RetroQueue.entries(self) -> List<Entry<Item, Time>> {
  var found = List<Entry<Item, Time>>()
  @history.each_kept(step => found.push(entry_of(step)))
  found.sort_with((a, b) => @item_before(a.item, b.item))
  found
}

fn RetroQueue.position_of(self, id: Id<Time>) -> Size? {
  at = @history.partition_point(other => precedes(other, id, @time_before))
  if at == @history.size() or precedes(id, @history.step(at).label, @time_before) {
    none
  } else {
    at
  }
}

// The order of the history, which is by time, and then by the order of recording.
fn precedes<Time: Owned>(a: Id<Time>, b: Id<Time>, time_before: fn(Time, Time) -> Bool) -> Bool {
  if a.serial < b.serial { not time_before(b.time, a.time) } else { time_before(a.time, b.time) }
}

// Where a new operation at this time belongs, which is after any others at the same time.
fn RetroQueue.gap_after(self, time: Time) -> Size {
  @history.partition_point(id => not @time_before(time, id.time))
}

fn RetroQueue.new_id(edit self, take time: Time) -> Id<Time> {
  @next_serial += 1
  Id { time, serial: @next_serial - 1 }
}

// The item that would be spared if there were one removal fewer at this gap. It's the greatest that
// is removed after the last bridge.
fn RetroQueue.next_to_return(self, gap: Size) -> Pick<Item>? {
  bridge = @history.last_bridge(gap) else panic("the start of the history is a bridge")
  @history.pick(:removed, bridge, @history.size(), @item_before)
}

// The item that would leave if there were one more removal at this gap. It's the least that's kept
// from before the next bridge. If there's none, the queue is empty at that bridge.
fn RetroQueue.next_to_leave(self, gap: Size) -> Pick<Item>? {
  bridge = @history.first_bridge(gap) else panic("the end of the history is a bridge")
  @history.pick(:kept, 0, bridge, @item_before)
}

// Whether a recorded item would be removed after a new one that's inserted at this gap.
fn RetroQueue.outlasts(self, rival: Pick<Item>, item: Item, gap: Size) -> Bool {
  if rival.at < gap {
    @item_before(item, rival.item.value)
  } else {
    not @item_before(rival.item.value, item)
  }
}

fn RetroQueue.add_step(edit self, at: Size, take step: Step<Item, Id<Time>>) {
  @history.insert(at, step, @item_before)
}

fn RetroQueue.set_fate(edit self, at: Size, fate: Fate) -> Entry<Item, Time> {
  @history.set_fate(at, fate, @item_before)
  entry_of(@history.step(at))
}

fn entry_of<Item: Owned + Copy, Time: Owned + Copy>(
  step: Step<Item, Id<Time>>,
) -> Entry<Item, Time> {
  :insertion(item, _) = step.action else panic("only an insertion has an item")
  Entry { id: step.label, item: item.value }
}
