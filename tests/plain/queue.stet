// The plain version of RetroQueue, which has a node of an AVL tree for each operation. It's proved
// to equal a replay, and the tests compare the fast version with it.
import ./amend
import ../../internal/local { Serial }
import ../../proofs/method/replay {
  have_same_operations, is_replay_of, keeps_one_more, present, starves,
}
import ../../internal/steps { Action, Order, Step, inserted, is_closest }
import ./tree { Tree }
import ../../retroqueue {
  Change, Difference, Entry, Id, Obstacle, Receipt, Refusal, gap_for, has_serial,
  has_unique_serials, is_chronological, is_only_change, net_insertions, recorded, withdrawn,
}

pub type PlainQueue<Item: Owned + Copy, Time: Owned + Copy> {
  number: Int,
  item_order: Order<Item>,
  time_order: Order<Time>,
  history: Tree<Item, local.Id<Time>>,
  next_serial: Serial,
  // How many items the queue holds now.
  pub readonly size: Size,
}
  // The queue holds what a replay of its history leaves, and no removal in that finds it empty.
  claim if @item_order.is_valid() {
    is_replay_of(@history.steps(), @history.steps(), @item_order)
  }
  claim @size == present(@history.steps()).size
  // No item is lost or made up, whatever the comparisons do.
  claim @size == net_insertions(@history.steps())
  claim if @time_order.is_valid() { is_chronological(@history.steps(), @time_order) }
  claim has_unique_serials(@history.steps(), @next_serial)
  claim amend.is_consistent(@history, @item_order)
  claim every method { @number == old @number }
  claim every method {
    identical(@item_order, old @item_order) and identical(@time_order, old @time_order)
  }

// Each function says whether its first argument comes strictly before its second, as `<` does. A
// comparison such as `<=` would give wrong answers, so recording an operation panics if it sees
// one.
pub fn PlainQueue.new(
  take item_before: fn(Item, Item) -> Bool,
  take time_before: fn(Time, Time) -> Bool,
  number: Int = 0,
) -> PlainQueue<Item, Time> {
  claim result.steps().size == 0 and result.next_serial == 0 and result.number == number
  claim identical(result.item_order.before, old item_before)
  claim identical(result.time_order.before, old time_before)

  PlainQueue {
    number,
    item_order: Order { before: item_before },
    time_order: Order { before: time_before },
    history: Tree.new(),
    next_serial: 0,
    size: 0,
  }
}

// Records that an item was inserted at this time. The item that enters the present queue is either
// that one, or one that a later removal no longer takes.
pub fn PlainQueue.insert(edit self, take time: Time, take item: Item) -> Receipt<Item, Time> {
  spec amended = (old self).with_operation(old time, :insertion(Frozen.of(old item), :kept))

  claim if @has_valid_orders() { is_replay_of(@steps(), amended, @item_order) }
  claim result.change is :entered(_) and is_only_change(result.change, (old self).steps(), @steps())
  claim result.id.queue_number == @number and result.change.id().queue_number == @number
  claim identical(result.id.label(), local.Id.new(old time, old @next_serial))
    and @next_serial == old @next_serial + 1

  if @item_order.before(item, item) { panic("item_before has to be strict, as < is") }
  gap = @gap_after(time)
  id = @next_id(time)
  spec was = @steps()
  spec step = Step<Item, local.Id<Time>> { label: id, action: :insertion(Frozen.of(item), :kept) }
  entered = amend.add_insertion(edit @history, gap, id, Frozen.of(item), @item_order)
  proof recorded(was, @history.steps(), gap, step, @item_order, @time_order)
  @next_serial += 1
  @size += 1
  Receipt { id: Id.of(id, @number), change: :entered(entry_of(entered, @number)) }
}

// Records that the minimum was removed at this time. The item that leaves the present queue needn't
// be the one that this removal takes, since each later removal may now take a different one too.
pub fn PlainQueue.remove_min(edit self, take time: Time) -> Receipt<Item, Time> fails Refusal {
  spec amended = (old self).with_operation(old time, :removal)

  claim if @has_valid_orders() {
    if starves(amended, amended.size, @item_order) {
      fails :empty_queue
    } else {
      succeeds and is_replay_of(@steps(), amended, @item_order)
    }
  }

  claim if succeeds {
    result.change is :left(_) and is_only_change(result.change, (old self).steps(), @steps())
  }

  claim if succeeds {
    result.id.queue_number == @number and result.change.id().queue_number == @number
  }

  claim if succeeds {
    identical(result.id.label(), local.Id.new(old time, old @next_serial))
      and @next_serial == old @next_serial + 1
  }

  claim if fails { identical(self, old self) }

  gap = @gap_after(time)
  id = @next_id(time)
  spec was = @steps()
  left = amend.add_removal(edit @history, gap, id, @item_order) else fail Refusal.empty_queue
  proof recorded(
    was,
    @history.steps(),
    gap,
    Step<Item, local.Id<Time>> { label: id, action: :removal },
    @item_order,
    @time_order,
  )
  @next_serial += 1
  @size -= 1
  Receipt { id: Id.of(id, @number), change: :left(entry_of(left, @number)) }
}

// Takes an operation out of the history. Withdrawing a removal makes an item enter the present
// queue, and withdrawing an insertion makes one leave.
pub fn PlainQueue.withdraw(edit self, id: Id<Time>) -> Change<Item, Time> fails Refusal {
  spec was = (old self).steps()

  claim every at in 0..was.size {
    if @has_valid_orders() and id.queue_number == @number and identical(was[at].label, id.label()) {
      if starves(was.without(at), was.size - 1, @item_order) {
        fails :empty_queue
      } else {
        succeeds and is_replay_of(@steps(), was.without(at), @item_order)
      }
    }
  }

  claim if id.queue_number != @number or not has_serial(was, id.serial) { fails :unknown_id }
  claim if succeeds {
    is_only_change(result, was, @steps()) and not has_serial(@steps(), id.serial)
  }

  claim if succeeds { result.id().queue_number == @number }
  claim if fails { identical(self, old self) }
  claim @next_serial == old @next_serial

  if id.queue_number != @number { fail Refusal.unknown_id }
  at = @position_of(local.Id.new(id.time, id.serial)) else fail Refusal.unknown_id
  is_removal = @history.step(at).action is :removal
  changed = amend.withdraw(edit @history, at, @item_order) else fail Refusal.empty_queue
  proof withdrawn(was, @history.steps(), at, @item_order, @time_order)
  @size += if is_removal { 1 } else { -1 }
  if is_removal { :entered(entry_of(changed, @number)) } else { :left(entry_of(changed, @number)) }
}

// The id of the earliest removal that would face an empty queue if this operation were withdrawn.
pub fn PlainQueue.obstacle_to_withdrawal(self, id: Id<Time>) -> Id<Time>? fails Refusal {
  if id.queue_number != @number { fail Refusal.unknown_id }
  at = @position_of(local.Id.new(id.time, id.serial)) else fail Refusal.unknown_id
  if @history.step(at).action is :removal { return none }
  empty = try amend.next_empty(@history, at + 1, @item_order)
  Id.of(@history.step(empty - 1).label, @number)
}

// What's in the way of a removal at this time.
pub fn PlainQueue.obstacle_to_removal(self, time: Time) -> Obstacle<Time>? {
  gap = @gap_after(time)
  empty = try amend.next_empty(@history, gap, @item_order)
  if empty == gap { :itself } else { :removal(Id.of(@history.step(empty - 1).label, @number)) }
}

// Withdraws every removal, and then every insertion whose item wasn't in the present queue. Returns
// how many operations that was.
pub fn PlainQueue.forget(edit self) -> Size {
  var removals = List<Id<Time>>(), gone = List<Id<Time>>()
  for at in 0..@history.size() {
    step = @history.step(at)
    match step.action {
      :removal => removals.push(Id.of(step.label, @number))
      :insertion(_, :removed) => gone.push(Id.of(step.label, @number))
      :insertion(_, :kept) => {}
    }
  }

  dropped = removals + gone
  for id in dropped {
    _ = @withdraw(id) catch _ { panic("no removal is left to face an empty queue") }
  }

  dropped.size
}

// A trial is a saved copy of the queue. This returns that copy as an undo leaves it, when it can't
// give any id that this queue has given.
pub fn PlainQueue.back_to(self, take saved: PlainQueue<Item, Time>) -> PlainQueue<Item, Time> {
  saved.next_serial = max(saved.next_serial, @next_serial)
  saved
}

pub fn PlainQueue.difference_from(self, earlier: PlainQueue<Item, Time>) -> Difference<Item, Time> {
  Difference {
    entered: @entries().filter(entry => not earlier.has(entry.id)),
    left: earlier.entries().filter(entry => not @has(entry.id)),
  }
}

pub fn PlainQueue.is_empty(self) -> Bool { @size == 0 }

// Whether this is the id of an insertion whose item is in the present queue.
pub fn PlainQueue.has(self, id: Id<Time>) -> Bool {
  claim if result {
    id.queue_number == @number and has_serial(present(@steps()), id.serial)
  }

  claim every step in present(@steps()) {
    if @time_order.is_valid() and id.queue_number == @number and identical(step.label, id.label()) {
      result
    }
  }

  if id.queue_number != @number { return false }
  @position_of(local.Id.new(id.time, id.serial)) is some(at)
    and @history.step(at).action is :insertion(_, :kept)
}

// The least item in the present queue.
pub fn PlainQueue.min(self) -> Entry<Item, Time>? {
  claim (result is none) == (@size == 0)
  claim if result is some(entry) { entry.id.queue_number == @number }
  claim if @item_order.is_valid() and result is some(entry) {
    any at, step in @steps() {
      identical(step, entry.step())
        and is_closest(@steps(), :kept, 0, @steps().size, at, @item_order)
    }
  }

  least = try @history.pick(:kept, 0, @history.size(), @item_order)
  entry_of(@history.step(least.at), @number)
}

// All that's in the present queue, in the order that it would be removed.
pub fn PlainQueue.entries(self) -> List<Entry<Item, Time>> {
  claim is_permutation(result.map(entry => entry.step()), present(@steps()))
  claim every entry in result { entry.id.queue_number == @number }
  claim every later in 0..result.size {
    every earlier in 0..later {
      if @item_order.is_valid() {
        not @item_order.before(result[later].item, result[earlier].item)
      }
    }
  }

  var kept = List<Step<Item, local.Id<Time>>>()
  @history.collect_kept(edit kept, proof_only(@item_order))
  var found = kept.map(step => entry_of(step, @number))
  prove identical(found.map(entry => entry.step()), kept)
  found.sort_with((a, b) => @item_order.before(a.item, b.item))
  found
}

fn PlainQueue.position_of(self, id: local.Id<Time>) -> Size? {
  claim if result is some(at) {
    at < @steps().size and @steps()[at].label.serial == id.serial
  }

  claim every at in 0..@steps().size {
    if @time_order.is_valid() and identical(@steps()[at].label, id) { result == at }
  }

  at = @history.partition_point(other => precedes(other, id, @time_order))
  if at == @history.size() or precedes(id, @history.step(at).label, @time_order) {
    none
  } else {
    at
  }
}

// The order of the history, which is by time, and then by the order of recording.
fn precedes<Time: Owned>(a: local.Id<Time>, b: local.Id<Time>, order: Order<Time>) -> Bool {
  if a.serial < b.serial { not order.before(b.time, a.time) } else { order.before(a.time, b.time) }
}

// Where a new operation at this time belongs, which is after any others at the same time.
fn PlainQueue.gap_after(self, time: Time) -> Size {
  claim result <= @steps().size
  claim if @time_order.is_valid() { result == gap_for(@steps(), time, @time_order) }

  if @time_order.before(time, time) { panic("time_before has to be strict, as < is") }
  @history.partition_point(id => not @time_order.before(time, id.time))
}

fn PlainQueue.next_id(self, take time: Time) -> local.Id<Time> { local.Id.new(time, @next_serial) }

fn entry_of<Item: Owned + Copy, Time: Owned + Copy>(
  step: Step<Item, local.Id<Time>>,
  number: Int,
) -> Entry<Item, Time> {
  :insertion(item, _) = step.action else panic("only an insertion has an item")
  Entry { id: Id.of(step.label, number), item: item.value }
}

// The claims above are written in terms of these definitions, and those that are imported.

spec fn PlainQueue.steps(self) -> [Step<Item, local.Id<Time>>] { @history.steps() }

spec fn PlainQueue.has_valid_orders(self) -> Bool {
  @item_order.is_valid() and @time_order.is_valid()
}

// The history with one more operation in it.
spec fn PlainQueue.with_operation(
  self,
  time: Time,
  action: Action<Item>,
) -> [Step<Item, local.Id<Time>>] {
  step = Step { label: local.Id.new(time, @next_serial), action }
  inserted(@steps(), gap_for(@steps(), time, @time_order), step)
}
