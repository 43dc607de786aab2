// A priority queue whose history stays open to correction. You can add an insertion or a removal of
// the minimum at any time, or withdraw one, and learn which item enters or leaves the present
// queue.
//
// Operations at equal times happen in the order they were recorded. Of equal items, the one whose
// insertion is earlier in the history is removed first.
//
// This file has the public types and calls, with their claims. The terms that those use are defined
// in proofs/retroqueue_terms.stet, and the calls' helpers are in retroqueue/.

pub module

part retroqueue/amending
part retroqueue/forgetting
part retroqueue/in_trial
part retroqueue/numbering
part retroqueue/undoing

part proofs/retroqueue_terms
part proofs/retroqueue_chronology
part proofs/retroqueue_clearing
part proofs/retroqueue_forgetting
part proofs/retroqueue_undoing

import ./btree { Place, belongs_at, is_unused, owns_serial }
import ./history { History, Pair, gap_after_step, located, newest_in_history }
import ./internal/local { Serial }
import ./internal/steps { Action, Fate, Order, Step, inserted, is_closest }
import ./limits { Recorded, history_is_full, increased }
import ./tally { Tally, moves, nothing_tallied, only_change_moves, tallied, tally_is_difference }
import ./trials {
  CallStart, Inverse, Standing, Trials, closed, innermost_began, is_amendment, lowered, noted,
  opened, popped, still_suits, undone,
}
import ./proofs/method/amendments { is_consistent, settles }
import ./proofs/method/obstacles {
  in_way_of_removal, in_way_of_withdrawal, removal_can_go, starve_alike,
}
import ./proofs/method/replay {
  have_same_operations, is_obstacle, is_replay_of, keeps_one_more, present, starves,
}
import ./proofs/method/runs { has_in_turn, has_label, is_listing }
import ./proofs/method/settled { settled_is_replay }

// Identifies a recorded operation. A queue with another number refuses it, but any queue with the
// same number may take it for one of its own. `==` compares the times too, so an id whose time is
// NaN isn't equal to itself. To get round that, use a float's `ordered_bits()` as the time.
pub type Id<Time: Owned> {
  pub readonly time: Time,
  // The number of the queue that gave it.
  pub readonly queue_number: Int,
  internal serial: Serial,
}

Id is Equal

// An item, and the id of the insertion that brought it, which tells it from any equal item.
pub data Entry<Item: Owned, Time: Owned> { id: Id<Time>, item: Item }

// What an amendment did to the present queue.
pub type Change<Item: Owned, Time: Owned> = entered(Entry<Item, Time>) | left(Entry<Item, Time>)

// The id of an operation that has just been recorded, and what it did to the present queue.
pub data Receipt<Item: Owned, Time: Owned> { id: Id<Time>, change: Change<Item, Time> }

pub type Refusal = empty_queue | unknown_id

Refusal is Shown {
  fn text(self) -> Text {
    match self {
      :empty_queue => "a removal would face an empty queue"
      :unknown_id => "the history has no operation with that id"
    }
  }
}

// What's in the way of a new removal. Either it would itself be the first to face an empty queue,
// or the recorded one with this id would.
pub type Obstacle<Time: Owned> = itself | removal(Id<Time>)

// What separates the present queue from an earlier one. Each list has the least item first, and of
// equal items the earliest in the history.
pub data Difference<Item: Owned, Time: Owned> {
  entered: List<Entry<Item, Time>>,
  left: List<Entry<Item, Time>>,
}

// This isn't a case of Refusal, since that would break a caller's `match`.
pub type TrialError = no_trial

TrialError is Shown {
  fn text(self) -> Text { "no trial is open" }
}

// How `in_trial` ends its trial if the function succeeds.
pub type Ending = keep | undo

pub type RetroQueue<Item: Owned + Copy, Time: Owned + Copy> {
  internal readonly number: Int,
  item_order: Order<Item>,
  time_order: Order<Time>,
  // There's none before the first insertion, since it needs a time to fill its spare room with.
  history: History<Item, Time>?,
  next_serial: Serial,
  internal readonly trials: Trials<Item, Time>,
  // How many items the queue holds now.
  pub readonly size: Size,
}
  // The queue holds what a replay of its history leaves, and no removal in that finds it empty.
  claim if @item_order.is_valid() {
    is_replay_of(steps_in(@history), steps_in(@history), @item_order)
  }
  claim @size == present(steps_in(@history)).size
  // No item is lost or made up, whatever the comparisons do.
  claim @size == net_insertions(steps_in(@history))
  claim if @time_order.is_valid() { is_chronological(steps_in(@history), @time_order) }
  claim has_unique_serials(steps_in(@history), @next_serial)
  // The history's tree is in balance, so h levels of branches take at least 32 * 9^(h - 1) steps.
  claim if @history is some(history) and history.height() > 0 {
    32 * 9.power(history.height() - 1) <= steps_in(@history).size
  }
  // What the proofs of the others rely on.
  claim is_consistent(steps_in(@history), @item_order)
  claim if @history is some(history) {
    history.is_sound(@item_order)
      and if @time_order.is_valid() { history.is_bounded(@next_serial, @time_order) }
  }
  claim @trials.suits(
    Standing { steps: steps_in(@history), next_serial: @next_serial, number: @number },
    @item_order,
    @time_order,
  )
  claim @history is not none or @trials.is_unamended()
  // A call of `in_trial` that's under way learns of every trial that ends.
  claim every method except [in_trial, enter_trial, leave_trial] {
    @trials.has_tracked(old @trials)
  }
  // A queue's number never changes.
  claim every method { @number == old @number }
  // No id is given twice, since each call that gives one adds 1 to this, and none takes from it.
  claim every method { @next_serial >= old @next_serial }
  claim every method {
    identical(@item_order, old @item_order) and identical(@time_order, old @time_order)
  }

// Each function says whether its first argument comes strictly before its second, as `<` does. A
// comparison such as `<=` would give wrong answers, so recording an operation panics if it sees
// one.
//
// The queue's ids carry its number, and it refuses those that carry another. So give each queue its
// own. A copy has the same number as its original.
pub fn RetroQueue.new(
  take item_before: fn(Item, Item) -> Bool,
  take time_before: fn(Time, Time) -> Bool,
  number: Int = 0,
) -> RetroQueue<Item, Time> {
  claim result.steps().size == 0 and result.next_serial == 0 and result.number == number
  claim result.openings().size == 0
  claim identical(result.item_order.before, old item_before)
  claim identical(result.time_order.before, old time_before)

  RetroQueue {
    number,
    item_order: Order { before: item_before },
    time_order: Order { before: time_before },
    history: none,
    next_serial: 0,
    trials: Trials.new(),
    size: 0,
  }
}

// Records that an item was inserted at this time. The item that enters the present queue is either
// that one, or one that a later removal no longer takes.
pub simd fn RetroQueue.insert(edit self, take time: Time, take item: Item) -> Receipt<Item, Time> {
  spec amended = (old self).with_operation(old time, :insertion(Frozen.of(old item), :kept))

  claim if @has_valid_orders() { is_replay_of(@steps(), amended, @item_order) }
  claim result.change is :entered(_) and is_only_change(result.change, (old self).steps(), @steps())
  claim result.id.queue_number == @number and result.change.id().queue_number == @number
  claim identical(result.id.label(), local.Id { time: old time, serial: old @next_serial })
    and @next_serial == old @next_serial + 1
  claim identical(@openings(), (old self).openings())

  claim never panics except [is_not_strict, history_is_full, "deep recursion"]
  claim before is_not_strict(_) {
    (old self).item_order.before(old item, old item)
      or (old self).time_order.before(old time, old time)
  }

  claim terminates

  if @item_order.before(item, item) { is_not_strict(:item_before) }
  spec was = @steps()
  id = @next_id(time)
  if @history is none { @history = History.new(id.time) }
  edit history = @history else panic("there's a history now")
  entry = local.Entry { id, item }
  spec step = entry.step()
  spec var at = was.size
  entered = if history.is_newest(id.time, @time_order) {
    proof gap_is_right(history, history.end(), id, @item_order, @time_order)
    history.push_insertion(entry, @item_order)
    entry
  } else {
    gap = history.gap_after(id.time, @time_order)
    spec at = history.position(gap)
    proof gap_is_right(history, gap, id, @item_order, @time_order)
    history.add_insertion(gap, entry, @item_order)
  }

  proof recorded(was, history.steps(), at, step, @item_order, @time_order)
  @next_serial += 1
  change = Change.entered(Entry.of(entered, @number))
  @size = change.size_after(@size)
  if @trials.is_open() {
    @trials.note(change, :withdraw(id), proof_only(was))
    proof recording_is_noted(old self, @trials, change, at, step, history.steps())
  }

  Receipt { id: Id.of(id, @number), change }
}

// Records that the minimum was removed at this time. The item that leaves the present queue needn't
// be the one that this removal takes, since each later removal may now take a different one too.
pub simd fn RetroQueue.remove_min(edit self, take time: Time) -> Receipt<Item, Time> fails Refusal {
  spec amended = (old self).with_operation(old time, :removal)

  claim if @has_valid_orders() {
    if starves(amended, amended.size, @item_order) {
      fails :empty_queue
    } else {
      succeeds and is_replay_of(@steps(), amended, @item_order)
    }
  }

  claim if succeeds {
    result.change is :left(_) and is_only_change(result.change, (old self).steps(), @steps())
  }

  claim if succeeds {
    result.id.queue_number == @number and result.change.id().queue_number == @number
  }

  claim if succeeds {
    identical(result.id.label(), local.Id { time: old time, serial: old @next_serial })
      and @next_serial == old @next_serial + 1
  }

  claim if fails { identical(self, old self) }
  claim identical(@openings(), (old self).openings())

  claim never panics except [is_not_strict, history_is_full, "deep recursion"]
  claim before is_not_strict(_) { (old self).time_order.before(old time, old time) }
  claim terminates

  spec was = @steps()
  spec var at = was.size
  id = @next_id(time)
  edit history = @history else fail Refusal.empty_queue
  taken = if history.is_newest(id.time, @time_order) {
    proof gap_is_right(history, history.end(), id, @item_order, @time_order)
    history.push_removal(id, @item_order)
  } else {
    gap = history.gap_after(id.time, @time_order)
    spec at = history.position(gap)
    proof gap_is_right(history, gap, id, @item_order, @time_order)
    history.add_removal(gap, id, @item_order)
  }

  left = taken else fail Refusal.empty_queue
  spec step = Step<Item, local.Id<Time>> { label: id, action: :removal }
  proof recorded(was, history.steps(), at, step, @item_order, @time_order)
  @next_serial += 1
  change = Change.left(Entry.of(left, @number))
  @size = change.size_after(@size)
  if @trials.is_open() {
    @trials.note(change, :withdraw(id), proof_only(was))
    proof recording_is_noted(old self, @trials, change, at, step, history.steps())
  }

  Receipt { id: Id.of(id, @number), change }
}

// Takes an operation out of the history. Withdrawing a removal makes an item enter the present
// queue, and withdrawing an insertion makes one leave.
pub simd fn RetroQueue.withdraw(edit self, id: Id<Time>) -> Change<Item, Time> fails Refusal {
  spec was = (old self).steps()

  claim every at in 0..was.size {
    if @has_valid_orders() and id.queue_number == @number and identical(was[at].label, id.label()) {
      if starves(was.without(at), was.size - 1, @item_order) {
        fails :empty_queue
      } else {
        succeeds and is_replay_of(@steps(), was.without(at), @item_order)
      }
    }
  }

  claim if id.queue_number != @number or not has_serial(was, id.serial) { fails :unknown_id }
  claim if succeeds {
    is_only_change(result, was, @steps()) and not has_serial(@steps(), id.serial)
  }

  claim if succeeds { result.id().queue_number == @number }
  claim if fails { identical(self, old self) }
  claim identical(@openings(), (old self).openings())
  claim @next_serial == old @next_serial

  claim never panics except [history_is_full, "deep recursion"]
  claim terminates

  own = @own_id(id) else fail Refusal.unknown_id
  proof can_find(self, own)
  edit history = @history else fail Refusal.unknown_id
  place = history.find(own, @time_order) else fail Refusal.unknown_id
  spec position = history.position(place)
  fate = history.fate(place)
  inverse: Inverse<Item, Time>? = if @trials.is_open() {
    restoring(history, place, fate)
  } else {
    none
  }

  changed = history.withdraw(place, fate, @item_order) else fail Refusal.empty_queue
  proof withdrawn(was, history.steps(), position, @item_order, @time_order)
  change = Change.of_withdrawal(Entry.of(changed, @number), fate)
  @size = change.size_after(@size)
  if inverse is some(restore) {
    @trials.note(change, restore, proof_only(was))
    proof withdrawal_is_noted(
      old @trials,
      @trials,
      change,
      position,
      restore,
      (old self).standing(),
      history.steps(),
      @item_order,
      @time_order,
    )
  }

  change
}

pub fn RetroQueue.is_empty(self) -> Bool { @size == 0 }

// The least item in the present queue.
pub fn RetroQueue.min(self) -> Entry<Item, Time>? {
  claim (result is none) == (@size == 0)
  claim if result is some(entry) { entry.id.queue_number == @number }
  claim if @item_order.is_valid() and result is some(entry) {
    any at, step in @steps() {
      identical(step, entry.step())
        and is_closest(@steps(), :kept, 0, @steps().size, at, @item_order)
    }
  }

  claim never panics
  claim terminates

  least = try (try @history).least_kept(@item_order)
  Entry.of(least, @number)
}

// Whether this is the id of an insertion whose item is in the present queue.
pub simd fn RetroQueue.has(self, id: Id<Time>) -> Bool {
  claim if result {
    id.queue_number == @number and has_serial(present(@steps()), id.serial)
  }

  claim every step in present(@steps()) {
    if @time_order.is_valid() and id.queue_number == @number and identical(step.label, id.label()) {
      result
    }
  }

  claim never panics
  claim terminates

  own = @own_id(id) else return false
  proof can_find(self, own)
  history = @history else return false
  history.find(own, @time_order) is some(place) and history.fate(place) == :kept
}

// All that's in the present queue, in the order that it would be removed.
pub fn RetroQueue.entries(self) -> List<Entry<Item, Time>> {
  claim is_permutation(result.map(entry => entry.step()), present(@steps()))
  claim every entry in result { entry.id.queue_number == @number }
  claim every later in 0..result.size {
    every earlier in 0..later {
      if @item_order.is_valid() {
        not @item_order.before(result[later].item, result[earlier].item)
      }
    }
  }

  // Of two equal items, the one whose insertion is earlier in the history is listed first.
  claim every later in 0..result.size {
    every earlier in 0..later {
      if @has_valid_orders() and not @item_order.before(result[earlier].item, result[later].item) {
        is_earlier(result[earlier].id.label(), result[later].id.label(), @time_order)
      }
    }
  }

  claim never panics except ["deep recursion"]
  claim terminates

  var found = List<local.Entry<Item, Time>>()
  found.reserve_exact(@size)
  if @history is some(history) { history.collect_kept(edit found, @item_order) }
  proof ties_are_in_turn(found, @steps(), @item_order, @time_order)
  spec listed = found
  found.sort_with((a, b) => @item_order.before(a.item, b.item))

  // The sort is stable, so equal items stay in the history's order.
  prove if @item_order.is_valid() {
    keeps_ties(found, listed, (a, b) => @item_order.before(a.item, b.item))
  }

  prove is_permutation(found.map(entry => entry.step()), present(@steps()))
  all_numbered(found, @number)
}

// The id of the earliest removal that would face an empty queue if this operation were withdrawn,
// or none if the withdrawal would be accepted. It's also accepted once that removal is withdrawn.
pub simd fn RetroQueue.obstacle_to_withdrawal(self, id: Id<Time>) -> Id<Time>? fails Refusal {
  spec all = @steps()

  claim every at in 0..all.size {
    if @has_valid_orders() and id.queue_number == @number and identical(all[at].label, id.label()) {
      succeeds
        and if result is some(removal) {
          is_in_way(all.without(at), removal.label(), @item_order)
        } else {
          not starves(all.without(at), all.size - 1, @item_order)
        }
    }
  }

  claim if id.queue_number != @number or not has_serial(all, id.serial) { fails :unknown_id }
  claim if succeeds and result is some(removal) { removal.queue_number == @number }

  claim never panics except ["deep recursion"]
  claim terminates

  own = @own_id(id) else fail Refusal.unknown_id
  proof can_find(self, own)
  history = @history else fail Refusal.unknown_id
  place = history.find(own, @time_order) else fail Refusal.unknown_id
  spec position = history.position(place)
  proof gap_after_step(history, place)
  proof in_way_of_withdrawal(all, position, @item_order)
  if history.fate(place) != :removed { return none }
  empty = try history.next_empty(place + 1, @item_order)
  removal = history.id(empty - 1)
  proof stands_in_way(all.without(position), history.position(empty - 1) - 1, removal, @item_order)
  Id.of(removal, @number)
}

// What's in the way of a removal at this time, or none if it would be accepted. If that's a
// recorded removal, the new one is accepted once that's withdrawn.
pub simd fn RetroQueue.obstacle_to_removal(self, time: Time) -> Obstacle<Time>? {
  spec amended = @with_operation(time, :removal)

  claim if @has_valid_orders() {
    match result {
      none => not starves(amended, amended.size, @item_order)
      some(:itself) => is_obstacle(amended, gap_for(@steps(), time, @time_order), @item_order)
      some(:removal(id)) =>
        is_in_way(amended, id.label(), @item_order) and has_label(@steps(), id.label())
    }
  }

  claim if result is some(:removal(id)) { id.queue_number == @number }

  claim never panics except ["deep recursion"]
  claim terminates

  spec step = Step<Item, local.Id<Time>> {
    label: local.Id { time, serial: @next_serial },
    action: :removal,
  }

  history = @history else return :itself
  gap = history.gap_after(time, @time_order)
  spec at = history.position(gap)
  proof gap_is_right(history, gap, step.label, @item_order, @time_order)
  proof in_way_of_removal(@steps(), at, step, @item_order)
  empty = try history.next_empty(gap, @item_order)
  if empty == gap { return :itself }
  removal = history.id(empty - 1)
  proof stands_in_way(
    inserted(@steps(), at, step),
    history.position(empty - 1) + 1,
    removal,
    @item_order,
  )
  :removal(Id.of(removal, @number))
}

// Drops every removal from the history, and every insertion whose item isn't in the present queue,
// and returns how many operations that was. No item enters or leaves, but a late record can no
// longer reach what was dropped. In a trial, an undo brings it all back.
pub fn RetroQueue.forget(edit self) -> Size {
  spec was = (old self).steps()

  // These hold even if a comparison isn't valid.
  claim identical(present(@steps()), present(was)) and @size == old @size
  claim identical(@steps(), present(was))
  claim result == was.size - @steps().size

  claim identical(@openings(), (old self).openings())
  claim @next_serial == old @next_serial

  claim never panics except [history_is_full, "deep recursion"]
  claim terminates

  var dropped: Size = 0
  loop {
    invariant identical(present(@steps()), present(was)) and dropped == was.size - @steps().size
    invariant identical(@openings(), (old self).openings()) and @trials.has_tracked(old @trials)
    invariant @next_serial == old @next_serial and @number == old @number
    invariant identical(@item_order, old @item_order) and identical(@time_order, old @time_order)
    decreases @steps().size

    if not @forget_pair() { return dropped }
    dropped = increased(dropped, 2)
  }
}

// How many trials have been opened and not yet ended.
pub fn RetroQueue.open_trial_count(self) -> Size {
  claim result == @openings().size

  claim never panics
  claim terminates

  @trials.open_count()
}

// Opens a trial, inside any that are open already. The calls below apply to the innermost.
pub fn RetroQueue.open_trial(edit self) {
  claim identical(@openings(), (old self).openings() + [@steps()])
    and @is_same_but_for_trials(old self)

  claim never panics
  claim terminates

  @trials.open(proof_only(@steps()))
  proof opened(old @trials, @trials, (old self).standing(), @item_order, @time_order)
}

// What has entered and left the present queue since the trial opened.
pub fn RetroQueue.trial_difference(self) -> Difference<Item, Time> fails TrialError {
  claim fails == (@openings().size == 0)
  claim if succeeds and @has_valid_orders() {
    is_difference(result, @opening(), @steps(), @item_order, @time_order)
  }

  claim if succeeds { result.has_number(@number) }

  claim never panics
  claim terminates

  if not @trials.is_open() { fail TrialError.no_trial }
  tally = @trials.tally(proof_only(@standing()))
  difference = tally.difference(@item_order, @time_order)
  proof tally_is_difference(
    tally,
    difference,
    @opening(),
    @steps(),
    @number,
    @item_order,
    @time_order,
  )
  difference
}

// Ends the trial. Its amendments stay, and become part of any trial around it.
pub fn RetroQueue.keep_trial(edit self) fails TrialError {
  spec open = (old self).openings()

  claim fails == (open.size == 0) and if fails { identical(self, old self) }
  claim if succeeds {
    identical(@openings(), open[..open.size - 1]) and @is_same_but_for_trials(old self)
  }

  claim never panics
  claim terminates

  if not @trials.is_open() { fail TrialError.no_trial }
  @trials.close()
  proof closed(old @trials, @trials, (old self).standing(), @item_order, @time_order)
}

// Ends the trial, and takes back all of its amendments. Returns what that did to the present queue,
// which is the trial's difference with its two lists swapped.
pub fn RetroQueue.undo_trial(edit self) -> Difference<Item, Time> fails TrialError {
  spec open = (old self).openings()
  spec first = (old self).steps()

  claim fails == (open.size == 0) and if fails { identical(self, old self) }
  claim if succeeds { identical(@openings(), open[..open.size - 1]) }

  claim if succeeds and @has_valid_orders() { identical(@steps(), (old self).opening()) }
  claim if succeeds {
    is_difference(result, first, @steps(), @item_order, @time_order) and result.has_number(@number)
  }

  claim @next_serial == old @next_serial

  claim never panics except [history_is_full, "deep recursion"]
  claim terminates

  if not @trials.is_open() { fail TrialError.no_trial }
  amendments = @trials.amendment_count()
  var tally = Tally<Item, Time>.new()
  proof nothing_tallied(tally, first, @number)
  for done in 0..amendments {
    invariant identical(@openings(), open) and @trials.amendment_count() == amendments - done
    invariant @next_serial == old @next_serial and @number == old @number
    invariant identical(@item_order, old @item_order) and identical(@time_order, old @time_order)
    invariant @trials.has_tracked(old @trials)
    invariant tally.is_numbered(@number) and tally.spans(first, @steps())

    spec before = tally
    spec was = @steps()
    change = @undo_latest() else continue
    tally.add(change)
    proof tallied(before, tally, change, first, was, @steps(), @number)
  }

  proof innermost_began(@trials, @steps())
  @keep_trial()  // It has no amendments left.
  @trials.release(amendments)
  difference = tally.difference(@item_order, @time_order)
  proof tally_is_difference(tally, difference, first, @steps(), @number, @item_order, @time_order)
  difference
}

// Runs a function in a new trial, and returns its answer or passes on its failure. Any trials that
// the function opened and left open are undone. Then its own is ended as `ending` says, or undone
// if the function failed. If the function has ended that one itself, no earlier one ends in its
// place.
pub fn RetroQueue.in_trial<Item: Owned + Copy, Time: Owned + Copy, Answer, Failure>(
  edit self,
  ending: Ending,
  run: fn(edit RetroQueue<Item, Time>) -> Answer fails Failure,
) -> Answer fails Failure {
  start = @enter_trial()
  answer = run(edit self) catch failure {
    @leave_trial(start, :undo)
    fail failure
  }

  @leave_trial(start, ending)
  answer
}
