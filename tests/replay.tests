// Compares the queue with a model that replays the whole history after every amendment.
import random
import retroqueue { Change, Difference, Ending, Entry, Id, Obstacle, RetroQueue }
import ./helpers { by_tens }

// An operation's number says when it was recorded. A removal has no item.
data Operation { number: Int, time: Int, item: Int? }

fn in_order(recorded: [Operation]) -> List<Operation> {
  recorded.sorted_by(each => (each.time / 10, each.number))
}

// Returns what a history leaves in the queue, least first, or none if a removal finds it empty.
fn replay(recorded: [Operation]) -> List<Operation>? {
  var queue = List<Operation>()
  for operation in in_order(recorded) {
    if operation.item is some(item) {
      ahead = queue.count(other => other.item is some(rival) and rival / 10 <= item / 10)
      queue.insert(ahead, operation)
    } else {
      if queue.is_empty() { return none }
      _ = queue.remove(0)
    }
  }

  queue
}

// The number of the earliest removal that finds the queue empty.
fn first_starved(recorded: [Operation]) -> Int? {
  var size = 0
  for operation in in_order(recorded) {
    size += if operation.item is none { -1 } else { 1 }
    if size < 0 { return operation.number }
  }

  none
}

// A trial's number says when it was opened. It has what was recorded by then.
data Trial { number: Int, recorded: List<Operation> }

type Harness {
  queue: RetroQueue<Int, Int> = RetroQueue<Int, Int>.new(by_tens, by_tens),
  recorded: List<Operation> = [],
  // Every id that the queue has given, by its operation's number, even if it's been withdrawn.
  ids: List<Id<Int>> = [],
  // The open trials, outermost first.
  saved: List<Trial> = [],
  trials_opened: Int = 0,
}

fn Harness.replayed(self, recorded: [Operation]) -> List<Entry<Int, Int>> {
  present = replay(recorded) else panic("the model only accepts a history that replays")
  present.map(each => Entry { id: @ids[each.number], item: each.item else panic("it's inserted") })
}

fn Harness.record(edit self, time: Int, item: Int?) {
  amended = @recorded + [Operation { number: @ids.size, time, item }]
  if item is none {
    obstacle = first_starved(amended).map(number => {
      if @ids.get(number) is some(id) { Obstacle.removal(id) } else { Obstacle<Int>.itself }
    })

    expect @queue.obstacle_to_removal(time) == obstacle
    if obstacle is some(:removal(id)) { _ = @without(id).remove_min(time) }
  }

  if replay(amended) is none {
    expect @queue.remove_min(time) fails :empty_queue
    return @compare()
  }

  receipt = if item is some(new) { @queue.insert(time, new) } else { @queue.remove_min(time) }
  expect receipt.id.time == time and not @ids.has(receipt.id)
  @ids.push(receipt.id)
  @accept(amended, receipt.change)
}

fn Harness.withdraw(edit self, number: Int) {
  id = @ids.get(number) else return
  amended = @recorded.filter(operation => operation.number != number)
  if amended.size == @recorded.size {
    expect @queue.obstacle_to_withdrawal(id) fails :unknown_id
    expect @queue.withdraw(id) fails :unknown_id
  } else if replay(amended) is none {
    obstacle = @ids[first_starved(amended) else panic("the replay failed")]
    expect @queue.obstacle_to_withdrawal(id) == obstacle
    _ = @without(obstacle).withdraw(id)
    expect @queue.withdraw(id) fails :empty_queue
  } else {
    expect @queue.obstacle_to_withdrawal(id) is none
    change = @queue.withdraw(id)
    return @accept(amended, change)
  }

  @compare()
}

// A copy of the queue, with this operation withdrawn.
fn Harness.without(self, id: Id<Int>) -> RetroQueue<Int, Int> {
  var queue = copy @queue
  _ = queue.withdraw(id)
  queue
}

// Expects the reported change to be the only difference between the two replays.
fn Harness.accept(edit self, take amended: List<Operation>, change: Change<Int, Int>) {
  was = @replayed(@recorded)
  @recorded = amended
  now = @replayed(@recorded)
  match change {
    :entered(entry) => expect now.has(entry) and now.filter(other => other != entry) == was
    :left(entry) => expect was.has(entry) and was.filter(other => other != entry) == now
  }

  @compare()
}

// Only the insertions of the present items stay.
fn Harness.forget(edit self) {
  present = replay(@recorded) else panic("the model only accepts a history that replays")
  entries = @queue.entries()
  expect @queue.forget() == @recorded.size - present.size
  expect @queue.entries() == entries
  @recorded = present
  @compare()
}

fn Harness.open_trial(edit self) {
  @queue.open_trial()
  @save()
}

fn Harness.save(edit self) {
  @saved.push(Trial { number: @trials_opened, recorded: @recorded })
  @trials_opened += 1
  @compare()
}

fn Harness.keep_trial(edit self) {
  if @saved.pop() is none {
    expect @queue.keep_trial() fails :no_trial
  } else {
    @queue.keep_trial()
  }

  @compare()
}

fn Harness.undo_trial(edit self) {
  opened = @saved.pop() else {
    expect @queue.undo_trial() fails :no_trial
    return @compare()
  }

  expect @queue.undo_trial() == @difference(@recorded, opened.recorded)
  @recorded = opened.recorded
  @compare()
}

data GaveUp { trial: Int }

// Runs a function in a new trial. It makes these calls, and then returns or fails.
fn Harness.in_trial(edit self, ending: Ending, calls: [Call], gives_up: Bool) {
  given = @trials_opened
  var queue = copy @queue
  answer: Int? = queue.in_trial(ending, (edit inside) => {
    swap(edit @queue, edit inside)
    @save()
    for call in calls { @call(call) }
    swap(edit @queue, edit inside)
    if gives_up { fail GaveUp { trial: given } }
    given
  }) catch GaveUp(failure) {
    expect failure.trial == given
    none
  }

  expect answer == if gives_up { none } else { given }
  @queue = queue

  // No earlier trial ends, and only the one that the function was given may be kept.
  while @saved.last() is some(trial) and trial.number >= given {
    if trial.number > given or gives_up or ending is :undo { @recorded = trial.recorded }
    @saved.pop()
  }

  @compare()
}

fn Harness.difference(self, was: [Operation], now: [Operation]) -> Difference<Int, Int> {
  (before, after) = (@replayed(was), @replayed(now))
  Difference {
    entered: after.filter(entry => not before.any(other => other.id == entry.id)),
    left: before.filter(entry => not after.any(other => other.id == entry.id)),
  }
}

fn Harness.compare(self) {
  expect @queue.open_trial_count() == @saved.size
  if @saved.last() is some(opened) {
    expect @queue.trial_difference() == @difference(opened.recorded, @recorded)
  } else {
    expect @queue.trial_difference() fails :no_trial
  }

  present = @replayed(@recorded)
  expect @queue.entries() == present and @queue.min() == present.first()
  expect @queue.size == present.size and @queue.is_empty() == present.is_empty()
  for id in @ids {
    expect @queue.has(id) == present.any(entry => entry.id == id)
  }
}

type Small = Int where 0 <= it < 60
type Amendment = insert(Small, Small) | remove_min(Small) | withdraw(Small)

fn Harness.amend(edit self, amendment: Amendment) {
  match amendment {
    :insert(time, item) => @record(time, item)
    :remove_min(time) => @record(time, none)
    :withdraw(pick) => @withdraw(pick % (@ids.size + 1))
  }
}

test "any amendments agree with a replay" (amendments: List<Amendment>) {
  var harness = Harness {}
  for amendment in amendments { harness.amend(amendment) }
}

// `amend_twice` makes amendments commoner, so that trials have several.
type Call =
  | amend(Amendment)
  | amend_twice(Amendment, Amendment)
  | open_trial
  | keep_trial
  | undo_trial
  | forget
  | in_trial(Ending, List<Call>, Bool)

fn Harness.call(edit self, call: Call) {
  match call {
    :amend(amendment) => @amend(amendment)
    :amend_twice(first, second) => for amendment in [first, second] { @amend(amendment) }
    :open_trial => @open_trial()
    :keep_trial => @keep_trial()
    :undo_trial => @undo_trial()
    :forget => @forget()
    :in_trial(ending, calls, gives_up) => @in_trial(ending, calls, gives_up)
  }
}

// Undoes the open trials, and tries to withdraw every operation. One that's back in the wrong place
// may only show once others are withdrawn.
fn Harness.unwind(edit self) {
  while not @saved.is_empty() { @undo_trial() }
  for number in 0..@ids.size { @withdraw(number) }
}

test "any trials agree with a replay" (amendments: List<Amendment>, calls: List<Call>) {
  var harness = Harness { queue: RetroQueue<Int, Int>.new(by_tens, by_tens, 7) }
  for amendment in amendments { harness.amend(amendment) }
  for call in calls { harness.call(call) }
  harness.unwind()
}

fn Harness.refuse(edit self, others_ids: [Id<Int>]) {
  for id in others_ids {
    expect not @queue.has(id) and not @ids.has(id)
    expect @queue.obstacle_to_withdrawal(id) fails :unknown_id
    expect @queue.withdraw(id) fails :unknown_id
  }

  @compare()
}

type Target = first | second | both
type NonZero = Int where it != 0

// The model knows nothing of numbers, so they can't affect a change either. An amendment to both
// queues gives them operations that are alike.
test "two queues each agree with a replay, and refuse all of the other's ids" (
  number: Int,
  difference: NonZero,
  amendments: List<(Target, Amendment)>,
) {
  var first = Harness { queue: RetroQueue<Int, Int>.new(by_tens, by_tens, number) }
  var second = Harness { queue: RetroQueue<Int, Int>.new(by_tens, by_tens, number +% difference) }
  for (target, amendment) in amendments {
    if target is not :second { first.amend(amendment) }
    if target is not :first { second.amend(amendment) }
    first.refuse(second.ids)
    second.refuse(first.ids)
  }

  expect first.ids.all(id => id.queue_number == number)
}

test "two queues each end their own trials, and refuse the other's ids after any undo" (
  number: Int,
  difference: NonZero,
  calls: List<(Target, Call)>,
) {
  var first = Harness { queue: RetroQueue<Int, Int>.new(by_tens, by_tens, number) }
  var second = Harness { queue: RetroQueue<Int, Int>.new(by_tens, by_tens, number +% difference) }
  for (target, call) in calls {
    if target is not :second { first.call(call) }
    if target is not :first { second.call(call) }
    first.refuse(second.ids)
    second.refuse(first.ids)
  }
}

// Tries every amendment of a harness, with three times and two items, and then every one of those.
fn explore(harness: Harness, depth: Int) {
  if depth == 0 { return }
  for time in [0, 10, 20] {
    for item in [none, some(0), some(10)] {
      var next = copy harness
      next.record(time, item)
      if next.ids.size > harness.ids.size { explore(next, depth - 1) }
    }
  }

  for number in 0..harness.ids.size {
    var next = copy harness
    next.withdraw(number)
    explore(next, depth - 1)
  }
}

test "every run of five amendments in a small world agrees with a replay" { explore(Harness {}, 5) }

// Calls that open, end and run trials are common here, and an insertion shows what each one keeps.
fn draw_calls(edit rng: random.Rng, depth: Int) -> List<Call> {
  var calls = List<Call>()
  for _ in 0..rng.below(6) {
    calls.push(match rng.below(if depth > 0 { 8 } else { 6 }) {
      0 | 1 => :amend(:insert(rng.below(60), rng.below(60)))
      2 | 3 => :open_trial
      4 => :keep_trial
      5 => :undo_trial
      else =>
        :in_trial(Ending.all[rng.below(2)], draw_calls(edit rng, depth - 1), rng.below(3) == 0)
    })
  }

  calls
}

test "functions that open and end trials as they please agree with a replay" {
  var rng = random.new(1)
  for _ in 0..3000 {
    var harness = Harness {}
    for _ in 0..rng.below(3) { harness.open_trial() }
    for call in draw_calls(edit rng, 3) { harness.call(call) }
    while not harness.saved.is_empty() { harness.undo_trial() }
  }
}

// How often each kind of call is drawn, relative to the others.
data Mix { records: Int, withdrawals: Int = 0, opens: Int = 0, keeps: Int = 0, undos: Int = 0 }

type LongHistory {
  // The percentage of records that are removals. With few the queue is long, and with many it's
  // often empty and amendments are refused.
  removal_share: Int,
  spread: Int,  // Times and items are below this, so with a small one they mostly tie.
  rng: random.Rng,
  harness: Harness = Harness {},
}

fn LongHistory.new(removal_share: Int, spread: Int) -> LongHistory {
  LongHistory { removal_share, spread, rng: random.new(removal_share + spread) }
}

fn LongHistory.draw(edit self, rounds: Int, mix: Mix) {
  withdrawals_end = mix.records + mix.withdrawals
  opens_end = withdrawals_end + mix.opens
  keeps_end = opens_end + mix.keeps
  for _ in 0..rounds {
    drawn = @rng.below(keeps_end + mix.undos)
    if drawn < mix.records {
      is_removal = @rng.below(100) < @removal_share
      @harness.record(@rng.below(@spread), if is_removal { none } else { @rng.below(@spread) })
    } else if drawn < withdrawals_end {
      @harness.withdraw(@rng.below(@harness.ids.size + 1))
    } else if drawn < opens_end {
      @harness.open_trial()
    } else if drawn < keeps_end {
      @harness.keep_trial()
    } else {
      @harness.undo_trial()
    }
  }
}

test "a long history agrees with a replay" {
  var history = LongHistory.new(each(20, 40, 60), each(30, 10_000))
  history.draw(400, Mix { records: 4, withdrawals: 1 })
}

// It's long enough to fill several leaves before its first trial.
test "a long history with trials agrees with a replay" {
  var history = LongHistory.new(each(20, 45, 60), each(30, 300))
  history.draw(150, Mix { records: 10 })
  history.draw(250, Mix { records: 10, withdrawals: 10, opens: 2, keeps: 1, undos: 2 })
}

// It forgets both in and out of trials, and seldom enough that several leaves have filled.
test "a long history that forgets agrees with a replay" {
  var history = LongHistory.new(each(20, 45, 60), each(30, 300))
  for round in 1..=450 {
    if round % 150 == 0 { history.harness.forget() }
    history.draw(1, Mix { records: 40, withdrawals: 6, opens: 2, keeps: 1, undos: 1 })
  }

  history.harness.unwind()
}
