// What the log says of the histories that a queue has had. Only proofs use this.
part of trials

// What the trials' claims need to know of their queue.
internal spec data Standing<Item: Owned, Time: Owned> {
  steps: List<Step<Item, Id<Time>>>,
  next_serial: Int,
  number: Int,
}

// The step that this puts back, if it isn't a withdrawal.
internal spec fn Inverse.step<Item: Owned + Copy, Time: Owned + Copy>(
  self,
) -> Step<Item, Id<Time>>? {
  match self {
    :withdraw(_) => none
    :restore_insertion(entry) => entry.step()
    :restore_removal(id) => Step<Item, Id<Time>> { label: id, action: :removal }
  }
}

// Whether making this amendment to the history `now`, and replaying it, gives `was`.
internal spec fn Inverse.leads_back<Item: Owned + Copy, Time: Owned + Copy>(
  self,
  now: [Step<Item, Id<Time>>],
  was: [Step<Item, Id<Time>>],
  items: Order<Item>,
  times: Order<Time>,
) -> Bool {
  opaque

  if @step() is some(step) {
    every gap in 0..=now.size {
      if belongs_at(now, gap, step.label, times) {
        is_replay_of(was, inserted(now, gap, step), items)
      }
    }
  } else {
    self is :withdraw(id) and has_label(now, id) and every at in 0..now.size {
      if now[at].label.serial == id.serial { is_replay_of(was, now.without(at), items) }
    }
  }
}

// Whether any step that this puts back has a serial that's been given, and that no step has now.
internal spec fn Inverse.has_room<Item: Owned + Copy, Time: Owned + Copy>(
  self,
  now: Standing<Item, Time>,
) -> Bool {
  if @step() is some(step) {
    step.label.serial < now.next_serial and is_unused(now.steps, step.label.serial)
  } else {
    true
  }
}

spec fn Inverse.clashes_with<Item: Owned + Copy, Time: Owned + Copy>(
  self,
  other: Inverse<Item, Time>,
) -> Bool {
  @step() is some(a) and other.step() is some(b) and a.label.serial == b.label.serial
}

// The history as it was when the log had this length.
spec fn Trials.history_at(
  self,
  length: Int,
  now: [Step<Item, Id<Time>>],
) -> [Step<Item, Id<Time>>] {
  if 0 <= length < @log.size { @log[length].was } else { now }
}

internal spec fn Trials.is_unamended(self) -> Bool { @log.size == 0 }

// Whether these can be the trials of a queue that stands so.
internal spec fn Trials.suits(
  self,
  now: Standing<Item, Time>,
  items: Order<Item>,
  times: Order<Time>,
) -> Bool {
  opaque

  claim if @starts.size == 0 { result }
  claim if result and @starts.size > 0 {
    @has_room(now) and if items.is_valid() and times.is_valid() { @leads_to(now.steps) }
  }

  @starts.size == 0
    or (@has_room(now)
      and if items.is_valid() and times.is_valid() {
        @leads_to(now.steps) and @leads_back(now.steps, items, times)
      })
}

// This is all that an undo needs in order to keep the queue's claims, whatever the comparisons do.
internal spec fn Trials.has_room(self, now: Standing<Item, Time>) -> Bool {
  opaque

  every later, amendment in @log {
    amendment.change.id().queue_number == now.number
      and amendment.inverse.has_room(now)
      and every earlier in 0..later { not amendment.inverse.clashes_with(@log[earlier].inverse) }
  }
}

// Whether the logged changes lead from each trial's opening to this history.
internal spec fn Trials.leads_to(self, now: [Step<Item, Id<Time>>]) -> Bool {
  opaque

  (every at, amendment in @log {
    moves(amendment.change, amendment.was, @history_at(at + 1, now))
  }) and every at, start in @starts { identical(@openings.get(at), some(@history_at(start, now))) }
}

// Whether their inverses lead back again.
spec fn Trials.leads_back(
  self,
  now: [Step<Item, Id<Time>>],
  items: Order<Item>,
  times: Order<Time>,
) -> Bool {
  opaque

  every at, amendment in @log {
    amendment.inverse.leads_back(@history_at(at + 1, now), amendment.was, items, times)
  }
}

// The history as it was when the innermost trial opened.
internal spec fn Trials.innermost(self) -> [Step<Item, Id<Time>>] { @openings.last() else [] }

proof fn logged<Item: Owned + Copy, Time: Owned + Copy>(
  trials: Trials<Item, Time>,
  at: Int,
  now: Standing<Item, Time>,
) {
  require trials.has_room(now), 0 <= at < trials.log.size

  claim trials.log[at].change.id().queue_number == now.number
  claim if trials.leads_to(now.steps) {
    moves(trials.log[at].change, trials.log[at].was, trials.history_at(at + 1, now.steps))
  }
}

internal proof fn innermost_began<Item: Owned + Copy, Time: Owned + Copy>(
  trials: Trials<Item, Time>,
  now: [Step<Item, Id<Time>>],
) {
  require trials.is_open()
  claim if trials.leads_to(now) {
    identical(trials.innermost(), trials.history_at(trials.start(), now))
  }
}

internal spec fn Trials.has_opened(
  self,
  was: Trials<Item, Time>,
  now: [Step<Item, Id<Time>>],
) -> Bool {
  identical(@log, was.log)
    and identical(@starts, was.starts + [was.log.size])
    and identical(@openings, was.openings + [now])
}

internal proof fn opened<Item: Owned + Copy, Time: Owned + Copy>(
  before: Trials<Item, Time>,
  after: Trials<Item, Time>,
  now: Standing<Item, Time>,
  items: Order<Item>,
  times: Order<Time>,
) {
  require before.suits(now, items, times), after.has_opened(before, now.steps)
  claim after.suits(now, items, times)
}

internal spec fn Trials.has_closed(self, was: Trials<Item, Time>) -> Bool {
  was.starts.size > 0
    and identical(@starts, was.starts[..was.starts.size - 1])
    and identical(@openings, was.openings[..was.openings.size - 1])
    and (@starts.size == 0 or identical(@log, was.log))
}

internal proof fn closed<Item: Owned + Copy, Time: Owned + Copy>(
  before: Trials<Item, Time>,
  after: Trials<Item, Time>,
  now: Standing<Item, Time>,
  items: Order<Item>,
  times: Order<Time>,
) {
  require before.suits(now, items, times), after.has_closed(before)
  claim after.suits(now, items, times)
}

// Whether a queue can stand so after an amendment that added no step but one with this serial.
internal spec fn Standing.is_amended_from(self, was: Standing<Item, Time>, added: Int?) -> Bool {
  @number == was.number and @next_serial >= was.next_serial and every serial: Int {
    if is_unused(was.steps, serial) and added != serial { is_unused(@steps, serial) }
  }
}

// Whether an amendment that led from `was` to `now` had this change and this inverse.
internal spec fn is_amendment<Item: Owned + Copy, Time: Owned + Copy>(
  change: Change<Item, Time>,
  inverse: Inverse<Item, Time>,
  was: Standing<Item, Time>,
  now: Standing<Item, Time>,
  items: Order<Item>,
  times: Order<Time>,
) -> Bool {
  opaque

  now.is_amended_from(was, was.next_serial)
    and change.id().queue_number == now.number
    and moves(change, was.steps, now.steps)
    and inverse.has_room(now)
    and (if inverse.step() is some(step) { not is_unused(was.steps, step.label.serial) })
    and if items.is_valid() and times.is_valid() {
      inverse.leads_back(now.steps, was.steps, items, times)
    }
}

internal spec fn Trials.has_noted(
  self,
  was: Trials<Item, Time>,
  change: Change<Item, Time>,
  inverse: Inverse<Item, Time>,
  amended: [Step<Item, Id<Time>>],
) -> Bool {
  @log.last() is some(latest)
    and identical(@log, was.log + [latest])
    and identical(latest.change, change)
    and identical(latest.inverse, inverse)
    and identical(latest.was, amended)
    and identical(@starts, was.starts)
    and identical(@openings, was.openings)
}

internal proof fn noted<Item: Owned + Copy, Time: Owned + Copy>(
  before: Trials<Item, Time>,
  after: Trials<Item, Time>,
  change: Change<Item, Time>,
  inverse: Inverse<Item, Time>,
  was: Standing<Item, Time>,
  now: Standing<Item, Time>,
  items: Order<Item>,
  times: Order<Time>,
) {
  require before.is_open(), before.suits(was, items, times)
  require after.has_noted(before, change, inverse, was.steps)
  require is_amendment(change, inverse, was, now, items, times)

  claim after.suits(now, items, times)
}

// Whether this is what's left of `was` once the latest amendment, which had this inverse, is
// dropped.
internal spec fn Trials.has_popped(
  self,
  was: Trials<Item, Time>,
  inverse: Inverse<Item, Time>,
) -> Bool {
  was.log.size > 0
    and identical(@log, was.log[..was.log.size - 1])
    and identical(inverse, was.log[was.log.size - 1].inverse)
    and identical(@starts, was.starts)
    and identical(@openings, was.openings)
}

// The history before the latest amendment.
internal spec fn Trials.previous(self) -> [Step<Item, Id<Time>>] { @history_at(@log.size - 1, []) }

// What's known of an inverse as it's taken from the log.
internal proof fn popped<Item: Owned + Copy, Time: Owned + Copy>(
  before: Trials<Item, Time>,
  after: Trials<Item, Time>,
  inverse: Inverse<Item, Time>,
  was: Standing<Item, Time>,
  items: Order<Item>,
  times: Order<Time>,
) {
  require before.suits(was, items, times), after.has_popped(before, inverse)

  claim inverse.has_room(was)
  claim if items.is_valid() and times.is_valid() {
    inverse.leads_back(was.steps, before.previous(), items, times)
  } else {
    after.suits(was, items, times)
  }
}

// Once that inverse is made, the rest of the log suits the queue.
internal proof fn undone<Item: Owned + Copy, Time: Owned + Copy>(
  before: Trials<Item, Time>,
  after: Trials<Item, Time>,
  inverse: Inverse<Item, Time>,
  was: Standing<Item, Time>,
  now: Standing<Item, Time>,
  items: Order<Item>,
  times: Order<Time>,
) {
  require before.suits(was, items, times), after.has_popped(before, inverse)
  require now.is_amended_from(was, inverse.step()?.label.serial)
  require if items.is_valid() and times.is_valid() { identical(now.steps, before.previous()) }

  claim after.suits(now, items, times)
}

// What `fewest_open` becomes when only this many trials are open.
internal spec fn lowered(fewest_open: [Int], open: Int) -> [Int] {
  last = fewest_open.last() else return []
  fewest_open[..fewest_open.size - 1] + [min(last, open)]
}

// Whether the same calls of `in_trial` are under way, and the innermost knows of any trials that
// have ended since `was`.
internal spec fn Trials.has_tracked(self, was: Trials<Item, Time>) -> Bool {
  has_fewer = @starts.size < was.starts.size
  identical(
    @fewest_open,
    if has_fewer { lowered(was.fewest_open, @starts.size) } else { was.fewest_open },
  )
}

// Whether these differ in nothing but the calls of `in_trial` that are under way.
internal spec fn Trials.has_log_of(self, was: Trials<Item, Time>) -> Bool {
  identical(@log, was.log) and identical(@starts, was.starts) and identical(@openings, was.openings)
}

internal proof fn still_suits<Item: Owned + Copy, Time: Owned + Copy>(
  before: Trials<Item, Time>,
  after: Trials<Item, Time>,
  now: Standing<Item, Time>,
  items: Order<Item>,
  times: Order<Time>,
) {
  require before.suits(now, items, times), after.has_log_of(before)
  claim after.suits(now, items, times)
}
