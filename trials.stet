// A queue's open trials, and which of them belong to each call of `in_trial`. They share one log,
// so keeping an inner trial doesn't move its amendments.

part proofs/trials

import ./btree { belongs_at, is_unused }
import ./internal/local { Entry, Id }
import ./internal/steps { Order, Step, inserted }
import ./retroqueue { Change }
import ./tally { Tally, moves, nothing_tallied, tallied }
import ./proofs/method/replay { is_replay_of }
import ./proofs/method/runs { has_label }

// The amendment that takes another back.
internal type Inverse<Item: Owned, Time: Owned> =
  | withdraw(Id<Time>)
  | restore_insertion(Entry<Item, Time>)
  | restore_removal(Id<Time>)

type Amendment<Item: Owned + Copy, Time: Owned + Copy> {
  change: Change<Item, Time>,
  inverse: Inverse<Item, Time>,
  was: ProofOnly<List<Step<Item, Id<Time>>>>,  // The history that it amended.
}

internal type Trials<Item: Owned + Copy, Time: Owned + Copy> {
  // The amendments since the outermost trial opened, oldest first.
  log: List<Amendment<Item, Time>> = [],
  // How long the log was when each trial opened, outermost first.
  starts: List<Size> = [],
  // The history as it was at each of those points.
  internal readonly openings: ProofOnly<List<List<Step<Item, Id<Time>>>>> = proof_only([]),
  // For each call of `in_trial` that's under way, outermost first, the fewest trials that have been
  // open since its function began. Any beyond those are that function's own. Only the last is kept
  // up to date, and the one before it catches up when that call ends.
  internal readonly fewest_open: List<Size> = [],
}
  claim @openings.size == @starts.size and (@starts.size > 0 or @log.size == 0)
  claim every later in 0..@starts.size {
    @starts[later] <= @log.size and every earlier in 0..later { @starts[earlier] <= @starts[later] }
  }

internal inline fn Trials.new() -> Trials<Item, Time> { Trials {} }

internal inline fn Trials.is_open(self) -> Bool { not @starts.is_empty() }

internal inline fn Trials.open_count(self) -> Size { @starts.size }

internal fn Trials.open(edit self, now: ProofOnly<List<Step<Item, Id<Time>>>>) {
  claim @has_opened(old self, now)

  @starts.push(@log.size)
  @openings = proof_only(@openings + [now])
}

// Adds an amendment to the innermost trial.
internal fn Trials.note(
  edit self,
  change: Change<Item, Time>,
  take inverse: Inverse<Item, Time>,
  was: ProofOnly<List<Step<Item, Id<Time>>>>,
) {
  proved require @is_open()
  claim @has_noted(old self, change, old inverse, was)

  @log.push(Amendment { change, inverse, was })
}

// How many amendments the innermost trial has.
internal inline fn Trials.amendment_count(self) -> Size {
  proved require @is_open()

  @log.size - @start()
}

// Drops the innermost trial's latest amendment, and returns its inverse.
internal fn Trials.pop(edit self) -> Inverse<Item, Time> {
  proved require @is_open() and @amendment_count() > 0
  claim @has_popped(old self, result) and @amendment_count() == (old self).amendment_count() - 1

  @log.remove(@log.size - 1).inverse
}

// What the innermost trial's amendments add up to.
internal fn Trials.tally(self, now: ProofOnly<Standing<Item, Time>>) -> Tally<Item, Time> {
  proved require @is_open() and @has_room(now)
  claim result.is_numbered(now.number)
  claim if @leads_to(now.steps) { result.spans(@innermost(), now.steps) }

  var tally = Tally<Item, Time>.new()
  spec first = @history_at(@start(), now.steps)
  proof nothing_tallied(tally, first, now.number)
  for at in @start()..@log.size {
    invariant tally.is_numbered(now.number)
    invariant if @leads_to(now.steps) { tally.spans(first, @history_at(at, now.steps)) }

    spec before = tally
    spec next = @history_at(at + 1, now.steps)
    change = @log[at].change
    tally.add(change)
    proof logged(self, at, now)
    proof tallied(before, tally, change, first, @log[at].was, next, now.number)
  }

  proof innermost_began(self, now.steps)
  tally
}

// Ends the innermost trial, whose amendments pass to the one around it.
internal fn Trials.close(edit self) {
  proved require @is_open()
  claim @has_closed(old self) and @has_tracked(old self)

  @starts.pop()
  @openings = proof_only(@openings[..@starts.size])

  // With no trial open, nothing can be undone, so the memory is freed.
  if @starts.is_empty() {
    @log = []
    @starts = []
  }

  @update_fewest_open()
}

// Frees the room that this many dropped amendments took, if that's most of the log's.
internal fn Trials.release(edit self, dropped: Size) {
  claim identical(self, old self)

  if dropped > @log.size { @log.shrink_to_fit() }
}

// How many trials were open, and how many calls of `in_trial` were under way, before one began.
internal data CallStart { trials: Size, calls: Size }

// Begins a call of `in_trial`, whose function is given the innermost trial.
internal fn Trials.begin_call(edit self) -> CallStart {
  proved require @is_open()
  claim result.trials == @open_count() - 1 and result.calls == old @fewest_open.size
  claim identical(@fewest_open, old @fewest_open + [@open_count()]) and @has_log_of(old self)

  start = CallStart { trials: @open_count() - 1, calls: @fewest_open.size }
  @fewest_open.push(@open_count())
  start
}

// The open trials that a call of `in_trial` has to end. The innermost `left_open` are those that
// its function opened. Outside them is the one that it was given, unless it has ended that itself.
internal data Unended { left_open: Size, has_given: Bool }

internal inline fn Trials.unended(self, start: CallStart) -> Unended {
  // There's none if the function went back to a copy from before the call, which lacks its trial.
  fewest = @fewest_open.get(start.calls) else start.trials
  lasting = min(fewest, @open_count())
  Unended { left_open: @open_count() - lasting, has_given: lasting > start.trials }
}

internal fn Trials.end_call(edit self, start: CallStart) {
  spec calls = old @fewest_open

  claim identical(@fewest_open, lowered(calls[..min(start.calls, calls.size)], @open_count()))
  claim @has_log_of(old self)

  @fewest_open.truncate(start.calls)
  @update_fewest_open()
}

inline fn Trials.update_fewest_open(edit self) {
  if edit @fewest_open.last() is some(fewest) { fewest = min(fewest, @starts.size) }
}

inline fn Trials.start(self) -> Size { @starts[@starts.size - 1] }
