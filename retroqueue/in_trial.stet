// What `in_trial` does before and after its function.
part of retroqueue

// Opens the trial that the function is given.
fn RetroQueue.enter_trial(edit self) -> CallStart {
  spec calls = old @trials.fewest_open

  claim result.trials == (old self).openings().size and result.calls == calls.size
  claim identical(@openings(), (old self).openings() + [@steps()])
    and @is_same_but_for_trials(old self)
  claim identical(@trials.fewest_open, calls + [result.trials + 1])

  claim never panics
  claim terminates

  @open_trial()
  spec before = self
  start = @trials.begin_call()
  proof still_suits(before.trials, @trials, before.standing(), @item_order, @time_order)
  start
}

// Undoes the trials that the function left open, and then ends the one that it was given, if that's
// still open. It ends no earlier trial.
fn RetroQueue.leave_trial(edit self, start: CallStart, ending: Ending) {
  spec open = (old self).openings()
  spec calls = old @trials.fewest_open

  // The trials from this one on are the function's own.
  spec own = min(calls.get(start.calls) else start.trials, open.size)
  spec has_given = own > start.trials
  spec first_undone = if has_given and ending is :undo { own - 1 } else { own }

  claim identical(@openings(), open[..if has_given { own - 1 } else { own }])
  claim if @has_valid_orders() { identical(@steps(), (old self).history_before(first_undone)) }
  claim if start.calls < calls.size {
    identical(@trials.fewest_open, lowered(calls[..start.calls], @openings().size))
  }

  claim never panics except [history_is_full, "deep recursion"]
  claim terminates

  unended = @trials.unended(start)
  for done in 0..unended.left_open {
    invariant identical(@openings(), open[..open.size - done])
    invariant if @has_valid_orders() {
      identical(@steps(), (old self).history_before(open.size - done))
    }

    invariant @trials.fewest_open.size == calls.size
      and every at in 0..calls.size - 1 { @trials.fewest_open[at] == calls[at] }
    invariant @next_serial >= old @next_serial and @number == old @number
    invariant identical(@item_order, old @item_order) and identical(@time_order, old @time_order)

    @end_trial(:undo)
  }

  if unended.has_given { @end_trial(ending) }
  spec before = self
  @trials.end_call(start)
  proof still_suits(before.trials, @trials, before.standing(), @item_order, @time_order)
}

fn RetroQueue.end_trial(edit self, ending: Ending) {
  proved require @trials.is_open()

  match ending {
    :keep => @keep_trial()
    :undo => _ = @undo_trial()
  } catch :no_trial {
    panic("a trial is open")
  }
}
