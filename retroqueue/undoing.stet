// How a trial's amendments are taken back.
part of retroqueue

// What would put back the step at this place, which has this fate.
fn restoring<Item: Owned + Copy, Time: Owned + Copy>(
  history: History<Item, Time>,
  place: Place,
  fate: Fate?,
) -> Inverse<Item, Time> {
  spec step = history.steps().get(history.position(place))

  proved require history.is_shaped() and history.has_step(place)
  proved require step is some(own) and (fate is none) == (own.action is :removal)
  claim never panics
  claim identical(result.step(), step?.with_fate(:kept))

  if fate is none {
    :restore_removal(history.id(place))
  } else {
    :restore_insertion(history.entry(place))
  }
}

// Takes back the trial's latest amendment. That leads to a history that the queue has had before,
// so it's only refused if a comparison isn't valid.
simd fn RetroQueue.undo_latest(edit self) -> Change<Item, Time>? {
  spec was = (old self).standing()

  proved require @trials.is_open() and @trials.amendment_count() > 0
  claim identical(@openings(), (old self).openings())
    and @trials.amendment_count() == (old @trials).amendment_count() - 1
  claim @next_serial == old @next_serial
  claim if result is some(change) {
    moves(change, was.steps, @steps()) and change.id().queue_number == @number
  } else {
    not @has_valid_orders() and identical(@steps(), was.steps)
  }

  claim never panics except [history_is_full, "deep recursion"]
  claim terminates

  inverse = @trials.pop()
  proof popped(old @trials, @trials, inverse, was, @item_order, @time_order)
  edit history = @history else panic("an amendment leaves a history")
  change = try take_back(
    edit history,
    inverse,
    @number,
    @item_order,
    @time_order,
    proof_only(was),
    proof_only((old @trials).previous()),
  )
  spec now = Standing { ..was, steps: history.steps() }
  proof undone(old @trials, @trials, inverse, was, now, @item_order, @time_order)
  @size = change.size_after(@size)
  change
}

// Makes an amendment that leads back to the history `earlier`.
inline fn take_back<Item: Owned + Copy, Time: Owned + Copy>(
  edit history: History<Item, Time>,
  inverse: Inverse<Item, Time>,
  number: Int,
  items: Order<Item>,
  times: Order<Time>,
  was: ProofOnly<Standing<Item, Time>>,
  earlier: ProofOnly<List<Step<Item, local.Id<Time>>>>,
) -> Change<Item, Time>? {
  proved require was.number == number
    and is_kept_by(history, was, items, times)
    and inverse.has_room(was)
  proved require if items.is_valid() and times.is_valid() {
    inverse.leads_back(was.steps, earlier, items, times)
  }

  claim never panics except [history_is_full, "deep recursion"]
  claim if result is some(change) {
    is_kept_by(history, Standing { ..was, steps: history.steps() }, items, times)
      and is_taken_back(change, inverse, was, history.steps(), earlier, items, times)
  } else {
    identical(history, old history) and not (items.is_valid() and times.is_valid())
  }

  match inverse {
    :withdraw(id) => {
      proof must_be_found(history, id, was, earlier, items, times)
      place = try history.find(id, times)
      spec at = history.position(place)
      fate = history.fate(place)
      changed = try history.withdraw(place, fate, items)
      change = Change.of_withdrawal(Entry.of(changed, number), fate)
      proof withdrawn_again(change, id, at, was, history.steps(), earlier, items, times)
      change
    }
    :restore_insertion(entry) => {
      gap = history.gap_of(entry.id, times)
      spec at = history.position(gap)
      proof has_old_place(history, gap, inverse, was, earlier, items, times)
      change = Change.entered(Entry.of(history.add_insertion(gap, entry, items), number))
      proof restored(change, inverse, at, was, history.steps(), earlier, items, times)
      change
    }
    :restore_removal(id) => {
      gap = history.gap_of(id, times)
      spec at = history.position(gap)
      proof has_old_place(history, gap, inverse, was, earlier, items, times)
      change = Change.left(Entry.of(try history.add_removal(gap, id, items), number))
      proof restored(change, inverse, at, was, history.steps(), earlier, items, times)
      change
    }
  }
}
