// One step of `forget`.
part of retroqueue

// Drops a removal and the insertion of an item that has gone, or returns false if there are none.
simd fn RetroQueue.forget_pair(edit self) -> Bool {
  spec was = (old self).steps()

  claim if result {
    @steps().size == was.size - 2 and identical(present(@steps()), present(was))
  } else {
    identical(@steps(), was) and identical(present(was), was)
  }

  claim identical(@openings(), (old self).openings()) and @next_serial == old @next_serial

  claim never panics except [history_is_full, "deep recursion"]
  claim terminates

  edit history = @history else return false
  pair = history.drop_pair(@item_order) else return false
  proof pair_is_dropped(pair, (old self).standing(), history.steps(), @item_order, @time_order)

  // To a trial, that's two withdrawals, by which the item enters and leaves again.
  if @trials.is_open() {
    spec dropped = pair
    entry = Entry.of(pair.entry, @number)
    @trials.note(:entered(entry), :restore_removal(pair.removal), proof_only(was))
    spec between = @trials
    @trials.note(:left(entry), :restore_insertion(pair.entry), proof_only(dropped.halfway(was)))
    proof pair_is_noted(old self, between, @trials, dropped, history.steps())
  }

  true
}
