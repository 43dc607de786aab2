// Histories of several shapes and any length, for the scripts in test/ to count what calls cost.
import random
import retroqueue { Id, RetroQueue }

// A record is on time if none before it has a later time.
pub table Shape | is_on_time: Bool {
  in_order      | true
  all_at_once   | true
  all_tied      | true
  newest_first  | false
  shuffled      | false
  often_empty   | false
}

// A comparison can't keep a count, so this one does extra work, which shows in the total.
pub fn less(a: Int, b: Int, ballast: Size) -> Bool {
  var state = a
  for _ in 0..ballast { state = state *% 31 +% b }
  a < b
}

pub type Load {
  shape: Shape,
  pub readonly queue: RetroQueue<Int, Int>,
  pub readonly ids: List<Id<Int>> = [],
  now: Int = 0,
  rng: random.Rng = random.new(1),
}

pub fn Load.new(shape: Shape, ballast: Size) -> Load { Load.ordered_by(shape, less(_, _, ballast)) }

pub fn Load.ordered_by(shape: Shape, take before: fn(Int, Int) -> Bool) -> Load {
  Load { shape, queue: RetroQueue<Int, Int>.new(before, before) }
}

pub fn Load.grow_to(edit self, length: Size) {
  while @ids.size < length { @record() }
}

// Makes one amendment, which may be refused.
pub fn Load.record(edit self) {
  @now += 1
  is_removal = @rng.below(5) < if @shape is :often_empty { 3 } else { 2 }
  time = match @shape {
    :in_order => @now
    :newest_first => if is_removal { -@now / 2 } else { -@now }
    :all_at_once | :all_tied => 0
    :shuffled | :often_empty => @rng.below(1_000_000)
  }

  receipt = if is_removal {
    @queue.remove_min(time) catch _ { return }
  } else {
    @queue.insert(time, if @shape is :all_tied { 0 } else { @rng.below(1_000_000) })
  }

  @ids.push(receipt.id)
}

// Withdraws any operation, unless that's refused.
pub fn Load.withdraw(edit self) {
  drawn = @rng.below(@ids.size)
  _ = @queue.withdraw(@ids[drawn]) catch _ { return }
  @ids.swap_remove(drawn)
}

// Asks what's in the way of withdrawing any operation, or of a removal at its time.
pub fn Load.ask(edit self) {
  id = @ids[@rng.below(@ids.size)]
  if @rng.below(2) == 0 {
    _ = @queue.obstacle_to_removal(id.time)
  } else {
    _ = @queue.obstacle_to_withdrawal(id) catch _ { panic("the history has each of the ids") }
  }
}

// Opens a trial, and withdraws any operation in it, unless that's refused.
pub fn Load.open_trial(edit self) {
  @queue.open_trial()
  _ = @queue.withdraw(@ids[@rng.below(@ids.size)]) catch _ { return }
}

pub fn Load.undo_trial(edit self) {
  _ = @queue.undo_trial() catch _ { panic("a trial is open") }
}

// Makes a trial of one amendment, and undoes it.
pub fn Load.what_if(edit self) {
  @open_trial()
  @undo_trial()
}

// The same by `in_trial`, to which a refusal is the function's failure.
pub fn Load.in_trial(edit self) {
  id = @ids[@rng.below(@ids.size)]
  _ = @queue.in_trial(:undo, (edit trial) => trial.withdraw(id)) catch _ {}
}

pub fn Load.forget(edit self) { _ = @queue.forget() }
