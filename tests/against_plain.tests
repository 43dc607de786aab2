// Compares every answer with the plain version's, on histories that are too long to replay after
// each amendment.
import random
import retroqueue { Id, RetroQueue }
import ./helpers { by_tens }
import ./plain/queue { PlainQueue }

type Arrival = in_order | mostly_on_time | newest_first | all_at_once | shuffled
type Trend = rising | falling | scattered | few | equal

// A harness chooses each time and item as a number, and turns that into a T.
type Harness<T: Owned + Copy + Equal> {
  of: fn(Int) -> T,
  fast: RetroQueue<T, T>,
  plain: PlainQueue<T, T>,
  // Every id that the queues have given, even if it's been withdrawn.
  ids: List<Id<T>> = [],
  // The plain queue as it was when each open trial opened, outermost first.
  saved: List<PlainQueue<T, T>> = [],
  rng: random.Rng,
}

// The seed is also the number of both queues.
fn Harness.new(seed: Int, take of: fn(Int) -> T, take before: fn(T, T) -> Bool) -> Harness<T> {
  Harness {
    of,
    fast: RetroQueue<T, T>.new(before, before, seed),
    plain: PlainQueue<T, T>.new(before, before, seed),
    rng: random.new(seed),
  }
}

fn itself(number: Int) -> Int { number }

fn with_numbers(seed: Int) -> Harness<Int> { Harness<Int>.new(seed, itself, by_tens) }

// These are long enough to own memory. Their last digits tell apart the ones that tie.
fn text_of(number: Int) -> Text { (number + 1_000_000_000).zero_pad(40) }

fn by_first_digits(a: Text, b: Text) -> Bool { a[..a.size - 1] < b[..b.size - 1] }

fn with_texts(seed: Int) -> Harness<Text> { Harness<Text>.new(seed, text_of, by_first_digits) }

fn Harness.any_time(edit self, arrival: Arrival) -> Int {
  now = @ids.size * 7
  match arrival {
    :in_order => now
    :mostly_on_time => match @rng.below(50) {
      0 => @rng.below(now + 1)
      1..=9 => now - @rng.below(1500)
      else => now
    }
    :newest_first => @rng.below(100) - now
    :all_at_once => 0
    :shuffled => @rng.below(20_000)
  }
}

fn Harness.any_item(edit self, trend: Trend) -> Int {
  match trend {
    :rising => @ids.size / 4 + @rng.below(400)
    :falling => @rng.below(400) - @ids.size
    :scattered => @rng.below(1_000_000)
    :few => @rng.below(30)
    :equal => @rng.below(10)
  }
}

fn Harness.insert(edit self, time: Int, item: Int) {
  receipt = @plain.insert(@of(time), @of(item))
  expect @fast.insert(@of(time), @of(item)) == receipt
  @ids.push(receipt.id)
}

fn Harness.remove_min(edit self, time: Int) {
  expect @fast.obstacle_to_removal(@of(time)) == @plain.obstacle_to_removal(@of(time))
  receipt = @plain.remove_min(@of(time)) catch _ {
    expect @fast.remove_min(@of(time)) fails :empty_queue
    return
  }

  expect @fast.remove_min(@of(time)) == receipt
  @ids.push(receipt.id)
}

fn Harness.withdraw(edit self, number: Int) {
  id = @ids.get(number) else return
  expect @fast.has(id) == @plain.has(id)
  obstacle = @fast.obstacle_to_withdrawal(id) catch _ { none }
  expect obstacle == (@plain.obstacle_to_withdrawal(id) catch _ { none })
  change = @plain.withdraw(id) catch expected {
    expect (obstacle is not none) == (expected is :empty_queue)
    _ = @fast.withdraw(id) catch refusal {
      expect refusal == expected
      return
    }

    panic("only the plain version refused")
  }

  expect @fast.withdraw(id) == change
}

fn Harness.compare(self, round: Int) {
  expect @fast.min() == @plain.min() and @fast.size == @plain.size
  if round % 500 == 0 { expect @fast.entries() == @plain.entries() }
}

// With few removals the queue is long, and with many it's often empty and amendments are refused.
fn Harness.grow(edit self, rounds: Int, arrival: Arrival, trend: Trend, removal_share: Int) {
  for round in reverse 0..rounds {
    time = @any_time(arrival)
    if @rng.below(10) == 0 {
      @withdraw(@rng.below(@ids.size + 1))
    } else if @rng.below(100) < removal_share {
      @remove_min(time)
    } else {
      @insert(time, @any_item(trend))
    }

    @compare(round)
  }
}

// Tries to withdraw every operation, oldest first, newest first or in any order.
fn Harness.shrink(edit self) {
  var numbers = List.filled_by(@ids.size, number => number)
  match @rng.below(3) {
    0 => numbers.reverse()
    1 => @rng.shuffle(edit numbers)
    else => {}
  }

  for round, number in reverse numbers {
    @withdraw(number)
    @compare(round)
  }
}

fn Harness.forget(edit self) {
  entries = @fast.entries()
  expect @fast.forget() == @plain.forget()
  expect @fast.entries() == entries
  @compare(0)
}

fn Harness.open_trial(edit self) {
  @fast.open_trial()
  @saved.push(@plain)
}

fn Harness.end_trial(edit self, is_kept: Bool) {
  opened = @saved.pop() else return
  expect @fast.trial_difference() == @plain.difference_from(opened)
  if is_kept {
    @fast.keep_trial()
  } else {
    expect @fast.undo_trial() == opened.difference_from(@plain)
    @plain = @plain.back_to(opened)
  }

  @compare(0)
}

test "histories of every shape grow and shrink as the plain version's do" {
  set_time_limit(120s)
  for arrival in Arrival.all {
    for trend in Trend.all {
      for removal_share in [20, 48, 60] {
        var harness = with_numbers(Int(arrival) * 1000 + Int(trend) * 100 + removal_share)

        harness.grow(3000, arrival, trend, removal_share)
        harness.shrink()
        harness.grow(300, arrival, trend, removal_share)
      }
    }
  }
}

// Its tree has three levels of branches, so that branches above the twigs are split and merged too.
test "a deep history grows and shrinks as the plain version's does" {
  set_time_limit(120s)
  var harness = with_numbers(1)
  harness.grow(80_000, :mostly_on_time, :rising, 48)
  harness.grow(20_000, :shuffled, :scattered, 48)
  harness.shrink()
  harness.shrink()
  harness.grow(300, :in_order, :few, 48)
}

// The queue keeps copies of items and times in its branches, and in the spare room of its leaves.
test "histories of texts grow and shrink as the plain version's do" {
  set_time_limit(120s)
  (arrival, trend) = (each(Arrival.all), each(Trend.all))
  var harness = with_texts(Int(arrival) * 10 + Int(trend))
  harness.grow(3000, arrival, trend, 48)
  harness.shrink()
  harness.shrink()
  harness.grow(300, arrival, trend, 48)
}

test "a deep history of texts outlasts the queue that it's copied from" {
  set_time_limit(120s)
  var original = with_texts(1)
  original.grow(50_000, :mostly_on_time, :rising, 48)
  var harness = copy original
  original.shrink()
  original.shrink()
  harness.grow(5000, :shuffled, :scattered, 48)
  harness.shrink()
}

test "a long history refuses the ids of another, as the plain version's does" {
  var harness = with_texts(1), other = with_texts(2)
  harness.grow(5000, :in_order, :few, 48)
  other.grow(5000, :in_order, :few, 48)
  harness.ids.extend(other.ids)
  harness.shrink()
}

type Share = Int where 0 <= it <= 100
data Phase { rounds: u8, arrival: Arrival, trend: Trend, removal_share: Share, shrinks: u8 }

test "a history whose shape keeps changing agrees with the plain version" (
  seed: u32,
  phases: [Phase; 8],
) {
  var harness = with_numbers(seed)
  for phase in phases {
    harness.grow(phase.rounds, phase.arrival, phase.trend, phase.removal_share)
    if phase.shrinks % 8 == 1 { harness.shrink() }
  }
}

// Between a withdrawal and its undo, the leaves around it are split, merged and sealed, and the
// tree may be emptied. The last shrink shows that each operation is back in its place.
fn Harness.try_what_ifs(edit self, rounds: Int, arrival: Arrival, trend: Trend) {
  @grow(rounds, arrival, trend, 48)
  @open_trial()
  for _ in 0..12 {
    match @rng.below(6) {
      0 | 1 => @open_trial()
      2 => if @saved.size > 1 { @end_trial(@rng.below(2) == 0) }
      3 => @shrink()
      else => @grow(rounds / 8, arrival, trend, 48)
    }
  }

  while not @saved.is_empty() { @end_trial(@saved.size % 2 == 0) }
  @grow(rounds / 8, arrival, trend, 48)
  @shrink()
}

test "trials on histories of every shape end as the plain version's do" {
  set_time_limit(120s)
  (arrival, trend) = (each(Arrival.all), each(Trend.all))
  var harness = with_numbers(Int(arrival) * 10 + Int(trend))
  harness.try_what_ifs(2000, arrival, trend)
}

test "trials on histories of texts end as the plain version's do" {
  set_time_limit(120s)
  arrival = each(Arrival.all)
  var harness = with_texts(Int(arrival))
  harness.try_what_ifs(2000, arrival, :few)
}

// Its tree has three levels of branches, and all of its times tie.
test "a deep history is withdrawn in a trial, and comes back" {
  set_time_limit(120s)
  var harness = with_numbers(1)
  harness.grow(50_000, :all_at_once, :scattered, 48)
  harness.open_trial()
  for _ in 0..2 { harness.shrink() }
  harness.end_trial(false)
  harness.shrink()
}

// It forgets outside a trial, in one that's undone, and in one that's kept. The last shrink shows
// which operations are left, and that each is in its place.
fn Harness.take_stock(edit self, rounds: Int, arrival: Arrival, trend: Trend, removal_share: Int) {
  @grow(rounds, arrival, trend, removal_share)
  @forget()
  for is_kept in [true, false] {
    @grow(rounds / 2, arrival, trend, removal_share)
    @open_trial()
    for _ in 0..2 {
      @grow(rounds / 8, arrival, trend, removal_share)
      @forget()
    }

    @end_trial(is_kept)
  }

  @shrink()
}

test "histories of every shape forget as the plain version's do" {
  set_time_limit(120s)
  (arrival, trend, removal_share) = (each(Arrival.all), each(Trend.all), each(30, 55))
  var harness = with_numbers(Int(arrival) * 1000 + Int(trend) * 100 + removal_share)
  harness.take_stock(2000, arrival, trend, removal_share)
}

test "histories of texts forget as the plain version's do" {
  set_time_limit(120s)
  arrival = each(Arrival.all)
  var harness = with_texts(Int(arrival))
  harness.take_stock(2000, arrival, :few, 48)
}

// Its tree has three levels of branches, and loses some of them.
test "a deep history forgets as the plain version's does" {
  set_time_limit(120s)
  var harness = with_numbers(1)
  harness.take_stock(50_000, :mostly_on_time, :scattered, 48)
}
