// Times what-ifs on a history of a million operations, and checks each of their answers.
import retroqueue { Change, Id, RetroQueue }
import ./measure { check, less, report }

const packets = 500_000

// Each packet is sent before the next arrives, so any loss leaves its own send with an empty queue.
type Router {
  queue: RetroQueue<Int, Int> = RetroQueue<Int, Int>.new(less, less),
  arrivals: List<Id<Int>> = [],
  sends: List<Id<Int>> = [],
}

fn Router.record(edit self) {
  for i in 0..packets {
    @arrivals.push(@queue.insert(2 * i, i).id)
    @sends.push(@queue.remove_min(2 * i + 1).id)
  }
}

// Opens a trial in which the packet of this turn is lost. The turns go through them all, scattered.
fn Router.lose(edit self, turn: Int) -> (Change<Int, Int>, Change<Int, Int>) {
  i = turn * 104_729 % packets
  check(@queue.obstacle_to_withdrawal(@arrivals[i]) == @sends[i])
  @queue.open_trial()
  (@queue.withdraw(@sends[i]), @queue.withdraw(@arrivals[i]))
}

fn Router.undo(edit self) {
  difference = @queue.undo_trial()
  check(difference.entered.is_empty() and difference.left.is_empty())
}

fn Router.try_losses(edit self) {
  for turn in 0..100_000 {
    (first, second) = @lose(turn)
    check(first is :entered(entered) and entered.item == packets - 1)
    check(second is :left(left) and left.item == packets - 1)
    @undo()
  }
}

// Each is inside all of the trials before it, which mustn't add to its cost.
fn Router.run_losses(edit self) {
  for turn in 0..100_000 {
    i = turn * 104_729 % packets
    (arrival, send) = (@arrivals[i], @sends[i])
    check(@queue.obstacle_to_withdrawal(arrival) == send)
    change = @queue.in_trial(:undo, (edit trial) => {
      _ = trial.withdraw(send)
      trial.withdraw(arrival)
    })

    check(change is :left(left) and left.item == packets - 1 and @queue.open_trial_count() == turn)
    @queue.open_trial()
  }

  while @queue.open_trial_count() > 0 { @undo() }
}

// If keeping a trial moved its amendments, this would take quadratic time.
fn Router.nest_losses(edit self) {
  for turn in 0..packets { _ = @lose(turn) }
  for _ in 1..packets { @queue.keep_trial() }
  @undo()
}

fn Router.send_nothing(edit self) {
  @queue.open_trial()
  for id in @sends { _ = @queue.withdraw(id) }
  check(@queue.trial_difference().entered.map(entry => entry.id) == @arrivals)
  check(@queue.undo_trial().left.map(entry => entry.id) == @arrivals)
}

fn main() {
  var router = Router {}
  report("A million operations", () => router.record())
  report("100,000 losses, each undone", () => router.try_losses())
  report("100,000 losses, each run by in_trial", () => router.run_losses())
  report("500,000 losses in nested trials, kept and then undone", () => router.nest_losses())
  report("500,000 sends withdrawn, listed and undone", () => router.send_nothing())
}
