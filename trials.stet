// A queue's open trials. They share one log, so keeping an inner trial doesn't move its amendments.
import ./internal/local { Entry, Id }
import ./retroqueue { Change }
import ./tally { Tally }

// The amendment that takes another back.
internal type Inverse<Item: Owned, Time: Owned> =
  | withdraw(Id<Time>)
  | restore_insertion(Entry<Item, Time>)
  | restore_removal(Id<Time>)

data Amendment<Item: Owned, Time: Owned> {
  change: Change<Item, Time>,
  inverse: Inverse<Item, Time>,
}

internal type Trials<Item: Owned + Copy, Time: Owned + Copy> {
  // The amendments since the outermost trial opened, oldest first.
  log: List<Amendment<Item, Time>> = [],
  // How long the log was when each trial opened, outermost first.
  starts: List<Size> = [],
}

internal inline fn Trials.new() -> Trials<Item, Time> { Trials {} }

internal inline fn Trials.is_open(self) -> Bool { not @starts.is_empty() }

internal fn Trials.open(edit self) { @starts.push(@log.size) }

// Adds an amendment to the innermost trial.
internal fn Trials.note(edit self, change: Change<Item, Time>, take inverse: Inverse<Item, Time>) {
  @log.push(Amendment { change, inverse })
}

// How many amendments the innermost trial has.
internal inline fn Trials.size(self) -> Size { @log.size - @start() }

// Drops the innermost trial's latest amendment, and returns its inverse.
internal fn Trials.pop(edit self) -> Inverse<Item, Time> { @log.remove(@log.size - 1).inverse }

// What the innermost trial's amendments add up to.
internal fn Trials.tally(self) -> Tally<Item, Time> {
  var tally = Tally<Item, Time>.new()
  for amendment in @log[@start()..] { tally.add(amendment.change) }
  tally
}

// Ends the innermost trial, whose amendments pass to the one around it.
internal fn Trials.close(edit self) {
  @starts.pop()
  if @starts.is_empty() { self = Trials.new() }
}

// Frees the room that this many dropped amendments took, if that's most of the log's.
internal fn Trials.release(edit self, dropped: Size) {
  if dropped > @log.size { @log.shrink_to_fit() }
}

inline fn Trials.start(self) -> Size { @starts[@starts.size - 1] }
