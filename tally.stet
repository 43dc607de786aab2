// Adds up a run of changes to the present queue, to give their net effect.

part proofs/tally

import ./ids { comes_before }
import ./internal/local { Serial }
import ./internal/steps { Order, Step }
import ./retroqueue {
  Change, Difference, Entry, has_unique_serials, holds, is_difference, is_earlier, is_gain,
  is_in_turn, is_only_change, is_present,
}
import ./proofs/method/replay { keeps_one_more, present }

// The entries are by their ids' serials. One that has left and come back is in both maps.
internal type Tally<Item: Owned + Copy, Time: Owned + Copy> {
  entered: Map<Serial, Entry<Item, Time>> = Map(),  // These have entered, and are still there.
  left: Map<Serial, Entry<Item, Time>> = Map(),     // These were there at first, and have left.
}

internal fn Tally.new() -> Tally<Item, Time> {
  claim result.is_blank()

  Tally {}
}

internal fn Tally.add(edit self, change: Change<Item, Time>) {
  claim @has_added(old self, change)

  serial = change.id().serial
  match change {
    :entered(entry) => @entered[serial] = entry
    :left(entry) => if @entered.swap_remove(serial) is none { @left[serial] = entry }
  }
}

internal fn Tally.difference(
  self,
  items: Order<Item>,
  times: Order<Time>,
) -> Difference<Item, Time> {
  claim @gives(result, items, times)

  Difference {
    entered: listed(@entered, @left, items, times),
    left: listed(@left, @entered, items, times),
  }
}

// Lists the entries that are in the first map and not in the second.
fn listed<Item: Owned + Copy, Time: Owned + Copy>(
  entries: Map<Serial, Entry<Item, Time>>,
  others: Map<Serial, Entry<Item, Time>>,
  items: Order<Item>,
  times: Order<Time>,
) -> List<Entry<Item, Time>> {
  claim lists(result, entries, others, items, times)

  var found = entries.values()
  found.retain(entry => not others.has(entry.id.serial))
  proof if items.is_valid() and times.is_valid() { is_fit_to_sort(found, items, times) }
  found.sort_with((a, b) => is_ahead(a, b, items, times))
  found
}

// The lesser item is ahead, and of two equal ones, the earlier in the history.
fn is_ahead<Item: Owned, Time: Owned + Copy>(
  a: Entry<Item, Time>,
  b: Entry<Item, Time>,
  items: Order<Item>,
  times: Order<Time>,
) -> Bool {
  if items.before(a.item, b.item) { return true }
  if items.before(b.item, a.item) { return false }
  comes_before(a.id.time, a.id.serial, b.id.time, b.id.serial, times)
}
