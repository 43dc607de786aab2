// Adds up a run of changes to the present queue, to give their net effect.
import ./internal/local { Serial }
import ./internal/steps { Order }
import ./retroqueue { Change, Difference, Entry }

// The entries are by their ids' serials. One that has both entered and left is in neither map.
internal type Tally<Item: Owned + Copy, Time: Owned + Copy> {
  entered: Map<Serial, Entry<Item, Time>> = Map(),
  left: Map<Serial, Entry<Item, Time>> = Map(),
}

internal fn Tally.new() -> Tally<Item, Time> { Tally {} }

internal fn Tally.add(edit self, change: Change<Item, Time>) {
  serial = change.id().serial
  match change {
    :entered(entry) => if @left.swap_remove(serial) is none { @entered[serial] = entry }
    :left(entry) => if @entered.swap_remove(serial) is none { @left[serial] = entry }
  }
}

internal fn Tally.difference(
  self,
  items: Order<Item>,
  times: Order<Time>,
) -> Difference<Item, Time> {
  Difference { entered: listed(@entered, items, times), left: listed(@left, items, times) }
}

fn listed<Item: Owned + Copy, Time: Owned + Copy>(
  entries: Map<Serial, Entry<Item, Time>>,
  items: Order<Item>,
  times: Order<Time>,
) -> List<Entry<Item, Time>> {
  var found = entries.values()
  found.sort_with((a, b) => is_ahead(a, b, items, times))
  found
}

// The lesser item is ahead, and of two equal ones, the earlier in the history.
fn is_ahead<Item: Owned, Time: Owned>(
  a: Entry<Item, Time>,
  b: Entry<Item, Time>,
  items: Order<Item>,
  times: Order<Time>,
) -> Bool {
  if items.before(a.item, b.item) { return true }
  if items.before(b.item, a.item) { return false }
  if a.id.serial < b.id.serial {
    not times.before(b.id.time, a.id.time)
  } else {
    times.before(a.id.time, b.id.time)
  }
}
