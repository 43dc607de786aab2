// A history's ids and entries lack their queue's number. These add it on the way out to a caller,
// and check it on the way in.
part of retroqueue

internal inline fn Id.of(take id: local.Id<Time>, queue_number: Int) -> Id<Time> {
  Id { time: id.time, queue_number, serial: id.serial }
}

internal inline fn Entry.of(
  take entry: local.Entry<Item, Time>,
  queue_number: Int,
) -> Entry<Item, Time> {
  Entry { id: Id.of(entry.id, queue_number), item: entry.item }
}

// This moves the items and times, which `map` would copy.
fn all_numbered<Item: Owned + Copy, Time: Owned + Copy>(
  take entries: List<local.Entry<Item, Time>>,
  queue_number: Int,
) -> List<Entry<Item, Time>> {
  claim identical(result, (old entries).map(entry => Entry.of(entry, queue_number)))
  claim identical(result.map(entry => entry.step()), (old entries).map(entry => entry.step()))

  var numbered = List<Entry<Item, Time>>()
  numbered.reserve_exact(entries.size)
  for entry in take entries { numbered.push(Entry.of(entry, queue_number)) }
  numbered
}

// The id as the history knows it, or none if it's from a queue with another number.
inline fn RetroQueue.own_id(self, id: Id<Time>) -> local.Id<Time>? {
  if id.queue_number == @number { local.Id.new(id.time, id.serial) } else { none }
}
