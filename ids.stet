// Up to n ids in the history's order, where n is 32 or 64. They're stored in place and by column,
// so that a search waits for memory only once.
import masks { bitmask_x64 }
import ./retroqueue { Id }
import ./internal/bits { below }
import ./internal/steps { Order }

internal type Ids<Time: Owned + Copy, n> {
  pub readonly size: Count,
  // The serials that are too large for `serials`, or none until there is one.
  large: Box<[Int; n]>?,
  serials: [u32; n],  // Each serial, or `too_large`.
  times: [Time; n],   // Those past the last id mean nothing.
} where size <= n

type Count = Int where 0 <= it < 64

const too_large = u32.max_value()

// `filler` is any time.
internal inline fn Ids.new<Time: Owned + Copy, n>(filler: Time) -> Ids<Time, n> {
  Ids { size: 0, large: none, serials: [0; n], times: [filler; n] }
}

internal inline fn Ids.time(self, at: Int) -> read Time { @times[at] }

internal inline fn Ids.get(self, at: Int) -> Id<Time> { Id.new(@times[at], @serial(at)) }

// How many of the ids have a time that isn't after this one.
internal inline fn Ids.count_until(self, time: Time, order: Order<Time>) -> Count {
  @times[..@size].partition_point(other => not order.before(time, other))
}

// How many of the ids come before this one.
internal inline fn Ids.count_before(self, id: Id<Time>, order: Order<Time>) -> Count {
  count = @count_until(id.time, order)
  if count == 0 or order.before(@times[count - 1], id.time) { return count }

  // Ids at equal times are in the order of their serials.
  tied = @times[..count].partition_point(time => order.before(time, id.time))
  var from = tied, to = count
  while from < to {
    middle = (from + to) / 2
    if @serial(middle) < id.serial { from = middle + 1 } else { to = middle }
  }

  from
}

internal inline fn Ids.find(self, id: Id<Time>, order: Order<Time>) -> Count? {
  short = u32(min(id.serial, too_large))
  var matches = bitmask_x64(at => at < n and @serials[at] == short) & below(@size)
  while matches != 0 {
    at = matches.trailing_zeros()
    if @serial(at) == id.serial {
      is_tied = not order.before(@times[at], id.time) and not order.before(id.time, @times[at])
      return if is_tied { at } else { none }
    }

    matches &= matches - 1
  }

  none
}

internal inline fn Ids.push(edit self, id: Id<Time>) {
  @times[@size] = id.time
  @set_serial(@size, id.serial)
  @size += 1
}

internal inline fn Ids.insert(edit self, at: Count, id: Id<Time>) {
  if at == @size { return @push(id) }
  var carried = id.time
  for edit time in @times[at..@size + 1] { swap(edit carried, edit time) }
  var moved = [u32(0); n]
  for lane in 1..n { moved[lane] = @serials[lane - 1] }
  for lane in 0..n {
    @serials[lane] = if wide(lane) > wide(at) { moved[lane] } else { @serials[lane] }
  }

  if edit @large is some(large) { large.value.copy_items(at, at + 1, @size - at) }
  @set_serial(at, id.serial)
  @size += 1
}

internal inline fn Ids.remove(edit self, at: Count) {
  @size -= 1
  var carried = copy @times[@size]
  for edit time in reverse @times[at..@size] { swap(edit carried, edit time) }
  var moved = [u32(0); n]
  for lane in 1..n { moved[lane - 1] = @serials[lane] }
  for lane in 0..n {
    @serials[lane] = if wide(lane) >= wide(at) { moved[lane] } else { @serials[lane] }
  }

  if edit @large is some(large) { large.value.copy_items(at + 1, at, @size - at) }
}

// Removes the ids from this one on, and returns them.
internal fn Ids.split_off(edit self, from: Count) -> Ids<Time, n> {
  var later = Ids<Time, n>.new(@times[from])
  for at in from..@size { later.push(@get(at)) }
  @size = from
  later
}

// Without this, lanes are compared as bytes, and it's slow to widen the results.
inline fn wide(lane: Count) -> i32 { i32(lane << 16) }

inline fn Ids.serial(self, at: Int) -> Int {
  if @serials[at] != too_large { return @serials[at] }
  (@large else panic("a large serial is stored")).value[at]
}

inline fn Ids.set_serial(edit self, at: Int, serial: Int) {
  @serials[at] = u32(min(serial, too_large))
  if serial >= too_large { @set_large(at, serial) }
}

fn Ids.set_large(edit self, at: Int, serial: Int) {
  if @large is none { @large = Box.of([0; n]) }
  if edit @large is some(large) { large.value[at] = serial }
}

internal inline fn Ids.prefetch_id(self, at: Int) {
  @serials.prefetch(at)
  @times.prefetch(at)
}

internal inline fn Ids.prefetch(self) {
  for at in 0..n by 16 { @serials.prefetch(at) }
  for at in 0..n by 8 { @times.prefetch(at) }
}
