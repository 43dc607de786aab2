// Up to n ids in the history's order, where n is 32 or 64. They're stored in place and by column,
// so that a search waits for memory only once.
import masks { bitmask_x64 }
import /retroqueue { Id }
import ./bits { below }
import ./steps { Order }

pub type Ids<Time: Owned + Copy, n> {
  pub readonly size: Count,
  // The high halves of the serials, or none until a serial doesn't fit in its low half.
  highs: Box<[u32; n]>?,
  lows: [u32; n],
  times: [Time; n],  // Those past the last id mean nothing.
} where size <= n

type Count = Int where 0 <= it < 64

// A search first picks a group of this many times, which is a cache line of Ints.
const group = 8

// `filler` is any time.
pub inline fn Ids.new<Time: Owned + Copy, n>(filler: Time) -> Ids<Time, n> {
  Ids { size: 0, highs: none, lows: [0; n], times: [filler; n] }
}

pub inline fn Ids.time(self, at: Int) -> read Time { @times[at] }

pub inline fn Ids.get(self, at: Int) -> Id<Time> { Id.new(@times[at], @serial(at)) }

// How many of the ids have a time that isn't after this one.
pub inline fn Ids.count_until(self, time: Time, order: Order<Time>) -> Count {
  var start = 0
  for last in group - 1..n - 1 by group {
    start += group * Int((last < @size) & (not order.before(time, @times[last])))
  }

  var count = start
  for offset in 0..group - 1 {
    at = start + offset
    count += Int((at < @size) & (not order.before(time, @times[at])))
  }

  count
}

// How many of the ids come before this one.
pub inline fn Ids.count_before(self, id: Id<Time>, order: Order<Time>) -> Count {
  count = @count_until(id.time, order)
  if count == 0 or order.before(@times[count - 1], id.time) { return count }

  // Ids at equal times are in the order of their serials.
  tied = @times[..count].partition_point(time => order.before(time, id.time))
  var from = tied, to = count
  while from < to {
    middle = (from + to) / 2
    if @serial(middle) < id.serial { from = middle + 1 } else { to = middle }
  }

  from
}

pub inline fn Ids.find(self, id: Id<Time>, order: Order<Time>) -> Count? {
  low = u32.wrap(id.serial)
  var matches = bitmask_x64(at => at < n and @lows[at] == low) & below(@size)
  while matches != 0 {
    at = matches.trailing_zeros()
    if @serial(at) == id.serial {
      is_tied = not order.before(@times[at], id.time) and not order.before(id.time, @times[at])
      return if is_tied { at } else { none }
    }

    matches &= matches - 1
  }

  none
}

pub inline fn Ids.push(edit self, id: Id<Time>) {
  @times[@size] = id.time
  @set_serial(@size, id.serial)
  @size += 1
}

pub inline fn Ids.insert(edit self, at: Count, id: Id<Time>) {
  if at == @size { return @push(id) }
  var carried = id.time
  for edit time in @times[at..@size + 1] { swap(edit carried, edit time) }
  open_lane(edit @lows, at)
  if edit @highs is some(highs) { highs.value.copy_items(at, at + 1, @size - at) }
  @set_serial(at, id.serial)
  @size += 1
}

pub inline fn Ids.remove(edit self, at: Count) {
  @size -= 1
  var carried = copy @times[@size]
  for edit time in reverse @times[at..@size] { swap(edit carried, edit time) }
  close_lane(edit @lows, at)
  if edit @highs is some(highs) { highs.value.copy_items(at + 1, at, @size - at) }
}

// Removes the ids from this one on, and returns them.
pub fn Ids.split_off(edit self, from: Count) -> Ids<Time, n> {
  var later = Ids<Time, n>.new(@times[from])
  for at in from..@size { later.push(@get(at)) }
  @size = from
  later
}

inline fn Ids.serial(self, at: Int) -> Int {
  low = Int(@lows[at])
  if @highs is some(highs) { (Int(highs.value[at]) << 32) | low } else { low }
}

inline fn Ids.set_serial(edit self, at: Int, serial: Int) {
  @lows[at] = u32.wrap(serial)
  high = u32(serial >> 32)
  if high != 0 and @highs is none { @highs = Box.of([u32(0); n]) }
  if edit @highs is some(highs) { highs.value[at] = high }
}

// Moves the lanes from this one on up by one, and drops the last.
pub inline fn open_lane<T: Plain, n>(edit lanes: [T; n], at: Count) {
  var moved = copy lanes
  for lane in 1..n { moved[lane] = lanes[lane - 1] }
  for lane in 0..n {
    lanes[lane] = if u8(lane) > u8(at) { moved[lane] } else { lanes[lane] }
  }
}

// Moves the lanes after this one down by one, and repeats the last.
pub inline fn close_lane<T: Plain, n>(edit lanes: [T; n], at: Count) {
  var moved = copy lanes
  for lane in 1..n { moved[lane - 1] = lanes[lane] }
  for lane in 0..n {
    lanes[lane] = if u8(lane) >= u8(at) { moved[lane] } else { lanes[lane] }
  }
}
