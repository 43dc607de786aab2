// Up to n ids in the history's order, where n is 32 or 64. They're stored in place and by column,
// so that a search waits for memory only once.
import masks { bitmask_x64 }
import ./internal/local { Id, Serial }
import ./internal/bits { below }
import ./internal/steps { Order }

internal type Ids<Time: Owned + Copy, n> {
  pub readonly size: Count,
  // The serials that are too large for `serials`, or none until there is one.
  large: Box<[Serial; n]>?,
  serials: [u32; n],  // Each serial, or `too_large`.
  times: [Time; n],   // Those past the last id mean nothing.
} where size <= n
  claim every at in 0..@size {
    @serials[at] != too_large or (@large is some(large) and large.value[at] >= too_large)
  }

type Count = Int where 0 <= it < 64

const too_large = u32.max_value()

// The id at this position, which means nothing if it's past the last.
internal spec fn Ids.id(self, at: Int) -> Id<Time> {
  opaque

  lane = if 0 <= at < n { at } else { 0 }
  if @serials[lane] == too_large and @large is some(large) {
    Id.new(@times[lane], large.value[lane])
  } else {
    Id.new(@times[lane], @serials[lane])
  }
}

// The order of the history, which is by time, and then by the order of recording.
internal spec fn precedes<Time: Owned>(a: Id<Time>, b: Id<Time>, order: Order<Time>) -> Bool {
  not order.before(b.time, a.time) and (order.before(a.time, b.time) or a.serial < b.serial)
}

// Whether id a precedes id b. It takes their fields, so that a caller with the queue's public ids
// doesn't have to copy their times.
internal fn comes_before<Time: Owned + Copy>(
  a_time: Time,
  a_serial: Serial,
  b_time: Time,
  b_serial: Serial,
  order: Order<Time>,
) -> Bool {
  spec a = Id { time: a_time, serial: a_serial }
  spec b = Id { time: b_time, serial: b_serial }

  claim if order.is_valid() { result == precedes(a, b, order) }

  if a_serial < b_serial { not order.before(b_time, a_time) } else { order.before(a_time, b_time) }
}

internal spec fn Ids.is_sorted(self, order: Order<Time>) -> Bool {
  every later in 0..@size {
    every earlier in 0..later { precedes(@id(earlier), @id(later), order) }
  }
}

// `filler` is any time.
internal inline fn Ids.new<Time: Owned + Copy, n>(filler: Time) -> Ids<Time, n> {
  Ids { size: 0, large: none, serials: [0; n], times: [filler; n] }
}

internal inline fn Ids.time(self, at: Int) -> read Time {
  proved require 0 <= at < @size
  claim identical(result, @id(at).time)

  @times[at]
}

internal inline fn Ids.get(self, at: Int) -> Id<Time> {
  proved require 0 <= at < @size
  claim never panics
  claim identical(result, @id(at))

  Id.new(@times[at], @serial(at))
}

// How many of the ids have a time that isn't after this one.
internal inline fn Ids.count_until(self, time: Time, order: Order<Time>) -> Count {
  claim never panics
  claim @is_gap_after(result, time, order)

  @times[..@size].partition_point(other => not order.before(time, other))
}

internal spec fn Ids.is_gap_after(self, gap: Int, time: Time, order: Order<Time>) -> Bool {
  0 <= gap <= @size
    and (gap == 0 or not order.before(time, @id(gap - 1).time))
    and (gap == @size or order.before(time, @id(gap).time))
}

// How many of the ids come before this one.
internal inline fn Ids.count_before(self, id: Id<Time>, order: Order<Time>) -> Count {
  claim never panics
  claim terminates
  claim result <= @size
  claim if order.is_valid() and @is_sorted(order) { @is_gap_of(result, id, order) }

  count = @count_until(id.time, order)
  if count == 0 or order.before(@times[count - 1], id.time) { return count }

  // Ids at equal times are in the order of their serials.
  tied = @times[..count].partition_point(time => order.before(time, id.time))
  prove if order.is_valid() and @is_sorted(order) {
    every at in tied..count {
      not order.before(@id(at).time, @id(tied).time)
        and not order.before(@id(count - 1).time, @id(at).time)
        and not order.before(@id(at).time, id.time)
        and not order.before(id.time, @id(at).time)
    }
  }

  var from = tied, to = count
  while from < to {
    invariant tied <= from <= to <= count

    // The answer is never past `to`.
    invariant to == count or @id(to).serial >= id.serial

    middle = (from + to) / 2
    if @serial(middle) < id.serial { from = middle + 1 } else { to = middle }
  }

  from
}

internal spec fn Ids.is_gap_of(self, gap: Int, id: Id<Time>, order: Order<Time>) -> Bool {
  (gap == 0 or precedes(@id(gap - 1), id, order))
    and (gap == @size or not precedes(@id(gap), id, order))
}

internal inline fn Ids.find(self, id: Id<Time>, order: Order<Time>) -> Count? {
  claim never panics
  claim terminates
  claim if result is some(at) { at < @size and @id(at).serial == id.serial }
  claim every at in 0..@size {
    if order.is_valid() and identical(@id(at), id) and result is none {
      any other in 0..at {
        @id(other).serial == id.serial and not identical(@id(other), id)
      }
    }
  }

  short = u32(min(id.serial, too_large))
  var matches = bitmask_x64(at => at < n and @serials[at] == short) & below(@size)
  while matches != 0 {
    invariant every at in 0..@size {
      if @id(at).serial == id.serial { has_bit(matches, at) }
    }

    decreases matches

    at = matches.trailing_zeros()
    if @serial(at) == id.serial {
      is_tied = not order.before(@times[at], id.time) and not order.before(id.time, @times[at])
      return if is_tied { at } else { none }
    }

    matches &= matches - 1
  }

  none
}

internal inline fn Ids.push(edit self, id: Id<Time>) {
  proved require @size < min(n, 63)
  claim never panics
  claim @size == old @size + 1 and identical(@id(old @size), id)
  claim every at in 0..old @size { identical(@id(at), (old self).id(at)) }

  @times[@size] = id.time
  @set_serial(@size, id.serial)
  @size += 1
}

internal inline fn Ids.insert(edit self, at: Count, id: Id<Time>) {
  proved require at <= @size < min(n, 63)
  claim never panics
  claim @size == old @size + 1 and identical(@id(at), id)
  claim every other in 0..at { identical(@id(other), (old self).id(other)) }
  claim every other in at + 1..@size { identical(@id(other), (old self).id(other - 1)) }

  if at == @size { return @push(id) }
  var carried = id.time
  for lane in at..@size + 1 {
    invariant identical(carried, if lane == at { id.time } else { (old @times)[lane - 1] })
    invariant lane == at or identical(@times[at], id.time)

    invariant every k in at + 1..lane { identical(@times[k], (old @times)[k - 1]) }

    swap(edit carried, edit @times[lane])
  }

  var moved = [u32(0); n]
  for lane in 1..n { moved[lane] = @serials[lane - 1] }
  for lane in 0..n {
    @serials[lane] = if wide(lane) > wide(at) { moved[lane] } else { @serials[lane] }
  }

  if edit @large is some(large) { large.value.copy_items(at, at + 1, @size - at) }
  @set_serial(at, id.serial)
  @size += 1
}

internal inline fn Ids.remove(edit self, at: Count) {
  proved require at < @size
  claim never panics
  claim @size == old @size - 1
  claim every other in 0..at { identical(@id(other), (old self).id(other)) }
  claim every other in at..@size { identical(@id(other), (old self).id(other + 1)) }

  @size -= 1
  var carried = copy @times[@size]
  for lane in reverse at..@size {
    invariant identical(carried, (old @times)[lane])
    invariant every k in lane..@size { identical(@times[k], (old @times)[k + 1]) }

    swap(edit carried, edit @times[lane])
  }

  var moved = [u32(0); n]
  for lane in 1..n { moved[lane - 1] = @serials[lane] }
  for lane in 0..n {
    @serials[lane] = if wide(lane) >= wide(at) { moved[lane] } else { @serials[lane] }
  }

  if edit @large is some(large) { large.value.copy_items(at + 1, at, @size - at) }
}

// Removes the ids from this one on, and returns them.
internal fn Ids.split_off(edit self, from: Count) -> Ids<Time, n> {
  proved require from <= @size and from < n
  claim never panics
  claim @size == from and result.size == old @size - from
  claim every at in 0..from { identical(@id(at), (old self).id(at)) }
  claim every at in 0..result.size { identical(result.id(at), (old self).id(from + at)) }

  var later = Ids<Time, n>.new(@times[from])
  for at in from..@size {
    invariant later.size == at - from

    later.push(@get(at))
  }

  @size = from
  later
}

// Without this, lanes are compared as bytes, and it's slow to widen the results.
inline fn wide(lane: Count) -> i32 { i32(lane << 16) }

inline fn Ids.serial(self, at: Int) -> Serial {
  proved require 0 <= at < @size
  claim result == @id(at).serial

  if @serials[at] != too_large { return @serials[at] }
  (@large else panic("a large serial is stored")).value[at]
}

inline fn Ids.set_serial(edit self, at: Int, serial: Serial) {
  @serials[at] = u32(min(serial, too_large))
  if serial >= too_large { set_large(edit @large, at, serial) }
}

fn set_large<n>(edit large: Box<[Serial; n]>?, at: Int, serial: Serial) {
  require 0 <= at < n

  if large is none { large = Box.of([0; n]) }
  if edit large is some(serials) { serials.value[at] = serial }
}

internal inline fn Ids.prefetch_id(self, at: Int) {
  @serials.prefetch(at)
  @times.prefetch(at)
}

internal inline fn Ids.prefetch(self) {
  for at in 0..n by 16 { @serials.prefetch(at) }
  for at in 0..n by 8 { @times.prefetch(at) }
}
