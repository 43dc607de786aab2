// What the amendments share: a new operation's id, and a change's effect on the present queue.
part of retroqueue

inline fn RetroQueue.next_id(self, take time: Time) -> local.Id<Time> {
  if @time_order.before(time, time) { is_not_strict(:time_before) }
  if @next_serial == Int.max_value() {
    history_is_full(proof_only(Recorded { operations: @next_serial }))
  }

  local.Id { time, serial: @next_serial }
}

type Comparison = item_before | time_before

fn is_not_strict(comparison: Comparison) -> never {
  if comparison is :item_before { panic("item_before has to be strict, as < is") }
  panic("time_before has to be strict, as < is")
}

internal fn Change.id(self) -> read Id<Time> {
  match self {
    :entered(entry) | :left(entry) => entry.id
  }
}

// The change when a step with this fate is withdrawn. A removal has none, and gives an item back.
inline fn Change.of_withdrawal(take entry: Entry<Item, Time>, fate: Fate?) -> Change<Item, Time> {
  if fate is none { :entered(entry) } else { :left(entry) }
}

// How many items a queue of this size holds after the change.
inline fn Change.size_after(self, size: Size) -> Size {
  if self is :entered(_) { increased(size, 1) } else { size - 1 }
}
