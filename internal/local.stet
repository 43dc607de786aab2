// Ids and entries as a history stores them. They only mean something inside one queue, which turns
// them into the Id and Entry of retroqueue.stet before a caller sees them.
import ./steps { Step }

// How many ids the queue had given before this one.
pub type Serial = Int where it >= 0

pub data Id<Time: Owned> { time: Time, serial: Serial }

pub fn Id.new(take time: Time, serial: Serial) -> Id<Time> { Id { time, serial } }

pub data Entry<Item: Owned, Time: Owned> { id: Id<Time>, item: Item }

pub spec fn Entry.step<Item: Owned + Copy, Time: Owned + Copy>(self) -> Step<Item, Id<Time>> {
  Step { label: @id, action: :insertion(Frozen.of(@item), :kept) }
}
