// The three ways to amend a history, by position. Each changes the fate of at most one other item,
// and returns the insertion whose item enters or leaves the present queue. If it would leave some
// removal facing an empty queue, it changes nothing and returns none.
//
// The method is from Demaine, Iacono and Langerman, "Retroactive data structures" (2007).
import ./picks { Pick }
import ./steps { Fate, Order, Step }
import ./tree { Tree }

pub fn add_insertion<Item: Owned, Label: Owned + Copy>(
  edit history: Tree<Item, Label>,
  gap: Size,
  label: Label,
  item: Frozen<Item>,
  order: Order<Item>,
) -> Step<Item, Label> {
  proved require history.is_sound(order) and gap <= history.size()
  claim history.is_sound(order)

  if next_to_enter(history, gap, order) is some(rival) and outlasts(rival, item, gap, order) {
    history.set_fate(rival.at, :kept, order)
    spared = copy history.step(rival.at)
    history.insert(gap, Step { label, action: :insertion(item, :removed) }, order)
    return spared
  }

  step = Step { label, action: :insertion(item, :kept) }
  history.insert(gap, step, order)
  step
}

pub fn add_removal<Item: Owned, Label: Owned + Copy>(
  edit history: Tree<Item, Label>,
  gap: Size,
  label: Label,
  order: Order<Item>,
) -> Step<Item, Label>? {
  proved require history.is_sound(order) and gap <= history.size()
  claim history.is_sound(order)
  claim if result is none { identical(history, old history) }

  leaver = try next_to_leave(history, gap, order)
  history.set_fate(leaver.at, :removed, order)
  taken = copy history.step(leaver.at)
  history.insert(gap, Step { label, action: :removal }, order)
  taken
}

pub fn withdraw<Item: Owned, Label: Owned + Copy>(
  edit history: Tree<Item, Label>,
  at: Size,
  order: Order<Item>,
) -> Step<Item, Label>? {
  proved require history.is_sound(order)
  claim history.is_sound(order)
  claim if result is none { identical(history, old history) }

  (other, fate): (Pick<Item>, Fate) = match history.step(at).action {
    :insertion(_, :kept) => return history.remove(at, order)
    :insertion(_, :removed) => (try next_to_leave(history, at + 1, order), :removed)
    :removal => (next_to_enter(history, at, order) else panic("a removal takes an item"), :kept)
  }

  history.set_fate(other.at, fate, order)
  changed = copy history.step(other.at)
  _ = history.remove(at, order)
  changed
}

// The item that would be spared if there were one removal fewer at this gap. It's the greatest
// removed item that's inserted after the last bridge.
fn next_to_enter<Item: Owned, Label: Owned>(
  history: Tree<Item, Label>,
  gap: Size,
  order: Order<Item>,
) -> Pick<Item>? {
  proved require history.is_sound(order)

  bridge = history.last_bridge(gap) else panic("the start of the history is a bridge")
  history.pick(:removed, bridge, history.size(), order)
}

// The item that would leave if there were one more removal at this gap. It's the least kept item
// that's inserted before the next bridge. If there's none, the queue is empty at that bridge.
fn next_to_leave<Item: Owned, Label: Owned>(
  history: Tree<Item, Label>,
  gap: Size,
  order: Order<Item>,
) -> Pick<Item>? {
  proved require history.is_sound(order)

  bridge = history.first_bridge(gap) else panic("the end of the history is a bridge")
  history.pick(:kept, 0, bridge, order)
}

// Whether a recorded item would be removed after a new one that's inserted at this gap.
fn outlasts<Item: Owned>(
  rival: Pick<Item>,
  item: Frozen<Item>,
  gap: Size,
  order: Order<Item>,
) -> Bool {
  if rival.at < gap {
    order.before(item.value, rival.item.value)
  } else {
    not order.before(rival.item.value, item.value)
  }
}
