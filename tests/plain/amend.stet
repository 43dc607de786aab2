// The three ways to amend a history, by position. Each changes the fate of at most one other item,
// and returns the insertion whose item enters or leaves the present queue. If it would leave some
// removal facing an empty queue, it changes nothing and returns none.
//
// The method is from Demaine, Iacono and Langerman, "Retroactive data structures" (2007).
import ../../proofs/method/exchange
import ../../proofs/method/levels { first_bridge, last_bridge }
import ./picks { Pick, is_pick }
import ../../proofs/method/replay {
  have_same_operations, keeps_one_more, present_of_inserted, present_of_refated, present_without,
  starves,
}
import ../../proofs/method/settled { is_settled }
import ../../internal/steps { Fate, Order, Step, inserted, refated }
import ./tree { Tree }

// What each amendment needs of a history, and leaves true of it.
pub spec fn is_consistent<Item: Owned, Label: Owned>(
  history: Tree<Item, Label>,
  order: Order<Item>,
) -> Bool {
  history.is_sound(order) and if order.is_valid() { is_settled(history.steps(), order) }
}

pub fn add_insertion<Item: Owned, Label: Owned + Copy>(
  edit history: Tree<Item, Label>,
  gap: Size,
  label: Label,
  item: Frozen<Item>,
  order: Order<Item>,
) -> Step<Item, Label> {
  spec was = (old history).steps()
  spec amended = inserted(was, gap, Step { label, action: :insertion(item, :kept) })
  spec is_ready = is_consistent(old history, order) and gap <= was.size

  claim if is_ready {
    is_consistent(history, order) and have_same_operations(history.steps(), amended)
  }

  claim if is_ready { keeps_one_more(history.steps(), was, result) }

  greatest = next_to_enter(history, gap, order)
  if greatest is some(rival) and outlasts(rival, item, gap, order) {
    step = Step { label, action: :insertion(item, :removed) }
    proof if is_ready and order.is_valid() {
      exchange.new_item_spares(was, gap, step, rival.at, order)
    }

    proof if is_ready { present_of_refated(was, rival.at, :kept) }

    history.set_fate(rival.at, :kept, order)
    spared = copy history.step(rival.at)
    history.insert(gap, step, order)
    return spared
  }

  step = Step { label, action: :insertion(item, :kept) }
  proof if is_ready and order.is_valid() {
    exchange.new_item_is_kept(was, gap, step, greatest?.at else 0, order)
  }

  proof if is_ready { present_of_inserted(was, gap, step) }
  history.insert(gap, step, order)
  step
}

pub fn add_removal<Item: Owned, Label: Owned + Copy>(
  edit history: Tree<Item, Label>,
  gap: Size,
  label: Label,
  order: Order<Item>,
) -> Step<Item, Label>? {
  spec was = (old history).steps()
  spec amended = inserted(was, gap, Step<Item, Label> { label, action: :removal })
  spec is_ready = is_consistent(old history, order) and gap <= was.size

  claim if is_ready { is_consistent(history, order) }
  claim if is_ready {
    if result is some(left) {
      have_same_operations(history.steps(), amended) and keeps_one_more(was, history.steps(), left)
    } else {
      identical(history, old history)
        and if order.is_valid() { starves(amended, amended.size, order) }
    }
  }

  step = Step<Item, Label> { label, action: :removal }
  leaver = next_to_leave(history, gap, order) else {
    proof if is_ready and order.is_valid() { exchange.new_removal_starves(was, gap, step, order) }
    return none
  }

  proof if is_ready and order.is_valid() {
    exchange.new_removal_takes(was, gap, step, leaver.at, order)
  }

  proof if is_ready {
    present_of_refated(was, leaver.at, :removed)
    present_of_inserted(refated(was, leaver.at, :removed), gap, step)
  }

  history.set_fate(leaver.at, :removed, order)
  taken = copy history.step(leaver.at)
  history.insert(gap, step, order)
  taken
}

pub fn withdraw<Item: Owned, Label: Owned + Copy>(
  edit history: Tree<Item, Label>,
  at: Size,
  order: Order<Item>,
) -> Step<Item, Label>? {
  spec was = (old history).steps()
  spec amended = was.without(at)
  spec is_ready = is_consistent(old history, order) and at < was.size

  claim if is_ready { is_consistent(history, order) }
  claim if is_ready {
    if result is some(changed) {
      have_same_operations(history.steps(), amended)
        and if was[at].action is :removal {
          keeps_one_more(history.steps(), was, changed)
        } else {
          keeps_one_more(was, history.steps(), changed)
        }
    } else {
      identical(history, old history)
        and if order.is_valid() { starves(amended, amended.size, order) }
    }
  }

  (other, fate): (Pick<Item>, Fate) = match history.step(at).action {
    :insertion(_, :kept) => {
      proof if is_ready and order.is_valid() { exchange.withdrawn_item_leaves(was, at, order) }
      proof if is_ready { present_without(was, at) }
      return history.remove(at, order)
    }
    :insertion(_, :removed) => {
      leaver = next_to_leave(history, at + 1, order) else {
        proof if is_ready and order.is_valid() { exchange.withdrawn_item_starves(was, at, order) }
        return none
      }

      proof if is_ready and order.is_valid() {
        exchange.withdrawn_item_is_replaced(was, at, leaver.at, order)
      }

      (leaver, :removed)
    }
    :removal => {
      spared = next_to_enter(history, at, order) else panic("a removal takes an item")
      proof if is_ready and order.is_valid() {
        exchange.withdrawn_removal_spares(was, at, spared.at, order)
      }

      (spared, :kept)
    }
  }

  proof if is_ready {
    present_of_refated(was, other.at, fate)
    present_without(refated(was, other.at, fate), at)
  }

  history.set_fate(other.at, fate, order)
  changed = copy history.step(other.at)
  _ = history.remove(at, order)
  changed
}

// The item that would be spared if there were one removal fewer at this gap. It's the greatest
// removed item that's inserted after the last bridge.
fn next_to_enter<Item: Owned, Label: Owned>(
  history: Tree<Item, Label>,
  gap: Size,
  order: Order<Item>,
) -> Pick<Item>? {
  spec all = history.steps()
  spec is_ready = history.is_sound(order) and gap <= history.size()

  claim if is_ready {
    is_pick(all, :removed, last_bridge(all, gap), all.size, result, order)
  }

  bridge = history.last_bridge(gap) else panic("the start of the history is a bridge")
  history.pick(:removed, bridge, history.size(), order)
}

// The item that would leave if there were one more removal at this gap. It's the least kept item
// that's inserted before the next bridge. If there's none, the queue is empty at that bridge.
fn next_to_leave<Item: Owned, Label: Owned>(
  history: Tree<Item, Label>,
  gap: Size,
  order: Order<Item>,
) -> Pick<Item>? {
  spec all = history.steps()
  spec is_ready = history.is_sound(order) and gap <= history.size()

  claim if is_ready {
    is_pick(all, :kept, 0, first_bridge(all, gap), result, order)
  }

  bridge = history.first_bridge(gap) else panic("the end of the history is a bridge")
  history.pick(:kept, 0, bridge, order)
}

// The first gap from this one on where the queue is empty, if there is one.
pub fn next_empty<Item: Owned, Label: Owned>(
  history: Tree<Item, Label>,
  gap: Size,
  order: Order<Item>,
) -> Size? {
  if next_to_leave(history, gap, order) is none { history.first_bridge(gap) } else { none }
}

// Whether a recorded item would be removed after a new one that's inserted at this gap.
fn outlasts<Item: Owned>(
  rival: Pick<Item>,
  item: Frozen<Item>,
  gap: Size,
  order: Order<Item>,
) -> Bool {
  if rival.at < gap {
    order.before(item.value, rival.item.value)
  } else {
    not order.before(rival.item.value, item.value)
  }
}
