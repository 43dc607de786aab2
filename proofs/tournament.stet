// What a tournament keeps true, and why. Only proofs use this.
part of tournament

// Whether each match has the right winner.
internal spec fn Tournament.is_sound(self, fate: Fate, order: Order<Item>) -> Bool {
  opaque

  claim if result {
    is_best(@items, 0, fanout, @winner() else fanout, fate, order)
  }

  claim if @is_blank() { result }

  every at in 1..2 * fanout { @is_decided(at, fate, order) }
}

spec fn Tournament.is_decided(self, at: Int, fate: Fate, order: Order<Item>) -> Bool {
  1 <= at < 2 * fanout and is_best(@items, first_in(at), end_of(at), @winners[at], fate, order)
}

internal spec fn Tournament.is_blank(self) -> Bool {
  (every item in @items { item is none }) and every winner in @winners { winner == nobody }
}

// Whether this player has the closest item in from..to, or is nobody if there's none. If the order
// isn't valid, any player that has an item will do.
internal spec fn is_best<Item: Owned>(
  items: [Item?],
  from: Int,
  to: Int,
  player: Int,
  fate: Fate,
  order: Order<Item>,
) -> Bool {
  opaque

  if player == nobody {
    return every child in 0..items.size {
      if from <= child < to { items[child] is none }
    }
  }

  from <= player < to
    and 0 <= player < items.size
    and items[player] is some(best)
    and every child in 0..items.size {
      if order.is_valid()
          and from <= child < to
          and child != player
          and items[child] is some(other) {
        is_closer(fate, best, player, other, child, order)
      }
    }
}

internal spec fn beats_the_rest<Item: Owned>(
  items: [Item?],
  child: Int,
  item: Item,
  fate: Fate,
  order: Order<Item>,
) -> Bool {
  every rival in 0..items.size {
    if order.is_valid() and rival != child and items[rival] is some(other) {
      is_closer(fate, item, child, other, rival, order)
    }
  }
}

// A match is among the children in first_in(at)..end_of(at).
spec fn first_in(at: Int) -> Int {
  opaque

  if at >= 32 {
    at - 32
  } else if at >= 16 {
    2 * at - 32
  } else if at >= 8 {
    4 * at - 32
  } else if at >= 4 {
    8 * at - 32
  } else if at >= 2 {
    16 * at - 32
  } else {
    0
  }
}

spec fn end_of(at: Int) -> Int {
  opaque

  first_in(at)
    + if at >= 32 {
      1
    } else if at >= 16 {
      2
    } else if at >= 8 {
      4
    } else if at >= 4 {
      8
    } else if at >= 2 {
      16
    } else {
      32
    }
}

// The match that a child could win in this round.
spec fn match_of(child: Child, round: Int) -> Int {
  opaque

  claim 0 <= result < 2 * fanout
  claim if round == 0 {
    result == fanout + child and first_in(result) == child and end_of(result) == child + 1
  }

  claim if round == child_bits {
    result == 1 and first_in(result) == 0 and end_of(result) == fanout
  }

  claim if round > child_bits { result == 0 }

  if 0 <= round <= child_bits { (fanout + child) >> round } else { 0 }
}

spec fn winner_of<Item: Owned>(
  items: [Item?],
  a: Int,
  b: Int,
  fate: Fate,
  order: Order<Item>,
) -> Int {
  (earlier, later) = (min(a, b), max(a, b))
  if 0 <= earlier
      and later < items.size
      and items[earlier] is some(first)
      and items[later] is some(second)
      and order.before(second, first) == (fate is :kept) {
    later
  } else {
    earlier
  }
}

proof fn next_round(child: Child, round: Int, at: Int, rival: Int) {
  require 0 <= round < child_bits, at == (fanout + child) >> round, rival == at ^ 1

  claim at == match_of(child, round)
    and at >> 1 == match_of(child, round + 1)
    and 2 <= at < 2 * fanout
  claim first_in(at) <= child < end_of(at)
  claim if (at & 1) == 1 {
    rival == at - 1
      and rival == 2 * (at >> 1)
      and end_of(rival) == first_in(at)
      and first_in(at >> 1) == first_in(rival)
      and end_of(at >> 1) == end_of(at)
  } else {
    rival == at + 1
      and at == 2 * (at >> 1)
      and end_of(at) == first_in(rival)
      and first_in(at >> 1) == first_in(at)
      and end_of(at >> 1) == end_of(rival)
  }
}

// A child has one match in each round.
proof fn only_match(child: Child, round: Int, at: Int) {
  require 0 <= round <= child_bits, at == (fanout + child) >> round

  claim at == match_of(child, round) and match_of(child, round + 1) < at
  claim first_in(at) <= child < end_of(at)
  claim every other in match_of(child, round + 1) + 1..at {
    not first_in(other) <= child < end_of(other)
  }
}

proof fn best_of_both<Item: Owned>(
  items: [Item?],
  from: Int,
  middle: Int,
  to: Int,
  a: Int,
  b: Int,
  fate: Fate,
  order: Order<Item>,
) {
  require items.size == fanout, from <= middle <= to
  require is_best(items, from, middle, a, fate, order), is_best(items, middle, to, b, fate, order)
  claim is_best(items, from, to, winner_of(items, a, b, fate, order), fate, order)
  claim a == nobody or (0 <= a < fanout and items[a] is not none)
  claim b == nobody or (0 <= b < fanout and items[b] is not none)
}

proof fn decided<Item: Owned + Copy>(
  contest: Tournament<Item>,
  at: Int,
  fate: Fate,
  order: Order<Item>,
) {
  spec (a, b) = (contest.winners[2 * at], contest.winners[2 * at + 1])

  require 1 <= at < fanout,
    contest.is_decided(2 * at, fate, order),
    contest.is_decided(2 * at + 1, fate, order)

  claim is_best(
    contest.items,
    first_in(at),
    end_of(at),
    winner_of(contest.items, a, b, fate, order),
    fate,
    order,
  )
  claim (a == nobody or contest.items[a] is not none)
    and (b == nobody or contest.items[b] is not none)
}
