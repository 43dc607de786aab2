// Finds which of a branch's children has the least kept item, or the greatest removed one. Every
// call on one tournament has to pass the same fate and order.
part proofs/tournament

import ./internal/steps { Fate, Order, is_closer }

internal const child_bits = 5
internal const fanout = 1 << child_bits

internal type Child = Int where 0 <= it < fanout

// This wins a match only if neither side has an item.
const nobody: u8 = fanout
type Player = u8 where it <= nobody

internal type Tournament<Item: Owned + Copy> {
  // Match 1 is the final, and match m is between the winners of 2m and 2m + 1. The second half has
  // each child, or nobody if it has no item.
  winners: [Player; 2 * fanout] = [nobody; 2 * fanout],
  // A copy of each child's item.
  internal readonly items: [Item?; fanout] = [none; fanout],
}

internal fn Tournament.new() -> Tournament<Item> {
  claim result.is_blank()

  Tournament {}
}

internal inline fn Tournament.winner(self) -> Child? { Child.of(@winners[1]) }

// A bit for each child whose kept item ties with the winner's, which is passed.
internal inline fn Tournament.ties(self, item: Item, order: Order<Item>) -> u32 {
  var found: u32 = 0
  for child, entrant in @items {
    if entrant is some(other) { found |= u32(not order.before(item, other)) << child }
  }

  found
}

internal inline fn Tournament.prefetch(self) {
  for child in 0..fanout by 3 { @items.prefetch(child) }
  @winners.prefetch(0)
}

internal inline fn Tournament.item(self, child: Child) -> read Item? { @items[child] }

// The winner among the children before this one if the items are kept, or else those after it.
internal inline fn Tournament.winner_beside(
  self,
  child: Child,
  fate: Fate,
  order: Order<Item>,
) -> Child? {
  spec from = if fate is :kept { 0 } else { child + 1 }
  spec to = if fate is :kept { Int(child) } else { fanout }

  proved require @is_sound(fate, order)
  claim never panics
  claim is_best(@items, from, to, result else fanout, fate, order)

  var best: Player = nobody
  for round in 0..child_bits {
    invariant if fate is :kept {
      is_best(@items, first_in(match_of(child, round)), child, best, fate, order)
    } else {
      is_best(@items, child + 1, end_of(match_of(child, round)), best, fate, order)
    }

    at = (fanout + child) >> round
    proof next_round(child, round, at, at ^ 1)
    prove @is_decided(at ^ 1, fate, order)
    proof if ((at & 1) == 1) == (fate is :kept) {
      if fate is :kept {
        best_of_both(
          @items,
          first_in(at ^ 1),
          first_in(at),
          child,
          @winners[at ^ 1],
          best,
          fate,
          order,
        )
      } else {
        best_of_both(
          @items,
          child + 1,
          end_of(at),
          end_of(at ^ 1),
          best,
          @winners[at ^ 1],
          fate,
          order,
        )
      }
    }

    if ((at & 1) == 1) == (fate is :kept) { best = @play(best, @winners[at ^ 1], fate, order) }
  }

  Child.of(best)
}

// Changes a child's item. Returns false if the winner and its item are still the same.
internal inline fn Tournament.set(
  edit self,
  child: Child,
  item: read Item?,
  fate: Fate,
  order: Order<Item>,
) -> Bool {
  proved require @is_sound(fate, order)
  claim never panics
  claim @is_sound(fate, order) and identical(@items, (old @items).with_item_at(child, item))
  claim if not result { @winner() == (old self).winner() and @winner() != child }

  champion = @winners[1]
  if item is some(new) and champion != nobody and @beats(new, child, champion, fate, order) {
    @crown(child, new, fate, order)
    return true
  }

  @replay(child, item, fate, order)
  (champion == child) | (@winners[1] != champion)
}

// Gives a child an item that beats all the others, which needs no matches.
internal inline fn Tournament.crown(
  edit self,
  child: Child,
  item: Item,
  _fate: Fate,
  _order: Order<Item>,
) {
  proved require @is_sound(_fate, _order) and beats_the_rest(@items, child, item, _fate, _order)
  claim never panics
  claim @is_sound(_fate, _order) and identical(@items, (old @items).with_item_at(child, some(item)))
  claim @winner() == child

  @items[child] = item
  if @winners[1] == child { return }
  for round in 0..child_bits + 1 {
    invariant every at in 1..2 * fanout {
      @winners[at]
        == if at > match_of(child, round) and first_in(at) <= child < end_of(at) {
          Int(child)
        } else {
          Int((old @winners)[at])
        }
    }

    @winners[(fanout + child) >> round] = u8(child)
  }
}

// Changes a child's item, and plays its matches again.
internal inline fn Tournament.replay(
  edit self,
  child: Child,
  item: read Item?,
  fate: Fate,
  order: Order<Item>,
) {
  proved require @is_sound(fate, order)
  claim never panics
  claim @is_sound(fate, order) and identical(@items, (old @items).with_item_at(child, item))

  @items[child] = item
  var best: Player = if item is none { nobody } else { u8(child) }
  @winners[fanout + child] = best
  for round in 0..child_bits {
    invariant best == @winners[match_of(child, round)]
    invariant every other in 1..2 * fanout {
      if other >= match_of(child, round) or not first_in(other) <= child < end_of(other) {
        @is_decided(other, fate, order)
      }
    }

    at = (fanout + child) >> round
    proof next_round(child, round, at, at ^ 1)
    proof only_match(child, round, at)
    proof decided(self, at >> 1, fate, order)
    best = @play(best, @winners[at ^ 1], fate, order)
    @winners[at >> 1] = best
  }
}

// Whether a child's new item would beat a player's, or is as good as its own old one.
inline fn Tournament.beats(
  self,
  item: Item,
  child: Child,
  player: Player,
  fate: Fate,
  order: Order<Item>,
) -> Bool {
  (is_less, is_greater) =
    (order.before(item, @entrant(player)), order.before(@entrant(player), item))
  if fate is :kept {
    is_less | ((child <= player) & (not is_greater))
  } else {
    is_greater | ((child >= player) & (not is_less))
  }
}

// Of two equal items, the earlier counts as the lesser.
inline fn Tournament.play(self, a: Player, b: Player, fate: Fate, order: Order<Item>) -> Player {
  proved require (a == nobody or @items[a] is not none) and (b == nobody or @items[b] is not none)
  claim result == winner_of(@items, a, b, fate, order)

  (earlier, later) = (min(a, b), max(a, b))
  if later == nobody { return earlier }
  if order.before(@entrant(later), @entrant(earlier)) == (fate is :kept) { later } else { earlier }
}

inline fn Tournament.entrant(self, player: Player) -> read Item {
  @items[player] else panic("a child only plays if it has an item")
}
