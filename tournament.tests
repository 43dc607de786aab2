// Many items tie under this order, and can still be told apart.
fn by_last_bits(a: u8, b: u8) -> Bool { a % 4 < b % 4 }

// The child in from..to whose item a stable sort puts first if it's kept, or else last.
fn sorted_winner(items: [u8?], fate: Fate, from: Int, to: Int) -> Int? {
  var ranked = List<(u8, Int)>()
  for child in from..to {
    if items[child] is some(item) { ranked.push((item % 4, child)) }
  }

  (try if fate is :kept { ranked.min() } else { ranked.max() }).1
}

test "the winners are the ends of a stable sort" (fate: Fate, changes: List<(Child, u8?)>) {
  order = Order<u8> { before: by_last_bits }
  var tournament = Tournament<u8>.new(), items = List<u8?>.filled(fanout, none)
  for (changed, item) in changes {
    was = tournament.winner()
    items[changed] = item
    is_new = tournament.set(changed, item, fate, order)
    expect tournament.winner() == sorted_winner(items, fate, 0, fanout)
    expect is_new == (was == changed or tournament.winner() == changed)
    for child in 0..fanout {
      (from, to) = if fate is :kept { (0, child) } else { (child + 1, fanout) }
      expect tournament.winner_beside(child, fate, order) == sorted_winner(items, fate, from, to)
      expect tournament.item(child) == items[child]
    }

    if fate is :kept and tournament.winner() is some(winner) and items[winner] is some(least) {
      ties = tournament.ties(least, order)
      for child, other in items {
        expect ((ties >> child) & 1) == u64(other is some(rival) and rival % 4 == least % 4)
      }
    }
  }
}

// Each of 0, 1 and 2 comes before the next, in a circle.
fn in_a_circle(a: u8, b: u8) -> Bool { (a % 3 + 1) % 3 == b % 3 }

test "a new winner is reported, even if the order isn't valid" {
  order = Order<u8> { before: in_a_circle }
  var tournament = Tournament<u8>.new()
  for child in 0..3 { _ = tournament.set(child, u8(child), :kept, order) }
  expect tournament.winner() == 2
  expect tournament.set(0, none, :kept, order)
  expect tournament.winner() == 1
}
