import ./internal/steps { Action }

// A move's first number picks a position.
type Move = insert(u8, Action<u8>) | remove(u8) | flip(u8) | split_and_join(u8)

// Many items tie under this order, and can still be told apart.
fn by_last_bits(a: u8, b: u8) -> Bool { a % 4 < b % 4 }

fn order() -> Order<u8> { Order { before: by_last_bits } }

// A leaf, and a list that gets the same edits.
type Harness {
  leaf: Leaf<u8, Int> = Leaf.new(0),
  list: List<Step<u8, Id<Int>>> = [],
  serial: Int = 0,
}

fn Harness.levels(self) -> List<Int> {
  List.filled_by(@list.size + 1, gap => @list[..gap].sum(step => step.rise()))
}

// The slots in from..to whose items have this fate, in the order that they'd be removed.
fn Harness.ranked(self, fate: Fate, from: Int, to: Int) -> List<Int> {
  var found = List<(u8, Int)>()
  for slot in from..to {
    if @list[slot].action is :insertion(item, own) and own == fate {
      found.push((item.value % 4, slot))
    }
  }

  found.sorted().map(pair => pair.1)
}

fn Harness.closest_id(self, fate: Fate) -> Id<Int>? { @leaf.ids.get(try @leaf.pick(fate)) }

// Returns none if the edit doesn't apply, or reports no effect.
fn Harness.apply(edit self, change: Move) -> Effect? {
  match change {
    :insert(pick, action) => {
      if @list.size == leaf_capacity { return none }
      (gap, id) = (Int(pick) % (@list.size + 1), Id.new(0, @serial))
      @serial += 1
      @list.insert(gap, Step { label: id, action })
      :insertion(item, fate) = action else return @leaf.apply(gap, :add_removal(id), order())
      @leaf.apply(gap, :add_insertion(Entry { id, item: item.value }, fate), order())
    }
    :remove(pick) => {
      if pick >= @list.size { return none }
      @list.remove(pick)
      @leaf.apply(pick, :remove, order())
    }
    :flip(pick) => {
      slot = Int(pick) % (@list.size + 1)
      some(:insertion(item, was)) = @list.get(slot)?.action else return none
      fate: Fate = if was is :kept { :removed } else { :kept }
      @list[slot].action = :insertion(item, fate)
      @leaf.apply(slot, :set_fate(fate), order())
    }
    :split_and_join(pick) => {
      gap = Int(pick) % (@list.size + 1)
      later = @leaf.split_off(gap, order())
      Harness { leaf: later, list: copy @list[gap..] }.compare()
      @leaf.append(later, order())
      none
    }
  }
}

fn Harness.check(edit self, change: Move) {
  was = copy self
  if @apply(change) is some(effect) {
    expect @leaf.lowest == was.leaf.lowest + effect.rise * Int(effect.moves_lowest)
    expect effect == Effect {
      rise: @leaf.rise() - was.leaf.rise(),
      moves_lowest: @leaf.lowest != was.leaf.lowest,
      has_new_least: @closest_id(:kept) != was.closest_id(:kept),
      has_new_greatest: @closest_id(:removed) != was.closest_id(:removed),
      is_unbalanced: change is not :flip(_) and (@list.size <= 15 or @list.size == 63),
    }
  }

  @compare()
}

fn Harness.compare(self) {
  levels = @levels()
  expect @leaf.size() == @list.size
  expect @leaf.rise() == levels.last() and @leaf.lowest == levels.min()
  for slot, step in @list {
    expect @leaf.ids.get(slot) == step.label
    match step.action {
      :insertion(item, fate) => expect @leaf.fate(slot) == fate and @leaf.item(slot) == item.value
      :removal => expect @leaf.fate(slot) is none
    }
  }

  for gap in 0..levels.size {
    later = levels[gap..].find(@leaf.lowest).map(distance => gap + distance)
    expect @leaf.nearest_low(:later, gap) == later
    expect @leaf.nearest_low(:earlier, gap) == levels[..gap + 1].find_last(@leaf.lowest)
    expect @leaf.pick_beside(:kept, gap, order()) == @ranked(:kept, 0, gap).first()
    expect @leaf.pick_beside(:removed, gap, order()) == @ranked(:removed, gap, @list.size).last()
  }

  var kept = List<Entry<u8, Int>>()
  @leaf.collect_kept(edit kept)
  expect kept == @ranked(:kept, 0, @list.size).map(slot => @leaf.entry(slot))
}

test "a leaf agrees with a list, and reports each edit's effect" (edits: List<Move>) {
  var harness = Harness {}
  for change in edits { harness.check(change) }
}

test "a leaf can be filled with one kind of step, and emptied" {
  item = Frozen.of(u8(7))
  action: Action<u8> = each(:removal, :insertion(item, :kept), :insertion(item, :removed))
  var harness = Harness {}
  for size in 0..leaf_capacity { harness.check(:insert(u8(size * size % 251), action)) }
  harness.check(:flip(u8(leaf_capacity - 1)))
  for size in reverse 0..leaf_capacity { harness.check(:remove(u8(size * (size % 2)))) }
  expect harness.leaf.size() == 0
}
