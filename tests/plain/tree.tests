import ../../internal/steps { Action }

// An edit's first number picks a position.
type Edit = insert(u8, Action<u8>) | remove(u8) | set_fate(u8, Fate)

// Many items tie under this order, and can still be told apart.
fn by_last_bits(a: u8, b: u8) -> Bool { a % 4 < b % 4 }

fn order() -> Order<u8> { Order { before: by_last_bits } }

// Makes the same edits to a tree and to a list. Each step is labeled with the number of its edit.
fn build(edits: [Edit]) -> (Tree<u8, Int>, List<Step<u8, Int>>) {
  var tree = Tree<u8, Int> {}, list = List<Step<u8, Int>>()
  for label, change in edits {
    match change {
      :insert(pick, action) => {
        at = Int(pick) % (list.size + 1)
        tree.insert(at, Step { label, action }, order())
        list.insert(at, Step { label, action })
      }
      :remove(pick) => if not list.is_empty() {
        at = Int(pick) % list.size
        expect tree.remove(at, order()) == list.remove(at)
      }
      :set_fate(pick, fate) => {
        at = Int(pick) % (list.size + 1)
        if list.get(at)?.action is some(:insertion(item, _)) {
          tree.set_fate(at, fate, order())
          list[at].action = :insertion(item, fate)
        }
      }
    }
  }

  (tree, list)
}

// Measures a tree without trusting its stored heights, and expects every node to be in balance.
fn measured_height(tree: Tree<u8, Int>) -> Int {
  node = tree.root else return 0
  (left, right) = (measured_height(node.left), measured_height(node.right))
  expect (left - right).abs() <= 1
  max(left, right) + 1
}

test "a tree holds the same steps as a list, and stays in balance" (edits: List<Edit>) {
  (tree, list) = build(edits)
  expect tree.size() == list.size
  for at, step in list { expect tree.step(at) == step }
  expect measured_height(tree) == tree.height()
}

test "a tree stays in balance when every edit is at the front, the middle or the end" {
  (grow_at, shrink_at) = (each(0..=2), each(0..=2))
  var tree = Tree<u8, Int> {}
  for label in 0..1000 {
    tree.insert(tree.size() * grow_at / 2, Step { label, action: :removal }, order())
  }

  expect measured_height(tree) <= 14
  for _ in 0..900 { _ = tree.remove((tree.size() - 1) * shrink_at / 2, order()) }

  expect measured_height(tree) <= 9
}

test "partition_point counts the steps that pass" {
  var tree = Tree<u8, Int> {}
  for label in 0..20 {
    tree.insert(label, Step { label, action: :removal }, order())
  }

  for limit in 0..=20 { expect tree.partition_point(label => label < limit) == limit }
}

test "the bridges on either side of each gap are those that a scan finds" (edits: List<Edit>) {
  (tree, list) = build(edits)
  var bridges = List<Int>()
  for gap in 0..=list.size {
    inserted = list[..gap].count(step => step.action is :insertion(_, :removed))
    if inserted <= list[..gap].count(step => step.action is :removal) { bridges.push(gap) }
  }

  for gap in 0..=list.size {
    expect tree.last_bridge(gap) == bridges.filter(bridge => bridge <= gap).last()
    expect tree.first_bridge(gap) == bridges.filter(bridge => bridge >= gap).first()
  }
}

test "each range's picks are the ends of a stable sort" (edits: List<Edit>, from: u8) {
  (tree, list) = build(edits)
  start = Int(from) % (list.size + 1)
  var kept = List<Pick<u8>>(), removed = List<Pick<u8>>()
  for at in start..list.size {
    if list[at].action is :insertion(item, fate) {
      edit picks = if fate is :kept { kept } else { removed }
      picks.push(Pick { at, item })
      picks.sort_by(pick => pick.item.value % 4)
    }

    expect tree.pick(:kept, start, at + 1, order()) == kept.first()
    expect tree.pick(:removed, start, at + 1, order()) == removed.last()
  }
}
