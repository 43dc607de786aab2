import ./steps { Action }

// An edit's first number picks a position.
type Edit = insert(u8, Action<u8>) | remove(u8)

// Makes the same edits to a tree and to a list. Each step is labeled with the number of its edit.
fn build(edits: [Edit]) -> (Tree<u8, Int>, List<Step<u8, Int>>) {
  var tree = Tree<u8, Int> {}, list = List<Step<u8, Int>>()
  for label, change in edits {
    match change {
      :insert(pick, action) => {
        at = Int(pick) % (list.size + 1)
        tree.insert(at, Step { label, action })
        list.insert(at, Step { label, action })
      }
      :remove(pick) => if not list.is_empty() {
        at = Int(pick) % list.size
        expect tree.remove(at) == list.remove(at)
      }
    }
  }

  (tree, list)
}

// Measures a tree without trusting its stored heights, and expects every node to be in balance.
fn measured_height(tree: Tree<u8, Int>) -> Int {
  node = tree.root else return 0
  (left, right) = (measured_height(node.left), measured_height(node.right))
  expect (left - right).abs() <= 1
  max(left, right) + 1
}

test "a tree holds the same steps as a list, and stays in balance" (edits: List<Edit>) {
  (tree, list) = build(edits)
  expect tree.size() == list.size
  for at, step in list { expect tree.step(at) == step }
  expect measured_height(tree) == tree.height()
}

test "a tree stays in balance when every edit is at the front, the middle or the end" {
  (grow_at, shrink_at) = (each(0..=2), each(0..=2))
  var tree = Tree<u8, Int> {}
  for label in 0..1000 {
    tree.insert(tree.size() * grow_at / 2, Step { label, action: :removal })
  }

  expect measured_height(tree) <= 14
  for _ in 0..900 { _ = tree.remove((tree.size() - 1) * shrink_at / 2) }
  expect measured_height(tree) <= 9
}

test "partition_point counts the steps that pass" {
  var tree = Tree<u8, Int> {}
  for label in 0..20 { tree.insert(label, Step { label, action: :removal }) }
  for limit in 0..=20 { expect tree.partition_point(label => label < limit) == limit }
}

test "the bridges on either side of each gap are those that a scan finds" (edits: List<Edit>) {
  (tree, list) = build(edits)
  var bridges = List<Int>()
  for gap in 0..=list.size {
    inserted = list[..gap].count(step => step.action is :insertion(_, :removed))
    if inserted <= list[..gap].count(step => step.action is :removal) { bridges.push(gap) }
  }

  for gap in 0..=list.size {
    expect tree.last_bridge(gap) == bridges.filter(bridge => bridge <= gap).last()
    expect tree.first_bridge(gap) == bridges.filter(bridge => bridge >= gap).first()
  }
}
