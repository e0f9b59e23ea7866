test "nodes may come in any order" {
  tree = Tree([3, 3, 4, 4, none])
  expect tree.root() == 4
  expect tree.children == [[], [], [], [0, 1], [2, 3]]
  expect tree.top_down == [4, 2, 3, 0, 1]
}

test "what isn't a tree is refused, with the node that's at fault" {
  expect Tree([]) fails :empty
  expect Tree([none, each(-1, 2, Int.max_value())]) fails :unknown_parent(1)
  expect Tree([none, 0, none]) fails :second_root(2)
  expect Tree([0]) fails :cycle_above(0)
  expect Tree([none, 0, 3, 2]) fails :cycle_above(2)
  expect Tree([none, 2, 3, 2]) fails :cycle_above(1)
}

test "an unknown parent is named before a second root, and that before a cycle" {
  expect Tree([none, none, 7]) fails :unknown_parent(2)
  expect Tree([none, 2, 1, none]) fails :second_root(3)
}

test "each refusal has a message" {
  expect "{TreeError.empty}" == "a tree needs at least one node"
  expect "{TreeError.unknown_parent(3)}" == "the parent of node 3 isn't in the list"
  expect "{TreeError.second_root(3)}" == "node 3 is a second root"
  expect "{TreeError.cycle_above(3)}" == "the ancestors of node 3 form a cycle"
}

// By Cayley's formula, n numbered nodes form n^(n - 1) rooted trees.
test "of all the ways to give a few nodes parents, exactly the trees are accepted" {
  size = each(1..=5)
  choices = size + 1  // The last choice stands for no parent.
  var accepted = 0
  for code in 0..choices.pow(size) {
    digits = List.filled_by(size, id => code / choices.pow(id) % choices)
    parents = digits.map(digit => if digit == size { none } else { some(digit) })
    tree = Tree(parents) catch _ { continue }
    accepted += 1

    expect tree.top_down.sorted() == List.filled_by(size, id => Size(id))
    for at, id in tree.top_down {
      match parents[id] {
        some(parent) => expect tree.top_down[..at].has(parent)
        none => expect at == 0
      }
    }
  }

  expect accepted == size.pow(size - 1)
}
