import pruning { Node, Price, Sequence, Stage }
import random
import ./samples { Losses, random_tree, seven_nodes, tree_of }
import ./weakest_link

test "each stage has its price, its loss, its leaves and what collapsed" {
  expect Sequence(seven_nodes()).stages == [
    Stage { price: Price(0), loss: 32, leaf_count: 4, collapsed: [] },
    Stage { price: Price(2), loss: 34, leaf_count: 3, collapsed: [1] },
    Stage { price: Price(6), loss: 40, leaf_count: 2, collapsed: [2] },
    Stage { price: Price(20), loss: 60, leaf_count: 1, collapsed: [0] },
  ]
}

test "branches that tie collapse together, though their fractions are written differently" {
  // Node 1 gains 3 for one extra leaf, and node 2 gains 6 for two.
  stages = Sequence(tree_of([none, 0, 0, 1, 1, 2, 2, 2], [99, 5, 9, 1, 1, 1, 1, 1])).stages
  expect stages[1] == Stage { price: Price(3), loss: 14, leaf_count: 2, collapsed: [1, 2] }
}

test "branches whose prices are the same float don't collapse together" {
  gain = 1 << 60
  nodes = tree_of([none, 0, 0, 1, 1, 2, 2], [Int.max_value(), gain + 1, gain, 0, 0, 0, 0])
  expect Sequence(nodes).stages.map(stage => stage.collapsed) == [[], [2], [1], [0]]
}

test "splits that gain nothing go at price 0" {
  expect Sequence(tree_of([none, 0, 0], [each(1, 2), 1, 1])).stages.map(stage => stage.collapsed)
    == [[0]]
}

test "the sequence ends below the root if the root's only child loses less" {
  expect Sequence(tree_of([none, 0, 1, 1], [10, 8, 1, 1])).stages.last()
    == Stage { price: Price(6), loss: 8, leaf_count: 1, collapsed: [1] }
}

fn expect_same_as_model(nodes: [Node]) {
  sequence = Sequence(nodes)
  steps = weakest_link.collapse_one_by_one(nodes)
  expect sequence.stages == steps.map(step => step.stage)
  for step in steps { expect sequence.at(step.stage.price).leaves == step.leaves }
}

test "the stages are those of collapsing the weakest link again and again" (
  seed: Int,
  kind: Losses,
) {
  var rng = random.new(seed)
  expect_same_as_model(random_tree(edit rng, 60, kind))
}

test "so they are for every shape of five nodes, with losses of 0, 1 or 3" {
  parents: List<Int?> = [none, 0, each(0..2), each(0..3), each(0..4)]
  for code in 0..243 {
    losses = List.filled_by(5, id => [0, 1, 3][code / 3.pow(id) % 3])
    expect_same_as_model(tree_of(parents, losses))
  }
}
