import pruning { Node, Price, Pruning, Sequence }
import random
import ./exhaustive { every_pruning, kept_nodes }
import ./samples { Losses, random_tree, seven_nodes, tree_of }

test "a branch goes at exactly its price" {
  sequence = Sequence(seven_nodes())
  expect sequence.at(Price(1_999_999, 1_000_000)).leaves == [3, 4, 5, 6]
  expect sequence.at(Price(2)) == Pruning {
    roles: [:split, :leaf, :split, :removed, :removed, :leaf, :leaf],
    leaves: [1, 5, 6],
    loss: 34,
  }

  expect sequence.at(Price(6)).leaves == [1, 2]
  expect sequence.at(Price(i128.max_value())).leaves == [0]
  expect sequence.collapse_price(2) == Price(6)
}

test "a tree of one node is its own pruning" {
  expect Sequence(tree_of([none], [-5])).at(Price(each(0, 9)))
    == Pruning { roles: [:leaf], leaves: [0], loss: -5 }
}

test "a line of only children that gains overall stays split, though its first split loses" {
  sequence = Sequence(tree_of([none, 0, 1, 2, 2], [10, 12, 8, 1, 1]))
  expect List.filled_by(5, id => sequence.collapse_price(id))
    == [none, none, Price(6), Price(0), Price(0)]
  expect sequence.stages.map(stage => stage.price) == [Price(0), Price(6)]
  expect sequence.at(Price(i128.max_value()))
    == Pruning { roles: [:split, :split, :leaf, :removed, :removed], leaves: [2], loss: 8 }
}

test "the node count is that of the whole tree, however much is pruned" {
  expect Sequence(seven_nodes()).node_count() == 7
  expect Sequence(tree_of([none, 0, 0], [1, 1, 1])).node_count() == 3
}

test "nodes that aren't a tree are refused" {
  expect Sequence([]) fails :empty
  expect Sequence(tree_of([1, 0], [1, 1])) fails :cycle_above(0)
}

// Each collapse price, a little less and a little more, in increasing order.
fn prices_to_try(sequence: Sequence, size: Size) -> List<Price> {
  var prices: List<Price> = [Price(0), Price(1 << 62)]
  for id in 0..size {
    price = sequence.collapse_price(id) else continue
    for nudge in [-1, 0, 1] {
      numerator = price.numerator * 1000 + nudge
      if numerator >= 0 {
        prices.push_unique(Price(numerator, price.denominator * 1000))
      }
    }
  }

  prices.sort_with((a, b) => a.is_below(b))
  prices
}

test "the pruning at a price is the smallest of the cheapest" (seed: Int, kind: Losses) {
  var rng = random.new(seed)
  nodes = random_tree(edit rng, 14, kind)
  rivals = every_pruning(nodes)

  sequence = Sequence(nodes)
  for price in prices_to_try(sequence, nodes.size) {
    best = rivals.min_by(rival => {
      cost = rival.loss * price.denominator + price.numerator * rival.leaves.size
      (cost, kept_nodes(rival))
    })

    expect best == sequence.at(price)
  }
}

test "raising the price never brings a node back" (seed: Int, kind: Losses) {
  var rng = random.new(seed)
  nodes = random_tree(edit rng, 60, kind)
  sequence = Sequence(nodes)
  var gone = Set<Int>()
  for price in prices_to_try(sequence, nodes.size) {
    for id, role in sequence.at(price).roles {
      if role is :removed { gone.add(id) } else { expect not gone.has(id) }
    }
  }
}
