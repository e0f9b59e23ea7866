// Trees and folds that several files of tests use.

import pruning { Fold, Node, Sequence }
import random

// A tree of seven nodes, whose branches collapse at 2, 6 and 20.
//
//            0: 60
//        1: 20     2: 20
//      3: 8 4: 10  5: 7 6: 7
pub fn seven_nodes() -> List<Node> { tree_of([none, 0, 0, 1, 1, 2, 2], [60, 20, 20, 8, 10, 7, 7]) }

pub fn tree_of(parents: [Int?], losses: [Int]) -> List<Node> {
  List.filled_by(parents.size, id => Node { parent: parents[id], loss: losses[id] })
}

pub fn fold(nodes: [Node], training_rows: Int, held_out_rows: Int, losses: [Int]) -> Fold {
  Fold { sequence: Sequence(nodes), training_rows, held_out_rows, held_out_losses: losses }
}

// Folds for `seven_nodes`, as if that was grown on 90 rows.
pub fn three_folds() -> List<Fold> {
  [
    fold(tree_of([none, 0, 0, 1, 1, 2, 2], [40, 14, 13, 6, 7, 4, 5]), 60, 30, [
      22, 8, 7, 4, 5, 3, 3,
    ]),
    fold(tree_of([none, 0, 0, 1, 1], [40, 14, 12, 5, 6]), 60, 30, [20, 9, 5, 3, 3]),
    fold(tree_of([none, 0, 0], [40, 13, 14]), 60, 30, [21, 9, 9]),
  ]
}

// How the losses of a random tree are drawn.
pub type Losses = nested | tiny | extreme

// Returns a tree of up to `max_size` nodes, which are numbered in a random order.
pub fn random_tree(edit rng: random.Rng, max_size: Size, kind: Losses) -> List<Node> {
  size = 1 + rng.below(max_size)
  reach = 1 + rng.below(size)  // A short reach makes a deep tree.
  var parents: List<Int?> = [none]
  while parents.size < size {
    parent = parents.size - 1 - rng.below(min(reach, parents.size))
    for _ in 0..min(1 + rng.below(3), size - parents.size) { parents.push(parent) }
  }

  var losses = random_losses(edit rng, size, kind)
  if kind is :nested {
    for id in reverse 1..size {
      if parents[id] is some(parent) { losses[parent] += losses[id] }
    }
  }

  var ids = List.filled_by(size, id => id)
  rng.shuffle(edit ids)
  var nodes = List.filled(size, Node { parent: none, loss: 0 })
  for at, id in ids {
    nodes[id] = Node { parent: parents[at].map(old_id => ids[old_id]), loss: losses[at] }
  }

  nodes
}

// Each kind has few values, so that ties and near ties are common.
pub fn random_losses(edit rng: random.Rng, size: Size, kind: Losses) -> List<Int> {
  var losses = List<Int>()
  for _ in 0..size {
    losses.push(match kind {
      :nested => rng.below(7)
      :tiny => rng.below(9) - 5
      :extreme => [Int.min_value(), -1, Int.max_value() - 2][rng.below(3)] + rng.below(3)
    })
  }

  losses
}
