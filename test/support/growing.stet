// Grows the large trees that the scripts time.

import pruning { Node }
import random

// A fern is a long spine, where each node also has a small branch of two leaves.
pub type Shape = balanced | comb | fern | line | star | bushy

// A node's children are taken in the order of their numbers, so a fern's small branch comes before
// the rest of its spine in one of these, and after it in the other.
pub type Numbering = root_first | root_last

fn parent_of(id: Int, shape: Shape, edit rng: random.Rng) -> Int {
  match shape {
    :balanced => (id - 1) / 2
    :comb => (id - 1) / 2 * 2
    :fern => (id - 1) / 4 * 4 + if id % 4 >= 2 { 1 } else { 0 }
    :line => id - 1
    :star => 0
    :bushy => rng.below(id)
  }
}

// Splits gain more the nearer they are to the root, so that most get a stage of their own.
pub fn grow(size: Size, shape: Shape, numbering: Numbering, edit rng: random.Rng) -> List<Node> {
  var nodes: List<Node> = [Node { parent: none, loss: 0 }]
  for id in 1..size {
    nodes.push(Node { parent: parent_of(id, shape, edit rng), loss: 0 })
  }

  for id in reverse 1..size {
    nodes[id].loss += 10 * (size - id) + rng.below(100)
    if nodes[id].parent is some(parent) { nodes[parent].loss += nodes[id].loss }
  }

  nodes[0].loss += 100 * size
  match numbering {
    :root_first => nodes
    :root_last =>
      nodes.reversed().map(node => Node { ..node, parent: node.parent.map(id => size - 1 - id) })
  }
}
