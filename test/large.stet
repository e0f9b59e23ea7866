// Runs trees of a million nodes through the package, in the shapes that are slowest for it and for
// the textbook loop.

import pruning { Node, Price, Sequence }
import random

const size = 1_000_001

type Shape = balanced | comb | line | star | bushy

fn parent_of(id: Int, shape: Shape, edit rng: random.Rng) -> Int {
  match shape {
    :balanced => (id - 1) / 2
    :comb => (id - 1) / 2 * 2
    :line => id - 1
    :star => 0
    :bushy => rng.below(id)
  }
}

// Splits gain more the nearer they are to the root, so that most get a stage of their own.
fn grow(shape: Shape, edit rng: random.Rng) -> List<Node> {
  var nodes: List<Node> = [Node { parent: none, loss: 0 }]
  for id in 1..size {
    nodes.push(Node { parent: parent_of(id, shape, edit rng), loss: 0 })
  }

  for id in reverse 1..size {
    nodes[id].loss += 10 * (size - id) + rng.below(100)
    if nodes[id].parent is some(parent) { nodes[parent].loss += nodes[id].loss }
  }

  nodes[0].loss += 100 * size
  nodes
}

// Each stage has to match the pruning at its price, and cost the same there as the one before.
fn check(sequence: Sequence, at: Size) {
  stage = sequence.stages[at]
  pruning = sequence.at(stage.price)
  if pruning.loss != stage.loss or pruning.leaves.size != stage.leaf_count {
    panic("stage {at} isn't the pruning at its price")
  }

  if at == 0 { return }
  before = sequence.stages[at - 1]
  if Price(stage.loss - before.loss, before.leaf_count - stage.leaf_count) != stage.price {
    panic("stage {at} doesn't start where it ties with the one before")
  }
}

fn main() {
  var rng = random.new(1)
  for shape in Shape.all {
    nodes = grow(shape, edit rng)
    held_out = nodes.map(node => node.loss + rng.below(10 * size))

    start = Clock.monotonic()
    sequence = Sequence(nodes)
    built = Clock.monotonic()
    choice = sequence.choose(held_out, 1000)
    chosen = Clock.monotonic()

    count = sequence.stages.size
    for at in [0, count / 3, choice.stage, count - 1] { check(sequence, at) }
    if sequence.stages[count - 1].leaf_count != 1 { panic("the last stage has several leaves") }
    if choice.validation_loss != choice.pruning.leaves.sum(id => i128(held_out[id])) {
      panic("the choice's validation loss isn't that of its leaves")
    }

    Console.print(
      "{shape.name}: {count} stages in {built - start}, and a choice in {chosen - built}"
    )
  }
}
