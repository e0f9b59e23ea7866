import pruning { Price, Sequence, ValidationError }
import random
import ./samples { Losses, random_losses, random_tree, seven_nodes, tree_of }
import ./weakest_link

const held_out = [70, 21, 25, 12, 13, 10, 11]

test "each stage's validation loss is the sum over its leaves" {
  expect Sequence(seven_nodes()).validation_losses(held_out) == [46, 42, 46, 70]
}

fn chosen_leaves(margin: Int) -> List<Size> {
  Sequence(seven_nodes()).choose(held_out, margin).pruning.leaves
}

test chosen_leaves {
  0               => [1, 5, 6]
  3               => [1, 5, 6]
  4               => [1, 2]
  27              => [1, 2]
  28              => [0]
  Int.max_value() => [0]
}

test "with no margin given, a smaller tree that's worse by 1 isn't picked" {
  sequence = Sequence(seven_nodes())
  losses = [5, 9, 9, 1, 1, 1, 1]
  expect sequence.validation_losses(losses) == [4, 11, 18, 5]
  expect sequence.choose(losses).stage == 0
  expect sequence.choose(losses, margin: 1).stage == 3
}

test "a tie in validation goes to the smaller tree, even past a worse one" {
  sequence = Sequence(seven_nodes())
  losses = [4, 9, 9, 1, 1, 1, 1]
  expect sequence.validation_losses(losses) == [4, 11, 18, 4]
  expect sequence.choose(losses).stage == 3
}

test "a split that gains nothing in training isn't picked, however well it validates" {
  sequence = Sequence(tree_of([none, 0, 0], [10, 5, 5]))
  choice = sequence.choose([100, 0, 0])
  expect sequence.stages.size == 1
  expect choice.pruning.leaves == [0] and choice.validation_loss == 100
}

test "every loss may be negative" {
  sequence = Sequence(tree_of([none, 0, 0, 1, 1], [-10, -12, -6, -7, -8]))
  expect sequence.stages.map(stage => stage.price) == [Price(0), Price(3), Price(8)]
  expect sequence.stages.map(stage => stage.loss) == [-21, -18, -10]

  losses = [-9, -7, -5, -3, -3]
  expect sequence.validation_losses(losses) == [-11, -12, -9]
  expect sequence.choose(losses, margin: 2).pruning.leaves == [1, 2]
  expect sequence.choose(losses, margin: 3).pruning.leaves == [0]
}

test "a negative margin, or the wrong number of losses, is refused" {
  sequence = Sequence(seven_nodes())
  losses = List.filled(each(0, 6, 8), 1)
  expect sequence.choose(held_out, -1) fails :negative_margin
  expect sequence.choose(losses) fails :not_one_loss_per_node
  expect sequence.validation_losses(losses) fails :not_one_loss_per_node
  expect "{ValidationError.negative_margin}" == "a margin can't be negative"
  expect "{ValidationError.not_one_loss_per_node}"
    == "there has to be one validation loss for each node"
}

test "a negative margin is named before the wrong number of losses" {
  expect Sequence(seven_nodes()).choose([1, 1], -1) fails :negative_margin
}

test "the choice has the fewest leaves of those within the margin" (seed: Int, kind: Losses) {
  var rng = random.new(seed)
  nodes = random_tree(edit rng, 40, :nested)
  losses = random_losses(edit rng, nodes.size, kind)
  margin = rng.below(8)

  steps = weakest_link.collapse_one_by_one(nodes)
  totals = steps.map(step => step.leaves.sum(id => i128(losses[id])))
  smallest = List
    .filled_by(steps.size, at => at)
    .filter(at => totals.all(other => totals[at] <= other + margin))
    .min_by(at => steps[at].leaves.size)

  sequence = Sequence(nodes)
  choice = sequence.choose(losses, margin)
  expect sequence.validation_losses(losses) == totals
  expect smallest == choice.stage
  expect choice.pruning.leaves == steps[choice.stage].leaves
  expect choice.validation_loss == totals[choice.stage]
}
