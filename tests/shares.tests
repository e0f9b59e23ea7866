import big { Integer }
import pruning { Node, Price, Pruning, RootLossError, Sequence, Share }
import random
import ./exhaustive { every_pruning, kept_nodes }
import ./samples { Losses, random_tree, seven_nodes, tree_of }

fn leaves_and_loss(sequence: Sequence, share: Share) -> (List<Size>, i128) {
  pruning = sequence.at_share(share)
  (pruning.leaves, pruning.loss)
}

test "each stage has its share, which gets its pruning back" {
  sequence = Sequence(seven_nodes())
  shares = sequence.stage_shares()
  expect "{shares}" == "[0, 1/30, 1/10, 1/3]"
  expect shares.map(share => sequence.at_share(share).leaves)
    == [[3, 4, 5, 6], [1, 5, 6], [1, 2], [0]]
}

test "a share between stages gets the pruning at its price" {
  sequence = Sequence(seven_nodes())
  expect leaves_and_loss(sequence, Share(1, 100)) == ([3, 4, 5, 6], 32)
  expect leaves_and_loss(sequence, Share(1, 20)) == ([1, 5, 6], 34)
  expect leaves_and_loss(sequence, Share(5, 2)) == ([0], 60)
  expect sequence.at_share(Share(1, 20)) == sequence.at(Price(3))
}

test "a share on a boundary gets the smaller tree" {
  sequence = Sequence(seven_nodes())
  expect leaves_and_loss(sequence, Share(10, 100)) == ([1, 2], 40)
  expect sequence.at_share(Share(99, 1000)).leaves == [1, 5, 6]
}

test "shares don't change with the units of loss" {
  sequence = Sequence(seven_nodes().map(node => Node { ..node, loss: node.loss * 1000 }))
  expect "{sequence.stage_shares()}" == "[0, 1/30, 1/10, 1/3]"
  expect leaves_and_loss(sequence, Share(1, 20)) == ([1, 5, 6], 34_000)
}

test "the root may come last" {
  sequence = Sequence(tree_of([3, 3, 3, none], [3, 4, 6, 20]))
  expect "{sequence.stage_shares()}" == "[0, 7/40]"
  expect sequence.at_share(Share(17, 100)).leaves == [0, 1, 2]
  expect sequence.at_share(Share(7, 40)).leaves == [3]
}

test "a share is of the root's loss, even if the sequence ends at its only child" {
  sequence = Sequence(tree_of([none, 0, 1, 1], [20, 12, 4, 2]))
  expect "{sequence.stage_shares()}" == "[0, 3/10]"
  expect sequence.at_share(Share(1, 4)).leaves == [2, 3]
  expect leaves_and_loss(sequence, each(Share(3, 10), Share(1))) == ([1], 12)
}

test "a lone root is its own pruning" {
  sequence = Sequence(tree_of([none], [5]))
  expect "{sequence.stage_shares()}" == "[0]"
  expect sequence.at_share(Share(1, 2)).leaves == [0]
}

test "a share's price needn't fit in a Price" {
  sequence = Sequence(seven_nodes())
  most = i128.max_value()
  expect sequence.at_share(Share(most)).leaves == [0]
  expect sequence.at_share(Share(1, most)).leaves == [3, 4, 5, 6]

  // These are a hair below and above 1/10.
  expect sequence.at_share(Share(most / 10, most)).leaves == [1, 5, 6]
  expect sequence.at_share(Share(most / 10 + 1, most)).leaves == [1, 2]
}

test "a stage's share may have a denominator that's too large for an Int" {
  most = Int.max_value()
  sequence = Sequence(tree_of([none, 0, 0, 0], [most, most - 1, 0, 0]))
  shares = sequence.stage_shares()
  expect "{shares}" == "[0, 1/18446744073709551614]"
  expect shares.map(share => sequence.at_share(share).leaves) == [[1, 2, 3], [0]]
}

test "if the root's loss is 0, every share is price 0, so only a price gets a later stage" {
  sequence = Sequence(tree_of([none, 0, 0], each([0, -1, -2], [0, -5, -5])))
  expect sequence.at_share(Share(each(0, 1, 1000))).leaves == [1, 2]
  expect sequence.stage_shares() fails :zero_root_loss
  expect sequence.at(Price(10)).leaves == [0]
  expect "{RootLossError.zero_root_loss}"
    == "the root's loss is 0, so no share of it is a price above 0"
}

test "if the root's loss is negative, just share 0 is a price, so only a price gets a later stage" {
  sequence = Sequence(tree_of([none, 0, 0], each([-10, -6, -7], [-10, -20, -20])))
  expect sequence.at_share(Share(0)).leaves == [1, 2]
  expect sequence.at_share(Share(1, 100)) fails :negative_root_loss
  expect sequence.stage_shares() fails :negative_root_loss
  expect sequence.at(Price(30)).leaves == [0]
  expect "{RootLossError.negative_root_loss}"
    == "the root's loss is negative, so no share of it is a price above 0"
}

test "an only stage has share 0, whatever the root's loss is" {
  sequence = Sequence(tree_of([none, 0, 0], [each(0, -5), 0, 0]))
  expect sequence.stage_shares() == [Share(0)]
  expect sequence.at_share(Share(0)).leaves == [0]
}

fn root_loss_of(nodes: [Node]) -> Int {
  root = nodes.first_where(node => node.parent is none) else panic("a tree has a root")
  root.loss
}

// The ends of the range, and the share of each stage's price, with a little less and a little more.
fn shares_to_try(sequence: Sequence, root_loss: Int) -> List<Share> {
  var tried: List<Share> = [Share(0), Share(1, i128.max_value()), Share(i128.max_value())]
  if root_loss <= 0 { return tried }
  for stage in sequence.stages[1..] {
    for nudge in [-1, 0, 1] {
      tried.push(
        Share(
          (stage.price.numerator << 50) + nudge,
          (i128(stage.price.denominator) * root_loss) << 50,
        )
      )
    }
  }

  tried
}

// This is multiplied by the share's denominator.
fn cost_of(pruning: Pruning, share: Share, root_loss: Int) -> Integer {
  price = Integer.from_i128(share.numerator).mul_int(root_loss)
  Integer.from_i128(pruning.loss)
    .mul(Integer.from_i128(share.denominator))
    .add(price.mul_int(pruning.leaves.size))
}

test "the pruning at a share is the smallest of the cheapest" (seed: Int, kind: Losses) {
  var rng = random.new(seed)
  nodes = random_tree(edit rng, 14, kind)
  root_loss = root_loss_of(nodes)
  rivals = every_pruning(nodes)

  sequence = Sequence(nodes)
  for share in shares_to_try(sequence, root_loss) {
    if share.numerator > 0 and root_loss < 0 {
      expect sequence.at_share(share) fails :negative_root_loss
      continue
    }

    found = sequence.at_share(share)
    expect rivals.has(found)
    for rival in rivals.filter(rival => rival != found) {
      order = cost_of(found, share, root_loss).compare(cost_of(rival, share, root_loss))
      expect order < 0 or (order == 0 and kept_nodes(found) < kept_nodes(rival))
    }
  }
}

test "a stage's share is its price over the root's loss, and gets its pruning back" (
  seed: Int,
  kind: Losses,
) {
  var rng = random.new(seed)
  nodes = random_tree(edit rng, 60, kind)
  root_loss = root_loss_of(nodes)
  sequence = Sequence(nodes)
  if root_loss <= 0 and sequence.stages.size > 1 {
    if root_loss < 0 {
      expect sequence.stage_shares() fails :negative_root_loss
    } else {
      expect sequence.stage_shares() fails :zero_root_loss
    }

    return
  }

  shares = sequence.stage_shares()
  expect shares.size == sequence.stages.size
  for at, stage in sequence.stages {
    price = Integer.from_i128(shares[at].numerator).mul_int(root_loss)
    expect price.mul_int(stage.price.denominator)
      == Integer.from_i128(stage.price.numerator).mul(Integer.from_i128(shares[at].denominator))
    expect sequence.at_share(shares[at]) == sequence.at(stage.price)
  }
}
