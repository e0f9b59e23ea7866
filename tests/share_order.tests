import pruning { Sequence, Share }
import ./samples { seven_nodes, tree_of }

// Each share has to be below every later one, and not below itself or an earlier one.
fn expect_rising(shares: [Share]) {
  for at, share in shares {
    for other_at, other in shares { expect share.is_below(other) == (at < other_at) }
  }
}

test "a smaller share is below a larger one, and not the other way round" {
  expect_rising([Share(0), Share(1, 100), Share(1, 30), Share(1, 10), Share(1), Share(5, 2)])
}

test "neither of two equal shares is below the other" {
  expect not Share(10, 100).is_below(Share(1, 10))
  expect not Share(1, 10).is_below(Share(10, 100))
}

test "a setting finds its line among the stages' shares" {
  sequence = Sequence(seven_nodes())
  setting = Share(1, 20)
  expect sequence.stage_shares().map(share => setting.is_below(share)) == [false, false, true, true]
  expect sequence.at_share(setting) == sequence.at(sequence.stages[1].price)
  expect sequence.at_share(setting).leaves == [1, 5, 6]
}

test "stages' shares are ordered even if their cross products overflow an i128" {
  nodes = tree_of([none, 0, 0, 0, 1, 1, 1, 1], [Int.max_value(), 1, 0, 1, 0, 0, 0, 0])
  shares = Sequence(nodes).stage_shares()
  expect "{shares}" == "[0, 1/27670116110564327421, 9223372036854775805/18446744073709551614]"
  expect_rising(shares)
}

test "shares with the largest terms are told apart, even by a hair" {
  most = i128.max_value()
  expect_rising([
    Share(1, most),
    Share(most - 2, most - 1),
    Share(most - 1, most),
    Share(most, most - 1),
    Share(most - 1, most - 2),
    Share(most),
  ])
}
