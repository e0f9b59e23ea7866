// A price, a share and an allowance are refused by one rule.

import pruning { Allowance, Price, Sequence, Share }
import ./samples { fold, seven_nodes, three_folds, tree_of }

// A tree with one stage has no use for the allowance, but has to check it all the same.
fn cross_validate_one_stage(allowance: Allowance) {
  root = tree_of([none], [5])
  _ = Sequence(root).cross_validate(2, List.filled(2, fold(root, 1, 1, [5])), allowance)
}

fn cross_validate_four_stages(allowance: Allowance) {
  _ = Sequence(seven_nodes()).cross_validate(90, three_folds(), allowance)
}

// What a user is told who gives this fraction as a price, as a share and as an allowance.
fn refusals(numerator: Int, denominator: Int) -> List<Text> {
  var told = List<Text>()
  _ = Price(numerator, denominator) catch error { told.push("{error}") }
  _ = Share(numerator, denominator) catch error { told.push("{error}") }
  cross_validate_one_stage(Allowance { numerator, denominator }) catch error {
    told.push("{error}")
  }

  told
}

test "a denominator below 1 is refused for the denominator, whatever the numerator is" {
  numerator = each(-1, 0, 1)
  denominator = each(-2, 0)
  expect Price(numerator, denominator) fails :denominator_not_positive
  expect Share(numerator, denominator) fails :denominator_not_positive
  expect cross_validate_four_stages(Allowance {
    numerator,
    denominator,
  }) fails :denominator_not_positive

  expect refusals(numerator, denominator) == [
    "a price's denominator has to be positive",
    "a share's denominator has to be positive",
    "an allowance's denominator has to be positive",
  ]
}

test "a negative fraction is refused as negative" {
  denominator = each(1, 2, 100)
  expect Price(-1) fails :negative_numerator
  expect Price(-1, denominator) fails :negative_numerator
  expect Share(-1, denominator) fails :negative_share
  expect cross_validate_four_stages(Allowance {
    numerator: -1,
    denominator,
  }) fails :negative_allowance

  expect refusals(-1, denominator) == [
    "a price can't be negative",
    "a share can't be negative",
    "an allowance can't be a negative number of standard errors",
  ]
}

test "a fraction of 0 is accepted" {
  expect refusals(0, 5).is_empty()
  expect "{Price(0, 5)}" == "0"
}
