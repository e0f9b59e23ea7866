// A price, a share and an allowance are refused by one rule.

import pruning { Allowance, Fold, Price, Sequence, Share }
import ./samples { tree_of }

fn cross_validate_with(allowance: Allowance) {
  sequence = Sequence(tree_of([none], [5]))
  fold = Fold { sequence, training_rows: 1, held_out_rows: 1, held_out_losses: [5] }
  _ = sequence.cross_validate(2, [fold, fold], allowance)
}

// What a user is told who gives this fraction as a price, as a share and as an allowance.
fn refusals(numerator: Int, denominator: Int) -> List<Text> {
  var told = List<Text>()
  _ = Price(numerator, denominator) catch error { told.push("{error}") }
  _ = Share(numerator, denominator) catch error { told.push("{error}") }
  cross_validate_with(Allowance { numerator, denominator }) catch error { told.push("{error}") }
  told
}

const for_denominator: List<Text> = [
  "a price's denominator has to be positive",
  "a share's denominator has to be positive",
  "an allowance's denominator has to be positive",
]

const as_negative: List<Text> = [
  "a price can't be negative",
  "a share can't be negative",
  "an allowance can't be a negative number of standard errors",
]

test "a denominator below 1 is refused for the denominator, whatever the numerator is" {
  expect refusals(each(-1, 0, 1), each(-2, 0)) == for_denominator
}

test "a negative fraction is refused as negative" { expect refusals(-1, 2) == as_negative }

test "a fraction of 0 is accepted" {
  expect refusals(0, 5).is_empty()
  expect "{Price(0, 5)}" == "0"
}
