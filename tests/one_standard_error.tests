// A slow model of cross-validation, written from the ticket's words, and the tests against it. It
// finds a match by comparing costs, where the package compares prices.

import big { Integer }
import pruning { Allowance, Fold, Node, Price, Sequence }
import random
import ./samples { Losses, random_losses, random_tree }
import ./weakest_link { Step, collapse_one_by_one }

// A fraction, whose `bottom` is positive.
data Ratio { top: Integer, bottom: Integer }

fn Ratio.new(top: i128, bottom: i128 = 1) -> Ratio {
  Ratio { top: Integer.from_i128(top), bottom: Integer.from_i128(bottom) }
}

fn Ratio.plus(self, other: Ratio) -> Ratio {
  Ratio {
    top: @top.mul(other.bottom).add(other.top.mul(@bottom)),
    bottom: @bottom.mul(other.bottom),
  }
}

fn Ratio.times(self, other: Ratio) -> Ratio {
  Ratio { top: @top.mul(other.top), bottom: @bottom.mul(other.bottom) }
}

fn Ratio.squared(self) -> Ratio { @times(self) }

fn Ratio.is_at_most(self, other: Ratio) -> Bool {
  @top.mul(other.bottom).compare(other.top.mul(@bottom)) <= 0
}

fn ratio_of(price: Price) -> Ratio { Ratio(price.numerator, price.denominator) }

data PlainFold { nodes: List<Node>, training_rows: Int, held_out_rows: Int, losses: List<Int> }

// The stage whose loss plus the price of its leaves is least, or the smallest of those that tie.
fn best_at(steps: [Step], squared_price: Ratio) -> Size {
  var best: Size = 0
  for at in 1..steps.size {
    added_loss = Ratio(steps[at].stage.loss - steps[best].stage.loss)
    saved_leaves = Ratio(steps[best].leaves.size - steps[at].leaves.size)
    if added_loss.squared().is_at_most(squared_price.times(saved_leaves.squared())) { best = at }
  }

  best
}

data Row { matches: List<Size>, losses: List<i128>, total: i128, squared_error: Ratio }

fn row_of(main: [Step], rows: Int, folds: [PlainFold], at: Size) -> Row {
  var matches = List<Size>(), losses = List<i128>()
  for fold in folds {
    steps = collapse_one_by_one(fold.nodes)
    matched = if main.get(at + 1) is some(next) {
      squared_typical = ratio_of(main[at].stage.price).times(ratio_of(next.stage.price))
      best_at(steps, squared_typical.times(Ratio(fold.training_rows, rows).squared()))
    } else {
      Size(steps.size - 1)
    }

    matches.push(matched)
    losses.push(steps[matched].leaves.sum(id => i128(fold.losses[id])))
  }

  total = losses.sum()
  all_rows = folds.sum(fold => i128(fold.held_out_rows))
  var squares = Ratio(0)
  for position, fold in folds {
    minus_portion = Ratio(-total).times(Ratio(fold.held_out_rows, all_rows))
    squares = squares.plus(Ratio(losses[position]).plus(minus_portion).squared())
  }

  Row { matches, losses, total, squared_error: squares.times(Ratio(folds.size, folds.size - 1)) }
}

// Small counts make ties and boundaries common, and huge ones make the products wide.
fn random_count(edit rng: random.Rng, is_huge: Bool) -> Int {
  if is_huge { Int.max_value() / (1 + rng.below(3)) - rng.below(2) } else { 1 + rng.below(3) }
}

fn random_folds(
  edit rng: random.Rng,
  kind: Losses,
  held_out: Losses,
  is_huge: Bool,
) -> List<PlainFold> {
  var folds = List<PlainFold>()
  for _ in 0..2 + rng.below(4) {
    nodes = random_tree(edit rng, 16, kind)
    training_rows = random_count(edit rng, is_huge)
    held_out_rows = random_count(edit rng, is_huge)
    losses = random_losses(edit rng, nodes.size, held_out)
    folds.push(PlainFold { nodes, training_rows, held_out_rows, losses })
  }

  folds
}

fn PlainFold.built(self) -> Fold {
  Fold {
    sequence: Sequence(@nodes),
    training_rows: @training_rows,
    held_out_rows: @held_out_rows,
    held_out_losses: @losses,
  }
}

test "the table and the choice are the model's, in any order of the folds" (
  seed: Int,
  kind: Losses,
  held_out: Losses,
  is_huge: Bool,
) {
  var rng = random.new(seed)
  nodes = random_tree(edit rng, 24, kind)
  rows = random_count(edit rng, is_huge)
  var folds = random_folds(edit rng, kind, held_out, is_huge)
  allowance = Allowance {
    numerator: random_count(edit rng, is_huge) - 1,
    denominator: random_count(edit rng, is_huge),
  }

  main = collapse_one_by_one(nodes)
  expected = List.filled_by(main.size, at => row_of(main, rows, folds, at))
  stages = List.filled_by(main.size, at => at)
  best =
    stages.min_by(at => (expected[at].total, main[at].leaves.size)) else panic("there's a stage")
  limit =
    Ratio(allowance.numerator, allowance.denominator).squared().times(expected[best].squared_error)
  chosen = stages
      .filter(at => Ratio(expected[at].total - expected[best].total).squared().is_at_most(limit))
      .min_by(at => main[at].leaves.size)
    else panic("the best is within the allowance")

  sequence = Sequence(nodes)
  found = sequence.cross_validate(rows, folds.map(fold => fold.built()), allowance)
  expect found.scores.size == expected.size
  for at, row in expected {
    score = found.scores[at]
    expect score.matches == row.matches and score.fold_losses == row.losses
    expect score.total.to_i128() == row.total
    squared = row.squared_error.top.divide_to_float(row.squared_error.bottom) else panic("it fits")
    expect (score.standard_error - squared.sqrt()).abs() <= 1e-15 * squared.sqrt()
  }

  expect found.best == best and found.stage == chosen
  expect found.pruning.leaves == main[chosen].leaves
  expect found.total.to_i128() == expected[chosen].total

  rng.shuffle(edit folds)
  shuffled = sequence.cross_validate(rows, folds.map(fold => fold.built()), allowance)
  expect shuffled.best == best and shuffled.stage == chosen
}
