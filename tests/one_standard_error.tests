// A slow model of cross-validation, as README.md describes it. It finds a match by comparing costs,
// where the package compares prices.

import big { Integer }
import pruning { Allowance, Node, Price }
import ./weakest_link { Step, collapse_one_by_one }

// A fraction, whose `bottom` is positive.
pub data Ratio { top: Integer, bottom: Integer }

fn Ratio.new(top: i128, bottom: i128 = 1) -> Ratio {
  Ratio { top: Integer.from_i128(top), bottom: Integer.from_i128(bottom) }
}

fn Ratio.plus(self, other: Ratio) -> Ratio {
  Ratio {
    top: @top.mul(other.bottom).add(other.top.mul(@bottom)),
    bottom: @bottom.mul(other.bottom),
  }
}

fn Ratio.times(self, other: Ratio) -> Ratio {
  Ratio { top: @top.mul(other.top), bottom: @bottom.mul(other.bottom) }
}

fn Ratio.squared(self) -> Ratio { @times(self) }

fn Ratio.is_at_most(self, other: Ratio) -> Bool {
  @top.mul(other.bottom).compare(other.top.mul(@bottom)) <= 0
}

fn ratio_of(price: Price) -> Ratio { Ratio(price.numerator, price.denominator) }

pub data PlainFold { nodes: List<Node>, training_rows: Int, held_out_rows: Int, losses: List<Int> }

// The stage whose loss plus the price of its leaves is least, or the smallest of those that tie.
fn best_at(steps: [Step], squared_price: Ratio) -> Size {
  var best: Size = 0
  for at in 1..steps.size {
    added_loss = Ratio(steps[at].stage.loss - steps[best].stage.loss)
    saved_leaves = Ratio(steps[best].leaves.size - steps[at].leaves.size)
    if added_loss.squared().is_at_most(squared_price.times(saved_leaves.squared())) { best = at }
  }

  best
}

pub data PlainScore { matches: List<Size>, losses: List<i128>, total: i128, squared_error: Ratio }

fn score_of(main: [Step], rows: Int, folds: [PlainFold], at: Size) -> PlainScore {
  var matches = List<Size>(), losses = List<i128>()
  for fold in folds {
    steps = collapse_one_by_one(fold.nodes)
    matched = if main.get(at + 1) is some(next) {
      squared_typical = ratio_of(main[at].stage.price).times(ratio_of(next.stage.price))
      best_at(steps, squared_typical.times(Ratio(fold.training_rows, rows).squared()))
    } else {
      Size(steps.size - 1)
    }

    matches.push(matched)
    losses.push(steps[matched].leaves.sum(id => i128(fold.losses[id])))
  }

  total = losses.sum()
  all_rows = folds.sum(fold => i128(fold.held_out_rows))
  var squares = Ratio(0)
  for position, fold in folds {
    minus_portion = Ratio(-total).times(Ratio(fold.held_out_rows, all_rows))
    squares = squares.plus(Ratio(losses[position]).plus(minus_portion).squared())
  }

  PlainScore {
    matches,
    losses,
    total,
    squared_error: squares.times(Ratio(folds.size, folds.size - 1)),
  }
}

pub data PlainChoice { scores: List<PlainScore>, best: Int, stage: Int, leaves: List<Size> }

pub fn cross_validate(
  nodes: [Node],
  rows: Int,
  folds: [PlainFold],
  allowance: Allowance,
) -> PlainChoice {
  main = collapse_one_by_one(nodes)
  scores = List.filled_by(main.size, at => score_of(main, rows, folds, at))
  stages = List.filled_by(main.size, at => at)
  best = stages.min_by(at => (scores[at].total, main[at].leaves.size)) else panic("there's a stage")
  limit =
    Ratio(allowance.numerator, allowance.denominator).squared().times(scores[best].squared_error)
  chosen = stages
      .filter(at => Ratio(scores[at].total - scores[best].total).squared().is_at_most(limit))
      .min_by(at => main[at].leaves.size)
    else panic("the best is within the allowance")

  PlainChoice { scores, best, stage: chosen, leaves: main[chosen].leaves }
}
