// The total of some folds' losses, its standard error, and which totals are near enough to it.
//
// A fold's portion is the total times the fold's held-out rows, over all the held-out rows. The
// standard error comes from how far each fold's loss is from its portion.

import big { Integer }
import ./products { product, square, squared, wide_product }

// A total, and the square of its standard error as an exact fraction.
pub data Estimate { total: Integer, numerator: Integer, denominator: Integer }

// Each fold has a loss, and the number of rows that it held out.
pub fn Estimate.new(losses: [i128], rows: [Int]) -> Estimate {
  require losses.size == rows.size
  claim result.total.value() == losses.sum()
  claim result.numerator.value() == losses.size * scatter(losses, rows)
  claim result.denominator.value() == (losses.size - 1) * squared(rows.sum())

  var total = Integer.from_int(0)
  for at, loss in losses {
    invariant total.value() == losses[..at].sum()

    total = total.add(Integer.from_i128(loss))
  }

  // Each loss and portion is multiplied by `all_rows`, which makes the portion a whole number.
  all_rows = rows.sum(count => i128(count))
  var squares = Integer.from_int(0)
  for at, loss in losses {
    invariant squares.value() == range_list(0, at)
      .sum(done => squared(losses[done] * rows.sum() - losses.sum() * rows[done]))

    squares = squares.add(square(wide_product(loss, all_rows).sub(total.mul_int(rows[at]))))
  }

  Estimate {
    total,
    numerator: squares.mul_int(losses.size),
    denominator: wide_product(all_rows, all_rows).mul_int(losses.size - 1),
  }
}

// This is rounded, so it mustn't decide anything.
pub fn Estimate.standard_error(self) -> F64 {
  (to_float(@numerator) / to_float(@denominator)).sqrt()
}

// No list of folds takes an estimate's numbers past 2^600, and an F64 goes up to 2^1023. But
// `to_float` has no claims, so a panic here couldn't be proved unreachable.
fn to_float(number: Integer) -> F64 { number.to_float() else F64.infinity() }

// A number of standard errors, as an exact fraction.
pub data Allowance { numerator: Int, denominator: Int = 1 }

// Whether a total that isn't below this one is above it by at most that many standard errors. Both
// sides are squared and multiplied by their denominators, so that nothing is rounded.
pub fn Estimate.allows(self, total: Integer, allowance: Allowance) -> Bool {
  claim result
    == is_near(total.value() - @total.value(), allowance, @numerator.value(), @denominator.value())

  excess = product(square(total.sub(@total).mul_int(allowance.denominator)), @denominator)
  excess.compare(@numerator.mul_int(allowance.numerator).mul_int(allowance.numerator)) <= 0
}

// The sum of (loss - portion)², multiplied by the square of the rows' sum.
pub spec fn scatter(losses: [Int], rows: [Int]) -> Int {
  require losses.size == rows.size

  range_list(0, losses.size).sum(at => squared(losses[at] * rows.sum() - losses.sum() * rows[at]))
}

// Whether excess² <= allowance² × top / bottom, where that fraction is a standard error's square.
pub spec fn is_near(excess: Int, allowance: Allowance, top: Int, bottom: Int) -> Bool {
  opaque

  squared(excess * allowance.denominator) * bottom <= squared(allowance.numerator) * top
}
