// The total of some folds' losses, its standard error, and which totals are near enough to it.

import big { Integer }
import ./products { product, square, wide_product }

// A total, and the square of its standard error as an exact fraction.
pub data Estimate { total: Integer, numerator: Integer, denominator: Integer }

// Each fold has a loss, and the number of rows that it held out.
pub fn Estimate.new(losses: [i128], rows: [Int]) -> Estimate {
  require losses.size == rows.size

  var total = Integer.from_int(0)
  for loss in losses { total = total.add(Integer.from_i128(loss)) }

  // Each loss and share is multiplied by `all_rows`, which makes the share a whole number.
  all_rows = rows.sum(count => i128(count))
  var squares = Integer.from_int(0)
  for at, loss in losses {
    squares = squares.add(square(wide_product(loss, all_rows).sub(total.mul_int(rows[at]))))
  }

  Estimate {
    total,
    numerator: squares.mul_int(losses.size),
    denominator: wide_product(all_rows, all_rows).mul_int(losses.size - 1),
  }
}

// This is rounded, so it mustn't decide anything.
pub fn Estimate.standard_error(self) -> F64 {
  (to_float(@numerator) / to_float(@denominator)).sqrt()
}

// No list of folds takes an estimate's numbers past 2^600, and an F64 goes up to 2^1023. But
// `to_float` has no claims, so a panic here couldn't be proved unreachable.
fn to_float(number: Integer) -> F64 { number.to_float() else F64.infinity() }

// A number of standard errors, as an exact fraction.
pub data Allowance { numerator: Int, denominator: Int = 1 }

// Whether a total that isn't below this one is above it by at most that many standard errors. Both
// sides are squared and multiplied by their denominators, so that nothing is rounded.
pub fn Estimate.allows(self, total: Integer, allowance: Allowance) -> Bool {
  excess = product(square(total.sub(@total).mul_int(allowance.denominator)), @denominator)
  excess.compare(@numerator.mul_int(allowance.numerator).mul_int(allowance.numerator)) <= 0
}
