// Matches each stage of the main tree to a stage of a fold's tree, by its typical price.

part proofs/matching

import ./fractions
import ./prices { Price, is_under }
import ./products { product, square, squared, wide_product }
import ./schedules { Schedule }

// Returns the fold's stage for each main stage. Both trees' prices rise, so one walk is enough.
pub fn match_stages(main: Schedule, main_rows: Int, fold: Schedule, fold_rows: Int) -> List<Size> {
  require main_rows > 0, fold_rows > 0
  claim result.size == main.starts.size
  claim every at, matched in result {
    matched == match_of(main.starts, main_rows, fold.starts, fold_rows, at)
  }

  last = fold.starts.size - 1
  var matches = List<Size>(), matched: Size = 0
  for at in 0..main.starts.size - 1 {
    invariant matched == 0
      or (at > 0
        and is_reached(
          fold.starts[matched],
          fold_rows,
          main.starts[at - 1],
          main.starts[at],
          main_rows,
        ))

    low = main.starts[at]
    high = main.starts[at + 1]
    if at > 0 {
      proof stays_reached(
        fold.starts[matched],
        fold_rows,
        main.starts[at - 1],
        low,
        high,
        main_rows,
      )
    }

    while matched < last
        and decide_is_reached(fold.starts[matched + 1], fold_rows, low, high, main_rows) {
      // The walk only enters a stage that starts at or below the typical price.
      invariant matched <= last
        and is_reached(fold.starts[matched], fold_rows, low, high, main_rows)

      matched += 1
    }

    prove every later in matched + 1..fold.starts.size {
      not is_reached(fold.starts[later], fold_rows, low, high, main_rows)
    } by {
      lower_is_reached(
        fold.starts[matched + 1],
        fold.starts[later],
        fold_rows,
        low,
        high,
        main_rows,
      )
    }

    matches.push(matched)
  }

  // The last main stage has no next price, and so no typical one.
  matches.push(last)
  matches
}

// Whether √(low × high) × fold_rows / main_rows is at least `start`. Both sides are squared and
// multiplied by their denominators, so that nothing is rounded.
fn decide_is_reached(
  start: Price,
  fold_rows: Int,
  low: Price,
  high: Price,
  main_rows: Int,
) -> Bool {
  claim result == is_reached(start, fold_rows, low, high, main_rows)

  typical = product(
    wide_product(low.numerator, high.numerator),
    square(wide_product(start.denominator, fold_rows)),
  )
  boundary = product(
    wide_product(low.denominator, high.denominator),
    square(wide_product(start.numerator, main_rows)),
  )
  typical.compare(boundary) >= 0
}

// The fold's last stage to start at or below a main stage's scaled typical price.
pub spec fn match_of(main: [Price], main_rows: Int, fold: [Price], fold_rows: Int, at: Int) -> Int {
  require 0 <= at < main.size, fold.size > 0
  claim 0 <= result < fold.size

  if at == main.size - 1 { return fold.size - 1 }
  fold.find_last_where(start => is_reached(start, fold_rows, main[at], main[at + 1], main_rows))
    else 0
}

// Whether (start / fold_rows)² <= (low / main_rows) × (high / main_rows).
pub spec fn is_reached(
  start: Price,
  fold_rows: Int,
  low: Price,
  high: Price,
  main_rows: Int,
) -> Bool {
  squared(start.numerator * main_rows) * (low.denominator * high.denominator)
    <= squared(start.denominator * fold_rows) * (low.numerator * high.numerator)
}
