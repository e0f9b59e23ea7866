// Matches each stage of the main tree to a stage of a fold's tree, by its typical price.

import ./prices { Price }
import ./products { product, square, wide_product }
import ./schedules { Schedule }

// Returns the fold's stage for each main stage. Both trees' prices rise, so one walk is enough.
pub fn match_stages(main: Schedule, main_rows: Int, fold: Schedule, fold_rows: Int) -> List<Size> {
  require main_rows > 0, fold_rows > 0

  last = fold.starts.size - 1
  var matches = List<Size>(), matched: Size = 0
  for at in 0..main.starts.size - 1 {
    low = main.starts[at]
    high = main.starts[at + 1]
    while matched < last and reaches(low, high, main_rows, fold.starts[matched + 1], fold_rows) {
      matched += 1
    }

    matches.push(matched)
  }

  // The last main stage has no next price, and so no typical one.
  matches.push(last)
  matches
}

// Whether √(low × high) × fold_rows / main_rows is at least `start`. Both sides are squared and
// multiplied by their denominators, so that nothing is rounded.
fn reaches(low: Price, high: Price, main_rows: Int, start: Price, fold_rows: Int) -> Bool {
  typical = product(
    wide_product(low.numerator, high.numerator),
    square(wide_product(start.denominator, fold_rows)),
  )
  boundary = product(
    wide_product(low.denominator, high.denominator),
    square(wide_product(start.numerator, main_rows)),
  )
  typical.compare(boundary) >= 0
}
