// Why the walk through a fold's stages never has to turn back, or look further ahead.

part of matching

proof fn stays_reached(
  start: Price,
  fold_rows: Int,
  before: Price,
  low: Price,
  high: Price,
  main_rows: Int,
) {
  require is_under(before, high), main_rows > 0, fold_rows > 0
  claim if is_reached(start, fold_rows, before, low, main_rows) {
    is_reached(start, fold_rows, low, high, main_rows)
  }

  // The start is at most the earlier typical price, which is at most this one.
  fractions.order_is_transitive(
    squared(start.numerator * main_rows),
    squared(start.denominator * fold_rows),
    before.numerator * low.numerator,
    before.denominator * low.denominator,
    low.numerator * high.numerator,
    low.denominator * high.denominator,
  )
}

proof fn lower_is_reached(
  lower: Price,
  start: Price,
  fold_rows: Int,
  low: Price,
  high: Price,
  main_rows: Int,
) {
  require not is_under(start, lower), main_rows > 0, fold_rows > 0
  claim if is_reached(start, fold_rows, low, high, main_rows) {
    is_reached(lower, fold_rows, low, high, main_rows)
  }

  scaling_keeps_order(
    squared(lower.numerator * start.denominator),
    squared(start.numerator * lower.denominator),
    squared(main_rows * fold_rows),
  )
  fractions.order_is_transitive(
    squared(lower.numerator * main_rows),
    squared(lower.denominator * fold_rows),
    squared(start.numerator * main_rows),
    squared(start.denominator * fold_rows),
    low.numerator * high.numerator,
    low.denominator * high.denominator,
  )
}

proof fn scaling_keeps_order(a: Int, b: Int, factor: Int) {
  require a <= b, factor >= 0
  claim a * factor <= b * factor
}

proof fn squaring_keeps_order(a: Int, b: Int) {
  require 0 <= a <= b
  claim squared(a) <= squared(b)
}

// If `price` is the scaled typical price, then just the starts up to it are reached.
pub proof fn reached_up_to_typical(
  start: Price,
  price: Price,
  fold_rows: Int,
  low: Price,
  high: Price,
  main_rows: Int,
) {
  require main_rows > 0, fold_rows > 0
  require squared(price.numerator * main_rows) * (low.denominator * high.denominator)
    == squared(price.denominator * fold_rows) * (low.numerator * high.numerator)
  claim is_reached(start, fold_rows, low, high, main_rows) == not is_under(price, start)

  if not is_under(price, start) {
    lower_is_reached(start, price, fold_rows, low, high, main_rows)
  } else if is_reached(start, fold_rows, low, high, main_rows) {
    fractions.order_is_transitive(
      squared(start.numerator * main_rows),
      squared(start.denominator * fold_rows),
      low.numerator * high.numerator,
      low.denominator * high.denominator,
      squared(price.numerator * main_rows),
      squared(price.denominator * fold_rows),
    )
    squaring_keeps_order(
      price.numerator * start.denominator * main_rows * fold_rows + 1,
      start.numerator * price.denominator * main_rows * fold_rows,
    )
  }
}
