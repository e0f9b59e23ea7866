test "a price is kept in lowest terms" {
  expect Price(6, 4) == Price(3, 2)
  expect Price(0, 7) == Price.zero()
  expect "{Price(6, 4)} {Price(8, 2)} {Price(0, 5)}" == "3/2 4 0"
}

test "the same fraction is the same price, however it's written" (top: u64, bottom: u16, by: u16) {
  denominator = Int(bottom) + 1
  factor = Int(by) + 1
  expect Price(i128(top) * factor, denominator * factor) == Price(top, denominator)
}

test "prices that differ by a hair are told apart" {
  most = Int.max_value()
  expect Price(most, most - 1).is_below(Price(most - 1, most - 2))
  expect Price(i128.max_value() - 1, most).is_below(Price(i128.max_value(), most))
  expect not Price(i128.max_value(), most).is_below(Price(i128.max_value(), most))
}
