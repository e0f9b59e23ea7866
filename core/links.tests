fn prices_of(parents: [Int?], losses: [Int]) -> Text {
  find_collapse_prices(Tree(parents), losses)
    .map(collapse_price => if collapse_price is some(price) { "{price}" } else { "never" })
    .join(" ")
}

test "a weak branch collapses before the strong one above it" {
  expect prices_of([none, 0, 0, 1, 1], [30, 10, 5, 4, 3]) == "15 3 0 0 0"
}

test "a strong branch holds up a weak split above it, and then they go together" {
  expect prices_of([none, 0, 0, 1, 1], [16, 10, 5, 1, 1]) == "9/2 9/2 0 0 0"
}

test "a split that makes the loss worse stays only while the ones below it pay for it" {
  expect prices_of([none, 0, 0, 1, 1], [12, 10, 5, 1, 1]) == "5/2 5/2 0 0 0"
  expect prices_of([none, 0, 0, 1, 1], [6, 10, 5, 1, 1]) == "0 0 0 0 0"
}

test "a split into three adds two leaves" {
  expect prices_of([none, 0, 0, 0], [10, 1, 1, 1]) == "7/2 0 0 0"
}

test "an only child that lowers the loss is kept for as long as its parent is" {
  expect prices_of([none, 0, 1, 1], [10, 8, 1, 1]) == "never 6 0 0"
  expect prices_of([none, 0, 1, 1], [8, 8, 1, 1]) == "6 6 0 0"
  expect prices_of([none, 0, 0, 1], [20, 8, 1, 2]) == "17 17 0 0"
}

test "the largest losses don't overflow" {
  most = Int.max_value()
  least = Int.min_value()
  expect prices_of([none, 0, 0, 1, 1], [most, most, least, least, least])
    == "36893488147419103231/2 36893488147419103231/2 0 0 0"
}
