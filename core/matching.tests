// The stages start at 0, and at these prices.
fn starting_at(starts: [Price]) -> Schedule { Schedule(starts.map(start => some(start))) }

fn whole(starts: [i128]) -> Schedule { starting_at(starts.map(start => Price(start))) }

test "a typical price is scaled by the fold's rows over the main tree's" {
  // The typical prices are 0, 4 and 20.
  main = whole([2, 8, 50])
  fold = whole([1, 3, 5, 15, 30, 99])
  expect match_stages(main, 10, fold, 10) == [0, 2, 4, 6]
  expect match_stages(main, 10, fold, 6) == [0, 1, 3, 6]
  expect match_stages(main, 10, fold, 20) == [0, 3, 5, 6]
}

test "the last stage matches the fold's last, even if it's also the first" {
  expect match_stages(whole([]), 1, whole([5, 7]), 1) == [2]
  expect match_stages(whole([5, 7]), 1, whole([]), 1) == [0, 0, 0]
}

test "on a boundary the match is the smaller tree, and a hair below it the larger" {
  most = Int.max_value()
  price = each(i128(3), 1 << 60, 1 << 100, i128.max_value() - 1)
  denominator = each(1, 7, most)
  rows = each(1, most)

  // The typical price is a little below `price`, since (p - 1)(p + 1) is one less than p².
  main = starting_at([Price(price - 1, denominator), Price(price + 1, denominator)])
  fold = starting_at([Price(price - 1, denominator), Price(price, denominator)])
  expect match_stages(main, rows, fold, rows) == [0, 1, 2]

  // The typical price of 2 and 8 parts is just 4 parts.
  part = price / 9 + 1
  exact = starting_at([Price(2 * part, denominator), Price(8 * part, denominator)])
  around = starting_at([Price(4 * part, denominator), Price(4 * part + 1, denominator)])
  expect match_stages(exact, rows, around, rows) == [0, 1, 2]
  expect match_stages(exact, most, around, most - 1)[1] == 0
}
