test "a share is kept in lowest terms, and prints as a price does" {
  expect Share(10, 100) == Share(1, 10)
  expect Share(0, 7) == Share.zero()
  expect "{Share(0, 7)} {Share(2, 60)} {Share(10, 4)} {Share(8, 2)} {Share(3)}" == "0 1/30 5/2 4 3"
}

test "the same fraction is the same share, however it's written" (top: u64, bottom: u64, by: u32) {
  denominator = i128(bottom) + 1
  factor = i128(by) + 1
  expect Share(i128(top) * factor, denominator * factor) == Share(top, denominator)
}

test "a share's terms may be as large as an i128" {
  most = i128.max_value()
  expect Share(most, most) == Share(1)
  expect "{Share(most - 1, most)}" == "{most - 1}/{most}"
}
