import big { Nat }

fn integer_of(limbs: [u64], is_negative: Bool) -> Integer {
  Integer.from_sign_and_magnitude(is_negative, Nat.from_limbs(limbs))
}

test "a product is the one that the library gives" (a: List<u64>, b: List<u64>) {
  left = integer_of(a, each(false, true))
  right = integer_of(b, each(false, true))
  expect product(left, right) == left.mul(right)
}

test "so it is on each side of the limits of an Int and an i128" {
  edges: List<i128> = [0, 1, Int.max_value(), i128(1) << 63, i128(1) << 64, i128.max_value()]
  numbers = edges + edges.map(edge => -edge - 1)
  for a in numbers {
    for b in numbers {
      expect wide_product(a, b) == Integer.from_i128(a).mul(Integer.from_i128(b))
    }
  }
}
