// Why dividing by the greatest common divisor gives lowest terms, and why those are unique.

part of fractions

proof fn dividing_leaves_coprime(a: Int, b: Int, greatest: Int) {
  require a >= 0, 0 < b <= i128.max_value(), greatest > 0, b % greatest == 0, a % b % greatest == 0
  require every d: i128 {
    if d > 0 and b % d == 0 and a % b % d == 0 { greatest % d == 0 }
  }

  claim are_coprime(a / greatest, b / greatest)

  prove every d in 2..=b / greatest { a / greatest % d != 0 or b / greatest % d != 0 } by {
    if a / greatest % d == 0 and b / greatest % d == 0 {
      divides_twice(a, greatest, d)
      divides_twice(b, greatest, d)  // So `greatest * d` would be a greater common divisor.
      divides_remainder(a, b, greatest * d)
    }
  }
}

proof fn divides_remainder(a: Int, b: Int, d: Int) {
  require a >= 0, b > 0, d > 0, b % d == 0
  claim (a % d == 0) == (a % b % d == 0)
}

proof fn divides_twice(a: Int, first: Int, second: Int) {
  require a >= 0, first > 0, second > 0, a % first == 0, a / first % second == 0
  claim a % (first * second) == 0
}

// If a / b is in lowest terms, then no equal fraction has a smaller denominator.
proof fn lowest_terms_are_least(a: Int, b: Int, c: Int, d: Int) {
  require a >= 0, b > 0, c >= 0, d > 0, are_coprime(a, b), a * d == c * b
  claim b <= d

  // d * euclid(a, b) and b * euclid(c, d) are both euclid(a * d, b * d).
  euclid_scales(a, b, d)
  euclid_scales(c, d, b)
  euclid_divides(a, b)
  prove d == b * euclid(c, d)  // The terms are lowest, so euclid(a, b) is 1.
}

// The greatest common divisor, by Euclid's algorithm.
spec fn euclid(a: Int, b: Int) -> Int {
  require a >= 0, b > 0
  decreases b
  claim 0 < result <= b

  if a % b == 0 { b } else { euclid(b, a % b) }
}

proof fn euclid_divides(a: Int, b: Int) {
  require a >= 0, b > 0
  decreases b
  claim a % euclid(a, b) == 0 and b % euclid(a, b) == 0

  if a % b != 0 { euclid_divides(b, a % b) }
}

proof fn euclid_scales(a: Int, b: Int, factor: Int) {
  require a >= 0, b > 0, factor > 0
  decreases b
  claim euclid(a * factor, b * factor) == euclid(a, b) * factor

  if a % b != 0 { euclid_scales(b, a % b, factor) }
}
