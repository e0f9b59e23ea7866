// What prices, shares and allowances have in common as fractions. Their terms differ in width, so
// each keeps its own type, and passes its terms here. Some functions are inline so that a price,
// whose denominator is only an Int, doesn't pay for a share's wider one.

part proofs/fractions

import ./products { wide_product }

pub inline fn to_text(numerator: i128, denominator: i128) -> Text {
  if denominator == 1 { return "{numerator}" }

  // An Int prints faster than an i128.
  if Int.of(denominator) is some(small) { return "{numerator}/{small}" }
  "{numerator}/{denominator}"
}

// Whether a / b is less than c / d.
pub fn is_less_wide(a: i128, b: i128, c: i128, d: i128) -> Bool {
  require b > 0, d > 0
  claim result == (a * d < c * b)

  wide_product(a, d).compare(wide_product(c, b)) < 0
}

// The same, for denominators that fit in an Int. It's separate for speed: building a sequence
// compares prices in its heaps and its sort, and `is_less_wide` allocates on every call.
pub fn is_less(a: i128, b: Int, c: i128, d: Int) -> Bool {
  require a >= 0, b > 0, c >= 0, d > 0
  claim result == (a * d < c * b)

  if a <= Int.max_value() and c <= Int.max_value() { return a * d < c * b }

  // Those products might not fit, so compare the whole parts first, and then what's left over.
  if a / b != c / d { return a / b < c / d }
  (a % b) * d < (c % d) * b
}

pub inline fn lowest_terms(numerator: i128, denominator: i128) -> (i128, i128) {
  require numerator >= 0, denominator > 0
  claim result.0 >= 0 and 0 < result.1 <= denominator
  claim result.0 * denominator == numerator * result.1
  claim are_coprime(result.0, result.1)

  // The general case below would do, but an Int divides faster, and every price comes this way.
  if Int.of(denominator) is some(small) {
    divisor = small.gcd(Int(numerator % small))
    proof dividing_leaves_coprime(numerator, small, divisor)
    bottom: Int = small / divisor
    return (numerator / divisor, bottom)
  }

  divisor = wide_gcd(numerator, denominator)
  proof dividing_leaves_coprime(numerator, denominator, divisor)
  (numerator / divisor, denominator / divisor)
}

// An i128 has no `gcd`.
fn wide_gcd(a: i128, b: i128) -> i128 {
  require a >= 0, b > 0
  claim result > 0
  claim every d: i128 {
    if d > 0 { (result % d == 0) == (b % d == 0 and a % b % d == 0) }
  }

  var divisor = b, rest = a % b
  while rest > 0 {
    invariant every d: i128 {
      if d > 0 {
        (divisor % d == 0 and rest % d == 0) == (b % d == 0 and a % b % d == 0)
      }
    }

    decreases rest

    prove every d: i128 {
      if d > 0 and rest % d == 0 { (divisor % d == 0) == (divisor % rest % d == 0) }
    } by {
      divides_remainder(divisor, rest, d)
    }

    (divisor, rest) = (rest, divisor % rest)
  }

  divisor
}

// Whether a / b has a value, and it's below 0. No other fraction may be refused as negative.
pub spec fn is_negative(a: Int, b: Int) -> Bool { a * b < 0 }

// Whether no number above 1 divides both a and b, where b is positive.
pub spec fn are_coprime(a: Int, b: Int) -> Bool {
  every divisor in 2..=b { a % divisor != 0 or b % divisor != 0 }
}

// If a / b <= c / d <= e / f, then a / b <= e / f, and it's less if either step is. This holds even
// if a denominator is 0, so long as no fraction is 0 / 0.
pub proof fn order_is_transitive(a: Int, b: Int, c: Int, d: Int, e: Int, f: Int) {
  require a >= 0, b >= 0, c >= 0, d >= 0, e >= 0, f >= 0, c + d > 0
  claim if a * d <= c * b and c * f <= e * d { a * f <= e * b }
  claim if a * d < c * b and c * f <= e * d and e + f > 0 { a * f < e * b }
  claim if a * d <= c * b and c * f < e * d and a + b > 0 { a * f < e * b }
}

// This is why `==` compares the values of two prices, or of two shares.
pub proof fn lowest_terms_are_unique(a: Int, b: Int, c: Int, d: Int) {
  require a >= 0, b > 0, c >= 0, d > 0, are_coprime(a, b), are_coprime(c, d)
  claim (a * d == c * b) == (a == c and b == d)

  if a * d == c * b {
    lowest_terms_are_least(a, b, c, d)
    lowest_terms_are_least(c, d, a, b)
  }
}
