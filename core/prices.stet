// Prices, as exact fractions.

part proofs/prices

// What one leaf costs, in units of loss. It's kept in lowest terms, so `==` compares values. The
// numerator is wide because it can be a sum of many losses.
pub type Price { pub readonly numerator: i128, pub readonly denominator: Int }
  where numerator >= 0 and denominator > 0
  claim are_coprime(@numerator, @denominator)

pub Price is Equal

pub Price is Shown {
  fn text(self) -> Text {
    if @denominator == 1 { "{@numerator}" } else { "{@numerator}/{@denominator}" }
  }
}

pub type PriceError = negative_numerator | denominator_not_positive

pub PriceError is Shown {
  fn text(self) -> Text {
    match self {
      :negative_numerator => "a price can't be negative"
      :denominator_not_positive => "a price's denominator has to be positive"
    }
  }
}

// `Price(3)` is 3 for each leaf, and `Price(7, 2)` is three and a half.
pub fn Price.new(numerator: i128, denominator: Int = 1) -> Price fails PriceError {
  claim fails == (numerator < 0 or denominator <= 0)
  claim if fails error {
    match error {
      :negative_numerator => numerator < 0 and denominator > 0
      :denominator_not_positive => denominator <= 0
    }
  }

  claim if fails :negative_numerator { is_negative(numerator, denominator) }

  claim if succeeds {
    result.numerator * denominator == numerator * result.denominator
  }

  if denominator <= 0 { fail :denominator_not_positive }
  if numerator < 0 { fail :negative_numerator }
  in_lowest_terms(numerator, denominator)
}

pub fn Price.zero() -> Price { Price { numerator: 0, denominator: 1 } }

pub fn Price.is_below(self, other: Price) -> Bool {
  claim result == (@numerator * other.denominator < other.numerator * @denominator)
  claim never panics

  is_less(@numerator, @denominator, other.numerator, other.denominator)
}

pub fn in_lowest_terms(numerator: i128, denominator: Int) -> Price {
  require numerator >= 0, denominator > 0
  claim result.numerator * denominator == numerator * result.denominator

  divisor = denominator.gcd(Int(numerator % denominator))
  proof dividing_leaves_coprime(numerator, denominator, divisor)
  Price { numerator: numerator / divisor, denominator: denominator / divisor }
}

// Whether a / b is less than c / d.
pub fn is_less(a: i128, b: Int, c: i128, d: Int) -> Bool {
  require a >= 0, b > 0, c >= 0, d > 0
  claim result == (a * d < c * b)

  if a <= Int.max_value() and c <= Int.max_value() { return a * d < c * b }

  // Those products might not fit, so compare the whole parts first, and then what's left over.
  if a / b != c / d { return a / b < c / d }
  (a % b) * d < (c % d) * b
}

// Whether a / b has a value, and it's below 0. No other fraction may be refused as negative.
pub spec fn is_negative(a: Int, b: Int) -> Bool { a * b < 0 }

// Whether no number above 1 divides both a and b, where b is positive.
pub spec fn are_coprime(a: Int, b: Int) -> Bool {
  every divisor in 2..=b { a % divisor != 0 or b % divisor != 0 }
}

// Whether a price is below a limit, where none is above every price.
pub spec fn is_under(price: Price, limit: Price?) -> Bool {
  top = limit else return true
  price.numerator * top.denominator < top.numerator * price.denominator
}

// Cross-multiplying orders fractions, even if a denominator is 0.
pub proof fn fractions_chain(a: Int, b: Int, c: Int, d: Int, e: Int, f: Int) {
  require a >= 0, b >= 0, c >= 0, d >= 0, e >= 0, f >= 0, c + d > 0
  claim if a * d < c * b and c * f <= e * d and e + f > 0 { a * f < e * b }
  claim if a * d <= c * b and c * f < e * d and a + b > 0 { a * f < e * b }
}

// Two prices are `==` just if they're the same fraction.
pub proof fn equal_values_are_equal(a: Price, b: Price) {
  claim (a == b) == (a.numerator * b.denominator == b.numerator * a.denominator)

  if a.numerator * b.denominator == b.numerator * a.denominator {
    lowest_terms_are_least(a.numerator, a.denominator, b.numerator, b.denominator)
    lowest_terms_are_least(b.numerator, b.denominator, a.numerator, a.denominator)
  }
}
