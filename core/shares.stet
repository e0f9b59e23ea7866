// Prices as shares of the root's loss, which those who prune decision trees call the complexity
// parameter.

import ./prices { Price, are_coprime, is_negative }
import ./products { wide_product }

// It's kept in lowest terms, so `==` compares values. The denominator is wider than a price's,
// because a stage's share has its price's denominator times the root's loss.
pub type Share { pub readonly numerator: i128, pub readonly denominator: i128 }
  where numerator >= 0 and denominator > 0
  claim are_coprime(@numerator, @denominator)

pub Share is Equal

pub Share is Shown {
  fn text(self) -> Text {
    if @denominator == 1 { "{@numerator}" } else { "{@numerator}/{@denominator}" }
  }
}

pub type ShareError = negative_share | denominator_not_positive

pub ShareError is Shown {
  fn text(self) -> Text {
    match self {
      :negative_share => "a share can't be negative"
      :denominator_not_positive => "a share's denominator has to be positive"
    }
  }
}

// `Share(1, 100)` is a hundredth of the root's loss for each leaf.
pub fn Share.new(numerator: i128, denominator: i128 = 1) -> Share fails ShareError {
  claim fails == (numerator < 0 or denominator < 1)
  claim if fails error {
    match error {
      :negative_share => numerator < 0 and denominator >= 1
      :denominator_not_positive => denominator < 1
    }
  }

  claim if fails :negative_share { is_negative(numerator, denominator) }

  claim if succeeds {
    result.numerator * denominator == numerator * result.denominator
  }

  if denominator <= 0 { fail :denominator_not_positive }
  if numerator < 0 { fail :negative_share }
  in_lowest_terms(numerator, denominator)
}

pub fn Share.zero() -> Share { Share { numerator: 0, denominator: 1 } }

pub fn Share.is_below(self, other: Share) -> Bool {
  claim result == (@numerator * other.denominator < other.numerator * @denominator)
  claim never panics

  scaled = wide_product(@numerator, other.denominator)
  scaled.compare(wide_product(other.numerator, @denominator)) < 0
}

// The share of a loss that a price is.
pub fn share_of(price: Price, loss: Int) -> Share {
  require loss > 0
  claim result.is_exactly(price, loss)

  in_lowest_terms(price.numerator, i128(loss) * price.denominator)
}

// Whether a share of a loss is at least `price`.
pub fn reaches(share: Share, loss: Int, price: Price) -> Bool {
  claim result == share.is_at_least(price, loss)

  scaled = wide_product(share.numerator, i128(loss) * price.denominator)
  scaled.compare(wide_product(price.numerator, share.denominator)) >= 0
}

pub spec fn Share.is_exactly(self, price: Price, loss: Int) -> Bool {
  price.numerator * @denominator == @numerator * loss * price.denominator
}

pub spec fn Share.is_at_least(self, price: Price, loss: Int) -> Bool {
  price.numerator * @denominator <= @numerator * loss * price.denominator
}

fn in_lowest_terms(numerator: i128, denominator: i128) -> Share {
  require numerator >= 0, denominator > 0
  claim result.numerator * denominator == numerator * result.denominator

  divisor = wide_gcd(numerator, denominator)
  proof prices.dividing_leaves_coprime(numerator, denominator, divisor)
  Share { numerator: numerator / divisor, denominator: denominator / divisor }
}

// An i128 has no `gcd`.
fn wide_gcd(a: i128, b: i128) -> i128 {
  require a >= 0, b > 0
  claim result > 0
  claim every d: i128 {
    if d > 0 { (result % d == 0) == (b % d == 0 and a % b % d == 0) }
  }

  var divisor = b, rest = a % b
  while rest > 0 {
    invariant every d: i128 {
      if d > 0 {
        (divisor % d == 0 and rest % d == 0) == (b % d == 0 and a % b % d == 0)
      }
    }

    decreases rest

    prove every d: i128 {
      if d > 0 and rest % d == 0 { (divisor % d == 0) == (divisor % rest % d == 0) }
    } by {
      prices.divides_remainder(divisor, rest, d)
    }

    (divisor, rest) = (rest, divisor % rest)
  }

  divisor
}

// Two shares are `==` just if they're the same fraction.
pub proof fn equal_values_are_equal(a: Share, b: Share) {
  claim (a == b) == (a.numerator * b.denominator == b.numerator * a.denominator)

  if a.numerator * b.denominator == b.numerator * a.denominator {
    prices.lowest_terms_are_least(a.numerator, a.denominator, b.numerator, b.denominator)
    prices.lowest_terms_are_least(b.numerator, b.denominator, a.numerator, a.denominator)
  }
}
