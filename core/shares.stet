// Prices as shares of the root's loss, which those who prune decision trees call the complexity
// parameter.

import ./prices { Price }
import ./products { wide_product }

// It's kept in lowest terms, so `==` compares values. The denominator is wider than a price's,
// because a stage's share has its price's denominator times the root's loss.
pub type Share { pub readonly numerator: i128, pub readonly denominator: i128 }
  where numerator >= 0 and denominator > 0

pub Share is Equal

pub Share is Shown {
  fn text(self) -> Text {
    if @denominator == 1 { "{@numerator}" } else { "{@numerator}/{@denominator}" }
  }
}

pub type ShareError = negative_share | denominator_not_positive

pub ShareError is Shown {
  fn text(self) -> Text {
    match self {
      :negative_share => "a share can't be negative"
      :denominator_not_positive => "a share's denominator has to be positive"
    }
  }
}

// `Share(1, 100)` is a hundredth of the root's loss for each leaf.
pub fn Share.new(numerator: i128, denominator: i128 = 1) -> Share fails ShareError {
  if denominator <= 0 { fail :denominator_not_positive }
  if numerator < 0 { fail :negative_share }
  in_lowest_terms(numerator, denominator)
}

pub fn Share.zero() -> Share { Share { numerator: 0, denominator: 1 } }

// The share of a loss that a price is.
pub fn share_of(price: Price, loss: Int) -> Share {
  require loss > 0

  in_lowest_terms(price.numerator, i128(loss) * price.denominator)
}

// Whether this share of a loss is at least `price`.
pub fn Share.reaches(self, price: Price, loss: Int) -> Bool {
  wide_product(@numerator, i128(loss) * price.denominator)
      .compare(wide_product(price.numerator, @denominator))
    >= 0
}

fn in_lowest_terms(numerator: i128, denominator: i128) -> Share {
  require numerator >= 0, denominator > 0

  divisor = wide_gcd(numerator, denominator)
  Share { numerator: numerator / divisor, denominator: denominator / divisor }
}

// An i128 has no `gcd`.
fn wide_gcd(a: i128, b: i128) -> i128 {
  require a >= 0, b > 0

  var divisor = b, rest = a % b
  while rest > 0 {
    decreases rest

    (divisor, rest) = (rest, divisor % rest)
  }

  divisor
}
