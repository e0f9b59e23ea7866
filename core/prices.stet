// Prices, as exact fractions.

import ./fractions { are_coprime, is_negative }

// What one leaf costs, in units of loss. It's kept in lowest terms, so `==` compares values. The
// numerator is wide because it can be a sum of many losses.
pub type Price { pub readonly numerator: i128, pub readonly denominator: Int }
  where numerator >= 0 and denominator > 0
  claim are_coprime(@numerator, @denominator)

pub Price is Equal

pub Price is Shown {
  fn text(self) -> Text { fractions.to_text(@numerator, @denominator) }
}

pub type PriceError = negative_numerator | denominator_not_positive

pub PriceError is Shown {
  fn text(self) -> Text {
    match self {
      :negative_numerator => "a price can't be negative"
      :denominator_not_positive => "a price's denominator has to be positive"
    }
  }
}

// `Price(3)` is 3 for each leaf, and `Price(7, 2)` is three and a half.
pub fn Price.new(numerator: i128, denominator: Int = 1) -> Price fails PriceError {
  claim fails == (numerator < 0 or denominator <= 0)
  claim if fails error {
    match error {
      :negative_numerator => numerator < 0 and denominator > 0
      :denominator_not_positive => denominator <= 0
    }
  }

  claim if fails :negative_numerator { is_negative(numerator, denominator) }

  claim if succeeds {
    result.numerator * denominator == numerator * result.denominator
  }

  if denominator <= 0 { fail :denominator_not_positive }
  if numerator < 0 { fail :negative_numerator }
  price_from_terms(numerator, denominator)
}

pub fn Price.zero() -> Price { Price { numerator: 0, denominator: 1 } }

pub fn Price.is_below(self, other: Price) -> Bool {
  claim result == (@numerator * other.denominator < other.numerator * @denominator)
  claim never panics

  fractions.is_less(@numerator, @denominator, other.numerator, other.denominator)
}

// This is `Price.new` for terms that are known to be valid.
pub fn price_from_terms(numerator: i128, denominator: Int) -> Price {
  require numerator >= 0, denominator > 0
  claim result.numerator * denominator == numerator * result.denominator

  (top, bottom) = fractions.lowest_terms(numerator, denominator)
  Price { numerator: top, denominator: Int(bottom) }
}

// Whether a price is below another, where none is above every price.
pub spec fn is_under(price: Price, other: Price?) -> Bool {
  finite = other else return true
  price.numerator * finite.denominator < finite.numerator * price.denominator
}

// Whether two prices are the same fraction.
pub spec fn is_same(a: Price, b: Price) -> Bool {
  a.numerator * b.denominator == b.numerator * a.denominator
}

// Two prices are `==` just if they're the same fraction.
pub proof fn equal_values_are_equal(a: Price, b: Price) {
  claim (a == b) == is_same(a, b)

  fractions.lowest_terms_are_unique(a.numerator, a.denominator, b.numerator, b.denominator)
}
