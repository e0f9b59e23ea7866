// Prices as shares of the root's loss, which those who prune decision trees call the complexity
// parameter.

import ./fractions { are_coprime, is_negative }
import ./prices { Price }
import ./products { wide_product }

// It's kept in lowest terms, so `==` compares values. The denominator is wider than a price's,
// because a stage's share has its price's denominator times the root's loss.
pub type Share { pub readonly numerator: i128, pub readonly denominator: i128 }
  where numerator >= 0 and denominator > 0
  claim are_coprime(@numerator, @denominator)

pub Share is Equal

pub Share is Shown {
  fn text(self) -> Text { fractions.to_text(@numerator, @denominator) }
}

pub type ShareError = negative_share | denominator_not_positive

pub ShareError is Shown {
  fn text(self) -> Text {
    match self {
      :negative_share => "a share can't be negative"
      :denominator_not_positive => "a share's denominator has to be positive"
    }
  }
}

// `Share(1, 100)` is a hundredth of the root's loss for each leaf.
pub fn Share.new(numerator: i128, denominator: i128 = 1) -> Share fails ShareError {
  claim fails == (numerator < 0 or denominator < 1)
  claim if fails error {
    match error {
      :negative_share => numerator < 0 and denominator >= 1
      :denominator_not_positive => denominator < 1
    }
  }

  claim if fails :negative_share { is_negative(numerator, denominator) }

  claim if succeeds {
    result.numerator * denominator == numerator * result.denominator
  }

  if denominator <= 0 { fail :denominator_not_positive }
  if numerator < 0 { fail :negative_share }
  share_from_terms(numerator, denominator)
}

pub fn Share.zero() -> Share { Share { numerator: 0, denominator: 1 } }

pub fn Share.is_below(self, other: Share) -> Bool {
  claim result == (@numerator * other.denominator < other.numerator * @denominator)
  claim never panics

  fractions.is_less_wide(@numerator, @denominator, other.numerator, other.denominator)
}

// The share of a loss that a price is.
pub fn share_of(price: Price, loss: Int) -> Share {
  require loss > 0
  claim result.is_exactly(price, loss)

  share_from_terms(price.numerator, i128(loss) * price.denominator)
}

// Whether a share of a loss is at least `price`.
pub fn decide_is_at_least(share: Share, price: Price, loss: Int) -> Bool {
  claim result == share.is_at_least(price, loss)

  scaled = wide_product(share.numerator, i128(loss) * price.denominator)
  scaled.compare(wide_product(price.numerator, share.denominator)) >= 0
}

pub spec fn Share.is_exactly(self, price: Price, loss: Int) -> Bool {
  price.numerator * @denominator == @numerator * loss * price.denominator
}

pub spec fn Share.is_at_least(self, price: Price, loss: Int) -> Bool {
  price.numerator * @denominator <= @numerator * loss * price.denominator
}

// This is `Share.new` for terms that are known to be valid.
fn share_from_terms(numerator: i128, denominator: i128) -> Share {
  require numerator >= 0, denominator > 0
  claim result.numerator * denominator == numerator * result.denominator

  (top, bottom) = fractions.lowest_terms(numerator, denominator)
  Share { numerator: top, denominator: bottom }
}

// Two shares are `==` just if they're the same fraction. Each type has its own `==`, so this is
// claimed of a share as well as of a price.
pub proof fn equal_values_are_equal(a: Share, b: Share) {
  claim (a == b) == (a.numerator * b.denominator == b.numerator * a.denominator)

  fractions.lowest_terms_are_unique(a.numerator, a.denominator, b.numerator, b.denominator)
}
