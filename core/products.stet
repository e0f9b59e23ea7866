// Products that are too wide for an i128.
//
// `Integer.mul` recurses, so nothing that calls it can be proved never to run out of stack. Use
// these in its place.

import big { Integer }

const half_limb = 1 << 32

pub fn product(a: Integer, b: Integer) -> Integer {
  claim result.value() == a.value() * b.value()

  if b.to_int() is some(small) { return a.mul_int(small) }

  // This is long multiplication. It takes half a limb at a time, since a whole one isn't an Int.
  var total = Integer.from_int(0)
  for at, limb in reverse b.magnitude.limbs {
    invariant total.value() == a.value() * big.limbs_value(b.magnitude.limbs[at..])

    total = total.mul_int(half_limb).add(a.mul_int(Int(limb / half_limb)))
    total = total.mul_int(half_limb).add(a.mul_int(Int(limb % half_limb)))
  }

  if b.negative { total.neg() } else { total }
}

pub fn wide_product(a: i128, b: i128) -> Integer {
  claim result.value() == a * b

  product(Integer.from_i128(a), Integer.from_i128(b))
}

pub fn square(a: Integer) -> Integer {
  claim result.value() == squared(a.value())

  product(a, a)
}

pub spec fn squared(n: Int) -> Int { n * n }
