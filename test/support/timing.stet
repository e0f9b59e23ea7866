// How the scripts tell slow code from a slow machine.

import random

// Times are measured in sorts of as many random numbers as there are nodes, so that the limits
// hold on a slow or busy machine too.
pub fn time_to_sort(size: Size) -> Duration {
  var rng = random.new(2), numbers = List<Int>()
  for _ in 0..size { numbers.push(rng.below(1 << 60)) }

  start = Clock.monotonic()
  numbers.sort_with((a, b) => a < b)
  elapsed = Clock.monotonic() - start
  if not numbers.is_sorted() { panic("the numbers weren't sorted") }
  elapsed
}

// A pause of the machine can spoil one try, but slow code spoils them all.
const tries = 3

pub fn panic_if_always_slow<E>(name: Str, is_in_time: fn() -> Bool fails E) {
  for _ in 0..tries {
    if is_in_time() { return }
  }

  panic("{name}: too slow in all {tries} tries")
}
