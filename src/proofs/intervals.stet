// The lemmas behind the claims about the groups and the leftover error.
part of intervals

// The errors of all the fifths, without the fixed ones among the first `count`.
spec fn left_after(tuning: Candidate, fifths: [Aim], count: Int, solved: Tuning) -> Int {
  require 0 <= count <= fifths.size

  total_of(tuning, fifths)
    - total_of(tuning, fifths[..count])
    + total_of(tuning, free_among(fifths[..count], solved))
}

// Along a chain of fifths from Eb, the pitches cancel except at the ends. After twelve those are
// the same, which leaves seven octaves.
proof fn chain_of_fifths(tuning: Candidate, fifths: [Aim], pure: Product, count: Int) {
  require 0 <= count <= fifths.size
  require every step, aim in fifths {
    aim.interval == Interval.above((3 + 7 * step) % 12, 7) and aim.pure == pure
  }

  spec end = 3 + 7 * count
  spec octaves = if tuning.prime == 2 { end / 12 } else { 0 }
  claim total_of(tuning, fifths[..count])
    == tuning.powers[end % 12]
      - tuning.powers[3]
      + tuning.root * (octaves - count * pure.power(tuning.prime))

  if count > 0 { chain_of_fifths(tuning, fifths, pure, count - 1) }
}

// Multiplying ratios adds their exponents.
proof fn product_agrees(tuning: Candidate, a: Ratio, x: Int, b: Ratio, y: Int, both: Ratio) {
  require tuning.agrees(a, x), tuning.agrees(b, y)
  require a.root * b.root * both.product.power(tuning.prime)
    == both.root * (b.root * a.product.power(tuning.prime) + a.root * b.product.power(tuning.prime))
  claim tuning.agrees(both, x + y)
}

proof fn equal_errors_are_alike(a: Ratio, b: Ratio, aim: Aim, list: [Wish]) {
  require every prime: Int {
    b.root * a.product.power(prime) == a.root * b.product.power(prime)
  }

  require is_error(b, aim, list)
  claim is_error(a, aim, list)
  claim is_one(a) == is_one(b)
}

proof fn pure_means_no_error(solved: Tuning, error: Ratio, aim: Aim) {
  require is_error(error, aim, solved.granted), not is_impossible(solved.granted)
  claim is_one(error) == is_pure(aim, solved.granted)
}
