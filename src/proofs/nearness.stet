// The lemmas behind the claim that a ratio is accepted just on the keys that are nearest to it.
part of nearness

proof fn nearest_is_within_half(numerator: Int, denominator: Int, semitones: Note) {
  require numerator > 0, denominator > 0

  spec ratio = big.power(numerator, 24)
  spec keys = big.power(denominator, 24) * big.power(2, 2 * semitones)
  claim (ratio < 2 * keys and keys < 2 * ratio) == every other: Int {
    other == semitones or is_nearer(numerator, denominator, semitones, other)
  }

  big.exponents_add(numerator, 12, 12)
  big.exponents_add(denominator, 12, 12)
  big.exponents_add(2, semitones, semitones)

  // a/b is the 12th power of the ratio divided by the step between its keys.
  spec a = big.power(numerator, 12)
  spec b = big.power(denominator, 12) * big.power(2, semitones)
  prove ratio == a * a and keys == b * b
  prove every other: Int {
    is_nearer(numerator, denominator, semitones, other) == is_on_this_side(a, b, other - semitones)
  } by {
    nearer_is_a_side(numerator, denominator, semitones, other)
  }

  prove is_on_this_side(a, b, 1) == (ratio < 2 * keys)
  prove is_on_this_side(a, b, -1) == (keys < 2 * ratio)
  prove is_nearer(numerator, denominator, semitones, semitones + 1) == (ratio < 2 * keys)
  prove is_nearer(numerator, denominator, semitones, semitones - 1) == (keys < 2 * ratio)
  prove every step: Int {
    if step != 0 and ratio < 2 * keys and keys < 2 * ratio { is_on_this_side(a, b, step) }
  } by {
    if step != 0 { big.power_of_two_is_monotonic(1, max(step, 0 - step)) }
  }
}

// The fraction a/b is on 1's side of the point that's halfway to 2^step.
spec fn is_on_this_side(a: Int, b: Int, step: Int) -> Bool {
  (step > 0 and a * a < b * b * big.power(2, step))
    or (step < 0 and b * b < a * a * big.power(2, 0 - step))
}

proof fn nearer_is_a_side(numerator: Int, denominator: Int, semitones: Note, other: Int) {
  require numerator > 0, denominator > 0

  spec a = big.power(numerator, 12)
  spec b = big.power(denominator, 12) * big.power(2, semitones)
  claim is_nearer(numerator, denominator, semitones, other)
    == is_on_this_side(a, b, other - semitones)

  // c/d is to the other number of semitones what a/b is to the keys' own.
  spec c = a * big.power(2, max(0 - other, 0))
  spec d = big.power(denominator, 12) * big.power(2, max(other, 0))
  spec factor = big.power(2, max(other - semitones, semitones - other))
  if other > semitones {
    big.exponents_add(2, semitones, other - semitones)
    halfway(a, b, c, d, factor)
  } else if other < semitones {
    if other >= 0 {
      big.exponents_add(2, other, semitones - other)
    } else {
      big.exponents_add(2, semitones, 0 - other)
    }

    halfway(b, a, d, c, factor)
  }
}

// Of two fractions, the larger is nearer to 1 just if its square is below their quotient.
proof fn halfway(a: Int, b: Int, c: Int, d: Int, factor: Int) {
  require a > 0, b > 0, c > 0, d > 0, factor > 1, a * d == b * c * factor
  claim (max(a, b) * min(c, d) < max(c, d) * min(a, b)) == (a * a < b * b * factor)

  prove (a * c < b * d) == (a * a * c < a * b * d)
  prove a * b * d == b * b * factor * c
}
