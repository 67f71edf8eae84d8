// The half-semitone limit: whether a written ratio is near enough to the step between its keys.
part proofs/nearness

import big
import ./fraction { PureRatio }
import ./keyboard { Note }

// Whether a ratio is less than half an equal semitone from this many of them. One that isn't
// belongs to other keys, or is upside down. In 24th powers, half a semitone is exactly a factor
// of 2.
pub fn is_near(ratio: PureRatio, semitones: Note) -> Bool {
  // Rule 6.
  claim result == every other: Int {
    other == semitones or is_nearer(ratio.numerator, ratio.denominator, semitones, other)
  }

  proof nearest_is_within_half(ratio.numerator, ratio.denominator, semitones)
  written = big.Nat.from_u64(u64(ratio.numerator)).pow(24)
  keys = big.Nat.from_u64(u64(ratio.denominator)).pow(24).shl(2 * semitones)
  written.compare(keys.shl(1)) < 0 and keys.compare(written.shl(1)) < 0
}

// A ratio is nearer to one number of equal semitones than to another.
spec fn is_nearer(numerator: Int, denominator: Int, semitones: Int, other: Int) -> Bool {
  (above, below) = mismatch(numerator, denominator, semitones)
  (other_above, other_below) = mismatch(numerator, denominator, other)
  above * other_below < other_above * below
}

// The interval between a ratio and some equal semitones, as a fraction that's at least 1. It's
// raised to the 12th power, which makes each semitone a factor of 2.
spec fn mismatch(numerator: Int, denominator: Int, semitones: Int) -> (Int, Int) {
  ratio = big.power(numerator, 12) * big.power(2, max(0 - semitones, 0))
  keys = big.power(denominator, 12) * big.power(2, max(semitones, 0))
  (max(ratio, keys), min(ratio, keys))
}
