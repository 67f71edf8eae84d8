// The pairs of notes whose beats a tuner can count.
import ./distances { frequency, is_tied }
import ./fraction { Fraction, lowest_terms }
import ./keyboard { Interval, Note }
import ./meaning { is_pure }
import ./reference { Reference }
import ./tuning { Tuning }
import ./wishes { Aim, Wish }

// The ratio of the right key to the left, in lowest terms, at which a pair has no beats. Harmonics
// above the tenth can't be heard well.
pub type Harmonics = Fraction where 1 <= it.numerator <= 10 and it.denominator <= 10

// Beats in a hundred seconds. Any more than these are too fast to count.
pub type Hundredths = Int where 1 <= it <= 1200

pub type Beats =
  | pure
  | slight  // not pure, but under 0.01 a second
  | counted(rate: Hundredths, is_wide: Bool)

// Two notes that aren't free, taken in the order in which a tuner would set them. The ratio and the
// beats are the same in both orders.
pub data Pair { from: Note, to: Note, ratio: Harmonics, beats: Beats }

// Neither note is free, and (rule 3) the pair is pure just if it's exactly at its ratio.
pub spec fn Pair.is_true_of(self, solved: Tuning, reference: Reference) -> Bool {
  keys = Interval { from: min(@from, @to), to: max(@from, @to) }
  aim = Aim(keys, @ratio)
  is_tied(reference.note, @from, solved)
    and is_tied(reference.note, @to, solved)
    and (@beats is :pure) == is_pure(aim, solved.granted)
}

// Returns every pair that a tuner can use, once in each order.
pub fn usable(solved: Tuning, reference: Reference) -> List<Pair> {
  claim every pair in result { pair.is_true_of(solved, reference) }

  var found = List<Pair>()
  for left in 0..12 {
    for right in left + 1..12 {
      pair = pair_of(solved, reference, left, right) else continue
      found.push(pair)
      found.push(Pair { ..pair, from: right, to: left })
    }
  }

  found
}

fn pair_of(solved: Tuning, reference: Reference, left: Note, right: Note) -> Pair? {
  require left < right
  claim if result is some(pair) {
    pair.from == left and pair.to == right and pair.is_true_of(solved, reference)
  }

  left_hertz = try frequency(solved, reference, left)
  right_hertz = try frequency(solved, reference, right)
  harmonics = try harmonics_of(left, right, solved.granted)
  aim = Aim(Interval { from: left, to: right }, harmonics)

  beats: Beats = if solved.is_pure(aim) {
    :pure
  } else {
    try count(F64(harmonics.numerator) * left_hertz, F64(harmonics.denominator) * right_hertz)
  }

  Pair { from: left, to: right, ratio: harmonics, beats }
}

// Frequencies are floats, which are off by less than this part of themselves.
const float_error = 1e-12

// Takes the frequencies of the left and the right note's harmonics, which aren't exactly the same.
// Returns none if they beat too fast to count.
fn count(left_hertz: F64, right_hertz: F64) -> Beats? {
  // Just tunings often have a rate that's exactly on a boundary, such as 4.125. Without the margin,
  // equal rates could be rounded apart.
  rate = (right_hertz - left_hertz).abs() + float_error * left_hertz
  if rate < 0.01 { return :slight }

  hundredths = try (100.0 * rate).round().to_int()
  :counted(try Hundredths.of(hundredths), right_hertz > left_hertz)
}

// Returns none if the harmonics are too high to hear.
fn audible(numerator: Int, denominator: Int) -> Harmonics? {
  Harmonics.of(lowest_terms(numerator, denominator))
}

// Returns the ratio that two keys are counted against, or none if they have none.
fn harmonics_of(left: Note, right: Note, list: [Wish]) -> Harmonics? {
  keys = Interval { from: left, to: right }
  for wish in list {
    Fraction { numerator, denominator } = wish.aim.ratio
    wished = if wish.aim.interval == keys {
      audible(numerator, denominator)
    } else if wish.aim.interval == Interval { from: right, to: left } {
      audible(2 * denominator, numerator)  // It goes up past B, so it's turned over.
    } else {
      none
    }

    if wished is not none { return wished }
  }

  usual = try wishes.usual_ratio(keys.semitones())
  audible(usual.numerator, usual.denominator)
}
