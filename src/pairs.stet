// The pairs of notes whose beats a tuner can count.
import ./keyboard { Interval, Note }
import ./ratio { lowest_terms }
import ./wishes { Wish }

pub type Harmonic = u32 where 1 <= it <= 10  // higher ones can't be heard well

// The ratio of the right key to the left, in lowest terms, at which a pair has no beats.
pub data Harmonics { numerator: Harmonic, denominator: Harmonic }

pub Harmonics is Shown {
  fn text(self) -> Text { "{@numerator}/{@denominator}" }
}

// Returns none if they're too high to hear.
fn Harmonics.of(numerator: Int, denominator: Int) -> Harmonics? {
  reduced = lowest_terms(numerator, denominator)
  Harmonics {
    numerator: try Harmonic.of(reduced.numerator),
    denominator: try Harmonic.of(reduced.denominator),
  }
}

// Returns the ratio that two keys are counted against, or none if they have none.
fn harmonics_of(left: Note, right: Note, list: [Wish]) -> Harmonics? {
  keys = Interval { from: left, to: right }
  for wish in list {
    (above, below) = wish.ratio
    wished = if wish.aim.interval == keys {
      Harmonics.of(above, below)
    } else if wish.aim.interval == Interval { from: right, to: left } {
      Harmonics.of(2 * Int(below), above)  // It goes up past B, so it's turned over.
    } else {
      none
    }

    if wished is not none { return wished }
  }

  (above, below) = try wishes.usual_ratio(keys.semitones())
  Harmonics.of(above, below)
}
