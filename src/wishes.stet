// What the musician asks for.
import ./fraction { PureRatio, pure_ratio }
import ./keyboard { Interval }
import ./primes { Product, Term }

pub type Kind = pure | equal

// An interval, and the ratio at which it's pure. Its *error* is its size divided by that ratio.
pub type Aim {
  pub readonly interval: Interval,
  pub readonly ratio: PureRatio,  // as it was written, so not always in lowest terms
  pub readonly pure: Product,     // the same in primes, kept since large numbers are slow to split
}

// Other modules can neither make an Aim another way nor change one, so its two forms always agree.
pub fn Aim.new(interval: Interval, ratio: PureRatio) -> Aim {
  claim result.interval == interval and result.ratio == ratio
  claim result.pure == Product.of(Term(ratio.numerator), Term(ratio.denominator))

  Aim { interval, ratio, pure: fraction.in_primes(ratio) }
}

// An interval's two notes in her own spelling, as in Ab-Eb.
pub data Spelling { from: Text, to: Text }

pub Spelling is Shown {
  fn text(self) -> Text { "{@from}-{@to}" }
}

// A wish about one interval. A `pure` wish wants no error, and an `equal` one wants the same error
// as the other `equal` wishes on its line.
pub data Wish { line: Int, kind: Kind, aim: Aim, spelling: Spelling }

// The interval with its ratio, as in Ab-Eb=3/2.
pub fn Wish.label(self) -> Text { "{@spelling}={@aim.ratio}" }

pub spec fn Wish.shares_error_with(self, other: Wish) -> Bool {
  @kind == :equal and other.kind == :equal and @line == other.line
}

// The pure ratio of an interval of this many semitones, if musicians agree on one. They don't for
// seconds, sevenths or the tritone.
pub table usual_ratio(semitones: keyboard.Note) -> PureRatio? {
  3    => pure_ratio(6, 5)
  4    => pure_ratio(5, 4)
  5    => pure_ratio(4, 3)
  7    => pure_ratio(3, 2)
  8    => pure_ratio(8, 5)
  9    => pure_ratio(5, 3)
  else => none
}
