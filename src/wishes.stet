// What the musician asks for.
import ./fraction { PureRatio, pure_ratio }
import ./keyboard { Interval }
import ./primes { Product }

pub type Kind = pure | equal

// An interval, and the ratio at which it's pure. Its *error* is its size divided by that ratio.
pub data Aim { interval: Interval, pure: Product }

// A wish about one interval. A `pure` wish wants no error, and an `equal` one wants the same error
// as the other `equal` wishes on its line.
pub data Wish {
  line: Int,
  kind: Kind,
  aim: Aim,
  ratio: PureRatio,     // the aim's pure ratio, as she wrote it
  names: (Text, Text),  // the interval's two notes, in her own spelling
}

// The interval in her own spelling, as in Ab-Eb.
pub fn Wish.name(self) -> Text { "{@names.0}-{@names.1}" }

// The same with its ratio, as in Ab-Eb=3/2.
pub fn Wish.label(self) -> Text { "{@name()}={@ratio}" }

pub spec fn Wish.shares_error_with(self, other: Wish) -> Bool {
  @kind == :equal and other.kind == :equal and @line == other.line
}

// The pure ratio of an interval of this many semitones, if musicians agree on one. They don't for
// seconds, sevenths or the tritone.
pub table usual_ratio(semitones: keyboard.Note) -> PureRatio? {
  3    => pure_ratio(6, 5)
  4    => pure_ratio(5, 4)
  5    => pure_ratio(4, 3)
  7    => pure_ratio(3, 2)
  8    => pure_ratio(8, 5)
  9    => pure_ratio(5, 3)
  else => none
}
