// Words for the size of an error.
import ./fraction { Fraction, PureRatio, pure_ratio }
import ./ratio { Ratio }

table Comma   | title: Str              | ratio: PureRatio {
  pythagorean | "the Pythagorean comma" | pure_ratio(531_441, 524_288)
  syntonic    | "the syntonic comma"    | pure_ratio(81, 80)
  diesis      | "the diesis"            | pure_ratio(128, 125)
  schisma     | "the schisma"           | pure_ratio(32_805, 32_768)
}

// An error that would be shown as 0.00 cents still isn't pure, so it gets other words. They give no
// direction, since rounding could get that wrong.
fn is_tiny(error: Ratio) -> Bool { error.cents().abs() < 0.01 }

// For a cell of a table, as in -5.38.
pub fn brief(error: Ratio) -> Text {
  require not error.is_one()
  claim result != "pure" and result != "free"

  if is_tiny(error) { return "<0.01" }
  sign = if error.cents() > 0.0 { "+" } else { "-" }
  "{sign}{error.cents().abs().to_fixed(2)}"
}

// As in "5.38 cents narrow (1/4 of the syntonic comma)".
pub fn describe(error: Ratio) -> Text {
  claim (result == "pure") == error.is_one()

  if error.is_one() { return "pure" }

  direction = if error.cents() > 0.0 { "wide" } else { "narrow" }
  size = if is_tiny(error) {
    "under 0.01 cents off"
  } else {
    "{error.cents().abs().to_fixed(2)} cents {direction}"
  }

  "{size} ({in_commas(error) else "a factor of {error}"})"
}

fn in_commas(error: Ratio) -> Text? {
  for comma in Comma.all {
    part = error.as_power_of(fraction.in_primes(comma.ratio)) else continue
    count = part.numerator.abs()
    if part.denominator > 1 {
      return "{Fraction { ..part, numerator: count }} of {comma.title}"
    }

    return if count == 1 { comma.title } else { "{count} times {comma.title}" }
  }

  none
}
