// A ratio of two whole numbers. Its uses differ only in their limits.
import ./primes { Product, Term }

// It needn't be in lowest terms, and is shown as it stands, even as 2/1.
pub data Fraction { numerator: Int, denominator: Int } where denominator > 0

pub Fraction is Shown {
  fn text(self) -> Text { "{@numerator}/{@denominator}" }
}

pub fn lowest_terms(numerator: Int, denominator: Int) -> Fraction {
  common = numerator.gcd(denominator) * denominator.sign()
  Fraction { numerator: numerator / common, denominator: denominator / common }
}

// The ratio of a pure interval or a comma. Both numbers are Terms, to be split into primes.
pub type PureRatio = Fraction
  where 1 <= it.numerator <= u32.max_value() and it.denominator <= u32.max_value()

pub fn pure_ratio(numerator: Term, denominator: Term) -> PureRatio {
  Fraction { numerator, denominator }
}

pub fn in_primes(ratio: PureRatio) -> Product {
  Product.of(Term(ratio.numerator), Term(ratio.denominator))
}
