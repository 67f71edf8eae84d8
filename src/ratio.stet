// Exact frequency ratios, as primes raised to fractional powers.
import ./fraction { Fraction, lowest_terms }
import ./primes { Product, combine }

// The `root`th root of `product`. One ratio can be written with different roots, so compare two by
// `equals`, and not by `==`.
pub data Ratio { product: Product, root: Root = 1 }

pub type Root = Int where it > 0

pub fn Ratio.is_one(self) -> Bool {
  claim result == every prime: Int { @product.power(prime) == 0 }

  @product.is_one()
}

pub fn Ratio.equals(self, other: Ratio) -> Bool {
  claim result == every prime: Int {
    other.root * @product.power(prime) == @root * other.product.power(prime)
  }

  combine(@product, other.root, other.product, 0 - @root).is_one()
}

pub fn Ratio.is_below_one(self) -> Bool { @product.is_below_one() }

// Whether this ratio is exactly further from 1 than the other is, in either direction.
pub fn Ratio.is_further_from_one(self, other: Ratio) -> Bool {
  mine = if @is_below_one() { 0 - other.root } else { other.root }
  theirs = if other.is_below_one() { 0 - @root } else { @root }
  combine(other.product, theirs, @product, 0 - mine).is_below_one()
}

// Whether this ratio is exactly the other, or its inverse.
pub fn Ratio.is_as_far_from_one(self, other: Ratio) -> Bool {
  claim result == any sign in [1, -1] {
    every prime: Int {
      other.root * @product.power(prime) == sign * @root * other.product.power(prime)
    }
  }

  @equals(other) or @equals(other.inverse())
}

pub fn Ratio.inverse(self) -> Ratio {
  claim result.root == @root
  claim every prime: Int { result.product.power(prime) == 0 - @product.power(prime) }

  Ratio { product: combine(@product, -1, Product.one(), 0), root: @root }
}

pub fn Ratio.times(self, other: Ratio) -> Ratio {
  claim every prime: Int {
    @root * other.root * result.product.power(prime)
      == result.root * (other.root * @product.power(prime) + @root * other.product.power(prime))
  }

  root = @root / @root.gcd(other.root) * other.root

  // These steps keep the proof quick: the new root is a multiple of both.
  spec common = @root.gcd(other.root)
  prove root == other.root / common * @root
  prove root / @root * @root == root
  prove root / other.root * other.root == root
  Ratio { product: combine(@product, root / @root, other.product, root / other.root), root }
}

// Returns the power to which `unit` has to be raised to give this ratio, if there is one.
pub fn Ratio.as_power_of(self, unit: Product) -> Fraction? {
  prime = try unit.primes().first()
  power = lowest_terms(@product.power(prime), @root * unit.power(prime))
  raised = combine(unit, power.numerator, Product.one(), 0)
  if @equals(Ratio { product: raised, root: power.denominator }) { power } else { none }
}

// The ratio's approximate size, of which an octave has 1,200. It's for showing ratios, and must
// never decide whether one is pure, or which of two is larger.
pub fn Ratio.cents(self) -> F64 {
  var octaves = 0.0
  for prime in @product.primes() { octaves += F64(@product.power(prime)) * F64(prime).log2() }
  1200.0 * octaves / F64(@root)
}

// The exact form, as in 2^-1 * 5^(3/4).
pub Ratio is Shown {
  fn text(self) -> Text {
    if @is_one() { return "1" }

    factors = @product.primes().map(prime => {
      power = lowest_terms(@product.power(prime), @root)
      if power.denominator > 1 { return "{prime}^({power})" }
      if power.numerator == 1 { "{prime}" } else { "{prime}^{power.numerator}" }
    })

    factors.join(" * ")
  }
}
