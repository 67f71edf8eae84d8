// Fractions written as primes raised to whole powers, so that 5/4 is 2^-2 * 5.
part proofs/primes

import big

pub type Term = u32 where it > 0

pub type Product { powers: Map<Int, Int> }

pub fn Product.one() -> Product {
  claim every prime: Int { result.power(prime) == 0 }

  Product { powers: Map() }
}

pub fn Product.octave() -> Product {
  claim every prime: Int {
    result.power(prime) == if prime == 2 { 1 } else { 0 }
  }

  Product { powers: Map.of_pairs([(2, 1)]) }
}

pub fn Product.of(numerator: Term, denominator: Term) -> Product {
  claim every prime: Int {
    result.power(prime)
      == prime_factors(numerator).count_of(prime) - prime_factors(denominator).count_of(prime)
  }

  combine(factorize(numerator), 1, factorize(denominator), -1)
}

fn factorize(number: Term) -> Product {
  claim every prime: Int { result.power(prime) == prime_factors(number).count_of(prime) }

  var powers = Map<Int, Int>()
  factors = prime_factors(number)
  for at, factor in factors {
    invariant every prime: Int { (powers.get(prime) else 0) == factors[..at].count_of(prime) }

    powers.increment(factor)
  }

  Product { powers }
}

// Rule 3 rests on this: comparing exponents only compares ratios if their bases really are primes.
fn prime_factors(number: Term) -> List<Int> {
  claim product_of(result) == number
  claim every factor in result { is_prime(factor) }

  var factors = List<Int>(), rest = Int(number), divisor = 2
  while divisor * divisor <= rest {
    invariant rest >= 1 and divisor >= 2 and product_of(factors) * rest == number
    invariant every factor in factors { is_prime(factor) }
    invariant has_no_divisor_below(rest, divisor)

    if rest % divisor == 0 {
      factors.push(divisor)
      rest /= divisor
    } else {
      divisor += 1
    }
  }

  if rest > 1 {
    proof small_divisors_are_enough(rest, divisor)
    factors.push(rest)
  }

  factors
}

spec fn product_of(factors: [Int]) -> Int {
  last = factors.last() else return 1
  product_of(factors[..factors.size - 1]) * last
}

spec fn is_prime(number: Int) -> Bool { number >= 2 and has_no_divisor_below(number, number) }

spec fn has_no_divisor_below(number: Int, limit: Int) -> Bool {
  every divisor in 2..limit { number % divisor != 0 }
}

// A prime that isn't written has the power 0.
pub fn Product.power(self, prime: Int) -> Int { @powers.get(prime) else 0 }

// The primes whose power isn't 0, smallest first.
pub fn Product.primes(self) -> List<Int> {
  @powers.keys().filter(prime => @power(prime) != 0).sorted()
}

pub fn Product.is_one(self) -> Bool {
  claim result == every prime: Int { @power(prime) == 0 }

  @powers.all((_, power) => power == 0)
}

// Whether the fraction is less than 1. This is exact, however close to 1 it is.
pub fn Product.is_below_one(self) -> Bool {
  var octaves = 0.0, bulk = 0.0
  for prime in @primes() {
    term = F64(@power(prime)) * F64(prime).log2()
    octaves += term
    bulk += term.abs()
  }

  // Each term adds at most a few roundings of `bulk` to the sum's error, so floats decide all but
  // the closest cases.
  rounding = 8.0 * F64(@powers.size) * F64.epsilon() * bulk
  if octaves.abs() > rounding { octaves < 0.0 } else { @multiplies_out_below_one() }
}

fn Product.multiplies_out_below_one(self) -> Bool {
  // A root of the fraction is on the same side of 1, and has smaller numbers.
  var common = 0
  for prime in @primes() { common = common.gcd(@power(prime)) }

  var numerator = big.Nat.from_u64(1), denominator = big.Nat.from_u64(1)
  for prime in @primes() {
    power = @power(prime) / common
    edit side = if power > 0 { numerator } else { denominator }
    side = side.mul(big.Nat.from_u64(u64(prime)).pow(power.abs()))
  }

  numerator.compare(denominator) < 0
}

// Returns a^a_times * b^b_times.
pub fn combine(a: Product, a_times: Int, b: Product, b_times: Int) -> Product {
  claim every prime: Int {
    result.power(prime) == a_times * a.power(prime) + b_times * b.power(prime)
  }

  var powers = Map<Int, Int>()
  for prime, power in a.powers { powers[prime] = a_times * power }
  for prime, power in b.powers { powers[prime] = a_times * a.power(prime) + b_times * power }
  Product { powers }
}

// Takes a root that's known to come out whole.
pub fn Product.whole_root(self, degree: Int) -> Product {
  require degree > 0, @powers.all((_, power) => power % degree == 0)
  claim every prime: Int { degree * result.power(prime) == @power(prime) }

  var powers = Map<Int, Int>()
  for prime, power in @powers { powers[prime] = power / degree }
  Product { powers }
}
