// Fractions written as primes raised to whole powers, so that 5/4 is 2^-2 * 5.

pub type Term = u32 where it > 0

pub type Product { powers: Map<Int, Int> }

pub fn Product.one() -> Product {
  claim every prime: Int { result.power(prime) == 0 }

  Product { powers: Map() }
}

pub fn Product.octave() -> Product {
  claim every prime: Int {
    result.power(prime) == if prime == 2 { 1 } else { 0 }
  }

  Product { powers: Map.of_pairs([(2, 1)]) }
}

pub fn Product.of(numerator: Term, denominator: Term) -> Product {
  combine(factorize(numerator), 1, factorize(denominator), -1)
}

fn factorize(number: Term) -> Product {
  var powers = Map<Int, Int>(), rest = Int(number), divisor = 2
  while divisor * divisor <= rest {
    if rest % divisor == 0 {
      powers.increment(divisor)
      rest /= divisor
    } else {
      divisor += 1
    }
  }

  if rest > 1 { powers.increment(rest) }
  Product { powers }
}

// A prime that isn't written has the power 0.
pub fn Product.power(self, prime: Int) -> Int { @powers.get(prime) else 0 }

// The primes whose power isn't 0, smallest first.
pub fn Product.primes(self) -> List<Int> {
  @powers.keys().filter(prime => @power(prime) != 0).sorted()
}

pub fn Product.is_one(self) -> Bool {
  claim result == every prime: Int { @power(prime) == 0 }

  @powers.all((_, power) => power == 0)
}

// Returns a^a_times * b^b_times.
pub fn combine(a: Product, a_times: Int, b: Product, b_times: Int) -> Product {
  claim every prime: Int {
    result.power(prime) == a_times * a.power(prime) + b_times * b.power(prime)
  }

  var powers = Map<Int, Int>()
  for prime, power in a.powers { powers[prime] = a_times * power }
  for prime, power in b.powers { powers[prime] = a_times * a.power(prime) + b_times * power }
  Product { powers }
}

// Takes a root that's known to come out whole.
pub fn Product.whole_root(self, degree: Int) -> Product {
  require degree > 0, @powers.all((_, power) => power % degree == 0)
  claim every prime: Int { degree * result.power(prime) == @power(prime) }

  var powers = Map<Int, Int>()
  for prime, power in @powers { powers[prime] = power / degree }
  Product { powers }
}
