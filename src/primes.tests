fn Product.pairs(self) -> List<(Int, Int)> { @primes().map(prime => (prime, @power(prime))) }

expect Product.of(81, 80).pairs() == [(2, -4), (3, 4), (5, -1)]
expect Product.of(15, 10).pairs() == [(2, -1), (3, 1)]
expect Product.of(49, 49).is_one()
expect not Product.of(4_294_967_295, 4_294_967_294).is_one()
expect Product.of(4_294_967_291, 65_521 * 65_521).pairs() == [(65_521, -2), (4_294_967_291, 1)]
expect Product.of(9, 4).whole_root(2).pairs() == [(2, -1), (3, 1)]

test "a number's factors are primes, and multiply back to it" (number: Term) {
  var total = 1
  for (prime, power) in factorize(number).pairs() {
    expect prime >= 2
    for divisor in 2..=prime.isqrt() { expect prime % divisor != 0 }
    total *= prime.pow(power)
  }

  expect total == number
}
