fn Product.pairs(self) -> List<(Int, Int)> { @primes().map(prime => (prime, @power(prime))) }

expect Product.of(81, 80).pairs() == [(2, -4), (3, 4), (5, -1)]
expect Product.of(15, 10).pairs() == [(2, -1), (3, 1)]
expect Product.of(49, 49).is_one()
expect not Product.of(4_294_967_295, 4_294_967_294).is_one()
expect Product.of(4_294_967_291, 65_521 * 65_521).pairs() == [(65_521, -2), (4_294_967_291, 1)]
expect Product.of(9, 4).whole_root(2).pairs() == [(2, -1), (3, 1)]

test "a number's factors are primes, and multiply back to it" (number: Term) {
  var total = 1
  for (prime, power) in factorize(number).pairs() {
    expect prime >= 2
    for divisor in 2..=prime.isqrt() { expect prime % divisor != 0 }
    total *= prime.pow(power)
  }

  expect total == number
}

test "a fraction is below 1 just if its numerator is the smaller" (above: Term, below: Term) {
  expect Product.of(above, below).is_below_one() == (above < below)
  expect Product.of(above, below).multiplies_out_below_one() == (above < below)
}

// n^2 and (n - 1)(n + 1) differ by 1, which a float can't see if n is large.
test "a fraction that's next to 1 is put on the right side of it" (offset: u16, power: u8) {
  n = u32.max_value() - 1 - offset
  (up, down) = (Product.of(n, n - 1), Product.of(n, n + 1))
  times = Int(power) + 1
  expect not combine(up, times, down, times).is_below_one()
  expect combine(up, 0 - times, down, 0 - times).is_below_one()
}
