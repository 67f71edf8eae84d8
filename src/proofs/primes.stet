// The lemmas behind the claim that a number's factors are primes.
part of primes

// If a number has a divisor that's at least its square root, the quotient is a smaller one.
proof fn small_divisors_are_enough(number: Int, limit: Int) {
  require number >= 2, limit >= 2, number < limit * limit, has_no_divisor_below(number, limit)
  claim is_prime(number)

  prove every divisor in limit..number { number % divisor != 0 } by {
    if number % divisor == 0 { multiple_divides(number / divisor, divisor, number) }
  }
}

proof fn multiple_divides(divisor: Int, times: Int, number: Int) {
  require divisor > 0, times >= 0, number == divisor * times
  claim number % divisor == 0
}
