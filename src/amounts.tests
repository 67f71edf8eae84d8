import ./primes { Product, Term }

fn error_of(numerator: Term, denominator: Term, root: ratio.Root = 1) -> Ratio {
  Ratio { product: Product.of(numerator, denominator), root }
}

expect describe(error_of(1, 1)) == "pure"
expect describe(error_of(80, 81, 4)) == "5.38 cents narrow (1/4 of the syntonic comma)"
expect describe(error_of(531_441, 524_288)) == "23.46 cents wide (the Pythagorean comma)"
expect describe(error_of(6_561, 6_400)) == "43.01 cents wide (2 times the syntonic comma)"
expect describe(error_of(128, 125, 3)) == "13.69 cents wide (1/3 of the diesis)"
expect describe(error_of(32_768, 32_805)) == "1.95 cents narrow (the schisma)"
expect describe(error_of(63, 64)) == "27.26 cents narrow (a factor of 2^-6 * 3^2 * 7)"

expect brief(error_of(80, 81, 4)) == "-5.38"
expect brief(error_of(81, 80)) == "+21.51"

test "an error too small to show is neither pure nor 0.00" {
  tiny = error_of(1_000_001, 1_000_000)
  expect brief(tiny) == "<0.01"
  expect describe(tiny) == "under 0.01 cents off (a factor of 2^-6 * 5^-6 * 101 * 9901)"
}

test "an error gets a size and a direction from 0.01 cents up" {
  // These are 0.00995 and 0.01001 cents.
  expect brief(error_of(174_001, 174_000)) == "<0.01"
  expect brief(error_of(174_000, 174_001)) == "<0.01"
  expect brief(error_of(173_001, 173_000)) == "+0.01"
  expect brief(error_of(173_000, 173_001)) == "-0.01"
}

test "a part of a comma is given in lowest terms" {
  expect describe(error_of(6_400, 6_561, 7)) == "6.14 cents narrow (2/7 of the syntonic comma)"
  expect describe(error_of(6_400, 6_561, 6)) == "7.17 cents narrow (1/3 of the syntonic comma)"
  expect describe(error_of(6_561, 6_400, 2)) == "21.51 cents wide (the syntonic comma)"
}

test "an error that's almost a comma isn't called one" {
  expect describe(error_of(4_050_000_001, 4_000_000_000))
    .starts_with("21.51 cents wide (a factor of ")
}
