fn error_of(numerator: Term, denominator: Term, root: ratio.Root = 1) -> Ratio {
  Ratio { product: Product.of(numerator, denominator), root }
}

expect describe(error_of(1, 1)) == "pure"
expect describe(error_of(80, 81, 4)) == "5.38 cents narrow (1/4 of the syntonic comma)"
expect describe(error_of(531_441, 524_288)) == "23.46 cents wide (the Pythagorean comma)"
expect describe(error_of(6_561, 6_400)) == "43.01 cents wide (2 times the syntonic comma)"
expect describe(error_of(128, 125, 3)) == "13.69 cents wide (1/3 of the diesis)"
expect describe(error_of(32_768, 32_805)) == "1.95 cents narrow (the schisma)"
expect describe(error_of(63, 64)) == "27.26 cents narrow (a factor of 2^-6 * 3^2 * 7)"

expect brief(error_of(80, 81, 4)) == "-5.38"
expect brief(error_of(81, 80)) == "+21.51"

test "an error too small to show is neither pure nor 0.00" {
  tiny = error_of(1_000_001, 1_000_000)
  expect brief(tiny) == "<0.01"
  expect describe(tiny) == "under 0.01 cents off (a factor of 2^-6 * 5^-6 * 101 * 9901)"
}
