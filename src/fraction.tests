expect "{Fraction { numerator: 14, denominator: 12 }}" == "14/12"
expect "{lowest_terms(14, 7)}" == "2/1"
expect "{lowest_terms(3, -12)}" == "-1/4"

test "both numbers of a pure ratio are from 1 to 4,294,967,295" {
  (number, is_allowed) = each((1, true), (4_294_967_295, true), (4_294_967_296, false))
  expect (PureRatio.of(Fraction { numerator: number, denominator: 2 }) is not none) == is_allowed
  expect (PureRatio.of(Fraction { numerator: 2, denominator: number }) is not none) == is_allowed
  expect PureRatio.of(Fraction { numerator: each(0, -1), denominator: 2 }) is none
}
