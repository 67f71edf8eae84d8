fn root_of(numerator: primes.Term, denominator: primes.Term, root: Root) -> Ratio {
  Ratio { product: Product.of(numerator, denominator), root }
}

expect "{root_of(3, 3, 5)}" == "1"
expect "{root_of(45, 32, 1)}" == "2^-5 * 3^2 * 5"
expect "{root_of(125, 16, 4)}" == "2^-1 * 5^(3/4)"
expect "{root_of(1, 64, 12)}" == "2^(-1/2)"

expect root_of(3, 2, 1).cents().to_fixed(3) == "701.955"
expect root_of(5, 1, 4).cents().to_fixed(3) == "696.578"

expect root_of(9, 4, 2).equals(root_of(3, 2, 1))
expect root_of(2, 1, 4).times(root_of(2, 1, 6)).equals(root_of(32, 1, 12))
expect root_of(5, 3, 4).times(root_of(5, 3, 4).inverse()).is_one()

test "ratios that agree to a millionth of a cent are still different" {
  (fifth, almost) = (root_of(3, 2, 1), root_of(3_000_000_001, 2_000_000_000, 1))
  expect (fifth.cents() - almost.cents()).abs() < 0.000001
  expect not fifth.equals(almost)
}

test "a part of a comma is recognized only if every exponent agrees" {
  comma = Product.of(81, 80)
  expect root_of(80, 81, 4).as_power_of(comma) == Fraction { numerator: -1, denominator: 4 }
  expect root_of(81, 112, 4).as_power_of(comma) is none
}

test "ratios are ranked by how far they are from 1, whatever their direction and root" {
  // Those in one row are equally far.
  ranks: List<List<Ratio>> = [
    [root_of(1, 1, 1), root_of(7, 7, 3)],
    [root_of(81, 80, 4), root_of(80, 81, 4)],
    [root_of(81, 80, 1), root_of(6_400, 6_561, 2)],
    [root_of(125, 128, 1), root_of(128, 125, 1)],
  ]

  (a, b) = (each(0..4), each(0..4))
  (first, second) = (ranks[a][each(0, 1)], ranks[b][each(0, 1)])
  expect first.is_further_from_one(second) == (a > b)
  expect first.is_as_far_from_one(second) == (a == b)
}
