test "formulas multiply power by power, and notes can cancel" {
  g_squared = combine(Formula.of_note(7), 2, Formula.of_product(Product.of(9, 4)), -1)
  expect g_squared.unknown_note() == 7

  ratio = combine(g_squared.whole_root(2), -1, Formula.of_note(7), 1)
  expect ratio.unknown_note() is none
  expect primes.combine(ratio.known, 1, Product.of(3, 2), -1).is_one()
}
