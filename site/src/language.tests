fn fives() -> Language { Language(Grammar { first_base: 5, second_base: 5 }) }

test "a cord has a knot for each sign" {
  var language = fives()
  expect language.tie(7) == [:seed, :seed, :clover]
  language.swap_knots(:one, :dozen)
  expect language.tie(7) == [:tassel, :tassel, :clover]
  expect language.read([:tassel, :tassel, :clover]) == 7
}

test "a cord that the keeper wouldn't tie has no reading, even if it adds up" {
  expect fives().read([]) is none
  expect fives().read([:clover, :seed]) is none
  expect fives().read([:seed, :seed, :seed, :seed, :seed]) is none
}

test "a cord reads back as its quantity" (grammar: Grammar, quantity: Quantity) {
  language = Language(grammar)
  expect language.read(language.tie(quantity)) == quantity
}
