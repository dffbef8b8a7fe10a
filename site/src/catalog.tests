import ./grammar { Sign, largest }

test "no grammar is listed twice" {
  expect grammars.all(grammar => grammars.count(other => other == grammar) == 1)
}

test "every cord of every grammar fits on the wall, in four places at most" {
  for grammar in grammars {
    for quantity in 1..=largest {
      signs = grammar.spell(quantity)
      expect 1 <= signs.size <= most_knots
      expect signs.count(sign => sign == :bead) <= 3
      expect signs.count(sign => sign == :fourth) < grammar.second_base
    }
  }
}

fn ever_uses(grammar: Grammar, sign: Sign) -> Bool {
  for quantity in 1..=largest {
    if grammar.spell(quantity).has(sign) { return true }
  }

  false
}

test "each twist that a grammar has shows on some cord" {
  for grammar in grammars {
    expect ever_uses(grammar, :bundle) == (grammar.places is :beads_and_bundles(_))
    expect ever_uses(grammar, :debt) == (grammar.reach > 0)
    expect ever_uses(grammar, :dozen) == (grammar.dozens != :ordinary)
  }
}

test "a level has as many twists as it promises" {
  mixed = Grammar { first_base: 10, second_base: 6 }
  expect level_of(mixed) == :gentle
  expect level_of(Grammar { ..mixed, places: :beads, is_largest_first: true }) == :gentle
  expect level_of(Grammar { ..mixed, places: :beads_and_bundles(5) }) == :tangled
  expect level_of(Grammar { ..mixed, reach: 1, dozens: :counted }) == :fiendish
}
