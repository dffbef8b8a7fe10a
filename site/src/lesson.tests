import ./catalog
import ./island { Island }
import ./odometer { reckon, spell_slowly }

const fives = Grammar { first_base: 5, second_base: 5 }

fn features(grammar: Grammar, quantity: Quantity) -> List<Feature> {
  Feature.all.filter(feature => shows(grammar, quantity, feature))
}

test "a cord shows the features that it's tied with" {
  expect features(fives, 3) == [:single_unit]
  expect features(fives, 130) == [:second_place, :fourth_place, :order]
  expect features(Grammar { ..fives, reach: 1 }, 24) == [:third_place, :debt, :order]
  expect features(Grammar { ..fives, dozens: :set_aside }, 12) == [:dozen]

  beaded = Grammar { ..fives, places: :beads_and_bundles(3) }
  expect features(beaded, 18) == [:second_place, :bundle]
  expect features(beaded, 15) == [:second_place, :empty_place, :bundle, :order]
  expect features(beaded, 26) == [:single_unit, :second_place, :third_place, :empty_place]
}

// This goes by a number's digits, where `shows` goes by its signs.
fn needs(grammar: Grammar, quantity: Quantity) -> List<Feature> {
  reckoning = reckon(grammar, quantity)
  digits = reckoning.digits
  signs = spell_slowly(grammar, quantity)
  has_beads = grammar.places != :own_signs
  bundle = if grammar.places is :beads_and_bundles(size) { size } else { 1000 }
  Feature.all.filter(feature => match feature {
    :single_unit if has_beads => digits.any(digit => digit % bundle > 0)
    :single_unit => digits.size > 0 and digits[0] > 0
    :second_place => digits.size > 1 and (has_beads or digits[1] > 0)
    :third_place => digits.size > 2 and (has_beads or digits[2] > 0)
    :fourth_place => digits.size > 3
    :empty_place => has_beads and digits.has(0)
    :bundle => digits.any(digit => digit >= bundle)
    :debt => reckoning.debts > 0
    :dozen => reckoning.has_dozen
    :order => signs.reversed() != signs
    :debt_with_dozen => reckoning.debts > 0 and reckoning.has_dozen
  })
}

test "every cord of every grammar shows just the features that its digits need" {
  set_time_limit(2m)
  for grammar in catalog.grammars {
    for quantity in 1..=150 {
      expect features(grammar, quantity) == needs(grammar, quantity)
    }
  }
}

test "a lesson begins with the smallest example of each feature" {
  // 24 would be one short of the third place, but it's tied as two dozen.
  expect lesson_for(Grammar { ..fives, reach: 1, dozens: :counted })[..5] == [1, 4, 25, 124, 12]
}

test "every grammar's lesson rules out all of the others" {
  set_time_limit(2m)
  for grammar in catalog.grammars {
    expect evidence.suspects(Language(grammar), lesson_for(grammar)) == [grammar]
  }
}

test "on every kind of island, taking every hint gives the lesson, within ten piles" {
  set_time_limit(5m)
  for grammar in catalog.grammars {
    var asked = List<Quantity>()
    while hint(grammar, asked) is some(pile) {
      asked.push(pile)
      expect asked.size <= 10
    }

    expect asked == lesson_for(grammar)
  }
}

test "a hint is never a pile that was offered already" (island: Island, asked: List<Quantity>) {
  if hint(island.grammar(), asked) is some(pile) { expect not asked.has(pile) }
}
