import ./catalog

// Adds up labels as a player would, knowing nothing of the grammar.
fn add_up(labels: [Text]) -> Int {
  var sum = 0, factor = 1
  for label in labels {
    match label {
      "" => continue
      "−1" => sum -= 1
      "×12" => factor = 12
      else => sum += label.to_int() else panic("a label is a number")
    }
  }

  sum * factor
}

test "the labels on every cord of every grammar add up to its quantity" {
  for grammar in catalog.grammars {
    for quantity in quantities() { expect add_up(gloss(grammar, quantity)) == quantity }
  }
}

test "labels follow the knots, whichever end is up" {
  grammar = Grammar { first_base: 10, second_base: 6, places: :beads_and_bundles(5), reach: 1 }
  expect gloss(grammar, 109) == ["−1", "", "50", "", "60"]
  expect gloss(Grammar { ..grammar, is_largest_first: true }, 109) == ["60", "", "50", "", "−1"]
}

test "a single base is explained as one" {
  expect explain_places(Grammar { first_base: 6, second_base: 6 })
    == "They count in base 6, with the smallest place at the top of the cord."
}
