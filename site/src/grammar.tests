import ./catalog
import ./odometer { spell_slowly }

const fives = Grammar { first_base: 5, second_base: 5 }

test "each place may have a sign of its own, and an empty place has none" {
  expect fives.spell(1) == [:one]
  expect fives.spell(37) == [:one, :one, :second, :second, :third]
  expect fives.spell(126) == [:one, :fourth]
}

test "the largest place may come first" {
  expect Grammar { ..fives, is_largest_first: true }.spell(31) == [:third, :second, :one]
}

test "two bases take turns" {
  grammar = Grammar { first_base: 5, second_base: 3 }
  expect grammar.spell(15) == [:third]
  expect grammar.spell(96) == [:one, :second, :third, :fourth]
  expect Grammar { ..grammar, places: :beads }.spell(75) == [:bead, :bead, :bead, :one]
}

test "beads part the places, even the empty ones" {
  grammar = Grammar { ..fives, places: :beads }
  expect grammar.spell(2) == [:one, :one]
  expect grammar.spell(7) == [:one, :one, :bead, :one]
  expect grammar.spell(26) == [:one, :bead, :bead, :one]
}

test "a bundle stands for several units of any place" {
  grammar = Grammar { first_base: 10, second_base: 10, places: :beads_and_bundles(5) }
  expect grammar.spell(65) == [:bundle, :bead, :one, :bundle]
}

test "a number within reach of a round one is subtracted from it" {
  grammar = Grammar { ..fives, reach: 2 }
  expect grammar.spell(2) == [:one, :one]
  expect grammar.spell(3) == [:debt, :debt, :second]
  expect grammar.spell(5) == [:second]
  expect grammar.spell(24) == [:debt, :third]
}

test "the first dozen may be set aside" {
  grammar = Grammar { ..fives, dozens: :set_aside }
  expect grammar.spell(11) == [:one, :second, :second]
  expect grammar.spell(12) == [:dozen]
  expect grammar.spell(37) == [:dozen, :third]
}

test "whole dozens may be counted, and their count follows the other rules" {
  grammar = Grammar { ..fives, dozens: :counted, reach: 1 }
  expect grammar.spell(12) == [:dozen, :one]
  expect grammar.spell(25) == [:third]
  expect grammar.spell(48) == [:dozen, :debt, :second]
}

test "every number in every grammar is spelled as an odometer would have it" {
  set_time_limit(2m)
  for grammar in catalog.grammars {
    for quantity in 1..=150 {
      expect grammar.spell(quantity) == spell_slowly(grammar, quantity)
    }
  }
}
