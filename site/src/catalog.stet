// Every way of counting that an island may have.
import ./grammar { Base, Dozens, Grammar, Places }

pub table Level | title: Str | promise: Str {
  gentle        | "Gentle"   | "One twist"
  tangled       | "Tangled"  | "Two twists"
  fiendish      | "Fiendish" | "Three or four twists"
}

// No cord is longer than this, so that each one fits on the wall.
pub const most_knots = 16

// Smaller pairs would need a fifth place, and larger ones make cords too long without bundles.
const small_bases: List<(Base, Base)> = [
  (3, 5), (3, 6), (4, 4), (4, 5), (4, 6), (5, 3), (5, 4), (5, 5), (5, 6),
  (6, 3), (6, 4), (6, 5), (6, 6), (7, 2), (7, 3), (7, 4), (7, 7),
]

// Each has two bases, and then the size of a bundle.
const bundled_bases: List<(Base, Base, Base)> = [
  (6, 6, 3), (6, 10, 5), (7, 7, 3), (8, 5, 4), (8, 8, 4), (9, 4, 3), (9, 9, 3),
  (10, 6, 5), (10, 10, 5), (11, 11, 4), (15, 15, 5), (16, 16, 4), (20, 20, 5),
]

pub const grammars: List<Grammar> = plain_grammars().flat_map(variations)

// A player's theory can have bundles of up to five. The build works this out, for the proofs.
const are_bundles_small: Bool = grammars.all(has_small_bundles)

pub fn has_small_bundles(grammar: Grammar) -> Bool {
  if grammar.places is :beads_and_bundles(size) { size <= 5 } else { true }
}

fn plain_grammars() -> List<Grammar> {
  var found = List<Grammar>()
  for (first_base, second_base) in small_bases {
    found.push(Grammar { first_base, second_base, places: :own_signs })
    found.push(Grammar { first_base, second_base, places: :beads })
  }

  for (first_base, second_base, size) in bundled_bases {
    found.push(Grammar { first_base, second_base, places: :beads_and_bundles(size) })
  }

  found
}

fn variations(plain: Grammar) -> List<Grammar> {
  var found = List<Grammar>()

  // Nobody subtracts from a round number unless it's nearer than the one below.
  for reach in 0..=min(3, (plain.first_base - 1) / 2) {
    for dozens in Dozens.all {
      for is_largest_first in [false, true] {
        found.push(Grammar { ..plain, reach, dozens, is_largest_first })
      }
    }
  }

  found.filter(grammar => count_twists(grammar) > 0)
}

// A twist is a way in which a grammar departs from counting in a single base.
fn count_twists(grammar: Grammar) -> Int {
  twists = [
    grammar.first_base != grammar.second_base,
    grammar.places is :beads_and_bundles(_),
    grammar.reach > 0,
    grammar.dozens != :ordinary,
  ]
  twists.count(is_present => is_present)
}

pub fn level_of(grammar: Grammar) -> Level {
  match count_twists(grammar) {
    0 | 1 => :gentle
    2 => :tangled
    else => :fiendish
  }
}

pub fn grammars_at(level: Level) -> List<Grammar> {
  claim every grammar in result { has_small_bundles(grammar) }

  prove are_bundles_small
  grammars.filter(grammar => level_of(grammar) == level)
}
