import ./island { Island }
import ./odometer { pattern }

const fives = Grammar { first_base: 5, second_base: 5, reach: 1 }

test "before any cord, and after the cord for one, every grammar is a suspect" {
  expect suspects(Language(fives), []) == catalog.grammars
  expect suspects(Language(fives), [1]) == catalog.grammars
}

test "a single knot for five leaves only a base of five or a bundle of five" {
  expected = catalog.grammars.filter(grammar => match grammar.places {
    :own_signs => grammar.first_base == 5
    :beads => false
    :beads_and_bundles(size) => size == 5 and grammar.first_base - grammar.reach > 5
  })

  expect suspects(Language(fives), [5]) == expected
}

test "a knot has to keep its meaning from one cord to the next" {
  upside_down = Grammar { ..fives, is_largest_first: true }
  expect suspects(Language(fives), [6]).has(upside_down)
  expect not suspects(Language(fives), [6, 1]).has(upside_down)
}

test "the true grammar is never ruled out" (island: Island, piles: List<Quantity>) {
  expect suspects(island.language(), piles).has(island.grammar())
}

fn lookalikes(grammars: [Grammar], keepers: Grammar, piles: [Quantity]) -> List<Grammar> {
  seen = pattern(keepers, piles)
  grammars.filter(grammar => pattern(grammar, piles) == seen)
}

// More piles than this would seldom leave a second suspect.
type FewPiles = List<Quantity> where it.size <= 4

test "the suspects are just the grammars whose cords would look alike" (
  island: Island,
  piles: FewPiles,
) {
  expect suspects(island.language(), piles) == lookalikes(catalog.grammars, island.grammar(), piles)
}

test "no pile rules out more suspects than the one that's chosen" (
  island: Island,
  piles: FewPiles,
) {
  set_time_limit(2m)
  left = lookalikes(catalog.grammars, island.grammar(), piles + [7])
  best = pile_against_suspects(island.language(), piles + [7])
  expect (best is none) == (left.size == 1)
  if best is some(pile) {
    sizes = quantities().map(next => lookalikes(left, island.grammar(), piles + [7, next]).size)
    expect sizes[pile - 1] == sizes.min() and sizes[pile - 1] < left.size
  }
}
