import test_tabs { css }
import ./grammar { Dozens, Places, Sign, quantities }
import ./helpers { open_journal }
import ./island { Island }
import ./journal { Journal }
import ./lesson { lesson_for, outline_for }
import ./odometer { pattern, spell_slowly }

fn signs_on(grammar: Grammar, piles: [Quantity]) -> Set<Sign> {
  Set.of(piles.flat_map(pile => spell_slowly(grammar, pile)))
}

test "on every kind of island, the warnings last just until the last hint has been taken" {
  set_time_limit(2m)
  for grammar in catalog.grammars {
    lesson = lesson_for(grammar)
    for taken in 0..=lesson.size {
      piles = lesson[..taken]
      advice = Advice(grammar, piles)
      unseen = signs_on(grammar, quantities()).size - signs_on(grammar, piles).size
      expect advice.unseen_knots == unseen
      expect advice.is_time_to_go() == (taken == lesson.size)
      expect advice.on_the_wall(:offering).has("Can you see it?") == (taken == lesson.size)
    }
  }
}

type FewPiles = List<Quantity> where 1 <= it.size <= 3

// The ways of counting that the notebook can state.
fn every_way() -> List<Grammar> {
  var layouts: List<Places> = [:own_signs, :beads], found = List<Grammar>()
  for size in 2..=5 { layouts.push(:beads_and_bundles(size)) }
  for first_base in 2..=20 {
    for second_base in 2..=20 {
      for places in layouts {
        for reach in 0..=3 {
          for dozens in Dozens.all {
            way = Grammar { first_base, second_base, places, reach, dozens }
            found.extend([way, Grammar { ..way, is_largest_first: true }])
          }
        }
      }
    }
  }

  found
}

// Whether each theory that fits these cords, and ties every number with no "?", ties as she does.
fn leaves_one_answer(hers: Grammar, piles: [Quantity]) -> Bool {
  (first, wall) = (pattern(hers, piles[..1]), pattern(hers, piles))
  every_way().all(way => {
    if pattern(way, piles[..1]) != first or pattern(way, piles) != wall { return true }
    has_knot = signs_on(way, piles)
    for sign in signs_on(way, quantities()) {
      if sign != :bead and not has_knot.has(sign) { return true }
    }

    pattern(way, piles + quantities()) == pattern(hers, piles + quantities())
  })
}

fn shows_small_end(grammar: Grammar, piles: [Quantity]) -> Bool {
  piles.any(pile => [Sign.debt, Sign.dozen].all(sign => spell_slowly(grammar, pile).has(sign)))
}

// The outline shows each feature and leaves one of the islands' ways, so only the rest is in doubt.
test "beyond the outline, cords are complete just when they settle how she ties every number" (
  island: Island,
  extras: FewPiles,
) {
  set_time_limit(5m)
  grammar = island.grammar()
  piles = extras + outline_for(grammar)
  is_order_shown = shows_small_end(grammar, piles) == shows_small_end(grammar, quantities())
  expect Advice(grammar, piles).are_cords_complete
    == (is_order_shown and leaves_one_answer(grammar, piles))
}

test "the wall counts as many unseen knots as the notebook has blank cards" (
  island: Island,
  piles: FewPiles,
) with test_tabs {
  set_time_limit(2m)
  var journal = Journal(island)
  for pile in piles { _ = journal.offer(pile) }

  tab = open_journal(journal)
  cards = tab.count(css(".unseen"))
  (_, rest) = tab.texts(css(".doubt p"))[0].cut_text("You haven’t seen ")
  expect rest == if cards == 0 { none } else { some("{cards} of her knots.") }
}
