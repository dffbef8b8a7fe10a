import json
import test_tabs { css, open_blank_tab }
import ./grammar { Sign, quantities }
import ./island { Island }
import ./journal { Journal, storage_key }
import ./lesson { lesson_for }
import ./odometer { spell_slowly }

fn signs_on(grammar: Grammar, piles: [Quantity]) -> Set<Sign> {
  Set.of(piles.flat_map(pile => spell_slowly(grammar, pile)))
}

test "on every kind of island, the warnings last just until the last hint has been taken" {
  set_time_limit(2m)
  for grammar in catalog.grammars {
    lesson = lesson_for(grammar)
    for taken in 0..=lesson.size {
      piles = lesson[..taken]
      advice = Advice(grammar, piles)
      unseen = signs_on(grammar, quantities()).size - signs_on(grammar, piles).size
      expect advice.unseen_knots == unseen
      expect advice.is_time_to_go() == (taken == lesson.size)
      expect advice.on_the_wall(:offering).has("Can you see it?") == (taken == lesson.size)
    }
  }
}

type FewPiles = List<Quantity> where 1 <= it.size <= 3

test "the wall counts as many unseen knots as the notebook has blank cards" (
  island: Island,
  piles: FewPiles,
) with test_tabs {
  set_time_limit(2m)
  var journal = Journal(island)
  for pile in piles { _ = journal.offer(pile) }

  tab = open_blank_tab()
  tab.store(:local, storage_key, json.encode(journal))
  tab.visit("/")
  cards = tab.count(css(".unseen"))
  (_, rest) = tab.texts(css(".doubt p"))[0].cut_text("You haven’t seen ")
  expect rest == if cards == 0 { none } else { some("{cards} of her knots.") }
}
