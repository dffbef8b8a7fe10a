// What a player could conclude from the cords that they've seen.
import ./catalog
import ./grammar { Grammar, Quantity, Sign, quantities }
import ./language { Knot, Language }

// The grammars in the catalog that could have tied the keeper's cords for these piles.
pub fn suspects(language: Language, piles: [Quantity]) -> List<Grammar> {
  narrow(catalog.grammars, language, piles)
}

// The pile that would rule out the most suspects, or none if the piles so far have left just one.
pub fn pile_against_suspects(language: Language, piles: [Quantity]) -> Quantity? {
  left = suspects(language, piles)
  if left.size <= 1 { return none }
  quantities().min_by(pile => narrow(left, language, piles + [pile]).size)
}

fn narrow(grammars: [Grammar], language: Language, piles: [Quantity]) -> List<Grammar> {
  cords = piles.map(pile => language.tie(pile))
  grammars.filter(grammar => explains(grammar, piles, cords))
}

// Whether there's a way to give the grammar's signs a knot each that would make these cords.
fn explains(grammar: Grammar, piles: [Quantity], cords: [List<Knot>]) -> Bool {
  require cords.size == piles.size

  var pairs: List<(Sign, Knot)> = [(:bead, :bead)]
  for i, pile in piles {
    signs = grammar.spell(pile)
    if signs.size != cords[i].size { return false }
    for j, sign in signs {
      knot = cords[i][j]
      if pairs.has((sign, knot)) { continue }
      if pairs.any(pair => pair.0 == sign or pair.1 == knot) { return false }
      pairs.push((sign, knot))
    }
  }

  true
}
