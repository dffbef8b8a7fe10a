// What a player could conclude from the cords that they've seen.
import ./catalog
import ./grammar { Grammar, Quantity, Sign }
import ./language { Knot, Language }

// The grammars in the catalog that could have tied the keeper's cords for these piles.
pub fn suspects(language: Language, piles: [Quantity]) -> List<Grammar> {
  cords = piles.map(pile => language.tie(pile))
  catalog.grammars.filter(grammar => explains(grammar, piles, cords))
}

// Whether there's a way to give the grammar's signs a knot each that would make these cords.
fn explains(grammar: Grammar, piles: [Quantity], cords: [List<Knot>]) -> Bool {
  var pairs: List<(Sign, Knot)> = [(:bead, :bead)]
  for i, pile in piles {
    signs = grammar.spell(pile)
    if signs.size != cords[i].size { return false }
    for j, sign in signs {
      knot = cords[i][j]
      if pairs.has((sign, knot)) { continue }
      if pairs.any(pair => pair.0 == sign or pair.1 == knot) { return false }
      pairs.push((sign, knot))
    }
  }

  true
}
