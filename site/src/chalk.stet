// What's chalked beside each knot of a cord: what the player thinks, and at the end, the truth.
import ./game { Stage }
import ./grammar { Quantity }
import ./journal { Notes }
import ./language { Knot, Language }
import ./secrets { gloss, gloss_sign }
import ./theory { Theory }

// Only the piles on the wall are chalked by the theory, or it would read the test for the player.
pub fn chalk(
  stage: Stage,
  language: Language,
  notes: Notes,
  theory: Theory?,
  wall: [Quantity],
  quantity: Quantity,
) -> List<Text> {
  spec cord = language.tie(quantity)
  claim if not stage.is_over() and (theory is none or not wall.has(quantity)) {
    result.size == cord.size and every i, knot in cord { result[i] == notes.guess(knot) }
  }

  claim if stage.is_over() { result == gloss(language.grammar, quantity) }

  if stage.is_over() { return gloss(language.grammar, quantity) }
  if theory is some(stated) and wall.has(quantity) {
    return by_theory(stated, notes, language.tie(quantity))
  }

  language.tie(quantity).map(knot => notes.guess(knot))
}

fn by_theory(theory: Theory, notes: Notes, cord: [Knot]) -> List<Text> {
  grammar = theory.choices.grammar()
  List.filled_by(cord.size, i => {
    meaning = theory.meaning(cord[i]) else return notes.guess(cord[i])
    smaller = if grammar.is_largest_first { cord[i + 1..] } else { cord[..i] }
    place = if grammar.places == :own_signs { 0 } else { smaller.count(knot => knot == :bead) }
    gloss_sign(grammar, meaning, place)
  })
}

// While there's still a try to use, the chalk tells the player nothing that they didn't write,
// unless it's their own theory's, on the wall. `chalk`'s claim takes `Notes.guess` on trust, and
// would still hold if that filled in a blank. This wouldn't.
pub proof fn gives_nothing_away(
  stage: Stage,
  language: Language,
  notes: Notes,
  theory: Theory?,
  wall: [Quantity],
  harvest: Quantity,
) {
  require not stage.is_over() and (theory is none or not wall.has(harvest))
  claim every label in chalk(stage, language, notes, theory, wall, harvest) {
    label == "" or any _, guess in notes.guesses { label == guess }
  }
}
