// What's chalked beside each knot of a cord: the player's guesses, and at the end, the truth.
import ./game { Stage }
import ./grammar { Quantity }
import ./journal { Notes }
import ./language { Language }
import ./secrets { gloss }

pub fn chalk(stage: Stage, language: Language, notes: Notes, quantity: Quantity) -> List<Text> {
  spec cord = language.tie(quantity)
  claim if stage is :offering | :storehouse {
    result.size == cord.size and every i, knot in cord { result[i] == notes.guess(knot) }
  }

  claim if stage is :won | :lost { result == gloss(language.grammar, quantity) }

  if stage is :won | :lost { return gloss(language.grammar, quantity) }
  language.tie(quantity).map(knot => notes.guess(knot))
}

// While there's still a try to use, the chalk tells the player nothing that they didn't write.
pub proof fn gives_nothing_away(stage: Stage, language: Language, notes: Notes, harvest: Quantity) {
  require stage != :won and stage != :lost
  claim every label in chalk(stage, language, notes, harvest) {
    label == "" or any _, guess in notes.guesses { label == guess }
  }
}
