// An island's level and number decide everything about it, so a link can lead a friend there.
import json { Json }
import random
import ./catalog { Level }
import ./grammar { Grammar, Sign }
import ./language { Language }

pub const last_number = 99999

pub type IslandNumber = Int where 1 <= it <= last_number

pub data Island { level: Level, number: IslandNumber }
pub Island is Json

const syllables: List<Text> = [
  "ka", "lo", "mi", "na", "ru", "te", "va", "hi", "pu", "so", "le", "wa", "ni", "ta", "mo", "ri",
]

pub fn Island.name(self) -> Text {
  var rng = random.stream(@number, Int(@level))
  word = rng.sample(syllables, 3).join("")
  word.first_bytes(1).upper_ascii() + word[1..]
}

// Islands go through their level's grammars in a shuffled order, so sailing on meets a new one.
pub fn Island.grammar(self) -> Grammar {
  claim catalog.has_small_bundles(result)

  var choices = catalog.grammars_at(@level)
  var rng = random.new(0)
  rng.shuffle(edit choices)
  choices[@number % choices.size]
}

pub fn Island.language(self) -> Language {
  claim result.grammar == @grammar() and result.knot(:bead) == :bead

  var language = Language(@grammar()), rng = random.new(@number)

  // A bead is always a bead, and the other signs draw lots for their knots.
  signs = Sign.all.filter(sign => sign != :bead)
  for i, sign in signs { language.swap_knots(sign, signs[rng.below(i + 1)]) }

  language
}

pub fn Island.next(self, level: Level) -> Island {
  if @number < last_number { return Island { level, number: @number + 1 } }

  // The numbers start over at the island whose grammar is due next, so that none comes round early.
  Island { level, number: last_number % catalog.grammars_at(level).size + 1 }
}
