// How a theory fares against the cords on the wall, and at the end, against all of hers.
import ./game { Stage }
import ./grammar { Quantity, largest }
import ./language { Knot, Language }
import ./theory { Theory, fill_in }

pub table Mark | words: Str {
  fits         | "fits"
  might_fit    | "might fit"
  does_not_fit | "doesn’t fit"
}

pub fn mark(theory: Theory, pile: Quantity, cord: [Knot]) -> Mark {
  claim (result == :fits) == (theory.tie(pile) == cord.map(knot => some(knot)))
  claim (result != :does_not_fit)
    == any fuller: Theory { fuller.builds_on(theory) and fuller.fits(pile, cord) }

  if theory.fits(pile, cord) { return :fits }
  if fill_in(theory, pile, cord).fits(pile, cord) { :might_fit } else { :does_not_fit }
}

// A mark for each pile in turn, or none at all if there's no theory or the game is over.
pub fn mark_wall(
  stage: Stage,
  language: Language,
  theory: Theory?,
  piles: [Quantity],
) -> List<Mark> {
  claim if not stage.is_over() and theory is some(stated) {
    result.size == piles.size
      and every i, pile in piles { result[i] == mark(stated, pile, language.tie(pile)) }
  } else {
    result.is_empty()
  }

  if stage.is_over() { return [] }
  stated = theory else return []
  piles.map(pile => mark(stated, pile, language.tie(pile)))
}

pub fn in_the_notebook(marks: [Mark]) -> Text {
  if marks.is_empty() { return "" }
  fitting = marks.count(found => found == :fits)
  "Your theory fits {fitting} of {marks.size.with_noun("cord", "cords")}."
}

// What's added to the question before the storehouse.
pub fn before_going(marks: [Mark]) -> List<Text> {
  misfits = marks.count(found => found == :does_not_fit)
  if misfits == 0 { [] } else { ["Your theory doesn’t fit {misfits} of your cords."] }
}

pub fn at_the_end(missed: [Quantity]) -> Text {
  first = missed.first() else return "Your theory ties all {largest} numbers as she does."
  "Your theory ties {largest - missed.size} of the {largest} numbers as she does. "
    + "The first that it misses is {first}."
}
