import ./helpers { theory_of }
import ./odometer { spell_slowly }

fn written(sketch: Sketch) -> Text { sketch.map(knot => knot?.name else "?").join(" ") }

test "a new theory counts in tens from the top, and has no knots" {
  expect Theory().choices.grammar()
    == grammar.Grammar { first_base: 10, second_base: 10, is_largest_first: true }
  expect written(Theory().tie(21)) == "? ? ?"
}

test "the second base follows the first only while it's the same" {
  expect theory_of([:first_base(5)], []).choices.grammar().second_base == 5
  expect theory_of([:second_base(10), :first_base(5)], []).choices.grammar().second_base == 10
}

test "a knot has one meaning, and a meaning has one knot" {
  var theory = theory_of([], [(:bow, :one), (:tassel, :second)])
  expect written(theory.tie(12)) == "tassel bow bow"
  theory.give(:tassel, :one)
  expect written(theory.tie(12)) == "? tassel tassel" and theory.meaning(:bow) is none
  theory.give(:tassel, none)
  expect written(theory.tie(12)) == "? ? ?"
}

test "the bead takes no meaning, and no knot takes one that the choices don't use" {
  expect theory_of([], [(:bead, :one), (:bow, :debt), (:seed, :bundle), (:ring, :bead)]) == Theory()
}

test "a meaning that the choices stop using doesn't come back" {
  var theory = theory_of([:reach(1)], [(:bow, :one), (:tassel, :second), (:diamond, :debt)])
  expect written(theory.tie(9)) == "tassel diamond"
  theory.choose(:layout(:beads))
  expect written(theory.tie(9)) == "bow bead diamond"
  theory.choose(:layout(:own_knots))
  expect written(theory.tie(9)) == "? diamond"
}

test "with a knot for each place, the fourth takes all that's left" {
  theory = theory_of([:first_base(2)], [(:seed, :second), (:ring, :third), (:bow, :fourth)])
  expect written(theory.tie(150)) == "{"bow ".repeat(18)}ring seed"
}

test "any choices count as an odometer would, even if no island does" (
  choices: Choices,
  quantity: Quantity,
) {
  expect choices.grammar().spell(quantity) == spell_slowly(choices.grammar(), quantity)
}
