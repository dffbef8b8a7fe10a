// A player's theory of how the keeper counts. Nothing here is given an island or a game, so all
// that it works out comes from the theory and the cords that it's handed.
import json { Json }
import ./choices { Choice, Choices }
import ./grammar { Quantity, Sign }
import ./language { Knot }

// A cord as a theory would tie it, from the top down. A meaning that has no knot is a none.
pub type Sketch = List<Knot?>

pub type Theory { pub readonly choices: Choices = Choices {}, knots: Map<Sign, Knot> = Map() }
  // The choices use each meaning that has a knot, the bead has none, and no knot has two.
  claim every meaning, knot in @knots { @choices.uses(meaning) and knot != :bead }
  // allow(slow-guard): There are only eight signs to be keys.
  claim every a, first in @knots {
    every b, second in @knots { a == b or first != second }
  }

pub Theory is Json

pub fn Theory.new() -> Theory { Theory {} }

pub fn Theory.choosing(choices: Choices) -> Theory { Theory { choices } }

pub fn Theory.knot(self, sign: Sign) -> Knot? {
  if sign == :bead { Knot.bead } else { @knots.get(sign) }
}

pub fn Theory.meaning(self, knot: Knot) -> Sign? {
  claim every sign: Sign { (result == sign) == (sign != :bead and @knot(sign) == knot) }

  Sign.all.first_where(sign => @knots.get(sign) == knot)
}

pub fn Theory.choose(edit self, choice: Choice) {
  // A meaning is lost just when the choices stop using it.
  claim every sign: Sign {
    @knot(sign) == if sign == :bead or @choices.uses(sign) { old @knot(sign) } else { none }
  }

  var choices = @choices
  choices.make(choice)
  @knots.retain((meaning, _) => choices.uses(meaning))
  @choices = choices
}

// A meaning of none takes the knot's away.
pub fn Theory.give(edit self, knot: Knot, meaning: Sign?) {
  spec is_allowed = knot != :bead and if meaning is some(sign) { old @choices.uses(sign) }
  claim @choices == old @choices
  claim if not is_allowed { identical(self, old self) }

  // Any knot that had this meaning loses it, and the others keep theirs.
  claim every sign: Sign {
    if is_allowed {
      @knot(sign)
        == if meaning == sign {
          some(knot)
        } else if old @knot(sign) == knot {
          none
        } else {
          old @knot(sign)
        }
    }
  }

  if knot == :bead or (meaning is some(sign) and not @choices.uses(sign)) { return }
  @knots.retain((_, other) => other != knot)
  if meaning is some(sign) { @knots[sign] = knot }
}

// Any other knot loses its meaning.
pub fn Theory.keep_only(edit self, knots: [Knot]) {
  claim @choices == old @choices
  claim every knot: Knot {
    @meaning(knot) == if knots.has(knot) { old @meaning(knot) } else { none }
  }

  @knots.retain((_, knot) => knots.has(knot))
}

pub fn Theory.tie(self, quantity: Quantity) -> Sketch {
  @choices.grammar().spell(quantity).map(sign => @knot(sign))
}

pub fn Theory.fits(self, quantity: Quantity, cord: [Knot]) -> Bool {
  spec signs = @choices.grammar().spell(quantity)
  claim result == (cord.size == signs.size and every i, sign in signs { @knot(sign) == cord[i] })

  @tie(quantity) == cord.map(knot => some(knot))
}

// Whether this could come from an earlier theory by giving unused meanings to knots that have none.
pub spec fn Theory.builds_on(self, earlier: Theory) -> Bool {
  @choices == earlier.choices and every sign: Sign {
    earlier.knot(sign) is none or @knot(sign) == earlier.knot(sign)
  }
}

// The theory, with the meanings that it lacks for this pile given to the cord's knots. Where its
// own cord has a "?", only the knot that hangs there on hers could take that meaning.
pub fn fill_in(theory: Theory, pile: Quantity, cord: [Knot]) -> Theory {
  claim result.builds_on(theory)
  claim every sign: Sign {
    result.knot(sign) == theory.knot(sign) or any knot in cord { result.knot(sign) == knot }
  }

  claim every fuller: Theory {
    if fuller.builds_on(theory) and fuller.fits(pile, cord) {
      result.fits(pile, cord) and fuller.builds_on(result)
    }
  }

  signs = theory.choices.grammar().spell(pile)
  var filled = theory
  for i, sign in signs {
    invariant filled.builds_on(theory)
    invariant every other: Sign {
      filled.knot(other) == theory.knot(other) or any knot in cord { filled.knot(other) == knot }
    }

    invariant every fuller: Theory {
      if fuller.builds_on(theory) and fuller.fits(pile, cord) {
        fuller.builds_on(filled) and every done in signs[..i] { filled.knot(done) is not none }
      }
    }

    if cord.get(i) is some(knot) and filled.knot(sign) is none and filled.meaning(knot) is none {
      filled.give(knot, sign)
    }
  }

  filled
}
