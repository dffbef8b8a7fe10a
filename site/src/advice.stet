// What the page tells a player about whether their cords are enough for the test.
import ./catalog
import ./evidence
import ./fairness { is_familiar }
import ./game { Stage }
import ./grammar { Grammar, Quantity }
import ./language { Language }
import ./lesson { most_offerings }

pub type Advice { piles_offered: Size, pub readonly ways_left: Size }

pub fn Advice.new(grammar: Grammar, piles: [Quantity]) -> Advice {
  Advice { piles_offered: piles.size, ways_left: evidence.suspects(Language(grammar), piles).size }
}

pub fn Advice.is_time_to_go(self) -> Bool { @piles_offered == most_offerings or @ways_left == 1 }

pub fn Advice.on_the_wall(self, stage: Stage) -> Text {
  known = catalog.grammars.size
  if @ways_left == known {
    return "These islands have {known} ways of counting. Which is hers?"
  }

  if @ways_left != 1 {
    return "{@ways_left} of the islands’ {known} ways of counting fit these cords."
  }

  if stage != :offering { return "Only one way of counting fits these cords." }
  "Only one way of counting fits these cords. Can you see it?"
}

// What the player is told before they go, or none if they have nothing left to give up.
pub fn Advice.before_going(self) -> Text? {
  unused = most_offerings - @piles_offered
  if unused <= 0 { return none }
  loss = unused.with_noun("unused offering", "unused offerings")
  "That starts the final test, and gives up your {loss}."
}

// If any cord at all would be new to a player with a pile left, they're warned, and not urged on.
pub proof fn never_sends_anyone_unready(grammar: Grammar, piles: [Quantity], quantity: Quantity) {
  require piles.size < 10 and not is_familiar(grammar, piles, quantity)

  spec advice = Advice(grammar, piles)
  claim not advice.is_time_to_go()
  claim not advice.on_the_wall(:offering).contains("Can you see it?")
  claim advice.before_going() is some(words)
    and words.contains("The test may use something that your cords don’t show.")
}
