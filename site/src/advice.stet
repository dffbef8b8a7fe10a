// What the page tells a player about whether their cords are enough for the test.
import ./catalog
import ./evidence
import ./fairness { is_familiar, teaches_every_cord }
import ./game { Stage }
import ./grammar { Grammar, Quantity }
import ./language { Language }
import ./lesson { are_complete, hint, most_offerings }

// It holds no knot and no pile, so its words can't name one.
pub type Advice {
  piles_offered: Size,
  pub readonly ways_left: Size,
  are_cords_complete: Bool,
  unseen_knots: Size,
}

// Islands that count alike get the same advice, whatever their knots and their tests are.
pub fn Advice.new(grammar: Grammar, piles: [Quantity]) -> Advice {
  claim result.are_cords_complete == (hint(grammar, piles) is none)

  language = Language(grammar)
  ways_left = evidence.suspects(language, piles).size
  are_cords_complete = are_complete(grammar, piles, ways_left)
  unseen_knots = language.knots_missing_from(piles).size
  Advice { piles_offered: piles.size, ways_left, are_cords_complete, unseen_knots }
}

pub fn Advice.is_time_to_go(self) -> Bool {
  @are_cords_complete or @piles_offered == most_offerings
}

pub fn Advice.on_the_wall(self, stage: Stage) -> List<Text> {
  if stage != :offering or @piles_offered == 0 { return @about_ways(stage) }
  @about_ways(stage) + @about_knots()
}

fn Advice.about_ways(self, stage: Stage) -> List<Text> {
  known = catalog.grammars.size
  if @ways_left == known {
    ["These islands have {known} ways of counting. Which is hers?"]
  } else if @ways_left != 1 {
    ["{@ways_left} of the islands’ {known} ways of counting fit these cords."]
  } else if stage != :offering {
    ["Only one way of counting fits these cords."]
  } else if @are_cords_complete {
    ["Only one way of counting fits these cords.", "Can you see it?"]
  } else {
    ["Only one way of counting fits these cords, but they don’t show all of it."]
  }
}

fn Advice.about_knots(self) -> List<Text> {
  if @unseen_knots == 0 { [] } else { ["You haven’t seen {@unseen_knots} of her knots."] }
}

// What the player is told before they go, or none if they have nothing left to give up.
pub fn Advice.before_going(self) -> List<Text>? {
  unused = most_offerings - @piles_offered
  if unused <= 0 { return none }
  loss = unused.with_noun("unused offering", "unused offerings")
  var sentences: List<Text> = ["That starts the final test, and gives up your {loss}."]
  if not @are_cords_complete {
    sentences.push("The test may use something that your cords don’t show.")
  }

  sentences + @about_knots()
}

// If any cord at all would be new to a player with a pile left, they're warned, and not urged on.
pub proof fn never_sends_anyone_unready(grammar: Grammar, piles: [Quantity], quantity: Quantity) {
  require piles.size < 10 and not is_familiar(grammar, piles, quantity)

  spec advice = Advice(grammar, piles)
  claim not advice.is_time_to_go()
  claim not advice.on_the_wall(:offering).has("Can you see it?")
  claim advice.before_going() is some(sentences)
    and sentences.has("The test may use something that your cords don’t show.")

  if advice.are_cords_complete { teaches_every_cord(grammar, piles, quantity) }
}

// Nor is anyone held back, or warned, once there's nothing left to find.
pub proof fn agrees_with_hint(grammar: Grammar, piles: [Quantity]) {
  require piles.size < 10

  spec advice = Advice(grammar, piles)
  spec is_complete = hint(grammar, piles) is none
  claim advice.is_time_to_go() == is_complete
  claim advice.before_going() is some(sentences)
    and sentences.has("The test may use something that your cords don’t show.") == not is_complete
}
