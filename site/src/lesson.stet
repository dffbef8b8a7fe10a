// A lesson is a handful of piles whose cords give a whole grammar away. That there always is one is
// what makes the game fair, and it's also where the keeper's hints come from.
import ./evidence
import ./fairness { skips_a_place }
import ./grammar { Grammar, Quantity, Sign, largest, quantities }
import ./language { Language }
import ./rivals { pile_against_rivals }

// How many piles a player may offer.
pub const most_offerings = 10

pub type Feature =
  | single_unit
  | second_place
  | third_place
  | fourth_place
  | empty_place
  | bundle
  | debt
  | dozen
  | order

// Whether someone has to know about this feature to read or tie the quantity's cord.
pub fn shows(grammar: Grammar, quantity: Quantity, feature: Feature) -> Bool {
  signs = grammar.spell(quantity)
  beads = signs.count(sign => sign == :bead)
  match feature {
    :single_unit => signs.has(:one)
    :second_place => signs.has(:second) or beads >= 1
    :third_place => signs.has(:third) or beads >= 2
    :fourth_place => signs.has(:fourth) or beads >= 3
    :empty_place => has_empty_place(signs)
    :bundle => signs.has(:bundle)
    :debt => signs.has(:debt)
    :dozen => signs.has(:dozen)
    :order => signs != signs.reversed()
  }
}

fn has_empty_place(signs: [Sign]) -> Bool {
  claim result == skips_a_place(signs)

  counted = signs.filter(sign => sign != :debt and sign != :dozen)
  for i, sign in counted {
    if sign == :bead and (i == 0 or i == counted.size - 1 or counted[i + 1] == :bead) {
      return true
    }
  }

  false
}

pub fn is_shown_by(grammar: Grammar, piles: [Quantity], feature: Feature) -> Bool {
  piles.any(pile => shows(grammar, pile, feature))
}

// If any cord at all has this feature, then so does the cord of one of these piles.
pub spec fn covers(grammar: Grammar, piles: [Quantity], feature: Feature) -> Bool {
  every quantity: Quantity {
    if shows(grammar, quantity, feature) {
      any pile in piles { shows(grammar, pile, feature) }
    }
  }
}

// The same goes for a cord with both minus one and the dozen.
pub spec fn covers_pair(grammar: Grammar, piles: [Quantity]) -> Bool {
  every quantity: Quantity {
    if has_pair(grammar, quantity) {
      any pile in piles { has_pair(grammar, pile) }
    }
  }
}

pub fn lesson_for(grammar: Grammar) -> List<Quantity> {
  claim result.size <= most_offerings
  claim every feature: Feature { covers(grammar, result, feature) }
  claim covers_pair(grammar, result)

  var piles = outline_for(grammar)
  if example_of_unseen_pair(grammar, piles) is some(pile) { piles.push(pile) }

  // A player can't know which ways no island has, so those have to be ruled out too.
  while piles.size < most_offerings {
    invariant covers_pair(grammar, piles)
    invariant every feature: Feature { covers(grammar, piles, feature) }

    pile = pile_against_rivals(Language(grammar), piles) else break
    piles.push(pile)
  }

  piles
}

// The first piles of a lesson, which show each feature and leave one of the islands' grammars. The
// trials of older saves are worked out from these, so they mustn't change.
pub fn outline_for(grammar: Grammar) -> List<Quantity> {
  claim result.size < most_offerings
  claim every feature: Feature { covers(grammar, result, feature) }

  var piles = an_example_of_each_feature(grammar)

  // Seeing a feature once may leave doubts, such as how far subtraction reaches.
  while piles.size < most_offerings - 1 {
    invariant every feature: Feature { covers(grammar, piles, feature) }

    pile = evidence.pile_against_suspects(Language(grammar), piles) else break
    piles.push(pile)
  }

  piles
}

fn an_example_of_each_feature(grammar: Grammar) -> List<Quantity> {
  claim result.size <= Feature.all.size
  claim every feature in Feature.all { covers(grammar, result, feature) }

  var piles = List<Quantity>()
  for feature in Feature.all {
    if is_shown_by(grammar, piles, feature) { continue }
    if smallest_example(grammar, feature) is some(pile) { piles.push(pile) }
  }

  piles
}

fn smallest_example(grammar: Grammar, feature: Feature) -> Quantity? {
  claim if result is some(pile) { shows(grammar, pile, feature) }
  claim if result is none {
    every pile: Quantity { not shows(grammar, pile, feature) }
  }

  for pile in 1..=largest {
    if shows(grammar, pile, feature) { return pile }
  }

  none
}

// A pile that would show a new feature or settle a doubt, or none if there's nothing left to find.
pub fn hint(grammar: Grammar, asked: [Quantity]) -> Quantity? {
  example_of_unseen_feature(grammar, asked)
    else evidence.pile_against_suspects(Language(grammar), asked)
    else example_of_unseen_pair(grammar, asked)
    else pile_against_rivals(Language(grammar), asked)
}

pub fn example_of_unseen_feature(grammar: Grammar, asked: [Quantity]) -> Quantity? {
  claim (result is none) == every feature: Feature { covers(grammar, asked, feature) }

  for feature in Feature.all {
    if is_shown_by(grammar, asked, feature) { continue }
    if smallest_example(grammar, feature) is some(pile) { return pile }
  }

  none
}

// Minus one and the dozen both hang at the small end, so it takes a cord with both to show their
// order.
pub fn example_of_unseen_pair(grammar: Grammar, asked: [Quantity]) -> Quantity? {
  claim (result is none) == covers_pair(grammar, asked)

  if asked.any(pile => has_pair(grammar, pile)) { return none }
  quantities().first_where(pile => has_pair(grammar, pile))
}

fn has_pair(grammar: Grammar, quantity: Quantity) -> Bool {
  signs = grammar.spell(quantity)
  signs.has(:debt) and signs.has(:dozen)
}
