// A lesson is a handful of piles whose cords give a whole grammar away. That there always is one is
// what makes the game fair, and it's also where the keeper's hints come from.
import ./evidence { pile_against_suspects, suspects }
import ./fairness { skips_a_place }
import ./grammar { Grammar, Quantity, Sign, largest }
import ./language { Language }
import ./rivals { is_plausible, pile_against_rivals }
import ./theory { Theory }

// How many piles a player may offer.
pub const most_offerings = 10

pub type Feature =
  | single_unit
  | second_place
  | third_place
  | fourth_place
  | empty_place
  | bundle
  | debt
  | dozen
  | order
  // Minus one and the dozen both hang at the small end, so it takes a cord with both to show their
  // order.
  | debt_with_dozen

// A lesson's outline and the choice of a trial go by these alone. Both were settled before the last
// feature was added, and counting it would change the trials behind saves and links.
pub const basic_features: List<Feature> = Feature.all.filter(feature => feature != :debt_with_dozen)

// Whether someone has to know about this feature to read or tie the quantity's cord.
pub fn shows(grammar: Grammar, quantity: Quantity, feature: Feature) -> Bool {
  signs = grammar.spell(quantity)
  beads = signs.count(sign => sign == :bead)
  match feature {
    :single_unit => signs.has(:one)
    :second_place => signs.has(:second) or beads >= 1
    :third_place => signs.has(:third) or beads >= 2
    :fourth_place => signs.has(:fourth) or beads >= 3
    :empty_place => has_empty_place(signs)
    :bundle => signs.has(:bundle)
    :debt => signs.has(:debt)
    :dozen => signs.has(:dozen)
    :order => signs != signs.reversed()
    :debt_with_dozen => signs.has(:debt) and signs.has(:dozen)
  }
}

fn has_empty_place(signs: [Sign]) -> Bool {
  claim result == skips_a_place(signs)

  counted = signs.filter(sign => sign != :debt and sign != :dozen)
  for i, sign in counted {
    if sign == :bead and (i == 0 or i == counted.size - 1 or counted[i + 1] == :bead) {
      return true
    }
  }

  false
}

pub fn is_shown_by(grammar: Grammar, piles: [Quantity], feature: Feature) -> Bool {
  piles.any(pile => shows(grammar, pile, feature))
}

// If any cord at all has this feature, then so does the cord of one of these piles.
pub spec fn covers(grammar: Grammar, piles: [Quantity], feature: Feature) -> Bool {
  every quantity: Quantity {
    if shows(grammar, quantity, feature) {
      any pile in piles { shows(grammar, pile, feature) }
    }
  }
}

// Cords are complete when none of the `steps` has a pile left to ask for, and hints and lessons
// take them in that order. A suspect is one of the islands' ways that still fits. A player can't
// know which ways no island has, so the rivals have to be ruled out too.
type Step = show(Feature) | rule_out_suspects | rule_out_rivals

// The trials of older saves avoid the piles of the first steps, so those mustn't change.
const first_steps: List<Step> =
  basic_features.map(feature => Step.show(feature)) + [Step.rule_out_suspects]

const last_steps: List<Step> = [:show(:debt_with_dozen), :rule_out_rivals]
const steps: List<Step> = first_steps + last_steps

fn Step.next_pile(self, grammar: Grammar, piles: [Quantity]) -> Quantity? {
  claim if self is :show(feature) { (result is none) == covers(grammar, piles, feature) }

  match self {
    :show(feature) if is_shown_by(grammar, piles, feature) => none
    :show(feature) => smallest_example(grammar, feature)
    :rule_out_suspects => pile_against_suspects(Language(grammar), piles)
    :rule_out_rivals => pile_against_rivals(Language(grammar), piles)
  }
}

fn smallest_example(grammar: Grammar, feature: Feature) -> Quantity? {
  claim if result is some(pile) { shows(grammar, pile, feature) }
  claim if result is none {
    every pile: Quantity { not shows(grammar, pile, feature) }
  }

  for pile in 1..=largest {
    if shows(grammar, pile, feature) { return pile }
  }

  none
}

// A pile that would show a new feature or settle a doubt, or none if the cords are complete.
pub fn hint(grammar: Grammar, asked: [Quantity]) -> Quantity? {
  // `are_complete` is proved to agree with a hint from these.
  claim if result is some(pile) {
    any step in steps { step.next_pile(grammar, asked) == pile }
  }

  claim every step in steps {
    if result is none {
      step.next_pile(grammar, asked) returns _ and step.next_pile(grammar, asked) is none
    }
  }

  for step in steps {
    if step.next_pile(grammar, asked) is some(pile) { return pile }
  }

  none
}

// For a caller that has counted the suspects, this is quicker than asking for a hint, which may
// weigh every pile against each of them.
pub fn are_complete(grammar: Grammar, piles: [Quantity], suspects_left: Int) -> Bool {
  proved require suspects_left == suspects(Language(grammar), piles).size
  claim result == (hint(grammar, piles) is none)
  claim every feature: Feature {
    if result { covers(grammar, piles, feature) }
  }

  spec keeper = Language(grammar)
  claim every theory: Theory {
    if result and is_plausible(theory, keeper, piles) {
      every quantity: Quantity { theory.fits(quantity, keeper.tie(quantity)) }
    }
  }

  suspects_left <= 1
    and steps.all(step => step == :rule_out_suspects or step.next_pile(grammar, piles) is none)
}

pub fn lesson_for(grammar: Grammar) -> List<Quantity> {
  claim result.size <= most_offerings
  claim every feature: Feature { covers(grammar, result, feature) }

  take_steps(grammar, last_steps, outline_for(grammar), most_offerings)
}

// The first piles of a lesson. It stops one short of a full wall, so that there's always room to
// show the last feature.
pub fn outline_for(grammar: Grammar) -> List<Quantity> {
  claim result.size < most_offerings
  claim every feature: Feature {
    feature == :debt_with_dozen or covers(grammar, result, feature)
  }

  take_steps(grammar, first_steps, [], most_offerings - 1)
}

// Adds the piles that each step asks for in turn, until there are `room` in all.
fn take_steps(grammar: Grammar, to_take: [Step], earlier: [Quantity], room: Int) -> List<Quantity> {
  require earlier.size <= room <= most_offerings
  claim result.size <= room and result.starts_with(earlier)

  // One pile is enough for a feature, so those at the head of the list are shown if each has room.
  claim every i, step in to_take {
    if step is :show(feature) and earlier.size + i < room and are_all_features(to_take[..i]) {
      covers(grammar, result, feature)
    }
  }

  var piles = earlier.list()
  for at, step in to_take {
    invariant if are_all_features(to_take[..at]) { piles.size <= earlier.size + at }

    spec before = piles
    while piles.size < room {
      invariant if step is :show(feature) and piles.size > before.size {
        piles.size == before.size + 1 and is_shown_by(grammar, piles, feature)
      }

      pile = step.next_pile(grammar, piles) else break
      piles.push(pile)
    }
  }

  piles
}

spec fn are_all_features(taken: [Step]) -> Bool {
  every step in taken { step is :show(_) }
}
