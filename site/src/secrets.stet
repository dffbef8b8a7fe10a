// How a language is explained once the game is over.
import ./grammar { Grammar, Quantity, Sign, dozen, quantities }
import ./language { Knot, Language }

// What each knot of a quantity's cord contributes, from the top down.
pub fn gloss(grammar: Grammar, quantity: Quantity) -> List<Text> {
  claim result.size == grammar.spell(quantity).size

  var signs = grammar.spell(quantity)
  if grammar.is_largest_first { signs.reverse() }

  var labels = List<Text>(), place = 0
  for sign in signs {
    if sign == :bead { place += 1 }
    labels.push(gloss_sign(grammar, sign, place))
  }

  if grammar.is_largest_first { labels.reverse() }
  labels
}

// `place` is the number of beads between the sign and the small end of its cord.
pub fn gloss_sign(grammar: Grammar, sign: Sign, place: Int) -> Text {
  match sign {
    :bead => ""
    :debt => "−1"
    :dozen => if grammar.dozens == :counted { "×{dozen}" } else { "{dozen}" }
    else => "{grammar.worth(sign) * place_worth(grammar, place)}"
  }
}

fn place_worth(grammar: Grammar, place: Int) -> Int {
  if place == 0 { 1 } else { grammar.base(place - 1) * place_worth(grammar, place - 1) }
}

pub fn explain_places(grammar: Grammar) -> Text {
  (first, second) = (grammar.first_base, grammar.second_base)
  bases = if first == second { "in base {first}" } else { "in bases {first} and {second} by turns" }
  top = if grammar.is_largest_first { "largest" } else { "smallest" }
  "They count {bases}, with the {top} place at the top of the cord."
}

pub data Secret { key knot: Knot, meaning: Text }

pub fn explain_knots(language: Language) -> List<Secret> {
  in_use = language.knots_in_use()
  signs = Sign.all.filter(sign => in_use.has(language.knot(sign)))
  signs.map(sign => {
    sentences = [explain(language.grammar, sign)] + explain_tying(language, sign)
    Secret { knot: language.knot(sign), meaning: sentences.join(" ") }
  })
}

fn explain(grammar: Grammar, sign: Sign) -> Text {
  match sign {
    :bead => "parts the places, which are worth {list_places(grammar)}."
    :debt => explain_debt(grammar)
    :dozen if grammar.dozens == :counted => "marks whole dozens, and the other knots count them."
    :dozen => "sets aside the first dozen, and the other knots count what’s left."
    _ if grammar.places == :own_signs => "is worth {grammar.worth(sign)}."
    else => "counts {grammar.worth(sign)} of its place."
  }
}

// Where a knot hangs, and when it's tied, if that doesn't follow from the order of the places.
fn explain_tying(language: Language, sign: Sign) -> List<Text> {
  grammar = language.grammar
  (small_end, toward_small, toward_large) = if grammar.is_largest_first {
    ("bottom", "below", "above")
  } else {
    ("top", "above", "below")
  }

  match sign {
    :dozen if grammar.dozens == :counted => [
      "It’s tied for just the multiples of {dozen}.",
      "It hangs at the very {small_end}.",
    ]
    :dozen => ["It hangs at the very {small_end}."]
    :debt if grammar.dozens == :ordinary => ["It hangs {toward_small} all the other knots."]
    :debt => ["It hangs {toward_small} all the other knots but the {language.knot(:dozen).name}."]
    :bundle => [
      "It’s tied as often as it fits.",
      "It hangs {toward_large} any {language.knot(:one).name} of that place.",
    ]
    :bead => ["A smaller place that’s empty still has its bead."]
    else => []
  }
}

fn explain_debt(grammar: Grammar) -> Text {
  how_far = if grammar.reach == 1 { "that’s 1" } else { "up to {grammar.reach}" }
  "takes 1 away, for a count {how_far} short of a multiple of {grammar.first_base}."
}

fn list_places(grammar: Grammar) -> Text {
  beads = quantities().map(quantity => grammar.spell(quantity).count(sign => sign == :bead))
  last = beads.max() else 0
  lower = List.filled_by(last, place => "{place_worth(grammar, place)}")
  "{lower.join(", ")} and {place_worth(grammar, last)}"
}
