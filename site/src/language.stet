// A language is a grammar together with a knot for each of its signs.
import ./grammar { Grammar, Quantity, Sign, largest, quantities }

pub type Knot = seed | clover | barrel | ring | bow | diamond | tassel | bead

// The knots of a cord, from the top down.
pub type Cord = List<Knot>

pub type Language { pub readonly grammar: Grammar, knots: List<Knot> }
  // Each sign has a knot, and no two share one.
  claim @knots.size == Sign.all.size
  claim every i, a in @knots {
    every j, b in @knots { i == j or a != b }
  }

// The signs get the knots in the order in which both are declared.
pub fn Language.new(grammar: Grammar) -> Language { Language { grammar, knots: Knot.all } }

pub fn Language.swap_knots(edit self, a: Sign, b: Sign) { @knots.swap(Int(a), Int(b)) }

pub fn Language.knot(self, sign: Sign) -> Knot { @knots[Int(sign)] }

pub fn Language.tie(self, quantity: Quantity) -> Cord {
  @grammar.spell(quantity).map(sign => @knot(sign))
}

// These are always in the same order, which says nothing about what they mean.
pub fn Language.knots_in_use(self) -> List<Knot> {
  // Whatever the total is, the player is given the knots to tie it with.
  claim every quantity: Quantity {
    every knot in @tie(quantity) { result.has(knot) }
  }

  claim every knot in result {
    any quantity: Quantity { @tie(quantity).has(knot) }
  }

  claim every i in 1..result.size { Int(result[i - 1]) < Int(result[i]) }

  tied = quantities().flat_map(quantity => @tie(quantity))
  prove every quantity: Quantity {
    every knot in @tie(quantity) { tied.has(knot) }
  }

  Knot.all.filter(knot => tied.has(knot))
}

// The knots that she uses, but that none of these piles' cords has.
pub fn Language.knots_missing_from(self, piles: [Quantity]) -> List<Knot> {
  claim every knot: Knot {
    spec is_used = any quantity: Quantity { @tie(quantity).has(knot) }
    result.has(knot) == (is_used and every pile in piles { not @tie(pile).has(knot) })
  }

  @knots_in_use().filter(knot => not piles.any(pile => @tie(pile).has(knot)))
}

// Returns none for a cord that the keeper would never tie.
pub fn Language.read(self, cord: [Knot]) -> Quantity? {
  claim if result is some(quantity) { @tie(quantity) == cord }
  claim if result is none {
    every quantity: Quantity { @tie(quantity) != cord }
  }

  for quantity in 1..=largest {
    if @tie(quantity) == cord { return quantity }
  }

  none
}

// Every quantity's cord reads back as that quantity, and no other cord does.
pub proof fn has_exactly_one_cord(language: Language, quantity: Quantity, cord: [Knot]) {
  claim language.read(language.tie(quantity)) == quantity
  claim (language.read(cord) == quantity) == (cord == language.tie(quantity))

  if language.read(language.tie(quantity)) is some(found) {
    never_share_a_cord(language, quantity, found)
  }
}

// Nobody can mistake one harvest for another.
pub proof fn never_share_a_cord(language: Language, a: Quantity, b: Quantity) {
  claim a == b or language.tie(a) != language.tie(b)
}

// Nor can anybody mistake a harvest for a bare string.
pub proof fn is_never_bare(language: Language, quantity: Quantity) {
  claim not language.tie(quantity).is_empty()
}
