// What it means for a test to be fair. This looks at the signs for itself, so that it doesn't share
// a mistake in `shows`. Nothing here runs.
import ./grammar { Grammar, Quantity, Sign }
import ./lesson { Feature, covers, lesson_for, shows }

// Whether someone who has seen these piles' cords would meet nothing new on the quantity's.
pub spec fn is_familiar(grammar: Grammar, piles: [Quantity], quantity: Quantity) -> Bool {
  signs = grammar.spell(quantity)
  are_signs_known = every sign in signs {
    any pile in piles { grammar.spell(pile).has(sign) }
  }

  // No grammar in the catalog has more than four places.
  are_places_known = every place in 1..=3 {
    if beads_in(signs) >= place {
      any pile in piles { beads_in(grammar.spell(pile)) >= place }
    }
  }

  is_gap_known = if skips_a_place(signs) {
    any pile in piles { skips_a_place(grammar.spell(pile)) }
  }

  is_order_known = if has_a_top(signs) {
    any pile in piles { has_a_top(grammar.spell(pile)) }
  }

  // Each of these hangs at the small end, so only a cord with both can show which is further out.
  is_small_end_known = if signs.has(:debt) and signs.has(:dozen) {
    any pile in piles {
      grammar.spell(pile).has(:debt) and grammar.spell(pile).has(:dozen)
    }
  }

  are_signs_known and are_places_known and is_gap_known and is_order_known and is_small_end_known
}

spec fn beads_in(signs: [Sign]) -> Int { signs.count(sign => sign == :bead) }

// A bead has nothing to count on one side of it.
pub spec fn skips_a_place(signs: [Sign]) -> Bool {
  row = signs.filter(sign => sign is not :debt | :dozen)
  row.first() == :bead
    or row.last() == :bead
    or any i in 1..row.size { row[i - 1] == :bead and row[i] == :bead }
}

// It matters which end is up.
spec fn has_a_top(signs: [Sign]) -> Bool { signs.reversed() != signs }

// No cord can surprise someone who has taken the lesson, and that takes ten piles at most.
pub proof fn leaves_no_surprise(grammar: Grammar, quantity: Quantity) {
  claim is_familiar(grammar, lesson_for(grammar), quantity)
  claim lesson_for(grammar).size <= 10

  teaches_every_cord(grammar, lesson_for(grammar), quantity)
}

// The same goes for any piles that show every feature.
pub proof fn teaches_every_cord(grammar: Grammar, piles: [Quantity], quantity: Quantity) {
  require every feature: Feature { covers(grammar, piles, feature) }
  claim is_familiar(grammar, piles, quantity)

  signs = grammar.spell(quantity)
  prove every sign in signs {
    any pile in piles { grammar.spell(pile).has(sign) }
  } by {
    teaches_sign(grammar, piles, quantity, sign)
  }

  prove every place in 1..=3 {
    if beads_in(signs) >= place {
      any pile in piles { beads_in(grammar.spell(pile)) >= place }
    }
  } by {
    if beads_in(signs) >= place { teaches_place(grammar, piles, quantity, place) }
  }
}

proof fn teaches_sign(grammar: Grammar, piles: [Quantity], quantity: Quantity, sign: Sign) {
  require every feature: Feature { covers(grammar, piles, feature) }
  require grammar.spell(quantity).has(sign)
  claim any pile in piles { grammar.spell(pile).has(sign) }

  feature: Feature = match sign {
    :one => :single_unit
    :second | :bead => :second_place
    :third => :third_place
    :fourth => :fourth_place
    :bundle => :bundle
    :debt => :debt
    :dozen => :dozen
  }

  prove shows(grammar, quantity, feature)
  prove every pile in piles {
    if shows(grammar, pile, feature) { grammar.spell(pile).has(sign) }
  }
}

proof fn teaches_place(grammar: Grammar, piles: [Quantity], quantity: Quantity, place: Int) {
  require every feature: Feature { covers(grammar, piles, feature) }
  require 1 <= place <= 3 and beads_in(grammar.spell(quantity)) >= place
  claim any pile in piles { beads_in(grammar.spell(pile)) >= place }

  feature: Feature = match place {
    1 => :second_place
    2 => :third_place
    else => :fourth_place
  }

  prove grammar.spell(quantity).has(:bead)
  prove shows(grammar, quantity, feature)
  prove every pile in piles {
    if shows(grammar, pile, feature) { beads_in(grammar.spell(pile)) >= place }
  }
}
