// What a player can rely on a theory for. The page runs none of this.
import ./advice { Advice }
import ./catalog { has_small_bundles }
import ./chalk { chalk }
import ./choices { Layout }
import ./game { Game, Stage }
import ./grammar { Grammar, Quantity, Sign }
import ./island { Island }
import ./journal { Notes }
import ./language { Knot, Language }
import ./marks { mark, mark_wall }
import ./rivals { is_plausible }
import ./theory { Theory }

// Two keepers who have tied the same cords get the same marks and chalk, however else they differ.
pub proof fn tells_only_what_the_wall_shows(
  stage: Stage,
  keeper: Language,
  other: Language,
  notes: Notes,
  theory: Theory?,
  wall: [Quantity],
) {
  require not stage.is_over()
  require every pile in wall { keeper.tie(pile) == other.tie(pile) }
  claim mark_wall(stage, keeper, theory, wall) == mark_wall(stage, other, theory, wall)
  claim every pile in wall {
    chalk(stage, keeper, notes, theory, wall, pile)
      == chalk(stage, other, notes, theory, wall, pile)
  }
}

// Whatever the theory is, the test's cords have only typed guesses beside them.
pub proof fn never_reads_the_test(game: Game, notes: Notes, theory: Theory?, number: Quantity) {
  require game.trial().numbers().has(number)

  spec language = game.island.language()
  claim chalk(:storehouse, language, notes, theory, game.asked, number)
    == language.tie(number).map(knot => notes.guess(knot))
}

// A player who has her ways, and no wrong meaning, is never told that a cord doesn't fit.
pub proof fn never_discourages_the_truth(theory: Theory, keeper: Language, pile: Quantity) {
  require theory.choices.grammar() == keeper.grammar and keeper.knot(:bead) == :bead
  require every sign: Sign {
    theory.knot(sign) is none or theory.knot(sign) == keeper.knot(sign)
  }

  // It's proved below that this call returns, unless memory runs out.
  claim if with_her_meanings(theory, keeper) returns _ {
    mark(theory, pile, keeper.tie(pile)) != :does_not_fit
  }

  if with_her_meanings(theory, keeper) returns fuller {
    prove fuller.builds_on(theory) and fuller.fits(pile, keeper.tie(pile))
  }
}

// A player who's urged to the storehouse with a pile left can't be misled by a theory. If it fits
// their cords, and ties every number with the knots in their notebook, it ties them as she does.
pub proof fn never_urges_a_wrong_theory(keeper: Language, piles: [Quantity], theory: Theory) {
  require keeper.knot(:bead) == :bead
  require piles.size < 10 and Advice(keeper.grammar, piles).is_time_to_go()
  require every pile in piles { theory.fits(pile, keeper.tie(pile)) }
  require every knot: Knot {
    theory.meaning(knot) is none or any pile in piles { keeper.tie(pile).has(knot) }
  }

  require every quantity: Quantity { not theory.tie(quantity).has(none) }
  claim if in_other_knots(theory, keeper, Language(keeper.grammar)) returns _ {
    every quantity: Quantity { theory.fits(quantity, keeper.tie(quantity)) }
  }

  // The advice isn't given her knots, so it's about a keeper who counts alike with others.
  spec other = Language(keeper.grammar)
  if in_other_knots(theory, keeper, other) returns renamed {
    prove every quantity: Quantity {
      renamed.fits(quantity, other.tie(quantity)) == theory.fits(quantity, keeper.tie(quantity))
    } by {
      fits_alike(theory, keeper, renamed, other, quantity)
    }

    prove every meaning: Sign {
      if meaning != :bead and theory.knot(meaning) is some(knot) {
        any pile in piles {
          any sign in keeper.grammar.spell(pile) { keeper.knot(sign) == knot }
        }
      }
    }

    prove every meaning: Sign {
      (renamed.knot(meaning) is none) == (theory.knot(meaning) is none)
    }

    prove every meaning: Sign {
      if meaning != :bead and renamed.knot(meaning) is some(knot) {
        any pile in piles { other.tie(pile).has(knot) }
      }
    }

    prove every quantity: Quantity { not renamed.tie(quantity).has(none) }
    prove is_plausible(renamed, other, piles)
  }
}

spec fn is_renamed(theory: Theory, keeper: Language, renamed: Theory, other: Language) -> Bool {
  renamed.choices == theory.choices and every meaning: Sign {
    (theory.knot(meaning) is not none or renamed.knot(meaning) is none) and every sign: Sign {
      (renamed.knot(meaning) == other.knot(sign)) == (theory.knot(meaning) == keeper.knot(sign))
    }
  }
}

proof fn fits_alike(
  theory: Theory,
  keeper: Language,
  renamed: Theory,
  other: Language,
  quantity: Quantity,
) {
  require is_renamed(theory, keeper, renamed, other) and other.grammar == keeper.grammar
  claim renamed.fits(quantity, other.tie(quantity)) == theory.fits(quantity, keeper.tie(quantity))
}

// The same theory, about a keeper who uses other knots.
fn in_other_knots(theory: Theory, keeper: Language, other: Language) -> Theory {
  require keeper.knot(:bead) == :bead and other.knot(:bead) == :bead
  claim is_renamed(theory, keeper, result, other)
  claim never panics
  claim terminates

  var renamed = Theory.choosing(theory.choices)
  for i, meaning in Sign.all {
    invariant renamed.choices == theory.choices
    invariant every later in Sign.all[i..] { later == :bead or renamed.knot(later) is none }
    invariant every done in Sign.all[..i] {
      (theory.knot(done) is not none or renamed.knot(done) is none) and every sign: Sign {
        (renamed.knot(done) == other.knot(sign)) == (theory.knot(done) == keeper.knot(sign))
      }
    }

    if Sign.all.first_where(sign => theory.knot(meaning) == keeper.knot(sign)) is some(found) {
      renamed.give(other.knot(found), meaning)
    }
  }

  renamed
}

// Every island has a theory that ties all of her cords, and this is it.
pub fn right_theory(island: Island) -> Theory {
  claim every quantity: Quantity { result.fits(quantity, island.language().tie(quantity)) }
  claim never panics
  claim terminates

  with_her_meanings(with_her_ways(island.grammar()), island.language())
}

// These two make only the moves that a player can.
fn with_her_ways(ways: Grammar) -> Theory {
  require has_small_bundles(ways)
  claim result.choices.grammar() == ways
  claim never panics
  claim terminates

  layout = Layout.all.first_where(it => it.places == ways.places) else panic("it can be chosen")
  var theory = Theory()
  theory.choose(:first_base(ways.first_base))
  theory.choose(:second_base(ways.second_base))
  theory.choose(:top(if ways.is_largest_first { :largest } else { :smallest }))
  theory.choose(:layout(layout))
  theory.choose(:reach(ways.reach))
  theory.choose(:dozens(ways.dozens))
  theory
}

fn with_her_meanings(theory: Theory, keeper: Language) -> Theory {
  claim never panics
  claim terminates
  claim result.choices == theory.choices
  claim every sign: Sign {
    if keeper.knot(:bead) == :bead and theory.choices.uses(sign) {
      result.knot(sign) == keeper.knot(sign)
    }
  }

  var fuller = theory
  for sign in Sign.all { fuller.give(keeper.knot(sign), sign) }

  fuller
}
