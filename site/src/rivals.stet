// A rival is a theory that a player could hold with good reason, and still be wrong. Unlike a
// suspect, it may count in a way that no island does.
//
// The search goes through every way that a player may choose, keeps those whose cords would be as
// long as hers, gives each the meanings that her cords force on it, and sees which numbers it
// misses.
import ./choices { Choices, Layout, Top }
import ./grammar {
  Base, Dozens, Grammar, Quantity, Reach, Sign, largest_base, longest_reach, quantities,
  smallest_base,
}
import ./language { Language }
import ./theory { Theory, fill_in }

// It fits each cord, has meanings only for their knots, and ties every number with no "?".
pub spec fn is_plausible(theory: Theory, keeper: Language, piles: [Quantity]) -> Bool {
  is_whole = every quantity: Quantity { not theory.tie(quantity).has(none) }
  fits_all(theory, keeper, piles) and is_in_the_notebook(theory, keeper, piles) and is_whole
}

spec fn fits_all(theory: Theory, keeper: Language, piles: [Quantity]) -> Bool {
  every pile in piles { theory.fits(pile, keeper.tie(pile)) }
}

spec fn is_in_the_notebook(theory: Theory, keeper: Language, piles: [Quantity]) -> Bool {
  every sign: Sign {
    if sign != :bead and theory.knot(sign) is some(knot) {
      any pile in piles { keeper.tie(pile).has(knot) }
    }
  }
}

// The pile that would rule out the most rivals, or none if the piles so far have left none.
pub fn pile_against_rivals(keeper: Language, piles: [Quantity]) -> Quantity? {
  claim (result is none) == every theory: Theory {
    if is_plausible(theory, keeper, piles) {
      every quantity: Quantity { theory.fits(quantity, keeper.tie(quantity)) }
    }
  }

  missed = plausible_theories(keeper, piles).flat_map(theory => misses(theory, keeper))
  if missed.is_empty() { return none }
  quantities().min_by(pile => -missed.count(other => other == pile))
}

// The numbers that the theory doesn't tie as she does, from the smallest up.
pub fn misses(theory: Theory, language: Language) -> List<Quantity> {
  claim every quantity: Quantity {
    result.has(quantity) == not theory.fits(quantity, language.tie(quantity))
  }

  claim every i in 1..result.size { result[i - 1] < result[i] }

  quantities().filter(quantity => not theory.fits(quantity, language.tie(quantity)))
}

fn plausible_theories(keeper: Language, piles: [Quantity]) -> List<Theory> {
  claim every theory in result { is_plausible(theory, keeper, piles) }
  claim every theory: Theory {
    if is_plausible(theory, keeper, piles) {
      any found in result { ties_alike(found, theory) }
    }
  }

  // Nearly every way would tie some cord too long or too short, which is quick to see.
  lengths = piles.map(pile => keeper.tie(pile).size)
  ways = ways_where(way => has_lengths(way, piles, lengths))
  prove every theory: Theory {
    if is_plausible(theory, keeper, piles) { ways.has(theory.choices) }
  } by {
    if is_plausible(theory, keeper, piles) {
      prove has_lengths(theory.choices.grammar(), piles, lengths)
    }
  }

  var plausible = List<Theory>()
  for i, way in ways {
    invariant every theory in plausible { is_plausible(theory, keeper, piles) }
    invariant every theory: Theory {
      if is_plausible(theory, keeper, piles) and ways[..i].has(theory.choices) {
        any found in plausible { ties_alike(found, theory) }
      }
    }

    best = best_fit(way, keeper, piles)
    prove every theory: Theory {
      if is_plausible(theory, keeper, piles) and theory.choices == way {
        ties_alike(best, theory) and is_plausible(best, keeper, piles)
      }
    } by {
      if is_plausible(theory, keeper, piles) and theory.choices == way {
        cords_fix_the_meanings(theory, best, keeper, piles)
      }
    }

    if piles.all(pile => best.fits(pile, keeper.tie(pile)))
        and quantities().all(quantity => not best.tie(quantity).has(none)) {
      plausible.push(best)
    }
  }

  plausible
}

fn has_lengths(grammar: Grammar, piles: [Quantity], lengths: [Int]) -> Bool {
  require lengths.size == piles.size
  claim result == every i, pile in piles { grammar.spell(pile).size == lengths[i] }

  for i, pile in piles {
    if grammar.count_signs(pile) != lengths[i] { return false }
  }

  true
}

spec fn ties_alike(a: Theory, b: Theory) -> Bool {
  a.choices == b.choices and every sign: Sign { a.knot(sign) == b.knot(sign) }
}

// Each knot in the notebook hangs on some cord, and there its meaning follows from the choices.
proof fn cords_fix_the_meanings(theory: Theory, best: Theory, keeper: Language, piles: [Quantity]) {
  require is_plausible(theory, keeper, piles)
  require theory.builds_on(best) and fits_all(best, keeper, piles)
  claim ties_alike(best, theory)
  claim every quantity: Quantity { best.tie(quantity) == theory.tie(quantity) }
}

fn best_fit(choices: Choices, keeper: Language, piles: [Quantity]) -> Theory {
  claim result.choices == choices and is_in_the_notebook(result, keeper, piles)
  claim every fuller: Theory {
    if fuller.choices == choices and fits_all(fuller, keeper, piles) {
      fuller.builds_on(result) and fits_all(result, keeper, piles)
    }
  }

  var theory = Theory.choosing(choices)
  for i, pile in piles {
    invariant every fuller: Theory {
      if fuller.choices == choices and fits_all(fuller, keeper, piles) {
        fuller.builds_on(theory) and fits_all(theory, keeper, piles[..i])
      }
    }

    theory = fill_in(theory, pile, keeper.tie(pile))
  }

  theory
}

// Of all the ways that a player may choose, those that pass a test. There are over 50,000, which
// would be slow to list first.
fn ways_where(is_wanted: fn(Grammar) -> Bool) -> List<Choices> {
  claim every way: Choices {
    if is_wanted(way.grammar()) { result.has(way) }
  }

  pairs = pairs_of_bases()
  all_but_bases().flat_map(way => ways_with(way, pairs, is_wanted))
}

fn ways_with(
  rest: Choices,
  pairs: [(Base, Base?)],
  is_wanted: fn(Grammar) -> Bool,
) -> List<Choices> {
  claim every pair in pairs {
    spec way = Choices { ..rest, first_base: pair.0, second_base: pair.1 }
    if is_wanted(way.grammar()) { result.has(way) }
  }

  var found = List<Choices>()
  for (first_base, second_base) in pairs {
    way = Choices { ..rest, first_base, second_base }
    if is_wanted(way.grammar()) { found.push(way) }
  }

  found
}

// Every way of making the other choices, with the bases left as a new theory has them.
fn all_but_bases() -> List<Choices> {
  claim every way: Choices {
    result.has(Choices { top: way.top, layout: way.layout, reach: way.reach, dozens: way.dozens })
  }

  reaches = List.filled_by(longest_reach + 1, i => Reach(i))
  shapes = Top.all.flat_map(top => Layout.all.map(layout => (top, layout)))
  twists = reaches.flat_map(reach => Dozens.all.map(dozens => (reach, dozens)))
  prove every reach: Reach { reaches[reach] == reach }
  prove every way: Choices { shapes.has((way.top, way.layout)) }
  prove every way: Choices { twists.has((way.reach, way.dozens)) }
  shapes.flat_map(((top, layout)) => twists.map(((reach, dozens)) => Choices {
    top,
    layout,
    reach,
    dozens,
  }))
}

fn pairs_of_bases() -> List<(Base, Base?)> {
  claim every way: Choices { result.has((way.first_base, way.second_base)) }

  bases = List.filled_by(largest_base - smallest_base + 1, i => Base(smallest_base + i))
  second_bases: List<Base?> = [none] + bases.map(base => some(base))
  prove every base: Base { bases[base - smallest_base] == base }
  prove every base: Base? { second_bases.has(base) }
  bases.flat_map(first => second_bases.map(second => (first, second)))
}
