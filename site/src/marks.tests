import ./chalk { chalk }
import ./choices { Choice, Layout }
import ./grammar { Sign, quantities }
import ./helpers { one_island_of_each_kind, theory_of }
import ./journal { Journal, Notes }
import ./odometer { spell_slowly }
import ./rivals { misses }
import ./secrets { gloss }
import ./theory_promises { right_theory }

test "an unused meaning goes to one knot, and that knot gets no other" {
  blank = Theory()
  expect mark(blank, 21, [:ring, :ring, :bow]) == :might_fit
  expect mark(blank, 21, [:ring, :seed, :bow]) == :does_not_fit
  expect mark(blank, 21, [:ring, :ring, :ring]) == :does_not_fit
  expect mark(blank, 21, [:ring, :ring]) == :does_not_fit
  expect mark(blank, 21, [:ring, :ring, :bow, :bow]) == :does_not_fit
}

test "a knot that has a meaning isn't given another, even if its own isn't on the cord" {
  theory = theory_of([], [(:bow, :third)])
  expect mark(theory, 1, [:bow]) == :does_not_fit and mark(theory, 100, [:seed]) == :does_not_fit
  expect mark(theory, 1, [:seed]) == :might_fit and mark(theory, 100, [:bow]) == :fits
}

test "a bead can't fill a question mark, and only a bead can part the places" {
  expect mark(Theory(), 11, [:bead, :bow]) == :does_not_fit
  with_beads = theory_of([:layout(:beads)], [])
  expect mark(with_beads, 10, [:bow, :bead]) == :might_fit
  expect mark(with_beads, 10, [:bow, :seed]) == :does_not_fit
}

test "the same knots in another order don't fit" {
  expect mark(theory_of([], [(:bow, :one), (:ring, :second)]), 11, [:bow, :ring]) == :does_not_fit
}

// Tries every way of giving these meanings to knots that have none, as the rule is worded.
fn could_fit(theory: Theory, unused: [Sign], signs: [Sign], cord: [Knot]) -> Bool {
  meaning =
    unused.first() else return signs.map(sign => theory.knot(sign)) == cord.map(k => some(k))
  for knot in Knot.all.filter(k => cord.has(k) and theory.meaning(k) is none) {
    var other = theory
    other.give(knot, meaning)
    if could_fit(other, unused[1..], signs, cord) { return true }
  }

  could_fit(theory, unused[1..], signs, cord)
}

// Her ways are the theory's or close to them, since cords from unrelated ways hardly ever fit.
test "a mark is what trying every meaning on every knot would find" (
  choices: List<Choice>,
  difference: Choice?,
  meanings: List<(Knot, Sign)>,
  swap: (Sign, Sign),
  pile: Quantity,
) {
  var hers = theory_of(choices, []).choices
  if difference is some(choice) { hers.make(choice) }
  var language = Language(hers.grammar())
  language.swap_knots(swap.0, swap.1)
  cord = language.tie(pile)

  close = meanings.map(((_, sign)) => (language.knot(sign), sign))
  for theory in [theory_of(choices, meanings), theory_of(choices, close)] {
    signs = spell_slowly(theory.choices.grammar(), pile)
    unused = Sign.all.filter(sign => signs.has(sign) and theory.knot(sign) is none)
    expected: Mark = if could_fit(theory, [], signs, cord) {
      :fits
    } else if could_fit(theory, unused, signs, cord) {
      :might_fit
    } else {
      :does_not_fit
    }

    expect mark(theory, pile, cord) == expected
  }
}

test "a cord that might fit counts neither for a theory nor against it" {
  expect in_the_notebook([]) == "" and before_going([]) == []
  expect in_the_notebook([:fits]) == "Your theory fits 1 of 1 cord."
  marks: List<Mark> = [:does_not_fit, :fits, :might_fit, :does_not_fit]
  expect in_the_notebook(marks) == "Your theory fits 1 of 4 cords."
  expect before_going(marks) == ["Your theory doesn’t fit 2 of your cords."]
  expect before_going([:might_fit]) == []
}

test "on every kind of island, a player can reach a theory that misses nothing" {
  set_time_limit(2m)
  for island in one_island_of_each_kind() {
    language = island.language()
    hers = language.grammar
    layout = Layout.all.first_where(it => it.places == hers.places) else panic("it can be chosen")
    choices: List<Choice> = [
      :first_base(hers.first_base),
      :second_base(hers.second_base),
      :top(if hers.is_largest_first { :largest } else { :smallest }),
      :layout(layout),
      :reach(hers.reach),
      :dozens(hers.dozens),
    ]

    var journal = Journal(island)
    journal.enter_storehouse(journal.game)
    journal.revise_theory(island, :start)
    for choice in choices { journal.revise_theory(island, :choose(choice)) }
    for sign in Sign.all {
      journal.revise_theory(island, :give(language.knot(sign), sign))
    }

    expect journal.theory is some(theory) and misses(theory, language) == []
  }
}

test "a theory that's right chalks every cord as the closing explanation will" {
  set_time_limit(2m)
  for island in one_island_of_each_kind() {
    (language, theory) = (island.language(), right_theory(island))
    for pile in quantities() {
      expect chalk(:offering, language, Notes {}, theory, [pile], pile)
        == gloss(language.grammar, pile)
    }
  }
}
