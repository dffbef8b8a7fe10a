import ./catalog
import ./helpers { numbers_in, one_island_of_each_kind }

// Adds up labels as a player would, knowing nothing of the grammar.
fn add_up(labels: [Text]) -> Int {
  var sum = 0, factor = 1
  for label in labels {
    match label {
      "" => continue
      "−1" => sum -= 1
      "×12" => factor = 12
      else => sum += label.to_int() else panic("a label is a number")
    }
  }

  sum * factor
}

test "the labels on every cord of every grammar add up to its quantity" {
  for grammar in catalog.grammars {
    for quantity in quantities() { expect add_up(gloss(grammar, quantity)) == quantity }
  }
}

test "labels follow the knots, whichever end is up" {
  grammar = Grammar { first_base: 10, second_base: 6, places: :beads_and_bundles(5), reach: 1 }
  expect gloss(grammar, 109) == ["−1", "", "50", "", "60"]
  expect gloss(Grammar { ..grammar, is_largest_first: true }, 109) == ["60", "", "50", "", "−1"]
}

test "a single base is explained as one" {
  expect explain_places(Grammar { first_base: 6, second_base: 6 })
    == "They count in base 6, with the smallest place at the top of the cord."
}

test "beads and bases 5 and 3 make four places" {
  language = Language(Grammar { first_base: 5, second_base: 3, places: :beads })
  expect explain_knots(language).map(secret => secret.meaning) == [
    "counts 1 of its place.",
    "parts the places, which are worth 1, 5, 15 and 75. "
      + "A smaller place that’s empty still has its bead.",
  ]
}

// Someone who has heard the closing explanation, and knows nothing else about the island.
type Pupil {
  secrets: List<Secret>,
  bases: List<Int>,
  is_largest_first: Bool,
  places: List<Int> = [1],
  worths: List<(Int, Knot)> = [],
  bead: Knot? = none,
  debt: (Knot, Int, Int)? = none,  // The knot, how far it reaches, and what it rounds up to.
  first_dozen: Knot? = none,
  whole_dozens: Knot? = none,
}

fn Pupil.new(opening: Str, secrets: [Secret]) -> Pupil {
  is_largest_first = opening.contains("the largest place at the top")
  var pupil = Pupil { secrets, bases: numbers_in(opening), is_largest_first }
  for secret in secrets {
    (sentence, _) = secret.meaning.cut('.')
    match (sentence.words().list()[0], numbers_in(sentence)[..]) {
      ("is" | "counts", [worth]) => pupil.worths.push((worth, secret.knot))
      ("takes", [1, reach, round]) => pupil.debt = (secret.knot, reach, round)
      ("sets", []) => pupil.first_dozen = secret.knot
      ("marks", []) => pupil.whole_dozens = secret.knot
      ("parts", _) => {
        pupil.bead = secret.knot
        pupil.places = numbers_in(sentence)
      }
      else => panic("the pupil doesn't follow")
    }
  }

  pupil.worths.sort_by(((worth, _)) => worth)
  pupil
}

fn Pupil.was_told(self, knot: Knot, words: Str) -> Bool {
  @secrets.any(secret => secret.knot == knot and secret.meaning.contains(words))
}

// Whether the explanation puts one knot above another, when no bead parts them.
fn Pupil.hangs_above(self, upper: Knot, lower: Knot) -> Bool {
  @was_told(upper, "hangs at the very top")
    or @was_told(lower, "hangs at the very bottom")
    or @was_told(upper, "hangs above any {lower.name} of that place")
    or @was_told(lower, "hangs below any {upper.name} of that place")
    or @is_outermost(upper, "above", lower)
    or @is_outermost(lower, "below", upper)
}

fn Pupil.is_outermost(self, knot: Knot, side: Str, other: Knot) -> Bool {
  @was_told(knot, "hangs {side} all the other knots")
    and not @was_told(knot, "but the {other.name}.")
}

// Knots with their chalk, from the top down.
type Run = List<(Knot, Text)>

// The pupil never guesses which of two runs goes on top.
fn Pupil.join(self, a: Run, b: Run) -> Run {
  is_above = a.all(((one, _)) => b.all(((other, _)) => @hangs_above(one, other)))
  is_below = a.all(((one, _)) => b.all(((other, _)) => @hangs_above(other, one)))
  expect a.is_empty() or b.is_empty() or is_above != is_below
  if is_above { a + b } else { b + a }
}

fn Pupil.tie(self, quantity: Int) -> Run {
  var left = quantity, dozens = Run(), debts = Run()
  if @first_dozen is some(knot) and left >= 12 {
    dozens.push((knot, "12"))
    left -= 12
  }

  if @whole_dozens is some(knot) and left % 12 == 0 {
    dozens.push((knot, "×12"))
    left /= 12
  }

  if @debt is some((knot, reach, round)) and left % round >= round - reach {
    while left % round != 0 {
      debts.push((knot, "−1"))
      left += 1
    }
  }

  @join(dozens, @join(debts, @tie_places(left)))
}

fn Pupil.tie_places(self, count: Int) -> Run {
  var left = count, cord = Run()
  for place in reverse @places {
    if @bead is some(knot) and not cord.is_empty() { cord = @add_smaller(cord, [(knot, "")]) }
    var digit = Run()
    for (worth, knot) in reverse @worths {
      run = List.filled(left / (worth * place), (knot, "{worth * place}"))
      digit = if @bead is none { @add_smaller(digit, run) } else { @join(digit, run) }
      left %= worth * place
    }

    cord = @add_smaller(cord, digit)
  }

  cord
}

fn Pupil.add_smaller(self, larger: Run, smaller: Run) -> Run {
  if @is_largest_first { larger + smaller } else { smaller + larger }
}

test "from the explanation alone, a pupil can tie and label every cord of every grammar" {
  set_time_limit(2m)
  for island in one_island_of_each_kind() {
    language = island.language()
    pupil = Pupil(explain_places(language.grammar), explain_knots(language))
    for quantity in quantities() {
      tied = pupil.tie(quantity)
      expect tied.map(((knot, _)) => knot) == language.tie(quantity)
      expect tied.map(((_, label)) => label) == gloss(language.grammar, quantity)
    }
  }
}

test "the explanation's bases lead from place to place, and it has no knot or place to spare" {
  set_time_limit(2m)
  for island in one_island_of_each_kind() {
    language = island.language()
    secrets = explain_knots(language)
    pupil = Pupil(explain_places(language.grammar), secrets)
    places = if pupil.bead is none { pupil.worths.map(((worth, _)) => worth) } else { pupil.places }
    for i in 1..places.size {
      expect places[i] == places[i - 1] * pupil.bases[(i - 1) % pupil.bases.size]
    }

    cords = quantities().map(quantity => language.tie(quantity))
    expect secrets.all(secret => cords.any(cord => cord.has(secret.knot)))
    expect cords.any(cord => cord.count(knot => knot == :bead) == pupil.places.size - 1)
  }
}
