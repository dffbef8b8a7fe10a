import ./catalog
import ./helpers { numbers_in, one_island_of_each_kind }

// Adds up labels as a player would, knowing nothing of the grammar.
fn add_up(labels: [Text]) -> Int {
  var sum = 0, factor = 1
  for label in labels {
    match label {
      "" => continue
      "−1" => sum -= 1
      "×12" => factor = 12
      else => sum += label.to_int() else panic("a label is a number")
    }
  }

  sum * factor
}

test "the labels on every cord of every grammar add up to its quantity" {
  for grammar in catalog.grammars {
    for quantity in quantities() { expect add_up(gloss(grammar, quantity)) == quantity }
  }
}

test "labels follow the knots, whichever end is up" {
  grammar = Grammar { first_base: 10, second_base: 6, places: :beads_and_bundles(5), reach: 1 }
  expect gloss(grammar, 109) == ["−1", "", "50", "", "60"]
  expect gloss(Grammar { ..grammar, is_largest_first: true }, 109) == ["60", "", "50", "", "−1"]
}

test "a single base is explained as one" {
  expect explain_places(Grammar { first_base: 6, second_base: 6 })
    == "They count in base 6, with the smallest place at the top of the cord."
}

test "beads and bases 5 and 3 make four places" {
  language = Language(Grammar { first_base: 5, second_base: 3, places: :beads })
  expect explain_knots(language).map(secret => secret.meaning)
    == ["counts 1 of its place.", "parts the places, which are worth 1, 5, 15 and 75."]
}

// Someone who has heard the closing explanation, and knows nothing else about the island.
type Pupil {
  bases: List<Int>,
  is_largest_first: Bool,
  places: List<Int> = [1],
  worths: List<(Int, Knot)> = [],
  bead: Knot? = none,
  debt: (Knot, Int, Int)? = none,  // The knot, how far it reaches, and what it rounds up to.
  first_dozen: Knot? = none,
  whole_dozens: Knot? = none,
}

fn Pupil.new(opening: Str, secrets: [Secret]) -> Pupil {
  is_largest_first = opening.contains("the largest place at the top")
  var pupil = Pupil { bases: numbers_in(opening), is_largest_first }
  for secret in secrets {
    match (secret.meaning.words().list()[0], numbers_in(secret.meaning)[..]) {
      ("is" | "counts", [worth]) => pupil.worths.push((worth, secret.knot))
      ("takes", [1, reach, round]) => pupil.debt = (secret.knot, reach, round)
      ("sets", []) => pupil.first_dozen = secret.knot
      ("marks", []) => pupil.whole_dozens = secret.knot
      ("parts", _) => {
        pupil.bead = secret.knot
        pupil.places = numbers_in(secret.meaning)
      }
      else => panic("the pupil doesn't follow")
    }
  }

  pupil.worths.sort_by(((worth, _)) => worth)
  pupil
}

// Returns the knots from the top down, each with what the pupil would chalk beside it.
fn Pupil.tie(self, quantity: Int) -> List<(Knot, Text)> {
  var left = quantity, small_end = List<(Knot, Text)>()
  if @first_dozen is some(knot) and left >= 12 {
    small_end.push((knot, "12"))
    left -= 12
  }

  if @whole_dozens is some(knot) and left % 12 == 0 {
    small_end.push((knot, "×12"))
    left /= 12
  }

  if @debt is some((knot, reach, round)) and left % round >= round - reach {
    while left % round != 0 {
      small_end.push((knot, "−1"))
      left += 1
    }
  }

  var cord = List<(Knot, Text)>()
  for place in reverse @places {
    if @bead is some(knot) and not cord.is_empty() { cord.push((knot, "")) }
    for (worth, knot) in reverse @worths {
      cord.grow_by(left / (worth * place), (knot, "{worth * place}"))
      left %= worth * place
    }
  }

  cord.extend(small_end.reversed())
  if @is_largest_first { cord } else { cord.reversed() }
}

test "from the explanation alone, a pupil can tie and label every cord of every grammar" {
  set_time_limit(2m)
  for island in one_island_of_each_kind() {
    language = island.language()
    pupil = Pupil(explain_places(language.grammar), explain_knots(language))
    for quantity in quantities() {
      tied = pupil.tie(quantity)
      expect tied.map(((knot, _)) => knot) == language.tie(quantity)
      expect tied.map(((_, label)) => label) == gloss(language.grammar, quantity)
    }
  }
}

test "the explanation's bases lead from place to place, and it has no knot or place to spare" {
  set_time_limit(2m)
  for island in one_island_of_each_kind() {
    language = island.language()
    secrets = explain_knots(language)
    pupil = Pupil(explain_places(language.grammar), secrets)
    places = if pupil.bead is none { pupil.worths.map(((worth, _)) => worth) } else { pupil.places }
    for i in 1..places.size {
      expect places[i] == places[i - 1] * pupil.bases[(i - 1) % pupil.bases.size]
    }

    cords = quantities().map(quantity => language.tie(quantity))
    expect secrets.all(secret => cords.any(cord => cord.has(secret.knot)))
    expect cords.any(cord => cord.count(knot => knot == :bead) == pupil.places.size - 1)
  }
}
