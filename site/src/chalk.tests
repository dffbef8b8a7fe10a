import test_tabs { BrowserTab, css }
import ./helpers {
  Record, choose, enter_storehouse, give, hand_in, knots_in, land_on, numbers_in, offer, read_as,
  theorize_on_namoni, theorize_on_rukahi, theorize_on_vamoni, tie, vamoni, vamoni_harvest_cords,
  vamoni_later_record, vamoni_record, worth_on_vamoni, your_cords,
}

with test_tabs

// Each label on a cord, from the top down, after the name of the knot that it's drawn beside.
fn chalked(tab: BrowserTab, selector: Str) -> Text {
  labels = List.filled_by(tab.count(css("{selector} [data-knot]")), i => {
    place = "{selector} .cord > g:nth-of-type({i + 1})"
    knot = tab.attribute(css("{place} > [data-knot]"), "data-knot") else "none"
    "{knot}={tab.texts(css("{place} > text")).join("")}"
  })

  labels.join(" ")
}

// The same for a cord that should have each knot labeled so.
fn labeled(knots: Str, label: fn(Str) -> Text) -> Text {
  knots.words().list().map(knot => "{knot}={label(knot)}").join(" ")
}

// All that can be seen, or that a screen reader is told.
fn all_that_shows(tab: BrowserTab) -> Text { "{tab.texts(css("body")).join(" ")} {tab.screen()}" }

test "nothing gives the answers away while there's a try left" {
  tab = land_on(vamoni)
  offer(tab, [19])
  expect tab.count(css(".cord text")) == 0 and tab.count(css(".secrets")) == 0
  enter_storehouse(tab)
  for _ in 0..2 {
    expect tab.count(css(".cord text")) == 0 and tab.count(css(".secrets")) == 0
    expect not numbers_in(all_that_shows(tab)).any(number => vamoni_record.numbers().has(number))
    expect tab.count(css("input[placeholder='?']")) == 9  // There are three harvests and six knots.
    read_as(tab, 1, 2, 3)
    tie(tab, "bow")
    tab.click("Show the keeper")
  }

  cords = ["ring barrel", vamoni_record.total_cord] + vamoni_harvest_cords
  expect tab.count(css(".cord text")) == cords.sum(cord => cord.words().list().size)
  expect tab.count(css(".secrets")) == 1
  expect vamoni_record.numbers().all(number => numbers_in(all_that_shows(tab)).has(number))
}

test "a harvest's cord isn't read out if it's copied as the total, even with a knot added" {
  tab = land_on(vamoni)
  enter_storehouse(tab)
  read_as(tab, 1, 2, 3)
  tie(tab, each("", "ring"))
  tie(tab, knots_in(tab, ".old-record > :nth-child({each(1..=3)})"))
  tab.click("Show the keeper")
  expect tab.has_text(css(".fault"), "Try once more.")
  expect numbers_in(tab.texts(css(".fault")).join(" ")) == []
}

test "on the old record and on the wall, each guess is beside its own knot" {
  tab = land_on(vamoni)
  offer(tab, [127])
  enter_storehouse(tab)
  guesses = Map.of([("ring", "18"), ("seed", "6"), ("tassel", "doz"), ("bow", "2")], it => it)
  for knot, guess in guesses { tab.type("Meaning of the {knot}", guess) }
  for i, cord in vamoni_harvest_cords {
    expect chalked(tab, ".old-record > :nth-child({i + 1})")
      == labeled(cord, knot => guesses.get(knot) else "")
  }

  expect chalked(tab, your_cords) == "diamond= ring=18 seed=6 bow=2 bow=2"
}

test "after a win or a loss, each knot's true worth takes the place of the guess" {
  tab = land_on(vamoni)
  offer(tab, [127])
  tab.type("Meaning of the ring", "18")
  enter_storehouse(tab)
  for total_cord in ["diamond ring seed", each("diamond ring seed bow", vamoni_record.total_cord)] {
    hand_in(tab, Record { ..vamoni_record, total_cord })
  }

  for i, cord in vamoni_harvest_cords + [vamoni_record.total_cord] {
    expect chalked(tab, ".old-record > :nth-child({i + 1})") == labeled(cord, worth_on_vamoni)
  }

  expect chalked(tab, your_cords) == "diamond=100 ring=20 seed=5 bow=1 bow=1"
}

fn on_peg(tab: BrowserTab, peg: Int) -> Text {
  chalked(tab, "{your_cords} .pegs > :nth-child({peg})")
}

test "on the wall a knot with a meaning is chalked with its worth, and any other with its guess" {
  tab = theorize_on_namoni()
  for knot in ["tassel", "diamond"] { tab.type("Meaning of the {knot}", "odd") }
  expect on_peg(tab, 1) == "ring=25 {"tassel=5 ".repeat(4)}bow=1 bow=1 bow=1"
  expect on_peg(tab, 2) == "tassel=5 diamond=odd" and on_peg(tab, 3) == "barrel="
  tab.click("Rub it out")
  expect on_peg(tab, 2) == "tassel=odd diamond=odd"
}

test "the beads on her cord give a knot its place, by the theory's bases" {
  tab = theorize_on_rukahi()
  expect on_peg(tab, 8) == "clover=12 bow=1 bow=1 seed=5 bead= bow=10 bead= bow=60 bow=60"
  choose(tab, [("Second base", "the same")])
  expect on_peg(tab, 7) == "clover=12 bow=1 bead= bead= bow=100"
}

test "places count from the theory's small end, and change neither a dozen nor a minus one" {
  tab = theorize_on_rukahi()
  choose(tab, [("At the top", "the largest place")])
  tab.type("Meaning of the bead", "gap")
  expect on_peg(tab, 8) == "clover=12 bow=60 bow=60 seed=300 bead=gap bow=10 bead=gap bow=1 bow=1"
  expect on_peg(tab, 3) == "ring=−1 bead=gap bow=1"
}

test "a theory without beads takes no notice of hers" {
  tab = theorize_on_rukahi()
  choose(tab, [("Places", "a knot for each")])
  give(tab, [("seed", "third place")])
  expect on_peg(tab, 8) == "clover=12 bow=1 bow=1 seed=60 bead= bow=1 bead= bow=1 bow=1"
}

test "even a theory that's right does nothing for the old record, the total or the basket" {
  tab = theorize_on_vamoni()
  enter_storehouse(tab)
  tie(tab, "diamond ring")
  choose(tab, [("Subtraction", each("up to 1", "up to 2"))])
  expect on_peg(tab, 7) == "ring=20 barrel=−1" and on_peg(tab, 8) == "bow=1 bow=1 tassel=×12"
  expect chalked(tab, ".old-record > :nth-child(3)") == "ring=big seed= seed= bow= bow="
  expect tab.texts(css(".storehouse text")) == ["big", "big", "big"]
  expect tab.texts(css(".basket small")) == ["seed", "barrel", "big", "bow", "diamond", "tassel"]
  expect not numbers_in(all_that_shows(tab))
    .any(number => vamoni_later_record.numbers().has(number))

  with_theory = tab.texts(css(".storehouse"))
  tab.click("Rub it out")
  expect tab.texts(css(".storehouse")) == with_theory
}
