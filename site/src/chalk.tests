import test_tabs { BrowserTab, css }
import ./helpers { enter_storehouse, knots_in, land_on, numbers_in, offer, read_as, tie, vamoni }

with test_tabs

// Each label on a cord, from the top down, after the name of the knot that it's drawn beside.
fn chalked(tab: BrowserTab, selector: Str) -> Text {
  labels = List.filled_by(tab.count(css("{selector} [data-knot]")), i => {
    place = "{selector} .cord > g:nth-of-type({i + 1})"
    knot = tab.attribute(css("{place} > [data-knot]"), "data-knot") else "none"
    "{knot}={tab.texts(css("{place} > text")).join("")}"
  })

  labels.join(" ")
}

// All that can be seen, or that a screen reader is told.
fn all_that_shows(tab: BrowserTab) -> Text { "{tab.texts(css("body")).join(" ")} {tab.screen()}" }

// Vamoni's old record is 29 + 48 + 69 = 146.
test "nothing gives the answers away while there's a try left" {
  tab = land_on(vamoni)
  offer(tab, [19])
  expect tab.count(css(".cord text")) == 0 and tab.count(css(".secrets")) == 0
  enter_storehouse(tab)
  for _ in 0..2 {
    expect tab.count(css(".cord text")) == 0 and tab.count(css(".secrets")) == 0
    expect not numbers_in(all_that_shows(tab)).any(number => number is 29 | 48 | 69 | 146)
    expect tab.count(css("input[placeholder='?']")) == 9  // There are three harvests and six knots.
    read_as(tab, 1, 2, 3)
    tie(tab, "bow")
    tab.click("Show the keeper")
  }

  expect tab.count(css(".cord text")) == 20 and tab.count(css(".secrets")) == 1
  expect [29, 48, 69, 146].all(number => numbers_in(all_that_shows(tab)).has(number))
}

test "a harvest's cord isn't read out if it's copied as the total, even with a knot added" {
  tab = land_on(vamoni)
  enter_storehouse(tab)
  read_as(tab, 1, 2, 3)
  tie(tab, each("", "ring"))
  tie(tab, knots_in(tab, ".old-record > :nth-child({each(1..=3)})"))
  tab.click("Show the keeper")
  expect tab.has_text(css(".fault"), "Try once more.")
  expect numbers_in(tab.texts(css(".fault")).join(" ")) == []
}

test "on the old record and on the wall, each guess is beside its own knot" {
  tab = land_on(vamoni)
  offer(tab, [127])
  enter_storehouse(tab)
  for (knot, guess) in [("ring", "18"), ("seed", "6"), ("tassel", "doz"), ("bow", "2")] {
    tab.type("Meaning of the {knot}", guess)
  }

  expect chalked(tab, ".old-record > :nth-child(1)") == "ring=18 seed=6 seed=6 barrel="
  expect chalked(tab, ".old-record > :nth-child(2)") == "seed=6 barrel= tassel=doz"
  expect chalked(tab, ".old-record > :nth-child(3)")
    == "ring=18 ring=18 ring=18 seed=6 seed=6 barrel="
  expect chalked(tab, "[aria-label='Your cords']") == "diamond= ring=18 seed=6 bow=2 bow=2"
}

test "after a win or a loss, each knot's true worth takes the place of the guess" {
  tab = land_on(vamoni)
  offer(tab, [127])
  tab.type("Meaning of the ring", "18")
  enter_storehouse(tab)
  read_as(tab, 29, 48, 69)
  for knots in ["diamond ring ring seed", each("bow", "barrel")] {
    tie(tab, knots)
    tab.click("Show the keeper")
  }

  expect chalked(tab, ".old-record > :nth-child(1)") == "ring=20 seed=5 seed=5 barrel=−1"
  expect chalked(tab, ".old-record > :nth-child(4)") == "diamond=100 ring=20 ring=20 seed=5 bow=1"
  expect chalked(tab, "[aria-label='Your cords']") == "diamond=100 ring=20 seed=5 bow=1 bow=1"
}
