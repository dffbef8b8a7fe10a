import test_tabs { css, open_tab }
import ./helpers {
  Record, can_you_see_it, enter_storehouse, is_lit, knots_in, land_on, namoni, namoni_record,
  nirimo, not_all_shown, offer, question, rukahi, save_from_another_tab, saved_journal, speech,
  vamoni, wall_says, warning, win,
}
import ./journal { Journal, storage_key }

with test_tabs

const gives_up = "That starts the final test, and gives up your"

test "each pile's cord is hung under its number" {
  tab = land_on(vamoni)
  expect tab.is_visible("Isle of Vamoni · Three or four twists")
  offer(tab, [127, 19, 36])
  expect tab.texts(css(".pegs .tag")) == ["127", "19", "36"]
  expect knots_in(tab, ".pegs li:nth-child(1)") == "diamond ring seed bow bow"
  expect knots_in(tab, ".pegs li:nth-child(2)") == "ring barrel"
  expect knots_in(tab, ".pegs li:nth-child(3)") == "bow bow bow tassel"
  expect tab.attribute(css(".pegs li:nth-child(3) svg"), "aria-label") == "3 bows, 1 tassel"
  expect tab.is_visible("7 offerings left") and tab.count(css(".pegs li")) == 10

  tab.click("Hang by size")
  expect tab.texts(css(".pegs .tag")) == ["19", "36", "127"]
  expect knots_in(tab, ".pegs li:nth-child(1)") == "ring barrel"
}

test "knots run down the cord in order, with a gap where their kind changes" {
  tab = land_on(vamoni)
  offer(tab, [7])
  drawing = each(".cord", ".in-hand")
  for i, depth in [26, 60, 87] {
    knot = css("{drawing} > g:nth-of-type({i + 1})")
    expect tab.attribute(knot, "transform") == "translate(0 {depth})"
  }
}

test "another island ties the same pile in its own way" {
  tab = land_on(rukahi)
  offer(tab, [127])
  expect knots_in(tab, ".pegs li:nth-child(1)") == "clover seed bead seed bead bow"
}

test "the longest cord is drawn whole, with all of its knots on the twine" {
  tab = open_tab("/?island=gentle-10")
  offer(tab, [109])
  knots = "seed {"ring ".repeat(6)}bead {"ring ".repeat(6)}bead ring"
  expect knots_in(tab, ".pegs") == knots and knots_in(tab, ".in-hand") == knots
  expect tab.attribute(css(".cord > g:nth-of-type(16)"), "transform") == "translate(0 466)"
  expect tab.attribute(css(".cord > .strand"), "d") == "M0 -4V512"
}

// One knot for 3 means a base or a bundle of three. Two pairs of bases begin with 3, and each has
// 12 variations. Bundles of three come with bases 6 (18 variations), 7, 9 and 9 (24 each).
test "the wall counts the ways of counting that still fit" {
  tab = open_tab("/?island=gentle-21")  // Its first base is 3.
  offer(tab, [3])
  ways = "114 of the islands’ 884 ways of counting fit these cords."
  expect tab.is_visible("{ways} You haven’t seen 3 of her knots.")
  expect (tab.attribute(css(".bar div"), "style") else "").contains("30%")
}

test "the way to the storehouse isn't lit on a bare wall, or with a pile left and many ways" {
  tab = land_on(namoni)
  for pile in [1, 2, 3, 5, 6, 7, 8, 10, 11, 12] {
    expect not is_lit(tab) and tab.is_enabled("Go to the storehouse")
    offer(tab, [pile])
  }

  expect is_lit(tab)
}

test "with nothing offered, only the question counts the unseen knots" {
  tab = land_on(namoni)
  before = (tab.texts(css("main")), tab.stored(:local, storage_key))
  expect wall_says(tab) == "These islands have 884 ways of counting. Which is hers?"
  expect question(tab)
    == "{gives_up} 10 unused offerings. {warning} You haven’t seen 5 of her knots."
  expect (tab.texts(css("main")), tab.stored(:local, storage_key)) == before

  // The cord for one rules nothing out, but it's the first pile.
  offer(tab, [1])
  expect wall_says(tab)
    == "These islands have 884 ways of counting. Which is hers? You haven’t seen 4 of her knots."
}

test "a player who's been warned may go, and gets the same test, with no more warnings" {
  tab = land_on(namoni)
  offer(tab, [48])
  expect wall_says(tab) == "{not_all_shown} You haven’t seen 2 of her knots." and not is_lit(tab)
  expect question(tab)
    == "{gives_up} 9 unused offerings. {warning} You haven’t seen 2 of her knots."
  enter_storehouse(tab)
  expect wall_says(tab) == "Only one way of counting fits these cords."
  win(tab, namoni_record)
  expect wall_says(tab) == "Only one way of counting fits these cords."
}

test "the warnings end when the last knot has been seen" {
  tab = land_on(namoni)
  offer(tab, [48, 4])
  for _ in 0..2 {
    expect wall_says(tab) == "{not_all_shown} You haven’t seen 1 of her knots." and not is_lit(tab)
    tab.reload()
  }

  offer(tab, [125])
  expect wall_says(tab) == can_you_see_it and is_lit(tab)
  tab.click("Hint")
  expect speech(tab).contains("no secrets left")
  expect question(tab) == "{gives_up} 7 unused offerings."
}

test "cords with every knot aren't complete while a place is unseen" {
  tab = land_on(nirimo)
  expect question(tab).ends_with("You haven’t seen 2 of her knots.")  // One of them is the bead.
  offer(tab, [24, 47])
  expect wall_says(tab) == not_all_shown and not is_lit(tab)
  expect question(tab) == "{gives_up} 8 unused offerings. {warning}"
  offer(tab, [96])
  expect wall_says(tab) == can_you_see_it and is_lit(tab)
  expect question(tab) == "{gives_up} 7 unused offerings."
}

test "nor are they complete while two ways of counting fit" {
  tab = land_on(vamoni)
  offer(tab, [1, 5, 4, 12, 20, 100, 19, 24])
  expect wall_says(tab) == "2 of the islands’ 884 ways of counting fit these cords."
  expect not is_lit(tab) and question(tab) == "{gives_up} 2 unused offerings. {warning}"
}

test "after ten piles the wall still counts unseen knots, but there's no question" {
  tab = land_on(namoni)
  offer(tab, [1, 2, 3, 5, 6, 7, 8, 10, 11, 12])
  ways = "14 of the islands’ 884 ways of counting fit these cords."
  expect wall_says(tab) == "{ways} You haven’t seen 3 of her knots." and is_lit(tab)
  tab.click("Go to the storehouse")
  expect tab.count(css("dialog")) == 0 and wall_says(tab) == ways
  win(tab, Record { barley: 66, millet: 61, rice: 22, total_cord: "barrel ring diamond" })
}

test "the longest warnings fit a phone" {
  tab = land_on(namoni)
  tab.resize(340, 700)
  offer(tab, [48])
  expect not tab.overflows_horizontally(css("html"))
    and not tab.overflows_horizontally(css(".wall"))
  tab.click("Go to the storehouse")
  box = tab.bounding_box(css("dialog"))
  expect box.x >= 0.0
    and box.x + box.width <= 340.0
    and box.y >= 0.0
    and box.y + box.height <= 700.0
  expect not tab.overflows_horizontally(css("dialog"))
}

test "a question about complete cords doesn't lead to the test of a visit that's begun since" {
  tab = land_on(namoni)
  offer(tab, [48, 4, 125])
  tab.click("Go to the storehouse")

  other = open_tab("/?island=gentle-6")
  other.click("Sail")
  other.visit("/?island=gentle-57")
  if tab.is_visible("I’m ready") { tab.click("I’m ready") }
  expect other.is_visible("10 offerings left") and tab.is_visible("10 offerings left")
}

test "a tab that hasn't heard of a new game doesn't start its test unwarned" {
  tab = land_on(namoni)
  has_question = each(true, false)
  offer(tab, if has_question { [48, 4, 125] } else { [1, 2, 3, 5, 6, 7, 8, 10, 11, 12] })
  journal = Journal(each(namoni, nirimo))
  save_from_another_tab(tab, journal, is_heard: false)
  tab.click("Go to the storehouse")
  if has_question { tab.click("I’m ready") }
  expect saved_journal(tab) == journal
  expect tab.is_visible("10 offerings left") and question(tab).contains(warning)
}

test "a pile that another tab offers while the question is open doesn't keep the player out" {
  tab = land_on(namoni)
  tab.click("Go to the storehouse")
  offer(open_tab("/"), [48])
  tab.click("I’m ready")
  win(tab, namoni_record)
}
