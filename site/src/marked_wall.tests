import test_tabs { BrowserTab, css, open_tab }
import ./helpers {
  choose, enter_storehouse, give, is_lit, knots_in, land_on, namoni, offer, question,
  save_from_another_tab, theorize_on_namoni, theorize_on_rukahi, theorize_on_vamoni, your_cords,
}
import ./journal { Journal }

with test_tabs

fn marks(tab: BrowserTab) -> Text { tab.texts(css(".fit")).join(", ") }

fn tally(tab: BrowserTab) -> Text { tab.texts(css(".tally")).join("") }

fn side_by_side(tab: BrowserTab) -> (Text, Text) {
  (knots_in(tab, ".hers"), knots_in(tab, ".yours"))
}

// Presses the cord on a peg, reads hers and the theory's, and goes back.
fn compare(tab: BrowserTab, peg: Int) -> (Text, Text) {
  tab.click(css(".pegs > :nth-child({peg}) .marked"))
  cords = side_by_side(tab)
  tab.click("Back to the cords")
  cords
}

test "cords are marked only while there's a theory, and counted once there are some" {
  tab = land_on(namoni)
  tab.click("Start a theory")
  expect tally(tab) == ""
  offer(tab, [48, 4, 125])
  expect marks(tab) == "doesn’t fit, doesn’t fit, doesn’t fit"
  expect tally(tab) == "Your theory fits 0 of 3 cords."
  choose(tab, [("First base", "5")])
  expect marks(tab) == "might fit, doesn’t fit, might fit"
  tab.click("Hang by size")
  expect marks(tab) == "doesn’t fit, might fit, might fit"
  tab.click("Rub it out")
  expect marks(tab) == "" and tab.count(css(".pegs button")) == 0
  expect not question(tab).contains("theory")
}

test "a theory is mended against the wall, and the question counts the cords that don't fit" {
  tab = theorize_on_namoni()
  expect marks(tab) == "fits, doesn’t fit, might fit"
  expect tally(tab) == "Your theory fits 1 of 3 cords."
  expect compare(tab, 2) == ("tassel diamond", "bow bow bow bow") and is_lit(tab)
  expect question(tab).ends_with("7 unused offerings. Your theory doesn’t fit 1 of your cords.")

  choose(tab, [("Subtraction", "up to 1")])
  expect marks(tab) == "fits, might fit, might fit" and not question(tab).contains("theory")
  expect compare(tab, 2) == ("tassel diamond", "tassel ?")
  give(tab, [("tassel", "one")])
  expect marks(tab) == "doesn’t fit, doesn’t fit, might fit"

  give(tab, [("bow", "one"), ("tassel", "second place")])
  give(tab, [("diamond", "minus one"), ("barrel", "fourth place")])
  tab.reload()
  for shown in [tab, open_tab("/")] { expect tally(shown) == "Your theory fits 3 of 3 cords." }
}

test "a wrong theory may fit every cord, and the button and the bar take no notice" {
  tab = theorize_on_rukahi()
  expect tally(tab) == "Your theory fits 8 of 8 cords." and not is_lit(tab)
  choose(tab, [("Second base", "the same")])
  expect marks(tab) == "{"fits, ".repeat(6)}doesn’t fit, doesn’t fit"
  expect question(tab).ends_with("cords don’t show. Your theory doesn’t fit 2 of your cords.")

  choose(tab, [("Second base", "6")])
  tab.type("Try a number", "8")
  expect knots_in(tab, ".tried") == "bow bow bow seed" and tab.is_visible("2 offerings left")
  offer(tab, [8])
  expect marks(tab) == "{"fits, ".repeat(8)}doesn’t fit"
  expect compare(tab, 9) == ("ring ring bead bow", "bow bow bow seed")
  choose(tab, [("Subtraction", "up to 2")])
  expect tally(tab) == "Your theory fits 9 of 9 cords."

  doubt = (tab.texts(css(".doubt")), tab.attribute(css(".bar div"), "style"), is_lit(tab))
  tab.click("Rub it out")
  expect (tab.texts(css(".doubt")), tab.attribute(css(".bar div"), "style"), is_lit(tab)) == doubt
}

test "the theory comes after the other warnings, and ten piles still skip the question" {
  tab = land_on(namoni)
  offer(tab, [5])
  tab.click("Start a theory")
  expect question(tab).ends_with("4 of her knots. Your theory doesn’t fit 1 of your cords.")
  offer(tab, [1, 2, 3, 6, 7, 8, 10, 11, 12])
  tab.click("Go to the storehouse")
  expect tab.count(css("dialog")) == 0 and tab.is_visible("The storehouse")
}

test "a cord can be pressed by keyboard, and gets the focus back" {
  tab = theorize_on_namoni()
  cord = css(".pegs > :nth-child(2) .marked")
  tab.press_in(cord, each("enter", "space"))
  expect tab.is_visible("Her cord for 4 doesn’t fit")
  expect side_by_side(tab) == ("tassel diamond", "bow bow bow bow")
  tab.press("escape")
  expect tab.count(css("dialog")) == 0 and tab.is_focused(cord)
}

test "a cord that's too long gives way beside hers too" {
  tab = theorize_on_namoni()
  choose(tab, [("First base", "2")])
  offer(tab, [150])
  tab.click(css(".pegs > :nth-child(4) .marked"))
  expect tab.texts(css(".yours p")) == ["Your theory needs 20 knots for this."]
  expect side_by_side(tab) == ("barrel ring", "")
}

test "her cord doesn't stay on show after another tab has started the island afresh" {
  tab = theorize_on_namoni()
  tab.click(css(".pegs > :nth-child(1) .marked"))
  var journal = Journal(namoni)
  journal.revise_theory(namoni, :start)
  save_from_another_tab(tab, journal)
  expect tab.count(css("dialog")) == 0 and tab.count(css(".cord")) == 0
}

test "in the storehouse the theory is still tried against the wall, but not the old record" {
  tab = theorize_on_vamoni()
  expect tally(tab) == "Your theory fits 8 of 8 cords."
  wall = tab.texts(css("{your_cords} .pegs"))
  enter_storehouse(tab)
  expect tab.texts(css("{your_cords} .pegs")) == wall
  expect tab.count(css(".storehouse .fit")) == 0 and tab.count(css(".storehouse .marked")) == 0
  choose(tab, [("Dozens", "none")])
  expect tally(tab) == "Your theory fits 6 of 8 cords."
  expect compare(tab, 4) == ("bow tassel", "seed seed bow bow")
}

test "clicking and typing at random breaks nothing while there's a theory" {
  set_time_limit(2m)
  tab = theorize_on_namoni()
  if each(false, true) { enter_storehouse(tab) }
  tab.run_random_steps(40)
}
