import test_tabs { BrowserTab, css }
import ./helpers { choose, enter_storehouse, knots_in, land_on, nirimo, theorize_on_namoni }
import ./journal { storage_key }

with test_tabs

fn tried(tab: BrowserTab, number: Str) -> Text {
  tab.type("Try a number", number)
  "{knots_in(tab, ".tried")}{tab.texts(css(".tried p")).join("")}"
}

test "a number can be tried for free, and its cord follows the theory" {
  tab = theorize_on_namoni()
  before = tab.stored(:local, storage_key)
  expect tried(tab, "132") == "? tassel bow bow"
  expect tab.texts(css(".tried .cord > g > text")) == ["125", "5", "1", "1"]
  expect tab.attribute(css(".tried .cord"), "aria-label") == "1 unknown knot, 1 tassel, 2 bows"
  expect tab.stored(:local, storage_key) == before and tab.is_visible("7 offerings left")

  // She has no beads, and nothing here says so.
  choose(tab, [("Places", "beads"), ("At the top", "the smallest place")])
  expect knots_in(tab, ".tried") == "bow bow bead bow bead bead bow"
}

test "a cord of sixteen knots is drawn, and a longer one gives way to its length" {
  tab = land_on(nirimo)
  tab.click("Start a theory")
  choose(tab, [("First base", "20")])
  expect tried(tab, "16") == "? ".repeat(16).trim()
  expect tab.count(css(".tried [data-knot] text", text: "?")) == 16
  expect tried(tab, "17") == "Your theory needs 17 knots for this."
  expect tried(tab, "139") == "Your theory needs 25 knots for this."
  choose(tab, [("First base", "2")])
  expect tried(tab, "150") == "Your theory needs 20 knots for this."
}

test "only a whole number from 1 to 150 gets a cord" {
  tab = theorize_on_namoni()
  expect tried(tab, "1") == "bow"
  expect tried(tab, each("0", "151", "2.5", "-1", "")) == ""
}

test "no number can be tried in the storehouse" {
  tab = theorize_on_namoni()
  expect tried(tab, "1") == "bow" and tab.is_visible("Try a number")
  enter_storehouse(tab)
  expect not tab.is_visible("Try a number") and tab.count(css(".notebook .cord")) == 0
}
