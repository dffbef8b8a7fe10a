import test_tabs { BoundingBox, BrowserTab, css, wait }
import ./helpers {
  choose, enter_storehouse, give, land_on, lose, nirimo, offer, theorize_on_rukahi, tie, vamoni,
  your_cords,
}

with test_tabs

// The knots tighten and the cords sway as they appear, so this waits for them to hang still.
fn boxes(tab: BrowserTab, selector: Str) -> List<BoundingBox> {
  wait(3s)
  found = tab.bounding_boxes(css(selector))
  expect not found.is_empty()
  found
}

// None of these comes within a pixel of another, or of the edge of the frame that they're in.
fn expect_apart(tab: BrowserTab, frame: Str, selector: Str) {
  edge = tab.bounding_box(css(frame))
  found = boxes(tab, "{frame} :is({selector})")
  for i, box in found {
    wider = BoundingBox { ..box, x: box.x - 1.0, width: box.width + 2.0 }
    expect wider.x >= edge.x and wider.x + wider.width <= edge.x + edge.width
    expect found[..i].filter(other => other.overlaps(wider)) == []
  }
}

const on_cords = ".cord > g > text, .cord [data-knot]"

test "a four-character guess touches neither the next cord nor the total's handles" {
  set_time_limit(2m)
  tab = land_on(vamoni)
  tab.resize(each(340, 410), 700)
  offer(tab, [2, 22, 42, 62, 82])
  enter_storehouse(tab)
  tie(tab, "bow ".repeat(8))
  for guess in ["1000", "five", "WWWW", "mmmm", "二十五个"] {
    for knot in ["ring", "seed", "bow"] { tab.type("Meaning of the {knot}", guess) }
    expect_apart(tab, ".old-record", "{on_cords}, .total button:not(.untie), .tag")
    expect_apart(tab, your_cords, on_cords)
  }
}

test "the widest button to take a pile back touches nothing, and has its room kept for it" {
  tab = land_on(vamoni)
  tab.resize(each(340, 600), 700)
  height = tab.bounding_box(css("form")).height
  offer(tab, [150])
  expect tab.bounding_box(css("form")).height == height
  (above, button) = (tab.bounding_box("Offer the pile"), tab.bounding_box("Take back 150"))
  expect button.x == above.x and button.y > above.y + above.height + 1.0
  expect_apart(tab, ".panel", "button, input, .left")
  expect not tab.overflows_horizontally(css("html"))
}

const on_the_wall = "{on_cords}, .tag, .fit"

test "the widest chalk that a theory can give touches nothing" {
  tab = land_on(nirimo)
  tab.resize(340, 700)
  offer(tab, [96, 97, 98, 99, 100])
  tab.click("Start a theory")
  knot = nirimo.language().knot(:one).name
  top = if nirimo.grammar().is_largest_first { "largest" } else { "smallest" }
  choose(tab, [("First base", "20"), ("Places", "beads with bundles of 5")])
  choose(tab, [("At the top", "the {top} place")])
  give(tab, [(knot, "bundle")])
  expect tab.count(css("{your_cords} text", text: "40000")) == 5
  expect_apart(tab, your_cords, on_the_wall)
}

test "a theory fits a phone at every stage" {
  set_time_limit(2m)
  tab = theorize_on_rukahi()
  tab.resize(340, 700)
  offer(tab, [8, 150])
  give(tab, [("clover", "no meaning")])
  tab.type("Try a number", "71")
  expect_apart(tab, your_cords, on_the_wall)
  for peg in [1, 8, 9] {
    expect not tab.overflows_horizontally(css("li:nth-child({peg}) .fit"))
  }

  expect_apart(tab, ".notebook", "h3, .tally, button, input, select, textarea, {on_cords}")
  expect not tab.overflows_horizontally(css("html"))

  tab.click(css(".pegs > :nth-child(8) .marked"))
  expect_apart(tab, "dialog", "h2, button, .tag, {on_cords}")
  expect not tab.overflows_horizontally(css("dialog"))
  tab.click("Back to the cords")

  tab.click("Go to the storehouse")
  lose(tab)
  expect_apart(tab, ".reckoning", ".tag, {on_cords}")
  expect not tab.overflows_horizontally(css("html"))
}
