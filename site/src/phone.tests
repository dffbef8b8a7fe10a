import test_tabs { BoundingBox, BrowserTab, css, wait }
import ./helpers {
  choose, enter_storehouse, give, land_on, lose, nirimo, offer, theorize_on_rukahi, tie, vamoni,
}

with test_tabs

// The knots tighten and the cords sway as they appear, so this waits for them to hang still.
fn boxes(tab: BrowserTab, selector: Str) -> List<BoundingBox> {
  wait(3s)
  found = tab.bounding_boxes(css(selector))
  expect not found.is_empty()
  found
}

// None of these comes within a pixel of another, or of the edge of the frame that they're in.
fn expect_apart(tab: BrowserTab, frame: Str, selector: Str) {
  edge = tab.bounding_box(css(frame))
  found = boxes(tab, "{frame} :is({selector})")
  for i, box in found {
    wider = BoundingBox { ..box, x: box.x - 1.0, width: box.width + 2.0 }
    expect wider.x >= edge.x and wider.x + wider.width <= edge.x + edge.width
    expect found[..i].filter(other => other.overlaps(wider)) == []
  }
}

const wall = "[aria-label='Your cords']"
const on_cords = ".cord > g > text, .cord [data-knot]"

test "a four-character guess touches neither the next cord nor the total's handles" {
  set_time_limit(2m)
  tab = land_on(vamoni)
  tab.resize(each(340, 410), 700)
  offer(tab, [2, 22, 42, 62, 82])
  enter_storehouse(tab)
  tie(tab, "bow ".repeat(8))
  for guess in ["1000", "five", "WWWW", "mmmm", "二十五个"] {
    for knot in ["ring", "seed", "bow"] { tab.type("Meaning of the {knot}", guess) }
    expect_apart(tab, ".old-record", "{on_cords}, .total button:not(.untie), .tag")
    expect_apart(tab, wall, on_cords)
  }
}
