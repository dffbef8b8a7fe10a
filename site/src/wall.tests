import test_tabs { BrowserTab, css }
import ./helpers { land_on, namoni, nirimo, offer }
import ./island { Island }

with test_tabs

fn is_lit(tab: BrowserTab) -> Bool {
  tab.texts(css(".wall button.primary")) == ["Go to the storehouse"]
}

test "the way to the storehouse isn't lit on a bare wall, or with a pile left and many ways" {
  tab = land_on(namoni)
  for pile in [1, 2, 3, 5, 6, 7, 8, 10, 11, 12] {
    expect not is_lit(tab) and tab.is_enabled("Go to the storehouse")
    offer(tab, [pile])
  }

  expect is_lit(tab)
}

test "one way of counting isn't enough to send the player on, if their cords don't show all of it" {
  cases: List<(Island, List<Int>)> = [(namoni, [48]), (nirimo, [24, 47])]
  (island, piles) = cases[each(0..2)]
  tab = land_on(island)
  offer(tab, piles)
  expect tab.has_text(css(".doubt"), "Only one way of counting fits these cords")
  expect not is_lit(tab) and not tab.has_text(css(".doubt"), "Can you see it?")
  tab.click("Go to the storehouse")
  expect tab.has_text(css("dialog"), "The test may use something that your cords don’t show.")
}
