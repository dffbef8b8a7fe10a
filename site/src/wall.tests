import test_tabs { BrowserTab, css }
import ./helpers { land_on, namoni, offer }

with test_tabs

fn is_lit(tab: BrowserTab) -> Bool {
  tab.texts(css(".wall button.primary")) == ["Go to the storehouse"]
}

test "the way to the storehouse isn't lit on a bare wall, or with a pile left and many ways" {
  tab = land_on(namoni)
  for pile in [1, 2, 3, 5, 6, 7, 8, 10, 11, 12] {
    expect not is_lit(tab) and tab.is_enabled("Go to the storehouse")
    offer(tab, [pile])
  }

  expect is_lit(tab)
}
