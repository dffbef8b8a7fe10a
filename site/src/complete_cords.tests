// The page only calls the cords complete if they settle how she ties every number.
import test_tabs { BrowserTab }
import ./helpers {
  can_you_see_it, enter_storehouse, is_lit, karuwa, land_on, lesson_shown, lose, namoni, nirimo,
  not_all_shown, offer, question, record_shown, rukahi, soteni, speech, teniso, vahini, wall_says,
  warning,
}
import ./island { Island }

with test_tabs

// Returns the pile that Hint suggests.
fn expect_incomplete(tab: BrowserTab) -> Text {
  expect wall_says(tab) == not_all_shown
  expect not is_lit(tab) and question(tab).contains(warning)
  tab.click("Hint")
  pile = tab.value("Grains in the pile")
  expect speech(tab) == "If I were you, I would wonder about {pile}."
  pile
}

fn expect_complete(tab: BrowserTab) {
  expect wall_says(tab) == can_you_see_it
  expect is_lit(tab) and not question(tab).contains(warning)
  tab.click("Hint")
  expect speech(tab) == "I have no secrets left. It is all there on the wall."
}

test "cords aren't complete until one shows whether minus one or the dozen hangs lower" {
  tab = land_on(teniso)
  offer(tab, [1, 6, 27, 12, 5, 24])
  expect expect_incomplete(tab) == "72"
  offer(tab, [72])
  expect_complete(tab)
}

test "the only cord that shows that is among the ending's piles, and isn't in the test" {
  tab = land_on(teniso)
  offer(tab, [1, 6, 27, 12, 5])
  enter_storehouse(tab)
  tab.reload()
  lose(tab)
  expect not record_shown(tab).has(72)
  expect lesson_shown(tab) == [1, 5, 6, 12, 27, 72]
}

test "cords aren't complete while subtraction could reach further, even if no island's does" {
  tab = land_on(karuwa)
  offer(tab, [1, 3, 27, 75])
  expect expect_incomplete(tab) == "2"
  offer(tab, [5])
  expect expect_incomplete(tab) == "2"
  offer(tab, [2])
  expect_complete(tab)
  tab.click("Take back 2")
  expect expect_incomplete(tab) == "2"
}

test "nor while the second place could hold less" {
  tab = land_on(soteni)
  offer(tab, [1, 19, 5, 12, 18])
  _ = expect_incomplete(tab)
  offer(tab, [100])
  _ = expect_incomplete(tab)

  // None of her cords has both minus one and the dozen, so none is asked for.
  offer(tab, [140])
  expect_complete(tab)
}

test "cords that settle every number need no more" {
  cases: List<(Island, List<Int>)> = [
    (namoni, [48, 4, 125]),
    (nirimo, [24, 47, 96]),
    (rukahi, [1, 8, 70, 5, 7]),
  ]
  (island, piles) = cases[each(0..3)]
  tab = land_on(island)
  offer(tab, piles)
  expect_complete(tab)
}

test "a player who takes every hint is only urged on after the last" {
  tab = land_on(vahini)
  for pile in [1, 3, 23, 95, 12, 36, 2] {
    expect not is_lit(tab)
    tab.click("Hint")
    expect tab.value("Grains in the pile") == "{pile}"
    tab.click("Offer the pile")
    if pile is 12 | 36 { expect wall_says(tab) == not_all_shown }
  }

  expect_complete(tab)
  enter_storehouse(tab)
  lose(tab)
  expect record_shown(tab) == [21, 48, 54, 123]
}

test "a hint that's skipped is still wanted after the last one" {
  tab = land_on(vahini)
  offer(tab, [1, 3, 23, 95, 12, 2])
  expect expect_incomplete(tab) == "36"
}
