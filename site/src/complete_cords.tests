// The page only calls the cords complete if they settle how she ties every number.
import test_tabs { BrowserTab, css }
import ./helpers {
  enter_storehouse, is_lit, land_on, lose, numbers_in, offer, question, rukahi, speech, teniso,
  wall_says,
}

with test_tabs

const warning = "The test may use something that your cords don’t show."

// Returns the pile that Hint suggests.
fn expect_incomplete(tab: BrowserTab) -> Text {
  expect wall_says(tab)
    == "Only one way of counting fits these cords, but they don’t show all of it."
  expect not is_lit(tab) and question(tab).contains(warning)
  tab.click("Hint")
  pile = tab.value("Grains in the pile")
  expect speech(tab) == "If I were you, I would wonder about {pile}."
  pile
}

fn expect_complete(tab: BrowserTab) {
  expect wall_says(tab) == "Only one way of counting fits these cords. Can you see it?"
  expect is_lit(tab) and not question(tab).contains(warning)
  tab.click("Hint")
  expect speech(tab) == "I have no secrets left. It is all there on the wall."
}

test "cords aren't complete until one shows whether minus one or the dozen hangs lower" {
  tab = land_on(teniso)
  offer(tab, [1, 6, 27, 12, 5, 24])
  expect expect_incomplete(tab) == "72"
  offer(tab, [72])
  expect_complete(tab)
}

test "the only cord that shows that is among the ending's piles, and isn't in the test" {
  tab = land_on(teniso)
  offer(tab, [1, 6, 27, 12, 5])
  enter_storehouse(tab)
  tab.reload()
  lose(tab)
  expect not tab.texts(css(".old-record b")).has("72")
  expect numbers_in(tab.texts(css(".secrets p"))[1]) == [1, 5, 6, 12, 27, 72]
}

test "cords that have shown both knots together need no more" {
  tab = land_on(rukahi)
  offer(tab, [1, 8, 70, 5, 7])
  expect_complete(tab)
}
