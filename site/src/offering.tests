import test_tabs { css, open_tab, wait }
import ./helpers {
  can_you_see_it, knots_in, land_on, namoni, nirimo, offer, save_from_another_tab, saved_journal,
  speech, vamoni,
}
import ./journal { Journal }

with test_tabs

test "the pile has as many grains as the field or the slider says" {
  tab = land_on(vamoni)
  tab.type("Grains in the pile", "150")
  expect tab.count(css(".grain")) == 150 and tab.value("Pour grain") == "150"
  tab.type("Pour grain", "23")
  expect tab.count(css(".grain")) == 23 and tab.value("Grains in the pile") == "23"
  tab.type("Grains in the pile", "")
  expect tab.count(css(".grain")) == 0
}

test "she ties a knot at a time, and a cord that's interrupted is still hung whole" {
  tab = land_on(vamoni)
  tab.type("Grains in the pile", "127")
  tab.click("Offer the pile")
  wait(900ms)
  expect knots_in(tab, ".in-hand") == "diamond ring" and knots_in(tab, ".pegs") == "diamond ring"

  offer(tab, [6])
  expect knots_in(tab, ".in-hand") == "seed bow"
  expect knots_in(tab, ".pegs li:nth-child(1)") == "diamond ring seed bow bow"
}

test "she has a remark for each of the ten piles" {
  tab = land_on(nirimo)
  remarks = [
    "That is 1, as any child here could tell you.",
    "So: 2. Hang it with the rest, and compare.",
    "My grandmother tied 3 just so.",
    "There is one right way to tie 4, and this is it.",
    "Ah, 5. My fingers know that one by themselves.",
    "So: 6. Hang it with the rest, and compare.",
    "My grandmother tied 7 just so.",
    "There is one right way to tie 8, and this is it.",
    "Ah, 9. My fingers know that one by themselves.",
    "That is 10, and my last peg. The storehouse is waiting.",
  ]

  for i, expected in remarks {
    offer(tab, [i + 1])
    expect speech(tab) == expected
  }
}

test "a pile that's offered twice costs one offering" {
  tab = land_on(vamoni)
  offer(tab, [8, 8])
  expect tab.texts(css(".pegs .tag")) == ["8"] and tab.is_visible("9 offerings left")
  expect speech(tab).contains("I have tied 8 already")
}

test "a pile that isn't a whole number in range is refused" {
  tab = land_on(vamoni)
  tab.type("Grains in the pile", each("", "0", "151", "-4", "2.5"))
  tab.click("Offer the pile")
  expect tab.is_visible("10 offerings left")
}

test "there's no eleventh offering, even from two tabs that take turns" {
  first = land_on(vamoni)
  second = open_tab("/")
  for pile in 1..=5 {
    offer(first, [pile])
    offer(second, [pile + 5])
  }

  expect first.is_disabled("Offer the pile") and second.is_disabled("Offer the pile")
  expect first.count(css(".pegs .tag")) == 10 and first.is_visible("0 offerings left")
}

test "a tab that hasn't heard that the offerings are over ties nothing more" {
  var journal = Journal(vamoni)
  if each(true, false) {
    journal.enter_storehouse(journal.game)
  } else {
    for pile in 1..=10 { _ = journal.offer(pile) }
  }

  tab = land_on(vamoni)
  save_from_another_tab(tab, journal, is_heard: false)
  offer(tab, [146])
  expect knots_in(tab, ".in-hand") == "" and not tab.texts(css(".tag")).has("146")
  expect saved_journal(tab) == journal
}

test "hints lead to a single way of counting, and cost nothing until they're offered" {
  tab = land_on(vamoni)
  expect tab.is_visible("These islands have 884 ways of counting. Which is hers?")
  tab.click("Hint")
  expect tab.value("Grains in the pile") == "1" and tab.is_visible("10 offerings left")
  while not speech(tab).contains("no secrets left") {
    tab.click("Offer the pile")
    tab.click("Hint")
  }

  expect tab.is_visible(can_you_see_it)
}

test "the keeper doesn't go on urging the player after another tab has started afresh" {
  tab = land_on(namoni)
  is_by_hint = each(true, false)
  offer(tab, if is_by_hint { [48, 4, 125] } else { [1, 2, 3, 5, 6, 7, 8, 10, 11, 12] })
  if each(true, false) { tab.reload() }
  if is_by_hint { tab.click("Hint") }
  expect speech(tab).contains(if is_by_hint { "no secrets left" } else { "storehouse is waiting" })

  // A tab that was asleep hears only where the other one ended up.
  save_from_another_tab(tab, Journal(namoni))
  expect tab.is_visible("10 offerings left") and speech(tab).starts_with("Bring me grain")
}
