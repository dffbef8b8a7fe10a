import test_tabs { css, open_tab, wait }
import ./helpers {
  enter_storehouse, knots_in, land_on, lose, offer, read_as, rukahi, sail, save_from_another_tab,
  saved_journal, tie, vamoni, vamoni_record, win,
}
import ./journal { Journal }

with test_tabs

test "sailing on warns of an unfinished game, and leaves all of it behind" {
  tab = land_on(vamoni)
  offer(tab, [47])
  tab.type("Jottings", "Base five?")
  tab.click("New island")
  expect tab.has_text(css("dialog"), "You’ll lose your unfinished game on Vamoni.")
  tab.click("Stay here")
  expect tab.is_visible("9 offerings left")

  tab.type("Grains in the pile", "98")
  tab.click("Offer the pile")  // She's still tying this when the boat leaves.
  tab.click("New island")
  sail(tab, "Tangled")
  wait(7s)  // If she went on tying, the new island would have given a cord for nothing.
  expect tab.has_text(css("hgroup"), "Two twists") and tab.is_visible("10 offerings left")
  expect tab.value("Jottings") == "" and knots_in(tab, ".in-hand") == ""
}

test "an island that's deciphered is counted once" {
  tab = land_on(vamoni)
  for _ in 0..2 {
    tab.visit("/?island=fiendish-290")
    enter_storehouse(tab)
    win(tab, vamoni_record)
    tab.click("Sail on")
    expect tab.texts(css(".levels small")) == ["1 deciphered"]
    expect tab.has_text(css(".levels button", showing: "Fiendish"), "1 deciphered")
    expect not tab.has_text(css("dialog"), "unfinished")
    sail(tab, "Gentle")
  }
}

test "a second visit to a lost island starts afresh, and a win on it counts" {
  tab = land_on(vamoni)
  offer(tab, [19])
  enter_storehouse(tab)
  lose(tab)
  expect tab.is_visible("The cords kept their secret")
  tab.visit("/?island=gentle-1")
  tab.visit("/?island=fiendish-290")
  expect tab.is_visible("10 offerings left")
  enter_storehouse(tab)
  win(tab, vamoni_record)
  tab.click("Sail on")
  expect tab.texts(css(".levels small")) == ["1 deciphered"]
}

test "a shared link brings a friend to the same island, with a bare wall" {
  tab = land_on(vamoni)
  offer(tab, [47])
  tab.click("Share")
  link = tab.copied() else ""
  expect link.starts_with("http") and link.ends_with("/?island=fiendish-290")

  friend = open_tab("/?island=fiendish-290", browser: "phone")
  offer(friend, [19])
  expect knots_in(friend, ".pegs") == "ring barrel" and friend.address() == "/"
}

test "a newcomer who shares their island is still on it after a reload" {
  tab = open_tab("/")
  tab.click("Share")
  (_, some(query)) = (tab.copied() else "").cut('?') else panic("the link names an island")
  friend = open_tab("/?{query}", browser: "phone")
  tab.reload()
  expect tab.texts(css("hgroup p")) == friend.texts(css("hgroup p"))
}

test "a link doesn't end a game without asking" {
  tab = land_on(rukahi)
  offer(tab, [47])
  tab.visit("/?island=fiendish-135")
  expect tab.is_visible("9 offerings left") and tab.count(css("dialog")) == 0
  tab.visit("/?island=fiendish-290")
  tab.click("Stay here")
  expect tab.is_visible("9 offerings left")
  tab.visit("/?island=fiendish-290")
  tab.click("Sail")
  expect tab.has_text(css("hgroup"), "Vamoni") and tab.is_visible("10 offerings left")
}

test "jottings aren't lost without a warning, even before the first pile" {
  tab = land_on(rukahi)
  tab.type("Jottings", "Try 12, 24 and 59 first")
  tab.visit("/?island=fiendish-290")
  expect tab.value("Jottings") == "Try 12, 24 and 59 first"
  tab.click("Stay here")
  tab.click("New island")
  expect tab.has_text(css("dialog"), "You’ll lose your unfinished game on Rukahi.")
  tab.click("Stay here")

  tab.type("Jottings", "")
  tab.visit("/?island=fiendish-290")
  expect tab.has_text(css("hgroup"), "Vamoni") and tab.count(css("dialog")) == 0
}

test "a broken link says so" {
  tab = open_tab("/?island={each("", "gentle", "gentle-0", "easy-5", "gentle-100000")}")
  expect tab.is_visible("That link leads to no island.") and tab.is_visible("10 offerings left")
}

test "a question about one island isn't answered for the next" {
  tab = land_on(vamoni)
  tab.click("Go to the storehouse")
  _ = open_tab("/?island=gentle-1")
  if tab.is_visible("I’m ready") { tab.click("I’m ready") }
  expect tab.has_text(css("hgroup"), "One twist") and tab.is_visible("10 offerings left")
}

test "a link that's answered late doesn't give back a try that another tab has used" {
  slow = land_on(rukahi)
  offer(slow, [47])
  slow.visit("/?island=fiendish-290")

  quick = open_tab("/?island=fiendish-290")
  quick.click("Sail")
  enter_storehouse(quick)
  read_as(quick, 1, 2, 3)
  tie(quick, "bow")
  quick.click("Show the keeper")

  slow.click("Sail")
  quick.reload()
  expect slow.has_text(css("main"), "Try once more.")
  expect quick.has_text(css("main"), "Try once more.")
}

test "a link that's answered late asks again before it ends a game on another island" {
  slow = land_on(rukahi)
  offer(slow, [47])
  slow.visit("/?island=fiendish-290")

  quick = open_tab("/")
  quick.click("New island")
  sail(quick, "Gentle")
  offer(quick, [3, 4, 5])

  expect slow.has_text(css("dialog"), "your unfinished game on Rukahi.")
  slow.click("Sail")
  expect quick.has_text(css("hgroup"), "Tanaso") and quick.is_visible("7 offerings left")
  expect slow.has_text(css("dialog"), "your unfinished game on Tanaso.")

  (choice, island, left) = each(("Stay here", "Tanaso", 7), ("Sail", "Vamoni", 10))
  slow.click(choice)
  expect quick.has_text(css("hgroup"), island) and quick.is_visible("{left} offerings left")
  expect slow.count(css("dialog")) == 0
}

test "a tab that hasn't heard of a game warns of it before sailing on" {
  var journal = Journal(vamoni)
  _ = journal.offer(47)
  tab = land_on(vamoni)
  tab.click("New island")
  save_from_another_tab(tab, journal, is_heard: false)
  sail(tab, "Gentle")
  expect saved_journal(tab) == journal
  expect tab.has_text(css("dialog"), "your unfinished game on Vamoni.")

  sail(tab, "Gentle")
  expect tab.has_text(css("hgroup"), "One twist") and tab.count(css("dialog")) == 0
}
