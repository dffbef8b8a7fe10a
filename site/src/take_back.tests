// Once a visit, the player may take their last pile back.
import test_tabs { BrowserTab, css, open_blank_tab, open_tab, wait }
import ./helpers {
  can_you_see_it, choose, give, is_lit, knots_in, land_on, namoni, nirimo, offer, piles_on_wall,
  question, rukahi, sail, save_from_another_tab, saved_journal, speech, take_back_buttons, vamoni,
  vamoni_record, wall_says, warning, win,
}
import ./journal { Journal }

with test_tabs

test "the last pile can be taken back, once" {
  tab = land_on(namoni)
  expect take_back_buttons(tab) == []
  offer(tab, [48, 4])
  expect take_back_buttons(tab) == ["Take back 4"]
  expect wall_says(tab).ends_with("You haven’t seen 1 of her knots.")
  tab.click("Take back 4")
  expect piles_on_wall(tab) == ["48"] and tab.is_visible("9 offerings left")
  expect speech(tab) == "Take your 4 back, then. I will untie no other."
  expect wall_says(tab).ends_with("You haven’t seen 2 of her knots.")
  expect take_back_buttons(tab) == [] and knots_in(tab, ".in-hand") == ""

  offer(tab, [125])
  expect take_back_buttons(tab) == []
  tab.reload()
  for other in [tab, open_tab("/")] {
    expect piles_on_wall(other) == ["48", "125"] and take_back_buttons(other) == []
  }
}

test "a knot that was only on that cord loses its meaning, and comes back with its guess" {
  tab = land_on(namoni)
  offer(tab, [48, 125, 4])
  tab.click("Start a theory")
  choose(tab, [("First base", "5"), ("Subtraction", "up to 1")])
  give(tab, [("bow", "one"), ("tassel", "second place"), ("ring", "third place")])
  give(tab, [("barrel", "fourth place"), ("diamond", "minus one")])
  tab.type("Meaning of the diamond", "less")
  expect tab.is_visible("Your theory fits 3 of 3 cords.") and is_lit(tab)

  tab.click("Take back 4")
  expect tab.is_visible("Your theory fits 2 of 2 cords.") and not is_lit(tab)
  expect tab.texts(css(".notebook li small")) == ["barrel", "ring", "bow", "tassel", "not yet seen"]
  expect tab.texts("The tassel in your theory") == ["second place"]
  tab.type("Try a number", "4")
  expect tab.attribute(css(".tried .cord"), "aria-label") == "1 tassel, 1 unknown knot"
  tab.click("Hint")
  expect tab.value("Grains in the pile") == "4"

  offer(tab, [4])
  expect tab.is_visible("7 offerings left") and tab.value("Meaning of the diamond") == "less"
  expect tab.texts("The diamond in your theory") == ["no meaning"]
  expect tab.texts("The tassel in your theory") == ["second place"]
  expect tab.texts(css(".fit")) == ["fits", "fits", "might fit"]
}

test "the tenth pile can be taken back however the wall is hung, and isn't counted at the end" {
  tab = land_on(vamoni)
  offer(tab, [1, 5, 4, 12, 20, 100, 19, 48, 2, 30])
  tab.click("Hang by size")
  expect is_lit(tab)
  tab.click("Take back 30")
  expect tab.is_visible("1 offering left") and not is_lit(tab)
  expect question(tab).contains(warning)
  offer(tab, [3])
  expect wall_says(tab) == can_you_see_it
  tab.click("Go to the storehouse")
  win(tab, vamoni_record)
  expect tab.is_visible("You used 10 offerings and 1 try.")
}

test "a cord that she's still tying leaves her hands for good" {
  tab = land_on(rukahi)
  offer(tab, [9, 38, 9])
  expect take_back_buttons(tab) == ["Take back 38"]
  tab.type("Grains in the pile", "149")
  tab.click("Offer the pile")
  wait(900ms)
  expect tab.count(css(".in-hand [data-knot]")) == 2
  tab.click("Take back 149")
  always(() => knots_in(tab, ".in-hand") == "", () => wait(7s))
  expect piles_on_wall(tab) == ["9", "38"]
  expect wall_says(tab).starts_with("6 of the islands’ 884 ways of counting fit these cords.")
}

test "she keeps hold of a cord that isn't the one taken back" {
  tab = land_on(vamoni)
  offer(tab, [19, 6, 19])
  tab.click("Take back 6")
  expect piles_on_wall(tab) == ["19"] and knots_in(tab, ".in-hand") == "ring barrel"
}

test "a bare wall is unfinished work once a pile has been taken back, and the next visit has its own" {
  tab = land_on(nirimo)
  offer(tab, [7])
  tab.click("Take back 7")
  expect piles_on_wall(tab) == [] and tab.is_visible("10 offerings left")
  tab.click("New island")
  expect tab.has_text(css("dialog"), "You’ll lose your unfinished game on Nirimo.")
  sail(tab, "Gentle")
  tab.visit("/?island=gentle-6")
  offer(tab, [7])
  expect tab.has_text(css("hgroup"), "Nirimo") and take_back_buttons(tab) == ["Take back 7"]
}

type Elsewhere = offers_another | enters_storehouse | takes_it_back | offers_it_again | sails_on

// The tab shows Nirimo's cords for 5 and 30. This returns what another tab has saved since.
fn move_on(tab: BrowserTab, move: Elsewhere, is_heard: Bool) -> Journal {
  var journal = saved_journal(tab)
  match move {
    :offers_another => expect journal.offer(96) == :accepted
    :enters_storehouse => journal.enter_storehouse(journal.game)
    :takes_it_back => expect journal.take_back(nirimo, 30)
    :offers_it_again => expect journal.take_back(nirimo, 30) and journal.offer(30) == :accepted
    :sails_on => expect journal.sail_to(vamoni, nirimo) and journal.offer(30) == :accepted
  }

  save_from_another_tab(tab, journal, is_heard: is_heard)
  journal
}

test "a tab that's behind takes nothing back, and shows the game that's there now" {
  cases: List<(Elsewhere, List<Text>, List<Text>)> = [
    (:offers_another, ["5", "30", "96"], ["Take back 96"]),
    (:enters_storehouse, ["5", "30"], []),
    (:takes_it_back, ["5"], []),
    (:offers_it_again, ["5", "30"], []),
    (:sails_on, ["30"], ["Take back 30"]),
  ]

  (move, cords, buttons) = cases[each(0..5)]
  tab = land_on(nirimo)
  offer(tab, [5, 30])
  journal = move_on(tab, move, false)
  tab.click("Take back 30")
  expect saved_journal(tab) == journal and not speech(tab).contains("Take your")
  expect piles_on_wall(tab) == cords and take_back_buttons(tab) == buttons
}

test "a double click doesn't take back the pile that its first click brought to light" {
  tab = land_on(nirimo)
  offer(tab, [5, 30])
  _ = move_on(tab, :offers_another, false)
  tab.double_click("Take back 30")
  expect piles_on_wall(tab) == ["5", "30", "96"]
  tab.double_click("Take back 96")
  expect piles_on_wall(tab) == ["5", "30"]
}

test "a cord that another tab takes back leaves her hands in this one too" {
  tab = land_on(vamoni)
  other = open_tab("/")
  offer(tab, [19])
  expect knots_in(tab, ".in-hand") == "ring barrel"
  other.click("Take back 19")
  expect knots_in(tab, ".in-hand") == "" and not speech(tab).contains("19")
  expect take_back_buttons(tab) == [] and tab.is_visible("10 offerings left")
}

test "a question about complete cords doesn't lead to the test once one has been taken back" {
  tab = land_on(namoni)
  offer(tab, [48, 4, 125])
  tab.click("Go to the storehouse")
  open_tab("/").click("Take back 125")
  tab.click("I’m ready")
  expect tab.is_visible("8 offerings left") and question(tab).contains(warning)
}

test "she doesn't go on refusing to untie another after another tab has started afresh" {
  tab = land_on(nirimo)
  offer(tab, [7])
  tab.click("Take back 7")
  save_from_another_tab(tab, Journal(nirimo))
  expect speech(tab).starts_with("Bring me grain")
}

test "a keyboard player's focus goes to the pile when the button goes" {
  tab = land_on(nirimo)
  offer(tab, [5, 30])
  tab.focus("Hint")
  tab.press("tab")
  expect tab.is_focused("Take back 30")
  tab.press(each("enter", "space"))
  expect tab.is_focused("Grains in the pile") and piles_on_wall(tab) == ["5"]
}

test "an Enter that's still held down doesn't offer the pile again" {
  tab = land_on(nirimo)
  offer(tab, [5, 30])
  tab.focus("Take back 30")
  tab.key_down("enter")
  tab.key_repeat("enter")
  tab.key_up("enter")
  expect piles_on_wall(tab) == ["5"]
  tab.press("enter")
  expect piles_on_wall(tab) == ["5", "30"]
}

test "the focus isn't lost when another tab has moved on" {
  cases: List<(Elsewhere, Text)> = [
    (:offers_another, "Take back 96"),
    (:enters_storehouse, "The storehouse"),
    (:takes_it_back, "Grains in the pile"),
  ]

  (move, focused) = cases[each(0..3)]
  is_heard = each(true, false)
  tab = land_on(nirimo)
  offer(tab, [5, 30])
  tab.focus("Take back 30")
  _ = move_on(tab, move, is_heard)
  if not is_heard { tab.press("enter") }
  expect tab.is_focused(if move == :enters_storehouse { css("#storehouse") } else { focused })
}

test "nor is it lost when pressing shows another island" {
  tab = land_on(nirimo)
  offer(tab, [5, 30])
  _ = move_on(tab, :sails_on, false)
  tab.press_in("Take back 30", "enter")
  expect tab.has_text(css("hgroup"), "Vamoni") and tab.is_focused("Grains in the pile")
}

test "a finger's tap doesn't focus the field, which would bring up a phone's keyboard" {
  tab = open_blank_tab()
  tab.add_touch_screen()
  tab.visit("/")
  tab.tap("Offer the pile")
  tab.tap("Take back 7")
  expect piles_on_wall(tab) == [] and not tab.is_focused("Grains in the pile")
}
