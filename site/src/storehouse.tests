import test_tabs { BrowserTab, css, open_tab, wait }
import ./helpers {
  Record, enter_storehouse, knots_in, knots_listed, land_on, offer, read_as, read_harvests, tie,
  vamoni, vamoni_harvest_cords, vamoni_record, your_cords,
}

with test_tabs

fn in_storehouse() -> BrowserTab {
  tab = land_on(vamoni)
  enter_storehouse(tab)
  tab
}

fn total(tab: BrowserTab) -> Text { knots_listed(tab, ".total").join(" ") }

test "the old record has a cord for each harvest" {
  tab = in_storehouse()
  for i, cord in vamoni_harvest_cords {
    expect knots_in(tab, ".old-record > :nth-child({i + 1})") == cord
  }
}

test "a harvest that was offered is left out of the record" {
  tab = land_on(vamoni)
  offer(tab, [vamoni_record.millet])
  enter_storehouse(tab)
  expect knots_in(tab, your_cords) == vamoni_harvest_cords[1]
  for place in 1..=3 {
    expect knots_in(tab, ".old-record > :nth-child({place})") != vamoni_harvest_cords[1]
  }
}

test "the player is asked before giving up offerings, but not if there are none left" {
  tab = land_on(vamoni)
  offer(tab, [1, 2, 3, 4, 5, 6, 7, 8, 9])
  tab.click("Go to the storehouse")
  expect tab.has_text(css("dialog"), "your 1 unused offering.")
  tab.click("Not yet")
  offer(tab, [10])
  tab.click("Go to the storehouse")
  expect tab.is_visible("The storehouse") and not tab.is_visible("Offer the pile")
}

test "knots can be tied and untied, and outlast a reload" {
  tab = in_storehouse()
  tie(tab, "ring bow ring seed")
  tab.click("Untie knot 3, the ring")
  tab.type("Millet", "4")
  tab.reload()
  expect total(tab) == "ring bow seed" and tab.value("Millet") == "4"
  tab.click("Untie all")
  expect total(tab) == ""
}

test "a knot can be dragged along the cord" {
  tab = in_storehouse()
  tie(tab, "ring bow seed")
  tab.point_at(css(".total li:nth-child(3) .knot-icon"), 0.0, 0.0)
  tab.pointer_down()
  tab.point_at(css(".total"), 70.0, 60.0)
  tab.point_at(css(".total"), 70.0, 12.0)
  wait(300ms)
  tab.pointer_up()
  expect total(tab) == "seed ring bow"
}

test "the cord takes sixteen knots at most" {
  tab = in_storehouse()
  tie(tab, "bow ".repeat(16))
  expect tab.is_disabled("Tie the bow") and tab.count(css(".total li")) == 16
}

test "a half-done answer can't be handed in" {
  tab = in_storehouse()
  read_harvests(tab, vamoni_record)
  expect tab.is_disabled("Show the keeper")
  tie(tab, "bow")
  expect tab.is_enabled("Show the keeper")
  tab.type("Rice", each("", "0", "151", "6.5", "many"))
  expect tab.is_disabled("Show the keeper")
}

test "the keeper says which harvests were misread" {
  right = vamoni_record
  (barley, millet, rice, expected) = each(
    (right.barley, right.millet, right.rice, "You read all three harvests rightly."),
    (right.barley, 4, right.rice, "You misread the millet."),
    (right.rice, right.millet, right.barley, "You misread the barley and the rice."),
    (1, 2, 3, "You misread all three harvests."),
  )
  tab = in_storehouse()
  read_as(tab, barley, millet, rice)
  tie(tab, "ring bow")
  tab.click("Show the keeper")
  expect tab.texts(css(".fault"))
    == ["{expected} Your total is well tied, but it is not their sum. Try once more."]
  expect tab.is_disabled("Show the keeper")
}

test "the keeper says what's wrong with the total" {
  right = vamoni_record.total_cord
  upside_down = right.words().list().reversed().join(" ")
  (knots, expected) = each(
    (right, "Your total is right."),
    (upside_down, "Your total has the right knots in the wrong order."),
    ("diamond ring bow bow bow bow", "Your total is not a cord that I would ever tie."),
  )
  tab = in_storehouse()
  read_harvests(tab, Record { ..vamoni_record, rice: vamoni_record.rice + 1 })
  tie(tab, knots)
  expect tab.is_visible("You have two tries.")
  tab.click("Show the keeper")
  expect tab.has_text(css(".fault"), expected)
  expect tab.is_visible("Change something before you show her again.")
  read_harvests(tab, vamoni_record)
  expect tab.is_visible("This is your last try.")
}

test "every knot that she uses is laid out, under the player's guess if there is one" {
  tab = in_storehouse()
  tab.type("Meaning of the diamond", "100")
  expect tab.texts(css(".basket small")) == ["seed", "barrel", "ring", "bow", "100", "tassel"]
}

test "two tabs share the two tries" {
  first = in_storehouse()
  second = open_tab("/")
  read_harvests(first, vamoni_record)
  for tab in [first, second] {
    tie(tab, "bow")
    tab.click("Show the keeper")
  }

  for tab in [first, second] { expect tab.is_visible("The cords kept their secret") }
}
