import test_tabs { BrowserTab, css }
import ./helpers {
  Record, choose, enter_storehouse, hand_in, knots_in, land_on, lesson_shown, lose, nirimo, offer,
  read_as, rukahi, speech, tapuni, teniso, theorize_on_namoni, theorize_on_vamoni, tie, vamoni,
  vamoni_harvest_cords, vamoni_later_record, vamoni_record, win, worth_on_vamoni, your_cords,
}
import ./island { Island }

with test_tabs

test "the right answer mends the record, and every knot gets its true worth" {
  tab = land_on(vamoni)
  offer(tab, [19])
  tab.type("Meaning of the ring", "18")
  enter_storehouse(tab)
  win(tab, vamoni_record)

  expect tab.is_visible("You used 1 offering and 1 try.")
  expect tab.count(css(".mark", text: "✓ right")) == 4
  expect tab.texts(css(".old-record > :nth-child(2) text"))
    == vamoni_harvest_cords[1].words().list().map(knot => worth_on_vamoni(knot))
  expect tab.texts(css("{your_cords} text")) == ["20", "−1"]
  expect tab.texts(css(".secrets li")) == [
    "The bow is worth 1.",
    "The seed is worth 5.",
    "The ring is worth 20.",
    "The diamond is worth 100.",
    "The barrel takes 1 away, for a count that’s 1 short of a multiple of 5. "
      + "It hangs below all the other knots but the tassel.",
    "The tassel marks whole dozens, and the other knots count them. "
      + "It’s tied for just the multiples of 12. It hangs at the very bottom.",
  ]

  // Each pile is the first to show some knot, apart from 3, which shows where subtraction stops,
  // and 48, which has both minus one and the dozen.
  expect tab.texts(css(".secrets p")) == [
    "They count in bases 5 and 4 by turns, with the largest place at the top of the cord.",
    "These piles are enough to give it all away: 1, 3, 4, 12, 19, 48, 99.",
  ]
}

// With nothing offered, Rukahi's old record is 31 + 39 + 51 = 121.
test "a slip can be mended, and a double click uses one try" {
  tab = land_on(rukahi)
  enter_storehouse(tab)
  read_as(tab, 31, 39, 15)
  tie(tab, "clover ring bead seed bead bow")
  tab.double_click("Show the keeper")
  tab.type("Rice", "51")
  tab.click("Show the keeper")
  expect tab.is_visible("The record is whole again")
  expect tab.is_visible("You used 0 offerings and 2 tries.")
}

test "two wrong answers end the game, and a reload doesn't give a try back" {
  tab = land_on(rukahi)
  enter_storehouse(tab)
  read_as(tab, 31, 27, 51)
  for _ in 0..2 {
    tie(tab, "clover bead")
    tab.click("Show the keeper")
    tab.reload()
  }

  expect tab.is_visible("The cords kept their secret")
  expect speech(tab)
    == "You misread the millet. Your total is not a cord that I would ever tie. Sit, and I will show you."
  expect tab.texts(css(".mark")) == ["✓ right", "not 27", "✓ right", "mistied"]
  expect knots_in(tab, ".old-record > :nth-child(4)") == "clover ring bead seed bead bow"
  expect tab.texts(css(".secrets li")) == [
    "The bow counts 1 of its place.",
    "The seed counts 5 of its place. It’s tied as often as it fits. It hangs below any bow of that place.",
    "The ring takes 1 away, for a count up to 2 short of a multiple of 10. "
      + "It hangs above all the other knots but the clover.",
    "The clover sets aside the first dozen, and the other knots count what’s left. "
      + "It hangs at the very top.",
    "The bead parts the places, which are worth 1, 10 and 60. "
      + "A smaller place that’s empty still has its bead.",
  ]

  tab.click("Sail on")
  expect tab.count(css(".levels button")) == 3 and tab.count(css(".levels small")) == 0
}

test "the marks are for the last try, and any one that's missed loses the game" {
  right = vamoni_record
  (last_try, marks) = each(
    (Record { ..right, barley: 41 }, "not 41, ✓ right, ✓ right, ✓ right"),
    (Record { ..right, millet: 4 }, "✓ right, not 4, ✓ right, ✓ right"),
    (Record { ..right, rice: 85 }, "✓ right, ✓ right, not 85, ✓ right"),
    (Record { ..right, total_cord: "diamond ring seed" }, "✓ right, ✓ right, ✓ right, not 125"),
    (
      Record { ..right, total_cord: "diamond ring barrel seed" },
      "✓ right, ✓ right, ✓ right, mistied",
    ),
    (right, "✓ right, ✓ right, ✓ right, ✓ right"),
  )
  tab = land_on(vamoni)
  enter_storehouse(tab)
  hand_in(tab, Record { barley: 1, millet: 2, rice: 3, total_cord: "diamond ring" })
  hand_in(tab, last_try)

  has_won = tab.count(css(".mark", text: "✓ right")) == 4
  expect tab.texts(css(".mark")).join(", ") == marks
  expect has_won or not speech(tab).contains("You misread all three")
  expect tab.texts(css("#outcome"))
    == [if has_won { "The record is whole again" } else { "The cords kept their secret" }]
}

fn secrets_of(island: Island) -> List<Text> {
  tab = land_on(island)
  enter_storehouse(tab)
  lose(tab)
  tab.texts(css(".secrets li"))
}

test "the ending says where minus one and the dozen hang, so 72 is seed, clover, tassel" {
  secrets = secrets_of(teniso)
  expect secrets.has(
    "The clover takes 1 away, for a count that’s 1 short of a multiple of 7. "
      + "It hangs below all the other knots but the tassel."
  )
  expect secrets.has(
    "The tassel marks whole dozens, and the other knots count them. "
      + "It’s tied for just the multiples of 12. It hangs at the very bottom."
  )
}

test "where the largest place is at the top, a bundle hangs above the ones of its place" {
  tab = land_on(tapuni)
  enter_storehouse(tab)
  lose(tab)
  expect tab.texts(css(".secrets li")).has(
    "The tassel counts 5 of its place. It’s tied as often as it fits. "
      + "It hangs above any barrel of that place."
  )
  expect lesson_shown(tab) == [1, 3, 4, 12, 28, 48, 58]
}

test "it says nothing of the twists that an island lacks" {
  expect secrets_of(nirimo) == [
    "The {nirimo.language().knot(:one).name} counts 1 of its place.",
    "The bead parts the places, which are worth 1, 4, 24 and 96. "
      + "A smaller place that’s empty still has its bead.",
  ]
}

fn reckoning(tab: BrowserTab) -> List<Text> { tab.texts(css(".secrets p"))[2..] }

test "after a win the theory is tried on every number, as it stood at the last" {
  tab = theorize_on_vamoni()
  enter_storehouse(tab)
  is_mended = each(false, true)
  if is_mended { choose(tab, [("Subtraction", "up to 1")]) }
  win(tab, vamoni_later_record)
  if is_mended {
    expect reckoning(tab) == ["Your theory ties all 150 numbers as she does."]
    expect tab.count(css(".secrets .cord")) == 0
  } else {
    expect reckoning(tab)
      == ["Your theory ties 120 of the 150 numbers as she does. The first that it misses is 3."]
    expect knots_in(tab, ".hers") == "bow bow bow"
    expect knots_in(tab, ".yours") == "seed barrel barrel"
  }
}

test "after a loss a question mark is a miss, the marks go, and the chalk tells the truth" {
  tab = theorize_on_namoni()
  enter_storehouse(tab)
  lose(tab)
  expect reckoning(tab)
    == ["Your theory ties 99 of the 150 numbers as she does. The first that it misses is 4."]
  expect knots_in(tab, ".hers") == "tassel diamond" and knots_in(tab, ".yours") == "bow bow bow bow"
  expect tab.texts(css(".secrets text")) == ["5", "−1"]
  expect tab.count(css(".fit")) == 0 and tab.count(css(".pegs button")) == 0
  expect tab.texts(css("{your_cords} text")).join(" ") == "25 5 5 5 5 1 1 1 5 −1 125"
}

test "with the theory rubbed out, the ending says nothing of it" {
  tab = theorize_on_namoni()
  enter_storehouse(tab)
  tab.click("Rub it out")
  lose(tab)
  expect reckoning(tab) == [] and tab.count(css(".secrets .cord")) == 0
}
