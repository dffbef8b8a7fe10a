import json
import test_tabs { BrowserTab, css, open_blank_tab, wait }
import ./catalog { Level }
import ./choices { Choice }
import ./grammar { Quantity, Sign }
import ./island { Island }
import ./journal { Journal, storage_key }
import ./language { Knot }
import ./theory { Theory }

// Here a bow is 1, a seed 5, a ring 20 and a diamond 100, with the largest at the top. A barrel
// takes one away, and a tassel counts whole dozens.
pub const vamoni = Island { level: :fiendish, number: 290 }

pub table worth_on_vamoni(knot: Str) -> Text {
  "bow"     => "1"
  "seed"    => "5"
  "ring"    => "20"
  "diamond" => "100"
  "barrel"  => "−1"
  "tassel"  => "×12"
  else      => ""
}

// Here beads part the places 1, 10 and 60, with the smallest at the top. A bow is one and a seed
// five. Up to two rings take one away each, and a clover sets the first dozen aside.
pub const rukahi = Island { level: :fiendish, number: 135 }

// Here one pile of 48 leaves a single way of counting, but shows only three of her five knots.
pub const namoni = Island { level: :gentle, number: 57 }

// Here beads part the places 1, 4, 24 and 96, so 96 is the first cord to have a third bead.
pub const nirimo = Island { level: :gentle, number: 6 }

// Here 72 is the only cord with both minus one and the dozen: seed, clover, tassel.
pub const teniso = Island { level: :fiendish, number: 231 }

// Here the base is 4, with subtraction up to 1. No island has up to 2 in that base, but a theory
// may.
pub const karuwa = Island { level: :tangled, number: 87 }

// Here the bases are 20 and 20, so it takes a large pile to show what the second place holds.
pub const soteni = Island { level: :fiendish, number: 11 }

// Here a bare wall takes seven hints, which is as many as any island does.
pub const vahini = Island { level: :fiendish, number: 1 }

// Here a barrel is one and a tassel a bundle of five, with the largest place at the top.
pub const tapuni = Island { level: :fiendish, number: 108 }

// An old record, worked out by hand, or a player's answer to one.
pub data Record { barley: Quantity, millet: Quantity, rice: Quantity, total_cord: Text }

pub fn Record.harvests(self) -> List<Quantity> { [@barley, @millet, @rice] }

pub fn Record.numbers(self) -> List<Int> { [@barley, @millet, @rice, @barley + @millet + @rice] }

// These hold as long as none of their numbers has been offered.
pub const namoni_record = Record {
  barley: 67,
  millet: 10,
  rice: 52,
  total_cord: "barrel tassel diamond",
}

pub const vamoni_record = Record {
  barley: 42,
  millet: 24,
  rice: 58,
  total_cord: "diamond ring seed barrel",
}

pub const vamoni_harvest_cords: List<Text> = [
  "ring ring bow bow",
  "bow bow tassel",
  "ring ring seed seed seed bow bow bow",
]

// This is Vamoni's once the piles of `theorize_on_vamoni` have been offered.
pub const vamoni_later_record = Record {
  barley: 60,
  millet: 57,
  rice: 32,
  total_cord: "diamond ring ring seed seed barrel",
}

// An island for each grammar in the catalog.
pub fn one_island_of_each_kind() -> List<Island> {
  Level.all.flat_map(level => {
    List.filled_by(catalog.grammars_at(level).size, i => Island { level, number: i + 1 })
  })
}

pub fn theory_of(choices: [Choice], meanings: [(Knot, Sign)]) -> Theory {
  var theory = Theory()
  for choice in choices { theory.choose(choice) }
  for (knot, meaning) in meanings { theory.give(knot, meaning) }
  theory
}

pub fn numbers_in(text: Str) -> List<Int> {
  spaced = text.bytes.map(byte => if byte.is_digit() { byte } else { u8(' ') })
  spaced.utf8_lossy().words().list().filter_map(word => word.to_int())
}

pub fn open_save(save: Str) -> BrowserTab {
  tab = open_blank_tab()
  tab.store(:local, storage_key, save)
  tab.visit("/")
  tab
}

pub fn open_journal(journal: Journal) -> BrowserTab { open_save(json.encode(journal)) }

pub fn land_on(island: Island) -> BrowserTab { open_journal(Journal(island)) }

pub fn saved_journal(tab: BrowserTab) -> Journal {
  json.try_decode<Journal>(tab.stored(:local, storage_key) else "") else panic("the game is saved")
}

// Saves as another tab would. If this one doesn't hear of it, it's left behind.
pub fn save_from_another_tab(tab: BrowserTab, journal: Journal, is_heard: Bool = true) {
  tab.store(:local, storage_key, json.encode(journal), is_heard: is_heard)
}

// Unlike `click`, this presses a button that's disabled, as a player can.
pub fn press_on(tab: BrowserTab, target: Str) {
  (box, page) = (tab.bounding_box(target), tab.bounding_box(css("main")))
  tab.point_at(css("main"), box.x - page.x + 8.0, box.y - page.y + 8.0)
  tab.pointer_down()
  tab.pointer_up()
}

pub fn offer(tab: BrowserTab, piles: [Int]) {
  for pile in piles {
    tab.type("Grains in the pile", "{pile}")
    tab.click("Offer the pile")
  }

  wait(7s)  // That's long enough to tie any cord.
}

// The knots that are really drawn inside an element, from the top down.
pub fn knots_in(tab: BrowserTab, selector: Str) -> Text {
  var names = List<Text>()
  for i in 1..=tab.count(css("{selector} [data-knot]")) {
    knot = css("{selector} g:nth-of-type({i}) > [data-knot]")
    names.push(tab.attribute(knot, "data-knot") else "none")
  }

  names.join(" ")
}

// The knot that's really drawn in each item of a list.
pub fn knots_listed(tab: BrowserTab, selector: Str) -> List<Text> {
  List.filled_by(tab.count(css("{selector} li")), i => {
    tab.attribute(css("{selector} li:nth-child({i + 1}) [data-knot]"), "data-knot") else "none"
  })
}

pub fn speech(tab: BrowserTab) -> Text { tab.texts(css(".speech")).join(" ") }

// Picks an option in each of the theory's fields, by the words that the player sees.
pub fn choose(tab: BrowserTab, picks: [(Str, Str)]) {
  for (field, option) in picks { tab.type(field, option) }
}

pub fn give(tab: BrowserTab, meanings: [(Str, Str)]) {
  for (knot, meaning) in meanings {
    tab.click("The {knot} in your theory")
    tab.click(css("[role=option]", text: meaning))
  }
}

// This theory lacks her subtraction, and has no knot for the fourth place.
pub fn theorize_on_namoni() -> BrowserTab {
  tab = land_on(namoni)
  offer(tab, [48, 4, 125])
  tab.click("Start a theory")
  choose(tab, [("First base", "5")])
  give(tab, [("bow", "one"), ("tassel", "second place"), ("ring", "third place")])
  tab
}

// This is right but for its subtraction, which reaches one too far.
pub fn theorize_on_vamoni() -> BrowserTab {
  tab = land_on(vamoni)
  offer(tab, [1, 5, 4, 12, 20, 100, 19, 24])
  tab.click("Start a theory")
  choose(tab, [("First base", "5"), ("Second base", "4")])
  choose(tab, [("Subtraction", "up to 2"), ("Dozens", "counted")])
  give(tab, [("bow", "one"), ("seed", "second place"), ("ring", "third place")])
  give(tab, [("diamond", "fourth place"), ("barrel", "minus one"), ("tassel", "dozen")])
  tab.type("Meaning of the ring", "big")
  tab
}

// This is right but for its subtraction, which falls one short.
pub fn theorize_on_rukahi() -> BrowserTab {
  tab = land_on(rukahi)
  offer(tab, [1, 5, 9, 10, 12, 38, 73, 149])
  tab.click("Start a theory")
  choose(tab, [("Second base", "6"), ("At the top", "the smallest place")])
  choose(tab, [("Places", "beads with bundles of 5"), ("Subtraction", "up to 1")])
  choose(tab, [("Dozens", "set aside")])
  give(tab, [("bow", "one"), ("seed", "bundle"), ("ring", "minus one"), ("clover", "dozen")])
  tab
}

// The selector for the wall. The storehouse and the ending have the class "wall" too.
pub const your_cords = "[aria-label='Your cords']"

pub fn piles_on_wall(tab: BrowserTab) -> List<Text> { tab.texts(css("{your_cords} .tag")) }

pub fn take_back_buttons(tab: BrowserTab) -> List<Text> {
  tab.texts(css("button")).filter(label => label.starts_with("Take back"))
}

// What the wall says once one way of counting is left, and what the question warns of.
pub const not_all_shown =
  "Only one way of counting fits these cords, but they don’t show all of it."

pub const can_you_see_it = "Only one way of counting fits these cords. Can you see it?"
pub const warning = "The test may use something that your cords don’t show."

pub fn wall_says(tab: BrowserTab) -> Text { tab.texts(css(".doubt p")).join(" ") }

pub fn is_lit(tab: BrowserTab) -> Bool {
  tab.texts(css(".wall button.primary")) == ["Go to the storehouse"]
}

// Opens the question before the storehouse, reads it, and says "Not yet".
pub fn question(tab: BrowserTab) -> Text {
  tab.click("Go to the storehouse")
  words = tab.texts(css("dialog p")).join(" ")
  tab.click("Not yet")
  words
}

pub fn enter_storehouse(tab: BrowserTab) {
  tab.click("Go to the storehouse")
  tab.click("I’m ready")
}

pub fn read_as(tab: BrowserTab, barley: Int, millet: Int, rice: Int) {
  tab.type("Barley", "{barley}")
  tab.type("Millet", "{millet}")
  tab.type("Rice", "{rice}")
}

pub fn read_harvests(tab: BrowserTab, record: Record) {
  read_as(tab, record.barley, record.millet, record.rice)
}

// This takes the place of any answer that's there.
pub fn hand_in(tab: BrowserTab, answer: Record) {
  read_harvests(tab, answer)
  if tab.is_visible("Untie all") { tab.click("Untie all") }
  tie(tab, answer.total_cord)
  tab.click("Show the keeper")
}

pub fn win(tab: BrowserTab, record: Record) {
  hand_in(tab, record)
  expect tab.attribute(css("main"), "data-stage") == "won"
  expect tab.is_visible("The record is whole again")
  expect record_shown(tab) == record.numbers()
}

pub fn lose(tab: BrowserTab) {
  read_as(tab, 1, 2, 3)
  for _ in 0..2 {
    tab.click(css(".basket > :first-child"))
    tab.click("Show the keeper")
  }
}

// The four numbers on the old record, once the game is over.
pub fn record_shown(tab: BrowserTab) -> List<Int> {
  numbers_in(tab.texts(css(".old-record b")).join(" "))
}

// The piles that the ending says "give it all away".
pub fn lesson_shown(tab: BrowserTab) -> List<Int> { numbers_in(tab.texts(css(".secrets p"))[1]) }

pub fn tie(tab: BrowserTab, knots: Str) {
  for knot in knots.words() { tab.click("Tie the {knot}") }
}

// Picks a level in the dialog that "New island" or "Sail on" has opened.
pub fn sail(tab: BrowserTab, level: Str) { tab.click(css(".levels button", showing: level)) }
