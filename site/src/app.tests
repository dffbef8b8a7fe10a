import test_tabs { BrowserTab, css, open_tab, wait }
import ./helpers {
  can_you_see_it, enter_storehouse, knots_in, land_on, offer, open_save, read_as, rukahi, sail,
  save_from_another_tab, saved_journal, speech, tie, vamoni,
}
import ./journal { Journal, storage_key }

with test_tabs

test "each pile's cord is hung under its number" {
  tab = land_on(vamoni)
  expect tab.is_visible("Isle of Vamoni · Three or four twists")
  offer(tab, [127, 19, 36])
  expect tab.texts(css(".pegs .tag")) == ["127", "19", "36"]
  expect knots_in(tab, ".pegs li:nth-child(1)") == "diamond ring seed bow bow"
  expect knots_in(tab, ".pegs li:nth-child(2)") == "ring barrel"
  expect knots_in(tab, ".pegs li:nth-child(3)") == "bow bow bow tassel"
  expect tab.attribute(css(".pegs li:nth-child(3) svg"), "aria-label") == "3 bows, 1 tassel"
  expect tab.is_visible("7 offerings left") and tab.count(css(".pegs li")) == 10

  tab.click("Hang by size")
  expect tab.texts(css(".pegs .tag")) == ["19", "36", "127"]
  expect knots_in(tab, ".pegs li:nth-child(1)") == "ring barrel"
}

test "knots run down the cord in order, with a gap where their kind changes" {
  tab = land_on(vamoni)
  offer(tab, [7])
  drawing = each(".cord", ".in-hand")
  for i, depth in [26, 60, 87] {
    knot = css("{drawing} > g:nth-of-type({i + 1})")
    expect tab.attribute(knot, "transform") == "translate(0 {depth})"
  }
}

test "another island ties the same pile in its own way" {
  tab = land_on(rukahi)
  offer(tab, [127])
  expect knots_in(tab, ".pegs li:nth-child(1)") == "clover seed bead seed bead bow"
}

test "the longest cord is drawn whole, with all of its knots on the twine" {
  tab = open_tab("/?island=gentle-10")
  offer(tab, [109])
  knots = "seed {"ring ".repeat(6)}bead {"ring ".repeat(6)}bead ring"
  expect knots_in(tab, ".pegs") == knots and knots_in(tab, ".in-hand") == knots
  expect tab.attribute(css(".cord > g:nth-of-type(16)"), "transform") == "translate(0 466)"
  expect tab.attribute(css(".cord > .strand"), "d") == "M0 -4V512"
}

test "a pile that's offered twice costs one offering" {
  tab = land_on(vamoni)
  offer(tab, [8, 8])
  expect tab.texts(css(".pegs .tag")) == ["8"] and tab.is_visible("9 offerings left")
  expect speech(tab).contains("I have tied 8 already")
}

test "a pile that isn't a whole number in range is refused" {
  tab = land_on(vamoni)
  tab.type("Grains in the pile", each("", "0", "151", "-4", "2.5"))
  tab.click("Offer the pile")
  expect tab.is_visible("10 offerings left")
}

test "there's no eleventh offering, even from two tabs that take turns" {
  first = land_on(vamoni)
  second = open_tab("/")
  for pile in 1..=5 {
    offer(first, [pile])
    offer(second, [pile + 5])
  }

  expect first.is_disabled("Offer the pile") and second.is_disabled("Offer the pile")
  expect first.count(css(".pegs .tag")) == 10 and first.is_visible("0 offerings left")
}

test "a tab that hasn't heard that the offerings are over ties nothing more" {
  var journal = Journal(vamoni)
  if each(true, false) {
    journal.enter_storehouse(journal.game)
  } else {
    for pile in 1..=10 { _ = journal.offer(pile) }
  }

  tab = land_on(vamoni)
  save_from_another_tab(tab, journal, is_heard: false)
  offer(tab, [146])
  expect knots_in(tab, ".in-hand") == "" and not tab.texts(css(".tag")).has("146")
  expect saved_journal(tab) == journal
}

test "hints lead to a single way of counting, and cost nothing until they're offered" {
  tab = land_on(vamoni)
  expect tab.is_visible("These islands have 884 ways of counting. Which is hers?")
  tab.click("Hint")
  expect tab.value("Grains in the pile") == "1" and tab.is_visible("10 offerings left")
  while not speech(tab).contains("no secrets left") {
    tab.click("Offer the pile")
    tab.click("Hint")
  }

  expect tab.is_visible(can_you_see_it)
}

test "a newcomer's island and cords outlast a reload" {
  tab = open_tab("/")
  offer(tab, [77])
  before = (tab.texts(css("hgroup p")), knots_in(tab, ".pegs"))
  tab.reload()
  expect (tab.texts(css("hgroup p")), knots_in(tab, ".pegs")) == before
  expect speech(tab).contains("Your cords are where you left them.")
}

type Arrival = newcomer | by_link | by_broken_link | with_damaged_save
type Move = only_look | ask_for_hint | share | jot | offer_pile | go_to_storehouse | sail_on

fn make_move(tab: BrowserTab, move: Move) {
  match move {
    :only_look => wait(1s)
    :ask_for_hint => tab.click("Hint")
    :share => tab.click("Share")
    :jot => tab.type("Jottings", "Base five?")
    :offer_pile => offer(tab, [77])
    :go_to_storehouse => enter_storehouse(tab)
    :sail_on => {
      tab.click("New island")
      sail(tab, "Tangled")
    }
  }
}

fn game_shown(tab: BrowserTab) -> (List<Text>, Text) {
  (tab.texts(css("hgroup p, .wall")), tab.value("Jottings"))
}

test "however a visit begins, a reload or a second tab shows the same game" {
  set_time_limit(2m)
  arrival = Arrival.all[each(0..Arrival.all.size)]
  tab = match arrival {
    :newcomer => open_tab("/")
    :by_link => open_tab("/?island=fiendish-290")
    :by_broken_link => open_tab("/?island=nowhere")
    :with_damaged_save => open_save(`{"game": 5}`)
  }

  make_move(tab, Move.all[each(0..Move.all.size)])
  shown = game_shown(tab)
  expect game_shown(open_tab("/")) == shown
  tab.reload()
  expect game_shown(tab) == shown
}

test "the pile has as many grains as the field or the slider says" {
  tab = land_on(vamoni)
  tab.type("Grains in the pile", "150")
  expect tab.count(css(".grain")) == 150 and tab.value("Pour grain") == "150"
  tab.type("Pour grain", "23")
  expect tab.count(css(".grain")) == 23 and tab.value("Grains in the pile") == "23"
  tab.type("Grains in the pile", "")
  expect tab.count(css(".grain")) == 0
}

test "she ties a knot at a time, and a cord that's interrupted is still hung whole" {
  tab = land_on(vamoni)
  tab.type("Grains in the pile", "127")
  tab.click("Offer the pile")
  wait(900ms)
  expect knots_in(tab, ".in-hand") == "diamond ring" and knots_in(tab, ".pegs") == "diamond ring"

  offer(tab, [6])
  expect knots_in(tab, ".in-hand") == "seed bow"
  expect knots_in(tab, ".pegs li:nth-child(1)") == "diamond ring seed bow bow"
}

// One knot for 3 means a base or a bundle of three. Two pairs of bases begin with 3, and each has
// 12 variations. Bundles of three come with bases 6 (18 variations), 7, 9 and 9 (24 each).
test "the wall counts the ways of counting that still fit" {
  tab = open_tab("/?island=gentle-21")  // Its first base is 3.
  offer(tab, [3])
  ways = "114 of the islands’ 884 ways of counting fit these cords."
  expect tab.is_visible("{ways} You haven’t seen 3 of her knots.")
  expect (tab.attribute(css(".bar div"), "style") else "").contains("30%")
}

test "a save that can't be read gives a new game, and is left alone until the first move" {
  tab = open_tab("/")
  tab.store(:local, storage_key, `{"game": 5}`)
  tab.reload()
  expect tab.stored(:local, storage_key) == `{"game": 5}`
  offer(tab, [5])
  expect tab.is_visible("9 offerings left")
  expect tab.stored(:local, "{storage_key}.unread") == `{"game": 5}`
}

test "each stage fits a phone, and takes the focus when it begins" {
  tab = land_on(vamoni)
  tab.resize(340, 700)
  offer(tab, [98])
  expect not tab.overflows_horizontally(css("html"))
  enter_storehouse(tab)
  expect tab.is_focused(css("#storehouse"))
  read_as(tab, 1, 2, 3)
  for _ in 0..2 {
    tie(tab, "bow")
    expect not tab.overflows_horizontally(css(".storehouse"))
    tab.click("Show the keeper")
  }

  expect tab.is_focused(css("#outcome")) and not tab.overflows_horizontally(css("html"))
}

test "clicking and typing at random breaks nothing" {
  set_time_limit(2m)
  tab = land_on(rukahi)
  if each(false, true) { enter_storehouse(tab) }
  tab.run_random_steps(60)
}
