import test_tabs { BrowserTab, css, open_tab, wait }
import ./helpers {
  can_you_see_it, enter_storehouse, knots_in, land_on, lesson_shown, namoni_record, offer,
  open_save, read_as, rukahi, sail, speech, tie, vamoni, wall_says, win,
}
import ./journal { storage_key }

with test_tabs

// This is the example in README.md.
test "a whole game can be played from a link" {
  tab = open_tab("/?island=gentle-57")
  expect tab.has_text(css("hgroup"), "Namoni")
  offer(tab, [48, 4, 125])
  expect [1, 2, 3].map(peg => knots_in(tab, ".pegs li:nth-child({peg})"))
    == ["ring tassel tassel tassel tassel bow bow bow", "tassel diamond", "barrel"]
  expect wall_says(tab) == can_you_see_it

  enter_storehouse(tab)
  win(tab, namoni_record)
  expect tab.is_visible("You used 3 offerings and 1 try.")
  expect tab.texts(css(".secrets li")).has(
    "The diamond takes 1 away, for a count that’s 1 short of a multiple of 5. "
      + "It hangs below all the other knots."
  )
  expect lesson_shown(tab) == [1, 3, 4, 24, 124]
}

test "a newcomer's island and cords outlast a reload" {
  tab = open_tab("/")
  offer(tab, [77])
  before = (tab.texts(css("hgroup p")), knots_in(tab, ".pegs"))
  tab.reload()
  expect (tab.texts(css("hgroup p")), knots_in(tab, ".pegs")) == before
  expect speech(tab).contains("Your cords are where you left them.")
}

type Arrival = newcomer | by_link | by_broken_link | with_damaged_save
type Move = only_look | ask_for_hint | share | jot | offer_pile | go_to_storehouse | sail_on

fn make_move(tab: BrowserTab, move: Move) {
  match move {
    :only_look => wait(1s)
    :ask_for_hint => tab.click("Hint")
    :share => tab.click("Share")
    :jot => tab.type("Jottings", "Base five?")
    :offer_pile => offer(tab, [77])
    :go_to_storehouse => enter_storehouse(tab)
    :sail_on => {
      tab.click("New island")
      sail(tab, "Tangled")
    }
  }
}

fn game_shown(tab: BrowserTab) -> (List<Text>, Text) {
  (tab.texts(css("hgroup p, .wall")), tab.value("Jottings"))
}

test "however a visit begins, a reload or a second tab shows the same game" {
  set_time_limit(2m)
  arrival = Arrival.all[each(0..Arrival.all.size)]
  tab = match arrival {
    :newcomer => open_tab("/")
    :by_link => open_tab("/?island=fiendish-290")
    :by_broken_link => open_tab("/?island=nowhere")
    :with_damaged_save => open_save(`{"game": 5}`)
  }

  make_move(tab, Move.all[each(0..Move.all.size)])
  shown = game_shown(tab)
  expect game_shown(open_tab("/")) == shown
  tab.reload()
  expect game_shown(tab) == shown
}

test "a save that can't be read gives a new game, and is left alone until the first move" {
  tab = open_tab("/")
  tab.store(:local, storage_key, `{"game": 5}`)
  tab.reload()
  expect tab.stored(:local, storage_key) == `{"game": 5}`
  offer(tab, [5])
  expect tab.is_visible("9 offerings left")
  expect tab.stored(:local, "{storage_key}.unread") == `{"game": 5}`
}

test "each stage fits a phone, and takes the focus when it begins" {
  tab = land_on(vamoni)
  tab.resize(340, 700)
  offer(tab, [98])
  expect not tab.overflows_horizontally(css("html"))
  enter_storehouse(tab)
  expect tab.is_focused(css("#storehouse"))
  read_as(tab, 1, 2, 3)
  for _ in 0..2 {
    tie(tab, "bow")
    expect not tab.overflows_horizontally(css(".storehouse"))
    tab.click("Show the keeper")
  }

  expect tab.is_focused(css("#outcome")) and not tab.overflows_horizontally(css("html"))
}

test "clicking and typing at random breaks nothing" {
  set_time_limit(2m)
  tab = land_on(rukahi)
  if each(false, true) { enter_storehouse(tab) }
  tab.run_random_steps(60)
}
