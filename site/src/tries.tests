// A try is only ever spent on the answer that's on the player's screen.
import random { Rng }
import test_tabs { BrowserTab, css, wait }
import ./game { Answer }
import ./grammar { Quantity }
import ./helpers {
  enter_storehouse, land_on, namoni, namoni_record, open_journal, press_on, read_harvests,
  save_from_another_tab, saved_journal, tie, vamoni,
}
import ./island { Island }
import ./journal { Journal }
import ./language { Knot }
import ./trial { Crop }

with test_tabs

const tied: List<Knot> = [:tassel, :barrel, :diamond]

test "no try is spent while a knot is being moved, and the page says why" {
  tab = land_on(namoni)
  tab.resize(1280, 1000)
  enter_storehouse(tab)
  read_harvests(tab, namoni_record)
  tie(tab, "tassel barrel diamond")
  if each(true, false) { tab.press_in("Move barrel", "space") } else { tab.click("Move barrel") }
  tab.press("up")
  for _ in 0..2 {
    press_on(tab, "Show the keeper")
    expect tab.count(css(".fault")) == 0
    expect tab.is_visible("Put the knot down first, by pressing its handle again.")
  }

  if each(true, false) { tab.press_in("Move barrel", "space") } else { tab.click("Move barrel") }
  tab.click("Show the keeper")
  expect tab.is_visible("The record is whole again")
  expect tab.is_visible("You used 0 offerings and 1 try.")
}

fn beside_the_button(tab: BrowserTab) -> Text {
  tab.texts(css(".storehouse footer small")).join(" ")
}

test "a lifted knot is mentioned before a missing reading, and Escape puts it back" {
  tab = land_on(namoni)
  enter_storehouse(tab)
  tie(tab, "tassel barrel diamond")
  unread = "Read each harvest as a number from 1 to 150, and tie the total."
  expect beside_the_button(tab) == unread and tab.is_disabled("Show the keeper")

  tab.press_in("Move barrel", "space")
  tab.press("up")
  expect beside_the_button(tab) == "Put the knot down first, by pressing its handle again."
  tab.press("escape")
  expect beside_the_button(tab) == unread and answer_on_screen(tab).total == tied

  read_harvests(tab, namoni_record)
  expect beside_the_button(tab) == "You have two tries."
  tab.click("Show the keeper")
  expect tab.has_text(css(".fault"), "Your total has the right knots in the wrong order.")
}

// This goes by where the knots are drawn, since one that's lifted keeps its place in the markup.
fn answer_on_screen(tab: BrowserTab) -> Answer {
  wait(1s)
  drawn = tied.flat_map(knot => {
    boxes = tab.bounding_boxes(css(".total .knot-icon:has([data-knot={knot.name}])"))
    boxes.map(box => (box.y.to_int() else panic("it's on the page"), knot))
  })

  Answer {
    readings: Crop.all.filter_map(crop => Quantity.of(try tab.value(crop.title).trim().to_int())),
    total: drawn.sorted_by(((depth, _)) => depth).map(((_, knot)) => knot),
  }
}

fn tries_spent(tab: BrowserTab) -> List<Answer> { saved_journal(tab).game.attempts }

type Row = Int where 0 <= it <= 2

type Gesture =
  | click_handle(Row)
  | nudge(Row, is_upward: Bool)
  | start_dragging(Row, onto: Row)
  | let_go
  | space
  | escape
  | misread

fn handle(row: Row) -> Text {
  css(".total :nth-child({row + 1} of .sortable-row) [aria-pressed]")
}

fn perform(tab: BrowserTab, gesture: Gesture, edit is_dragging: Bool) {
  if is_dragging and gesture is :click_handle(_) | :start_dragging(_, _) | :let_go {
    tab.pointer_up()
    is_dragging = false
  }

  match gesture {
    :click_handle(row) => press_on(tab, handle(row))
    :nudge(row, is_upward) => {
      tab.press_in(handle(row), "space")
      tab.press(if is_upward { "up" } else { "down" })
    }
    :start_dragging(row, onto) => {
      tab.point_at(handle(row), 8.0, 8.0)
      tab.pointer_down()
      is_dragging = true
      for x in [40.0, 50.0] { tab.point_at(css(".total"), x, 12.0 + 48.0 * F64(onto)) }
    }
    :let_go => {}
    :space => tab.press("space")
    :escape => tab.press("escape")
    :misread => tab.type("Rice", "25")
  }

  wait(400ms)
}

fn draw_gesture(edit rng: Rng) -> Gesture {
  (row, other) = (Row(rng.below(3)), Row(rng.below(3)))
  match rng.below(8) {
    0 => :click_handle(row)
    1 | 2 => :nudge(row, is_upward: row > other)
    3 => :start_dragging(row, onto: other)
    4 => :let_go
    5 => :space
    6 => :escape
    else => :misread
  }
}

// Each run needs Chromium for a second or two, so this draws fewer than a test's parameters would.
test "whatever the player has begun, she marks what they see, or the page says why not" {
  set_time_limit(5m)
  var rng = random.new(each(0..40))
  tab = land_on(namoni)
  tab.resize(1280, 1000)
  enter_storehouse(tab)
  read_harvests(tab, namoni_record)
  tie(tab, tied.map(knot => knot.name).join(" "))
  var is_dragging = false
  for _ in 0..rng.between(1, 4) { perform(tab, draw_gesture(edit rng), edit is_dragging) }

  seen = answer_on_screen(tab)
  is_knot_lifted = tab.count(css(".total [aria-pressed=true]")) > 0
  if is_dragging or rng.below(2) == 0 {
    if tab.is_enabled("Show the keeper") { tab.press_in("Show the keeper", "enter") }
  } else {
    press_on(tab, "Show the keeper")
  }

  if tries_spent(tab).is_empty() {
    expect is_knot_lifted and tab.has_text(css(".storehouse footer"), "Put the knot down first")
  } else {
    expect tries_spent(tab) == [seen]
  }
}

fn with_answer(island: Island, cord: [Knot]) -> Journal {
  var journal = Journal(island)
  journal.enter_storehouse(journal.game)
  for crop in Crop.all {
    journal.draft.readings[crop.name] = "{journal.game.trial().harvest(crop)}"
  }

  for knot in cord { journal.draft.tie(knot) }
  journal
}

// The tab shows the right answer, and hasn't heard that `saved` has taken its place.
fn left_behind(saved: Journal) -> BrowserTab {
  tab = open_journal(with_answer(namoni, [:barrel, :tassel, :diamond]))
  save_from_another_tab(tab, saved, is_heard: false)
  tab
}

test "a tab that's behind doesn't spend a try on another tab's answer, and says why" {
  var misread = with_answer(namoni, [:barrel, :tassel, :diamond])
  misread.draft.readings["rice"] = "25"
  tab = left_behind([misread, with_answer(namoni, tied), with_answer(vamoni, tied)][each(0..3)])
  tab.click("Show the keeper")
  expect tries_spent(tab) == []
  expect tab.is_visible("Another tab has changed this game, so she marked nothing.")
}

test "another tab's jottings and theory don't hold up the answer, and aren't lost" {
  var journal = with_answer(namoni, [:barrel, :tassel, :diamond])
  journal.notes.jottings = "Fives?"
  journal.revise_theory(namoni, :start)
  tab = left_behind(journal)
  tab.click("Show the keeper")
  expect tab.is_visible("The record is whole again") and tries_spent(tab).size == 1
  expect saved_journal(tab).notes.jottings == "Fives?"
  expect tab.is_visible(
    "Your theory ties 0 of the 150 numbers as she does. The first that it misses is 1."
  )
}

test "nor does the rest of a double click or a held Enter, which began on the answer before" {
  tab = left_behind(with_answer(namoni, tied))
  if each(true, false) {
    tab.double_click("Show the keeper")
  } else {
    tab.focus("Show the keeper")
    tab.key_down("enter")
    tab.key_repeat("enter")
    tab.key_up("enter")
  }

  expect tries_spent(tab) == []
  tab.click("Show the keeper")
  expect tries_spent(tab) == [Answer { readings: namoni_record.harvests(), total: tied }]
}
