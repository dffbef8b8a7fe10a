// Saves as older versions of the page wrote them, oldest first. Each still opens, and a test that
// has been seen never changes, even if today's page would set another.
import codec
import json
import sha256
import test_tabs { BrowserTab, css }
import ./game { Game }
import ./helpers {
  Record, hand_in, is_lit, land_on, lesson_shown, lose, not_all_shown, one_island_of_each_kind,
  open_save, piles_on_wall, read_harvests, record_shown, take_back_buttons, teniso, tie, wall_says,
  win,
}
import ./island { Island }
import ./journal { Journal, storage_key }
import ./lesson { lesson_for }

// The page wrote this before it had theories.
const before_theories = `{"game":{"island":{"level":"fiendish","number":290},"asked":[1,19,24],`
  + `"attempts":[{"readings":[1,2,3],"total":["ring","ring","seed","bow"]}],"has_seen_trial":true},`
  + `"notes":{"guesses":{"ring":"WWWW","seed":"five","barrel":"1000"},"jottings":"Toes?"},`
  + `"draft":{"readings":{"barley":"1","millet":"2","rice":"3"},"knots":[{"id":1,"knot":"ring"},`
  + `{"id":2,"knot":"ring"},{"id":3,"knot":"seed"},{"id":4,"knot":"bow"}]},"deciphered":[]}`

test "an older save opens with its piles, guesses and used try, and no theory" with test_tabs {
  tab = open_save(before_theories)
  expect piles_on_wall(tab) == ["1", "19", "24"]
  expect tab.value("Meaning of the seed") == "five" and tab.value("Jottings") == "Toes?"
  expect tab.has_text(css(".fault"), "Try once more.") and tab.is_visible("Start a theory")
}

// The page wrote this before a pile could be taken back.
const before_taking_back = `{"game":{"island":{"level":"fiendish","number":290},"asked":[1,19,24],`
  + `"attempts":[],"has_seen_trial":false},"notes":{"guesses":{},"jottings":""},`
  + `"draft":{"readings":{},"knots":[]},"deciphered":[]}`

test "an older save may still take a pile back, and one from the storehouse keeps its test"
    with test_tabs {
  tab = open_save(before_taking_back)
  expect take_back_buttons(tab) == ["Take back 24"]

  tab.store(:local, storage_key, before_taking_back.replace("false", "true"))
  tab.reload()
  expect piles_on_wall(tab) == ["1", "19", "24"] and take_back_buttons(tab) == []
  win(tab, Record { barley: 29, millet: 48, rice: 69, total_cord: "diamond ring ring seed bow" })
}

// The page wrote this before a lesson had to settle every cord, so it lacks `avoids_whole_lesson`.
fn teniso_save(attempts: Str, has_seen_trial: Bool) -> Text {
  `{"game":{"island":{"level":"fiendish","number":231},"asked":[1,6,27,12,5],`
    + `"attempts":[`
    + attempts
    + `],"has_seen_trial":`
    + "{has_seen_trial}"
    + `},`
    + `"notes":{"guesses":{},"jottings":""},"draft":{"readings":{},"knots":[]},"deciphered":[]}`
}

const older_record = Record { barley: 13, millet: 42, rice: 17, total_cord: "seed clover tassel" }

fn expect_won_with_72(tab: BrowserTab) {
  expect tab.is_visible("The record is whole again")
  expect record_shown(tab) == older_record.numbers()
}

test "a game that was saved in the storehouse keeps its test" with test_tabs {
  tab = open_save(teniso_save("", true))
  read_harvests(tab, older_record)
  tab.reload()
  tie(tab, older_record.total_cord)
  tab.click("Show the keeper")
  expect_won_with_72(tab)
}

test "a game that was won is still won, with the same record" with test_tabs {
  tab = open_save(teniso_save(`{"readings":[13,42,17],"total":["seed","clover","tassel"]}`, true))
  expect_won_with_72(tab)
}

test "a game with a try used has one left, and its loss outlasts a reload" with test_tabs {
  tab = open_save(teniso_save(`{"readings":[13,42,17],"total":["seed","tassel","clover"]}`, true))
  expect tab.has_text(
    css(".fault"),
    "Your total has the right knots in the wrong order. Try once more.",
  )
  hand_in(tab, Record { ..older_record, total_cord: "seed" })
  expect tab.is_visible("The cords kept their secret")
  tab.reload()
  expect record_shown(tab) == older_record.numbers()
  expect tab.texts(css(".mark")) == ["✓ right", "✓ right", "✓ right", "not 7"]
  expect lesson_shown(tab) == [1, 5, 6, 12, 27, 72]
}

test "an older save's test avoids the pile that was taken back" with test_tabs {
  tab = open_save(teniso_save("", true).replace(`"attempts"`, `"taken_back":42,"attempts"`))
  lose(tab)
  expect record_shown(tab) == [41, 58, 45, 144]
}

test "going to the storehouse again, from a tab that's behind, doesn't set another test"
    with test_tabs {
  tab = land_on(teniso)
  tab.click("Go to the storehouse")
  tab.store(:local, storage_key, teniso_save("", true), is_heard: false)
  tab.click("I’m ready")
  win(tab, older_record)
}

test "a game that hadn't reached the storehouse goes by today's meaning of complete"
    with test_tabs {
  tab = open_save(teniso_save("", false))
  expect wall_says(tab) == not_all_shown and not is_lit(tab)
}

test "an older save with nothing in it isn't unfinished work" {
  journal = json.try_decode<Journal>(teniso_save("", false).replace("1,6,27,12,5", ""))
  expect journal?.is_midway() == false
}

// A game that reached the storehouse before a lesson had to settle every cord.
fn older_game(island: Island) -> Game {
  save = `{"island":` + json.encode(island) + `,"asked":[],"attempts":[],"has_seen_trial":true}`
  json.try_decode<Game>(save) else panic("an older save can be read")
}

// A save or a link names only an island, and a save's ending is worked out afresh from its answers.
// So if this changes, a game that was won may come back lost, and a link may lead somewhere else.
test "every kind of island has the cords that it always had, and an older save has its trial" {
  set_time_limit(2m)
  var puzzles = ""
  for island in one_island_of_each_kind() {
    (language, numbers) = (island.language(), older_game(island).trial().numbers())
    puzzles.add("{island.name()} {numbers.map(number => "{number}").join(" ")}\n")
    for quantity in 1..=150 {
      puzzles.add("{language.tie(quantity).map(knot => knot.name).join(" ")}\n")
    }
  }

  expect codec.hex(sha256.sha256(puzzles))
    == "05bcb48712fe6b004d270cb13c3b154ce6bcbaad8fbed977104e943ffc8f0f27"
}

// The hash pins today's trials, for the same reason.
test "a trial differs from an older save's only if it had a pile that the lesson has gained" {
  set_time_limit(5m)
  var trials = ""
  for island in one_island_of_each_kind() {
    (older, lesson) = (older_game(island).trial(), lesson_for(island.grammar()))
    var game = Game(island)
    game.enter_storehouse()
    trial = game.trial()
    expect (trial != older) == older.numbers().any(number => lesson.has(number))
    trials.add("{trial.numbers().map(number => "{number}").join(" ")}\n")
  }

  expect codec.hex(sha256.sha256(trials))
    == "ec734179d05e739313e19cf372c4ba583304cfa6c52bbec7a4319919dc2c8cad"
}
