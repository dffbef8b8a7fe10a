// A test that has been seen never changes, even if the page that showed it would set another today.
import json
import test_tabs { BrowserTab, css }
import ./helpers { is_lit, land_on, not_all_shown, open_save, read_as, teniso, tie, wall_says }
import ./journal { Journal, storage_key }

with test_tabs

// This is how a game was saved before a lesson had to settle every cord.
fn older_save(attempts: Str, has_seen_trial: Bool) -> Text {
  `{"game":{"island":{"level":"fiendish","number":231},"asked":[1,6,27,12,5],`
    + `"attempts":[`
    + attempts
    + `],"has_seen_trial":`
    + "{has_seen_trial}"
    + `},`
    + `"notes":{"guesses":{},"jottings":""},"draft":{"readings":{},"knots":[]},"deciphered":[]}`
}

fn expect_won_with_72(tab: BrowserTab) {
  expect tab.is_visible("The record is whole again")
  expect tab.texts(css(".old-record b")) == ["13", "42", "17", "72"]
}

test "a game that was saved in the storehouse keeps its test" {
  tab = open_save(older_save("", true))
  read_as(tab, 13, 42, 17)
  tab.reload()
  tie(tab, "seed clover tassel")
  tab.click("Show the keeper")
  expect_won_with_72(tab)
}

test "a game that was won is still won, with the same record" {
  tab = open_save(older_save(`{"readings":[13,42,17],"total":["seed","clover","tassel"]}`, true))
  expect_won_with_72(tab)
}

test "going to the storehouse again, from a tab that's behind, doesn't set another test" {
  tab = land_on(teniso)
  tab.click("Go to the storehouse")
  tab.store(:local, storage_key, older_save("", true), is_heard: false)
  tab.click("I’m ready")
  read_as(tab, 13, 42, 17)
  tie(tab, "seed clover tassel")
  tab.click("Show the keeper")
  expect_won_with_72(tab)
}

test "a game that hadn't reached the storehouse goes by today's meaning of complete" {
  tab = open_save(older_save("", false))
  expect wall_says(tab) == not_all_shown and not is_lit(tab)
}

test "an older save with nothing in it isn't unfinished work" {
  journal = json.try_decode<Journal>(older_save("", false).replace("1,6,27,12,5", ""))
  expect journal?.is_midway() == false
}
