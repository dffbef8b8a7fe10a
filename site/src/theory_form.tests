import test_tabs { BrowserTab, css, open_tab }
import ./helpers {
  choose, give, land_on, namoni, nirimo, offer, rukahi, sail, save_from_another_tab, saved_journal,
  theorize_on_namoni, theory_of, vamoni,
}
import ./journal { Journal }

with test_tabs

fn chosen(tab: BrowserTab) -> List<Text> {
  fields = ["First base", "Second base", "At the top", "Places", "Subtraction", "Dozens"]
  fields.map(field => tab.value(field))
}

fn options(tab: BrowserTab, selector: Str) -> Text {
  tab.texts(css("{selector} option")).join(", ")
}

fn meanings(tab: BrowserTab, knots: Str) -> List<Text> {
  knots.words().list().map(knot => tab.texts("The {knot} in your theory").join(""))
}

fn offered(tab: BrowserTab, knot: Str) -> Text {
  tab.click("The {knot} in your theory")
  listed = tab.texts(css("[role=option]")).join(", ")
  tab.press("escape")
  listed
}

test "every island opens the same choices, and a bare wall has no knot to give a meaning to" {
  tab = land_on(each(namoni, nirimo, rukahi, vamoni))
  expect tab.count(css("select")) == 0
  tab.click("Start a theory")
  expect tab.count(css("select")) == 6 and tab.count(css(".meaning")) == 0
  expect chosen(tab) == ["10", "", "largest", "own_knots", "0", "ordinary"]
  bases = "2, 3, 4, 5, 6, 7, 8, 9, 10, 11, 12, 13, 14, 15, 16, 17, 18, 19, 20"
  bundles = [2, 3, 4, 5].map(size => "beads with bundles of {size}").join(", ")
  expect [1, 2, 3, 4, 5, 6].map(field => options(tab, ".ways > :nth-child({field})")) == [
    bases,
    "the same, {bases}",
    "the largest place, the smallest place",
    "a knot for each, beads, {bundles}",
    "none, up to 1, up to 2, up to 3",
    "none, set aside, counted",
  ]
}

test "each choice is saved, and the second base can go back to the same" {
  tab = land_on(namoni)
  tab.click("Start a theory")
  choose(tab, [("First base", "7"), ("Second base", "3"), ("At the top", "the smallest place")])
  choose(tab, [("Places", "beads"), ("Subtraction", "up to 2"), ("Dozens", "counted")])
  tab.reload()
  expect chosen(tab) == ["7", "3", "smallest", "beads", "2", "counted"]
  choose(tab, [("Second base", "the same")])
  expect saved_journal(tab).theory == theory_of(
    [:first_base(7), :top(:smallest), :layout(:beads), :reach(2), :dozens(:counted)],
    [],
  )
}

test "each knot but the bead is offered the meanings that the choices use" {
  tab = land_on(rukahi)
  offer(tab, [10])
  tab.click("Start a theory")
  expect tab.texts(css(".notebook li small")).has("bead") and tab.count(css(".meaning")) == 1
  expect offered(tab, "bow") == "no meaning, one, second place, third place, fourth place"
  choose(tab, [("Places", "beads")])
  expect offered(tab, "bow") == "no meaning, one"
  choose(tab, [("Places", "beads with bundles of 2"), ("Subtraction", "up to 3")])
  choose(tab, [("Dozens", "set aside")])
  expect offered(tab, "bow") == "no meaning, one, bundle, minus one, dozen"
}

test "a meaning can be taken, lost or given up, but a typed guess stays" {
  tab = theorize_on_namoni()
  tab.type("Meaning of the bow", "1?")
  give(tab, [("tassel", "one")])
  expect meanings(tab, "bow tassel ring") == ["no meaning", "one", "third place"]

  choose(tab, [("Subtraction", "up to 1")])
  give(tab, [("diamond", "minus one"), ("ring", "no meaning")])
  expect meanings(tab, "diamond ring") == ["minus one", "no meaning"]
  choose(tab, [("Subtraction", "none"), ("Subtraction", "up to 1")])
  expect meanings(tab, "diamond tassel") == ["no meaning", "one"]

  tab.click("Rub it out")
  expect tab.count(css("select, .meaning")) == 0 and tab.is_focused("Start a theory")
  expect tab.value("Meaning of the bow") == "1?"
  tab.click("Start a theory")
  expect saved_journal(tab).theory == Theory() and tab.is_focused(css("#theory"))
}

test "arrowing past a meaning doesn't take it from another knot" {
  tab = theorize_on_namoni()
  tab.press_in("The barrel in your theory", "down")
  for _ in 0..4 { tab.press("down") }
  tab.press("enter")
  expect meanings(tab, "bow tassel ring barrel")
    == ["one", "second place", "third place", "fourth place"]
}

test "two tabs work on one theory, and one that's behind undoes nothing" {
  first = theorize_on_namoni()
  second = open_tab("/")
  give(second, [("barrel", "fourth place")])
  expect meanings(first, "bow barrel") == ["one", "fourth place"]

  var journal = saved_journal(first)
  journal.revise_theory(namoni, :choose(:reach(1)))
  save_from_another_tab(first, journal, is_heard: false)
  choose(first, [("Dozens", "counted")])
  expect chosen(first) == ["5", "", "largest", "own_knots", "1", "counted"]
  expect chosen(second) == chosen(first)
}

test "a tab that hasn't heard of a voyage leaves the next island's theory alone" {
  tab = theorize_on_namoni()
  var journal = Journal(nirimo)
  journal.revise_theory(nirimo, :start)
  save_from_another_tab(tab, journal, is_heard: false)
  if each(true, false) { tab.click("Rub it out") } else { choose(tab, [("First base", "6")]) }
  expect saved_journal(tab).theory == Theory() and tab.value("First base") == "10"
}

test "a theory is unfinished work until it's rubbed out, and the next island has none" {
  tab = land_on(nirimo)
  tab.click("Start a theory")
  is_kept = each(true, false)
  if not is_kept { tab.click("Rub it out") }
  tab.click("New island")
  expect tab.has_text(css("dialog"), "You’ll lose your unfinished game on Nirimo.") == is_kept
  sail(tab, "Gentle")
  expect not tab.has_text(css("hgroup"), "Nirimo") and tab.is_visible("Start a theory")
}
