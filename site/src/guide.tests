import test_tabs { css, open_tab }

test "the guide's examples show what their captions say" with test_tabs {
  tab = open_tab("/")
  tab.click("How to play")
  expect tab.texts(css("figure .tag")) == ["31", "26", "21", "9", "56", "24"]
  expect tab.texts(css("figure text")).join(" ") == "25 5 1 25 1 15 5 1 5 5 −1 50 5 1 1 1 ×12"
  tab.click("Back to the cords")
  expect tab.count(css("figure")) == 0
}

test "the guide explains a theory's controls and marks" with test_tabs {
  tab = open_tab("/")
  tab.click("How to play")
  expect tab.texts(css(".guide ul b")) == ["fits", "might fit", "doesn’t fit"]
  for control in ["Start a theory", "Try a number", "Rub it out"] {
    expect tab.has_text(css(".guide"), control)
  }
}

test "the guide says that a pile can be taken back" with test_tabs {
  tab = open_tab("/")
  tab.click("How to play")
  expect tab.has_text(css(".guide"), "Once a visit, “Take back” undoes your last offering.")
}
