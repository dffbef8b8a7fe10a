import test_tabs { css }
import ./helpers { land_on, offer, vamoni }

with test_tabs

test "the notebook has the knots that have been seen, and a blank for each of the rest" {
  tab = land_on(vamoni)
  expect tab.count(css(".unseen")) == 6
  offer(tab, [19])
  expect tab.texts(css(".notebook label small")) == ["barrel", "ring"]
  expect tab.count(css(".unseen")) == 4
}

test "a guess is chalked beside each knot of its kind, and notes outlast a reload" {
  tab = land_on(vamoni)
  offer(tab, [47, 19])
  tab.type("Meaning of the ring", "20")
  tab.type("Meaning of the barrel", "-1?")
  tab.type("Jottings", "Fingers and toes")
  tab.reload()
  expect tab.texts(css(".pegs text")) == ["20", "20", "20", "-1?"]
  expect tab.value("Meaning of the ring") == "20" and tab.value("Jottings") == "Fingers and toes"
}
