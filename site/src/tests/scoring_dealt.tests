// How a position that's dealt from the mix is scored. A drill's are in drills.tests.
import test_tabs { css, open_tab, wait }
import ../helpers {
  LoneVisit, find_intended, five_misses, give_answer, mix, open_on, outcomes, verdict,
}
import ../rules/helpers as positions { hidden_eight_nine, many_ways }
import ../visits { Visits }

with test_tabs, Visits = LoneVisit {}

test "a miss makes its technique likelier, and is remembered" {
  tab = open_on(hidden_eight_nine)
  tab.click("Show me")
  tab.reload()
  expect outcomes(tab, 4) == "Missed"
  expect mix(tab) == "21% 21% 21% 38%"
  expect tab.attribute(css(".mix li:nth-child(4) .bar span"), "style")?.contains("38%") == true
}

test "a quick find makes its technique less likely" {
  tab = open_on(many_ways)
  wait(42.5s)
  give_answer(tab, 9, "r9c4", "r5c4 r6c4")
  expect verdict(tab) == "Right, in 0:42"
  expect mix(tab) == "22% 26% 26% 26%"
  expect tab.texts(css(".joins"))[0] == "joins after 2 more finds"
}

test "a slip counts against a find, even across a reload" {
  tab = open_on(many_ways)
  give_answer(tab, 9, "r9c4", "r5c4")
  tab.reload()
  give_answer(tab, 9, "r9c4", "r5c4 r6c4")
  expect verdict(tab) == "Right, after a hint or a slip"
  expect outcomes(tab, 1) == "Found after a hint or a slip"
}

test "a harder technique gets the credit, and the easier one counts as overlooked" {
  tab = open_on(many_ways)
  give_answer(tab, 7, "r9c8", "r2c4 r2c8 r6c4 r6c8")
  expect outcomes(tab, 7) == "Found quickly" and outcomes(tab, 1) == "Overlooked"
  expect tab.texts(css(".easier")) == ["There was an easier way too: Pointing."]
}

test "a quick find in the mix pushes out a miss" {
  tab = open_on(many_ways, progress: five_misses)
  find_intended(tab, 20)
  expect outcomes(tab, 1) == "Missed, Missed, Missed, Missed, Found quickly"
  expect mix(tab) == "58% 14% 14% 14%"
}

test "a newcomer's first position is named too, but a quick find of it counts in full" {
  tab = open_tab("/")
  find_intended(tab, 20)
  expect outcomes(tab, 3) == "Found quickly"
}

test "a find that had help sets no best time" {
  tab = open_on(many_ways)
  tab.click("Hint")
  give_answer(tab, 9, "r9c4", "r7c5 r9c5")
  tab.click("Patterns")
  expect tab.texts(css(".tally"))[..2] == ["Not found yet", "1 find"]
}
