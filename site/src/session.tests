import test_tabs { BrowserTab, css, open_tab }
import ./helpers { give_answer, heading, open_on, outcomes }
import ./rules/helpers as positions { many_ways }

with test_tabs

fn start_drill(tab: BrowserTab, title: Str) {
  tab.click("Patterns")
  tab.click("Drill {title}")
}

test "a drill serves one technique, and says which, until it's stopped" {
  tab = open_tab("/")
  start_drill(tab, "Swordfish")
  for _ in 0..3 {
    expect tab.texts(css(".hint strong")) == ["Swordfish."]
    tab.click("Show me")
    expect heading(tab) == "Swordfish"
    tab.click("Next position")
    tab.reload()
  }

  expect tab.texts(css(".drill span")) == ["Drilling: Swordfish"]
  tab.click("Back to the mix")
  expect tab.count(css(".drill, .hint")) == 0
}

test "in a drill, the one hint says where to look" {
  tab = open_tab("/")
  start_drill(tab, "X-wing")
  tab.click("Hint")
  expect tab.count(css(".wash")) == 2 and tab.is_disabled("Hint")
}

test "leaving an exercise for a drill is only a miss if it had been a struggle" {
  tab = open_on(many_ways)
  start_drill(tab, "Claiming")
  expect outcomes(tab, 1) == "Not tried yet"
  tab.click("Hint")
  tab.click("Back to the mix")
  expect outcomes(tab, 2) == "Missed"
}

test "an exercise that's over isn't counted again when a drill starts" {
  tab = open_on(many_ways)
  tab.click("Hint")
  give_answer(tab, 9, "r9c4", "r5c4 r6c4")
  start_drill(tab, "Claiming")
  expect outcomes(tab, 1) == "Found after a hint or a slip"
}

test "a newcomer is told what to look for, but only the first time" {
  tab = open_tab("/")
  expect tab.texts(css(".hint strong")) == ["Naked pair."]
  tab.click("Show me")
  tab.click("Next position")
  expect tab.count(css(".hint")) == 0
}
