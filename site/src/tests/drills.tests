// Starting and stopping a drill, what it deals, and how its finds count.
import test_tabs { css, open_tab, wait }
import ../helpers {
  LoneVisit, PlantedRound, expect_written, fill_in, find_intended, five_misses, give_answer,
  heading, marks, mix, one_miss, open_on, outcomes, reload_on, start_drill,
}
import ../rules/helpers as positions { many_ways }
import ../visits { Visits }

with test_tabs, Visits = LoneVisit {}

test "a drill serves one technique, and says which, until it's stopped" {
  tab = open_tab("/")
  start_drill(tab, "Swordfish")
  for _ in 0..3 {
    expect tab.texts(css(".hint strong")) == ["Swordfish."]
    tab.click("Show me")
    expect heading(tab) == "Swordfish"
    tab.click("Next position")
    tab.reload()
  }

  expect tab.texts(css(".drill span")) == ["Drilling: Swordfish"]
  tab.click("Back to the mix")
  expect tab.count(css(".drill, .hint")) == 0
}

test "a drill doesn't keep serving one puzzle, however it's disguised" {
  tab = open_tab("/")
  start_drill(tab, "Pointing")
  var sizes = Set<(Int, Int)>()
  for _ in 0..8 {
    sizes.add((tab.count(css(".digit")), tab.count(css(".mark"))))
    tab.click("Show me")
    tab.click("Next position")
  }

  expect sizes.size >= 4
}

test "in a drill, the one hint says where to look" {
  tab = open_tab("/")
  start_drill(tab, "X-wing")
  tab.click("Hint")
  expect tab.count(css(".wash")) == 2 and tab.is_disabled("Hint")
}

test "leaving an exercise for a drill is only a miss if it had been a struggle" {
  tab = open_on(many_ways)
  start_drill(tab, "Claiming")
  expect outcomes(tab, 1) == "Not tried yet"
  tab.click("Hint")
  tab.click("Back to the mix")
  expect outcomes(tab, 2) == "Missed"
}

test "a drill's position starts with no highlight or answer left over" {
  tab = open_on(many_ways)
  tab.click("Highlight 5")
  fill_in(tab, 9, "r9c4", "r5c4")
  expect tab.count(css(".glow")) > 0 and tab.count(css(".given")) == 2
  start_drill(tab, "Claiming")
  expect tab.count(css(".glow, .given")) == 0
}

test "an exercise that's over isn't counted again when a drill starts" {
  tab = open_on(many_ways)
  tab.click("Hint")
  give_answer(tab, 9, "r9c4", "r5c4 r6c4")
  start_drill(tab, "Claiming")
  expect outcomes(tab, 1) == "Found after a hint or a slip"
}

test "quick finds in a drill count as finds, and wipe out no misses" {
  set_time_limit(120s)
  tab = open_on(many_ways, progress: five_misses)
  start_drill(tab, "Pointing")
  for seconds in [30, 12, 60, 25, 40] {
    find_intended(tab, seconds)
    tab.click("Next position")
  }

  expect outcomes(tab, 1) == "Missed, Missed, Missed, Missed, Missed"
  expect mix(tab) == "56% 11% 11% 11% 11%"
  expect tab.texts(css(".joins"))[0] == "joins after 1 more find"
  tab.click("Patterns")
  expect tab.texts(css(".tally"))[0] == "5 finds, best 0:12"
}

test "a quick find in a drill brings its technique into the mix, and a slow one gets a dot" {
  tab = open_on(many_ways, progress: one_miss)
  start_drill(tab, "X-wing")
  find_intended(tab, 20)
  expect tab.count(css(".mix li:nth-child(7) .dot:not([data-tip])")) == 5
  expect outcomes(tab, 7) == "Only found in a drill or a puzzle"
  expect mix(tab) == "31% 17% 17% 17% 17%"
  tab.click("Next position")
  find_intended(tab, 151)
  expect outcomes(tab, 7) == "Found slowly"
  expect mix(tab) == "30% 16% 16% 16% 22%"
}

test "keeping going in a drill names no technique, and leaving goes back to the drill" {
  tab = open_on(many_ways, progress: one_miss)
  reload_on(tab, PlantedRound { position: many_ways, drilled: :pointing, has_free_hint: true })
  wait(20.5s)
  give_answer(tab, 9, "r9c4", "r5c4 r6c4")
  tab.click("Keep going")
  expect_written(tab, 0)
  expect marks(tab, "r9c4") == "3 4 7 8" and tab.count(css(".hint")) == 0
  tab.click("Hint")
  expect tab.texts(css(".hint strong")) == ["Hidden pair."]
  tab.click("Leave this puzzle")
  expect outcomes(tab, 4) == "Missed" and outcomes(tab, 1) == "Missed"
  expect tab.texts(css(".hint strong, .drill span")) == ["Drilling: Pointing", "Pointing."]
  expect not tab.is_visible("Leave this puzzle")
}
