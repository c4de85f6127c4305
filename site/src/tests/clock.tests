// When the clock runs, and what its time is measured against.
import test_tabs { css, wait }
import ../helpers { LoneVisit, fill_in, give_answer, mix, one_miss, open_on, outcomes, verdict }
import ../rules/helpers as positions { many_ways }
import ../visits { Visits }

with test_tabs, Visits = LoneVisit {}

test "a slow find makes it likelier, and a reload doesn't reset the clock" {
  tab = open_on(many_ways)
  wait(40.5s)
  tab.reload()
  wait(25.5s)
  give_answer(tab, 9, "r9c4", "r5c4 r6c4")
  expect verdict(tab) == "Right, in 1:05, where par is 1:00"
  expect mix(tab) == "31% 23% 23% 23%"
}

test "the clock stops while the page is hidden, and once the exercise is over" {
  tab = open_on(many_ways)
  wait(3.5s)
  tab.hide()
  wait(10m)
  tab.show()
  give_answer(tab, 9, "r9c4", "r5c4 r6c4")
  wait(1m)
  expect verdict(tab) == "Right, in 0:03"
}

test "a find is timed against the par of the technique that was used" {
  (seconds, said, outcome) = each(
    (150, "Right, in 2:30", "Found quickly"),
    (151, "Right, in 2:31, where par is 2:30", "Found slowly"),
  )

  tab = open_on(many_ways)
  wait(1s * seconds + 0.5s)
  give_answer(tab, 7, "r9c8", "r2c4 r2c8 r6c4 r6c8")
  expect verdict(tab) == said and outcomes(tab, 7) == outcome
}

test "reading the guide keeps the answer so far, and doesn't count toward the time" {
  tab = open_on(many_ways)
  wait(7.5s)
  fill_in(tab, 9, "r9c4", "r5c4 r6c4")
  tab.click("Patterns")
  tab.press("h")
  wait(5m)
  tab.click("Practice")
  tab.click("Check")
  tab.click("Patterns")
  expect tab.texts(css(".tally"))[..2] == ["1 find, best 0:07", "Not found yet"]
}

test "the shortcuts are off and the clock stops, but only while the box is open" {
  tab = open_on(many_ways, progress: one_miss)
  fill_in(tab, 9, "r9c4", "r5c4 r6c4")
  for key_after in ["c", "k"] {
    earlier = tab.screen()
    tab.click("Enter a puzzle")
    wait(1m)
    for key in ["h", "c", "k", "n", "escape"] { tab.press_in("Cancel", key) }
    expect tab.screen() == earlier
    wait(3.5s)
    tab.press(key_after)
    expect tab.is_visible(if key_after == "c" { "Right, in 0:03" } else { "Leave this puzzle" })
  }
}

test "keeping going starts with a fresh clock, and no hints or slips" {
  tab = open_on(many_ways, progress: one_miss)
  wait(100s)
  tab.click("Hint")
  give_answer(tab, 9, "r9c4", "r5c4")
  tab.click("Show me")
  tab.press("k")
  expect tab.count(css(".hint, .refusal, .given")) == 0 and tab.is_focused(css("#r5c4"))
  wait(5.5s)
  give_answer(tab, 3, "r4c8", "r4c8 r5c8")
  expect tab.texts(css(".verdict")) == ["Right, in 0:05"]
}
