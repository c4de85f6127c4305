// What's told about an open position, for free or for a hint.
import test_tabs { BrowserTab, css, open_tab }
import ../helpers { LoneVisit, one_quick_dot, open_on, start_drill }
import ../rules/helpers as positions { hidden_eight_nine, many_ways }
import ../visits { Visits }

with test_tabs, Visits = LoneVisit {}

test "the first hint names the technique, and the second shows where it is" {
  tab = open_on(hidden_eight_nine, progress: one_quick_dot)
  expect tab.count(css(".hint")) == 0
  tab.click("Hint")
  expect tab.texts(css(".hint strong")) == ["Hidden pair."] and tab.count(css(".wash")) == 0
  tab.click("Hint")
  expect tab.texts(css(".hint"))[0] == "Look in row 8."
  expect tab.attribute(css(".wash"), "y") == "420"
  expect tab.is_disabled("Hint")
}

test "a newcomer is told what to look for, but only the first time" {
  tab = open_tab("/")
  expect tab.texts(css(".hint strong")) == ["Naked pair."]
  tab.click("Show me")
  tab.click("Next position")
  expect tab.count(css(".hint")) == 0
}

test "a newcomer keeps the hint that they took when another tab finishes first" {
  (tab, other) = (open_on(many_ways), open_on(many_ways))
  tab.click("Hint")
  expect tab.is_visible("Look at the 9s in box 5.")
  other.click("Show me")
  expect tab.is_visible("Look at the 9s in box 5.")
}

// What the player has been told about the open position, and whether there's more to ask for.
fn told(tab: BrowserTab) -> (List<Text>, Int, Bool) {
  (tab.texts(css(".hint")), tab.count(css(".wash")), tab.is_enabled("Hint"))
}

test "only taking a hint changes what's been told about an open position" {
  set_time_limit(120s)
  (progress, replacement) = each(("\{}", one_quick_dot), (one_quick_dot, "\{}"))
  (is_drill, presses) = (each(false, true), each(0..=2))
  tab = open_on(many_ways, progress: progress)
  if is_drill { start_drill(tab, "Claiming") }
  for _ in 0..presses { tab.press("h") }
  free_hints = if is_drill or progress != one_quick_dot { 1 } else { 0 }
  expect tab.count(css(".hint")) == min(free_hints + presses, 2)

  earlier = told(tab)
  tab.store(:local, "progress", replacement)
  expect told(tab) == earlier
  tab.reload()
  expect told(tab) == earlier

  // The next position goes by the progress as it is by then.
  tab.click("Show me")
  tab.store(:local, "progress", replacement)
  tab.click("Next position")
  expect tab.count(css(".hint")) == if is_drill or replacement != one_quick_dot { 1 } else { 0 }
}
