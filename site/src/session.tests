import test_tabs { css }
import ./helpers {
  LoneVisit, current_exercise, forget_progress, mix, one_quick_dot, open_on, outcomes, start_drill,
}
import ./rules/helpers as positions { exercise_of, many_ways }
import ./visits { Visits }

with test_tabs, Visits = LoneVisit {}

test "forgetting the progress leaves another tab's position and hints as they are" {
  presses = each(0..=1)
  (tab, other) = (open_on(many_ways, progress: one_quick_dot), open_on(many_ways))
  for _ in 0..presses { tab.click("Hint") }
  forget_progress(other)
  expect outcomes(tab, 1) == "Not tried yet"
  expect tab.texts(css(".hint strong")) == List.filled(presses, Text("Pointing."))
  expect current_exercise(tab) == exercise_of(many_ways)
}

test "a hint that was taken before forgetting isn't a miss afterward" {
  tab = open_on(many_ways, progress: one_quick_dot)
  tab.click("Hint")
  forget_progress(tab)
  expect tab.texts(css(".hint strong")) == ["Naked pair."] and tab.count(css(".drill")) == 0
  start_drill(tab, "X-wing")
  expect tab.count(css(".dot[data-tip]")) == 0 and mix(tab) == "25% 25% 25% 25%"
}

test "declining to forget keeps the position and its hint" {
  tab = open_on(many_ways, progress: one_quick_dot)
  tab.click("Hint")
  earlier = tab.screen()
  for label in ["Patterns", "Forget my progress", "Cancel", "Practice"] { tab.click(label) }
  expect tab.screen() == earlier and tab.texts(css(".hint strong")) == ["Pointing."]
}
