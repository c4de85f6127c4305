import test_tabs { BrowserTab, css, open_tab }
import ./helpers {
  LoneVisit, current_exercise, fill_in, find_intended, five_misses, forget_progress, give_answer,
  heading, hold_enter_on, mix, one_miss, one_quick_dot, open_on, outcomes, start_drill,
  use_real_layout,
}
import ./rules/helpers as positions { exercise_of, many_ways }
import ./visits { Visits }

with test_tabs, Visits = LoneVisit {}

test "a drill serves one technique, and says which, until it's stopped" {
  tab = open_tab("/")
  start_drill(tab, "Swordfish")
  for _ in 0..3 {
    expect tab.texts(css(".hint strong")) == ["Swordfish."]
    tab.click("Show me")
    expect heading(tab) == "Swordfish"
    tab.click("Next position")
    tab.reload()
  }

  expect tab.texts(css(".drill span")) == ["Drilling: Swordfish"]
  tab.click("Back to the mix")
  expect tab.count(css(".drill, .hint")) == 0
}

test "a drill doesn't keep serving one puzzle, however it's disguised" {
  tab = open_tab("/")
  start_drill(tab, "Pointing")
  var sizes = Set<(Int, Int)>()
  for _ in 0..8 {
    sizes.add((tab.count(css(".digit")), tab.count(css(".mark"))))
    tab.click("Show me")
    tab.click("Next position")
  }

  expect sizes.size >= 4
}

test "in a drill, the one hint says where to look" {
  tab = open_tab("/")
  start_drill(tab, "X-wing")
  tab.click("Hint")
  expect tab.count(css(".wash")) == 2 and tab.is_disabled("Hint")
}

test "leaving an exercise for a drill is only a miss if it had been a struggle" {
  tab = open_on(many_ways)
  start_drill(tab, "Claiming")
  expect outcomes(tab, 1) == "Not tried yet"
  tab.click("Hint")
  tab.click("Back to the mix")
  expect outcomes(tab, 2) == "Missed"
}

test "a drill's position starts with no highlight or answer left over" {
  tab = open_on(many_ways)
  tab.click("Highlight 5")
  fill_in(tab, 9, "r9c4", "r5c4")
  expect tab.count(css(".glow")) > 0 and tab.count(css(".given")) == 2
  start_drill(tab, "Claiming")
  expect tab.count(css(".glow, .given")) == 0
}

test "an exercise that's over isn't counted again when a drill starts" {
  tab = open_on(many_ways)
  tab.click("Hint")
  give_answer(tab, 9, "r9c4", "r5c4 r6c4")
  start_drill(tab, "Claiming")
  expect outcomes(tab, 1) == "Found after a hint or a slip"
}

test "quick finds in a drill count as finds, and wipe out no misses" {
  set_time_limit(120s)
  tab = open_on(many_ways, progress: five_misses)
  start_drill(tab, "Pointing")
  for seconds in [30, 12, 60, 25, 40] {
    find_intended(tab, seconds)
    tab.click("Next position")
  }

  expect outcomes(tab, 1) == "Missed, Missed, Missed, Missed, Missed"
  expect mix(tab) == "56% 11% 11% 11% 11%"
  expect tab.texts(css(".joins"))[0] == "joins after 1 more find"
  tab.click("Patterns")
  expect tab.texts(css(".tally"))[0] == "5 finds, best 0:12"
}

test "a quick find in a drill brings its technique into the mix, and a slow one gets a dot" {
  tab = open_on(many_ways, progress: one_miss)
  start_drill(tab, "X-wing")
  find_intended(tab, 20)
  expect tab.count(css(".mix li:nth-child(7) .dot:not([data-tip])")) == 5
  expect outcomes(tab, 7) == "Only found in a drill or a puzzle"
  expect mix(tab) == "31% 17% 17% 17% 17%"
  tab.click("Next position")
  find_intended(tab, 151)
  expect outcomes(tab, 7) == "Found slowly"
  expect mix(tab) == "30% 16% 16% 16% 22%"
}

test "a quick find in the mix pushes out a miss" {
  tab = open_on(many_ways, progress: five_misses)
  find_intended(tab, 20)
  expect outcomes(tab, 1) == "Missed, Missed, Missed, Missed, Found quickly"
  expect mix(tab) == "58% 14% 14% 14%"
}

test "a newcomer's first position is named too, but a quick find of it counts in full" {
  tab = open_tab("/")
  find_intended(tab, 20)
  expect outcomes(tab, 3) == "Found quickly"
}

test "a newcomer is told what to look for, but only the first time" {
  tab = open_tab("/")
  expect tab.texts(css(".hint strong")) == ["Naked pair."]
  tab.click("Show me")
  tab.click("Next position")
  expect tab.count(css(".hint")) == 0
}

test "a newcomer keeps the hint that they took when another tab finishes first" {
  (tab, other) = (open_on(many_ways), open_on(many_ways))
  tab.click("Hint")
  expect tab.is_visible("Look at the 9s in box 5.")
  other.click("Show me")
  expect tab.is_visible("Look at the 9s in box 5.")
}

test "forgetting the progress leaves another tab's position and hints as they are" {
  presses = each(0..=1)
  (tab, other) = (open_on(many_ways, progress: one_quick_dot), open_on(many_ways))
  for _ in 0..presses { tab.click("Hint") }
  forget_progress(other)
  expect outcomes(tab, 1) == "Not tried yet"
  expect tab.texts(css(".hint strong")) == List.filled(presses, Text("Pointing."))
  expect current_exercise(tab) == exercise_of(many_ways)
}

test "a hint that was taken before forgetting isn't a miss afterward" {
  tab = open_on(many_ways, progress: one_quick_dot)
  tab.click("Hint")
  forget_progress(tab)
  expect tab.texts(css(".hint strong")) == ["Naked pair."] and tab.count(css(".drill")) == 0
  start_drill(tab, "X-wing")
  expect tab.count(css(".dot[data-tip]")) == 0 and mix(tab) == "25% 25% 25% 25%"
}

test "declining to forget keeps the position and its hint" {
  tab = open_on(many_ways, progress: one_quick_dot)
  tab.click("Hint")
  earlier = tab.screen()
  for label in ["Patterns", "Forget my progress", "Cancel", "Practice"] { tab.click(label) }
  expect tab.screen() == earlier and tab.texts(css(".hint strong")) == ["Pointing."]
}

// What the player has been told about the open position, and whether there's more to ask for.
fn told(tab: BrowserTab) -> (List<Text>, Int, Bool) {
  (tab.texts(css(".hint")), tab.count(css(".wash")), tab.is_enabled("Hint"))
}

test "only taking a hint changes what's been told about an open position" {
  set_time_limit(120s)
  (progress, replacement) = each(("\{}", one_quick_dot), (one_quick_dot, "\{}"))
  (is_drill, presses) = (each(false, true), each(0..=2))
  tab = open_on(many_ways, progress: progress)
  if is_drill { start_drill(tab, "Claiming") }
  for _ in 0..presses { tab.press("h") }
  free_hints = if is_drill or progress != one_quick_dot { 1 } else { 0 }
  expect tab.count(css(".hint")) == min(free_hints + presses, 2)

  earlier = told(tab)
  tab.store(:local, "progress", replacement)
  expect told(tab) == earlier
  tab.reload()
  expect told(tab) == earlier

  // The next position goes by the progress as it is by then.
  tab.click("Show me")
  tab.store(:local, "progress", replacement)
  tab.click("Next position")
  expect tab.count(css(".hint")) == if is_drill or replacement != one_quick_dot { 1 } else { 0 }
}

// One panel replaces the other under the pointer, so a second click may land on something new.
test "a double click on Show me or Next position does just the one thing" {
  tab = open_on(many_ways)
  use_real_layout(tab)
  tab.double_click("Show me")
  expect heading(tab) == "Pointing" and outcomes(tab, 1) == "Missed"
  tab.double_click("Next position")
  expect heading(tab) == "Which pencil mark can go?" and tab.count(css(".hint")) == 0
}

test "a double click on Check doesn't skip the explanation" {
  tab = open_on(many_ways)
  fill_in(tab, 7, "r9c8", "r2c4 r2c8 r6c4 r6c8")
  use_real_layout(tab)
  tab.double_click("Check")
  expect heading(tab) == "X-wing" and outcomes(tab, 7) == "Found quickly"
}

test "holding Enter down on Check doesn't skip it either" {
  tab = open_on(many_ways)
  fill_in(tab, 9, "r9c4", "r5c4 r6c4")
  hold_enter_on(tab, "Check")
  expect heading(tab) == "Pointing"
}

test "the page survives being used at random" {
  set_time_limit(120s)
  open_tab("/").run_random_steps(80)
}
