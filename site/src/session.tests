import test_tabs { BrowserTab, css, open_tab }
import ./helpers { fill_in, give_answer, heading, open_on, outcomes }
import ./rules/helpers as positions { many_ways }

with test_tabs

fn start_drill(tab: BrowserTab, title: Str) {
  tab.click("Patterns")
  tab.click("Drill {title}")
}

test "a drill serves one technique, and says which, until it's stopped" {
  tab = open_tab("/")
  start_drill(tab, "Swordfish")
  for _ in 0..3 {
    expect tab.texts(css(".hint strong")) == ["Swordfish."]
    tab.click("Show me")
    expect heading(tab) == "Swordfish"
    tab.click("Next position")
    tab.reload()
  }

  expect tab.texts(css(".drill span")) == ["Drilling: Swordfish"]
  tab.click("Back to the mix")
  expect tab.count(css(".drill, .hint")) == 0
}

test "a drill doesn't keep serving one puzzle, however it's disguised" {
  tab = open_tab("/")
  start_drill(tab, "Pointing")
  var sizes = Set<(Int, Int)>()
  for _ in 0..8 {
    sizes.add((tab.count(css(".digit")), tab.count(css(".mark"))))
    tab.click("Show me")
    tab.click("Next position")
  }

  expect sizes.size >= 4
}

test "in a drill, the one hint says where to look" {
  tab = open_tab("/")
  start_drill(tab, "X-wing")
  tab.click("Hint")
  expect tab.count(css(".wash")) == 2 and tab.is_disabled("Hint")
}

test "leaving an exercise for a drill is only a miss if it had been a struggle" {
  tab = open_on(many_ways)
  start_drill(tab, "Claiming")
  expect outcomes(tab, 1) == "Not tried yet"
  tab.click("Hint")
  tab.click("Back to the mix")
  expect outcomes(tab, 2) == "Missed"
}

test "an exercise that's over isn't counted again when a drill starts" {
  tab = open_on(many_ways)
  tab.click("Hint")
  give_answer(tab, 9, "r9c4", "r5c4 r6c4")
  start_drill(tab, "Claiming")
  expect outcomes(tab, 1) == "Found after a hint or a slip"
}

test "a newcomer is told what to look for, but only the first time" {
  tab = open_tab("/")
  expect tab.texts(css(".hint strong")) == ["Naked pair."]
  tab.click("Show me")
  tab.click("Next position")
  expect tab.count(css(".hint")) == 0
}

// Asking where something is moves a test to Chromium.
fn use_real_layout(tab: BrowserTab) { _ = tab.bounding_box(css(".panel")) }

// One panel replaces the other under the pointer, so a second click may land on something new.
test "a double click on Show me or Next position does just the one thing" {
  tab = open_on(many_ways)
  use_real_layout(tab)
  tab.double_click("Show me")
  expect heading(tab) == "Pointing" and outcomes(tab, 1) == "Missed"
  tab.double_click("Next position")
  expect heading(tab) == "Which pencil mark can go?" and tab.count(css(".hint")) == 0
}

test "a double click on Check doesn't skip the explanation" {
  tab = open_on(many_ways)
  fill_in(tab, 7, "r9c8", "r2c4 r2c8 r6c4 r6c8")
  use_real_layout(tab)
  tab.double_click("Check")
  expect heading(tab) == "X-wing" and outcomes(tab, 7) == "Found quickly"
}

test "holding Enter down doesn't skip it either" {
  tab = open_on(many_ways)
  fill_in(tab, 9, "r9c4", "r5c4 r6c4")
  tab.key_down("enter")
  tab.key_repeat("enter")
  tab.key_up("enter")
  expect heading(tab) == "Pointing"
}

test "the page survives being used at random" {
  set_time_limit(120s)
  open_tab("/").run_random_steps(80)
}
