import test_tabs { BrowserTab, css, open_tab, wait }
import ../helpers {
  LoneVisit, dots, enter_puzzle, expect_main_button, expect_to_outlast_reload, expect_written,
  give_answer, heading, marks, mix, open_puzzle_a, open_studied, tally,
}
import ../rules/helpers as positions { puzzle_a }
import ../visits { Visits }

with test_tabs, Visits = LoneVisit {}

fn go_to_the_end(tab: BrowserTab) {
  while tab.is_visible("Show me") {
    tab.click("Show me")
    progress = tab.stored(:local, "progress")
    tab.click("Keep going")
    expect tab.stored(:local, "progress") == progress
  }
}

test "a dealt position can be kept going until it's solved, which records nothing" {
  set_time_limit(120s)
  tab = open_tab("/")
  go_to_the_end(tab)
  expect_to_outlast_reload(tab)
  expect heading(tab) == "Solved." and tab.count(css(".digit")) == 81
  expect tab.is_focused("Next position") and not tab.is_visible("Keep going")
  progress = tab.stored(:local, "progress")
  for key in ["h", "c", "k", "n"] { tab.press(key) }
  expect heading(tab) == "Which pencil mark can go?" and tab.stored(:local, "progress") == progress
  expect tab.count(css(".ring, .singles")) == 0
}

test "keeping going erases the marks of the argument that's drawn" {
  set_time_limit(120s)
  tab = open_puzzle_a()
  give_answer(tab, 2, "r5c3", "r5c3 r6c3")
  tab.reload()
  expect tally(tab, "hidden_pair") == "1 find"
  tab.click("Keep going")
  tab.reload()
  expect marks(tab, "r6c3") == "5 8"
  struck = ["r3c5", "r3c9", "r6c9", "r8c5"]
  expect struck.all(cell => marks(tab, cell).contains("4"))
  marked = tab.count(css(".mark"))
  wait(20.5s)
  give_answer(tab, 4, "r3c5", "r2c5 r2c9 r7c5 r7c9")
  expect heading(tab) == "X-wing" and dots(tab) == 1 and mix(tab) == "31% 17% 17% 17% 17%"
  if each(false, true) {
    tab.click("Naked pair")
    tab.press("k")
    expect_written(tab, 41)
    expect heading(tab) == "Solved."
  } else {
    tab.click("Keep going")
    expect_written(tab, 0)
    expect not struck.any(cell => marks(tab, cell).contains("4"))
    expect tab.count(css(".mark")) == marked - 4
  }
}

test "Keep going is the main button after a step that was entered or reached, and only then" {
  tab = if each(false, true) { open_puzzle_a() } else { open_studied() }
  tab.click("Show me")
  expect_main_button(tab, "Keep going")
  tab.reload()
  expect_main_button(tab, "Keep going")
  tab.press("enter")
  expect tab.is_visible("Leave this puzzle") and tab.is_focused(css(".cell[tabindex='0']"))
  tab.click("Leave this puzzle")
  tab.click("Show me")
  expect_main_button(tab, "Next position")
}

test "both buttons keep their places, whichever is the main one" {
  tab = open_tab("/")
  tab.resize(1280, 800)
  lefts = [false, true].map(is_entered => {
    if is_entered { enter_puzzle(tab, puzzle_a) }
    tab.click("Show me")
    (tab.bounding_box("Next position").x, tab.bounding_box("Keep going").x)
  })

  expect lefts[0].0 < lefts[0].1 and lefts[0] == lefts[1]
}
