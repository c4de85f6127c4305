import test_tabs { BrowserTab, css, open_tab, wait }
import ../helpers {
  LoneVisit, dots, enter_puzzle, expect_main_button, expect_to_outlast_reload, expect_written,
  give_answer, heading, marks, mix, open_on, open_puzzle_a, start_drill, tally,
}
import ../rules/helpers as positions { many_ways, puzzle_a }
import ../visits { Visits }

with test_tabs, Visits = LoneVisit {}

fn go_to_the_end(tab: BrowserTab) {
  while tab.is_visible("Show me") {
    tab.click("Show me")
    progress = tab.stored(:local, "progress")
    tab.click("Keep going")
    expect tab.stored(:local, "progress") == progress
  }
}

test "a dealt position can be kept going until it's solved, which records nothing" {
  set_time_limit(120s)
  tab = open_tab("/")
  go_to_the_end(tab)
  expect_to_outlast_reload(tab)
  expect heading(tab) == "Solved." and tab.count(css(".digit")) == 81
  expect tab.is_focused("Next position") and not tab.is_visible("Keep going")
  progress = tab.stored(:local, "progress")
  for key in ["h", "c", "k", "n"] { tab.press(key) }
  expect heading(tab) == "Which pencil mark can go?" and tab.stored(:local, "progress") == progress
  expect tab.count(css(".ring, .singles")) == 0
}

fn open_studied() -> BrowserTab {
  tab = open_on(many_ways)
  tab.click("Show me")
  tab.click("Keep going")
  tab
}

test "a position that was reached outlasts a reload, open or finished, whichever way is drawn" {
  tab = open_studied()
  tab.click("Hint")
  expect_to_outlast_reload(tab)
  if each(false, true) {
    give_answer(tab, 7, "r9c8", "r2c4 r2c8 r6c4 r6c8")
  } else {
    tab.click("Show me")
  }

  expect_to_outlast_reload(tab)
  tab.click("Naked triple")
  expect_to_outlast_reload(tab)

  // It was a struggle, but it's over, so walking off is no miss.
  progress = tab.stored(:local, "progress")
  start_drill(tab, "Claiming")
  expect tab.stored(:local, "progress") == progress
}

test "a finished position is never opened again, even if it's damaged or couldn't be saved" {
  tab = open_studied()
  digits = tab.texts(css(".digit"))
  is_full = each(false, true)
  tab.set_storage_full(is_full)
  tab.click("Show me")
  if not is_full {
    round = tab.stored(:session, "round") else panic("no round is saved")
    tab.store(:session, "round", round.replace(`"mark":0`, `"mark":-1`), is_heard: false)
  }

  tab.reload()
  expect tab.texts(css(".digit")) != digits and not tab.is_visible("Leave this puzzle")
}

test "a round and progress that an earlier release saved still open" {
  progress = `{"records":[["hidden_pair",{"recent":["helped"],"finds":1}]]}`
  round = `{"position":"MJ96723NQ8bcRdNO1gO5gachdibid63bagh5bch4e7Jfi1gehf92dcgibeaOQ3dc8agidNb6NO`
    + `42839PJ 4r3c5","effort":{"seconds":1,"slips":0,"hints":1},"has_free_hint":false,`
    + `"is_studied":true,"ending":{"was_found":true,"answer":{"pattern":2,"mark":0},`
    + `"shown":{"pattern":4,"mark":0}}}`
  tab = open_tab("/")
  tab.store(:local, "progress", progress)
  tab.store(:session, "round", round, is_heard: false)
  tab.reload()
  expect tab.is_visible("Another way forward") and heading(tab) == "X-wing"
  expect tab.is_visible("That erases the 4 in r3c9, and 2 other marks.")
  tab.click("Keep going")
  expect ["r3c9", "r3c5", "r5c3"].map(cell => marks(tab, cell)) == ["2 7 9", "1 3", "2 3 5 8"]
  expect tally(tab, "hidden_pair") == "1 find"
}

test "keeping going erases the marks of the argument that's drawn" {
  set_time_limit(120s)
  tab = open_puzzle_a()
  give_answer(tab, 2, "r5c3", "r5c3 r6c3")
  tab.reload()
  expect tally(tab, "hidden_pair") == "1 find"
  tab.click("Keep going")
  tab.reload()
  expect marks(tab, "r6c3") == "5 8"
  struck = ["r3c5", "r3c9", "r6c9", "r8c5"]
  expect struck.all(cell => marks(tab, cell).contains("4"))
  marked = tab.count(css(".mark"))
  wait(20.5s)
  give_answer(tab, 4, "r3c5", "r2c5 r2c9 r7c5 r7c9")
  expect heading(tab) == "X-wing" and dots(tab) == 1 and mix(tab) == "31% 17% 17% 17% 17%"
  if each(false, true) {
    tab.click("Naked pair")
    tab.press("k")
    expect_written(tab, 41)
    expect heading(tab) == "Solved."
  } else {
    tab.click("Keep going")
    expect_written(tab, 0)
    expect not struck.any(cell => marks(tab, cell).contains("4"))
    expect tab.count(css(".mark")) == marked - 4
  }
}

test "Keep going is the main button after a step that was entered or reached, and only then" {
  tab = if each(false, true) { open_puzzle_a() } else { open_studied() }
  tab.click("Show me")
  expect_main_button(tab, "Keep going")
  tab.reload()
  expect_main_button(tab, "Keep going")
  tab.press("enter")
  expect tab.is_visible("Leave this puzzle") and tab.is_focused(css(".cell[tabindex='0']"))
  tab.click("Leave this puzzle")
  tab.click("Show me")
  expect_main_button(tab, "Next position")
}

test "both buttons keep their places, whichever is the main one" {
  tab = open_tab("/")
  tab.resize(1280, 800)
  lefts = [false, true].map(is_entered => {
    if is_entered { enter_puzzle(tab, puzzle_a) }
    tab.click("Show me")
    (tab.bounding_box("Next position").x, tab.bounding_box("Keep going").x)
  })

  expect lefts[0].0 < lefts[0].1 and lefts[0] == lefts[1]
}
