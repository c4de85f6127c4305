import test_tabs { BrowserTab, css, open_tab, wait }
import ../helpers {
  expect_written, give_answer, heading, marks, one_miss, open_on, outcomes, start_drill,
}
import ../rules/helpers as positions { many_ways }

with test_tabs

test "keeping going in a drill names no technique, and leaving goes back to the drill" {
  tab = open_on(many_ways, progress: one_miss)
  round = "\{\"position\": \"{many_ways}\", \"drilled\": \"pointing\", \"has_free_hint\": true}"
  tab.store(:session, "round", round, is_heard: false)
  tab.reload()
  wait(20.5s)
  give_answer(tab, 9, "r9c4", "r5c4 r6c4")
  tab.click("Keep going")
  expect_written(tab, 0)
  expect marks(tab, "r9c4") == "3 4 7 8" and tab.count(css(".hint")) == 0
  tab.click("Hint")
  expect tab.texts(css(".hint strong")) == ["Hidden pair."]
  tab.click("Leave this puzzle")
  expect outcomes(tab, 4) == "Missed" and outcomes(tab, 1) == "Missed"
  expect tab.texts(css(".hint strong, .drill span")) == ["Drilling: Pointing", "Pointing."]
  expect not tab.is_visible("Leave this puzzle")
}

test "keeping going starts with a fresh clock, and no hints or slips" {
  tab = open_on(many_ways, progress: one_miss)
  wait(100s)
  tab.click("Hint")
  give_answer(tab, 9, "r9c4", "r5c4")
  tab.click("Show me")
  tab.press("k")
  expect tab.count(css(".hint, .refusal, .given")) == 0 and tab.is_focused(css("#r5c4"))
  wait(5.5s)
  give_answer(tab, 3, "r4c8", "r4c8 r5c8")
  expect tab.texts(css(".verdict")) == ["Right, in 0:05"]
}

test "K and N do nothing to an open position, and leaving one is no miss without a struggle" {
  tab = open_on(many_ways)
  tab.click("Show me")
  tab.press("k")
  earlier = tab.screen()
  for key in ["k", "n"] { tab.press(key) }
  expect tab.screen() == earlier
  wait(5m)
  tab.click("Leave this puzzle")
  expect outcomes(tab, 4) == "Not tried yet"
}

fn go_to_the_end(tab: BrowserTab) {
  while tab.is_visible("Show me") {
    tab.click("Show me")
    progress = tab.stored(:local, "progress")
    tab.click("Keep going")
    expect tab.stored(:local, "progress") == progress
  }
}

test "a dealt position can be kept going until it's solved, which records nothing" {
  set_time_limit(120s)
  tab = open_tab("/")
  go_to_the_end(tab)
  expect_to_outlast_reload(tab)
  expect heading(tab) == "Solved." and tab.count(css(".digit")) == 81
  expect tab.is_focused("Next position") and not tab.is_visible("Keep going")
  progress = tab.stored(:local, "progress")
  for key in ["h", "c", "k", "n"] { tab.press(key) }
  expect heading(tab) == "Which pencil mark can go?" and tab.stored(:local, "progress") == progress
  expect tab.count(css(".ring, .singles")) == 0
}

fn expect_to_outlast_reload(tab: BrowserTab) {
  earlier =
    (tab.screen(), tab.texts(css(".mark")), tab.count(css(".ring")), tab.stored(:local, "progress"))
  tab.reload()
  expect (
    tab.screen(),
    tab.texts(css(".mark")),
    tab.count(css(".ring")),
    tab.stored(:local, "progress"),
  ) == earlier
}

fn open_studied() -> BrowserTab {
  tab = open_on(many_ways)
  tab.click("Show me")
  tab.click("Keep going")
  tab
}

test "a position that was reached outlasts a reload, open or finished, whichever way is drawn" {
  tab = open_studied()
  tab.click("Hint")
  expect_to_outlast_reload(tab)
  if each(false, true) {
    give_answer(tab, 7, "r9c8", "r2c4 r2c8 r6c4 r6c8")
  } else {
    tab.click("Show me")
  }

  expect_to_outlast_reload(tab)
  tab.click("Naked triple")
  expect_to_outlast_reload(tab)

  // It was a struggle, but it's over, so walking off is no miss.
  progress = tab.stored(:local, "progress")
  start_drill(tab, "Claiming")
  expect tab.stored(:local, "progress") == progress
}

test "a finished position is never opened again, even if it's damaged or couldn't be saved" {
  tab = open_studied()
  digits = tab.texts(css(".digit"))
  is_full = each(false, true)
  tab.set_storage_full(is_full)
  tab.click("Show me")
  if not is_full {
    round = tab.stored(:session, "round") else panic("no round is saved")
    tab.store(:session, "round", round.replace(`"mark":0`, `"mark":-1`), is_heard: false)
  }

  tab.reload()
  expect tab.texts(css(".digit")) != digits and not tab.is_visible("Leave this puzzle")
}
