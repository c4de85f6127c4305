import test_tabs { css, open_tab }
import ./helpers {
  LoneVisit, PlantedRound, expect_to_outlast_reload, give_answer, heading, marks, open_on,
  open_studied, reload_on, start_drill, tally,
}
import ./rules/helpers as positions { many_ways }
import ./visits { Visits }

with test_tabs, Visits = LoneVisit {}

test "a reload keeps an open exercise, but not one that's over" {
  tab = open_on(many_ways)
  digits = tab.texts(css(".digit"))
  tab.reload()
  expect tab.texts(css(".digit")) == digits
  give_answer(tab, 9, "r9c4", "r5c4 r6c4")
  tab.reload()
  expect tab.texts(css(".digit")) != digits
}

test "a saved position that's damaged or missing is replaced" {
  tab = open_tab("/")
  reload_on(tab, each(PlantedRound { position: "3" + many_ways[1..] }, PlantedRound {}))
  expect heading(tab) == "Which pencil mark can go?"
}

test "its replacement doesn't inherit its clock, hints or slips" {
  tab = open_tab("/")
  effort = Effort { seconds: 500, slips: 1, hints: 1 }
  reload_on(tab, PlantedRound { position: "3" + many_ways[1..], effort })
  expect tab.is_enabled("Hint")
  expect tab.stored(:session, "round")?.contains("500") == false
}

test "a position that was reached outlasts a reload, open or finished, whichever way is drawn" {
  tab = open_studied()
  tab.click("Hint")
  expect_to_outlast_reload(tab)
  if each(false, true) {
    give_answer(tab, 7, "r9c8", "r2c4 r2c8 r6c4 r6c8")
  } else {
    tab.click("Show me")
  }

  expect_to_outlast_reload(tab)
  tab.click("Naked triple")
  expect_to_outlast_reload(tab)

  // It was a struggle, but it's over, so walking off is no miss.
  progress = tab.stored(:local, "progress")
  start_drill(tab, "Claiming")
  expect tab.stored(:local, "progress") == progress
}

test "a finished position is never opened again, even if it's damaged or couldn't be saved" {
  tab = open_studied()
  digits = tab.texts(css(".digit"))
  is_full = each(false, true)
  tab.set_storage_full(is_full)
  tab.click("Show me")
  if not is_full {
    round = tab.stored(:session, "round") else panic("no round is saved")
    tab.store(:session, "round", round.replace(`"mark":0`, `"mark":-1`), is_heard: false)
  }

  tab.reload()
  expect tab.texts(css(".digit")) != digits and not tab.is_visible("Leave this puzzle")
}

test "a round and progress that an earlier release saved still open" {
  progress = `{"records":[["hidden_pair",{"recent":["helped"],"finds":1}]]}`
  round = `{"position":"MJ96723NQ8bcRdNO1gO5gachdibid63bagh5bch4e7Jfi1gehf92dcgibeaOQ3dc8agidNb6NO`
    + `42839PJ 4r3c5","effort":{"seconds":1,"slips":0,"hints":1},"has_free_hint":false,`
    + `"is_studied":true,"ending":{"was_found":true,"answer":{"pattern":2,"mark":0},`
    + `"shown":{"pattern":4,"mark":0}}}`
  tab = open_tab("/")
  tab.store(:local, "progress", progress)
  tab.store(:session, "round", round, is_heard: false)
  tab.reload()
  expect tab.is_visible("Another way forward") and heading(tab) == "X-wing"
  expect tab.is_visible("That erases the 4 in r3c9, and 2 other marks.")
  tab.click("Keep going")
  expect ["r3c9", "r3c5", "r5c3"].map(cell => marks(tab, cell)) == ["2 7 9", "1 3", "2 3 5 8"]
  expect tally(tab, "hidden_pair") == "1 find"
}
