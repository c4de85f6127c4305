import test_tabs { BrowserTab, css, open_tab, wait }
import ../helpers {
  LoneVisit, enter_puzzle, expect_main_button, expect_written, give_answer, heading, marks, mix,
  needs_a_harder_one, one_miss, open_on, open_puzzle_a, outcomes, start_drill,
}
import ../rules/helpers as positions { many_ways, puzzle_a, puzzle_b }
import ../visits { Visits }

with test_tabs, Visits = LoneVisit {}

test "keeping going starts with a fresh clock, and no hints or slips" {
  tab = open_on(many_ways, progress: one_miss)
  wait(100s)
  tab.click("Hint")
  give_answer(tab, 9, "r9c4", "r5c4")
  tab.click("Show me")
  tab.press("k")
  expect tab.count(css(".hint, .refusal, .given")) == 0 and tab.is_focused(css("#r5c4"))
  wait(5.5s)
  give_answer(tab, 3, "r4c8", "r4c8 r5c8")
  expect tab.texts(css(".verdict")) == ["Right, in 0:05"]
}

test "K and N do nothing to an open position, and leaving one is no miss without a struggle" {
  tab = open_on(many_ways)
  tab.click("Show me")
  tab.press("k")
  earlier = tab.screen()
  for key in ["k", "n"] { tab.press(key) }
  expect tab.screen() == earlier
  wait(5m)
  tab.click("Leave this puzzle")
  expect outcomes(tab, 4) == "Not tried yet"
}

fn go_to_the_end(tab: BrowserTab) {
  while tab.is_visible("Show me") {
    tab.click("Show me")
    progress = tab.stored(:local, "progress")
    tab.click("Keep going")
    expect tab.stored(:local, "progress") == progress
  }
}

test "a dealt position can be kept going until it's solved, which records nothing" {
  set_time_limit(120s)
  tab = open_tab("/")
  go_to_the_end(tab)
  expect_to_outlast_reload(tab)
  expect heading(tab) == "Solved." and tab.count(css(".digit")) == 81
  expect tab.is_focused("Next position") and not tab.is_visible("Keep going")
  progress = tab.stored(:local, "progress")
  for key in ["h", "c", "k", "n"] { tab.press(key) }
  expect heading(tab) == "Which pencil mark can go?" and tab.stored(:local, "progress") == progress
  expect tab.count(css(".ring, .singles")) == 0
}

fn expect_to_outlast_reload(tab: BrowserTab) {
  earlier =
    (tab.screen(), tab.texts(css(".mark")), tab.count(css(".ring")), tab.stored(:local, "progress"))
  tab.reload()
  expect (
    tab.screen(),
    tab.texts(css(".mark")),
    tab.count(css(".ring")),
    tab.stored(:local, "progress"),
  ) == earlier
}

fn open_studied() -> BrowserTab {
  tab = open_on(many_ways)
  tab.click("Show me")
  tab.click("Keep going")
  tab
}

test "a position that was reached outlasts a reload, open or finished, whichever way is drawn" {
  tab = open_studied()
  tab.click("Hint")
  expect_to_outlast_reload(tab)
  if each(false, true) {
    give_answer(tab, 7, "r9c8", "r2c4 r2c8 r6c4 r6c8")
  } else {
    tab.click("Show me")
  }

  expect_to_outlast_reload(tab)
  tab.click("Naked triple")
  expect_to_outlast_reload(tab)

  // It was a struggle, but it's over, so walking off is no miss.
  progress = tab.stored(:local, "progress")
  start_drill(tab, "Claiming")
  expect tab.stored(:local, "progress") == progress
}

test "a finished position is never opened again, even if it's damaged or couldn't be saved" {
  tab = open_studied()
  digits = tab.texts(css(".digit"))
  is_full = each(false, true)
  tab.set_storage_full(is_full)
  tab.click("Show me")
  if not is_full {
    round = tab.stored(:session, "round") else panic("no round is saved")
    tab.store(:session, "round", round.replace(`"mark":0`, `"mark":-1`), is_heard: false)
  }

  tab.reload()
  expect tab.texts(css(".digit")) != digits and not tab.is_visible("Leave this puzzle")
}

test "a round and progress that an earlier release saved still open" {
  progress = `{"records":[["hidden_pair",{"recent":["helped"],"finds":1}]]}`
  round = `{"position":"MJ96723NQ8bcRdNO1gO5gachdibid63bagh5bch4e7Jfi1gehf92dcgibeaOQ3dc8agidNb6NO`
    + `42839PJ 4r3c5","effort":{"seconds":1,"slips":0,"hints":1},"has_free_hint":false,`
    + `"is_studied":true,"ending":{"was_found":true,"answer":{"pattern":2,"mark":0},`
    + `"shown":{"pattern":4,"mark":0}}}`
  tab = open_tab("/")
  tab.store(:local, "progress", progress)
  tab.store(:session, "round", round, is_heard: false)
  tab.reload()
  expect tab.is_visible("Another way forward") and heading(tab) == "X-wing"
  expect tab.is_visible("That erases the 4 in r3c9, and 2 other marks.")
  tab.click("Keep going")
  expect ["r3c9", "r3c5", "r5c3"].map(cell => marks(tab, cell)) == ["2 7 9", "1 3", "2 3 5 8"]
  expect tally(tab, "hidden_pair") == "1 find"
}

fn tally(tab: BrowserTab, technique: Str) -> Text {
  tab.click("Patterns")
  said = tab.texts(css("#lesson-{technique} .tally"))[0]
  tab.click("Practice")
  said
}

fn dots(tab: BrowserTab) -> Int { tab.count(css(".dot[data-tip]")) }

test "an entered puzzle is played to its end, and only its slow find gets a dot" {
  tab = open_puzzle_a()
  wait(20.5s)
  give_answer(tab, 2, "r5c3", "r5c3 r6c3")
  expect heading(tab) == "Hidden pair" and tally(tab, "hidden_pair") == "1 find" and dots(tab) == 1
  tab.click("Keep going")
  expect_written(tab, 0)
  expect marks(tab, "r5c3") == "5 8" and marks(tab, "r6c3") == "5 8"
  wait(61.5s)
  give_answer(tab, 5, "r6c5", "r6c3 r6c4")
  expect heading(tab) == "Naked pair" and outcomes(tab, 3) == "Found slowly"
  expect mix(tab) == "35% 19% 26% 19%" and tally(tab, "naked_pair") == "1 find"
  tab.click("Keep going")
  expect_written(tab, 41)
  expect heading(tab) == "Solved." and tab.texts(css(".digit"))[..9].join("") == "419672358"
}

test "a step that's still to come is refused, and leaving is then a miss" {
  tab = open_puzzle_a()
  give_answer(tab, 5, "r6c5", "r6c3 r6c4")
  expect tab.count(css(".refusal")) == 1 and marks(tab, "r6c3") == "3 5 7 8"
  tab.click("Leave this puzzle")
  expect outcomes(tab, 4) == "Missed" and mix(tab) == "32% 18% 18% 32%"
  expect heading(tab) == "Which pencil mark can go?" and tab.count(css(".singles")) == 0
}

test "keeping going erases the marks of the argument that's drawn" {
  set_time_limit(120s)
  tab = open_puzzle_a()
  give_answer(tab, 2, "r5c3", "r5c3 r6c3")
  tab.reload()
  expect tally(tab, "hidden_pair") == "1 find"
  tab.click("Keep going")
  tab.reload()
  expect marks(tab, "r6c3") == "5 8"
  struck = ["r3c5", "r3c9", "r6c9", "r8c5"]
  expect struck.all(cell => marks(tab, cell).contains("4"))
  marked = tab.count(css(".mark"))
  wait(20.5s)
  give_answer(tab, 4, "r3c5", "r2c5 r2c9 r7c5 r7c9")
  expect heading(tab) == "X-wing" and dots(tab) == 1 and mix(tab) == "31% 17% 17% 17% 17%"
  if each(false, true) {
    tab.click("Naked pair")
    tab.press("k")
    expect_written(tab, 41)
    expect heading(tab) == "Solved."
  } else {
    tab.click("Keep going")
    expect_written(tab, 0)
    expect not struck.any(cell => marks(tab, cell).contains("4"))
    expect tab.count(css(".mark")) == marked - 4
  }
}

test "a newcomer who misses a hard step is still a newcomer" {
  tab = open_tab("/")
  enter_puzzle(tab, puzzle_b)
  expect_written(tab, 19)
  expect tab.count(css(".hint")) == 0
  tab.click("Show me")
  expect heading(tab) == "X-wing" and tab.texts(css(".mark.erased")) == ["5", "5"]
  expect tab.count(css(".mark.erased[y='390']:is([x='90'], [x='270'])")) == 2
  expect dots(tab) == 0 and tab.texts(css(".joins"))[2] == "joins after 9 more finds"
  expect tab.stored(:local, "progress") == `{"records":[]}`
  tab.click("Keep going")
  expect_written(tab, 0)
  expect tab.is_visible(needs_a_harder_one) and tab.count(css(".digit")) == 81 - 31
  expect tab.count(css(".mark")) >= 2 * 31 and not marks(tab, "r7c2").contains("5")
  expect_to_outlast_reload(tab)
  tab.click("Next position")
  expect tab.texts(css(".hint strong")) == ["Naked pair."]
}

test "nor does walking off from a hard step record a miss, whichever way they go" {
  tab = open_tab("/")
  enter_puzzle(tab, puzzle_b)
  tab.click("Hint")
  match each("leave", "drill", "enter") {
    "leave" => tab.click("Leave this puzzle")
    "drill" => start_drill(tab, "Pointing")
    else => enter_puzzle(tab, puzzle_a)
  }

  expect dots(tab) == 0
}

test "a puzzle alone isn't progress, but a helped find in it ends being a newcomer" {
  tab = open_tab("/")
  enter_puzzle(tab, puzzle_b)
  for label in ["Hint", "Patterns"] { tab.click(label) }
  expect tab.is_disabled("Forget my progress")
  tab.click("Practice")
  give_answer(tab, 5, "r7c2", "r6c2 r6c5 r8c2 r8c5")
  expect outcomes(tab, 7) == "Found after a hint or a slip" and dots(tab) == 1
  expect mix(tab) == "18% 18% 18% 18% 27%"
  expect tab.texts(css(".joins"))[0] == "joins after 2 more finds"
  tab.click("Next position")
  expect heading(tab) == "Which pencil mark can go?" and tab.count(css(".hint")) == 0
}

test "two tabs each have their own puzzle, and both add to the progress" {
  (first, second) = (open_puzzle_a(), open_tab("/"))
  enter_puzzle(second, puzzle_b)
  first.click("Show me")
  give_answer(second, 5, "r7c2", "r6c2 r6c5 r8c2 r8c5")
  for tab in [first, second] { tab.click("Keep going") }
  for tab in [first, second] { tab.reload() }
  expect marks(first, "r6c3") == "5 8" and second.is_visible(needs_a_harder_one)
  expect outcomes(second, 4) == "Missed" and tally(first, "x_wing") == "1 find"
}

test "Keep going is the main button after a step that was entered or reached, and only then" {
  tab = if each(false, true) { open_puzzle_a() } else { open_studied() }
  tab.click("Show me")
  expect_main_button(tab, "Keep going")
  tab.reload()
  expect_main_button(tab, "Keep going")
  tab.press("enter")
  expect tab.is_visible("Leave this puzzle") and tab.is_focused(css(".cell[tabindex='0']"))
  tab.click("Leave this puzzle")
  tab.click("Show me")
  expect_main_button(tab, "Next position")
}

test "both buttons keep their places, whichever is the main one" {
  tab = open_tab("/")
  tab.resize(1280, 800)
  lefts = [false, true].map(is_entered => {
    if is_entered { enter_puzzle(tab, puzzle_a) }
    tab.click("Show me")
    (tab.bounding_box("Next position").x, tab.bounding_box("Keep going").x)
  })

  expect lefts[0].0 < lefts[0].1 and lefts[0] == lefts[1]
}

test "a puzzle with listed marks is played to its end by Enter, and only its own step is a find" {
  tab = open_puzzle_a(erased: "23r5c3 37r6c3")
  expect_written(tab, 16)
  expect marks(tab, "r5c3") == "5 8" and marks(tab, "r6c3") == "5 8"
  expect tab.stored(:local, "progress") == one_miss
  wait(20.5s)
  give_answer(tab, 5, "r6c5", "r6c3 r6c4")
  expect heading(tab) == "Naked pair" and tab.texts(css(".verdict")) == ["Right, in 0:20"]
  expect_main_button(tab, "Keep going")
  tab.press("enter")
  expect_written(tab, 41)
  expect heading(tab) == "Solved."
  expect_main_button(tab, "Next position")
  tab.press("enter")
  expect tally(tab, "naked_pair") == "1 find" and tally(tab, "hidden_pair") == "Not found yet"
  expect heading(tab) == "Which pencil mark can go?" and dots(tab) == 1
  tab.click("Show me")
  expect_main_button(tab, "Next position")
}
