// How a position that was entered, or reached by Keep going, is scored.
import test_tabs { css, open_tab, wait }
import ../helpers {
  LoneVisit, dots, enter_puzzle, expect_main_button, expect_to_outlast_reload, expect_written,
  give_answer, heading, marks, mix, needs_a_harder_one, one_miss, open_on, open_puzzle_a, outcomes,
  start_drill, tally,
}
import ../rules/helpers as positions { many_ways, puzzle_a, puzzle_b }
import ../visits { Visits }

with test_tabs, Visits = LoneVisit {}

test "an entered puzzle is played to its end, and only its slow find gets a dot" {
  tab = open_puzzle_a()
  wait(20.5s)
  give_answer(tab, 2, "r5c3", "r5c3 r6c3")
  expect heading(tab) == "Hidden pair" and tally(tab, "hidden_pair") == "1 find" and dots(tab) == 1
  tab.click("Keep going")
  expect_written(tab, 0)
  expect marks(tab, "r5c3") == "5 8" and marks(tab, "r6c3") == "5 8"
  wait(61.5s)
  give_answer(tab, 5, "r6c5", "r6c3 r6c4")
  expect heading(tab) == "Naked pair" and outcomes(tab, 3) == "Found slowly"
  expect mix(tab) == "35% 19% 26% 19%" and tally(tab, "naked_pair") == "1 find"
  tab.click("Keep going")
  expect_written(tab, 41)
  expect heading(tab) == "Solved." and tab.texts(css(".digit"))[..9].join("") == "419672358"
}

test "a puzzle with listed marks is played to its end by Enter, and only its own step is a find" {
  tab = open_puzzle_a(erased: "23r5c3 37r6c3")
  expect_written(tab, 16)
  expect marks(tab, "r5c3") == "5 8" and marks(tab, "r6c3") == "5 8"
  expect tab.stored(:local, "progress") == one_miss
  wait(20.5s)
  give_answer(tab, 5, "r6c5", "r6c3 r6c4")
  expect heading(tab) == "Naked pair" and tab.texts(css(".verdict")) == ["Right, in 0:20"]
  expect_main_button(tab, "Keep going")
  tab.press("enter")
  expect_written(tab, 41)
  expect heading(tab) == "Solved."
  expect_main_button(tab, "Next position")
  tab.press("enter")
  expect tally(tab, "naked_pair") == "1 find" and tally(tab, "hidden_pair") == "Not found yet"
  expect heading(tab) == "Which pencil mark can go?" and dots(tab) == 1
  tab.click("Show me")
  expect_main_button(tab, "Next position")
}

test "a step that's still to come is refused, and leaving is then a miss" {
  tab = open_puzzle_a()
  give_answer(tab, 5, "r6c5", "r6c3 r6c4")
  expect tab.count(css(".refusal")) == 1 and marks(tab, "r6c3") == "3 5 7 8"
  tab.click("Leave this puzzle")
  expect outcomes(tab, 4) == "Missed" and mix(tab) == "32% 18% 18% 32%"
  expect heading(tab) == "Which pencil mark can go?" and tab.count(css(".singles")) == 0
}

test "K and N do nothing to an open position, and leaving one is no miss without a struggle" {
  tab = open_on(many_ways)
  tab.click("Show me")
  tab.press("k")
  earlier = tab.screen()
  for key in ["k", "n"] { tab.press(key) }
  expect tab.screen() == earlier
  wait(5m)
  tab.click("Leave this puzzle")
  expect outcomes(tab, 4) == "Not tried yet"
}

test "a newcomer who misses a hard step is still a newcomer" {
  tab = open_tab("/")
  enter_puzzle(tab, puzzle_b)
  expect_written(tab, 19)
  expect tab.count(css(".hint")) == 0
  tab.click("Show me")
  expect heading(tab) == "X-wing" and tab.texts(css(".mark.erased")) == ["5", "5"]
  expect tab.count(css(".mark.erased[y='390']:is([x='90'], [x='270'])")) == 2
  expect dots(tab) == 0 and tab.texts(css(".joins"))[2] == "joins after 9 more finds"
  expect tab.stored(:local, "progress") == `{"records":[]}`
  tab.click("Keep going")
  expect_written(tab, 0)
  expect tab.is_visible(needs_a_harder_one) and tab.count(css(".digit")) == 81 - 31
  expect tab.count(css(".mark")) >= 2 * 31 and not marks(tab, "r7c2").contains("5")
  expect_to_outlast_reload(tab)
  tab.click("Next position")
  expect tab.texts(css(".hint strong")) == ["Naked pair."]
}

test "nor does walking off from a hard step record a miss, whichever way they go" {
  tab = open_tab("/")
  enter_puzzle(tab, puzzle_b)
  tab.click("Hint")
  match each("leave", "drill", "enter") {
    "leave" => tab.click("Leave this puzzle")
    "drill" => start_drill(tab, "Pointing")
    else => enter_puzzle(tab, puzzle_a)
  }

  expect dots(tab) == 0
}

test "a puzzle alone isn't progress, but a helped find in it ends being a newcomer" {
  tab = open_tab("/")
  enter_puzzle(tab, puzzle_b)
  for label in ["Hint", "Patterns"] { tab.click(label) }
  expect tab.is_disabled("Forget my progress")
  tab.click("Practice")
  give_answer(tab, 5, "r7c2", "r6c2 r6c5 r8c2 r8c5")
  expect outcomes(tab, 7) == "Found after a hint or a slip" and dots(tab) == 1
  expect mix(tab) == "18% 18% 18% 18% 27%"
  expect tab.texts(css(".joins"))[0] == "joins after 2 more finds"
  tab.click("Next position")
  expect heading(tab) == "Which pencil mark can go?" and tab.count(css(".hint")) == 0
}

test "two tabs each have their own puzzle, and both add to the progress" {
  (first, second) = (open_puzzle_a(), open_tab("/"))
  enter_puzzle(second, puzzle_b)
  first.click("Show me")
  give_answer(second, 5, "r7c2", "r6c2 r6c5 r8c2 r8c5")
  for tab in [first, second] { tab.click("Keep going") }
  for tab in [first, second] { tab.reload() }
  expect marks(first, "r6c3") == "5 8" and second.is_visible(needs_a_harder_one)
  expect outcomes(second, 4) == "Missed" and tally(first, "x_wing") == "1 find"
}
