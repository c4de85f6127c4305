// A double click or a held key does no more than one press.
import test_tabs { css, open_tab }
import ../helpers {
  LoneVisit, enter_puzzle, expect_main_button, fill_in, heading, hold_enter_on, needs_a_harder_one,
  one_quick_dot, open_on, open_puzzle_a, outcomes, use_real_layout,
}
import ../rules/helpers as positions { many_ways, puzzle_b }
import ../visits { Visits }

with test_tabs, Visits = LoneVisit {}

// One panel replaces the other under the pointer, so a second click may land on something new.
test "a double click on Show me or Next position does just the one thing" {
  tab = open_on(many_ways)
  use_real_layout(tab)
  tab.double_click("Show me")
  expect heading(tab) == "Pointing" and outcomes(tab, 1) == "Missed"
  tab.double_click("Next position")
  expect heading(tab) == "Which pencil mark can go?" and tab.count(css(".hint")) == 0
}

test "a double click on Check doesn't skip the explanation" {
  tab = open_on(many_ways)
  fill_in(tab, 7, "r9c8", "r2c4 r2c8 r6c4 r6c8")
  use_real_layout(tab)
  tab.double_click("Check")
  expect heading(tab) == "X-wing" and outcomes(tab, 7) == "Found quickly"
}

test "holding Enter down on Check doesn't skip it either" {
  tab = open_on(many_ways)
  fill_in(tab, 9, "r9c4", "r5c4 r6c4")
  hold_enter_on(tab, "Check")
  expect heading(tab) == "Pointing"
}

test "holding Enter down on Check doesn't go on to keep going" {
  tab = open_puzzle_a()
  fill_in(tab, 2, "r5c3", "r5c3 r6c3")
  use_real_layout(tab)
  hold_enter_on(tab, "Check")
  expect heading(tab) == "Hidden pair"
  expect_main_button(tab, "Keep going")
}

test "neither a double click nor a held Enter on Keep going skips the ending" {
  tab = open_tab("/")
  enter_puzzle(tab, puzzle_b)
  tab.click("Show me")
  use_real_layout(tab)
  if each(false, true) { tab.double_click("Keep going") } else { hold_enter_on(tab, "Keep going") }

  expect tab.is_visible(needs_a_harder_one)
}

test "holding Enter on a cell taps it, and doesn't go on to check half an answer" {
  tab = open_on(many_ways)
  tab.press_in(css("#r9c4"), "9")
  hold_enter_on(tab, css("#r5c4"))
  expect tab.texts(css(".given")) == ["the 9 in r9c4", "r5c4"]
  expect tab.count(css(".refusal")) == 0
  tab.press("c")
  expect tab.count(css(".refusal")) == 1
}

test "apart from moving, a key that's held does no more than when it went down" {
  set_time_limit(120s)
  key = each("enter", "space", "7", "c", "h", "k", "n", "escape")
  earlier_keys = each("", "9 up up up", "9 up up up space up", "9 up up up space up space c")

  // This player isn't a newcomer, so there's a second hint that a repeat could take.
  tab = open_on(many_ways, progress: one_quick_dot)
  tab.focus(css("#r9c4"))
  for earlier in earlier_keys.words() { tab.press(earlier) }
  tab.key_down(key)
  (screen, round) = (tab.screen(), tab.stored(:session, "round"))
  tab.key_repeat(key)
  expect tab.screen() == screen and tab.stored(:session, "round") == round
}
