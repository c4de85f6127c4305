import test_tabs { css }
import ../helpers { LoneVisit, fill_in, heading, one_quick_dot, open_on, outcomes }
import ../rules/helpers as positions { many_ways }
import ../visits { Visits }

with test_tabs, Visits = LoneVisit {}

test "an exercise can be played with the keys alone" {
  tab = open_on(many_ways)
  tab.focus(css(".cell[tabindex='0']"))
  for key in "left down down down down down".words() { tab.press(key) }
  expect tab.is_focused(css("#r9c4"))
  for key in "9 up up up space up space".words() { tab.press(key) }
  expect tab.texts(css(".given")) == ["the 9 in r9c4", "r6c4 and r5c4"]
  tab.press("c")
  expect heading(tab) == "Pointing" and tab.is_focused("Next position")
  tab.press("n")
  expect heading(tab) == "Which pencil mark can go?" and tab.is_focused(css("#r5c4"))
}

test "a digit that isn't marked in the cell does nothing" {
  tab = open_on(many_ways)
  tab.press_in(css("#r9c4"), "5")
  expect tab.count(css(".given")) == 0
  tab.press("4")
  expect tab.texts(css(".given")) == ["the 4 in r9c4"]
}

test "the browser's own shortcuts choose no mark and take no hint" {
  tab = open_on(many_ways)
  for key in ["ctrl+4", "alt+4", "meta+4", "ctrl+h"] { tab.press_in(css("#r9c4"), key) }
  expect tab.count(css(".given")) == 0 and tab.is_enabled("Hint")
}

test "the focus goes back to the grid after a mark's button is pressed" {
  tab = open_on(many_ways)
  fill_in(tab, 9, "r9c4", "")
  expect tab.is_focused(css("#r9c4"))
}

test "the shortcuts hint, clear and check, but don't skip an open exercise" {
  tab = open_on(many_ways)
  fill_in(tab, 9, "r9c4", "r1c2")
  for key in "h escape n".words() { tab.press(key) }
  expect tab.is_visible("Look at the 9s in box 5.") and tab.count(css(".given")) == 0
  fill_in(tab, 9, "r9c4", "r5c4 r6c4")
  tab.press("c")
  expect heading(tab) == "Pointing"
}

test "Enter taps cells and takes them back, and C checks" {
  tab = open_on(many_ways, progress: one_quick_dot)
  tab.press_in(css("#r9c4"), "9")
  tab.press_in(css("#r5c4"), "enter")
  tab.press_in(css("#r6c4"), "enter")
  expect tab.texts(css(".given")) == ["the 9 in r9c4", "r5c4 and r6c4"]
  expect tab.count(css(".refusal")) == 0
  tab.press("enter")
  expect tab.texts(css(".given")) == ["the 9 in r9c4", "r5c4"]
  tab.press("enter")
  tab.press("c")
  expect heading(tab) == "Pointing" and outcomes(tab, 1) == "Found quickly, Found quickly"
}

test "on a cell, Enter does just what Space does, at any stage of an answer" {
  set_time_limit(120s)
  earlier_keys = each("", "left", "9 up up up", "9 up up up space up", "9 up up up space c")
  screens = ["enter", "space"].map(key => {
    tab = open_on(many_ways)
    tab.focus(css("#r9c4"))
    for earlier in earlier_keys.words() { tab.press(earlier) }
    tab.press(key)
    (tab.screen(), tab.stored(:session, "round"))
  })

  expect screens[0] == screens[1]
}

test "no key but C costs a slip" {
  set_time_limit(120s)
  tab = open_on(many_ways)
  others =
    "a b d e f g h i j k l m n o p q r s t u v w x y z 0 1 2 3 4 5 6 7 8 9 enter shift+enter "
      + "ctrl+c meta+c space tab backspace delete up down left right home end pageup pagedown escape"
  for key in others.words() {
    if tab.is_disabled("Check") {
      tab.click("Clear")
      fill_in(tab, 9, "r9c4", "r1c2")
    }

    tab.press_in(css("#r1c2"), key)
    expect tab.stored(:session, "round")?.contains(`"slips":0`) == true
  }

  fill_in(tab, 9, "r9c4", "r1c2")
  tab.press("c")
  expect tab.stored(:session, "round")?.contains(`"slips":1`) == true
}

test "Page Up and Page Down move by a box, Home and End along the row, and none leaves the grid" {
  tab = open_on(many_ways)
  tab.focus(css("#r5c5"))
  cells = "r2c5 r1c5 r1c9 r1c9 r4c9 r4c1".words().list()
  for at, key in "pageup pageup end right pagedown home".words().list() {
    tab.press(key)
    expect tab.is_focused(css("#{cells[at]}"))
  }
}
