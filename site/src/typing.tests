import random
import test_tabs { BrowserTab, css, open_tab }
import ./helpers {
  LoneVisit, enter_puzzle, forget_progress, list_box, one_miss, open_on, open_puzzle_a, start_drill,
}
import ./rules/helpers as positions { many_ways, puzzle_a, puzzle_b }
import ./visits { Visits }

with test_tabs, Visits = LoneVisit {}

const offer = "Bring back what I typed"

fn boxes(tab: BrowserTab) -> (Text, Text) { (tab.value("Puzzle"), tab.value(list_box)) }

// What the open box offers to bring back, which is left in it.
fn brought_back(tab: BrowserTab) -> (Text, Text)? {
  expect boxes(tab) == ("", "")
  if not tab.is_visible(offer) { return none }
  tab.click(offer)
  expect not tab.is_visible(offer) and tab.is_focused("Puzzle")
  boxes(tab)
}

test "however the box closes, what it last closed with can be brought back, until it's forgotten" {
  set_time_limit(120s)
  var rng = random.new(each(0..3))
  tab = open_on(many_ways, progress: one_miss)
  var last_typed: (Text, Text)? = none
  for _ in 0..12 {
    tab.click("Enter a puzzle")
    earlier = tab.stored(:session, "round")
    expect brought_back(tab) == last_typed and tab.stored(:session, "round") == earlier

    text = Text(["", "", " ", "é\n1", puzzle_a][rng.below(5)])
    list = Text(["", "", "4r3c5", "x"][rng.below(4)])
    tab.type("Puzzle", "")
    tab.paste("Puzzle", text)
    tab.type(list_box, list)
    expect tab.is_visible(offer) == (last_typed is not none and text + list == "")

    if rng.chance(0.5) { tab.click("Start") }
    if tab.is_visible("Cancel") {
      if rng.chance(0.5) { tab.click("Cancel") } else { tab.press("escape") }
    }

    if text + list != "" { last_typed = (text, list) }
    match rng.below(5) {
      0 => start_drill(tab, "Claiming")
      1 => {
        tab.store(:local, "progress", one_miss)
        forget_progress(tab)
        last_typed = none
      }
      else => {}
    }
  }
}

test "bringing the texts back ends a refusal of the empty boxes" {
  tab = open_puzzle_a(erased: "4r3c5")
  for label in ["Enter a puzzle", "Start"] { tab.click(label) }
  expect tab.is_visible("That has 0 cells, and a puzzle needs 81.")
  expect brought_back(tab) == (Text(puzzle_a), Text("4r3c5")) and tab.count(css(".problem")) == 0
}

test "each tab has its own texts to bring back, whatever another tab types or forgets" {
  (tab, other) = (open_puzzle_a(erased: "4r3c5"), open_tab("/"))
  other.click("Enter a puzzle")
  expect brought_back(other) is none
  other.type("Puzzle", "123")
  other.click("Cancel")
  forget_progress(other)
  tab.click("Enter a puzzle")
  expect brought_back(tab) == (Text(puzzle_a), Text("4r3c5"))
}

test "if storage is full, the latest texts still come back, and older ones never do" {
  tab = open_puzzle_a(erased: "4r3c5")
  tab.set_storage_full(true)
  enter_puzzle(tab, puzzle_b)
  tab.click("Enter a puzzle")
  expect brought_back(tab) == (Text(puzzle_b), Text(""))
  tab.reload()
  tab.click("Enter a puzzle")
  expect brought_back(tab) is none
}

test "a tap outside doesn't close the box, and after a reload its texts can be brought back" {
  tab = open_tab("/")
  tab.resize(1280, 800)
  tab.click("Enter a puzzle")
  tab.type("Puzzle", puzzle_a[..60])
  tab.type(list_box, "4r3c5")
  tab.point_at(css("#entry"), -100.0, 0.0)
  tab.pointer_down()
  tab.pointer_up()
  expect boxes(tab) == (Text(puzzle_a[..60]), Text("4r3c5"))
  tab.reload()
  expect not tab.is_visible("Start")
  tab.click("Enter a puzzle")
  expect brought_back(tab) == (Text(puzzle_a[..60]), Text("4r3c5"))
}
