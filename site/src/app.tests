import test_tabs { css, open_tab }
import ./drawing/layout { center_of }
import ./helpers {
  LoneVisit, enter_puzzle, expect_written, fill_in, give_answer, heading, marks, open_on, tap_cells,
}
import ./rules/geometry { all_cells }
import ./rules/helpers as positions { exercise_of, hidden_eight_nine, many_ways, puzzle_a }
import ./visits { Visits }

with test_tabs, Visits = LoneVisit {}

test "the page opens on a grid that's partly solved and penciled in" {
  tab = open_tab("/")
  expect 36 <= tab.count(css(".digit")) <= 54
  expect tab.count(css(".mark")) >= 2 * (81 - tab.count(css(".digit")))
}

test "the grid shows the position's digits and marks, and not its answers" {
  tab = open_on(hidden_eight_nine)
  expect tab.texts(css(".printed")).join("") == "7296325842616538743897224318"
  expect tab.texts(css(".written")).join("") == "188737949246119"
  expect tab.texts(css(".mark"))[..8].join("") == "45453469"
  expect tab.name_of(css("#r8c1")) == "r8c1, marked 4 5 6 8 9"
  expect tab.name_of(css("#r8c4")) == "r8c4, filled with 7"
}

test "every empty cell shows all of its marks, and so its true digit" {
  tab = open_on(many_ways)
  exercise = exercise_of(many_ways)
  for cell in all_cells() {
    if exercise.grid.digit_at(cell) is not none { continue }
    center = center_of(cell)
    (xs, ys) = (keypad_lines("x", center.x), keypad_lines("y", center.y))
    shown = tab.texts(css(".mark:is({xs}):is({ys})"))
    expect shown == exercise.grid.marks_at(cell).map(digit => "{digit}")
    expect shown.has("{exercise.position.solution.at(cell)}")
  }
}

// Selects what lies on any of the three lines that a cell's marks are set on.
fn keypad_lines(axis: Str, middle: F64) -> Text {
  [-18.0, 0.0, 18.0].map(offset => "[{axis}='{(middle + offset).to_fixed(0)}']").join(", ")
}

test "a mark and the cells that justify it are accepted" {
  tab = open_on(many_ways)
  fill_in(tab, 9, "r9c4", "r5c4 r6c4")
  expect tab.texts(css(".given")) == ["the 9 in r9c4", "r5c4 and r6c4"]
  expect tab.count(css(".tint.reason")) == 2 and tab.count(css(".strike")) == 1
  tab.click("Check")
  expect heading(tab) == "Pointing"
}

test "so is a technique other than the one intended" {
  tab = open_on(many_ways)
  give_answer(tab, 7, "r1c4", "r2c4 r2c8 r6c4 r6c8")
  expect heading(tab) == "X-wing"
}

test "the cells can come first, and the mark can be chosen from its cell's buttons" {
  tab = open_on(hidden_eight_nine)
  tab.click("Because of")
  tap_cells(tab, "r8c1 r8c3")
  expect tab.is_disabled("Check")
  tab.click("Erase")
  tap_cells(tab, "r8c3")
  expect tab.texts(css(".picker button")) == ["1", "4", "5", "8", "9"]
  tab.click("Erase 5")
  tab.click("Check")
  expect heading(tab) == "Hidden pair"
}

test "a mouse can choose a mark directly, and after that its clicks are for cells" {
  tab = open_on(many_ways)
  tab.click(css("#r9c4 .digit-9"))
  tab.click(css("#r5c4 .digit-2"))
  tab.click(css("#r6c4"))
  expect tab.texts(css(".given")) == ["the 9 in r9c4", "r5c4 and r6c4"]
}

test "README.md's first puzzle plays as it's shown there" {
  tab = open_tab("/")
  enter_puzzle(tab, puzzle_a)
  expect_written(tab, 16)
  for target in ["#r5c3 .digit-2", "#r5c3", "#r6c3"] { tab.click(css(target)) }
  tab.click("Check")
  expect heading(tab) == "Hidden pair"
  tab.click("Keep going")
  expect marks(tab, "r5c3") == "5 8" and marks(tab, "r6c3") == "5 8"
  for target in ["#r6c5 .digit-5", "#r6c3", "#r6c4"] { tab.click(css(target)) }
  tab.click("Check")
  expect heading(tab) == "Naked pair"
  tab.click("Keep going")
  expect_written(tab, 41)
  expect heading(tab) == "Solved."
}

test "a finger that lands on a mark opens its cell instead" {
  tab = open_on(many_ways)
  tab.tap(css("#r9c4 .digit-9"))
  expect tab.texts(css(".picker button")) == ["3", "4", "7", "8", "9"]
  expect tab.count(css(".strike")) == 0
}

test "a second tap closes a cell's buttons" {
  tab = open_on(many_ways)
  tap_cells(tab, "r9c4")
  expect tab.count(css(".picker")) == 1
  tap_cells(tab, "r9c4")
  expect tab.count(css(".picker")) == 0
}

test "a wrong answer is explained, can't be checked twice, and can be mended" {
  tab = open_on(many_ways)
  give_answer(tab, 9, "r9c4", "r5c4 r6c4 r1c2")
  expect tab.has_text(
    css(".refusal"),
    "the 9 in r9c4 among those cells, but they aren't all part of it",
  )
  expect tab.is_disabled("Check")
  tap_cells(tab, "r1c2")
  expect tab.count(css(".refusal")) == 0
  tab.click("Check")
  expect heading(tab) == "Pointing"
}

test "each kind of wrong answer gets its own advice" {
  (digit, cell, reason, advice) = each(
    (9, "r6c4", "r5c4", "Nothing can erase the 9 in r6c4, because it's that cell's true answer."),
    (7, "r9c4", "r5c4 r6c4", "Well spotted: Pointing. But those cells erase a different mark"),
    (9, "r9c4", "r5c4", "it takes more cells than those."),
    (9, "r9c4", "r5c4 r1c2", "does erase the 9 in r9c4, but not from those cells."),
    (3, "r1c2", "r1c3 r3c1", "None of the nine patterns erases the 3 in r1c2 here."),
  )

  tab = open_on(many_ways)
  give_answer(tab, digit, cell, reason)
  expect tab.has_text(css(".refusal"), advice)
}

test "a filled cell can't be a reason, and the mark's own cell isn't enough of one" {
  tab = open_on(many_ways)
  fill_in(tab, 9, "r9c4", "r1c1 r9c4")
  expect tab.texts(css(".given")) == ["the 9 in r9c4", "r9c4"]
  expect tab.is_disabled("Check")
}

test "Clear takes back the whole answer" {
  tab = open_on(many_ways)
  fill_in(tab, 9, "r9c4", "r5c4")
  tab.click("Clear")
  expect tab.count(css(".given, .tint, .strike")) == 0
  expect tab.attribute("Erase", "aria-pressed") == "true"
}

test "Show me draws the easiest way, and the next position starts afresh" {
  tab = open_on(many_ways)
  tab.click("Hint")
  give_answer(tab, 9, "r9c4", "r1c2")
  tab.click("Show me")
  expect heading(tab) == "Pointing" and tab.is_visible("Here's the easiest way")
  tab.click("Next position")
  expect heading(tab) == "Which pencil mark can go?"
  expect tab.count(css(".hint, .refusal, .given, .strike, .strand")) == 0
}

test "afterward, each technique that would have worked can be looked at" {
  tab = open_on(many_ways)
  give_answer(tab, 7, "r9c8", "r2c4 r2c8 r6c4 r6c8")
  expect tab.texts(css(".ways button"))
    == ["Pointing", "Claiming", "Hidden pair", "Naked triple", "X-wing", "Swordfish"]
  tab.click("Hidden pair")
  expect heading(tab) == "Hidden pair" and tab.is_visible("Another way forward")
  expect tab.has_text(css(".explanation"), "the digits 2 and 5 only fit in r4c8 and r5c8")
  tab.click("X-wing")
  expect tab.has_text(css(".conclusion"), "the 7 in r9c8") and tab.count(css(".verdict.found")) == 1
}

test "a digit is highlighted by its button, or by a cell that's filled with it" {
  tab = open_on(many_ways)
  tab.click("Highlight 5")
  expect tab.count(css(".glow.faint")) == 7
  expect tab.count(css(".glow:not(.faint)")) == 4
    and tab.count(css(".glow[cx='450'][cy='210']")) == 1
  tap_cells(tab, "r1c1")
  expect tab.attribute("Highlight 1", "aria-pressed") == "true"
  expect tab.count(css(".glow.faint")) == 9 and tab.count(css(".glow")) == 9
  tab.click("Highlight 1")
  expect tab.count(css(".glow")) == 0
}

test "the page fits a small phone" {
  tab = open_on(many_ways)
  tab.resize(320, 640)
  tap_cells(tab, "r9c4")
  expect not tab.overflows_horizontally(css("html"))
  tab.click("Show me")
  expect not tab.overflows_horizontally(css("html"))
  tab.click("Patterns")
  expect not tab.overflows_horizontally(css("html"))
}

test "each mark's target lies over the digit that's drawn for it" {
  tab = open_on(many_ways)
  drawn = tab.bounding_boxes(css(".mark"))
  targets = tab.bounding_boxes(css(".target"))
  expect drawn.size == targets.size
  for at, digit in drawn {
    target = targets[at]
    expect (digit.x + digit.width / 2.0 - target.x - target.width / 2.0).abs() < 2.0
    expect (digit.y + digit.height / 2.0 - target.y - target.height / 2.0).abs() < 2.0
  }
}

test "the page survives being used at random" {
  set_time_limit(120s)
  open_tab("/").run_random_steps(80)
}
