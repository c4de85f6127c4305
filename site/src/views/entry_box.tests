import test_tabs { css, open_tab, wait }
import ../helpers {
  LoneVisit, enter_puzzle, expect_written, give_answer, heading, list_box, marks,
  needs_a_harder_one, one_miss, open_on, open_puzzle_a, outcomes, start_drill,
}
import ../rules/helpers as positions { many_ways, puzzle_a, puzzle_b }
import ../visits { Visits }

with test_tabs, Visits = LoneVisit {}

test "a puzzle starts as it was typed, on one line or on nine, with its singles written" {
  lines = List.filled_by(9, row => {
    List.filled_by(3, box => Text(puzzle_a[row * 9 + box * 3..row * 9 + box * 3 + 3])).join(" | ")
  })

  tab = open_on(many_ways, progress: one_miss)
  enter_puzzle(tab, each(Text(puzzle_a), lines.join("\n").replace(".", "0")))
  expect_written(tab, 16)
  expect marks(tab, "r5c3") == "2 3 5 8" and tab.is_focused(css("#r5c5"))
  expect tab.texts(css(".printed")).join("") == puzzle_a.replace(".", "")
}

test "the preview follows the typing" {
  tab = open_tab("/")
  tab.click("Enter a puzzle")
  expect tab.is_focused("Puzzle") and tab.count(css(".preview .digit")) == 0
  tab.type("Puzzle", "1.. | 000 | x..\n.7")
  expect tab.texts(css(".preview .digit")) == ["1", "7"]
  expect tab.texts(css(".preview .digit[x='90'][y='90']")) == ["7"]
  tab.type("Puzzle", "5".repeat(90))
  expect tab.count(css(".preview .digit")) == 81
}

test "an accepted puzzle ends a drill, and the open position is a miss only after a struggle" {
  has_struggled = each(false, true)
  tab = open_tab("/")
  start_drill(tab, "Swordfish")
  if has_struggled { tab.click("Hint") }
  enter_puzzle(tab, puzzle_a)
  expect tab.count(css(".drill, .hint")) == 0
  expect tab.count(css(".dot.missed")) == if has_struggled { 1 } else { 0 }
  if has_struggled { expect outcomes(tab, 9) == "Missed" }
}

test "sparse puzzles that are hard on a search are refused" {
  (text, said) = each(
    (
      ".....5.8....6.1.43..........1.5........1.6...3.......553.....61........4.........",
      "no solution",
    ),
    (
      ".....6....59.....82....8....45........3........6..3.54...325..6..................",
      "more than one solution",
    ),
  )

  tab = open_on(many_ways, progress: one_miss)
  enter_puzzle(tab, text)
  expect tab.is_visible("That puzzle has {said}.") and tab.stored(:local, "progress") == one_miss
}

test "a puzzle may end at once, which records nothing and outlasts a reload" {
  (text, written, said) = each(
    (
      "..............3.85..1.2.......5.7.....4...1...9.......5......73..2.1........4...9",
      64,
      "Solved.",
    ),
    (
      "8..........36......7..9.2...5...7.......457.....1...3...1....68..85...1..9....4..",
      0,
      needs_a_harder_one,
    ),
  )

  tab = open_on(many_ways, progress: one_miss)
  enter_puzzle(tab, text)
  for _ in 0..2 {
    expect_written(tab, written)
    expect tab.is_visible(said) and tab.is_focused("Next position")
    tab.reload()
  }

  tab.click("Next position")
  expect heading(tab) == "Which pencil mark can go?" and tab.stored(:local, "progress") == one_miss
}

test "a mark that's listed twice, or that wouldn't be penciled in, is no mistake" {
  tab = open_puzzle_a(erased: "2r5c3,2R5C3, 9r5c3 1r1c3")
  expect_written(tab, 16)
  expect tab.name_of(css("#r1c3")) == "r1c3, filled with 9"
  expect marks(tab, "r5c3") == "3 5 8" and marks(tab, "r6c3") == "3 5 7 8"
  tab.click("Hint")
  expect tab.texts(css(".hint strong")) == ["Hidden pair."]
}

test "a list of only commas and spaces leaves every mark" {
  expect marks(open_puzzle_a(erased: " , ,, "), "r5c3") == "2 3 5 8"
}

test "a listed mark doesn't come back, through a reload or Keep going" {
  tab = open_puzzle_a(erased: "4r3c5")
  tab.reload()
  expect marks(tab, "r3c5") == "1 3"
  give_answer(tab, 2, "r5c3", "r5c3 r6c3")
  tab.click("Keep going")
  tab.reload()
  expect marks(tab, "r3c5") == "1 3" and marks(tab, "r5c3") == "5 8"
}

test "nor does it if storage was too full to save it over the same puzzle" {
  tab = open_puzzle_a()
  tab.set_storage_full(true)
  enter_puzzle(tab, puzzle_a, erased: "4r3c5")
  expect marks(tab, "r3c5") == "1 3" and tab.is_visible("Leave this puzzle")
  tab.reload()
  expect not tab.is_visible("Leave this puzzle")
}

test "a list may leave only singles, which earns nothing" {
  tab = open_puzzle_a(erased: "5r6c5")
  expect_written(tab, 57)
  expect heading(tab) == "Solved." and tab.texts(css(".digit"))[..9].join("") == "419672358"
  expect tab.stored(:local, "progress") == one_miss and tab.is_focused("Next position")
}

test "a list needs no argument from the nine, and both boxes start empty each time" {
  tab = open_on(many_ways, progress: one_miss)
  enter_puzzle(tab, puzzle_b, erased: "5r7c2 5r7c5")
  expect_written(tab, 19)
  expect tab.is_visible(needs_a_harder_one) and tab.count(css(".digit")) == 81 - 31
  tab.click("Enter a puzzle")
  expect tab.value("Puzzle") == "" and tab.value(list_box) == ""
  expect tab.has_text(css(".entry"), "23r5c3")
  tab.click("Cancel")
  enter_puzzle(tab, puzzle_b, erased: "2r1c3")
  expect_written(tab, 50)
  expect heading(tab) == "Solved." and tab.stored(:local, "progress") == one_miss
}

test "a refusal keeps both texts, goes once either is edited, and changes nothing else" {
  set_time_limit(120s)
  tab = open_on(many_ways, progress: one_miss)
  start_drill(tab, "Claiming")
  tab.click("Hint")
  wait(7.5s)
  earlier = (tab.screen(), tab.stored(:session, "round"), tab.stored(:local, "progress"))
  tab.click("Enter a puzzle")
  form = "isn't digits and then a cell, as in 23r5c3."
  refusals: List<(Text, Str, Text)> = [
    ("x" + puzzle_a[1..], "", "A puzzle can't have “x”. Use 1 to 9, and 0 or a dot."),
    (puzzle_a[..80], "", "That has 80 cells, and a puzzle needs 81."),
    ("9" + puzzle_a[1..], "", "The digit 9 is repeated, in r1c1 and r1c3."),
    (".4" + puzzle_a[2..], "", "That puzzle has no solution."),
    (".".repeat(81), "", "That puzzle has more than one solution."),
    (puzzle_a, "2r5c3 r6c3 x", "“r6c3” {form}"),
    (puzzle_a, "0r5c3", "“0r5c3” {form}"),
    (puzzle_a, "2r5c10", "“2r5c10” {form}"),
    (puzzle_a, "2r5c33r6c3", "“2r5c33r6c3” {form}"),
    (
      puzzle_a,
      "2r5c3 4r1c1",
      "You can't erase the 4 in r1c1, because it's that cell's true answer.",
    ),
    (puzzle_a[..80], "x", "That has 80 cells, and a puzzle needs 81."),
  ]

  for (text, list, said) in refusals {
    for (box, typed) in [(list_box, list), ("Puzzle", text[..])] {
      if typed.is_empty() { continue }
      tab.type(box, typed)
      expect tab.count(css(".problem, [aria-invalid='true']")) == 0
      tab.click("Start")
    }

    expect tab.texts(css(".problem")) == [said]
    expect tab.value("Puzzle") == text and tab.value(list_box) == list
    expect tab.count(css("[aria-invalid='true']")) == 1
    expect tab.attribute(if text == puzzle_a { list_box } else { "Puzzle" }, "aria-invalid")
      == "true"
    wait(1m)
  }

  tab.click("Cancel")
  expect (tab.screen(), tab.stored(:session, "round"), tab.stored(:local, "progress")) == earlier
}

test "a refused word that looks right is told by its first character beyond ASCII" {
  (word, number) = each(("2r5c3\u{200b}", "U+200B"), ("2r5\u{441}3", "U+0441"))
  expect open_puzzle_a(erased: word).has_text(css(".problem"), number)
}

test "a byte order mark is refused in the puzzle, but is white space in the list" {
  tab = open_tab("/")
  enter_puzzle(tab, "\u{feff}{puzzle_a}")
  expect tab.has_text(css(".problem"), "U+FEFF")
  tab.click("Cancel")
  enter_puzzle(tab, puzzle_a, erased: "\u{feff}2r5c3\u{feff}4r3c5")
  expect marks(tab, "r5c3") == "3 5 8" and marks(tab, "r3c5") == "1 3"
}

test "30,000 copies of a word are saved as one" {
  tab = open_on(many_ways, progress: one_miss)
  tab.click("Enter a puzzle")
  tab.paste("Puzzle", puzzle_a)
  tab.paste(list_box, "2r5c3 ".repeat(30_000))
  tab.click("Start")
  expect marks(tab, "r5c3") == "3 5 8" and tab.stored(:session, "round")?.count("2r5c3") == 1
  tab.reload()
  expect marks(tab, "r5c3") == "3 5 8"
}
