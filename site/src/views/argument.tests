import test_tabs { BrowserTab, css }
import ../helpers { LoneVisit, give_answer, open_on }
import ../rules/bank { example_of }
import ../rules/helpers as positions { hidden_eight_nine, many_ways }
import ../visits { Visits }

with test_tabs, Visits = LoneVisit {}

const y_wing = "ifh7DAE2c5cAI2F8g4bg485Ci16ahEC62gdiC971H426Efdb59Gach75CF194HB8b6d7Eci1d1ibC8FEG"

fn number(tab: BrowserTab, target: Str, name: Str) -> Int {
  tab.attribute(target, name)?.to_float()?.round().to_int() else panic("no {name} on {target}")
}

// The mark that's nearest to a point, as in "9r5c4".
fn mark_near(x: Int, y: Int) -> Text {
  "{y % 60 / 20 * 3 + x % 60 / 20 + 1}r{y / 60 + 1}c{x / 60 + 1}"
}

// The marks that are ringed, a strand at a time.
fn strands(tab: BrowserTab) -> List<Text> {
  List.filled_by(tab.count(css(".strand")), strand => {
    rings = ":nth-child({strand + 1} of .strand) circle"
    List
      .filled_by(tab.count(css(rings)), ring => {
        target = css("{rings}:nth-of-type({ring + 1})")
        mark_near(number(tab, target, "cx"), number(tab, target, "cy"))
      })
      .join(" ")
  })
}

// Each wash's first and last cells.
fn washes(tab: BrowserTab, kind: Str) -> List<Text> {
  List.filled_by(tab.count(css(".wash.{kind}")), at => {
    target = css(":nth-child({at + 1} of .wash.{kind})")
    (x, y) = (number(tab, target, "x") / 60, number(tab, target, "y") / 60)
    "r{y + 1}c{x + 1}-r{y + number(tab, target, "height") / 60}c{x + number(tab, target, "width") / 60}"
  })
}

fn path_numbers(tab: BrowserTab, target: Str) -> List<Int> {
  path = tab.attribute(target, "d") else panic("no path")
  path.words().list().filter_map(word => word.to_float()?.round().to_int())
}

fn struck(tab: BrowserTab) -> Text {
  List
    .filled_by(tab.count(css(".strike")), at => {
      start = path_numbers(tab, css(":nth-child({at + 1} of .strike) path"))
      mark_near(start[0] + 7, start[1] + 7)
    })
    .join(" ")
}

// Whether an arrow leaves the ring at one point and stops at the ring at another.
fn has_arrow(tab: BrowserTab, from: (Int, Int), to: (Int, Int)) -> Bool {
  tab.count(css(".arrow")).any_below(at => {
    path = path_numbers(tab, css(":nth-child({at + 1} of .arrow)"))
    is_close(path[0], path[1], from) and is_close(path[4], path[5], to)
  })
}

fn is_close(x: Int, y: Int, point: (Int, Int)) -> Bool {
  (x - point.0).pow(2) + (y - point.1).pow(2) <= 121
}

fn words(tab: BrowserTab) -> Text { tab.texts(css(".explanation, .conclusion")).join(" ") }

test "pointing is drawn from its box along its line" {
  tab = open_on(many_ways)
  give_answer(tab, 9, "r9c4", "r5c4 r6c4")
  expect washes(tab, "home") == ["r4c4-r6c6"] and washes(tab, "cover") == ["r1c4-r9c4"]
  expect strands(tab) == ["9r5c4 9r6c4"] and struck(tab) == "9r9c4"
  expect has_arrow(tab, (228, 348), (228, 528))
  expect words(tab)
    == "In box 5, the 9 has to go in r5c4 or r6c4. Those are in column 4 too, so no "
      + "other cell of column 4 can have it. That erases the 9 in r9c4."
}

test "the argument that's drawn is the one that was given" {
  tab = open_on(many_ways)
  give_answer(tab, 9, "r9c4", "r7c5 r9c5")
  expect washes(tab, "home") == ["r1c5-r9c5"] and washes(tab, "cover") == ["r7c4-r9c6"]
  expect strands(tab) == ["9r7c5 9r9c5"]
}

test "a naked triple has a strand for each digit" {
  tab = open_on(many_ways)
  give_answer(tab, 3, "r4c8", "r5c7 r5c9 r6c8")
  expect washes(tab, "home") == ["r4c7-r6c9"] and washes(tab, "cover") == []
  expect strands(tab) == ["3r5c7 3r5c9", "7r5c7 7r5c9 7r6c8", "9r5c7 9r6c8"]
  expect struck(tab) == "3r4c8 7r4c8 3r5c8 7r5c8 9r5c8"
  expect words(tab)
    == "Between them, r5c7, r5c9 and r6c8 have only 3, 7 and 9. So they use up "
      + "those digits in box 6. That erases the 3 in r4c8, and 4 other marks."
}

test "a hidden pair strikes out the other marks in its own cells" {
  tab = open_on(hidden_eight_nine)
  give_answer(tab, 4, "r8c1", "r8c1 r8c3")
  expect strands(tab) == ["8r8c1 8r8c3", "9r8c1 9r8c3"]
  expect struck(tab) == "4r8c1 5r8c1 6r8c1 1r8c3 4r8c3 5r8c3"
  expect words(tab)
    == "In row 8, the digits 8 and 9 only fit in r8c1 and r8c3. That leaves no room "
      + "in those cells for anything else. That erases the 4 in r8c1, and 5 other marks."
}

test "an X-wing is drawn along its rows and across its columns" {
  tab = open_on(many_ways)
  give_answer(tab, 7, "r9c8", "r2c4 r2c8 r6c4 r6c8")
  expect washes(tab, "home") == ["r2c1-r2c9", "r6c1-r6c9"]
  expect washes(tab, "cover") == ["r1c4-r9c4", "r1c8-r9c8"]
  expect strands(tab) == ["7r2c4 7r2c8", "7r6c4 7r6c8"]
  expect has_arrow(tab, (432, 348), (432, 528))
  expect words(tab)
    == "In rows 2 and 6, the 7 only fits in columns 4 and 8. So those rows use up "
      + "the 7s of those columns. That erases the 7 in r9c8, and 7 other marks."
}

test "a Y-wing follows both of its pivot's digits" {
  tab = open_on(y_wing)
  give_answer(tab, 8, "r6c3", "r1c3 r1c9 r6c9")
  expect strands(tab) == ["3r1c9 3r6c9 8r6c9", "9r1c9 9r1c3 8r1c3"]
  expect struck(tab) == "8r6c3"
  expect has_arrow(tab, (510, 348), (150, 348)) and has_arrow(tab, (150, 48), (150, 348))
  expect words(tab)
    == "If r1c9 is 3, then r6c9 is 8. If it's 9, then r1c3 is 8. Either way, a cell "
      + "that sees both r6c9 and r1c3 can't be 8. That erases the 8 in r6c3."
}

test "a sideways X-wing is hinted at and drawn along its columns" {
  tab = open_on("8da5giCfbIf7C42aEH5bCf1H49gd7HifC5ba6C9abE8g4aE2dHgI3fC86g5abD9Bid83f7aEGaEbi4fH3")
  tab.click("Hint")
  expect tab.is_visible("Look at the 7s in columns 5 and 8.")
  give_answer(tab, 7, "r5c4", "r1c5 r1c8 r5c5 r5c8")
  expect washes(tab, "home") == ["r1c5-r9c5", "r1c8-r9c8"]
  expect washes(tab, "cover") == ["r1c1-r1c9", "r5c1-r5c9"]
  expect strands(tab) == ["7r1c5 7r5c5", "7r1c8 7r5c8"] and struck(tab) == "7r1c6 7r1c9 7r5c4"
  expect has_arrow(tab, (252, 288), (192, 288))
  expect words(tab)
    == "In columns 5 and 8, the 7 only fits in rows 1 and 5. So those columns use up "
      + "the 7s of those rows. That erases the 7 in r5c4, and 2 other marks."
}

test "the hint for a fish in rows names those rows, and washes them" {
  tab = open_on(example_of(:x_wing).position.text())
  tab.click("Hint")
  expect tab.is_visible("Look at the 1s in rows 1 and 5.")
  expect washes(tab, "home") == ["r1c1-r1c9", "r5c1-r5c9"]
}

test "the hint for a Y-wing marks its pivot" {
  tab = open_on(y_wing)
  tab.click("Hint")
  expect tab.is_visible("Start from r1c3.")
  expect tab.count(css(".tint")) == 1 and tab.count(css(".tint[x='122.5'][y='2.5']")) == 1
}

test "the erased marks are red, and only the player's own is ringed" {
  tab = open_on(many_ways)
  give_answer(tab, 9, "r5c8", "r5c7 r5c9 r6c8")
  expect tab.texts(css(".mark.erased")).join("") == "37379"
  ring = css(".strike circle")
  expect mark_near(number(tab, ring, "cx"), number(tab, ring, "cy")) == "9r5c8"
}

test "looking at another way forward draws that one" {
  tab = open_on(many_ways)
  give_answer(tab, 9, "r9c4", "r5c4 r6c4")
  tab.click("Hidden pair")
  expect strands(tab) == ["2r4c8 2r5c8", "5r4c8 5r5c8"]
}
