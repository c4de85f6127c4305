// Checks the rules against the techniques as a book would describe them. This shares none of their
// code apart from the grid, so a technique that's defined too narrowly or too loosely shows up.
import random
import ./bank { positions_for }
import ./entry { read_entry }
import ./exercise { Exercise }
import ./geometry { Cell, Digit, House, HouseKind, Mark, all_cells, all_houses, one_to_nine }
import ./grid { Grid }
import ./helpers { exercise_of, grid_of, puzzle_a, puzzle_b }
import ./judge { Answer, judge }
import ./stage { Stage }
import ./technique { Technique }
import ./position { Position }

data Step { technique: Technique, cells: List<Cell>, mark: Mark }

fn choose<T: Copy>(items: [T], count: Int) -> List<List<T>> {
  if count == 0 { return [[]] }
  var choices = List<List<T>>()
  for at, item in items {
    for rest in choose(items[at + 1..], count - 1) { choices.push([item] + rest) }
  }

  choices
}

fn cells_with(grid: Grid, house: House, digit: Digit) -> List<Cell> {
  house.cells().filter(cell => grid.marks_at(cell).has(digit))
}

fn digits_in(grid: Grid, cells: [Cell]) -> List<Digit> {
  one_to_nine.filter(digit => cells.any(cell => grid.marks_at(cell).has(digit)))
}

// A step for each of these digits that's marked in each of the targets.
fn steps(
  grid: Grid,
  technique: Technique,
  cells: [Cell],
  targets: [Cell],
  digits: [Digit],
) -> List<Step> {
  targets.flat_map(cell => {
    grid.marks_at(cell).filter(digit => digits.has(digit)).map(digit => {
      Step { technique, cells: cells.sorted_by(it => it.index()), mark: Mark { cell, digit } }
    })
  })
}

fn locked_candidates(grid: Grid) -> List<Step> {
  var found = List<Step>()
  for home in all_houses() {
    technique: Technique = if home.kind == :box { :pointing } else { :claiming }
    for digit in one_to_nine {
      cells = cells_with(grid, home, digit)
      for other in all_houses() {
        if cells.is_empty() or not cells.all(cell => other.has(cell)) { continue }
        targets = other.cells().filter(cell => not home.has(cell))
        found.append(steps(grid, technique, cells, targets, [digit]))
      }
    }
  }

  found
}

fn naked_sets(grid: Grid, technique: Technique, size: Int) -> List<Step> {
  var found = List<Step>()
  for house in all_houses() {
    for cells in choose(house.cells().filter(cell => grid.digit_at(cell) is none), size) {
      digits = digits_in(grid, cells)
      targets = house.cells().filter(cell => not cells.has(cell))
      if digits.size == size { found.append(steps(grid, technique, cells, targets, digits)) }
    }
  }

  found
}

fn hidden_sets(grid: Grid, technique: Technique, size: Int) -> List<Step> {
  var found = List<Step>()
  for house in all_houses() {
    for digits in choose(digits_in(grid, house.cells()), size) {
      cells = house.cells().filter(cell => digits.any(digit => grid.marks_at(cell).has(digit)))
      others = one_to_nine.filter(digit => not digits.has(digit))
      if cells.size == size { found.append(steps(grid, technique, cells, cells, others)) }
    }
  }

  found
}

fn fish(grid: Grid, technique: Technique, size: Int) -> List<Step> {
  var found = List<Step>()
  for (along, across) in [(HouseKind.row, HouseKind.column), (HouseKind.column, HouseKind.row)] {
    for digit in one_to_nine {
      lines = all_houses()
        .filter(line => line.kind == along and not cells_with(grid, line, digit).is_empty())
      for chosen in choose(lines, size) {
        cells = chosen.flat_map(line => cells_with(grid, line, digit))
        crossing = Set.of(cells.map(cell => cell.house(across))).keys()
        if crossing.size != size { continue }
        targets = crossing.flat_map(line => line.cells()).filter(cell => not cells.has(cell))
        found.append(steps(grid, technique, cells, targets, [digit]))
      }
    }
  }

  found
}

fn y_wings(grid: Grid) -> List<Step> {
  two_marks = all_cells().filter(cell => grid.marks_at(cell).size == 2)
  var found = List<Step>()
  for pivot in two_marks {
    for ends in choose(two_marks.filter(cell => cell.sees(pivot)), 2) {
      cells = ends + [pivot]
      are_different = Set.of(cells.map(cell => digits_in(grid, [cell]))).size == 3
      if not are_different or digits_in(grid, cells).size != 3 { continue }
      shared = digits_in(grid, ends).filter(digit => not grid.marks_at(pivot).has(digit))
      targets = all_cells().filter(cell => ends.all(end => end.sees(cell)))
      found.append(steps(grid, :y_wing, cells, targets, shared))
    }
  }

  found
}

fn textbook_steps(grid: Grid) -> List<Step> {
  locked_candidates(grid)
    + y_wings(grid)
    + naked_sets(grid, :naked_pair, 2)
    + naked_sets(grid, :naked_triple, 3)
    + hidden_sets(grid, :hidden_pair, 2)
    + hidden_sets(grid, :hidden_triple, 3)
    + fish(grid, :x_wing, 2)
    + fish(grid, :swordfish, 3)
}

fn expect_textbook_steps(exercise: Exercise) {
  grid = exercise.grid
  expected = textbook_steps(grid)
  known = exercise.uses.flat_map(pattern => {
    pattern.erased(grid)
      .map(mark => Step { technique: pattern.technique(), cells: pattern.cells(grid), mark })
  })

  expect Set.of(known) == Set.of(expected)
  expect expected.map(step => Int(step.technique)).min() == Int(exercise.technique())
  for step in expected {
    expect judge(exercise, Answer { mark: step.mark, cells: step.cells }) is :accepted(_)
  }
}

test "in every position of the bank, the page knows just the steps that a textbook does" {
  set_time_limit(120s)
  technique = each(Technique.all)
  for text in positions_for(technique) {
    exercise = exercise_of(text)
    expect exercise.technique() == technique
    expect_textbook_steps(exercise)
  }
}

// Takes out one single at a time, along with the marks that it rules out.
fn without_singles(marks: [Mark]) -> List<Mark> {
  single = marks.first_where(mark => {
    marks.count(other => other.cell == mark.cell) == 1 or HouseKind.all.any(kind => {
      marks.count(other => other.digit == mark.digit and mark.cell.house(kind).has(other.cell)) == 1
    })
  }) else return marks

  without_singles(marks.filter(mark => {
    mark.cell != single.cell and not (mark.digit == single.digit and mark.cell.sees(single.cell))
  }))
}

test "and so it does at every step to a puzzle's end, with just the marks that should be left" {
  set_time_limit(120s)
  technique = each(Technique.all)
  var rng = random.new(Int(technique))
  for text in rng.sample(positions_for(technique), 6) {
    var reached = Stage.exercise(exercise_of(text))
    var marks = reached.position().grid().all_marks()
    while reached is :exercise(exercise) {
      expect_textbook_steps(exercise)
      pattern = copy exercise.uses[rng.below(exercise.uses.size)]
      marks = without_singles(marks.filter(mark => not pattern.erases(exercise.grid, mark)))
      reached = Stage.after(exercise, pattern)
      expect reached.position().grid().all_marks() == marks
      expect Position.parse(reached.position().text()) == reached.position()
    }
  }
}

// A player's own erasures needn't be any that the nine techniques could make.
test "and from a random list of erased marks, none of which comes back" {
  set_time_limit(120s)
  hard = "8..........36......7..9.2...5...7.......457.....1...3...1....68..85...1..9....4.."
  (puzzle, seed) = (each(puzzle_a, puzzle_b, hard), each(1..=12))
  var rng = random.new(seed)
  :accepted(whole) = read_entry(puzzle, "") else panic("the puzzle was refused")
  penciled = grid_of(puzzle).all_marks()
  listed = rng.sample(penciled.filter(mark => not whole.solution.has(mark)), seed * 4)
  list = listed.map(mark => "{mark.digit}{mark.cell.name()}").join(" ")
  :accepted(position) = read_entry(puzzle, list) else panic("the list was refused")
  var reached = Stage.start(position)
  var marks = without_singles(penciled.filter(mark => not listed.has(mark)))
  loop {
    expect reached.position().grid().all_marks() == marks
    expect Position.parse(reached.position().text()) == reached.position()
    :exercise(exercise) = copy reached else break
    expect_textbook_steps(exercise)
    pattern = copy exercise.uses[rng.below(exercise.uses.size)]
    marks = without_singles(marks.filter(mark => not pattern.erases(exercise.grid, mark)))
    reached = Stage.after(exercise, pattern)
  }

  expect textbook_steps(reached.position().grid()).is_empty()
}
