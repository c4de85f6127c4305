// Finds out whether a puzzle has no solution, one, or more.
import ./gap { Gap, Scout }
import ./geometry { Cell, Digit, Mark, all_cells }
import ./solution { Solution }

const cells = all_cells()

// Whether the solution keeps all of these digits, which are in reading order.
pub spec fn solves(solution: Solution, digits: [Digit?]) -> Bool {
  digits.size == 81 and every cell: Cell {
    digits[cell.index()] is none or digits[cell.index()] == solution.at(cell)
  }
}

// Stops once it has found two.
pub fn solutions_of(clues: [Digit?]) -> List<Solution> {
  require clues.size == 81
  claim every solution in result { solves(solution, clues) }
  claim if result.size >= 2 {
    result[0] != result[1]
  } else {
    every solution: Solution { result.has(solution) == solves(solution, clues) }
  }

  var scout = Scout()
  search(clues, edit scout)
}

fn search(digits: [Digit?], edit scout: Scout) -> List<Solution> {
  proved require digits.size == 81
  claim every solution in result { solves(solution, digits) }
  claim if result.size >= 2 {
    result[0] != result[1]
  } else {
    every solution: Solution {
      if solves(solution, digits) { result.has(solution) }
    }
  }

  if digits.all(digit => digit is not none) { return solutions_of_full(digits) }

  tightest = scout.tightest_gap(digits)
  var found = List<Solution>()
  for way in 1..10 {
    invariant found.size < 2
    invariant every solution: Solution {
      found.has(solution) == (solves(solution, digits) and tightest.way_in(solution) < way)
    }

    mark = tightest.mark(way)
    if not fits(mark, digits) { continue }
    found.append(search(with_digit(digits, mark), edit scout))
    if found.size >= 2 { break }
  }

  if found.is_empty() { scout.note_dead_end(tightest) }
  found
}

fn solutions_of_full(digits: [Digit?]) -> List<Solution> {
  proved require digits.size == 81 and every digit in digits { digit is not none }
  claim result.size < 2
  claim every solution: Solution { result.has(solution) == solves(solution, digits) }

  written = digits.map(digit => digit else panic("none is blank"))
  if Solution.of(written) is some(solution) { [solution] } else { [] }
}

fn fits(mark: Mark, digits: [Digit?]) -> Bool {
  proved require digits.size == 81
  claim every solution: Solution {
    if solves(solution, digits) and solution.has(mark) { result }
  }

  if digits[mark.cell.index()] is some(digit) { return digit == mark.digit }
  not cells.any(other => digits[other.index()] == mark.digit and other.sees(mark.cell))
}

fn with_digit(digits: [Digit?], mark: Mark) -> List<Digit?> {
  proved require digits.size == 81 and fits(mark, digits)
  claim result.size == 81
  claim every solution: Solution {
    solves(solution, result) == (solves(solution, digits) and solution.has(mark))
  }

  var more: List<Digit?> = copy digits
  more[mark.cell.index()] = mark.digit
  more
}
