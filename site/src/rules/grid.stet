import ./geometry { Cell, Digit, House, Mark, all_cells, all_houses, one_to_nine }
import ./solution { Solution }

// A puzzle that's partly solved, with its pencil marks. It doesn't know its own solution, so
// nothing that reasons about a Grid can peek.
pub type Grid { digits: List<Digit?>, marks: List<List<Digit>> }
  claim @digits.size == 81 and @marks.size == 81
  // An empty cell is marked with every digit that it can't see, and with no others.
  claim every cell: Cell {
    every digit: Digit {
      @marks[cell.index()].has(digit) == is_possible(@digits, cell, digit)
    }
  }

spec fn is_possible(digits: [Digit?], cell: Cell, digit: Digit) -> Bool {
  require digits.size == 81

  digits[cell.index()] is none
    and every other: Cell { not (cell.sees(other) and digits[other.index()] == digit) }
}

// Pencils in the candidates around these digits, which are in reading order.
pub fn Grid.new(take digits: List<Digit?>) -> Grid {
  require digits.size == 81
  claim every cell: Cell { result.digit_at(cell) == digits[cell.index()] }

  marks = List.filled_by(81, index => candidates(digits, Cell.at(index)))
  Grid { digits, marks }
}

fn candidates(digits: [Digit?], cell: Cell) -> List<Digit> {
  require digits.size == 81
  claim every digit: Digit { result.has(digit) == is_possible(digits, cell, digit) }

  if digits[cell.index()] is not none { return [] }
  seen = all_cells().filter(other => cell.sees(other))
  prove every digit: Digit { one_to_nine.has(digit) }
  one_to_nine.filter(digit => not seen.any(other => digits[other.index()] == digit))
}

pub fn Grid.digit_at(self, cell: Cell) -> Digit? { @digits[cell.index()] }

pub fn Grid.marks_at(self, cell: Cell) -> [Digit] { @marks[cell.index()] }

pub fn Grid.has(self, mark: Mark) -> Bool { @marks_at(mark.cell).has(mark.digit) }

pub fn Grid.all_marks(self) -> List<Mark> {
  claim every mark: Mark { result.has(mark) == @has(mark) }

  all_cells().flat_map(cell => @marks_at(cell).map(digit => Mark { cell, digit }))
}

// The marks that a digit has in a house.
pub fn Grid.marks_in(self, house: House, digit: Digit) -> List<Mark> {
  claim every mark: Mark {
    result.has(mark) == (@has(mark) and mark.digit == digit and house.has(mark.cell))
  }

  house.cells().map(cell => Mark { cell, digit }).filter(mark => @has(mark))
}

// Whether a digit could be written in at once, because it's alone in its cell or in a house.
pub fn Grid.has_single(self) -> Bool {
  all_cells().any(cell => @marks_at(cell).size == 1)
    or all_houses().any(house => one_to_nine.any(digit => @marks_in(house, digit).size == 1))
}

// Whether the solution keeps every digit that's already written.
pub spec fn Grid.leads_to(self, solution: Solution) -> Bool {
  every cell: Cell {
    @digit_at(cell) is none or @digit_at(cell) == solution.at(cell)
  }
}

// However the grid can be finished, each empty cell has that digit among its marks.
pub proof fn marks_include_the_answer(grid: Grid, solution: Solution, cell: Cell) {
  require grid.leads_to(solution)
  claim grid.has(Mark { cell, digit: solution.at(cell) }) == (grid.digit_at(cell) is none)
}
