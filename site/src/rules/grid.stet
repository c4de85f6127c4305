import ./geometry { Cell, Digit, House, HouseKind, Mark, all_cells, one_to_nine }
import ./solution { Solution }

// A puzzle that's partly solved, with its pencil marks. It doesn't know its own solution, so
// nothing that reasons about a Grid can peek.
pub type Grid { digits: List<Digit?>, marks: List<List<Digit>> }
  claim @digits.size == 81 and @marks.size == 81
  // Only an empty cell has marks, and never for a digit that it can see.
  claim every cell: Cell {
    every digit: Digit {
      if @marks[cell.index()].has(digit) { is_possible(@digits, cell, digit) }
    }
  }
  claim every marked in @marks { has_no_repeats(marked) }

spec fn has_no_repeats<T: Equal>(items: [T]) -> Bool {
  every later in 0..items.size {
    every earlier in 0..later { items[earlier] != items[later] }
  }
}

spec fn is_possible(digits: [Digit?], cell: Cell, digit: Digit) -> Bool {
  require digits.size == 81

  digits[cell.index()] is none
    and every other: Cell { not (cell.sees(other) and digits[other.index()] == digit) }
}

// Pencils in the candidates that haven't been erased. The digits are in reading order.
pub fn Grid.new(take digits: List<Digit?>, erased: [Mark]) -> Grid {
  require digits.size == 81
  claim every cell: Cell { result.digit_at(cell) == digits[cell.index()] }
  claim every mark: Mark {
    result.has(mark) == (not result.rules_out(mark) and not erased.has(mark))
  }

  marks = List.filled_by(81, index => marks_left(digits, erased, Cell.at(index)))
  Grid { digits, marks }
}

fn marks_left(digits: [Digit?], erased: [Mark], cell: Cell) -> List<Digit> {
  require digits.size == 81
  claim every digit: Digit {
    result.has(digit) == (is_possible(digits, cell, digit) and not erased.has(Mark { cell, digit }))
  }

  claim has_no_repeats(result)

  candidates(digits, cell).filter(digit => not erased.has(Mark { cell, digit }))
}

fn candidates(digits: [Digit?], cell: Cell) -> List<Digit> {
  require digits.size == 81
  claim every digit: Digit { result.has(digit) == is_possible(digits, cell, digit) }
  claim has_no_repeats(result)

  if digits[cell.index()] is not none { return [] }
  seen = all_cells().filter(other => cell.sees(other))
  prove every digit: Digit { one_to_nine.has(digit) }
  one_to_nine.filter(digit => not seen.any(other => digits[other.index()] == digit))
}

pub fn Grid.digit_at(self, cell: Cell) -> Digit? { @digits[cell.index()] }

pub fn Grid.marks_at(self, cell: Cell) -> [Digit] { @marks[cell.index()] }

pub fn Grid.has(self, mark: Mark) -> Bool { @marks_at(mark.cell).has(mark.digit) }

// Whether the mark's cell is filled, or sees the mark's digit.
pub spec fn Grid.rules_out(self, mark: Mark) -> Bool {
  @digit_at(mark.cell) is not none
    or any other: Cell { mark.cell.sees(other) and @digit_at(other) == mark.digit }
}

pub spec fn Grid.is_fully_marked(self) -> Bool {
  every mark: Mark { @has(mark) or @rules_out(mark) }
}

pub fn Grid.all_marks(self) -> List<Mark> {
  claim every mark: Mark { result.has(mark) == @has(mark) }

  all_cells().flat_map(cell => @marks_at(cell).map(digit => Mark { cell, digit }))
}

// The marks that a digit has in a house.
pub fn Grid.marks_in(self, house: House, digit: Digit) -> List<Mark> {
  claim every mark: Mark {
    result.has(mark) == (@has(mark) and mark.digit == digit and house.has(mark.cell))
  }

  claim has_no_repeats(result)

  house.cells().map(cell => Mark { cell, digit }).filter(mark => @has(mark))
}

// The digits that could be written in at once, because they're alone in their cell or in a house.
pub fn Grid.singles(self) -> List<Mark> {
  claim every mark: Mark { result.has(mark) == @is_single(mark) }

  @all_marks().filter(mark => @is_naked_single(mark) or @is_hidden_single(mark))
}

pub fn Grid.has_single(self) -> Bool {
  claim result == any mark: Mark { @is_single(mark) }

  not @singles().is_empty()
}

fn Grid.is_naked_single(self, mark: Mark) -> Bool {
  claim if @has(mark) { result == @is_alone_in_cell(mark) }

  @marks_at(mark.cell).all(digit => digit == mark.digit)
}

fn Grid.is_hidden_single(self, mark: Mark) -> Bool {
  claim if @has(mark) {
    result == any house: House { @is_alone_in(house, mark) }
  }

  HouseKind.all.any(
    kind => @marks_in(mark.cell.house(kind), mark.digit).all(other => other == mark)
  )
}

pub spec fn Grid.is_single(self, mark: Mark) -> Bool {
  @is_alone_in_cell(mark) or any house: House { @is_alone_in(house, mark) }
}

spec fn Grid.is_alone_in_cell(self, mark: Mark) -> Bool {
  @has(mark) and every digit: Digit {
    digit == mark.digit or not @has(Mark { cell: mark.cell, digit })
  }
}

pub spec fn Grid.is_alone_in(self, house: House, mark: Mark) -> Bool {
  @has(mark) and house.has(mark.cell) and every cell: Cell {
    cell == mark.cell or not house.has(cell) or not @has(Mark { cell, digit: mark.digit })
  }
}

// Whether each of the solution's digits is either written or still marked.
pub spec fn Grid.leads_to(self, solution: Solution) -> Bool {
  every cell: Cell {
    @digit_at(cell) == solution.at(cell) or @has(Mark { cell, digit: solution.at(cell) })
  }
}

// However the grid can be finished, each empty cell has that digit among its marks.
pub proof fn marks_include_the_answer(grid: Grid, solution: Solution, cell: Cell) {
  require grid.leads_to(solution)
  claim grid.has(Mark { cell, digit: solution.at(cell) }) == (grid.digit_at(cell) is none)
}

pub proof fn a_single_is_the_answer(grid: Grid, solution: Solution, mark: Mark) {
  require grid.leads_to(solution) and grid.is_single(mark)
  claim solution.has(mark)

  marks_include_the_answer(grid, solution, mark.cell)
  prove every house: House {
    if grid.is_alone_in(house, mark) { solution.has(mark) }
  } by {
    marks_include_the_answer(grid, solution, solution.cell_of(house, mark.digit))
  }
}
