import ./geometry { Cell, Digit, House, Mark, all_cells, all_houses, one_to_nine }

// A finished grid that obeys the rules of the puzzle.
pub type Solution { digits: List<Digit> }
  claim @digits.size == 81
  claim every a: Cell {
    every b: Cell {
      if a.sees(b) { @digits[a.index()] != @digits[b.index()] }
    }
  }
  claim every house: House {
    every digit: Digit { has_digit(@digits, house, digit) }
  }

// Takes the digits in reading order, and returns none if they break the rules.
pub fn Solution.of(take digits: List<Digit>) -> Solution? {
  claim every solution: Solution { (result == solution) == solution.is_spelled_by(digits) }

  if digits.size != 81 { return none }
  cells = all_cells()
  if cells.any(a => cells.any(b => a.sees(b) and digits[a.index()] == digits[b.index()])) {
    return none
  }

  // This follows from the test above, but it's far easier to test than to prove.
  if not all_houses().all(house => one_to_nine.all(digit => has_digit(digits, house, digit))) {
    return none
  }

  Solution { digits }
}

pub fn Solution.at(self, cell: Cell) -> Digit { @digits[cell.index()] }

pub fn Solution.has(self, mark: Mark) -> Bool { @at(mark.cell) == mark.digit }

pub spec fn Solution.is_spelled_by(self, digits: [Digit]) -> Bool {
  claim result == (digits.size == 81 and every cell: Cell { @at(cell) == digits[cell.index()] })

  prove every index in 0..81 { @at(Cell.at(index)) == @digits[index] }

  @digits == digits
}

pub spec fn Solution.cell_of(self, house: House, digit: Digit) -> Cell {
  opaque

  claim house.has(result) and @at(result) == digit

  prove has_digit(@digits, house, digit)

  house.cell(one_to_nine.first_where(place => @at(house.cell(place)) == digit) else 1)
}

fn has_digit(digits: [Digit], house: House, digit: Digit) -> Bool {
  require digits.size == 81

  one_to_nine.any(place => digits[house.cell(place).index()] == digit)
}
