// The shape of a 9 by 9 grid. Everything counts from 1, as it does for a player.

pub type Nine = Int where 1 <= it <= 9
pub type Digit = Nine

pub const one_to_nine: List<Nine> = [1, 2, 3, 4, 5, 6, 7, 8, 9]

pub data Cell { row: Nine, column: Nine }

// One candidate digit, penciled into one cell.
pub data Mark { cell: Cell, digit: Digit }

pub type HouseKind = row | column | box

// Nine cells that have to hold each digit once. Boxes are numbered in reading order.
pub data House { kind: HouseKind, number: Nine }

// The cell at this position in reading order, which counts from 0.
pub fn Cell.at(index: Int) -> Cell {
  require 0 <= index < 81
  claim result.index() == index

  Cell { row: index / 9 + 1, column: index % 9 + 1 }
}

pub fn Cell.index(self) -> Int { (@row - 1) * 9 + @column - 1 }

pub fn Cell.box(self) -> Nine { (@row - 1) / 3 * 3 + (@column - 1) / 3 + 1 }

pub fn Cell.name(self) -> Text { "r{@row}c{@column}" }

// Reads a name such as "r4c7", in either case.
pub fn Cell.parse(name: [u8]) -> Cell? {
  ['r' | 'R', row, 'c' | 'C', column] = name else return none
  Cell { row: try Nine.of(Int(row) - '0'), column: try Nine.of(Int(column) - '0') }
}

pub fn Cell.house(self, kind: HouseKind) -> House {
  number = match kind {
    :row => @row
    :column => @column
    :box => @box()
  }

  House { kind, number }
}

// Two cells see each other if they share a house, so they can't hold the same digit.
pub fn Cell.sees(self, other: Cell) -> Bool {
  self != other and (@row == other.row or @column == other.column or @box() == other.box())
}

pub fn all_cells() -> List<Cell> {
  claim result.size == 81
  claim every cell: Cell { result[cell.index()] == cell and result.has(cell) }

  List.filled_by(81, index => Cell.at(index))
}

pub fn all_houses() -> List<House> {
  claim every house: House { result.has(house) }

  HouseKind.all.flat_map(kind => one_to_nine.map(number => House { kind, number }))
}

pub fn House.name(self) -> Text { "{@kind.name} {@number}" }

pub fn House.has(self, cell: Cell) -> Bool { cell.house(@kind) == self }

// A house's nine places are numbered in reading order.
pub fn House.cell(self, place: Nine) -> Cell {
  claim @has(result) and @place_of(result) == place

  match @kind {
    :row => Cell { row: @number, column: place }
    :column => Cell { row: place, column: @number }
    :box => Cell {
      row: (@number - 1) / 3 * 3 + (place - 1) / 3 + 1,
      column: (@number - 1) % 3 * 3 + (place - 1) % 3 + 1,
    }
  }
}

// The place of a cell that's in this house.
pub fn House.place_of(self, cell: Cell) -> Nine {
  match @kind {
    :row => cell.column
    :column => cell.row
    :box => (cell.row - 1) % 3 * 3 + (cell.column - 1) % 3 + 1
  }
}

pub fn House.cells(self) -> List<Cell> {
  claim every cell: Cell { result.has(cell) == @has(cell) }

  List.filled_by(9, index => @cell(index + 1))
}
