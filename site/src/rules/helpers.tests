import ./geometry { Cell, Digit, Mark, Nine }
import ./grid { Grid }

// Reads a name such as "r4c7".
pub fn cell(name: Str) -> Cell {
  Cell { row: Nine(name[1] - '0'), column: Nine(name[3] - '0') }
}

// Reads names such as "r4c7 r4c9".
pub fn cells(names: Str) -> List<Cell> { names.words().list().map(name => cell(name)) }

pub fn mark(digit: Digit, name: Str) -> Mark { Mark { cell: cell(name), digit } }

// Reads 81 characters, of which any that isn't a digit is an empty cell.
pub fn grid_of(text: Str) -> Grid { Grid(text.bytes.map(byte => Digit.of(Int(byte) - '0'))) }
