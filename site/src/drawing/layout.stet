// Where things are on the sheet, in the units of its SVG.
import ../rules/geometry { Cell, Mark }

pub const cell_size = 60.0
pub const grid_size = 540.0

// A cell's marks are laid out like the keys of a phone, this far apart.
const mark_spacing = 18.0

pub data Point { x: F64, y: F64 }

pub fn corner_of(cell: Cell) -> Point {
  Point { x: F64(cell.column - 1) * cell_size, y: F64(cell.row - 1) * cell_size }
}

pub fn center_of(cell: Cell) -> Point {
  corner = corner_of(cell)
  Point { x: corner.x + cell_size / 2.0, y: corner.y + cell_size / 2.0 }
}

pub fn place_of(mark: Mark) -> Point {
  center = center_of(mark.cell)
  Point {
    x: center.x + F64((mark.digit - 1) % 3 - 1) * mark_spacing,
    y: center.y + F64((mark.digit - 1) / 3 - 1) * mark_spacing,
  }
}

expect place_of(Mark { cell: Cell { row: 2, column: 3 }, digit: 7 }) == Point { x: 132.0, y: 108.0 }
