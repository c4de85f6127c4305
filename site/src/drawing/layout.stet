// Where things are on the sheet, in the units of its SVG.
import ../rules/geometry { Cell, House, Mark }

pub const cell_size = 60.0
pub const grid_size = 540.0

// A cell's marks are laid out like the keys of a phone, this far apart.
const mark_spacing = 18.0

pub data Point { x: F64, y: F64 }

pub fn Point.distance_to(self, other: Point) -> F64 { (other.x - @x).hypot(other.y - @y) }

fn Point.toward(self, other: Point, distance: F64) -> Point {
  share = distance / @distance_to(other)
  Point { x: @x + (other.x - @x) * share, y: @y + (other.y - @y) * share }
}

// The point that's this far to the left of self, for someone who's facing `other`.
fn Point.beside(self, other: Point, distance: F64) -> Point {
  ahead = @toward(other, distance)
  Point { x: @x + (ahead.y - @y), y: @y - (ahead.x - @x) }
}

fn Point.text(self) -> Text { "{@x.to_fixed(1)} {@y.to_fixed(1)}" }

pub fn corner_of(cell: Cell) -> Point {
  Point { x: F64(cell.column - 1) * cell_size, y: F64(cell.row - 1) * cell_size }
}

pub fn center_of(cell: Cell) -> Point {
  corner = corner_of(cell)
  Point { x: corner.x + cell_size / 2.0, y: corner.y + cell_size / 2.0 }
}

pub fn place_of(mark: Mark) -> Point {
  center = center_of(mark.cell)
  Point {
    x: center.x + F64((mark.digit - 1) % 3 - 1) * mark_spacing,
    y: center.y + F64((mark.digit - 1) / 3 - 1) * mark_spacing,
  }
}

// A house's top left and bottom right corners.
pub fn area_of(house: House) -> (Point, Point) {
  last = corner_of(house.cell(9))
  (corner_of(house.cell(1)), Point { x: last.x + cell_size, y: last.y + cell_size })
}

// A curve from the ring around one mark to the ring around another. It bows toward the middle of
// the grid, so as not to cross out the marks of the same digit that lie between them.
data Curve { start: Point, control: Point, end: Point }

const ring_radius = 10.0

fn Curve.new(from: Point, to: Point) -> Curve {
  length = from.distance_to(to)
  bow = if length < cell_size { 0.0 } else { min(length * 0.2, 26.0) }
  middle = from.toward(to, length / 2.0)
  (left, right) = (middle.beside(to, bow), middle.beside(to, -bow))
  center = Point { x: grid_size / 2.0, y: grid_size / 2.0 }
  control = if left.distance_to(center) <= right.distance_to(center) { left } else { right }
  Curve { start: from.toward(control, ring_radius), control, end: to.toward(control, ring_radius) }
}

fn Curve.path(self) -> Text { "M {@start.text()} Q {@control.text()} {@end.text()}" }

pub fn curve_between(from: Point, to: Point) -> Text { Curve(from, to).path() }

pub fn arrow_between(from: Point, to: Point) -> Text {
  curve = Curve(from, to)
  neck = curve.end.toward(curve.control, 7.0)
  (left, right) = (neck.beside(curve.end, 4.0), neck.beside(curve.end, -4.0))
  "{curve.path()} L {left.text()} L {curve.end.text()} L {right.text()}"
}

expect place_of(Mark { cell: Cell { row: 2, column: 3 }, digit: 7 }) == Point { x: 132.0, y: 108.0 }
