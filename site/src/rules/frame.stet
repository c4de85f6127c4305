import ./geometry { Cell, Digit, House, Mark, Nine, all_houses, one_to_nine }
import ./grid { Grid }
import ./solution { Solution }

// A way to see part of the puzzle as nine things, each of which takes a different one of nine
// spots.
pub type Frame =
  | naked(House)         // Each place in the house takes a digit.
  | hidden(House)        // Each digit takes a place in the house.
  | fish_rows(Digit)     // Each row takes a column for the digit.
  | fish_columns(Digit)  // Each column takes a row for the digit.

pub fn all_frames() -> List<Frame> {
  claim every frame: Frame { result.has(frame) }

  houses = all_houses()
  naked = houses.map(house => Frame.naked(house))
  hidden = houses.map(house => Frame.hidden(house))
  rows = one_to_nine.map(digit => Frame.fish_rows(digit))
  columns = one_to_nine.map(digit => Frame.fish_columns(digit))
  prove every house: House { naked.has(:naked(house)) and hidden.has(:hidden(house)) }

  prove every frame: Frame {
    naked.has(frame) or hidden.has(frame) or rows.has(frame) or columns.has(frame)
  }

  naked + hidden + rows + columns
}

// The mark which says that this thing might take this spot.
pub fn Frame.mark(self, thing: Nine, spot: Nine) -> Mark {
  match self {
    :naked(house) => Mark { cell: house.cell(thing), digit: spot }
    :hidden(house) => Mark { cell: house.cell(spot), digit: thing }
    :fish_rows(digit) => Mark { cell: Cell { row: thing, column: spot }, digit }
    :fish_columns(digit) => Mark { cell: Cell { row: spot, column: thing }, digit }
  }
}

// The thing and the spot that a mark stands for, or none if it's outside the frame.
pub fn Frame.locate(self, mark: Mark) -> (Nine, Nine)? {
  claim if result is some((thing, spot)) { @mark(thing, spot) == mark }
  claim every thing: Nine {
    every spot: Nine {
      if @mark(thing, spot) == mark { result == some((thing, spot)) }
    }
  }

  cell = mark.cell
  match self {
    :naked(house) if house.has(cell) => (house.place_of(cell), mark.digit)
    :hidden(house) if house.has(cell) => (mark.digit, house.place_of(cell))
    :fish_rows(digit) if digit == mark.digit => (cell.row, cell.column)
    :fish_columns(digit) if digit == mark.digit => (cell.column, cell.row)
    else => none
  }
}

pub fn Frame.spots_for(self, grid: Grid, thing: Nine) -> List<Nine> {
  claim every spot: Nine { result.has(spot) == grid.has(@mark(thing, spot)) }

  one_to_nine.filter(spot => grid.has(@mark(thing, spot)))
}

pub fn Frame.marks_for(self, grid: Grid, thing: Nine) -> List<Mark> {
  claim every mark: Mark {
    result.has(mark) == (grid.has(mark) and @locate(mark) is some((owner, _)) and owner == thing)
  }

  @spots_for(grid, thing).map(spot => @mark(thing, spot))
}

// The spot that a thing takes in the end.
pub spec fn Frame.true_spot(self, solution: Solution, thing: Nine) -> Nine {
  opaque

  claim solution.has(@mark(thing, result))

  match self {
    :naked(house) => solution.at(house.cell(thing))
    :hidden(house) => house.place_of(solution.cell_of(house, thing))
    :fish_rows(digit) => solution.cell_of(House { kind: :row, number: thing }, digit).column
    :fish_columns(digit) => solution.cell_of(House { kind: :column, number: thing }, digit).row
  }
}

pub proof fn Frame.no_spot_is_shared(self, solution: Solution, a: Nine, b: Nine, spot: Nine) {
  require solution.has(@mark(a, spot)) and solution.has(@mark(b, spot))
  claim a == b
}

// A thing that still has a mark isn't settled, so its true spot is marked too.
pub proof fn Frame.true_spot_is_marked(
  self,
  grid: Grid,
  solution: Solution,
  thing: Nine,
  spot: Nine,
) {
  require grid.leads_to(solution) and grid.has(@mark(thing, spot))
  claim grid.has(@mark(thing, @true_spot(solution, thing)))
}
