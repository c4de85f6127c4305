// The nine techniques as a book would state them, in terms of cells, digits and houses. Only proofs
// use this, and it shares nothing with the search but the grid. agreement.stet joins the two.
import ./geometry { Cell, Digit, House, Mark, Nine }
import ./grid { Grid }
import ./technique { Technique }

// Two or three things, in any order.
pub type Few<T: Equal> = two(T, T) | three(T, T, T)

pub spec fn Few.has(self, item: T) -> Bool {
  match self {
    :two(a, b) => item == a or item == b
    :three(a, b, c) => item == a or item == b or item == c
  }
}

pub spec fn Few.are_different(self) -> Bool {
  match self {
    :two(a, b) => a != b
    :three(a, b, c) => a != b and a != c and b != c
  }
}

pub spec fn Few.is_pair(self) -> Bool { self is :two(_, _) }

// Pointing and claiming: all of a digit's marks in `home` lie in `cover`.
pub data Locked { digit: Digit, home: House, cover: House }

pub spec fn Locked.rests_on(self, grid: Grid, cell: Cell) -> Bool {
  @home.has(cell) and grid.has(Mark { cell, digit: @digit })
}

pub spec fn Locked.erases(self, grid: Grid, mark: Mark) -> Bool {
  (@home.kind == :box) != (@cover.kind == :box)
    and (any cell: Cell { @rests_on(grid, cell) })
    and (every cell: Cell {
      if @rests_on(grid, cell) { @cover.has(cell) }
    })
    and mark.digit == @digit
    and @cover.has(mark.cell)
    and not @home.has(mark.cell)
}

// Some cells of a house, and as many digits.
pub data Bunch { house: House, cells: Few<Cell>, digits: Few<Digit> }

pub spec fn Bunch.is_well_formed(self) -> Bool {
  @cells.are_different()
    and @digits.are_different()
    and @cells.is_pair() == @digits.is_pair()
    and every cell: Cell {
      if @cells.has(cell) { @house.has(cell) }
    }
}

// The cells are empty and have only those digits, which go from the rest of the house.
pub spec fn Bunch.erases_as_naked(self, grid: Grid, mark: Mark) -> Bool {
  @is_well_formed()
    and @cells_are_marked(grid)
    and @cells_have_no_others(grid)
    and @house.has(mark.cell)
    and not @cells.has(mark.cell)
    and @digits.has(mark.digit)
}

pub spec fn Bunch.cells_are_marked(self, grid: Grid) -> Bool {
  every cell: Cell {
    if @cells.has(cell) { not grid.marks_at(cell).is_empty() }
  }
}

pub spec fn Bunch.cells_have_no_others(self, grid: Grid) -> Bool {
  every mark: Mark {
    if grid.has(mark) and @cells.has(mark.cell) { @digits.has(mark.digit) }
  }
}

// The digits are still to be placed and fit only in those cells, whose other marks go.
pub spec fn Bunch.erases_as_hidden(self, grid: Grid, mark: Mark) -> Bool {
  @is_well_formed()
    and @digits_are_marked(grid)
    and @digits_fit_nowhere_else(grid)
    and @cells.has(mark.cell)
    and not @digits.has(mark.digit)
}

pub spec fn Bunch.digits_are_marked(self, grid: Grid) -> Bool {
  every digit: Digit {
    if @digits.has(digit) { not grid.marks_in(@house, digit).is_empty() }
  }
}

pub spec fn Bunch.digits_fit_nowhere_else(self, grid: Grid) -> Bool {
  every mark: Mark {
    if @hides(grid, mark) { @cells.has(mark.cell) }
  }
}

pub spec fn Bunch.hides(self, grid: Grid, mark: Mark) -> Bool {
  grid.has(mark) and @house.has(mark.cell) and @digits.has(mark.digit)
}

// X-wing and swordfish: in some rows, a digit fits in only as many columns, or the other way round.
pub data Fish { digit: Digit, is_in_rows: Bool, lines: Few<Nine>, crossings: Few<Nine> }

pub spec fn Fish.line_of(self, cell: Cell) -> Nine {
  if @is_in_rows { cell.row } else { cell.column }
}

pub spec fn Fish.crossing_of(self, cell: Cell) -> Nine {
  if @is_in_rows { cell.column } else { cell.row }
}

pub spec fn Fish.rests_on(self, grid: Grid, cell: Cell) -> Bool {
  @lines.has(@line_of(cell)) and grid.has(Mark { cell, digit: @digit })
}

pub spec fn Fish.erases(self, grid: Grid, mark: Mark) -> Bool {
  @lines.are_different()
    and @crossings.are_different()
    and @lines.is_pair() == @crossings.is_pair()
    and @lines_are_marked(grid)
    and @fits_nowhere_else(grid)
    and mark.digit == @digit
    and @crossings.has(@crossing_of(mark.cell))
    and not @lines.has(@line_of(mark.cell))
}

pub spec fn Fish.line(self, number: Nine) -> House {
  House { kind: if @is_in_rows { :row } else { :column }, number }
}

pub spec fn Fish.lines_are_marked(self, grid: Grid) -> Bool {
  every number: Nine {
    if @lines.has(number) { not grid.marks_in(@line(number), @digit).is_empty() }
  }
}

pub spec fn Fish.fits_nowhere_else(self, grid: Grid) -> Bool {
  every cell: Cell {
    if @rests_on(grid, cell) { @crossings.has(@crossing_of(cell)) }
  }
}

// A cell marked AB sees one marked AC and one marked BC, so C goes from any cell that sees both.
pub data YWing { pivot: Cell, left: Cell, right: Cell, a: Digit, b: Digit, c: Digit }

pub spec fn has_just(grid: Grid, cell: Cell, first: Digit, second: Digit) -> Bool {
  first != second and every digit: Digit {
    grid.has(Mark { cell, digit }) == (digit == first or digit == second)
  }
}

pub spec fn YWing.erases(self, grid: Grid, mark: Mark) -> Bool {
  has_just(grid, @pivot, @a, @b)
    and has_just(grid, @left, @a, @c)
    and has_just(grid, @right, @b, @c)
    and @pivot.sees(@left)
    and @pivot.sees(@right)
    and mark.digit == @c
    and mark.cell.sees(@left)
    and mark.cell.sees(@right)
}

pub type Reason = locked(Locked) | naked(Bunch) | hidden(Bunch) | fish(Fish) | y_wing(YWing)

pub spec fn Reason.technique(self) -> Technique {
  match self {
    :locked(locked) => if locked.home.kind == :box { :pointing } else { :claiming }
    :naked(bunch) => if bunch.cells.is_pair() { :naked_pair } else { :naked_triple }
    :hidden(bunch) => if bunch.cells.is_pair() { :hidden_pair } else { :hidden_triple }
    :fish(fish) => if fish.lines.is_pair() { :x_wing } else { :swordfish }
    :y_wing(_) => :y_wing
  }
}

pub spec fn Reason.erases(self, grid: Grid, mark: Mark) -> Bool {
  grid.has(mark) and match self {
    :locked(locked) => locked.erases(grid, mark)
    :naked(bunch) => bunch.erases_as_naked(grid, mark)
    :hidden(bunch) => bunch.erases_as_hidden(grid, mark)
    :fish(fish) => fish.erases(grid, mark)
    :y_wing(wing) => wing.erases(grid, mark)
  }
}

// Whether this is one of the cells that a player has to tap.
pub spec fn Reason.rests_on(self, grid: Grid, cell: Cell) -> Bool {
  match self {
    :locked(locked) => locked.rests_on(grid, cell)
    :naked(bunch) => bunch.cells.has(cell)
    :hidden(bunch) => any digit: Digit { bunch.hides(grid, Mark { cell, digit }) }
    :fish(fish) => fish.rests_on(grid, cell)
    :y_wing(wing) => cell == wing.pivot or cell == wing.left or cell == wing.right
  }
}
