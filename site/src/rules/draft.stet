// An answer while the player is still putting it together.
import ./exercise { Exercise }
import ./geometry { Cell, Mark }
import ./grid { Grid }
import ./judge { Answer }
import ./pattern { Pattern }
import ./subset { Subset }

// What a tap on the grid is for. The player can switch, and so give the two parts in either order.
pub type Part = mark | reason

// `opened` is a cell whose marks are being offered as large buttons, since a finger can't hit one.
pub data Draft {
  part: Part = :mark,
  opened: Cell? = none,
  mark: Mark? = none,
  cells: List<Cell> = [],
}

pub fn Draft.tap(edit self, cell: Cell) {
  // A tap adds or takes back just its own cell, and only when it's for the reason.
  claim @mark == old @mark
  claim every other: Cell {
    (@cells.has(other) != old @cells.has(other)) == (other == cell and old @part == :reason)
  }

  if @part == :mark {
    @opened = if @opened == cell { none } else { cell }
  } else if @cells.has(cell) {
    @cells.retain(other => other != cell)
  } else {
    @cells.push(cell)
  }
}

pub fn Draft.choose(edit self, mark: Mark) {
  @mark = mark
  @switch_to(:reason)
}

pub fn Draft.switch_to(edit self, part: Part) {
  @part = part
  @opened = none
}

// Every pattern has a cell besides the mark's own, so without one there's nothing to judge yet.
pub fn Draft.answer(self) -> Answer? {
  claim if result is some(answer) { answer.mark == @mark and answer.cells == @cells }
  claim (result is not none) == (@mark is some(mark) and any cell in @cells { cell != mark.cell })

  mark = try @mark
  if @cells.all(cell => cell == mark.cell) { none } else { Answer { mark, cells: @cells } }
}

// Nothing keeps a valid use from the judge: its cells are empty, so they can be tapped, and one of
// them isn't the mark's own, so Check can be pressed.
pub proof fn any_use_can_be_given(exercise: Exercise, pattern: Pattern, mark: Mark) {
  require pattern.erases(exercise.grid, mark)

  spec cells = pattern.cells(exercise.grid)
  claim every cell in cells { exercise.grid.digit_at(cell) is none }
  claim Draft { mark, cells }.answer() == Answer { mark, cells }

  rests_on_another_cell(exercise.grid, pattern, mark)
}

proof fn rests_on_another_cell(grid: Grid, pattern: Pattern, mark: Mark) {
  require pattern.erases(grid, mark) and every other: Mark { not grid.is_single(other) }
  claim any cell in pattern.cells(grid) { cell != mark.cell }

  if pattern is :subset(subset) { subset_has_another_cell(grid, subset, mark) }
  prove any other in pattern.marks(grid) { other.cell != mark.cell }
}

// A hidden set may start in the mark's own cell, but its digit would be a single if it ended there.
proof fn subset_has_another_cell(grid: Grid, subset: Subset, mark: Mark) {
  require subset.holds(grid) and subset.aims_at(mark)
  require every other: Mark { not grid.is_single(other) }
  claim any other in subset.marks(grid) { other.cell != mark.cell }

  (frame, thing) = (subset.frame, subset.things.first)
  first = frame.mark(thing, frame.spots_for(grid, thing)[0])
  if frame is :hidden(house) {
    prove not grid.is_single(first) and not grid.is_alone_in(house, first)
  }
}
