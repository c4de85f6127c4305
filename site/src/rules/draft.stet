// An answer while the player is still putting it together.
import ./geometry { Cell, Mark }
import ./judge { Answer }

// What a tap on the grid is for. The player can switch, and so give the two parts in either order.
pub type Part = mark | reason

// `opened` is a cell whose marks are being offered as large buttons, since a finger can't hit one.
pub data Draft {
  part: Part = :mark,
  opened: Cell? = none,
  mark: Mark? = none,
  cells: List<Cell> = [],
}

pub fn Draft.tap(edit self, cell: Cell) {
  if @part == :mark {
    @opened = if @opened == cell { none } else { cell }
  } else if @cells.has(cell) {
    @cells.retain(other => other != cell)
  } else {
    @cells.push(cell)
  }
}

pub fn Draft.choose(edit self, mark: Mark) {
  @mark = mark
  @switch_to(:reason)
}

pub fn Draft.switch_to(edit self, part: Part) {
  @part = part
  @opened = none
}

// Every pattern has a cell besides the mark's own, so without one there's nothing to judge yet.
pub fn Draft.answer(self) -> Answer? {
  mark = try @mark
  if @cells.all(cell => cell == mark.cell) { none } else { Answer { mark, cells: @cells } }
}
