// The keyboard's place in the grid. Only that cell is a stop for the Tab key.
import extra/data_table/cells
import ../rules/geometry { Cell, Digit, Mark, Nine }
import ../session

pub var at = Cell { row: 5, column: 5 }

pub fn move_to(cell: Cell) { @at = cell }

pub fn focus() { Window.focus(@at.name()) }

// Space and Enter aren't here, since they press the cell's button.
pub fn hear(event: KeyEvent) {
  if event.ctrl or event.meta or event.alt { return }
  if cells.move_for(event.key, false, false) is some(move) {
    @at = moved(@at, move)
    focus()
  } else if Digit.of(event.key.to_int() else 0) is some(digit) {
    session.choose(Mark { cell: @at, digit })
  } else {
    return
  }

  event.prevent_default()
}

// Page Up and Page Down move by a box.
fn moved(cell: Cell, move: cells.Move) -> Cell {
  from = cells.Cell { line: cell.row - 1, column: cell.column - 1 }
  to = from.after(move, cells.Cell { line: 8, column: 8 }, 3)
  Cell { row: Nine(to.line + 1), column: Nine(to.column + 1) }
}
