// The picture of a grid. It has no controls, so the guide can use it too.
import ../drawing/layout { cell_size, center_of, grid_size, place_of }
import ../rules/geometry { Digit, Mark, all_cells, one_to_nine }
import ../rules/grid { Grid }
import ../rules/position { Position }

// If any marks are `lit`, the rest of the grid fades.
pub view Sheet(
  position: Position,
  grid: Grid,
  lit: List<Mark> = [],
  erased: List<Mark> = [],
  under: view(),
  over: view(),
) {
  <svg
    class="paper"
    class.focused={not lit.is_empty()}
    viewBox="-18 -18 562 562"
    aria-hidden="true"
  >
    <rect class="ground" width={grid_size} height={grid_size}/>
    under()
    <Rulings/>
    <Digits position={position} grid={grid}/>
    for mark in grid.all_marks() key mark {
      at = place_of(mark)
      <text
        class="mark"
        class.lit={lit.has(mark)}
        class.erased={erased.has(mark)}
        x={at.x}
        y={at.y}
      >
        "{mark.digit}"
      </text>
    }
    over()
  </svg>
}

// A puzzle as far as it's been typed.
pub view Preview(clues: [Digit?]) {
  <svg class="preview" viewBox="-18 -18 562 562" role="img" aria-label="Preview">
    <rect class="ground" width={grid_size} height={grid_size}/>
    <Rulings/>
    for cell in all_cells()[..min(clues.size, 81)] key cell {
      digit = clues[cell.index()] else continue
      at = center_of(cell)
      <text class="digit printed" x={at.x} y={at.y}>"{digit}"</text>
    }
  </svg>
}

view Rulings() {
  for line in 1..9 {
    at = F64(line) * cell_size
    <path class="ruling" d="M {at} 0 V {grid_size} M 0 {at} H {grid_size}"/>
  }
  <path class="ruling heavy" d="M 180 0 V 540 M 360 0 V 540 M 0 180 H 540 M 0 360 H 540"/>
  <rect class="ruling heavy" width={grid_size} height={grid_size} rx="2"/>
  for number in one_to_nine {
    at = (F64(number) - 0.5) * cell_size
    <text class="coordinate" x={at} y="-11">"{number}"</text>
    <text class="coordinate" x="-11" y={at}>"{number}"</text>
  }
}

view Digits(position: Position, grid: Grid) {
  for cell in all_cells() key cell {
    digit = grid.digit_at(cell) else continue
    at = center_of(cell)
    <text class="digit {position.ink_at(cell).name}" x={at.x} y={at.y}>"{digit}"</text>
  }
}
