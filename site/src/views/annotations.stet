// The things that get drawn on a Sheet, under its digits or over them.
import ../drawing/layout { corner_of, place_of }
import ../rules/geometry { Cell, Mark }

pub view Tint(cell: Cell, kind: Literal) {
  corner = corner_of(cell)

  <rect class="tint {kind}" x={corner.x + 2.5} y={corner.y + 2.5} width="55" height="55" rx="5"/>
}

pub view Strike(mark: Mark) {
  at = place_of(mark)

  <g class="strike">
    <circle cx={at.x} cy={at.y} r="10"/>
    <path pathLength="1" d="M {at.x - 8.0} {at.y + 8.0} l 16 -16"/>
  </g>
}
