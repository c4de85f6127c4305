// The things that get drawn on a Sheet, under its digits or over them.
import ../drawing/layout { area_of, center_of, corner_of, place_of }
import ../rules/geometry { Cell, House, Mark }

pub view Tint(cell: Cell, kind: Literal) {
  corner = corner_of(cell)

  <rect class="tint {kind}" x={corner.x + 2.5} y={corner.y + 2.5} width="55" height="55" rx="5"/>
}

// A stroke of highlighter over a whole house.
pub view Wash(house: House, kind: Literal) {
  (from, to) = area_of(house)

  <rect class="wash {kind}" x={from.x} y={from.y} width={to.x - from.x} height={to.y - from.y}/>
}

// A digit that's just been written stands out by its shape, and so in any colors.
pub view Ring(cell: Cell) {
  at = center_of(cell)

  <circle class="ring" cx={at.x} cy={at.y} r="24"/>
}

pub view Strike(mark: Mark, is_ringed: Bool = true) {
  at = place_of(mark)

  <g class="strike">
    if is_ringed { <circle cx={at.x} cy={at.y} r="10"/> }
    <path pathLength="1" d="M {at.x - 7.0} {at.y - 7.0} l 14 14"/>
  </g>
}
