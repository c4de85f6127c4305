// Highlights one digit all over the grid, which is how pointing, claiming and fish are found.
import ../drawing/layout { center_of, place_of }
import ../rules/geometry { Digit, all_cells, one_to_nine }
import ../session

pub view SpotlightButtons() {
  <div class="spotlight" role="group" aria-label="Highlight a digit">
    <span>"Highlight"</span>
    for digit in one_to_nine {
      <button
        aria-label="Highlight {digit}"
        aria-pressed={session.highlighted == digit}
        on.click={session.toggle_highlight(digit)}
      >
        "{digit}"
      </button>
    }
  </div>
}

pub view Glow(digit: Digit) {
  for mark in session.grid.all_marks().filter(mark => mark.digit == digit) key mark {
    at = place_of(mark)
    <circle class="glow" cx={at.x} cy={at.y} r="10.5"/>
  }
  for cell in all_cells().filter(cell => session.grid.digit_at(cell) == digit) key cell {
    at = center_of(cell)
    <circle class="glow faint" cx={at.x} cy={at.y} r="24"/>
  }
}
