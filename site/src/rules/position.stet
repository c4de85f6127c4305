import ./geometry { Cell, Digit, all_cells }
import ./grid { Grid }
import ./solution { Solution }

// A digit came with the puzzle, or has been worked out since, or hasn't been written yet.
pub type Ink = printed | written | blank

// A moment in the solving of a puzzle.
pub type Position { pub readonly solution: Solution, inks: List<Ink> }
  claim @inks.size == 81

pub fn Position.new(take solution: Solution, ink_at: fn(Cell) -> Ink) -> Position {
  Position { solution, inks: List.filled_by(81, index => ink_at(Cell.at(index))) }
}

pub fn Position.ink_at(self, cell: Cell) -> Ink { @inks[cell.index()] }

pub fn Position.grid(self) -> Grid {
  claim result.leads_to(@solution)
  claim every cell: Cell { (result.digit_at(cell) is none) == (@ink_at(cell) == :blank) }

  Grid(List.filled_by(81, index => @visible_digit(Cell.at(index))))
}

fn Position.visible_digit(self, cell: Cell) -> Digit? {
  if @ink_at(cell) == :blank { none } else { @solution.at(cell) }
}

// As text, a position is its solution in reading order, with each ink in an alphabet of its own.
table alphabet(ink: Ink) -> Str {
  :printed => "123456789"
  :written => "ABCDEFGHI"
  :blank   => "abcdefghi"
}

pub fn Position.text(self) -> Text {
  all_cells().map(cell => "{Char(alphabet(@ink_at(cell))[@solution.at(cell) - 1])}").join("")
}

// Returns none unless the text is a whole solution that obeys the rules.
pub fn Position.parse(text: Str) -> Position? {
  entries = text.bytes.filter_map(letter => parse_letter(letter))
  if text.size != 81 or entries.size != 81 { return none }
  solution = try Solution.of(entries.map(((_, digit)) => digit))
  Position(solution, cell => entries[cell.index()].0)
}

fn parse_letter(letter: u8) -> (Ink, Digit)? {
  for ink in Ink.all {
    if alphabet(ink).find(letter) is some(at) { return (ink, Digit(at + 1)) }
  }

  none
}
