import ./geometry { Cell, Digit, Mark, all_cells }
import ./grid { Grid, a_single_is_the_answer }
import ./pattern { Pattern }
import ./solution { Solution }

// A digit came with the puzzle, or has been worked out since, or hasn't been written yet. It's
// fresh if it's one of the singles that were written last.
pub type Ink = printed | written | blank | fresh

// A moment in the solving of a puzzle. `erased` has the marks that were left out at the start,
// and those that arguments have taken away.
pub type Position { pub readonly solution: Solution, inks: List<Ink>, erased: List<Mark> = [] }
  claim @inks.size == 81
  claim every mark in @erased { not @solution.has(mark) }

pub fn Position.new(take solution: Solution, ink_at: fn(Cell) -> Ink) -> Position {
  Position { solution, inks: List.filled_by(81, index => ink_at(Cell.at(index))) }
}

pub fn Position.ink_at(self, cell: Cell) -> Ink { @inks[cell.index()] }

pub fn Position.cells_in(self, ink: Ink) -> List<Cell> {
  claim every cell: Cell { result.has(cell) == (@ink_at(cell) == ink) }

  all_cells().filter(cell => @ink_at(cell) == ink)
}

pub fn Position.grid(self) -> Grid {
  claim result.leads_to(@solution)
  claim every cell: Cell { (result.digit_at(cell) is none) == (@ink_at(cell) == :blank) }

  Grid(List.filled_by(81, index => @visible_digit(Cell.at(index))), @erased)
}

pub fn Position.after_erasing(self, pattern: Pattern) -> Position {
  claim result.solution == @solution
  claim every cell: Cell { result.ink_at(cell) == @ink_at(cell) }
  claim every mark: Mark {
    result.grid().has(mark) == (@grid().has(mark) and not pattern.erases(@grid(), mark))
  }

  prove every mark: Mark {
    if pattern.erases(@grid(), mark) { not @solution.has(mark) }
  } by {
    pattern.spares_the_answer(@grid(), @solution, mark)
  }

  Position { ..self, erased: @erased + pattern.erased(@grid()) }
}

// Leaves marks out with no argument for them.
pub fn Position.without(self, marks: [Mark]) -> Position {
  proved require every mark in marks { not @solution.has(mark) }

  Position { ..self, erased: @erased + marks }
}

// Writes in singles until none is left.
pub fn Position.after_singles(self) -> Position {
  claim @is_filled_in_by(result)
  claim every mark: Mark { not result.grid().is_single(mark) }

  var position = Position {
    ..self,
    inks: @inks.map(ink => if ink == :fresh { Ink.written } else { ink }),
  }

  loop {
    invariant @is_filled_in_by(position)

    singles = position.grid().singles()
    if singles.is_empty() { return position }
    position = position.after_writing(singles)
  }
}

// The later position only differs by its fresh digits, which are just those that this one lacks.
pub spec fn Position.is_filled_in_by(self, later: Position) -> Bool {
  later.solution == @solution and later.erased == @erased and every cell: Cell {
    match @ink_at(cell) {
      :printed => later.ink_at(cell) == :printed
      :written | :fresh => later.ink_at(cell) == :written
      :blank => later.ink_at(cell) is :blank | :fresh
    }
  }
}

pub proof fn Position.loses_only_what_digits_rule_out(self, later: Position) {
  require @is_filled_in_by(later)
  claim every mark: Mark {
    later.grid().has(mark) == (@grid().has(mark) and not later.grid().rules_out(mark))
  }
}

fn Position.after_writing(take self, singles: [Mark]) -> Position {
  // The solution is at hand, but it never gives away a digit that isn't a single.
  proved require every mark in singles { @grid().is_single(mark) }
  claim every mark in singles { result.grid().digit_at(mark.cell) == mark.digit }

  prove every mark in singles { @solution.has(mark) } by {
    a_single_is_the_answer(@grid(), @solution, mark)
  }

  inks = List.filled_by(81, index => {
    if singles.any(mark => mark.cell.index() == index) { Ink.fresh } else { @inks[index] }
  })

  Position { ..self, inks }
}

fn Position.visible_digit(self, cell: Cell) -> Digit? {
  if @ink_at(cell) == :blank { none } else { @solution.at(cell) }
}

// As text, a position is its solution in reading order, with each ink in an alphabet of its own.
// Any erased marks follow, each a word such as "9r5c4".
table alphabet(ink: Ink) -> Str {
  :printed => "123456789"
  :written => "ABCDEFGHI"
  :blank   => "abcdefghi"
  :fresh   => "JKLMNOPQR"
}

pub fn Position.text(self) -> Text {
  letters = all_cells().map(cell => "{Char(alphabet(@ink_at(cell))[@solution.at(cell) - 1])}")
  (letters + @erased.map(mark => " {mark.digit}{mark.cell.name()}")).join("")
}

// Returns none unless the text is a whole solution that obeys the rules, with no true digit erased.
pub fn Position.parse(text: Str) -> Position? {
  (letters, rest) = text.cut(' ')
  entries = letters.bytes.filter_map(letter => parse_letter(letter))
  if letters.size != 81 or entries.size != 81 { return none }
  solution = try Solution.of(entries.map(((_, digit)) => digit))
  var erased = List<Mark>()
  for word in (rest else "").words() { erased.push(try parse_mark(word)) }
  if erased.any(mark => solution.has(mark)) { return none }
  Position { solution, inks: entries.map(((ink, _)) => ink), erased }
}

fn parse_mark(word: Str) -> Mark? {
  // A player may type a cell in capitals, but the page never saves one so.
  if word.has('R') or word.has('C') { return none }
  digit = try word.bytes.first()
  Mark { cell: try Cell.parse(word.bytes[1..]), digit: try Digit.of(Int(digit) - '0') }
}

fn parse_letter(letter: u8) -> (Ink, Digit)? {
  for ink in Ink.all {
    if alphabet(ink).find(letter) is some(at) { return (ink, Digit(at + 1)) }
  }

  none
}
