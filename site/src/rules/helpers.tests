import ./bank { positions_for }
import ./exercise { Exercise }
import ./geometry { Cell, Digit, Mark, Nine }
import ./grid { Grid }
import ./technique { Technique }

// Reads a name such as "r4c7".
pub fn cell(name: Str) -> Cell {
  Cell { row: Nine(name[1] - '0'), column: Nine(name[3] - '0') }
}

// Reads names such as "r4c7 r4c9".
pub fn cells(names: Str) -> List<Cell> { names.words().list().map(name => cell(name)) }

pub fn mark(digit: Digit, name: Str) -> Mark { Mark { cell: cell(name), digit } }

// Reads 81 characters, of which any that isn't a digit is an empty cell.
pub fn grid_of(text: Str) -> Grid { Grid(text.bytes.map(byte => Digit.of(Int(byte) - '0')), []) }

pub fn exercise_of(text: Str) -> Exercise { Exercise.parse(text) else panic("not an exercise") }

// The easiest step here is pointing: box 5 has its 9s in r5c4 and r6c4, which erases the 9 in r9c4.
// There's also a claiming, a hidden pair, a naked triple, an X-wing and a swordfish.
pub const many_ways =
  "1hgdbc569492g561c8c561h924gec964g8b1g64b1hiec218i356g4h4c5ibg169g5c614h2621hgdci5"

// The easiest step here is the hidden pair of 8 and 9 in r8c1 and r8c3.
pub const hidden_eight_nine =
  "72eA96dH3dfc2H5iGai8aCG4e2fcgbIDha6e1I65B38D7e4hFAgbcif3d8eAg9bhai7f2ced2eg43If18"

// No single is waiting here, and no technique applies.
pub const beyond_the_nine =
  "1fbhe7d9ce3da2ifg8gh96dc5badg53ab9hfi1ce8fgd26bhgi4ace3efdghb1ib4Aicehf7hi7bfa3ed"

pub const solved =
  "534678912672195348198342567859761423426853791713924856961537284287419635345286179"

// The bank's 30 exercises for a technique.
pub fn banked(technique: Technique) -> List<Exercise> {
  positions_for(technique).map(text => exercise_of(text))
}

// A takes a hidden pair and then a naked pair. B takes an X-wing, and then something harder.
pub const puzzle_a =
  "..96723..8......1..5.........63....5...4.7...1....92.........3..8......6..42839.."

pub const puzzle_b =
  "87.5.1..9.3.6....1..6.......178....269..7..182....936.......1..9....3.8.4..7.6.95"
