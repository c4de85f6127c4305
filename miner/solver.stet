// A quick solver, for making puzzles. Nothing here is trusted: the page files every position again.
import random { Rng }
import /site/src/rules/geometry { Cell, Digit, all_cells, all_houses, one_to_nine }

const cells = all_cells()
const houses = all_houses().map(house => house.cells())

// Bit n of a mask stands for the digit n.
const all_digits: u16 = 0b11_1111_1110

pub type Board { digits: [u8; 81] = [0; 81], used: [u16; 27] = [0; 27] }

pub fn Board.new() -> Board { Board {} }

pub fn Board.digit_at(self, cell: Cell) -> Digit? { Digit.of(@digits[cell.index()]) }

pub fn Board.filled_count(self) -> Int { @digits.count(digit => digit != 0) }

pub fn Board.write(edit self, cell: Cell, digit: Digit) {
  @digits[cell.index()] = u8(digit)
  @flip(cell, digit)
}

pub fn Board.erase(edit self, cell: Cell) {
  digit = @digit_at(cell) else return
  @digits[cell.index()] = 0
  @flip(cell, digit)
}

fn Board.flip(edit self, cell: Cell, digit: Digit) {
  for slot in slots(cell) { @used[slot] ^= u16(1) << digit }
}

fn slots(cell: Cell) -> [Int; 3] { [cell.row - 1, cell.column + 8, cell.box() + 17] }

fn Board.options(self, cell: Cell) -> u16 {
  if @digits[cell.index()] != 0 { return 0 }
  at = slots(cell)
  all_digits & ~(@used[at[0]] | @used[at[1]] | @used[at[2]])
}

// The empty cell that has the fewest options, or none if the board is full.
fn Board.tightest_cell(self) -> Cell? {
  var best: Cell? = none, fewest = 10
  for cell in cells {
    if @digits[cell.index()] != 0 { continue }
    count = @options(cell).count_ones()
    if count <= 1 { return cell }
    if count < fewest { (best, fewest) = (cell, count) }
  }

  best
}

// Stops counting once it has found two.
pub fn Board.count_solutions(edit self) -> Int {
  cell = @tightest_cell() else return 1
  options = @options(cell)
  var count = 0
  for digit in 1..=9 {
    if ((options >> digit) & 1) == 0 { continue }
    @write(cell, digit)
    count += @count_solutions()
    @erase(cell)
    if count >= 2 { return 2 }
  }

  count
}

// Returns false, and leaves the board as it was, if it can't be finished.
pub fn Board.finish_at_random(edit self, edit rng: Rng) -> Bool {
  cell = @tightest_cell() else return true
  options = @options(cell)
  for digit in rng.sample(one_to_nine, 9) {
    if ((options >> digit) & 1) == 0 { continue }
    @write(cell, digit)
    if @finish_at_random(edit rng) { return true }
    @erase(cell)
  }

  false
}

// Writes in each digit that's alone in its cell or its house, until there are no more.
pub fn Board.write_singles(edit self) {
  while @find_single() is some((cell, mask)) { @write(cell, Digit(mask.trailing_zeros())) }
}

fn Board.find_single(self) -> (Cell, u16)? {
  for house in houses {
    var once: u16 = 0, twice: u16 = 0
    for cell in house {
      options = @options(cell)
      if options.count_ones() == 1 { return (cell, options) }
      twice |= once & options
      once |= options
    }

    for cell in house {
      alone = @options(cell) & once & ~twice
      if alone != 0 { return (cell, alone) }
    }
  }

  none
}
