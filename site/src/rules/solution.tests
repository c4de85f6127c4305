import ./helpers { solved }

fn digits_of(text: Str) -> List<Digit> { text.bytes.map(byte => Digit(byte - '0')) }

test "a finished grid is a solution" {
  expect Solution.of(digits_of(solved))?.at(Cell { row: 2, column: 4 }) == 1
}

test "a grid with any two different digits swapped isn't" (a: Cell, b: Cell) {
  var digits = digits_of(solved)
  is_same = digits[a.index()] == digits[b.index()]
  digits.swap(a.index(), b.index())
  expect (Solution.of(digits) is not none) == is_same
}

test "nor is a grid that's cut short" { expect Solution.of(digits_of(solved[..80])) is none }
