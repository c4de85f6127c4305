import ./helpers { cell, puzzle_a, solved }

fn problem(text: Str) -> Problem? {
  if read_puzzle(text) is :refused(found) { found } else { none }
}

test "a puzzle is read as it's typed, whatever its layout" {
  :accepted(position) = read_puzzle(puzzle_a) else panic("refused")
  expect position.text().starts_with("da96723eh8")
  rows = List.filled_by(9, row => "| {puzzle_a[row * 9..row * 9 + 9].replace(".", "0")}\t|\u{a0}")
  expect read_puzzle(rows.join("\r\n+---+\n")) == :accepted(position)
}

test "a grid that's already full is accepted" { expect problem(solved) is none }

test "a puzzle is refused for the first problem that it has" {
  expect problem("x" + puzzle_a[1..]) == Problem.stray('x')
  expect problem("99é,x") == Problem.stray('é') and problem("５") == Problem.stray('５')
  expect problem(puzzle_a[..80]) == Problem.miscounted(80)
  expect problem("9" + puzzle_a) == Problem.miscounted(82)
    and problem(" -") == Problem.miscounted(0)
  expect problem("9" + puzzle_a[1..]) == Problem.repeated(9, cell("r1c1"), cell("r1c3"))
  expect problem(".4" + puzzle_a[2..]) == Problem.no_solution
  expect problem(".".repeat(81)) == Problem.many_solutions
}

test "a digit can be repeated in a row, a column or a box" {
  other = cell(each("r1c9", "r9c1", "r3c3"))
  text = ("7".pad_end(other.index(), fill: '.') + "7").pad_end(81, fill: '.')
  expect problem(text) == Problem.repeated(7, cell("r1c1"), other)
}

test "two solutions are one too many" {
  // The 1s and 3s of rows 4 and 5 could be swapped in columns 6 and 9.
  expect problem(solved.replace("859761423426853791", "85976.42.42685.79."))
    == Problem.many_solutions
}
