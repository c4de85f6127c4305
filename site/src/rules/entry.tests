import ./helpers { cell, mark, puzzle_a, solved }

fn problem(text: Str) -> PuzzleProblem? {
  if read_puzzle(text) is :refused(:in_puzzle(found)) { found } else { none }
}

test "a puzzle is read as it's typed, whatever its layout" {
  :accepted(position) = read_puzzle(puzzle_a) else panic("refused")
  expect position.text().starts_with("da96723eh8")
  rows = List.filled_by(9, row => "| {puzzle_a[row * 9..row * 9 + 9].replace(".", "0")}\t|\u{a0}")
  expect read_puzzle(rows.join("\r\n+---+\n")) == :accepted(position)
}

test "a grid that's already full is accepted" { expect read_puzzle(solved) is :accepted(_) }

test "a puzzle is refused for the first problem that it has" {
  expect problem("x" + puzzle_a[1..]) == PuzzleProblem.stray('x')
  expect problem("99é,x") == PuzzleProblem.stray('é') and problem("５") == PuzzleProblem.stray('５')
  expect problem(puzzle_a[..80]) == PuzzleProblem.miscounted(80)
  expect problem("9" + puzzle_a) == PuzzleProblem.miscounted(82)
    and problem(" -") == PuzzleProblem.miscounted(0)
  expect problem("9" + puzzle_a[1..]) == PuzzleProblem.repeated(9, cell("r1c1"), cell("r1c3"))
  expect problem(".4" + puzzle_a[2..]) == PuzzleProblem.no_solution
  expect problem(".".repeat(81)) == PuzzleProblem.many_solutions
}

test "a digit can be repeated in a row, a column or a box" {
  other = cell(each("r1c9", "r9c1", "r3c3"))
  text = ("7".pad_end(other.index(), fill: '.') + "7").pad_end(81, fill: '.')
  expect problem(text) == PuzzleProblem.repeated(7, cell("r1c1"), other)
}

test "two solutions are one too many" {
  // The 1s and 3s of rows 4 and 5 could be swapped in columns 6 and 9.
  expect problem(solved.replace("859761423426853791", "85976.42.42685.79."))
    == PuzzleProblem.many_solutions
}

fn list_problem(list: Str) -> ListProblem? {
  if read_entry(puzzle_a, list) is :refused(:in_list(found)) { found } else { none }
}

test "a puzzle starts without just the listed marks, and only keeps note of each once" {
  :accepted(whole) = read_puzzle(puzzle_a) else panic("refused")
  :accepted(position) = read_entry(puzzle_a, "23r5c3 37r6c3 2r5c3") else panic("refused")
  expect position.text() == "{whole.text()} 2r5c3 3r5c3 3r6c3 7r6c3"
}

test "a list that names no penciled mark changes nothing, even if it names a printed digit" {
  list = each("", " ,\n,", "9r5c3", "1r1c3", "9r1c3", "123456789r1c3")
  expect read_entry(puzzle_a, list) == read_puzzle(puzzle_a)
}

test "a puzzle's own problem comes before its list's" {
  puzzle =
    each("x" + puzzle_a, "9" + puzzle_a, "9" + puzzle_a[1..], ".4" + puzzle_a[2..], ".".repeat(81))
  expect read_entry(puzzle, each("x", "4r1c1")) == read_puzzle(puzzle)
}

test "a list is refused for its first malformed word, and then for its first true digit" {
  expect list_problem("2r5c3 R6c3 x") == ListProblem.malformed("R6c3")
  expect list_problem("4r1c1 x") == ListProblem.malformed("x")
  expect list_problem("2r5c3 9r1c3 358r1c9 4r1c1") == ListProblem.true_digit(mark(8, "r1c9"))
}

test "no empty cell's true digit can be listed, even where a single would fill it" {
  :accepted(position) = read_puzzle(puzzle_a) else panic("refused")
  empty = each(position.cells_in(:blank))
  digit = position.solution.at(empty)
  expect list_problem("{digit}{empty.name()}")
    == ListProblem.true_digit(Mark { cell: empty, digit })
}
