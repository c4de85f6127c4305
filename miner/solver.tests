import /site/src/rules/bank { deal, positions_for }
import /site/src/rules/search { solutions_of }
import /site/src/rules/technique { Technique }

fn board_of(text: Str) -> Board {
  var board = Board()
  for at, byte in text.bytes {
    if Digit.of(Int(byte) - '0') is some(digit) { board.write(Cell.at(at), digit) }
  }

  board
}

const classic = "53..7....6..195....98....6.8...6...34..8.3..17...2...6.6....28....419..5....8..79"

fn solutions(text: Str) -> Int {
  var board = board_of(text)
  board.count_solutions()
}

test "a puzzle has no solution, one, or more" {
  expect solutions("531" + classic[3..]) == 0
  expect solutions(classic) == 1
  expect solutions(".".repeat(27) + classic[27..]) == 2
}

test "singles are enough for an easy puzzle" {
  var board = board_of(classic)
  board.write_singles()
  expect board.filled_count() == 81
  expect board.digit_at(Cell { row: 1, column: 3 }) == 4
}

test "the printed clues of each position in the bank have exactly one solution" {
  for text in Technique.all.flat_map(technique => positions_for(technique)) {
    expect solutions(text) == 1
  }
}

test "and so do those of a position that's been disguised" (technique: Technique, seed: Int) {
  var rng = random.new(seed)
  expect solutions(deal(technique, edit rng).position.text()) == 1
}

// Takes clues from a finished grid, and may then write in any digit that doesn't clash.
fn random_puzzle(edit rng: Rng) -> Board {
  var board = Board()
  _ = board.finish_at_random(edit rng)
  blanks = rng.sample(cells, 30 + rng.below(28))
  for cell in blanks { board.erase(cell) }
  options = one_to_nine.filter(digit => ((board.options(blanks[0]) >> digit) & 1) == 1)
  if rng.chance(0.5) { board.write(blanks[0], options[rng.below(options.size)]) }
  board
}

test "the page's search counts as many solutions as this solver does" {
  set_time_limit(120s)
  var rng = random.new(1), tally = [0, 0, 0]
  for _ in 0..400 {
    var board = random_puzzle(edit rng)
    count = board.count_solutions()
    expect min(solutions_of(cells.map(cell => board.digit_at(cell))).size, 2) == count
    tally[count] += 1
  }

  expect tally.all(times => times >= 30)
}
