import /site/src/rules/bank { deal, positions_for }
import /site/src/rules/technique { Technique }

fn board_of(text: Str) -> Board {
  var board = Board()
  for at, byte in text.bytes {
    if Digit.of(Int(byte) - '0') is some(digit) { board.write(Cell.at(at), digit) }
  }

  board
}

const classic = "53..7....6..195....98....6.8...6...34..8.3..17...2...6.6....28....419..5....8..79"

fn solutions(text: Str) -> Int {
  var board = board_of(text)
  board.count_solutions()
}

test "a puzzle has no solution, one, or more" {
  expect solutions("531" + classic[3..]) == 0
  expect solutions(classic) == 1
  expect solutions(".".repeat(27) + classic[27..]) == 2
}

test "singles are enough for an easy puzzle" {
  var board = board_of(classic)
  board.write_singles()
  expect board.filled_count() == 81
  expect board.digit_at(Cell { row: 1, column: 3 }) == 4
}

test "the printed clues of each position in the bank have exactly one solution" {
  for text in Technique.all.flat_map(technique => positions_for(technique)) {
    expect solutions(text) == 1
  }
}

test "and so do those of a position that's been disguised" (technique: Technique, seed: Int) {
  var rng = random.new(seed)
  expect solutions(deal(technique, edit rng).position.text()) == 1
}
