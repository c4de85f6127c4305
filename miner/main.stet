// Makes random puzzles, solves each as far as singles go, and prints the positions that are
// exercises and can be finished. The page's bank was written by this, which takes too long to do in
// a browser.
import random { Rng }
import /site/src/rules/exercise { Exercise }
import /site/src/rules/geometry { Cell, all_cells }
import /site/src/rules/overlap { find_overlaps }
import /site/src/rules/position { Ink, Position }
import /site/src/rules/solution { Solution }
import /site/src/rules/stage { can_be_finished }
import /site/src/rules/technique { Technique }
import ./solver { Board }

const per_technique = 30

// With fewer digits the marks are a thicket, and with more there's little left to look through.
const fewest_digits = 36
const most_digits = 54

fn main() {
  var rng = random.new(1)
  var found = Technique.all.map(_ => List<Text>())
  while found.any(positions => positions.size < per_technique) {
    wanted = Technique.all.filter(technique => found[Int(technique)].size < per_technique)
    exercise = try_a_puzzle(edit rng, wanted) else continue
    found[Int(exercise.technique())].push(exercise.position.text())
    Log.line("found a {exercise.technique().name}")
  }

  for technique in Technique.all {
    for position in found[Int(technique)] { Console.print("{technique.name} {position}") }
  }
}

// Whenever the solve gets stuck somewhere unwanted, one more digit is written and it goes on.
fn try_a_puzzle(edit rng: Rng, wanted: [Technique]) -> Exercise? {
  var answer = Board()
  _ = answer.finish_at_random(edit rng)
  puzzle = remove_clues(edit rng, answer)

  var board = copy puzzle
  for cell in rng.sample(all_cells(), 81) {
    if board.digit_at(cell) is not none { continue }
    board.write_singles()
    if board.filled_count() > most_digits { break }
    if board.filled_count() >= fewest_digits {
      if file_if_wanted(position_of(answer, puzzle, board), wanted) is some(exercise) {
        return exercise
      }
    }

    if board.digit_at(cell) is none { board.write(cell, try answer.digit_at(cell)) }
  }

  none
}

// Clues go in opposite pairs, as in a newspaper, for as long as there's only one solution.
fn remove_clues(edit rng: Rng, answer: Board) -> Board {
  var puzzle = copy answer
  for cell in rng.sample(all_cells()[..41], 41) {
    var fewer = copy puzzle
    fewer.erase(cell)
    fewer.erase(Cell.at(80 - cell.index()))
    if fewer.count_solutions() == 1 { puzzle = fewer }
  }

  puzzle
}

fn position_of(answer: Board, puzzle: Board, board: Board) -> Position {
  digits = all_cells().filter_map(cell => answer.digit_at(cell))
  solution = Solution.of(digits) else panic("the solver broke the rules")
  Position(solution, cell => {
    if puzzle.digit_at(cell) is not none { return Ink.printed }
    if board.digit_at(cell) is not none { Ink.written } else { Ink.blank }
  })
}

fn file_if_wanted(take position: Position, wanted: [Technique]) -> Exercise? {
  // Nearly every position has an overlap, and looking for just those is much quicker than filing.
  if not wanted.has(:pointing) and not wanted.has(:claiming) and has_useful_overlap(position) {
    return none
  }

  exercise = try Exercise.of(position)
  if wanted.has(exercise.technique()) and can_be_finished(exercise) { exercise } else { none }
}

fn has_useful_overlap(position: Position) -> Bool {
  grid = position.grid()
  find_overlaps(grid)
    .any(overlap => grid.marks_in(overlap.cover, overlap.digit).any(mark => overlap.aims_at(mark)))
}
