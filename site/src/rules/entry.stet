// Reads a puzzle that a player has typed, and their list of the marks that they've erased.
import ./geometry { Cell, Digit, Mark, all_cells }
import ./listing { is_in_form, is_listed, marks_listed, marks_named, words_in }
import ./position { Ink, Position }
import ./search { solutions_of, solves }
import ./solution { Solution }

pub type Entry = accepted(Position) | refused(Problem)

// Only the first that applies is reported.
pub type Problem = in_puzzle(PuzzleProblem) | in_list(ListProblem)

pub type PuzzleProblem =
  | stray(Char)
  | miscounted(Int)
  | repeated(Digit, Cell, Cell)
  | no_solution
  | many_solutions

pub type ListProblem = malformed(Text) | true_digit(Mark)

fn is_ignored(letter: Char) -> Bool { letter.is_space() or letter is '|' | '-' | '+' }

fn is_stray(letter: Char) -> Bool { not is_ignored(letter) and letter is not '0'..='9' | '.' }

fn clue_of(letter: Char) -> Digit? { Digit.of(try letter.to_digit(10)) }

// The cells in reading order, however many there are. A stray character holds a blank's place, so
// that it doesn't shift the rest of a preview.
pub fn clues_in(text: Str) -> List<Digit?> {
  text.chars.filter(letter => not is_ignored(letter)).map(letter => clue_of(letter))
}

spec fn has_one_solution(clues: [Digit?]) -> Bool {
  any solution: Solution {
    solves(solution, clues) and every other: Solution {
      if solves(other, clues) { other == solution }
    }
  }
}

spec fn is_repeated(clues: [Digit?], digit: Digit, first: Cell, second: Cell) -> Bool {
  clues.size == 81
    and first.sees(second)
    and clues[first.index()] == digit
    and clues[second.index()] == digit
}

spec fn has_repeat(clues: [Digit?]) -> Bool {
  any digit: Digit {
    any first: Cell {
      any second: Cell { is_repeated(clues, digit, first, second) }
    }
  }
}

spec fn first_stray(text: Str) -> Char? {
  text.chars.list().first_where(letter => is_stray(letter))
}

// Whether this is wrong with the puzzle, and nothing that comes before it is.
spec fn PuzzleProblem.is_first_in(self, text: Str) -> Bool {
  clues = clues_in(text)
  (self is :stray(_) or first_stray(text) is none) and match self {
    :stray(letter) => first_stray(text) == letter
    :miscounted(count) => count == clues.size and count != 81
    :repeated(digit, first, second) => is_repeated(clues, digit, first, second)
    :no_solution => clues.size == 81
      and not has_repeat(clues)
      and every solution: Solution { not solves(solution, clues) }
    :many_solutions => not has_one_solution(clues)
      and any solution: Solution { solves(solution, clues) }
  }
}

pub fn read_entry(puzzle: Str, list: Str) -> Entry {
  // The puzzle's own refusals come first, and a list with no words changes nothing.
  claim if read_puzzle(puzzle) is :accepted(position) {
    result == apply_list(position, words_in(list))
  } else {
    result == read_puzzle(puzzle)
  }

  claim if words_in(list).is_empty() { result == read_puzzle(puzzle) }

  match read_puzzle(puzzle) {
    :refused(problem) => :refused(problem)
    :accepted(position) => apply_list(position, words_in(list))
  }
}

spec fn loses_true_digit(position: Position, words: [Text], mark: Mark) -> Bool {
  is_listed(words, mark)
    and position.solution.has(mark)
    and position.grid().digit_at(mark.cell) is none
}

fn apply_list(position: Position, words: [Text]) -> Entry {
  spec are_in_form = every word in words { is_in_form(word) }
  claim (result is :accepted(_))
    == (are_in_form and every mark: Mark { not loses_true_digit(position, words, mark) })

  claim if result is :refused(problem) {
    problem is :in_list(found) and match found {
      :malformed(word) => words.first_where(it => not is_in_form(it)) == word
      :true_digit(mark) => are_in_form and loses_true_digit(position, words, mark)
    }
  }

  // Just the listed marks go, and no digit changes.
  claim if result is :accepted(thinned) {
    every mark: Mark {
      thinned.grid().has(mark) == (position.grid().has(mark) and not is_listed(words, mark))
        and thinned.grid().digit_at(mark.cell) == position.grid().digit_at(mark.cell)
    }
  }

  // No list can make the puzzle impossible to finish.
  claim if result is :accepted(thinned) { thinned.grid().leads_to(position.solution) }

  if words.first_where(word => marks_named(word) is none) is some(word) {
    return :refused(:in_list(:malformed(word)))
  }

  grid = position.grid()
  penciled = marks_listed(words).filter(mark => grid.has(mark))

  // Without its true digit, a cell could never be filled in.
  if penciled.first_where(mark => position.solution.has(mark)) is some(mark) {
    return :refused(:in_list(:true_digit(mark)))
  }

  :accepted(position.without(penciled))
}

fn read_puzzle(text: Str) -> Entry {
  spec typed = clues_in(text)
  claim (result is :accepted(_)) == (first_stray(text) is none and has_one_solution(typed))
  claim if result is :refused(problem) { problem is :in_puzzle(found) and found.is_first_in(text) }

  // The puzzle is just as it was typed, with every mark that its digits allow.
  claim if result is :accepted(position) {
    position.grid().is_fully_marked()
      and every cell: Cell { position.grid().digit_at(cell) == typed[cell.index()] }
  }

  if text.chars.list().first_where(letter => is_stray(letter)) is some(letter) {
    return :refused(:in_puzzle(:stray(letter)))
  }

  clues = clues_in(text)
  if clues.size != 81 { return :refused(:in_puzzle(:miscounted(clues.size))) }
  if find_repeat(clues) is some(problem) { return :refused(:in_puzzle(problem)) }
  solutions = solutions_of(clues)
  if solutions.is_empty() { return :refused(:in_puzzle(:no_solution)) }
  if solutions.size > 1 { return :refused(:in_puzzle(:many_solutions)) }
  :accepted(Position(solutions[0], cell => if clues[cell.index()] is none {
    Ink.blank
  } else {
    Ink.printed
  }))
}

fn find_repeat(clues: [Digit?]) -> PuzzleProblem? {
  proved require clues.size == 81
  claim if result is some(problem) {
    problem is :repeated(digit, first, second) and is_repeated(clues, digit, first, second)
  } else {
    not has_repeat(clues)
  }

  cells = all_cells()
  for at, first in cells {
    invariant every earlier: Cell {
      every other: Cell {
        every digit: Digit {
          not (earlier.index() < at and is_repeated(clues, digit, earlier, other))
        }
      }
    }

    digit = clues[first.index()] else continue
    second =
      cells.first_where(other => first.sees(other) and clues[other.index()] == digit) else continue
    return PuzzleProblem.repeated(digit, first, second)
  }

  none
}
