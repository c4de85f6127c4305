import ./agreement { each_pattern_is_a_reason, each_reason_is_a_pattern, pattern_for, reason_for }
import ./exercise { Exercise }
import ./geometry { Cell, Mark }
import ./grid { Grid }
import ./pattern { Pattern }
import ./reason { Reason }

// A mark to erase, and the cells that are meant to justify that, in any order.
pub data Answer { mark: Mark, cells: List<Cell> }

pub type Verdict = accepted(Pattern) | refused(Flaw)

pub type Flaw =
  | true_digit            // The mark is its cell's answer.
  | other_marks(Pattern)  // The cells make a pattern, which only erases other marks.
  | too_few_cells         // The mark can go, and the cells are part of a reason.
  | too_many_cells        // The mark can go, and a reason is among the cells.
  | other_cells           // The mark can go, for a reason that's elsewhere.
  | no_reason             // No supported technique erases the mark.

// An answer is valid if a pattern erases its mark, and it names just that pattern's cells. A hidden
// set includes the cell of the mark that it erases, so that cell may always be named or left out.
pub spec fn Answer.is_use_of(self, pattern: Pattern, grid: Grid) -> Bool {
  pattern.erases(grid, @mark) and every cell: Cell {
    cell == @mark.cell or @cells.has(cell) == pattern.cells(grid).has(cell)
  }
}

// The pattern erases the mark, and rests on every cell that's named.
spec fn Answer.is_part_of(self, pattern: Pattern, grid: Grid) -> Bool {
  pattern.erases(grid, @mark) and every cell: Cell {
    if cell != @mark.cell and @cells.has(cell) { pattern.cells(grid).has(cell) }
  }
}

// The pattern erases the mark, and every cell that it rests on is named.
spec fn Answer.includes(self, pattern: Pattern, grid: Grid) -> Bool {
  pattern.erases(grid, @mark) and every cell: Cell {
    if cell != @mark.cell and pattern.cells(grid).has(cell) { @cells.has(cell) }
  }
}

pub fn judge(exercise: Exercise, answer: Answer) -> Verdict {
  spec grid = exercise.grid

  // Any valid use is accepted, whatever was intended, and nothing else is.
  claim every pattern: Pattern {
    if answer.is_use_of(pattern, grid) { result is :accepted(_) }
  }

  claim if result is :accepted(found) { answer.is_use_of(found, grid) }

  // If the same cells make several patterns, the easiest is the one that's named.
  claim if result is :accepted(found) {
    every pattern: Pattern {
      not (answer.is_use_of(pattern, grid)
        and pattern.technique().is_easier_than(found.technique()))
    }
  }

  // Nobody is ever praised for erasing the right digit.
  claim if exercise.position.solution.has(answer.mark) { result is :refused(_) }

  claim if result is :refused(flaw) { flaw.is_true_of(answer, exercise) }

  // A player who only has to add cells, or take some back, is never sent to another mark.
  claim every pattern: Pattern {
    if answer.is_part_of(pattern, grid) or answer.includes(pattern, grid) {
      result is :accepted(_) | :refused(:too_few_cells | :too_many_cells)
    }
  }

  matching = exercise.uses.filter(pattern => answer.matches(pattern, exercise.grid))
  found = matching.min_by(pattern => Int(pattern.technique()))
    else return :refused(diagnose(exercise, answer))
  proof found.spares_the_answer(exercise.grid, exercise.position.solution, answer.mark)
  :accepted(found)
}

// The same, for a technique as a book states it.
spec fn Answer.gives(self, reason: Reason, grid: Grid) -> Bool {
  reason.erases(grid, @mark) and every cell: Cell {
    cell == @mark.cell or @cells.has(cell) == reason.rests_on(grid, cell)
  }
}

pub proof fn accepts_every_reason(exercise: Exercise, answer: Answer, reason: Reason) {
  require answer.gives(reason, exercise.grid)
  claim judge(exercise, answer) is :accepted(found)
    and not reason.technique().is_easier_than(found.technique())

  each_reason_is_a_pattern(reason, exercise.grid, answer.mark)
}

pub proof fn accepts_nothing_else(exercise: Exercise, answer: Answer, found: Pattern) {
  require judge(exercise, answer) == :accepted(found)
  claim answer.gives(reason_for(found), exercise.grid)
  claim reason_for(found).technique() == found.technique()

  each_pattern_is_a_reason(found, exercise.grid, answer.mark)
}

fn Answer.matches(self, pattern: Pattern, grid: Grid) -> Bool {
  claim result == @is_use_of(pattern, grid)

  pattern.erases(grid, @mark) and @has_cells(pattern.cells(grid))
}

fn Answer.has_cells(self, cells: [Cell]) -> Bool { @covers(cells) and @is_within(cells) }

fn Answer.covers(self, cells: [Cell]) -> Bool {
  claim result == every cell: Cell {
    if cell != @mark.cell and cells.has(cell) { @cells.has(cell) }
  }

  cells.all(cell => cell == @mark.cell or @cells.has(cell))
}

fn Answer.is_within(self, cells: [Cell]) -> Bool {
  claim result == every cell: Cell {
    if cell != @mark.cell and @cells.has(cell) { cells.has(cell) }
  }

  @cells.all(cell => cell == @mark.cell or cells.has(cell))
}

// Whether what the player is told about a refused answer is so.
spec fn Flaw.is_true_of(self, answer: Answer, exercise: Exercise) -> Bool {
  (grid, mark) = (exercise.grid, answer.mark)
  (self == :true_digit) == exercise.position.solution.has(mark) and match self {
    :true_digit => true
    :other_marks(pattern) => pattern.applies(grid)
      and answer.has_cells(pattern.cells(grid))
      and not pattern.erases(grid, mark)
    :too_few_cells => any pattern: Pattern { answer.is_part_of(pattern, grid) }
    :too_many_cells => any pattern: Pattern { answer.includes(pattern, grid) }
    :other_cells => any pattern: Pattern { pattern.erases(grid, mark) }
    :no_reason => every pattern: Pattern { not pattern.erases(grid, mark) }
  }
}

// Finds the most helpful thing to say about an answer that isn't valid.
fn diagnose(exercise: Exercise, answer: Answer) -> Flaw {
  proved require every pattern: Pattern { not answer.is_use_of(pattern, exercise.grid) }
  claim result.is_true_of(answer, exercise)
  claim every pattern: Pattern {
    if answer.is_part_of(pattern, exercise.grid) or answer.includes(pattern, exercise.grid) {
      result is :too_few_cells | :too_many_cells
    }
  }

  (grid, solution) = (exercise.grid, exercise.position.solution)

  // Nobody is close to erasing a true digit.
  prove every pattern: Pattern {
    if pattern.erases(grid, answer.mark) { not solution.has(answer.mark) }
  } by {
    pattern.spares_the_answer(grid, solution, answer.mark)
  }

  if solution.has(answer.mark) { return :true_digit }

  reasons = exercise.uses.filter(pattern => pattern.erases(grid, answer.mark))
  if reasons.any(pattern => answer.is_within(pattern.cells(grid))) { return :too_few_cells }
  if reasons.any(pattern => answer.covers(pattern.cells(grid))) { return :too_many_cells }

  // From here on, the answer isn't close to any reason for its mark.
  prove every pattern: Pattern { reasons.has(pattern) == pattern.erases(grid, answer.mark) }
  prove every pattern: Pattern { not answer.is_part_of(pattern, grid) }
  prove every pattern: Pattern { not answer.includes(pattern, grid) }

  spotted = exercise.uses.filter(pattern => answer.has_cells(pattern.cells(grid)))
  if spotted.min_by(pattern => Int(pattern.technique())) is some(pattern) {
    return :other_marks(pattern)
  }

  if reasons.is_empty() { :no_reason } else { :other_cells }
}
