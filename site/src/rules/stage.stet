// Where a puzzle stands once its singles have been written in, and how it gets further.
import ./exercise { Exercise }
import ./geometry { Cell, Mark }
import ./pattern { Pattern }
import ./position { Position }

pub type Stage = exercise(Exercise) | solved(Position) | too_hard(Position)

// Returns none if a single is waiting.
pub fn Stage.of(position: Position) -> Stage? {
  claim (result is none) == position.grid().has_single()
  claim if result is some(stage) { stage.position() == position and stage.is_truthful() }

  if Exercise.of(position) is some(exercise) { return :exercise(exercise) }
  if position.grid().has_single() { return none }
  if position.cells_in(:blank).is_empty() { :solved(position) } else { :too_hard(position) }
}

pub fn Stage.position(self) -> Position {
  match self {
    :exercise(exercise) => exercise.position
    :solved(position) | :too_hard(position) => position
  }
}

// Whether what the player is told at this stage is so.
pub spec fn Stage.is_truthful(self) -> Bool {
  grid = @position().grid()
  is_full = every cell: Cell { grid.digit_at(cell) is not none }
  match self {
    :exercise(exercise) => exercise.grid == grid
    :solved(_) => is_full
    :too_hard(_) => not is_full and every pattern: Pattern { not pattern.applies(grid) }
  }
}

pub fn Stage.start(position: Position) -> Stage {
  claim result.position() == position.after_singles() and result.is_truthful()

  // No mark that was left out comes back, and any other only goes if a written digit rules it out.
  spec later = result.position().grid()
  claim every mark: Mark {
    later.has(mark) == (position.grid().has(mark) and not later.rules_out(mark))
  }

  proof position.loses_only_what_digits_rule_out(position.after_singles())
  Stage.of(position.after_singles()) else panic("no single is left")
}

pub fn Stage.after(exercise: Exercise, pattern: Pattern) -> Stage {
  spec earlier = exercise.grid
  spec later = result.position().grid()

  // A mark goes just if the argument erases it or a written digit rules it out. None comes back.
  claim every mark: Mark {
    later.has(mark)
      == (earlier.has(mark) and not pattern.erases(earlier, mark) and not later.rules_out(mark))
  }

  // No wrong digit is written, and no empty cell loses its true one.
  claim later.leads_to(exercise.position.solution)

  // No digit goes, and just the new ones stand out.
  claim every cell: Cell {
    if earlier.digit_at(cell) is not none { later.digit_at(cell) == earlier.digit_at(cell) }
  }

  claim every cell: Cell {
    (result.position().ink_at(cell) == :fresh) == (later.digit_at(cell) != earlier.digit_at(cell))
  }

  claim result.is_truthful() and not later.has_single()

  thinned = exercise.position.after_erasing(pattern)
  proof thinned.loses_only_what_digits_rule_out(thinned.after_singles())
  Stage.start(thinned)
}

// Whether taking the easiest step each time solves the puzzle.
pub fn can_be_finished(exercise: Exercise) -> Bool {
  match Stage.after(exercise, exercise.intended) {
    :exercise(next) => can_be_finished(next)
    :solved(_) => true
    :too_hard(_) => false
  }
}
