import ./agreement { agree, each_pattern_is_a_reason, each_reason_is_a_pattern, reason_for }
import ./geometry { Cell, Mark }
import ./grid { Grid }
import ./pattern { Pattern, find_uses }
import ./position { Position }
import ./reason { Reason }
import ./technique { Technique }

// A position that's been filed under a technique. Only these are ever shown to a player.
pub type Exercise {
  pub readonly position: Position,
  pub readonly grid: Grid,
  pub readonly intended: Pattern,
  pub readonly uses: List<Pattern>,
}
  claim @grid == @position.grid()
  claim @grid.leads_to(@position.solution)
  claim every cell: Cell {
    (@grid.digit_at(cell) is none) == (@position.ink_at(cell) == :blank)
  }

  // Every empty cell has its true digit among its marks.
  claim every cell: Cell {
    @grid.digit_at(cell) is not none or @grid.has(Mark { cell, digit: @position.solution.at(cell) })
  }

  // The technique that it's filed under erases something, and no easier one does.
  claim @intended.applies(@grid)
  claim every pattern: Pattern {
    not (pattern.applies(@grid) and pattern.technique().is_easier_than(@intended.technique()))
  }

  claim every pattern: Pattern { @uses.has(pattern) == pattern.applies(@grid) }

  // No digit can simply be written in.
  claim every mark: Mark { not @grid.is_single(mark) }

// Returns none if the player wouldn't be stuck here, or if no supported technique would help.
pub fn Exercise.of(position: Position) -> Exercise? {
  spec can_be_helped = any pattern: Pattern { pattern.applies(position.grid()) }
  claim (result is not none) == (can_be_helped and not position.grid().has_single())
  claim if result is some(exercise) { exercise.position == position }

  grid = position.grid()
  if grid.has_single() { return none }

  uses = find_uses(grid)
  intended = try uses.min_by(pattern => Int(pattern.technique()))
  Exercise { position, grid, intended, uses }
}

// The same holds of the techniques as a book states them: the one that it's filed under has a use,
// and no easier one has.
pub proof fn Exercise.is_filed_by_the_book(self, reason: Reason, mark: Mark) {
  claim reason_for(@intended).technique() == @technique()
  claim any erased: Mark { reason_for(@intended).erases(@grid, erased) }
  claim if reason.erases(@grid, mark) { not reason.technique().is_easier_than(@technique()) }

  prove every erased: Mark {
    if @intended.erases(@grid, erased) { agree(reason_for(@intended), @intended, @grid, erased) }
  } by {
    each_pattern_is_a_reason(@intended, @grid, erased)
  }

  if reason.erases(@grid, mark) { each_reason_is_a_pattern(reason, @grid, mark) }
}

pub fn Exercise.parse(text: Str) -> Exercise? { Exercise.of(try Position.parse(text)) }

pub fn Exercise.technique(self) -> Technique { @intended.technique() }
