import ./frame { Frame }
import ./geometry { Cell, Digit, Mark, all_cells }
import ./grid { Grid }
import ./overlap { Overlap, find_overlaps }
import ./solution { Solution }
import ./subset { Subset, find_subsets }
import ./technique { Technique }
import ./wing { Wing, find_wings }

// One argument that could be made about a grid. `erases` defines what a valid use of it is.
pub type Pattern = overlap(Overlap) | subset(Subset) | wing(Wing)

pub fn Pattern.erases(self, grid: Grid, mark: Mark) -> Bool {
  @aims_at(mark) and grid.has(mark) and @holds(grid)
}

pub fn Pattern.technique(self) -> Technique {
  match self {
    :overlap(overlap) => if overlap.home.kind == :box { :pointing } else { :claiming }
    :subset(subset) => subset_technique(subset.frame, subset.things.is_pair())
    :wing(_) => :y_wing
  }
}

table subset_technique(frame: Frame, is_pair: Bool) -> Technique {
  :naked(_)  | true  => :naked_pair
  :naked(_)  | false => :naked_triple
  :hidden(_) | true  => :hidden_pair
  :hidden(_) | false => :hidden_triple
  _          | true  => :x_wing
  _          | false => :swordfish
}

fn Pattern.holds(self, grid: Grid) -> Bool {
  match self {
    :overlap(overlap) => overlap.holds(grid)
    :subset(subset) => subset.holds(grid)
    :wing(wing) => wing.holds(grid)
  }
}

fn Pattern.aims_at(self, mark: Mark) -> Bool {
  match self {
    :overlap(overlap) => overlap.aims_at(mark)
    :subset(subset) => subset.aims_at(mark)
    :wing(wing) => wing.aims_at(mark)
  }
}

// The marks that the argument rests on.
pub fn Pattern.marks(self, grid: Grid) -> List<Mark> {
  match self {
    :overlap(overlap) => overlap.marks(grid)
    :subset(subset) => subset.marks(grid)
    :wing(wing) => wing.marks()
  }
}

// The cells that those marks are in, in reading order.
pub fn Pattern.cells(self, grid: Grid) -> List<Cell> {
  claim every cell: Cell {
    result.has(cell) == any digit: Digit { @marks(grid).has(Mark { cell, digit }) }
  }

  marks = @marks(grid)
  all_cells().filter(cell => marks.any(mark => mark.cell == cell))
}

pub fn Pattern.erased(self, grid: Grid) -> List<Mark> {
  claim every mark: Mark { result.has(mark) == @erases(grid, mark) }

  grid.all_marks().filter(mark => @erases(grid, mark))
}

pub spec fn Pattern.applies(self, grid: Grid) -> Bool {
  any mark: Mark { @erases(grid, mark) }
}

// Every pattern that erases at least one mark.
pub fn find_uses(grid: Grid) -> List<Pattern> {
  claim every pattern: Pattern { result.has(pattern) == pattern.applies(grid) }

  marks = grid.all_marks()
  find_patterns(grid).filter(pattern => marks.any(mark => pattern.aims_at(mark)))
}

fn find_patterns(grid: Grid) -> List<Pattern> {
  claim every pattern: Pattern { result.has(pattern) == pattern.holds(grid) }

  overlaps = find_overlaps(grid).map(overlap => Pattern.overlap(overlap))
  subsets = find_subsets(grid).map(subset => Pattern.subset(subset))
  wings = find_wings(grid).map(wing => Pattern.wing(wing))
  overlaps + subsets + wings
}

// However the grid can be finished, no pattern erases a digit of that solution.
pub proof fn Pattern.spares_the_answer(self, grid: Grid, solution: Solution, mark: Mark) {
  require grid.leads_to(solution) and @erases(grid, mark)
  claim not solution.has(mark)

  match self {
    :overlap(overlap) => overlap.spares_the_answer(grid, solution, mark)
    :subset(subset) => subset.spares_the_answer(grid, solution, mark)
    :wing(wing) => wing.spares_the_answer(grid, solution, mark)
  }
}
