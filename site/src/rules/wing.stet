// The Y-wing, which is the shortest argument that runs "if this, then that".
import ./geometry { Cell, Digit, Mark }
import ./grid { Grid, marks_include_the_answer }
import ./solution { Solution }

// A cell that's down to two marks.
pub data Fork { cell: Cell, first: Digit, second: Digit }

pub fn Fork.holds(self, grid: Grid) -> Bool {
  marks = grid.marks_at(@cell)
  @first != @second
    and marks.has(@first)
    and marks.has(@second)
    and marks.all(digit => digit == @first or digit == @second)
}

pub fn Fork.marks(self) -> List<Mark> {
  [Mark { cell: @cell, digit: @first }, Mark { cell: @cell, digit: @second }]
}

// The pivot's first digit would force the left cell to its second, and the pivot's second would do
// the same to the right cell. Both are forced to the same digit, so one of them has to hold it.
pub data Wing { pivot: Fork, left: Fork, right: Fork }

pub fn Wing.digit(self) -> Digit { @left.second }

pub fn Wing.holds(self, grid: Grid) -> Bool {
  @left.first == @pivot.first
    and @right.first == @pivot.second
    and @left.second == @right.second
    and @pivot.cell.sees(@left.cell)
    and @pivot.cell.sees(@right.cell)
    and @pivot.holds(grid)
    and @left.holds(grid)
    and @right.holds(grid)
}

pub fn Wing.aims_at(self, mark: Mark) -> Bool {
  mark.digit == @digit() and mark.cell.sees(@left.cell) and mark.cell.sees(@right.cell)
}

pub fn Wing.marks(self) -> List<Mark> { @pivot.marks() + @left.marks() + @right.marks() }

// Each wing is found twice, with its left and right swapped.
pub fn find_wings(grid: Grid) -> List<Wing> {
  claim every wing: Wing { result.has(wing) == wing.holds(grid) }

  forks = find_forks(grid)
  var found = List<Wing>()
  for at, pivot in forks {
    invariant every wing: Wing {
      found.has(wing) == (forks[..at].has(wing.pivot) and wing.holds(grid))
    }

    found.append(wings_around(grid, pivot, forks.filter(fork => pivot.cell.sees(fork.cell))))
  }

  found
}

fn wings_around(grid: Grid, pivot: Fork, nearby: [Fork]) -> List<Wing> {
  claim every wing: Wing {
    result.has(wing)
      == (wing.pivot == pivot
        and nearby.has(wing.left)
        and nearby.has(wing.right)
        and wing.holds(grid))
  }

  var found = List<Wing>()
  for at, left in nearby {
    invariant every wing: Wing {
      found.has(wing)
        == (wing.pivot == pivot
          and nearby[..at].has(wing.left)
          and nearby.has(wing.right)
          and wing.holds(grid))
    }

    found.append(nearby.map(right => Wing { pivot, left, right }).filter(wing => wing.holds(grid)))
  }

  found
}

fn find_forks(grid: Grid) -> List<Fork> {
  claim every fork: Fork { result.has(fork) == fork.holds(grid) }

  marks = grid.all_marks()
  var found = List<Fork>()
  for at, mark in marks {
    invariant every fork: Fork {
      found.has(fork)
        == (marks[..at].has(Mark { cell: fork.cell, digit: fork.first }) and fork.holds(grid))
    }

    forks =
      grid.marks_at(mark.cell).map(second => Fork { cell: mark.cell, first: mark.digit, second })
    found.append(forks.filter(fork => fork.holds(grid)))
  }

  found
}

pub proof fn Wing.spares_the_answer(self, grid: Grid, solution: Solution, mark: Mark) {
  require grid.leads_to(solution) and @holds(grid) and @aims_at(mark)
  claim not solution.has(mark)

  marks_include_the_answer(grid, solution, @pivot.cell)  // It takes one of its two marks.
  marks_include_the_answer(grid, solution, @left.cell)   // So does this end,
  marks_include_the_answer(grid, solution, @right.cell)  // and so does this one.

  // Whichever digit the pivot takes, one of the ends is left with the wing's digit.
  prove solution.at(@left.cell) == @digit() or solution.at(@right.cell) == @digit()
}
