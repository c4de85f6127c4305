// Pointing and claiming, which both argue from where a box and a line overlap.
import ./geometry { Digit, House, HouseKind, Mark, all_houses }
import ./grid { Grid, marks_include_the_answer }
import ./solution { Solution }

// Every mark that `digit` has in `home` is also in `cover`, so the rest of `cover` can't have it.
pub data Overlap { digit: Digit, home: House, cover: House }

pub fn Overlap.holds(self, grid: Grid) -> Bool {
  marks = @marks(grid)
  (@home.kind == :box) != (@cover.kind == :box)
    and not marks.is_empty()
    and marks.all(mark => @cover.has(mark.cell))
}

pub fn Overlap.aims_at(self, mark: Mark) -> Bool {
  mark.digit == @digit and @cover.has(mark.cell) and not @home.has(mark.cell)
}

pub fn Overlap.marks(self, grid: Grid) -> List<Mark> { grid.marks_in(@home, @digit) }

pub fn find_overlaps(grid: Grid) -> List<Overlap> {
  claim every overlap: Overlap { result.has(overlap) == overlap.holds(grid) }

  houses = all_houses()
  var found = List<Overlap>()
  for at, home in houses {
    invariant every overlap: Overlap {
      found.has(overlap) == (houses[..at].has(overlap.home) and overlap.holds(grid))
    }

    found.append(overlaps_from(grid, home))
  }

  found
}

fn overlaps_from(grid: Grid, home: House) -> List<Overlap> {
  claim every overlap: Overlap {
    result.has(overlap) == (overlap.home == home and overlap.holds(grid))
  }

  var found = List<Overlap>()
  for digit in 1..=9 {
    invariant every overlap: Overlap {
      found.has(overlap) == (overlap.home == home and overlap.digit < digit and overlap.holds(grid))
    }

    found.append(overlaps_of(grid, home, digit))
  }

  found
}

// The only houses worth trying are those of the digit's first mark.
fn overlaps_of(grid: Grid, home: House, digit: Digit) -> List<Overlap> {
  claim every overlap: Overlap {
    result.has(overlap) == (overlap.home == home and overlap.digit == digit and overlap.holds(grid))
  }

  first = grid.marks_in(home, digit).first() else return []
  HouseKind.all
    .map(kind => Overlap { digit, home, cover: first.cell.house(kind) })
    .filter(overlap => overlap.holds(grid))
}

pub proof fn Overlap.spares_the_answer(self, grid: Grid, solution: Solution, mark: Mark) {
  require grid.leads_to(solution) and @holds(grid) and @aims_at(mark)
  claim not solution.has(mark)

  // The digit isn't written in `home` yet, so it ends up on one of its marks, which sees this one.
  spec place = solution.cell_of(@home, @digit)
  prove grid.has(@marks(grid)[0])
  marks_include_the_answer(grid, solution, place)  // No erasure has taken that mark.
  prove @marks(grid).has(Mark { cell: place, digit: @digit })

  // Both cells are in `cover`.
  prove place.sees(mark.cell)
}
