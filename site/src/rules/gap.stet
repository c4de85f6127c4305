// Where the search should look next. This decides how long it takes, and never what it finds.
import ./geometry { Cell, Digit, House, Mark, Nine, all_cells, all_houses, one_to_nine }
import ./solution { Solution }

// Something that any solution fills in one of nine ways: a cell needs a digit, and a house needs a
// place for each digit.
pub type Gap = cell(Cell) | digit(House, Digit)

pub fn Gap.mark(self, way: Nine) -> Mark {
  match self {
    :cell(cell) => Mark { cell, digit: way }
    :digit(house, digit) => Mark { cell: house.cell(way), digit }
  }
}

// The one way in which a solution fills the gap.
pub spec fn Gap.way_in(self, solution: Solution) -> Nine {
  opaque

  claim every way: Nine { solution.has(@mark(way)) == (way == result) }

  match self {
    :cell(cell) => solution.at(cell)
    :digit(house, digit) => house.place_of(solution.cell_of(house, digit))
  }
}

const gap_count = 324

const gaps = all_cells().map(cell => Gap.cell(cell))
  + all_houses().flat_map(house => one_to_nine.map(digit => Gap.digit(house, digit)))

// For each cell and digit, where the four gaps that it fills are in `gaps`.
const filled_by = all_cells().map(cell => one_to_nine.map(digit => gaps_of(Mark { cell, digit })))

fn gaps_of(mark: Mark) -> [Int; 4] {
  (cell, digit) = (mark.cell, mark.digit)
  [
    index_of(:cell(cell)),
    index_of(:digit(cell.house(:row), digit)),
    index_of(:digit(cell.house(:column), digit)),
    index_of(:digit(cell.house(:box), digit)),
  ]
}

fn index_of(gap: Gap) -> Int {
  match gap {
    :cell(cell) => cell.index()
    :digit(house, digit) => 81 + Int(house.kind) * 81 + (house.number - 1) * 9 + digit - 1
  }
}

expect gaps.map(gap => index_of(gap)) == List.filled_by(gap_count, index => index)

// Counts the dead ends that each gap has caused. Without that, a contradiction in one corner of a
// sparse puzzle would be found again for every way of filling in the rest.
pub type Scout { dead_ends: [Int; gap_count] = [0; gap_count] }

pub fn Scout.new() -> Scout { Scout {} }

pub fn Scout.note_dead_end(edit self, gap: Gap) { @dead_ends[index_of(gap)] += 1 }

// An unfilled gap that leaves no choice, or else the one with the fewest ways for its dead ends.
// The digits are in reading order, and have a blank.
pub fn Scout.tightest_gap(edit self, digits: [Digit?]) -> Gap {
  var is_filled = [false; gap_count], ways = [0; gap_count]
  for index, written in digits {
    digit = written else continue
    for gap in filled_by[index][digit - 1] { is_filled[gap] = true }
  }

  for index, written in digits {
    if written is not none { continue }
    for four in filled_by[index] {
      if four.any(gap => is_filled[gap]) { continue }
      for gap in four { ways[gap] += 1 }
    }
  }

  var tightest = 0, least = 10.0
  for gap in 0..gap_count {
    if is_filled[gap] { continue }
    if ways[gap] == 0 { return gaps[gap] }
    slack = F64(ways[gap] - 1) / F64(@dead_ends[gap] + 1)
    if slack < least { (tightest, least) = (gap, slack) }
  }

  gaps[tightest]
}
