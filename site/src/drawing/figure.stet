// What to draw for an argument, in terms of the grid and not yet of pixels.
import ../rules/geometry { House, HouseKind, Mark }
import ../rules/grid { Grid }
import ../rules/group { Group }
import ../rules/pattern { Pattern }
import ../rules/subset { Subset }
import ../rules/wing { Wing }
import ./layout { place_of }

// A strand is a run of marks that are ringed and joined in one pen, such as one digit of a pair.
pub type Pen = green | violet | blue

pub data Strand { pen: Pen, marks: List<Mark> }

// `homes` are the houses where the pattern is seen, and `covers` are others where it erases.
// An arrow runs to the erased mark from each of the `attackers`.
pub data Figure {
  homes: List<House> = [],
  covers: List<House> = [],
  strands: List<Strand>,
  attackers: List<Mark>,
}

pub fn figure_of(pattern: Pattern, grid: Grid, erased: Mark) -> Figure {
  marks = pattern.marks(grid)
  match pattern {
    :overlap(overlap) => Figure {
      homes: [overlap.home],
      covers: [overlap.cover],
      strands: [Strand { pen: :green, marks }],
      attackers: nearest(marks, erased),
    }
    :subset(subset) => match subset.frame {
      :naked(house) => Figure {
        homes: [house],
        strands: strands_by_digit(subset.spots, marks),
        attackers: nearest(marks.filter(mark => mark.digit == erased.digit), erased),
      }
      :hidden(house) => Figure {
        homes: [house],
        strands: strands_by_digit(subset.things, marks),
        attackers: [],
      }
      :fish_rows(_) => fish_figure(subset, :row, :column, marks, erased)
      :fish_columns(_) => fish_figure(subset, :column, :row, marks, erased)
    }
    :wing(wing) => wing_figure(wing)
  }
}

fn strands_by_digit(digits: Group, marks: [Mark]) -> List<Strand> {
  var strands = List<Strand>()
  for at, digit in digits.members() {
    strands.push(Strand { pen: Pen.all[at], marks: marks.filter(mark => mark.digit == digit) })
  }

  strands
}

fn fish_figure(
  fish: Subset,
  along: HouseKind,
  across: HouseKind,
  marks: [Mark],
  erased: Mark,
) -> Figure {
  homes = fish.things.members().map(number => House { kind: along, number })
  Figure {
    homes,
    covers: fish.spots.members().map(number => House { kind: across, number }),
    strands: homes.map(line => Strand {
      pen: :green,
      marks: marks.filter(mark => line.has(mark.cell)),
    }),
    attackers: nearest(marks.filter(mark => erased.cell.house(across).has(mark.cell)), erased),
  }
}

// Each strand follows one of the pivot's two digits out to the digit that it forces.
fn wing_figure(wing: Wing) -> Figure {
  (pivot, left, right) = (wing.pivot.marks(), wing.left.marks(), wing.right.marks())
  Figure {
    strands: [
      Strand { pen: :green, marks: [pivot[0]] + left },
      Strand { pen: :violet, marks: [pivot[1]] + right },
    ],
    attackers: [left[1], right[1]],
  }
}

fn nearest(marks: [Mark], erased: Mark) -> List<Mark> {
  closest = marks.min_by(mark => place_of(mark).distance_to(place_of(erased))) else return []
  [closest]
}
