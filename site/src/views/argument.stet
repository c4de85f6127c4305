// A pattern as it's drawn on a Sheet: highlighter under the digits, and pen over them.
import ../drawing/figure { Strand }
import ../drawing/layout { arrow_between, curve_between, place_of }
import ../rules/exercise { Exercise }
import ../rules/geometry { Mark }
import ../rules/pattern { Pattern }
import ./annotations { Strike, Tint, Wash }
import ./sheet { Sheet }

pub view Argument(exercise: Exercise, pattern: Pattern, erased: Mark) {
  live drawn = figure.figure_of(pattern, exercise.grid, erased)
  live all_erased = pattern.erased(exercise.grid)

  <Sheet
    position={exercise.position}
    grid={exercise.grid}
    lit={pattern.marks(exercise.grid)}
    erased={@all_erased}
  >
    view under() {
      for house in @drawn.covers key house { <Wash house={house} kind="cover"/> }
      for house in @drawn.homes key house { <Wash house={house} kind="home"/> }
      for cell in pattern.cells(exercise.grid) key cell { <Tint cell={cell} kind="key"/> }
    }
    view over() {
      for i, strand in @drawn.strands key i { <StrandOfMarks strand={strand}/> }
      for from in @drawn.attackers key from {
        <path class="arrow" pathLength="1" d={arrow_between(place_of(from), place_of(erased))}/>
      }
      for mark in @all_erased key mark {
        <Strike mark={mark} is_ringed={mark == erased}/>
      }
    }
  </Sheet>
}

view StrandOfMarks(strand: Strand) {
  <g class="strand {strand.pen.name}">
    for i, mark in strand.marks key mark {
      at = place_of(mark)
      <circle cx={at.x} cy={at.y} r="9.5"/>
      if i > 0 {
        <path pathLength="1" d={curve_between(place_of(strand.marks[i - 1]), at)}/>
      }
    }
  </g>
}
