// The grid that's played on: a Sheet, under a transparent button for each cell.
import ../drawing/figure { figure_of }
import ../rules/exercise { Exercise }
import ../rules/geometry { Cell, Mark, all_cells }
import ../rules/step { intended_step }
import ../session
import ./annotations { Ring, Strike, Tint, Wash }
import ./argument { Argument }
import ./cursor
import ./sheet { Sheet }
import ./spotlight { Glow }

pub view Board() {
  <div
    id="board"
    class="board"
    class.erasing={session.question is not none and session.sketch.part == :mark}
  >
    if session.play.ending is some(ending) and session.stage is :exercise(exercise) {
      <Argument
        exercise={exercise}
        pattern={ending.shown.pattern}
        erased={ending.shown.mark}
        key={ending.shown}
      />
    } else {
      <OpenSheet/>
      <div class="cells" role="group" aria-label="Grid" on.keydown={cursor.hear(event)}>
        for cell in all_cells() key cell { <CellButton cell={cell}/> }
      </div>
    }
  </div>
}

view OpenSheet() {
  live position = session.stage.position()

  <Sheet position={@position} grid={session.grid}>
    view under() {
      if session.is_place_told and session.question is some(exercise) {
        <PlaceHint exercise={exercise}/>
      }
      for cell in session.fresh_cells key cell { <Ring cell={cell}/> }
      for cell in session.sketch.cells key cell { <Tint cell={cell} kind="reason"/> }
      if session.sketch.opened is some(cell) { <Tint cell={cell} kind="opened"/> }
      if session.highlighted is some(digit) { <Glow digit={digit}/> }
    }
    view over() {
      if session.sketch.mark is some(mark) { <Strike mark={mark} key={mark}/> }
    }
  </Sheet>
}

view PlaceHint(exercise: Exercise) {
  live (pattern, mark) = (exercise.intended, intended_step(exercise).mark)

  for house in figure_of(@pattern, exercise.grid, @mark).homes key house {
    <Wash house={house} kind="home"/>
  }
  if @pattern is :wing(wing) { <Tint cell={wing.pivot.cell} kind="key"/> }
}

view CellButton(cell: Cell) {
  <button
    class="plain cell"
    id="r{cell.row}c{cell.column}"
    aria-label={label_of(cell)}
    aria-description={if session.fresh_cells.has(cell) { "Just written" } else { none }}
    aria-pressed={session.sketch.cells.has(cell)}
    tabindex={if cursor.at == cell { 0 } else { -1 }}
    on.focus={cursor.move_to(cell)}
    on.click={
      cursor.move_to(cell)
      session.tap(cell)
    }
  >
    for digit in session.grid.marks_at(cell) {
      <span
        role="presentation"
        class="target digit-{digit}"
        on.click={click_mark(Mark { cell, digit }, event)}
      ></span>
    }
  </button>
}

fn label_of(cell: Cell) -> Text {
  grid = session.grid
  if grid.digit_at(cell) is some(digit) { return "{cell.name()}, filled with {digit}" }
  "{cell.name()}, marked {grid.marks_at(cell).map(digit => "{digit}").join(" ")}"
}

// Only a mouse is exact enough to choose a mark directly. Any other click goes on to the cell.
fn click_mark(mark: Mark, event: PointerEvent) {
  if event.touch or session.sketch.part != :mark { return }
  event.stop_propagation()
  session.choose(mark)
}
