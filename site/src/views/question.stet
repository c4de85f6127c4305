// The panel beside the grid while an exercise is open.
import ../commands
import ../rules/draft { Part }
import ../rules/exercise { Exercise }
import ../rules/geometry { Cell, Mark }
import ../screens
import ../session
import ../words/feedback { digits_written, feedback }
import ../words/hints { where_to_look }
import ../words/lessons { what_to_look_for, what_to_tap }
import ../words/phrases { cell_names, mark_name }
import ./cursor
import ./sight { Reveal }

pub view Question(exercise: Exercise) {
  // The clock only runs while the question can be seen.
  task count_seconds {
    run while not screens.is_entering

    loop {
      await sleep(1s)
      if Window.is_visible() { session.add_second() }
    }
  }

  <Reveal id="parts"/>
  <h2>"Which pencil mark can go?"</h2>
  <div id="parts" class="parts">
    <PartOfAnswer part={:mark} number={1} title="Erase">
      if session.sketch.opened is some(cell) {
        <MarkPicker cell={cell}/>
      } else if session.sketch.mark is some(mark) {
        <p class="given">{mark_name(mark)}</p>
      } else {
        <p>"Tap a small digit that can't be right."</p>
      }
    </PartOfAnswer>
    <PartOfAnswer part={:reason} number={2} title="Because of">
      if session.sketch.cells.is_empty() {
        <p>"Then tap the cells that prove it."</p>
      } else {
        <p class="given">{cell_names(session.sketch.cells)}</p>
      }
    </PartOfAnswer>
  </div>
  <div class="buttons">
    <CheckButton/>
    <button class="ghost" on.click={session.clear()}>"Clear"</button>
    <button class="ghost" disabled={not session.can_hint} on.click={session.take_hint()}>
      "Hint"
    </button>
    <button class="ghost" on.click={session.give_up()}>"Show me"</button>
  </div>
  <div class="notes" role="status">
    if session.refusal is some(refusal) {
      <p id="refusal" class="refusal">{feedback(refusal.flaw, refusal.answer.mark)}</p>
      <Reveal id="refusal"/>
    }
    if session.is_place_told {
      <p id="place-hint" class="hint">{where_to_look(exercise.intended)}</p>
      <Reveal id="place-hint"/>
    }
    if session.is_technique_told {
      technique = exercise.technique()
      <p id="technique-hint" class="hint">
        <strong>"{technique.title}. "</strong>
        "{what_to_look_for(technique)} {what_to_tap(technique)}"
      </p>
      if not session.is_place_told { <Reveal id="technique-hint"/> }
    }
  </div>
  if session.play.is_studied {
    <div id="puzzle-so-far" class="so-far">
      <p class="singles" role="status">{digits_written(session.fresh_cells.size)}</p>
      <button class="link" on.click={commands.leave()}>"Leave this puzzle"</button>
    </div>
    if not session.is_technique_told { <Reveal id="puzzle-so-far" from="parts"/> }
  }
}

// This is a view of its own so that a claim in app.stet can name it.
view CheckButton() {
  <button class="primary" disabled={not session.can_check} on.click={session.check()}>
    "Check"
  </button>
}

view PartOfAnswer(part: Part, number: Int, title: Str, children: view()) {
  live is_active = session.sketch.part == part

  <div class="part part-{part.name}" class.active={@is_active}>
    <button
      class="plain switch"
      aria-label={title}
      aria-pressed={@is_active}
      on.click={session.switch_to(part)}
    >
      <span class="number">"{number}"</span>
      {title}
    </button>
    children()
  </div>
}

view MarkPicker(cell: Cell) {
  <Reveal id="picker" key={cell}/>
  <div id="picker" class="picker" role="group" aria-label="Marks in {cell.name()}">
    for digit in session.grid.marks_at(cell) {
      <button
        aria-label="Erase {digit}"
        on.click={
          session.choose(Mark { cell, digit })
          cursor.focus()
        }
      >
        "{digit}"
      </button>
    }
  </div>
}
