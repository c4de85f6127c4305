// Where a player types a puzzle of their own.
import widgets/dialog
import ../rules/entry { Problem, clues_in, read_puzzle }
import ../screens
import ../session
import ../words/feedback { complaint }
import ./cursor
import ./sheet { Preview }

pub view EntryBox() {
  var text = ""
  var problem: Problem? = none

  fn start() {
    match read_puzzle(@text) {
      :refused(found) => @problem = found
      :accepted(position) => {
        session.start_puzzle(position)
        screens.close_entry()
        if session.question is none { Window.focus("next") } else { cursor.focus() }
      }
    }
  }

  // With this kind of dialog, a stray tap outside doesn't throw away what's been typed.
  <dialog.AlertDialog id="entry" aria-labelledby="entry-title" on.close={screens.close_entry()}>
    <form class="entry" on.submit={start()}>
      <div class="fields">
        <h2 id="entry-title">"Your own puzzle"</h2>
        <p id="entry-help" class="help">"81 cells, row by row, with 0 or a dot for a blank."</p>
        <textarea
          aria-label="Puzzle"
          aria-describedby="entry-help"
          aria-invalid={@problem is not none}
          inputmode="numeric"
          autocomplete="off"
          spellcheck="false"
          autofocus
          value={edit @text}
          on.input={@problem = none}
        ></textarea>
        <div role="alert">
          if @problem is some(found) { <p class="problem">{complaint(found)}</p> }
        </div>
        <div class="choices">
          <button class="primary">"Start"</button>
          <button type="button" on.click={screens.close_entry()}>"Cancel"</button>
        </div>
      </div>
      <Preview clues={clues_in(@text)}/>
    </form>
  </dialog.AlertDialog>
}
