// Where a player types a puzzle of their own, and any marks that they've already erased.
import widgets/dialog
import ../rules/entry { Problem, clues_in, read_entry }
import ../screens
import ../session
import ../words/feedback { complaint }
import ./cursor
import ./sheet { Preview }

pub view EntryBox() {
  var text = ""
  var list = ""
  var problem: Problem? = none
  live is_list_refused = @problem is some(:malformed(_) | :true_digit(_))

  fn start() {
    match read_entry(@text, @list) {
      :refused(found) => @problem = found
      :accepted(position) => {
        session.start_puzzle(position)
        screens.close_entry()
        if session.question is none { Window.focus("next") } else { cursor.focus() }
      }
    }
  }

  // With this kind of dialog, a stray tap outside doesn't throw away what's been typed.
  <dialog.AlertDialog id="entry" aria-labelledby="entry-title" on.close={screens.close_entry()}>
    <form class="entry" on.submit={start()}>
      <div class="fields">
        <h2 id="entry-title">"Your own puzzle"</h2>
        <p id="entry-help" class="help">"81 cells, row by row, with 0 or a dot for a blank."</p>
        <textarea
          aria-label="Puzzle"
          aria-describedby="entry-help"
          aria-invalid={@problem is not none and not @is_list_refused}
          inputmode="numeric"
          autocomplete="off"
          spellcheck="false"
          autofocus
          value={edit @text}
          on.input={@problem = none}
        ></textarea>
        <p>
          <label for="entry-list">"Marks already erased"</label>
          " "
          <span id="list-help" class="help">"(optional, as in 23r5c3)"</span>
        </p>
        <textarea
          id="entry-list"
          class="erasures"
          aria-describedby="list-help"
          aria-invalid={@is_list_refused}
          autocapitalize="none"
          autocomplete="off"
          autocorrect="off"
          spellcheck="false"
          value={edit @list}
          on.input={@problem = none}
        ></textarea>
        <div role="alert">
          if @problem is some(found) { <p class="problem">{complaint(found)}</p> }
        </div>
        <div class="choices">
          <button class="primary">"Start"</button>
          <button type="button" on.click={screens.close_entry()}>"Cancel"</button>
        </div>
      </div>
      <Preview clues={clues_in(@text)}/>
    </form>
  </dialog.AlertDialog>
}
