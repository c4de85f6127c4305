// Where a player types a puzzle of their own, and any marks that they've already erased.
import widgets/dialog
import ../rules/entry { Problem, clues_in, read_entry }
import ../screens
import ../session
import ../typing { Typed }
import ../words/feedback { complaint }
import ./cursor
import ./sheet { Preview }

pub view EntryBox() {
  var typed = Typed {}
  var problem: Problem? = none

  // If the player comes back by the page's address, this visit and its open box are dropped.
  task save_on_leaving {
    loop {
      await Window.wait_for(["pagehide"])
      typing.leave_for_next_visit(@typed)
    }
  }

  fn close() {
    typing.keep(@typed)
    screens.close_entry()
  }

  fn bring_back() {
    @typed = typing.kept
    @problem = none
    Window.focus("entry-puzzle")
  }

  fn start() {
    match read_entry(@typed.puzzle, @typed.list) {
      :refused(found) => @problem = found
      :accepted(position) => {
        session.start_puzzle(position)
        close()
        if session.question is none { Window.focus("next") } else { cursor.focus() }
      }
    }
  }

  // With this kind of dialog, a stray tap outside doesn't throw away what's been typed.
  <dialog.AlertDialog id="entry" aria-labelledby="entry-title" on.close={close()}>
    <form class="entry" on.submit={start()}>
      <div class="fields">
        <h2 id="entry-title">"Your own puzzle"</h2>
        <p id="entry-help" class="help">"81 cells, row by row, with 0 or a dot for a blank."</p>
        <div class="puzzle">
          <textarea
            id="entry-puzzle"
            aria-label="Puzzle"
            aria-describedby="entry-help"
            aria-invalid={@problem is some(:in_puzzle(_))}
            inputmode="numeric"
            autocomplete="off"
            spellcheck="false"
            autofocus
            value={edit @typed.puzzle}
            on.input={@problem = none}
          ></textarea>
          if @typed.is_empty() and not typing.kept.is_empty() {
            <button type="button" on.click={bring_back()}>"Bring back what I typed"</button>
          }
        </div>
        <p>
          <label for="entry-list">"Marks already erased"</label>
          " "
          <span id="list-help" class="help">"(optional, as in 23r5c3)"</span>
        </p>
        <textarea
          id="entry-list"
          class="erasures"
          aria-describedby="list-help"
          aria-invalid={@problem is some(:in_list(_))}
          autocapitalize="none"
          autocomplete="off"
          autocorrect="off"
          spellcheck="false"
          value={edit @typed.list}
          on.input={@problem = none}
        ></textarea>
        <div role="alert">
          if @problem is some(found) { <p class="problem">{complaint(found)}</p> }
        </div>
        <div class="choices">
          <button class="primary">"Start"</button>
          <button type="button" on.click={close()}>"Cancel"</button>
        </div>
      </div>
      <Preview clues={clues_in(@typed.puzzle)}/>
    </form>
  </dialog.AlertDialog>
}
