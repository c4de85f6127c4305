// What the player last typed in the entry box, so that a slip doesn't lose it. Each tab has its
// own.
import json { Json }
import storage
import ./slots

pub data Typed { puzzle: Text = "", list: Text = "" }

pub Typed is Json

pub fn Typed.is_empty(self) -> Bool { @puzzle.is_empty() and @list.is_empty() }

// It's saved because Back or Forward may load the page afresh.
live saved = storage.slot("typed", Typed {}, area: :session, shows_notice: false)

pub var kept = @saved.value

pub fn keep(typed: Typed) {
  claim @kept == if typed.is_empty() { old @kept } else { typed }

  if typed.is_empty() { return }
  leave_for_next_visit(typed)
  @kept = typed
}

pub fn leave_for_next_visit(typed: Typed) {
  if typed.is_empty() { return }

  // If there's no room for these texts, older ones mustn't be offered in their place.
  slots.erase_with_copies(:session, "typed")
  @saved.set(typed)
}

pub fn forget() {
  claim @kept.is_empty()

  @kept = Typed {}
  slots.erase_with_copies(:session, "typed")
}
