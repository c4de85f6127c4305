// The keys that work anywhere on the practice screen. The grid has its own too, in
// views/cursor.stet.
import widgets/shortcuts { Command }
import ./session
import ./views/cursor

pub type Action = check | hint | clear | keep_going | next

pub const all: List<Command<Action>> = [
  Command { id: :check, label: "Check the answer", keys: "c" },
  Command { id: :hint, label: "Take a hint", keys: "h" },
  Command { id: :clear, label: "Clear the answer", keys: "escape" },
  Command { id: :keep_going, label: "Keep going", keys: "k" },
  Command { id: :next, label: "Go to the next position", keys: "n" },
]

var listener = shortcuts.Listener()

pub fn hear(event: KeyEvent) {
  if event.repeat { return }
  match (@listener.press(event, all) else return) {
    :check => session.check()
    :hint => session.take_hint()
    :clear => session.clear()
    :keep_going => keep_going()
    :next => next()
  }
}

pub fn keep_going() {
  if session.play.ending is none { return }
  session.keep_going()
  if session.question is not none { cursor.focus() }
}

pub fn leave() {
  session.leave()
  cursor.focus()
}

pub fn next() {
  session.next()
  cursor.focus()
}
