pub table Screen | title: Str {
  practice       | "Practice"
  patterns       | "Patterns"
}

pub var screen = Screen.practice

pub fn open(next: Screen) {
  @screen = next
  Window.scroll("html", 0, 0)
}

// Whether the box for entering a puzzle is open over the practice screen.
pub var is_entering = false

pub fn open_entry() { @is_entering = true }

pub fn close_entry() { @is_entering = false }
